// Keeps a fresh copy of an exhibit waiting at its welcome screen.
import children { Children }
import ./gallery { Exhibit }
import ./instances { Instance, InstanceId, Processes, Report, ScreenSize }
import ./reading { longest_blink }

// The wait before a restart doubles, so that a broken exhibit doesn't flood the log.
const first_retry_delay = 1s
const max_retry_delay = 1m

// A window that's being dragged has many sizes, and only the last is worth starting a copy for.
const settling_time = 1s

pub type Standby {
  pub readonly exhibit: Exhibit,
  patience: Duration,
  instance: Instance? = none,
  // When the copy started, or when the next one will.
  start_time: MonotonicTime,
  welcome_last_seen: MonotonicTime? = none,
  // Whether the last `tend` found that the copy had left its welcome screen.
  has_moved_on: Bool = false,
  retry_delay: Duration = first_retry_delay,
}
  claim if @instance is some(waiting) { waiting.id.typist == :visitor and waiting.is_untouched }
  claim if @instance is none { @welcome_last_seen is none }
  // A copy that's given up on is killed.
  claim every pub method except [hand_over] {
    if (old self).waiting_copy() is some(id) and @waiting_copy() != id {
      Children<InstanceId>.stop(key: id) called
    }
  }

pub spec fn Standby.waiting_copy(self) -> InstanceId? { @instance?.id }

pub spec fn Standby.has_only_known(self, size: ScreenSize) -> Bool {
  if @instance is some(waiting) { waiting.only_size == size } else { true }
}

// The waiting copy, if it's running and a visitor has just seen its welcome screen, or can now.
pub spec fn Standby.welcoming_copy(self, now: MonotonicTime) -> InstanceId? {
  is_welcoming = @welcome_last_seen is some(seen) and (now - seen < 1s or @shows_welcome())
  if is_welcoming and @instance is some(waiting) and waiting.exit is none {
    waiting.id
  } else {
    none
  }
}

pub fn Standby.new(exhibit: Exhibit, patience: Duration, now: MonotonicTime) -> Standby {
  Standby { exhibit, patience, start_time: now }
}

pub fn Standby.is_ready(self) -> Bool { @welcome_last_seen is not none }

// A visitor gives up their session for this copy, so it's not enough that it once was ready.
pub fn Standby.can_be_chosen(self) -> Bool {
  claim if result {
    @is_ready() and @instance is some(waiting) and waiting.exit is none
  }

  @ready_instance() is some(waiting) and waiting.exit is none and not @has_moved_on
}

// Whether `hand_over` would now return a copy that has finished loading.
pub fn Standby.has_loaded_copy(self, now: MonotonicTime) -> Bool {
  claim result == (@welcoming_copy(now) is not none)

  @ready_instance() is some(waiting) and waiting.exit is none and not @has_left_welcome(now)
}

pub fn Standby.ready_instance(self) -> read Instance? {
  if @is_ready() and @instance is some(waiting) { waiting } else { none }
}

// Starts a copy when one is due, and gives up on one that has died or isn't at its welcome screen.
pub fn Standby.tend(edit self, edit processes: Processes, now: MonotonicTime) {
  // A running copy that shows its welcome screen is kept, and is ready from then on.
  claim if old @instance is some(waiting) and waiting.exit is none and (old self).shows_welcome() {
    @waiting_copy() == waiting.id and @welcome_last_seen == now and @can_be_chosen()
  }

  // A new copy has the present size.
  claim processes.size == old processes.size
  claim if (old self).has_only_known(processes.size) { @has_only_known(processes.size) }

  // The menu offers no copy that a visitor would have to wait for.
  claim if @can_be_chosen() { @welcoming_copy(now) is not none }

  waiting = @instance else {
    if now >= @start_time {
      @instance = processes.start(@exhibit.command, :visitor)
      @start_time = now
    }

    return
  }

  if waiting.exit is some(status) {
    @retry_later(edit processes, instances.describe_exit(status), now)
  } else if @shows_welcome() {
    @welcome_last_seen = now
    if now - @start_time >= @patience { @retry_delay = first_retry_delay }
  } else if now - (@welcome_last_seen else @start_time) >= @patience {
    @retry_later(edit processes, "isn't at its welcome screen", now)
  }

  @has_moved_on = @has_left_welcome(now)
}

// Returns the waiting copy, even if it's still loading. If that has died or moved on from its
// welcome screen, a new one is started. The next `tend` starts its replacement.
pub fn Standby.hand_over(edit self, edit processes: Processes, now: MonotonicTime) -> Instance {
  claim result.id.typist == :visitor and result.is_untouched and result.exit is none
  claim if (old self).waiting_copy() is some(id) and result.id != id {
    Children<InstanceId>.stop(key: id) called
  }

  has_died = @instance is some(waiting) and waiting.exit is not none
  if has_died or @has_left_welcome(now) { @discard(edit processes) }
  @welcome_last_seen = none
  @instance.take() else processes.start(@exhibit.command, :visitor)
}

pub fn Standby.receive(edit self, edit processes: Processes, report: Report) {
  if edit @instance is some(waiting) { waiting.receive(edit processes, report) }
}

// Call this after a resize. It also cuts short the wait after a failure, since the old size may
// have been the cause.
pub fn Standby.start_afresh(edit self, edit processes: Processes, now: MonotonicTime) {
  @discard(edit processes)
  @start_time = now + settling_time
}

fn Standby.shows_welcome(self) -> Bool {
  @instance is some(waiting) and waiting.text().contains(@exhibit.welcome)
}

fn Standby.has_left_welcome(self, now: MonotonicTime) -> Bool {
  @welcome_last_seen is some(seen) and now - seen >= longest_blink and not @shows_welcome()
}

fn Standby.retry_later(edit self, edit processes: Processes, reason: LogLine, now: MonotonicTime) {
  Log.line("the waiting copy of {@exhibit.name} {reason}; starting another in {@retry_delay}")
  @discard(edit processes)
  @start_time = now + @retry_delay
  @retry_delay = min(@retry_delay * 2, max_retry_delay)
}

fn Standby.discard(edit self, edit processes: Processes) {
  if @instance.take() is some(waiting) { processes.kill(waiting) }
  @welcome_last_seen = none
}
