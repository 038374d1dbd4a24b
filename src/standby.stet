// Keeps a fresh copy of an exhibit waiting at its welcome screen.
//
// There are three ways to ask whether that copy is ready:
// - `has_reached_welcome` says that it got there once. It may since have left, or died, and stays
//   true until the copy is given up. That's steady enough for choosing what to put on show.
// - `is_at_welcome` says that it's running and there now, so it can be handed to a visitor.
// - `was_at_welcome_when_tended` is the same, but goes by what the last `tend` saw on its screen.
//   The menu uses it, so that a choice is judged by what the menu last showed.
import children { Children }
import ./gallery { Exhibit }
import ./instances { Instance, InstanceId, Processes, Report, ScreenSize }
import ./reading { longest_blink }

// The wait before a restart doubles, so that a broken exhibit doesn't flood the log.
const first_retry_delay = 1s
const max_retry_delay = 1m

// A window that's being dragged has many sizes, and only the last is worth starting a copy for.
const settling_time = 1s

pub type Standby {
  pub readonly exhibit: Exhibit,
  patience: Duration,
  instance: Instance? = none,
  // While there's no copy, the next one waits until this time.
  next_start: MonotonicTime,
  // When the latest copy was started.
  started_at: MonotonicTime,
  welcome_last_seen: MonotonicTime? = none,
  had_left_welcome_when_tended: Bool = false,
  retry_delay: Duration = first_retry_delay,
}
  claim if @instance is some(waiting) { waiting.id.typist == :visitor and waiting.is_untouched }
  claim if @instance is none { @welcome_last_seen is none }
  // A copy that's given up on is killed.
  claim every pub method except [hand_over] {
    if (old self).waiting_copy() is some(id) and @waiting_copy() != id {
      Children<InstanceId>.stop(key: id) called
    }
  }

pub spec fn Standby.waiting_copy(self) -> InstanceId? { @instance?.id }

pub spec fn Standby.has_had_only_size(self, size: ScreenSize) -> Bool {
  if @instance is some(waiting) { waiting.only_size == size } else { true }
}

// The waiting copy, if it's running and a visitor has just seen its welcome screen, or can now.
pub spec fn Standby.copy_at_welcome(self, now: MonotonicTime) -> InstanceId? {
  is_welcoming = @welcome_last_seen is some(seen) and (now - seen < 1s or @has_welcome_text())
  if is_welcoming and @instance is some(waiting) and waiting.exit is none {
    waiting.id
  } else {
    none
  }
}

pub fn Standby.new(exhibit: Exhibit, patience: Duration, now: MonotonicTime) -> Standby {
  Standby { exhibit, patience, next_start: now, started_at: now }
}

pub fn Standby.has_reached_welcome(self) -> Bool { @welcome_last_seen is not none }

pub fn Standby.copy_that_reached_welcome(self) -> read Instance? {
  if @has_reached_welcome() and @instance is some(waiting) { waiting } else { none }
}

// Whether `hand_over` would now return a copy that has finished loading.
pub fn Standby.is_at_welcome(self, now: MonotonicTime) -> Bool {
  claim result == (@copy_at_welcome(now) is not none)

  @has_running_copy() and @has_reached_welcome() and not @has_left_welcome(now)
}

pub fn Standby.was_at_welcome_when_tended(self) -> Bool {
  claim if result {
    @has_reached_welcome() and @instance is some(waiting) and waiting.exit is none
  }

  @has_running_copy() and @has_reached_welcome() and not @had_left_welcome_when_tended
}

// Starts a copy when one is due, and gives up on one that has died or isn't at its welcome screen.
pub fn Standby.tend(edit self, edit processes: Processes, now: MonotonicTime) {
  // A running copy that shows its welcome screen is kept, and is ready from then on.
  claim if old @instance is some(waiting)
      and waiting.exit is none
      and (old self).has_welcome_text() {
    @waiting_copy() == waiting.id and @welcome_last_seen == now and @was_at_welcome_when_tended()
  }

  // A new copy has the present size.
  claim processes.size == old processes.size
  claim if (old self).has_had_only_size(processes.size) { @has_had_only_size(processes.size) }

  // The menu offers no copy that a visitor would have to wait for.
  claim if @was_at_welcome_when_tended() { @copy_at_welcome(now) is not none }

  waiting = @instance else {
    if now >= @next_start {
      @instance = processes.start(@exhibit.command, :visitor)
      @started_at = now
    }

    return
  }

  if waiting.exit is some(status) {
    @retry_later(edit processes, instances.describe_exit(status), now)
  } else if @has_welcome_text() {
    @welcome_last_seen = now
    if now - @started_at >= @patience { @retry_delay = first_retry_delay }
  } else if now - (@welcome_last_seen else @started_at) >= @patience {
    @retry_later(edit processes, "isn't at its welcome screen", now)
  }

  @had_left_welcome_when_tended = @has_left_welcome(now)
}

// Returns the waiting copy, even if it's still loading. If that has died or left its welcome
// screen, a new one is started. The next `tend` starts its replacement.
pub fn Standby.hand_over(edit self, edit processes: Processes, now: MonotonicTime) -> Instance {
  claim result.id.typist == :visitor and result.is_untouched and result.exit is none
  claim if (old self).waiting_copy() is some(id) and result.id != id {
    Children<InstanceId>.stop(key: id) called
  }

  has_died = @instance is some(waiting) and waiting.exit is not none
  if has_died or @has_left_welcome(now) { @discard(edit processes) }
  @welcome_last_seen = none
  @instance.take() else processes.start(@exhibit.command, :visitor)
}

pub fn Standby.receive(edit self, edit processes: Processes, report: Report) {
  if edit @instance is some(waiting) { waiting.receive(edit processes, report) }
}

// Call this after a resize. It also cuts short the wait after a failure, since the old size may
// have been the cause.
pub fn Standby.start_afresh(edit self, edit processes: Processes, now: MonotonicTime) {
  @discard(edit processes)
  @next_start = now + settling_time
}

fn Standby.has_running_copy(self) -> Bool { @instance is some(waiting) and waiting.exit is none }

fn Standby.has_welcome_text(self) -> Bool {
  @instance is some(waiting) and waiting.text().contains(@exhibit.welcome)
}

// A welcome screen that only blinks, or is being redrawn, hasn't been left.
fn Standby.has_left_welcome(self, now: MonotonicTime) -> Bool {
  @welcome_last_seen is some(seen) and now - seen >= longest_blink and not @has_welcome_text()
}

fn Standby.retry_later(edit self, edit processes: Processes, reason: LogLine, now: MonotonicTime) {
  Log.line("the waiting copy of {@exhibit.name} {reason}; starting another in {@retry_delay}")
  @discard(edit processes)
  @next_start = now + @retry_delay
  @retry_delay = min(@retry_delay * 2, max_retry_delay)
}

fn Standby.discard(edit self, edit processes: Processes) {
  if @instance.take() is some(waiting) { processes.kill(waiting) }
  @welcome_last_seen = none
}
