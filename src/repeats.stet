// Catches a key that's pressed twice, or held down, after it has answered the warning or closed the
// menu. It was aimed at a screen that has gone.
import extra/tui

const quiet_time = 700ms

pub data Press { key: tui.Event, time: MonotonicTime }

pub type Repeats {
  pub readonly watched: Press? = none,
  // When the last key came, if it was Enter.
  pub readonly last_enter: MonotonicTime? = none,
}

pub spec fn Repeats.is_repeat(self, key: tui.Event, now: MonotonicTime) -> Bool {
  @watched is some(last) and last.key == key and now - last.time < 0.7s
}

pub spec fn Repeats.is_doubled_enter(self, key: tui.Event, now: MonotonicTime) -> Bool {
  key is :key(:enter, _) and @last_enter is some(time) and now - time < 0.7s
}

pub fn Repeats.new() -> Repeats { Repeats {} }

pub fn Repeats.watch(edit self, key: tui.Event, now: MonotonicTime) {
  @watched = Press { key, time: now }
}

// Call this for every key. It returns whether to drop it.
pub fn Repeats.note_key(edit self, key: tui.Event, now: MonotonicTime) -> Bool {
  claim result == (old self).is_repeat(key, now)

  is_repeat = @watched is some(last) and last.key == key and now - last.time < quiet_time
  if is_repeat { @watch(key, now) } else { @watched = none }
  @last_enter = if key is :key(:enter, _) { now } else { none }
  is_repeat
}
