// Catches a key that's pressed twice, or held down, after it has answered the warning, closed the
// menu, or ended or restarted a program. It was aimed at a screen that has gone.
import extra/tui
import ./controls { Action, Sight }

const quiet_time = 700ms

pub data Press { key: tui.Event, time: MonotonicTime }

pub type Repeats {
  pub readonly watched: Press? = none,
  // When the last key came, if it was Enter.
  pub readonly last_enter: MonotonicTime? = none,
}

pub spec fn Repeats.is_repeat(self, key: tui.Event, now: MonotonicTime) -> Bool {
  @watched is some(last) and last.key == key and now - last.time < 0.7s
}

pub spec fn Repeats.is_doubled_enter(self, key: tui.Event, now: MonotonicTime) -> Bool {
  key is :key(:enter, _) and @last_enter is some(time) and now - time < 0.7s
}

pub fn Repeats.new() -> Repeats { Repeats {} }

// Call this for every key, with what it's meant to do. It returns whether to drop it. `sight` is
// none outside a visit.
pub fn Repeats.note_key(
  edit self,
  key: tui.Event,
  sight: Sight?,
  meant: Action,
  now: MonotonicTime,
) -> Bool {
  claim result
    == ((old self).is_repeat(key, now)
      or (sight is some(:last_screen) and (old self).is_doubled_enter(key, now)))

  is_enter = key is :key(:enter, _)
  is_repeat = @watched is some(last) and last.key == key and now - last.time < quiet_time
  is_doubled_enter = is_enter and @last_enter is some(time) and now - time < quiet_time
  is_dropped = is_repeat or (sight is some(:last_screen) and is_doubled_enter)
  @watched = if is_dropped or meant.dismisses_screen() { Press { key, time: now } } else { none }
  @last_enter = if is_enter { now } else { none }
  is_dropped
}
