// One visitor's session with an exhibit.
import extra/tui
import ./attention { Attention, Pace, Page, Verdict }
import ./instances { Instance, Processes, Report }
import ./reading { SeenText }

pub type Visit {
  pub readonly instance: Instance,
  pub readonly verdict: Verdict = :reading,
  pub readonly attention: Attention,
  seen: SeenText,
}
  claim @instance.id.typist == :visitor
  // The verdict decides what's drawn, so a warning is never timed while the exhibit is on show.
  claim (@verdict is :reading) == (@attention.warned_at is none)

pub fn Visit.new(take instance: Instance, pace: Pace, now: MonotonicTime) -> Visit {
  proved require instance.id.typist == :visitor and instance.is_untouched

  Visit { instance, attention: Attention.new(pace, now), seen: SeenText.new() }
}

// A key that answers the warning isn't passed on, since it wasn't aimed at the exhibit.
pub fn Visit.press(edit self, edit processes: Processes, key: tui.Event, now: MonotonicTime) {
  claim @verdict is :reading and @attention.last_key == now and @attention.warned_at is none

  if @verdict is :reading { @instance.press(edit processes, :visitor, key) }
  @verdict = :reading
  @attention.note_key(now)
  @seen = SeenText.new()
}

pub fn Visit.has_program_ended(self) -> Bool { @instance.exit is not none }

// Only Enter restarts a program that has ended. If any key did, the rest of a name that was being
// typed as it crashed would go into the new copy.
pub fn Visit.is_restart(self, key: tui.Event) -> Bool {
  @has_program_ended() and @verdict is :reading and key is :key(:enter, _)
}

// What the next `judge` will find on the screen. It's for claims.
pub fn Visit.page(self, now: MonotonicTime) -> Page {
  var seen = copy @seen
  seen.measure(@instance.text(), now)
}

pub fn Visit.judge(edit self, now: MonotonicTime) -> Verdict {
  claim @instance.id == old @instance.id and @verdict == result
  claim if result is :gone { (old @attention).has_ignored_warning(now) }

  @verdict = @attention.judge(@seen.measure(@instance.text(), now), now)
  @verdict
}

pub fn Visit.receive(edit self, edit processes: Processes, report: Report) {
  @instance.receive(edit processes, report)
}

pub fn Visit.fit(edit self, processes: Processes) { @instance.fit(processes) }

pub fn Visit.end(take self, edit processes: Processes) { processes.kill(take @instance) }
