// One run of a tour, on a copy of its own.
import ./gallery { Exhibit }
import ./instances { Instance, Processes, Report }
import ./player { Outcome, Player }

pub type Showing { pub readonly tour: Size, pub readonly instance: Instance, player: Player }
  claim @instance.id.typist == :script

pub fn Showing.start(
  edit processes: Processes,
  exhibit: Exhibit,
  tour: Size,
  patience: Duration,
  now: MonotonicTime,
) -> Showing {
  Showing {
    tour,
    instance: processes.start(exhibit.command, :script),
    player: Player.new(exhibit.tours[tour], exhibit.welcome, patience, now),
  }
}

pub fn Showing.is_loading(self) -> Bool { not @player.has_seen_welcome() }

// Returns the outcome once the tour is over.
pub fn Showing.advance(edit self, edit processes: Processes, now: MonotonicTime) -> Outcome? {
  // The outcome is the player's, who is shown this tour's own copy.
  claim before Player.advance(_, screen, exit, time) {
    last Instance.text(shown) returned text
      and shown.id == old @instance.id
      and screen == text
      and exit == old @instance.exit
      and time == now
  }

  claim last Player.advance returned cue
    and result == if cue is :end(outcome) { some(outcome) } else { none }

  claim if (old self).is_loading() { result is not some(:finished | :crashed(_) | :lost(_)) }

  match @player.advance(@instance.text(), @instance.exit, now) {
    :wait => {}
    :press(keystroke) =>
      @instance.press(edit processes, :script, :key(keystroke.key, keystroke.mods))
    :end(outcome) => return outcome
  }

  none
}

pub fn Showing.receive(edit self, edit processes: Processes, report: Report) {
  @instance.receive(edit processes, report)
}

pub fn Showing.end(take self, edit processes: Processes) { processes.kill(take @instance) }
