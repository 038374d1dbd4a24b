// Follows a tour's script against what its program shows.
import exec { ExitStatus }
import extra/tui { Keystroke }
import ./gallery { Tour }

// Tours type at a person's speed, so that onlookers can follow.
const key_interval = 150ms

// The last screen stays this long, which also catches a crash that the last key caused.
const closing_pause = 2s

type Move = wait_for(Text) | press(Keystroke) | pause(Duration)

// The last two mean that the exhibit is out of order, and say nothing about the tour.
pub type Outcome =
  | finished
  | crashed(ExitStatus)
  | lost(expected: Text)
  | not_started(ExitStatus)
  | no_welcome

pub type Cue = wait | press(Keystroke) | end(Outcome)

pub type Player {
  moves: List<Move>,
  patience: Duration,
  position: Size = 0,
  move_began: MonotonicTime,
}
  claim @moves.get(0) is some(:wait_for(_))

pub fn Player.new(tour: Tour, welcome: Str, patience: Duration, now: MonotonicTime) -> Player {
  var moves: List<Move> = [:wait_for(welcome)]
  for step in tour.steps {
    match step {
      :wait_for(text) => moves.push(:wait_for(text))
      :type_text(text) => for char in text.chars {
        moves.push(:press(Keystroke { key: :char(char) }))
      }
      :press(keystroke) => moves.push(:press(keystroke))
      :pause(length) => moves.push(:pause(length))
    }
  }

  moves.push(:pause(closing_pause))
  Player { moves, patience, move_began: now }
}

pub fn Player.has_seen_welcome(self) -> Bool { @position > 0 }

spec fn Player.is_overdue(self, screen: Str, now: MonotonicTime) -> Bool {
  @moves.get(@position) is some(:wait_for(text))
    and not screen.contains(text)
    and now - @move_began >= @patience
}

// Makes at most one move. `exit` is how the program ended, if it has. A tour may quit its program
// with its last key, but any other exit after the welcome screen is a crash.
pub fn Player.advance(edit self, screen: Str, exit: ExitStatus?, now: MonotonicTime) -> Cue {
  // A tour crashes exactly when its program got to the welcome screen and then ended, other than
  // cleanly after the last key.
  claim (result is :end(:crashed(_))) == match exit {
    _ if not (old self).has_seen_welcome() => false
    none | some(:failed(_)) | some(:not_runnable) => false
    some(:exited(0)) => any at in old @position..@moves.size { @moves[at] is :press(_) }
    else => true
  }

  // It loses its place only when what it expects is overdue, and then it goes no further.
  claim if result is :end(:lost(_)) { (old self).is_overdue(screen, now) }
  claim if exit is none and (old self).is_overdue(screen, now) {
    if (old self).has_seen_welcome() {
      result is :end(:lost(_))
    } else {
      result is :end(:no_welcome)
    }
  }

  // Nothing that happens before the welcome screen counts for the tour or against it.
  claim if not (old self).has_seen_welcome() {
    result is not :end(:finished | :crashed(_) | :lost(_))
  }

  // While its program runs, it gets past a wait exactly when the text is there.
  claim if exit is none and @moves.get(old @position) is some(:wait_for(text)) {
    (@position > old @position) == screen.contains(text)
  }

  // It finishes only after its last move.
  claim if result is :end(:finished) { old @position >= @moves.size }

  if exit is some(status) {
    has_started = @has_seen_welcome() and status is not :failed(_) | :not_runnable
    if not has_started { return :end(:not_started(status)) }
    has_keys_left = @moves[@position..].any(move => move is :press(_))
    if has_keys_left or status is not :exited(0) { return :end(:crashed(status)) }
  }

  move = @moves.get(@position) else return :end(:finished)
  elapsed = now - @move_began
  match move {
    :wait_for(text) => if not screen.contains(text) {
      if elapsed < @patience { return :wait }
      return :end(if @has_seen_welcome() { :lost(text) } else { :no_welcome })
    }
    :press(_) => if elapsed < key_interval { return :wait }
    :pause(length) => if elapsed < length { return :wait }
  }

  @position += 1
  @move_began = now
  if move is :press(keystroke) { :press(keystroke) } else { :wait }
}
