import ./gallery { Step }

data Played { keys: Text, outcome: Outcome, length: Duration }

// Plays the steps to a program that always shows `screen`, and ends with `exit` at its first key.
fn play(steps: List<Step>, screen: Str, exit: ExitStatus? = none) -> Played {
  start = MonotonicTime.distant_past()
  var player = Player.new(Tour { name: "tour", steps }, "Hello", 10s, start)
  var keys = List<Text>(), length = 0s
  loop {
    match player.advance(screen, if keys.is_empty() { none } else { exit }, start + length) {
      :wait => {}
      :press(keystroke) => keys.push(keystroke.text())
      :end(outcome) => return Played { keys: keys.join(" "), outcome, length }
    }

    length += 10ms
  }
}

const enter = Keystroke { key: :enter }

test "a tour types its keys in order, and takes its pauses" {
  expect play([:type_text("só"), :pause(1s), :press(enter)], "Hello")
    == Played { keys: "s ó enter", outcome: :finished, length: 3460ms }
}

test "nothing is typed before the welcome screen" {
  expect play([:press(enter)], "Loading") == Played { keys: "", outcome: :no_welcome, length: 10s }
}

test "a tour that has lost its place types nothing more" {
  played = play([:type_text("a"), :wait_for("Pumps"), :type_text("b")], "Hello")
  expect played.keys == "a" and played.outcome == :lost("Pumps")
}

test "a crash at the last key is a crash" {
  status: ExitStatus = each(:exited(1), :killed(11))
  expect play([:press(enter)], "Hello", status).outcome == :crashed(status)
}

test "a tour may quit its program, but only with its last key" {
  expect play([:type_text("q"), :wait_for("Bye")], "Hello Bye", :exited(0)).outcome == :finished
  expect play([:type_text("qq")], "Hello", :exited(0)).outcome == :crashed(:exited(0))
}

test "a tour whose program never got to the welcome screen hasn't crashed" {
  status: ExitStatus = each(:failed(:full), :not_runnable, :exited(0), :exited(127), :killed(11))
  start = MonotonicTime.distant_past()
  var player = Player.new(Tour { name: "tour", steps: [:press(enter)] }, "Hello", 10s, start)
  expect player.advance("", status, start) == :end(:not_started(status))
}
