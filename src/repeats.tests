const start = MonotonicTime.distant_past()

// Watches 1, and returns which of these keys are dropped. Each comes with the time since the last.
fn dropped_after_one(presses: [(Duration, Char)]) -> List<Bool> {
  var repeats = Repeats.new(), now = start, dropped = List<Bool>()
  repeats.watch(:key(:char('1'), :plain), now)
  for (delay, char) in presses {
    now += delay
    dropped.push(repeats.note_key(:key(:char(char), :plain), now))
  }

  dropped
}

test "a key is dropped until 0.7 seconds pass without it" {
  expect dropped_after_one([(0s, '1'), (699ms, '1'), (699ms, '1'), (700ms, '1'), (0s, '1')])
    == [true, true, true, false, false]
}

test "another key ends the dropping, and isn't dropped itself" {
  expect dropped_after_one([(0s, '2'), (0s, '2'), (0s, '1')]) == [false, false, false]
}
