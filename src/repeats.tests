const start = MonotonicTime.distant_past()

const typing = Action.carry_on(:type_key)

// Answers a warning with 1, and returns which of these keys are then dropped. Each comes with the
// time since the last.
fn dropped_after_one(presses: [(Duration, Char)]) -> List<Bool> {
  var repeats = Repeats.new(), now = start, dropped = List<Bool>()
  _ = repeats.note_key(:key(:char('1'), :plain), Sight.warning(now, 3s), :carry_on(:go_back), now)
  for (delay, char) in presses {
    now += delay
    dropped.push(repeats.note_key(:key(:char(char), :plain), Sight.session, typing, now))
  }

  dropped
}

test "a key is dropped until 0.7 seconds pass without it" {
  expect dropped_after_one([(0s, '1'), (699ms, '1'), (699ms, '1'), (700ms, '1'), (0s, '1')])
    == [true, true, true, false, false]
}

test "another key ends the dropping, and isn't dropped itself" {
  expect dropped_after_one([(0s, '2'), (0s, '2'), (0s, '1')]) == [false, false, false]
}

test "a second Enter is dropped only on a last screen, and only for 0.7 seconds" {
  (sight, meant) = each((Sight.session, typing), (Sight.last_screen, Action.start_again))
  delay = each(699ms, 700ms)
  var repeats = Repeats.new()
  expect not repeats.note_key(:key(:enter, :plain), Sight.session, typing, start)
  expect repeats.note_key(:key(:enter, each(:plain, :alt)), sight, meant, start + delay)
    == (sight is :last_screen and delay == 699ms)
}

test "an Enter isn't doubled if another key came between" {
  var repeats = Repeats.new()
  for key in [tui.Key.enter, :char('x'), :enter] {
    expect not repeats.note_key(:key(key, :plain), Sight.last_screen, typing, start)
  }
}
