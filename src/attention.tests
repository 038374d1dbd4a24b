const start = MonotonicTime.distant_past()

fn still(words: WordCount) -> Page { Page { words, has_new_text: false } }
fn fresh(words: WordCount) -> Page { Page { words, has_new_text: true } }

test "more words get a longer allowance, and then the same warning" {
  (words, allowance) = each((0, 20s), (5, 23s), (300, 200s))
  var attention = Attention.new(Pace {}, start)
  expect attention.judge(fresh(words), start) == :reading
  expect attention.judge(still(words), start + allowance - 1us) == :reading
  expect attention.judge(still(words), start + allowance) == :asking(15s)
  expect attention.judge(still(words), start + allowance + 15s - 1us) == :asking(1us)
  expect attention.judge(still(words), start + allowance + 15s) == :gone
}

test "a warning that starts late still gets its whole time" {
  var attention = Attention.new(Pace {}, start)
  expect attention.judge(still(5), start + 24h) == :asking(15s)
}

test "a use ends the warning, even at its last moment" {
  var attention = Attention.new(Pace {}, start)
  expect attention.judge(still(5), start + 23s) == :asking(15s)
  attention.note_use(start + 38s)
  expect attention.judge(still(5), start + 38s) == :reading
  expect attention.judge(still(5), start + 60s) == :reading
  expect attention.judge(still(5), start + 61s) == :asking(15s)
}

test "another key starts the countdown again, even at its last moment" {
  var attention = Attention.new(Pace {}, start)
  expect attention.judge(still(5), start + 23s) == :asking(15s)
  attention.note_presence(start + 38s)
  expect attention.judge(still(5), start + 38s) == :asking(15s)
  expect attention.judge(still(5), start + 53s - 1us) == :asking(1us)
  expect attention.judge(still(5), start + 53s) == :gone
}

test "new text can withdraw the warning for exactly follow_seconds" {
  (delay, verdict) = each((0us, Verdict.reading), (1us, Verdict.asking(5s - 1us)))
  var attention = Attention.new(Pace {}, start)
  expect attention.judge(still(5), start + 590s) == :asking(15s)
  expect attention.judge(fresh(5), start + 600s + delay) == verdict
}

test "after another key, no page withdraws the warning or puts off the reset" (page: Page) {
  var attention = Attention.new(Pace {}, start)
  expect attention.judge(still(5), start + 23s) == :asking(15s)
  attention.note_presence(start + 30s)
  expect attention.judge(page, start + 45s - 1us) == :asking(1us)
  expect attention.judge(page, start + 45s) == :gone
}

test "a key at one warning doesn't stop new text from withdrawing the next" {
  var attention = Attention.new(Pace {}, start)
  expect attention.judge(still(5), start + 23s) == :asking(15s)
  attention.note_presence(start + 29s)
  attention.note_use(start + 30s)
  expect attention.judge(still(5), start + 53s) == :asking(15s)
  expect attention.judge(fresh(5), start + 54s) == :reading
}

test "new text withdraws the warning, and gets its own allowance" {
  var attention = Attention.new(Pace {}, start)
  expect attention.judge(still(5), start + 23s) == :asking(15s)
  expect attention.judge(fresh(100), start + 30s) == :reading
  expect attention.judge(still(100), start + 109s) == :reading
  expect attention.judge(still(100), start + 110s) == :asking(15s)
}

test "a screen that blinks keeps the allowance of its text" {
  var attention = Attention.new(Pace {}, start)
  expect attention.judge(fresh(100), start) == :reading
  expect attention.judge(still(0), start + 79s) == :reading
}

test "endless new text doesn't hold an empty terminal forever" {
  var attention = Attention.new(Pace {}, start), elapsed = 0s
  while attention.judge(fresh(100), start + elapsed) is not :gone { elapsed += 1s }
  expect elapsed == 10m + 80s + 15s
}
