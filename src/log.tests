import exec { FakeExec, Scripts }

with Exec, Scripts = FakeExec.new()

fn new_log() -> LossyLog {
  :ok(_, writer) = Exec.pipe() else panic("the fake makes pipes")
  LossyLog { stream: writer.id() }
}

// The stream takes this many bytes at each of the next writes.
fn give_room(counts: [Int]) {
  for count in counts { Net.write_some.answer_next(:sent(count)) }
}

fn written() -> Text {
  var all = ""
  for call in Net.write_some.calls {
    if call.result is some(:sent(count)) { all.add(call.args.bytes[..count].utf8_lossy()) }
  }

  all
}

test "a line that finds the log full or closed is lost whole, and the next one arrives" {
  var log = new_log()
  Net.write_some.answer_next(each(:sent(0), :closed))
  log.line("one")
  log.resume()
  give_room([4])
  log.line("two")
  expect written() == "two\n"
}

test "a line that only partly fits is finished, and no other is mixed into it" {
  var log = new_log()
  give_room([1, 1, 0, 2])
  log.line("one")
  log.line("two")
  for _ in 0..3 { log.resume() }
  expect written() == "one\n"
  give_room([6])
  log.line("three")
  expect written() == "one\nthree\n"
}
