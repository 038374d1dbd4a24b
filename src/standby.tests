import clock { FakeRandom }
import exec { FakeExec, FakeStreams, Script, ScriptStep, Scripts }
import system { FakeDisk, FakeEnv, FakeLog }
import tasks
import ./homes { Homes }
import ./instances { ScreenSize }

with Fs, Disk, FileInfo, FileControl = FakeDisk.new(),
  Env = FakeEnv.new(),
  Random = FakeRandom.new(),
  Exec, Scripts = FakeExec.new(),
  Net = FakeStreams.new(),
  Log = FakeLog.new()

type Bench { standby: Standby, processes: Processes }

fn Bench.new(script: Script) -> Bench {
  Exec.register("brine", script)
  exhibit = Exhibit { name: "Brine", command: ["brine"], welcome: "Hello" }
  Bench {
    standby: Standby.new(exhibit, 10s, Clock.monotonic()),
    processes: Processes.new(Homes.open("work"), "/gallery", ScreenSize { columns: 20, rows: 2 }),
  }
}

fn Bench.run_for(edit self, length: Duration) {
  end = Clock.monotonic() + length
  while Clock.monotonic() < end {
    @standby.tend(edit @processes, Clock.monotonic())
    tasks.limit_waits(100ms, () => @processes.wait())
    while @processes.next_report() is some(report) { @standby.receive(edit @processes, report) }
  }
}

fn Bench.hand_over(edit self) -> Instance { @standby.hand_over(edit @processes, Clock.monotonic()) }

test "the copy that's handed over is already at its welcome screen, and is replaced" {
  var bench = Bench.new(Script { steps: [:sleep(5s), :stdout("Hello"), :read_to_end] })
  bench.run_for(4s)
  expect not bench.standby.has_reached_welcome()
  bench.run_for(1m)
  expect bench.hand_over().text().contains("Hello")
  expect not bench.standby.has_reached_welcome()
  bench.run_for(6s)
  expect bench.standby.has_reached_welcome() and Exec.calls.size == 2 and Log.lines == []
}

test "a program that keeps dying is restarted less and less often" {
  var bench = Bench.new(Script { steps: [:stdout("Hello")], code: 1 })
  bench.run_for(3m)
  delays = Log.lines.map(line => copy (line.cut_last(' ').1 else ""))
  expect delays == ["1s", "2s", "4s", "8s", "16s", "32s", "60s", "60s"]
}

test "a copy that never reaches its welcome screen is replaced" {
  var bench = Bench.new(Script { steps: [:stdout("Loading"), :read_to_end] })
  bench.run_for(12s)
  expect Exec.calls.size == 2 and Exec.signals.has(:kill)
}

test "a copy that has left its welcome screen by itself isn't handed over" {
  var bench =
    Bench.new(Script { steps: [:stdout("Hello"), :sleep(5s), :stdout("\rAsleep"), :read_to_end] })
  bench.run_for(6s)
  expect bench.hand_over().id.serial == 2
}

test "a copy can be chosen only at its welcome screen, though that may blink" {
  away = each(500ms, 3s)
  steps: List<ScriptStep> = [
    :sleep(1s),
    :stdout("Hello"),
    :sleep(1s),
    :stdout("\rAsleep"),
    :sleep(away),
    :stdout("\rHello"),
    :read_to_end,
  ]
  var bench = Bench.new(Script { steps }), answers = List<Bool>()
  for _ in 0..60 {
    bench.run_for(100ms)
    answers.push(bench.standby.was_at_welcome_when_tended())
  }

  answers.dedup()
  expect answers == [false, true, false, true].first_items(if away < 1s { 2 } else { 4 })
}

test "a screen saver keeps an exhibit off the menu for longer and longer" {
  var bench =
    Bench.new(Script { steps: [:stdout("Hello"), :sleep(5s), :stdout("\rAsleep"), :read_to_end] })
  var gap_seconds = List<Int>(), last_offered = Clock.monotonic()
  end = Clock.monotonic() + 90s
  while Clock.monotonic() < end {
    bench.run_for(100ms)
    if not bench.standby.was_at_welcome_when_tended() { continue }
    gap = Clock.monotonic() - last_offered
    if gap >= 1s { gap_seconds.push(gap.seconds()) }
    last_offered = Clock.monotonic()
  }

  expect gap_seconds == [10, 11, 13, 17]
}

test "a copy that has only just died isn't handed over" {
  var bench = Bench.new(Script { steps: [:stdout("Hello"), :sleep(5s)], code: 1 })
  bench.run_for(1s)
  while bench.standby.copy_that_reached_welcome() is some(waiting) and waiting.exit is none {
    bench.run_for(1us)
  }

  expect bench.standby.has_reached_welcome() and not bench.standby.was_at_welcome_when_tended()
  expect not bench.standby.is_at_welcome(Clock.monotonic())
  expect bench.hand_over().id.serial == 2
}
