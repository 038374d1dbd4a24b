import clock { FakeRandom }
import exec { FakeExec, FakeStreams, Script, Scripts }
import io
import system { FakeDisk, FakeEnv }

with Fs, Disk, FileInfo, FileControl = FakeDisk.new(),
  Env = FakeEnv.new(),
  Random = FakeRandom.new(),
  Exec, Scripts = FakeExec.new(),
  Net = FakeStreams.new()

fn new_processes() -> Processes {
  Processes.new(Homes.open("work"), "/gallery", ScreenSize { columns: 20, rows: 2 })
}

fn run_to_exit(edit processes: Processes, edit instance: Instance) {
  while instance.exit is none {
    processes.wait()
    while processes.next_report() is some(report) { instance.receive(edit processes, report) }
  }
}

test "a copy gets its own keys and shows its own output" {
  Exec.register("quiz", Script { steps: [:read_until("\r"), :stdout("Right")], code: 3 })
  Exec.register("map", Script { steps: [:stdout("Shaft"), :read_to_end] })
  var processes = new_processes()
  var quiz = processes.start(["quiz"], :visitor)
  _map = processes.start(["map"], :script)
  quiz.press(edit processes, :visitor, :key(:enter, :plain))
  run_to_exit(edit processes, edit quiz)
  expect quiz.text().trim() == "Right" and quiz.exit == :exited(3)
  expect Exec.stdin_of(0) == "\r" and Exec.stdin_of(1) == ""
}

test "a program's query about its cursor is answered" {
  Exec.register("quiz", Script { steps: [:stdout("ab\u{1b}[6n"), :read_until("R")] })
  var processes = new_processes()
  var quiz = processes.start(["quiz"], :script)
  run_to_exit(edit processes, edit quiz)
  expect Exec.stdin_of(0) == "\u{1b}[1;3R"
}

test "a killed copy's home goes with it" {
  Exec.register("quiz", Script { steps: [:sleep(24h)], ignores_signals: true })
  var processes = new_processes()
  quiz = processes.start(["quiz"], :visitor)
  expect io.list_names("work/docent-homes").size == 1
  processes.kill(quiz)
  processes.wait()
  expect processes.next_report()?.activity is some(:exited(_))
  expect Exec.signals.has(:kill) and io.list_names("work/docent-homes") == []
}

test "./ is the gallery's folder, and a missing program is an exit" {
  var processes = new_processes()
  var quiz = processes.start(["./quiz", "-f", "./rocks"], :script)
  run_to_exit(edit processes, edit quiz)
  expect Exec.calls == [["/gallery/quiz", "-f", "/gallery/rocks"]]
  expect quiz.exit == :failed(:missing)
}

test "a copy inherits no folder to save in, and can't dump core" {
  var processes = new_processes()
  _quiz = processes.start(["quiz"], each(Typist.all))
  start = Exec.start_settings[0]
  home = "/here/work/docent-homes/{io.list_names("work/docent-homes")[0]}"
  for name in ["HOME", "TMPDIR"] {
    expect start.settings.last_where(entry => entry.name == name) is some(setting)
      and setting.value == home
  }

  expect start.settings.any(entry => entry.name == "*" and entry.unsets_)
  expect start.limits.has(exec.ResourceLimit { resource: :core, soft: 0, hard: 0 })
}

test "a copy that can't have a home isn't started" {
  var processes = new_processes()
  Fs.denied = ["work/docent-homes"]
  var quiz = processes.start(["quiz"], :visitor)
  run_to_exit(edit processes, edit quiz)
  expect Exec.calls == [] and quiz.exit == :failed(:denied)
}
