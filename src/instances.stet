// Runs copies of the exhibit programs, each on a pseudo-terminal of its own.
import children { Children }
import exec { ExitStatus }
import extra/tui
import ./gallery { CommandWords }
import ./homes { Home, Homes }

// Past this, input for a program that has stopped reading is dropped, as a terminal would drop it.
const max_queued_bytes = 1 << 20

const locale_variables: List<Literal> = [
  "LANG", "LANGUAGE", "LC_ALL", "LC_COLLATE", "LC_CTYPE", "LC_MESSAGES", "LC_MONETARY",
  "LC_NUMERIC", "LC_TIME", "TZ",
]

pub type Typist = script | visitor

// Who may type into a copy is settled as it starts. It's part of the address to which keys are
// sent, so a script's copy and a visitor's are never the same process.
pub data InstanceId { typist: Typist, serial: Int }

pub data ScreenSize { columns: tui.Dimension, rows: tui.Dimension }

// All the processes, including those that have been killed and haven't ended yet.
pub type Processes {
  children: Children<InstanceId>,
  homes: Homes,
  gallery_folder: Text,
  // The size of every copy's screen. After changing it, fit or replace each of them.
  pub size: ScreenSize,
  started_count: Int = 0,
}
  claim every method { @started_count >= old @started_count }

// One copy of an exhibit. Its screen is kept only here, so it's gone when the copy is.
pub unique type Instance {
  pub readonly id: InstanceId,
  pub readonly is_untouched: ProofOnly<Bool>,
  // The size at which it was started, until it's given another.
  pub readonly only_size: ProofOnly<ScreenSize?>,
  pub readonly exit: ExitStatus? = none,
  pane: tui.Pane,
}

pub type Activity = output(List<u8>) | exited(ExitStatus)
pub data Report { id: InstanceId, activity: Activity }

// `gallery_folder` is an absolute path, since each program starts in its own home.
pub fn Processes.new(take homes: Homes, gallery_folder: Str, size: ScreenSize) -> Processes {
  Processes { children: Children<InstanceId>.new(max_queued_bytes), homes, gallery_folder, size }
}

// A start that fails is reported later, as an exit.
pub fn Processes.start(edit self, command: CommandWords, typist: Typist) -> Instance {
  claim result.id.typist == typist and result.is_untouched

  // No two copies have the same id, so none gets another's output or is killed in its place.
  claim old @started_count < result.id.serial <= @started_count

  @started_count += 1
  id = InstanceId { typist, serial: @started_count }
  started = @spawn(command, id)
  if not @children.add(id, started) { panic("no serial number is used twice") }

  Instance {
    id,
    is_untouched: proof_only(true),
    only_size: proof_only(some(@size)),
    pane: tui.Pane.new(@size.columns, @size.rows, 0),
  }
}

fn Processes.spawn(edit self, command: CommandWords, id: InstanceId) -> exec.StartResult {
  home = @homes.create(id.serial) catch e {
    Log.line("couldn't make a copy's home: {e}")
    return :failed(e.reason)
  }

  words = command.map(word => resolve(word, @gallery_folder))
  exec.start(exec.any_program(words[0], words[1..]), start_options(home, @size))
}

fn resolve(word: Str, gallery_folder: Str) -> Text {
  if word.strip_prefix("./") is some(name) { "{gallery_folder}/{name}" } else { word }
}

fn start_options(home: Home, size: ScreenSize) -> exec.Start {
  // Ctrl-C, Ctrl-Z and Ctrl-S are ordinary keys, so a visitor can't kill or freeze an exhibit.
  var modes = exec.TerminalModes {}
  modes.set([:isig, :ixon], false)

  exec.Start {
    input: :terminal,
    output: :terminal,
    error: :terminal,
    columns: size.columns,
    rows: size.rows,
    terminal_modes: modes,
    // Whatever the program starts ends with it, even a daemon.
    group: :tree(0s),
    // A core dump would keep what a visitor typed.
    limits: [exec.ResourceLimit { resource: :core, soft: 0, hard: 0 }],
    folder: home.path.any_links(),
    settings: variables(home),
  }
}

// Any other variable of the operator's might name a place to save in, which copies would share.
fn variables(home: Home) -> List<exec.EnvVar> {
  var all: List<exec.EnvVar> = [
    exec.unset("*"),  // This leaves PATH.
    exec.EnvVar { name: "TERM", value: "xterm-256color" },
    exec.any_env("HOME", home.absolute_path),
    exec.any_env("TMPDIR", home.absolute_path),
  ]

  for name in locale_variables {
    if Env.get(name) is some(value) { all.push(exec.EnvVar { name: "{name}", value }) }
  }

  all
}

// Waits until there's a report. Canceling it loses nothing.
pub fn Processes.wait(edit self) { @children.wait() }

pub fn Processes.next_report(edit self) -> Report? {
  // Output is reported under the name of the copy that wrote it.
  claim if result is some(report) and report.activity is :output(bytes) {
    last Children<InstanceId>.next returned some(event)
      and event is :output(writer, written) | :error(writer, written)
      and writer == report.id
      and written == bytes
  }

  // A copy's home is removed once it has ended.
  claim after Children<InstanceId>.next(_) returned some(:exited(id, _)) {
    Homes.remove(serial: id.serial) called
  }

  loop {
    match try @children.next() {
      :output(id, bytes) | :error(id, bytes) => return Report { id, activity: :output(bytes) }
      :writable(_) => {}
      :exited(id, result) => {
        // Only now is nothing left that could write there.
        @homes.remove(id.serial)
        return Report { id, activity: :exited(result.status) }
      }
    }
  }
}

// This uses the copy up, so one that's still on stage or waiting can't have been killed.
pub fn Processes.kill(edit self, take instance: Instance) {
  claim before Children<InstanceId>.stop(_, id) { id == instance.id }

  @children.stop(instance.id)
}

pub fn Processes.shut_down(edit self) {
  @children.stop_all()
  as_cleanup(() => @homes.remove_all())
}

// The only way for a key to reach a program.
pub fn Instance.press(edit self, edit processes: Processes, typist: Typist, key: tui.Event) {
  proved require typist == @id.typist
  claim @id == old @id and not @is_untouched
  claim Children<InstanceId>.send.calls.size == 1
  claim before Children<InstanceId>.send(_, to, _) { to == old @id and to.typist == typist }

  @is_untouched = proof_only(false)
  _ = processes.children.send(@id, @pane.encode_event(key, 0, 0))
}

// Takes in the report if it's about this copy, and answers the program's queries to its terminal.
pub fn Instance.receive(edit self, edit processes: Processes, report: Report) {
  claim @id == old @id and @is_untouched == old @is_untouched
  claim if report.id != @id { identical(self, old self) }
  claim before Children<InstanceId>.send(_, to, _) { to == report.id }

  if report.id != @id { return }
  match report.activity {
    :output(bytes) => {
      replies = @pane.push(bytes)
      if not replies.is_empty() { _ = processes.children.send(@id, replies) }
    }
    :exited(status) => @exit = status
  }
}

pub fn Instance.fit(edit self, processes: Processes) {
  claim @id == old @id and @is_untouched == old @is_untouched

  @only_size = proof_only(if @only_size == processes.size { @only_size } else { none })
  @pane.resize(processes.size.columns, processes.size.rows)
  _ = processes.children.resize(@id, processes.size.rows, processes.size.columns)
}

pub fn Instance.frame(self) -> tui.Frame { @pane.frame(0) }
pub fn Instance.text(self) -> Text { @frame().text() }

pub fn describe_exit(status: ExitStatus) -> LogLine {
  match status {
    :exited(code) => "exited with code {code}"
    :killed(signal) => "was killed by signal {signal}"
    :not_runnable => "isn't a program"
    :failed(cause) => "couldn't start: {cause}"
    :timed_out | :needs_terminal | :too_large | :canceled => "was stopped"
  }
}
