// A log on standard error that never waits, so that an unread one can't hold up the terminal.
import exec
import net { ConnId }
import system { LogRecord }

// A log may take only part of a line. Call this regularly, so that the rest follows when it can.
pub port UnfinishedLine {
  resume()
}

pub type LossyLog {
  // Without a stream, lines are left to the runtime. If standard error is Docent's own terminal, it
  // keeps them, without waiting, until Docent has left the screen.
  stream: ConnId? = none,
  // The rest of an unfinished line.
  unsent: List<u8> = [],
}

pub fn LossyLog.open() -> LossyLog {
  :ok(stream) = Exec.standard_stream(:error) else return LossyLog {}
  if may_be_own_terminal(stream) { LossyLog {} } else { LossyLog { stream } }
}

fn may_be_own_terminal(stream: ConnId) -> Bool {
  :ok(name) = Exec.terminal_name(stream) else return Terminal.is_terminal(:error)
  :ok(output) = Exec.standard_stream(:output) else return true
  name == "/dev/tty" or Exec.terminal_name(output) == :ok(name)
}

pub LossyLog is Log {
  // A line is either lost whole or, once any of it has gone, finished before another begins.
  fn line(edit self, line: LogLine) {
    // Inside a provider, `Log` is the one that it stands in for, which here is the runtime's.
    stream = @stream else return Log.line(line)
    @resume()
    if not @unsent.is_empty() { return }

    text = "{line}\n"
    count = write_what_fits(stream, text)
    if count > 0 { @unsent.extend(text.bytes[count..]) }
  }

  fn record(edit self, record: LogRecord) { @line(record.text()) }
  fn is_enabled(self, _level: system.LogLevel) -> Bool { true }
}

pub LossyLog is UnfinishedLine {
  fn resume(edit self) {
    if not @unsent.is_empty() and @stream is some(stream) {
      @unsent.remove_range(0, write_what_fits(stream, @unsent))
    }
  }
}

// A log that's closed may work again later, as a pipe does when its reader is restarted.
fn write_what_fits(stream: ConnId, bytes: [u8]) -> Int {
  if Net.write_some(stream, bytes) is :sent(count) { count } else { 0 }
}
