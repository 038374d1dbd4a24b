// docent GALLERY --work FOLDER
//
// Demonstrates terminal exhibits while nobody is there, and hands them to visitors.
import children { Children }
import cli
import io
import settings
import tasks
import terminal
import ./console
import ./gallery { Gallery }
import ./host { Host }
import ./host_clock { HostClock }
import ./instances { Instance, Processes }
import ./keyboard { Keyboard }
import ./log { LossyLog, UnfinishedLine }

// A program is sent nothing but the keys of its own typist, and answers to its own queries.
claim never uses Children.send except [Instance.press, Instance.receive]

// A visitor's keys come only from the keyboard, and none is read without being passed on.
claim never uses Host.press except [console.pass_keys]
claim never uses Keyboard.read except [console.pass_keys]

// Until the host shuts down, a copy is stopped only by giving it up.
claim never uses Children.stop except [Processes.kill, Processes.shut_down]

// The host's clock is stopped whenever it waits for the terminal.
claim before io.write_stdout(_) inside HostClock.stop_during { true }

// The runtime's ways to standard error wait for room, so only a wrong command line is answered by
// one. A call of `Log` counts here even when a LossyLog answers it, which is why
// `run_with_lossy_log` is excepted. The second claim keeps that function from going around its log.
claim never uses Log except [cli.report, run_with_lossy_log]
claim never uses Stderr except [cli.report]

// How long the host has, after a signal, to kill its copies and remove their homes.
const shutdown_grace = 15s

// Plays tours of terminal exhibits, and hands a fresh copy to each visitor. Stop it with SIGTERM.
data Options {
  gallery: cli.File,  // the JSON file that lists the exhibits and their tours
  work: cli.File,     // where to keep each running copy's private folder
}

Options is cli.Cli { gallery as "GALLERY", work as "--work FOLDER" }

fn folder_of(file: Path) -> Text { copy io.real_path(file).cut_last('/').0 }

fn run(gallery_file: Path, work_folder: Path) {
  gallery = settings.json_file<Gallery>(gallery_file)
  gallery_folder = folder_of(gallery_file)
  (_, received) = terminal.full_screen(shutdown_grace, screen => {
    console.run(screen, gallery, gallery_folder, work_folder) catch e {
      // A signal also makes the write that it interrupts fail, which isn't worth reporting.
      if not tasks.is_canceled() { fail e }
    }
  })

  if received is some(signal) { Signals.exit_with_signal(signal) }
}

// Keep the whole body inside the `with`, since the claim against `Log` lets off all that's here.
fn run_with_lossy_log(options: Options) -> u8 {
  with Log, UnfinishedLine = LossyLog.open() {
    run(options.gallery.path(), options.work.path()) catch e {
      return match e {
        settings.Invalid(invalid) => io.report(2, "docent: {invalid}")
        io.Error { reason: :busy, .. } =>
          io.report(1, "docent: another host is using {options.work}")
        else => io.report(1, "docent: {e}")
      }
    }

    0
  }
}

fn main() -> u8 {
  options = cli.read<Options>("docent") catch e { return cli.report(e) }
  run_with_lossy_log(options)
}
