// The event loop, which connects the host to the real terminal.
import error
import io
import tasks
import terminal { Screen }
import extra/tui
import ./gallery { Gallery }
import ./homes { Homes }
import ./host { Host }
import ./host_clock { HostClock }
import ./instances { Processes, ScreenSize }
import ./keyboard { Keyboard }
import ./log { UnfinishedLine }
import ./painter { Painter, wipe }
import ./view

const frame_interval = 40ms

// Runs until the task is canceled or the terminal fails.
pub fn run(screen: Screen, gallery: Gallery, gallery_folder: Str, work_folder: Path) {
  processes = Processes.new(Homes.open(work_folder), gallery_folder, exhibit_size(screen))
  var host = Host.new(gallery, processes, Clock.monotonic())
  var clock = HostClock.new()
  serve(edit host, edit clock, screen) catch e {
    shut_down(edit host, edit clock, screen)
    fail e
  }

  shut_down(edit host, edit clock, screen)
}

// A terminal that has been reset, or has only one screen, would be left showing the last session.
fn shut_down(edit host: Host, edit clock: HostClock, screen: Screen) {
  host.shut_down()

  // The terminal may have been closed.
  (_, rows) = screen.size()
  as_cleanup(() => clock.stop_during(() => io.write_stdout(wipe(rows)))) catch _ {}
}

fn serve(edit host: Host, edit clock: HostClock, screen: Screen) {
  // A key that came at the last moment of a warning is passed on before the warning can run out.
  claim before Host.advance(_, time) { last pass_keys(now: passed) returned _ and passed == time }

  var painter = Painter.new(terminal.palette(:output))
  var keyboard = Keyboard.new(clock.now)
  var next_frame = Clock.monotonic()

  loop {
    (_, was_resized, _, input) = tasks.race(
      () => host.wait(),
      () => screen.wait_for_resize(),
      () => tasks.sleep(max(next_frame - Clock.monotonic(), 0s)),
      () => Stdin.read(4096),
    )
    if tasks.is_canceled() { return }

    clock.tick()

    // The rest of a line mustn't wait for the next one, which may never come.
    UnfinishedLine.resume()
    host.receive()
    if was_resized {
      host.resize(exhibit_size(screen), clock.now)
      painter.request_wipe()
    }

    keys = pass_keys(edit keyboard, edit host, edit painter, typed_bytes(input), clock.now)
    if Clock.monotonic() >= next_frame or not keys.is_empty() {
      // A key that has only begun to arrive may be the answer to a warning.
      if not keyboard.is_mid_key() { host.advance(clock.now) }

      // Time changes the scene too, as when the warning begins.
      painter.note_scene(host.scene())
      drawing = painter.draw(host.picture().frame(screen.size()), Clock.monotonic())
      if not drawing.is_empty() { clock.stop_during(() => io.write_stdout(drawing)) }
      next_frame = Clock.monotonic() + frame_interval
    }
  }
}

// Gives the host every key that these bytes complete, and returns those keys.
//
// The painter is told the scene after each key, since a few keys that arrive together can leave a
// scene and come back to it, as F1, Down and Enter do from the tours. The screen has to be wiped
// then too, and `serve` would see no change.
fn pass_keys(
  edit keyboard: Keyboard,
  edit host: Host,
  edit painter: Painter,
  bytes: [u8],
  now: MonotonicTime,
) -> List<tui.Event> {
  claim last Keyboard.read returned keys and keys == result
  claim Host.press.calls.size == result.size
  claim before Host.press(_, key, time) {
    last Keyboard.read returned keys and keys.get(Host.press.calls.size) == key and time == now
  }

  keys = keyboard.read(bytes, now)
  for key in keys {
    host.press(key, now)
    painter.note_scene(host.scene())
  }

  keys
}

fn typed_bytes(take input: Stdin.read) -> List<u8> {
  match take input {
    :ok(bytes) => bytes
    :timed_out | :canceled => []
    :closed | :failed(_) | :malformed => fail error.other("the keyboard can't be read")
  }
}

fn exhibit_size(screen: Screen) -> ScreenSize {
  (columns, rows) = screen.size()
  view.exhibit_size(columns, rows)
}
