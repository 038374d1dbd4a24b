// Decides what's on the terminal. The exhibits take turns.
import ./gallery { Gallery }
import ./instances { Processes, ScreenSize }
import ./standby { Standby }
import ./view { Picture }

const welcome_time = 20s

// An exhibit's place in the rotation.
type Bay { standby: Standby }

type Stage = welcome(since: MonotonicTime)

pub type Host { processes: Processes, bays: List<Bay>, current: Size = 0, stage: Stage }

pub fn Host.new(gallery: Gallery, take processes: Processes, now: MonotonicTime) -> Host {
  bays =
    gallery.exhibits.map(exhibit => Bay { standby: Standby.new(exhibit, gallery.patience, now) })
  Host { processes, bays, stage: :welcome(now) }
}

// Waits until a program has something for `receive`. Canceling it loses nothing.
pub fn Host.wait(edit self) { @processes.wait() }

// Output from a copy that has been discarded finds no screen to go to.
pub fn Host.receive(edit self) {
  while @processes.next_report() is some(report) {
    for edit bay in @bays { bay.standby.receive(edit @processes, report) }
  }
}

pub fn Host.resize(edit self, size: ScreenSize) {
  @processes.size = size
  for edit bay in @bays { bay.standby.fit(@processes) }
}

// Does whatever has become due. Call it before each `picture`.
pub fn Host.advance(edit self, now: MonotonicTime) {
  for edit bay in @bays { bay.standby.tend(edit @processes, now) }

  match @stage {
    :welcome(since) => if now - since >= welcome_time { @move_on(now) }
  }
}

fn Host.move_on(edit self, now: MonotonicTime) {
  @current = @next_ready_bay() else @current
  @stage = :welcome(now)
}

// An exhibit isn't advertised while it has no copy to hand over.
fn Host.next_ready_bay(self) -> Size? {
  for step in 1..=@bays.size {
    index = (@current + step) % @bays.size
    if @bays[index].standby.is_ready() { return index }
  }

  none
}

pub fn Host.picture(self) -> Picture {
  standby = @bays[@current].standby
  title = standby.exhibit.name
  match @stage {
    :welcome(_) => welcome_picture(standby, title, @processes.size)
  }
}

fn welcome_picture(standby: Standby, title: Str, size: ScreenSize) -> Picture {
  waiting = standby.ready_instance()
    else return Picture { body: view.card(size, title, "This exhibit isn't ready yet."), title }

  Picture { body: waiting.frame(), title }
}

pub fn Host.shut_down(edit self) { @processes.shut_down() }
