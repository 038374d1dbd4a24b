// Decides what's on the terminal. The exhibits take turns, each with its welcome screen and then
// one of its tours, until a visitor presses a key.
//
// This file has the host's state, and the claims that all its methods keep. In host/, keys.stet
// takes a key, turns.stet lets time pass and picture.stet says what's shown.
import children { Children }
import extra/tui
import ./attention { Attention, Pace, WordCount, is_time_to_read }
import ./bay { Bay }
import ./controls { Step }
import ./gallery { Gallery, MenuKey }
import ./instances { Instance, InstanceId, Processes, ScreenSize }
import ./keyboard { is_visible_character }
import ./menu { Row }
import ./reading
import ./repeats { Repeats }
import ./showing { Showing }
import ./view { Picture, Scene }
import ./visit { Visit }

part host/key_rules, host/keys, host/picture, host/terms, host/turns

type Stage = welcome(since: MonotonicTime) | tour(Showing) | visit(Visit)

pub type Host {
  processes: Processes,
  pace: Pace,
  patience: Duration,
  menu_key: MenuKey,
  bays: List<Bay>,
  current: Size = 0,
  stage: Stage,
  repeats: Repeats = Repeats.new(),
}
  // Every visit is timed by the operator's settings.
  claim if @stage is :visit(visit) { visit.attention.pace == @pace }
  claim every pub method { @pace == old @pace and @menu_key == old @menu_key }

  // Only a key or the passing of time can end a visit, or change its allowance or its warning.
  claim every pub method except [press, advance] {
    @visitor_copy() == (old self).visitor_copy() and @attention() == (old self).attention()
  }

  // Once a key has restarted the countdown, nothing but another key shows that session again.
  claim every pub method except [press] {
    if (old self).has_onlooker() { @has_onlooker() or @stage is :welcome(_) }
  }

  // Only a key opens or closes a visit's menu, moves its mark, or changes which key is dropped.
  claim every pub method except [press] {
    @repeats == old @repeats and (@stage is not :visit(_) or @marked() == (old self).marked())
  }

  // A program needn't draw again what a resize has cut off. So every copy but a visitor's has had
  // the terminal's present size since it started.
  claim every bay in @bays { bay.standby.has_had_only_size(@processes.size) }
  claim if @stage is :tour(showing) { showing.instance.only_size == @processes.size }

  // Nothing else types into a copy.
  claim every pub method except [press, advance] { Instance.press never called }

  // No retired tour is begun, and a tour keeps the place under which its outcome will be counted.
  claim every pub method {
    if @stage is :tour(showing) {
      if old @stage is :tour(earlier) {
        showing.tour == earlier.tour and @current == old @current
      } else {
        @bays.get(@current) is some(bay) and bay.repertoire.is_active(showing.tour)
      }
    }
  }

  // Nothing that a visitor does counts for a tour or against it.
  claim every pub method except [advance] { @has_same_failures(old self) }

  // A copy that leaves the stage is killed.
  claim every pub method {
    if (old self).staged_copy() is some(id) and @staged_copy() != id {
      Children<InstanceId>.stop(key: id) called
    }
  }

pub fn Host.new(gallery: Gallery, take processes: Processes, now: MonotonicTime) -> Host {
  claim result.pace == gallery.reading and result.patience == gallery.patience
  claim result.menu_key == gallery.menu_key
    and result.repeats.watched is none
    and result.repeats.last_enter is none
  claim every bay in result.bays { bay.repertoire.retire_after == gallery.retire_after }

  Host {
    processes,
    pace: gallery.reading,
    patience: gallery.patience,
    menu_key: gallery.menu_key,
    bays: gallery.exhibits.map(exhibit => Bay.new(exhibit, gallery, now)),
    stage: :welcome(now),
  }
}

// Waits until a program has something for `receive`. Canceling it loses nothing.
pub fn Host.wait(edit self) { @processes.wait() }

// Output from a copy that has been discarded finds no screen to go to.
pub fn Host.receive(edit self) {
  while @processes.next_report() is some(report) {
    for edit bay in @bays { bay.standby.receive(edit @processes, report) }
    match edit @stage {
      :welcome(_) => {}
      :tour(showing) => showing.receive(edit @processes, report)
      :visit(visit) => visit.receive(edit @processes, report)
    }
  }
}

// Only a visitor's copy is fitted to a new size. The others are replaced, which interrupts a tour.
pub fn Host.resize(edit self, size: ScreenSize, now: MonotonicTime) {
  claim never uses Log

  // Only its own program changes a hidden screen, so nothing else can pass for new text there.
  claim if old @stage is :visit(earlier) and (old self).is_covered() {
    @stage is :visit(visit) and identical(visit, earlier)
  }

  if size == @processes.size { return }
  if @stage is not :visit(_) { @set_stage(:welcome(now)) }
  for edit bay in @bays { bay.standby.start_afresh(edit @processes, now) }
  @processes.size = size
  if edit @stage is :visit(visit) { visit.fit(@processes) }
}

// The copy that was on stage is never used again.
fn Host.set_stage(edit self, take next: Stage) {
  proved require if next is :visit(visit) { visit.attention.pace == @pace }
  proved require if next is :tour(showing) { showing.instance.only_size == @processes.size }

  match take replace(edit @stage, next) {
    :welcome(_) => {}
    :tour(showing) => showing.end(edit @processes)
    :visit(visit) => visit.end(edit @processes)
  }
}

pub fn Host.shut_down(edit self) { @processes.shut_down() }
