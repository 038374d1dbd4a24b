// Decides what's on the terminal. The exhibits take turns, each with its welcome screen and then
// one of its tours, until a visitor presses a key.
import children { Children }
import extra/tui
import ./attention { Attention, Pace, WordCount, is_time_to_read }
import ./bay { Bay }
import ./controls { Step }
import ./gallery { Gallery, MenuKey }
import ./instances { Instance, InstanceId, Processes, ScreenSize }
import ./keyboard { is_visible_character }
import ./menu { Row }
import ./reading
import ./repeats { Repeats }
import ./showing { Showing }
import ./view { Picture, Scene }
import ./visit { Visit }

type Stage = welcome(since: MonotonicTime) | tour(Showing) | visit(Visit)

pub type Host {
  processes: Processes,
  pace: Pace,
  patience: Duration,
  menu_key: MenuKey,
  bays: List<Bay>,
  current: Size = 0,
  stage: Stage,
  repeats: Repeats = Repeats.new(),
}
  // Every visit is timed by the operator's settings.
  claim if @stage is :visit(visit) { visit.attention.pace == @pace }
  claim every pub method { @pace == old @pace and @menu_key == old @menu_key }

  // Only a key or the passing of time can end a visit, or change its allowance or its warning.
  claim every pub method except [press, advance] {
    @visitor_copy() == (old self).visitor_copy() and @attention() == (old self).attention()
  }

  // Once a key has restarted the countdown, nothing but another key shows that session again.
  claim every pub method except [press] {
    if (old self).has_onlooker() { @has_onlooker() or @stage is :welcome(_) }
  }

  // Only a key opens or closes a visit's menu, moves its mark, or changes which key is dropped.
  claim every pub method except [press] {
    @repeats == old @repeats and (@stage is not :visit(_) or @marked() == (old self).marked())
  }

  // A program needn't draw again what a resize has cut off. So every copy but a visitor's has had
  // the terminal's present size since it started.
  claim every bay in @bays { bay.standby.has_had_only_size(@processes.size) }
  claim if @stage is :tour(showing) { showing.instance.only_size == @processes.size }

  // Nothing else types into a copy.
  claim every pub method except [press, advance] { Instance.press never called }

  // No retired tour is begun, and a tour keeps the place under which its outcome will be counted.
  claim every pub method {
    if @stage is :tour(showing) {
      if old @stage is :tour(earlier) {
        showing.tour == earlier.tour and @current == old @current
      } else {
        @bays.get(@current) is some(bay) and bay.repertoire.is_active(showing.tour)
      }
    }
  }

  // Nothing that a visitor does counts for a tour or against it.
  claim every pub method except [advance] { @has_same_failures(old self) }

  // A copy that leaves the stage is killed.
  claim every pub method {
    if (old self).staged_copy() is some(id) and @staged_copy() != id {
      Children<InstanceId>.stop(key: id) called
    }
  }

spec fn Host.staged_copy(self) -> InstanceId? {
  match @stage {
    :welcome(_) => none
    :tour(showing) => showing.instance.id
    :visit(visit) => visit.instance.id
  }
}

spec fn Host.visitor_copy(self) -> InstanceId? {
  if @stage is :visit(visit) { visit.instance.id } else { none }
}

spec fn Host.attention(self) -> Attention? {
  if @stage is :visit(visit) { visit.attention } else { none }
}

spec fn Host.is_warning(self) -> Bool {
  @stage is :visit(visit) and visit.attention.warned_at is not none
}

// Whether a warning is up, and a key has restarted its countdown.
spec fn Host.has_onlooker(self) -> Bool {
  @is_warning() and @attention() is some(attention) and attention.has_onlooker
}

// The menu's marked row, even behind a warning.
spec fn Host.marked(self) -> Row? {
  if @stage is :visit(visit) { visit.marked } else { none }
}

spec fn Host.is_covered(self) -> Bool { @is_warning() or @marked() is not none }

spec fn Host.shows_last_screen(self) -> Bool {
  @stage is :visit(visit) and visit.instance.exit is not none and not @is_covered()
}

spec fn Host.is_dropped(self, key: tui.Event, now: MonotonicTime) -> Bool {
  @repeats.is_repeat(key, now) or (@shows_last_screen() and @repeats.is_doubled_enter(key, now))
}

// The marked row, if this key is Enter and the menu is on screen.
spec fn Host.entered_row(self, key: tui.Event, now: MonotonicTime) -> Row? {
  is_enter = key is :key(:enter, :plain) and not @is_dropped(key, now)
  if is_enter and not @is_warning() { @marked() } else { none }
}

spec fn Host.chosen_exhibit(self, key: tui.Event, now: MonotonicTime) -> Size? {
  some(:exhibit(index)) = @entered_row(key, now) else return none
  if @bays.get(index) is some(bay) and bay.standby.was_at_welcome_when_tended() {
    index
  } else {
    none
  }
}

spec fn Host.is_choice_to_leave(self, key: tui.Event, now: MonotonicTime) -> Bool {
  @entered_row(key, now) is some(:finish) or @chosen_exhibit(key, now) is not none
}

// Whether this key is 1 at the warning, or in the menu is Esc, or Enter on "Back to".
spec fn Host.is_choice_to_go_back(self, key: tui.Event, now: MonotonicTime) -> Bool {
  if @is_warning() { return key is :key(:char('1'), :plain) }
  is_escape = key is :key(:escape, :plain) and not @is_dropped(key, now)
  @marked() is not none and (is_escape or @entered_row(key, now) is some(:back))
}

// Whether this key is 2, at a warning that has been up for a second.
spec fn Host.is_choice_of_new_visit(self, key: tui.Event, now: MonotonicTime) -> Bool {
  @attention()?.warned_at is some(warned)
    and now - warned >= 1s
    and key is :key(:char('2'), :plain)
    and not @is_dropped(key, now)
}

spec fn Host.is_first_key(self, key: tui.Event, now: MonotonicTime) -> Bool {
  (@stage is not :visit(_) and not @is_dropped(key, now)) or @is_choice_of_new_visit(key, now)
}

// The copy that should get this key although it begins a visit. A key at the warning has none.
spec fn Host.first_key_keeper(self, key: tui.Event, now: MonotonicTime) -> InstanceId? {
  if @stage is :visit(_) or @is_dropped(key, now) or not is_visible_character(key) { return none }
  some(on_show) = @bays.get(@current) else return none
  if on_show.standby.exhibit.keep_first_key { on_show.standby.copy_at_welcome(now) } else { none }
}

spec fn Host.is_left_unanswered_by(self, key: tui.Event, now: MonotonicTime) -> Bool {
  @is_warning() and key is not :key(:char('1'), :plain) and not @is_choice_of_new_visit(key, now)
}

spec fn Host.has_same_failures(self, earlier: Host) -> Bool {
  @bays.size == earlier.bays.size and every index, bay in @bays {
    bay.repertoire.has_same_failures(earlier.bays[index].repertoire)
  }
}

pub fn Host.new(gallery: Gallery, take processes: Processes, now: MonotonicTime) -> Host {
  claim result.pace == gallery.reading and result.patience == gallery.patience
  claim result.menu_key == gallery.menu_key
    and result.repeats.watched is none
    and result.repeats.last_enter is none
  claim every bay in result.bays { bay.repertoire.retire_after == gallery.retire_after }

  Host {
    processes,
    pace: gallery.reading,
    patience: gallery.patience,
    menu_key: gallery.menu_key,
    bays: gallery.exhibits.map(exhibit => Bay.new(exhibit, gallery, now)),
    stage: :welcome(now),
  }
}

// Waits until a program has something for `receive`. Canceling it loses nothing.
pub fn Host.wait(edit self) { @processes.wait() }

// Output from a copy that has been discarded finds no screen to go to.
pub fn Host.receive(edit self) {
  while @processes.next_report() is some(report) {
    for edit bay in @bays { bay.standby.receive(edit @processes, report) }
    match edit @stage {
      :welcome(_) => {}
      :tour(showing) => showing.receive(edit @processes, report)
      :visit(visit) => visit.receive(edit @processes, report)
    }
  }
}

// Only a visitor's copy is fitted to a new size. The others are replaced, which interrupts a tour.
pub fn Host.resize(edit self, size: ScreenSize, now: MonotonicTime) {
  claim never uses Log

  // Only its own program changes a hidden screen, so nothing else can pass for new text there.
  claim if old @stage is :visit(earlier) and (old self).is_covered() {
    @stage is :visit(visit) and identical(visit, earlier)
  }

  if size == @processes.size { return }
  if @stage is not :visit(_) { @set_stage(:welcome(now)) }
  for edit bay in @bays { bay.standby.start_afresh(edit @processes, now) }
  @processes.size = size
  if edit @stage is :visit(visit) { visit.fit(@processes) }
}

// Takes a key from the real keyboard. The one that begins a visit isn't passed on, unless it's a
// visible character and the exhibit on show asks for it.
pub fn Host.press(edit self, key: tui.Event, now: MonotonicTime) {
  // A key that doesn't answer the warning starts its countdown again, and changes nothing else.
  // Every other key leaves no warning up, and starts the allowance again, unless it finishes the
  // visit or is dropped outside one.
  claim if old @stage is :visit(earlier) and (old self).is_left_unanswered_by(key, now) {
    @stage is :visit(visit)
      and visit.has_same_screen(earlier)
      and visit.sight() is :warning(_, time_left)
      and time_left == @pace.warning
      and visit.attention.differs_only_by_key(earlier.attention, now)
      and visit.marked == earlier.marked
  } else if (old self).entered_row(key, now) is some(:finish) {
    @stage is :welcome(_)
  } else if old @stage is not :visit(_) and (old self).is_dropped(key, now) {
    identical(@stage, old @stage)
  } else {
    @stage is :visit(visit)
      and visit.sight() is not :warning(_, _)
      and visit.attention.warned_at is none
      and visit.attention.last_key == now
      and visit.attention.last_use == now
      and visit.attention.reading_since == now
  }

  claim before Instance.press(_, _, typist, sent) { typist == :visitor and sent == key }

  // A key is typed at most once, and only into the copy that its visitor then has. It's sent before
  // this returns, and so ahead of any later key.
  claim Instance.press.calls.size <= 1
  claim every Instance.press(target, _, _, _) returned _ { @visitor_copy() == target.id }

  // Whoever is at the warning may be a stranger, so none of their keys reaches an exhibit. Unless
  // they press 1, the session stays hidden, or is killed and gives way to an untouched copy.
  claim if (old self).is_warning() { Instance.press never called }
  claim if (old self).is_warning() and key is not :key(:char('1'), :plain) and not @is_warning() {
    (old self).visitor_copy() is some(id)
      and Children<InstanceId>.stop(key: id) called
      and @stage is :visit(visit)
      and visit.instance.is_untouched
  }

  // Any key that leaves the warning up may be a stranger's.
  claim @has_onlooker() == (old self).is_left_unanswered_by(key, now)

  // No exhibit gets a key that's pressed in the menu, the menu key itself, or a dropped key.
  claim if (old self).is_covered()
      or key == :key(@menu_key.key, :plain)
      or (old self).is_dropped(key, now) {
    Instance.press never called
  }

  // A running session gets every other key.
  claim if old @stage is :visit(visit)
      and visit.instance.exit is none
      and not (old self).is_covered()
      and key != :key(@menu_key.key, :plain)
      and not (old self).is_dropped(key, now) {
    Instance.press called
  }

  // The menu key opens the menu at its first row, as a first key or over a session.
  claim if not (old self).is_covered() and not (old self).is_dropped(key, now) {
    @marked() == if key == :key(@menu_key.key, :plain) { some(Row.back) } else { none }
  }

  // Only going back, or giving up the session, takes the menu or the warning away.
  claim if (old self).is_covered() {
    is_answer = (old self).is_choice_to_go_back(key, now)
      or (old self).is_choice_to_leave(key, now)
      or (old self).is_choice_of_new_visit(key, now)
    @is_covered() != is_answer
  }

  // Only Up and Down move the mark.
  claim if (old self).marked() is some(earlier) and @marked() is some(later) and later != earlier {
    (key is :key(:up, :plain) and later == earlier.above())
      or (key is :key(:down, :plain) and later == earlier.below(@bays.size))
  }

  // A session that's finished or left for another is killed. All that can follow it on the stage is
  // a welcome screen, or an untouched copy of the exhibit that was chosen.
  claim if (old self).is_choice_to_leave(key, now) {
    (old self).visitor_copy() is some(id) and Children<InstanceId>.stop(key: id) called
  }

  claim if (old self).chosen_exhibit(key, now) is some(index) {
    @current == index
      and @stage is :visit(visit)
      and visit.instance.is_untouched
      and visit.instance.exit is none
  }

  claim if (old self).chosen_exhibit(key, now) is some(index)
      and (old @bays).get(index) is some(bay)
      and bay.standby.copy_at_welcome(now) is some(id) {
    @visitor_copy() == id and Processes.start never called
  }

  // A key that takes the menu or the warning away, and Enter on an ended program's last screen, is
  // dropped from then on, until a pause or another key. No other key is, and a dropped one changes
  // nobody's copy.
  claim @repeats.watched
    == if (old self).is_dropped(key, now)
        or ((old self).is_covered() and not @is_covered())
        or ((old self).shows_last_screen() and key is :key(:enter, _)) {
          some(repeats.Press { key, time: now })
        } else {
          none
        }

  claim if (old self).is_dropped(key, now) { @visitor_copy() == (old self).visitor_copy() }

  // Pressing Enter twice never takes away a session that's on screen, wherever the first one went.
  claim @repeats.last_enter == if key is :key(:enter, _) { some(now) } else { none }
  claim if old @stage is :visit(visit)
      and not (old self).is_covered()
      and (old @repeats).is_doubled_enter(key, now) {
    @visitor_copy() == visit.instance.id and not @is_covered()
  }

  // Whatever key ends a session, its repeats don't reach what follows.
  claim if (old self).visitor_copy() is some(id) and @visitor_copy() != id {
    @repeats.watched == repeats.Press { key, time: now }
  }

  // A first key gets a copy that nobody has typed into. If one is at the welcome screen of the
  // exhibit on show, it's that one, so the visitor waits for no program to start.
  claim if (old self).is_first_key(key, now) {
    @stage is :visit(visit)
      and visit.instance.exit is none
      and (visit.instance.is_untouched
        or (old self).first_key_keeper(key, now) == visit.instance.id)
  }

  claim if (old self).is_first_key(key, now)
      and (old @bays).get(old @current) is some(bay)
      and bay.standby.copy_at_welcome(now) is some(id) {
    @visitor_copy() == id and Processes.start never called
  }

  // A first key is typed exactly when it's a visible character, and the exhibit on show keeps it
  // and has a copy at its welcome screen. That copy has been sent no key before it.
  claim if (old self).is_first_key(key, now) {
    if (old self).first_key_keeper(key, now) is some(id) {
      Instance.press called and @visitor_copy() == id and @current == old @current
    } else {
      Instance.press never called
    }
  }

  claim before Instance.press(target, _, _, _) { old @stage is :visit(_) or target.is_untouched }

  // The only keys that end a visit are 2 at the warning, and Enter on "Finish my visit", on an
  // exhibit that's ready, or on the last screen of a program that has ended.
  claim if old @stage is :visit(visit) and @visitor_copy() != visit.instance.id {
    (old self).is_choice_of_new_visit(key, now)
      or (old self).is_choice_to_leave(key, now)
      or (visit.instance.exit is not none
        and not (old self).is_covered()
        and key is :key(:enter, _))
  }

  sight = if @stage is :visit(visit) { some(visit.sight()) } else { none }
  meant = match sight {
    none => controls.first_key(key, @menu_key, @bays[@current].standby, now)
    some(shown) => controls.key_in_visit(key, shown, @menu_key, @bays, now)
  }

  is_dropped = @repeats.note_key(key, sight, meant, now)
  action = if is_dropped { meant.when_dropped(sight) } else { meant }
  match action {
    :ignore => {}
    :begin_visit(first_step) => {
      @begin_visit(now)
      if first_step is some(step) { @take_step(key, step, now) }
    }
    :carry_on(step) => @take_step(key, step, now)
    :start_again => @begin_visit(now)
    :choose(exhibit) => {
      @current = exhibit
      @begin_visit(now)
    }
    :finish => @move_on(now)
  }
}

fn Host.take_step(edit self, key: tui.Event, step: Step, now: MonotonicTime) {
  proved require @stage is :visit(_) and (step is not :restart_countdown or @is_warning())

  if edit @stage is :visit(visit) { visit.press(edit @processes, key, step, now) }
}

fn Host.begin_visit(edit self, now: MonotonicTime) {
  if not @bays[@current].standby.has_reached_welcome() {
    @current = @next_working_bay() else @current
  }

  instance = @bays[@current].standby.hand_over(edit @processes, now)
  @set_stage(:visit(Visit.new(instance, @pace, now)))
}

// Does whatever has become due. Call it before each `picture`.
pub fn Host.advance(edit self, now: MonotonicTime) {
  // A key that nobody pressed goes only to a copy that no visitor can ever be given.
  claim before Instance.press(target, _, _, _) { target.id.typist == :script }

  // A visitor keeps their copy until they've had their allowance and ignored a warning.
  claim if old @stage is :visit(visit) and not visit.attention.has_ignored_warning(now) {
    @visitor_copy() == visit.instance.id
  }

  // That allowance was enough for what's on their screen, unless a key restarted the countdown.
  claim if old @stage is :visit(visit) and @stage is not :visit(_) {
    visit.attention.warned_at is some(warned)
      and not visit.attention.is_restarted_by(visit.page((old self).menu_words(), now), now)
      and is_time_to_read(
        @pace,
        visit.attention.words_to_read(visit.page((old self).menu_words(), now)),
        warned - visit.attention.reading_since,
      )
  }

  // Once they have ignored it, the visit does end.
  claim if old @stage is :visit(visit) and visit.attention.has_ignored_warning(now) {
    @stage is :welcome(_)
      or visit.attention.has_more_to_read(visit.page((old self).menu_words(), now), now)
  }

  // Until then, the allowance and the warning keep time.
  claim if old @stage is :visit(visit) and @attention() is some(later) {
    visit.attention.leads_to(later, visit.page((old self).menu_words(), now), now)
  }

  // Whatever a program writes behind the menu, the menu's allowance isn't restarted. Its warning
  // stays up, and ends the visit on time.
  claim if old @stage is :visit(visit) and visit.marked is not none {
    if visit.attention.has_ignored_warning(now) {
      @stage is :welcome(_)
    } else {
      @attention() is some(later)
        and later.reading_since == visit.attention.reading_since
        and (visit.attention.warned_at is none or later == visit.attention)
    }
  }

  // Nor does anything that it writes put off the reset, once a key has restarted the countdown.
  claim if old @stage is :visit(visit) and (old self).has_onlooker() {
    if visit.attention.has_ignored_warning(now) {
      @stage is :welcome(_)
    } else {
      @attention() == visit.attention
    }
  }

  // A tour is played until it has an outcome, and then leaves, so that it's counted only once.
  claim if old @stage is :tour(_) {
    last Showing.advance returned outcome and (@stage is :tour(_)) == (outcome is none)
  }

  // A tour's own outcome is counted, and nothing else changes any tour's failures.
  claim if old @stage is :tour(showing) and last Showing.advance returned some(outcome) {
    @bays.size == old @bays.size and every index, bay in @bays {
      earlier = (old @bays)[index].repertoire
      if index == old @current {
        bay.repertoire.has_counted(earlier, showing.tour, outcome)
      } else {
        bay.repertoire.has_same_failures(earlier)
      }
    }
  } else {
    @has_same_failures(old self)
  }

  // Until its copy has shown the welcome screen, a tour has done nothing to be blamed for.
  claim if old @stage is :tour(showing) and showing.is_loading() { @has_same_failures(old self) }

  menu_words = @menu_words()
  for edit bay in @bays { bay.standby.tend(edit @processes, now) }

  match edit @stage {
    :welcome(since) => if now - since >= @bays[@current].welcome_time() { @start_tour(now) }
    :tour(showing) => if showing.advance(edit @processes, now) is some(outcome) {
      @bays[@current].record(showing.tour, outcome)
      @move_on(now)
    }
    :visit(visit) => if visit.judge(@processes, menu_words, now) is :gone { @move_on(now) }
  }
}

// A menu behind its warning has no words, or a resize could add some and withdraw the warning.
fn Host.menu_words(self) -> WordCount {
  :visit(visit) = @stage else return 0
  :menu(marked) = visit.sight() else return 0
  reading.count_words(@menu_frame(marked).text())
}

// A tour isn't tried while its exhibit is out of order, or it would be retired for no fault of its
// own.
fn Host.start_tour(edit self, now: MonotonicTime) {
  edit bay = @bays[@current]
  if not bay.standby.has_reached_welcome() { return @move_on(now) }
  tour = bay.repertoire.pick() else return @move_on(now)
  showing = Showing.start(edit @processes, bay.standby.exhibit, tour, @patience, now)
  @set_stage(:tour(showing))
}

// The copy that was on stage is never used again.
fn Host.set_stage(edit self, take next: Stage) {
  proved require if next is :visit(visit) { visit.attention.pace == @pace }
  proved require if next is :tour(showing) { showing.instance.only_size == @processes.size }

  match take replace(edit @stage, next) {
    :welcome(_) => {}
    :tour(showing) => showing.end(edit @processes)
    :visit(visit) => visit.end(edit @processes)
  }
}

fn Host.move_on(edit self, now: MonotonicTime) {
  @current = @next_working_bay() else @current
  @set_stage(:welcome(now))
}

// An exhibit isn't advertised while it has no copy to hand over.
fn Host.next_working_bay(self) -> Size? {
  for step in 1..=@bays.size {
    index = (@current + step) % @bays.size
    if @bays[index].standby.has_reached_welcome() { return index }
  }

  none
}

pub fn Host.scene(self) -> Scene {
  match @stage {
    :welcome(_) | :tour(_) => :unattended
    :visit(visit) => match visit.sight() {
      :session | :last_screen => :session(visit.instance.id)
      :menu(_) => :menu
      :warning(_, _) => :warning
    }
  }
}

pub fn Host.picture(self) -> Picture {
  // With nobody there, the only screens that are read are a tour's and an untouched copy's. In a
  // visit, only the visitor's own is, and not even that behind the menu or the warning.
  claim before Instance.frame(shown) {
    match @stage {
      :welcome(_) => shown.is_untouched
      :tour(showing) => shown.is_untouched or shown.id == showing.instance.id
      :visit(visit) => shown.id == visit.instance.id and not @is_covered()
    }
  }

  // A visitor sees their copy, the menu with its mark, or the warning for as long as that is being
  // timed.
  claim if @stage is :visit(visit) {
    if not @is_covered() {
      last Instance.frame returned frame and identical(result.body, frame)
    } else if not @is_warning() {
      last menu.frame(marked: row) returned frame
        and visit.marked == row
        and identical(result.body, frame)
    } else {
      last view.warning_card returned card and identical(result.body, card)
    }
  }

  exhibit = @bays[@current].standby.exhibit
  match @stage {
    :welcome(_) => @welcome_picture()
    :tour(showing) if showing.is_loading() => @welcome_picture()
    :tour(showing) => view.tour(exhibit, showing.tour, showing.instance.frame())
    :visit(visit) => match visit.sight() {
      :session => view.session(exhibit, visit.instance.frame(), @menu_key)
      :last_screen => view.last_screen(exhibit, visit.instance.frame(), @menu_key)
      :menu(marked) => view.cover(exhibit, @menu_frame(marked))
      :warning(_, time_left) => view.cover(exhibit, view.warning_card(@processes.size, time_left))
    }
  }
}

fn Host.welcome_picture(self) -> Picture {
  standby = @bays[@current].standby
  waiting =
    standby.copy_that_reached_welcome() else return view.not_ready(standby.exhibit, @processes.size)

  view.welcome(standby.exhibit, waiting.frame())
}

fn Host.menu_frame(self, marked: Row) -> tui.Frame {
  offers = @bays.map(bay => bay.offer())
  menu.frame(@processes.size, @bays[@current].standby.exhibit.name, offers, marked)
}

pub fn Host.shut_down(edit self) { @processes.shut_down() }
