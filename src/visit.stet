// One visitor's session with an exhibit.
import extra/tui
import ./attention { Attention, Pace, Page, Verdict, WordCount }
import ./gallery { MenuKey }
import ./instances { Instance, Processes, Report }
import ./menu { Row }
import ./reading { SeenText }

// A key that comes sooner than this after the warning appears was aimed at the exhibit.
const reaction_time = 1s

pub type Visit {
  pub readonly instance: Instance,
  pub readonly verdict: Verdict = :reading,
  pub readonly attention: Attention,
  // The menu's marked row, for as long as the menu or its warning is up.
  pub readonly marked: Row?,
  seen: SeenText,
}
  claim @instance.id.typist == :visitor
  // The verdict decides what's drawn, so a warning is never timed while the exhibit is on show.
  claim (@verdict is :reading) == (@attention.warned_at is none)

pub fn Visit.new(take instance: Instance, pace: Pace, has_menu: Bool, now: MonotonicTime) -> Visit {
  proved require instance.id.typist == :visitor and instance.is_untouched

  Visit {
    instance,
    attention: Attention.new(pace, now),
    marked: if has_menu { :back } else { none },
    seen: SeenText.new(),
  }
}

// No key at the warning or in the menu is passed on, and nor is the menu key.
pub fn Visit.press(
  edit self,
  edit processes: Processes,
  key: tui.Event,
  menu_key: MenuKey,
  exhibit_count: Size,
  now: MonotonicTime,
) {
  claim @attention.last_key == now
  claim if old @verdict is :reading or key is :key(:char('1'), :plain) {
    @verdict is :reading and @attention.last_use == now and @attention.warned_at is none
  } else {
    // The screen and what counts as new on it stay the same, so the key can't withdraw the warning.
    identical(@instance, old @instance) and identical(@seen, old @seen)
  }

  if @verdict is not :reading { return @press_at_warning(processes, key, now) }
  if @marked is some(row) {
    match key {
      :key(:up, :plain) => @marked = row.above()
      :key(:down, :plain) => @marked = row.below(exhibit_count)
      :key(:enter, :plain) if row is :back => @uncover(processes)
      :key(:escape, :plain) => @uncover(processes)
      else => {}
    }
  } else if menu_key.matches(key) {
    @marked = :back
  } else {
    @instance.press(edit processes, :visitor, key)
  }

  @restart_allowance(now)
}

// A dropped key shows that someone is there. It gets past a warning no more than it would
// otherwise.
pub fn Visit.drop_key(edit self, processes: Processes, key: tui.Event, now: MonotonicTime) {
  if @verdict is not :reading { return @press_at_warning(processes, key, now) }
  @restart_allowance(now)
}

// Only 1 brings the session back, since any other key may be the next visitor's.
fn Visit.press_at_warning(edit self, processes: Processes, key: tui.Event, now: MonotonicTime) {
  proved require @verdict is not :reading

  if key is :key(:char('1'), :plain) {
    @uncover(processes)
    @restart_allowance(now)
  } else {
    @attention.note_presence(now)
    @verdict = :asking(@attention.pace.warning)
  }
}

fn Visit.uncover(edit self, processes: Processes) {
  @marked = none
  @instance.fit(processes)
}

fn Visit.restart_allowance(edit self, now: MonotonicTime) {
  @verdict = :reading
  @attention.note_use(now)
  @seen = SeenText.new()
}

pub fn Visit.is_hidden(self) -> Bool { @verdict is not :reading or @marked is not none }

// The marked row, if the menu is on screen.
pub fn Visit.shown_row(self) -> Row? {
  if @verdict is :reading { @marked } else { none }
}

// The row that this key chooses. It's for the host to end the visit.
pub fn Visit.chosen_row(self, key: tui.Event) -> Row? {
  if key is :key(:enter, :plain) { @shown_row() } else { none }
}

pub fn Visit.has_program_ended(self) -> Bool { @instance.exit is not none }

pub fn Visit.is_at_last_screen(self) -> Bool { @has_program_ended() and not @is_hidden() }

// Whether this key asks for a new visit.
pub fn Visit.is_restart(self, key: tui.Event, now: MonotonicTime) -> Bool {
  if @attention.warned_at is some(warned) {
    return key is :key(:char('2'), :plain) and now - warned >= reaction_time
  }

  // Only Enter restarts a program that has ended. If any key did, the rest of a name that was being
  // typed as it crashed would go into the new copy.
  @is_at_last_screen() and key is :key(:enter, _)
}

// What the next `judge` will find on the screen. It's for claims.
pub fn Visit.page(self, menu_words: WordCount, now: MonotonicTime) -> Page {
  if @marked is not none { return menu_page(menu_words) }
  var seen = copy @seen
  seen.measure(@instance.text(), now)
}

// A menu's text is never new, so only a key restarts its allowance.
fn menu_page(words: WordCount) -> Page { Page { words, has_new_text: false } }

// While the menu or its warning is up, the session's screen doesn't count.
pub fn Visit.judge(
  edit self,
  processes: Processes,
  menu_words: WordCount,
  now: MonotonicTime,
) -> Verdict {
  claim @instance.id == old @instance.id and @verdict == result
  claim if result is :gone { (old @attention).has_ignored_warning(now) }

  was_hidden = @is_hidden()
  page = if @marked is none { @seen.measure(@instance.text(), now) } else { menu_page(menu_words) }
  @verdict = @attention.judge(page, now)
  if was_hidden and not @is_hidden() { @instance.fit(processes) }
  @verdict
}

pub fn Visit.receive(edit self, edit processes: Processes, report: Report) {
  @instance.receive(edit processes, report)
}

// A hidden session is fitted only as it comes back. Otherwise its words would be wrapped or drawn
// again, pass for new text and withdraw the warning.
pub fn Visit.fit(edit self, processes: Processes) {
  if not @is_hidden() { @instance.fit(processes) }
}

pub fn Visit.end(take self, edit processes: Processes) { processes.kill(take @instance) }
