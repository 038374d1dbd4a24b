// One visitor's session with an exhibit.
import extra/tui
import ./attention { Attention, Pace, Page, Verdict, WordCount }
import ./controls { Sight, Step }
import ./instances { Instance, Processes, Report }
import ./menu { Row }
import ./reading { SeenText }

pub type Visit {
  pub readonly instance: Instance,
  pub readonly attention: Attention,
  // The menu's marked row, for as long as the menu or its warning is up.
  pub readonly marked: Row? = none,
  // The countdown as of the last key or `judge`. It's read only while the warning is up.
  time_left: Duration = 0s,
  seen: SeenText,
}
  claim @instance.id.typist == :visitor

// Whether the session's screen, and what counts as new on it, are as they were.
pub spec fn Visit.has_same_screen(self, earlier: Visit) -> Bool {
  identical(@instance, earlier.instance) and identical(@seen, earlier.seen)
}

pub fn Visit.new(take instance: Instance, pace: Pace, now: MonotonicTime) -> Visit {
  proved require instance.id.typist == :visitor and instance.is_untouched

  Visit { instance, attention: Attention.new(pace, now), seen: SeenText.new() }
}

// What the visitor is looking at. Both what's drawn and what a key does follow from this.
pub fn Visit.sight(self) -> Sight {
  // A warning is never timed while the exhibit or the menu is on show.
  claim (result is :warning(_, _)) == (@attention.warned_at is not none)

  if @attention.warned_at is some(since) { return :warning(since, @time_left) }
  if @marked is some(row) { return :menu(row) }
  if @instance.exit is none { :session } else { :last_screen }
}

// Takes the step that this key stands for.
pub fn Visit.press(
  edit self,
  edit processes: Processes,
  key: tui.Event,
  step: Step,
  now: MonotonicTime,
) {
  proved require if step is :restart_countdown { @attention.warned_at is not none }
  claim @attention.last_key == now
  claim if step is :restart_countdown {
    // So the key can't withdraw the warning.
    @has_same_screen(old self)
  } else {
    @attention.last_use == now and @attention.warned_at is none
  }

  match step {
    :type_key => @instance.press(edit processes, :visitor, key)
    :show_menu(marked) => @marked = marked
    :go_back => {
      @marked = none
      @instance.fit(processes)
    }
    :restart_allowance => {}
    :restart_countdown => {
      @attention.note_presence(now)
      @time_left = @attention.pace.warning
      return
    }
  }

  @attention.note_use(now)
  @seen = SeenText.new()
}

// What the next `judge` will find on the screen. It's for claims.
pub fn Visit.page(self, menu_words: WordCount, now: MonotonicTime) -> Page {
  if @marked is not none { return menu_page(menu_words) }
  var seen = copy @seen
  seen.measure(@instance.text(), now)
}

// A menu's text is never new, so only a key restarts its allowance.
fn menu_page(words: WordCount) -> Page { Page { words, has_new_text: false } }

// While the menu or its warning is up, the session's screen doesn't count.
pub fn Visit.judge(
  edit self,
  processes: Processes,
  menu_words: WordCount,
  now: MonotonicTime,
) -> Verdict {
  claim @instance.id == old @instance.id
  claim if @sight() is :warning(_, time_left) {
    result == :asking(time_left) or (result is :gone and time_left == 0s)
  } else {
    result is :reading
  }

  claim if result is :gone { (old @attention).has_ignored_warning(now) }

  was_hidden = @sight().hides_session()
  page = if @marked is none { @seen.measure(@instance.text(), now) } else { menu_page(menu_words) }
  verdict = @attention.judge(page, now)
  @time_left = if verdict is :asking(time_left) { time_left } else { 0s }
  if was_hidden { @fit(processes) }
  verdict
}

pub fn Visit.receive(edit self, edit processes: Processes, report: Report) {
  @instance.receive(edit processes, report)
}

// A hidden session is fitted only as it comes back. Otherwise its words would be wrapped or drawn
// again, pass for new text and withdraw the warning.
pub fn Visit.fit(edit self, processes: Processes) {
  if not @sight().hides_session() { @instance.fit(processes) }
}

pub fn Visit.end(take self, edit processes: Processes) { processes.kill(take @instance) }
