// What a visitor can be looking at, and what each key does there. This only decides, and
// `Host.press` carries it out.
import extra/tui
import ./bay { Bay }
import ./gallery { MenuKey }
import ./keyboard { is_visible_character }
import ./menu { Row }
import ./standby { Standby }

// A key that comes sooner than this after the warning appears was aimed at the exhibit.
const reaction_time = 1s

// `Visit.sight` says which of these is on the screen.
pub type Sight =
  | session
  | last_screen  // What's left of a program that has ended
  | menu(marked: Row)
  | warning(since: MonotonicTime, time_left: Duration)

pub fn Sight.hides_session(self) -> Bool { self is :menu(_) | :warning(_, _) }

pub type Action =
  | ignore
  | begin_visit(first_step: Step?)
  | carry_on(Step)
  // The last three give up the visitor's session.
  | start_again
  | choose(exhibit: Size)
  | finish

// What a key does within a visit. Each step but the last restarts the allowance.
pub type Step = type_key | show_menu(marked: Row) | go_back | restart_allowance | restart_countdown

// A first character was aimed at the exhibit on show, so no other gets it. Nor does a copy that's
// still loading, which might take it for the answer to anything.
pub fn first_key(
  key: tui.Event,
  menu_key: MenuKey,
  on_show: Standby,
  now: MonotonicTime,
) -> Action {
  if menu_key.matches(key) { return :begin_visit(Step.show_menu(:back)) }
  is_kept =
    on_show.exhibit.keep_first_key and is_visible_character(key) and on_show.is_at_welcome(now)

  :begin_visit(if is_kept { Step.type_key } else { none })
}

pub fn key_in_visit(
  key: tui.Event,
  sight: Sight,
  menu_key: MenuKey,
  bays: [Bay],
  now: MonotonicTime,
) -> Action {
  match sight {
    :session | :last_screen if menu_key.matches(key) => :carry_on(:show_menu(:back))
    // Only Enter restarts a program that has ended. If any key did, the rest of a name that was
    // being typed as it crashed would go into the new copy.
    :last_screen if key is :key(:enter, _) => :start_again
    :session | :last_screen => :carry_on(:type_key)
    :menu(marked) => key_in_menu(key, marked, bays)
    :warning(since, _) => key_at_warning(key, now - since)
  }
}

fn key_in_menu(key: tui.Event, marked: Row, bays: [Bay]) -> Action {
  match key {
    :key(:up, :plain) => :carry_on(:show_menu(marked.above()))
    :key(:down, :plain) => :carry_on(:show_menu(marked.below(bays.size)))
    :key(:escape, :plain) => :carry_on(:go_back)
    :key(:enter, :plain) => match marked {
      :back => :carry_on(:go_back)
      :finish => :finish
      :exhibit(index) if bays[index].can_be_chosen() => :choose(index)
      :exhibit(_) => :carry_on(:restart_allowance)
    }
    else => :carry_on(:restart_allowance)
  }
}

// Only 1 brings the session back, since any other key may be the next visitor's.
fn key_at_warning(key: tui.Event, shown_for: Duration) -> Action {
  match key {
    :key(:char('1'), :plain) => :carry_on(:go_back)
    :key(:char('2'), :plain) if shown_for >= reaction_time => :start_again
    else => :carry_on(:restart_countdown)
  }
}

// Whether this takes away the menu, the warning or the last screen at which its key was aimed.
pub fn Action.dismisses_screen(self) -> Bool {
  self is :carry_on(:go_back) | :start_again | :choose(_) | :finish
}

// What's left of this action if its key is dropped as a repeat. In a visit, it still shows that
// someone is there. At a warning, a 1 still answers, and no other key gets past.
pub fn Action.when_dropped(self, sight: Sight?) -> Action {
  match sight {
    none => :ignore
    some(:warning(_, _)) if self is :carry_on(:go_back) => self
    some(:warning(_, _)) => :carry_on(:restart_countdown)
    some(:session | :last_screen | :menu(_)) => :carry_on(:restart_allowance)
  }
}
