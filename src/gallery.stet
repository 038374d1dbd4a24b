// The gallery file, in which the operator lists a terminal's exhibits and their tours.
import json { Json }
import extra/tui
import ./attention { Pace, Period }

pub data Gallery {
  exhibits: Exhibits,
  reading: Pace = Pace {},
  // How long a program may take to show its welcome screen, or what a tour expects.
  patience: Period = 10s,
  retire_after: FailureLimit = 3,
  menu_key: MenuKey = :f1,
}

pub Gallery is Json { patience as "patience_seconds" }

pub type Exhibits = List<Exhibit> where it.size > 0, "needs at least one exhibit"
pub type FailureLimit = Int where it >= 1, "must be at least 1"

pub table MenuKey | key: tui.Key  | label: Str {
  f1              | :function(1)  | "F1"
  f2              | :function(2)  | "F2"
  f3              | :function(3)  | "F3"
  f4              | :function(4)  | "F4"
  f5              | :function(5)  | "F5"
  f6              | :function(6)  | "F6"
  f7              | :function(7)  | "F7"
  f8              | :function(8)  | "F8"
  f9              | :function(9)  | "F9"
  f10             | :function(10) | "F10"
  f11             | :function(11) | "F11"
  f12             | :function(12) | "F12"
  home            | :home         | "Home"
  tab             | :tab          | "Tab"
}

// A plain variant's error would name only some of the choices.
pub MenuKey is StandIn {
  rejection = "must be f1, f2, f3, f4, f5, f6, f7, f8, f9, f10, f11, f12, home or tab"

  fn stand_in(self) -> json.RawJson { json.encode_raw<Text>(@name) }

  fn from_stand_in(take value: json.RawJson) -> MenuKey? {
    MenuKey.from_name(try json.try_decode<Text>(value.text()))
  }
}

pub fn MenuKey.matches(self, event: tui.Event) -> Bool { event == :key(@key, :plain) }

pub data Exhibit {
  name: Phrase,
  command: CommandWords,
  // Text by which the welcome screen is recognized.
  welcome: Phrase,
  tours: List<Tour> = [],
  // Whether a visible character that begins a visit is typed into it too.
  keep_first_key: Bool = false,
}

pub type CommandWords = List<Text> where it.size > 0, "needs a program to run"

// A screen's rows are searched without their trailing spaces, so "Name: " might never be found.
pub type Phrase = Text
  where not it.is_empty(), "can't be empty", it == it.trim(), "can't begin or end with a space"

pub data Tour { name: Phrase, steps: List<Step> }

pub type Step = wait_for(Phrase) | type_text(Typed) | press(tui.Keystroke) | pause(Period)

pub Step is Json {
  wait_for as "expect"
  type_text as "type"
}

pub type Typed = Text
  where it.bytes.all(byte => byte >= ' ' and byte != 0x7f),
    "can't have a control character, so use \"press\" for keys such as enter"
