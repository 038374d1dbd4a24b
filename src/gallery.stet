// The gallery file, in which the operator lists a terminal's exhibits and their tours.
import json { Json }
import extra/tui
import ./attention { Pace, Period }

pub data Gallery {
  exhibits: Exhibits,
  reading: Pace = Pace {},
  // How long a program may take to show its welcome screen, or what a tour expects.
  patience: Period = 10s,
  retire_after: FailureLimit = 3,
}

pub Gallery is Json { patience as "patience_seconds" }

pub type Exhibits = List<Exhibit> where it.size > 0, "needs at least one exhibit"
pub type FailureLimit = Int where it >= 1, "must be at least 1"

pub data Exhibit {
  name: Phrase,
  command: CommandWords,
  // Text by which the welcome screen is recognized.
  welcome: Phrase,
  tours: List<Tour> = [],
}

pub type CommandWords = List<Text> where it.size > 0, "needs a program to run"

// A screen's rows are searched without their trailing spaces, so "Name: " might never be found.
pub type Phrase = Text
  where not it.is_empty(), "can't be empty", it == it.trim(), "can't begin or end with a space"

pub data Tour { name: Phrase, steps: List<Step> }

pub type Step = wait_for(Phrase) | type_text(Typed) | press(tui.Keystroke) | pause(Period)

pub Step is Json {
  wait_for as "expect"
  type_text as "type"
}

pub type Typed = Text
  where it.bytes.all(byte => byte >= ' ' and byte != 0x7f),
    "can't have a control character, so use \"press\" for keys such as enter"
