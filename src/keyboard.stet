// Turns the real terminal's bytes into keys.
import unicode
import extra/tui

const max_sequence_bytes = 4096

// The parser would wait forever for the end of a paste, and swallow every later visitor's keys.
const paste_timeout = 1s

pub type Keyboard { parser: tui.InputParser, last_input: MonotonicTime }

pub fn Keyboard.new(now: MonotonicTime) -> Keyboard {
  Keyboard { parser: tui.InputParser.new(max_sequence_bytes), last_input: now }
}

// Whether part of a key has arrived, as Esc has until nothing has followed it for a moment.
pub fn Keyboard.is_mid_key(self) -> Bool { @parser.is_waiting() }

// Returns the keys that are now complete. Call it regularly, even with no bytes.
pub fn Keyboard.read(edit self, bytes: [u8], now: MonotonicTime) -> List<tui.Event> {
  if not bytes.is_empty() { @last_input = now }
  has_timed_out = now - @last_input >= (@parser.next_timeout() else paste_timeout)
  if has_timed_out { @parser.flush() } else { @parser.push(bytes) }

  var keys = List<tui.Event>()
  while @parser.next() is some(key) { keys.push(key) }
  if has_timed_out { self = Keyboard.new(now) }
  keys
}

// Whether this key types something that can be seen, in any alphabet.
pub fn is_visible_character(key: tui.Event) -> Bool {
  // The keys with which people wake a terminal never are.
  claim if result { key is :key(:char(char), :plain) and char != ' ' }

  :key(:char(char), :plain) = key else return false
  char != ' ' and unicode.is_printable(char) and not unicode.is_default_ignorable(char)
}
