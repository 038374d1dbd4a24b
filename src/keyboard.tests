const start = MonotonicTime.distant_past()

test "a key may arrive in pieces" {
  var keyboard = Keyboard.new(start)
  expect keyboard.read("a\u{1b}", start + 1h) == [:key(:char('a'), :plain)]
  expect keyboard.read("", start + 1h + 10ms) == [] and keyboard.is_mid_key()
  expect keyboard.read("[A", start + 1h + 20ms) == [:key(:up, :plain)]
}

test "Esc is a key once nothing has followed it" {
  var keyboard = Keyboard.new(start)
  expect keyboard.read("\u{1b}", start) == []
  expect keyboard.read("", start + 50ms) == [:key(:escape, :plain)] and not keyboard.is_mid_key()
}

test "an unfinished paste is dropped" {
  var keyboard = Keyboard.new(start)
  expect keyboard.read("\u{1b}[200~Ada", start) == []
  expect keyboard.read("", start + 1s) == []
  expect keyboard.read("b", start + 1m) == [:key(:char('b'), :plain)]
}

test "nothing that was typed before a silence changes the next key" (earlier: List<u8>) {
  var keyboard = Keyboard.new(start)
  _ = keyboard.read(concat([each("", "\u{1b}[", "\u{1b}]", "\u{1b}[200~"), earlier]), start)
  _ = keyboard.read("", start + 1s)
  expect keyboard.read("b", start + 1m) == [:key(:char('b'), :plain)]
}

test "every byte is a key, with Alt or without, even if it isn't UTF-8" {
  var keyboard = Keyboard.new(start)
  at_once = keyboard.read(concat([each("", "\u{1b}"), [u8(each(0..256))]]), start)
  after_silence = keyboard.read("", start + 1s)
  expect at_once.size + after_silence.size > 0 and not keyboard.is_mid_key()
}

fn only_key(bytes: [u8]) -> tui.Event {
  var keyboard = Keyboard.new(start)
  keys = keyboard.read(bytes, start) + keyboard.read("", start + 1s)
  expect keys.size == 1
  keys[0]
}

test "of single bytes, just ! to ~ are visible, and none is with Alt" {
  byte = u8(each(0..256))
  expect is_visible_character(only_key([byte])) == (byte is '!'..='~')
  if byte.is_letter() { expect not is_visible_character(only_key([0x1b, byte])) }
}

test "letters, marks, digits and signs are visible in any alphabet" {
  typed = each("Ł", "ж", "ß", "ع", "塩", "한", "\u{e31}", "\u{93e}", "٣", "½", "¿", "€", "🧂")
  expect is_visible_character(only_key(typed))
}

test "other spaces, unseen characters and named keys aren't visible" {
  spaces = ["\u{a0}", "\u{3000}", "\u{2028}"]
  unseen = ["\u{85}", "\u{ad}", "\u{200b}", "\u{200f}", "\u{3164}", "\u{fe0f}", "\u{f8ff}"]
  named = ["\u{1b}[B", "\u{1b}OP", "\u{1b}[3~", "\u{1b}Ł", "\u{1b}[200~A\u{1b}[201~"]
  for group in [spaces[..], unseen[..], named[..]] {
    for typed in group { expect not is_visible_character(only_key(typed)) }
  }
}
