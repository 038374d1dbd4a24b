const start = MonotonicTime.distant_past()

test "a key may arrive in pieces" {
  var keyboard = Keyboard.new(start)
  expect keyboard.read("a\u{1b}", start + 1h) == [:key(:char('a'), :plain)]
  expect keyboard.read("", start + 1h + 10ms) == [] and keyboard.is_mid_key()
  expect keyboard.read("[A", start + 1h + 20ms) == [:key(:up, :plain)]
}

test "Esc is a key once nothing has followed it" {
  var keyboard = Keyboard.new(start)
  expect keyboard.read("\u{1b}", start) == []
  expect keyboard.read("", start + 50ms) == [:key(:escape, :plain)] and not keyboard.is_mid_key()
}

test "an unfinished paste is dropped" {
  var keyboard = Keyboard.new(start)
  expect keyboard.read("\u{1b}[200~Ada", start) == []
  expect keyboard.read("", start + 1s) == []
  expect keyboard.read("b", start + 1m) == [:key(:char('b'), :plain)]
}

test "nothing that was typed before a silence changes the next key" (earlier: List<u8>) {
  var keyboard = Keyboard.new(start)
  _ = keyboard.read(concat([each("", "\u{1b}[", "\u{1b}]", "\u{1b}[200~"), earlier]), start)
  _ = keyboard.read("", start + 1s)
  expect keyboard.read("b", start + 1m) == [:key(:char('b'), :plain)]
}

test "every byte is a key, with Alt or without, even if it isn't UTF-8" {
  var keyboard = Keyboard.new(start)
  at_once = keyboard.read(concat([each("", "\u{1b}"), [u8(each(0..256))]]), start)
  after_silence = keyboard.read("", start + 1s)
  expect at_once.size + after_silence.size > 0 and not keyboard.is_mid_key()
}
