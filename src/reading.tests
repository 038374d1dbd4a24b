expect words_in("") == []
expect words_in("┌──┐ ** -> ░░") == []
expect words_in("│ Sól kamienna,\n135 m │") == ["Sól", "kamienna", "135", "m"]
expect words_in("NaCl岩塩 rock") == ["NaCl", "岩", "塩", "rock"]

// Shows the screens in order, and returns which of them had new text.
fn news_in(screens: [Str]) -> List<Bool> {
  var seen = SeenText.new(), news = List<Bool>()
  for screen in screens { news.push(seen.measure(screen).has_new_text) }
  news
}

test "a page that turns by itself is new, even if it's shorter" {
  expect news_in(["The sea dried up", "Salt remained"]) == [true, true]
}

test "a table of numbers is new when it appears" {
  expect news_in(["Tons", "Tons\n1850 400\n1900 900"]) == [true, true]
}

test "a clock, a gauge and a spinner aren't new" {
  expect news_in(["11:59 | 14s", "12:00 / 15s", "12:01 - 16s"]) == [true, false, false]
}

test "slides are new only the first time round" {
  expect news_in(["menu", "halite", "gypsum", "", "halite", "gypsum"])
    == [true, true, true, false, false, false]
}

// Few enough that generated screens often share some.
table Word | text: Str {
  salt     | "salt"
  clay     | "clay"
  brine    | "brine"
  wide     | "塩"
  year     | "1850"
  depth    | "135m"
}

fn screen_of(words: [Word]) -> Text { words.map(word => word.text).join(" ") }

test "a screen that was up at the key, and has gone, takes no later one's allowance" (
  at_key: List<Word>,
  later: List<List<Word>>,
) {
  frames_until_it_goes = each(1, 3)
  var seen = SeenText.new(), from_blank = SeenText.new()
  for _ in 0..frames_until_it_goes { _ = seen.measure(screen_of(at_key)) }
  _ = seen.measure("")
  _ = from_blank.measure("")
  for words in later {
    expect seen.measure(screen_of(words)) == from_blank.measure(screen_of(words))
  }
}

test "a screen isn't new for being redrawn, wherever a frame catches it" (
  words: List<Word>,
  cuts: List<u8>,
) {
  var seen = SeenText.new()
  _ = seen.measure(screen_of(words))
  for cut in cuts {
    expect not seen.measure(screen_of(words.first_items(cut % 8))).has_new_text
    expect not seen.measure(screen_of(words)).has_new_text
  }
}

test "whatever loops has no new text by its third time round" (slides: List<List<Word>>) {
  var seen = SeenText.new()
  for round in 1..=3 {
    for words in slides {
      page = seen.measure(screen_of(words))
      if round == 3 { expect not page.has_new_text }
    }
  }
}

test "every word on the screen counts, whether or not it's new" {
  var seen = SeenText.new()
  expect seen.measure("salt salt salt") == Page { words: 3, has_new_text: true }
  expect seen.measure("salt salt salt") == Page { words: 3, has_new_text: false }
}
