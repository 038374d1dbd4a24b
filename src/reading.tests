expect words_in("") == []
expect words_in("┌──┐ ** -> ░░") == []
expect words_in("│ Sól kamienna,\n135 m │") == ["Sól", "kamienna", "135", "m"]
expect words_in("NaCl岩塩 rock") == ["NaCl", "岩", "塩", "rock"]

const frame = 40ms

type Watcher { seen: SeenText = SeenText.new(), now: MonotonicTime = MonotonicTime.distant_past() }

// Shows a screen for this long, and says whether it had new text in any frame.
fn Watcher.show(edit self, screen: Str, length: Duration = 2s) -> Page {
  end = @now + length
  var page = Page { words: 0, has_new_text: false }
  while @now < end {
    next = @seen.measure(screen, @now)
    page = Page { words: next.words, has_new_text: page.has_new_text or next.has_new_text }
    @now += frame
  }

  page
}

// Shows the screens in order, and returns which of them had new text.
fn news_in(screens: [Str]) -> List<Bool> {
  var watcher = Watcher {}, news = List<Bool>()
  for screen in screens { news.push(watcher.show(screen).has_new_text) }
  news
}

test "a page that turns by itself is new, even if it's shorter" {
  expect news_in(["The sea dried up", "Salt remained"]) == [true, true]
}

test "a table of numbers is new when it appears" {
  expect news_in(["Tons", "Tons\n1850 400\n1900 900"]) == [true, true]
}

test "a clock, a gauge and a spinner aren't new" {
  expect news_in(["11:59 | 14s", "12:00 / 15s", "12:01 - 16s"]) == [true, false, false]
}

test "slides are new only the first time round" {
  expect news_in(["menu", "halite", "gypsum", "", "halite", "gypsum"])
    == [true, true, true, false, false, false]
}

// Few enough that generated screens often share some.
table Word | text: Str {
  salt     | "salt"
  clay     | "clay"
  brine    | "brine"
  wide     | "塩"
  year     | "1850"
  depth    | "135m"
}

fn screen_of(words: [Word]) -> Text { words.map(word => word.text).join(" ") }

test "a screen that was up at the key, and has gone, takes no later one's allowance" (
  at_key: List<Word>,
  later: List<List<Word>>,
) {
  var watcher = Watcher {}, from_blank = Watcher {}
  _ = watcher.show(screen_of(at_key), each(frame, 2s))
  _ = watcher.show("")
  _ = from_blank.show("")
  for words in later {
    expect watcher.show(screen_of(words)) == from_blank.show(screen_of(words))
  }
}

test "a screen isn't new for being redrawn, wherever a frame catches it" (
  words: List<Word>,
  cuts: List<u8>,
) {
  var watcher = Watcher {}
  gap = each(frame, 900ms)
  _ = watcher.show(screen_of(words))
  for cut in cuts {
    expect not watcher.show(screen_of(words.first_items(cut % 8)), gap).has_new_text
    expect not watcher.show(screen_of(words), frame).has_new_text
  }
}

test "whatever loops has no new text by its third time round" (slides: List<List<Word>>) {
  var watcher = Watcher {}
  for round in 1..=3 {
    for words in slides {
      page = watcher.show(screen_of(words))
      if round == 3 { expect not page.has_new_text }
    }
  }
}

test "every word on the screen counts, whether or not it's new" {
  var watcher = Watcher {}
  expect watcher.show("salt salt salt") == Page { words: 3, has_new_text: true }
  expect watcher.show("salt salt salt") == Page { words: 3, has_new_text: false }
}
