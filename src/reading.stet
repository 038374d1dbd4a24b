// Measures the text on a screen, and tells new text from a clock or an animation.
import unicode
import ./attention { Page, WordCount }

// An exhibit that prints random letters would fill the memory. Forgetting words only makes them
// count as new again, which gives the visitor more time.
const max_remembered_words = 100_000

// Text that blinks or is redrawn may be off the screen for this long without having gone.
pub const longest_blink = 1s

// A word is a run of letters and digits. Chinese and Japanese have no spaces, so each wide letter
// counts as a word.
fn words_in(screen: Str) -> List<Text> {
  var words = List<Text>(), is_in_word = false
  for char in screen.chars {
    if not unicode.is_letter(char) and not unicode.is_digit(char) {
      is_in_word = false
      continue
    }

    is_wide = unicode.char_width(char) == 2
    if is_wide or not is_in_word { words.push("") }
    words[words.size - 1].push_char(char)
    is_in_word = not is_wide
  }

  words
}

pub fn count_words(screen: Str) -> WordCount { words_in(screen).size }

// What's left of the screen on which the visitor last pressed a key.
type KeyScreen { last_seen: Map<Text, MonotonicTime>, count: Size, count_last_seen: MonotonicTime }

fn KeyScreen.new(words: [Text], now: MonotonicTime) -> KeyScreen {
  KeyScreen {
    last_seen: Map.of(words, word => (word, now)),
    count: words.size,
    count_last_seen: now,
  }
}

fn KeyScreen.forget_what_has_gone(edit self, words: [Text], now: MonotonicTime) {
  for word in words {
    if edit @last_seen.get(word) is some(seen) { seen = now }
  }

  @last_seen.retain((_, seen) => now - seen < longest_blink)
  if words.size >= @count or now - @count_last_seen >= longest_blink {
    @count = min(@count, words.size)
    @count_last_seen = now
  }
}

// What a visitor has been shown since their last key. The screen at the key is kept apart, since
// its text is new again if it goes and comes back.
pub type SeenText { words: Set<Text> = Set(), most_words: Size = 0, key_screen: KeyScreen? = none }

pub fn SeenText.new() -> SeenText { SeenText {} }

// Text is new if it has a word that wasn't shown before, or more words than any screen before.
// A number that only changes is a clock or a gauge, which would keep an empty terminal forever.
pub fn SeenText.measure(edit self, screen: Str, now: MonotonicTime) -> Page {
  if @words.size > max_remembered_words { @words.clear() }

  words = words_in(screen)
  edit key_screen = @key_screen else {
    @key_screen = KeyScreen.new(words, now)
    return Page { words: words.size, has_new_text: not words.is_empty() }
  }

  key_screen.forget_what_has_gone(words, now)
  var has_new_text = words.size > max(key_screen.count, @most_words)
  for word in words {
    has_digit = word.chars.any(char => unicode.is_digit(char))
    if not has_digit and not key_screen.last_seen.has(word) and @words.add(word) {
      has_new_text = true
    }
  }

  if has_new_text { @most_words = max(@most_words, words.size) }
  Page { words: words.size, has_new_text }
}
