// Measures the text on a screen, and tells new text from a clock or an animation.
import unicode
import ./attention { Page }

// An exhibit that prints random letters would fill the memory. Forgetting words only makes them
// count as new again, which gives the visitor more time.
const max_remembered_words = 100_000

// A word is a run of letters and digits. Chinese and Japanese have no spaces, so each wide letter
// counts as a word.
fn words_in(screen: Str) -> List<Text> {
  var words = List<Text>(), is_in_word = false
  for char in screen.chars {
    if not unicode.is_letter(char) and not unicode.is_digit(char) {
      is_in_word = false
      continue
    }

    is_wide = unicode.char_width(char) == 2
    if is_wide or not is_in_word { words.push("") }
    words[words.size - 1].push_char(char)
    is_in_word = not is_wide
  }

  words
}

// `words` leaves out those with digits, and `word_count` doesn't.
type ScreenWords { words: Set<Text>, word_count: Size }

// What has appeared since a visitor's last key. That leaves out the screen on which they pressed
// it, whose text is new again if it goes and comes back.
pub type SeenText {
  words: Set<Text> = Set(),
  most_words: Size = 0,
  last_screen: ScreenWords? = none,
}

pub fn SeenText.new() -> SeenText { SeenText {} }

// Text is new if it has a word that hasn't appeared before, or grows to more words than before.
// A number that only changes is a clock or a gauge, which would keep an empty terminal forever.
pub fn SeenText.measure(edit self, screen: Str) -> Page {
  if @words.size > max_remembered_words { @words.clear() }

  all = words_in(screen)
  shown = ScreenWords {
    words: Set.of(all.filter(word => not has_digit(word))),
    word_count: all.size,
  }

  has_new_text = if @last_screen.take() is some(last) {
    @note_changes(last, shown)
  } else {
    not all.is_empty()
  }

  @last_screen = shown
  Page { words: all.size, has_new_text }
}

// Returns whether anything appeared for the first time.
fn SeenText.note_changes(edit self, earlier: ScreenWords, later: ScreenWords) -> Bool {
  var has_new_text = later.word_count > max(earlier.word_count, @most_words)
  for word in later.words {
    if not earlier.words.has(word) and @words.add(word) { has_new_text = true }
  }

  if has_new_text { @most_words = max(@most_words, later.word_count) }
  has_new_text
}

fn has_digit(word: Str) -> Bool { word.chars.any(char => unicode.is_digit(char)) }
