// Measures the text on a screen, and tells new text from a clock or an animation.
import unicode
import ./attention { Page }

// An exhibit that prints random letters would fill the memory. Forgetting words only makes them
// count as new again, which gives the visitor more time.
const max_remembered_words = 100_000

// A word is a run of letters and digits. Chinese and Japanese have no spaces, so each wide letter
// counts as a word.
fn words_in(screen: Str) -> List<Text> {
  var words = List<Text>(), is_in_word = false
  for char in screen.chars {
    if not unicode.is_letter(char) and not unicode.is_digit(char) {
      is_in_word = false
      continue
    }

    is_wide = unicode.char_width(char) == 2
    if is_wide or not is_in_word { words.push("") }
    words[words.size - 1].push_char(char)
    is_in_word = not is_wide
  }

  words
}

// What a visitor has been shown since their last key.
pub type SeenText { words: Set<Text> = Set(), most_words: Size = 0 }

pub fn SeenText.new() -> SeenText { SeenText {} }

// Text is new if it has a word that wasn't shown before, or more words than any screen before.
// A number that only changes is a clock or a gauge, which would keep an empty terminal forever.
pub fn SeenText.measure(edit self, screen: Str) -> Page {
  if @words.size > max_remembered_words { @words.clear() }

  words = words_in(screen)
  var has_new_text = words.size > @most_words
  @most_words = max(@most_words, words.size)
  for word in words {
    has_digit = word.chars.any(char => unicode.is_digit(char))
    if not has_digit and @words.add(word) { has_new_text = true }
  }

  Page { words: words.size, has_new_text }
}
