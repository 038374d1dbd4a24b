// Judges whether a visitor is still at the terminal, from their keys and from how much there is
// to read.
import json { Json }
import time

pub type WordsPerMinute = Int where it >= 1, "must be at least 1"
pub type Period = time.Seconds where it > 0s, "must be more than 0"

// How long visitors are given. The defaults suit a slow reader in a second language.
pub data Pace {
  words_per_minute: WordsPerMinute = 100,
  // The time for looking and thinking, which even an empty screen gets.
  base: Period = 20s,
  // How long the warning waits for an answer.
  warning: Period = 15s,
  // How long after a key new text still restarts the allowance. Without this limit, an exhibit
  // that writes new text forever would never be reset.
  follow: Period = 10m,
}

pub Pace is Json {
  base as "base_seconds"
  warning as "warning_seconds"
  follow as "follow_seconds"
}

// A terminal has fewer cells than this.
pub type WordCount = Int where 0 <= it <= 1 << 32

// Whether `elapsed` is long enough to read that many words, with the base time to spare.
pub spec fn is_time_to_read(pace: Pace, words: Int, elapsed: Duration) -> Bool {
  (elapsed.micros() - pace.base.micros()) * pace.words_per_minute >= words * 60_000_000
}

fn Pace.is_allowance_spent(self, words: WordCount, elapsed: Duration) -> Bool {
  claim result == is_time_to_read(self, words, elapsed)

  reading_micros = (words * 1m.micros()).ceil_div(@words_per_minute)
  elapsed.micros() - @base.micros() >= reading_micros
}

// What's on the screen: how many words, and whether any of them have only just appeared.
pub data Page { words: WordCount, has_new_text: Bool }

// `asking` holds the time that's left to answer the warning.
pub type Verdict = reading | asking(Duration) | gone

pub type Attention {
  pub readonly pace: Pace,
  pub readonly last_key: MonotonicTime,
  // The allowance counts from the last key or the last new text.
  pub readonly reading_since: MonotonicTime,
  // The most words that the screen has had since then, so that blinking doesn't shorten it.
  pub readonly words: WordCount = 0,
  pub readonly warned_at: MonotonicTime? = none,
}

// Starts from a key that was pressed `now`.
pub fn Attention.new(pace: Pace, now: MonotonicTime) -> Attention {
  claim result.pace == pace and result.warned_at is none
  claim result.last_key == now and result.reading_since == now

  Attention { pace, last_key: now, reading_since: now }
}

// Any key answers the warning, and starts the allowance again.
pub fn Attention.note_key(edit self, now: MonotonicTime) {
  claim @pace == old @pace and @warned_at is none
  claim @last_key == now and @reading_since == now

  self = Attention.new(@pace, now)
}

// Whether a whole warning has gone by, which began only after the reading allowance.
pub spec fn Attention.has_ignored_warning(self, now: MonotonicTime) -> Bool {
  @warned_at is some(warned)
    and now - warned >= @pace.warning
    and is_time_to_read(@pace, @words, warned - @last_key)
    and is_time_to_read(@pace, @words, warned - @reading_since)
}

// The caller shows the warning for as long as this returns `:asking`.
pub fn Attention.judge(edit self, page: Page, now: MonotonicTime) -> Verdict {
  require @last_key <= @reading_since <= now
  claim @pace == old @pace and @last_key == old @last_key

  // The warning is timed from the first of an unbroken run of `:asking` verdicts.
  claim @warned_at == if result is :reading { none } else { some((old @warned_at) else now) }

  // A visitor is gone only after the whole warning, which began only once they'd had time to
  // read this screen, counting from their last key and from its newest text.
  claim if result is :gone {
    (old self).has_ignored_warning(now)
      and old @warned_at is some(warned)
      and is_time_to_read(@pace, page.words, warned - old @reading_since)
  }

  claim if page.has_new_text and now - @last_key <= @pace.follow {
    result is :reading and @reading_since == now
  } else {
    @reading_since == old @reading_since
  }

  // Nothing else puts off the warning, or the reset after it.
  claim page.words <= @words <= max(old @words, page.words)
  claim if old @warned_at is none and is_time_to_read(@pace, @words, now - @reading_since) {
    result is :asking(_)
  }

  claim if old @warned_at is some(warned) and now - warned >= @pace.warning {
    (result is :gone) == is_time_to_read(@pace, @words, warned - @reading_since)
  }

  if page.has_new_text and now - @last_key <= @pace.follow {
    @reading_since = now
    @words = page.words
    @warned_at = none
  } else {
    @words = max(@words, page.words)
  }

  // A warning is withdrawn if the screen has grown so much that it came too early.
  warned = @warned_at else now
  if not @pace.is_allowance_spent(@words, warned - @reading_since) {
    @warned_at = none
    return :reading
  }

  @warned_at = warned
  time_left = @pace.warning - (now - warned)
  if time_left > 0s { :asking(time_left) } else { :gone }
}
