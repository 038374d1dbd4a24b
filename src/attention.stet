// Judges whether a visitor is still at the terminal, from their keys and from how much there is
// to read.
import json { Json }
import time

pub type WordsPerMinute = Int where it >= 1, "must be at least 1"
pub type Period = time.Seconds where it > 0s, "must be more than 0"

// How long visitors are given. The defaults suit a slow reader in a second language.
pub data Pace {
  words_per_minute: WordsPerMinute = 100,
  // The time for looking and thinking, which even an empty screen gets.
  base: Period = 20s,
  // How long the warning waits for an answer.
  warning: Period = 15s,
  // How long after a key new text still restarts the allowance. Without this limit, an exhibit
  // that writes new text forever would never be reset.
  follow: Period = 10m,
}

pub Pace is Json {
  base as "base_seconds"
  warning as "warning_seconds"
  follow as "follow_seconds"
}

// A terminal has fewer cells than this.
pub type WordCount = Int where 0 <= it <= 1 << 32

// Whether `elapsed` is long enough to read that many words, with the base time to spare.
pub spec fn is_time_to_read(pace: Pace, words: Int, elapsed: Duration) -> Bool {
  (elapsed.micros() - pace.base.micros()) * pace.words_per_minute >= words * 60_000_000
}

fn Pace.is_allowance_spent(self, words: WordCount, elapsed: Duration) -> Bool {
  claim result == is_time_to_read(self, words, elapsed)

  reading_micros = (words * 1m.micros()).ceil_div(@words_per_minute)
  elapsed.micros() - @base.micros() >= reading_micros
}

// What's on the screen: how many words, and whether any of them have only just appeared.
pub data Page { words: WordCount, has_new_text: Bool }

// `asking` holds the time that's left to answer the warning.
pub type Verdict = reading | asking(Duration) | gone

pub type Attention {
  pub readonly pace: Pace,
  pub readonly last_key: MonotonicTime,
  // The last key that was meant for the session. One that leaves the warning up wasn't.
  pub readonly last_use: MonotonicTime,
  // The allowance counts from the last use or the last new text.
  pub readonly reading_since: MonotonicTime,
  // The most words that the screen has had since then, so that blinking doesn't shorten it.
  pub readonly words: WordCount = 0,
  // When the warning appeared. Its countdown runs from then, or from a later key.
  pub readonly warned_at: MonotonicTime? = none,
  // Whether a key has restarted this warning's countdown. Whoever pressed it may be a stranger.
  pub readonly has_onlooker: Bool = false,
}
  claim if @has_onlooker { @warned_at is not none }
  claim 0s <= @reading_since - @last_use <= @pace.follow
  // No warning begins during the allowance.
  claim if @warned_at is some(warned) { is_time_to_read(@pace, @words, warned - @reading_since) }

// Starts from a key that was pressed `now`.
pub fn Attention.new(pace: Pace, now: MonotonicTime) -> Attention {
  claim result.pace == pace and result.warned_at is none
  claim result.last_key == now and result.last_use == now and result.reading_since == now

  Attention { pace, last_key: now, last_use: now, reading_since: now }
}

// A key that's meant for the session ends any warning, and starts the allowance again.
pub fn Attention.note_use(edit self, now: MonotonicTime) {
  claim @pace == old @pace and @warned_at is none
  claim @last_key == now and @last_use == now and @reading_since == now

  self = Attention.new(@pace, now)
}

// Any other key starts the countdown again, and from then on the screen doesn't count.
pub fn Attention.note_presence(edit self, now: MonotonicTime) {
  proved require @warned_at is not none

  @last_key = now
  @has_onlooker = true
}

pub spec fn Attention.differs_only_by_key(self, earlier: Attention, now: MonotonicTime) -> Bool {
  self == Attention { ..earlier, last_key: now, has_onlooker: true }
}

// Whether a whole countdown has gone by with no key, in a warning that began only after the reading
// allowance.
pub spec fn Attention.has_ignored_warning(self, now: MonotonicTime) -> Bool {
  @warned_at is some(warned)
    and now - warned >= @pace.warning
    and now - @last_key >= @pace.warning
    and is_time_to_read(@pace, @words, warned - @last_use)
    and is_time_to_read(@pace, @words, warned - @reading_since)
}

// Whether this page starts the allowance again.
pub spec fn Attention.is_restarted_by(self, page: Page, now: MonotonicTime) -> Bool {
  not @has_onlooker and page.has_new_text and now - @last_use <= @pace.follow
}

// How many of this page's words the visitor has to be given time for.
pub spec fn Attention.words_to_read(self, page: Page) -> Int {
  if @has_onlooker { 0 } else { page.words }
}

// Apart from a key, only this may put off a warning or a reset. It can't do so forever, since new
// text stops counting and a screen has room for only so many words.
pub spec fn Attention.has_more_to_read(self, page: Page, now: MonotonicTime) -> Bool {
  @is_restarted_by(page, now) or @words_to_read(page) > @words
}

// Whether `later` is what should follow when the screen shows this page and no key is pressed.
pub spec fn Attention.leads_to(self, later: Attention, page: Page, now: MonotonicTime) -> Bool {
  has_right_allowance = if @is_restarted_by(page, now) {
    later.reading_since == now and later.words == page.words
  } else {
    later.reading_since == @reading_since and later.words == max(@words, @words_to_read(page))
  }

  // A warning begins as soon as it's due, and is never backdated or begun again for no reason.
  has_right_warning = if @warned_at is some(warned) {
    later.warned_at == warned or (later.warned_at is none and @has_more_to_read(page, now))
  } else if is_time_to_read(@pace, later.words, now - later.reading_since) {
    later.warned_at == now
  } else {
    later.warned_at is none
  }

  has_same_keys = later.last_key == @last_key
    and later.last_use == @last_use
    and later.has_onlooker == @has_onlooker
  later.pace == @pace and has_same_keys and has_right_allowance and has_right_warning
}

// The caller shows the warning for as long as this returns `:asking`.
pub fn Attention.judge(edit self, page: Page, now: MonotonicTime) -> Verdict {
  require @last_use <= @reading_since <= now
  claim @pace == old @pace and @last_key == old @last_key and @last_use == old @last_use
  claim (old self).leads_to(self, page, now)

  // The warning is timed from the first of an unbroken run of `:asking` verdicts.
  claim @warned_at == if result is :reading { none } else { some((old @warned_at) else now) }

  // A visitor is gone only after the whole warning, which began only once they'd had time to
  // read this screen, counting from their last use and from its newest text.
  claim if result is :gone {
    (old self).has_ignored_warning(now)
      and old @warned_at is some(warned)
      and is_time_to_read(@pace, @words_to_read(page), warned - old @reading_since)
  }

  claim if (old self).is_restarted_by(page, now) {
    result is :reading and @reading_since == now
  } else {
    @reading_since == old @reading_since
  }

  // Nothing else puts off the warning, or the reset after it.
  claim @words_to_read(page) <= @words <= max(old @words, page.words)
  claim if old @warned_at is none and is_time_to_read(@pace, @words, now - @reading_since) {
    result is :asking(_)
  }

  claim if old @warned_at is some(warned) and now - max(warned, @last_key) >= @pace.warning {
    (result is :gone) == is_time_to_read(@pace, @words, warned - @reading_since)
  }

  if not @has_onlooker {
    if page.has_new_text and now - @last_use <= @pace.follow {
      @reading_since = now
      @words = page.words
      @warned_at = none
    } else {
      @words = max(@words, page.words)
    }
  }

  // A warning is withdrawn if the screen has grown so much that it came too early.
  warned = @warned_at else now
  if not @pace.is_allowance_spent(@words, warned - @reading_since) {
    @warned_at = none
    return :reading
  }

  @warned_at = warned
  time_left = @pace.warning - (now - max(warned, @last_key))
  if time_left > 0s { :asking(time_left) } else { :gone }
}

// No exhibit holds an empty terminal, whatever it showed before and even if its text is always new.
// Once `follow` and an allowance have passed, the warning is up by the second frame, and runs out.
pub proof fn empty_terminal_is_reset(
  start: Attention,
  first: Attention,
  second: Attention,
  page: Page,
  first_frame: MonotonicTime,
  second_frame: MonotonicTime,
  now: MonotonicTime,
) {
  require is_time_to_read(
    start.pace,
    max(start.words, page.words),
    first_frame - start.last_use - start.pace.follow,
  )
  require start.leads_to(first, page, first_frame), first.leads_to(second, page, second_frame)
  require (start.warned_at else first_frame) <= first_frame <= second_frame
  require start.last_key <= second_frame and now - second_frame >= start.pace.warning
  claim second.has_ignored_warning(now) and not second.has_more_to_read(page, now)
}
