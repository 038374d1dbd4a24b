// What the passing of time brings: the exhibits' turns and tours, the warning and the reset.
part of host

// Does whatever has become due. Call it before each `picture`.
pub fn Host.advance(edit self, now: MonotonicTime) {
  // A key that nobody pressed goes only to a copy that no visitor can ever be given.
  claim before Instance.press(target, _, _, _) { target.id.typist == :script }

  // A visitor keeps their copy until they've had their allowance and ignored a warning.
  claim if old @stage is :visit(visit) and not visit.attention.has_ignored_warning(now) {
    @visitor_copy() == visit.instance.id
  }

  // That allowance was enough for what's on their screen, unless a key restarted the countdown.
  claim if old @stage is :visit(visit) and @stage is not :visit(_) {
    visit.attention.warned_at is some(warned)
      and not visit.attention.is_restarted_by(visit.page((old self).menu_words(), now), now)
      and is_time_to_read(
        @pace,
        visit.attention.words_to_read(visit.page((old self).menu_words(), now)),
        warned - visit.attention.reading_since,
      )
  }

  // Once they have ignored it, the visit does end.
  claim if old @stage is :visit(visit) and visit.attention.has_ignored_warning(now) {
    @stage is :welcome(_)
      or visit.attention.has_more_to_read(visit.page((old self).menu_words(), now), now)
  }

  // Until then, the allowance and the warning keep time.
  claim if old @stage is :visit(visit) and @attention() is some(later) {
    visit.attention.leads_to(later, visit.page((old self).menu_words(), now), now)
  }

  // Whatever a program writes behind the menu, the menu's allowance isn't restarted. Its warning
  // stays up, and ends the visit on time.
  claim if old @stage is :visit(visit) and visit.marked is not none {
    if visit.attention.has_ignored_warning(now) {
      @stage is :welcome(_)
    } else {
      @attention() is some(later)
        and later.reading_since == visit.attention.reading_since
        and (visit.attention.warned_at is none or later == visit.attention)
    }
  }

  // Nor does anything that it writes put off the reset, once a key has restarted the countdown.
  claim if old @stage is :visit(visit) and (old self).has_onlooker() {
    if visit.attention.has_ignored_warning(now) {
      @stage is :welcome(_)
    } else {
      @attention() == visit.attention
    }
  }

  // A tour is played until it has an outcome, and then leaves, so that it's counted only once.
  claim if old @stage is :tour(_) {
    last Showing.advance returned outcome and (@stage is :tour(_)) == (outcome is none)
  }

  // A tour's own outcome is counted, and nothing else changes any tour's failures.
  claim if old @stage is :tour(showing) and last Showing.advance returned some(outcome) {
    @bays.size == old @bays.size and every index, bay in @bays {
      earlier = (old @bays)[index].repertoire
      if index == old @current {
        bay.repertoire.has_counted(earlier, showing.tour, outcome)
      } else {
        bay.repertoire.has_same_failures(earlier)
      }
    }
  } else {
    @has_same_failures(old self)
  }

  // Until its copy has shown the welcome screen, a tour has done nothing to be blamed for.
  claim if old @stage is :tour(showing) and showing.is_loading() { @has_same_failures(old self) }

  menu_words = @menu_words()
  for edit bay in @bays { bay.standby.tend(edit @processes, now) }

  match edit @stage {
    :welcome(since) => if now - since >= @bays[@current].welcome_time() { @start_tour(now) }
    :tour(showing) => if showing.advance(edit @processes, now) is some(outcome) {
      @bays[@current].record(showing.tour, outcome)
      @move_on(now)
    }
    :visit(visit) => if visit.judge(@processes, menu_words, now) is :gone { @move_on(now) }
  }
}

// A menu behind its warning has no words, or a resize could add some and withdraw the warning.
fn Host.menu_words(self) -> WordCount {
  :visit(visit) = @stage else return 0
  :menu(marked) = visit.sight() else return 0
  reading.count_words(@menu_frame(marked).text())
}

// A tour isn't tried while its exhibit is out of order, or it would be retired for no fault of its
// own.
fn Host.start_tour(edit self, now: MonotonicTime) {
  edit bay = @bays[@current]
  if not bay.standby.has_reached_welcome() { return @move_on(now) }
  tour = bay.repertoire.pick() else return @move_on(now)
  showing = Showing.start(edit @processes, bay.standby.exhibit, tour, @patience, now)
  @set_stage(:tour(showing))
}

fn Host.move_on(edit self, now: MonotonicTime) {
  @current = @next_working_bay() else @current
  @set_stage(:welcome(now))
}

// An exhibit isn't advertised while it has no copy to hand over.
fn Host.next_working_bay(self) -> Size? {
  for step in 1..=@bays.size {
    index = (@current + step) % @bays.size
    if @bays[index].standby.has_reached_welcome() { return index }
  }

  none
}
