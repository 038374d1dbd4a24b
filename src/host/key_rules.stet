// The rules that `Host.press` claims, in the same groups. In each, `earlier` is the host before the
// key, and `self` is the host after it. Keep each to one claim, since bundles are slow to prove.
part of host

// ---- Which keys reach an exhibit ----

// A key is typed at most once, and only into the copy that its visitor then has. It's sent before
// `press` returns, and so ahead of any later key.
spec fn Host.types_once(self) -> Bool {
  Instance.press.calls.size <= 1
    and every Instance.press(target, _, _, _) returned _ { @visitor_copy() == target.id }
}

// No exhibit gets a key that's pressed at the warning or in the menu, the menu key itself, or a
// dropped key. A running session gets every other.
spec fn Host.types_unless_withheld(
  self,
  earlier: Host,
  key: tui.Event,
  now: MonotonicTime,
) -> Bool {
  if earlier.is_covered() or key == :key(@menu_key.key, :plain) or earlier.is_dropped(key, now) {
    Instance.press never called
  } else if earlier.stage is :visit(visit) and visit.instance.exit is none {
    Instance.press called
  }
}

// ---- The first key ----

// A first key gets a copy that nobody has typed into.
spec fn Host.gives_fresh_copy(self, earlier: Host, key: tui.Event, now: MonotonicTime) -> Bool {
  if earlier.is_first_key(key, now) {
    @stage is :visit(visit)
      and visit.instance.exit is none
      and (visit.instance.is_untouched or earlier.first_key_keeper(key, now) == visit.instance.id)
  }
}

// If a copy is at the welcome screen of the exhibit on show, it's that one, so the visitor waits
// for no program to start.
spec fn Host.gives_waiting_copy(self, earlier: Host, key: tui.Event, now: MonotonicTime) -> Bool {
  if earlier.is_first_key(key, now)
      and earlier.bays.get(earlier.current) is some(bay)
      and bay.standby.copy_at_welcome(now) is some(id) {
    @visitor_copy() == id and Processes.start never called
  }
}

// A first key is typed exactly when it's a visible character, and the exhibit on show keeps it and
// has a copy at its welcome screen.
spec fn Host.types_first_key_if_kept(
  self,
  earlier: Host,
  key: tui.Event,
  now: MonotonicTime,
) -> Bool {
  if earlier.is_first_key(key, now) {
    if earlier.first_key_keeper(key, now) is some(id) {
      Instance.press called and @visitor_copy() == id and @current == earlier.current
    } else {
      Instance.press never called
    }
  }
}

// ---- How long a session lasts ----

// The only keys that end a visit are 2 at the warning, and Enter on "Finish my visit", on an
// exhibit that can be chosen, or on the last screen of a program that has ended.
spec fn Host.ends_only_by_choice(self, earlier: Host, key: tui.Event, now: MonotonicTime) -> Bool {
  if earlier.visitor_copy() is some(id) and @visitor_copy() != id {
    earlier.is_choice_of_new_visit(key, now)
      or earlier.is_choice_to_leave(key, now)
      or (earlier.shows_last_screen() and key is :key(:enter, _))
  }
}

// A key leaves a visit with no warning up, and starts its allowance again, unless it leaves the
// warning unanswered, finishes the visit or is dropped outside one.
spec fn Host.restarts_allowance(self, earlier: Host, key: tui.Event, now: MonotonicTime) -> Bool {
  is_exception = earlier.is_left_unanswered_by(key, now)
    or earlier.entered_row(key, now) is some(:finish)
    or (earlier.stage is not :visit(_) and earlier.is_dropped(key, now))

  if not is_exception {
    @attention() is some(attention)
      and attention.warned_at is none
      and attention.last_key == now
      and attention.last_use == now
      and attention.reading_since == now
  }
}

// ---- The warning ----

// A key that doesn't answer the warning starts its countdown again, and counts as an onlooker's. It
// changes nothing else.
spec fn Host.restarts_countdown(self, earlier: Host, key: tui.Event, now: MonotonicTime) -> Bool {
  if earlier.stage is :visit(earlier_visit) and earlier.is_left_unanswered_by(key, now) {
    @stage is :visit(visit)
      and visit.has_same_screen(earlier_visit)
      and visit.sight() is :warning(_, time_left)
      and time_left == @pace.warning
      and visit.attention.differs_only_by_key(earlier_visit.attention, now)
      and visit.marked == earlier_visit.marked
  }
}

// Whoever is at the warning may be a stranger. Unless they press 1, the session stays hidden, or is
// killed and gives way to an untouched copy.
spec fn Host.shows_stranger_nothing(self, earlier: Host, key: tui.Event) -> Bool {
  if earlier.is_warning() and key is not :key(:char('1'), :plain) and not @is_warning() {
    earlier.visitor_copy() is some(id)
      and Children<InstanceId>.stop(key: id) called
      and @stage is :visit(visit)
      and visit.instance.is_untouched
  }
}

// Only going back, or giving up the session, takes the warning away. The same goes for the menu.
spec fn Host.uncovers_by_answer(self, earlier: Host, key: tui.Event, now: MonotonicTime) -> Bool {
  if earlier.is_covered() {
    is_answer = earlier.is_choice_to_go_back(key, now)
      or earlier.is_choice_to_leave(key, now)
      or earlier.is_choice_of_new_visit(key, now)
    @is_covered() != is_answer
  }
}

// ---- The menu ----

// The menu key opens the menu at its first row, as a first key or over a session.
spec fn Host.opens_menu_by_its_key(
  self,
  earlier: Host,
  key: tui.Event,
  now: MonotonicTime,
) -> Bool {
  if not earlier.is_covered() and not earlier.is_dropped(key, now) {
    @marked() == if key == :key(@menu_key.key, :plain) { some(Row.back) } else { none }
  }
}

// Only Up and Down move the mark.
spec fn Host.moves_mark_by_arrows(self, earlier: Host, key: tui.Event) -> Bool {
  if earlier.marked() is some(from) and @marked() is some(to) and to != from {
    (key is :key(:up, :plain) and to == from.above())
      or (key is :key(:down, :plain) and to == from.below(@bays.size))
  }
}

// A session that's finished or left for another is killed.
spec fn Host.kills_session_left(self, earlier: Host, key: tui.Event, now: MonotonicTime) -> Bool {
  if earlier.is_choice_to_leave(key, now) {
    earlier.visitor_copy() is some(id) and Children<InstanceId>.stop(key: id) called
  }
}

// All that can follow it is a welcome screen, or an untouched copy of the exhibit that was chosen.
spec fn Host.gives_what_was_chosen(
  self,
  earlier: Host,
  key: tui.Event,
  now: MonotonicTime,
) -> Bool {
  if earlier.entered_row(key, now) is some(:finish) {
    @stage is :welcome(_)
  } else if earlier.chosen_exhibit(key, now) is some(index) {
    @current == index
      and @stage is :visit(visit)
      and visit.instance.is_untouched
      and visit.instance.exit is none
  }
}

// If the chosen exhibit has a copy at its welcome screen, the visitor gets that one.
spec fn Host.gives_choice_at_once(self, earlier: Host, key: tui.Event, now: MonotonicTime) -> Bool {
  if earlier.chosen_exhibit(key, now) is some(index)
      and earlier.bays.get(index) is some(bay)
      and bay.standby.copy_at_welcome(now) is some(id) {
    @visitor_copy() == id and Processes.start never called
  }
}

// ---- A key that's pressed twice ----

// A key that takes the menu or the warning away, and Enter on an ended program's last screen, is
// dropped from then on, until a pause or another key. No other key is.
spec fn Host.watches_for_repeats(self, earlier: Host, key: tui.Event, now: MonotonicTime) -> Bool {
  is_watched = earlier.is_dropped(key, now)
    or (earlier.is_covered() and not @is_covered())
    or (earlier.shows_last_screen() and key is :key(:enter, _))

  @repeats.watched == if is_watched { some(repeats.Press { key, time: now }) } else { none }
}

// So whatever key ends a session, its repeats don't reach what follows.
spec fn Host.watches_ending_key(self, earlier: Host, key: tui.Event, now: MonotonicTime) -> Bool {
  if earlier.visitor_copy() is some(id) and @visitor_copy() != id {
    @repeats.watched == repeats.Press { key, time: now }
  }
}

// A dropped key changes nobody's copy, and outside a visit it leaves the stage as it was.
spec fn Host.drops_key_harmlessly(self, earlier: Host, key: tui.Event, now: MonotonicTime) -> Bool {
  if earlier.is_dropped(key, now) {
    @visitor_copy() == earlier.visitor_copy()
      and (earlier.stage is :visit(_) or identical(@stage, earlier.stage))
  }
}

// Pressing Enter twice never takes away a session that's on screen, wherever the first one went.
spec fn Host.survives_doubled_enter(
  self,
  earlier: Host,
  key: tui.Event,
  now: MonotonicTime,
) -> Bool {
  if earlier.visitor_copy() is some(id)
      and not earlier.is_covered()
      and earlier.repeats.is_doubled_enter(key, now) {
    @visitor_copy() == id and not @is_covered()
  }
}
