// The terms in which the host's claims are written. They call neither `Visit.sight` nor anything in
// controls.stet, so that a slip there can't change the claims too.
part of host

spec fn Host.staged_copy(self) -> InstanceId? {
  match @stage {
    :welcome(_) => none
    :tour(showing) => showing.instance.id
    :visit(visit) => visit.instance.id
  }
}

spec fn Host.visitor_copy(self) -> InstanceId? {
  if @stage is :visit(visit) { visit.instance.id } else { none }
}

spec fn Host.attention(self) -> Attention? {
  if @stage is :visit(visit) { visit.attention } else { none }
}

spec fn Host.is_warning(self) -> Bool {
  @stage is :visit(visit) and visit.attention.warned_at is not none
}

// Whether a warning is up, and a key has restarted its countdown.
spec fn Host.has_onlooker(self) -> Bool {
  @is_warning() and @attention() is some(attention) and attention.has_onlooker
}

// The menu's marked row, even behind a warning.
spec fn Host.marked(self) -> Row? {
  if @stage is :visit(visit) { visit.marked } else { none }
}

spec fn Host.is_covered(self) -> Bool { @is_warning() or @marked() is not none }

spec fn Host.shows_last_screen(self) -> Bool {
  @stage is :visit(visit) and visit.instance.exit is not none and not @is_covered()
}

spec fn Host.is_dropped(self, key: tui.Event, now: MonotonicTime) -> Bool {
  @repeats.is_repeat(key, now) or (@shows_last_screen() and @repeats.is_doubled_enter(key, now))
}

// The marked row, if this key is Enter and the menu is on screen.
spec fn Host.entered_row(self, key: tui.Event, now: MonotonicTime) -> Row? {
  is_enter = key is :key(:enter, :plain) and not @is_dropped(key, now)
  if is_enter and not @is_warning() { @marked() } else { none }
}

spec fn Host.chosen_exhibit(self, key: tui.Event, now: MonotonicTime) -> Size? {
  some(:exhibit(index)) = @entered_row(key, now) else return none
  if @bays.get(index) is some(bay) and bay.standby.was_at_welcome_when_tended() {
    index
  } else {
    none
  }
}

spec fn Host.is_choice_to_leave(self, key: tui.Event, now: MonotonicTime) -> Bool {
  @entered_row(key, now) is some(:finish) or @chosen_exhibit(key, now) is not none
}

// Whether this key is 1 at the warning, or in the menu is Esc, or Enter on "Back to".
spec fn Host.is_choice_to_go_back(self, key: tui.Event, now: MonotonicTime) -> Bool {
  if @is_warning() { return key is :key(:char('1'), :plain) }
  is_escape = key is :key(:escape, :plain) and not @is_dropped(key, now)
  @marked() is not none and (is_escape or @entered_row(key, now) is some(:back))
}

// Whether this key is 2, at a warning that has been up for a second.
spec fn Host.is_choice_of_new_visit(self, key: tui.Event, now: MonotonicTime) -> Bool {
  @attention()?.warned_at is some(warned)
    and now - warned >= 1s
    and key is :key(:char('2'), :plain)
    and not @is_dropped(key, now)
}

spec fn Host.is_first_key(self, key: tui.Event, now: MonotonicTime) -> Bool {
  (@stage is not :visit(_) and not @is_dropped(key, now)) or @is_choice_of_new_visit(key, now)
}

// The copy that should get this key although it begins a visit. A key at the warning has none.
spec fn Host.first_key_keeper(self, key: tui.Event, now: MonotonicTime) -> InstanceId? {
  if @stage is :visit(_) or @is_dropped(key, now) or not is_visible_character(key) { return none }
  some(on_show) = @bays.get(@current) else return none
  if on_show.standby.exhibit.keep_first_key { on_show.standby.copy_at_welcome(now) } else { none }
}

spec fn Host.is_left_unanswered_by(self, key: tui.Event, now: MonotonicTime) -> Bool {
  @is_warning() and key is not :key(:char('1'), :plain) and not @is_choice_of_new_visit(key, now)
}

spec fn Host.has_same_failures(self, earlier: Host) -> Bool {
  @bays.size == earlier.bays.size and every index, bay in @bays {
    bay.repertoire.has_same_failures(earlier.bays[index].repertoire)
  }
}
