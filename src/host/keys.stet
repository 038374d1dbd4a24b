// Carries out a visitor's keys. controls.stet decides what each one means.
part of host

// Takes a key from the real keyboard. The one that begins a visit isn't passed on, unless it's a
// visible character and the exhibit on show asks for it.
pub fn Host.press(edit self, key: tui.Event, now: MonotonicTime) {
  // A key that doesn't answer the warning starts its countdown again, and changes nothing else.
  // Every other key leaves no warning up, and starts the allowance again, unless it finishes the
  // visit or is dropped outside one.
  claim if old @stage is :visit(earlier) and (old self).is_left_unanswered_by(key, now) {
    @stage is :visit(visit)
      and visit.has_same_screen(earlier)
      and visit.sight() is :warning(_, time_left)
      and time_left == @pace.warning
      and visit.attention.differs_only_by_key(earlier.attention, now)
      and visit.marked == earlier.marked
  } else if (old self).entered_row(key, now) is some(:finish) {
    @stage is :welcome(_)
  } else if old @stage is not :visit(_) and (old self).is_dropped(key, now) {
    identical(@stage, old @stage)
  } else {
    @stage is :visit(visit)
      and visit.sight() is not :warning(_, _)
      and visit.attention.warned_at is none
      and visit.attention.last_key == now
      and visit.attention.last_use == now
      and visit.attention.reading_since == now
  }

  claim before Instance.press(_, _, typist, sent) { typist == :visitor and sent == key }

  // A key is typed at most once, and only into the copy that its visitor then has. It's sent before
  // this returns, and so ahead of any later key.
  claim Instance.press.calls.size <= 1
  claim every Instance.press(target, _, _, _) returned _ { @visitor_copy() == target.id }

  // Whoever is at the warning may be a stranger, so none of their keys reaches an exhibit. Unless
  // they press 1, the session stays hidden, or is killed and gives way to an untouched copy.
  claim if (old self).is_warning() { Instance.press never called }
  claim if (old self).is_warning() and key is not :key(:char('1'), :plain) and not @is_warning() {
    (old self).visitor_copy() is some(id)
      and Children<InstanceId>.stop(key: id) called
      and @stage is :visit(visit)
      and visit.instance.is_untouched
  }

  // Any key that leaves the warning up may be a stranger's.
  claim @has_onlooker() == (old self).is_left_unanswered_by(key, now)

  // No exhibit gets a key that's pressed in the menu, the menu key itself, or a dropped key.
  claim if (old self).is_covered()
      or key == :key(@menu_key.key, :plain)
      or (old self).is_dropped(key, now) {
    Instance.press never called
  }

  // A running session gets every other key.
  claim if old @stage is :visit(visit)
      and visit.instance.exit is none
      and not (old self).is_covered()
      and key != :key(@menu_key.key, :plain)
      and not (old self).is_dropped(key, now) {
    Instance.press called
  }

  // The menu key opens the menu at its first row, as a first key or over a session.
  claim if not (old self).is_covered() and not (old self).is_dropped(key, now) {
    @marked() == if key == :key(@menu_key.key, :plain) { some(Row.back) } else { none }
  }

  // Only going back, or giving up the session, takes the menu or the warning away.
  claim if (old self).is_covered() {
    is_answer = (old self).is_choice_to_go_back(key, now)
      or (old self).is_choice_to_leave(key, now)
      or (old self).is_choice_of_new_visit(key, now)
    @is_covered() != is_answer
  }

  // Only Up and Down move the mark.
  claim if (old self).marked() is some(earlier) and @marked() is some(later) and later != earlier {
    (key is :key(:up, :plain) and later == earlier.above())
      or (key is :key(:down, :plain) and later == earlier.below(@bays.size))
  }

  // A session that's finished or left for another is killed. All that can follow it on the stage is
  // a welcome screen, or an untouched copy of the exhibit that was chosen.
  claim if (old self).is_choice_to_leave(key, now) {
    (old self).visitor_copy() is some(id) and Children<InstanceId>.stop(key: id) called
  }

  claim if (old self).chosen_exhibit(key, now) is some(index) {
    @current == index
      and @stage is :visit(visit)
      and visit.instance.is_untouched
      and visit.instance.exit is none
  }

  claim if (old self).chosen_exhibit(key, now) is some(index)
      and (old @bays).get(index) is some(bay)
      and bay.standby.copy_at_welcome(now) is some(id) {
    @visitor_copy() == id and Processes.start never called
  }

  // A key that takes the menu or the warning away, and Enter on an ended program's last screen, is
  // dropped from then on, until a pause or another key. No other key is, and a dropped one changes
  // nobody's copy.
  claim @repeats.watched
    == if (old self).is_dropped(key, now)
        or ((old self).is_covered() and not @is_covered())
        or ((old self).shows_last_screen() and key is :key(:enter, _)) {
          some(repeats.Press { key, time: now })
        } else {
          none
        }

  claim if (old self).is_dropped(key, now) { @visitor_copy() == (old self).visitor_copy() }

  // Pressing Enter twice never takes away a session that's on screen, wherever the first one went.
  claim @repeats.last_enter == if key is :key(:enter, _) { some(now) } else { none }
  claim if old @stage is :visit(visit)
      and not (old self).is_covered()
      and (old @repeats).is_doubled_enter(key, now) {
    @visitor_copy() == visit.instance.id and not @is_covered()
  }

  // Whatever key ends a session, its repeats don't reach what follows.
  claim if (old self).visitor_copy() is some(id) and @visitor_copy() != id {
    @repeats.watched == repeats.Press { key, time: now }
  }

  // A first key gets a copy that nobody has typed into. If one is at the welcome screen of the
  // exhibit on show, it's that one, so the visitor waits for no program to start.
  claim if (old self).is_first_key(key, now) {
    @stage is :visit(visit)
      and visit.instance.exit is none
      and (visit.instance.is_untouched
        or (old self).first_key_keeper(key, now) == visit.instance.id)
  }

  claim if (old self).is_first_key(key, now)
      and (old @bays).get(old @current) is some(bay)
      and bay.standby.copy_at_welcome(now) is some(id) {
    @visitor_copy() == id and Processes.start never called
  }

  // A first key is typed exactly when it's a visible character, and the exhibit on show keeps it
  // and has a copy at its welcome screen. That copy has been sent no key before it.
  claim if (old self).is_first_key(key, now) {
    if (old self).first_key_keeper(key, now) is some(id) {
      Instance.press called and @visitor_copy() == id and @current == old @current
    } else {
      Instance.press never called
    }
  }

  claim before Instance.press(target, _, _, _) { old @stage is :visit(_) or target.is_untouched }

  // The only keys that end a visit are 2 at the warning, and Enter on "Finish my visit", on an
  // exhibit that's ready, or on the last screen of a program that has ended.
  claim if old @stage is :visit(visit) and @visitor_copy() != visit.instance.id {
    (old self).is_choice_of_new_visit(key, now)
      or (old self).is_choice_to_leave(key, now)
      or (visit.instance.exit is not none
        and not (old self).is_covered()
        and key is :key(:enter, _))
  }

  sight = if @stage is :visit(visit) { some(visit.sight()) } else { none }
  meant = match sight {
    none => controls.first_key(key, @menu_key, @bays[@current].standby, now)
    some(shown) => controls.key_in_visit(key, shown, @menu_key, @bays, now)
  }

  is_dropped = @repeats.note_key(key, sight, meant, now)
  action = if is_dropped { meant.when_dropped(sight) } else { meant }
  match action {
    :ignore => {}
    :begin_visit(first_step) => {
      @begin_visit(now)
      if first_step is some(step) { @take_step(key, step, now) }
    }
    :carry_on(step) => @take_step(key, step, now)
    :start_again => @begin_visit(now)
    :choose(exhibit) => {
      @current = exhibit
      @begin_visit(now)
    }
    :finish => @move_on(now)
  }
}

fn Host.take_step(edit self, key: tui.Event, step: Step, now: MonotonicTime) {
  proved require @stage is :visit(_) and (step is not :restart_countdown or @is_warning())

  if edit @stage is :visit(visit) { visit.press(edit @processes, key, step, now) }
}

fn Host.begin_visit(edit self, now: MonotonicTime) {
  if not @bays[@current].standby.has_reached_welcome() {
    @current = @next_working_bay() else @current
  }

  instance = @bays[@current].standby.hand_over(edit @processes, now)
  @set_stage(:visit(Visit.new(instance, @pace, now)))
}
