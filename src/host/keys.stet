// Carries out a visitor's keys. controls.stet decides what each one means.
part of host

// Takes a key from the real keyboard. The one that begins a visit isn't passed on, unless it's a
// visible character and the exhibit on show asks for it. key_rules.stet spells out its claims.
pub fn Host.press(edit self, key: tui.Event, now: MonotonicTime) {
  // Which keys reach an exhibit
  claim @types_once()
  claim @types_unless_withheld(old self, key, now)
  claim before Instance.press(_, _, typist, sent) { typist == :visitor and sent == key }

  // The first key
  claim @gives_fresh_copy(old self, key, now)
  claim @gives_waiting_copy(old self, key, now)
  claim @types_first_key_if_kept(old self, key, now)
  claim before Instance.press(target, _, _, _) { old @stage is :visit(_) or target.is_untouched }

  // How long a session lasts
  claim @ends_only_by_choice(old self, key, now)
  claim @restarts_allowance(old self, key, now)

  // The warning
  claim @restarts_countdown(old self, key, now)
  claim @shows_stranger_nothing(old self, key)
  claim @uncovers_by_answer(old self, key, now)

  // The menu
  claim @opens_menu_by_its_key(old self, key, now)
  claim @moves_mark_by_arrows(old self, key)
  claim @kills_session_left(old self, key, now)
  claim @gives_what_was_chosen(old self, key, now)
  claim @gives_choice_at_once(old self, key, now)

  // A key that's pressed twice
  claim @watches_for_repeats(old self, key, now)
  claim @watches_ending_key(old self, key, now)
  claim @drops_key_harmlessly(old self, key, now)
  claim @survives_doubled_enter(old self, key, now)
  claim @repeats.last_enter == if key is :key(:enter, _) { some(now) } else { none }

  sight = if @stage is :visit(visit) { some(visit.sight()) } else { none }
  meant = match sight {
    none => controls.first_key(key, @menu_key, @bays[@current].standby, now)
    some(shown) => controls.key_in_visit(key, shown, @menu_key, @bays, now)
  }

  is_dropped = @repeats.note_key(key, sight, meant, now)
  action = if is_dropped { meant.when_dropped(sight) } else { meant }
  match action {
    :ignore => {}
    :begin_visit(first_step) => {
      @begin_visit(now)
      if first_step is some(step) { @take_step(key, step, now) }
    }
    :carry_on(step) => @take_step(key, step, now)
    :start_again => @begin_visit(now)
    :choose(exhibit) => {
      @current = exhibit
      @begin_visit(now)
    }
    :finish => @move_on(now)
  }
}

fn Host.take_step(edit self, key: tui.Event, step: Step, now: MonotonicTime) {
  proved require @stage is :visit(_) and (step is not :restart_countdown or @is_warning())

  if edit @stage is :visit(visit) { visit.press(edit @processes, key, step, now) }
}

// The visitor gets the current exhibit, or the next working one if that has no copy to hand over.
fn Host.begin_visit(edit self, now: MonotonicTime) {
  if not @bays[@current].standby.has_reached_welcome() {
    @current = @next_working_bay() else @current
  }

  instance = @bays[@current].standby.hand_over(edit @processes, now)
  @set_stage(:visit(Visit.new(instance, @pace, now)))
}
