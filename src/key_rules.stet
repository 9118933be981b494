// The rules that `App.handle` is proved to follow, by subject. Each compares the app before a key
// with the app after it. They are kept apart from `App.meaning`, so that one slip can't change
// both.
part of app

// ## Counting and undoing

spec fn tapped_key(event: Event) -> TypeKey? {
  if event is :key(:char(char), :plain | :alt) { key_for(char) } else { none }
}

// Some terminals send Ctrl-H for Backspace.
spec fn is_backspace(event: Event) -> Bool {
  event is :key(:backspace, _) | :key(:char('h'), :ctrl)
}

// A tap counts as its own type, whatever question was open.
spec fn a_tap_counts_once(before: App, event: Event, after: App) -> Bool {
  if before.mode is not :naming(..) and tapped_key(event) is some(key) {
    after.tally.grains() == before.tally.grains() + [key] and after.mode is :counting
  }
}

spec fn backspace_undoes_the_latest_grain(before: App, event: Event, after: App) -> Bool {
  if before.mode is not :naming(..) and is_backspace(event) {
    after.tally.grains()
      == before.tally.grains().first_items(max(before.tally.grains().size - 1, 0))
  }
}

// Only a tap, Backspace, a confirmed put-back and Ctrl-T in a name change them.
spec fn no_other_key_changes_the_taps(before: App, event: Event, after: App) -> Bool {
  after.tally.taps == before.tally.taps or match before.mode {
    :naming(..) => event is :key(:char('t'), :ctrl)
    :asking(:put_back(_, :yes)) if event is :key(:enter, :plain) => true
    else => tapped_key(event) is not none or is_backspace(event)
  }
}

// No tap is removed from the record, or changes its type.
spec fn keeps_taps(before: Tally, after: Tally) -> Bool {
  before.taps.size <= after.taps.size
    and every at, tap in before.taps { after.taps[at].key == tap.key }
}

// ## Putting grains back

// It's the latest run that's older than the one on offer, or failing that, the latest of all.
spec fn is_next_offer(tally: Tally, mode: Mode, run: Int) -> Bool {
  limit = match mode {
    :asking(:put_back(offered, _))
      if any tap in tally.taps { tap.undone_at is some(other) and other < offered } => offered
    else => Size.largest() + 1
  }

  run < limit and (any tap in tally.taps { tap.undone_at == run }) and every tap in tally.taps {
    if tap.undone_at is some(other) { other <= run or other >= limit }
  }
}

// Ctrl-R offers a run of undone grains if there is one, and skips none on its way back. No other
// key makes an offer.
spec fn ctrl_r_offers_each_run(before: App, event: Event, after: App) -> Bool {
  if event is not :key(:char('r'), :ctrl) or before.mode is :naming(..) {
    after.mode is not :asking(:put_back(_, :no))
  } else if after.mode is :asking(:put_back(run, :no)) {
    is_next_offer(before.tally, before.mode, run)
  } else {
    every tap in before.tally.taps { tap.undone_at is none }
  }
}

// No other key moves an offer to Yes.
spec fn right_moves_an_offer_to_yes(before: App, event: Event, after: App) -> Bool {
  every run: Size {
    (after.mode == :asking(:put_back(run, :yes)))
      == (before.mode is :asking(:put_back(offered, _))
        and offered == run
        and event is :key(:right, :plain))
  }
}

// No other run is restored.
spec fn enter_restores_the_run_on_offer(before: App, event: Event, after: App) -> Bool {
  if before.mode is :asking(:put_back(run, :yes)) and event is :key(:enter, :plain) {
    after.tally.taps == before.tally.taps.map(tap => restored(tap, run)) and after.mode is :counting
  }
}

// ## Names

// Only an arrow selects a type, and a name starts empty.
spec fn a_name_takes_an_arrow_and_ctrl_n(before: App, event: Event, after: App) -> Bool {
  match after.mode {
    :asking(:selected(_)) => event is :key(:up | :down, :plain)
    :naming(_, draft) if before.mode is not :naming(..) =>
      before.mode is :asking(:selected(_)) and event is :key(:char('n'), :ctrl) and draft.is_empty()
    else => true
  }
}

spec fn each_tap_is_added_to_an_open_name(before: App, event: Event, after: App) -> Bool {
  if before.mode is :naming(key, draft) and event is :key(:char(char), :plain) {
    if key_for(char) is not none {
      after.mode is :naming(same, longer) and same == key and longer == "{draft}{char}"
    }
  }
}

// Each of the name's taps counts once, in order.
spec fn ctrl_t_counts_the_name(before: App, event: Event, after: App) -> Bool {
  if before.mode is :naming(_, draft) and event is :key(:char('t'), :ctrl) {
    after.tally.grains() == before.tally.grains() + draft.char_list().filter_map(key_for)
      and after.mode is :counting
  }
}

// ## The sum and the precision

// Ctrl-O moves the type out of the sum or back in, unless that's the marker. It rings and closes
// the question.
spec fn ctrl_o_moves_the_selected_type(
  before: App,
  event: Event,
  after: App,
  feedback: Feedback,
) -> Bool {
  if before.mode is :asking(:selected(key)) and event is :key(:char('o'), :ctrl) {
    (after.tally.moved_out.has(key) == before.tally.moved_out.has(key))
        == (after.tally.marker?.key == key)
      and feedback is :bell
      and after.mode is :counting
  }
}

// No other type moves, and no other key moves one.
spec fn nothing_else_moves_a_type(before: App, event: Event, after: App) -> Bool {
  every key: TypeKey {
    if after.tally.moved_out.has(key) != before.tally.moved_out.has(key) {
      before.mode == :asking(:selected(key)) and event is :key(:char('o'), :ctrl)
    }
  }
}

// The new precision is the one that was proposed.
spec fn only_ctrl_p_sets_the_precision(before: App, event: Event, after: App) -> Bool {
  if after.tally.precision != before.tally.precision {
    before.mode == :asking(:set_precision(after.tally.precision))
      and event is :key(:char('p'), :ctrl)
  }
}

// ## Quitting, and keys that are hit by accident

// The three keys are a request, the right arrow and then Enter.
spec fn quitting_takes_three_keys(before: App, event: Event, after: App) -> Bool {
  asks = before.mode is not :naming(..) and event is :key(:char('q' | 'c' | 'd'), :ctrl)
  moves_to_yes = before.mode is :asking(:quit(_)) and event is :key(:right, :plain)
  confirms = before.mode is :asking(:quit(:yes)) and event is :key(:enter, :plain)
  (after.mode is :asking(:quit(:no))) == asks
    and (after.mode is :asking(:quit(:yes))) == moves_to_yes
    and (after.mode is :ended) == confirms
}

// Taps count in these modes, and Enter can't end the session.
spec fn is_safe_from_brushes(mode: Mode) -> Bool {
  mode is not :naming(..) | :ended | :asking(:quit(_))
}

// However many keys are brushed, the counting can't stop unless one of them came with Ctrl. And the
// advice still rests on what the analyst chose.
spec fn brushed_keys_change_only_grains(before: App, event: Event, after: App) -> Bool {
  if is_safe_from_brushes(before.mode) and event is not :key(_, :ctrl) {
    is_safe_from_brushes(after.mode)
      and after.tally.precision == before.tally.precision
      and after.tally.names == before.tally.names
      and after.tally.moved_out == before.tally.moved_out
  }
}

// What a letter can arrive as while Ctrl is held. A terminal sends Enter for m, and Tab for i.
spec fn is_ctrl_letter(event: Event) -> Bool {
  event is :key(:char(_), :ctrl) | :key(:enter | :tab, :plain)
}

// The next key could end the session or put grains back.
spec fn is_armed(mode: Mode) -> Bool { mode is :asking(:quit(:yes) | :put_back(_, :yes)) }

// This holds for a whole run of letters, since none arms a question.
spec fn ctrl_letters_never_end_the_session(before: App, event: Event, after: App) -> Bool {
  if not is_armed(before.mode) and is_ctrl_letter(event) {
    not is_armed(after.mode) and after.mode is not :ended
  }
}

// No letter with Ctrl puts a grain back, or undoes one in silence.
spec fn ctrl_letters_only_undo_with_the_bell(
  before: App,
  event: Event,
  after: App,
  feedback: Feedback,
) -> Bool {
  if not is_armed(before.mode) and before.mode is not :naming(..) and is_ctrl_letter(event) {
    after.tally.taps == before.tally.taps
      or (feedback is :bell and after.tally.grains().is_prefix_of(before.tally.grains()))
  }
}

// ## The bell

// A key is silent while counting only if it's a tap, Backspace or Esc. No tap is silent while
// saving fails.
spec fn only_usual_keys_are_silent(
  before: App,
  event: Event,
  after: App,
  feedback: Feedback,
) -> Bool {
  if before.mode is :counting and feedback is :silent {
    if tapped_key(event) is none {
      event is :key(:backspace | :escape, _)
    } else {
      after.save_failure is none
    }
  }
}

// ## Saving

// The changes that a key makes, in order.
spec fn changes_for(tally: Tally, mode: Mode, event: Event) -> [Change] {
  is_enter = event is :key(:enter, :plain)
  match mode {
    :naming(_, draft) if event is :key(:char('t'), :ctrl) =>
      draft.char_list().filter_map(key_for).map(key => Change.grain(key))
    :naming(key, draft) => if is_enter and Name.of(draft.trim()) is some(name) {
      [:name(key, name)]
    } else {
      []
    }
    :asking(:put_back(run, :yes)) if is_enter => [:put_back(run)]
    :asking(:set_precision(wanted)) if event is :key(:char('p'), :ctrl) => [:set_precision(wanted)]
    :asking(:selected(key)) if event is :key(:char('o'), :ctrl) => match tally.group_of(key) {
      :sum => [:move_out(key)]
      :outside => [:move_in(key)]
      :marker => []
    }
    else => if tapped_key(event) is some(key) {
      [:grain(key)]
    } else if is_backspace(event) {
      [:undo]
    } else {
      []
    }
  }
}
