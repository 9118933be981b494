// What each key does. This module knows nothing about the screen.
//
// The analyst isn't looking, so a key can only count a grain, undo one, or ask a question. A few
// keys answer the question, and any other dismisses it and then does its usual job. Only while a
// name is being typed do letters mean anything but grains.
import extra/tui { Event }
import ./breakdown { break_down }
import ./precision { Precision, looser, tighter }
import ./tally { Change, Marker, Name, Tally, TypeKey, is_one_line, key_for, replayed, restored }

// A terminal sends Ctrl-M as Enter, so a question that Enter confirms opens on No. It takes an
// arrow to reach Yes, and no letter can stand for that.
pub type Choice = no | yes

pub type Question =
  | quit(Choice)
  | set_precision(Precision)
  | selected(TypeKey)  // Ctrl-N names this type, and Ctrl-O moves it.
  | put_back(run: Size, Choice)

pub fn Question.has_choice(self) -> Bool { self is :quit(_) | :put_back(..) }

pub fn Question.with_choice(self, choice: Choice) -> Question {
  match self {
    :quit(_) => :quit(choice)
    :put_back(run, _) => :put_back(run, choice)
    :set_precision(_) | :selected(_) => self
  }
}

pub type Draft = Text where is_one_line(it)

pub type Mode = counting | asking(Question) | naming(key: TypeKey, draft: Draft) | ended

// The bell tells an analyst who isn't looking that a key did something other than count a grain of
// a known type or undo one by Backspace, or that grains aren't being saved.
pub type Feedback = silent | bell

// Something to tell the analyst at the start. Each fits on one row of an 80-column screen.
pub table Notice | message: Str {
  line_cut_short | "The file's last line was cut short, and is left out."
  keys_differ    | "Some of this count's keys differ from --like's, and stay as you left them."
}

pub type App {
  pub readonly tally: Tally,
  pub readonly title: Text,
  pub readonly mode: Mode = :counting,
  // The tally as it was when it was read from the disk, or last saved.
  pub readonly saved: ProofOnly<Tally>,
  // The changes that are in the tally, but aren't on the disk yet.
  pub readonly unsaved: List<Change> = [],
  pub readonly save_failure: Text? = none,
  // These are shown until the next key.
  pub notices: List<Notice> = [],
}
  // Saving `unsaved` brings the saved count up to the one on the screen.
  claim identical(@tally, replayed(@saved, @unsaved))

  // The type that's selected is in the table.
  claim if @mode is :asking(:selected(key)) | :naming(key, _) { is_listed(@tally, key) }

  // Only a save takes a change off that list.
  claim every method except [note_saved] {
    identical(@saved, old @saved) and (old @unsaved).is_prefix_of(@unsaved)
  }

spec fn is_listed(tally: Tally, key: TypeKey) -> Bool {
  tally.grains().has(key) or tally.marker?.key == key
}

pub fn App.new(take tally: Tally, title: Str = "") -> App {
  claim identical(result.tally, tally) and result.unsaved.is_empty() and result.mode is :counting

  App { saved: proof_only(tally), tally, title }
}

// Whether a crash now would lose nothing. What's typed in a name may be taps, and isn't on the
// disk.
pub fn App.is_saved(self) -> Bool {
  claim if result { identical(@tally, @saved) and @mode is not :naming(..) }

  @unsaved.is_empty() and @save_failure is none and @mode is not :naming(..)
}

// What an event means while grains are being counted.
type Input =
  | grain(TypeKey)
  | undo(Feedback)
  | confirm
  | move(TypeKey)
  | dismiss
  | ask(Question)
  | stray

fn App.meaning(self, event: Event) -> Input {
  match event {
    // A stray Esc just before a [ makes the two look like Alt-[.
    :key(:char(char), :plain | :alt) => if key_for(char) is some(key) {
      :grain(key)
    } else {
      :stray
    }
    :key(:backspace, _) => :undo(:silent)

    // This may be Backspace, or a tap of h with a hand on Ctrl.
    :key(:char('h'), :ctrl) => :undo(:bell)
    :key(:right, :plain) if @mode is :asking(question) and question.has_choice() =>
      :ask(question.with_choice(:yes))
    :key(:enter, :plain) if @mode is :asking(:quit(:yes) | :put_back(_, :yes)) => :confirm

    // Enter doesn't answer an arrow's question, since one hand can brush both.
    :key(:char('n'), :ctrl) if @mode is :asking(:selected(_)) => :confirm
    :key(:char('o'), :ctrl) if @mode is :asking(:selected(key)) => :move(key)
    :key(:char('p'), :ctrl) if @mode is :asking(:set_precision(_)) => :confirm
    :key(:escape, _) => :dismiss
    :key(:char('q' | 'c' | 'd'), :ctrl) => :ask(:quit(:no))
    :key(:left, :plain) => :ask(:set_precision(tighter(@proposed_precision())))
    :key(:right, :plain) => :ask(:set_precision(looser(@proposed_precision())))
    :key(:char('r'), :ctrl) => if @next_undone_run() is some(run) {
      :ask(:put_back(run, :no))
    } else {
      :stray
    }
    :key(:up, :plain) => @move_selection(-1)
    :key(:down, :plain) => @move_selection(1)
    else => :stray
  }
}

// The type that's about to be named or moved, or is being named.
pub fn App.selection(self) -> TypeKey? {
  match @mode {
    :asking(:selected(key)) | :naming(key, _) => key
    else => none
  }
}

// It starts at the latest grain's type, which is the likeliest to need a name. With no grains, only
// the marker can be listed.
fn App.move_selection(self, rows: Int) -> Input {
  claim result is :stray | :ask(:selected(_))

  start = @tally.grains().last() else @tally.marker?.key else return :stray
  selected = @selection() else return :ask(:selected(start))
  keys = break_down(@tally).keys()
  at = keys.find(selected) else panic("a selected type is in the table")
  :ask(:selected(keys[(at + rows).floor_mod(keys.size)]))
}

// The latest run is offered first, and each request after that offers the one before.
fn App.next_undone_run(self) -> Size? {
  claim if result is some(run) {
    is_next_offer(@tally, @mode, run)
  } else {
    every tap in @tally.taps { tap.undone_at is none }
  }

  runs = @tally.undone_runs()
  :asking(:put_back(offered, _)) = @mode else return runs.last()
  runs.last_where(run => run < offered) else runs.last()
}

fn App.proposed_precision(self) -> Precision {
  if @mode is :asking(:set_precision(wanted)) { wanted } else { @tally.precision }
}

spec fn tapped_key(event: Event) -> TypeKey? {
  if event is :key(:char(char), :plain | :alt) { key_for(char) } else { none }
}

// Some terminals send Ctrl-H for Backspace.
spec fn is_backspace(event: Event) -> Bool {
  event is :key(:backspace, _) | :key(:char('h'), :ctrl)
}

// It's the latest run that's older than the one on offer, or failing that, the latest of all.
spec fn is_next_offer(tally: Tally, mode: Mode, run: Int) -> Bool {
  limit = match mode {
    :asking(:put_back(offered, _))
      if any tap in tally.taps { tap.undone_at is some(other) and other < offered } => offered
    else => Size.largest() + 1
  }

  run < limit and (any tap in tally.taps { tap.undone_at == run }) and every tap in tally.taps {
    if tap.undone_at is some(other) { other <= run or other >= limit }
  }
}

spec fn changes_for(tally: Tally, mode: Mode, event: Event) -> [Change] {
  is_enter = event is :key(:enter, :plain)
  match mode {
    :naming(_, draft) if event is :key(:char('t'), :ctrl) =>
      draft.char_list().filter_map(key_for).map(key => Change.grain(key))
    :naming(key, draft) => if is_enter and Name.of(draft.trim()) is some(name) {
      [:name(key, name)]
    } else {
      []
    }
    :asking(:put_back(run, :yes)) if is_enter => [:put_back(run)]
    :asking(:set_precision(wanted)) if event is :key(:char('p'), :ctrl) => [:set_precision(wanted)]
    :asking(:selected(key)) if event is :key(:char('o'), :ctrl) => match tally.group_of(key) {
      :sum => [:move_out(key)]
      :outside => [:move_in(key)]
      :marker => []
    }
    else => if tapped_key(event) is some(key) {
      [:grain(key)]
    } else if is_backspace(event) {
      [:undo]
    } else {
      []
    }
  }
}

spec fn keeps_taps(before: Tally, after: Tally) -> Bool {
  before.taps.size <= after.taps.size
    and every at, tap in before.taps { after.taps[at].key == tap.key }
}

// Taps count in these modes, and Enter can't end the session.
spec fn is_safe_from_brushes(mode: Mode) -> Bool {
  mode is not :naming(..) | :ended | :asking(:quit(_))
}

// What a letter can arrive as while Ctrl is held. A terminal sends Enter for m, and Tab for i.
spec fn is_ctrl_letter(event: Event) -> Bool {
  event is :key(:char(_), :ctrl) | :key(:enter | :tab, :plain)
}

// The next key could end the session or put grains back.
spec fn is_armed(mode: Mode) -> Bool { mode is :asking(:quit(:yes) | :put_back(_, :yes)) }

pub fn App.handle(edit self, event: Event) -> Feedback {
  // A panic would end the session.
  claim never panics

  // A tap counts once, as its own type, whatever question was open.
  claim if old @mode is not :naming(..) and tapped_key(event) is some(key) {
    @tally.grains() == (old @tally).grains() + [key] and @mode is :counting
  }

  // Backspace takes back the latest grain.
  claim if old @mode is not :naming(..) and is_backspace(event) {
    @tally.grains() == (old @tally).grains().first_items(max((old @tally).grains().size - 1, 0))
  }

  // Ctrl-R offers a run of undone grains if there is one, and skips none on its way back.
  claim if old @mode is not :naming(..) and event is :key(:char('r'), :ctrl) {
    if @mode is :asking(:put_back(run, :no)) {
      is_next_offer(old @tally, old @mode, run)
    } else {
      every tap in old @tally.taps { tap.undone_at is none }
    }
  }

  claim if @mode is :asking(:put_back(_, :no)) { event is :key(:char('r'), :ctrl) }

  // The right arrow moves that offer to Yes, and nothing else does.
  claim every run: Size {
    (@mode == :asking(:put_back(run, :yes)))
      == (old @mode is :asking(:put_back(offered, _))
        and offered == run
        and event is :key(:right, :plain))
  }

  // Enter then restores the run that was offered, and no other.
  claim if old @mode is :asking(:put_back(run, :yes)) and event is :key(:enter, :plain) {
    @tally.taps == (old @tally.taps).map(tap => restored(tap, run)) and @mode is :counting
  }

  // A name starts empty, each tap is added to it, and Ctrl-T counts each of them once, in order.
  claim if @mode is :naming(_, draft) and old @mode is not :naming(..) { draft.is_empty() }
  claim if old @mode is :naming(key, draft) and event is :key(:char(char), :plain) {
    if key_for(char) is not none {
      @mode is :naming(same, longer) and same == key and longer == "{draft}{char}"
    }
  }

  claim if old @mode is :naming(_, draft) and event is :key(:char('t'), :ctrl) {
    @tally.grains() == (old @tally).grains() + draft.char_list().filter_map(key_for)
      and @mode is :counting
  }

  // Ctrl-O moves the selected type out of the sum or back in, rings and closes the question. It
  // doesn't move the marker.
  claim if old @mode is :asking(:selected(key)) and event is :key(:char('o'), :ctrl) {
    (@tally.moved_out.has(key) == (old @tally.moved_out).has(key)) == (@tally.marker?.key == key)
      and result is :bell
      and @mode is :counting
  }

  // No other type moves, and no other key moves one.
  claim every key: TypeKey {
    if @tally.moved_out.has(key) != (old @tally.moved_out).has(key) {
      old @mode == :asking(:selected(key)) and event is :key(:char('o'), :ctrl)
    }
  }

  // No key changes the marker.
  claim @tally.marker == old @tally.marker

  // No other key changes the taps.
  claim @tally.taps == old @tally.taps or match old @mode {
    :naming(..) => event is :key(:char('t'), :ctrl)
    :asking(:put_back(_, :yes)) if event is :key(:enter, :plain) => true
    else => tapped_key(event) is not none or is_backspace(event)
  }

  // A key is silent while counting only if it's a tap, Backspace or Esc. No tap is silent while
  // saving fails.
  claim if old @mode is :counting and result is :silent {
    if tapped_key(event) is none {
      event is :key(:backspace | :escape, _)
    } else {
      @save_failure is none
    }
  }

  // Each change that the key makes waits to be saved, once and in order.
  claim @unsaved == old @unsaved + changes_for(old @tally, old @mode, event)

  // No key removes a tap from the record, or changes its type.
  claim keeps_taps(old @tally, @tally)

  // It takes a request, the right arrow and then Enter to end the session.
  claim (@mode is :asking(:quit(:no)))
    == (old @mode is not :naming(..) and event is :key(:char('q' | 'c' | 'd'), :ctrl))
  claim (@mode is :asking(:quit(:yes)))
    == (old @mode is :asking(:quit(_)) and event is :key(:right, :plain))
  claim (@mode is :ended) == (old @mode is :asking(:quit(:yes)) and event is :key(:enter, :plain))

  // Typing a name and changing the precision take two keys.
  claim if @mode is :naming(..) and old @mode is not :naming(..) {
    old @mode is :asking(:selected(_)) and event is :key(:char('n'), :ctrl)
  }

  claim if @mode is :asking(:selected(_)) { event is :key(:up | :down, :plain) }
  claim if @tally.precision != old @tally.precision {
    old @mode == :asking(:set_precision(@tally.precision)) and event is :key(:char('p'), :ctrl)
  }

  // However many keys are brushed, the counting can't stop unless one of them came with Ctrl.
  claim if is_safe_from_brushes(old @mode) and event is not :key(_, :ctrl) {
    is_safe_from_brushes(@mode)
  }

  // Nor can they change anything but the grains, so the advice rests on what the analyst chose.
  claim if is_safe_from_brushes(old @mode) and event is not :key(_, :ctrl) {
    @tally.precision == old @tally.precision
      and @tally.names == old @tally.names
      and @tally.moved_out == old @tally.moved_out
  }

  // No run of letters with a hand on Ctrl ends the session.
  claim if not is_armed(old @mode) and is_ctrl_letter(event) {
    not is_armed(@mode) and @mode is not :ended
  }

  // Nor does it put a grain back, or undo one without the bell.
  claim if not is_armed(old @mode) and old @mode is not :naming(..) and is_ctrl_letter(event) {
    @tally.taps == old @tally.taps
      or (result is :bell and @tally.grains().is_prefix_of((old @tally).grains()))
  }

  // An analyst who has left a name open hears about it at every key.
  claim if @mode is :naming(..) { result == :bell }

  @notices.clear()
  if @mode is :naming(key, draft) {
    @edit_name(key, draft, event)
    return if @mode is :naming(..) { :bell } else { :silent }
  }

  input = @meaning(event)
  previous = replace(edit @mode, :counting)
  match input {
    :grain(key) => return @count(key)
    :undo(feedback) => {
      @record(:undo)
      return feedback
    }
    :confirm => {
      :asking(question) = previous else panic("only a question can be confirmed")
      return @confirm(question)
    }
    :move(key) => {
      @move(key)
      return :bell
    }
    :dismiss => {}
    :ask(question) => {
      @mode = :asking(question)
      if previous is :counting { return :bell }
    }
    :stray => return :bell
  }

  :silent
}

// Closes a question that has gone unanswered, so that a later key can't answer it by accident.
pub fn App.close_question(edit self) {
  claim @mode == if old @mode is :asking(_) { :counting } else { old @mode }
  claim identical(@tally, old @tally)

  if @mode is :asking(_) { @mode = :counting }
}

pub fn App.set_precision(edit self, wanted: Precision) { @record(:set_precision(wanted)) }

pub fn App.set_name(edit self, key: TypeKey, name: Name) { @record(:name(key, name)) }

pub fn App.move_out(edit self, key: TypeKey) { @record(:move_out(key)) }

pub fn App.set_marker(edit self, marker: Marker?) {
  proved require @mode is :counting
  claim @tally.marker == marker
  claim @tally.taps == old @tally.taps and @tally.moved_out == old @tally.moved_out

  @record(if marker is some(given) { :set_marker(given) } else { :remove_marker })
}

pub fn App.note_saved(edit self) {
  claim identical(@tally, old @tally) and @mode == old @mode and @unsaved.is_empty()

  (@saved, @unsaved, @save_failure) = (proof_only(@tally), [], none)
}

pub fn App.note_save_failure(edit self, reason: Str) { @save_failure = reason }

fn App.record(edit self, change: Change) {
  proved require change is not :undo | :put_back(_) | :set_marker(_) | :remove_marker
    or @mode is :counting
  claim keeps_taps(old @tally, @tally)

  @tally.apply(change)
  @unsaved.push(change)
}

fn App.count(edit self, key: TypeKey) -> Feedback {
  is_new = not @tally.has_found(key)
  @record(:grain(key))
  if is_new or @save_failure is not none { :bell } else { :silent }
}

fn App.count_all(edit self, keys: [TypeKey]) {
  claim @tally.grains() == (old @tally).grains() + keys
  claim @unsaved == old @unsaved + keys.map(key => Change.grain(key))
  claim @tally.precision == old @tally.precision
  claim @tally.marker == old @tally.marker and @tally.moved_out == old @tally.moved_out

  for key in keys { @record(:grain(key)) }
}

fn App.move(edit self, key: TypeKey) {
  match @tally.group_of(key) {
    :sum => @move_out(key)
    :outside => @record(:move_in(key))
    :marker => {}
  }
}

fn App.confirm(edit self, question: Question) -> Feedback {
  proved require @mode is :counting
  proved require if question is :selected(key) { is_listed(@tally, key) }

  match question {
    :quit(_) => @mode = :ended
    :set_precision(wanted) => @set_precision(wanted)
    :put_back(run, _) => @record(:put_back(run))
    :selected(key) => @mode = :naming(key, "")
  }

  if @mode is :naming(..) { :bell } else { :silent }
}

fn App.edit_name(edit self, key: TypeKey, take draft: Text, event: Event) {
  proved require @mode is :naming(named, typed) and named == key and typed == draft
  claim @tally.precision == old @tally.precision

  match event {
    :key(:char(char), :plain) => @extend_name(key, draft + "{char}")
    :paste(text) => @extend_name(key, draft + text.trim())
    :key(:backspace, _) | :key(:char('h'), :ctrl) => {
      _ = draft.pop()
      @mode = :naming(key, draft)
    }
    :key(:enter, :plain) => {
      if Name.of(draft.trim()) is some(name) { @set_name(key, name) }
      @mode = :counting
    }
    :key(:escape, _) | :key(:char('c'), :ctrl) => @mode = :counting

    // This rescues the taps of an analyst who went back to the microscope with a name still open.
    :key(:char('t'), :ctrl) => {
      @count_all(draft.char_list().filter_map(key_for))
      @mode = :counting
    }
    else => {}
  }
}

fn App.extend_name(edit self, key: TypeKey, draft: Str) {
  proved require @mode is :naming(named, _) and named == key

  if Draft.of(draft) is some(longer) { @mode = :naming(key, longer) }
}
