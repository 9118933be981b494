// What each key does. This module knows nothing about the screen.
//
// The analyst isn't looking, so a key can only count a grain, undo one, or ask a question. A few
// keys answer the question, and any other dismisses it and then does its usual job. Only while a
// name is being typed do letters mean anything but grains.
part key_rules

import extra/tui { Event }
import ./breakdown { break_down }
import ./precision { Precision, looser, tighter }
import ./tally { Change, Marker, Name, Tally, TypeKey, is_one_line, key_for, replayed, restored }

// A terminal sends Ctrl-M as Enter, so a question that Enter confirms opens on No. It takes an
// arrow to reach Yes, and no letter can stand for that.
pub type Choice = no | yes

pub type Question =
  | quit(Choice)
  | set_precision(Precision)
  | selected(TypeKey)  // Ctrl-N names this type, and Ctrl-O moves it.
  | put_back(run: Size, Choice)

pub fn Question.has_choice(self) -> Bool { self is :quit(_) | :put_back(..) }

pub fn Question.with_choice(self, choice: Choice) -> Question {
  match self {
    :quit(_) => :quit(choice)
    :put_back(run, _) => :put_back(run, choice)
    :set_precision(_) | :selected(_) => self
  }
}

pub type Draft = Text where is_one_line(it)

pub type Mode = counting | asking(Question) | naming(key: TypeKey, draft: Draft) | ended

// The bell tells an analyst who isn't looking that a key did something other than count a grain of
// a known type or undo one by Backspace, or that grains aren't being saved.
pub type Feedback = silent | bell

// Something to tell the analyst at the start. Each fits on one row of an 80-column screen.
pub table Notice | message: Str {
  line_cut_short | "The file's last line was cut short, and is left out."
  keys_differ    | "Some of this count's keys differ from --like's, and stay as you left them."
}

pub type App {
  pub readonly tally: Tally,
  pub readonly title: Text,
  pub readonly mode: Mode = :counting,
  // The tally as it was when it was read from the disk, or last saved.
  pub readonly saved: ProofOnly<Tally>,
  // The changes that are in the tally, but aren't on the disk yet.
  pub readonly unsaved: List<Change> = [],
  pub readonly save_failure: Text? = none,
  // These are shown until the next key.
  pub notices: List<Notice> = [],
}
  // Saving `unsaved` brings the saved count up to the one on the screen.
  claim identical(@tally, replayed(@saved, @unsaved))

  // The type that's selected is in the table.
  claim if @mode is :asking(:selected(key)) | :naming(key, _) { is_listed(@tally, key) }

  // Only a save takes a change off that list.
  claim every method except [note_saved] {
    identical(@saved, old @saved) and (old @unsaved).is_prefix_of(@unsaved)
  }

spec fn is_listed(tally: Tally, key: TypeKey) -> Bool {
  tally.grains().has(key) or tally.marker?.key == key
}

pub fn App.new(take tally: Tally, title: Str = "") -> App {
  claim identical(result.tally, tally) and result.unsaved.is_empty() and result.mode is :counting

  App { saved: proof_only(tally), tally, title }
}

// Whether a crash now would lose nothing. What's typed in a name may be taps, and isn't on the
// disk.
pub fn App.is_saved(self) -> Bool {
  claim if result { identical(@tally, @saved) and @mode is not :naming(..) }

  @unsaved.is_empty() and @save_failure is none and @mode is not :naming(..)
}

// What an event means while grains are being counted.
type Input =
  | grain(TypeKey)
  | undo(Feedback)
  | confirm
  | move(TypeKey)
  | dismiss
  | ask(Question)
  | stray

fn App.meaning(self, event: Event) -> Input {
  match event {
    // A stray Esc just before a [ makes the two look like Alt-[.
    :key(:char(char), :plain | :alt) => if key_for(char) is some(key) {
      :grain(key)
    } else {
      :stray
    }
    :key(:backspace, _) => :undo(:silent)

    // This may be Backspace, or a tap of h with a hand on Ctrl.
    :key(:char('h'), :ctrl) => :undo(:bell)
    :key(:right, :plain) if @mode is :asking(question) and question.has_choice() =>
      :ask(question.with_choice(:yes))
    :key(:enter, :plain) if @mode is :asking(:quit(:yes) | :put_back(_, :yes)) => :confirm

    // Enter doesn't answer an arrow's question, since one hand can brush both.
    :key(:char('n'), :ctrl) if @mode is :asking(:selected(_)) => :confirm
    :key(:char('o'), :ctrl) if @mode is :asking(:selected(key)) => :move(key)
    :key(:char('p'), :ctrl) if @mode is :asking(:set_precision(_)) => :confirm
    :key(:escape, _) => :dismiss
    :key(:char('q' | 'c' | 'd'), :ctrl) => :ask(:quit(:no))
    :key(:left, :plain) => :ask(:set_precision(tighter(@proposed_precision())))
    :key(:right, :plain) => :ask(:set_precision(looser(@proposed_precision())))
    :key(:char('r'), :ctrl) => if @next_undone_run() is some(run) {
      :ask(:put_back(run, :no))
    } else {
      :stray
    }
    :key(:up, :plain) => @move_selection(-1)
    :key(:down, :plain) => @move_selection(1)
    else => :stray
  }
}

// The type that's about to be named or moved, or is being named.
pub fn App.selection(self) -> TypeKey? {
  match @mode {
    :asking(:selected(key)) | :naming(key, _) => key
    else => none
  }
}

// It starts at the latest grain's type, which is the likeliest to need a name. With no grains, only
// the marker can be listed.
fn App.move_selection(self, rows: Int) -> Input {
  claim result is :stray | :ask(:selected(_))

  start = @tally.grains().last() else @tally.marker?.key else return :stray
  selected = @selection() else return :ask(:selected(start))
  keys = break_down(@tally).keys()
  at = keys.find(selected) else panic("a selected type is in the table")
  :ask(:selected(keys[(at + rows).floor_mod(keys.size)]))
}

// The latest run is offered first, and each request after that offers the one before.
fn App.next_undone_run(self) -> Size? {
  claim if result is some(run) {
    is_next_offer(@tally, @mode, run)
  } else {
    every tap in @tally.taps { tap.undone_at is none }
  }

  runs = @tally.undone_runs()
  :asking(:put_back(offered, _)) = @mode else return runs.last()
  runs.last_where(run => run < offered) else runs.last()
}

fn App.proposed_precision(self) -> Precision {
  if @mode is :asking(:set_precision(wanted)) { wanted } else { @tally.precision }
}

// key_rules.stet spells out the rules that are claimed here.
pub fn App.handle(edit self, event: Event) -> Feedback {
  // A panic would end the session.
  claim never panics

  // Counting and undoing.
  claim a_tap_counts_once(old self, event, self)
  claim backspace_undoes_the_latest_grain(old self, event, self)
  claim no_other_key_changes_the_taps(old self, event, self)
  claim keeps_taps(old @tally, @tally)

  // Putting grains back.
  claim ctrl_r_offers_each_run(old self, event, self)
  claim right_moves_an_offer_to_yes(old self, event, self)
  claim enter_restores_the_run_on_offer(old self, event, self)

  // Names.
  claim a_name_takes_an_arrow_and_ctrl_n(old self, event, self)
  claim each_tap_is_added_to_an_open_name(old self, event, self)
  claim ctrl_t_counts_the_name(old self, event, self)

  // The sum, the marker and the precision.
  claim ctrl_o_moves_the_selected_type(old self, event, self, result)
  claim nothing_else_moves_a_type(old self, event, self)
  claim @tally.marker == old @tally.marker
  claim only_ctrl_p_sets_the_precision(old self, event, self)

  // Quitting, and keys that are hit by accident.
  claim quitting_takes_three_keys(old self, event, self)
  claim brushed_keys_change_only_grains(old self, event, self)
  claim ctrl_letters_never_end_the_session(old self, event, self)
  claim ctrl_letters_only_undo_with_the_bell(old self, event, self, result)

  // The bell.
  claim only_usual_keys_are_silent(old self, event, self, result)
  claim if @mode is :naming(..) { result == :bell }

  // Each change that the key makes waits to be saved, once and in order.
  claim @unsaved == old @unsaved + changes_for(old @tally, old @mode, event)

  @notices.clear()
  if @mode is :naming(key, draft) {
    @edit_name(key, draft, event)
    return if @mode is :naming(..) { :bell } else { :silent }
  }

  input = @meaning(event)
  previous = replace(edit @mode, :counting)
  match input {
    :grain(key) => return @count(key)
    :undo(feedback) => {
      @record(:undo)
      return feedback
    }
    :confirm => {
      :asking(question) = previous else panic("only a question can be confirmed")
      return @confirm(question)
    }
    :move(key) => {
      @move(key)
      return :bell
    }
    :dismiss => {}
    :ask(question) => {
      @mode = :asking(question)
      if previous is :counting { return :bell }
    }
    :stray => return :bell
  }

  :silent
}

// Closes a question that has gone unanswered, so that a later key can't answer it by accident.
pub fn App.close_question(edit self) {
  claim @mode == if old @mode is :asking(_) { :counting } else { old @mode }
  claim identical(@tally, old @tally)

  if @mode is :asking(_) { @mode = :counting }
}

pub fn App.set_precision(edit self, wanted: Precision) { @record(:set_precision(wanted)) }

pub fn App.set_name(edit self, key: TypeKey, name: Name) { @record(:name(key, name)) }

pub fn App.move_out(edit self, key: TypeKey) { @record(:move_out(key)) }

pub fn App.set_marker(edit self, marker: Marker?) {
  proved require @mode is :counting
  claim @tally.marker == marker
  claim @tally.taps == old @tally.taps and @tally.moved_out == old @tally.moved_out

  @record(if marker is some(given) { :set_marker(given) } else { :remove_marker })
}

pub fn App.note_saved(edit self) {
  claim identical(@tally, old @tally) and @mode == old @mode and @unsaved.is_empty()

  (@saved, @unsaved, @save_failure) = (proof_only(@tally), [], none)
}

pub fn App.note_save_failure(edit self, reason: Str) { @save_failure = reason }

fn App.record(edit self, change: Change) {
  proved require change is not :undo | :put_back(_) | :set_marker(_) | :remove_marker
    or @mode is :counting
  claim keeps_taps(old @tally, @tally)

  @tally.apply(change)
  @unsaved.push(change)
}

fn App.count(edit self, key: TypeKey) -> Feedback {
  is_new = not @tally.has_found(key)
  @record(:grain(key))
  if is_new or @save_failure is not none { :bell } else { :silent }
}

fn App.count_all(edit self, keys: [TypeKey]) {
  claim @tally.grains() == (old @tally).grains() + keys
  claim @unsaved == old @unsaved + keys.map(key => Change.grain(key))
  claim @tally.precision == old @tally.precision
  claim @tally.marker == old @tally.marker and @tally.moved_out == old @tally.moved_out

  for key in keys { @record(:grain(key)) }
}

fn App.move(edit self, key: TypeKey) {
  match @tally.group_of(key) {
    :sum => @move_out(key)
    :outside => @record(:move_in(key))
    :marker => {}
  }
}

fn App.confirm(edit self, question: Question) -> Feedback {
  proved require @mode is :counting
  proved require if question is :selected(key) { is_listed(@tally, key) }

  match question {
    :quit(_) => @mode = :ended
    :set_precision(wanted) => @set_precision(wanted)
    :put_back(run, _) => @record(:put_back(run))
    :selected(key) => @mode = :naming(key, "")
  }

  if @mode is :naming(..) { :bell } else { :silent }
}

fn App.edit_name(edit self, key: TypeKey, take draft: Text, event: Event) {
  proved require @mode is :naming(named, typed) and named == key and typed == draft
  claim @tally.precision == old @tally.precision

  match event {
    :key(:char(char), :plain) => @extend_name(key, draft + "{char}")
    :paste(text) => @extend_name(key, draft + text.trim())
    :key(:backspace, _) | :key(:char('h'), :ctrl) => {
      _ = draft.pop()
      @mode = :naming(key, draft)
    }
    :key(:enter, :plain) => {
      if Name.of(draft.trim()) is some(name) { @set_name(key, name) }
      @mode = :counting
    }
    :key(:escape, _) | :key(:char('c'), :ctrl) => @mode = :counting

    // This rescues the taps of an analyst who went back to the microscope with a name still open.
    :key(:char('t'), :ctrl) => {
      @count_all(draft.char_list().filter_map(key_for))
      @mode = :counting
    }
    else => {}
  }
}

fn App.extend_name(edit self, key: TypeKey, draft: Str) {
  proved require @mode is :naming(named, _) and named == key

  if Draft.of(draft) is some(longer) { @mode = :naming(key, longer) }
}
