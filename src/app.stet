// What each key does. This module knows nothing about the screen.
//
// The analyst isn't looking, so a key can only count a grain, undo one, or ask a question. Enter
// answers the question, and any other key dismisses it and then does its usual job.
import extra/tui { Event }
import ./precision { Precision, looser, tighter }
import ./tally { Change, Tally, TypeKey, key_for }

pub type Question = quit | set_precision(Precision)

pub type Mode = counting | asking(Question) | ended

// The bell tells an analyst who isn't looking that a key did something other than count a grain of
// a known type or undo one, or that grains aren't being saved.
pub type Feedback = silent | bell

pub type App {
  pub readonly tally: Tally,
  pub readonly title: Text,
  pub readonly mode: Mode = :counting,
  // The changes that are in the tally, but aren't on the disk yet.
  pub readonly unsaved: List<Change> = [],
  pub readonly save_failure: Text? = none,
  // This is shown until the next key.
  pub notice: Text = "",
}

pub fn App.new(take tally: Tally, title: Str = "") -> App { App { tally, title } }

// What an event means while grains are being counted.
type Input = grain(TypeKey) | undo | confirm | dismiss | ask(Question) | stray

fn App.meaning(self, event: Event) -> Input {
  match event {
    :key(:char(char), :plain) => if key_for(char) is some(key) { :grain(key) } else { :stray }
    :key(:backspace, _) | :key(:char('h'), :ctrl) => :undo
    :key(:enter, :plain) => :confirm
    :key(:escape, _) => :dismiss
    :key(:char('q' | 'c' | 'd'), :ctrl) => :ask(:quit)
    :key(:left, :plain) => :ask(:set_precision(tighter(@proposed_precision())))
    :key(:right, :plain) => :ask(:set_precision(looser(@proposed_precision())))
    else => :stray
  }
}

fn App.proposed_precision(self) -> Precision {
  if @mode is :asking(:set_precision(wanted)) { wanted } else { @tally.precision }
}

pub fn App.handle(edit self, event: Event) -> Feedback {
  // A tap counts once, as its own type, whatever question was open.
  claim if event is :key(:char(char), :plain) and key_for(char) is some(key) {
    @tally.grains() == (old @tally).grains() + [key] and @mode is :counting
  }

  // It takes a request and then Enter to end the session.
  claim if @mode is :ended {
    old @mode is :asking(:quit) and event is :key(:enter, :plain)
  }

  claim if @mode is :asking(:quit) { event is :key(:char('q' | 'c' | 'd'), :ctrl) }

  // The same goes for a change of precision.
  claim if @tally.precision != old @tally.precision {
    old @mode == :asking(:set_precision(@tally.precision)) and event is :key(:enter, :plain)
  }

  @notice.clear()
  input = @meaning(event)
  previous = replace(edit @mode, :counting)
  match input {
    :grain(key) => return @count(key)
    :undo => @record(:undo)
    :confirm => if previous is :asking(question) { @confirm(question) } else { return :bell }
    :dismiss => {}
    :ask(question) => {
      @mode = :asking(question)
      if previous is :counting { return :bell }
    }
    :stray => return :bell
  }

  :silent
}

// Closes a question that has gone unanswered, so that a later Enter can't answer it by accident.
pub fn App.expire_question(edit self) {
  if @mode is :asking(_) { @mode = :counting }
}

pub fn App.set_precision(edit self, wanted: Precision) { @record(:set_precision(wanted)) }

pub fn App.note_saved(edit self) { (@unsaved, @save_failure) = ([], none) }

pub fn App.note_save_failure(edit self, reason: Str) { @save_failure = reason }

fn App.record(edit self, change: Change) {
  @tally.apply(change)
  @unsaved.push(change)
}

fn App.count(edit self, key: TypeKey) -> Feedback {
  is_new = not @tally.has_found(key)
  @record(:grain(key))
  if is_new or @save_failure is not none { :bell } else { :silent }
}

fn App.confirm(edit self, question: Question) {
  match question {
    :quit => @mode = :ended
    :set_precision(wanted) => @set_precision(wanted)
  }
}
