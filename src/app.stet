// What each key does. This module knows nothing about the screen.
//
// The analyst isn't looking, so a key can only count a grain, undo one, or ask a question. Enter
// answers the question, and any other key dismisses it and then does its usual job.
import extra/tui { Event }
import ./tally { Tally, TypeKey, key_for }

pub type Question = quit

pub type Mode = counting | asking(Question) | ended

// The bell tells an analyst who isn't looking that a key did something other than count a grain of
// a known type, or undo one.
pub type Feedback = silent | bell

pub type App { pub readonly tally: Tally, pub readonly mode: Mode = :counting }

pub fn App.new() -> App { App { tally: Tally.new() } }

// What an event means while grains are being counted.
type Input = grain(TypeKey) | undo | confirm | dismiss | ask(Question) | stray

fn meaning(event: Event) -> Input {
  match event {
    :key(:char(char), :plain) => if key_for(char) is some(key) { :grain(key) } else { :stray }
    :key(:backspace, _) | :key(:char('h'), :ctrl) => :undo
    :key(:enter, :plain) => :confirm
    :key(:escape, _) => :dismiss
    :key(:char('q' | 'c' | 'd'), :ctrl) => :ask(:quit)
    else => :stray
  }
}

pub fn App.handle(edit self, event: Event) -> Feedback {
  // A tap counts once, as its own type, whatever question was open.
  claim if event is :key(:char(char), :plain) and key_for(char) is some(key) {
    @tally.grains() == (old @tally).grains() + [key] and @mode is :counting
  }

  // It takes a request and then Enter to end the session.
  claim if @mode is :ended {
    old @mode is :asking(:quit) and event is :key(:enter, :plain)
  }

  claim if @mode is :asking(:quit) { event is :key(:char('q' | 'c' | 'd'), :ctrl) }

  previous = replace(edit @mode, :counting)
  match meaning(event) {
    :grain(key) => return @count(key)
    :undo => @tally.undo()
    :confirm => if previous is :asking(question) { @confirm(question) } else { return :bell }
    :dismiss => {}
    :ask(question) => {
      @mode = :asking(question)
      return :bell
    }
    :stray => return :bell
  }

  :silent
}

// Closes a question that has gone unanswered, so that a later Enter can't answer it by accident.
pub fn App.expire_question(edit self) {
  if @mode is :asking(_) { @mode = :counting }
}

fn App.count(edit self, key: TypeKey) -> Feedback {
  is_new = not @tally.has_found(key)
  @tally.add_grain(key)
  if is_new { :bell } else { :silent }
}

fn App.confirm(edit self, question: Question) {
  match question {
    :quit => @mode = :ended
  }
}
