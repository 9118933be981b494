// The keys, counts and apps that the tests of several modules use.
import extra/tui
import ./app { App, Feedback }
import ./spike { Spike }
import ./tally { Marker, Tally, TypeKey, key_for }

pub const backspace = "\x7f"
pub const enter = "\r"
pub const up = "\x1b[A"
pub const down = "\x1b[B"
pub const left = "\x1b[D"
pub const right = "\x1b[C"
pub const ctrl_n = "\x0e"
pub const ctrl_o = "\x0f"
pub const ctrl_p = "\x10"
pub const ctrl_q = "\x11"
pub const ctrl_r = "\x12"
pub const ctrl_t = "\x14"

// The keys that generated tests press. `grain` is empty unless the key is a tap.
pub table Press | bytes: Str | grain: Str {
  capital_p     | "P"        | "p"
  q             | "q"        | "q"
  bracket       | "["        | "["
  digit         | "1"        | "1"
  undo          | backspace  | ""
  enter         | enter      | ""
  escape        | "\x1b"     | ""
  space         | " "        | ""
  up            | up         | ""
  down          | down       | ""
  left          | left       | ""
  right         | right      | ""
  ctrl_l        | "\x0c"     | ""
  ctrl_n        | ctrl_n     | ""
  ctrl_o        | ctrl_o     | ""
  ctrl_q        | ctrl_q     | ""
  ctrl_r        | ctrl_r     | ""
  ctrl_t        | ctrl_t     | ""
  ctrl_z        | "\x1a"     | ""
}

// A plain model of the count, for presses that open no name and confirm no question.
pub fn stack_of_taps(presses: [Press]) -> Text {
  var stack = ""
  for press in presses {
    if press is :undo { _ = stack.pop() } else { stack.add(press.grain) }
  }

  stack
}

// What a terminal sends for these small letters while Ctrl is held.
pub fn with_ctrl(letters: Str) -> Text {
  letters.bytes.map(letter => "{Char(letter - 'a' + 1)}").join("")
}

fn type_keys(keys: Str) -> List<TypeKey> {
  keys.char_list().map(char => key_for(char) else panic("{char} isn't a type's key"))
}

pub fn tally_of(keys: Str, moved_out: Str = "") -> Tally {
  var tally = Tally.new()
  for key in type_keys(keys) { tally.apply(:grain(key)) }
  for key in type_keys(moved_out) { tally.apply(:move_out(key)) }
  tally
}

pub fn with_marker(take tally: Tally, key: TypeKey, spike: Spike) -> Tally {
  tally.apply(:set_marker(Marker { key, spike }))
  tally
}

// The keys of the grains that count.
pub fn spelled(tally: Tally) -> Text { tally.grains().map(key => "{key}").join("") }

// The events that a terminal's bytes stand for.
pub fn events(keys: Str) -> List<tui.Event> {
  var parser = tui.InputParser.new(1 << 20), parsed = List<tui.Event>()
  parser.push(keys.bytes)
  parser.flush()
  while parser.next_without_alt() is some(event) { parsed.push(event) }
  parsed
}

// Gives the app each of these keys, and returns its answer to each.
pub fn feed(edit app: App, keys: Str) -> List<Feedback> {
  events(keys).map(event => app.handle(event))
}

pub fn app_after(keys: Str, from: Tally = Tally.new()) -> App {
  var app = App.new(from)
  _ = feed(edit app, keys)
  app
}

pub fn trimmed_lines(frame: tui.Frame) -> List<Text> {
  frame.text().lines().map(line => copy line.trim_end())
}
