// What each key does. This module knows nothing about the screen.
import extra/tui { Event }
import ./tally { Tally, key_for }

pub type App { pub readonly tally: Tally }

pub fn App.new() -> App { App { tally: Tally.new() } }

pub fn App.handle(edit self, event: Event) {
  match event {
    :key(:char(char), :plain) => if key_for(char) is some(key) { @tally.add_grain(key) }
    :key(:backspace, :plain) => @tally.undo()
    else => {}
  }
}
