// pollen-tally
//
// Counts pollen grains, one key for each, and says when the sample has been counted far enough.
import cli
import io
import screen_io { ScreenIo }
import terminal
import extra/term_ui as ui
import ./app { App }
import ./precision { parse_precision }
import ./tally { Tally }
import ./view

// Counts pollen grains by touch.
data Options {
  precision: Text?,  // how far an interval may reach each way, from 0.5 to 50 points (5 at first)
}

Options is cli.Cli { precision as "-p --precision POINTS" }

const bad_precision = "--precision takes 0.5 to 50 points, with at most one decimal"

// How long the program has to finish after a signal such as SIGTERM.
const time_to_stop = 5s

// Without Alt, a tap that comes just after a stray Esc is still a tap.
const ui_options = ui.Options { uses_mouse: false, uses_alt: false }

// Takes over the terminal, runs the view until it ends, and then puts the terminal back.
fn run_on_screen(edit app: App) -> ui.Ending {
  (ending, received) = terminal.full_screen(time_to_stop, screen => with ScreenIo = screen.io() {
    ui.run_without_undo(ui_options, (edit provider) => with ui.View = edit provider {
      if view.show(edit app) is :bell { ScreenIo.write("\x07") }
    })
  })

  // If a signal stopped the program, it exits by that signal once main has returned.
  if received is some(signal) { Signals.exit_with_signal(signal) }
  ending
}

fn main() -> u8 {
  options = cli.read<Options>("pollen-tally") catch e { return cli.report(e) }
  var tally = Tally.new()
  if options.precision is some(text) {
    wanted =
      parse_precision(text) else return cli.report(cli.invalid("pollen-tally", bad_precision))
    tally.apply(:set_precision(wanted))
  }

  var app = App.new(tally)
  ending = run_on_screen(edit app) catch e {
    return io.report(1, "pollen-tally: can't use the terminal: {e}")
  }

  match ending {
    :quit => 0
    :interrupted => 1
  }
}
