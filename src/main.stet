// pollen-tally FILE
//
// Counts pollen grains, one key for each, and says when the sample has been counted far enough.
import cli
import io
import screen_io { ScreenIo }
import system { Stdout }
import tasks
import terminal
import extra/term_ui as ui
import ./app { App }
import ./count_file { CountFile, Opened }
import ./journal
import ./keyboard { Keyboard, Typed }
import ./options { Request }
import ./outbox { Backlog, Buffered, Outbox }
import ./report { report }
import ./saving
import ./setup { Setup, adopt, setup_of }
import ./view

// How long the program has to finish after a signal such as SIGTERM.
const time_to_stop = 5s

// Without Alt, a tap that comes just after a stray Esc is still a tap.
const ui_options = ui.Options { uses_mouse: false, uses_alt: false }

// A count is only called saved once the very changes that were waiting have reached the disk.
claim before App.note_saved(app) {
  last CountFile.save(_, changes) returned _ and changes == app.unsaved
}

// Nothing else writes to the file.
claim never uses files except [count_file.open, CountFile.save, files.read]

type Failure { message: LogLine }

fn open(path: Path) -> Opened {
  count_file.open(path) catch e {
    fail Failure {
      message: match e {
        io.Error { reason: :busy, .. } => "{path.display()} is open in another session"
        io.Error(problem) => "can't open the count: {problem}"
        journal.Unreadable(problem) => "can't resume {path.display()}: {problem}"
      },
    }
  }
}

// Reads the setup that `other` passes on to the count at `path`.
fn read_setup(other: Path, path: Path) -> Setup {
  // Counting into the other file would change it, and would count its grains.
  claim if succeeds { io.is_same_file(other, path) returned false }

  found = count_file.peek(other) catch e {
    problem: LogLine = match e {
      io.Error { reason, .. } => "{reason}"
      journal.Unreadable(damage) => "{damage}"
    }

    fail Failure { message: "can't take the keys of {other.display()}: {problem}" }
  }

  is_own_file = io.is_same_file(other, path) catch e {
    fail Failure { message: "can't open the count: {e}" }
  }

  if is_own_file {
    fail Failure { message: "{other.display()} is this count's own file, so leave out --like" }
  }

  setup_of(found)
}

// Returns at a quit, or when there are no more keys.
fn run_view(edit app: App, edit file: CountFile) {
  ScreenIo.write(keyboard.plain_keypad)
  with ScreenIo = Keyboard {} {
    _ = ui.run_without_undo(ui_options, (edit provider) => with ui.View = edit provider {
      saving.save_when_due(edit app, edit file)
      if Outbox.drop_stale_frames() { ui.repaint() }
      if view.show(edit app) is :bell { ScreenIo.write("\x07") }
    })
  }

  saving.try_to_save(edit app, edit file)
}

// Takes over the terminal, runs the view until it ends, and then puts the terminal back.
//
// A terminal may stop taking output, and saving mustn't wait for it. So this can't use the real
// Stdout, or Console.
fn run_on_screen(edit app: App, edit file: CountFile)
    uses files, settings, tasks, Clock, Log, Random, Timer, Stdin, Terminal,
      Terminal.set_input_mode, Signals.catch, Signals.received, Signals.release,
      Signals.exit_with_signal, ScreenIo.implement, Stdout.implement, Outbox {
  (_, received) = with Stdout = Buffered {} {
    terminal.full_screen(time_to_stop, screen => with ScreenIo = screen.io() {
      with Typed = keyboard.new_queue() {
        // A signal only stops the listening, so the view still counts the taps that were waiting.
        tasks.cancel_when(
          () => tasks.uncanceled(forever, () => run_view(edit app, edit file)),
          keyboard.listen,
        )
      }
    }) catch e {
      fail Failure { message: "can't use the terminal: {e}" }
    }
  }

  // If a signal stopped the program, it exits by that signal once main has returned.
  if received is some(signal) { Signals.exit_with_signal(signal) }
}

fn run(request: Request) {
  // No file is made or changed until the other count has been accepted.
  claim before count_file.open(opened_path) {
    if request.like is some(other) { read_setup(other, opened_path) returned _ }
  }

  // This comes first, so that a run that can't begin leaves no file behind.
  if not Terminal.is_terminal(:output) {
    fail Failure { message: "can't use the terminal: the output goes somewhere else" }
  }

  if not Terminal.is_terminal(:input) {
    fail Failure { message: "can't use the terminal: the input comes from somewhere else" }
  }

  path = request.path
  offered = if request.like is some(other) { read_setup(other, path) } else { none }
  opened = open(path)
  var app = App.new(opened.tally, title: path.display()), file = take opened.file
  if opened.had_unfinished_line { app.notices.push(:line_cut_short) }
  if request.precision is some(wanted) { app.set_precision(wanted) }
  match request.marker {
    :keep => {}
    :replace(given) => app.set_marker(given)
    :remove => app.set_marker(none)
  }

  // This comes last, so that it leaves --precision alone and compares the marker that was given.
  if offered is some(given) { adopt(edit app, given) }

  with Outbox = Backlog.new() { outbox.send_while(() => run_on_screen(edit app, edit file)) }
  saving.save_or_print(edit app, edit file) catch e {
    fail Failure { message: "can't save the count, so copy the lines above into a new file: {e}" }
  }

  if app.mode is :ended { Console.print(report(app.tally)) }
}

pub fn main() -> u8 {
  request = options.read() catch e { return cli.report(e) }
  run(request) catch e { return io.report(1, "pollen-tally: {e.message}") }
  0
}
