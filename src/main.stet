// pollen-tally FILE
//
// Counts pollen grains, one key for each, and says when the sample has been counted far enough.
import cli
import io
import screen_io { ScreenIo }
import system { Stdout }
import tasks
import terminal
import extra/term_ui as ui
import ./app { App }
import ./count_file { CountFile, Opened }
import ./journal
import ./keyboard { Keyboard, Typed }
import ./outbox { Backlog, Buffered, Outbox }
import ./precision { Precision, parse_precision }
import ./report { report }
import ./setup { Setup, adopt, setup_of }
import ./spike { Spike, parse_added, parse_volume }
import ./tally { Marker, TypeKey, key_for }
import ./view

// Counts pollen grains by touch. Each tap is saved in FILE, and a FILE that exists is resumed.
data Options {
  file: cli.File,
  like: cli.File?,   // take OTHER's names, outside types and precision, where FILE lacks its own
  precision: Text?,  // how far an interval may reach each way, from 0.5 to 50 points (5 at first)
  marker: Text?,     // the key that counts marker spores, given with --added and --volume
  added: Text?,      // how many marker spores were added, from 1 to 100000000
  volume: Text?,     // the volume of sample that they were added to, from 0.001 to 1000 cm³
  no_marker: Bool,   // remove the marker that was saved
}

Options is cli.Cli {
  file as "FILE",
  like as "--like OTHER",
  precision as "-p --precision POINTS",
  marker as "--marker KEY",
  added as "--added N",
  volume as "--volume V"
}

const program = "pollen-tally"
const bad_precision = "--precision takes 0.5 to 50 points, with at most one decimal"

table BadMarker | message: LogLine {
  key           | "--marker takes one key that counts, such as a letter"
  added         | "--added takes a whole number from 1 to 100000000"
  volume        | "--volume takes 0.001 to 1000 cm³, with at most three decimals"
  incomplete    | "--marker, --added and --volume have to be given together"
  also_removed  | "--no-marker can't be given with --marker, --added or --volume"
}

type MarkerChoice = keep | replace(Marker) | remove

// How long the program has to finish after a signal such as SIGTERM.
const time_to_stop = 5s

// Without Alt, a tap that comes just after a stray Esc is still a tap.
const ui_options = ui.Options { uses_mouse: false, uses_alt: false }

// A count is only called saved once the very changes that were waiting have reached the disk.
claim before App.note_saved(app) {
  last CountFile.save(_, changes) returned _ and changes == app.unsaved
}

// Nothing else writes to the file.
claim never uses files except [count_file.open, CountFile.save, files.read]

type Failure { message: LogLine }

fn open(path: Path) -> Opened {
  count_file.open(path) catch e {
    fail Failure {
      message: match e {
        io.Error { reason: :busy, .. } => "{path.display()} is open in another session"
        io.Error(problem) => "can't open the count: {problem}"
        journal.Unreadable(problem) => "can't resume {path.display()}: {problem}"
      },
    }
  }
}

// Reads the setup that `other` passes on to the count at `path`.
fn read_setup(other: Path, path: Path) -> Setup {
  // Counting into the other file would change it, and would count its grains.
  claim if succeeds { io.is_same_file(other, path) returned false }

  found = count_file.peek(other) catch e {
    problem: LogLine = match e {
      io.Error { reason, .. } => "{reason}"
      journal.Unreadable(damage) => "{damage}"
    }

    fail Failure { message: "can't take the keys of {other.display()}: {problem}" }
  }

  is_own_file = io.is_same_file(other, path) catch e {
    fail Failure { message: "can't open the count: {e}" }
  }

  if is_own_file {
    fail Failure { message: "{other.display()} is this count's own file, so leave out --like" }
  }

  setup_of(found)
}

// Another program may have removed or changed the file since the last tap.
fn needs_saving(app: App, file: CountFile) -> Bool {
  not app.unsaved.is_empty() or app.save_failure is not none or not file.is_intact()
}

// Counting goes on after a failure, and the view tries the save again.
fn save(edit app: App, edit file: CountFile) {
  // Each change is either saved or still waiting, and never both.
  claim file.text_with(app.unsaved) == (old file).text_with((old app).unsaved)
  claim if CountFile.save returned _ {
    app.unsaved.is_empty() and file.saved == (old file).text_with((old app).unsaved)
  } else {
    app.unsaved == (old app).unsaved
      and file.saved == (old file).saved
      and app.save_failure is not none
  }

  file.save(app.unsaved) catch e { return app.note_save_failure("{e.reason}") }
  app.note_saved()
}

// Returns at a quit, or when there are no more keys.
fn run_view(edit app: App, edit file: CountFile) {
  ScreenIo.write(keyboard.plain_keypad)
  with ScreenIo = Keyboard {} {
    _ = ui.run_without_undo(ui_options, (edit provider) => with ui.View = edit provider {
      if view.is_save_due(app) and needs_saving(app, file) { save(edit app, edit file) }
      if Outbox.drop_stale_frames() { ui.repaint() }
      if view.show(edit app) is :bell { ScreenIo.write("\x07") }
    })
  }

  // The last taps mustn't wait for the outbox to empty.
  if needs_saving(app, file) { save(edit app, edit file) }
}

// Takes over the terminal, runs the view until it ends, and then puts the terminal back.
//
// A terminal may stop taking output, and saving mustn't wait for it. So this can't use the real
// Stdout, or Console.
fn run_on_screen(edit app: App, edit file: CountFile)
    uses files, settings, tasks, Clock, Log, Random, Timer, Stdin, Terminal,
      Terminal.set_input_mode, Signals.catch, Signals.received, Signals.release,
      Signals.exit_with_signal, ScreenIo.implement, Stdout.implement, Outbox {
  (_, received) = with Stdout = Buffered {} {
    terminal.full_screen(time_to_stop, screen => with ScreenIo = screen.io() {
      with Typed = keyboard.new_queue() {
        // A signal only stops the listening, so the view still counts the taps that were waiting.
        tasks.cancel_when(
          () => tasks.uncanceled(forever, () => run_view(edit app, edit file)),
          keyboard.listen,
        )
      }
    }) catch e {
      fail Failure { message: "can't use the terminal: {e}" }
    }
  }

  // If a signal stopped the program, it exits by that signal once main has returned.
  if received is some(signal) { Signals.exit_with_signal(signal) }
}

fn run(path: Path, like: Path?, precision: Precision?, marker: MarkerChoice) {
  // No file is made or changed until the other count has been accepted.
  claim before count_file.open(opened_path) {
    if like is some(other) { read_setup(other, opened_path) returned _ }
  }

  // This comes first, so that a run that can't begin leaves no file behind.
  if not Terminal.is_terminal(:output) {
    fail Failure { message: "can't use the terminal: the output goes somewhere else" }
  }

  if not Terminal.is_terminal(:input) {
    fail Failure { message: "can't use the terminal: the input comes from somewhere else" }
  }

  offered = if like is some(other) { read_setup(other, path) } else { none }
  opened = open(path)
  var app = App.new(opened.tally, title: path.display()), file = take opened.file
  if opened.had_unfinished_line { app.notices.push(:line_cut_short) }
  if precision is some(wanted) { app.set_precision(wanted) }
  match marker {
    :keep => {}
    :replace(given) => app.set_marker(given)
    :remove => app.set_marker(none)
  }

  // This comes last, so that it leaves --precision alone and compares the marker that was given.
  if offered is some(given) { adopt(edit app, given) }

  with Outbox = Backlog.new() { outbox.send_while(() => run_on_screen(edit app, edit file)) }
  save_at_end(app, edit file)
  if app.mode is :ended { Console.print(report(app.tally)) }
}

fn save_at_end(app: App, edit file: CountFile) {
  claim if succeeds and not app.unsaved.is_empty() {
    file.saved == (old file).text_with(app.unsaved)
  }

  if not needs_saving(app, file) { return }
  file.save(app.unsaved) catch e {
    Console.print(file.text_with(app.unsaved).trim_end())
    fail Failure { message: "can't save the count, so copy the lines above into a new file: {e}" }
  }
}

fn Options.marker_choice(self) -> MarkerChoice {
  if @marker is none and @added is none and @volume is none {
    return if @no_marker { :remove } else { :keep }
  }

  if @no_marker { fail BadMarker.also_removed }
  (some(key), some(added), some(volume)) = (@marker, @added, @volume) else fail BadMarker.incomplete
  :replace(Marker {
    key: key_named(key) else fail BadMarker.key,
    spike: Spike {
      added: parse_added(added) else fail BadMarker.added,
      volume: parse_volume(volume) else fail BadMarker.volume,
    },
  })
}

fn key_named(argument: Str) -> TypeKey? {
  [char] = argument.char_list() else return none
  key_for(char)
}

pub fn main() -> u8 {
  options = cli.read<Options>(program) catch e { return cli.report(e) }
  precision = if options.precision is some(text) { parse_precision(text) } else { none }
  if options.precision is not none and precision is none {
    return cli.report(cli.invalid(program, bad_precision))
  }

  marker = options.marker_choice() catch e { return cli.report(cli.invalid(program, e.message)) }
  run(options.file.path(), options.like?.path(), precision, marker) catch e {
    return io.report(1, "pollen-tally: {e.message}")
  }

  0
}
