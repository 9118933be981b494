// pollen-tally FILE
//
// Counts pollen grains, one key for each, and says when the sample has been counted far enough.
import cli
import io
import ./app { App }
import ./count_file { CountFile, Opened }
import ./journal
import ./options { Request }
import ./report { report }
import ./saving
import ./session
import ./setup { Setup, adopt, setup_of }

// A count is only called saved once the very changes that were waiting have reached the disk.
claim before App.note_saved(app) {
  last CountFile.save(_, changes) returned _ and changes == app.unsaved
}

// Nothing else writes to the file.
claim never uses files except [count_file.open, CountFile.save, files.read]

type Failure { message: LogLine }

fn open(path: Path) -> Opened {
  count_file.open(path) catch e {
    fail Failure {
      message: match e {
        io.Error { reason: :busy, .. } => "{path.display()} is open in another session"
        io.Error(problem) => "can't open the count: {problem}"
        journal.Unreadable(problem) => "can't resume {path.display()}: {problem}"
      },
    }
  }
}

// Reads the setup that `other` passes on to the count at `path`.
fn read_setup(other: Path, path: Path) -> Setup {
  // Counting into the other file would change it, and would count its grains.
  claim if succeeds { io.is_same_file(other, path) returned false }

  found = count_file.peek(other) catch e {
    problem: LogLine = match e {
      io.Error { reason, .. } => "{reason}"
      journal.Unreadable(damage) => "{damage}"
    }

    fail Failure { message: "can't take the keys of {other.display()}: {problem}" }
  }

  is_own_file = io.is_same_file(other, path) catch e {
    fail Failure { message: "can't open the count: {e}" }
  }

  if is_own_file {
    fail Failure { message: "{other.display()} is this count's own file, so leave out --like" }
  }

  setup_of(found)
}

fn run(request: Request) {
  // No file is made or changed until the other count has been accepted.
  claim before count_file.open(opened_path) {
    if request.like is some(other) { read_setup(other, opened_path) returned _ }
  }

  // This comes first, so that a run that can't begin leaves no file behind.
  if not Terminal.is_terminal(:output) {
    fail Failure { message: "can't use the terminal: the output goes somewhere else" }
  }

  if not Terminal.is_terminal(:input) {
    fail Failure { message: "can't use the terminal: the input comes from somewhere else" }
  }

  path = request.path
  offered = if request.like is some(other) { read_setup(other, path) } else { none }
  opened = open(path)
  var app = App.new(opened.tally, title: path.display()), file = take opened.file
  if opened.had_unfinished_line { app.notices.push(:line_cut_short) }
  if request.precision is some(wanted) { app.set_precision(wanted) }
  match request.marker {
    :keep => {}
    :replace(given) => app.set_marker(given)
    :remove => app.set_marker(none)
  }

  // This comes last, so that it leaves --precision alone and compares the marker that was given.
  if offered is some(given) { adopt(edit app, given) }

  session.run(edit app, edit file) catch e {
    fail Failure { message: "can't use the terminal: {e}" }
  }

  saving.save_or_print(edit app, edit file) catch e {
    fail Failure { message: "can't save the count, so copy the lines above into a new file: {e}" }
  }

  if app.mode is :ended { Console.print(report(app.tally)) }
}

pub fn main() -> u8 {
  request = options.read() catch e { return cli.report(e) }
  run(request) catch e { return io.report(1, "pollen-tally: {e.message}") }
  0
}
