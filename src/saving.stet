// When the count is saved:
//
// - By `save_when_due`, all through the session.
// - By `try_to_save`, as soon as the last key has been handled. This can't be left until the end,
//   since a stalled terminal can put that off until the program is killed.
// - By `save_or_print`, at the end. The save before may have failed, or the file may have gone
//   since, and only now is the terminal free to show a count that can't be saved.
import extra/term_ui as ui
import ./app { App }
import ./count_file { CountFile }

// Keys that arrive together are saved together, so a slow disk doesn't make them queue up.
const save_delay = 5ms

// How often a failed save is tried again, and a saved file is looked at.
const check_delay = 1s

// Call this each time that the view runs, since it keeps the view's timers going.
pub fn save_when_due(edit app: App, edit file: CountFile) {
  is_due = if app.unsaved.is_empty() or app.save_failure is not none {
    ui.every("check", check_delay)
  } else {
    ui.every("save", save_delay)
  }

  if is_due { try_to_save(edit app, edit file) }
}

// The app shows a failure, and counting goes on until the next try.
pub fn try_to_save(edit app: App, edit file: CountFile) {
  if needs_saving(app, file) {
    save(edit app, edit file) catch _ {}
  }
}

// If the save fails, this prints all that the file should hold, and then fails too.
pub fn save_or_print(edit app: App, edit file: CountFile) {
  claim if succeeds and not (old app).unsaved.is_empty() {
    file.saved == (old file).text_with((old app).unsaved)
  }

  if not needs_saving(app, file) { return }
  save(edit app, edit file) catch e {
    Console.print(file.text_with(app.unsaved).trim_end())
    fail e
  }
}

// Another program may have removed or changed the file since the last tap.
fn needs_saving(app: App, file: CountFile) -> Bool {
  not app.unsaved.is_empty() or app.save_failure is not none or not file.is_intact()
}

fn save(edit app: App, edit file: CountFile) {
  // Each change is either saved or still waiting, and never both.
  claim file.text_with(app.unsaved) == (old file).text_with((old app).unsaved)
  claim succeeds == (CountFile.save returned _)
  claim if succeeds {
    app.unsaved.is_empty() and file.saved == (old file).text_with((old app).unsaved)
  } else {
    app.unsaved == (old app).unsaved
      and file.saved == (old file).saved
      and app.save_failure is not none
  }

  file.save(app.unsaved) catch e {
    app.note_save_failure("{e.reason}")
    fail e
  }

  app.note_saved()
}
