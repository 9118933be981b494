// Runs a count on the terminal, as three tasks. One reads the keys, one sends the output, and the
// view between them counts, saves and draws. Each function here sets up one layer for the next.
import screen_io { ScreenIo }
import system { Stdout }
import tasks
import terminal
import extra/term_ui as ui
import ./app { App }
import ./count_file { CountFile }
import ./keyboard { Keyboard, Typed }
import ./outbox { Backlog, Buffered, Outbox }
import ./saving
import ./view

// How long the program has to finish after a signal such as SIGTERM.
const time_to_stop = 5s

// Without Alt, a tap that comes just after a stray Esc is still a tap.
const ui_options = ui.Options { uses_mouse: false, uses_alt: false }

// Returns once the session has ended and the terminal has taken all of its output. Fails if the
// terminal can't be used.
pub fn run(edit app: App, edit file: CountFile) {
  // The output has a task of its own, since a terminal may stop taking it.
  with Outbox = Backlog.new() { outbox.send_while(() => run_on_screen(edit app, edit file)) }
}

// Takes over the terminal, and puts it back afterward.
//
// Saving mustn't wait for the terminal, so this can't use the real Stdout, or Console.
fn run_on_screen(edit app: App, edit file: CountFile)
    uses files, settings, tasks, Clock, Log, Random, Timer, Stdin, Terminal,
      Terminal.set_input_mode, Signals.catch, Signals.received, Signals.release,
      Signals.exit_with_signal, ScreenIo.implement, Stdout.implement, Outbox {
  // All that's written from here on goes to the outbox, even the switch of screens.
  (_, received) = with Stdout = Buffered {} {
    terminal.full_screen(time_to_stop, screen => with ScreenIo = screen.io() {
      run_while_listening(edit app, edit file)
    })
  }

  // If a signal stopped the program, it exits by that signal once main has returned.
  if received is some(signal) { Signals.exit_with_signal(signal) }
}

// The keys have a task of their own, which queues them for the view. A quit ends both.
fn run_while_listening(edit app: App, edit file: CountFile) {
  with Typed = keyboard.new_queue() {
    tasks.cancel_when(
      // A signal only stops the listening, so the view still counts the taps that were waiting.
      () => tasks.uncanceled(forever, () => run_view(edit app, edit file)),
      keyboard.listen,
    )
  }
}

// Returns at a quit, or when there are no more keys.
fn run_view(edit app: App, edit file: CountFile) {
  ScreenIo.write(keyboard.plain_keypad)

  // The library takes its keys from the queue, and not from the terminal.
  with ScreenIo = Keyboard {} {
    _ = ui.run_without_undo(ui_options, (edit provider) => with ui.View = edit provider {
      saving.save_when_due(edit app, edit file)
      if Outbox.drop_stale_frames() { ui.repaint() }
      if view.show(edit app) is :bell { ScreenIo.write("\x07") }
    })
  }

  saving.try_to_save(edit app, edit file)
}
