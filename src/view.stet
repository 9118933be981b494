// Connects the keyboard to the app, and the app to the screen.
import extra/term_ui as ui
import ./app { App, Feedback }
import ./screen

const question_time = 10s

pub fn show(edit app: App) -> Feedback {
  var feedback = Feedback.silent
  ui.intercept_keys(event => {
    // The library redraws the screen at Ctrl-L. It mustn't see Ctrl-C or Ctrl-Z.
    if event is :key(:char('l'), :ctrl) {
      if app.mode is :asking(question) and question.has_choice() { app.close_question() }
      return false
    }

    feedback = app.handle(event)
    if app.mode is :ended { ui.quit() }
    true
  })

  // Moving to Yes doesn't start the time again.
  if app.mode is :asking(question) and ui.after("{question.with_choice(:no)}", question_time) {
    app.close_question()
  }

  ui.canvas((edit frame) => screen.draw(edit frame, app))
  feedback
}
