// Connects the keyboard to the app, and the app to the screen.
import extra/term_ui as ui
import ./app { App }

pub fn show(edit app: App) {
  ui.panel("Pollen tally", height: :fill, () => {
    ui.label(app.tally.grains().size.with_noun("grain", "grains"))
  })

  ui.on_event(event => {
    app.handle(event)
    event is :key(_, :plain)
  })
}
