// Returns the text on the screen after these keys are typed.
fn screen_after(keys: Str) -> Text {
  var app = App.new(), session = ui.Session.new((80, 24))
  session.send_keys(keys)
  frame = session.render((edit provider) => with ui.View = edit provider { show(edit app) })
  frame.text()
}

test "each tap counts, and Backspace undoes one" {
  expect screen_after("").contains("0 grains")
  expect screen_after("ppq").contains("3 grains")
  expect screen_after("ppq\x7f").contains("2 grains")
}
