import ./helpers { backspace, ctrl_q, ctrl_r, enter, right, with_ctrl }
import ./tally { Tally }

// The app on a terminal of 80 columns and 24 rows.
type Bench { app: App = App.new(Tally.new()), session: ui.Session = ui.Session.new((80, 24)) }

// Returns the text on the screen after these keys are typed.
fn Bench.press(edit self, keys: Str) -> Text {
  @session.send_keys(keys, uses_alt: false)
  @session.render((edit provider) => with ui.View = edit provider { _ = show(edit @app) }).text()
}

test "each tap counts, and Backspace undoes one" {
  var bench = Bench {}
  expect bench.press("ppq").contains("3 grains")
  expect bench.press(backspace).contains("2 grains")
}

test "a question that goes unanswered closes by itself" {
  var bench = Bench {}
  expect bench.press(ctrl_q).contains("Quit?")
  bench.session.advance(11s)
  expect not bench.press("").contains("Quit?")

  _ = bench.press(enter)
  expect not bench.session.has_quit()
}

test "a question closes 10 seconds after it opened, even on Yes" {
  var bench = Bench {}
  _ = bench.press("px{backspace}{each(ctrl_q, ctrl_r)}")
  bench.session.advance(9s)
  expect bench.press(right).contains("[Yes]")
  bench.session.advance(2s)
  expect not bench.press("").contains("[Yes]")
  expect bench.press(enter).contains("1 grain, 1 type") and not bench.session.has_quit()
}

test "Ctrl-L dismisses the questions to quit and to put back, and no other" {
  var bench = Bench {}
  _ = bench.press("px{backspace}{each(ctrl_q, ctrl_r)}{each("", right)}{with_ctrl("l")}")
  expect bench.app.mode == :counting
  expect bench.press(right + with_ctrl("l")).contains("Aim for ±5.5 points?")
}
