import ./helpers { app_after, backspace, ctrl_n, ctrl_r, enter, left, trimmed_lines, up }

fn drawn(keys: Str, size: (Int, Int) = (80, 24)) -> Frame {
  var frame = Frame.new(size)
  draw(edit frame, app_after(keys))
  frame
}

fn border_color(keys: Str) -> tui.Color { drawn(keys).runs()[10][0].style.color }

test "twenty identical grains don't look finished" {
  lines = trimmed_lines(drawn("p".repeat(20)))
  expect lines[1].contains("20 grains, 1 type   KEEP COUNTING")
  expect lines[2].contains("✗ Precision: ±16.9 points at worst, need ±5.0")
  expect lines[3].contains("✗ New types: none for 19 grains, need 100")
  expect lines[6].contains("20  100.0  83.1–100.0")
}

test "the border turns green with the advice to stop, and back when that's withdrawn" {
  enough = "p".repeat(101)
  expect border_color(enough) == :green and drawn(enough).text().contains("YOU CAN STOP")
  expect border_color(enough + backspace) == :blue
  expect border_color(enough + "z") == :blue
    and drawn(enough + "z").text().contains("KEEP COUNTING")
  expect border_color(enough + "z" + backspace) == :green
}

test "a tighter precision withdraws the advice" {
  keys = "p".repeat(101) + left.repeat(4)
  expect border_color(keys) == :green and drawn(keys).text().contains("Aim for ±3.0 points?")
  expect border_color(keys + enter) == :blue
}

test "the last few entries are shown, the latest first" {
  expect drawn("pab{backspace}c").text().contains("Latest ‹ c ‹ undid b ‹ a ‹ p ")
  expect drawn("abcde", (20, 24)).text().contains("│ Latest ‹ e ‹ d   │")
}

test "it says which grains would be put back" {
  expect drawn("pab{backspace}{backspace}c{ctrl_r}").text().contains("Put back 2 grains (ab)?")
}

test "a name shows in the table and among the last entries" {
  expect drawn("ap{up}").text().contains("Name p? ^N confirms")

  typing = "ap{up}{ctrl_n}Pinus"
  expect drawn(typing).text().contains("NOT COUNTING")
    and drawn(typing).text().contains("Name for p: Pinus")

  lines = trimmed_lines(drawn(typing + enter))
  expect lines[7].starts_with("│ p Pinus  ") and lines[21].contains("Latest ‹ p Pinus ‹ a ")
}

fn title_of(app: App) -> Text {
  var frame = Frame.new((80, 24))
  draw(edit frame, app)
  copy trimmed_lines(frame)[0]
}

test "the title says saved only while nothing would be lost" {
  var app = app_after("ppp")
  expect title_of(app).ends_with("─ saving ─╮")

  app.note_save_failure("the disk is full")
  expect title_of(app).ends_with("─ NOT SAVED: the disk is full ─╮")

  app.note_saved()
  expect title_of(app).ends_with("─ saved ─╮")

  var naming = app_after("ppp{up}{ctrl_n}pbq")
  naming.note_saved()
  expect title_of(naming).ends_with("─ NAME NOT SAVED ─╮")
}

test "a narrow terminal has both the table and the curve" {
  text = drawn("ppa", (each(50, 80), 24)).text()
  expect text.contains("need ±5.0") and text.contains("need 100") and text.contains("^Q quit")
  expect text.contains("66.7") and text.contains("Clopper–Pearson") and text.contains("Types found")
}

test "it draws on a terminal of any size" {
  size = (each(0, 1, 4, 5, 12, 40, 70, 300), each(0, 1, 2, 3, 7, 9, 10, 11, 14, 60))
  frame = drawn(each("", "ppabcdefg", "ppabcdefg{up}{ctrl_n}Betula"), size)
  expect (frame.columns, frame.rows) == size
}
