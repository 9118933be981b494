import ./advice { summarize }
import ./helpers {
  app_after, backspace, ctrl_n, ctrl_o, ctrl_p, ctrl_q, ctrl_r, enter, events, feed, left, right,
  tally_of, trimmed_lines, up, with_marker,
}
import ./precision { Precision }
import ./report { report }
import ./spike { Spike }
import ./tally { Change }

fn frame_of(app: App, size: (Int, Int) = (80, 24)) -> Frame {
  var frame = Frame.new(size)
  draw(edit frame, app)
  frame
}

fn drawn(keys: Str, size: (Int, Int) = (80, 24)) -> Frame { frame_of(app_after(keys), size) }

fn border_color(keys: Str) -> tui.Color { drawn(keys).runs()[10][0].style.color }

fn title_of(app: App) -> Text { copy trimmed_lines(frame_of(app))[0] }

fn lines_with_marker(spike: Spike, keys: Str) -> List<Text> {
  trimmed_lines(frame_of(app_after(keys, with_marker(Tally.new(), 'l', spike))))
}

// The curve, in a frame whose size leaves it 12 rows.
fn curve_of(keys: Str) -> List<Text> {
  rows = if app_after(keys).tally.leaves_types_out() { 21 } else { 20 }
  trimmed_lines(drawn(keys, (80, rows)))[rows - 15..rows - 3]
    .map(line => line.char_list()[51..78].map(char => "{char}").join(""))
}

test "twenty identical grains don't look finished" {
  lines = trimmed_lines(drawn("p".repeat(20)))
  expect lines[1].contains("20 grains, 1 type   KEEP COUNTING")
  expect lines[2].contains("✗ Precision: ±16.9 points at worst, need ±5.0")
  expect lines[3].contains("✗ New types: none for 19 grains, need 100")
  expect lines[6].contains("20  100.0  83.1–100.0")
}

test "the border turns green with the advice to stop, and back when that's withdrawn" {
  enough = "p".repeat(101)
  expect border_color(enough) == :green and drawn(enough).text().contains("YOU CAN STOP")
  expect border_color(enough + backspace) == :blue
  expect border_color(enough + "z") == :blue
    and drawn(enough + "z").text().contains("KEEP COUNTING")
  expect border_color(enough + "z" + backspace) == :green
}

type Stretch = common | second | rare | undone
type Stretches = List<(Stretch, u8)> where it.size <= 6

test "the border, the verdict and the report follow the advice, whatever is open" (
  stretches: Stretches,
  precision: Precision,
) {
  var keys = "p".repeat(100)
  for (stretch, length) in stretches {
    keys.add(match stretch {
      :common => "p".repeat(length)
      :second => "a".repeat(length)
      :rare => "z"
      :undone => backspace.repeat(length % 8)
    })
  }

  for opened in ["", left, up, up + ctrl_n + "Pinus"] {
    var app = app_after(keys)
    app.set_precision(precision)
    _ = feed(edit app, opened)

    frame = frame_of(app)
    can_stop = summarize(app.tally.grains(), precision).can_stop()
    expect frame.runs()[10][0].style.color == if can_stop { :green } else { :blue }
    expect frame.text().contains("YOU CAN STOP") == can_stop
    expect report(app.tally).contains("\nEnough for") == can_stop
  }
}

test "a tighter precision withdraws the advice" {
  keys = "p".repeat(101) + left.repeat(4)
  expect border_color(keys) == :green and drawn(keys).text().contains("Aim for ±3.0 points?")
  expect border_color(keys + ctrl_p) == :blue
}

test "a brushed Caps Lock doesn't withdraw the advice" {
  counted = "ä".repeat(300) + "p".repeat(120)
  expect border_color(counted) == :green and border_color(counted + "ÄÄÄPPP") == :green
}

test "leaning on an arrow and Enter doesn't bring the advice to stop" {
  counted = "pa".repeat(55)
  expect border_color(counted) == :blue
    and border_color(counted + right.repeat(12) + enter) == :blue
}

test "the last few entries are shown, the latest first" {
  expect drawn("pab{backspace}c").text().contains("Latest ‹ c ‹ undid b ‹ a ‹ p ")
  expect drawn("abcde", (20, 24)).text().contains("│ Latest ‹ e ‹ d   │")
}

test "the offer to put grains back says which they are" {
  expect drawn("pab{backspace}{backspace}c{ctrl_r}").text().contains("Put back 2 grains (ab)?")
}

test "a question shows the choice and the next key" {
  expect drawn(ctrl_q).text().contains("Quit? [No] Yes · → for Yes, or just keep counting")
  expect drawn(ctrl_q + right)
    .text()
    .contains("Quit? No [Yes] · Enter confirms, or just keep counting")

  offer = "p".repeat(100) + backspace.repeat(100) + ctrl_r
  expect drawn(offer).text().contains("p…)? [No] Yes · → for Yes, ^R older")
  expect drawn(offer + right).text().contains("p…)? No [Yes] · Enter confirms, ^R older")
}

test "a name shows in the table and among the last entries" {
  expect drawn("ap{up}").text().contains("Name p? ^N confirms")

  typing = "ap{up}{ctrl_n}Pinus"
  expect drawn(typing).text().contains("NOT COUNTING")
    and drawn(typing).text().contains("Name for p: Pinus")

  lines = trimmed_lines(drawn(typing + enter))
  expect lines[7].starts_with("│ p Pinus  ") and lines[21].contains("Latest ‹ p Pinus ‹ a ")
}

test "the question about a type offers to move it" {
  named = "p{up}{ctrl_n}Pinus sylvestris{enter}{up}"
  expect drawn(named).text().contains("^N confirms, ^O moves out of the sum, ↑↓ choose another")
  expect drawn(named + ctrl_o + up).text().contains("^O moves into the sum")
}

test "moving a type out withdraws the advice that its grains brought" {
  counted = "p".repeat(20) + "l".repeat(300)
  expect border_color(counted) == :green

  moved = counted + up + ctrl_o
  expect border_color(moved) == :blue and curve_of(moved) == curve_of("p".repeat(20))
  expect report(app_after(moved).tally).lines()[1..5]
    == ["p\t20\t100.0\t83.1\t100.0", "Total\t20", "Outside the sum", "l\t300\t93.8\t90.5\t96.2"]
}

test "a new type stops holding back the advice once it's outside the sum" {
  moved = "p".repeat(101) + "f" + up + ctrl_o
  expect border_color("p".repeat(101) + "f") == :blue and border_color(moved) == :green
  expect report(app_after(moved).tally)
    .contains("Total\t101\nOutside the sum\nf\t1\t1.0\t0.0\t5.4\n")

  undone = moved + backspace + backspace
  expect border_color(undone) == :blue and app_after(undone).tally.grains() == List.filled(100, 'p')

  later = undone + "f".repeat(50)
  expect border_color(later) == :blue
  expect report(app_after(later).tally)
    .contains("Total\t100\nOutside the sum\nf\t50\t33.3\t25.8\t41.5\n")
}

test "the title says saved only while nothing would be lost" {
  var app = app_after("ppp")
  expect title_of(app).ends_with("─ saving ─╮")

  app.note_save_failure("the disk is full")
  expect title_of(app).ends_with("─ NOT SAVED: the disk is full ─╮")

  app.note_saved()
  expect title_of(app).ends_with("─ saved ─╮")

  var naming = app_after("ppp{up}{ctrl_n}pbq")
  naming.note_saved()
  expect title_of(naming).ends_with("─ NAME NOT SAVED ─╮")
}

test "the sum and the grains outside it are shown, however many types there are" {
  lines = trimmed_lines(frame_of(App.new(tally_of("abcdefghijklmnopqrstuvwxyzzz", "yz"))))
  expect lines[1].contains("Sum: 24 grains, 24 types   KEEP COUNTING")
  expect lines[4].contains("Outside the sum: 4 grains ")
}

test "the marker is listed last, under what was added" {
  keys = "l".repeat(40) + "p".repeat(90) + "f".repeat(10) + up + ctrl_o
  lines = lines_with_marker(Spike { added: 20848, volume: 1.5 }, keys)
  for at, start in ["p ", "Outside the sum ─", "f ", "Marker: 20848 added to 1.5 cm³ ─", "l "] {
    expect lines[8 + at].starts_with("│ {start}")
  }

  expect lines[12].starts_with("│ l                        40                    ")
}

test "the marker's count and the concentration are shown, whatever is open or has scrolled" {
  keys = "l".repeat(40) + "abcdefghijkmnopqrstuvwxyz01234".repeat(3) + "5".repeat(10) + up + ctrl_o
  lines =
    lines_with_marker(Spike { added: 20848, volume: 1.5 }, keys + each("", up, up + ctrl_n, ctrl_q))
  expect lines[1].contains("Sum: 90 grains, 30 types")
  expect lines[4].contains("Outside the sum: 50 grains (40 markers, 10 others)")
  expect lines[5].contains("Sum per cm³: 31,272 (21,287–46,795)")
}

test "a concentration is shown even if it's unknown, has no upper end or is very large" {
  spike = Spike { added: 1001, volume: 2 }
  expect lines_with_marker(spike, "ppp")[5].contains("unknown until a marker is counted")
  expect lines_with_marker(spike, "p".repeat(300) + "l")[5].contains("150,150 (25,841 or more)")

  largest =
    lines_with_marker(Spike { added: 100_000_000, volume: 0.001 }, "p".repeat(1500) + "l".repeat(5))
  expect largest[5].contains("30,000,000,000,000 (12,400,000,000,000–99,900,000,000,000)")
}

test "a count with nothing outside the sum doesn't mention it" {
  expect not drawn("ppa").text().lower_ascii().contains("sum")
}

test "a narrow terminal has both the table and the curve" {
  text = drawn("ppa", (each(50, 80), 24)).text()
  expect text.contains("need ±5.0") and text.contains("need 100") and text.contains("^Q quit")
  expect text.contains("66.7") and text.contains("Clopper–Pearson") and text.contains("Types found")
}

test "the screen is drawn on a terminal of any size" {
  size = (each(0, 1, 4, 5, 12, 40, 70, 300), each(0, 1, 2, 3, 7, 9, 10, 11, 14, 60))
  frame = drawn(each("", "ppabcdefg", "ppabcdefg{up}{ctrl_n}Betula"), size)
  expect (frame.columns, frame.rows) == size
}

// A panic while drawing would end the session, and again each time that the count was resumed.
test "the screen is drawn for any count, with any keys and names" (
  changes: List<Change>,
  columns: u8,
  rows: u8,
) {
  var tally = Tally.new()
  for change in changes { tally.apply(change) }

  var app = App.new(tally)
  for event in events("{ctrl_r}{up}{up}{ctrl_n}界\u{301}\x1b") {
    _ = app.handle(event)
    expect frame_of(app, (columns, rows % 64)).columns == columns
  }
}
