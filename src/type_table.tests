import ./breakdown { break_down }
import ./helpers { tally_of, trimmed_lines }

fn drawn(
  keys: Str,
  size: (Int, Int),
  selection: TypeKey? = none,
  moved_out: Str = "",
) -> List<Text> {
  var frame = Frame.new(size)
  tally = tally_of(keys, moved_out)
  draw(edit frame, break_down(tally), tally, selection)
  trimmed_lines(frame)
}

test "the commonest type comes first, and the method is named" {
  expect drawn("a" + "p".repeat(19), (40, 4)) == [
    "Type            Count      %    Interval",
    "p                  19   95.0   75.1–99.9",
    "a                   1    5.0    0.1–24.9",
    "95% Clopper–Pearson exact intervals",
  ]
}

test "a wide table draws the intervals" {
  expect drawn("a" + "p".repeat(19), (62, 4))[1].ends_with("99.9          ──●─")
}

test "the table says how many types don't fit" {
  expect drawn("abcde", (40, 5))[3] == "… and 3 more (↑↓)"
}

test "the table scrolls to the selection" {
  expect drawn("abcde", (40, 5), 'd')[1..3].map(line => copy line[..1]) == ["c", "d"]
}

test "the types outside the sum come last, under a heading" {
  expect drawn("ffffffppp", (40, 5), moved_out: "f") == [
    "Type            Count      %    Interval",
    "p                   3  100.0  29.2–100.0",
    "Outside the sum ────────────────────────",
    "f                   6   66.7   29.9–92.6",
    "95% Clopper–Pearson exact intervals",
  ]
}

test "the outside types' heading stays in sight when the table scrolls, and isn't counted as a type" {
  expect drawn("abcde", (46, 5), 'c', moved_out: "cde")[1].starts_with("Outside the sum")

  lines = drawn("abcde", (46, 5), 'e', moved_out: "cde")
  expect lines[0].starts_with("Outside the sum") and lines[3] == "… and 3 more (↑↓)"
  expect lines[1..3].map(line => copy line[..1]) == ["d", "e"]
}

test "an outside type is never yellow" {
  var frame = Frame.new((40, 5))
  tally = tally_of("pf", moved_out: "f")
  draw(edit frame, break_down(tally), tally, none)
  expect frame.runs().map(runs => runs.any(run => run.style.color == :yellow))
    == [false, true, false, false, false]
}
