import ./advice { summarize }
import ./helpers { tally_of, trimmed_lines }

fn drawn(keys: Str, size: (Int, Int), selection: TypeKey? = none) -> List<Text> {
  var frame = Frame.new(size)
  tally = tally_of(keys)
  draw(edit frame, summarize(tally.grains(), 50), tally, selection)
  trimmed_lines(frame)
}

test "the commonest type comes first, and the method is named" {
  expect drawn("a" + "p".repeat(19), (40, 4)) == [
    "Type            Count      %    Interval",
    "p                  19   95.0   75.1–99.9",
    "a                   1    5.0    0.1–24.9",
    "95% Clopper–Pearson exact intervals",
  ]
}

test "a wide table draws the intervals" {
  expect drawn("a" + "p".repeat(19), (62, 4))[1].ends_with("99.9          ──●─")
}

test "it says how many types don't fit" { expect drawn("abcde", (40, 5))[3] == "… and 3 more (↑↓)" }

test "it scrolls to the selection" {
  expect drawn("abcde", (40, 5), 'd')[1..3].map(line => copy line[..1]) == ["c", "d"]
}
