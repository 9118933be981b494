import ./advice { summarize }
import ./helpers { tally_of, trimmed_lines }
import ./tally

fn drawn(keys: Str, size: (Int, Int)) -> List<Text> {
  var frame = Frame.new(size)
  draw(edit frame, summarize(tally_of(keys).grains(), 50))
  trimmed_lines(frame)
}

test "the curve steps up at each new type, and ends at the latest grain" {
  // Each column of dots is one grain.
  expect drawn("aaaabbbbbbccccddddeeeeee", (27, 5)) == [
    "Types found",
    "5┤     ⣀⣀⡤⠤⠏⠉⠉",
    " │⡤⠤⠖⠒⠒⠃",
    "0└─────────────────────────",
    "       grains counted    50",
  ]
}

test "the curve never falls, and ends at the number of types found" (
  keys: List<tally.TypeKey>,
  width: u8,
) {
  summary = summarize(keys, 50)
  max_types = axis_end(summary.types.size, 5)
  heights =
    dot_heights(summary, axis_end(summary.total, 50), max_types, Int(width) + 1, max_types + 1)
  expect heights.is_sorted() and (heights.last() else 0) == Set.of(keys).size
}

test axis_end {
  0, 50         => 50
  50, 50        => 50
  51, 50        => 100
  401, 50       => 500
  6, 5          => 10
  1_000_001, 50 => 1_500_000
}
