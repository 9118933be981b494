import ./helpers { tally_of }

fn shares(rows: [Row]) -> List<(TypeKey, Int, Int)> {
  rows.map(row => (row.key, row.count, row.total))
}

test "each outside type is a share of the sum and its own grains, the commonest first" {
  breakdown = break_down(tally_of("bfwwwgppp", moved_out: "fgwz"))
  expect shares(breakdown.sum) == [('p', 3, 4), ('b', 1, 4)]
  expect shares(breakdown.outside) == [('w', 3, 7), ('f', 1, 5), ('g', 1, 5)]
  expect breakdown.keys() == ['p', 'b', 'w', 'f', 'g']
}

test "grains outside the sum neither bring the advice to stop nor withdraw it" {
  expect not break_down(tally_of("p".repeat(20) + "l".repeat(300), "l")).summary.can_stop()
  expect break_down(tally_of("p".repeat(101) + "f", "f")).summary.can_stop()
}

test "the sum can be empty" {
  breakdown = break_down(tally_of("f".repeat(200), moved_out: "f"))
  expect breakdown.summary.total == 0 and not breakdown.summary.can_stop()
  expect breakdown.sum.is_empty() and shares(breakdown.outside) == [('f', 200, 200)]
}
