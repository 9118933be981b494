import ./helpers { spelled, tally_of }

test key_for {
  'p'  => 'p'
  'P'  => 'p'
  '7'  => '7'
  ';'  => ';'
  'ø'  => 'ø'
  ' '  => none
  '\n' => none
}

test "undo takes back the latest grain that still counts" {
  var tally = tally_of("pab")
  tally.undo()
  tally.add_grain('c')
  expect spelled(tally) == "pac"

  tally.undo()
  tally.undo()
  expect spelled(tally) == "p" and tally.taps.size == 4
}

test "undo does nothing to an empty count" {
  var tally = Tally.new()
  tally.undo()
  expect tally == Tally.new()
}
