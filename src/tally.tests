fn tally_of(keys: Str) -> Tally {
  var tally = Tally.new()
  for char in keys.chars {
    tally.add_grain(key_for(char) else panic("{char} isn't a type's key"))
  }

  tally
}

fn Tally.spelled(self) -> Text { @grains().map(key => "{key}").join("") }

test key_for {
  'p'  => 'p'
  'P'  => 'p'
  '7'  => '7'
  ';'  => ';'
  'ø'  => 'ø'
  ' '  => none
  '\n' => none
}

test "undo takes back the latest grain that still counts" {
  var tally = tally_of("pab")
  tally.undo()
  tally.add_grain('c')
  expect tally.spelled() == "pac"

  tally.undo()
  tally.undo()
  expect tally.spelled() == "p" and tally.taps.size == 4
}

test "undo does nothing to an empty count" {
  var tally = Tally.new()
  tally.undo()
  expect tally == Tally.new()
}
