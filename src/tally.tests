import ./helpers { spelled, tally_of }

test key_for {
  'p'  => 'p'
  'P'  => 'p'
  '7'  => '7'
  ';'  => ';'
  'ø'  => 'ø'
  'Ø'  => 'ø'
  'Σ'  => 'σ'
  'ς'  => 'ς'
  'ẞ'  => 'ß'
  'İ'  => 'i'
  'I'  => 'i'
  'ı'  => 'ı'
  ' '  => none
  '\n' => none
}

test "in all of Unicode, each visible character counts, and a type's own key counts as that type" {
  for code in 0..=0x10ffff {
    char = Char.of(u32(code)) else continue
    expect (key_for(char) is none) == (char.is_space() or char.is_unsafe_to_print())
    if key_for(char) is some(key) { expect key_for(key) == key }
  }
}

test "undo takes back the latest grain that still counts" {
  var tally = tally_of("pab")
  tally.undo()
  tally.add_grain('c')
  expect spelled(tally) == "pac"

  tally.undo()
  tally.undo()
  expect spelled(tally) == "p" and tally.taps.size == 4
}

test "undo does nothing to an empty count" {
  var tally = Tally.new()
  tally.undo()
  expect tally == Tally.new()
}

test "a move covers a type's earlier and later grains, and outlasts the last of them" {
  var tally = tally_of("pf")
  tally.apply(:move_out('f'))
  expect tally.grains_in(:sum) == ['p'] and tally.grains_in(:outside) == ['f']

  tally.undo()
  tally.add_grain('f')
  expect tally.grains_in(:sum) == ['p'] and tally.grains_in(:outside) == ['f']

  tally.apply(:move_in('f'))
  expect tally.grains_in(:sum) == ['p', 'f'] and tally.grains_in(:outside).is_empty()
}

test "the marker is outside the sum, and a former marker goes back to where it was" {
  var tally = tally_of("pfl", moved_out: "f")
  spike = Spike { added: 500, volume: 1 }
  tally.apply(:set_marker(Marker { key: 'l', spike }))
  expect tally.grains().map(key => tally.group_of(key)) == [:sum, :outside, :marker]

  tally.apply(:set_marker(Marker { key: 'f', spike }))
  expect tally.grains().map(key => tally.group_of(key)) == [:sum, :marker, :sum]

  tally.apply(:remove_marker)
  expect tally.grains().map(key => tally.group_of(key)) == [:sum, :outside, :sum]
}
