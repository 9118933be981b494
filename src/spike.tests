test parse_added {
  "1"         => 1
  "100000000" => 100_000_000
  "0"         => none
  "100000001" => none
  "-5"        => none
  "1.5"       => none
  "20,848"    => none
  ""          => none
}

test parse_volume {
  "1.50"     => 1.5
  "0.001"    => 0.001
  "1000"     => 1000
  "0"        => none
  "0.0005"   => none
  "1.0005"   => none
  "1000.001" => none
  "-1"       => none
  "1,5"      => none
  ""         => none
}

fn worked_out(count: Size, marker_count: Size, added: Added, volume: Volume) -> Text? {
  found = try Spike { added, volume }.concentration(count, marker_count)
  "{found.estimate} in {found.low}..{found.high.map(high => "{high}") else ""}"
}

test worked_out {
  60, 40, 20848, 1.5 => "20848 in 13732..31972"
  10, 40, 20848, 1.5 => "3475 in 1544..7097"
  130, 10, 500, 1    => "6500 in 3406..14206"
  3, 1, 1001, 2      => "1502 in 120..82917"
  300, 1, 1001, 2    => "150150 in 25841.."
  3, 0, 1001, 2      => none
  0, 0, 1001, 2      => none
  0, 10, 1000, 1     => "0 in 0..448"
  1, 1, 1, 2         => "1 in 0..42"
  1, 1, 1, 1000      => "0 in 0..1"
}

test "the largest spike doesn't overflow, even with a billion grains" {
  expect worked_out(1_000_000_000, 1, 100_000_000, 0.001)
    == "100000000000000000000 in 99900000000000.."
}

test "the heading has no trailing zeros in the volume's decimals" {
  volume = each("1.5", "1", "10", "1000", "0.001", "0.05")
  spike = Spike { added: 1000, volume: parse_volume(volume) else panic("that's a volume") }
  expect spike.heading() == "Marker: 1000 added to {volume} cm³"
}
