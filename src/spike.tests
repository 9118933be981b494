test parse_added {
  "1"         => 1
  "100000000" => 100_000_000
  "0"         => none
  "100000001" => none
  "-5"        => none
  "1.5"       => none
  "20,848"    => none
  ""          => none
}

test parse_volume {
  "1.50"     => 1.5
  "0.001"    => 0.001
  "1000"     => 1000
  "0"        => none
  "0.0005"   => none
  "1.0005"   => none
  "1000.001" => none
  "-1"       => none
  "1,5"      => none
  ""         => none
}
