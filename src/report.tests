import csv
import ./helpers { tally_of, with_marker }
import ./spike { Spike }

test "the report has every type, and the advice" {
  var tally = tally_of("a" + "p".repeat(19))
  tally.apply(:name('p', "Pinus"))
  expect report(tally).lines() == [
    "Type\tCount\t%\tLow\tHigh",
    "p Pinus\t19\t95.0\t75.1\t99.9",
    "a\t1\t5.0\t0.1\t24.9",
    "Total\t20",
    "Not yet enough for ±5.0 points, by 95% Clopper–Pearson exact intervals.",
  ]
  expect report(tally_of("p".repeat(101))).contains("\nEnough for")
}

test "the types outside the sum follow the total" {
  expect report(tally_of("ppppppbbffff", moved_out: "f")).lines() == [
    "Type\tCount\t%\tLow\tHigh",
    "p\t6\t75.0\t34.9\t96.9",
    "b\t2\t25.0\t3.1\t65.1",
    "Total\t8",
    "Outside the sum",
    "f\t4\t33.3\t9.9\t65.2",
    "Not yet enough for ±5.0 points, by 95% Clopper–Pearson exact intervals.",
  ]
}

test "an outside type with no grains leaves no trace" {
  expect report(tally_of("ppb", moved_out: "f")) == report(tally_of("ppb"))
}

fn lines_with_marker(keys: Str) -> List<Text> {
  tally = with_marker(tally_of(keys), 'l', Spike { added: 1001, volume: 2 })
  report(tally).lines().map(line => line.replace("\t", "|"))
}

test "with a marker, a cell that has no value is empty" {
  expect lines_with_marker("ppp")[..5] == [
    "Type|Count|%|Low|High|Per cm³|Low|High",
    "p|3|100.0|29.2|100.0|||",
    "Total|3||||||",
    "Marker: 1001 added to 2 cm³",
    "l|0",
  ]
  expect lines_with_marker("pppl")[2] == "Total|3||||1502|120|82917"
  expect lines_with_marker("p".repeat(300) + "l")[2] == "Total|300||||150150|25841|"
  expect lines_with_marker("l")[1] == "Total|0||||0|0|19520"  // 0 of 1 is 0 to 97.5%.
}

test "a spreadsheet doesn't run the marker's label as a formula" {
  tally = with_marker(tally_of("=p"), '=', Spike { added: 1, volume: 1 })
  expect csv.rows(report(tally), '\t')[4] == ["'=", "1"]
}

test "a spreadsheet reads each type as one row, and runs none as a formula" {
  key = each('"', '=', '+', '@')
  var tally = tally_of("{key}{key}p")
  tally.apply(:name(key, each("Pinus", "\"Pinus\" type")))
  rows = csv.rows(report(tally), '\t')
  expect rows.size == 5 and rows[2] == ["p", "1", "33.3", "0.8", "90.6"]
  expect rows[1][1..] == ["2", "66.7", "9.4", "99.2"]
    and rows[1][0].trim_prefix("'") == tally.label(key)
  expect rows[1][0][0] is not '=' | '+' | '@'
}
