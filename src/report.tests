import csv
import ./helpers { tally_of }

test "the report has every type, and the advice" {
  var tally = tally_of("a" + "p".repeat(19))
  tally.apply(:name('p', "Pinus"))
  expect report(tally).lines() == [
    "Type\tCount\t%\tLow\tHigh",
    "p Pinus\t19\t95.0\t75.1\t99.9",
    "a\t1\t5.0\t0.1\t24.9",
    "Total\t20",
    "Not yet enough for ±5.0 points, by 95% Clopper–Pearson exact intervals.",
  ]
  expect report(tally_of("p".repeat(101))).contains("\nEnough for")
}

test "the types outside the sum follow the total" {
  expect report(tally_of("ppppppbbffff", moved_out: "f")).lines() == [
    "Type\tCount\t%\tLow\tHigh",
    "p\t6\t75.0\t34.9\t96.9",
    "b\t2\t25.0\t3.1\t65.1",
    "Total\t8",
    "Outside the sum",
    "f\t4\t33.3\t9.9\t65.2",
    "Not yet enough for ±5.0 points, by 95% Clopper–Pearson exact intervals.",
  ]
}

test "an outside type with no grains leaves no trace" {
  expect report(tally_of("ppb", moved_out: "f")) == report(tally_of("ppb"))
}

test "a spreadsheet reads each type as one row, and runs none as a formula" {
  key = each('"', '=', '+', '@')
  var tally = tally_of("{key}{key}p")
  tally.apply(:name(key, each("Pinus", "\"Pinus\" type")))
  rows = csv.rows(report(tally), '\t')
  expect rows.size == 5 and rows[2] == ["p", "1", "33.3", "0.8", "90.6"]
  expect rows[1][1..] == ["2", "66.7", "9.4", "99.2"]
    and rows[1][0].trim_prefix("'") == tally.label(key)
  expect rows[1][0][0] is not '=' | '+' | '@'
}
