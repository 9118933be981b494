import ./helpers { tally_of }

test "the report has every type, and the advice" {
  var tally = tally_of("a" + "p".repeat(19))
  tally.apply(:name('p', "Pinus"))
  expect report(tally).lines() == [
    "Type\tCount\t%\tLow\tHigh",
    "p Pinus\t19\t95.0\t75.1\t99.9",
    "a\t1\t5.0\t0.1\t24.9",
    "Total\t20",
    "Not yet enough for ±5.0 points, by 95% Clopper–Pearson exact intervals.",
  ]
  expect report(tally_of("p".repeat(101))).contains("\nEnough for")
}
