// The count as it's listed, on the screen and in the printed table: the pollen sum, and then the
// types outside it.
import ./advice { Summary, summarize }
import ./interval { Interval, clopper_pearson }
import ./tally { Tally, TypeKey }

pub const outside_heading = "Outside the sum"

// The percentage and the interval are of `total` grains. A row falls short if its interval holds
// back the advice to stop.
pub data Row { key: TypeKey, count: Size, total: Size, interval: Interval, falls_short: Bool }

// `summary` is of the sum alone. In each list of rows, the commonest type comes first.
pub data Breakdown { summary: Summary, sum: List<Row>, outside: List<Row> }

pub fn break_down(tally: Tally) -> Breakdown {
  // The total, the curve and the advice come from the sum's grains and no others.
  claim result.summary == summarize(tally.grains_in(:sum), tally.precision)

  // So do the percentages and intervals of the sum's types.
  claim every row in result.sum {
    row.total == result.summary.total and row.interval == clopper_pearson(row.count, row.total)
  }

  // An outside type's are of the sum plus its own grains, and it never falls short.
  claim every row in result.outside {
    row.total == result.summary.total + row.count
      and row.interval == clopper_pearson(row.count, row.total)
      and not row.falls_short
  }

  // Each type that has grains is listed, in its own group and with all of them.
  claim every key in tally.grains() { result.keys().has(key) }
  claim every row in result.sum { tally.group_of(row.key) is :sum and is_row_of(tally, row) }
  claim every row in result.outside {
    tally.group_of(row.key) is :outside and is_row_of(tally, row)
  }

  summary = summarize(tally.grains_in(:sum), tally.precision)
  sum = summary.ranked().map(row => Row {
    key: row.key,
    count: row.count,
    total: summary.total,
    interval: row.interval,
    falls_short: row.margin > tally.precision,
  })

  Breakdown { summary, sum, outside: outside_rows(tally.grains_in(:outside), summary.total) }
}

spec fn is_row_of(tally: Tally, row: Row) -> Bool {
  tally.grains().has(row.key) and row.count == tally.grains().count(key => key == row.key)
}

fn outside_rows(grains: [TypeKey], sum_total: Size) -> List<Row> {
  Set.of(grains).keys().map(key => outside_row(grains, key, sum_total)).sorted_by(row => -row.count)
}

fn outside_row(grains: [TypeKey], key: TypeKey, sum_total: Size) -> Row {
  count = grains.count(grain => grain == key)
  total = sum_total + count
  Row { key, count, total, interval: clopper_pearson(count, total), falls_short: false }
}

// The types, in the order in which they're listed.
pub fn Breakdown.keys(self) -> List<TypeKey> {
  @sum.map(row => row.key) + @outside.map(row => row.key)
}
