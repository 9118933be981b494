// The count as it's listed, on the screen and in the printed table: the pollen sum, the types
// outside it, and then the marker.
import ./advice { Summary, summarize }
import ./interval { Interval, clopper_pearson }
import ./spike { Concentration, Spike }
import ./tally { Tally, TypeKey }

pub const outside_heading = "Outside the sum"

// The percentage and the interval are of `total` grains. A row falls short if its interval holds
// back the advice to stop.
pub data Row { key: TypeKey, count: Size, total: Size, interval: Interval, falls_short: Bool }

pub data MarkerRow { key: TypeKey, count: Size, spike: Spike }

// `summary` is of the sum alone. In each list of rows, the commonest type comes first.
pub data Breakdown { summary: Summary, sum: List<Row>, outside: List<Row>, marker: MarkerRow? }

pub type Line =
  | sum(Row)
  | total
  | outside_heading
  | outside(Row)
  | marker_heading(Spike)
  | marker(MarkerRow)

pub fn Line.key(self) -> TypeKey? {
  match self {
    :sum(row) | :outside(row) => row.key
    :marker(row) => row.key
    :total | :outside_heading | :marker_heading(_) => none
  }
}

pub fn break_down(tally: Tally) -> Breakdown {
  // The total, the curve and the advice come from the sum's grains and no others.
  claim result.summary == summarize(tally.grains_in(:sum), tally.precision)

  // So do the percentages and intervals of the sum's types.
  claim every row in result.sum {
    row.total == result.summary.total and row.interval == clopper_pearson(row.count, row.total)
  }

  // An outside type's are of the sum plus its own grains, and it never falls short.
  claim every row in result.outside {
    row.total == result.summary.total + row.count
      and row.interval == clopper_pearson(row.count, row.total)
      and not row.falls_short
  }

  // Each type that has grains is listed, in its own group and with all of them.
  claim every key in tally.grains() { result.keys().has(key) }
  claim every row in result.sum { tally.group_of(row.key) is :sum and is_row_of(tally, row) }
  claim every row in result.outside {
    tally.group_of(row.key) is :outside and is_row_of(tally, row)
  }

  claim every key in result.keys() { tally.grains().has(key) or tally.marker?.key == key }

  // The marker is listed even if it has none.
  claim result.marker?.key == tally.marker?.key and result.marker?.spike == tally.marker?.spike
  claim if result.marker is some(row) { row.count == tally.grains().count(key => key == row.key) }

  summary = summarize(tally.grains_in(:sum), tally.precision)
  sum = summary.ranked().map(row => Row {
    key: row.key,
    count: row.count,
    total: summary.total,
    interval: row.interval,
    falls_short: row.margin > tally.precision,
  })

  proof the_groups_dont_overlap(tally, tally.grains())
  outside = outside_rows(tally.grains_in(:outside), summary.total)
  marker = tally.marker.map(marker => MarkerRow {
    key: marker.key,
    count: tally.grains_in(:marker).size,
    spike: marker.spike,
  })

  prove every row in summary.ranked() { sum.any(listed => listed.key == row.key) }
  prove every row in sum { is_row_of(tally, row) } by { a_group_has_all_of_a_type(tally, row.key) }
  prove every row in outside { is_row_of(tally, row) } by {
    a_group_has_all_of_a_type(tally, row.key)
  }

  Breakdown { summary, sum, outside, marker }
}

spec fn is_row_of(tally: Tally, row: Row) -> Bool {
  tally.grains().has(row.key) and row.count == tally.grains().count(key => key == row.key)
}

proof fn the_groups_dont_overlap(tally: Tally, grains: [TypeKey]) {
  claim grains.filter(key => tally.group_of(key) == :sum).size
      + grains.filter(key => tally.group_of(key) == :outside).size
    <= grains.size

  if not grains.is_empty() { the_groups_dont_overlap(tally, grains[..grains.size - 1]) }
}

proof fn a_group_has_all_of_a_type(tally: Tally, key: TypeKey) {
  claim tally.grains_in(tally.group_of(key)).count(grain => grain == key)
    == tally.grains().count(grain => grain == key)
}

fn outside_rows(grains: [TypeKey], sum_total: Size) -> List<Row> {
  proved require sum_total + grains.size <= Size.max_items()
  claim every key in grains { result.any(row => row.key == key) }
  claim every row in result {
    grains.has(row.key) and row.count == grains.count(key => key == row.key)
  }

  claim every row in result {
    row.total == sum_total + row.count
      and row.interval == clopper_pearson(row.count, row.total)
      and not row.falls_short
  }

  Set.of(grains).keys().map(key => outside_row(grains, key, sum_total)).sorted_by(row => -row.count)
}

fn outside_row(grains: [TypeKey], key: TypeKey, sum_total: Size) -> Row {
  require sum_total + grains.size <= Size.max_items()

  count = grains.count(grain => grain == key)
  total = sum_total + count
  Row { key, count, total, interval: clopper_pearson(count, total), falls_short: false }
}

// The table's order, which the screen, the arrows and the printed table all follow.
pub fn Breakdown.lines(self) -> List<Line> {
  var lines = @sum.map(row => Line.sum(row))
  lines.push(:total)
  if not @outside.is_empty() { lines.push(:outside_heading) }
  lines.append(@outside.map(row => Line.outside(row)))
  if @marker is some(row) { lines.extend([:marker_heading(row.spike), :marker(row)]) }
  lines
}

// The types, in the order in which they're listed.
pub fn Breakdown.keys(self) -> List<TypeKey> {
  claim every key: TypeKey {
    result.has(key)
      == (@sum.any(row => row.key == key)
        or @outside.any(row => row.key == key)
        or @marker?.key == key)
  }

  @lines().filter_map(line => line.key())
}

// The concentration of so many grains. It's none until a marker has been counted.
pub fn Breakdown.concentration(self, count: Size) -> Concentration? {
  marker = try @marker
  marker.spike.concentration(count, marker.count)
}
