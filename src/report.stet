// The table that's printed at the end, with tabs between its columns for a spreadsheet.
import csv
import ./breakdown { Breakdown, Row, break_down, outside_heading }
import ./interval { percent_text, share_text }
import ./tally { Tally }

pub fn report(tally: Tally) -> Text {
  breakdown = break_down(tally)
  var headings = "Type\tCount\t%\tLow\tHigh", total = "Total\t{breakdown.summary.total}"
  if breakdown.marker is not none {
    headings.add("\tPer cm³\tLow\tHigh")
    total.add("\t\t\t{concentration_cells(breakdown, breakdown.summary.total)}")
  }

  var lines: List<Text> = [headings]
  for row in breakdown.sum { lines.push(line_for(row, breakdown, tally)) }
  lines.push(total)

  if not breakdown.outside.is_empty() { lines.push(outside_heading) }
  for row in breakdown.outside { lines.push(line_for(row, breakdown, tally)) }

  if breakdown.marker is some(row) {
    lines.push(row.spike.heading())
    lines.push("{as_cell(tally.label(row.key))}\t{row.count}")
  }

  verdict = if breakdown.summary.can_stop() { "Enough" } else { "Not yet enough" }
  lines.push("{verdict} for ±{percent_text(tally.precision)} points, by {interval.method}.")
  lines.join("\n")
}

fn line_for(row: Row, breakdown: Breakdown, tally: Tally) -> Text {
  ends = "{percent_text(row.interval.low)}\t{percent_text(row.interval.high)}"
  share = "{share_text(row.count, row.total)}\t{ends}"
  "{as_cell(tally.label(row.key))}\t{row.count}\t{share}{concentration_cells(breakdown, row.count)}"
}

// Each cell has a tab in front. Without a marker there are none.
fn concentration_cells(breakdown: Breakdown, count: Size) -> Text {
  if breakdown.marker is none { return "" }
  found = breakdown.concentration(count) else return "\t\t\t"
  high = if found.high is some(end) { "{end}" } else { "" }
  "\t{found.estimate}\t{found.low}\t{high}"
}

// A key such as " or = means something to a spreadsheet. The writer is given this cell alone, since
// it would put the row's numbers in quotes too.
fn as_cell(label: Str) -> Text {
  var writer = csv.Writer.for_people('\t', line_ending: :lf)
  writer.write_cell(label)
  copy writer.take_text().trim_suffix("\n")
}
