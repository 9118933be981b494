// The table that's printed at the end, with tabs between its columns for a spreadsheet.
import csv
import ./breakdown { Breakdown, Row, break_down, outside_heading }
import ./interval { percent_text, share_text }
import ./tally { Tally }

pub fn report(tally: Tally) -> Text {
  breakdown = break_down(tally)
  extra_headings = if breakdown.marker is none { "" } else { "\tPer cm³\tLow\tHigh" }
  var lines: List<Text> = ["Type\tCount\t%\tLow\tHigh{extra_headings}"]
  for line in breakdown.lines() {
    lines.push(match line {
      :sum(row) | :outside(row) => line_for(row, breakdown, tally)
      :total => total_line(breakdown)
      :outside_heading => outside_heading
      :marker_heading(spike) => spike.heading()
      :marker(row) => "{as_cell(tally.label(row.key))}\t{row.count}"
    })
  }

  verdict = if breakdown.summary.can_stop() { "Enough" } else { "Not yet enough" }
  lines.push("{verdict} for ±{percent_text(tally.precision)} points, by {interval.method}.")
  lines.join("\n")
}

fn line_for(row: Row, breakdown: Breakdown, tally: Tally) -> Text {
  ends = "{percent_text(row.interval.low)}\t{percent_text(row.interval.high)}"
  share = "{share_text(row.count, row.total)}\t{ends}"
  "{as_cell(tally.label(row.key))}\t{row.count}\t{share}{concentration_cells(breakdown, row.count)}"
}

fn total_line(breakdown: Breakdown) -> Text {
  total = breakdown.summary.total
  if breakdown.marker is none { return "Total\t{total}" }
  "Total\t{total}\t\t\t{concentration_cells(breakdown, total)}"
}

// Each cell has a tab in front. Without a marker there are none.
fn concentration_cells(breakdown: Breakdown, count: Size) -> Text {
  if breakdown.marker is none { return "" }
  found = breakdown.concentration(count) else return "\t\t\t"
  high = if found.high is some(end) { "{end}" } else { "" }
  "\t{found.estimate}\t{found.low}\t{high}"
}

// A key such as " or = means something to a spreadsheet. The writer is given this cell alone, since
// it would put the row's numbers in quotes too.
fn as_cell(label: Str) -> Text {
  var writer = csv.Writer.for_people('\t', line_ending: :lf)
  writer.write_cell(label)
  copy writer.take_text().trim_suffix("\n")
}
