// The table that's printed at the end, with tabs between its columns for a spreadsheet.
import csv
import ./breakdown { Row, break_down, outside_heading }
import ./interval { percent_text, share_text }
import ./tally { Tally }

pub fn report(tally: Tally) -> Text {
  breakdown = break_down(tally)
  var lines: List<Text> = ["Type\tCount\t%\tLow\tHigh"]
  for row in breakdown.sum { lines.push(line_for(row, tally)) }
  lines.push("Total\t{breakdown.summary.total}")

  if not breakdown.outside.is_empty() { lines.push(outside_heading) }
  for row in breakdown.outside { lines.push(line_for(row, tally)) }

  verdict = if breakdown.summary.can_stop() { "Enough" } else { "Not yet enough" }
  lines.push("{verdict} for ±{percent_text(tally.precision)} points, by {interval.method}.")
  lines.join("\n")
}

fn line_for(row: Row, tally: Tally) -> Text {
  ends = "{percent_text(row.interval.low)}\t{percent_text(row.interval.high)}"
  "{as_cell(tally.label(row.key))}\t{row.count}\t{share_text(row.count, row.total)}\t{ends}"
}

// A key such as " or = means something to a spreadsheet. The writer is given this cell alone, since
// it would put the row's numbers in quotes too.
fn as_cell(label: Str) -> Text {
  var writer = csv.Writer.for_people('\t', line_ending: :lf)
  writer.write_cell(label)
  copy writer.take_text().trim_suffix("\n")
}
