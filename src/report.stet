// The table that's printed at the end, with tabs between its columns for a spreadsheet.
import csv
import ./advice { summarize }
import ./interval { percent_text, share_text }
import ./tally { Tally }

pub fn report(tally: Tally) -> Text {
  summary = summarize(tally.grains(), tally.precision)
  var lines: List<Text> = ["Type\tCount\t%\tLow\tHigh"]
  for row in summary.ranked() {
    ends = "{percent_text(row.interval.low)}\t{percent_text(row.interval.high)}"
    label = as_cell(tally.label(row.key))
    lines.push("{label}\t{row.count}\t{share_text(row.count, summary.total)}\t{ends}")
  }

  verdict = if summary.can_stop() { "Enough" } else { "Not yet enough" }
  lines.push("Total\t{summary.total}")
  lines.push("{verdict} for ±{percent_text(tally.precision)} points, by {interval.method}.")
  lines.join("\n")
}

// A key such as " or = means something to a spreadsheet. The writer is given this cell alone, since
// it would put the row's numbers in quotes too.
fn as_cell(label: Str) -> Text {
  var writer = csv.Writer.for_people('\t', line_ending: :lf)
  writer.write_cell(label)
  copy writer.take_text().trim_suffix("\n")
}
