// The table of counts, percentages and intervals.
import extra/tui { Frame, Style }
import ./breakdown { Breakdown, Line, Row, outside_heading }
import ./interval { percent_text, share_text }
import ./styles { accent, faint, plain, put_right, unmet }
import ./tally { Tally, TypeKey }

// The columns for a count, a percentage and an interval.
const numbers_width = 27

// A wider table has room to draw each interval as a bar.
const width_for_bars = 62

pub fn draw(edit frame: Frame, breakdown: Breakdown, tally: Tally, selection: TypeKey?) {
  bar_width = if frame.columns >= width_for_bars {
    (frame.columns - numbers_width) * 2 / 5
  } else {
    0
  }

  end = frame.columns - bar_width
  frame.put(0, 0, "Type", faint)
  put_numbers(edit frame, end, 0, ["Count", "%", "Interval"], faint)
  frame.put(0, frame.rows - 1, interval.method, faint)

  // The screen has the total above the table.
  lines = breakdown.lines().filter(line => line is not :total)
  if lines.is_empty() {
    return frame.put(0, 2, "Tap any letter for the first grain.", plain)
  }

  room = max(frame.rows - 2, 0)
  shown_count = if lines.size > room { max(room - 1, 0) } else { lines.size }

  // The table scrolls just far enough to show the selection.
  selected_at = lines.find_where(line => line.key() is some(key) and key == selection)
  first = if selected_at is some(at) { max(at + 1 - shown_count, 0) } else { 0 }
  shown = lines[first..].first_items(shown_count)

  // A heading that has scrolled away stays in sight, above its group's labels.
  if shown.first() is some(:outside(_)) { frame.put(0, 0, outside_heading, accent) }
  if shown.first() is some(:marker(_)) { frame.put(0, 0, "Marker", accent) }

  for at, line in shown {
    if line.key() is some(key) {
      label = tui.truncate(tally.label(key), max(end - numbers_width, 1))
      frame.put(0, at + 1, label, Style { reverse: key == selection })
      frame.put(0, at + 1, "{key}", Style { bold: true, reverse: key == selection })
    }

    match line {
      :total => {}
      :outside_heading => put_heading(edit frame, at + 1, outside_heading)
      :marker_heading(spike) => put_heading(edit frame, at + 1, spike.heading())
      :sum(row) => {
        put_share(edit frame, end, at + 1, row)
        scale = breakdown.sum[0].interval.high
        if bar_width > 2 {
          frame.put(end + 2, at + 1, bar(row, scale, bar_width - 2), accent)
        }
      }

      // Each of these is a share of a different total, so no one axis would suit their bars.
      :outside(row) => put_share(edit frame, end, at + 1, row)
      :marker(row) => put_numbers(edit frame, end, at + 1, ["{row.count}", "", ""], plain)
    }
  }

  hidden_count = type_count(lines) - type_count(shown)
  if hidden_count > 0 and room > 0 { frame.put(0, room, "… and {hidden_count} more (↑↓)", faint) }
}

fn type_count(lines: [Line]) -> Size { lines.count(line => line.key() is not none) }

fn put_heading(edit frame: Frame, line: Int, text: Str) {
  frame.put(0, line, "{text} {"─".repeat(frame.columns)}", accent)
}

fn put_numbers(edit frame: Frame, end: Int, line: Int, cells: [Text; 3], style: Style) {
  put_right(edit frame, end - 19, line, cells[0], style)
  put_right(edit frame, end - 12, line, cells[1], style)
  put_right(edit frame, end, line, cells[2], style)
}

fn put_share(edit frame: Frame, end: Int, line: Int, row: Row) {
  ends = "{percent_text(row.interval.low)}–{percent_text(row.interval.high)}"
  style = if row.falls_short { unmet } else { plain }
  put_numbers(edit frame, end, line, ["{row.count}", share_text(row.count, row.total), ends], style)
}

// Draws the interval on an axis from 0 to `scale`, with a dot at the share that was seen.
fn bar(row: Row, scale: Int, width: Int) -> Text {
  low = row.interval.low * (width - 1) / scale
  high = row.interval.high * (width - 1) / scale
  seen = 1000 * row.count / row.total * (width - 1) / scale
  "{" ".repeat(low)}{"─".repeat(seen - low)}●{"─".repeat(high - seen)}"
}
