// The table of counts, percentages and intervals.
import extra/tui { Frame, Style }
import ./advice { Summary, TypeRow }
import ./interval { percent_text, share_text }
import ./styles { accent, faint, plain, put_right, unmet }
import ./tally { Tally, TypeKey }

// The columns for a count, a percentage and an interval.
const numbers_width = 27

// A wider table has room to draw each interval as a bar.
const width_for_bars = 62

pub fn draw(edit frame: Frame, summary: Summary, tally: Tally, selection: TypeKey?) {
  bar_width = if frame.columns >= width_for_bars {
    (frame.columns - numbers_width) * 2 / 5
  } else {
    0
  }

  end = frame.columns - bar_width
  frame.put(0, 0, "Type", faint)
  put_numbers(edit frame, end, 0, ["Count", "%", "Interval"], faint)
  frame.put(0, frame.rows - 1, interval.method, faint)
  if summary.types.is_empty() {
    return frame.put(0, 2, "Tap any letter for the first grain.", plain)
  }

  rows = summary.ranked()
  room = max(frame.rows - 2, 0)
  shown_count = if rows.size > room { max(room - 1, 0) } else { rows.size }

  // The table scrolls just far enough to show the selection.
  selected_at = rows.find_where(row => row.key == selection)
  first = if selected_at is some(at) { max(at + 1 - shown_count, 0) } else { 0 }
  scale = rows[0].interval.high
  for at, row in rows[first..].first_items(shown_count) {
    label = tui.truncate(tally.label(row.key), max(end - numbers_width, 1))
    frame.put(0, at + 1, label, Style { reverse: row.key == selection })
    frame.put(0, at + 1, "{row.key}", Style { bold: true, reverse: row.key == selection })

    style = if row.margin > tally.precision { unmet } else { plain }
    put_numbers(edit frame, end, at + 1, numbers(row, summary.total), style)
    if bar_width > 2 {
      frame.put(end + 2, at + 1, bar(row, summary.total, scale, bar_width - 2), accent)
    }
  }

  if shown_count < rows.size and room > 0 {
    frame.put(0, room, "… and {rows.size - shown_count} more (↑↓)", faint)
  }
}

fn put_numbers(edit frame: Frame, end: Int, line: Int, cells: [Text; 3], style: Style) {
  put_right(edit frame, end - 19, line, cells[0], style)
  put_right(edit frame, end - 12, line, cells[1], style)
  put_right(edit frame, end, line, cells[2], style)
}

fn numbers(row: TypeRow, total: Size) -> [Text; 3] {
  ends = "{percent_text(row.interval.low)}–{percent_text(row.interval.high)}"
  ["{row.count}", share_text(row.count, total), ends]
}

// Draws the interval on an axis from 0 to `scale`, with a dot at the share that was seen.
fn bar(row: TypeRow, total: Size, scale: Int, width: Int) -> Text {
  low = row.interval.low * (width - 1) / scale
  high = row.interval.high * (width - 1) / scale
  seen = 1000 * row.count / total * (width - 1) / scale
  "{" ".repeat(low)}{"─".repeat(seen - low)}●{"─".repeat(high - seen)}"
}
