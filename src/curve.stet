// The discovery curve: types found against grains counted, drawn in Braille dots.
import extra/tui { Frame }
import ./advice { Summary }
import ./styles { accent, faint, met, put_right }

// A Braille character is 2 dots wide and 4 high. This has the bit for each dot, by row.
const dot_bits: [[u8; 2]; 4] = [[0x01, 0x08], [0x02, 0x10], [0x04, 0x20], [0x40, 0x80]]
const blank_braille: u32 = 0x2800

// The title, the axis and its labels.
const rows_of_text = 3

pub fn draw(edit frame: Frame, summary: Summary) {
  // The axes grow in steps, so that the curve holds still between glances.
  max_grains = axis_end(summary.total, at_least: 50)
  max_types = axis_end(summary.types.size, at_least: 5)
  left = "{max_types}".size + 1
  (columns, rows) = (frame.columns - left, frame.rows - rows_of_text)
  if columns < 1 or rows < 1 { return }

  frame.put(0, 0, "Types found", faint)
  for row in 1..=rows { frame.put(left - 1, row, "│", faint) }
  frame.put(0, 1, "{max_types}┤", faint)
  frame.put(left - 2, rows + 1, "0└{"─".repeat(columns)}", faint)
  frame.put(left + (columns - 14) / 2, rows + 2, "grains counted", faint)
  put_right(edit frame, frame.columns, rows + 2, " {max_grains}", faint)

  heights = dot_heights(summary, max_grains, max_types, 2 * columns, 4 * rows)
  for row, line in plot(heights, columns, rows) {
    for column, dots in line {
      if dots == 0 { continue }

      // The flat end turns green once it's long enough.
      is_flat_end = heights[2 * column] == heights[heights.size - 1]
      style = if is_flat_end and summary.are_new_types_rare() { met } else { accent }
      glyph = Char.of(blank_braille + u32(dots)) else panic("every pattern is a character")
      frame.put(left + column, 1 + row, "{glyph}", style)
    }
  }
}

// The first round number that's no less than `value`.
fn axis_end(value: Size, at_least: Size) -> Int {
  var power = 1
  loop {
    for step in [5, 10, 15, 20, 30, 40] {
      if step * power >= max(value, at_least) { return step * power }
    }

    power *= 10
  }
}

// The height of the curve in each column of dots, as far as the count has got.
fn dot_heights(
  summary: Summary,
  max_grains: Int,
  max_types: Int,
  width: Int,
  height: Int,
) -> List<Int> {
  List.filled_by((summary.total * width).ceil_div(max_grains), x => {
    grains = ((x + 1) * max_grains).ceil_div(width)
    summary.types.count(row => row.found_at < grains) * (height - 1) / max_types
  })
}

// Returns the dots of each cell, from the top row down. Each rise is joined to the step before it.
fn plot(heights: [Int], columns: Size, rows: Size) -> List<List<u8>> {
  var cells = List.filled(rows, List.filled(columns, u8(0))), previous = 0
  for x, height in heights {
    for y in previous..=height {
      from_top = 4 * rows - 1 - y
      cells[from_top / 4][x / 2] |= dot_bits[from_top % 4][x % 2]
    }

    previous = height
  }

  cells
}
