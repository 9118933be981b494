// The styles and text helpers that the parts of the screen share.
import extra/tui { Frame, Style }

pub const plain = Style {}
pub const strong = Style { bold: true }
pub const faint = Style { dim: true }
pub const accent = Style { color: :cyan }
pub const met = Style { color: :green, bold: true }
pub const unmet = Style { color: :yellow }

// Writes text whose last character is just before the column `end`.
pub fn put_right(edit frame: Frame, end: Int, row: Int, text: Str, style: Style) {
  frame.put(end - tui.display_width(text), row, text, style)
}
