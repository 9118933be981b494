// The text of a saved count: a header, and then a line for each change, in order. Lines are only
// ever added, so a crash can spoil nothing but the end.
import ./interval { percent_text }
import ./precision { parse_precision }
import ./tally { Change, Name, Tally, TypeKey }

pub const header = "pollen-tally 1"

pub type Unreadable = not_a_count | damaged(line_number: Int)

pub Unreadable is Shown {
  fn text(self) -> LogLine {
    match self {
      :not_a_count => "it isn't a saved count"
      :damaged(line_number) => "line {line_number} is damaged"
    }
  }
}

// `text` is the whole lines that were read. It's empty for a count that hasn't begun.
pub data Journal { tally: Tally, text: Text }

pub fn lines_for(changes: [Change]) -> Text {
  changes.map(change => "{line_for(change)}\n").join("")
}

fn line_for(change: Change) -> Text {
  match change {
    :grain(key) => "grain {key}"
    :undo => "undo"
    :put_back(run) => "put-back {run}"
    :set_precision(wanted) => "precision {percent_text(wanted)}"
    :name(key, name) => "name {key} {name}"
  }
}

fn parse_line(line: [u8]) -> Change? {
  match (try line.utf8()).cut(' ') {
    ("grain", some(key)) => :grain(try parse_key(key))
    ("undo", none) => :undo
    ("put-back", some(run)) => :put_back(try Size.of(try run.to_int()))
    ("precision", some(points)) => :set_precision(try parse_precision(points))
    ("name", some(rest)) => {
      (key, name) = rest.cut(' ')
      :name(try parse_key(key), try Name.of(try name))
    }
    else => none
  }
}

fn parse_key(text: Str) -> TypeKey? {
  [char] = text.char_list() else return none
  TypeKey.of(char)
}

// A last line with no line break was being written at a crash, and is left out.
pub fn read(contents: [u8]) -> Journal {
  var tally = Tally.new()
  (whole_lines, some(_)) = contents.cut_last('\n') else {
    // A power cut can leave zeros in place of what was being written.
    if not header.bytes.starts_with(contents.trim_chars("\0")) { fail Unreadable.not_a_count }
    return Journal { tally, text: "" }
  }

  var line_number = 0
  for raw_line in whole_lines.split('\n') {
    line = raw_line.strip_suffix("\r") else raw_line
    line_number += 1
    if line_number == 1 {
      if line != header.bytes { fail Unreadable.not_a_count }
    } else {
      tally.apply(parse_line(line) else fail Unreadable.damaged(line_number))
    }
  }

  Journal { tally, text: "{whole_lines.utf8() else panic("each line was UTF-8")}\n" }
}
