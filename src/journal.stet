// The text of a saved count: a header, and then a line for each change, in order. Lines are only
// ever added, so a crash can spoil nothing but the end.
part proofs/journal

import ./interval { percent_text }
import ./precision { Precision, parse_precision }
import ./spike { Spike, parse_added, parse_volume }
import ./tally { Change, Marker, Name, Tally, TypeKey, replayed }

pub const header = "pollen-tally 1"

// A power cut keeps or loses each sector of a write by itself, and a lost one reads as zeros.
pub const sector_size = 512

pub type Unreadable = not_a_count | damaged(line_number: Int)

pub Unreadable is Shown {
  fn text(self) -> LogLine {
    match self {
      :not_a_count => "it isn't a saved count"
      :damaged(line_number) => "line {line_number} is damaged"
    }
  }
}

// `text` is the whole lines that were read. It's empty for a count that hasn't begun.
pub data Journal { tally: Tally, text: Text }

// The format itself. The writer is proved to produce it, and the reader to take it back.
pub spec fn journal_of(changes: [Change]) -> [u8] { header.bytes + ['\n'] + lines_of(changes) }

// The contents are that journal, and at most an unfinished line with a sector's worth of zeros.
pub spec fn is_journal_of(contents: [u8], changes: [Change]) -> Bool {
  journal_of(changes).is_prefix_of(contents)
    and not contents[journal_of(changes).size..].has('\n')
    and zero_count(contents[journal_of(changes).size..]) <= 512
}

spec fn zero_count(bytes: [u8]) -> Int { bytes.count(byte => byte == 0) }

spec fn lines_of(changes: [Change]) -> [u8] { changes.flat_map(change => line_of(change) + ['\n']) }

spec fn line_of(change: Change) -> [u8] {
  match change {
    :grain(key) => "grain {key}"
    :undo => "undo"
    :put_back(run) => "put-back {run}"
    :set_precision(wanted) => "precision {wanted / 10}.{wanted % 10}"
    :name(key, name) => "name {key} {name}"
    :move_out(key) => "move-out {key}"
    :move_in(key) => "move-in {key}"
    :set_marker(marker) => "marker {marker.key} {marker.spike.added} {marker.spike.volume.text()}"
    :remove_marker => "no-marker"
  }
}

pub fn lines_for(changes: [Change]) -> Text {
  claim result == lines_of(changes)

  changes.map(change => "{line_for(change)}\n").join("")
}

fn line_for(change: Change) -> Text {
  claim result == line_of(change)

  match change {
    :grain(key) => "grain {key}"
    :undo => "undo"
    :put_back(run) => "put-back {run}"
    :set_precision(wanted) => "precision {percent_text(wanted)}"
    :name(key, name) => "name {key} {name}"
    :move_out(key) => "move-out {key}"
    :move_in(key) => "move-in {key}"
    :set_marker(marker) => "marker {marker.key} {marker.spike.added} {marker.spike.volume.text()}"
    :remove_marker => "no-marker"
  }
}

fn parse_line(line: [u8]) -> Change? {
  match (try line.utf8()).cut(' ') {
    ("grain", some(key)) => :grain(try parse_key(key))
    ("undo", none) => :undo
    ("put-back", some(run)) => :put_back(try Size.of(try run.to_int()))
    ("precision", some(points)) => :set_precision(try parse_precision(points))
    ("name", some(rest)) => {
      (key, name) = rest.cut(' ')
      :name(try parse_key(key), try Name.of(try name))
    }
    ("move-out", some(key)) => :move_out(try parse_key(key))
    ("move-in", some(key)) => :move_in(try parse_key(key))
    ("marker", some(rest)) => :set_marker(try parse_marker(rest))
    ("no-marker", none) => :remove_marker
    else => none
  }
}

fn parse_marker(text: Str) -> Marker? {
  (key, numbers) = text.cut(' ')
  (added, volume) = (try numbers).cut(' ')
  spike = Spike { added: try parse_added(added), volume: try parse_volume(try volume) }
  Marker { key: try parse_key(key), spike }
}

fn parse_key(text: Str) -> TypeKey? {
  [char] = text.char_list() else return none
  TypeKey.of(char)
}

// A last line with no line break was being written at a crash, and is left out.
pub fn read(contents: [u8]) -> Journal {
  // Whatever was saved comes back, even if a crash left part of a line after it.
  claim every changes: List<Change> {
    if is_journal_of(contents, changes) {
      succeeds
        and identical(result.tally, replayed(Tally.new(), changes))
        and result.text == journal_of(changes)
    }
  }

  // No more is passed off as an unfinished line than one lost sector explains.
  claim if succeeds {
    result.text.size <= contents.size and zero_count(contents[result.text.size..]) <= 512
  }

  prove every changes: List<Change> { journal_of(changes) == whole_lines_of(changes) + ['\n'] } by {
    a_journal_splits_into_lines(changes)
  }

  (whole_lines, some(unfinished)) = contents.cut_last('\n') else {
    if has_too_many_zeros(contents) or not header.bytes.starts_with(contents.trim_chars("\0")) {
      fail Unreadable.not_a_count
    }

    return Journal { tally: Tally.new(), text: "" }
  }

  tally = replay(whole_lines)
  if has_too_many_zeros(unfinished) {
    fail Unreadable.damaged(contents.count(byte => byte == '\n') + 1)
  }

  Journal { tally, text: "{whole_lines.utf8() else panic("each line was UTF-8")}\n" }
}

// A power cut can leave zeros in place of what was being written, but that's at most one sector.
// More than that stand where saved grains were.
fn has_too_many_zeros(unfinished: [u8]) -> Bool {
  unfinished.count(byte => byte == 0) > sector_size
}

fn replay(whole_lines: [u8]) -> Tally {
  claim every changes: List<Change> {
    if whole_lines == whole_lines_of(changes) {
      succeeds and identical(result, replayed(Tally.new(), changes))
    }
  }

  spec lines = whole_lines.parts('\n')
  prove every changes: List<Change> {
    if whole_lines == whole_lines_of(changes) {
      lines == [header.bytes] + changes.map(change => line_of(change))
    }
  } by {
    a_journal_splits_into_lines(changes)
  }

  var tally = Tally.new(), line_number = 0
  for raw_line in whole_lines.split('\n') {
    invariant 0 <= line_number <= lines.size and _rest.remaining() == lines[line_number..]
    invariant every changes: List<Change> {
      if whole_lines == whole_lines_of(changes) {
        identical(tally, replayed(Tally.new(), changes[..max(line_number - 1, 0)]))
      }
    }

    prove raw_line == lines[line_number]
    prove every changes: List<Change> {
      if whole_lines == whole_lines_of(changes) and line_number > 0 {
        not raw_line.has('\r') and parse_line(raw_line) == changes[line_number - 1]
      }
    } by {
      if whole_lines == whole_lines_of(changes) and line_number > 0 {
        a_change_takes_one_line(changes[line_number - 1])
        a_line_reads_back(raw_line, changes[line_number - 1])
      }
    }

    line = raw_line.strip_suffix("\r") else raw_line
    line_number += 1
    if line_number == 1 {
      if line != header.bytes { fail Unreadable.not_a_count }
    } else {
      tally.apply(parse_line(line) else fail Unreadable.damaged(line_number))
    }
  }

  tally
}
