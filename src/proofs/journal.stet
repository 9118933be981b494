// Why a journal reads back as it was written: each change takes one line, and each line parses.
part of journal

proof fn a_line_reads_back(line: [u8], change: Change) {
  require line == line_of(change)
  claim parse_line(line) == change

  match change {
    :grain(key) => a_grain_reads_back(line, key)
    :set_precision(wanted) => a_precision_reads_back(line, wanted)
    :name(key, name) => a_name_reads_back(line, key, name)
    :set_marker(marker) => a_marker_reads_back(line, marker)
    :undo | :put_back(_) | :move_out(_) | :move_in(_) | :remove_marker => {}
  }
}

proof fn a_grain_reads_back(line: [u8], key: TypeKey) {
  require line == line_of(:grain(key))
  claim parse_line(line) == :grain(key)
}

proof fn a_precision_reads_back(line: [u8], wanted: Precision) {
  require line == line_of(:set_precision(wanted))
  claim parse_line(line) == :set_precision(wanted)

  prove line == "precision ".bytes + fixed_point_text(wanted, 1)
}

proof fn a_name_reads_back(line: [u8], key: TypeKey, name: Name) {
  require line == line_of(:name(key, name))
  claim parse_line(line) == :name(key, name)

  utf8_one(Int(key))
  utf8_ascii("name ")
  utf8_ascii(" ")
  utf8_join("name ", utf8_of(Int(key)))
  utf8_join("name ".bytes + utf8_of(Int(key)), " ")
  utf8_join("name ".bytes + utf8_of(Int(key)) + " ".bytes, name.bytes)
  prove line == "name ".bytes + utf8_of(Int(key)) + " ".bytes + name.bytes
  prove is_utf8(line)
}

proof fn a_marker_reads_back(line: [u8], marker: Marker) {
  require line == line_of(:set_marker(marker))
  claim parse_line(line) == :set_marker(marker)

  added = "{marker.spike.added}"
  volume = marker.spike.volume.text()
  prove parse_added(added) == marker.spike.added
  prove parse_volume(volume) == marker.spike.volume
  numbers = "{added} {volume}"
  prove numbers.cut(' ') is (first, some(second)) and first == added and second == volume
  rest = "{marker.key} {numbers}"
  prove rest.cut(' ') is (first, some(second)) and first == "{marker.key}" and second == numbers
  prove parse_marker(rest) == marker
  whole = "marker {rest}"
  prove line == whole.bytes
  prove line.utf8() is some(text) and text == whole
  prove whole.cut(' ') is (first, some(second)) and first == "marker" and second == rest
}

proof fn a_name_has_no_break(name: Name) {
  claim not name.bytes.has('\n') and not name.bytes.has('\r')

  prove name.char_list().map(char => Int(u32(char))) == utf8_chars(name)
}

proof fn a_change_takes_one_line(change: Change) {
  claim not line_of(change).has('\n') and not line_of(change).has('\r')

  if change is :name(_, name) { a_name_has_no_break(name) }
}

// The journal without its last line break.
spec fn whole_lines_of(changes: [Change]) -> [u8] {
  last = changes.last() else return header.bytes
  whole_lines_of(changes[..changes.size - 1]) + ['\n'] + line_of(last)
}

proof fn a_journal_splits_into_lines(changes: [Change]) {
  claim journal_of(changes) == whole_lines_of(changes) + ['\n']
  claim whole_lines_of(changes).parts('\n')
    == [header.bytes] + changes.map(change => line_of(change))

  if changes.last() is some(last) {
    earlier = changes[..changes.size - 1]
    a_journal_splits_into_lines(earlier)
    a_change_takes_one_line(last)
  }
}
