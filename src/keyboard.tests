test "an Esc is held back until it's clear what it is" {
  var filter = Filter.new()
  expect filter.receive("p\x1b") == "p" and filter.receive("[").is_empty()
  if each(true, false) {
    expect filter.receive("Aq") == "\x1b[Aq"
  } else {
    expect filter.settle() == "\x1b[27u["
  }

  expect filter.time_to_settle() is none
}

test "nothing is held back inside a paste, however it's split" {
  pasted = "\x1b[200~a\x1b[b\x1b[201~".bytes
  at = each(6..pasted.size)
  var filter = Filter.new()
  expect filter.receive(pasted[..at]) == pasted[..at]
  expect filter.receive(pasted[at..]) == pasted[at..]
  expect filter.receive("\x1b").is_empty()
}

// What a terminal's sequences are made of, and some that are whole.
const fragments: List<Text> = [
  "\x1b", "\x1b", "\x1b[", "\x1bO", "[", "]", "O", "P", "_", "\\", "1", "23", ";", "$", "~", "A",
  "M", "q", "ø", " ", "\x07", "\x7f", "\x1b[200~", "\x1b[201~", "\x1b[20",
]

test "however the bytes come, the library is never left waiting for the rest of a key" (
  steps: List<(u8, Bool)>,
) {
  var filter = Filter.new(), library = InputParser.new(1 << 16)
  for (choice, is_followed_by_quiet) in steps {
    library.push(filter.receive(fragments[Int(choice) % fragments.size]))
    if is_followed_by_quiet { library.push(filter.settle()) }
    while library.next_without_alt() is some(event) {
      expect event is not :unknown(_) or library.last_bytes() == paste_end.bytes
    }

    expect library.next_timeout() is none
    if is_followed_by_quiet {
      expect filter.time_to_settle() is none and library.bytes_to_end_paste() is none
    }
  }
}
