test "an Esc is held back until it's clear what it is" {
  var filter = Filter.new()
  expect filter.receive("p\x1b") == "p" and filter.receive("[").is_empty()
  if each(true, false) {
    expect filter.receive("Aq") == "\x1b[Aq"
  } else {
    expect filter.settle() == "\x1b[27u["
  }

  expect filter.time_to_settle() is none
}

test "an Esc is a key of its own before another, and after a key that's cut off" {
  var filter = Filter.new()
  (front, passed_on) =
    each(("\x1b", whole_escape), ("\x1b[3", key_with_no_job), ("\x1b]1", key_with_no_job))
  expect filter.receive(front + "\x1b") + filter.settle() == passed_on + whole_escape
}

test "nothing is held back inside a paste, however it's split" {
  pasted = "\x1b[200~a\x1b[b\x1b[201~".bytes
  at = each(6..pasted.size)
  var filter = Filter.new()
  expect filter.receive(pasted[..at]) == pasted[..at]
  expect filter.receive(pasted[at..]) == pasted[at..]
  expect filter.receive("\x1b").is_empty()
}

// What a terminal's sequences are made of, and some that are whole.
const fragments: List<Text> = [
  "\x1b", "\x1b", "\x1b[", "\x1bO", "[", "]", "O", "P", "_", "\\", "1", "23", ";", "$", "~", "A",
  "M", "q", "ø", " ", "\x07", "\x7f", "\x1b[200~", "\x1b[201~", "\x1b[20",
]

type Arrival = fragment(u8) | byte(u8) | quiet

fn expect_only_whole_keys(arrivals: [Arrival]) {
  var filter = Filter.new(), library = InputParser.new(1 << 16)
  for arrival in arrivals {
    library.push(match arrival {
      :fragment(choice) => filter.receive(fragments[Int(choice) % fragments.size])
      :byte(byte) => filter.receive([byte])
      :quiet => filter.settle()
    })

    while library.next_without_alt() is some(event) {
      expect event is not :unknown(_) or library.last_bytes() == paste_end.bytes
    }

    expect library.next_timeout() is none
    if arrival is :quiet {
      expect filter.time_to_settle() is none and library.bytes_to_end_paste() is none
    }
  }
}

test "however the bytes come, the library is never left waiting for the rest of a key" (
  arrivals: List<Arrival>,
) {
  expect_only_whole_keys(arrivals)
}

test "the library isn't left waiting after a key whose end only the next byte shows" {
  bytes = each(
    "\x1b[;$\x1b",
    "\x1b[;$\x7f",
    "\x1b[;$ø",
    "\x1b[[\x1b[200~\x1b",
    "\x1b[Mq\x1b[200~\x1b",
  ).bytes
  expect_only_whole_keys(bytes.map(byte => Arrival.byte(byte)))
}

test "rxvt's shifted keys have no job, but the same bytes are left alone in a paste" {
  key = each("\x1b[2$", "\x1b[23$")
  var filter = Filter.new()
  expect filter.receive(key) == key_with_no_job
  expect filter.receive("\x1b[200~") == "\x1b[200~" and filter.receive(key) == key
}

test "taps are passed on unchanged, even if a read ends inside one" {
  taps = "p[Ø界$".bytes
  at = each(0..taps.size)
  var filter = Filter.new()
  expect filter.receive(taps[..at]) + filter.receive(taps[at..]) == taps
}
