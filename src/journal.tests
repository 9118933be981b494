import ./helpers { spelled }

const sample = "pollen-tally 1\ngrain p\ngrain ø\nundo\nput-back 2\nundo\nprecision 2.5\nname p Pinus sp.\ngrain a\n"

test "a saved count is read back" {
  journal = read(sample)
  expect spelled(journal.tally) == "pa" and journal.tally.precision == 25 and journal.text == sample
  expect journal.tally.label('p') == "p Pinus sp."
  expect read(sample.replace("\n", "\r\n")).tally == journal.tally
}

test "the types that were moved out of the sum are read back" {
  tally = read("{header}\ngrain f\nmove-out f\nmove-out p\ngrain p\nmove-in p\n").tally
  expect tally.grains_in(:sum) == ['p'] and tally.grains_in(:outside) == ['f']
}

test "the latest marker is read back, until it's removed" {
  saved = "{header}\nmarker f 500 1.000\nmarker l 20848 1.500\n"
  expect read(saved).tally.marker == Marker { key: 'l', spike: Spike { added: 20848, volume: 1.5 } }
  expect read("{saved}no-marker\n").tally.marker is none
}

test "a capital beyond A to Z that was saved keeps its own grains and name" {
  capital = each("Ä", "Б", "Σ", "İ", "\u{212a}")
  tally = read("{header}\ngrain {capital}\nname {capital} Alnus\n").tally
  expect spelled(tally) == capital and tally.label(tally.grains()[0]) == "{capital} Alnus"
}

test "any changes are read back as they were made" (changes: List<Change>) {
  var tally = Tally.new()
  for change in changes { tally.apply(change) }
  expect read("{header}\n{lines_for(changes)}").tally == tally
}

test "a file that's cut off anywhere keeps its whole lines" {
  kept = sample.bytes[..each(0..sample.size)]
  whole_size = (kept.find_last('\n') else -1) + 1
  expect read(concat([kept, each("", "\0\0\0")])).text.bytes == sample.bytes[..whole_size]
}

test "a file with a wrong header or a damaged line is refused" {
  expect read(
    each("shopping list", "shopping\nlist\n", "\n", "pollen-tally 2\n")
  ) fails :not_a_count

  line = each(
    "",
    "grain",
    "grain pp",
    "grain P",
    "undo 2",
    "name p",
    "name p ",
    "precision 0",
    "move-out",
    "move-in pp",
    "marker l 100",
    "marker l 0 1",
    "marker l 100 1 2",
    "no-marker l",
    "\0\0in p",
  )
  expect read("{header}\ngrain p\n{line}\ngrain p\n") fails :damaged(3)
}

test "wherever a file turns to zeros, it opens just if they'd fit in one sector" (
  changes: List<Change>,
  cut: u16,
  rest: List<u8>,
) {
  whole = "{header}\n{lines_for(changes)}"
  kept = whole.bytes[..Int(cut) % (whole.size + 1)]
  line_breaks = kept.count(byte => byte == '\n')

  // The zeros needn't be together, or at the very end.
  stray = if line_breaks == 0 { [] } else { rest.filter(byte => byte is not 0 | '\n') }
  zeros = each(1, 511, 512, 513, 4096)
  contents = concat([kept, "\0".repeat(zeros / 2), stray, "\0".repeat(zeros - zeros / 2), stray])
  if zeros <= 512 {
    expect read(contents).text.bytes == kept[..(kept.find_last('\n') else -1) + 1]
  } else if line_breaks == 0 {
    expect read(contents) fails :not_a_count
  } else {
    expect read(contents) fails :damaged(line_breaks + 1)
  }
}
