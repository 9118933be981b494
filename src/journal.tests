import ./helpers { spelled }

const sample = "pollen-tally 1\ngrain p\ngrain ø\nundo\nput-back 2\nundo\nprecision 2.5\nname p Pinus sp.\ngrain a\n"

test "a saved count is read back" {
  journal = read(sample)
  expect spelled(journal.tally) == "pa" and journal.tally.precision == 25 and journal.text == sample
  expect journal.tally.label('p') == "p Pinus sp."
  expect read(sample.replace("\n", "\r\n")).tally == journal.tally
}

test "a capital beyond A to Z that was saved keeps its own grains and name" {
  capital = each("Ä", "Б", "Σ", "İ", "\u{212a}")
  tally = read("{header}\ngrain {capital}\nname {capital} Alnus\n").tally
  expect spelled(tally) == capital and tally.label(tally.grains()[0]) == "{capital} Alnus"
}

test "any changes are read back as they were made" (changes: List<Change>) {
  var tally = Tally.new()
  for change in changes { tally.apply(change) }
  expect read("{header}\n{lines_for(changes)}").tally == tally
}

test "a file that's cut off anywhere keeps its whole lines" {
  kept = sample.bytes[..each(0..sample.size)]
  whole_size = (kept.find_last('\n') else -1) + 1
  expect read(concat([kept, each("", "\0\0\0")])).text.bytes == sample.bytes[..whole_size]
}

test "anything else is refused" {
  expect read(
    each("shopping list", "shopping\nlist\n", "\n", "pollen-tally 2\n")
  ) fails :not_a_count

  line = each(
    "",
    "grain",
    "grain pp",
    "grain P",
    "undo 2",
    "name p",
    "name p ",
    "precision 0",
    "\0\0in p",
  )
  expect read("{header}\ngrain p\n{line}\ngrain p\n") fails :damaged(3)
}
