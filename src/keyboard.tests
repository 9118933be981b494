test "an Esc is held back until it's clear what it is" {
  var filter = Filter.new()
  expect filter.receive("p\x1b") == "p" and filter.receive("[").is_empty()
  if each(true, false) {
    expect filter.receive("Aq") == "\x1b[Aq"
  } else {
    expect filter.settle() == "\x1b[27u["
  }

  expect not filter.is_holding()
}

test "nothing is held back inside a paste, however it's split" {
  pasted = "\x1b[200~a\x1b[b\x1b[201~".bytes
  at = each(6..pasted.size)
  var filter = Filter.new()
  expect filter.receive(pasted[..at]) == pasted[..at]
  expect filter.receive(pasted[at..]) == pasted[at..]
  expect filter.receive("\x1b").is_empty()
}
