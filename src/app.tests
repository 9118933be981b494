import ./helpers { app_after, backspace, ctrl_q, enter, events, left, right, spelled }

test "every printable key counts, even q, and Caps Lock makes no difference" {
  expect spelled(app_after("qQ1?/y ø").tally) == "qq1?/yø"
}

test "Backspace undoes one grain, whichever code the terminal sends for it" {
  expect spelled(app_after("pab" + each(backspace, "\x08")).tally) == "pa"
}

test "quitting takes a request and then Enter" {
  request = each(ctrl_q, "\x03", "\x04")
  expect app_after(request).mode == :asking(:quit)
  expect app_after(request + request).mode == :asking(:quit)
  expect app_after(request + enter).mode == :ended
  expect app_after(request + "p" + enter).mode == :counting
}

test "no control key, even held down, ends the session or costs a tap" {
  code = each(0..32)
  if code == 8 { return }  // This one is Backspace.

  app = app_after("pa" + "{Char(u8(code))}".repeat(each(1, 2, 30)) + "yq")
  expect spelled(app.tally) == "payq" and app.mode == :counting
}

test "nor does an arrow, a function key, Delete or a paste" {
  stray = each("\x1b[A", "\x1b[B", "\x1b[C", "\x1b[D", "\x1bOP", "\x1b[3~", "\x1b[200~x\r\x1b[201~")
  app = app_after("pa" + stray.repeat(each(1, 30)) + "yq")
  expect spelled(app.tally) == "payq" and app.mode == :counting
}

test "the arrows propose a precision, which only Enter sets" {
  expect app_after(left + left + left + right + enter).tally.precision == 40
  expect app_after(right + "p" + enter).tally.precision == 50
}

test "the bell rings for a new type and for a key that counts nothing" {
  var app = App.new(Tally.new())
  feedback = events("ppa{backspace} \tp").map(event => app.handle(event))
  expect feedback == [:bell, :silent, :bell, :silent, :bell, :bell, :silent]
}

test "every grain rings while saving fails" {
  var app = app_after("p")
  app.note_save_failure("the disk is full")
  expect app.handle(:key(:char('p'), :plain)) == :bell

  app.note_saved()
  expect app.handle(:key(:char('p'), :plain)) == :silent
}
