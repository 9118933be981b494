import ./journal
import ./spike { Spike }
import ./tally { Group }
import ./helpers {
  Press, app_after, backspace, ctrl_n, ctrl_o, ctrl_p, ctrl_q, ctrl_r, ctrl_t, down, enter, events,
  feed, left, right, spelled, stack_of_taps, up, with_ctrl, with_marker,
}

const alphabet = "abcdefghijklmnopqrstuvwxyz"
const marked = with_marker(Tally.new(), 'l', Spike { added: 500, volume: 1 })

test "every printable key counts, even q, and Caps Lock makes no difference" {
  expect spelled(app_after("qQ1?/y ø").tally) == "qq1?/yø"
}

test "Backspace undoes one grain, whichever code the terminal sends for it" {
  expect spelled(app_after("pab" + each(backspace, "\x08")).tally) == "pa"
}

test "a character that has no type changes nothing" {
  app = app_after("pa" + each(" ", "\u{a0}", "\u{3000}", "\u{85}", "\u{202e}"))
  expect app.tally == app_after("pa").tally and app.unsaved.size == 2
}

test "quitting takes a request, the right arrow and then Enter" {
  request = each(ctrl_q, "\x03", "\x04")
  expect app_after(request).mode == :asking(:quit(:no))
  expect app_after(request + request).mode == :asking(:quit(:no))
  expect app_after(ctrl_q + right + request).mode == :asking(:quit(:no))
  expect app_after(request + right.repeat(each(1, 2, 30)) + enter).mode == :ended
  expect app_after(request + "p" + right + enter).mode == :counting
  expect app_after(ctrl_q + right + request + enter).mode == :counting
}

test "Enter on No dismisses the question, and rings" {
  var app = app_after("px{backspace}{each(ctrl_q, ctrl_r)}")
  expect app.handle(:key(:enter, :plain)) == :bell
  expect app.mode == :counting and spelled(app.tally) == "p"
}

test "a key that doesn't answer a question dismisses it, on No or Yes, and does its usual job" {
  counted = "ppx{backspace}b"
  question = each(ctrl_q, ctrl_r) + each("", right)
  key = each("b", backspace, left, up, down, " ", "\x1b", ctrl_p, ctrl_n, ctrl_o, ctrl_q)
  (asked, usual) = (app_after(counted + question + key), app_after(counted + key))
  expect asked.mode == usual.mode and asked.tally == usual.tally
}

test "no control key, even held down, ends the session or costs a tap" {
  code = each(0..32)
  if code == 8 { return }  // This one is Backspace.

  app = app_after("pa" + "{Char(u8(code))}".repeat(each(1, 2, 30)) + "yq")
  expect spelled(app.tally) == "payq" and app.mode == :counting
}

test "no arrow, function key, Delete or paste ends the session or costs a tap" {
  stray = each("\x1b[A", "\x1b[B", "\x1b[C", "\x1b[D", "\x1bOP", "\x1b[3~", "\x1b[200~x\r\x1b[201~")
  app = app_after("pa" + stray.repeat(each(1, 30)) + "yq")
  expect spelled(app.tally) == "payq" and app.mode == :counting
}

test "no two letters with Ctrl end the session, put a grain back or undo one in silence" {
  var app = app_after("ppx{backspace}b{each("", right)}")
  letters = List.filled_by(2, _ => "{Char(alphabet[each(0..26)])}").join("")
  for event in events(with_ctrl(letters)) {
    earlier = spelled(app.tally)
    feedback = app.handle(event)
    expect app.mode is :counting | :asking(_) and earlier.starts_with(spelled(app.tally))
    expect spelled(app.tally) == earlier or feedback == :bell
  }
}

test "the arrows propose a precision, which only Ctrl-P sets" {
  expect app_after(left + left + left + right + ctrl_p).tally.precision == 40
  expect app_after(right + each(enter, "p" + ctrl_p, enter + ctrl_p)).tally.precision == 50
}

test "a tap still counts if it comes with Alt, or just after Esc" {
  key = each("a", "[", "]", "O", "P")
  expect spelled(app_after("p\x1b{key}").tally) == "p{key.lower_ascii()}"
}

test "the bell rings for a new type and for a key that counts nothing" {
  var app = App.new(Tally.new())
  feedback = feed(edit app, "ppa{backspace} \tp")
  expect feedback == [:bell, :silent, :bell, :silent, :bell, :bell, :silent]
}

test "every grain rings while saving fails" {
  var app = app_after("p")
  app.note_save_failure("the disk is full")
  expect app.handle(:key(:char('p'), :plain)) == :bell

  app.note_saved()
  expect app.handle(:key(:char('p'), :plain)) == :silent
}

test "the arrows start at the latest type, and go round the table" {
  expect app_after(up).mode == :counting
  expect app_after("aapppb{up}").selection() == 'b'
  expect app_after("aapppb{up}{up}").selection() == 'a'
  expect app_after("aapppb{down}{down}").selection() == 'p'
}

test "the arrows go through the sum's types, and then those outside it" {
  counted = "ffffwwwbpp{up}{up}{ctrl_o}{up}{up}{ctrl_o}"
  expect app_after(counted).tally.moved_out == Set.of(['f', 'w'])
  expect List.filled_by(5, presses => app_after(counted + down.repeat(presses + 1)).selection())
    == ['p', 'b', 'f', 'w', 'p']
}

test "Ctrl-O moves the selected type out of the sum or back, rings and closes the question" {
  var app = app_after("ppf")
  for group in [Group.outside, Group.sum] {
    expect feed(edit app, each(up, down) + ctrl_o) == [:bell, :bell]
    expect app.tally.group_of('f') == group and app.tally.group_of('p') == :sum
    expect app.mode == :counting and spelled(app.tally) == "ppf"
  }
}

test "the arrows reach the marker last, even if it has no grains" {
  counted = "{each("", "lll")}ff{up}{ctrl_o}p"
  expect List.filled_by(
    4,
    presses => app_after(counted + down.repeat(presses + 1), marked).selection(),
  ) == ['p', 'f', 'l', 'p']
  expect app_after("{up}{up}{ctrl_n}Lycopodium{enter}", marked).tally.label('l') == "l Lycopodium"
}

test "Ctrl-O on the marker rings and closes the question, but moves nothing" {
  var app = app_after("pl{up}", marked)
  expect app.handle(:key(:char('o'), :ctrl)) == :bell
  expect app.mode == :counting and app.tally == app_after("pl", marked).tally
}

test "with no type selected, or in a name, Ctrl-O only rings" {
  var app = app_after("pf" + each("", "{up}o", left, ctrl_q, up + ctrl_n))
  expect app.handle(:key(:char('o'), :ctrl)) == :bell and app.tally.moved_out.is_empty()
}

test "outside grains are named, undone and put back as ever, and the move isn't undone" {
  moved = "pf{up}{ctrl_o}f{up}{ctrl_n}Ferns{enter}{backspace}{backspace}"
  expect spelled(app_after(moved).tally) == "p"

  tally = app_after(moved + ctrl_r + right + enter).tally
  expect tally.grains_in(:outside) == ['f', 'f'] and tally.label('f') == "f Ferns"
}

test "no three brushed keys stop the next taps from counting" {
  neighbors = [up, down, left, right, enter, " ", "\t", "\x1b[3~"]
  brushed = List.filled_by(3, _ => copy neighbors[each(0..8)]).join("")
  expect spelled(app_after("ppp{brushed}pbqpbqppp").tally) == "ppppbqpbqppp"
}

test "Ctrl-N starts a name, and answers no other question" {
  expect app_after("p{up}{ctrl_n}").mode == :naming('p', "")

  app = app_after("pa{backspace}{each("", ctrl_q, ctrl_r, left)}{each("", right)}{ctrl_n}")
  expect app.mode == :counting and app.tally == app_after("pa{backspace}").tally
}

test "a name is typed without counting its letters" {
  app = app_after("p{up}{ctrl_n} Pinuz{backspace}s \x1b[200~sp.\n\x1b[201~{enter}p")
  expect app.tally.label('p') == "p Pinus sp." and spelled(app.tally) == "pp"
}

test "every key rings until the name is closed" {
  var app = app_after("p{up}")
  feedback = feed(edit app, "{ctrl_n}pb{backspace}{enter}p")
  expect feedback == [:bell, :bell, :bell, :bell, :silent, :silent]
}

test "a name that's canceled, blank or not one line leaves the old one" {
  ending = each("Picea\x1b", " {enter}", "\x1b[200~a\nundo\x1b[201~{enter}", "{backspace}{enter}")
  app = app_after("p{up}{ctrl_n}Pinus{enter}{up}{ctrl_n}" + ending)
  expect app.tally.label('p') == "p Pinus" and spelled(app.tally) == "p" and app.mode == :counting
}

test "grains that were typed into a name can still be counted" {
  app = app_after("p{up}{ctrl_n}aPb{backspace} c{ctrl_t}")
  expect spelled(app.tally) == "papc" and app.tally.label('p') == "p" and app.mode == :counting
  expect spelled(app_after("ä{up}{ctrl_n}ÄБб{ctrl_t}").tally) == "ääбб"
}

test "a Backspace that was leaned on can be made good, even after more taps and slips" {
  accident = "pax{backspace}b" + backspace.repeat(30) + "cy{backspace}d"
  expect spelled(app_after(accident).tally) == "cd"

  // The slips, x and y, stay undone.
  expect spelled(app_after(accident + ctrl_r + ctrl_r + right + enter).tally) == "pabcd"
}

test "the offer to put grains back goes round, and does nothing without Enter on Yes" {
  slips = "a{backspace}b{backspace}"
  expect spelled(app_after(slips + ctrl_r.repeat(3) + right + enter).tally) == "b"
  expect spelled(app_after(slips + ctrl_r + right + "p" + enter).tally) == "p"

  // The older run starts again on No.
  stepped = slips + ctrl_r + right + ctrl_r
  expect spelled(app_after(stepped + enter).tally) == ""
  expect spelled(app_after(stepped + right + right + enter).tally) == "a"
}

test "without Enter or Ctrl-N, the count is just a stack of the taps" (presses: List<Press>) {
  var app = App.new(Tally.new())
  pressed = presses.filter(press => press is not :enter | :ctrl_n)
  for at, press in pressed {
    _ = feed(edit app, press.bytes)
    expect spelled(app.tally) == stack_of_taps(pressed[..at + 1])
    expect app.mode is :counting | :asking(_)
  }
}

test "whatever is pressed, what's saved reads back as the same count" (
  presses: List<(Press, Bool)>,
) {
  var app = App.new(Tally.new())
  for (press, is_confirmed) in presses {
    answer = match press {
      :up | :down => ctrl_n
      :left | :right => ctrl_p
      :ctrl_q | :ctrl_r => right + enter
      else => enter
    }

    _ = feed(edit app, press.bytes + if is_confirmed { answer } else { "" })
  }

  expect journal.read("{journal.header}\n{journal.lines_for(app.unsaved)}").tally == app.tally
}
