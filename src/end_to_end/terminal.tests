// What a terminal sends for Esc, pastes and special keys, and a terminal that's slow to take
// output.
import system { Stdout }
import tasks
import server/scenarios {
  HostProcess, becomes_true, read_file, set_disk_fault, start_command, wait,
}
import ../helpers { ctrl_n, enter, up, with_ctrl }
import ../main
import ./driver {
  begin, bell_count, not_enough, press, quit, saved_grains, screen_of, table_at_quit, type_slowly,
}

test "the taps after a stray Esc count, even if they spell a special key" with scenarios {
  scenarios.run(main.main, autostart: false, () => {
    session = begin()
    keys = each("[b", "Ob", "[A", "[pq", "]1pq", "P1pq", "_Gpq", "[200~p")
    type_slowly(session, "\x1b{keys}", each(20ms, 40ms, 60ms))
    expect quit(session) == 0 and saved_grains() == keys.lower_ascii()
  })
}

test "the taps after a stray Esc count while a save is slow" with scenarios {
  scenarios.run(main.main, autostart: false, () => {
    session = begin()
    set_disk_fault(:slow(300ms))
    type_slowly(session, "p\x1b]1abcabc", 60ms)
    wait(2s)
    expect quit(session) == 0 and saved_grains() == "p]1abcabc"
  })
}

test "an arrow or a paste that arrives in pieces counts nothing" with scenarios {
  scenarios.run(main.main, autostart: false, () => {
    session = begin()
    (front, gap, rest) = each(
      ("\x1b", 2ms, "[A"),
      ("\x1b[", 2ms, "A"),
      ("\x1b[3", 500ms, "~"),
      ("\x1b[200~x\x1b", 500ms, "[201~"),
    )
    session.type_text("p{front}")
    wait(gap)
    session.type_text("{rest}q")
    expect quit(session) == 0 and saved_grains() == "pq"
  })
}

test "a paste that's cut off ends with the bell, and its late end counts nothing" with scenarios {
  scenarios.run(main.main, autostart: false, () => {
    session = begin()
    session.type_text("ppp\x1b[200~Pinus syl")
    wait(3s)
    expect bell_count(session) == 2

    type_slowly(session, "b".repeat(10), 300ms)
    session.type_text("\x1b[201~")
    type_slowly(session, "b".repeat(10), 300ms)
    expect bell_count(session) == 3
    expect table_at_quit(session)[1..]
      == ["b|20|87.0|66.4|97.3", "p|3|13.0|2.7|33.6", "Total|23", not_enough]
  })
}

test "a slow paste is still a paste, and one that's cut off still fills in a name" with scenarios {
  scenarios.run(main.main, autostart: false, () => {
    session = begin()
    session.type_text("p\x1b[200~")
    gap = each(300ms, 950ms)
    for _ in 0..10 {
      session.type_text("abc")
      wait(gap)
    }

    session.type_text("\x1b[201~b{up}{ctrl_n}\x1b[200~Betula{each("", "\x1b", "\x1b[201")}")
    wait(3s)
    session.type_text(enter)
    expect table_at_quit(session)[1..]
      == ["p|1|50.0|1.2|98.8", "b Betula|1|50.0|1.2|98.8", "Total|2", not_enough]
  })
}

test "wherever a paste is cut off, it rings, and taps count after a quiet second" with scenarios {
  set_time_limit(120s)
  scenarios.run(main.main, autostart: false, () => {
    session = begin()
    whole = "\x1b[200~ø\r\x1b[A\x1b[201~".bytes

    // Any less of it is the Esc key and a tap.
    session.type_bytes(whole[..each(3..whole.size)])
    wait(1.1s)
    expect bell_count(session) == 1

    // These would carry on from some of the cuts.
    taps = each("00~p", "0~p", "~p", "[201~p", "1~p")
    type_slowly(session, taps, 100ms)
    expect quit(session) == 0 and saved_grains() == taps
  })
}

test "the keypad counts as an earlier program left it, and its 5 rings with Num Lock off"
    with scenarios {
  scenarios.run(main.main, autostart: false, () => {
    session = begin()
    press(session, "p\x1bOq\x1bOr\x1bOk1p", "6 grains, 4 types")
    session.type_text("\x1b[E")
    expect becomes_true(1s, () => bell_count(session) == 5)

    session.type_text("\x1b[G")
    expect becomes_true(1s, () => bell_count(session) == 6)
    expect table_at_quit(session)[1..6] == [
      "p|2|33.3|4.3|77.8",
      "1|2|33.3|4.3|77.8",
      "2|1|16.7|0.4|64.2",
      "\"'+\"|1|16.7|0.4|64.2",
      "Total|6",
    ]
  })
}

test "each of the keypad's digits and symbols counts as on the main keys, or goes into a name"
    with scenarios {
  scenarios.run(main.main, autostart: false, () => {
    session = begin()

    // This asks for plain characters, since not all terminals agree on the codes below.
    expect session.terminal_output().contains("\x1b>")

    keypad = "pqrstuvwxyjklmnoX".char_list().map(code => "\x1bO{code}").join("")
    session.type_text("{keypad}p{up}{ctrl_n}{keypad}{enter}")
    expect quit(session) == 0 and saved_grains() == "0123456789*+,-./=p"
    expect (read_file("core.tally") else "").ends_with("name p 0123456789*+,-./=\n")
  })
}

// Sends a key, and a tap soon after it.
fn expect_key_is_heard(session: HostProcess, key: [u8]) {
  (bells, grains) = (bell_count(session), saved_grains())
  session.type_bytes(key)
  wait(100ms)
  counted = saved_grains()
  expect (key, bell_count(session) > bells or counted != grains) == (key, true)

  session.type_text("p")
  wait(100ms)
  expect (key, saved_grains()) == (key, counted + "p")
}

test "whatever sequence a key sends, it counts or rings, and the next tap counts" with scenarios {
  set_time_limit(120s)
  scenarios.run(main.main, autostart: false, () => {
    session = begin()
    press(session, "p", "1 grain")
    wait(100ms)
    start = each("\x1bO", "\x1bO2", "\x1b[", "\x1b[1;5", "\x1b[23")
    for code in 0x40..0x7f {
      key = "{start}{Char(u8(code))}"

      // These report the window's focus.
      if key is not "\x1b[I" | "\x1b[O" { expect_key_is_heard(session, key) }
    }
  })
}

// The keys of rxvt, the consoles of Linux and Mach, a keypad's Space, and a letter in Latin-1.
fn nonstandard_keys() -> List<List<u8>> {
  var keys = List<List<u8>>()
  for number in 1..=34 {
    for end in "$^@~".chars { keys.push(concat(["\x1b[{number}{end}"])) }
  }

  for letter in "ABCDE".chars { keys.push(concat(["\x1b[[{letter}"])) }
  keys + [concat(["\x1b[9"]), concat(["\x1bO "]), [0xfc]]
}

test "a nonstandard key or one with Alt counts or rings, and the next tap counts" with scenarios {
  set_time_limit(120s)
  scenarios.run(main.main, autostart: false, () => {
    session = begin()
    press(session, "p", "1 grain")
    wait(100ms)
    alt = each("", "\x1b")
    for key in nonstandard_keys() { expect_key_is_heard(session, concat([alt, key])) }
    for code in 0x20..0x7f {
      expect_key_is_heard(session, concat([alt, "{Char(u8(code))}"]))
    }
  })
}

test "Shift-F11 and Shift-F12 ring as rxvt sends them, and cost no tap" with scenarios {
  scenarios.run(main.main, autostart: false, () => {
    session = begin()
    keys = "p 1 \x1b[23$ p p p \x1b[24$" + " 1".repeat(10)
    gap = each(500ms, 0ms)
    for key in keys.words() {
      session.type_text(key)
      if gap > 0ms { wait(gap) }
    }

    expect table_at_quit(session)[1..4] == ["1|11|73.3|44.8|92.3", "p|4|26.7|7.7|55.2", "Total|15"]

    // One is for the question to quit.
    expect bell_count(session) == 5
  })
}

// A terminal that takes this long over each write.
data SlowOutput { delay: Duration }

SlowOutput is Stdout {
  forward write, flush

  fn write_unbuffered(self, data: [u8], more_ms: Int) -> Stdout.write_unbuffered {
    _ = tasks.sleep(@delay)
    Stdout.write_unbuffered(data, more_ms)
  }
}

fn main_with_slow_output() -> u8 {
  with Stdout = SlowOutput { delay: 10s } { main.main() }
}

test "a screen that has fallen behind catches up, and loses no bell" with scenarios {
  scenarios.run(main_with_slow_output, autostart: false, () => {
    session = start_command("core.tally", has_terminal: true)
    wait(1s)
    taps = "abcdefghij".repeat(each(1, 4))
    type_slowly(session, taps, 100ms)

    expect saved_grains() == taps and not screen_of(session).contains("grains")
    wait(30s)
    caught_up = screen_of(session)
    expect caught_up.contains(" {taps.size} grains") and caught_up.contains(" saved ")
    expect bell_count(session) == 10

    session.type_text(with_ctrl("l"))
    wait(30s)
    expect screen_of(session) == caught_up
  })
}
