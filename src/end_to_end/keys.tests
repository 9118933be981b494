// What the keys do: counting, undoing, naming and quitting.
import server/scenarios { becomes_true, read_file, wait, write_file }
import ../helpers {
  backspace, ctrl_n, ctrl_o, ctrl_p, ctrl_q, ctrl_r, down, enter, left, right, up, with_ctrl,
}
import ../main
import ./driver {
  begin, bell_count, line_cut_short, not_enough, press, quit, saved_grains, screen_of, short_of,
  shows, shows_count, table_after, table_at_quit, tap_and_name,
}

test "Ctrl-C, Ctrl-Z, Ctrl-L and Esc cost no tap, and a quit puts the terminal back"
    with scenarios {
  scenarios.run(main.main, autostart: false, () => {
    session = begin()
    press(session, "p\x03p\x1ap\x0cp\x1bp", "5 grains")
    expect session.terminal_output().contains("\x07")
    expect quit(session) == 0 and session.terminal_output().contains("\x1b[?1049l")
  })
}

test "letters that are tapped with a hand on Ctrl don't end the session" with scenarios {
  scenarios.run(main.main, autostart: false, () => {
    session = begin()
    session.type_text("ppb{with_ctrl("cmqmdlm")}p")
    expect session.wait_for_exit(3s) is none and saved_grains() == "ppbp"
  })
}

test "letters that are tapped with a hand on Ctrl don't put back a slip" with scenarios {
  scenarios.run(main.main, autostart: false, () => {
    session = begin()
    session.type_text("px{backspace}b{with_ctrl("rm")}")
    wait(1s)
    expect saved_grains() == "pb"

    session.type_text(ctrl_r + right + enter)
    expect quit(session) == 0 and saved_grains() == "pxb"
  })
}

test "Enter on Yes quits, and a second right arrow doesn't loosen the precision" with scenarios {
  scenarios.run(main.main, autostart: false, () => {
    session = begin()
    session.type_text("ppb{ctrl_q}{right}{right}{enter}")
    expect session.wait_for_exit(3s) == 0
    for line in ["p\t2\t", "b\t1\t", "Total\t3", "for ±5.0 points"] {
      expect session.terminal_output().contains(line)
    }
  })
}

test "a tap or a new request takes the question to quit off Yes" with scenarios {
  scenarios.run(main.main, autostart: false, () => {
    session = begin()
    (keys, grains) = each(("b{enter}", "ppbb"), (with_ctrl("cm"), "ppb"))
    session.type_text("ppb{ctrl_q}{right}{keys}")
    expect session.wait_for_exit(3s) is none and saved_grains() == grains
  })
}

test "the taps after a brushed arrow and Enter count, and are saved" with scenarios {
  scenarios.run(main.main, autostart: false, () => {
    session = begin()
    press(session, "ppp{each(up, down)}{enter}pbqpbqppp", "12 grains")
    session.signal(:hup)
    expect session.wait_for_exit(3s) is not none
    expect shows(begin(), "12 grains, 3 types")
  })
}

test "Backspace undoes in silence, and Ctrl-H with the bell" with scenarios {
  scenarios.run(main.main, autostart: false, () => {
    session = begin()
    press(session, "ppp", "3 grains")
    earlier = bell_count(session)
    press(session, backspace, "2 grains, 1 type")
    expect bell_count(session) == earlier

    press(session, with_ctrl("h"), "1 grain, 1 type")
    expect bell_count(session) == earlier + 1
  })
}

test "Caps Lock splits no type of another alphabet, and a name keeps its capitals" with scenarios {
  scenarios.run(main.main, autostart: false, () => {
    session = begin()
    press(session, "äÄäБб", "5 grains, 2 types")
    expect bell_count(session) == 2

    press(session, "{up}{ctrl_n}Берёза{enter}", "│ б Берёза ")
    expect quit(session) == 0 and saved_grains() == "äääбб"
  })
}

test "a count that was saved with both Ä and ä keeps them, and a new Ä counts as ä" with scenarios {
  scenarios.run(main.main, autostart: false, () => {
    write_file("core.tally", "pollen-tally 1\ngrain ä\ngrain Ä\ngrain Ä\n")
    first = begin()
    expect shows_count(first, 'Ä', 2) and shows_count(first, 'ä', 1)

    press(first, "Ä", "4 grains")
    expect shows_count(first, 'Ä', 2) and shows_count(first, 'ä', 2)

    press(first, backspace + backspace, "2 grains, 2 types")
    expect shows_count(first, 'Ä', 1) and shows_count(first, 'ä', 1) and quit(first) == 0

    second = begin()
    expect shows_count(second, 'Ä', 1) and shows_count(second, 'ä', 1)

    press(second, "{up}{ctrl_n}Alnus{enter}", "│ Ä Alnus ")
    press(second, ctrl_r + right + enter, "4 grains")
    expect quit(second) == 0 and saved_grains() == "äÄÄä"
  })
}

test "two keys with the same name are still two types" with scenarios {
  scenarios.run(main.main, autostart: false, () => {
    keys = "p" + tap_and_name('p', "Pinus") + tap_and_name('q', "Pinus")
    expect table_after("a.tally", keys)[1..]
      == ["p Pinus|2|66.7|9.4|99.2", "q Pinus|1|33.3|0.8|90.6", "Total|3", not_enough]
  })
}

test "each new question has its own 10 seconds, and a name has no limit" with scenarios {
  scenarios.run(main.main, autostart: false, () => {
    session = begin()
    for keys in ["p{left}", left] {
      session.type_text(keys)
      wait(6s)
    }

    session.type_text(ctrl_p + up)
    wait(11s)
    earlier = bell_count(session)
    session.type_text(ctrl_o)
    expect becomes_true(3s, () => bell_count(session) == earlier + 1)

    session.type_text("{up}{ctrl_n}Pi")
    wait(11s)
    session.type_text("nus{enter}")
    expect table_at_quit(session)[1..] == ["p Pinus|1|100.0|2.5|100.0", "Total|1", short_of("4.0")]
  })
}

test "Ctrl-L doesn't ring, and leaves a notice, a selection and a name open" with scenarios {
  scenarios.run(main.main, autostart: false, () => {
    _ = table_after("a.tally", "pf")
    write_file("a.tally", ((read_file("a.tally") else "").bytes) + "gra")
    session = begin("a.tally")
    for (keys, shown) in [
      ("", line_cut_short),
      (up, "Name f?"),
      ("{ctrl_o}{up}{ctrl_n}Fernz", "Name for f: Fernz"),
    ] {
      press(session, keys, shown)
      earlier = bell_count(session)
      session.type_text(with_ctrl("l"))
      wait(1s)
      expect screen_of(session).contains(shown) and bell_count(session) == earlier
    }

    session.type_text("{with_ctrl("h")}s{enter}")
    expect table_at_quit(session)[1..] == [
      "p|1|100.0|2.5|100.0",
      "Total|1",
      "Outside the sum",
      "f Ferns|1|50.0|1.2|98.8",
      not_enough,
    ]
  })
}
