// What the keys do: counting, undoing, naming and quitting.
import server/scenarios { wait, write_file }
import ../helpers { backspace, ctrl_n, ctrl_q, ctrl_r, down, enter, right, up, with_ctrl }
import ../main
import ./driver { begin, bell_count, press, quit, saved_grains, shows, shows_count }

test "Ctrl-C, Ctrl-Z, Ctrl-L and Esc cost no tap, and a quit puts the terminal back"
    with scenarios {
  scenarios.run(main.main, autostart: false, () => {
    session = begin()
    press(session, "p\x03p\x1ap\x0cp\x1bp", "5 grains")
    expect session.terminal_output().contains("\x07")
    expect quit(session) == 0 and session.terminal_output().contains("\x1b[?1049l")
  })
}

test "letters that are tapped with a hand on Ctrl don't end the session" with scenarios {
  scenarios.run(main.main, autostart: false, () => {
    session = begin()
    session.type_text("ppb{with_ctrl("cmqmdlm")}p")
    expect session.wait_for_exit(3s) is none and saved_grains() == "ppbp"
  })
}

test "letters that are tapped with a hand on Ctrl don't put back a slip" with scenarios {
  scenarios.run(main.main, autostart: false, () => {
    session = begin()
    session.type_text("px{backspace}b{with_ctrl("rm")}")
    wait(1s)
    expect saved_grains() == "pb"

    session.type_text(ctrl_r + right + enter)
    expect quit(session) == 0 and saved_grains() == "pxb"
  })
}

test "Enter on Yes quits, and a second right arrow doesn't loosen the precision" with scenarios {
  scenarios.run(main.main, autostart: false, () => {
    session = begin()
    session.type_text("ppb{ctrl_q}{right}{right}{enter}")
    expect session.wait_for_exit(3s) == 0
    for line in ["p\t2\t", "b\t1\t", "Total\t3", "for ±5.0 points"] {
      expect session.terminal_output().contains(line)
    }
  })
}

test "a tap or a new request takes the question to quit off Yes" with scenarios {
  scenarios.run(main.main, autostart: false, () => {
    session = begin()
    (keys, grains) = each(("b{enter}", "ppbb"), (with_ctrl("cm"), "ppb"))
    session.type_text("ppb{ctrl_q}{right}{keys}")
    expect session.wait_for_exit(3s) is none and saved_grains() == grains
  })
}

test "the taps after a brushed arrow and Enter count, and are saved" with scenarios {
  scenarios.run(main.main, autostart: false, () => {
    session = begin()
    press(session, "ppp{each(up, down)}{enter}pbqpbqppp", "12 grains")
    session.signal(:hup)
    expect session.wait_for_exit(3s) is not none
    expect shows(begin(), "12 grains, 3 types")
  })
}

test "Backspace undoes in silence, and Ctrl-H with the bell" with scenarios {
  scenarios.run(main.main, autostart: false, () => {
    session = begin()
    press(session, "ppp", "3 grains")
    earlier = bell_count(session)
    press(session, backspace, "2 grains, 1 type")
    expect bell_count(session) == earlier

    press(session, with_ctrl("h"), "1 grain, 1 type")
    expect bell_count(session) == earlier + 1
  })
}

test "Caps Lock splits no type of another alphabet, and a name keeps its capitals" with scenarios {
  scenarios.run(main.main, autostart: false, () => {
    session = begin()
    press(session, "äÄäБб", "5 grains, 2 types")
    expect bell_count(session) == 2

    press(session, "{up}{ctrl_n}Берёза{enter}", "│ б Берёза ")
    expect quit(session) == 0 and saved_grains() == "äääбб"
  })
}

test "a count that was saved with both Ä and ä keeps them, and a new Ä counts as ä" with scenarios {
  scenarios.run(main.main, autostart: false, () => {
    write_file("core.tally", "pollen-tally 1\ngrain ä\ngrain Ä\ngrain Ä\n")
    first = begin()
    expect shows_count(first, 'Ä', 2) and shows_count(first, 'ä', 1)

    press(first, "Ä", "4 grains")
    expect shows_count(first, 'Ä', 2) and shows_count(first, 'ä', 2)

    press(first, backspace + backspace, "2 grains, 2 types")
    expect shows_count(first, 'Ä', 1) and shows_count(first, 'ä', 1) and quit(first) == 0

    second = begin()
    expect shows_count(second, 'Ä', 1) and shows_count(second, 'ä', 1)

    press(second, "{up}{ctrl_n}Alnus{enter}", "│ Ä Alnus ")
    press(second, ctrl_r + right + enter, "4 grains")
    expect quit(second) == 0 and saved_grains() == "äÄÄä"
  })
}
