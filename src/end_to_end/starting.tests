// What the program makes of its options and of the file that it finds, and what it refuses.
import server/scenarios { read_file, run_command, start_command, write_file }
import ../helpers
import ../helpers { ctrl_p, left }
import ../main
import ./driver { begin, quit, short_of, shows, shows_count, table_after, two_grains_and_zeros }

test "no file is made without a terminal, or for a precision that's out of range" with scenarios {
  scenarios.run(main.main, autostart: false, () => {
    piped = run_command("core.tally")
    expect piped.exit_code == 1 and piped.stderr.contains("can't use the terminal")

    fed = start_command("core.tally", piped_input: "p", has_terminal: true)
    expect fed.wait_for_exit(3s) == 1 and shows(fed, "can't use the terminal")

    refused = run_command("core.tally --precision 0")
    expect refused.exit_code == 2 and refused.stderr.contains("0.5 to 50 points")
    expect read_file("core.tally") is none
  })
}

test "a marker that's given wrongly is refused, and makes no file" with scenarios {
  scenarios.run(main.main, autostart: false, () => {
    (options, reason) = each(
      ("--marker l", "given together"),
      ("--added 1000 --volume 1", "given together"),
      ("--marker l --added 1000", "given together"),
      ("--marker ly --added 1000 --volume 1", "--marker takes"),
      ("--marker=\u{a0} --added 1000 --volume 1", "--marker takes"),
      ("--marker \u{10fee4} --added 1000 --volume 1", "--marker takes"),
      ("--marker l --added 0 --volume 1", "--added takes"),
      ("--marker l --added 1000 --volume 0", "--volume takes"),
      ("--marker l --added 1000 --volume 0.0005", "--volume takes"),
      ("--no-marker --marker l --added 1000 --volume 1", "--no-marker can't"),
      ("--no-marker --volume 1", "--no-marker can't"),
    )
    session = start_command("core.tally {options}", has_terminal: true)
    expect session.wait_for_exit(3s) == 2 and session.terminal_output().contains(reason)
    expect read_file("core.tally") is none
  })
}

test "a file that can't be made is reported" with scenarios {
  scenarios.run(main.main, autostart: false, () => {
    session = start_command("missing/core.tally", has_terminal: true)
    expect session.wait_for_exit(3s) == 1 and shows(session, "can't open the count")
  })
}

test "two sessions can't count into one file" with scenarios {
  scenarios.run(main.main, autostart: false, () => {
    first = begin()
    second = start_command("core.tally", has_terminal: true)
    first.type_text("p")
    second.type_text("a")
    expect second.wait_for_exit(3s) == 1 and shows(second, "open in another session")
    expect quit(first) == 0 and read_file("core.tally") == "pollen-tally 1\ngrain p\n"
  })
}

test "a file that can't be resumed is left alone" with scenarios {
  scenarios.run(main.main, autostart: false, () => {
    (contents, reason) = each(
      ("shopping list", "isn't a saved count"),
      ("pollen-tally 1\ngrian p\n", "line 2 is damaged"),
    )
    write_file("core.tally", contents)
    session = start_command("core.tally", has_terminal: true)
    expect session.wait_for_exit(3s) == 1 and shows(session, reason)
    expect read_file("core.tally") == contents
  })
}

test "a notice says that an unfinished line was left out" with scenarios {
  scenarios.run(main.main, autostart: false, () => {
    write_file("core.tally", "pollen-tally 1\ngrain p\ngra")
    expect shows(begin(), "last line was cut short")
  })
}

fn zeroed_after(kept_size: Size) -> Text {
  whole = "pollen-tally 1\n" + "grain p\n".repeat(400)
  whole.first_bytes(kept_size) + "\0".repeat(whole.size - kept_size)
}

test "a file that ends in more than 512 zeros is refused, and left alone" with scenarios {
  scenarios.run(main.main, autostart: false, () => {
    (contents, reason) = each(
      (zeroed_after(1024), "line 128 is damaged"),
      (zeroed_after(0), "it isn't a saved count"),
      (two_grains_and_zeros(513), "line 4 is damaged"),
    )
    write_file("core.tally", contents)
    session = start_command("core.tally", has_terminal: true)
    expect session.wait_for_exit(3s) == 1 and shows(session, reason)
    expect read_file("core.tally") == contents
  })
}

test "512 zeros are dropped as an unfinished line" with scenarios {
  scenarios.run(main.main, autostart: false, () => {
    write_file("core.tally", two_grains_and_zeros(512))
    session = begin()
    expect shows_count(session, 'p', 2) and shows(session, "last line was cut short")
    expect read_file("core.tally") == two_grains_and_zeros(0)
  })
}

test "--precision replaces what Ctrl-P set, and is saved in its turn" with scenarios {
  scenarios.run(main.main, autostart: false, () => {
    rows: List<Text> = ["p|2|66.7|9.4|99.2", "b|1|33.3|0.8|90.6", "Total|3"]
    expect table_after("a.tally -p 10", "ppb{left}{left}{ctrl_p}")[1..] == rows + [short_of("9.0")]
    expect table_after("a.tally")[1..] == rows + [short_of("9.0")]
    expect table_after("a.tally -p 10")[1..] == rows + [short_of("10.0")]
    expect table_after("a.tally")[1..] == rows + [short_of("10.0")]
  })
}

test "only the first mistake in a command is reported, and no file is made" with scenarios {
  scenarios.run(main.main, autostart: false, () => {
    (options, exit_code, message) = each(
      (
        "--precision 0 --marker l",
        2,
        "--precision takes 0.5 to 50 points, with at most one decimal (see --help)",
      ),
      (
        "--marker ly --added 0 --volume 0",
        2,
        "--marker takes one key that counts, such as a letter (see --help)",
      ),
      ("--no-marker", 1, "can't take the keys of none.tally: no such file or folder"),
    )
    session = start_command("a.tally {options} --like none.tally", has_terminal: true)
    expect session.wait_for_exit(3s) == exit_code
    expect session.terminal_output().trim() == "pollen-tally: {message}"
    expect read_file("a.tally") is none and read_file("none.tally") is none
  })
}
