// --like, which gives a count the keys of another.
import server/scenarios { read_file, remove_file, run_command, start_command, write_file }
import ../helpers { backspace, ctrl_o, ctrl_p, ctrl_r, left, up }
import ../journal
import ../main
import ../tally { TypeKey }
import ./driver {
  begin, bell_count, line_cut_short, press, quit, screen_of, short_of, shows, table_after,
  table_at_quit, tap_and_name, two_grains_and_zeros,
}

const first_sample = "a.tally --precision 10 --marker l --added 20848 --volume 1"
const like_first = "b.tally --like a.tally"
const short_of_ten = short_of("10.0")

const keys_differ = "Some of this count's keys differ from --like's, and stay as you left them."

const second_keys = "ppppppqqfffflll"

const second_table: List<Text> = [
  "Type|Count|%|Low|High",
  "p Pinus|6|75.0|34.9|96.9",
  "q Quercus|2|25.0|3.1|65.1",
  "Total|8",
  "Outside the sum",
  "f Filicales|4|33.3|9.9|65.2",
  "l Lycopodium|3|27.3|6.0|61.0",
  short_of_ten,
]

// Makes a.tally, and returns what it holds.
fn count_first_sample() -> Text {
  keys = [
    tap_and_name('p', "Pinus"),
    tap_and_name('b', "Betula"),
    tap_and_name('l', "Lycopodium"),
    tap_and_name('f', "Filicales") + up + ctrl_o,
    tap_and_name('q', "Quercus") + backspace,
    "g",
  ]
  _ = table_after(first_sample, keys.join(""))
  read_file("a.tally") else panic("the count was just saved")
}

test "--like brings no grain, and what it brings is saved without a tap" with scenarios {
  scenarios.run(main.main, autostart: false, () => {
    _ = count_first_sample()
    expect table_after(like_first) == ["Type|Count|%|Low|High", "Total|0", short_of_ten]

    remove_file("a.tally")
    resumed = begin("b.tally")
    press(resumed, "b", "│ b Betula ")
    expect shows(resumed, "need ±10.0")
  })
}

test "--like lists no type, and leaves Ctrl-R nothing to put back" with scenarios {
  scenarios.run(main.main, autostart: false, () => {
    _ = count_first_sample()
    session = begin(like_first)
    press(session, ctrl_r, "Tap any letter for the first grain.")
    expect not shows(session, "Put back")
  })
}

test "--like puts the other's marker outside the sum, and changes nothing the second time"
    with scenarios {
  scenarios.run(main.main, autostart: false, () => {
    _ = count_first_sample()
    expect table_after(like_first, second_keys) == second_table

    saved = read_file("b.tally")
    expect table_after(like_first) == second_table and read_file("b.tally") == saved
  })
}

test "--precision and the marker's options work with --like" with scenarios {
  scenarios.run(main.main, autostart: false, () => {
    _ = count_first_sample()
    printed = table_after("{like_first} --precision 2.5 --marker l --added 1001 --volume 2", "pppl")
    expect printed == [
      "Type|Count|%|Low|High|Per cm³|Low|High",
      "p Pinus|3|100.0|29.2|100.0|1502|120|82917",
      "Total|3||||1502|120|82917",
      "Marker: 1001 added to 2 cm³",
      "l Lycopodium|1",
      short_of("2.5"),
    ]
    expect table_after(like_first) == printed
    expect table_after("{like_first} --no-marker")[2..5]
      == ["Total|3", "Outside the sum", "l Lycopodium|1|25.0|0.6|80.6"]
  })
}

test "the first grain of a type that --like named is a new type" with scenarios {
  scenarios.run(main.main, autostart: false, () => {
    _ = count_first_sample()
    session = begin(like_first)
    press(session, "p", "1 grain, 1 type")
    expect bell_count(session) == 1

    press(session, "p".repeat(99), "│ Sum: 100 grains, 1 type   KEEP COUNTING")
    press(session, "p", "█ Sum: 101 grains, 1 type   ENOUGH")
    press(session, "b", "│ Sum: 102 grains, 2 types   KEEP COUNTING")
    expect bell_count(session) == 2 and quit(session) == 0
    for line in ["p Pinus\t101\t99.0\t94.6\t100.0", "b Betula\t1\t1.0\t0.0\t5.4"] {
      expect session.terminal_output().contains(line)
    }
  })
}

test "keys can be changed and passed on again, which leaves the first count alone" with scenarios {
  scenarios.run(main.main, autostart: false, () => {
    original = count_first_sample()
    _ = table_after(like_first, tap_and_name('p', "Picea"))
    expect table_after("c.tally --like b.tally", "pb")[1..]
      == ["p Picea|1|50.0|1.2|98.8", "b Betula|1|50.0|1.2|98.8", "Total|2", short_of_ten]
    expect read_file("a.tally") == original
  })
}

test "a count that's resumed with --like keeps its own names, sum and precision" with scenarios {
  scenarios.run(main.main, autostart: false, () => {
    _ = count_first_sample()
    keys = tap_and_name('p', "Picea") + "f{up}{ctrl_o}b{up}{ctrl_o}l{each("", left + ctrl_p)}"
    printed = table_after(each(like_first, "b.tally"), keys)
    expect table_after(like_first) == printed
  })
}

test "a notice shows if a key differs from the other count's, which may only have tapped it"
    with scenarios {
  scenarios.run(main.main, autostart: false, () => {
    _ = count_first_sample()
    (arguments, keys, differs) = each(
      (like_first, tap_and_name('p', "Picea"), true),
      (like_first, "p{up}{ctrl_o}", true),
      (like_first, "f{up}{ctrl_o}", true),
      ("b.tally", "p", true),
      (like_first, "pg{up}{ctrl_o}", true),
      (like_first, "p" + tap_and_name('g', "Gramineae"), true),
      (like_first, "pfl" + tap_and_name('a', "Alnus"), false),
      (like_first, "pg" + tap_and_name('z', "Zea") + up + ctrl_o, false),
    )
    printed = table_after(arguments, keys)
    resumed = begin(like_first)
    expect shows(resumed, keys_differ) == differs and table_at_quit(resumed) == printed
  })
}

test "the notices that keys differ and that the last line was cut short show together"
    with scenarios {
  scenarios.run(main.main, autostart: false, () => {
    _ = count_first_sample()
    _ = table_after(like_first, tap_and_name('p', "Picea"))
    write_file("b.tally", ((read_file("b.tally") else "").bytes) + "gra")
    resumed = begin(like_first)
    expect shows(resumed, keys_differ) and shows(resumed, line_cut_short)
    expect shows(resumed, "Latest ‹ p Picea")

    press(resumed, "p", "Backspace undo")
    expect not shows(resumed, keys_differ) and not shows(resumed, line_cut_short)
  })
}

test "a marker is compared as a key outside the sum" with scenarios {
  scenarios.run(main.main, autostart: false, () => {
    marker = "--marker l --added 100 --volume 1"
    for path in ["c.tally", "d.tally"] { _ = table_after("{path} {marker}", "pl") }
    same = begin("d.tally {marker} --like c.tally")
    expect not shows(same, keys_differ) and quit(same) == 0

    unmarked = begin("d.tally --no-marker --like c.tally")
    expect shows(unmarked, keys_differ)
    expect table_at_quit(unmarked)[1..4] == ["p|1|50.0|1.2|98.8", "l|1|50.0|1.2|98.8", "Total|2"]
  })
}

type Line = grain | undo | pinus | picea | move_out | move_in | marker
type Lines = List<(Line, Bool)> where it.size <= 5
type MarkerOption = keep | replace | remove

// A saved count of two keys, so that two of these have some in common.
fn file_of(lines: Lines) -> Text {
  var text = "pollen-tally 1\n"
  for (line, is_p) in lines {
    key = if is_p { "p" } else { "l" }
    text.add(match line {
      :grain => "grain {key}\n"
      :undo => "undo\n"
      :pinus => "name {key} Pinus\n"
      :picea => "name {key} Picea\n"
      :move_out => "move-out {key}\n"
      :move_in => "move-in {key}\n"
      :marker => "marker {key} 100 1\n"
    })
  }

  text
}

test "each notice shows just when it's true of the count that the options leave" (
  other_lines: Lines,
  own_lines: Lines,
  option: MarkerOption,
  is_cut_short: Bool,
) with scenarios {
  set_time_limit(120s)
  scenarios.run(main.main, autostart: false, () => {
    write_file("a.tally", file_of(other_lines))
    write_file("b.tally", file_of(own_lines) + if is_cut_short { "gra" } else { "" })
    session = begin(
      like_first + match option {
        :keep => ""
        :replace => " --marker l --added 5 --volume 1"
        :remove => " --no-marker"
      }
    )

    screen = screen_of(session)
    expect quit(session) == 0
    other = journal.read(file_of(other_lines)).tally
    own = journal.read(read_file("b.tally") else "").tally
    keys: [TypeKey; 2] = ['p', 'l']
    differs = keys.any(key => {
      theirs = (other.label(key), other.group_of(key) is :sum)
      is_compared = other.has_found(key) or theirs != ("{key}", true)
      is_compared and theirs != (own.label(key), own.group_of(key) is :sum)
    })

    expect screen.contains(keys_differ) == differs
    expect screen.contains(line_cut_short) == is_cut_short
  })
}

test "the other count may be open, and goes on saving" with scenarios {
  scenarios.run(main.main, autostart: false, () => {
    original = count_first_sample()
    first = begin("a.tally")
    first.type_text("p")
    expect table_after(like_first, second_keys) == second_table

    first.type_text("b")
    expect quit(first) == 0 and read_file("a.tally") == "{original}grain p\ngrain b\n"
  })
}

test "the other count's unfinished line is left out, and left there" with scenarios {
  scenarios.run(main.main, autostart: false, () => {
    cut_short = count_first_sample() + "name p Pic"
    write_file("a.tally", cut_short)
    expect table_after(like_first, "p")[1].starts_with("p Pinus|1|")
    expect read_file("a.tally") == cut_short
  })
}

test "if the other count is missing or damaged, no file is made or changed" with scenarios {
  scenarios.run(main.main, autostart: false, () => {
    var lines = count_first_sample().lines().map(line => "{line}\n")
    lines[2] = "nonsense\n"
    cases: List<(Text?, Text)> = [
      (none, "no such file"),
      (lines.join(""), "line 3 is damaged"),
      ("shopping list", "it isn't a saved count"),
      (two_grains_and_zeros(513), "line 4 is damaged"),
    ]
    (other, reason) = cases[each(0..cases.size)]
    if other is some(text) { write_file("a.tally", text) } else { remove_file("a.tally") }

    // Opening this one would cut its last line off.
    own: Text? = if each(true, false) { "pollen-tally 1\ngrain p\ngra" } else { none }
    if own is some(text) { write_file("b.tally", text) }

    session = start_command(like_first, has_terminal: true)
    expect session.wait_for_exit(3s) == 1 and shows(session, "a.tally: {reason}")
    expect read_file("a.tally") == other and read_file("b.tally") == own
  })
}

test "a count can't be like itself" with scenarios {
  scenarios.run(main.main, autostart: false, () => {
    if each(true, false) { write_file("a.tally", "pollen-tally 1\ngrain p\ngra") }
    original = read_file("a.tally")
    reason = if original is none { "a.tally: no such file" } else { "this count's own file" }
    session = start_command("{each("a.tally", "./a.tally")} --like a.tally", has_terminal: true)
    expect session.wait_for_exit(3s) == 1 and shows(session, reason)
    expect read_file("a.tally") == original
  })
}

test "--help describes --like" with scenarios {
  scenarios.run(main.main, autostart: false, () => {
    expect run_command("--help").stdout.contains("--like OTHER")
  })
}
