// Types outside the sum, the marker and the concentration.
import server/scenarios { becomes_true, power_loss, read_file }
import ../helpers { ctrl_n, ctrl_o, enter, up }
import ../main
import ./driver {
  begin, bell_count, not_enough, press, quit, short_of, shows, shows_count, table_after,
}

const spiked = "core.tally --marker L --added 20848 --volume 1.50"

fn spiked_keys() -> Text {
  pollen = "p".repeat(60) + "b".repeat(30) + "f".repeat(10) + up + ctrl_o
  pollen + "l".repeat(40) + "{up}{ctrl_n}Lycopodium{enter}{up}{ctrl_o}"
}

test "a type that's moved out of the sum is still out when the count is resumed" with scenarios {
  scenarios.run(main.main, autostart: false, () => {
    printed = table_after("core.tally", "ppppppbbf{up}{ctrl_o}fff")
    expect printed == [
      "Type|Count|%|Low|High",
      "p|6|75.0|34.9|96.9",
      "b|2|25.0|3.1|65.1",
      "Total|8",
      "Outside the sum",
      "f|4|33.3|9.9|65.2",
      not_enough,
    ]
    expect table_after("core.tally") == printed
    expect table_after("core.tally", up + ctrl_o)[1..]
      == ["p|6|50.0|21.0|79.0", "f|4|33.3|9.9|65.2", "b|2|16.7|2.0|48.5", "Total|12", not_enough]
  })
}

test "Ctrl-O alone rings, and a tap after the arrow leaves it nothing to move" with scenarios {
  scenarios.run(main.main, autostart: false, () => {
    session = begin()
    press(session, "pf", "2 grains")
    earlier = bell_count(session)
    session.type_text(ctrl_o)
    expect becomes_true(3s, () => bell_count(session) == earlier + 1)

    press(session, "{up}o{ctrl_o}", "3 grains, 3 types")
    expect quit(session) == 0
    expect read_file("core.tally") == "pollen-tally 1\ngrain p\ngrain f\ngrain o\n"
  })
}

test "a count with a marker prints its concentrations, and again when it's resumed" with scenarios {
  scenarios.run(main.main, autostart: false, () => {
    printed = table_after(spiked, spiked_keys())
    expect printed == [
      "Type|Count|%|Low|High|Per cm³|Low|High",
      "p|60|66.7|55.9|76.3|20848|13732|31972",
      "b|30|33.3|23.7|44.1|10424|6244|17195",
      "Total|90||||31272|21287|46795",
      "Outside the sum",
      "f|10|10.0|4.9|17.7|3475|1544|7097",
      "Marker: 20848 added to 1.5 cm³",
      "l Lycopodium|40",
      not_enough,
    ]
    expect table_after("core.tally") == printed
  })
}

test "the marker can be replaced or removed, and a former one goes back to where it was"
    with scenarios {
  scenarios.run(main.main, autostart: false, () => {
    _ = table_after(spiked, spiked_keys())
    replaced = table_after("core.tally --marker f --added 500 --volume 1")
    expect replaced[1].starts_with("p|60|") and replaced[2].starts_with("l Lycopodium|40|")
    expect replaced[3].starts_with("b|30|")
    expect replaced[4..]
      == ["Total|130||||6500|3406|14206", "Marker: 500 added to 1 cm³", "f|10", not_enough]

    removed = table_after("core.tally --no-marker")
    expect removed[0] == "Type|Count|%|Low|High" and removed.size == 8
    expect removed[4..6] == ["Total|130", "Outside the sum"] and removed[6].starts_with("f|10|")
    expect table_after("core.tally") == removed
  })
}

test "the concentration comes with the first marker, and can lose its upper end" with scenarios {
  scenarios.run(main.main, autostart: false, () => {
    unmarked = table_after("core.tally --marker l --added 1001 --volume 2", "ppp")
    expect unmarked[1..3] == ["p|3|100.0|29.2|100.0|||", "Total|3||||||"] and unmarked[4] == "l|0"
    expect table_after("core.tally", "l")[2] == "Total|3||||1502|120|82917"

    enough = table_after("core.tally", "p".repeat(297))
    expect enough[2] == "Total|300||||150150|25841|" and enough[5].starts_with("Enough")
    expect shows(begin(), "YOU CAN STOP")
  })
}

test "any key that counts can be the marker, which is saved before the first tap" with scenarios {
  scenarios.run(main.main, autostart: false, () => {
    (given, key) = each(("-", '-'), ("=", '='), ("7", '7'), ("Ä", 'ä'))
    session = begin("core.tally --marker {given} --added 100000000 --volume 0.001")
    expect shows(session, " saved ") and shows_count(session, key, 0)
    power_loss()
    expect read_file("core.tally") == "pollen-tally 1\nmarker {key} 100000000 0.001\n"
  })
}

test "a key's earlier grains become markers, and zeros after an option's decimals don't matter"
    with scenarios {
  scenarios.run(main.main, autostart: false, () => {
    _ = table_after("a.tally --no-marker --precision 2.50", "ppl")
    expect table_after("a.tally --marker l --added 100 --volume 2.50000")[1..] == [
      "p|2|100.0|15.8|100.0|80|4|4960",
      "Total|2||||80|4|4960",
      "Marker: 100 added to 2.5 cm³",
      "l|1",
      short_of("2.5"),
    ]
  })
}
