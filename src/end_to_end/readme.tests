// The example in README.md, as it's shown there.
import server/scenarios
import ../helpers { backspace, ctrl_n, enter, up }
import ../main
import ./driver { not_enough, short_of, table_after }

test "README.md's first count prints the table that's shown, and its other commands run"
    with scenarios {
  scenarios.run(main.main, autostart: false, () => {
    expect table_after("10cm.tally", "ppppppbbx{backspace}{up}{ctrl_n}Betula{enter}") == [
      "Type|Count|%|Low|High",
      "p|6|75.0|34.9|96.9",
      "b Betula|2|25.0|3.1|65.1",
      "Total|8",
      not_enough,
    ]
    expect table_after("10cm.tally --precision 2.5")[3..] == ["Total|8", short_of("2.5")]
    expect table_after("20cm.tally --like 10cm.tally", "b")[1].starts_with("b Betula|1|")
    expect table_after("30cm.tally --marker l --added 20848 --volume 1.5")
      .has("Marker: 20848 added to 1.5 cm³")
  })
}
