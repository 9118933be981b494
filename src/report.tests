import csv
import ./helpers { tally_of, with_marker }
import ./interval { clopper_pearson }
import ./spike { Spike }
import ./tally { Marker }

test "the report has every type, and the advice" {
  var tally = tally_of("a" + "p".repeat(19))
  tally.apply(:name('p', "Pinus"))
  expect report(tally).lines() == [
    "Type\tCount\t%\tLow\tHigh",
    "p Pinus\t19\t95.0\t75.1\t99.9",
    "a\t1\t5.0\t0.1\t24.9",
    "Total\t20",
    "Not yet enough for ±5.0 points, by 95% Clopper–Pearson exact intervals.",
  ]
  expect report(tally_of("p".repeat(101))).contains("\nEnough for")
}

test "the types outside the sum follow the total" {
  expect report(tally_of("ppppppbbffff", moved_out: "f")).lines() == [
    "Type\tCount\t%\tLow\tHigh",
    "p\t6\t75.0\t34.9\t96.9",
    "b\t2\t25.0\t3.1\t65.1",
    "Total\t8",
    "Outside the sum",
    "f\t4\t33.3\t9.9\t65.2",
    "Not yet enough for ±5.0 points, by 95% Clopper–Pearson exact intervals.",
  ]
}

test "an outside type with no grains leaves no trace" {
  expect report(tally_of("ppb", moved_out: "f")) == report(tally_of("ppb"))
}

fn lines_with_marker(keys: Str) -> List<Text> {
  tally = with_marker(tally_of(keys), 'l', Spike { added: 1001, volume: 2 })
  report(tally).lines().map(line => line.replace("\t", "|"))
}

test "with a marker, a cell that has no value is empty" {
  expect lines_with_marker("ppp")[..5] == [
    "Type|Count|%|Low|High|Per cm³|Low|High",
    "p|3|100.0|29.2|100.0|||",
    "Total|3||||||",
    "Marker: 1001 added to 2 cm³",
    "l|0",
  ]
  expect lines_with_marker("pppl")[2] == "Total|3||||1502|120|82917"
  expect lines_with_marker("p".repeat(300) + "l")[2] == "Total|300||||150150|25841|"
  expect lines_with_marker("l")[1] == "Total|0||||0|0|19520"  // 0 of 1 is 0 to 97.5%.
}

test "a spreadsheet doesn't run the marker's label as a formula" {
  tally = with_marker(tally_of("=p"), '=', Spike { added: 1, volume: 1 })
  expect csv.rows(report(tally), '\t')[4] == ["'=", "1"]
}

test "a spreadsheet reads each type as one row, and runs none as a formula" {
  key = each('"', '=', '+', '@')
  var tally = tally_of("{key}{key}p")
  tally.apply(:name(key, each("Pinus", "\"Pinus\" type")))
  rows = csv.rows(report(tally), '\t')
  expect rows.size == 5 and rows[2] == ["p", "1", "33.3", "0.8", "90.6"]
  expect rows[1][1..] == ["2", "66.7", "9.4", "99.2"]
    and rows[1][0].trim_prefix("'") == tally.label(key)
  expect rows[1][0][0] is not '=' | '+' | '@'
}

type Kind = a | b | c | d
type Step = tap(Kind, u8) | undo(u8) | move_out(Kind) | move_in(Kind) | mark(Kind, Spike) | unmark
type Steps = List<Step> where it.size <= 12

// A plain version of the count, which shares only the binomial interval and its text with the code.
type Model { grains: List<Kind> = [], moved: List<Kind> = [], marker: (Kind, Spike)? = none }

fn Model.count(self, kind: Kind) -> Int { @grains.count(grain => grain == kind) }

fn Model.is_marker(self, kind: Kind) -> Bool { @marker is some((marked, _)) and marked == kind }

fn Model.is_in_sum(self, kind: Kind) -> Bool { not @is_marker(kind) and not @moved.has(kind) }

fn Model.per_cm3(self, count: Int) -> Text {
  (kind, spike) = @marker else return ""
  (m, n, v) = (@count(kind), 1000 * spike.added, spike.volume.units)
  if m == 0 { return "|||" }
  ends = clopper_pearson(count, count + m)
  high = if ends.high == 1000 { "" } else { "{(ends.high * n).ceil_div((1000 - ends.high) * v)}" }
  "|{(2 * count * n + m * v) / (2 * m * v)}|{ends.low * n / ((1000 - ends.low) * v)}|{high}"
}

fn Model.row(self, kind: Kind, total: Int) -> Text {
  count = @count(kind)
  ends = clopper_pearson(count, total)
  share = "{share_text(count, total)}|{percent_text(ends.low)}|{percent_text(ends.high)}"
  "{kind.name}|{count}|{share}{@per_cm3(count)}"
}

// The lines between the heading and the advice.
fn Model.lines(self) -> List<Text> {
  sum = @grains.count(kind => @is_in_sum(kind))
  ranked = Set.of(@grains).keys().sorted_by(kind => -@count(kind))
  var lines = ranked.filter(kind => @is_in_sum(kind)).map(kind => @row(kind, sum))
  lines.push(if @marker is none { "Total|{sum}" } else { "Total|{sum}|||{@per_cm3(sum)}" })

  outside = ranked.filter(kind => not @is_in_sum(kind) and not @is_marker(kind))
  if not outside.is_empty() { lines.push("Outside the sum") }
  for kind in outside { lines.push(@row(kind, sum + @count(kind))) }
  if @marker is some((kind, spike)) {
    volume = "{F64(spike.volume.units) / 1000.0}"
    lines.extend(["Marker: {spike.added} added to {volume} cm³", "{kind.name}|{@count(kind)}"])
  }

  lines
}

fn Kind.key(self) -> tally.TypeKey { Char(@name[0]) }

test "the table agrees with a plain version, and the advice with a count of the sum alone" (
  steps: Steps,
) {
  var count = Tally.new(), model = Model {}
  for step in steps {
    match step {
      :tap(kind, times) => for _ in 0..times {
        count.apply(:grain(kind.key()))
        model.grains.push(kind)
      }
      :undo(times) => for _ in 0..times {
        count.apply(:undo)
        _ = model.grains.pop()
      }
      :move_out(kind) => {
        count.apply(:move_out(kind.key()))
        model.moved.push(kind)
      }
      :move_in(kind) => {
        count.apply(:move_in(kind.key()))
        model.moved.retain(moved => moved != kind)
      }
      :mark(kind, spike) => {
        count.apply(:set_marker(Marker { key: kind.key(), spike }))
        model.marker = (kind, spike)
      }
      :unmark => {
        count.apply(:remove_marker)
        model.marker = none
      }
    }

    printed = report(count).lines().map(line => line.replace("\t", "|"))
    expect printed[1..printed.size - 1] == model.lines()

    sum_alone = model.grains.filter(kind => model.is_in_sum(kind)).map(kind => kind.name).join("")
    expect printed[printed.size - 1] == report(tally_of(sum_alone)).lines().last()
    expect break_down(count).summary == break_down(tally_of(sum_alone)).summary
  }
}
