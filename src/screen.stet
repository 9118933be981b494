// Draws the whole screen from the app's state.
import extra/tui { Frame, Run, Style }
import ./advice { Summary, quiet_run_needed }
import ./app { App, Choice, Question }
import ./breakdown { Breakdown, break_down, outside_heading }
import ./curve
import ./interval { percent_text }
import ./spike { Concentration }
import ./styles { faint, met, plain, put_right, strong, unmet }
import ./tally { Group, Tally, TypeKey }
import ./type_table

const key_help = "Backspace undo · ^Q quit · ↑↓ name a type · ←→ precision · ^R put back"

// The rows of advice above the table.
const advice_rows = 3

// The table is never made narrower than this to fit the curve beside it.
const table_width = 46
const curve_width = 22
const gap = 3

// A longer name is cut short in the list of recent taps, and in questions.
const widest_tap = 12

pub fn draw(edit frame: Frame, app: App) {
  breakdown = break_down(app.tally)
  draw_border(edit frame, breakdown.summary.can_stop())
  draw_title(edit frame, app)

  var inside = Frame.new((max(frame.columns - 4, 0), max(frame.rows - 2, 0)))
  draw_advice(edit inside, breakdown.summary, app.tally)

  // These are above the table, so that no number of types can push them off the screen.
  totals = other_totals(breakdown, app.tally)
  for at, line in totals { inside.put(0, advice_rows + at, line, plain) }

  // Below the table are the latest taps, and then the prompt or a row for each notice.
  header_rows = advice_rows + totals.size + 1
  footer_rows = 1 + max(app.notices.size, 1)
  var body = Frame.new((inside.columns, max(inside.rows - header_rows - footer_rows, 0)))
  draw_body(edit body, breakdown, app)
  inside.put_frame(0, header_rows, body)

  if inside.rows > header_rows {
    inside.put_row(0, inside.rows - footer_rows, recent_taps(app.tally, inside.columns))
  }

  if inside.rows > 1 { draw_prompt(edit inside, app) }
  frame.put_frame(2, 1, inside)
}

// The curve goes beside the table if there's room, and otherwise below it.
fn draw_body(edit frame: Frame, breakdown: Breakdown, app: App) {
  (columns, rows) = (frame.columns, frame.rows)
  is_wide = columns >= table_width + gap + curve_width
  (table_columns, table_rows) = if is_wide {
    (max(table_width, columns * 3 / 5), rows)
  } else {
    (columns, rows * 3 / 5)
  }

  (curve_left, curve_top) = if is_wide { (table_columns + gap, 0) } else { (0, table_rows) }

  var table_frame = Frame.new((table_columns, table_rows))
  type_table.draw(edit table_frame, breakdown, app.tally, app.selection())
  frame.put_frame(0, 0, table_frame)

  var curve_frame = Frame.new((columns - curve_left, rows - curve_top))
  curve.draw(edit curve_frame, breakdown.summary)
  frame.put_frame(curve_left, curve_top, curve_frame)
}

// The shape changes with the color, for a terminal or a reader that can't tell colors apart.
fn draw_border(edit frame: Frame, can_stop: Bool) {
  style = Style { color: if can_stop { :green } else { :blue } }
  [top_left, top, top_right, side, bottom_left, bottom, bottom_right] = if can_stop {
    ["█", "█", "█", "█", "█", "█", "█"]
  } else {
    ["╭", "─", "╮", "│", "╰", "─", "╯"]
  }

  span = max(frame.columns - 2, 0)
  for row in 0..frame.rows {
    frame.put(0, row, side, style)
    frame.put(frame.columns - 1, row, side, style)
  }

  frame.put(0, 0, "{top_left}{top.repeat(span)}{top_right}", style)
  frame.put(0, frame.rows - 1, "{bottom_left}{bottom.repeat(span)}{bottom_right}", style)
}

fn draw_title(edit frame: Frame, app: App) {
  status = if app.save_failure is some(reason) {
    Run { text: " NOT SAVED: {reason} ", style: Style { color: :red, bold: true, reverse: true } }
  } else if app.is_saved() {
    Run { text: " saved ", style: faint }
  } else if app.mode is :naming(..) {
    Run { text: " NAME NOT SAVED ", style: unmet }
  } else {
    Run { text: " saving ", style: faint }
  }

  room = max(frame.columns - tui.display_width(status.text) - 7, 0)
  frame.put(2, 0, " {tui.truncate("Pollen tally · {app.title}", room)} ", strong)
  put_right(edit frame, frame.columns - 2, 0, status.text, status.style)
}

fn draw_advice(edit frame: Frame, summary: Summary, tally: Tally) {
  scope = if tally.leaves_types_out() { "Sum: " } else { "" }
  totals =
    "{summary.total.with_noun("grain", "grains")}, {summary.types.size.with_noun("type", "types")}"
  verdict = if summary.can_stop() {
    Run { text: "ENOUGH: YOU CAN STOP", style: met }
  } else {
    Run { text: "KEEP COUNTING", style: strong }
  }

  frame.put_row(0, 0, [Run { text: "{scope}{totals}   ", style: strong }, verdict])

  widest = summary.types.map(row => row.margin).max()
  reached = if widest is some(margin) {
    "±{percent_text(margin)} points at worst"
  } else {
    "no intervals yet"
  }

  put_condition(
    edit frame,
    1,
    summary.is_precise,
    "Precision: {reached}, need ±{percent_text(tally.precision)}",
  )

  quiet = "none for {summary.quiet_run.with_noun("grain", "grains")}"
  put_condition(
    edit frame,
    2,
    summary.are_new_types_rare(),
    "New types: {quiet}, need {quiet_run_needed}",
  )
}

fn other_totals(breakdown: Breakdown, tally: Tally) -> List<Text> {
  if not tally.leaves_types_out() { return [] }
  others = breakdown.outside.sum(row => row.count)
  marker = breakdown.marker else return [not_in_sum_text(others)]
  parts = "{marker.count.with_noun("marker", "markers")}, {others.with_noun("other", "others")}"
  [
    "{not_in_sum_text(marker.count + others)} ({parts})",
    "Sum per cm³: {concentration_text(breakdown.concentration(breakdown.summary.total))}",
  ]
}

fn not_in_sum_text(count: Int) -> Text { "{outside_heading}: {count.with_noun("grain", "grains")}" }

fn concentration_text(concentration: Concentration?) -> Text {
  found = concentration else return "unknown until a marker is counted"
  high = if found.high is some(end) { "–{end.text().with_commas()}" } else { " or more" }
  "{found.estimate.text().with_commas()} ({found.low.text().with_commas()}{high})"
}

fn put_condition(edit frame: Frame, row: Int, is_met: Bool, text: Str) {
  mark = if is_met { Run { text: "✓ ", style: met } } else { Run { text: "✗ ", style: unmet } }
  frame.put_row(0, row, [mark, Run { text }])
}

// As many whole entries as fit, the latest first. The one that Backspace would undo is highlighted.
fn recent_taps(tally: Tally, width: Size) -> List<Run> {
  var runs: List<Run> = [Run { text: "Latest", style: faint }], is_next_to_undo = true
  for tap in reverse tally.taps {
    label = tui.truncate(tally.label(tap.key), widest_tap)
    entry = if tap.counts() {
      Run { text: label, style: Style { reverse: is_next_to_undo } }
    } else {
      Run { text: "undid {label}", style: Style { dim: true, strike: true } }
    }

    longer = runs + [Run { text: " ‹ ", style: faint }, entry]
    if tui.row_width(longer) > width { break }
    runs = longer
    if tap.counts() { is_next_to_undo = false }
  }

  runs
}

fn draw_prompt(edit frame: Frame, app: App) {
  row = frame.rows - 1
  frame.put(0, row, " ".repeat(frame.columns), plain)
  match app.mode {
    :counting if not app.notices.is_empty() => for at, notice in app.notices {
      frame.put(0, frame.rows - app.notices.size + at, notice.message, unmet)
    }
    :naming(key, draft) => draw_name_entry(edit frame, key, draft)
    :counting | :ended => frame.put(0, row, key_help, faint)
    :asking(question) =>
      frame.put(0, row, " {question_text(question, app.tally)} ", Style { reverse: true })
  }
}

// This covers the latest taps too, since it has to be noticed at a glance.
fn draw_name_entry(edit frame: Frame, key: TypeKey, draft: Str) {
  banner = " NOT COUNTING. Enter saves the name · Esc cancels · ^T counts it as grains"
  frame.put(0, frame.rows - 2, banner + " ".repeat(frame.columns), Style {
    color: :magenta,
    bold: true,
    reverse: true,
  })

  // A long name scrolls, so that its end is always in sight.
  entry = "Name for {key}: {draft}█"
  frame.put(min(frame.columns - tui.display_width(entry), 0), frame.rows - 1, entry, strong)
}

fn question_text(question: Question, tally: Tally) -> Text {
  match question {
    :quit(choice) => "Quit? {choice_text(choice)}, or just keep counting"
    :set_precision(wanted) => "Aim for ±{percent_text(wanted)} points? ^P confirms, ←→ adjust"
    :put_back(run, choice) => {
      undone = tally.taps.filter(tap => tap.undone_at == run)
      keys = tui.truncate(undone.map(tap => "{tap.key}").join(""), widest_tap)
      grains = undone.size.with_noun("grain", "grains")
      "Put back {grains} ({keys})? {choice_text(choice)}, ^R older"
    }
    :selected(key) => {
      label = tui.truncate(tally.label(key), widest_tap)
      "Name {label}? ^N confirms, {move_offer(tally.group_of(key))}↑↓ choose another"
    }
  }
}

table move_offer(group: Group) -> Str {
  :sum     => "^O moves out of the sum, "
  :outside => "^O moves into the sum, "
  :marker  => ""
}

table choice_text(choice: Choice) -> Str {
  :no  => "[No] Yes · → for Yes"
  :yes => "No [Yes] · Enter confirms"
}
