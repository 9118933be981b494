// The helpers for this folder's tests, which run the real main on a simulated machine. Waiting
// takes no time there.
import extra/tui
import server/scenarios { HostProcess, becomes_true, read_file, start_command, wait }
import ../helpers { ctrl_n, ctrl_q, enter, right, spelled, up }
import ../journal

pub const not_enough = short_of("5.0")
pub const line_cut_short = "The file's last line was cut short, and is left out."

pub fn begin(arguments: Str = "core.tally") -> HostProcess {
  session = start_command(arguments, has_terminal: true)
  expect shows(session, "Pollen tally")
  session
}

pub fn screen_of(session: HostProcess) -> Text {
  var pane = tui.Pane.new(80, 24, 0)
  _ = pane.push(session.terminal_output().bytes)
  pane.frame(0).text()
}

pub fn shows(session: HostProcess, text: Str) -> Bool {
  becomes_true(3s, () => screen_of(session).contains(text))
}

// Whether the table has a row like this, for a type with no name.
pub fn shows_count(session: HostProcess, key: Char, count: Int) -> Bool {
  screen_of(session)
    .lines()
    .any(line => line.words().list().first_items(3).join(" ") == "│ {key} {count}")
}

pub fn bell_count(session: HostProcess) -> Int { session.terminal_output().count("\x07") }

pub fn press(session: HostProcess, keys: Str, expected: Str) {
  session.type_text(keys)
  expect shows(session, expected)
}

pub fn type_slowly(session: HostProcess, keys: Str, gap: Duration) {
  for char in keys.chars {
    session.type_text("{char}")
    wait(gap)
  }
}

pub fn tap_and_name(key: Char, name: Str) -> Text { "{key}{up}{ctrl_n}{name}{enter}" }

pub fn quit(session: HostProcess) -> Int? {
  session.type_text(ctrl_q + right + enter)
  session.wait_for_exit(3s)
}

// Quits, and returns the table that's printed, with a bar for each tab.
pub fn table_at_quit(session: HostProcess) -> List<Text> {
  expect quit(session) == 0
  output = session.terminal_output()
  start = output.find_bytes("Type\t") else panic("no table was printed")
  output[start..].lines().map(line => line.replace("\t", "|"))
}

pub fn table_after(arguments: Str, keys: Str = "") -> List<Text> {
  session = begin(arguments)
  session.type_text(keys)
  table_at_quit(session)
}

// The last line of that table, for a count that isn't finished.
pub fn short_of(points: Str) -> Text {
  "Not yet enough for ±{points} points, by 95% Clopper–Pearson exact intervals."
}

pub fn saved_grains() -> Text { spelled(journal.read(read_file("core.tally") else "").tally) }

pub fn two_grains_and_zeros(count: Size) -> Text {
  "pollen-tally 1\ngrain p\ngrain p\n" + "\0".repeat(count)
}
