// Tells the Esc key from the start of a special key, before the terminal library reads either.
//
// A terminal sends an arrow as Esc, [ and a letter. The library waits 50 ms for each part, and a
// second for the rest of a longer sequence, so it would swallow quick taps after a stray Esc. But a
// terminal sends the parts together, and fingers can't. So an Esc that's followed by a short pause
// is passed on in a form that can't begin anything.
import queue { Queue }
import screen_io { ScreenIo }
import tasks
import extra/tui { InputParser }

const escape = "\x1b"

// The Esc key in kitty's keyboard protocol, which the library reads from any terminal.
const whole_escape = "\x1b[27u"

// What can come after Esc in a sequence.
const openers = ascii_set("[O]P_")

// Longer than a gap inside a terminal's sequence, and shorter than the one between two taps.
const pause = 10ms

const paste_end = "\x1b[201~"

// A slow paste can't be told from one whose end was lost, so this much quiet ends either.
const paste_pause = 1s

const read_size = 4096

// `held` is an Esc, perhaps with an opener, that has just arrived. `parser` follows what the
// library has been given, to know when that's inside a paste.
type Filter { held: List<u8> = [], parser: InputParser = InputParser.new(1 << 16) }

// The bytes that have been read, and that the library hasn't asked for yet.
pub shared port Typed = Queue<u8> { handle }

fn typed(take request: queue.Request<u8>) -> queue.Response<u8> { Typed.handle(request) }

pub fn new_queue() -> Queue<u8> { Queue<u8>.new(1 << 16) }

// Gives the library what `listen` has read.
pub data Keyboard {}

pub Keyboard is ScreenIo {
  forward size, palette, is_full_screen, hold, release, draw, write, wait_for_resize, suspend

  fn read(self, max_bytes: Size) -> ScreenIo.read {
    match queue.pop_many(typed, max_bytes) {
      :ok(bytes) => :bytes(bytes)
      :done => :closed
      :not_yet => if tasks.cancel_reason() is some(:timed_out) { :timed_out } else { :canceled }
    }
  }
}

// Reads the terminal until it closes or this task is canceled. Run it beside the view, which reads
// nothing during a save and so can't tell when the keys came.
pub fn listen() {
  var filter = Filter.new()
  loop {
    limit = filter.time_to_settle()
    ready = match tasks.limit_waits(limit else forever, () => ScreenIo.read(read_size)) {
      :bytes(bytes) => filter.receive(bytes)
      else => if limit is none { break } else { filter.settle() }
    }

    // Once this task is canceled, only `try_put` adds anything.
    for byte in ready { _ = queue.try_put(typed, byte) or queue.put(typed, byte) }
  }

  queue.close(typed)
}

fn Filter.new() -> Filter { Filter {} }

fn Filter.is_holding(self) -> Bool { not @held.is_empty() }

// How long to wait for the rest of what has begun. This is none if nothing has.
fn Filter.time_to_settle(self) -> Duration? {
  if @parser.bytes_to_end_paste() is not none { return paste_pause }
  if @is_holding() { pause } else { none }
}

// Returns the bytes that can be passed on now.
fn Filter.receive(edit self, bytes: [u8]) -> List<u8> {
  // No byte is lost, repeated or moved.
  claim result + @held == old @held + bytes

  var ready = @held + bytes
  @held = ready.split_off(ready.size - undecided_size(ready))
  @follow(ready)

  // A paste whose end marker was rewritten would never end.
  if @parser.bytes_to_end_paste() is not none { ready.append(@release()) }
  ready
}

fn undecided_size(bytes: [u8]) -> Size {
  if bytes.ends_with(escape) { return 1 }
  if bytes.last() is some(last)
      and openers.has(last)
      and bytes[..bytes.size - 1].ends_with(escape) {
    return 2
  }

  0
}

// Nothing more has come, so a paste is over, and what's held was typed.
fn Filter.settle(edit self) -> List<u8> {
  if @parser.bytes_to_end_paste() is some(missing) {
    return @receive(paste_end.last_bytes(missing))
  }

  if @held.strip_prefix(escape) is some(rest) { @held = concat([whole_escape, rest]) }
  @release()
}

fn Filter.release(edit self) -> List<u8> {
  released = replace(edit @held, [])
  @follow(released)
  released
}

fn Filter.follow(edit self, bytes: [u8]) {
  @parser.push(bytes)
  while @parser.next() is not none {}
}
