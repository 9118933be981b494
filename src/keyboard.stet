// Splits what the terminal sends into whole keys, before the terminal library reads any of it.
//
// A terminal sends an arrow as Esc, [ and a letter. The library waits 50 ms for each part, and a
// second for the rest of a longer sequence, so it would swallow quick taps after a stray Esc. But a
// terminal sends the parts together, and fingers can't. So an Esc that's followed by a short pause
// is passed on in a form that can't begin anything.
//
// The library also drops a key that it has no name for, so that's passed on as one that it knows.
import queue { Queue }
import screen_io { ScreenIo }
import tasks
import extra/tui { Event, InputParser }

const escape = "\x1b"

// The Esc key in kitty's keyboard protocol, which the library reads from any terminal.
const whole_escape = "\x1b[27u"

// F13, which only rings.
const key_with_no_job = "\x1b[25~"

// Has the keypad send plain characters, whichever mode an earlier program left it in.
pub const plain_keypad = "\x1b>"

// What can come after Esc in a sequence.
const openers = ascii_set("[O]P_")

// Keys on some terminals, though on others they only begin a sequence.
const ambiguous_keys: List<Text> = ["\x1b[M", "\x1b[[", "\x1b[9", "\x1bO "]

// Longer than a gap inside a terminal's sequence, and shorter than the one between two taps.
const pause = 10ms

const paste_end = "\x1b[201~"

// A slow paste can't be told from one whose end was lost, so this much quiet ends either.
const paste_pause = 1s

const read_size = 4096

// `held` is the start of a key. `parser` has been given it too, and says where the key ends.
type Filter { held: List<u8> = [], parser: InputParser = InputParser.new(1 << 16) }

// The bytes of one event. A paste is passed on as it comes, and only its last piece has an event.
data Piece { bytes: List<u8>, event: Event? }

// The bytes that have been read, and that the library hasn't asked for yet.
pub shared port Typed = Queue<u8> { handle }

fn typed(take request: queue.Request<u8>) -> queue.Response<u8> { Typed.handle(request) }

pub fn new_queue() -> Queue<u8> { Queue<u8>.new(1 << 16) }

// Gives the library what `listen` has read.
pub data Keyboard {}

pub Keyboard is ScreenIo {
  forward size, palette, is_full_screen, hold, release, draw, write, wait_for_resize, suspend

  fn read(self, max_bytes: Size) -> ScreenIo.read {
    match queue.pop_many(typed, max_bytes) {
      :ok(bytes) => :bytes(bytes)
      :done => :closed
      :not_yet => if tasks.cancel_reason() is some(:timed_out) { :timed_out } else { :canceled }
    }
  }
}

// Reads the terminal until it closes or this task is canceled. Run it beside the view, which reads
// nothing during a save and so can't tell when the keys came.
pub fn listen() {
  var filter = Filter.new()
  loop {
    limit = filter.time_to_settle()
    ready = match tasks.limit_waits(limit else forever, () => ScreenIo.read(read_size)) {
      :bytes(bytes) => filter.receive(bytes)
      else => if limit is none { break } else { filter.settle() }
    }

    // Once this task is canceled, only `try_put` adds anything.
    for byte in ready { _ = queue.try_put(typed, byte) or queue.put(typed, byte) }
  }

  queue.close(typed)
}

fn Filter.new() -> Filter { Filter {} }

fn Filter.is_in_paste(self) -> Bool { @parser.bytes_to_end_paste() is not none }

// How long to wait for the rest of what has begun. This is none if nothing has.
fn Filter.time_to_settle(self) -> Duration? {
  if @is_in_paste() { return paste_pause }
  may_be_whole = undecided_size(@held) > 0 or ambiguous_keys.any(key => key.bytes == @held)
  if may_be_whole { pause } else { @parser.next_timeout() }
}

// Returns the bytes that can be passed on now.
fn Filter.receive(edit self, bytes: [u8]) -> List<u8> { @split(bytes).flat_map(for_library) }

// Nothing more has come, so a paste is over, and what's held is all that there is.
fn Filter.settle(edit self) -> List<u8> {
  if @parser.bytes_to_end_paste() is some(missing) {
    return @receive(paste_end.last_bytes(missing))
  }

  @end_key().flat_map(for_library)
}

spec fn joined(pieces: [Piece]) -> [u8] { pieces.flat_map(piece => piece.bytes) }

fn Filter.split(edit self, bytes: [u8]) -> List<Piece> {
  // No byte is lost, repeated or moved.
  claim joined(result) + @held == old @held + bytes

  var pieces = List<Piece>(), rest = bytes
  while not rest.is_empty() {
    // After some starts the parser takes any byte, but an Esc always begins another key.
    if rest.starts_with(escape) and @held.starts_with("\x1b[") { pieces.append(@end_key()) }

    // A key may end at any byte, but a paste only at a ~.
    size = if @is_in_paste() { max(rest.find_or_end('~'), 1) } else { 1 }
    @held.extend(rest[..size])
    @parser.push(rest[..size])
    rest = rest[size..]
    pieces.append(@release())
    if is_shifted_rxvt_key(@held) { pieces.append(@end_key()) }
  }

  pieces
}

// Starts afresh, so that no later tap is taken for the rest of what's held. An Esc at the end of
// that was typed, and anything before it is a key with no name.
fn Filter.end_key(edit self) -> List<Piece> {
  claim joined(result) == old @held and @held.is_empty()

  var front = replace(edit self, Filter.new()).held, pieces = List<Piece>()
  end = front.split_off(front.size - undecided_size(front))
  if not front.is_empty() { pieces.push(Piece { bytes: front, event: :unknown(front) }) }
  if not end.is_empty() {
    pieces.push(Piece { bytes: end, event: :key(:escape, :plain) })
  }

  pieces
}

fn Filter.release(edit self) -> List<Piece> {
  claim joined(result) + @held == old @held

  var pieces = List<Piece>()
  while @parser.next_without_alt() is some(event) {
    size = if event is :paste(_) { @held.size } else { @parser.last_bytes().size }
    pieces.push(Piece { bytes: @held[..size], event })
    @held.remove_range(0, size)
  }

  if @is_in_paste() {
    pieces.push(Piece { bytes: replace(edit @held, []), event: none })
  }

  pieces
}

fn for_library(piece: Piece) -> List<u8> {
  bytes = piece.bytes
  match piece.event {
    // An end marker that comes late isn't a key.
    some(:unknown(_)) if bytes != paste_end.bytes => concat([stand_in(bytes)])
    some(:key(..)) if undecided_size(bytes) == bytes.size => concat([whole_escape, bytes[1..]])

    // The library would wait to see what follows the $.
    some(:key(..)) if bytes.size > 1 and bytes.ends_with("$") => concat([key_with_no_job])
    else => bytes
  }
}

// Until the terminal has taken `plain_keypad`, the keypad may send Esc, O and one of these codes.
const keypad_codes = "pqrstuvwxyjklmnoX"
const keypad_chars = "0123456789*+,-./="

fn stand_in(unknown: [u8]) -> Str {
  if unknown is ['\x1b', 'O', code] and keypad_codes.bytes.find(code) is some(at) {
    keypad_chars[at..at + 1]
  } else {
    key_with_no_job
  }
}

// rxvt ends a shifted key's number with a $, where by the standard a sequence would go on.
fn is_shifted_rxvt_key(bytes: [u8]) -> Bool {
  bytes.strip_prefix("\x1b[")?.strip_suffix("$") is some(number)
    and number.all(byte => byte.is_digit())
}

// The size of the Esc at the end, with any opener, which may have been typed.
fn undecided_size(bytes: [u8]) -> Size {
  if bytes.ends_with(escape) { return 1 }
  if bytes.last() is some(last)
      and openers.has(last)
      and bytes[..bytes.size - 1].ends_with(escape) {
    return 2
  }

  0
}
