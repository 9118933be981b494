// Splits what the terminal sends into whole keys, and passes each on in a form that the terminal
// library reads at once and can name. `Kind` lists the kinds of input, from taps to pastes and the
// keypad, and what each becomes.
//
// A terminal sends an arrow as Esc, [ and a letter. The library waits 50 ms for each part, and a
// second for the rest of a longer sequence, so it would swallow quick taps after a stray Esc. But a
// terminal sends the parts together, and fingers can't. So here a short pause ends a key, and a
// longer one ends a paste.
import queue { Queue }
import screen_io { ScreenIo }
import tasks
import extra/tui { Event, InputParser }
import ./tally { key_for }

const escape = "\x1b"

// The Esc key in kitty's keyboard protocol, which the library reads from any terminal.
const whole_escape = "\x1b[27u"

// F13, which only rings.
const key_with_no_job = "\x1b[25~"

// Has the keypad send plain characters, whichever mode an earlier program left it in.
pub const plain_keypad = "\x1b>"

// What can come after Esc in a sequence.
const openers = ascii_set("[O]P_")

// Keys on some terminals, though on others they only begin a sequence.
const ambiguous_keys: List<Text> = ["\x1b[M", "\x1b[[", "\x1b[9", "\x1bO "]

// Longer than a gap inside a terminal's sequence, and shorter than the one between two taps.
const pause = 10ms

const paste_end = "\x1b[201~"

// A slow paste can't be told from one whose end was lost, so this much quiet ends either.
const paste_pause = 1s

// Until the terminal has taken `plain_keypad`, the keypad may send Esc, O and one of these codes.
const keypad_codes = "pqrstuvwxyjklmnoX"
const keypad_chars = "0123456789*+,-./="

const read_size = 4096

type Kind =
  | tap           // a character that counts, and isn't part of anything longer
  | named         // any other key or report that the library knows
  | paste         // any part of a paste, even an end marker that comes late
  | typed_escape  // the Esc key, perhaps with a tap of one of the openers
  | keypad(u8)    // one of the keypad's codes, which stands for this character
  | no_job        // a key that's unknown or cut off, which the library would drop or wait for

data Piece { kind: Kind, bytes: List<u8> }

fn for_library(piece: Piece) -> List<u8> {
  match piece.kind {
    :tap | :named | :paste => piece.bytes
    :typed_escape => concat([whole_escape, piece.bytes[1..]])
    :keypad(char) => [char]
    :no_job => concat([key_with_no_job])
  }
}

// `held` is the start of a key. `parser` has been given it too, and says where the key ends.
type Filter { held: List<u8> = [], parser: InputParser = InputParser.new(1 << 16) }

// The bytes that have been read, and that the library hasn't asked for yet.
pub shared port Typed = Queue<u8> { handle }

fn typed(take request: queue.Request<u8>) -> queue.Response<u8> { Typed.handle(request) }

pub fn new_queue() -> Queue<u8> { Queue<u8>.new(1 << 16) }

// Gives the library what `listen` has read.
pub data Keyboard {}

pub Keyboard is ScreenIo {
  forward size, palette, is_full_screen, hold, release, draw, write, wait_for_resize, suspend

  fn read(self, max_bytes: Size) -> ScreenIo.read {
    match queue.pop_many(typed, max_bytes) {
      :ok(bytes) => :bytes(bytes)
      :done => :closed
      :not_yet => if tasks.cancel_reason() is some(:timed_out) { :timed_out } else { :canceled }
    }
  }
}

// Reads the terminal until it closes or this task is canceled. Run it beside the view, which reads
// nothing during a save and so can't tell when the keys came.
pub fn listen() {
  var filter = Filter.new()
  loop {
    limit = filter.time_to_settle()
    ready = match tasks.limit_waits(limit else forever, () => ScreenIo.read(read_size)) {
      :bytes(bytes) => filter.receive(bytes)
      else => if limit is none { break } else { filter.settle() }
    }

    // Once this task is canceled, only `try_put` adds anything.
    for byte in ready { _ = queue.try_put(typed, byte) or queue.put(typed, byte) }
  }

  queue.close(typed)
}

fn Filter.new() -> Filter { Filter {} }

fn Filter.is_between_keys(self) -> Bool { @held.is_empty() and not @is_in_paste() }

fn Filter.is_in_paste(self) -> Bool { @parser.bytes_to_end_paste() is not none }

// How long to wait for the rest of what has begun. This is none if nothing has.
fn Filter.time_to_settle(self) -> Duration? {
  if @is_in_paste() { return paste_pause }
  may_be_whole = undecided_size(@held) > 0 or ambiguous_keys.any(key => key.bytes == @held)
  if may_be_whole { pause } else { @parser.next_timeout() }
}

// Returns the bytes that can be passed on now.
fn Filter.receive(edit self, bytes: [u8]) -> List<u8> {
  // Ordinary taps are passed on at once and unchanged, however many come together.
  claim if has_nothing_pending(old self) and are_taps(bytes) {
    result == bytes and has_nothing_pending(self)
  }

  @split(bytes).flat_map(for_library)
}

// Nothing more has come, so a paste is over, and what's held is all that there is.
fn Filter.settle(edit self) -> List<u8> {
  if @parser.bytes_to_end_paste() is some(missing) {
    return @receive(paste_end.last_bytes(missing))
  }

  @end_key().flat_map(for_library)
}

spec fn has_nothing_pending(filter: Filter) -> Bool {
  filter.held.is_empty() and filter.parser.bytes_to_end_paste() is none
}

// The bytes are whole characters, each of which counts.
spec fn are_taps(bytes: [u8]) -> Bool {
  bytes.is_empty()
    or (bytes.decode_char(0) is some((char, size))
      and key_for(char) is not none
      and are_taps(bytes[size..]))
}

spec fn joined(pieces: [Piece]) -> [u8] { pieces.flat_map(piece => piece.bytes) }

fn Filter.split(edit self, bytes: [u8]) -> List<Piece> {
  // No byte is lost, repeated or moved.
  claim joined(result) + @held == old @held + bytes
  claim if has_nothing_pending(old self) and are_taps(bytes) {
    result.flat_map(for_library) == bytes and has_nothing_pending(self)
  }

  var pieces = List<Piece>(), rest = bytes
  while not rest.is_empty() {
    invariant joined(pieces) + @held + rest == old @held + bytes
    invariant if has_nothing_pending(old self) and are_taps(bytes) {
      pieces.flat_map(for_library) + rest == bytes and has_nothing_pending(self) and are_taps(rest)
    }

    if @is_between_keys()
        and rest.decode_char(0) is some((char, size))
        and key_for(char) is not none {
      pieces.push(Piece { kind: :tap, bytes: rest[..size] })
      rest = rest[size..]
      continue
    }

    // After some starts the parser takes any byte, but an Esc always begins another key.
    if rest.starts_with(escape) and @held.starts_with("\x1b[") { pieces.append(@end_key()) }

    // A key may end at any byte, but a paste only at a ~.
    is_pasted = @is_in_paste()
    size = if is_pasted { max(rest.find_or_end('~'), 1) } else { 1 }
    @held.extend(rest[..size])
    @parser.push(rest[..size])
    rest = rest[size..]
    pieces.append(
      if not is_pasted and is_shifted_rxvt_key(@held) { @end_key() } else { @release() }
    )
  }

  pieces
}

// Starts afresh, so that no later tap is taken for the rest of what's held. An Esc at the end of
// that was typed, and anything before it is cut off.
fn Filter.end_key(edit self) -> List<Piece> {
  claim joined(result) == old @held and @held.is_empty()

  var front = replace(edit self, Filter.new()).held, pieces = List<Piece>()
  end = front.split_off(front.size - undecided_size(front))
  if not front.is_empty() { pieces.push(Piece { kind: :no_job, bytes: front }) }
  if not end.is_empty() { pieces.push(Piece { kind: :typed_escape, bytes: end }) }
  pieces
}

// Takes out the keys that the parser has finished. A paste is passed on as it comes.
fn Filter.release(edit self) -> List<Piece> {
  claim joined(result) + @held == old @held

  var pieces = List<Piece>()
  while @parser.next_without_alt() is some(event) {
    size = if event is :paste(_) { @held.size } else { @parser.last_bytes().size }
    kind = kind_of(event, @held[..size], is_followed: size < @held.size)
    pieces.push(Piece { kind, bytes: @held[..size] })
    @held.remove_range(0, size)
  }

  if @is_in_paste() {
    pieces.push(Piece { kind: :paste, bytes: replace(edit @held, []) })
  }

  pieces
}

// `is_followed` says that the parser only finished the event once it had seen a later byte.
fn kind_of(event: Event, bytes: [u8], is_followed: Bool) -> Kind {
  match event {
    :paste(_) => :paste
    :unknown(_) if bytes == paste_end.bytes => :paste
    :unknown(_) => if keypad_char(bytes) is some(char) { :keypad(char) } else { :no_job }
    :key(..) if undecided_size(bytes) == bytes.size => :typed_escape
    :key(..) if is_followed and bytes.starts_with(escape) => :no_job
    else => :named
  }
}

fn keypad_char(bytes: [u8]) -> u8? {
  ['\x1b', 'O', code] = bytes else return none
  keypad_chars[try keypad_codes.bytes.find(code)]
}

// rxvt ends a shifted key's number with a $, where by the standard a sequence would go on.
fn is_shifted_rxvt_key(bytes: [u8]) -> Bool {
  bytes.strip_prefix("\x1b[")?.strip_suffix("$") is some(number)
    and number.all(byte => byte.is_digit())
}

// The size of the Esc at the end, with any opener, which may have been typed.
fn undecided_size(bytes: [u8]) -> Size {
  if bytes.ends_with(escape) { return 1 }
  if bytes.last() is some(last)
      and openers.has(last)
      and bytes[..bytes.size - 1].ends_with(escape) {
    return 2
  }

  0
}
