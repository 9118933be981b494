// Keeps the output until the terminal takes it, so that counting and saving never wait for it.
import io
import system { Stdout }
import tasks

// A few whole screens. Past this, it's quicker to draw the screen afresh than to send each change.
const max_frame_bytes = 16 << 10

// A frame has the changes to the screen since the one before. All else, such as a bell or a switch
// of screens, is a control.
type Kind = frame | control
data Chunk { kind: Kind, bytes: List<u8> }

pub type Backlog { chunks: List<Chunk> = [], is_closed: Bool = false, changed: tasks.Notify }

pub shared port Outbox = Backlog { add, drop_stale_frames, close, next, changes }

// Puts standard output in the outbox. The terminal library draws by `write_unbuffered`.
pub data Buffered {}

pub Buffered is Stdout {
  fn write(self, data: [u8]) { Outbox.add(Chunk { kind: :control, bytes: data }) }
  fn flush(self) -> Stdout.flush { :done }

  fn write_unbuffered(self, data: [u8], _more_ms: Int) -> Stdout.write_unbuffered {
    Outbox.add(Chunk { kind: :frame, bytes: data })
    :done
  }
}

// Runs `f` while another task empties the outbox. Returns once the terminal has taken all of it.
pub fn send_while<E>(f: fn() fails E) {
  _ = tasks.all(() => {
    f()
    Outbox.close()
  }, send)
}

fn send() {
  loop {
    match Outbox.next() {
      // A terminal that has closed ends the session by its hangup, so a failure needs no more.
      :ok(bytes) => io.write_stdout(bytes) catch _ {}
      :not_yet => if Outbox.changes().wait() is not :woke { return }
      :done => return
    }
  }
}

pub fn Backlog.new() -> Backlog { Backlog { changed: tasks.Notify.new() } }

fn Backlog.add(edit self, take chunk: Chunk) {
  @chunks.push(chunk)
  @changed.wake_all()
}

// Returns true if the terminal was far behind. The whole screen then has to be drawn again.
pub fn Backlog.drop_stale_frames(edit self) -> Bool {
  waiting = @chunks.sum(chunk => if chunk.kind is :frame { chunk.bytes.size } else { 0 })
  if waiting <= max_frame_bytes { return false }
  @chunks.retain(chunk => chunk.kind is :control)
  true
}

fn Backlog.close(edit self) {
  @is_closed = true
  @changed.wake_all()
}

// Takes all that's waiting.
fn Backlog.next(edit self) -> tasks.Next<List<u8>> {
  if @chunks.is_empty() {
    return if @is_closed { :done } else { :not_yet }
  }

  :ok(replace(edit @chunks, []).flat_map(chunk => chunk.bytes))
}

fn Backlog.changes(self) -> tasks.Notify { @changed }
