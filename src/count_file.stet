// The file that a count is saved in. It stays locked while it's open, so that two sessions can't
// mix their grains. Other programs ignore the lock, so each save first looks at what's there.
import io
import ./journal { sector_size }
import ./tally { Change, Tally, replayed }

// `saved` is what the file held after the last save that succeeded. `log` is none from when the
// file is found changed until it's been opened again.
pub type CountFile { path: Path, log: io.Appender?, pub readonly saved: Text }

pub data Opened { file: CountFile, tally: Tally, had_unfinished_line: Bool }

// Creates the file if it's missing. A file that can't be read as a count is left as it is.
pub fn open(path: Path) -> Opened {
  claim every changes: List<Change> {
    if succeeds and any io.File.read_all(_, _) returned contents {
      journal.is_journal_of(contents, changes)
    } {
      identical(result.tally, replayed(Tally.new(), changes))
        and result.file.saved == journal.journal_of(changes)
    }
  }

  // A cut that's lost can leave zeros too, so none takes synced bytes from more than one sector.
  claim before io.Appender.cut_to(cut, size) {
    size == cut.synced_size or size / sector_size == (cut.size - 1) / sector_size
  }

  var log = io.open_appender(path, wait: 0s)
  contents = log.file.read_all()
  found = journal.read(contents)
  cut_back(edit log, found.text.size)  // A crash may have left part of a line.

  // The header is written now, so that a full disk is noticed before the first grain.
  saved = if found.text.is_empty() { "{journal.header}\n" } else { found.text }
  write_rest(edit log, saved)
  Opened {
    file: CountFile { path, log, saved },
    tally: found.tally,
    had_unfinished_line: contents.size > found.text.size,
  }
}

// Reads a count that may be open in another session, so it takes no lock and cuts nothing off.
pub fn peek(path: Path) -> Tally {
  claim never uses files except [files.read]

  file = io.open(path)
  kind = file.stat().kind
  if kind is :folder { fail file.error(:is_folder) }

  // `open` refuses a pipe or a device too, and reading one might never end.
  if kind is not :file { fail file.error(:not_file) }
  journal.read(file.read_all()).tally
}

// Takes off a sector at a time, so that a power cut can't leave more zeros than a count may end in.
fn cut_back(edit log: io.Appender, size: Size) {
  // Each cut is synced before the next.
  claim before io.Appender.cut_to(_, _) {
    io.Appender.sync.calls.size == io.Appender.cut_to.calls.size
  }

  while log.size > size {
    last_sector_start = (log.size - 1) / sector_size * sector_size
    log.cut_to(max(size, last_sector_start))
    log.sync()
  }
}

// The changes are on the disk when this returns. After a failure some of them may be, so pass them
// again, in front of any later ones.
//
// A file that's been removed, cut short or replaced by an earlier copy is made whole. One that
// holds anything else is left as it is, and this fails with `changed`.
pub fn CountFile.save(edit self, changes: [Change]) {
  claim @saved == if succeeds { (old self).text_with(changes) } else { old @saved }
  claim if succeeds {
    any write_rest(_, text) returned _ { text == @saved.bytes }
  }

  // It only writes to a file that was just seen to hold the start of this count.
  claim before write_rest(_, text) {
    any io.File.read_all(_, _) returned contents { contents.is_prefix_of(text) }
  }

  text = @text_with(changes)
  if not (@contents() is some(contents) and text.bytes.starts_with(contents)) { @reopen(text) }
  edit log = @log else panic("the file was just found or opened")
  write_rest(edit log, text) catch e {
    if e.reason is :changed { @log = none }
    fail e
  }

  @saved = text
}

// Whether the file still holds just what was saved.
pub fn CountFile.is_intact(self) -> Bool { @contents() is some(held) and held == @saved.bytes }

// This is none if the open file has lost its name or some of its bytes. It's also none if it can't
// be read, since a disk that was unplugged and put back has to be opened again too.
fn CountFile.contents(self) -> List<u8>? {
  log = try @log
  named = try (io.stat(@path) catch _ { none })
  opened = log.file.stat() catch _ { return none }
  if not named.is_same_file(opened) or opened.size < log.synced_size { return none }
  log.file.read_all() catch _ { return none }
}

fn CountFile.reopen(edit self, text: [u8]) {
  @log = none  // This frees the lock, in case it's the same file.
  log = io.open_appender(@path, wait: 0s)
  contents = log.file.read_all()
  if contents.size != log.size or not text.starts_with(contents) { fail log.file.error(:changed) }
  @log = log
}

// The file holds the start of the text. This adds the rest.
fn write_rest(edit log: io.Appender, text: [u8]) {
  // Nothing that was synced is cut, each byte goes to its own place, and then all are synced.
  claim before io.Appender.cut_to(cut, size) { size == cut.synced_size }
  claim before io.Appender.add(added_to, bytes) { bytes.is_prefix_of(text[added_to.size..]) }
  claim if succeeds { log.size == text.size and log.synced_size == text.size }

  // All that's unsynced is in one sector, so a power cut can't keep a line and lose an earlier one.
  claim before io.Appender.add(added_to, bytes) {
    (added_to.size == added_to.synced_size or added_to.size == old log.synced_size)
      and added_to.size % sector_size + bytes.size <= sector_size
  }

  // What a failed save left unsynced may read back without being on the disk.
  log.cut_to(log.synced_size)
  loop {
    room = sector_size - log.size % sector_size
    log.add(text[log.size..].first_items(room))
    log.sync()
    if log.size == text.size { return }
  }
}

// All that the file would hold if these changes were saved.
pub fn CountFile.text_with(self, changes: [Change]) -> Text {
  claim every earlier: List<Change> {
    if @saved == journal.journal_of(earlier) { result == journal.journal_of(earlier + changes) }
  }

  @saved + journal.lines_for(changes)
}
