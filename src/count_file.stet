// The file that a count is saved in. It stays locked while it's open, so that two sessions can't
// mix their grains.
import io
import ./journal
import ./tally { Change, Tally, replayed }

// A power cut keeps or loses each sector of a write by itself.
const sector_size = 512

// `saved` is what the file held after the last save that succeeded.
pub type CountFile { log: io.Appender, pub readonly saved: Text }

pub data Opened { file: CountFile, tally: Tally, had_unfinished_line: Bool }

// Creates the file if it's missing. A file that can't be read as a count is left as it is.
pub fn open(path: Path) -> Opened {
  claim every changes: List<Change> {
    if succeeds and any io.File.read_all(_, _) returned contents {
      journal.is_journal_of(contents, changes)
    } {
      identical(result.tally, replayed(Tally.new(), changes))
        and result.file.saved == journal.journal_of(changes)
    }
  }

  var log = io.open_appender(path, wait: 0s)
  contents = log.file.read_all()
  found = journal.read(contents)
  log.cut_to(found.text.size)  // A crash may have left part of a line.
  var file = CountFile { log, saved: found.text }

  // Saving nothing writes the header, so a full disk is noticed before the first grain.
  file.save([])
  Opened { file, tally: found.tally, had_unfinished_line: contents.size > found.text.size }
}

// The changes are on the disk when this returns. After a failure some of them may be, so pass them
// again, in front of any later ones.
pub fn CountFile.save(edit self, changes: [Change]) {
  claim @saved == if succeeds { (old self).text_with(changes) } else { old @saved }

  // Nothing that was synced is cut, each byte goes to its own place, and then all are synced.
  claim before io.Appender.cut_to(log, size) { size == log.synced_size }
  claim before io.Appender.add(log, bytes) {
    bytes.is_prefix_of((old self).text_with(changes).bytes[log.size..])
  }

  // All that's unsynced is in one sector, so a power cut can't keep a line and lose an earlier one.
  claim before io.Appender.add(log, bytes) {
    (log.size == log.synced_size or log.size == old @log.synced_size)
      and log.size % sector_size + bytes.size <= sector_size
  }

  claim if succeeds { @log.size == @saved.size and @log.synced_size == @saved.size }

  text = @text_with(changes)

  // What a failed save left unsynced may read back without being on the disk.
  @log.cut_to(@log.synced_size)
  loop {
    invariant @log.size == @log.synced_size or @log.size == old @log.synced_size

    room = sector_size - @log.size % sector_size
    @log.add(text.bytes[@log.size..].first_items(room))
    @log.sync()
    if @log.size == text.size { break }
  }

  @saved = text
}

// All that the file would hold if these changes were saved.
pub fn CountFile.text_with(self, changes: [Change]) -> Text {
  claim if @saved.is_empty() { result == journal.journal_of(changes) }
  claim every earlier: List<Change> {
    if @saved == journal.journal_of(earlier) { result == journal.journal_of(earlier + changes) }
  }

  lines = journal.lines_for(changes)
  if @saved.is_empty() { "{journal.header}\n{lines}" } else { @saved + lines }
}
