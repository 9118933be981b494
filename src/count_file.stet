// The file that a count is saved in. It stays locked while it's open, so that two sessions can't
// mix their grains.
import io
import ./journal
import ./tally { Change, Tally, replayed }

// A power cut keeps or loses each sector of a write by itself.
const sector_size = 512

// `saved` is what the file is known to hold.
pub type CountFile { log: io.Appender, pub readonly saved: Text }

pub data Opened { file: CountFile, tally: Tally, had_unfinished_line: Bool }

// Creates the file if it's missing. A file that can't be read as a count is left as it is.
pub fn open(path: Path) -> Opened {
  claim every changes: List<Change> {
    if succeeds and any io.File.read_all(_, _) returned contents {
      journal.is_journal_of(contents, changes)
    } {
      identical(result.tally, replayed(Tally.new(), changes))
        and result.file.saved == journal.journal_of(changes)
    }
  }

  log = io.open_appender(path, wait: 0s)
  contents = log.file.read_all()
  found = journal.read(contents)
  var file = CountFile { log, saved: found.text }

  // Saving nothing writes the header, so a full disk is noticed before the first grain.
  file.save([])
  Opened { file, tally: found.tally, had_unfinished_line: contents.size > found.text.size }
}

// The changes are on the disk when this returns. After a failure, pass them again.
pub fn CountFile.save(edit self, changes: [Change]) {
  claim @saved == if succeeds { (old self).text_with(changes) } else { old @saved }

  // The new lines go just after the saved ones, which are never cut, and then all are synced.
  claim before io.Appender.cut_to(_, size) { size == (old @saved).size }
  claim before io.Appender.add(log, bytes) {
    log.size == (old @saved).size and bytes == (old self).lines_to_add(changes).bytes
  }

  // All that's unsynced is in one sector, so a power cut can't keep a line and lose an earlier one.
  claim before io.Appender.add(log, bytes) {
    log.synced_size % sector_size + log.size - log.synced_size + bytes.size <= sector_size
  }

  claim if succeeds { @log.size == @saved.size and @log.synced_size == @saved.size }

  lines = @lines_to_add(changes)

  // What a crash or a failed save left behind would otherwise be counted twice, or spoil a line.
  @log.cut_to(@saved.size)
  @log.add(lines)
  @log.sync()
  @saved.add(lines)
}

// All that the file would hold if these changes were saved.
pub fn CountFile.text_with(self, changes: [Change]) -> Text {
  claim if @saved.is_empty() { result == journal.journal_of(changes) }
  claim every earlier: List<Change> {
    if @saved == journal.journal_of(earlier) { result == journal.journal_of(earlier + changes) }
  }

  @saved + @lines_to_add(changes)
}

fn CountFile.lines_to_add(self, changes: [Change]) -> Text {
  lines = journal.lines_for(changes)
  if @saved.is_empty() { "{journal.header}\n{lines}" } else { lines }
}
