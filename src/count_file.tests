import sim
import system { FakeDisk }
import ./helpers { spelled }

with Fs, Disk, FileInfo, FileControl = FakeDisk.new()

fn grains_on_disk() -> Text { spelled(journal.read(Fs.files.get("count") else []).tally) }

test "a count is resumed, without a line that a crash cut short" {
  Fs.files["count"] = copy "pollen-tally 1\ngrain p\ngra".bytes
  var opened = open("count")
  expect spelled(opened.tally) == "p" and opened.had_unfinished_line

  opened.file.save([:grain('a')])
  expect Fs.files["count"] == "pollen-tally 1\ngrain p\ngrain a\n"
}

test "a save that's tried again counts each grain once" {
  var opened = open("count")
  if each(true, false) { Fs.free_bytes = 10 } else { Fs.failing_syncs = 1 }
  expect opened.file.save([:grain('p'), :grain('a')]) fails io.Error { .. }

  Fs.free_bytes = 1000
  opened.file.save([:grain('p'), :grain('a'), :grain('b')])
  Disk.restart(each(0..4))
  expect grains_on_disk() == "pab"
}

test "whatever the disk does, a saved grain is there once after a power cut" {
  var opened = open("count"), unsaved = List<Change>(), tapped = "", saved_count = 0
  simulate(
    () => for char in "pabpc".chars {
      unsaved.push(:grain(char))
      tapped.push_char(char)
      opened.file.save(unsaved) catch _ { continue }
      unsaved.clear()
      saved_count = tapped.size
    }
  )

  Disk.restart(Sim.below(9))
  expect tapped.starts_with(grains_on_disk()) and grains_on_disk().size >= saved_count
}

test "a power cut in a line that crosses into a new sector leaves a count that resumes" {
  var opened = open("count")
  opened.file.save(List.filled(62, Change.grain('p')))
  expect Fs.files["count"].size == 511

  Disk.power_loss_after = each(0..4)
  opened.file.save([:grain('a')]) catch _ {}
  Disk.restart(each(0..30))
  expect spelled(open("count").tally).trim_suffix("a") == "p".repeat(62)
}

test "wherever the power fails, in a save or its retry, the count resumes with all that was saved" (
  saved_count: u8,
  added_count: u8,
  fails_after: u8,
  power_lasts: u8,
  seed: u8,
) {
  var opened = open("count")
  opened.file.save(List.filled(3 * Int(saved_count), Change.grain('p')))
  added = List.filled(Int(added_count), Change.grain('ø'))
  Fs.failing_changes = [Int(fails_after % 8)]
  Disk.power_loss_after = Int(power_lasts % 16)
  opened.file.save(added) catch _ {
    opened.file.save(added) catch _ {}
  }

  Fs.failing_changes = []
  Disk.restart(Int(seed))
  resumed = spelled(open("count").tally)
  expect resumed.starts_with("p".repeat(3 * Int(saved_count)))
  expect ("p".repeat(3 * Int(saved_count)) + "ø".repeat(added.size)).starts_with(resumed)
}

test "a second power cut, while an unfinished line is cut off, leaves a count that resumes" {
  whole = "pollen-tally 1\n" + "grain p\n".repeat(62)
  Fs.files["count"] = concat([whole, each("g" + "\0".repeat(512), "name p " + "a".repeat(2000))])
  io.sync("count")

  Disk.power_loss_after = each(0..12)
  _ = open("count") catch _ {}
  Disk.restart(each(0..30))
  expect spelled(open("count").tally) == "p".repeat(62)
}

// One session, which opens the count, saves a name and some grains, and ends in a power cut.
data Crash { name_size: u8, grain_count: u8, power_lasts: u8, seed: u8 }

type Crashes = List<Crash> where it.size <= 8

test "however often the power fails, and wherever, the count resumes with all that was saved" (
  crashes: Crashes,
) {
  var saved_count = 0
  for crash in crashes {
    name = Change.name('p', "a".repeat(1 + 8 * Int(crash.name_size)))
    Disk.power_loss_after = Int(crash.power_lasts % 16)
    {
      var opened = open("count")
      opened.file.save([name] + List.filled(Int(crash.grain_count), Change.grain('p')))
      saved_count = opened.tally.taps.size + crash.grain_count
    } catch io.Error(_) {}

    Disk.restart(Int(crash.seed))
    expect grains_on_disk().size >= saved_count
  }

  expect open("count").tally.taps.size >= saved_count
}
