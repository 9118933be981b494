// Saving a count and getting it back, whatever happens to the program, the disk or the file.
import server/scenarios {
  HostProcess, power_loss, read_file, remove_file, set_disk_fault, wait, write_file,
}
import ../helpers { Press, backspace, ctrl_n, ctrl_r, enter, right, stack_of_taps, up }
import ../main
import ./driver {
  begin, not_enough, press, quit, saved_grains, screen_of, shows, table_at_quit, type_slowly,
}

// These four keys would let the others name or move a type, quit or put grains back.
type Stroke = Press where it is not :ctrl_n | :ctrl_o | :ctrl_q | :ctrl_r
type Strokes = List<(Stroke, Gap)> where it.size <= 30
type Gap = Int where 15 <= it <= 70
type SyncTime = Int where 0 <= it <= 500

// Types the strokes, and returns the grains that they should leave.
fn play(session: HostProcess, strokes: Strokes) -> Text {
  for (stroke, gap) in strokes {
    session.type_text(stroke.bytes)
    wait(1ms * gap)
  }

  stack_of_taps(strokes.map(((stroke, _)) => stroke))
}

test "a count is saved, and resumed with its precision and its undo" with scenarios {
  scenarios.run(main.main, autostart: false, () => {
    first = begin("core.tally --precision 2.5")
    first.type_text("ppab{backspace}")
    expect quit(first) == 0 and first.terminal_output().contains("p\t2\t66.7\t9.4\t99.2")
    expect read_file("core.tally")
      == "pollen-tally 1\nprecision 2.5\ngrain p\ngrain p\ngrain a\ngrain b\nundo\n"

    second = begin()
    expect shows(second, "3 grains, 2 types") and shows(second, "need ±2.5")
    press(second, backspace, "2 grains, 1 type")
  })
}

test "among stray keys and at any pace, the file is just a stack of the taps" (strokes: Strokes)
    with scenarios {
  set_time_limit(120s)
  scenarios.run(main.main, autostart: false, () => {
    session = begin()
    stack = play(session, strokes)
    expect shows(session, " {stack.size} grain") and shows(session, " saved ")
    power_loss()
    expect saved_grains() == stack
  })
}

test "however slow the disk is, every tap up to a hangup is in the file" (
  strokes: Strokes,
  sync_time: SyncTime,
) with scenarios {
  set_time_limit(120s)
  scenarios.run(main.main, autostart: false, () => {
    session = begin()
    set_disk_fault(:slow(1ms * sync_time), optional: true)
    stack = play(session, strokes)
    session.signal(:hup)
    expect session.wait_for_exit(3s) is not none and saved_grains() == stack
  })
}

test "the taps that come during a slow save survive a closed terminal" with scenarios {
  scenarios.run(main.main, autostart: false, () => {
    session = begin()
    set_disk_fault(:slow(300ms))
    type_slowly(session, "pabcd", 40ms)
    session.signal(:hup)
    expect session.wait_for_exit(3s) is not none and saved_grains() == "pabcd"
  })
}

test "what the screen calls saved survives a kill or a power cut" with scenarios {
  scenarios.run(main.main, autostart: false, () => {
    session = begin()
    press(session, "pap", "3 grains")
    expect shows(session, " saved ")
    if each(true, false) { session.signal(:kill) } else { power_loss() }
    wait(1s)
    expect shows(begin(), "3 grains")
  })
}

test "whatever fails during a save, the count resumes with all that was called saved"
    with scenarios {
  set_time_limit(120s)
  scenarios.run(main.main, autostart: false, () => {
    session = begin()
    var tapped = "", called_saved = ""
    simulate(
      () => for burst in ["pa", "b", "øp".repeat(30), "c"] {
        if session.exit_code() is not none { break }
        session.type_text(burst)
        tapped.add(burst)
        wait(1.5s)
        screen = screen_of(session)
        if screen.contains(" saved ") and screen.contains(" {tapped.char_count()} grains") {
          called_saved = tapped
        }
      }
    )

    power_loss()
    expect quit(begin()) == 0
    expect saved_grains().starts_with(called_saved) and tapped.starts_with(saved_grains())
  })
}

test "a signal or a closed terminal loses no grain" with scenarios {
  scenarios.run(main.main, autostart: false, () => {
    session = begin()
    set_disk_fault(:full)
    press(session, "pap", "NOT SAVED")

    // The next try isn't due yet, so it's the save at the end that keeps these.
    set_disk_fault(:ok)
    session.signal(each(:term, :hup, :int))
    expect session.wait_for_exit(3s) is not none
      and session.terminal_output().contains("\x1b[?1049l")
    expect read_file("core.tally") == "pollen-tally 1\ngrain p\ngrain a\ngrain p\n"
  })
}

test "counting goes on while the disk is full, and is saved once there's room" with scenarios {
  scenarios.run(main.main, autostart: false, () => {
    session = begin()
    set_disk_fault(:full)
    press(session, "pa", "NOT SAVED")
    press(session, "p", "3 grains")
    set_disk_fault(:ok)
    expect shows(session, " saved ")
    expect read_file("core.tally") == "pollen-tally 1\ngrain p\ngrain a\ngrain p\n"
  })
}

test "a count that can't be saved is printed at the end" with scenarios {
  scenarios.run(main.main, autostart: false, () => {
    session = begin()
    set_disk_fault(:full)
    press(session, "pa", "NOT SAVED")
    expect quit(session) == 1
    expect session.terminal_output()
      .replace("\r", "")
      .contains("pollen-tally 1\ngrain p\ngrain a\n")
  })
}

test "saving goes on after the file is replaced by a copy, as a sync tool does" with scenarios {
  scenarios.run(main.main, autostart: false, () => {
    session = begin()
    press(session, "ppp", "3 grains")
    expect shows(session, " saved ")
    remove_file("core.tally")
    write_file("core.tally", "pollen-tally 1\ngrain p\ngrain p\ngrain p\n")
    press(session, "ab", "5 grains")
    wait(3s)
    session.signal(:hup)
    expect session.wait_for_exit(3s) is not none and saved_grains() == "pppab"
  })
}

test "a count whose file is removed after the last tap isn't lost at a quit" with scenarios {
  scenarios.run(main.main, autostart: false, () => {
    session = begin()
    press(session, "ppp", "3 grains")
    expect shows(session, " saved ")
    remove_file("core.tally")
    expect quit(session) == 0 and saved_grains() == "ppp"
  })
}

type Meddling = tap | remove | copy_over | cut_short | other_count | edit_grains | add_line
type Meddlings = List<Meddling> where it.size <= 6

test "whatever is done to the file, it's called saved just when it holds the count" (
  steps: Meddlings,
) with scenarios {
  set_time_limit(120s)
  scenarios.run(main.main, autostart: false, () => {
    session = begin()
    press(session, "p", "1 grain")
    wait(1s)
    var count = "pollen-tally 1\ngrain p\n"
    for step in steps {
      held = read_file("core.tally") else ""
      if step is :remove | :copy_over | :other_count { remove_file("core.tally") }
      match step {
        :tap => count.add("grain p\n")
        :remove => {}
        :copy_over => write_file("core.tally", held)
        :cut_short => write_file("core.tally", held.first_bytes(held.size / 2))
        :other_count => write_file("core.tally", "pollen-tally 1\ngrain z\n")
        :edit_grains => write_file("core.tally", held.replace("grain p", "grain z"))
        :add_line => write_file("core.tally", held + "grain z\n")
      }

      left_there = read_file("core.tally") else ""
      if step is :tap { session.type_text("p") }
      wait(2.5s)

      // What someone else wrote is never lost either.
      can_save = count.starts_with(left_there)
      expect screen_of(session).contains(if can_save { " saved " } else { "NOT SAVED" })
      expect read_file("core.tally") == if can_save { count } else { left_there }
    }

    is_saved = read_file("core.tally") == count
    expect quit(session) == if is_saved { 0 } else { 1 }
    expect is_saved or session.terminal_output().replace("\r", "").contains(count)
  })
}

test "a hangup drops an open name and prints no table, but undone grains can still be put back"
    with scenarios {
  scenarios.run(main.main, autostart: false, () => {
    first = begin()
    press(first, "ppb{backspace}{backspace}f{up}{ctrl_n}Fagus", "Name for f: Fagus")
    first.signal(:hup)
    expect first.wait_for_exit(3s) is not none and not first.terminal_output().contains("Type\t")

    second = begin()
    press(second, ctrl_r, "Put back 2 grains (pb)?")
    second.type_text(right + enter)
    expect table_at_quit(second)[1..]
      == ["p|2|50.0|6.7|93.3", "b|1|25.0|0.6|80.6", "f|1|25.0|0.6|80.6", "Total|4", not_enough]
  })
}
