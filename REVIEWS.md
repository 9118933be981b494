# Reviews

## 2027-01-06, at 5b6a148

### What was tried
All of it was with the built program, on a pseudo-terminal or in tmux.

- 400 random sessions of taps, undos, names, moves, markers, stray keys, resumes and `--like`, at
  random screen sizes. Every printed table and verdict matched a model in exact arithmetic.
- About 50 special keys and odd characters, taps typed before the screen is up, signals in a burst,
  odd names and option values, and a million grains. Screens were read from 40 by 12 to 120 by 34.
- A file that's cut short, damaged, moved, replaced, linked, unable to grow or opened twice.
- A terminal that stops taking output, and `--like` on counts that differ from OTHER.

The chance that an interval holds the truth, if you stop at the first green border, was also worked
out, for two types and 13 precisions from ±2 to ±10. The worst was 94.7%, which is as README.md says.

### Bugs, worst first

**1. While the terminal takes no output, no tap is saved, and a signal then loses them all.**
- Input: start a new count on an 80 by 24 pseudo-terminal. Stop reading its output, as a hung window
  or a stalled link would, but go on sending keys. Tap `pb` 200 times, 20 ms between keys. Wait 3
  seconds, send SIGTERM or SIGHUP, and resume the count once the program has ended.
- Right answer: 400 grains. Every tap counts (SPEC.md, rule 1), and "each tap is saved in the file as
  it comes" (README.md). The disk was working throughout.
- What it did: the file stopped at 12 grains. The program ended 14 seconds after the signal, and the
  count resumed with 12.
- Another way: tap `a`, stop the output with `tcflow(TCOOFF)`, and tap 20 more. After 30 seconds the
  file has 1 grain, and the title still says "saved". After SIGTERM it resumes with 1, and no notice.
- Nothing was lost if the output flowed again first, or if the pseudo-terminal itself was closed.

**2. `--like`'s notice misses keys that differ, and can report keys that don't.** README.md says that
a tapped key keeps its name and its place, and "a notice says so if that differs from OTHER".
- Input: in a.tally, tap p and name it Pinus, tap f and quit. Start `b.tally --like a.tally`, tap p
  and f, move f out of the sum, and quit. Run that command again.
- Right answer: the notice, since f is in a's sum and outside b's. The two samples' percentages now
  rest on different sums.
- What it did: no notice. There's none either if f is named Fagus in b instead of being moved.
- Nor is there one if b calls p Picea and its last line was cut short. Only the cut is mentioned.
- The other way round: start c.tally and d.tally, each with `--marker l --added 100 --volume 1`, and
  tap p and l in each. Add `--like c.tally` to d's command. It says that some keys differ, though the
  two counts are the same.

**3. OTHER can be changed, if the count's file becomes a link to it during the session.** This takes
an unlikely step.
- Input: in a.tally, tap p, name it and quit. Start `keys.tally --like a.tally` and quit. Start
  `b.tally --like keys.tally` and tap `ppp`. In another terminal, run `ln -sf keys.tally b.tally`.
- Right answer: keys.tally stays as it was, since OTHER is never changed (the ticket, rule 13).
- What it did: it added b's three grains to keys.tally, with no warning, and exited with code 0. An
  OTHER that had a grain of its own was left alone.

### For the owner to decide
README.md or NOTES.md allows each of these. Each was seen, and could hurt an analyst.

- **Closing the terminal under "NOT SAVED" loses grains.** A name was added to the file by hand during
  a count. All 50 later taps were lost at a hangup, though the disk had room for a second file.
- **`--like` can leave a looser precision, with no notice.** Start a count like one at ±10, quit with
  no taps, and start it again like one at ±2. It says "Enough" at 101 grains, for ±10. One tap before
  the first `--like`, even an undone one, likewise keeps ±5.
- **Taps typed into an open name go with one stray key.** Esc or Ctrl-C dropped 20 of them for good,
  and Enter made them the type's name. None of those three keys rang.
- **Taps just after an Esc can vanish.** Esc, `]` and `1` sent together swallowed the next 8 taps,
  0.3 seconds apart, with no bell. And an ↑ whose bytes were split by 30 ms counted as `[` and `a`.
- **A leaned-on Backspace is silent.** It undid 30 grains with no bell. They can be put back, but a
  slip that was undone just before comes back with them.
- **"The last line was cut short" can stand for more than part of a line.** 512 zeros at the end, which
  is room for 64 grains, get just that notice. A whole `grain b` that an editor left with no line break
  is dropped too. The first tap clears the notice.
- **A green border says nothing about the concentration.** One marker and 101 grains give "Enough"
  beside 2,105,648 per cm³, in an interval from 365,226 with no upper end.

## 2027-01-06, a second review, at c501c52

### What was tried
This one looked where the first didn't, again with the built program on a pseudo-terminal or in tmux.
Other terminals' keys were sent as bytes, and disk faults were injected with `strace -e inject`.

- All 232 keys that terminfo gives as Esc sequences for 13 terminals, Alt with each ASCII symbol, digit
  and letter, and keys just behind a quit. Pastes of up to 20 MB, and ones that stall or never end.
- Writes, syncs, cuts and reads that fail and then work again, and a quit or a signal in a slow sync.
- 3,000 resizes among taps, sizes from 0 by 0 to 1000 by 500, other values of TERM, and nine signals.
- Options before the file, odd paths, a renamed folder, a file joined to itself, 100,000 undos in a
  row, and questions that close by themselves.

### Bugs, worst first
The numbers go on from the first review's. The program hasn't changed since then.

**4. After a paste that's cut off, no key works, and the title still says "saved".**
- Input: in tmux, tap `ppp`. Send the start of a paste, `\e[200~Pinus syl`, and hang up the tmux client
  before the paste's end, as a dropped link would. Attach again, wait 3 seconds and tap `b` 20 times,
  0.3 seconds apart.
- Right answer: 23 grains. Every tap counts, and nothing stray stops the next ones (rules 1 and 2).
- What it did: it stayed at 3 grains, with no bell. Esc, Ctrl-L and the keys to quit didn't get it out.
  A second, whole paste did, but the 20 taps were gone.
- Without tmux it's the same, even after a pause of 70 seconds.

**5. After a brief disk fault, saving can go on failing although the disk is well again.** This takes
a particular order of faults. Failing every sync, or every sync and cut, for a while did no harm.
- Input: tap `ppp`. For the count's file, make each `fsync` and only the second `ftruncate` fail
  (`strace -f -p PID -P FILE -e inject=fsync:error=EIO -e inject=ftruncate:error=EIO:when=2`). Tap `q`,
  and stop strace 1.5 seconds later. Tap `b` 60 times over 30 seconds, send SIGHUP, and resume.
- Right answer: 64 grains. A failed save is tried again each second (NOTES.md), the disk worked for the
  last 30 seconds, and no other program touched the file.
- What it did: it rang, and said "NOT SAVED: it has changed since it was read", to the end. The file
  held three grains and a zero byte that the program itself had written. The count resumed with 3.
- Quitting failed to save too, with exit code 1. Moving the file out of the way first saved all 64.

**6. A stray Shift-F11 or Shift-F12, as rxvt and Eterm send it, swallows the next taps.**
- Input, with half a second between keys: tap `p1`, Shift-F11 (`\e[23$`), `ppp`, Shift-F11 again, and
  `1` ten times. Shift-F12 (`\e[24$`) does the same.
- Right answer: 15 grains, and a bell for each stray key (rule 2). README.md's "one way to lose taps"
  takes Esc and two more keys within 10 ms of each other, and this is a single key.
- What it did: 4 grains, and neither stray key rang. It lost the first `p` after the key, and all ten
  taps of `1`. Nothing is lost if the next tap waits for over a second.

**7. Keys on the numeric keypad can count nothing, and not ring.**
- Input: in tmux, run `tput smkx`, which leaves the keypad as a full-screen program that was killed
  can. Start a count, and tap `p`, the keypad's `1`, `2` and `+`, and `p`.
- Right answer: 5 grains, since a digit or symbol counts. Failing that, a key with no job rings.
- What it did: 2 grains. Those keys (`\eOq`, `\eOr` and `\eOk`) don't ring. Nor does the keypad's 5
  with Num Lock off (`\e[E`, or `\e[G` on Linux's console), which needs no `tput`.

**8. The text that's printed to rescue an unsaved count can have a stray line in it.**
- Input: tap `ppp`, make each `fsync` fail with ENOSPC, tap `bb` and quit. Do as it says, and "copy the
  lines above into a new file".
- Right answer: the new file resumes with 5 grains.
- What it did: the last of the lines above was "A file failed to close as it was dropped, so its last
  writes may be lost. To handle that, call Disk.close. (said once an hour)". The new file was refused
  with "line 7 is damaged". All five grains were there, above that line.

**9. A type whose key is a combining mark has no label on the screen.**
- Input: tap `ี` (U+0E35) twice and `่` (U+0E48) once. Each is a plain key on a Thai keyboard.
- Right answer: the table and the latest taps show which key each is, as for any other that counts.
- What it did: the counts were right, but both rows and all three entries under "Latest" were blank
  where the key should be.

### For the owner to decide
README.md or NOTES.md allows each of these, or doesn't rule it out. Each was seen.

- **A held key counts each repeat, with no warning.** One key repeating 30 times a second gave 101
  grains and a green border in 4 seconds. Only the first rang, as a new type.
- **A save that hangs doesn't ring, and a signal then loses the taps behind it.** With a sync held up,
  40 taps in 16 seconds changed nothing on the screen, which said "saving". SIGHUP or SIGTERM then lost
  all 40, and they weren't printed. Without the signal, all were saved once the sync returned.
- **The same command can turn "Not yet enough" into "Enough".** Start with `--precision 10`, tap `pb` 60
  times, change to ±2 by Ctrl-P and quit. That command resumes it at ±10, as enough.
- **`--marker` takes over a key that already counts pollen.** On a count with 80 of p and 40 of
  "l Larix", `--marker l` made those 40 into markers, without asking. p went from 66.7% to 100%.
- **A name can be counted as grains.** Press ↑, wait over 10 seconds, and type Ctrl-N, `Pinus` and
  Enter. That adds five grains and four types. The late Ctrl-N rings just as one in time does.
- **A file that's renamed during a count is left behind, with no bell.** It kept 3 grains and the old
  name had all 6, so resuming the new name gives a short count. If the folder in its path is renamed,
  saving fails.
- **The table for a spreadsheet can't be sent to a file.** `pollen-tally c.tally > c.tsv` is refused, so
  it has to be copied off the terminal.
