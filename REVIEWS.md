# Reviews

## 2027-01-06, at 5b6a148

### What was tried
All of it was with the built program, on a pseudo-terminal or in tmux.

- 400 random sessions of taps, undos, names, moves, markers, stray keys, resumes and `--like`, at
  random screen sizes. Every printed table and verdict matched a model in exact arithmetic.
- About 50 special keys and odd characters, taps typed before the screen is up, signals in a burst,
  odd names and option values, and a million grains. Screens were read from 40 by 12 to 120 by 34.
- A file that's cut short, damaged, moved, replaced, linked, unable to grow or opened twice.
- A terminal that stops taking output, and `--like` on counts that differ from OTHER.

The chance that an interval holds the truth, if you stop at the first green border, was also worked
out, for two types and 13 precisions from ±2 to ±10. The worst was 94.7%, which is as README.md says.

### Bugs, worst first

**1. While the terminal takes no output, no tap is saved, and a signal then loses them all.**
- Input: start a new count on an 80 by 24 pseudo-terminal. Stop reading its output, as a hung window
  or a stalled link would, but go on sending keys. Tap `pb` 200 times, 20 ms between keys. Wait 3
  seconds, send SIGTERM or SIGHUP, and resume the count once the program has ended.
- Right answer: 400 grains. Every tap counts (SPEC.md, rule 1), and "each tap is saved in the file as
  it comes" (README.md). The disk was working throughout.
- What it did: the file stopped at 12 grains. The program ended 14 seconds after the signal, and the
  count resumed with 12.
- Another way: tap `a`, stop the output with `tcflow(TCOOFF)`, and tap 20 more. After 30 seconds the
  file has 1 grain, and the title still says "saved". After SIGTERM it resumes with 1, and no notice.
- Nothing was lost if the output flowed again first, or if the pseudo-terminal itself was closed.

**2. `--like`'s notice misses keys that differ, and can report keys that don't.** README.md says that
a tapped key keeps its name and its place, and "a notice says so if that differs from OTHER".
- Input: in a.tally, tap p and name it Pinus, tap f and quit. Start `b.tally --like a.tally`, tap p
  and f, move f out of the sum, and quit. Run that command again.
- Right answer: the notice, since f is in a's sum and outside b's. The two samples' percentages now
  rest on different sums.
- What it did: no notice. There's none either if f is named Fagus in b instead of being moved.
- Nor is there one if b calls p Picea and its last line was cut short. Only the cut is mentioned.
- The other way round: start c.tally and d.tally, each with `--marker l --added 100 --volume 1`, and
  tap p and l in each. Add `--like c.tally` to d's command. It says that some keys differ, though the
  two counts are the same.

**3. OTHER can be changed, if the count's file becomes a link to it during the session.** This takes
an unlikely step.
- Input: in a.tally, tap p, name it and quit. Start `keys.tally --like a.tally` and quit. Start
  `b.tally --like keys.tally` and tap `ppp`. In another terminal, run `ln -sf keys.tally b.tally`.
- Right answer: keys.tally stays as it was, since OTHER is never changed (the ticket, rule 13).
- What it did: it added b's three grains to keys.tally, with no warning, and exited with code 0. An
  OTHER that had a grain of its own was left alone.

### For the owner to decide
README.md or NOTES.md allows each of these. Each was seen, and could hurt an analyst.

- **Closing the terminal under "NOT SAVED" loses grains.** A name was added to the file by hand during
  a count. All 50 later taps were lost at a hangup, though the disk had room for a second file.
- **`--like` can leave a looser precision, with no notice.** Start a count like one at ±10, quit with
  no taps, and start it again like one at ±2. It says "Enough" at 101 grains, for ±10. One tap before
  the first `--like`, even an undone one, likewise keeps ±5.
- **Taps typed into an open name go with one stray key.** Esc or Ctrl-C dropped 20 of them for good,
  and Enter made them the type's name. None of those three keys rang.
- **Taps just after an Esc can vanish.** Esc, `]` and `1` sent together swallowed the next 8 taps,
  0.3 seconds apart, with no bell. And an ↑ whose bytes were split by 30 ms counted as `[` and `a`.
- **A leaned-on Backspace is silent.** It undid 30 grains with no bell. They can be put back, but a
  slip that was undone just before comes back with them.
- **"The last line was cut short" can stand for more than part of a line.** 512 zeros at the end, which
  is room for 64 grains, get just that notice. A whole `grain b` that an editor left with no line break
  is dropped too. The first tap clears the notice.
- **A green border says nothing about the concentration.** One marker and 101 grains give "Enough"
  beside 2,105,648 per cm³, in an interval from 365,226 with no upper end.
