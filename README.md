# Pollen Tally Counter

This program is for a pollen analyst who has both eyes at the microscope. You tap one key for each
grain, and it tells you when the sample has been counted far enough. The terminal shows counts,
percentages with confidence intervals, the latest taps and a curve of types found against grains
counted. Its border turns from a thin blue line to solid green when you can stop.

## A first count

Build the program, and start a count. The screen is at its best from 80 by 24 up.

    stet release -o out/pollen-tally
    out/pollen-tally 10cm.tally

1. Type `ppppppbb` for six grains of pine and two of birch.
2. Type `x` by mistake, and press Backspace to undo it.
3. Press ↑ and Ctrl-N, type `Betula` and press Enter, to name the latest type.
4. Press Ctrl-Q, → and Enter to quit.

Quitting prints this table, with tabs between its columns. Low and High are the interval's ends.

    Type      Count  %     Low   High
    p         6      75.0  34.9  96.9
    b Betula  2      25.0  3.1   65.1
    Total     8
    Not yet enough for ±5.0 points, by 95% Clopper–Pearson exact intervals.

Each tap was saved in 10cm.tally as it came, so the same command resumes the count. The first
command below resumes it with a tighter precision. The second starts the next sample with the same
names, and the third starts one to which marker spores were added.

    out/pollen-tally 10cm.tally --precision 2.5
    out/pollen-tally 20cm.tally --like 10cm.tally
    out/pollen-tally 30cm.tally --marker l --added 20848 --volume 1.5

## Keys

| Key | What it does |
|-|-|
| A letter, digit or symbol | Counts a grain. A key that's new starts a new type, with no question asked. |
| Backspace | Undoes the latest grain. |
| ↑ or ↓, then Ctrl-N | Names a type, and Enter saves the name. If you typed grains into the name by mistake, Ctrl-T counts them. |
| ↑ or ↓, then Ctrl-O | Moves a type out of the pollen sum, or back in. |
| ← or →, then Ctrl-P | Changes the precision. |
| Ctrl-R, →, then Enter | Puts back a run of undone grains. Press Ctrl-R again for an older run. |
| Ctrl-Q, →, then Enter | Quits. Ctrl-C and Ctrl-D ask the same question. |

If you hit one of the last five by accident, just keep counting: your next tap counts, and dismisses
the question. The bell rings for a new type, a question, a move or a key that has no job, for
each key while a name is open, and for each grain while the file can't be saved.

The questions to put back and to quit open on No, and → moves to Yes. Enter on No dismisses the
question and rings the bell, and asking again starts again on No. So letters that you tap with a hand
resting on Ctrl can't quit or put back a grain, though they count nothing. One of them, Ctrl-H, does
undo a grain, since some terminals send it for Backspace. It rings the bell, so on those terminals
Backspace rings too.

A capital of any alphabet counts as its small letter, so a brushed Caps Lock doesn't split a type.
Names keep their capitals. Letters are paired by Unicode's one-for-one mapping, whatever the
language, so a keyboard whose capitals pair differently, as Turkish ı and I do, can still split a
type.

With Num Lock on, the keypad's digits and symbols count as the same types as on the main keys, however
an earlier program left the keypad.

A paste counts nothing, and rings the bell. A slow one can't be told from one whose end was lost, so a
paste also ends after a second in which nothing arrives. Taps that come before that quiet second are
lost, and the rest of a paste that stalls for longer is taken for keys.

Taps can be lost after an Esc too. A terminal sends its special keys as Esc, one of `[ ] O P _` and more
characters. If you type those three keys with under 10 ms between each, or all while the program is
frozen, as by a network drive that has hung, they can't be told from a special key. They count
nothing, and nor may the taps that follow before you pause for a second.

## When it says to stop

Both of these have to hold, and the advice is withdrawn as soon as one doesn't. Only the grains in the
sum count toward them.

- **Your precision is reached.** No type's interval reaches further from its percentage than that,
  on either side. It starts at ±5 points, which takes up to about 400 grains. The types that fall
  short are yellow.
- **New types are rare.** None of the last 100 grains was the first of its type. So no count of 100
  or fewer is ever enough.

The intervals are 95% Clopper–Pearson exact intervals, rounded outward. Twenty identical grains give
83.1–100%. The 95% is for each type by itself, not for all of them at once, and it assumes that the
grains are a random sample of the slide. It's exact for a total that's fixed in advance. If you stop
the moment that the border turns green, it can be a few tenths of a point lower.

## Types outside the sum

Fern spores and aquatics are tapped, named, undone and put back like any grain, but Ctrl-O takes them
out of the pollen sum. The move covers the type's earlier and later grains, and is saved. Backspace
doesn't undo it, but the same keys move the type back.

The total, the curve, the advice and the sum's percentages and intervals are then just as if those
grains had never been tapped. An outside type is listed under "Outside the sum". Its percentage and
interval are of the sum plus its own grains, and it's never yellow.

## The marker and the concentration

`--marker KEY --added N --volume V` says that KEY counts marker spores, and that N of them were added
to V cm³ of sample. N is whole, from 1 to 100000000. V is from 0.001 to 1000, with at most three
decimals. The three are saved. Giving them again replaces them, and `--no-marker` removes them. The
marker is always outside the sum, and a former marker goes back to where it was before.

With M markers counted, C grains have a concentration of C ÷ M × N ÷ V per cm³, to the nearest whole
number. Its interval comes from the one for C grains out of C + M: each end, P percent, becomes
P ÷ (100 − P) × N ÷ V, rounded outward. If P is 100 there's no upper end, and until a marker is
counted there's no concentration. **The interval leaves out any error in N and V,** such as the
spread among marker tablets.

The screen shows the sum's concentration, and the printed table has each type's too. The advice to
stop doesn't look at the concentration, so with few markers it can be rough under a green border.

## The same keys as another count

`--like OTHER` gives a new count OTHER's names, its types outside the sum and its precision, and saves
them at once. No grain comes along, and a type isn't listed until you tap it. OTHER's marker doesn't
come along either, but its key keeps its name and is put outside the sum. The other options work as
ever, and `--precision` wins over OTHER's.

You can keep the option in the command that resumes the count, since it only fills in what's missing:

- A key that the count has tapped or named keeps its name, or its lack of one, and its place in or
  out of the sum. Any other key takes OTHER's name, and goes outside the sum if it's outside there.
- The precision is taken only if the count has no taps, and its precision has never been set.

Each key that, in OTHER, has grains, has a name or is outside the sum is then compared. A notice shows
just when one of those has another name in your count, or another place in or out of the sum, after
all of the options are applied. Having no name differs from having one, and a marker is outside the
sum.

OTHER is only read, and may be open in another terminal. If its last line was cut short, that line is
left out. If it's missing, unreadable or damaged, the program says so, exits with code 1, and makes
and changes no file. The same goes if OTHER is the count's own file, so leave the option out when you
resume the first sample.

## Limits

- `--precision` in a command that resumes a count replaces what you set with Ctrl-P.
- A key that's held down counts each repeat, and a held Backspace undoes grains in silence.
- `--marker` turns that key's earlier grains into markers.
- If you close the terminal under "NOT SAVED", or during a save that hangs, you lose the unsaved
  taps.
- After a rare run of disk faults, saving fails until you move the file out of the way.
- If a count still can't be saved at the end, its text is printed for you to copy into a new file.
  That text can end in a stray line about a file that failed to close, which you must leave out.
- A file that's renamed during a count gets no more taps. They're saved under the old name.
- The OTHER of `--like` can gain grains if the count's file becomes a link to it during a session.
- A key that's a combining mark, as some Thai vowels are, counts but has no label on the screen.

## What's proved, and what's tested

What's proved holds for every input, and `stet prove` checks it. What's only tested has been tried
on examples, random inputs or simulated faults, by `stet test --scripts`.

**Counting.** These rules are proved for each key that the program handles, and no key makes them
panic.

- Unless a name is open, a tap adds just one grain, as its small letter, and Backspace or Ctrl-H
  undoes just the latest. Only a confirmed put-back or Ctrl-T in a name also changes the grains.
- No tap is ever erased. Ctrl-R offers each run of undone grains, and restores only the run on
  offer.
- Quitting, starting a name, moving a type and setting the precision each take their own Ctrl key,
  and quitting then takes → and Enter. A move changes just the selected type and loses no grain, and
  no key changes the marker.
- While you're counting, letters with Ctrl held can't quit, put a grain back or undo one without
  asking for the bell. Ctrl-M is Enter, so it does confirm a question that's already on Yes.
- While a name stays open, every key asks for the bell, and Ctrl-T counts each tap in it once.

The filter for special keys is proved to pass plain taps on unchanged, unless they follow an
unfinished key or are in a paste. But that every key reaches these rules, and how soon, is only
tested, with stray Escs, pastes, hundreds of special keys and a burst of 5,000 taps. So is which
undos make up a run, and which characters beyond ASCII count.

**The figures.** It's proved that each type is listed in its own group with all of its grains, and
that the sum's figures and the advice come from the sum's grains alone. Each interval contains the
percentage seen, and the advice is to stop exactly when its two conditions hold for those intervals.
Given C, M, N and V, a concentration and its interval follow the rules above.

That the intervals are Clopper–Pearson's and hold the truth 95% of the time is only tested. They're
compared with a second method at totals up to 40,000, and their worst case is worked out up to 300.
It's also only tested that the right C and M are used, and that the table has each type once and in
order.

**Saving.** It's proved that each change that a key makes waits, once and in order, until it has
been added to the file and synced. The program takes the count to be saved only when none is waiting
and no name is open. A file that it wrote reads back as the same count, even with an unfinished last
line that holds up to 512 zero bytes. A power cut can spoil only the file's end, so long as the disk
keeps what was synced and writes a sector whole or not at all. The compiler checks that, while the
screen is up, counting and saving never write straight to the terminal, which could make them wait.

It's only tested that a save comes soon after each tap and at the end, even on a stalled terminal,
that what a crash or a power cut leaves still opens, and that a session starts from the count that
was read. So is refusing a damaged file, and noticing that another program has changed the file.
That can take a second, during which the title may still say "saved".

**`--like`.** It's proved to add no grain or marker, to fill in just what's missing, and to add its
notice just when a compared key differs. Reading OTHER writes to no file, and the count's file is
opened only once OTHER has been read and is known to be another file. That OTHER stays unchanged
after that isn't proved (see Limits). What's read from OTHER, and which files are refused, is only
tested.

**The rest is only tested.** That covers reading the options and the order in which they apply, all
that's drawn, printed or rung, such as the border's color, and that drawing doesn't panic.
