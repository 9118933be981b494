# Pollen Tally Counter

Count pollen grains by touch, one key for each grain. The terminal shows counts, percentages with
confidence intervals, the latest taps and a curve of types found against grains counted. Its border
turns from a thin blue line to solid green when the sample has been counted far enough.

    stet release -o out/pollen-tally
    out/pollen-tally core7.tally
    out/pollen-tally core7.tally --precision 2.5
    out/pollen-tally core7.tally --marker l --added 20848 --volume 1.5
    out/pollen-tally 20cm.tally --like 10cm.tally

Each tap is saved in the file as it comes, even while the terminal takes no output, and the same
command resumes the count later. Quitting prints the table, with tabs between its columns. The screen
is at its best from 80 by 24 up.

## Keys

| Key | What it does |
|-|-|
| A letter, digit or symbol | Counts a grain. A key that's new starts a new type, with no question asked. |
| Backspace | Undoes the latest grain. |
| ↑ or ↓, then Ctrl-N | Names a type, and Enter saves the name. If you typed grains into the name by mistake, Ctrl-T counts them. |
| ↑ or ↓, then Ctrl-O | Moves a type out of the pollen sum, or back in. |
| ← or →, then Ctrl-P | Changes the precision. |
| Ctrl-R, →, then Enter | Puts back a run of undone grains. Press Ctrl-R again for an older run. |
| Ctrl-Q, →, then Enter | Quits. Ctrl-C and Ctrl-D ask the same question. |

If you hit one of the last five by accident, just keep counting: your next tap counts, and dismisses
the question. The bell rings for a new type, a question, a move or a key that has no job, for
each key while a name is open, and for each grain while the file can't be saved.

The questions to put back and to quit open on No, and → moves to Yes. Enter on No dismisses the
question and rings the bell, and asking again starts again on No. So letters that you tap with a hand
resting on Ctrl can't quit or put back a grain, though they count nothing. One of them, Ctrl-H, does
undo a grain, since some terminals send it for Backspace. It rings the bell, so on those terminals
Backspace rings too.

A capital of any alphabet counts as its small letter, so a brushed Caps Lock doesn't split a type.
Names keep their capitals. Letters are paired by Unicode's one-for-one mapping, whatever the
language, so a keyboard whose capitals pair differently, as Turkish ı and I do, can still split a
type.

With Num Lock on, the keypad's digits and symbols count as the same types as on the main keys, however
an earlier program left the keypad.

A paste counts nothing, and rings the bell. A slow one can't be told from one whose end was lost, so a
paste also ends after a second in which nothing arrives. Taps that come before that quiet second are
lost, and the rest of a paste that stalls for longer is taken for keys.

Taps can be lost after an Esc too. A terminal sends its special keys as Esc, one of `[ ] O P _` and more
characters. If you type those three keys with under 10 ms between each, or all while the program is
frozen, as by a network drive that has hung, they can't be told from a special key. They count
nothing, and nor may the taps that follow before you pause for a second.

## When it says to stop

Both of these have to hold, and the advice is withdrawn as soon as one doesn't. Only the grains in the
sum count toward them.

- **Your precision is reached.** No type's interval reaches further from its percentage than that,
  on either side. It starts at ±5 points, which takes up to about 400 grains. The types that fall
  short are yellow.
- **New types are rare.** None of the last 100 grains was the first of its type. So no count of 100
  or fewer is ever enough.

The intervals are 95% Clopper–Pearson exact intervals, rounded outward. Twenty identical grains give
83.1–100%. The 95% is for each type by itself, not for all of them at once, and it assumes that the
grains are a random sample of the slide. It's exact for a total that's fixed in advance. If you stop
the moment that the border turns green, it can be a few tenths of a point lower.

## Types outside the sum

Fern spores and aquatics are tapped, named, undone and put back like any grain, but Ctrl-O takes them
out of the pollen sum. The move covers the type's earlier and later grains, and is saved. Backspace
doesn't undo it, but the same keys move the type back.

The total, the curve, the advice and the sum's percentages and intervals are then just as if those
grains had never been tapped. An outside type is listed under "Outside the sum". Its percentage and
interval are of the sum plus its own grains, and it's never yellow.

## The marker and the concentration

`--marker KEY --added N --volume V` says that KEY counts marker spores, and that N of them were added
to V cm³ of sample. N is whole, from 1 to 100000000. V is from 0.001 to 1000, with at most three
decimals. The three are saved. Giving them again replaces them, and `--no-marker` removes them. The
marker is always outside the sum, and a former marker goes back to where it was before.

With M markers counted, C grains have a concentration of C ÷ M × N ÷ V per cm³, to the nearest whole
number. Its interval comes from the one for C grains out of C + M: each end, P percent, becomes
P ÷ (100 − P) × N ÷ V, rounded outward. If P is 100 there's no upper end, and until a marker is
counted there's no concentration. **The interval leaves out any error in N and V,** such as the
spread among marker tablets.

The screen shows the sum's concentration, and the printed table has each type's too. The advice to
stop doesn't look at the concentration, so with few markers it can be rough under a green border.

## The same keys as another count

`--like OTHER` gives a new count OTHER's names, its types outside the sum and its precision, and saves
them at once. No grain comes along, and a type isn't listed until you tap it. OTHER's marker doesn't
come along either, but its key keeps its name and is put outside the sum. The other options work as
ever, and `--precision` wins over OTHER's.

You can keep the option in the command that resumes the count, since it only fills in what's missing:

- A key that the count has tapped or named keeps its name, or its lack of one, and its place in or
  out of the sum. Any other key takes OTHER's name, and goes outside the sum if it's outside there.
- The precision is taken only if the count has no taps, and its precision has never been set.

Each key that, in OTHER, has grains, has a name or is outside the sum is then compared. A notice shows
just when one of those has another name in your count, or another place in or out of the sum, after
all of the options are applied. Having no name differs from having one, and a marker is outside the
sum.

OTHER is only read, and may be open in another terminal. If its last line was cut short, that line is
left out. If it's missing, unreadable or damaged, the program says so, exits with code 1, and makes
and changes no file. The same goes if OTHER is the count's own file, so leave the option out when you
resume the first sample.

## What's proved, and what's tested

The proofs about keys and saving begin when the program handles a key. They don't say that every key
is handled, or how soon. The compiler does check that, while the screen is up, the code that counts
and saves never uses the real standard output, which could make it wait.

Proved, for each key that's handled:

- Unless a name is being typed, a tap adds exactly one grain of its type, and Backspace or Ctrl-H
  takes back just the latest. No other key changes the grains, not even Space, apart from a confirmed
  put-back and Ctrl-T in a name.
- A character that counts does so as its small letter, as the Unicode library gives it. That every
  visible character beyond ASCII counts is only tested, on all of them.
- No key removes a tap from the record or changes its type. Ctrl-R offers each run of undone grains
  in turn, and → and Enter restore just the run on offer, in its old places. Which undos make up a
  run is only tested.
- No run of keys without Ctrl can start a name, change the precision or end the session. Quitting
  takes its own key, → and then Enter, and starting a name takes an arrow and then Ctrl-N, each with
  no tap between them. The precision changes only when Ctrl-P confirms it.
- While you're counting, no run of letters with Ctrl held ends the session or puts back a grain, and
  any that undoes one asks for the bell. That includes Ctrl-M, which a terminal sends as Enter. It
  does confirm a question that you've already moved to Yes.
- After ↑ or ↓, Ctrl-O moves the selected type out of the sum or back in, unless it's the marker. It
  asks for the bell and closes the question. No other key moves a type, and no key changes the
  marker. Neither a move nor a change of marker changes the grains.
- While a name stays open, every key asks for the bell. Each tap is added to the name, and Ctrl-T
  counts each of the name's letters once, in order.
- No key makes these rules panic.

Proved, about saving:

- Each change that a key makes waits to be saved, once and in order. It stops waiting only after
  it has been added to the file, just behind what was saved before, and the file has been synced.
- The program takes the count to be saved only when no change is waiting and no name is open.
- A file that the program wrote reads back as the same count, with the same marker and the same
  types outside the sum, even with an unfinished line at its end that holds up to 512 zero bytes.
  Reading never leaves out more zeros than that.
- No more than one sector is written between syncs, and an unfinished line is cut off a sector at a
  time, so that a power cut can spoil only the end. This takes it on trust that the disk keeps what
  was synced, and writes a sector whole or not at all.

Proved, about `--like`:

- It adds no grain and no marker, and the sum keeps just the grains that it had.
- A key that the count has tapped or named keeps its name and place. Any other takes OTHER's name,
  and goes outside the sum if it's outside there. The precision is taken just when the count has no
  taps and its own was never set.
- The notice is added just when a compared key differs, and any other notice is kept.
- Reading OTHER writes to no file. At the start, the count's own file is opened only after that has
  succeeded, and the system has said that they're two different files. That OTHER stays unchanged
  for the rest of the session isn't proved (bug 3 in REVIEWS.md).

Proved, for any list of grains:

- Each type in the sum has the right count, and an interval that contains the percentage seen. The
  sum has no other types.
- The advice is to stop exactly when the two conditions above hold, for the intervals as computed.
- The total, the advice, the figures behind the curve and the sum's intervals are worked out from the
  sum's grains alone. Each type is listed in its own group, with all of its grains, and an outside
  type's interval is of the sum plus those.
- Given C, M, N and V, a concentration and its interval follow the rules above exactly, and the
  interval contains the concentration. That the screen and the table pass the right C and M is only
  tested.

Only tested:

- That the intervals are Clopper–Pearson's and hold the truth 95% of the time. They're compared with
  values from exact arithmetic, and with a second method at totals up to 40,000. Their worst-case
  coverage is summed for totals up to 300, and its average is checked for a simulated analyst who
  follows the advice.
- Reading keys from the terminal and passing them to the rules, including taps just after an Esc,
  after a paste that's cut off and during a slow save, and a burst of 5,000 taps mixed with stray keys.
- That a special key counts or rings, and that the next tap counts. The tests send the keypad's keys,
  rxvt's, and hundreds of other sequences.
- That a save comes soon after each tap and at the end, and that a session starts from the count
  that was read. The tests have kills, power cuts and a failing disk in the middle of a save, a
  second session, and a count of a million grains.
- That saving goes on while the terminal takes no output, and that the screen then catches up.
- That what a power cut leaves has no more than 512 zeros and so still opens, even if the power
  fails again while the count is being resumed.
- Noticing that another program has removed or changed the file, and then writing the count again or
  leaving the file alone. Until that's noticed, within a second, the title can still say "saved".
- Reading the marker's options, and refusing bad ones.
- What `--like` reads from OTHER and passes to those rules, and which files it refuses. That the
  notice comes after all of the options, and is drawn.
- That the table and the arrows have each type just once, and in the right order. The printed table
  is compared with a plain version, over random taps, undos, moves and markers.
- Refusing a damaged file, and reading one whose line endings an editor has changed.
- All that's drawn, printed or rung, including the border's color and the title's "saved", and that
  drawing doesn't panic.
