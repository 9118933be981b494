# Notes

## Open questions
None.

## Rules that must always hold
1. Every tap counts exactly once, however fast I type, and even if its key is new. A capital counts as its small letter.
2. No stray key ends my session, and nor does any run of letters that I tap with Ctrl held while I'm counting. No stray key stops my next taps from counting, and nor does a paste that's cut off, after a quiet second.
3. Undo takes back my last grain and no other, and no key erases a grain for good. While I'm counting, no run of letters with Ctrl held puts back a grain, or undoes one without the bell.
4. The intervals are honest: at a total that's fixed in advance, each holds the true percentage at least 95% of the time, even for a rare type or a small total.
5. I'm told to stop only while my precision is reached and new types are rare. Twenty identical grains are never enough, and later grains can withdraw the advice.
6. A saved count comes back just as I left it, with the same types, sum, marker and concentration. Whatever a crash or a power cut leaves still opens, with all that the screen called saved.
7. While the disk works, saving a tap or any other change never waits for the screen.
8. Grains outside the sum, markers included, never change the sum's percentages, its intervals, the curve or the advice. Those are just as if I'd never tapped them.
9. Moving a type or changing the marker loses no grain. No run of keys without Ctrl moves a type.
10. The OTHER of `--like OTHER` is never changed or created, and none of its grains ever counts in this sample or toward its advice.
11. `--like`'s notice shows exactly when a compared key differs, even if there's another notice too.

## Other rules

### Keys
- Space counts nothing. Alt and a letter counts as that letter. Ctrl-Z doesn't suspend the program.
- Ctrl-L redraws the screen, and doesn't ring or clear a notice. It dismisses the questions to quit and to put back, and no other.
- A paste goes into a name that's open, even if it's a quiet second that ends the paste. An end marker that comes late does nothing, and doesn't ring.
- A special key that the program doesn't know, such as the keypad's 5 with Num Lock off, has no job, so it rings and dismisses a question. So do bytes that aren't UTF-8, and a special key that's cut off.
- The keypad is put in its plain mode at the start, and stays in it after the end.
- An Esc that's followed by 10 ms of quiet, at once or after one more key, is the Esc key. So on a link that splits an arrow's bytes by longer than that, the arrow counts as `[` and a letter. Likewise Esc and `[M`, `[[` or `[9`, which some consoles send for one key, are a key with no job after 10 ms of quiet.

### Questions and names
- In the questions to quit and to put back, more presses of → leave the choice on Yes. Any key but → and Enter dismisses them and does its usual job, so ← proposes a precision.
- Enter doesn't start a name, move a type or set the precision, since it lies beside the arrows.
- A question closes by itself after 10 seconds, and moving to Yes doesn't start that time again.
- A name that's being typed stays open, under a "NOT COUNTING" banner, until Enter, Esc, Ctrl-C or Ctrl-T. Meanwhile the title says "NAME NOT SAVED", and Ctrl-O only rings. What's typed is dropped by Esc, by Ctrl-C or if the terminal closes, even if it was meant as taps.
- An empty name keeps the old one. Two keys with the same name are still two types.

### Types and the table
- A type whose grains are all undone leaves the table and the curve. It keeps its name, and stays in or out of the sum, if it comes back. The marker is listed even with no grains, and the arrows reach it.
- Undo and put-back reach into earlier sessions. They apply only to grains.
- A count that was saved with a capital beyond A to Z, such as Ä, keeps it as a type of its own. Those grains can be named, undone and put back, but each new tap of Ä counts as ä. So does an Ä that Ctrl-T counts from a name.
- The screen's count of grains outside the sum includes the markers, and says how many of them there are. It's shown once there's a marker or a type has been moved out.
- In the table that's printed at the end, a type whose key or name could confuse a spreadsheet is put in quotes, with a `'` in front if it would be taken for a formula.

### Options
- The precision is from ±0.5 to ±50 points, and is saved with the count.
- Zeros after the last decimal don't count against `--precision` or `--volume`. A capital given to `--marker` stands for its small letter. `--no-marker` on a count that has no marker isn't an error.
- For `--like`, a key whose taps were all undone has still been tapped. But it has no grains, so in OTHER it's compared only if it has a name or is outside the sum.
- A missing or damaged OTHER is refused even if the count already has its keys. OTHER's unfinished last line brings no notice.

### Saving
- Only one session can have a file open.
- The file is text, with a line for each change. A last line with no line break is taken for one that a crash cut short, and is dropped with a notice. But if it holds more than 512 zero bytes, the file is refused as damaged at that line, or as not a saved count if it has no line break. Any other damage is refused by its line number, and a file that's refused is left alone, with exit code 1.
- The file is looked at before each save, each second and at the end. If it's been removed, moved, cut short or replaced by an earlier copy, the whole count is written under its name again. If it holds anything else, it's left alone, and saving fails until it's moved out of the way.
- If a save fails, counting goes on under "NOT SAVED", and it's tried again each second. If it still fails at the end, the exit code is 1. No second file is tried.
- When a terminal that had stopped takes output again, the bells that were due ring, and the screen shows the count as it then stands. A quit saves at once, but waits for the terminal before it prints the table. After a signal, the program waits for it for 5 seconds at most.
