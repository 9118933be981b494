# Notes

## Open questions
- **How rare is "rare"?** The spec gives no number. Here new types are rare once 100 grains in a row have brought none, so one new type withdraws the advice for the next 100.
- **Should a capital be a key of its own?** Here A to Z count as a to z, so that a brushed Caps Lock can't split every type in two. That leaves 68 types on a US keyboard.

## Rules that must always hold
1. Every tap counts exactly once, however fast I type, and even if its key is new.
2. No stray key ends my session, or stops my next taps from counting.
3. Undo takes back my last grain and no other, and no key erases a grain for good.
4. The intervals are honest: each holds the true percentage at least 95% of the time, even for a rare type or a small total.
5. I'm told to stop only while my precision is reached and new types are rare. Twenty identical grains are never enough, and later grains can withdraw the advice.
6. A count that the screen calls saved comes back just as I left it, even after a crash.
