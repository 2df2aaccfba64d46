# Notes

## Open questions about the spec
None.

## Rules that must always hold
1. A treated cow's milk never goes to the tank until every one of her withdrawal periods has ended. Once a treatment is acknowledged, it governs every later answer, even after a crash or a power failure. Nothing removes or shortens it, not even giving her tag to another cow.
2. Milk from a cow who isn't registered never goes to the tank. Once a removal is acknowledged, that goes for her tag until it's registered again, even after a crash.
3. A stall whose session isn't live is never told to use the tank.
4. A request that the server can't understand gets a diversion and a reason.
5. Once a `TREAT` for a registered cow is refused, her milk stays out of the tank until a later valid one is saved. That doubt stays with a tag that's reused.
6. Good milk isn't thrown away. A registered cow goes to the tank if the session is live, all of her tag's periods have ended and it isn't in doubt.
7. A refused line, a retry or a removal affects no tag but the one that it names.
8. A restart doesn't forget a treatment that got `ERR not-saved`, if the disk has since worked for a minute.
9. A `REGISTER`, `REMOVE` or `EMPTIED` that got `ERR not-saved` never takes effect, even after a restart.
10. A load is never called `clear` if one of its milkings is inside any treatment that was typed for that tag, whichever cow wore it then. Nor is it if it has milk from a cow in doubt, or may have lost a milking.
11. A cow is named as spoiling a load only if she was milked into it inside a treatment. Neither removing her nor reusing her tag changes a load's count or its verdict.
12. Keeping the record of milkings never changes a stall's answer, and a stall never waits for the records to be written or synced.
13. An `EMPTIED` is acknowledged only once it's on disk, with that load's milkings. A load that's `incomplete` never becomes `clear`, with one exception. If memory runs short while its `EMPTIED` is being saved, a load that lost nothing can be called `incomplete`, and be `clear` after a crash.

## Other rules
- A newly registered cow is clear at once, unless her tag came with a period or a doubt, so one who arrives under treatment gets `TANK` between her `REGISTER` and her `TREAT`.
- A treatment can't be withdrawn, so a mistyped period that's too long keeps her milk out until it ends.
- A treatment that's typed again for a tag's next cow says `suspects` of the earlier cow's loads, even of one that it has already spoiled.
- If a cow is removed while she's in doubt, her loads stay `suspect` for good, unless the correction had arrived and is then saved. A `TREAT` for the tag's next cow doesn't clear them.
- What's unsaved for a cow is still retried after she's removed. A `REGISTER` of her tag saves that first, and any unsaved milkings.
- A `TREAT` that arrives while her removal is being saved still counts as hers, whether it's valid or refused.
- Until a change that got `ERR maybe-saved` is known to be saved, stalls and loads are answered as if it weren't. It can then take effect at the next start.
- A `REMOVE` of a tag that isn't registered gets `ERR unknown-cow` even on a broken disk.
- A `TANK` that has been decided isn't taken back, so a stall that's slow to read can get one after a treatment was acknowledged.
- The machine's clock is believed at startup. If it's ahead then, periods end early by as much. If it's behind and is then corrected, a cow whose period ended in the gap gets `clock-jumped` until a restart.
- The server starts after a write that was cut short. It can't guard against its files being cut or swapped, which can lose an acknowledged treatment or a doubt.
- A session belongs to one connection. Two connections may give the same stall name, and neither affects the other.
- Milk is allowed from the very moment that a period ends, and a day is 24 hours. A stall's session has expired at exactly 15 seconds.
- A last dose may be in the future, for a course that's under way. Her milk is then kept out from when it's recorded.
- A period may be `0h`, and has to end by the year 9999.
- The server starts on a full disk and answers stalls, but may go on refusing changes for half a minute after there's room. A stop in that time can't save anything either. It doesn't start on a disk that can't sync.
- What's unsaved is tried again every second. The try at an orderly stop gets 10 seconds, and the exit status doesn't say how it went.
- A `TREAT` also saves whatever else is unsaved for that cow, and only gets `OK` once all of it is on disk.
- A `TREAT` counts only once the earlier lines on its connection have been answered, which also sets the order between a refused one and a valid one. Behind a garbled line, it gets no reply and raises no doubt.
- A refused line's words are never empty, so anything but letters, digits and hyphens may come before its `TREAT`.
- Zeros at the start of a tag count, so `012` and `12` are different cows. In a load's number they don't.
- A `TANK` is a milking once it has been decided, even if the stall never reads it.
- A closed load never gains a milking. If the date is set back to before the latest emptying, new milkings still go in the open load.
- A repeat of the latest `EMPTIED` is answered even on a broken disk, or if the date has been set back to before it.
- A stop that loses a treatment or a doubt, or can't record that it was orderly, makes the open load `incomplete`, even if no milking was lost.
- Records from before loads were kept count as a crash only if they have a cow, since nothing can have been milked otherwise.
- If memory is short, a stall still gets its `TANK`, but the milking isn't kept and its load is `incomplete`.
- A `TREAT` with several mistakes gets the `ERR` for the leftmost. `from` is in lower case, and any other word there garbles the line.
- Commands are only run in upper case, and an empty line is garbled.
- The manager's connection is closed after 30 minutes of silence, a line that takes over a minute to arrive, or one of over 1,024 bytes.
- The limits on a line's length don't count its ending.
- A public address gets `ERR try-later` after about 30 wrong tokens, and then one more try every 2 seconds. Local addresses, and guesses of 16 bytes or more, aren't limited.
- A course with no `from` doesn't spoil the milk from before its last dose.
- After a power cut, a start with the date behind can leave a later load `clear` although it lost a milking.
- If a crash loses an unsaved treatment, a closed load that it spoiled is `clear` until it's sent again.
- If memory runs short after the tank was emptied but before that's typed, the closed load is `incomplete` although it lost nothing.
- The server starts with no tokens (`MANAGER_TOKENS={}`), or with one that has spaces or is too long for a line, and nobody can log in with it.
- On a very slow disk, a stop can log that the load is incomplete when it isn't.
