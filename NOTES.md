# Notes

## Open questions about the spec
None.

## Rules that must always hold
1. A treated cow's milk never goes to the tank until every one of her withdrawal periods has ended. Once a treatment is acknowledged, it governs every later answer, even after a crash or a power failure. Nothing removes or shortens it, not even giving her tag to another cow.
2. Milk from a cow who isn't registered never goes to the tank. Once a removal is acknowledged, that goes for her tag until it's registered again, even after a crash.
3. A stall whose session isn't live is never told to use the tank.
4. A request that the server can't understand gets a diversion and a reason.
5. Once a `TREAT` for a registered cow is refused, her milk stays out of the tank until a later valid one is saved. That doubt stays with a tag that's reused.
6. Good milk isn't thrown away. A registered cow goes to the tank if the session is live, all of her tag's periods have ended and it isn't in doubt.
7. A refused line, a retry or a removal affects no tag but the one that it names.
8. A restart doesn't forget a treatment that got `ERR not-saved`, if the disk has since worked for a minute.
9. A `REGISTER`, `REMOVE` or `EMPTIED` that got `ERR not-saved` never takes effect, even after a restart.
10. A load is never called `clear` if one of its milkings is inside any treatment that was typed for that tag, whichever cow wore it then. Nor is it if it has milk from a cow in doubt, or may have lost a milking.
11. A cow is named as spoiling a load only if she was milked into it inside a treatment. Neither removing her nor reusing her tag changes a load's count or its verdict.
12. Keeping the record of milkings never changes a stall's answer, and a stall never waits for the records to be written or synced.
13. An `EMPTIED` is acknowledged only once it's on disk, with that load's milkings. A load that's `incomplete` never becomes `clear`, with one exception. If memory runs short while its `EMPTIED` is being saved, a load that lost nothing can be called `incomplete`, and be `clear` after a crash.

## Other rules

### Lines and connections
- Spaces or tabs separate words, and any other control character garbles the line. So does an empty line, or a command that isn't in upper case.
- Zeros at the start of a tag count, so `012` and `12` are different cows. In a load's number they don't.
- A session belongs to one connection, and has expired at exactly 15 seconds. Two connections may give the same stall name, and neither affects the other.
- The manager's connection is closed after 30 minutes of silence, a line that takes over a minute to arrive, or one of over 1,024 bytes. No limit on a line's length counts its ending.
- A public address gets `ERR try-later` after about 30 wrong tokens, and then one more try every 2 seconds. Local addresses, and guesses of 16 bytes or more, aren't limited.
- A `TANK` that has been decided is a milking, and isn't taken back. So a stall that's slow to read can get one after a treatment or a removal was acknowledged.

### Treatments
- A newly registered cow is clear at once, so one who arrives under treatment gets `TANK` between her `REGISTER` and her `TREAT`.
- Milk is allowed from the very moment that a period ends, and a day is 24 hours. A period has to end by the year 9999.
- A last dose may be in the future, for a course that's under way. Her milk is then kept out from when it's recorded.
- A first dose makes no difference to the stalls, and one that's after the last gets `ERR bad-time`. A repeat with an earlier one widens the treatment.
- A course with no `from` doesn't spoil the milk from before its last dose.
- A mistyped period that's too long can't be withdrawn, so it keeps her milk out until it ends.
- The time and the loads in a `TREAT`'s `OK` are those of the treatment as it was typed. Another may keep her milk out for longer.
- A `TREAT` with several mistakes gets the `ERR` for the leftmost, but an unknown cow comes last. `from` is in lower case, and any other word there garbles the line.
- A `TREAT` counts only once the earlier lines on its connection have been answered, which also sets the order between a refused one and a valid one. Behind a garbled line, it gets no reply and raises no doubt.

### Doubts
- A refused line from a logged-in manager raises a doubt if its first two words are `TREAT`, in any mix of cases, and a registered tag. A word here is a run of ASCII letters, digits and hyphens, so `treat 12, …` is about cow 12, and `TREAT 1_4 …` is about cow 1. A line that's too long or cut short raises none.
- The doubt is on disk before its `ERR` is sent, if the disk works. A refused line records nothing else.
- One valid `TREAT` ends the doubt however many were refused, even if it's a repeat or for another drug.

### Sales
- A `TREAT` that arrives while her removal is being saved still counts as hers, whether it's valid or refused.
- What's unsaved for a cow is still retried after she's removed. A `REGISTER` of her tag saves that first, and any unsaved milkings.
- If a cow is removed while she's in doubt, her loads stay `suspect` for good, unless the correction had arrived and is then saved. The tag's next cow can't clear them, and her own doubts don't count against them.
- The server can't know which of a tag's cows a treatment is meant for. So a heifer's treatment from before she had the collar can make a good load `suspect`, and one that's typed again for her says `suspects` even of a load that it has already spoiled.

### Loads
- A milking is dated by the machine's clock and saved within 5 seconds. Unsaved milkings, treatments and doubts count in a verdict at once.
- A load counts and lists each tag once, even if two cows wore it, and lists them in ASCII order.
- An `EMPTIED` that repeats the latest time describes that load again, even on a broken disk or if the date has been set back. An earlier or a future time gets `ERR bad-time`.
- A closed load never gains a milking. If the date is set back to before the latest emptying, new milkings still go in the open load.
- After a crash, the load that was open is `incomplete`, and so is any later one that begins before the restart. The same goes for a stop that loses a treatment or a doubt, or can't record that it was orderly, even if no milking was lost.
- If memory is short, a stall still gets its `TANK`, but the milking isn't kept and its load is `incomplete`. If the tank had been emptied and that wasn't typed yet, so is the closed load, which lost nothing.
- A million milkings take about 85 MB, and are only removed with their load. Judging a load takes under 8 MB more, or under 1 MB if memory is short, and the stalls wait meanwhile.

### When `clear` can be wrong
These are the known limits of rule 10.
- A milking that's dated wrongly can be missed by a treatment, or be put in the wrong load.
- After a power cut, a start with the date behind can leave a later load `clear` although it lost a milking.
- If a crash loses an unsaved treatment, a closed load that it spoiled is `clear` until it's sent again.
- A run that could save nothing at all leaves no trace. If it began after an orderly stop, its milkings are lost and the load can still be `clear`.

### Saving
- Unsaved treatments, doubts and milkings are tried again every second, and are saved within a minute of the disk's working again. Nothing else is retried.
- A `TREAT` also saves whatever else is unsaved for that cow, and only gets `OK` once all of it is on disk.
- Until a change that got `ERR maybe-saved` is known to be saved, stalls and loads are answered as if it weren't, though it can take effect at the next start. A repeat gets `ERR maybe-saved` too for as long as the first try could still take effect.
- A `REMOVE` of a tag that isn't registered gets `ERR unknown-cow` even on a broken disk.

### Starting and stopping
- The server exits with 2, and never listens, if a token is too short, or if `DATA_THERE=1` and the data folder is missing or empty.
- It starts with no tokens (`MANAGER_TOKENS={}`), or with one that has spaces or is too long for a line, and nobody can log in with it.
- The machine's clock is believed at startup. If it's ahead then, periods end early by as much. If it's behind and is then corrected, a cow whose period ended in the gap gets `clock-jumped` until a restart.
- The server starts on a full disk and answers stalls, but may go on refusing changes for half a minute after there's room. A stop in that time can't save anything either. It doesn't start on a disk that can't sync.
- It starts after a write that was cut short. It can't guard against its files being cut, moved or swapped, which can lose an acknowledged change or a doubt.
- Records from before loads were kept open as if after a crash, if they have a cow. A build from before loads or `REMOVE` refuses records that this one has opened, so take a backup if you may go back.
- An orderly stop tries for 10 seconds to save what's left, and logs `cow 12 has something unsaved, which is lost` for each cow that it couldn't. The exit status doesn't say how it went.
- On a very slow disk, a stop can log that the load is incomplete when it isn't.
- The log's lines carry no time, and are dropped if nothing reads them.
