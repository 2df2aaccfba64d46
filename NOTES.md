# Notes

## Open questions about the spec
- **Should a new cow be held until she's declared clear?** She gets `TANK` as soon as she's registered, and a `TREAT` is refused before that. So one who arrives under treatment is clear between the two commands.
- **Can a treatment be withdrawn?** The spec says that an acknowledged one governs every later answer, so there's no way to edit or remove one. A mistyped period or year that's too long keeps that tag's milk out until it ends.
- **What if a cow is treated while she's being milked?** The server only answers questions. It doesn't take back a `TANK` that it has already decided on, and a stall that's slow to read can get one after her treatment was acknowledged. The alternative is a message that stalls would have to listen for.
- **Which clock can be trusted?** The machine's clock is believed when the server starts. If it's ahead at that moment, withdrawal periods can end early by as much. If it's behind and is then corrected, as on a machine with no clock battery, every cow whose period ended in the gap gets `clock-jumped` until a restart. The server could instead wait at startup for the manager to confirm the date.
- **May a tag be reused?** A cow can't be removed, so a new cow who's given an old tag inherits its treatments.
- **Should the server start if its records may be incomplete?** It refuses damage that it can recognize. But a journal that's cut short after a crash looks like an unfinished write, so it logs that and starts, and a cow whose treatment was cut off gets `TANK`. So does one who was treated after the data folder was swapped under a running server. It could instead divert everything after a crash until the manager has checked.

## Rules that must always hold
1. A treated cow's milk never goes to the tank until every one of her withdrawal periods has ended.
2. Milk from a cow that isn't registered never goes to the tank.
3. A stall whose session isn't live is never told to use the tank.
4. A request that the server can't understand gets a diversion and a reason.
5. Once a treatment is acknowledged, it governs every later answer, even after a crash or a power failure. Nothing removes or shortens it.
6. Good milk isn't thrown away: a registered cow whose periods have all ended goes to the tank, if the session is live and nothing is in doubt.
7. A restart doesn't forget a treatment that got `ERR not-saved`, if the disk has since worked for a minute.
8. Once a `TREAT` for a registered cow is refused, her milk stays out of the tank until a later valid one is saved and all of her periods have ended.
9. Neither a refused line nor a retry shortens a period, or affects another cow.

## Other rules
- A session belongs to one connection. Two connections may give the same stall name, and neither affects the other.
- Milk is allowed from the very moment that a period ends, and a day is 24 hours. A stall's session has expired at exactly 15 seconds.
- A last dose may be in the future, for a course that's under way. Her milk is then kept out from when it's recorded.
- A period may be `0h`, and has to end by the year 9999.
- The server starts on a full disk and answers stalls, but may go on refusing changes for half a minute after there's room. A stop in that time can't save anything either. It doesn't start on a disk that can't sync.
- What's unsaved is tried again every second. The try at an orderly stop gets 10 seconds, and the exit status doesn't say how it went.
- A `TREAT` also saves whatever else is unsaved for that cow, and only gets `OK` once all of it is on disk.
- A line has arrived when the server reads it, which is after it has answered the earlier lines on that connection. That's the order that counts between a refused `TREAT` and a valid one.
- In a refused line too, only spaces and tabs separate words, so a tag that runs into a control character names no cow.
- Zeros at the start of a tag count, so `012` and `12` are different cows.
- Commands are in upper case, and an empty line is garbled.
- The manager's connection is closed after 30 minutes of silence, a line that takes over a minute to arrive, or one of over 1,024 bytes.
- The limits on a line's length don't count its ending.
- A public address gets `ERR try-later` after about 30 wrong tokens, and then one more try every 2 seconds. Local addresses, and guesses of 16 bytes or more, aren't limited.
