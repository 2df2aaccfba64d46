# Notes

## Open questions about the spec
- **Can a treatment be withdrawn?** The spec says that an acknowledged one governs every later answer, so there's no way to edit or remove one. A mistyped period or year that's too long keeps that tag's milk out until it ends.
- **What if a cow is treated while she's being milked?** The server only answers questions. It doesn't take back a `TANK` that it has already sent.
- **Which clock can be trusted?** The machine's clock is believed when the server starts. If it's ahead at that moment, withdrawal periods can end early by as much. A later jump forward isn't believed until a restart.
- **May a tag be reused?** A cow can't be removed, so a new cow who's given an old tag inherits its treatments.

## Rules that must always hold
1. A treated cow's milk never goes to the tank until every one of her withdrawal periods has ended.
2. Milk from a cow that isn't registered never goes to the tank.
3. A stall whose session isn't live is never told to use the tank.
4. A request that the server can't understand gets a diversion and a reason.
5. Once a treatment is acknowledged, it governs every later answer, even after a crash or a power failure. Nothing removes or shortens it.
6. Good milk isn't thrown away: a registered cow whose periods have all ended goes to the tank, if the session is live and nothing is in doubt.

## Other rules
- A session belongs to one connection. Two connections may give the same stall name, and neither affects the other.
- Milk is allowed from the very moment that a period ends, and a day is 24 hours. A stall's session has expired at exactly 15 seconds.
- A last dose may be in the future, for a course that's under way. Her milk is then kept out from when it's recorded.
- A period may be `0h`, and has to end by the year 9999.
- A newly registered cow is clear, so record any treatment that she arrived with before she's milked.
- A treatment that got `ERR not-saved` keeps her milk out until it ends, but may be forgotten at a restart. One that got any other `ERR` has no effect.
- The server starts on a full disk and answers stalls, but may go on refusing changes for half a minute after there's room. It doesn't start on a disk that can't sync.
- Zeros at the start of a tag count, so `012` and `12` are different cows.
- Commands are in upper case, and an empty line is garbled.
- The manager's connection is closed after 30 minutes of silence, a line that takes over a minute to arrive, or one of over 1,024 bytes.
- The limits on a line's length don't count its ending.
- A public address gets `ERR try-later` after about 30 wrong tokens, and then one more try every 2 seconds. Local addresses, and tokens of 16 bytes or more, aren't limited.
