# Notes

## Open questions about the spec
- **Can a treatment be withdrawn?** The spec says that an acknowledged one governs every later answer, so there's no way to edit or remove one. A mistyped period or year that's too long keeps that tag's milk out until it ends.
- **What if a cow is treated while she's being milked?** The server only answers questions. It doesn't take back a `TANK` that it has already sent.
- **Which clock can be trusted?** The machine's clock is believed when the server starts. If it's ahead at that moment and stays so, withdrawal periods end early by as much. A later jump forward isn't believed until a restart.

## Rules that must always hold
1. A treated cow's milk never goes to the tank until every one of her withdrawal periods has ended.
2. Milk from a cow that isn't registered never goes to the tank.
3. A stall whose session isn't live is never told to use the tank.
4. A request that the server can't understand gets a diversion and a reason.
5. Once a treatment is acknowledged, it governs every later answer, even after a crash or a power failure. Nothing removes or shortens it.
6. Good milk isn't thrown away: a registered cow whose periods have all ended goes to the tank, if the session is live and nothing is in doubt.

## Other rules
- A session belongs to one connection. Two connections may give the same stall name, and neither affects the other.
