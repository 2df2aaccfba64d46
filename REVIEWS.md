# Reviews

## 2027-01-06, of e77b4b5

### What was tried
On the built server: odd tags, times, periods and tokens; 24,000 random steps against a separate model, with reused tags, late emptyings, dropped loads and restarts; six managers and three stalls racing over one tag; kills; writes and syncs that fail or are slow; records that are cut, swapped or reached through a link; and millions of milkings, also with little memory. Wrong dates were tried in the simulator.

There are two bugs. The other wrong answers all come from gaps that README.md or NOTES.md names, which are listed last.

### Bug 1: a `REMOVE` or an `EMPTIED` can get `ERR not-saved` and still take effect
**Input.** Register cow 13 and milk her. Make each sync take 7 seconds, as with `strace -f -p PID -e inject=fsync,fdatasync:delay_enter=7s`. Send `REMOVE 13`, and SIGTERM half a second later. Let the server stop, start it again, and send `MILK 13` in a live session. In a test, `set_disk_fault(:slow(7s))` shows it too.

**Right answer.** If the reply is `ERR not-saved`, she has to get `TANK 13`. The ticket and README.md say that it removes nothing. A removal that was saved should get `OK 13 removed`, or no reply.

**What it did.** It answered `ERR not-saved`, and exited with 0. After the restart she got `DIVERT 13 unknown-cow`.

`EMPTIED` with the present time did the same. It got `ERR not-saved`, which README.md says closes nothing, but load 1 was closed after the restart. A `REGISTER 99` that got `ERR not-saved` likewise led to `TANK 99`.

All three also happen if the disk fails and turns read-only, with no stop under way (`-e inject=fsync,fdatasync:error=EIO -e inject=ftruncate:error=EROFS`). There the server goes on as if nothing had changed, with `TANK 13` and load 1 open, and the change only appears at the next start.

### Bug 2: with memory nearly full, `LOAD` gets no verdict
**Input.** Start with `STET_MEMORY=128M`. Register 5,000 cows with tags of 32 digits, send a million `MILK` lines for them in turn, 1,000 at a time, and then send `LOAD`.

**Right answer.** `OK load 1 open cows 5000 incomplete`. README.md and NOTES.md say that when memory is short the record gives way, and the load is `incomplete`.

**What it did.** It reset the manager's connection with no reply, on each of three tries 5 seconds apart, and logged `task stopped: Memory`. Stalls were still answered, and after a restart so was `LOAD 1`. Two million milkings in 256 MB did the same.

With 2.5 million `MILK` lines for one cow in 128 MB, a valid `TREAT` that covered them was cut off too, also after a restart, though the treatment counted. All of this needs a very large load. With 2.4 million milkings over 60 loads in 256 MB, each request was answered.

### Known gaps, for the owner to decide
Each of these was seen, and looks deliberate.

**A load with treated milk can be called `clear`.**
- Cow 12 is milked and removed. Her late `TREAT` gets `ERR unknown-cow`. After `REGISTER 12` it gets a plain `OK`, and the load stays `clear`.
- A `TREAT` gets `ERR not-saved`, and a closed load is then `spoiled 12`. After a kill, that load is `clear` and she gets `TANK`. If a `REMOVE 12` got its `OK` just before the kill, the treatment is still lost, and can't be sent again.
- After an orderly stop, the server runs on a disk that takes no writes, says `TANK 12`, and stops. After the next start, and a `TREAT` that covers that milking, the load is `cows 0 clear`.
- The machine's date says 07:00 when she's milked at 09:00. A dose at 08:00 then leaves the load `clear`.

**A treated or removed cow can get `TANK`.**
- Some failed `TREAT` lines raise no doubt: one that starts with `treat`, has a no-break space after the tag, is over 1,024 bytes, or is cut short.
- A refused `TREAT` for penicillin is "corrected" by a `0h` one for another drug.
- A restart with the date a day ahead ends a period that has two hours to run.
- An acknowledged `REMOVE` is lost if the data folder was swapped for a copy while the server ran, or if the journal is cut short after a kill. The server still starts.
- A stall that's slow to read gets an earlier `TANK 12` after `OK 12 removed`.

**Good milk can be thrown away.**
- A heifer in a sold cow's collar is diverted for that cow's period or doubt, though the ticket says that she starts afresh.
- A mistyped dose in the year 9999 can't be withdrawn, so that tag is of no more use.
- If a cow is removed while in doubt, her load stays `suspect`, whatever is typed later.
