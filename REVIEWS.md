# Reviews
Bugs 1 to 3 below have since been fixed, and so have the gaps about a sold cow's late treatment, `treat` and a no-break space. Bug 4 is open.

## 2027-01-06, of e77b4b5

### What was tried
On the built server: odd tags, times, periods and tokens; 24,000 random steps against a separate model, with reused tags, late emptyings, dropped loads and restarts; six managers and three stalls racing over one tag; kills; writes and syncs that fail or are slow; records that are cut, swapped or reached through a link; and millions of milkings, also with little memory. Wrong dates were tried in the simulator.

There are two bugs. The other wrong answers all come from gaps that README.md or NOTES.md names, which are listed last.

### Bug 1: a `REMOVE` or an `EMPTIED` can get `ERR not-saved` and still take effect
**Input.** Register cow 13 and milk her. Make each sync take 7 seconds, as with `strace -f -p PID -e inject=fsync,fdatasync:delay_enter=7s`. Send `REMOVE 13`, and SIGTERM half a second later. Let the server stop, start it again, and send `MILK 13` in a live session. In a test, `set_disk_fault(:slow(7s))` shows it too.

**Right answer.** If the reply is `ERR not-saved`, she has to get `TANK 13`. The ticket and README.md say that it removes nothing. A removal that was saved should get `OK 13 removed`, or no reply.

**What it did.** It answered `ERR not-saved`, and exited with 0. After the restart she got `DIVERT 13 unknown-cow`.

`EMPTIED` with the present time did the same. It got `ERR not-saved`, which README.md says closes nothing, but load 1 was closed after the restart. A `REGISTER 99` that got `ERR not-saved` likewise led to `TANK 99`.

All three also happen if the disk fails and turns read-only, with no stop under way (`-e inject=fsync,fdatasync:error=EIO -e inject=ftruncate:error=EROFS`). There the server goes on as if nothing had changed, with `TANK 13` and load 1 open, and the change only appears at the next start.

### Bug 2: with memory nearly full, `LOAD` gets no verdict
**Input.** Start with `STET_MEMORY=128M`. Register 5,000 cows with tags of 32 digits, send a million `MILK` lines for them in turn, 1,000 at a time, and then send `LOAD`.

**Right answer.** `OK load 1 open cows 5000 incomplete`. README.md and NOTES.md say that when memory is short the record gives way, and the load is `incomplete`.

**What it did.** It reset the manager's connection with no reply, on each of three tries 5 seconds apart, and logged `task stopped: Memory`. Stalls were still answered, and after a restart so was `LOAD 1`. Two million milkings in 256 MB did the same.

With 2.5 million `MILK` lines for one cow in 128 MB, a valid `TREAT` that covered them was cut off too, also after a restart, though the treatment counted. All of this needs a very large load. With 2.4 million milkings over 60 loads in 256 MB, each request was answered.

### Known gaps, for the owner to decide
Each of these was seen, and looks deliberate.

**A load with treated milk can be called `clear`.**
- Cow 12 is milked and removed. Her late `TREAT` gets `ERR unknown-cow`. After `REGISTER 12` it gets a plain `OK`, and the load stays `clear`.
- A `TREAT` gets `ERR not-saved`, and a closed load is then `spoiled 12`. After a kill, that load is `clear` and she gets `TANK`. If a `REMOVE 12` got its `OK` just before the kill, the treatment is still lost, and can't be sent again.
- After an orderly stop, the server runs on a disk that takes no writes, says `TANK 12`, and stops. After the next start, and a `TREAT` that covers that milking, the load is `cows 0 clear`.
- The machine's date says 07:00 when she's milked at 09:00. A dose at 08:00 then leaves the load `clear`.

**A treated or removed cow can get `TANK`.**
- Some failed `TREAT` lines raise no doubt: one that starts with `treat`, has a no-break space after the tag, is over 1,024 bytes, or is cut short.
- A refused `TREAT` for penicillin is "corrected" by a `0h` one for another drug.
- A restart with the date a day ahead ends a period that has two hours to run.
- An acknowledged `REMOVE` is lost if the data folder was swapped for a copy while the server ran, or if the journal is cut short after a kill. The server still starts.
- A stall that's slow to read gets an earlier `TANK 12` after `OK 12 removed`.

**Good milk can be thrown away.**
- A heifer in a sold cow's collar is diverted for that cow's period or doubt, though the ticket says that she starts afresh.
- A mistyped dose in the year 9999 can't be withdrawn, so that tag is of no more use.
- If a cow is removed while in doubt, her load stays `suspect`, whatever is typed later.

## 2027-01-06, a second review, of b0fe957

### What was tried
The code hasn't changed since the review above, so this one looked elsewhere. On the built server:
- Stalls asking while a write is slow, as opposed to a sync, and a second manager repeating a change whose sync then fails.
- A flipped bit at about 570 places in the records, each file missing, `DATA_THERE`, and extreme times and drug names over restarts.
- Two servers on one folder or port, padded tokens, SIGINT, SIGHUP, a second SIGTERM, and a log that nobody reads.
- Both ports flooded with only 256 file descriptors, 20 stalls sending without a pause, and 1,000 `LOAD` or 5,000 `TREAT` lines at once with a million milkings kept.
- Memory filling up and being freed over 140 loads, in 64 MB and in 512 MB, with a restart while it's full.

Dates that are wrong and then corrected were tried in the simulator. There are two more bugs.

### Bug 3: a slow write to the records holds up the stalls, and can end their sessions
**Input.** Send the log to /dev/null, register cow 12 and open a session. Make one write take 16 seconds, with `strace -f -p PID -e inject=pwrite64:delay_enter=16s:when=1`. Send `MILK 12`. From 2 seconds later, send `PING` and `MILK 12` every 5 seconds. The manager sends nothing.

**Right answer.** `OK 15` and `TANK 12`, at once, as when it's the sync that takes 16 seconds. Rule 12 in NOTES.md says that keeping the record never changes a stall's answer, and that a stall never waits for the disk. README.md and the ticket for loads promise that too.

**What it did.** The first `MILK` got `TANK 12`. The next lines had no reply for 14.5 seconds, while that milking was being written. They then got `DIVERT ? session-expired` and `DIVERT 12 session-expired`, and so did all later ones, though every heartbeat was sent on time. Good milk is diverted meanwhile.

A shorter delay leaves the session live, but the stall still waits: up to 2.8 seconds when each write takes 3. The test "a stall doesn't wait for a slow disk" doesn't catch this.

### Bug 4: a closed load that was `incomplete` can become `clear`
**Input.** Start with `STET_MEMORY=40M`, register cows 7 and 12, milk cow 12, and wait 2 seconds. Make each sync take 5 seconds, with strace's `-e inject=fsync,fdatasync:delay_enter=5s`. Attach it to every thread but the main one, so that the stalls stay fast. Send `EMPTIED` with the present time, then `MILK 7`, and 1.3 seconds later 150,000 more, so that memory runs short before the `EMPTIED` is answered. Kill the server as soon as it has answered, start it again, and send `LOAD 1`.

**Right answer.** The verdict that `EMPTIED` gave. Rule 13 in NOTES.md says that a load that's `incomplete` never becomes `clear`, and README.md that it never wears off.

**What it did.** `EMPTIED` and `LOAD 1` both said `cows 1 incomplete`. After the restart, `LOAD 1` said `cows 1 clear`, in three tries of three. With an orderly stop in place of the kill, it stayed `incomplete`.

This one is minor. It takes three faults at once, and the milkings that were lost all came after the emptying, so load 1 was in fact whole.

### More known gaps, for the owner to decide
Each of these was seen, and isn't in the list above.

**A load with treated milk can be called `clear`.**
- She's milked at 10:30 by the right date, and the power fails before that's saved. The machine starts with its date at 09:50, which is then corrected. A late `EMPTIED` for 10:00 makes only load 1 `incomplete`. Load 2 has her milk, and is `cows 0 clear` even after a dose at 10:15 is typed.
- She's milked during a course, which is then typed with tomorrow's last dose and no `from`. The stalls divert her, but the load stays `clear`.

**A treated cow can get `TANK`.**
- Two `TREAT` lines are sent together, and the first says `4 days`. Its `ERR garbled` closes the connection, so the second cow is neither treated nor in doubt.
- Two valid `TREAT` lines are sent together on a slow disk. The second cow gets `TANK` while the first is being saved.
- A `TREAT` that's typed before her `REGISTER` gets `ERR unknown-cow`, and leaves no doubt.

**Good milk can be thrown away.**
- The server starts with its date ten days behind, which is then corrected. A cow whose period ended in those ten days still gets `clock-jumped` hours later.
- Memory runs short after the tank was emptied, but before `EMPTIED` is typed. The closed load is `incomplete`, though it lost nothing.
- If the log goes to a file on a slow disk, the stalls wait for its lines to be written. That's the server library's way of logging.

**The manager can be locked out.** The server starts with a token that has spaces in it or is 1,100 bytes long, or with `MANAGER_TOKENS={}`. Nobody can then log in to type a treatment.
