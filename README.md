# Milk withholding interlock

A TCP line server that tells milking stalls whether a cow's milk may enter the shared tank. It says yes only if she's registered, the stall's session is live, all of her withdrawal periods have ended and no refused treatment has left her in doubt. Otherwise it says to divert the milk, and why. It also records each milking, so that it can tell the herd manager whether a load is fit to collect, even if a treatment was typed late.

## Running it
Build it with `stet build`. Then make a token for the herd manager, and start the server:

    export MANAGER_TOKENS="ann:$(od -An -N16 -tx1 /dev/urandom | tr -d ' ')"
    tmp/main --stalls 127.0.0.1:7000 --manager 127.0.0.1:7001 --data data &

Once it says that it's listening, try it from the same bash shell:

    exec 3<>/dev/tcp/127.0.0.1/7001 4<>/dev/tcp/127.0.0.1/7000
    manager() { echo "$*" >&3; head -1 <&3; }
    stall() { echo "$*" >&4; head -1 <&4; }

    manager LOGIN "${MANAGER_TOKENS#ann:}"                # OK
    manager REGISTER 12                                   # OK 12 registered
    stall HELLO left-3                                    # OK 15
    stall MILK 12                                         # TANK 12
    manager TREAT 12 penicillin "$(date -u +%FT%TZ)" 4d   # OK 12 withdrawal-ends <in four days>
    stall MILK 12                                         # DIVERT 12 withheld <in four days>
    manager LOAD                                          # OK load 1 open cows 1 clear

If she was milked in the same second as that dose, the `OK` ends with `spoils 1`, and the load is `spoiled 12`.

`MANAGER_TOKENS` holds `name:token` pairs, separated by commas. A token has to be one word. If any is under 16 bytes, the server doesn't start, and exits with 2. Stalls don't log in and nothing is encrypted, so keep both ports on the farm's own network.

The records are kept in the `--data` folder. Don't move or replace it while the server runs. After the first start, set `DATA_THERE=1`, or a wrong path starts an empty herd, and a cow who's registered again has no treatments. Older records still open, and those from before loads were kept do so as if after a crash. An older build then refuses them, so take a backup first if you may go back.

The log on standard error says what each stall was told about each cow. Its lines carry no time, and are dropped if nothing reads them. **A slow log can hold the stalls up,** as when it goes to a file on a slow disk, though slow records can't.

## The protocol
Each request is one line of words, ending in LF or CR LF, and gets one line back. Spaces or tabs separate the words, and any other control character garbles the line. A tag is 1 to 32 letters, digits and hyphens, and is turned to upper case. The name of a stall or a drug is one word of up to 64 printable ASCII characters.

### Stalls
| Request | Reply |
|-|-|
| `HELLO name` opens a session | `OK 15`, the seconds that it lasts without a heartbeat |
| `PING` is the heartbeat. Send one every 5 seconds | `OK 15`, or `DIVERT ? reason` |
| `MILK tag` | `TANK tag`, or `DIVERT tag reason` |

**A stall must divert unless it gets a whole `TANK` line with the tag that it asked about.** That includes getting no reply, and losing the connection.

| Reason | Meaning |
|-|-|
| `no-session`, `session-expired` | Send `HELLO`. A late `PING` doesn't revive a session, and `MILK` isn't a heartbeat |
| `unknown-cow` | She isn't registered, or has been removed |
| `refused-treatment` | A `TREAT` for her was refused, and no valid one that came after it has been saved. This is said in place of `withheld` or `clock-jumped`, and the other reasons come before it |
| `withheld time` | The last of her withdrawal periods ends at that time |
| `clock-jumped` | Her period has ended only because the machine's date jumped forward. If the new date is right, restart the server |
| `unsaved-treatment` | The treatment that keeps her milk out longest isn't on disk yet, or couldn't be saved. The server keeps trying, so don't restart it until this reason has gone |
| `garbled` | The line isn't a request, is over 256 bytes or was cut short |
| `timed-out` | A line took over 5 seconds to arrive, or the stall was silent for 5 minutes |
| `busy`, `shutting-down` | The server has no room for the connection, or is stopping |

The reasons in the last three rows have `?` for a tag, and the server then closes the connection.

### The herd manager
| Request | Reply |
|-|-|
| `LOGIN token` has to come first | `OK` |
| `REGISTER tag` | `OK tag registered`, or `OK tag already-registered` |
| `REMOVE tag` | `OK tag removed`, or `ERR unknown-cow` if she isn't registered or has been removed already |
| `TREAT tag drug last-dose period` | `OK tag withdrawal-ends time`, or `OK tag withdrawal-ended time` if that's past, so check the date |
| `TREAT tag drug last-dose period from first-dose` | The same, for a course of doses |
| `LOAD`, or `LOAD n` | `OK load n open cows count verdict`, or `OK load n emptied time cows count verdict` |
| `EMPTIED time` | As for `LOAD`, about the load that it closed |

`last-dose` is an RFC 3339 time with its zone, such as `2027-03-01T08:00:00Z`, and `period` is whole hours or days, such as `96h` or `4d`. The time in the reply is when this treatment's period ends, and an earlier one may keep her milk out for longer. `OK` means that the change is on disk. After `ERR not-saved`, `ERR maybe-saved` or no reply, the request can be sent again until it gets `OK`. A repeat is harmless, except for `REMOVE` (below).

For a `REGISTER`, `REMOVE` or `EMPTIED`, `ERR not-saved` means that the change will never take effect, and is what a full disk gets. **If the server can't be sure, it says `ERR maybe-saved`, so send the request again,** as after no reply. That happens if a sync fails, or a stop interrupts the save. The connection stays open, and a repeat gets `ERR maybe-saved` too for as long as the first try could still take effect. The server retries none of those three.

A `TREAT` never gets `ERR maybe-saved`. After `ERR not-saved`, the server keeps trying to save a treatment, and does so within a minute of the disk's working again. The same goes for a doubt (below), which diverts her meanwhile. An orderly stop (SIGTERM or SIGINT) tries once more, and logs `cow 12 has something unsaved, which is lost` for each cow that's left. **What's still unsaved at a stop or a crash is lost,** so send it again after the restart. If the server was started on a full disk, give it a minute after making room before you stop it.

`ERR unknown-cow`, `bad-tag`, `bad-drug`, `bad-time` and `bad-period` record no cow, removal or treatment. Nor do `ERR garbled`, `login-required`, `bad-token` and `try-later`, which also close the connection.

**A refused `TREAT` puts the cow in doubt, which keeps her milk out.** That goes for any refused line from a logged-in manager whose first two words are `TREAT`, in any mix of cases, and the tag of a registered cow. For this, words are split at everything but ASCII letters, digits and hyphens, so `treat 12, …` is about cow 12. The doubt is on disk before the `ERR` is sent, if the disk works. It ends when a valid `TREAT` for her that arrived later has been saved, even a repeat. If the tag was the mistake, clear her with a past dose and no period, as in `TREAT 13 none 2027-03-01T08:00:00Z 0h`.

That has limits. `TREAT 1_4 …` is about cow 1, and not cow 14. No doubt comes from a line that's too long or cut short, from another first word such as `treated` or `TREAT12`, or from a second word that isn't a registered tag.

**The server can't tell whether that `TREAT` is the corrected one.** Any valid one ends the doubt, even for another drug, and one is enough however many were refused. So send each refused treatment again.

### Selling a cow
`REMOVE tag` takes her off the herd. From its `OK` on, `MILK` gets `DIVERT tag unknown-cow` in every session, and `TREAT` gets `ERR unknown-cow`. `ERR not-saved` removes nothing. After `ERR maybe-saved` or no reply, send it again before you reuse the tag, and `ERR unknown-cow` then means that she's gone.

She still counts in the loads that she was milked into, and still spoils them or makes them suspect. **So type her treatments, and correct any that were refused, before you remove her.** If she's removed while in doubt, her loads stay `suspect`, even if the same cow is registered again.

**To type a sold cow's late treatment, send `REGISTER`, `TREAT` and `REMOVE`.** If another cow has her tag by then, send just the `TREAT`, which counts against that cow too. The server can't know which cow you mean. So if a milking is inside a treatment that was typed for a later cow with that tag, its load is `suspect` for good. That also means that a heifer's own earlier treatment, from before she had the collar, can make a good load suspect.

`REGISTER` gives the tag to another cow, any number of times. Her doubts don't count against the sold cow's milk, and her `TREAT` doesn't clear the sold cow's loads. A load counts and lists each tag once, even if two cows wore it.

**A period that's still running, or a doubt, stays with the tag.** The server can't tell a new cow from one who was removed by mistake. So the stalls divert her until that period ends, and until a valid `TREAT` ends the doubt. If you can't wait, give her another collar.

### Loads
Each `TANK` answer is a milking, at that moment by the machine's date. It's saved within 5 seconds, and a stall never waits for that. If the disk is broken, it's retried as a treatment is.

A load is the milkings between two emptyings of the tank. Loads are numbered from 1. The latest is open, and the last 60 closed ones are kept. `LOAD` describes the open one, and `LOAD n` gets `ERR unknown-load` unless n is a kept load's number.

`EMPTIED time` closes the open load at that time, which is written as a last dose is. It may be typed late, since milkings at or after that time go in the next load. The `OK` means that the emptying and that load's milkings are on disk. `ERR not-saved` closes nothing. Repeating the latest time describes that load again, and an earlier, future or unreadable time gets `ERR bad-time`.

The verdict is the first of these that applies. Unsaved milkings, treatments and doubts count at once. Each cow is counted and listed once, and tags are in ASCII order.

| Verdict | Meaning |
|-|-|
| `spoiled 12 7` | These cows were milked into it inside a treatment, which is at or after its first dose and before its period ends |
| `suspect 7` | These cows were milked into it, and are now in doubt. Or they were milked inside a treatment that was typed for a later cow with that tag, which never wears off |
| `incomplete` | Milkings may have been lost. After a crash, or a stop that couldn't save everything, that goes for the load that was open and any later one that begins before the restart. It also goes for a load whose milkings there was no memory for. It never wears off |
| `clear` | None of those |

A treatment's first dose is its last, unless `from` gives another. One that's unreadable or after the last gets `ERR bad-time`, which puts her in doubt. It makes no difference to the stalls. Sending a treatment again with an earlier first dose widens it, and nothing narrows it. If any kept loads have a milking of hers inside the treatment as it was typed, its `OK` ends with their numbers, as in `spoils 1 2`. Any others that have an earlier cow's milking inside it come next, in order, as in `spoils 2 suspects 1` or just `suspects 1`.

**A verdict has limits.**
- It trusts the machine's date and the times that were typed. A milking that's dated wrongly can be missed by a treatment, or be put in the wrong load.
- A run of the server that could save nothing at all leaves no trace. If it began after an orderly stop, its milkings are lost and the load can still be called `clear`.
- It only knows of the treatments that have been typed so far, so a load that's `clear` can become `spoiled` or `suspect`.

A million milkings take about 85 MB of memory. Judging a load takes under 8 MB more, however many it has, and the record gives way before that's used up. If cows and treatments have filled the rest, it's judged more slowly in under 1 MB. Milkings are only removed with their load, so keep typing `EMPTIED`.

## What's proved
src/grammar.stet says what each line means, apart from the code that parses it. The proofs assume that Stet's store, listener, mailbox and token check work as they say, and take its word for what an RFC 3339 time means.

Below, the *records* are what's on disk. The store runs on a core of its own, and the rest of the server sends it changes through the mailbox and reads a snapshot of the records. It's proved that a change is only reported as saved once the snapshot has been renewed from the store. A *report* is a treatment or a doubt that has arrived and is waiting to be saved. A *loss* is a note that a load may be missing some milkings.

**A stall's answer**
- The answer is `TANK` exactly when the line asks about that cow, she's registered, the session was opened or renewed in the last 15 seconds, she isn't in doubt, and all of her saved and reported periods have ended, both by the machine's date and by the time counted since startup. Any other question about a cow is answered `DIVERT`.
- The time that's chosen for `withheld` is when the last of her saved and reported periods ends, and `clock-jumped` is only chosen if they've all ended by the machine's date. Neither is chosen for a cow who's in doubt, and `refused-treatment` is chosen for no other.
- A line that has been read whole gets `DIVERT ? garbled` exactly when it isn't a `HELLO`, `PING` or `MILK` as described above. Nothing more is then read.
- Once a cow is removed from the records, her tag is diverted and the answer about every other tag is as it was. Removing her and registering the tag again leaves the answer about it as it was, so that's no way around a period or a doubt.
- A connection starts with no session. Each `HELLO`, and each `PING` that's in time, starts its 15 seconds again, and nothing else does.
- Each decision is given the line that has just been read, and the records, reports and time as they were after it arrived. Its reply is written to the connection as exactly one line, with no wait in between and before the next line is read. Anything that the server says unasked, as it drops a connection, is a `DIVERT`.

That proof starts at the line that the listener delivers, and stops where the reply is handed back to it. It doesn't say how soon a stall reads the reply, or that the machine's clock is right.

**The manager's requests**
- No command runs until the token check has passed, and the reply to a `LOGIN` says only how that check came out.
- Every valid `REGISTER`, `REMOVE`, `TREAT`, `EMPTIED` or `LOAD` parses, and nothing else does. The cow, drug, doses, period and time of emptying that go to the records are the ones that were typed.
- A `TREAT` adds that treatment to what's unsaved for that cow. A save or a retry adds just that to her record, apart from what she has already, and changes no other cow.
- A `REGISTER` gives a new tag no treatments, and leaves a removed tag with just the treatments and doubt that it had. A repeat changes no cow.
- A `REGISTER`, `REMOVE` or `TREAT` gets `OK` only after the store has saved a change that records it. A `TREAT` is turned away for an unknown cow only if she isn't registered.
- A treatment is reported to the stalls before its save begins. A report is kept until it's found in her saved record, and never shortens her earlier ones or touches another cow's.
- If a `TREAT` for a registered cow has been read whole and doesn't parse, she's put in doubt and a save is tried before it's answered. Only a refused line from a logged-in manager does that, and to no other cow. Finding her tag in the line is only tested.
- A treatment corrects only the refusals that were reported before it, and only once it's saved, in whatever order the saves finish.
- No change to the records, even a `REMOVE`, erases a tag's record or its earlier cows, removes or alters a treatment, or lowers the count of its refusals. This is also checked on every write.

**Loads**
- A load is never `clear` if one of its recorded milkings is inside any saved or reported treatment of that tag, whichever cow wore it.
- A load is `spoiled` exactly when one of its recorded milkings is inside a treatment, and just those cows are named. A treatment that was typed for a later cow with that tag doesn't count.
- Otherwise it's `suspect` exactly when one of its cows is in doubt, or was when her tag was passed on, or was milked inside a later cow's treatment, and just those are named. Otherwise it's `incomplete` if a recorded loss covers it, and `clear` if none does.
- `LOAD` judges the load that was asked for, and counts unsaved treatments and doubts too.
- A removal doesn't change whether any milking is inside a treatment or in doubt. Nor does registering the tag again, if that milking and the tag's reports have been saved. That a `REGISTER` saves them first is only tested.
- The loads that are found for `spoils` are just the kept ones that have a milking of hers inside that treatment, and those for `suspects` are just the others that have a milking of that tag inside it. Finding where her milkings begin, if her tag was another cow's, is only tested.
- Before a `TANK` is sent, its milking is queued for saving, with the date of the decision, or is given up as lost. No other answer is recorded. A save adds just the milkings that are new, and one only leaves the queue once the records count it as saved.
- An emptying puts each of the open load's milkings in exactly one of that load and the next. It doesn't move where a closed load begins or ends, and drops only the oldest of over 60. That the closed load gets all of those from before the typed time, and that clearing out old milkings spares the kept loads, is only tested.
- A start finds a loss in the open load, unless the last run recorded an orderly stop or the records are new. A stop is only recorded as orderly if no treatment, doubt, milking or loss is unsaved. No change to the records forgets a loss, which is also checked on every write.

**So the reply `clear` rests partly on tests.** The verdict is proved right for the milkings and losses that it's given. It's only tested that unsaved milkings reach it, and that a crash or a milking that was given up marks the right load. So is the wording of the reply, and that an `EMPTIED` describes the load that it closed.

The compiler checks that only the manager's lines add to the reports, remove a cow or close a load, that only they and the retries change a cow's record, and that a stall's connection never changes the store and waits for nothing but its own reads and writes and the log. It also checks that the code which serves the two ports never touches the store or a file, apart from the log.

## What's only tested
- Which reason a `DIVERT` gives, beyond what's said above, and which `ERR` a bad command gets. Also the tags and times in the text of a `DIVERT` or an `OK`.
- That a valid command is acknowledged whenever the disk works, and that a doubt is then on disk before its `ERR`.
- The text of a load's description and of `spoils` and `suspects`, including the count of cows, the order of the tags and numbers, and that those two are about the treatment as it was typed. Also which times an `EMPTIED` refuses, and that its `OK` comes once the load is on disk.
- That milkings are saved within 5 seconds, that only those of dropped loads are removed, and that every crash is noticed and its loss saved. Also that the record gives way when memory is short, that `LOAD` and `TREAT` are still answered then, and that older records open.
- That a `REGISTER`, `REMOVE` or `EMPTIED` that got `ERR not-saved` never takes effect. test/failed_sync.py tries that, and their repeats, on a disk that really turns read-only.
- That an acknowledged removal outlasts a crash, and that milkings and lines go to the right cow while a tag changes hands.
- That the store has its core to itself, so that stalls are answered and a `TREAT` counts while a write is slow. test/slow_write.py shows that on the built server.
- That retries happen, within a minute and at an orderly stop, and that a stop logs just the cows for whom something is unsaved.
- That an acknowledged treatment or a saved doubt governs later answers through races, crashes, power failures and disk faults, which are simulated. A real kill is tested too, and so is a stop after writes have really failed.
- That the parts are joined up rightly: both ports share one snapshot of the store and one book of reports, and time is counted from startup. The whole server is compared with a model over random steps, which include typing mistakes, sales, reused tags, late emptyings, changes of the date, a full disk, failed syncs, orderly stops and power cuts.
- Reading a `LOGIN` line, `try-later`, that a short token stops the server from starting, and that a token is neither logged nor saved.
- That the log has each answer about a cow, and that a connection which opens with HTTP, TLS or STUN is refused in words.
- The limits on a line's length, on the time that it takes and on silence, and what's said at a shutdown.
- `busy`, on the built server, and that the manager can still record a treatment when stalls have taken all of their room.
- Size: test/large_herd.py runs 10,000 cows and 200 stalls, with 1,000 cows' treatments waiting for the disk. By hand, it has been run with 500,000 cows and 4,000 treatments of one cow, and the retries with 10,000 cows and with 4,000 treatments of one.
- Speed: test/loads.py keeps a million milkings of 5,000 cows, in 60 loads and then in one, and checks that the manager's requests take under a second and a restart under ten. By hand, it has been run with a million of one cow. The slowest request took about 0.2 s, and a restart 0.5 s. But an `EMPTIED` has to save any backlog first, which took 0.9 s for a million milkings on a fast disk. So does a `REGISTER` of a removed tag. A `REMOVE` doesn't, and took about 3 ms or less, even of a tag that had been reused 10,000 times. Judging a million milkings of 200,000 cows took 0.7 s, and the stalls wait while a load is judged.
- Memory: test/memory.py fills 128 MB with milkings, of 5,000 cows and then of one. By hand, `LOAD` has been answered in 40 MB that 30,000 cows and their treatments had filled.
