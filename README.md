# Milk withholding interlock

On a dairy farm, the milk from every stall flows into one tank, and one cow on medication can spoil it all. This TCP server keeps her milk out. The herd manager tells it about cows and their treatments, and each stall asks it about the cow that it's about to milk.

The server allows milk into the tank only if the cow is registered, the stall's session is live and all of her withdrawal periods have ended. Whenever there's doubt, it tells the stall to divert the milk, and why. It also records each milking, so it can say whether a load is fit to collect, even if a treatment was typed late.

## Try it
Build the server with `stet build`, and then paste this into bash in the same folder. The comments show the replies.

```bash
token=$(od -An -N16 -tx1 /dev/urandom | tr -d ' \n')
MANAGER_TOKENS="ann:$token" tmp/main --stalls 127.0.0.1:7000 --manager 127.0.0.1:7001 \
  --data "$(mktemp -d)" >server.log 2>&1 &
sleep 2

exec 3<>/dev/tcp/127.0.0.1/7001 4<>/dev/tcp/127.0.0.1/7000
manager() { echo "$*" >&3; head -1 <&3; }
stall() { echo "$*" >&4; head -1 <&4; }
now() { date -u +%FT%TZ; }

manager LOGIN "$token"                  # OK
manager REGISTER 12                     # OK 12 registered

# Cow 12 gets a dose, but nobody types it, so her milk goes into the tank.
dose=$(now)
stall HELLO left-3                      # OK 15
stall MILK 12                           # TANK 12
manager LOAD                            # OK load 1 open cows 1 clear

# The treatment is typed late. It spoils that load, and keeps her milk out from now on.
manager TREAT 12 penicillin "$dose" 4d  # OK 12 withdrawal-ends <time> spoils 1
stall HELLO left-3                      # OK 15
stall MILK 12                           # DIVERT 12 withheld <time>

# The tank is emptied a second later, and a new load begins.
sleep 1
manager EMPTIED "$(now)"                # OK load 1 emptied <time> cows 1 spoiled 12
manager LOAD                            # OK load 2 open cows 0 clear
kill $!
```

## Running it on a farm
`MANAGER_TOKENS` holds `name:token` pairs, separated by commas. Each token has to be one word of at least 16 bytes. Stalls don't log in and nothing is encrypted, so keep both ports on the farm's own network.

The records are kept in the `--data` folder. After the first start, set `DATA_THERE=1`, so that a wrong path stops the server and doesn't start an empty herd. Stop it with SIGTERM or SIGINT. What's still unsaved at a stop or a crash is lost, so send again any request that didn't get its `OK`.

The log on standard error says what each stall was told. Keep it off a slow disk, since the stalls wait for it. [NOTES.md](NOTES.md) has the finer rules and the known limits.

## The protocol
Each request is one line of words, ending in LF or CR LF, and gets one line back. A tag is 1 to 32 letters, digits and hyphens, and is turned to upper case. The name of a stall or a drug is one word of up to 64 printable ASCII characters. A time is in RFC 3339 with its zone, such as `2027-03-01T08:00:00Z`, and a period is whole hours or days, such as `96h` or `4d`.

### Stalls
| Request | Reply |
|-|-|
| `HELLO name` opens a session | `OK 15`, the seconds that it lasts without a heartbeat |
| `PING` is the heartbeat. Send one every 5 seconds | `OK 15`, or `DIVERT ? reason` |
| `MILK tag` asks about a cow | `TANK tag`, or `DIVERT tag reason` |

**A stall must divert unless it gets a whole `TANK` line with the tag that it asked about.** That includes getting no reply, and losing the connection.

| Reason | Meaning |
|-|-|
| `no-session`, `session-expired` | The stall has to send `HELLO`. Only a `PING` that's in time prolongs a session |
| `unknown-cow` | She isn't registered, or has been removed |
| `unsaved-treatment` | The treatment that keeps her milk out longest isn't on disk yet. Don't restart the server until this reason has gone |
| `refused-treatment` | She's in doubt, because a `TREAT` for her was refused |
| `withheld time` | The last of her withdrawal periods ends at that time |
| `clock-jumped` | Her period has ended only because the machine's date jumped forward. If the new date is right, restart the server |
| `garbled` | The line isn't a request, is over 256 bytes or was cut short |
| `timed-out` | A line took over 5 seconds to arrive, or the stall was silent for 5 minutes |
| `busy`, `shutting-down` | The server has no room for the connection, or is stopping |

An answer about a cow gives the first reason that applies. The reasons in the last three rows have `?` for a tag, and the server then closes the connection.

### The herd manager
| Request | Reply |
|-|-|
| `LOGIN token` has to come first | `OK` |
| `REGISTER tag` | `OK tag registered`, or `OK tag already-registered` |
| `REMOVE tag` | `OK tag removed` |
| `TREAT tag drug last-dose period` | `OK tag withdrawal-ends time`, or `OK tag withdrawal-ended time` if that's past |
| `TREAT tag drug last-dose period from first-dose` | The same, for a course of doses |
| `LOAD`, or `LOAD n` | `OK load n open cows count verdict`, or `OK load n emptied time cows count verdict` |
| `EMPTIED time` | The same as `LOAD`, about the load that it closed |

An `OK` means that the change is on disk. Otherwise the reply is `ERR` and one of these words.

| Error | Meaning |
|-|-|
| `bad-tag`, `bad-drug`, `bad-time`, `bad-period` | That word of the request is wrong |
| `unknown-cow`, `unknown-load` | The cow isn't registered, or no kept load has that number |
| `not-saved` | The disk is full or broken. A `REGISTER`, `REMOVE` or `EMPTIED` will never take effect. A `TREAT` counts at once, and the server keeps trying to save it |
| `maybe-saved` | A sync failed or a stop came, so this `REGISTER`, `REMOVE` or `EMPTIED` may still take effect |
| `garbled`, `login-required`, `bad-token`, `try-later` | The line or the login was refused, and the server closes the connection |

After `not-saved`, `maybe-saved` or no reply, send the request again. A repeat is harmless, but settle a `REMOVE` before you reuse the tag. If its repeat gets `unknown-cow`, she's gone.

### Mistyped treatments
A refused `TREAT` still shows that the cow was treated, so it puts her in doubt, and the stalls divert her. The doubt ends when a later valid `TREAT` for her has been saved. The server can't tell whether that's the right one, so send each refused treatment again. If the tag was the mistake, clear that cow with a past dose and no period, as in `TREAT 13 none 2027-03-01T08:00:00Z 0h`.

### Loads
Each `TANK` answer counts as a milking, and a load is the milkings between two emptyings of the tank. Loads are numbered from 1, and the last 60 closed ones are kept. `LOAD` describes the open one, and `EMPTIED` closes it. An emptying may be typed late, since the milkings at or after its time go in the next load.

A milking is *inside* a treatment from the first dose until the period ends. The first dose is the last one, unless `from` gives another. A load's verdict is the first of these that applies.

| Verdict | Meaning |
|-|-|
| `spoiled 12 7` | These cows were milked into it inside a treatment |
| `suspect 7` | These cows are in doubt, or were milked inside a treatment that was typed for a later cow with that tag |
| `incomplete` | Milkings may have been lost, through a crash, a stop that couldn't save everything, or a lack of memory |
| `clear` | Nothing that has been typed so far counts against it |

The `OK` for a `TREAT` ends with the loads that it spoils, and then any others that it makes suspect, as in `spoils 2 3 suspects 1`.

### Selling a cow
`REMOVE` takes a cow off the herd, though she still counts in the loads that she was milked into. Type her treatments first, and correct any that were refused. `REGISTER` can then give her tag to another cow. The server can't tell a new cow from one who was removed by mistake, so a running period or a doubt stays with the tag.

To type a sold cow's late treatment, send `REGISTER`, `TREAT` and `REMOVE`. If another cow has her tag by then, send just the `TREAT`, which counts against that cow too. Either way, any load with the sold cow's milk from inside it becomes `suspect` for good.

## What's proved
`stet prove` proves these for every input. The proofs assume that Stet's store, listener, mailbox, token check and reading of times work as they say. They don't say that the machine's clock is right.

- A stall is told `TANK` exactly when it asks about a registered cow in a live session, she isn't in doubt, and all of her periods have ended. That counts treatments that aren't saved yet, and setting the date forward while the server runs ends none early. Every other question, and every garbled line, gets `DIVERT`.
- Unless its connection fails, each line from a stall gets one reply, which is decided from the records and the time as they were after the line arrived.
- No command of the manager's runs until the token check has passed. Every valid command parses, no other does, and the records get the values that were typed.
- A `REGISTER`, `REMOVE` or `TREAT` gets `OK` only after the store has saved it. No change erases or alters a treatment.
- A `TREAT` that has been read whole and doesn't parse puts its registered cow in doubt, and no other. Only a later treatment ends that, once it's saved. Finding her tag in the line is only tested.
- A removed cow is diverted, and the answers about other tags stay as they were. Reusing her tag is no way around a period or a doubt.
- A load is never `clear` if one of its recorded milkings is inside any treatment of that tag. The verdict follows the table above and names just the right cows, given the milkings and losses that it's handed. The loads that are found for `spoils` and `suspects` are just the right ones, given where the cow's milkings begin.
- Each `TANK` is queued for saving, or noted as lost, before it's sent. An emptying puts each of the open load's milkings in exactly one load.
- A start finds that the open load may be missing milkings, unless the last run stopped with everything saved or the records are new.

The compiler also checks that the code which serves the two ports never touches the store or a file, apart from the log.

## What's only tested
`stet test --scripts` runs the scenes in src/scenes/ on a simulated network, disk and clock, and then the scripts in test/ on the built server. **test/failed_sync.py and test/slow_write.py need strace, and skip themselves if it's missing or can't attach.**

- The tests check that the proved parts are joined up rightly, by comparing the whole server with a model over random steps.
- They check that what was acknowledged outlasts races, crashes, power cuts and disk faults, that unsaved treatments are retried, and that `not-saved` and `maybe-saved` are true.
- They check that unsaved milkings reach a verdict, that a loss marks the right load, and that the right milkings are kept and go to the right load and cow. So the reply `clear` rests partly on tests.
- They check the wording of the replies, the count of cows, the choice of an `ERR` and of most reasons, and that an `EMPTIED` is on disk before its `OK`.
- They check the tokens, the log, the limits on lines and connections, and that older records open.
- The scripts run 10,000 cows with 200 stalls, slow writes, short memory and the example above. With a million milkings of 5,000 cows, they check that the manager is answered within a second.
