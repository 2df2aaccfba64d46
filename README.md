# Milk withholding interlock

A TCP line server that tells milking stalls whether a cow's milk may enter the shared tank. It says yes only if she's registered, the stall's session is live and all of her withdrawal periods have ended. Otherwise it says to divert the milk, and why.

## Running it
Build it with `stet build`. Then make a token for the herd manager, and start the server:

    export MANAGER_TOKENS="ann:$(od -An -N16 -tx1 /dev/urandom | tr -d ' ')"
    tmp/main --stalls 127.0.0.1:7000 --manager 127.0.0.1:7001 --data data &

Once it says that it's listening, try it from the same bash shell:

    exec 3<>/dev/tcp/127.0.0.1/7001 4<>/dev/tcp/127.0.0.1/7000
    manager() { echo "$*" >&3; head -1 <&3; }
    stall() { echo "$*" >&4; head -1 <&4; }

    manager LOGIN "${MANAGER_TOKENS#ann:}"                # OK
    manager REGISTER 12                                   # OK 12 registered
    stall HELLO left-3                                    # OK 15
    stall MILK 12                                         # TANK 12
    manager TREAT 12 penicillin "$(date -u +%FT%TZ)" 4d   # OK 12 withdrawal-ends <in four days>
    stall MILK 12                                         # DIVERT 12 withheld <in four days>

`MANAGER_TOKENS` holds `name:token` pairs, separated by commas. The records are kept in the `--data` folder, and the log on standard error says what each stall was told about each cow. Stalls don't log in and nothing is encrypted, so keep both ports on the farm's own network.

## The protocol
Each request is one line of words, ending in LF or CR LF, and gets one line back. Spaces or tabs separate the words, and any other control character garbles the line. A tag is 1 to 32 letters, digits and hyphens, and is turned to upper case. The name of a stall or a drug is one word of up to 64 printable ASCII characters.

### Stalls
| Request | Reply |
|-|-|
| `HELLO name` opens a session | `OK 15`, the seconds that it lasts without a heartbeat |
| `PING` is the heartbeat. Send one every 5 seconds | `OK 15`, or `DIVERT ? reason` |
| `MILK tag` | `TANK tag`, or `DIVERT tag reason` |

**A stall must divert unless it gets a whole `TANK` line with the tag that it asked about.** That includes getting no reply, and losing the connection.

| Reason | Meaning |
|-|-|
| `no-session`, `session-expired` | Send `HELLO`. A late `PING` doesn't revive a session, and `MILK` isn't a heartbeat |
| `unknown-cow` | She isn't registered |
| `withheld time` | The last of her withdrawal periods ends at that time |
| `clock-jumped` | Her period has ended only because the machine's date jumped forward. If the new date is right, restart the server |
| `unsaved-treatment` | The manager has reported a treatment that isn't on disk yet, or couldn't be saved |
| `garbled` | The line isn't a request, is over 256 bytes or was cut short |
| `timed-out` | A line took over 5 seconds to arrive, or the stall was silent for 5 minutes |
| `busy`, `shutting-down` | The server has no room for the connection, or is stopping |

The reasons in the last three rows have `?` for a tag, and the server then closes the connection.

### The herd manager
| Request | Reply |
|-|-|
| `LOGIN token` has to come first | `OK` |
| `REGISTER tag` | `OK tag registered`, or `OK tag already-registered` |
| `TREAT tag drug last-dose period` | `OK tag withdrawal-ends time`, or `OK tag withdrawal-ended time` if that's past, so check the date |

`last-dose` is an RFC 3339 time with its zone, such as `2027-03-01T08:00:00Z`, and `period` is whole hours or days, such as `96h` or `4d`. `OK` means that the change is on disk. After `ERR not-saved` or no reply, send the request again until it gets `OK`. A repeat is harmless.

`ERR unknown-cow`, `bad-tag`, `bad-drug`, `bad-time` and `bad-period` change nothing. Nor do `ERR garbled`, `login-required`, `bad-token` and `try-later`, which also close the connection.

## What's proved
These assume that the store's library works as it says.
- Given a parsed request, the herd's records and the time, the answer is `TANK` exactly when the request asks about that cow, she's registered, the session was opened or renewed in the last 15 seconds, and every one of her withdrawal periods has ended. Any other question about a cow, and any line that doesn't parse, is answered `DIVERT`.
- Only `HELLO` makes a session live that wasn't.
- No change to the records removes a cow, or removes or alters a treatment. This is also checked on every write.
- A `TREAT` succeeds only after the store has saved a change that records it.
- No command of the manager's runs until a token has been accepted.

## What's only tested
- Parsing, the choice of a reason, and that each decision is given the latest records and the right time.
- That an acknowledged treatment governs later answers through races, crashes, power failures and disk faults, which are simulated. A real kill is tested too.
- Noticing a jump of the clock, and remembering a treatment that couldn't be saved.
- Size: test/run.py runs 10,000 cows and 200 stalls, and has been run by hand with 500,000 cows and 4,000 treatments of one cow.
