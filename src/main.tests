// These tests run the real main on a simulated network, disk and clock.
import tasks
import server/scenarios {
  becomes_true, checkpoint, close, connect_to, kill, move_clock, power_loss, send_sigterm,
  set_disk_fault, start, wait, write_bytes,
}
import ./scenes/steps {
  ask, check, check_garbled, connect_manager, dose_time, Fault, four_days_on, kill_and_restart,
  listen, lost_for, manager_port, milk, milk_at, open_session, pass_on, register, remove, restart,
  saved_milkings, Seconds, send, set_drawn_fault, set_time, treat_12, treated_12, with_dates,
  with_server, with_server_on_records, withheld_12,
}

with scenarios

// ## Registering

test "a cow is registered once, however her tag is spelled, and outlasts a power failure" {
  with_server(() => {
    check("REGISTER uk12", "OK UK12 registered")
    power_loss()
    start([])
    connect_manager("manager")
    check("REGISTER Uk12", "OK UK12 already-registered")
  })
}

test "when two managers register a cow at once, she's new to only one" {
  with_server(() => {
    for i in 0..2 { connect_manager("manager-{i}") }
    replies = simulate(only: [], () => tasks.map_index(2, i => send("manager-{i}", "REGISTER 12")))
    expect replies.sorted() == ["OK 12 already-registered", "OK 12 registered"]
  })
}

// ## Recording treatments

test "a treatment is recorded only for a registered cow, and the reply says when it ends" {
  with_server(() => {
    check(treat_12, "ERR unknown-cow")
    register("12")
    check(treat_12, treated_12)
    check(
      "TREAT 12 penicillin 2026-03-01T08:00:00Z 4d",
      "OK 12 withdrawal-ended 2026-03-05T08:00:00.000Z",
    )
  })
}

test "a period is saved to the microsecond, and for the cow that was named alone" {
  with_server(() => {
    for tag in ["UK-12", "UK-012"] { register(tag) }
    ends = "2027-03-05T02:30:00.000250Z"
    check("TREAT uk-12 drug 2027-03-01T08:00:00.000250+05:30 4d", "OK UK-12 withdrawal-ends {ends}")

    power_loss()
    start([])
    expect ask("UK-12") == "DIVERT UK-12 withheld {ends}"
    expect ask("UK-012") == "TANK UK-012"
  })
}

test "a first dose doesn't change what a stall is told, even while it's unsaved" {
  with_server(() => {
    register("12")
    check("{treat_12} from 2027-02-27T08:00:00Z", treated_12)
    expect ask("12") == withheld_12

    set_disk_fault(:full)
    check("{treat_12} from 2027-02-26T08:00:00Z", "ERR not-saved")
    expect ask("12") == withheld_12
  })
}

// ## Milking

test "a treatment governs every answer after it's acknowledged, while other stalls are asking" {
  with_server(() => {
    register("12")
    for i in 0..3 { open_session("stall-{i}") }
    simulate(only: [], () => {
      (acknowledgement, answers) = tasks.all(
        () => {
          reply = send("manager", treat_12)
          expect send("stall-2", "MILK 12") == withheld_12
          reply
        },
        () => tasks.map_index(2, i => send("stall-{i}", "MILK 12")),
      )
      expect acknowledgement
        == if answers.has("TANK 12") { "{treated_12} spoils 1" } else { treated_12 }
    })

    for i in 0..3 { expect send("stall-{i}", "MILK 12") == withheld_12 }
  })
}

test "treatments that are recorded at once are all kept" {
  with_server(() => {
    register("12")
    for i in 0..3 { connect_manager("manager-{i}") }
    simulate(only: [], () => {
      _ = tasks.map_index(
        3,
        i => send("manager-{i}", "TREAT 12 drug 2027-03-01T08:00:00Z {i + 1}h"),
      )
    })

    expect ask("12") == withheld_12
  })
}

// This runs many times, with a crash, a power loss, a full disk or a failed sync at each write.
test "whatever fails, an acknowledged treatment is kept, and any other can be sent again" {
  with_server(() => {
    register("12")
    reply = simulate(() => send("manager", treat_12))
    if reply != treated_12 {
      connect_manager("manager")
      check(treat_12, treated_12)
    }

    expect ask("12") == withheld_12
    power_loss()
    start([])
    expect ask("12") == withheld_12
  })
}

// ## Doubts

test "a treatment that can't be saved isn't acknowledged, but still keeps her milk out" {
  with_server(() => {
    for tag in ["12", "13"] { register(tag) }
    set_disk_fault(:full)
    check(treat_12, "ERR not-saved")
    check("TREAT 12 ointment 2027-03-01T08:00:00Z 0h", "ERR not-saved")
    check("REGISTER 14", "ERR not-saved")
    expect ask("12") == "DIVERT 12 unsaved-treatment"
    expect ask("13") == "TANK 13"
    expect ask("14") == "DIVERT 14 unknown-cow"

    set_disk_fault(:ok)
    check(treat_12, treated_12)
    expect ask("12") == withheld_12
  })
}

test "an unsaved treatment ends when its period has really passed" {
  with_server(() => {
    register("12")
    set_disk_fault(:full)
    check(treat_12, "ERR not-saved")
    move_clock(24h)
    expect ask("12") == "DIVERT 12 unsaved-treatment"
    wait(2h)
    expect ask("12") == "TANK 12"
  })
}

test "a shorter saved treatment doesn't hide an unsaved one" {
  with_server(() => {
    register("12")
    check(treat_12, treated_12)
    set_disk_fault(:full)
    check("TREAT 12 ointment 2027-03-01T08:00:00Z 30d", "ERR not-saved")
    move_clock(each(0h, 24h))
    expect ask("12") == "DIVERT 12 unsaved-treatment"
  })
}

test "her milk is diverted at once while a slow disk is still saving her treatment" {
  with_server(() => {
    register("12")
    set_disk_fault(:slow(2s))
    expect write_bytes("manager", "{treat_12}\n", 100ms).bytes() == ""
    expect ask("12") == "DIVERT 12 unsaved-treatment"
    expect write_bytes("manager", "", 10s).bytes() == "{treated_12}\n"
    expect ask("12") == withheld_12
  })
}

// ## Saving again

test "a treatment that couldn't be saved is saved within a minute, but a registration isn't" {
  with_server(() => {
    register("12")
    set_disk_fault(each(:full, :error))
    check(treat_12, "ERR not-saved")
    check("REGISTER 13", "ERR not-saved")
    close("manager")
    wait(each(0s, 5m))

    set_disk_fault(:ok)
    wait(1m)
    expect ask("12") == withheld_12
    power_loss()
    start([])
    expect ask("12") == withheld_12
    expect ask("13") == "DIVERT 13 unknown-cow"
  })
}

test "an orderly stop saves a treatment if the disk has only just recovered" {
  with_server(() => {
    register("12")
    set_disk_fault(each(:full, :error))
    check(treat_12, "ERR not-saved")

    since = checkpoint()
    set_disk_fault(:ok)
    send_sigterm()
    expect since.exit_codes() == [0]
    expect not since.was_logged("unsaved")
    start([])
    expect ask("12") == withheld_12
  })
}

test "a stop logs who has something unsaved, even if the disk has all but hung" {
  with_server(() => {
    for tag in ["12", "13"] { register(tag) }
    set_disk_fault(:slow(5m))
    expect write_bytes("manager", "{treat_12}\n", 100ms).bytes() == ""

    since = checkpoint()
    send_sigterm()
    expect since.was_logged(lost_for("12")) and not since.was_logged(lost_for("13"))
  })
}

// The store may then refuse changes for half a minute after there's room.
fn fail_to_treat_after_starting_on_full_disk() {
  register("12")
  set_disk_fault(:full)
  power_loss()
  start([])
  connect_manager("manager")
  check(treat_12, "ERR not-saved")
}

test "a treatment is saved within a minute even if the server started on a full disk" {
  with_server(() => {
    fail_to_treat_after_starting_on_full_disk()
    wait(each(0s, 2m, 130s, 140s))

    set_disk_fault(:ok)
    wait(1m)
    kill_and_restart()
    expect ask("12") == withheld_12
  })
}

test "a stop that comes before the store has noticed the room logs who is unsaved" {
  with_server(() => {
    fail_to_treat_after_starting_on_full_disk()
    since = checkpoint()
    set_disk_fault(:ok)
    send_sigterm()
    expect since.was_logged(lost_for("12"))
  })
}

// This runs many times, with a full disk or a failed sync at each write, and the tasks reordered.
// There are no crashes, since those may lose what's unsaved.
test "whatever the disk does, treatments that were answered are all saved a minute later" {
  set_time_limit(120s)
  with_server(() => {
    for tag in ["12", "13"] { register(tag) }
    for i in 0..3 { connect_manager("manager-{i}") }
    requests = [treat_12, "TREAT 12 drug 2027-03-01T08:00:00Z 2h", treat_12.replace("12", "13")]
    simulate(only: [:error], () => {
      _ = tasks.map_index(3, i => send("manager-{i}", requests[i]))

      // A simulated fault lasts until `simulate` returns, which then kills the server. A second
      // one may strike a retry, and the minute of a working disk then starts again.
      loop {
        since = checkpoint()
        set_disk_fault(:ok)
        wait(1m)
        if not since.was_logged("a write failed") { break }
      }
    })

    power_loss()
    start([])
    expect ask("12") == withheld_12
    expect ask("13") == withheld_12.replace("12", "13")
  })
}

// ## Refused treatments

test "a refused treatment keeps her milk out until a valid one is saved, even a repeat" {
  with_server(() => {
    for tag in ["12", "13"] { register(tag) }
    check("TREAT 12 pénicilline {dose_time} 4d", "ERR bad-drug")
    expect ask("12") == "DIVERT 12 refused-treatment"
    expect ask("13") == "TANK 13"
    check("REGISTER 12", "OK 12 already-registered")
    kill_and_restart()
    expect ask("12") == "DIVERT 12 refused-treatment"
    expect ask("13") == "TANK 13"

    corrected = "TREAT 12 penicillin {dose_time} 4d"
    check(corrected, "OK 12 withdrawal-ends {four_days_on}")
    expect ask("12") == "DIVERT 12 withheld {four_days_on}"

    check_garbled("TREAT 12 penicillin {dose_time} 4 days")
    expect ask("12") == "DIVERT 12 refused-treatment"
    check(corrected, "OK 12 withdrawal-ends {four_days_on}")
    expect ask("12") == "DIVERT 12 withheld {four_days_on}"
  })
}

test "a cow who was named by mistake is cleared by a past dose with no period" {
  with_server(() => {
    register("13")
    check("TREAT 13 penicillin 2027-03-01 4d", "ERR bad-time")
    expect ask("13") == "DIVERT 13 refused-treatment"
    check("TREAT 13 none {dose_time} 0h", "OK 13 withdrawal-ended 2027-03-01T08:00:00.000Z")
    expect ask("13") == "TANK 13"
    kill_and_restart()
    expect ask("13") == "TANK 13"
  })
}

test "no doubt comes from a stranger, or is kept for a cow who isn't registered yet" {
  with_server(() => {
    register("14")
    connect_to("stranger", manager_port)
    expect send("stranger", "TREAT 14 penicillin {dose_time} 4") == "ERR login-required"
    expect send("stall", "TREAT 14 penicillin {dose_time} 4") == "DIVERT ? garbled"
    expect ask("14") == "TANK 14"

    check("TREAT 99 penicillin {dose_time} 4", "ERR bad-period")
    register("99")
    expect ask("99") == "TANK 99"
  })
}

test "no doubt comes from a line that's too long or cut short" {
  with_server(() => {
    register("12")
    if each(true, false) {
      check("TREAT 12 drug".pad_end(1025), "ERR garbled")
    } else {
      expect write_bytes("manager", "TREAT 12 drug", each(100ms, 61s)).bytes() == ""
      close("manager")
    }

    expect ask("12") == "TANK 12"
  })
}

test "a doubt that can't be saved diverts her meanwhile, and is saved later" {
  with_server(() => {
    for tag in ["14", "15"] { register(tag) }
    set_disk_fault(each(:full, :error))
    check("TREAT 14 penicillin {dose_time} 4d", "ERR not-saved")
    expect ask("14") == "DIVERT 14 unsaved-treatment"
    check("TREAT 15 penicillin {dose_time} 4", "ERR bad-period")
    expect ask("15") == "DIVERT 15 refused-treatment"

    close("manager")
    set_disk_fault(:ok)
    wait(1m)
    kill_and_restart()
    expect ask("14") == "DIVERT 14 withheld {four_days_on}"
    expect ask("15") == "DIVERT 15 refused-treatment"
  })
}

test "a treatment that arrived before the refused one doesn't end the doubt by being saved" {
  with_server(() => {
    register("16")
    set_disk_fault(each(:full, :error))
    check("TREAT 16 penicillin {dose_time} 4d", "ERR not-saved")
    check("TREAT 16 oxytet {dose_time} 7", "ERR bad-period")
    expect ask("16") == "DIVERT 16 unsaved-treatment"

    set_disk_fault(:ok)
    wait(1m)
    expect ask("16") == "DIVERT 16 refused-treatment"
    kill_and_restart()
    expect ask("16") == "DIVERT 16 refused-treatment"
    check("TREAT 16 oxytet {dose_time} 1d", "OK 16 withdrawal-ends 2027-03-02T08:00:00.000Z")
    expect ask("16") == "DIVERT 16 withheld {four_days_on}"
  })
}

type Blank = space | tab | both

fn Blank.text(self) -> Str {
  match self {
    :space => " "
    :tab => "\t"
    :both => "\t  "
  }
}

// The rest needn't be text, as when a drug's name is sent in Latin-1.
test "whatever follows her tag, the ERR means that she alone is in doubt, and on disk" (
  is_indented: Bool,
  blanks: [Blank; 3],
  is_upper_case: Bool,
  rest: List<u8>,
) {
  with_server(() => {
    for tag in ["UK1", "UK12"] { register(tag) }
    indent = if is_indented { blanks[0].text() } else { "" }
    tag = if is_upper_case { "UK12" } else { "uk12" }
    start_of_line = "{indent}TREAT{blanks[1].text()}{tag}{blanks[2].text()}"
    line = concat([start_of_line, rest.filter(c => c != '\n').first_items(1000), "\n"])
    expect write_bytes("manager", line, 1s).bytes().starts_with("ERR")

    power_loss()
    start([])
    expect ask("UK12") == "DIVERT UK12 refused-treatment"
    expect ask("UK1") == "TANK UK1"
  })
}

// Any byte that can't be part of a tag, and doesn't end the line.
type Separator = u8 where not (it.is_letter() or it.is_digit() or it == '-' or it == '\n')

test "however TREAT and her tag are spelled and set apart, she alone is in doubt" (
  indent: List<Separator>,
  gaps: [(Separator, List<Separator>); 2],
  is_upper_case: [Bool; 10],
  rest: List<u8>,
) {
  with_server(() => {
    for tag in ["UK", "UK-1", "UK-12"] { register(tag) }
    letters =
      List.filled_by(10, i => if is_upper_case[i] { "TREATUK-12"[i] } else { "treatuk-12"[i] })
    var line = List<u8>()
    for byte in indent.first_items(100) { line.push(byte) }
    for i, (first, more) in gaps {
      line.extend(letters[5 * i..5 * i + 5])
      line.push(first)
      for byte in more.first_items(100) { line.push(byte) }
    }

    line.extend(rest.filter(c => c != '\n').first_items(500))
    expect write_bytes("manager", concat([line, "\n"]), 1s).bytes().starts_with("ERR")
    expect ask("UK-12") == "DIVERT UK-12 refused-treatment"
    milk(["UK", "UK-1"])
  })
}

// This runs many times, with a crash or a power loss at each write.
test "a doubt outlasts any crash that comes after the ERR" {
  with_server(() => {
    register("12")
    reply = simulate(except: [:error], () => send("manager", "TREAT 12 drug {dose_time} 4"))
    if reply == "ERR bad-period" { expect ask("12") == "DIVERT 12 refused-treatment" }
  })
}

test "when two managers' saves overlap, the line that arrived last decides" {
  with_server(() => {
    register("12")
    for i in 0..2 { connect_manager("manager-{i}") }
    mistyped = "TREAT 12 drug {dose_time} 4"
    (lines, answer) = each(
      ([treat_12, mistyped], "DIVERT 12 refused-treatment"),
      ([mistyped, treat_12], withheld_12),
    )

    set_disk_fault(:slow(2s))
    simulate(only: [], () => {
      for i in 0..2 {
        expect write_bytes("manager-{i}", "{lines[i]}\n", 100ms).bytes() == ""
      }

      expect ask("12") != "TANK 12"
      _ = tasks.map_index(2, i => write_bytes("manager-{i}", "", 10s))
    })

    expect ask("12") == answer
    set_disk_fault(:ok)
    kill_and_restart()
    expect ask("12") == answer
  })
}

// ## Milkings

test "each TANK is saved within 5 seconds, and no other answer is" {
  with_server(() => {
    for tag in ["12", "13"] { register(tag) }
    check(treat_12, treated_12)
    expect send("stall", "MILK 13") == "DIVERT 13 no-session"
    expect ask("12") == withheld_12
    milk(["13", "13"])
    wait(4s)
    power_loss()
    expect saved_milkings("13") == 2 and saved_milkings("12") == 0
  })
}

test "a milking that can't be saved is tried again, also at an orderly stop" {
  with_server(() => {
    register("12")
    set_disk_fault(each(:full, :error))
    milk(["12"])
    wait(each(2s, 5m))
    milk(["12"])

    set_disk_fault(:ok)
    if each(true, false) { send_sigterm() } else { wait(1m) }
    power_loss()
    expect saved_milkings("12") == 2
  })
}

test "a stall doesn't wait for a slow disk" {
  with_server(() => {
    register("12")
    open_session("stall")
    set_disk_fault(:slow(3s))
    for _ in 0..40 {
      expect write_bytes("stall", "MILK 12\n", 50ms).bytes() == "TANK 12\n"
    }
  })
}

// ## Loads

test "a repeated or bad EMPTIED needs no disk, and one that isn't saved closes nothing" {
  with_server(() => {
    register("12")
    check("EMPTIED 08:00", "OK load 1 emptied 08:00 cows 0 clear")
    fault: scenarios.DiskFault = each(:full, :error)
    set_disk_fault(fault)
    cows = each(0, 1)
    if cows == 1 { milk(["12"]) }

    // If the milking can't be saved, the emptying is never written.
    check(
      "EMPTIED 08:30",
      if fault is :error and cows == 0 { "ERR maybe-saved" } else { "ERR not-saved" },
    )
    check("EMPTIED 08:00", "OK load 1 emptied 08:00 cows 0 clear")
    for word in ["07:00", "10:00"] { check("EMPTIED {word}", "ERR bad-time") }
    check("LOAD", "OK load 2 open cows {cows} clear")

    set_disk_fault(:ok)
    wait(each(0s, 1m))
    restart()
    check("LOAD", "OK load 2 open cows {cows} clear")
  })
}

test "a closed load gains no milking when the date is set back" {
  with_server(() => {
    register("12")
    check("EMPTIED 08:00", "OK load 1 emptied 08:00 cows 0 clear")
    milk_at("07:00", ["12"])
    check("EMPTIED 08:00", "OK load 1 emptied 08:00 cows 0 clear")
    check("LOAD", "OK load 2 open cows 1 clear")
    set_time("09:00")
    check("EMPTIED 09:00", "OK load 2 emptied 09:00 cows 1 clear")
  })
}

test "while managers empty the tank and stalls milk, each milking goes in just one load" {
  with_server(() => {
    for tag in ["7", "12", "13"] { register(tag) }
    for i in 0..3 { connect_manager("manager-{i}") }
    for tag in ["12", "13"] { open_session("stall-{tag}") }
    milk_at("05:00", ["7"])
    set_time("09:00")
    set_disk_fault(each(:ok, :slow(1s)))
    requests = [
      ("manager-0", "EMPTIED 07:00"),
      ("manager-1", "EMPTIED 07:00"),
      ("manager-2", "EMPTIED 06:00"),
      ("stall-12", "MILK 12"),
      ("stall-13", "MILK 13"),
    ]
    replies = simulate(
      only: [],
      () => tasks.map(requests, ((name, line)) => send(name, with_dates(line, ":00Z"))),
    )

    (at_seven, at_six, open) = if replies[2] == "ERR bad-time" {
      ("OK load 1 emptied 07:00 cows 1 clear", "ERR bad-time", 2)
    } else {
      ("OK load 2 emptied 07:00 cows 0 clear", "OK load 1 emptied 06:00 cows 1 clear", 3)
    }

    expect replies
      == [at_seven, at_seven, at_six, "TANK 12", "TANK 13"].map(it => with_dates(it, ":00.000Z"))
    check("LOAD", "OK load {open} open cows 2 clear")
  })
}

test "only a load's own cows are named, once each and in ASCII order, and the spoiled ones first" {
  with_server(() => {
    for tag in ["A", "7", "12", "-1", "13"] { register(tag) }
    milk_at("05:00", ["A", "7", "12", "7", "-1"])
    set_disk_fault(each(:ok, :full))
    for tag in ["13", "7", "A", "12"] { check("TREAT {tag} pen 05:00 4", "ERR bad-period") }
    check("LOAD", "OK load 1 open cows 4 suspect 12 7 A")
    for tag in ["13", "7", "-1"] {
      _ = send("manager", "TREAT {tag} pen 2027-03-01T05:00:00Z 4d")
    }

    check("LOAD", "OK load 1 open cows 4 spoiled -1 7")
  })
}

test "a load is suspect until the correction has been saved" {
  with_server(() => {
    register("12")
    milk_at("05:00", ["12"])
    check("TREAT 12 pen 06:00 4", "ERR bad-period")
    set_disk_fault(:full)
    check("TREAT 12 pen 06:00 4d", "ERR not-saved")
    check("LOAD", "OK load 1 open cows 1 suspect 12")
    set_disk_fault(:ok)
    wait(1m)
    check("LOAD", "OK load 1 open cows 1 clear")
  })
}

// ## Incomplete loads

test "a crash is noticed however soon after the start it comes" {
  with_server(() => {
    if each(true, false) {
      send_sigterm()
      start([])
    }

    power_loss()
    start([])
    connect_manager("manager")
    check("LOAD", "OK load 1 open cows 0 incomplete")
  })
}

test "a stop that loses anything leaves the load incomplete" {
  with_server(() => {
    register("12")
    set_disk_fault(each(:full, :slow(5m)))
    (connection, line) =
      each(("stall", "HELLO stall\nMILK 12"), ("manager", treat_12), ("manager", "TREAT 12 pen"))
    _ = write_bytes(connection, "{line}\n", 100ms)

    since = checkpoint()
    send_sigterm()
    expect since.was_logged("couldn't save everything")
    set_disk_fault(:ok)
    start([])
    connect_manager("manager")
    expect send("manager", "LOAD").ends_with(" incomplete")
  })
}

test "an emptying whose sync failed isn't found after a restart" {
  with_server(() => {
    set_disk_fault(:error)
    check("EMPTIED 08:00", "ERR maybe-saved")
    wait(each(0s, 3s))
    if each(true, false) { kill() } else { send_sigterm() }
    set_disk_fault(:ok)
    start([])
    connect_manager("manager")
    check("LOAD 1", "OK load 1 open cows 0 incomplete")
  })
}

test "a crash counts while the disk is full, and isn't forgotten by the next stop" {
  with_server(() => {
    register("12")
    set_disk_fault(:full)
    kill_and_restart()
    check("LOAD", "OK load 1 open cows 0 incomplete")
    if each(true, false) {
      set_disk_fault(:ok)
      wait(1m)
    }

    restart()
    check("LOAD", "OK load 1 open cows 0 incomplete")
  })
}

test "a run that started on a full disk leaves a trace with the first thing that it saves" {
  with_server(() => {
    register("12")
    send_sigterm()
    set_disk_fault(:full)
    start([])
    connect_manager("manager")
    milk(["12"])

    set_disk_fault(:ok)
    request = each("REGISTER 13", "TREAT 12 none {dose_time} 0h")
    expect becomes_true(1m, () => send("manager", request).starts_with("OK"))
    kill_and_restart()
    expect send("manager", "LOAD").ends_with(" incomplete")
  })
}

// The last build without loads wrote these, and then stopped in order. It had registered cows 12
// to 14, acknowledged `treat_12` and refused a TREAT for cow 13.
const old_records: [(Str, [u8])] = embed "old_records/"

test "records from before loads were kept open as if after a crash" {
  with_server_on_records(old_records, () => {
    for _ in 0..2 {
      expect ask("12") == withheld_12
      expect ask("13") == "DIVERT 13 refused-treatment"
      check("LOAD", "OK load 1 open cows 0 incomplete")
      restart()
    }

    milk(["14"])
    set_time("10:00")
    check("EMPTIED 10:00", "OK load 1 emptied 10:00 cows 1 incomplete")
    check("LOAD", "OK load 2 open cows 0 clear")
  })
}

test "a start that can't open a port isn't a crash" {
  with_server(() => {
    send_sigterm()
    since = checkpoint()
    scenarios.listen_at("squatter", each(scenarios.port, manager_port))
    start([])
    expect since.exit_codes() == [1]
    close("squatter")
    start([])
    connect_manager("manager")
    check("LOAD", "OK load 1 open cows 0 clear")
  })
}

// This runs many times, with a crash, a power loss, a full disk or a failed sync at each write.
test "whatever fails, a load that's clear has all of its cows, and an emptying's OK is kept" {
  set_time_limit(120s)
  with_server(() => {
    for tag in ["7", "12"] { register(tag) }
    open_session("stall")
    emptied = "EMPTIED 2027-03-01T10:00:00Z"
    (first, reply, second) = simulate(() => {
      before = send("stall", "MILK 7")
      set_time("10:00")
      closed = send("manager", emptied)
      after = send("stall", "MILK 12")
      start([])
      (before, closed, after)
    })

    connect_manager("manager")
    if reply.starts_with("OK") { check("LOAD 1", reply) }
    expect becomes_true(1m, () => send("manager", emptied).starts_with("OK"))
    for i, answer in [first, second] {
      described = send("manager", "LOAD {i + 1}")
      if answer.starts_with("TANK") {
        expect described.ends_with("cows 1 clear") or described.ends_with("incomplete")
      }
    }
  })
}

// ## Removing cows

test "removing a cow and registering her again ends neither a period nor a doubt" {
  with_server(() => {
    for tag in ["12", "13"] { register(tag) }
    check(treat_12, treated_12)
    check("TREAT 13 pen 08:00 4", "ERR bad-period")
    for tag in ["12", "13"] {
      remove(tag)
      expect ask(tag) == "DIVERT {tag} unknown-cow"
      register(tag)
    }

    expect ask("12") == withheld_12
    wait(2h, jumps: 4)
    milk(["12"])
    expect ask("13") == "DIVERT 13 refused-treatment"
    connect_manager("manager")
    check("TREAT 13 none 08:00 0h", "OK 13 withdrawal-ended 08:00")
    milk(["13"])
  })
}

test "a TREAT for a removed tag leaves nothing for its next cow" {
  with_server(() => {
    register("12")
    remove("12")
    check(treat_12, "ERR unknown-cow")
    check("TREAT 12 pen 08:00 4", "ERR bad-period")
    register("12")
    milk(["12"])
  })
}

test "when two managers remove a cow at once, only one is told that they did" {
  with_server(() => {
    register("12")
    for i in 0..2 { connect_manager("manager-{i}") }
    for i in 0..2 { open_session("stall-{i}") }
    replies = simulate(only: [], () => tasks.map_index(2, i => {
      reply = send("manager-{i}", "REMOVE 12")
      expect send("stall-{i}", "MILK 12") == "DIVERT 12 unknown-cow"
      reply
    }))

    expect replies.sorted() == ["ERR unknown-cow", "OK 12 removed"]
  })
}

// This runs many times, with a crash, a power loss, a full disk or a failed sync at each write.
test "whatever fails, an acknowledged removal is kept, and one that isn't saved removes nothing" {
  with_server(() => {
    for tag in ["12", "13"] { register(tag) }
    reply = simulate(() => send("manager", "REMOVE 12"))
    power_loss()
    start([])
    if reply == "OK 12 removed" { expect ask("12") == "DIVERT 12 unknown-cow" }
    if reply == "ERR not-saved" { milk(["12"]) }
    milk(["13"])
  })
}

test "a removal whose sync failed isn't found after a restart" {
  with_server(() => {
    register("12")
    set_disk_fault(:error)
    check("REMOVE 12", "ERR maybe-saved")
    wait(each(0s, 3s))
    if each(true, false) { kill() } else { send_sigterm() }
    set_disk_fault(:ok)
    start([])
    milk(["12"])
  })
}

test "a removal waits for a disk that has all but hung, and isn't called unsaved" {
  with_server(() => {
    register("12")
    set_disk_fault(:slow(5m))
    expect write_bytes("manager", "REMOVE 12\n", 4m).bytes() == ""
    set_disk_fault(:ok)
    expect listen("manager", 10m) == ("OK 12 removed\n", false)
    expect ask("12") == "DIVERT 12 unknown-cow"
  })
}

// The last build without REMOVE wrote these, and then stopped in order. It had acknowledged
// `TREAT 20 pen 2026-11-01T08:00:00Z 4d`, and milked cows 7 and 20 at 05:00.
const records_before_removals: [(Str, [u8])] = embed "records_before_removals/"

test "a cow can be removed from records that were written before REMOVE" {
  with_server_on_records(records_before_removals, () => {
    remove("20")
    for _ in 0..2 {
      expect ask("20") == "DIVERT 20 unknown-cow"
      check("LOAD", "OK load 1 open cows 2 clear")
      restart()
    }

    register("20")
    milk(["7", "20"])
    check("TREAT 20 pen 04:00 2h", "OK 20 withdrawal-ended 06:00 suspects 1")
    check("LOAD", "OK load 1 open cows 2 suspect 20")
    check("TREAT 7 pen 04:00 2h", "OK 7 withdrawal-ended 06:00 spoils 1")
    check("LOAD", "OK load 1 open cows 2 spoiled 7")
  })
}

// ## Two cows in one collar

// This covers a milking at 05:00.
const early_12 = "TREAT 12 pen 04:00 2h"
const ended_12 = "OK 12 withdrawal-ended 06:00"

test "a load keeps its verdict when its cow is sold, and the tag's next cow can't clear it" {
  with_server(() => {
    register("12")
    milk_at("05:00", ["12"])
    set_time("09:00")
    (line, reply, verdict) = each(
      (early_12, "{ended_12} spoils 1", "spoiled 12"),
      ("TREAT 12 pen 04:00 2", "ERR bad-period", "suspect 12"),
    )
    check(line, reply)
    described = "OK load 1 emptied 08:00 cows 1 {verdict}"
    remove("12")
    check("EMPTIED 08:00", described)
    register("12")
    check("LOAD 1", described)

    check("TREAT 12 none 08:00 0h", "OK 12 withdrawal-ended 08:00")
    milk(["12"])
    pass_on("12")
    restart()
    check("LOAD 1", described)
    check("LOAD 2", "OK load 2 open cows 1 clear")
  })
}

test "the sold cow's milk is untouched by a heifer's doubt, and only suspect for her treatment" {
  with_server(() => {
    register("12")
    milk_at("05:00", ["12"])
    set_time("06:45")
    pass_on("12")
    check("TREAT 12 pen 04:00 2", "ERR bad-period")
    check("LOAD", "OK load 1 open cows 1 clear")
    set_disk_fault(:full)
    check(early_12, "ERR not-saved")
    check("LOAD", "OK load 1 open cows 1 suspect 12")
    set_disk_fault(:ok)
    check(early_12, "{ended_12} suspects 1")
    check("LOAD", "OK load 1 open cows 1 suspect 12")

    milk_at("07:00", ["12"])
    check("TREAT 12 pen 04:00 4h", "OK 12 withdrawal-ends 08:00 spoils 1")
    check("LOAD", "OK load 1 open cows 1 spoiled 12")
    check("EMPTIED 06:30", "OK load 1 emptied 06:30 cows 1 suspect 12")
    check("LOAD", "OK load 2 open cows 1 spoiled 12")
  })
}

test "a heifer's doubt counts against her own milk" {
  with_server(() => {
    register("12")
    milk_at("05:00", ["12"])
    pass_on("12")
    milk_at("07:00", ["12"])
    check("TREAT 12 pen 04:00 4", "ERR bad-period")
    check("EMPTIED 06:30", "OK load 1 emptied 06:30 cows 1 clear")
    check("LOAD", "OK load 2 open cows 1 suspect 12")
  })
}

test "a heifer's milk is known for hers after a crash, and with the date set back" {
  with_server(() => {
    register("12")
    open_session("stall")
    expect write_bytes("stall", "MILK 12\nMILK 12\n", 10ms).bytes() == "TANK 12\nTANK 12\n"
    remove("12")
    if each(true, false) { kill_and_restart() }
    register("12")
    kill_and_restart()
    milk_at("05:00", ["12"])
    check(early_12, "OK 12 withdrawal-ends 06:00 spoils 1")
    check("LOAD", "OK load 1 open cows 1 spoiled 12")
  })
}

test "what was unsaved when she was sold is still saved as hers" {
  with_server(() => {
    register("12")
    milk(["12"])
    (line, reply, verdict, answer) = each(
      (treat_12, "ERR not-saved", "spoiled 12", withheld_12),
      ("TREAT 12 pen 08:00 3", "ERR bad-period", "suspect 12", "DIVERT 12 refused-treatment"),
    )
    set_disk_fault(:full)
    check(line, reply)
    set_disk_fault(:ok)
    remove("12")
    if each(true, false) {
      wait(1m)
      kill_and_restart()
    }

    register("12")
    kill_and_restart()
    check("LOAD", "OK load 1 open cows 1 {verdict}")
    expect ask("12") == answer
  })
}

test "a TREAT and a milking that come while her tag is changing hands are the sold cow's" {
  with_server(() => {
    register("12")
    for name in ["seller", "buyer", "vet"] { connect_manager(name) }
    open_session("stall")
    (line, reply, verdict, answer) = each(
      (treat_12, "{treated_12} spoils 1", "spoiled 12", withheld_12),
      ("TREAT 12 pen {dose_time} 3", "ERR bad-period", "suspect 12", "DIVERT 12 refused-treatment"),
    )

    set_disk_fault(:slow(1s))
    replies = simulate(only: [], () => {
      expect write_bytes("seller", "REMOVE 12\n", 100ms).bytes() == ""
      expect write_bytes("buyer", "REGISTER 12\n", 100ms).bytes() == ""
      expect send("stall", "MILK 12") == "TANK 12"
      expect write_bytes("vet", "{line}\n", 100ms).bytes() == ""
      tasks.map(["seller", "buyer", "vet"], name => listen(name, 30s).0)
    })

    expect replies == ["OK 12 removed\n", "OK 12 registered\n", "{reply}\n"]

    set_disk_fault(:ok)
    kill_and_restart()
    check("LOAD", "OK load 1 open cows 1 {verdict}")
    expect ask("12") == answer
  })
}

// ## Changes that may have been saved

table Request  | line: Str                      | acknowledgement: Str {
  removal      | "REMOVE 13"                    | "OK 13 removed"
  emptying     | "EMPTIED 2027-03-01T09:00:00Z" | "OK load 1 emptied 2027-03-01T09:00:00.000Z cows 1 clear"
  registration | "REGISTER 99"                  | "OK 99 registered"
}

fn with_milked_cow(scene: fn()) {
  with_server(() => {
    register("13")
    milk_at("08:00", ["13"])
    set_time("09:00")
    wait(2s)
    scene()
  })
}

fn Request.has_taken_effect(self) -> Bool {
  match self {
    :removal => ask("13") != "TANK 13"
    :emptying => not send("manager", "LOAD").starts_with("OK load 1 open")
    :registration => ask("99") != "DIVERT 99 unknown-cow"
  }
}

test "a change that may have been saved isn't retried, and nor is its repeat called unsaved" {
  with_milked_cow(() => {
    request = each(Request.all)
    set_disk_fault(:error)
    for _ in 0..3 {
      check(request.line, "ERR maybe-saved")
      milk(["13"])
      wait(2s)
    }

    check("REGISTER 98", "ERR not-saved")
    check("TREAT 13 none 07:00 0h", "ERR not-saved")
    set_disk_fault(:ok)
    wait(1m)
    expect not request.has_taken_effect()

    set_disk_fault(:full)
    check(request.line, "ERR not-saved")
    set_disk_fault(:ok)
    check(request.line, request.acknowledgement)
  })
}

test "a change that a stop interrupts on a slow disk isn't called unsaved" {
  with_milked_cow(() => {
    request = each(Request.all)
    set_disk_fault(:slow(7s))
    expect write_bytes("manager", "{request.line}\n", 500ms).bytes() == ""
    send_sigterm()
    expect listen("manager", 1s) == ("ERR maybe-saved\n", true)

    set_disk_fault(:ok)
    start([])
    connect_manager("manager")
    expect request.has_taken_effect()
  })
}

type Ending = stop | crash | power_cut

test "whatever the disk does and however the run ends, the last reply to a change is true" (
  request: Request,
  tries: [(Fault, Seconds, Bool); 2],
  ending: Ending,
) {
  set_time_limit(120s)
  with_milked_cow(() => {
    var reply = Text()
    for (fault, patience, milks_first) in tries {
      set_drawn_fault(fault)
      if milks_first { milk(["13"]) }
      reply = write_bytes("manager", "{request.line}\n", 1s * patience + 100ms).bytes().utf8_lossy()
      if not reply.starts_with("ERR") { break }
    }

    match ending {
      :stop => send_sigterm()
      :crash => kill()
      :power_cut => power_loss()
    }

    reply += listen("manager", 1s).0
    set_disk_fault(:ok)
    start([])
    connect_manager("manager")
    match reply.trim_end() {
      "ERR not-saved" => expect not request.has_taken_effect()
      "ERR maybe-saved" | "" => {}
      else => expect reply.trim_end() == request.acknowledgement and request.has_taken_effect()
    }
  })
}
