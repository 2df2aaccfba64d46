// These tests run the real main on a simulated network, disk and clock.
import tasks
import server/scenarios {
  becomes_true, checkpoint, close, kill, power_loss, send_sigterm, set_disk_fault, start, wait,
  write_bytes,
}
import ./scenes/steps {
  ask, check, connect_manager, dose_time, Fault, kill_and_restart, listen, manager_port, milk,
  milk_at, open_session, pass_on, register, remove, restart, saved_milkings, Seconds, send,
  set_drawn_fault, set_time, treat_12, treated_12, with_dates, with_server, withheld_12,
}

with scenarios

// ## Registering

test "a cow is registered once, however her tag is spelled, and outlasts a power failure" {
  with_server(() => {
    check("REGISTER uk12", "OK UK12 registered")
    power_loss()
    start([])
    connect_manager("manager")
    check("REGISTER Uk12", "OK UK12 already-registered")
  })
}

test "when two managers register a cow at once, she's new to only one" {
  with_server(() => {
    for i in 0..2 { connect_manager("manager-{i}") }
    replies = simulate(only: [], () => tasks.map_index(2, i => send("manager-{i}", "REGISTER 12")))
    expect replies.sorted() == ["OK 12 already-registered", "OK 12 registered"]
  })
}

// ## Milkings

test "each TANK is saved within 5 seconds, and no other answer is" {
  with_server(() => {
    for tag in ["12", "13"] { register(tag) }
    check(treat_12, treated_12)
    expect send("stall", "MILK 13") == "DIVERT 13 no-session"
    expect ask("12") == withheld_12
    milk(["13", "13"])
    wait(4s)
    power_loss()
    expect saved_milkings("13") == 2 and saved_milkings("12") == 0
  })
}

test "a milking that can't be saved is tried again, also at an orderly stop" {
  with_server(() => {
    register("12")
    set_disk_fault(each(:full, :error))
    milk(["12"])
    wait(each(2s, 5m))
    milk(["12"])

    set_disk_fault(:ok)
    if each(true, false) { send_sigterm() } else { wait(1m) }
    power_loss()
    expect saved_milkings("12") == 2
  })
}

test "a stall doesn't wait for a slow disk" {
  with_server(() => {
    register("12")
    open_session("stall")
    set_disk_fault(:slow(3s))
    for _ in 0..40 {
      expect write_bytes("stall", "MILK 12\n", 50ms).bytes() == "TANK 12\n"
    }
  })
}

// ## Loads

test "a repeated or bad EMPTIED needs no disk, and one that isn't saved closes nothing" {
  with_server(() => {
    register("12")
    check("EMPTIED 08:00", "OK load 1 emptied 08:00 cows 0 clear")
    fault: scenarios.DiskFault = each(:full, :error)
    set_disk_fault(fault)
    cows = each(0, 1)
    if cows == 1 { milk(["12"]) }

    // If the milking can't be saved, the emptying is never written.
    check(
      "EMPTIED 08:30",
      if fault is :error and cows == 0 { "ERR maybe-saved" } else { "ERR not-saved" },
    )
    check("EMPTIED 08:00", "OK load 1 emptied 08:00 cows 0 clear")
    for word in ["07:00", "10:00"] { check("EMPTIED {word}", "ERR bad-time") }
    check("LOAD", "OK load 2 open cows {cows} clear")

    set_disk_fault(:ok)
    wait(each(0s, 1m))
    restart()
    check("LOAD", "OK load 2 open cows {cows} clear")
  })
}

test "a closed load gains no milking when the date is set back" {
  with_server(() => {
    register("12")
    check("EMPTIED 08:00", "OK load 1 emptied 08:00 cows 0 clear")
    milk_at("07:00", ["12"])
    check("EMPTIED 08:00", "OK load 1 emptied 08:00 cows 0 clear")
    check("LOAD", "OK load 2 open cows 1 clear")
    set_time("09:00")
    check("EMPTIED 09:00", "OK load 2 emptied 09:00 cows 1 clear")
  })
}

test "while managers empty the tank and stalls milk, each milking goes in just one load" {
  with_server(() => {
    for tag in ["7", "12", "13"] { register(tag) }
    for i in 0..3 { connect_manager("manager-{i}") }
    for tag in ["12", "13"] { open_session("stall-{tag}") }
    milk_at("05:00", ["7"])
    set_time("09:00")
    set_disk_fault(each(:ok, :slow(1s)))
    requests = [
      ("manager-0", "EMPTIED 07:00"),
      ("manager-1", "EMPTIED 07:00"),
      ("manager-2", "EMPTIED 06:00"),
      ("stall-12", "MILK 12"),
      ("stall-13", "MILK 13"),
    ]
    replies = simulate(
      only: [],
      () => tasks.map(requests, ((name, line)) => send(name, with_dates(line, ":00Z"))),
    )

    (at_seven, at_six, open) = if replies[2] == "ERR bad-time" {
      ("OK load 1 emptied 07:00 cows 1 clear", "ERR bad-time", 2)
    } else {
      ("OK load 2 emptied 07:00 cows 0 clear", "OK load 1 emptied 06:00 cows 1 clear", 3)
    }

    expect replies
      == [at_seven, at_seven, at_six, "TANK 12", "TANK 13"].map(it => with_dates(it, ":00.000Z"))
    check("LOAD", "OK load {open} open cows 2 clear")
  })
}

test "only a load's own cows are named, once each and in ASCII order, and the spoiled ones first" {
  with_server(() => {
    for tag in ["A", "7", "12", "-1", "13"] { register(tag) }
    milk_at("05:00", ["A", "7", "12", "7", "-1"])
    set_disk_fault(each(:ok, :full))
    for tag in ["13", "7", "A", "12"] { check("TREAT {tag} pen 05:00 4", "ERR bad-period") }
    check("LOAD", "OK load 1 open cows 4 suspect 12 7 A")
    for tag in ["13", "7", "-1"] {
      _ = send("manager", "TREAT {tag} pen 2027-03-01T05:00:00Z 4d")
    }

    check("LOAD", "OK load 1 open cows 4 spoiled -1 7")
  })
}

test "a load is suspect until the correction has been saved" {
  with_server(() => {
    register("12")
    milk_at("05:00", ["12"])
    check("TREAT 12 pen 06:00 4", "ERR bad-period")
    set_disk_fault(:full)
    check("TREAT 12 pen 06:00 4d", "ERR not-saved")
    check("LOAD", "OK load 1 open cows 1 suspect 12")
    set_disk_fault(:ok)
    wait(1m)
    check("LOAD", "OK load 1 open cows 1 clear")
  })
}

// ## Incomplete loads

test "a crash is noticed however soon after the start it comes" {
  with_server(() => {
    if each(true, false) {
      send_sigterm()
      start([])
    }

    power_loss()
    start([])
    connect_manager("manager")
    check("LOAD", "OK load 1 open cows 0 incomplete")
  })
}

test "a stop that loses anything leaves the load incomplete" {
  with_server(() => {
    register("12")
    set_disk_fault(each(:full, :slow(5m)))
    (connection, line) =
      each(("stall", "HELLO stall\nMILK 12"), ("manager", treat_12), ("manager", "TREAT 12 pen"))
    _ = write_bytes(connection, "{line}\n", 100ms)

    since = checkpoint()
    send_sigterm()
    expect since.was_logged("couldn't save everything")
    set_disk_fault(:ok)
    start([])
    connect_manager("manager")
    expect send("manager", "LOAD").ends_with(" incomplete")
  })
}

test "an emptying whose sync failed isn't found after a restart" {
  with_server(() => {
    set_disk_fault(:error)
    check("EMPTIED 08:00", "ERR maybe-saved")
    wait(each(0s, 3s))
    if each(true, false) { kill() } else { send_sigterm() }
    set_disk_fault(:ok)
    start([])
    connect_manager("manager")
    check("LOAD 1", "OK load 1 open cows 0 incomplete")
  })
}

test "a crash counts while the disk is full, and isn't forgotten by the next stop" {
  with_server(() => {
    register("12")
    set_disk_fault(:full)
    kill_and_restart()
    check("LOAD", "OK load 1 open cows 0 incomplete")
    if each(true, false) {
      set_disk_fault(:ok)
      wait(1m)
    }

    restart()
    check("LOAD", "OK load 1 open cows 0 incomplete")
  })
}

test "a run that started on a full disk leaves a trace with the first thing that it saves" {
  with_server(() => {
    register("12")
    send_sigterm()
    set_disk_fault(:full)
    start([])
    connect_manager("manager")
    milk(["12"])

    set_disk_fault(:ok)
    request = each("REGISTER 13", "TREAT 12 none {dose_time} 0h")
    expect becomes_true(1m, () => send("manager", request).starts_with("OK"))
    kill_and_restart()
    expect send("manager", "LOAD").ends_with(" incomplete")
  })
}

test "a start that can't open a port isn't a crash" {
  with_server(() => {
    send_sigterm()
    since = checkpoint()
    scenarios.listen_at("squatter", each(scenarios.port, manager_port))
    start([])
    expect since.exit_codes() == [1]
    close("squatter")
    start([])
    connect_manager("manager")
    check("LOAD", "OK load 1 open cows 0 clear")
  })
}

// This runs many times, with a crash, a power loss, a full disk or a failed sync at each write.
test "whatever fails, a load that's clear has all of its cows, and an emptying's OK is kept" {
  set_time_limit(120s)
  with_server(() => {
    for tag in ["7", "12"] { register(tag) }
    open_session("stall")
    emptied = "EMPTIED 2027-03-01T10:00:00Z"
    (first, reply, second) = simulate(() => {
      before = send("stall", "MILK 7")
      set_time("10:00")
      closed = send("manager", emptied)
      after = send("stall", "MILK 12")
      start([])
      (before, closed, after)
    })

    connect_manager("manager")
    if reply.starts_with("OK") { check("LOAD 1", reply) }
    expect becomes_true(1m, () => send("manager", emptied).starts_with("OK"))
    for i, answer in [first, second] {
      described = send("manager", "LOAD {i + 1}")
      if answer.starts_with("TANK") {
        expect described.ends_with("cows 1 clear") or described.ends_with("incomplete")
      }
    }
  })
}

// ## Removing cows

test "removing a cow and registering her again ends neither a period nor a doubt" {
  with_server(() => {
    for tag in ["12", "13"] { register(tag) }
    check(treat_12, treated_12)
    check("TREAT 13 pen 08:00 4", "ERR bad-period")
    for tag in ["12", "13"] {
      remove(tag)
      expect ask(tag) == "DIVERT {tag} unknown-cow"
      register(tag)
    }

    expect ask("12") == withheld_12
    wait(2h, jumps: 4)
    milk(["12"])
    expect ask("13") == "DIVERT 13 refused-treatment"
    connect_manager("manager")
    check("TREAT 13 none 08:00 0h", "OK 13 withdrawal-ended 08:00")
    milk(["13"])
  })
}

test "a TREAT for a removed tag leaves nothing for its next cow" {
  with_server(() => {
    register("12")
    remove("12")
    check(treat_12, "ERR unknown-cow")
    check("TREAT 12 pen 08:00 4", "ERR bad-period")
    register("12")
    milk(["12"])
  })
}

test "when two managers remove a cow at once, only one is told that they did" {
  with_server(() => {
    register("12")
    for i in 0..2 { connect_manager("manager-{i}") }
    for i in 0..2 { open_session("stall-{i}") }
    replies = simulate(only: [], () => tasks.map_index(2, i => {
      reply = send("manager-{i}", "REMOVE 12")
      expect send("stall-{i}", "MILK 12") == "DIVERT 12 unknown-cow"
      reply
    }))

    expect replies.sorted() == ["ERR unknown-cow", "OK 12 removed"]
  })
}

// This runs many times, with a crash, a power loss, a full disk or a failed sync at each write.
test "whatever fails, an acknowledged removal is kept, and one that isn't saved removes nothing" {
  with_server(() => {
    for tag in ["12", "13"] { register(tag) }
    reply = simulate(() => send("manager", "REMOVE 12"))
    power_loss()
    start([])
    if reply == "OK 12 removed" { expect ask("12") == "DIVERT 12 unknown-cow" }
    if reply == "ERR not-saved" { milk(["12"]) }
    milk(["13"])
  })
}

test "a removal whose sync failed isn't found after a restart" {
  with_server(() => {
    register("12")
    set_disk_fault(:error)
    check("REMOVE 12", "ERR maybe-saved")
    wait(each(0s, 3s))
    if each(true, false) { kill() } else { send_sigterm() }
    set_disk_fault(:ok)
    start([])
    milk(["12"])
  })
}

test "a removal waits for a disk that has all but hung, and isn't called unsaved" {
  with_server(() => {
    register("12")
    set_disk_fault(:slow(5m))
    expect write_bytes("manager", "REMOVE 12\n", 4m).bytes() == ""
    set_disk_fault(:ok)
    expect listen("manager", 10m) == ("OK 12 removed\n", false)
    expect ask("12") == "DIVERT 12 unknown-cow"
  })
}

// ## Two cows in one collar

// This covers a milking at 05:00.
const early_12 = "TREAT 12 pen 04:00 2h"
const ended_12 = "OK 12 withdrawal-ended 06:00"

test "a load keeps its verdict when its cow is sold, and the tag's next cow can't clear it" {
  with_server(() => {
    register("12")
    milk_at("05:00", ["12"])
    set_time("09:00")
    (line, reply, verdict) = each(
      (early_12, "{ended_12} spoils 1", "spoiled 12"),
      ("TREAT 12 pen 04:00 2", "ERR bad-period", "suspect 12"),
    )
    check(line, reply)
    described = "OK load 1 emptied 08:00 cows 1 {verdict}"
    remove("12")
    check("EMPTIED 08:00", described)
    register("12")
    check("LOAD 1", described)

    check("TREAT 12 none 08:00 0h", "OK 12 withdrawal-ended 08:00")
    milk(["12"])
    pass_on("12")
    restart()
    check("LOAD 1", described)
    check("LOAD 2", "OK load 2 open cows 1 clear")
  })
}

test "the sold cow's milk is untouched by a heifer's doubt, and only suspect for her treatment" {
  with_server(() => {
    register("12")
    milk_at("05:00", ["12"])
    set_time("06:45")
    pass_on("12")
    check("TREAT 12 pen 04:00 2", "ERR bad-period")
    check("LOAD", "OK load 1 open cows 1 clear")
    set_disk_fault(:full)
    check(early_12, "ERR not-saved")
    check("LOAD", "OK load 1 open cows 1 suspect 12")
    set_disk_fault(:ok)
    check(early_12, "{ended_12} suspects 1")
    check("LOAD", "OK load 1 open cows 1 suspect 12")

    milk_at("07:00", ["12"])
    check("TREAT 12 pen 04:00 4h", "OK 12 withdrawal-ends 08:00 spoils 1")
    check("LOAD", "OK load 1 open cows 1 spoiled 12")
    check("EMPTIED 06:30", "OK load 1 emptied 06:30 cows 1 suspect 12")
    check("LOAD", "OK load 2 open cows 1 spoiled 12")
  })
}

test "a heifer's doubt counts against her own milk" {
  with_server(() => {
    register("12")
    milk_at("05:00", ["12"])
    pass_on("12")
    milk_at("07:00", ["12"])
    check("TREAT 12 pen 04:00 4", "ERR bad-period")
    check("EMPTIED 06:30", "OK load 1 emptied 06:30 cows 1 clear")
    check("LOAD", "OK load 2 open cows 1 suspect 12")
  })
}

test "a heifer's milk is known for hers after a crash, and with the date set back" {
  with_server(() => {
    register("12")
    open_session("stall")
    expect write_bytes("stall", "MILK 12\nMILK 12\n", 10ms).bytes() == "TANK 12\nTANK 12\n"
    remove("12")
    if each(true, false) { kill_and_restart() }
    register("12")
    kill_and_restart()
    milk_at("05:00", ["12"])
    check(early_12, "OK 12 withdrawal-ends 06:00 spoils 1")
    check("LOAD", "OK load 1 open cows 1 spoiled 12")
  })
}

test "what was unsaved when she was sold is still saved as hers" {
  with_server(() => {
    register("12")
    milk(["12"])
    (line, reply, verdict, answer) = each(
      (treat_12, "ERR not-saved", "spoiled 12", withheld_12),
      ("TREAT 12 pen 08:00 3", "ERR bad-period", "suspect 12", "DIVERT 12 refused-treatment"),
    )
    set_disk_fault(:full)
    check(line, reply)
    set_disk_fault(:ok)
    remove("12")
    if each(true, false) {
      wait(1m)
      kill_and_restart()
    }

    register("12")
    kill_and_restart()
    check("LOAD", "OK load 1 open cows 1 {verdict}")
    expect ask("12") == answer
  })
}

test "a TREAT and a milking that come while her tag is changing hands are the sold cow's" {
  with_server(() => {
    register("12")
    for name in ["seller", "buyer", "vet"] { connect_manager(name) }
    open_session("stall")
    (line, reply, verdict, answer) = each(
      (treat_12, "{treated_12} spoils 1", "spoiled 12", withheld_12),
      ("TREAT 12 pen {dose_time} 3", "ERR bad-period", "suspect 12", "DIVERT 12 refused-treatment"),
    )

    set_disk_fault(:slow(1s))
    replies = simulate(only: [], () => {
      expect write_bytes("seller", "REMOVE 12\n", 100ms).bytes() == ""
      expect write_bytes("buyer", "REGISTER 12\n", 100ms).bytes() == ""
      expect send("stall", "MILK 12") == "TANK 12"
      expect write_bytes("vet", "{line}\n", 100ms).bytes() == ""
      tasks.map(["seller", "buyer", "vet"], name => listen(name, 30s).0)
    })

    expect replies == ["OK 12 removed\n", "OK 12 registered\n", "{reply}\n"]

    set_disk_fault(:ok)
    kill_and_restart()
    check("LOAD", "OK load 1 open cows 1 {verdict}")
    expect ask("12") == answer
  })
}

// ## Changes that may have been saved

table Request  | line: Str                      | acknowledgement: Str {
  removal      | "REMOVE 13"                    | "OK 13 removed"
  emptying     | "EMPTIED 2027-03-01T09:00:00Z" | "OK load 1 emptied 2027-03-01T09:00:00.000Z cows 1 clear"
  registration | "REGISTER 99"                  | "OK 99 registered"
}

fn with_milked_cow(scene: fn()) {
  with_server(() => {
    register("13")
    milk_at("08:00", ["13"])
    set_time("09:00")
    wait(2s)
    scene()
  })
}

fn Request.has_taken_effect(self) -> Bool {
  match self {
    :removal => ask("13") != "TANK 13"
    :emptying => not send("manager", "LOAD").starts_with("OK load 1 open")
    :registration => ask("99") != "DIVERT 99 unknown-cow"
  }
}

test "a change that may have been saved isn't retried, and nor is its repeat called unsaved" {
  with_milked_cow(() => {
    request = each(Request.all)
    set_disk_fault(:error)
    for _ in 0..3 {
      check(request.line, "ERR maybe-saved")
      milk(["13"])
      wait(2s)
    }

    check("REGISTER 98", "ERR not-saved")
    check("TREAT 13 none 07:00 0h", "ERR not-saved")
    set_disk_fault(:ok)
    wait(1m)
    expect not request.has_taken_effect()

    set_disk_fault(:full)
    check(request.line, "ERR not-saved")
    set_disk_fault(:ok)
    check(request.line, request.acknowledgement)
  })
}

test "a change that a stop interrupts on a slow disk isn't called unsaved" {
  with_milked_cow(() => {
    request = each(Request.all)
    set_disk_fault(:slow(7s))
    expect write_bytes("manager", "{request.line}\n", 500ms).bytes() == ""
    send_sigterm()
    expect listen("manager", 1s) == ("ERR maybe-saved\n", true)

    set_disk_fault(:ok)
    start([])
    connect_manager("manager")
    expect request.has_taken_effect()
  })
}

type Ending = stop | crash | power_cut

test "whatever the disk does and however the run ends, the last reply to a change is true" (
  request: Request,
  tries: [(Fault, Seconds, Bool); 2],
  ending: Ending,
) {
  set_time_limit(120s)
  with_milked_cow(() => {
    var reply = Text()
    for (fault, patience, milks_first) in tries {
      set_drawn_fault(fault)
      if milks_first { milk(["13"]) }
      reply = write_bytes("manager", "{request.line}\n", 1s * patience + 100ms).bytes().utf8_lossy()
      if not reply.starts_with("ERR") { break }
    }

    match ending {
      :stop => send_sigterm()
      :crash => kill()
      :power_cut => power_loss()
    }

    reply += listen("manager", 1s).0
    set_disk_fault(:ok)
    start([])
    connect_manager("manager")
    match reply.trim_end() {
      "ERR not-saved" => expect not request.has_taken_effect()
      "ERR maybe-saved" | "" => {}
      else => expect reply.trim_end() == request.acknowledgement and request.has_taken_effect()
    }
  })
}
