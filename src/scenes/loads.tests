// The record of milkings, and the verdicts on the loads that they make up.
import tasks
import server/scenarios {
  becomes_true, checkpoint, close, kill, power_loss, send_sigterm, set_disk_fault, start, wait,
  write_bytes,
}
import ./steps {
  ask, check, connect_manager, dose_time, kill_and_restart, manager_port, milk, milk_at,
  open_session, register, restart, saved_milkings, send, set_time, treat_12, treated_12, with_dates,
  with_server, withheld_12,
}

with scenarios

// ## Milkings

test "each TANK is saved within 5 seconds, and no other answer is" {
  with_server(() => {
    for tag in ["12", "13"] { register(tag) }
    check(treat_12, treated_12)
    expect send("stall", "MILK 13") == "DIVERT 13 no-session"
    expect ask("12") == withheld_12
    milk(["13", "13"])
    wait(4s)
    power_loss()
    expect saved_milkings("13") == 2 and saved_milkings("12") == 0
  })
}

test "a milking that can't be saved is tried again, also at an orderly stop" {
  with_server(() => {
    register("12")
    set_disk_fault(each(:full, :error))
    milk(["12"])
    wait(each(2s, 5m))
    milk(["12"])

    set_disk_fault(:ok)
    if each(true, false) { send_sigterm() } else { wait(1m) }
    power_loss()
    expect saved_milkings("12") == 2
  })
}

test "a stall doesn't wait for a slow disk" {
  with_server(() => {
    register("12")
    open_session("stall")
    set_disk_fault(:slow(3s))
    for _ in 0..40 {
      expect write_bytes("stall", "MILK 12\n", 50ms).bytes() == "TANK 12\n"
    }
  })
}

// ## Loads

test "a repeated or bad EMPTIED needs no disk, and one that isn't saved closes nothing" {
  with_server(() => {
    register("12")
    check("EMPTIED 08:00", "OK load 1 emptied 08:00 cows 0 clear")
    fault: scenarios.DiskFault = each(:full, :error)
    set_disk_fault(fault)
    cows = each(0, 1)
    if cows == 1 { milk(["12"]) }

    // If the milking can't be saved, the emptying is never written.
    check(
      "EMPTIED 08:30",
      if fault is :error and cows == 0 { "ERR maybe-saved" } else { "ERR not-saved" },
    )
    check("EMPTIED 08:00", "OK load 1 emptied 08:00 cows 0 clear")
    for word in ["07:00", "10:00"] { check("EMPTIED {word}", "ERR bad-time") }
    check("LOAD", "OK load 2 open cows {cows} clear")

    set_disk_fault(:ok)
    wait(each(0s, 1m))
    restart()
    check("LOAD", "OK load 2 open cows {cows} clear")
  })
}

test "a closed load gains no milking when the date is set back" {
  with_server(() => {
    register("12")
    check("EMPTIED 08:00", "OK load 1 emptied 08:00 cows 0 clear")
    milk_at("07:00", ["12"])
    check("EMPTIED 08:00", "OK load 1 emptied 08:00 cows 0 clear")
    check("LOAD", "OK load 2 open cows 1 clear")
    set_time("09:00")
    check("EMPTIED 09:00", "OK load 2 emptied 09:00 cows 1 clear")
  })
}

test "while managers empty the tank and stalls milk, each milking goes in just one load" {
  with_server(() => {
    for tag in ["7", "12", "13"] { register(tag) }
    for i in 0..3 { connect_manager("manager-{i}") }
    for tag in ["12", "13"] { open_session("stall-{tag}") }
    milk_at("05:00", ["7"])
    set_time("09:00")
    set_disk_fault(each(:ok, :slow(1s)))
    requests = [
      ("manager-0", "EMPTIED 07:00"),
      ("manager-1", "EMPTIED 07:00"),
      ("manager-2", "EMPTIED 06:00"),
      ("stall-12", "MILK 12"),
      ("stall-13", "MILK 13"),
    ]
    replies = simulate(
      only: [],
      () => tasks.map(requests, ((name, line)) => send(name, with_dates(line, ":00Z"))),
    )

    (at_seven, at_six, open) = if replies[2] == "ERR bad-time" {
      ("OK load 1 emptied 07:00 cows 1 clear", "ERR bad-time", 2)
    } else {
      ("OK load 2 emptied 07:00 cows 0 clear", "OK load 1 emptied 06:00 cows 1 clear", 3)
    }

    expect replies
      == [at_seven, at_seven, at_six, "TANK 12", "TANK 13"].map(it => with_dates(it, ":00.000Z"))
    check("LOAD", "OK load {open} open cows 2 clear")
  })
}

test "only a load's own cows are named, once each and in ASCII order, and the spoiled ones first" {
  with_server(() => {
    for tag in ["A", "7", "12", "-1", "13"] { register(tag) }
    milk_at("05:00", ["A", "7", "12", "7", "-1"])
    set_disk_fault(each(:ok, :full))
    for tag in ["13", "7", "A", "12"] { check("TREAT {tag} pen 05:00 4", "ERR bad-period") }
    check("LOAD", "OK load 1 open cows 4 suspect 12 7 A")
    for tag in ["13", "7", "-1"] {
      _ = send("manager", "TREAT {tag} pen 2027-03-01T05:00:00Z 4d")
    }

    check("LOAD", "OK load 1 open cows 4 spoiled -1 7")
  })
}

test "a load is suspect until the correction has been saved" {
  with_server(() => {
    register("12")
    milk_at("05:00", ["12"])
    check("TREAT 12 pen 06:00 4", "ERR bad-period")
    set_disk_fault(:full)
    check("TREAT 12 pen 06:00 4d", "ERR not-saved")
    check("LOAD", "OK load 1 open cows 1 suspect 12")
    set_disk_fault(:ok)
    wait(1m)
    check("LOAD", "OK load 1 open cows 1 clear")
  })
}

test "a closed load is clear again if a crash loses the treatment that spoiled it, until a resend" {
  with_server(() => {
    register("12")
    milk_at("05:00", ["12"])
    set_time("06:00")
    described = "OK load 1 emptied 05:30 cows 1"
    check("EMPTIED 05:30", "{described} clear")
    set_disk_fault(:full)
    check("TREAT 12 pen 04:30 4d", "ERR not-saved")
    check("LOAD 1", "{described} spoiled 12")

    kill()
    set_disk_fault(:ok)
    start([])
    connect_manager("manager")
    check("LOAD 1", "{described} clear")
    check("TREAT 12 pen 04:30 4d", "OK 12 withdrawal-ends 2027-03-05T04:30:00.000Z spoils 1")
    check("LOAD 1", "{described} spoiled 12")
    check("LOAD", "OK load 2 open cows 0 incomplete")
  })
}

// ## Incomplete loads

test "a crash is noticed however soon after the start it comes" {
  with_server(() => {
    if each(true, false) {
      send_sigterm()
      start([])
    }

    power_loss()
    start([])
    connect_manager("manager")
    check("LOAD", "OK load 1 open cows 0 incomplete")
  })
}

test "a stop that loses anything leaves the load incomplete" {
  with_server(() => {
    register("12")
    set_disk_fault(each(:full, :slow(5m)))
    (connection, line) =
      each(("stall", "HELLO stall\nMILK 12"), ("manager", treat_12), ("manager", "TREAT 12 pen"))
    _ = write_bytes(connection, "{line}\n", 100ms)

    since = checkpoint()
    send_sigterm()
    expect since.was_logged("couldn't save everything")
    set_disk_fault(:ok)
    start([])
    connect_manager("manager")
    expect send("manager", "LOAD").ends_with(" incomplete")
  })
}

test "a crash counts while the disk is full, and isn't forgotten by the next stop" {
  with_server(() => {
    register("12")
    set_disk_fault(:full)
    kill_and_restart()
    check("LOAD", "OK load 1 open cows 0 incomplete")
    if each(true, false) {
      set_disk_fault(:ok)
      wait(1m)
    }

    restart()
    check("LOAD", "OK load 1 open cows 0 incomplete")
  })
}

test "a run that started on a full disk leaves a trace with the first thing that it saves" {
  with_server(() => {
    register("12")
    send_sigterm()
    set_disk_fault(:full)
    start([])
    connect_manager("manager")
    milk(["12"])

    set_disk_fault(:ok)
    request = each("REGISTER 13", "TREAT 12 none {dose_time} 0h")
    expect becomes_true(1m, () => send("manager", request).starts_with("OK"))
    kill_and_restart()
    expect send("manager", "LOAD").ends_with(" incomplete")
  })
}

test "a start that can't open a port isn't a crash" {
  with_server(() => {
    send_sigterm()
    since = checkpoint()
    scenarios.listen_at("squatter", each(scenarios.port, manager_port))
    start([])
    expect since.exit_codes() == [1]
    close("squatter")
    start([])
    connect_manager("manager")
    check("LOAD", "OK load 1 open cows 0 clear")
  })
}

// This runs many times, with a crash, a power loss, a full disk or a failed sync at each write.
test "whatever fails, a load that's clear has all of its cows, and an emptying's OK is kept" {
  set_time_limit(120s)
  with_server(() => {
    for tag in ["7", "12"] { register(tag) }
    open_session("stall")
    emptied = "EMPTIED 2027-03-01T10:00:00Z"
    (first, reply, second) = simulate(() => {
      before = send("stall", "MILK 7")
      set_time("10:00")
      closed = send("manager", emptied)
      after = send("stall", "MILK 12")
      start([])
      (before, closed, after)
    })

    connect_manager("manager")
    if reply.starts_with("OK") { check("LOAD 1", reply) }
    expect becomes_true(1m, () => send("manager", emptied).starts_with("OK"))
    for i, answer in [first, second] {
      described = send("manager", "LOAD {i + 1}")
      if answer.starts_with("TANK") {
        expect described.ends_with("cows 1 clear") or described.ends_with("incomplete")
      }
    }
  })
}
