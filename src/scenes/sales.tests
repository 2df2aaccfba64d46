// Registering a cow, removing her, and giving her tag to another.
import tasks
import server/scenarios { power_loss, set_disk_fault, start, wait, write_bytes }
import ./steps {
  ask, check, connect_manager, dose_time, kill_and_restart, listen, milk, milk_at, open_session,
  pass_on, register, remove, restart, send, set_time, treat_12, treated_12, with_server,
  withheld_12,
}

with scenarios

// ## Registering

test "a cow is registered once, however her tag is spelled, and outlasts a power failure" {
  with_server(() => {
    check("REGISTER uk12", "OK UK12 registered")
    power_loss()
    start([])
    connect_manager("manager")
    check("REGISTER Uk12", "OK UK12 already-registered")
  })
}

test "when two managers register a cow at once, she's new to only one" {
  with_server(() => {
    for i in 0..2 { connect_manager("manager-{i}") }
    replies = simulate(only: [], () => tasks.map_index(2, i => send("manager-{i}", "REGISTER 12")))
    expect replies.sorted() == ["OK 12 already-registered", "OK 12 registered"]
  })
}

// ## Removing cows

test "removing a cow and registering her again ends neither a period nor a doubt" {
  with_server(() => {
    for tag in ["12", "13"] { register(tag) }
    check(treat_12, treated_12)
    check("TREAT 13 pen 08:00 4", "ERR bad-period")
    for tag in ["12", "13"] {
      remove(tag)
      expect ask(tag) == "DIVERT {tag} unknown-cow"
      register(tag)
    }

    expect ask("12") == withheld_12
    wait(2h, jumps: 4)
    milk(["12"])
    expect ask("13") == "DIVERT 13 refused-treatment"
    connect_manager("manager")
    check("TREAT 13 none 08:00 0h", "OK 13 withdrawal-ended 08:00")
    milk(["13"])
  })
}

test "a TREAT for a removed tag leaves nothing for its next cow" {
  with_server(() => {
    register("12")
    remove("12")
    check(treat_12, "ERR unknown-cow")
    check("TREAT 12 pen 08:00 4", "ERR bad-period")
    register("12")
    milk(["12"])
  })
}

test "when two managers remove a cow at once, only one is told that they did" {
  with_server(() => {
    register("12")
    for i in 0..2 { connect_manager("manager-{i}") }
    for i in 0..2 { open_session("stall-{i}") }
    replies = simulate(only: [], () => tasks.map_index(2, i => {
      reply = send("manager-{i}", "REMOVE 12")
      expect send("stall-{i}", "MILK 12") == "DIVERT 12 unknown-cow"
      reply
    }))

    expect replies.sorted() == ["ERR unknown-cow", "OK 12 removed"]
  })
}

// This runs many times, with a crash, a power loss, a full disk or a failed sync at each write.
test "whatever fails, an acknowledged removal is kept, and one that isn't saved removes nothing" {
  with_server(() => {
    for tag in ["12", "13"] { register(tag) }
    reply = simulate(() => send("manager", "REMOVE 12"))
    power_loss()
    start([])
    if reply == "OK 12 removed" { expect ask("12") == "DIVERT 12 unknown-cow" }
    if reply == "ERR not-saved" { milk(["12"]) }
    milk(["13"])
  })
}

// ## Two cows in one collar

// This covers a milking at 05:00.
const early_12 = "TREAT 12 pen 04:00 2h"
const ended_12 = "OK 12 withdrawal-ended 06:00"

test "a load keeps its verdict when its cow is sold, and the tag's next cow can't clear it" {
  with_server(() => {
    register("12")
    milk_at("05:00", ["12"])
    set_time("09:00")
    (line, reply, verdict) = each(
      (early_12, "{ended_12} spoils 1", "spoiled 12"),
      ("TREAT 12 pen 04:00 2", "ERR bad-period", "suspect 12"),
    )
    check(line, reply)
    described = "OK load 1 emptied 08:00 cows 1 {verdict}"
    remove("12")
    check("EMPTIED 08:00", described)
    register("12")
    check("LOAD 1", described)

    check("TREAT 12 none 08:00 0h", "OK 12 withdrawal-ended 08:00")
    milk(["12"])
    pass_on("12")
    restart()
    check("LOAD 1", described)
    check("LOAD 2", "OK load 2 open cows 1 clear")
  })
}

test "the sold cow's milk is untouched by a heifer's doubt, and only suspect for her treatment" {
  with_server(() => {
    register("12")
    milk_at("05:00", ["12"])
    set_time("06:45")
    pass_on("12")
    check("TREAT 12 pen 04:00 2", "ERR bad-period")
    check("LOAD", "OK load 1 open cows 1 clear")
    set_disk_fault(:full)
    check(early_12, "ERR not-saved")
    check("LOAD", "OK load 1 open cows 1 suspect 12")
    set_disk_fault(:ok)
    check(early_12, "{ended_12} suspects 1")
    check("LOAD", "OK load 1 open cows 1 suspect 12")

    milk_at("07:00", ["12"])
    check("TREAT 12 pen 04:00 4h", "OK 12 withdrawal-ends 08:00 spoils 1")
    check("LOAD", "OK load 1 open cows 1 spoiled 12")
    check("EMPTIED 06:30", "OK load 1 emptied 06:30 cows 1 suspect 12")
    check("LOAD", "OK load 2 open cows 1 spoiled 12")
  })
}

test "a heifer's doubt counts against her own milk" {
  with_server(() => {
    register("12")
    milk_at("05:00", ["12"])
    pass_on("12")
    milk_at("07:00", ["12"])
    check("TREAT 12 pen 04:00 4", "ERR bad-period")
    check("EMPTIED 06:30", "OK load 1 emptied 06:30 cows 1 clear")
    check("LOAD", "OK load 2 open cows 1 suspect 12")
  })
}

test "a heifer's milk is known for hers after a crash, and with the date set back" {
  with_server(() => {
    register("12")
    open_session("stall")
    expect write_bytes("stall", "MILK 12\nMILK 12\n", 10ms).bytes() == "TANK 12\nTANK 12\n"
    remove("12")
    if each(true, false) { kill_and_restart() }
    register("12")
    kill_and_restart()
    milk_at("05:00", ["12"])
    check(early_12, "OK 12 withdrawal-ends 06:00 spoils 1")
    check("LOAD", "OK load 1 open cows 1 spoiled 12")
  })
}

test "what was unsaved when she was sold is still saved as hers" {
  with_server(() => {
    register("12")
    milk(["12"])
    (line, reply, verdict, answer) = each(
      (treat_12, "ERR not-saved", "spoiled 12", withheld_12),
      ("TREAT 12 pen 08:00 3", "ERR bad-period", "suspect 12", "DIVERT 12 refused-treatment"),
    )
    set_disk_fault(:full)
    check(line, reply)
    set_disk_fault(:ok)
    remove("12")
    if each(true, false) {
      wait(1m)
      kill_and_restart()
    }

    register("12")
    kill_and_restart()
    check("LOAD", "OK load 1 open cows 1 {verdict}")
    expect ask("12") == answer
  })
}

test "a TREAT and a milking that come while her tag is changing hands are the sold cow's" {
  with_server(() => {
    register("12")
    for name in ["seller", "buyer", "vet"] { connect_manager(name) }
    open_session("stall")
    (line, reply, verdict, answer) = each(
      (treat_12, "{treated_12} spoils 1", "spoiled 12", withheld_12),
      ("TREAT 12 pen {dose_time} 3", "ERR bad-period", "suspect 12", "DIVERT 12 refused-treatment"),
    )

    set_disk_fault(:slow(1s))
    replies = simulate(only: [], () => {
      expect write_bytes("seller", "REMOVE 12\n", 100ms).bytes() == ""
      expect write_bytes("buyer", "REGISTER 12\n", 100ms).bytes() == ""
      expect send("stall", "MILK 12") == "TANK 12"
      expect write_bytes("vet", "{line}\n", 100ms).bytes() == ""
      tasks.map(["seller", "buyer", "vet"], name => listen(name, 30s).0)
    })

    expect replies == ["OK 12 removed\n", "OK 12 registered\n", "{reply}\n"]

    set_disk_fault(:ok)
    kill_and_restart()
    check("LOAD", "OK load 1 open cows 1 {verdict}")
    expect ask("12") == answer
  })
}
