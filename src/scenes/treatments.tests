// Recording a treatment, whether or not the disk works.
import tasks
import server/scenarios {
  checkpoint, close, move_clock, power_loss, send_sigterm, set_disk_fault, start, wait, write_bytes,
}
import ./steps {
  ask, check, connect_manager, kill_and_restart, lost_for, open_session, register, send, treat_12,
  treated_12, with_server, withheld_12,
}

with scenarios

// ## Recording treatments

test "a treatment is recorded only for a registered cow, and the reply says when it ends" {
  with_server(() => {
    check(treat_12, "ERR unknown-cow")
    register("12")
    check(treat_12, treated_12)
    check(
      "TREAT 12 penicillin 2026-03-01T08:00:00Z 4d",
      "OK 12 withdrawal-ended 2026-03-05T08:00:00.000Z",
    )
  })
}

test "a period is saved to the microsecond, and for the cow that was named alone" {
  with_server(() => {
    for tag in ["UK-12", "UK-012"] { register(tag) }
    ends = "2027-03-05T02:30:00.000250Z"
    check("TREAT uk-12 drug 2027-03-01T08:00:00.000250+05:30 4d", "OK UK-12 withdrawal-ends {ends}")

    power_loss()
    start([])
    expect ask("UK-12") == "DIVERT UK-12 withheld {ends}"
    expect ask("UK-012") == "TANK UK-012"
  })
}

test "a first dose doesn't change what a stall is told, even while it's unsaved" {
  with_server(() => {
    register("12")
    check("{treat_12} from 2027-02-27T08:00:00Z", treated_12)
    expect ask("12") == withheld_12

    set_disk_fault(:full)
    check("{treat_12} from 2027-02-26T08:00:00Z", "ERR not-saved")
    expect ask("12") == withheld_12
  })
}

test "a treatment governs every answer after it's acknowledged, while other stalls are asking" {
  with_server(() => {
    register("12")
    for i in 0..3 { open_session("stall-{i}") }
    simulate(only: [], () => {
      (acknowledgement, answers) = tasks.all(
        () => {
          reply = send("manager", treat_12)
          expect send("stall-2", "MILK 12") == withheld_12
          reply
        },
        () => tasks.map_index(2, i => send("stall-{i}", "MILK 12")),
      )
      expect acknowledgement
        == if answers.has("TANK 12") { "{treated_12} spoils 1" } else { treated_12 }
    })

    for i in 0..3 { expect send("stall-{i}", "MILK 12") == withheld_12 }
  })
}

test "treatments that are recorded at once are all kept" {
  with_server(() => {
    register("12")
    for i in 0..3 { connect_manager("manager-{i}") }
    simulate(only: [], () => {
      _ = tasks.map_index(
        3,
        i => send("manager-{i}", "TREAT 12 drug 2027-03-01T08:00:00Z {i + 1}h"),
      )
    })

    expect ask("12") == withheld_12
  })
}

// This runs many times, with a crash, a power loss, a full disk or a failed sync at each write.
test "whatever fails, an acknowledged treatment is kept, and any other can be sent again" {
  with_server(() => {
    register("12")
    reply = simulate(() => send("manager", treat_12))
    if reply != treated_12 {
      connect_manager("manager")
      check(treat_12, treated_12)
    }

    expect ask("12") == withheld_12
    power_loss()
    start([])
    expect ask("12") == withheld_12
  })
}

// ## While it's unsaved

test "a treatment that can't be saved isn't acknowledged, but still keeps her milk out" {
  with_server(() => {
    for tag in ["12", "13"] { register(tag) }
    set_disk_fault(:full)
    check(treat_12, "ERR not-saved")
    check("TREAT 12 ointment 2027-03-01T08:00:00Z 0h", "ERR not-saved")
    check("REGISTER 14", "ERR not-saved")
    expect ask("12") == "DIVERT 12 unsaved-treatment"
    expect ask("13") == "TANK 13"
    expect ask("14") == "DIVERT 14 unknown-cow"

    set_disk_fault(:ok)
    check(treat_12, treated_12)
    expect ask("12") == withheld_12
  })
}

test "an unsaved treatment ends when its period has really passed" {
  with_server(() => {
    register("12")
    set_disk_fault(:full)
    check(treat_12, "ERR not-saved")
    move_clock(24h)
    expect ask("12") == "DIVERT 12 unsaved-treatment"
    wait(2h)
    expect ask("12") == "TANK 12"
  })
}

test "a shorter saved treatment doesn't hide an unsaved one" {
  with_server(() => {
    register("12")
    check(treat_12, treated_12)
    set_disk_fault(:full)
    check("TREAT 12 ointment 2027-03-01T08:00:00Z 30d", "ERR not-saved")
    move_clock(each(0h, 24h))
    expect ask("12") == "DIVERT 12 unsaved-treatment"
  })
}

test "her milk is diverted at once while a slow disk is still saving her treatment" {
  with_server(() => {
    register("12")
    set_disk_fault(:slow(2s))
    expect write_bytes("manager", "{treat_12}\n", 100ms).bytes() == ""
    expect ask("12") == "DIVERT 12 unsaved-treatment"
    expect write_bytes("manager", "", 10s).bytes() == "{treated_12}\n"
    expect ask("12") == withheld_12
  })
}

// ## Saving again

test "a treatment that couldn't be saved is saved within a minute, but a registration isn't" {
  with_server(() => {
    register("12")
    set_disk_fault(each(:full, :error))
    check(treat_12, "ERR not-saved")
    check("REGISTER 13", "ERR not-saved")
    close("manager")
    wait(each(0s, 5m))

    set_disk_fault(:ok)
    wait(1m)
    expect ask("12") == withheld_12
    power_loss()
    start([])
    expect ask("12") == withheld_12
    expect ask("13") == "DIVERT 13 unknown-cow"
  })
}

test "an orderly stop saves a treatment if the disk has only just recovered" {
  with_server(() => {
    register("12")
    set_disk_fault(each(:full, :error))
    check(treat_12, "ERR not-saved")

    since = checkpoint()
    set_disk_fault(:ok)
    send_sigterm()
    expect since.exit_codes() == [0]
    expect not since.was_logged("unsaved")
    start([])
    expect ask("12") == withheld_12
  })
}

test "a stop logs who has something unsaved, even if the disk has all but hung" {
  with_server(() => {
    for tag in ["12", "13"] { register(tag) }
    set_disk_fault(:slow(5m))
    expect write_bytes("manager", "{treat_12}\n", 100ms).bytes() == ""

    since = checkpoint()
    send_sigterm()
    expect since.was_logged(lost_for("12")) and not since.was_logged(lost_for("13"))
  })
}

// The store may then refuse changes for half a minute after there's room.
fn fail_to_treat_after_starting_on_full_disk() {
  register("12")
  set_disk_fault(:full)
  power_loss()
  start([])
  connect_manager("manager")
  check(treat_12, "ERR not-saved")
}

test "a treatment is saved within a minute even if the server started on a full disk" {
  with_server(() => {
    fail_to_treat_after_starting_on_full_disk()
    wait(each(0s, 2m, 130s, 140s))

    set_disk_fault(:ok)
    wait(1m)
    kill_and_restart()
    expect ask("12") == withheld_12
  })
}

test "a stop that comes before the store has noticed the room logs who is unsaved" {
  with_server(() => {
    fail_to_treat_after_starting_on_full_disk()
    since = checkpoint()
    set_disk_fault(:ok)
    send_sigterm()
    expect since.was_logged(lost_for("12"))
  })
}

// This runs many times, with a full disk or a failed sync at each write, and the tasks reordered.
// There are no crashes, since those may lose what's unsaved.
test "whatever the disk does, treatments that were answered are all saved a minute later" {
  set_time_limit(120s)
  with_server(() => {
    for tag in ["12", "13"] { register(tag) }
    for i in 0..3 { connect_manager("manager-{i}") }
    requests = [treat_12, "TREAT 12 drug 2027-03-01T08:00:00Z 2h", treat_12.replace("12", "13")]
    simulate(only: [:error], () => {
      _ = tasks.map_index(3, i => send("manager-{i}", requests[i]))

      // A simulated fault lasts until `simulate` returns, which then kills the server. A second
      // one may strike a retry, and the minute of a working disk then starts again.
      loop {
        since = checkpoint()
        set_disk_fault(:ok)
        wait(1m)
        if not since.was_logged("a write failed") { break }
      }
    })

    power_loss()
    start([])
    expect ask("12") == withheld_12
    expect ask("13") == withheld_12.replace("12", "13")
  })
}
