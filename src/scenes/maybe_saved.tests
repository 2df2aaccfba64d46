// What a REGISTER, REMOVE or EMPTIED is told when its save fails or is interrupted.
import server/scenarios { kill, power_loss, send_sigterm, set_disk_fault, start, wait, write_bytes }
import ./steps {
  ask, check, connect_manager, Fault, listen, milk, milk_at, register, Seconds, send,
  set_drawn_fault, set_time, with_server,
}

with scenarios

test "an emptying whose sync failed isn't found after a restart" {
  with_server(() => {
    set_disk_fault(:error)
    check("EMPTIED 08:00", "ERR maybe-saved")
    wait(each(0s, 3s))
    if each(true, false) { kill() } else { send_sigterm() }
    set_disk_fault(:ok)
    start([])
    connect_manager("manager")
    check("LOAD 1", "OK load 1 open cows 0 incomplete")
  })
}

test "a removal whose sync failed isn't found after a restart" {
  with_server(() => {
    register("12")
    set_disk_fault(:error)
    check("REMOVE 12", "ERR maybe-saved")
    wait(each(0s, 3s))
    if each(true, false) { kill() } else { send_sigterm() }
    set_disk_fault(:ok)
    start([])
    milk(["12"])
  })
}

test "a removal waits for a disk that has all but hung, and isn't called unsaved" {
  with_server(() => {
    register("12")
    set_disk_fault(:slow(5m))
    expect write_bytes("manager", "REMOVE 12\n", 4m).bytes() == ""
    set_disk_fault(:ok)
    expect listen("manager", 10m) == ("OK 12 removed\n", false)
    expect ask("12") == "DIVERT 12 unknown-cow"
  })
}

table Request  | line: Str                      | acknowledgement: Str {
  removal      | "REMOVE 13"                    | "OK 13 removed"
  emptying     | "EMPTIED 2027-03-01T09:00:00Z" | "OK load 1 emptied 2027-03-01T09:00:00.000Z cows 1 clear"
  registration | "REGISTER 99"                  | "OK 99 registered"
}

fn with_milked_cow(scene: fn()) {
  with_server(() => {
    register("13")
    milk_at("08:00", ["13"])
    set_time("09:00")
    wait(2s)
    scene()
  })
}

fn Request.has_taken_effect(self) -> Bool {
  match self {
    :removal => ask("13") != "TANK 13"
    :emptying => not send("manager", "LOAD").starts_with("OK load 1 open")
    :registration => ask("99") != "DIVERT 99 unknown-cow"
  }
}

test "a change that may have been saved isn't retried, and nor is its repeat called unsaved" {
  with_milked_cow(() => {
    request = each(Request.all)
    set_disk_fault(:error)
    for _ in 0..3 {
      check(request.line, "ERR maybe-saved")
      milk(["13"])
      wait(2s)
    }

    check("REGISTER 98", "ERR not-saved")
    check("TREAT 13 none 07:00 0h", "ERR not-saved")
    set_disk_fault(:ok)
    wait(1m)
    expect not request.has_taken_effect()

    set_disk_fault(:full)
    check(request.line, "ERR not-saved")
    set_disk_fault(:ok)
    check(request.line, request.acknowledgement)
  })
}

test "a change that a stop interrupts on a slow disk isn't called unsaved" {
  with_milked_cow(() => {
    request = each(Request.all)
    set_disk_fault(:slow(7s))
    expect write_bytes("manager", "{request.line}\n", 500ms).bytes() == ""
    send_sigterm()
    expect listen("manager", 1s) == ("ERR maybe-saved\n", true)

    set_disk_fault(:ok)
    start([])
    connect_manager("manager")
    expect request.has_taken_effect()
  })
}

type Ending = stop | crash | power_cut

test "whatever the disk does and however the run ends, the last reply to a change is true" (
  request: Request,
  tries: [(Fault, Seconds, Bool); 2],
  ending: Ending,
) {
  set_time_limit(120s)
  with_milked_cow(() => {
    var reply = Text()
    for (fault, patience, milks_first) in tries {
      set_drawn_fault(fault)
      if milks_first { milk(["13"]) }
      reply = write_bytes("manager", "{request.line}\n", 1s * patience + 100ms).bytes().utf8_lossy()
      if not reply.starts_with("ERR") { break }
    }

    match ending {
      :stop => send_sigterm()
      :crash => kill()
      :power_cut => power_loss()
    }

    reply += listen("manager", 1s).0
    set_disk_fault(:ok)
    start([])
    connect_manager("manager")
    match reply.trim_end() {
      "ERR not-saved" => expect not request.has_taken_effect()
      "ERR maybe-saved" | "" => {}
      else => expect reply.trim_end() == request.acknowledgement and request.has_taken_effect()
    }
  })
}
