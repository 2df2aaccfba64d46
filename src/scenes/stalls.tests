// A stall's session, and what it's told about a cow.
import server/scenarios { checkpoint, close, move_clock, send_sigterm, start, wait, write_bytes }
import ./steps {
  ask, check, open_session, register, send, treat_12, treated_12, with_server, withheld_12,
}

with scenarios

// ## Sessions

test "heartbeats keep a session alive, and a late one doesn't bring it back" {
  with_server(() => {
    expect send("stall", "PING") == "DIVERT ? no-session"
    expect send("stall", "HELLO left-3") == "OK 15"
    for _ in 0..3 {
      wait(14s)
      expect send("stall", "PING") == "OK 15"
    }

    wait(15s)
    for _ in 0..2 { expect send("stall", "PING") == "DIVERT ? session-expired" }
    expect send("stall", "HELLO left-3") == "OK 15"
    expect send("stall", "PING") == "OK 15"
  })
}

test "a session ends with its connection" {
  with_server(() => {
    open_session("stall")
    close("stall")
    expect send("stall", "PING") == "DIVERT ? no-session"
  })
}

test "setting the date neither ends a session nor prolongs it" {
  with_server(() => {
    open_session("stall")
    move_clock(1h)
    expect send("stall", "PING") == "OK 15"
    move_clock(-2h)
    wait(15s)
    expect send("stall", "PING") == "DIVERT ? session-expired"
  })
}

test "a shutdown tells the stalls to divert, and doesn't wait for them" {
  with_server(() => {
    open_session("stall")
    since = checkpoint()
    send_sigterm()
    expect since.exit_codes() == [0]
    expect checkpoint().at - since.at < 3000
    expect write_bytes("stall", "", 1s).bytes() == "DIVERT ? shutting-down\n"
  })
}

// ## Answers

test "a cow goes to the tank once she's registered, except during her withdrawal period" {
  with_server(() => {
    expect ask("12") == "DIVERT 12 unknown-cow"
    for tag in ["12", "13"] { register(tag) }
    expect ask("12") == "TANK 12"

    check(treat_12, "{treated_12} spoils 1")
    expect send("stall", "MILK 12") == withheld_12
    expect send("stall", "MILK 13") == "TANK 13"
    check("REGISTER 12", "OK 12 already-registered")
    wait(119m)
    expect ask("12") == withheld_12
    wait(1m)
    expect ask("12") == "TANK 12"
  })
}

test "a clear cow is diverted without a live session, and asking isn't a heartbeat" {
  with_server(() => {
    register("12")
    expect send("stall", "MILK 12") == "DIVERT 12 no-session"
    open_session("stall")
    wait(10s)
    expect send("stall", "MILK 12") == "TANK 12"
    wait(5s)
    expect send("stall", "MILK 12") == "DIVERT 12 session-expired"
  })
}

test "a request is judged when it ends, and not when it began to arrive" {
  with_server(() => {
    register("12")
    open_session("stall")
    wait(12s)
    expect write_bytes("stall", "MILK 1", 100ms).bytes() == ""
    if each(true, false) {
      check(treat_12, treated_12)
      expect send("stall", "2") == withheld_12
    } else {
      wait(3s)
      expect send("stall", "2") == "DIVERT 12 session-expired"
    }
  })
}

test "requests that arrive together get one reply each, in order" {
  with_server(() => {
    for tag in ["12", "13"] { register(tag) }
    check(treat_12, treated_12)
    expect send("stall", "MILK 13\nHELLO a\nMILK 12\nMILK 13\nMILK 14").lines()
      == ["DIVERT 13 no-session", "OK 15", withheld_12, "TANK 13", "DIVERT 14 unknown-cow"]
  })
}

test "the log says what each stall was told about a cow" {
  with_server(() => {
    register("12")
    since = checkpoint()
    expect ask("12") == "TANK 12"
    expect since.was_logged("TANK 12")
  })
}

test "the log has the diversions of a stall that never opened a session" {
  with_server(() => {
    register("12")
    since = checkpoint()
    expect send("stall", "MILK 12") == "DIVERT 12 no-session"
    expect since.was_logged("DIVERT 12 no-session")
  })
}

// ## Changes of the date

test "setting the date forward doesn't end a withdrawal period early" {
  with_server(() => {
    for tag in ["12", "13"] { register(tag) }
    check(treat_12, treated_12)
    move_clock(24h)
    expect ask("12") == "DIVERT 12 clock-jumped"
    expect ask("13") == "TANK 13"
    wait(119m)
    expect ask("12") == "DIVERT 12 clock-jumped"
    wait(1m)
    expect ask("12") == "TANK 12"
  })
}

test "a restart accepts a date that was set forward" {
  with_server(() => {
    register("12")
    check(treat_12, treated_12)
    move_clock(24h)
    send_sigterm()
    start([])
    expect ask("12") == "TANK 12"
  })
}

test "setting the date back withholds milk for longer" {
  with_server(() => {
    register("12")
    check(treat_12, treated_12)
    wait(2h)
    move_clock(-1h)
    expect ask("12") == withheld_12
  })
}
