// These tests run the real main on a simulated network, disk and clock.
import tasks
import server/scenarios { power_loss, start, write_bytes }

with scenarios

fn with_server(scene: fn()) {
  scenarios.run(main, settings: ["--manager", "127.0.0.1:8090"], scene)
}

// Sends a line on the named connection, which stays open. Returns the reply, which is empty if
// there wasn't one.
fn send(connection: Str, request: Str) -> Text {
  write_bytes(connection, "{request}\n", 10s).bytes().utf8_lossy().trim_end()
}

// A scene starts just after 09:00 on 2027-03-01, so this ends a little under two hours into it.
const treat_12 = "TREAT 12 penicillin 2027-03-01T08:00:00Z 3h"
const treated_12 = "OK 12 withdrawal-ends 2027-03-01T11:00:00.000Z"

// ## Registering

test "a cow is registered once, however her tag is spelled, and outlasts a power failure" {
  with_server(() => {
    expect send("before", "REGISTER uk12") == "OK UK12 registered"
    power_loss()
    start([])
    expect send("after", "REGISTER Uk12") == "OK UK12 already-registered"
  })
}

test "when two managers register a cow at once, she's new to only one" {
  with_server(() => {
    replies = simulate(only: [], () => tasks.map_index(2, i => send("manager-{i}", "REGISTER 12")))
    expect replies.sorted() == ["OK 12 already-registered", "OK 12 registered"]
  })
}

test "a garbled line closes the manager's connection, and the lines after it aren't run" {
  with_server(() => {
    garbled = each("BUY 12", "x".repeat(2000))
    reply = write_bytes("first", "{garbled}\nREGISTER 12\n", 1s)
    expect reply.bytes() == "ERR garbled\n"
    expect reply.is_closed()

    expect send("second", "REGISTER 12?") == "ERR bad-tag"
    expect send("second", "REGISTER 12") == "OK 12 registered"
  })
}

// ## Recording treatments

test "a treatment is recorded only for a registered cow, and the reply says when it ends" {
  with_server(() => {
    expect send("manager", treat_12) == "ERR unknown-cow"
    expect send("manager", "REGISTER 12") == "OK 12 registered"
    expect send("manager", treat_12) == treated_12
    expect send("manager", "TREAT 12 penicillin 2026-03-01T08:00:00Z 4d")
      == "OK 12 withdrawal-ended 2026-03-05T08:00:00.000Z"
  })
}
