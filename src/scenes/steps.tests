// The steps that the scenes in this folder share. A scene runs the real main on a simulated
// network, disk and clock.
import time
import server/scenarios {
  checkpoint, connect_to, kill, move_clock, send_sigterm, set_disk_fault, start, write_bytes,
}
import ../main

// A connection goes to the stalls' port, 8090, unless it's told otherwise.
pub const manager_port = 9000
pub const token = "a-token-only-for-tests"

// A scene starts just after 09:00 on 2027-03-01, so this ends a little under two hours into it.
pub const treat_12 = "TREAT 12 penicillin 2027-03-01T08:00:00Z 3h"
pub const treated_12 = "OK 12 withdrawal-ends 2027-03-01T11:00:00.000Z"
pub const withheld_12 = "DIVERT 12 withheld 2027-03-01T11:00:00.000Z"

pub const dose_time = "2027-03-01T08:00:00Z"
pub const four_days_on = "2027-03-05T08:00:00.000Z"

// ## Starting and stopping

// Starts the server, with a connection named "manager" to the manager's port.
pub fn with_server(scene: fn()) { with_server_on([], scene) }

fn with_server_on(files: [(Str, [u8])], scene: fn()) {
  settings = [
    "--stalls",
    "127.0.0.1:8090",
    "--manager",
    "127.0.0.1:9000",
    "MANAGER_TOKENS=ann:{token}",
  ]
  scenarios.run(main.main, settings: settings, files: files, () => {
    connect_manager("manager")
    scene()
  })
}

pub fn with_server_on_records(records: [(Str, [u8])], scene: fn()) {
  paths = records.map(((name, _)) => "data/{name}")
  with_server_on(List.filled_by(paths.size, i => (paths[i][..], records[i].1)), scene)
}

// Stops the server in order, starts it and logs in again.
pub fn restart() {
  send_sigterm()
  start([])
  connect_manager("manager")
}

pub fn kill_and_restart() {
  kill()
  start([])
  connect_manager("manager")
}

// What the log says of a cow at a stop, if something of hers is lost.
pub fn lost_for(tag: Str) -> Text { "cow {tag} has something unsaved" }

// Returns how many milkings of this cow a restart would find.
pub fn saved_milkings(tag: Str) -> Int {
  scenarios.stored_rows().sum(row => row.value.count("\"tag\":\"{tag}\""))
}

// ## Disk faults that a test draws

pub type Seconds = Int where 0 <= it <= 20
pub type Fault = full | failing_syncs | slow(Seconds)

// A drawn fault needn't strike before the scene ends.
pub fn set_drawn_fault(fault: Fault) {
  disk_fault: scenarios.DiskFault = match fault {
    :full => :full
    :failing_syncs => :error
    :slow(seconds) => :slow(1s * seconds)
  }

  set_disk_fault(disk_fault, optional: true)
}

// ## Connections

pub fn connect_manager(connection: Str) {
  connect_to(connection, manager_port)
  expect send(connection, "LOGIN {token}") == "OK"
}

pub fn open_session(connection: Str) {
  connect_to(connection, scenarios.port)
  expect send(connection, "HELLO {connection}") == "OK 15"
}

// Sends a line on the named connection, which stays open. Returns the reply, which is empty if
// there wasn't one.
pub fn send(connection: Str, request: Str) -> Text {
  write_bytes(connection, "{request}\n", 10s).bytes().utf8_lossy().trim_end()
}

// Listens for this long, and returns what arrived and whether the connection was closed.
pub fn listen(connection: Str, timeout: Duration) -> (Text, Bool) {
  reply = write_bytes(connection, "", timeout)
  (reply.bytes().utf8_lossy(), reply.is_closed())
}

// ## Times of day

// Writes out each time of day in a line, such as 05:10, as a time on 2027-03-01 with this ending.
// Every other byte is kept, since some scenes are about padding and noise.
pub fn with_dates(line: Str, ending: Str) -> Text {
  line.split(' ')
    .map(word => if word.size == 5 and word[2] == ':' { "2027-03-01T{word}{ending}" } else { word })
    .join(" ")
}

expect with_dates(" a\t\r  05:10 ", ":00Z") == " a\t\r  2027-03-01T05:10:00Z "

// Sets the machine's date. A request then takes a millisecond or two to arrive, so the tests of
// exact ties are in src/verdict.tests.
pub fn set_time(time_of_day: Str) {
  moment = time.parse(with_dates(time_of_day, ":00Z")) else panic("not a time of day")
  move_clock(moment - Moment.from_ms(checkpoint().at))
}

// ## The manager

// Sends a request as the manager, and checks the reply. Either may have times of day, such as
// 05:10.
pub fn check(request: Str, reply: Str) {
  expect send("manager", with_dates(request, ":00Z")) == with_dates(reply, ":00.000Z")
}

// Checks that the request gets ERR garbled and closes the connection, and then logs in again.
pub fn check_garbled(request: Str) {
  reply = write_bytes("manager", "{request}\n", 1s)
  expect reply.bytes() == "ERR garbled\n" and reply.is_closed()
  connect_manager("manager")
}

pub fn register(tag: Str) { check("REGISTER {tag}", "OK {tag} registered") }

pub fn remove(tag: Str) { check("REMOVE {tag}", "OK {tag} removed") }

// Gives the tag to another cow.
pub fn pass_on(tag: Str) {
  remove(tag)
  register(tag)
}

// ## A stall

// Asks about a cow in a new session.
pub fn ask(tag: Str) -> Text {
  open_session("stall")
  send("stall", "MILK {tag}")
}

// Checks that each of these cows goes to the tank.
pub fn milk(tags: [Str]) {
  for tag in tags { expect ask(tag) == "TANK {tag}" }
}

pub fn milk_at(time_of_day: Str, tags: [Str]) {
  open_session("stall")
  for tag in tags {
    set_time(time_of_day)
    expect send("stall", "MILK {tag}") == "TANK {tag}"
  }
}
