// What the server makes of the folder that it starts on, which an earlier build may have written.
import io
import server/scenarios { checkpoint, send_sigterm, start, wait }
import ./steps {
  ask, check, manager_port, milk, register, remove, restart, set_time, with_server,
  with_server_on_records, withheld_12,
}

with scenarios

// The last build without loads wrote these, and then stopped in order. It had registered cows 12
// to 14, acknowledged `treat_12` and refused a TREAT for cow 13.
const records_before_loads: [(Str, [u8])] = embed "records_before_loads/"

test "records from before loads were kept open as if after a crash" {
  with_server_on_records(records_before_loads, () => {
    for _ in 0..2 {
      expect ask("12") == withheld_12
      expect ask("13") == "DIVERT 13 refused-treatment"
      check("LOAD", "OK load 1 open cows 0 incomplete")
      restart()
    }

    milk(["14"])
    set_time("10:00")
    check("EMPTIED 10:00", "OK load 1 emptied 10:00 cows 1 incomplete")
    check("LOAD", "OK load 2 open cows 0 clear")
  })
}

// The last build without REMOVE wrote these, and then stopped in order. It had acknowledged
// `TREAT 20 pen 2026-11-01T08:00:00Z 4d`, and milked cows 7 and 20 at 05:00.
const records_before_removals: [(Str, [u8])] = embed "records_before_removals/"

test "a cow can be removed from records that were written before REMOVE" {
  with_server_on_records(records_before_removals, () => {
    remove("20")
    for _ in 0..2 {
      expect ask("20") == "DIVERT 20 unknown-cow"
      check("LOAD", "OK load 1 open cows 2 clear")
      restart()
    }

    register("20")
    milk(["7", "20"])
    check("TREAT 20 pen 04:00 2h", "OK 20 withdrawal-ended 06:00 suspects 1")
    check("LOAD", "OK load 1 open cows 2 suspect 20")
    check("TREAT 7 pen 04:00 2h", "OK 7 withdrawal-ended 06:00 spoils 1")
    check("LOAD", "OK load 1 open cows 2 spoiled 7")
  })
}

fn start_with_data_there(folder: Str) {
  addresses: List<Text> = ["--stalls", "127.0.0.1:8090", "--manager", "127.0.0.1:{manager_port}"]
  start(addresses + ["--data", "{folder}", "DATA_THERE=1"])
  wait(1s)  // What it prints doesn't show at once.
}

test "with DATA_THERE, the server starts on an earlier run's folder, but no missing or empty one" {
  with_server(() => {
    register("12")
    send_sigterm()
    io.make_folders("empty")
    since = checkpoint()
    start_with_data_there(each("missing", "empty"))
    expect since.exit_codes() == [2]
    expect since.was_logged("DATA_THERE") and not since.was_logged("listening")

    start_with_data_there("data")
    expect since.was_logged("listening")
    milk(["12"])
  })
}
