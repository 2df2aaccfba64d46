// A refused TREAT, and the doubt that it raises. sales.tests has what a sale does to a doubt.
import tasks
import server/scenarios { close, connect_to, power_loss, set_disk_fault, start, wait, write_bytes }
import ./steps {
  ask, check, check_garbled, connect_manager, dose_time, four_days_on, kill_and_restart,
  manager_port, milk, register, send, treat_12, with_server, withheld_12,
}

with scenarios

test "a refused treatment keeps her milk out until a valid one is saved, even a repeat" {
  with_server(() => {
    for tag in ["12", "13"] { register(tag) }
    check("TREAT 12 pénicilline {dose_time} 4d", "ERR bad-drug")
    expect ask("12") == "DIVERT 12 refused-treatment"
    expect ask("13") == "TANK 13"
    check("REGISTER 12", "OK 12 already-registered")
    kill_and_restart()
    expect ask("12") == "DIVERT 12 refused-treatment"
    expect ask("13") == "TANK 13"

    corrected = "TREAT 12 penicillin {dose_time} 4d"
    check(corrected, "OK 12 withdrawal-ends {four_days_on}")
    expect ask("12") == "DIVERT 12 withheld {four_days_on}"

    check_garbled("TREAT 12 penicillin {dose_time} 4 days")
    expect ask("12") == "DIVERT 12 refused-treatment"
    check(corrected, "OK 12 withdrawal-ends {four_days_on}")
    expect ask("12") == "DIVERT 12 withheld {four_days_on}"
  })
}

test "a cow who was named by mistake is cleared by a past dose with no period" {
  with_server(() => {
    register("13")
    check("TREAT 13 penicillin 2027-03-01 4d", "ERR bad-time")
    expect ask("13") == "DIVERT 13 refused-treatment"
    check("TREAT 13 none {dose_time} 0h", "OK 13 withdrawal-ended 2027-03-01T08:00:00.000Z")
    expect ask("13") == "TANK 13"
    kill_and_restart()
    expect ask("13") == "TANK 13"
  })
}

test "no doubt comes from a stranger, or is kept for a cow who isn't registered yet" {
  with_server(() => {
    register("14")
    connect_to("stranger", manager_port)
    expect send("stranger", "TREAT 14 penicillin {dose_time} 4") == "ERR login-required"
    expect send("stall", "TREAT 14 penicillin {dose_time} 4") == "DIVERT ? garbled"
    expect ask("14") == "TANK 14"

    check("TREAT 99 penicillin {dose_time} 4", "ERR bad-period")
    register("99")
    expect ask("99") == "TANK 99"
  })
}

test "no doubt comes from a line that's too long or cut short" {
  with_server(() => {
    register("12")
    if each(true, false) {
      check("TREAT 12 drug".pad_end(1025), "ERR garbled")
    } else {
      expect write_bytes("manager", "TREAT 12 drug", each(100ms, 61s)).bytes() == ""
      close("manager")
    }

    expect ask("12") == "TANK 12"
  })
}

test "a doubt that can't be saved diverts her meanwhile, and is saved later" {
  with_server(() => {
    for tag in ["14", "15"] { register(tag) }
    set_disk_fault(each(:full, :error))
    check("TREAT 14 penicillin {dose_time} 4d", "ERR not-saved")
    expect ask("14") == "DIVERT 14 unsaved-treatment"
    check("TREAT 15 penicillin {dose_time} 4", "ERR bad-period")
    expect ask("15") == "DIVERT 15 refused-treatment"

    close("manager")
    set_disk_fault(:ok)
    wait(1m)
    kill_and_restart()
    expect ask("14") == "DIVERT 14 withheld {four_days_on}"
    expect ask("15") == "DIVERT 15 refused-treatment"
  })
}

test "a treatment that arrived before the refused one doesn't end the doubt by being saved" {
  with_server(() => {
    register("16")
    set_disk_fault(each(:full, :error))
    check("TREAT 16 penicillin {dose_time} 4d", "ERR not-saved")
    check("TREAT 16 oxytet {dose_time} 7", "ERR bad-period")
    expect ask("16") == "DIVERT 16 unsaved-treatment"

    set_disk_fault(:ok)
    wait(1m)
    expect ask("16") == "DIVERT 16 refused-treatment"
    kill_and_restart()
    expect ask("16") == "DIVERT 16 refused-treatment"
    check("TREAT 16 oxytet {dose_time} 1d", "OK 16 withdrawal-ends 2027-03-02T08:00:00.000Z")
    expect ask("16") == "DIVERT 16 withheld {four_days_on}"
  })
}

type Blank = space | tab | both

fn Blank.text(self) -> Str {
  match self {
    :space => " "
    :tab => "\t"
    :both => "\t  "
  }
}

// The rest needn't be text, as when a drug's name is sent in Latin-1.
test "whatever follows her tag, the ERR means that she alone is in doubt, and on disk" (
  is_indented: Bool,
  blanks: [Blank; 3],
  is_upper_case: Bool,
  rest: List<u8>,
) {
  with_server(() => {
    for tag in ["UK1", "UK12"] { register(tag) }
    indent = if is_indented { blanks[0].text() } else { "" }
    tag = if is_upper_case { "UK12" } else { "uk12" }
    start_of_line = "{indent}TREAT{blanks[1].text()}{tag}{blanks[2].text()}"
    line = concat([start_of_line, rest.filter(c => c != '\n').first_items(1000), "\n"])
    expect write_bytes("manager", line, 1s).bytes().starts_with("ERR")

    power_loss()
    start([])
    expect ask("UK12") == "DIVERT UK12 refused-treatment"
    expect ask("UK1") == "TANK UK1"
  })
}

// Any byte that can't be part of a tag, and doesn't end the line.
type Separator = u8 where not (it.is_letter() or it.is_digit() or it == '-' or it == '\n')

test "however TREAT and her tag are spelled and set apart, she alone is in doubt" (
  indent: List<Separator>,
  gaps: [(Separator, List<Separator>); 2],
  is_upper_case: [Bool; 10],
  rest: List<u8>,
) {
  with_server(() => {
    for tag in ["UK", "UK-1", "UK-12"] { register(tag) }
    letters =
      List.filled_by(10, i => if is_upper_case[i] { "TREATUK-12"[i] } else { "treatuk-12"[i] })
    var line = List<u8>()
    for byte in indent.first_items(100) { line.push(byte) }
    for i, (first, more) in gaps {
      line.extend(letters[5 * i..5 * i + 5])
      line.push(first)
      for byte in more.first_items(100) { line.push(byte) }
    }

    line.extend(rest.filter(c => c != '\n').first_items(500))
    expect write_bytes("manager", concat([line, "\n"]), 1s).bytes().starts_with("ERR")
    expect ask("UK-12") == "DIVERT UK-12 refused-treatment"
    milk(["UK", "UK-1"])
  })
}

// This runs many times, with a crash or a power loss at each write.
test "a doubt outlasts any crash that comes after the ERR" {
  with_server(() => {
    register("12")
    reply = simulate(except: [:error], () => send("manager", "TREAT 12 drug {dose_time} 4"))
    if reply == "ERR bad-period" { expect ask("12") == "DIVERT 12 refused-treatment" }
  })
}

test "when two managers' saves overlap, the line that arrived last decides" {
  with_server(() => {
    register("12")
    for i in 0..2 { connect_manager("manager-{i}") }
    mistyped = "TREAT 12 drug {dose_time} 4"
    (lines, answer) = each(
      ([treat_12, mistyped], "DIVERT 12 refused-treatment"),
      ([mistyped, treat_12], withheld_12),
    )

    set_disk_fault(:slow(2s))
    simulate(only: [], () => {
      for i in 0..2 {
        expect write_bytes("manager-{i}", "{lines[i]}\n", 100ms).bytes() == ""
      }

      expect ask("12") != "TANK 12"
      _ = tasks.map_index(2, i => write_bytes("manager-{i}", "", 10s))
    })

    expect ask("12") == answer
    set_disk_fault(:ok)
    kill_and_restart()
    expect ask("12") == answer
  })
}
