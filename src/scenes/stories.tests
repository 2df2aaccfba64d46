// Long scenes on one server. Each chapter starts from what the one before it left behind.
import server/scenarios { close, connect_to, kill, set_disk_fault, start, wait }
import ./steps {
  ask, check, check_garbled, connect_manager, dose_time, four_days_on, kill_and_restart,
  manager_port, milk, milk_at, pass_on, register, remove, restart, send, set_time, with_server,
}

with scenarios

// ## A day of loads

test "a day of milkings, late treatments, emptyings and failures" {
  with_server(() => {
    chapter_first_milkings()
    chapter_late_treatments()
    chapter_late_emptying()
    chapter_widened_course()
    chapter_broken_disk(each(:full, :error))
    chapter_crash()
    chapter_many_emptyings()
  })
}

fn chapter_first_milkings() {
  set_time("04:00")
  for tag in ["7", "12", "13", "14", "15"] { register(tag) }
  check("LOAD", "OK load 1 open cows 0 clear")
  milk_at("05:00", ["7", "12", "13"])
  expect ask("99") == "DIVERT 99 unknown-cow"
  milk_at("05:10", ["12"])
  for request in ["LOAD", "LOAD 1"] { check(request, "OK load 1 open cows 3 clear") }
}

fn chapter_late_treatments() {
  set_time("09:00")
  check("TREAT 13 pen 05:01 4d", "OK 13 withdrawal-ends 2027-03-05T05:01:00.000Z")
  check("TREAT 7 oxytocin 04:00 1h", "OK 7 withdrawal-ended 05:00")
  check("LOAD", "OK load 1 open cows 3 clear")
  for _ in 0..2 {
    check("TREAT 12 pen 05:10 4d", "OK 12 withdrawal-ends 2027-03-05T05:10:00.000Z spoils 1")
  }

  check("LOAD", "OK load 1 open cows 3 spoiled 12")
}

fn chapter_late_emptying() {
  milk_at("15:00", ["7", "14"])
  set_time("16:00")
  for _ in 0..2 {
    check("EMPTIED 15:00", "OK load 1 emptied 15:00 cows 3 spoiled 12")
  }

  for word in ["14:00", "17:00", "now"] { check("EMPTIED {word}", "ERR bad-time") }
  for word in ["0", "3", "x"] { check("LOAD {word}", "ERR unknown-load") }
  check("LOAD", "OK load 2 open cows 2 clear")
}

const treated_7 = "OK 7 withdrawal-ends 2027-03-05T20:00:00.000Z"

fn chapter_widened_course() {
  check("TREAT 7 pen 20:00 4d from 21:00", "ERR bad-time")
  check("LOAD", "OK load 2 open cows 2 suspect 7")
  check("TREAT 7 pen 20:00 4d", treated_7)
  check("LOAD", "OK load 2 open cows 2 clear")
  check("TREAT 7 pen 20:00 4d from 04:30", "{treated_7} spoils 1 2")
  check("TREAT 7 pen 20:00 4d", treated_7)
  restart()
  check("LOAD 1", "OK load 1 emptied 15:00 cows 3 spoiled 12 7")
}

fn chapter_broken_disk(fault: scenarios.DiskFault) {
  set_time("17:00")
  check("EMPTIED 16:30", "OK load 2 emptied 16:30 cows 2 spoiled 7")
  set_disk_fault(fault)
  milk_at("17:10", ["15"])
  check("LOAD", "OK load 3 open cows 1 clear")
  for request in ["TREAT 15 pen 17:00 4d", "EMPTIED 17:05"] { check(request, "ERR not-saved") }
  check("LOAD", "OK load 3 open cows 1 spoiled 15")
  set_disk_fault(:ok)
  wait(1m)
  restart()
  check("LOAD", "OK load 3 open cows 1 spoiled 15")
}

fn chapter_crash() {
  set_time("18:00")
  check("EMPTIED 18:00", "OK load 3 emptied 18:00 cows 1 spoiled 15")
  milk_at("18:10", ["14"])
  wait(10m)
  kill()
  set_time("18:30")
  start([])
  connect_manager("manager")
  set_time("19:00")
  check("LOAD", "OK load 4 open cows 1 incomplete")
  check("EMPTIED 18:25", "OK load 4 emptied 18:25 cows 1 incomplete")
  check("EMPTIED 18:40", "OK load 5 emptied 18:40 cows 0 incomplete")
  check("LOAD", "OK load 6 open cows 0 clear")

  restart()
  check("LOAD 4", "OK load 4 emptied 18:25 cows 1 incomplete")
  check("LOAD 5", "OK load 5 emptied 18:40 cows 0 incomplete")
  check("LOAD 6", "OK load 6 open cows 0 clear")
}

fn chapter_many_emptyings() {
  set_time("20:00")
  for minute in 0..56 {
    at = "19:{minute.zero_pad(2)}"
    check("EMPTIED {at}", "OK load {6 + minute} emptied {at} cows 0 clear")
  }

  check("LOAD", "OK load 62 open cows 0 clear")
  check("LOAD 1", "ERR unknown-load")
  check("LOAD 2", "OK load 2 emptied 16:30 cows 2 spoiled 7")
  check("TREAT 7 pen 20:00 4d from 04:30", "{treated_7} spoils 2")
}

// ## A day of sales

test "a day of sales, a reused collar and failures" {
  with_server(() => {
    chapter_first_sale()
    chapter_refused_removals()
    chapter_sale_before_restart()
    chapter_reused_collar()
    chapter_unsaved_removal(each(:full, :error))
    chapter_sale_before_crash()
  })
}

fn chapter_first_sale() {
  set_time("04:00")
  for tag in ["7", "12", "13", "UK-5"] { register(tag) }
  milk_at("05:00", ["7", "12"])
  set_time("06:00")
  remove("12")
  expect send("stall", "MILK 12") == "DIVERT 12 unknown-cow"
  expect send("stall", "MILK 7") == "TANK 7"
  check("LOAD", "OK load 1 open cows 2 clear")
}

fn chapter_refused_removals() {
  for tag in ["12", "99"] { check("REMOVE {tag}", "ERR unknown-cow") }
  check("REMOVE 1_3", "ERR bad-tag")
  for line in ["REMOVE", "REMOVE 13 sold"] { check_garbled(line) }

  connect_to("stranger", manager_port)
  expect send("stranger", "REMOVE 13") == "ERR login-required"
  expect send("stall", "REMOVE 13") == "DIVERT ? garbled"
  milk(["13"])
}

fn chapter_sale_before_restart() {
  check("REMOVE uk-5", "OK UK-5 removed")
  check("TREAT UK-5 pen 06:00 4d", "ERR unknown-cow")
  restart()
  expect ask("UK-5") == "DIVERT UK-5 unknown-cow"
  check("LOAD", "OK load 1 open cows 3 clear")
}

fn chapter_reused_collar() {
  set_time("07:00")
  register("12")
  check("REGISTER 12", "OK 12 already-registered")
  milk(["12"])
  set_time("08:00")
  check("EMPTIED 07:30", "OK load 1 emptied 07:30 cows 3 clear")
  check("TREAT 12 pen 08:00 4d", "OK 12 withdrawal-ends {four_days_on}")
  expect ask("12") == "DIVERT 12 withheld {four_days_on}"
}

fn chapter_unsaved_removal(fault: scenarios.DiskFault) {
  set_disk_fault(fault)
  check("REMOVE 13", if fault is :full { "ERR not-saved" } else { "ERR maybe-saved" })
  for tag in ["UK-5", "99"] { check("REMOVE {tag}", "ERR unknown-cow") }
  milk(["13"])
  set_disk_fault(:ok)
  wait(1m)
  milk(["13"])
}

fn chapter_sale_before_crash() {
  remove("13")
  kill_and_restart()
  expect ask("13") == "DIVERT 13 unknown-cow"
  milk(["7"])
  expect ask("12") == "DIVERT 12 withheld {four_days_on}"
  register("13")
  remove("13")
}

// ## A morning of slips

test "a morning of late treatments and slips in typing" {
  with_server(() => {
    chapter_late_treatment_of_sold_cow()
    chapter_course_across_two_cows()
    chapter_treat_in_lower_case()
    chapter_slips_after_tag()
  })
}

const treated_5 = "OK 5 withdrawal-ends 2027-03-05T04:30:00.000Z"

fn chapter_late_treatment_of_sold_cow() {
  set_time("04:00")
  for tag in ["1", "5", "6", "7", "12", "13", "14"] { register(tag) }
  milk_at("05:00", ["5", "6", "7"])
  set_time("06:00")
  remove("5")
  check("TREAT 5 pen 04:30 4d", "ERR unknown-cow")
  register("5")
  check("TREAT 5 pen 05:01 4d", "OK 5 withdrawal-ends 2027-03-05T05:01:00.000Z")
  check("LOAD", "OK load 1 open cows 3 clear")
  check("TREAT 5 pen 04:30 4d", "{treated_5} suspects 1")
  check("LOAD", "OK load 1 open cows 3 suspect 5")

  check("TREAT 5 none 05:30 0h", "OK 5 withdrawal-ended 05:30")
  remove("5")
  restart()
  check("LOAD", "OK load 1 open cows 3 suspect 5")
}

fn chapter_course_across_two_cows() {
  set_time("07:00")
  check("EMPTIED 06:30", "OK load 1 emptied 06:30 cows 3 suspect 5")
  milk(["6"])
  set_time("08:00")
  pass_on("6")
  milk(["6"])
  set_time("09:00")
  check(
    "TREAT 6 pen 08:30 4d from 04:30",
    "OK 6 withdrawal-ends 2027-03-05T08:30:00.000Z spoils 2 suspects 1",
  )
  check("LOAD 1", "OK load 1 emptied 06:30 cows 3 suspect 5 6")
  check("LOAD", "OK load 2 open cows 1 spoiled 6")
}

const pen_at_nine = "pen 2027-03-01T09:00:00Z 4d"

fn chapter_treat_in_lower_case() {
  check_garbled("treat 12 {pen_at_nine}")
  expect ask("12") == "DIVERT 12 refused-treatment"
  kill_and_restart()
  expect ask("12") == "DIVERT 12 refused-treatment"
  check("TREAT 12 {pen_at_nine}", "OK 12 withdrawal-ends 2027-03-05T09:00:00.000Z")
  expect ask("12") == "DIVERT 12 withheld 2027-03-05T09:00:00.000Z"
}

fn chapter_slips_after_tag() {
  for word in ["13,", "1_4"] { check("TREAT {word} {pen_at_nine}", "ERR bad-tag") }
  check_garbled("TREAT 7\u{a0}{pen_at_nine}")
  check_garbled("treated 14 {pen_at_nine}")
  for tag in ["1", "7", "13"] { expect ask(tag) == "DIVERT {tag} refused-treatment" }
  milk(["14"])
  check("LOAD 1", "OK load 1 emptied 06:30 cows 3 suspect 5 6 7")
}

// ## One collar on four cows

test "a morning of a much-used collar, mistakes in typing and two stalls of one name" {
  with_server(() => {
    chapter_three_cows_in_one_collar()
    chapter_fourth_cow()
    chapter_emptying_in_another_zone()
    chapter_several_mistakes()
    chapter_treat_behind_garbled_line()
    chapter_stalls_of_one_name()
  })
}

const course_for_collar = "TREAT 7 pen 07:30 4d from 04:30"
const collar_treated = "OK 7 withdrawal-ends 2027-03-05T07:30:00.000Z"

fn chapter_three_cows_in_one_collar() {
  set_time("04:00")
  for tag in ["7", "12", "012", "13"] { register(tag) }
  milk_at("05:00", ["7"])
  for (now, emptied, load) in [("06:00", "05:30", 1), ("07:00", "06:30", 2)] {
    set_time(now)
    check("EMPTIED {emptied}", "OK load {load} emptied {emptied} cows 1 clear")
    pass_on("7")
    milk(["7"])
  }

  set_time("08:00")
  check(course_for_collar, "{collar_treated} spoils 3 suspects 1 2")
  check("LOAD 01", "OK load 1 emptied 05:30 cows 1 suspect 7")
  check("LOAD", "OK load 3 open cows 1 spoiled 7")
}

fn chapter_fourth_cow() {
  pass_on("7")
  check(course_for_collar, "{collar_treated} suspects 1 2 3")
  check("LOAD", "OK load 3 open cows 1 spoiled 7")
  expect ask("7") == "DIVERT 7 withheld 2027-03-05T07:30:00.000Z"
}

fn chapter_emptying_in_another_zone() {
  check("EMPTIED 2027-03-01T07:30:00+01:00", "OK load 2 emptied 06:30 cows 1 suspect 7")
  check("EMPTIED 2027-03-01T07:29:59+01:00", "ERR bad-time")
  check("LOAD", "OK load 3 open cows 1 spoiled 7")
}

// The leftmost mistake decides, but an unknown cow comes last.
fn chapter_several_mistakes() {
  check("TREAT 9! é now 4", "ERR bad-tag")
  check("TREAT 99 é now 4", "ERR bad-drug")
  check("TREAT 99 pen now 4", "ERR bad-time")
  check("TREAT 99 pen 07:00 4 from now", "ERR bad-period")
  check("TREAT 99 pen 07:00 4d from now", "ERR bad-time")
  check("TREAT 99 pen 07:00 4d", "ERR unknown-cow")
}

fn chapter_treat_behind_garbled_line() {
  check_garbled("TREAT 12 pen {dose_time} 4 days\nTREAT 13 pen {dose_time} 4d")
  expect ask("12") == "DIVERT 12 refused-treatment"
  milk(["13", "012"])
}

fn chapter_stalls_of_one_name() {
  for connection in ["first", "second"] { expect send(connection, "HELLO left-3") == "OK 15" }
  wait(10s)
  expect send("second", "PING") == "OK 15"
  wait(10s)
  expect send("first", "MILK 13") == "DIVERT 13 session-expired"
  close("first")
  expect send("second", "MILK 13") == "TANK 13"
}
