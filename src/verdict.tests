import tasks
import ./affected_loads
import ./losses { Losses }
import ./manager_replies { affected_words, finding_words }
import ./tag_record { Report }
import ./treatments { Treatment }

const five = Moment.epoch() + 5h

fn course(first_dose: Moment, last_dose: Moment, withdrawal: Duration) -> Treatment {
  Treatment { drug: "drug", last_dose, withdrawal, course: last_dose - first_dose }
}

fn describe(load: Load, herd: Herd, reported: Unsaved, backlog: Backlog) -> Text {
  finding_words(judge(load, herd, reported, backlog, :large))
}

test "a treatment spoils from the very microsecond of its first dose, until that of its end" {
  (treatment, is_spoiled) = each(
    (course(five + 1us, five + 1us, 1h), false),
    (course(five, five, 1h), true),
    (course(five, five, 0h), false),
    (course(five - 1h, five - 1h, 1h), false),
    (course(five - 1h, five - 1h + 1us, 1h), true),
    (course(five, five + 1h, 0h), true),
    (course(five + 1us, five + 1h, 0h), false),
  )

  var herd = Herd(), reported = Unsaved(), backlog = Backlog { count: 3 }
  expect herd.register("12")
  report = Report { treatments: [treatment] }
  if each(true, false) { expect herd.add_report("12", report) } else { reported["12"] = report }

  // The date is set back twice.
  times = [five + 9h, five, five - 9h]
  milkings = List.filled_by(3, number => Milking { number, tag: "12", at: times[number] })
  if each(true, false) { herd.tank.record(milkings, Losses()) } else { backlog.milkings = milkings }

  expect describe(herd.tank.loads.open, herd, reported, backlog)
    == if is_spoiled { "cows 1 spoiled 12" } else { "cows 1 clear" }
}

test "a milking at the very time of an emptying is in the next load" {
  var herd = Herd()
  expect herd.register("7") and herd.register("12")
  herd.tank.record(
    [Milking { number: 0, tag: "7", at: five - 1us }, Milking { number: 1, tag: "12", at: five }],
    Losses(),
  )
  expect herd.tank.empty(five) == 1
  expect herd.add_report("12", Report { treatments: [course(five, five, 1h)] })
  expect herd.tank.loads.kept().map(load => describe(load, herd, Unsaved(), Backlog { count: 2 }))
    == ["cows 1 clear", "cows 1 spoiled 12"]
}

test "after a crash, a load is incomplete if it begins even a microsecond before the restart" {
  var herd = Herd()
  expect herd.tank.empty(five - 1h) == 1
  herd.tank.mark_running()
  herd.tank.record([], herd.backlog_at_start(five).losses)
  for at in [five - 1us, five] { _ = herd.tank.empty(at) }
  verdicts = herd.tank.loads.kept()
    .map(load => judge(load, herd, Unsaved(), Backlog { count: 0 }, :large).verdict)
  expect verdicts == [:clear, :incomplete, :incomplete, :clear]
}

test "records that have cows but no run are taken for a crash" {
  var herd = Herd()
  open = herd.tank.loads.open
  expect describe(open, herd, Unsaved(), herd.backlog_at_start(five)) == "cows 0 clear"
  expect herd.register("12")
  expect describe(open, herd, Unsaved(), herd.backlog_at_start(five)) == "cows 0 incomplete"
}

// ## Memory

const many_milkings = 1_000_000

test "a load is judged in little memory, however many milkings and cows it has" {
  set_time_limit(120s)
  tags = List.filled_by(each(1, 50_000), i => Tag.of("{i}") else panic("not a tag"))
  treatment = course(five, five, 1h)
  var herd = Herd(), backlog = Backlog { count: many_milkings }
  for tag in tags { expect herd.register(tag) }
  expect herd.add_report("0", Report { treatments: [treatment] })
  milkings = List.filled_by(many_milkings, number => Milking {
    number,
    tag: tags[number % tags.size],
    at: five + 1us * number,
  })

  if each(true, false) { herd.tank.record(milkings, Losses()) } else { backlog.milkings = milkings }

  // Even the larger limit is about 8 bytes a milking, so nothing that's kept for each of them fits.
  for size in BatchSize.all {
    (finding, affected) = tasks.isolated(
      limits: tasks.Limits { memory: size.bytes },
      () => (
        judge(herd.tank.loads.open, herd, Unsaved(), backlog, size),
        affected_loads.find("0", 0, treatment, herd.tank, backlog),
      ),
    )
    expect finding_words(finding) == "cows {tags.size} spoiled 0"
    expect affected_words(affected) == " spoils 1"
  }
}
