import ./treatments { Treatment }

fn at(hours: Int) -> Moment { Moment.epoch() + 1h * hours }

fn treated(periods: [(Int, Int)]) -> TagRecord {
  var record = TagRecord()
  for (dose_hour, hours) in periods {
    treatment = Treatment { drug: "drug", last_dose: at(dose_hour), withdrawal: 1h * hours }
    record.add_report(Report { treatments: [treatment] })
  }

  record
}

expect TagRecord().withheld_until(at(0)) is none

test "milk is withheld up to the moment that the period ends" {
  record = treated([(10, 96)])
  expect record.withheld_until(at(106) - 1us) == at(106)
  expect record.withheld_until(at(106)) is none
}

test "a short treatment doesn't cut a long one short, in either order" {
  expect treated([(0, 100), (10, 5)]).withheld_until(at(20)) == at(100)
  expect treated([(10, 5), (0, 100)]).withheld_until(at(20)) == at(100)
}

test "a course whose last dose is still to come withholds milk already" {
  expect treated([(48, 0)]).withheld_until(at(0)) == at(48)
}

test "only an exact repeat is left out" {
  expect treated([(0, 5), (0, 5), (0, 6), (1, 5)]).treatments.size == 3
}
