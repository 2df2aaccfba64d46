const short = Treatment { drug: "drug", last_dose: Moment.epoch(), withdrawal: 1h }
const long = Treatment { ..short, withdrawal: 2h }

fn cow_with(treatments: [Treatment]) -> Cow {
  var saved = Cow()
  saved.record(Report { treatments })
  saved
}

test "the book keeps each cow's treatments, in whatever order they're reported" {
  var book = ReportBook()
  _ = book.add_treatment("13", short)
  for treatment in each([short, long, long], [long, short, long]) {
    _ = book.add_treatment("12", treatment)
  }

  ends = book.unsaved().map((_, report) => report.treatments.map(it => it.withdrawal).sorted())
  expect ends == [[1h], [1h, 2h]]
}

test "a treatment that's reported during another's save stays until it's saved too" {
  var book = ReportBook()
  for treatment in [short, long] { _ = book.add_treatment("12", treatment) }
  book.forget_saved("12", cow_with([short]))
  expect book.unsaved().get("12") == Report { treatments: [long] }
  book.forget_saved("12", cow_with([short, long]))
  expect book.unsaved().is_empty()
}
