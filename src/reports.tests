import ./treatments { Treatment }

const short = Treatment { drug: "drug", last_dose: Moment.epoch(), withdrawal: 1h }
const long = Treatment { ..short, withdrawal: 2h }

fn record_with(treatments: [Treatment]) -> TagRecord {
  var saved = TagRecord()
  saved.add_report(Report { treatments })
  saved
}

test "the book keeps each cow's treatments, in whatever order they're reported" {
  var book = ReportBook()
  _ = book.add_treatment("13", short, Doubt {})
  for treatment in each([short, long, long], [long, short, long]) {
    _ = book.add_treatment("12", treatment, Doubt {})
  }

  ends = book.unsaved().map((_, report) => report.treatments.map(it => it.withdrawal).sorted())
  expect ends == [[1h], [1h, 2h]]
}

test "a treatment that's reported during another's save stays until it's saved too" {
  var book = ReportBook()
  for treatment in [short, long] { _ = book.add_treatment("12", treatment, Doubt {}) }
  book.forget_saved("12", record_with([short]))
  expect book.unsaved().get("12") == Report { treatments: [long] }
  book.forget_saved("12", record_with([short, long]))
  expect book.unsaved().is_empty()
}

// A line from the manager, or the end of a save, which may be of any report so far.
type Event = refusal | treatment | save(which: u8)

test "in whatever order the saves end, a doubt is ended only by a later treatment" (
  events: List<Event>,
) {
  var book = ReportBook(), saved = TagRecord(), reports = List<Report>()
  var lines_up_to_refusal = 0, lines_saved = 0
  for event in events {
    match event {
      :refusal => {
        reports.push(book.add_refused_treatment("12", saved.doubt))
        lines_up_to_refusal = reports.size
      }
      :treatment => reports.push(book.add_treatment("12", short, saved.doubt))
      :save(which) => {
        if reports.is_empty() { continue }
        index = Int(which) % reports.size
        saved.add_report(reports[index])
        book.forget_saved("12", saved)
        lines_saved = max(lines_saved, index + 1)
      }
    }

    is_in_doubt = saved.doubt.corrected < saved.doubt.merged(book.report_of("12").doubt).refused
    expect is_in_doubt == (0 < lines_up_to_refusal and lines_saved <= lines_up_to_refusal)
  }
}
