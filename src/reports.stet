// What the manager has reported that isn't known to be on disk. A cow has had her drug even if the
// disk is slow or full, so stalls divert her milk from the moment that it's reported, and it stays
// here until it has been saved. Only registered cows are listed.
import ./cow { Cow, Report, Treatment }
import ./names { Tag }

pub shared port Reports = ReportBook { add_treatment, forget_saved, unsaved }

pub type Unsaved = Map<Tag, Report>

pub type ReportBook { reports: Frozen<Unsaved> }

pub fn ReportBook.new() -> ReportBook {
  claim result.reports.is_empty()

  ReportBook { reports: Frozen.of(Unsaved()) }
}

// Returns all that's now unsaved for her.
pub fn ReportBook.add_treatment(edit self, tag: Tag, treatment: Treatment) -> Report {
  // Her report gains this treatment and no other, and loses none.
  spec had = (old self).report_of(tag).treatments
  claim result.treatments == if had.has(treatment) { had } else { had + [treatment] }
  claim @reports.get(tag) == result
  claim @differs_only_for(tag, old self)

  var report = @report_of(tag)
  _ = report.treatments.push_unique(treatment)
  @reports.edit_value(reports => { reports[tag] = report })
  report
}

// `saved` is her record on disk. Whatever was reported during the save stays.
pub fn ReportBook.forget_saved(edit self, tag: Tag, saved: Cow) {
  // Exactly what isn't on disk is left.
  claim every treatment in (old self).report_of(tag).treatments {
    @report_of(tag).treatments.has(treatment) or saved.treatments.has(treatment)
  }

  claim every treatment in @report_of(tag).treatments {
    (old self).report_of(tag).treatments.has(treatment) and not saved.treatments.has(treatment)
  }

  claim if @reports.has(tag) { not @report_of(tag).treatments.is_empty() }
  claim @differs_only_for(tag, old self)

  var report = @reports.get(tag) else return
  report.treatments.retain(treatment => not saved.treatments.has(treatment))
  @reports.edit_value(reports => {
    if report.treatments.is_empty() { _ = reports.swap_remove(tag) } else { reports[tag] = report }
  })
}

// Don't hold the result across a wait, or the next change has to copy it.
pub fn ReportBook.unsaved(self) -> Frozen<Unsaved> {
  claim identical(result, @reports)

  @reports
}

fn ReportBook.report_of(self, tag: Tag) -> Report { @reports.get(tag) else Report {} }

spec fn ReportBook.differs_only_for(self, tag: Tag, earlier: ReportBook) -> Bool {
  every other: Tag {
    other == tag or @reports.get(other) == earlier.reports.get(other)
  }
}
