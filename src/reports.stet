// What the manager has reported that isn't known to be on disk. A cow has had her drug even if the
// disk is slow or full, so stalls divert her milk from the moment that it's reported, and it stays
// here until it has been saved, even if she's removed meanwhile.
import ./doubt { Doubt }
import ./names { Tag }
import ./tag_record { Report, TagRecord }
import ./treatments { Treatment }

pub shared port Reports = ReportBook { add_treatment, add_refused_treatment, forget_saved, unsaved }

pub type Unsaved = Map<Tag, Report>

// `saved` is the doubt in her record on disk. A refusal counts as soon as it's reported, but a
// correction only once it's saved.
pub fn is_in_doubt(reported: Unsaved, tag: Tag, saved: Doubt) -> Bool {
  saved.is_open() or (reported.get(tag) is some(report) and report.doubt.refused > saved.corrected)
}

pub type ReportBook { reports: Frozen<Unsaved> }

pub fn ReportBook.new() -> ReportBook {
  claim result.reports.is_empty()

  ReportBook { reports: Frozen.of(Unsaved()) }
}

// `saved` is the doubt in her record on disk. Returns all that's now unsaved for her.
pub fn ReportBook.add_treatment(edit self, tag: Tag, treatment: Treatment, saved: Doubt) -> Report {
  // Her report gains this treatment and no other, and loses none.
  spec had = (old self).report_of(tag).treatments
  claim result.treatments == if had.has(treatment) { had } else { had + [treatment] }

  // Once it's saved, it corrects the refusals so far, and no later one.
  claim result.doubt.refused == (old self).refusals_of(tag, saved)
  claim result.doubt.corrected == result.doubt.refused

  claim @reports.get(tag) == result
  claim @differs_only_for(tag, old self)

  var report = @report_of(tag)
  _ = report.treatments.push_unique(treatment)
  report.doubt = report.doubt.merged(saved).after_treatment()
  @reports.edit_value(reports => { reports[tag] = report })
  report
}

// Like `add_treatment`, for a TREAT that was refused.
pub fn ReportBook.add_refused_treatment(edit self, tag: Tag, saved: Doubt) -> Report {
  // No treatment so far corrects it, whether that has been saved or is still to be.
  spec had = (old self).report_of(tag)
  claim result.doubt.refused == (old self).refusals_of(tag, saved) + 1
  claim result.doubt.corrected == max(saved.corrected, had.doubt.corrected)
  claim result.doubt.refused > saved.corrected and result.doubt.refused > had.doubt.corrected

  claim result.treatments == had.treatments
  claim @reports.get(tag) == result
  claim @differs_only_for(tag, old self)

  var report = @report_of(tag)
  report.doubt = report.doubt.merged(saved).after_refusal()
  @reports.edit_value(reports => { reports[tag] = report })
  report
}

// `saved` is her record on disk. Whatever was reported during the save stays.
pub fn ReportBook.forget_saved(edit self, tag: Tag, saved: TagRecord) {
  // Exactly what isn't on disk is left.
  claim every treatment in (old self).report_of(tag).treatments {
    @report_of(tag).treatments.has(treatment) or saved.treatments.has(treatment)
  }

  claim every treatment in @report_of(tag).treatments {
    (old self).report_of(tag).treatments.has(treatment) and not saved.treatments.has(treatment)
  }

  claim match @reports.get(tag) {
    some(left) => left.doubt == (old self).report_of(tag).doubt and not saved.includes(left)
    none => saved.includes((old self).report_of(tag))
  }

  claim @differs_only_for(tag, old self)

  var report = @reports.get(tag) else return
  report.treatments.retain(treatment => not saved.treatments.has(treatment))
  is_all_saved = report.treatments.is_empty() and saved.doubt.includes(report.doubt)
  @reports.edit_value(reports => {
    if is_all_saved { _ = reports.swap_remove(tag) } else { reports[tag] = report }
  })
}

// Don't hold the result across a wait, or the next change has to copy it.
pub fn ReportBook.unsaved(self) -> Frozen<Unsaved> {
  claim identical(result, @reports)

  @reports
}

fn ReportBook.report_of(self, tag: Tag) -> Report { @reports.get(tag) else Report {} }

spec fn ReportBook.refusals_of(self, tag: Tag, saved: Doubt) -> Int {
  max(saved.refused, @report_of(tag).doubt.refused)
}

spec fn ReportBook.differs_only_for(self, tag: Tag, earlier: ReportBook) -> Bool {
  every other: Tag {
    other == tag or @reports.get(other) == earlier.reports.get(other)
  }
}
