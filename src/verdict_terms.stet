// What the claims about loads mean. This is written from README.md, and calls none of the code that
// it checks, so that a slip there can't change what's claimed.
import ./herd { Herd }
import ./interlock { is_in_doubt }
import ./loads { Load }
import ./losses { Losses }
import ./milk_book { Backlog }
import ./milk_log { Milking, MilkLog, Stamp }
import ./names { Tag }
import ./reports { Unsaved }
import ./tag_record { Report, TagRecord }
import ./treatments { Treatment }

// The milking has been saved or is waiting to be, and belongs to this load.
pub spec fn is_in(load: Load, log: MilkLog, backlog: Backlog, milking: Milking) -> Bool {
  (log.has(milking) or backlog.milkings.has(milking)) and falls_in(load, milking)
}

// It's between the load's emptyings. One that was recorded after an emptying is never before it.
pub spec fn falls_in(load: Load, milking: Milking) -> Bool {
  (load.began is none
      or (load.began is some(start) and (milking.at >= start.at or milking.number >= start.count)))
    and (load.ended is none
      or (load.ended is some(end) and milking.at < end.at and milking.number < end.count))
}

pub spec fn was_milked(load: Load, log: MilkLog, backlog: Backlog, tag: Tag, stamp: Stamp) -> Bool {
  any milking: Milking {
    milking.tag == tag and stamp_of(milking) == stamp and is_in(load, log, backlog, milking)
  }
}

pub spec fn stamp_of(milking: Milking) -> Stamp { Stamp { number: milking.number, at: milking.at } }

// The load was open at a loss, or is a later one that begins before the loss was over.
pub spec fn may_be_missing(load: Load, losses: Losses) -> Bool {
  losses.ends.has(load.number) or any open, end in losses.ends {
    open < load.number and load.began is some(start) and start.at < end
  }
}

pub spec fn is_inside(treatment: Treatment, at: Moment) -> Bool {
  last_dose = treatment.last_dose.micros()
  last_dose - treatment.course.micros() <= at.micros() < last_dose + treatment.withdrawal.micros()
}

// The moment is inside a treatment that was typed for this tag, whoever wore it then.
pub spec fn is_inside_tag_treatment(herd: Herd, reported: Unsaved, tag: Tag, at: Moment) -> Bool {
  record = herd.cows.row(tag) else return false
  (any treatment in record.treatments { is_inside(treatment, at) })
    or (reported.get(tag) is some(report)
      and any treatment in report.treatments { is_inside(treatment, at) })
}

// The milking is inside a treatment, whether that was saved or only reported. One doesn't count if
// the tag passed to another cow after the milking and before the treatment was typed.
pub spec fn is_treated(herd: Herd, reported: Unsaved, tag: Tag, stamp: Stamp) -> Bool {
  record = herd.cows.row(tag) else return false
  is_inside_saved(record, stamp)
    or (reported.get(tag) is some(report) and is_inside_reported(record, report, stamp))
}

pub spec fn is_inside_saved(record: TagRecord, stamp: Stamp) -> Bool {
  any i in 0..record.treatments.size { is_inside_saved_at(record, i, stamp) }
}

spec fn is_inside_saved_at(record: TagRecord, index: Int, stamp: Stamp) -> Bool {
  record.treatments.get(index) is some(treatment)
    and is_inside(treatment, stamp.at)
    and not any former in record.predecessors {
      stamp.number < former.end_milking and former.treatments <= index
    }
}

pub spec fn is_inside_reported(record: TagRecord, report: Report, stamp: Stamp) -> Bool {
  is_by_latest(record, stamp.number)
    and any treatment in report.treatments { is_inside(treatment, stamp.at) }
}

pub spec fn is_suspected(herd: Herd, reported: Unsaved, tag: Tag, stamp: Stamp) -> Bool {
  is_doubted(herd, reported, tag, stamp.number)
    or is_inside_tag_treatment(herd, reported, tag, stamp.at)
}

// The cow who gave the milking with this number is in doubt, or was when her tag was passed on.
pub spec fn is_doubted(herd: Herd, reported: Unsaved, tag: Tag, number: Int) -> Bool {
  record = herd.cows.row(tag) else return false
  (is_by_latest(record, number) and is_in_doubt(herd, reported, tag))
    or any former in record.predecessors {
      former.was_in_doubt and former.first_milking <= number < former.end_milking
    }
}

// The tag hasn't been passed on since the milking with this number.
spec fn is_by_latest(record: TagRecord, number: Int) -> Bool {
  every former in record.predecessors { former.end_milking <= number }
}

// The load has a milking of this tag inside this treatment, whichever cow gave it.
pub spec fn was_tag_milked_inside(
  load: Load,
  log: MilkLog,
  backlog: Backlog,
  tag: Tag,
  treatment: Treatment,
) -> Bool {
  any milking: Milking {
    milking.tag == tag and is_in(load, log, backlog, milking) and is_inside(treatment, milking.at)
  }
}

// The same, of the cow whose milkings are numbered from `first_milking` on.
pub spec fn was_cow_milked_inside(
  load: Load,
  log: MilkLog,
  backlog: Backlog,
  tag: Tag,
  first_milking: Int,
  treatment: Treatment,
) -> Bool {
  any milking: Milking {
    milking.tag == tag
      and milking.number >= first_milking
      and is_in(load, log, backlog, milking)
      and is_inside(treatment, milking.at)
  }
}
