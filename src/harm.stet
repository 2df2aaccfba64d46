// Decides what one tag's milkings do to the load that they're in.
import ./herd { Herd }
import ./milk_log { Stamp }
import ./names { Tag }
import ./reports { Unsaved }
import ./tag_record { Report, TagRecord }
import ./treatments { Treatment }
import ./verdict_terms { is_inside, is_inside_reported, is_inside_saved, is_suspected, is_treated }

// The worst that's known of some milkings.
pub type Harm = spoiled | suspect | harmless

pub fn harm_of(herd: Herd, reported: Unsaved, tag: Tag, stamps: [Stamp]) -> Harm {
  claim (result is :spoiled) == any_treated(herd, reported, tag, stamps)
  claim result is :spoiled or (result is :suspect) == any_suspected(herd, reported, tag, stamps)

  record = herd.cows.get(tag) else panic("a cow's record is never erased")
  if not record.treatments.is_empty() or reported.has(tag) {
    report = reported.get(tag) else Report {}
    in_order = stamps.sorted_by(stamp => stamp.at)  // The date may have been set back.
    if was_tag_treated(record, report, in_order) {
      return if was_same_cow_treated(record, report, in_order) { :spoiled } else { :suspect }
    }
  }

  if has_doubted(record, reported, tag, stamps) { :suspect } else { :harmless }
}

// Returns whether a milking is inside a treatment, whichever of the tag's cows that was typed for.
fn was_tag_treated(record: TagRecord, report: Report, in_order: [Stamp]) -> Bool {
  proved require is_in_order(in_order)
  claim result == any stamp in in_order {
    (any treatment in record.treatments { is_inside(treatment, stamp.at) })
      or any treatment in report.treatments { is_inside(treatment, stamp.at) }
  }

  record.treatments.any(treatment => not stamps_inside(treatment, in_order).is_empty())
    or report.treatments.any(treatment => not stamps_inside(treatment, in_order).is_empty())
}

// The same, but a treatment doesn't count against the milk of the tag's earlier cows.
fn was_same_cow_treated(record: TagRecord, report: Report, in_order: [Stamp]) -> Bool {
  proved require is_in_order(in_order)
  claim result == any stamp in in_order {
    is_inside_saved(record, stamp) or is_inside_reported(record, report, stamp)
  }

  for i, treatment in record.treatments {
    inside = stamps_inside(treatment, in_order)
    if not inside.is_empty() and has_number_from(inside, record.first_milking_for(i)) {
      return true
    }
  }

  // What's still unsaved was typed for the tag's latest cow.
  first_milking = record.first_milking()
  report.treatments.any(
    treatment => has_number_from(stamps_inside(treatment, in_order), first_milking)
  )
}

// These are binary searches, since a cow may have thousands of both treatments and milkings.
fn stamps_inside(treatment: Treatment, in_order: [Stamp]) -> [Stamp] {
  proved require is_in_order(in_order)
  claim every stamp: Stamp {
    result.has(stamp) == (in_order.has(stamp) and is_inside(treatment, stamp.at))
  }

  (first_dose, end) = (treatment.first_dose(), treatment.ends())
  later = in_order[in_order.partition_point(stamp => stamp.at < first_dose)..]
  if later.is_empty() or later[0].at >= end { return [] }  // Most treatments need only one search.
  later[..later.partition_point(stamp => stamp.at < end)]
}

fn has_number_from(stamps: [Stamp], first_milking: Size) -> Bool {
  stamps.any(stamp => stamp.number >= first_milking)
}

// Returns whether any of these milkings is of a cow who's in doubt, or was left in it.
fn has_doubted(record: TagRecord, reported: Unsaved, tag: Tag, stamps: [Stamp]) -> Bool {
  first_milking = record.first_milking()
  record.predecessors.any(
    former => former.was_in_doubt and stamps.any(stamp => former.gave(stamp.number))
  ) or (reports.is_in_doubt(reported, tag, record.doubt) and has_number_from(stamps, first_milking))
}

// ## Terms for the steps of the proofs

pub spec fn any_treated(herd: Herd, reported: Unsaved, tag: Tag, stamps: [Stamp]) -> Bool {
  any stamp in stamps { is_treated(herd, reported, tag, stamp) }
}

pub spec fn any_suspected(herd: Herd, reported: Unsaved, tag: Tag, stamps: [Stamp]) -> Bool {
  any stamp in stamps { is_suspected(herd, reported, tag, stamp) }
}

spec fn is_in_order(stamps: [Stamp]) -> Bool {
  every i in 0..stamps.size {
    every j in 0..i { stamps[j].at <= stamps[i].at }
  }
}
