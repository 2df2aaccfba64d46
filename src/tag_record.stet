// What's known of one tag, over all of the cows who have worn it.
import server/store
import ./doubt { Doubt }
import ./treatments { Treatment }

// What the manager has said of a cow, on its way to her record.
pub data Report { treatments: List<Treatment> = [], doubt: Doubt = Doubt {} }

// A cow who was removed, as she stood when her tag was registered again. Her milkings are known by
// their numbers and not their times, since the date may be set back.
pub data FormerCow {
  first_milking: Size,  // The tag's milkings are hers from this number on,
  end_milking: Size,    // up to but not including this one.
  treatments: Size,     // How many the tag had had. Any after those are a later cow's.
  was_in_doubt: Bool,
}

pub fn FormerCow.gave(self, milking: Size) -> Bool { @first_milking <= milking < @end_milking }

// A record outlasts its cow's removal, since her milk may still be in a load. It then passes to the
// next cow to wear the tag, who for all that the server knows is the same animal. So the treatments
// are those of all of its cows, and "she" below is the latest.
pub type TagRecord {
  pub readonly treatments: List<Treatment> = [],
  pub readonly doubt: Doubt = Doubt {},
  pub readonly is_removed: Bool = false,
  pub readonly predecessors: List<FormerCow> = [],  // The tag's earlier cows, the earliest first.
}

pub TagRecord is store.Row

pub fn TagRecord.new() -> TagRecord { TagRecord {} }

pub fn TagRecord.remove(edit self) { @is_removed = true }

// Passes a removed cow's record to the tag's next cow. `milkings` is how many there have ever been.
pub fn TagRecord.hand_over(edit self, milkings: Size) {
  claim @follows(old self, milkings)

  former = FormerCow {
    first_milking: @first_milking(),
    end_milking: milkings,
    treatments: @treatments.size,
    was_in_doubt: @doubt.is_open(),
  }

  @predecessors.push(former)
  @is_removed = false
}

// She has the sold cow's treatments and doubt, and that cow is her latest predecessor.
pub spec fn TagRecord.follows(self, sold: TagRecord, milkings: Int) -> Bool {
  @treatments == sold.treatments
    and @doubt == sold.doubt
    and @predecessors.last() is some(former)
    and @predecessors == sold.predecessors + [former]
    and former.end_milking == milkings
    and former.treatments == sold.treatments.size
}

// Returns the lowest number that a milking of hers can have.
pub fn TagRecord.first_milking(self) -> Size {
  @predecessors.map(former => former.end_milking).max() else 0
}

// The same, for the cow who was given the treatment at this index.
pub fn TagRecord.first_milking_for(self, index: Size) -> Size {
  claim every former in @predecessors {
    if former.treatments <= index { former.end_milking <= result }
  }

  claim result == 0
    or any former in @predecessors { former.treatments <= index and former.end_milking == result }

  var first: Size = 0
  for former in @predecessors {
    if former.treatments <= index { first = max(first, former.end_milking) }
  }

  first
}

// A treatment that's sent twice is kept once, so a manager who got no reply can send it again.
// One with another first dose is kept beside it, so a repeat can widen it but never narrow it.
pub fn TagRecord.add_report(edit self, report: Report) {
  claim @includes(report)
  claim @keeps_records_of(old self)
  claim @has_only_gained(old self, report)

  for treatment in report.treatments { _ = @treatments.push_unique(treatment) }
  @doubt = @doubt.merged(report.doubt)
}

pub spec fn TagRecord.includes(self, report: Report) -> Bool {
  @doubt.refused >= report.doubt.refused
    and @doubt.corrected >= report.doubt.corrected
    and every treatment in report.treatments { @treatments.has(treatment) }
}

// She has the treatments that she had earlier, then one copy of each new one, and no other. Her
// doubt has moved no further than the report says.
pub spec fn TagRecord.has_only_gained(self, earlier: TagRecord, report: Report) -> Bool {
  @doubt == earlier.doubt.merged(report.doubt)
    and @is_removed == earlier.is_removed
    and @predecessors == earlier.predecessors
    and @treatments.starts_with(earlier.treatments)
    and every i in earlier.treatments.size..@treatments.size {
      report.treatments.has(@treatments[i]) and not @treatments[..i].has(@treatments[i])
    }
}

// Returns whether she still has each treatment and predecessor that she had earlier, unchanged, and
// each refusal.
pub fn TagRecord.keeps_records_of(self, earlier: TagRecord) -> Bool {
  claim if result {
    earlier.treatments.all(treatment => @treatments.has(treatment))
      and @doubt.refused >= earlier.doubt.refused
      and earlier.predecessors.all(former => @predecessors.has(former))
  }

  count = earlier.treatments.size
  count <= @treatments.size
    and @treatments[..count] == earlier.treatments[..]
    and @doubt.includes(earlier.doubt)
    and @predecessors.starts_with(earlier.predecessors)
}

// Returns when the last of her withdrawal periods ends, or none if they've all ended by `now`.
// That needn't be the period of her latest treatment.
pub fn TagRecord.withheld_until(self, now: Moment) -> Moment? {
  claim (result is none) == @treatments.all(treatment => treatment.ends() <= now)
  claim if result is some(until) {
    @treatments.any(treatment => treatment.ends() == until)
      and @treatments.all(treatment => treatment.ends() <= until)
  }

  longest = try @treatments.max_by(treatment => treatment.ends())
  if now < longest.ends() { longest.ends() } else { none }
}
