// The treatments that the manager has reported since startup, whether or not they were saved. A cow
// has had her drug even if the disk is slow or full, so stalls divert her milk from the moment that
// it's reported. Only registered cows are listed, so this grows no larger than the herd.
import ./names { Tag }

pub shared port Reports = ReportBook { add, latest_ends }

// For each cow, when the last of her reported withdrawal periods ends.
pub type ReportedEnds = Map<Tag, Moment>

pub type ReportBook { ends: Frozen<ReportedEnds> }

pub fn ReportBook.new() -> ReportBook { ReportBook { ends: Frozen.of(ReportedEnds()) } }

pub fn ReportBook.add(edit self, tag: Tag, end: Moment) {
  latest = max(@ends.get(tag) else end, end)
  @ends.edit_value(ends => { ends[tag] = latest })
}

// Don't hold the result across a wait, or the next `add` has to copy it.
pub fn ReportBook.latest_ends(self) -> Frozen<ReportedEnds> { @ends }
