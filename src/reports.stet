// The treatments that the manager has reported since startup, whether or not they were saved. A cow
// has had her drug even if the disk is slow or full, so stalls divert her milk from the moment that
// it's reported. Only registered cows are listed, so this grows no larger than the herd.
import ./names { Tag }

pub shared port Reports = ReportBook { add, latest_ends }

// For each cow, when the last of her reported withdrawal periods ends.
pub type ReportedEnds = Map<Tag, Moment>

pub type ReportBook { ends: Frozen<ReportedEnds> }

pub fn ReportBook.new() -> ReportBook {
  claim result.ends.is_empty()

  ReportBook { ends: Frozen.of(ReportedEnds()) }
}

pub fn ReportBook.add(edit self, tag: Tag, end: Moment) {
  // Her milk is kept out until this period and her earlier ones have ended, and no longer.
  claim @ends.get(tag) is some(kept) and kept >= end and match (old @ends).get(tag) {
    some(earlier) => kept >= earlier and (kept == end or kept == earlier)
    none => kept == end
  }

  claim every other: Tag { other == tag or @ends.get(other) == (old @ends).get(other) }

  latest = max(@ends.get(tag) else end, end)
  @ends.edit_value(ends => { ends[tag] = latest })
}

// Don't hold the result across a wait, or the next `add` has to copy it.
pub fn ReportBook.latest_ends(self) -> Frozen<ReportedEnds> {
  claim identical(result, @ends)

  @ends
}

test "the book keeps each cow's latest end, in whatever order they're reported" {
  (early, late) = (Moment.epoch() + 1h, Moment.epoch() + 2h)
  var book = ReportBook()
  book.add("13", early)
  for end in each([early, late], [late, early], [late, late]) { book.add("12", end) }
  expect book.latest_ends().entry_list().map(entry => entry.value) == [early, late]
}
