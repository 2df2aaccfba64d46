// Counts a load's cows, each tag once. A Set of tags wouldn't fit in the memory for judging, so
// this keeps one flag for each tag in the herd.
import ./herd { Herd }
import ./names { Tag }

pub type CowCounter { is_seen: List<Bool> }  // In the order of the herd's tags.

pub fn CowCounter.new(herd: Herd) -> CowCounter {
  CowCounter { is_seen: List.filled(herd.cows.size(), false) }
}

// The herd has to be the one that this was made for, and to have a record of the tag.
pub fn CowCounter.add(edit self, herd: Herd, tag: Tag) {
  position = herd.cows.all().before(tag).count()  // How many tags sort before this one.
  @is_seen[position] = true
}

pub fn CowCounter.count(self) -> Size { @is_seen.count(is_seen => is_seen) }

test "each tag is counted once, in whatever order they come" {
  var herd = Herd()
  expect herd.register("7") and herd.register("A") and herd.register("12")
  var counter = CowCounter(herd)
  expect counter.count() == 0
  tags: List<Tag> = ["A", "12", "A"]
  for tag in tags { counter.add(herd, tag) }
  expect counter.count() == 2
}
