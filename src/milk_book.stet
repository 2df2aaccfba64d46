// The milkings that aren't known to be on disk. A stall only adds to this book, so it never waits
// for the disk.
import ./losses { Losses }
import ./milk_log { Milking }
import ./names { Tag }

pub shared port Milkings = MilkBook { add, add_loss, forget_saved, unsaved }

// Some of these may have been saved since the book was last cleared.
pub data Backlog {
  milkings: List<Milking> = [],
  count: Size,                // How many milkings there have ever been, saved or not.
  losses: Losses = Losses(),  // Those that this run knows of, which stay here once they're saved.
}

pub type MilkBook { backlog: Frozen<Backlog> }
  // It has the latest milkings, in order and with none skipped.
  claim every i, milking in @backlog.milkings {
    milking.number == @backlog.count - @backlog.milkings.size + i
  }

pub fn MilkBook.new(take backlog: Backlog) -> MilkBook {
  require backlog.milkings.is_empty()

  MilkBook { backlog: Frozen.of(backlog) }
}

pub fn MilkBook.add(edit self, tag: Tag, at: Moment) {
  claim @backlog.milkings
    == old @backlog.milkings + [Milking { number: old @backlog.count, tag, at }]
  claim @backlog.count == old @backlog.count + 1

  @backlog.edit_value(backlog => {
    backlog.milkings.push(Milking { number: backlog.count, tag, at })
    backlog.count += 1
  })
}

// Notes that a milking couldn't be kept.
pub fn MilkBook.add_loss(edit self, open_load: Int, at: Moment) {
  @backlog.edit_value(backlog => backlog.losses.add(open_load, at + 1us))
}

// `saved_count` is how many milkings have ever been saved.
pub fn MilkBook.forget_saved(edit self, saved_count: Size) {
  claim every milking in old @backlog.milkings {
    @backlog.milkings.has(milking) == (milking.number >= saved_count)
  }

  @backlog.edit_value(backlog => {
    saved = backlog.milkings.partition_point(milking => milking.number < saved_count)
    backlog.milkings.remove_range(0, saved)
  })
}

// Don't hold the result across a wait, or the next milking has to copy it.
pub fn MilkBook.unsaved(self) -> Frozen<Backlog> { @backlog }
