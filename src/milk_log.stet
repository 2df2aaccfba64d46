// The saved milkings, in the order in which the stalls were answered.
import server/store
import ./names { Tag }

// Milkings are numbered from 0, so that one whose save is repeated is still kept once.
pub data Milking { number: Size, tag: Tag, at: Moment }

// A milking without its tag. Its number tells which of the tag's cows gave it.
pub data Stamp { number: Size, at: Moment }

// A row for each milking would make a restart too slow, and a very long one would hold up the
// stalls while it's written. So a page is added to until it has this many.
const full_page_size = 64

pub type MilkLog {
  pub readonly pages: store.Table<Int, List<Milking>> = store.Table(),
  last_page: Int = 0,
  pub readonly count: Size = 0,  // How many milkings have ever been saved.
}

pub MilkLog is store.Tables

pub fn MilkLog.new() -> MilkLog { MilkLog {} }

// Adds those that haven't been saved yet. They have to be in order, with none skipped.
pub fn MilkLog.add(edit self, milkings: [Milking]) {
  claim every milking: Milking {
    @has(milking)
      == ((old self).has(milking) or (milkings.has(milking) and milking.number >= old @count))
  }

  // The count moves past just the numbers that were added.
  claim @count >= old @count
  claim every number in old @count..@count {
    any milking in milkings { milking.number == number }
  }

  fresh = milkings.filter(milking => milking.number >= @count)
  if not every i, milking in fresh { milking.number == @count + i } {
    panic("a milking was skipped")
  }

  var done = 0
  while done < fresh.size {
    invariant every milking: Milking {
      @has(milking) == ((old self).has(milking) or fresh[..done].has(milking))
    }

    part = fresh[done..].first_items(full_page_size)
    @add_to_last_page(part)
    done += part.size
  }

  @count += fresh.size
}

fn MilkLog.add_to_last_page(edit self, milkings: [Milking]) {
  claim every milking: Milking {
    @has(milking) == ((old self).has(milking) or milkings.has(milking))
  }

  var page = @pages.get(@last_page) else []
  page.extend(milkings)
  is_full = page.size >= full_page_size
  @pages.put(@last_page, page)
  if is_full { @last_page += 1 }
}

// Removes each page that has nothing but old milkings.
pub fn MilkLog.remove_old(edit self, is_old: pure fn(Milking) -> Bool) {
  claim every key: Int {
    identical(@pages.row(key), (old self).pages.row(key))
      or (@pages.row(key) is none and (old self).pages.row(key) is some(page) and page.all(is_old))
  }

  for key in @pages.all().keys() {
    if @pages.read(key, page => page.all(is_old)) == true { @pages.remove(key) }
  }
}

pub spec fn MilkLog.has(self, milking: Milking) -> Bool {
  any key: Int { @pages.row(key) is some(page) and page.has(milking) }
}
