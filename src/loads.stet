// Which milkings make up each load. A milking isn't saved under its load, since an emptying that's
// typed late would then have to move any number of them.
import server/store
import ./milk_log { Milking }

const max_closed = 60

pub data Emptying {
  at: Moment,
  count: Size,  // How many milkings there had been when it was recorded.
}

// A milking that's recorded after the emptying came after it, even if the date has been set back.
pub fn Emptying.follows(self, milking: Milking) -> Bool {
  milking.at < @at and milking.number < @count
}

// The first load has no beginning, and the open one has no end.
pub data Load { number: Int, began: Emptying? = none, ended: Emptying? = none }

pub fn Load.begins_after(self, milking: Milking) -> Bool {
  @began is some(emptying) and emptying.follows(milking)
}

pub fn Load.has(self, milking: Milking) -> Bool {
  if @begins_after(milking) { return false }
  emptying = @ended else return true
  emptying.follows(milking)
}

pub type Loads {
  pub readonly closed: List<Load> = [],  // The oldest is first.
  pub readonly open: Load = Load { number: 1 },
}

pub Loads is store.Row

pub fn Loads.new() -> Loads { Loads {} }

pub fn Loads.kept(self) -> List<Load> { @closed + [@open] }

pub fn Loads.oldest(self) -> Load { @closed.first() else @open }

pub fn Loads.get(self, number: Int) -> Load? { @kept().first_where(load => load.number == number) }

// When the tank was last emptied.
pub fn Loads.last_emptied(self) -> Moment? { @open.began?.at }

pub fn Loads.close(edit self, emptying: Emptying) {
  require if @open.began is some(start) { start.at < emptying.at and start.count <= emptying.count }

  // The open load is closed, and the others stay as they were, apart from the oldest of over 60.
  claim @closed
    == (old @closed + [Load { ..old @open, ended: emptying }])[
      if (old @closed).size < 60 { 0 } else { 1 }..
    ]
  claim @open == Load { number: old @open.number + 1, began: emptying }

  // Each of the open load's milkings ends up in exactly one of the two, and they gain no other.
  claim every milking: Milking {
    [@closed[@closed.size - 1], @open].count(load => load.has(milking))
      == if (old @open).begins_after(milking) { 0 } else { 1 }
  }

  @closed.push(Load { ..@open, ended: emptying })
  if @closed.size > max_closed { _ = @closed.remove(0) }
  @open = Load { number: @open.number + 1, began: emptying }
}
