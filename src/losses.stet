// Where milkings may be missing from the record. A loss is never forgotten, and takes at most one
// entry for each load.
import server/store
import ./loads { Load }

// Each entry has the load that was open at a loss, and the time by which the loss was over.
pub type Losses { pub readonly ends: Map<Int, Moment> = Map() }

pub Losses is store.Row

pub fn Losses.new() -> Losses { Losses {} }

pub fn Losses.add(edit self, load: Int, end: Moment) {
  @ends[load] = max(@ends.get(load) else end, end)
}

pub fn Losses.add_all(edit self, other: Losses) {
  claim @includes(old self) and @includes(other)

  for load, end in other.ends {
    invariant every done, its_end in other.ends {
      _rest.has(done) or (@ends.get(done) is some(known) and known >= its_end)
    }

    @add(load, end)
  }
}

pub fn Losses.includes(self, other: Losses) -> Bool {
  claim if result {
    every load: Load {
      if other.affects(load) { @affects(load) }
    }
  }

  other.ends.all((load, end) => @ends.get(load) is some(known) and known >= end)
}

// An emptying that's typed late can move lost milkings into a later load.
pub fn Losses.affects(self, load: Load) -> Bool {
  @ends.any((first, end) => {
    first == load.number or (first < load.number and load.began is some(start) and start.at < end)
  })
}
