// The saved records of the herd.
import server/saved_state
import server/store
import ./names { Tag }

pub data Cow {}

pub type Herd { pub readonly cows: store.Table<Tag, Cow> = store.Table() }

pub Herd is store.Tables

pub const database = saved_state.Database<Herd>.new()

pub fn Herd.new() -> Herd { Herd {} }

pub Herd is saved_state.Stored {
  fn rules(_before: Herd, _after: Herd, edit _tx: saved_state.Tx) {}
}

// Returns false, and changes nothing, if she's registered already.
pub fn Herd.register(edit self, tag: Tag) -> Bool {
  if @cows.has(tag) { return false }
  @cows.insert(tag, Cow {})
  true
}
