// Reads what's on disk, from a snapshot that the keeper renews after each change. To change the
// records, see commits.stet.
import ./herd { Herd }

pub locked port Records = Snapshot { saved, publish }

pub type Snapshot { herd: Frozen<Herd> }

pub fn Snapshot.new(take herd: Frozen<Herd>) -> Snapshot { Snapshot { herd } }

// Returns what's on disk, with every change that has had its receipt. A later call may return a
// later state even if there was no wait between them.
pub fn Snapshot.saved(self) -> Frozen<Herd> {
  claim identical(result, @herd)

  @herd
}

pub fn Snapshot.publish(edit self, take herd: Frozen<Herd>) {
  claim identical(@herd, old herd)

  @herd = herd
}
