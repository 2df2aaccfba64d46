// The only way to change the records. Each call returns once its change is on disk:
// 1. `commit` mails the Change to the keeper, which has a core of its own.
// 2. `keeper.write_change` runs `Change.apply` in the store, and waits for the sync.
// 3. It renews the snapshot that `Records.saved` returns, and mails back the Outcome.
import server/mailbox
import ./changes { Change, Outcome }
import ./keeper { Changes, Receipt }
import ./losses { Losses }
import ./milk_log { Milking }
import ./names { Tag }
import ./tag_record { Report }

pub type Registration = registered | already_registered | removed_meanwhile

// Registers nobody unless the tag has been removed just this many times.
pub fn register(tag: Tag, removals: Int) -> Registration {
  claim before commit(change) { change == :register(tag, removals) }
  claim if succeeds {
    last commit returned outcome
      and (result is :removed_meanwhile) == (outcome is :removed_meanwhile)
  }

  match commit(:register(tag, removals)) {
    :done => :registered
    :already_registered => :already_registered
    :removed_meanwhile => :removed_meanwhile
    else => panic("a registration has no other outcome")
  }
}

// Returns false if she wasn't registered.
pub fn remove(tag: Tag) -> Bool {
  claim before commit(change) { change == :remove(tag) }
  claim if succeeds and result { commit returned :done }

  commit(:remove(tag)) is :done
}

pub fn add_report(tag: Tag, report: Report) {
  claim before commit(change) { change == :report(tag, report) }
  claim if succeeds { commit returned :done }

  if commit(:report(tag, report)) is not :done { panic("a cow's record is never erased") }
}

// This also records that the run has started.
pub fn add_milkings(take milkings: List<Milking>, losses: Losses) {
  claim before commit(change) { change is :milkings(_, _) }

  _ = commit(:milkings(milkings, losses))
}

// Returns the number of the load that's closed at this time, or none if there's a later emptying.
pub fn empty_tank(at: Moment) -> Int? {
  claim before commit(change) { change == :empty(at) }

  if commit(:empty(at)) is :closed(load) { load } else { none }
}

pub fn mark_stopped() {
  claim before commit(change) { change is :stop }

  _ = commit(:stop)
}

pub fn change_nothing() {
  claim before commit(change) { change is :nothing }

  _ = commit(:nothing)
}

fn commit(take change: Change) -> Outcome {
  claim before mailbox.call<Change, Receipt>(_, sent, _) { identical(sent, old change) }
  claim if succeeds {
    last mailbox.call<Change, Receipt> returned :saved(outcome) and outcome == result
  }

  match mailbox.call(Changes, change) {
    :saved(outcome) => outcome
    :failed(failure) => fail failure
  }
}
