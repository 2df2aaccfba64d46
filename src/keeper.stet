// Makes every change to the store, on a core of its own. A slow write holds up that whole core, and
// any other that reads the store meanwhile, so the rest of the server reads a snapshot instead.
import error
import server/mailbox
import server/rules
import server/saved_state
import ./changes { Change, Outcome }
import ./herd { database, Herd }
import ./records { Records }

pub locked port Changes = mailbox.Mailbox<Change, Receipt>

pub type Receipt = saved(Outcome) | failed(error.Error)

// Runs until the mailbox is closed. Changes that are under way together share their syncs.
pub fn run() {
  database.upkeep().run(() => mailbox.serve_each(Changes, write_change))
}

fn write_change(change: Change) -> Receipt {
  // A receipt only says `saved` once the store has synced this change, and it has been published.
  claim if result is :saved(outcome) {
    (any saved_state.Database<Herd>.change<Outcome>(_, _) returned synced { synced == outcome })
      and after saved_state.Database.change returned _ { Records.publish returned _ }
  }

  // What's published is what the store has synced by then, with no wait in which that could age.
  claim never uses tasks except [saved_state.Database.change, saved_state.Store.state]
  claim before Records.publish(published) {
    after saved_state.Database.change returned _ {
      last saved_state.Database<Herd>.state returned synced and identical(synced, published)
    }
  }

  outcome = database.change(rules.no_caller(), (herd, tx) => {
    claim before Change.apply(applied, _) { identical(applied, change) }
    claim Change.apply returned result

    if change.is_note() { tx.allow_when_full() }
    change.apply(edit herd)
  }) catch e {
    return :failed(e)
  }

  Records.publish(database.state())
  :saved(outcome)
}
