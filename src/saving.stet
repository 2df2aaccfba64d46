// Moves what the manager has reported, and the milkings, to the disk, and keeps trying if that
// fails.
import tasks
import ./commits
import ./milk_book { Milkings }
import ./names { Tag }
import ./records { Records }
import ./reports { Reports }
import ./tag_record { Report }
import ./uncertain

const retry_interval = 1s
const last_try_timeout = 10s

// The store syncs the changes that are under way together, so a long backlog needs few syncs.
const max_saves_at_once = 256

// This keeps one change to about a megabyte, however long the disk has been broken.
const max_milkings_at_once = 25_000

// Returns once the report is on disk. A report may be saved twice, or after a later one.
pub fn save_report(tag: Tag, report: Report) {
  claim if succeeds { commits.add_report(tag, report) returned _ }
  claim before commits.add_report(changed, added) { changed == tag and added == report }

  commits.add_report(tag, report)
  forget_saved(tag)
}

// Returns once the run's start is on disk, with every milking and loss from before the call.
pub fn save_milkings() {
  // The book is only cleared by what the store has synced.
  claim before Milkings.forget_saved(saved_count) {
    last Records.saved returned herd and herd.tank.log.count == saved_count
  }

  count = Milkings.unsaved().count
  losses = copy Milkings.unsaved().losses
  while not Records.saved().tank.has_recorded(count, losses) {
    oldest = copy Milkings.unsaved().milkings.first_items(max_milkings_at_once)
    commits.add_milkings(oldest, losses)
    Milkings.forget_saved(Records.saved().tank.log.count)
  }
}

// This comes before any stall is answered, so that a crash is noticed however soon it comes.
pub fn try_at_start() {
  save_milkings() catch e { Log.line("can't record that the server has started: {e}") }
}

// Runs until it's canceled.
pub fn keep_trying() {
  while tasks.sleep(retry_interval) is :woke {
    try_again()
    uncertain.settle() catch _ {}  // The store has logged why.
  }
}

// The try has a time limit, so that the tags are logged even if the disk has hung.
pub fn try_before_stopping() {
  tasks.limit_waits(last_try_timeout, () => {
    try_again()
    if not save_stop() {
      Log.line("the stop couldn't save everything, so the load is incomplete")
    }
  })

  for tag, _ in Reports.unsaved() { Log.line("cow {tag} has something unsaved, which is lost") }
}

// Records an orderly stop if nothing is unsaved, and returns whether it did.
fn save_stop() -> Bool {
  claim before commits.mark_stopped { last is_all_saved returned true }

  if not is_all_saved() { return false }
  commits.mark_stopped() catch _ { return false }
  true
}

fn is_all_saved() -> Bool {
  claim if result {
    last Records.saved returned herd
      and last Milkings.unsaved returned waiting
      and last Reports.unsaved returned reported
      and reported.is_empty()
      and herd.tank.log.count >= waiting.count
      and herd.tank.losses.includes(waiting.losses)
  }

  tank = Records.saved().tank
  backlog = Milkings.unsaved()
  Reports.unsaved().is_empty() and tank.has_recorded(backlog.count, backlog.losses)
}

fn try_again() {
  // They stay in the book if this fails, and the store has logged why.
  _ = tasks.all(try_reports_again, () => save_milkings() catch _ {})
}

fn try_reports_again() {
  tags = Reports.unsaved().keys()
  _ = tasks.map(tags, max_tasks: max_saves_at_once, tag => {
    // It stays in the book, and the first failure has been logged.
    save_waiting_report(tag) catch _ {}
  })
}

// Returns once all that was reported of this cow before the call is on disk.
pub fn save_waiting_report(tag: Tag) {
  // Only what's waiting in the book is saved, and for the cow that it was reported of.
  claim before save_report(named, report) {
    named == tag and last Reports.unsaved returned unsaved and unsaved.get(tag) == report
  }

  forget_saved(tag)  // A repeat whose save failed may be on disk already.
  report = copy Reports.unsaved().get(tag) else return
  save_report(tag, report)
}

fn forget_saved(tag: Tag) {
  // The book is only cleared by her own record, as the store has synced it.
  claim before Reports.forget_saved(named, saved) {
    named == tag and last Records.saved returned herd and herd.cows.row(tag) == saved
  }

  saved = Records.saved().cows.get(tag) else panic("a cow's record is never erased")
  Reports.forget_saved(tag, saved)
}
