// The saved records of the herd.
import server/saved_state
import server/store
import ./milk_book { Backlog }
import ./names { Tag }
import ./tag_record { Report, TagRecord }
import ./tank { Tank }

// `cows` has a row for each tag that was ever registered. The table is saved under that name.
pub type Herd {
  pub readonly cows: store.Table<Tag, TagRecord> = store.Table(),
  pub tank: Tank = Tank(),
}

pub Herd is store.Tables

pub const database = saved_state.Database<Herd>.new()

pub fn Herd.new() -> Herd { Herd {} }

pub Herd is saved_state.Stored {
  // If the run's start couldn't be saved at first, whatever it does save still leaves a trace.
  fn add_to_change(before: Herd, edit after: Herd, edit _tx: saved_state.Tx) {
    has_same_cows = after.cows.all_changes(before.cows, (_, _, _) => false)
    if not has_same_cows { after.tank.mark_running() }
  }

  // This runs after every change, and nothing is saved if a rule is broken.
  fn rules(before: Herd, after: Herd, edit tx: saved_state.Tx) {
    keeps_records = after.cows.all_changes(before.cows, (_, earlier, later) => {
      old_record = earlier else return true
      later is some(new_record) and new_record.keeps_records_of(old_record)
    })

    kept = tx.keeps_rule("no cow's record or treatment is ever erased or changed", keeps_records)
    proved require kept

    keeps_losses =
      tx.keeps_rule("no loss is ever forgotten", after.tank.losses.includes(before.tank.losses))
    proved require keeps_losses
  }
}

// Returns what's unsaved when the server starts on these records.
pub fn Herd.backlog_at_start(self, now: Moment) -> Backlog {
  // Unless the last run stopped in order, or no cow can have been milked, the open load has a loss.
  spec is_whole = @tank.run is :stopped or (@tank.run is :never_recorded and @cows.size() == 0)
  claim if is_whole {
    result.losses.ends.is_empty()
  } else {
    result.losses.ends.get(@tank.loads.open.number) == now
  }

  claim result.count == @tank.log.count and result.milkings.is_empty()

  may_have_lost_milkings = match @tank.run {
    :running => true
    :stopped => false
    :never_recorded => @cows.size() > 0  // They were written by a build that kept no milkings.
  }

  var backlog = Backlog { count: @tank.log.count }
  if may_have_lost_milkings { backlog.losses.add(@tank.loads.open.number, now) }
  backlog
}

// Returns none if no cow wears this tag now.
pub fn Herd.registered_record(self, tag: Tag) -> TagRecord? {
  claim identical(result, if @is_registered(tag) { @cows.row(tag) } else { none })

  found = try @cows.get(tag)
  if found.is_removed { none } else { found }
}

pub spec fn Herd.is_registered(self, tag: Tag) -> Bool {
  @cows.row(tag) is some(found) and not found.is_removed
}

// Returns how many times this tag has been removed.
pub fn Herd.removals(self, tag: Tag) -> Int {
  found = @cows.get(tag) else return 0
  found.predecessors.size + if found.is_removed { 1 } else { 0 }
}

// Returns false, and changes nothing, if she's registered already. If the tag was a removed cow's,
// all of that cow's reports and milkings have to be in the records first.
pub fn Herd.register(edit self, tag: Tag) -> Bool {
  claim result == not (old self).is_registered(tag)
  claim @is_registered(tag) and @cows.differs_only_at(old @cows, tag)
  claim @cows.row(tag) is some(registered) and match (old @cows).row(tag) {
    none => registered.treatments.is_empty()
      and registered.doubt.refused == 0
      and registered.predecessors.is_empty()
    some(sold) if result => registered.follows(sold, @tank.log.count)
    some(earlier) => registered == earlier
  }

  claim identical(@tank, old @tank)

  if @registered_record(tag) is not none { return false }
  milkings = @tank.log.count
  if not @cows.update(tag, removed => removed.hand_over(milkings)) {
    @cows.insert(tag, TagRecord())
  }

  true
}

// Returns false, and changes nothing, if she isn't registered.
pub fn Herd.remove(edit self, tag: Tag) -> Bool {
  claim result == (old self).is_registered(tag)
  claim not @is_registered(tag) and @cows.differs_only_at(old @cows, tag)
  claim identical(@tank, old @tank)
  claim result or identical(self, old self)

  if @registered_record(tag) is none { return false }
  @cows.update(tag, sold => sold.remove())
}

// Returns false, and changes nothing, if the tag has never been registered. A report that was on
// its way when she was removed is still recorded.
pub fn Herd.add_report(edit self, tag: Tag, report: Report) -> Bool {
  claim result == (old @cows).has(tag)
  claim if result { @cows.row(tag) is some(treated) and treated.includes(report) }

  // She gains no other treatment, and no other cow changes.
  claim @cows.differs_only_at(old @cows, tag)
  claim match (old @cows).row(tag) {
    some(earlier) => @cows.row(tag) is some(treated) and treated.has_only_gained(earlier, report)
    none => not @cows.has(tag)
  }

  @cows.update(tag, treated => treated.add_report(report))
}
