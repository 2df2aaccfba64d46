// Decides whether a load is fit to collect. Nothing here waits or uses a port.
import ./cow { Treatment }
import ./herd { Herd }
import ./loads { Load }
import ./milk_book { Backlog }
import ./milk_log { Milking, MilkLog }
import ./names { Tag }
import ./reports { Unsaved }
import ./tank { Tank }

pub type Verdict = spoiled(List<Tag>) | suspect(List<Tag>) | incomplete | clear

pub data Finding { cows: Size, verdict: Verdict }

// When each cow was milked.
type Times = Map<Tag, List<Moment>>

pub fn judge(load: Load, herd: Herd, reported: Unsaved, backlog: Backlog) -> Finding {
  times = milking_times(load, herd.tank.log, backlog)
  cows = times.keys().sorted()
  spoiled = cows.filter(tag => was_under_treatment(herd, reported, tag, times[tag]))
  suspect = cows.filter(tag => is_suspect(herd, reported, tag))
  verdict: Verdict = if not spoiled.is_empty() {
    :spoiled(spoiled)
  } else if not suspect.is_empty() {
    :suspect(suspect)
  } else if herd.tank.losses.affects(load) or backlog.losses.affects(load) {
    :incomplete
  } else {
    :clear
  }

  Finding { cows: cows.size, verdict }
}

// A milking may be both saved and still in the backlog, which does no harm.
fn milking_times(load: Load, log: MilkLog, backlog: Backlog) -> Times {
  var times = Times()
  for row in log.pages.all() { row.read(page => add_times(edit times, load, page)) }
  add_times(edit times, load, backlog.milkings)
  times
}

fn add_times(edit times: Times, load: Load, milkings: [Milking]) {
  for milking in milkings {
    if load.has(milking) { times.get_or_insert(milking.tag, []).push(milking.at) }
  }
}

// Returns whether any of these times is inside one of her saved or reported treatments.
fn was_under_treatment(herd: Herd, reported: Unsaved, tag: Tag, times: [Moment]) -> Bool {
  in_order = times.sorted()  // The date may have been set back.
  cow = herd.cows.get(tag) else panic("a registered cow is never removed")
  cow.treatments.any(treatment => covers_any(treatment, in_order))
    or (reported.get(tag) is some(report)
      and report.treatments.any(treatment => covers_any(treatment, in_order)))
}

// This is a binary search, since a cow may have thousands of both treatments and milkings.
fn covers_any(treatment: Treatment, in_order: [Moment]) -> Bool {
  first = in_order.partition_point(at => at < treatment.first_dose())
  first < in_order.size and treatment.covers(in_order[first])
}

fn is_suspect(herd: Herd, reported: Unsaved, tag: Tag) -> Bool {
  saved = herd.cows.read(tag, cow => cow.doubt) else panic("a registered cow is never removed")
  reports.is_in_doubt(reported, tag, saved)
}

// Returns the numbers of the kept loads that have a milking of this cow inside this treatment.
pub fn loads_spoiled_by(tag: Tag, treatment: Treatment, tank: Tank, backlog: Backlog) -> List<Int> {
  var inside = List<Milking>()
  for row in tank.log.pages.all() {
    inside += row.read(page => milkings_inside(tag, treatment, page))
  }

  inside += milkings_inside(tag, treatment, backlog.milkings)
  spoiled = tank.loads.kept().filter(load => inside.any(milking => load.has(milking)))
  spoiled.map(load => load.number)
}

fn milkings_inside(tag: Tag, treatment: Treatment, milkings: [Milking]) -> List<Milking> {
  milkings.filter(milking => treatment.covers(milking.at) and milking.tag == tag)
}

pub fn Finding.words(self) -> Text {
  match @verdict {
    :spoiled(tags) => "cows {@cows} spoiled {tags.join(" ")}"
    :suspect(tags) => "cows {@cows} suspect {tags.join(" ")}"
    :incomplete => "cows {@cows} incomplete"
    :clear => "cows {@cows} clear"
  }
}
