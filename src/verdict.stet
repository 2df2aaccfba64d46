// Decides whether a load is fit to collect. Nothing here waits or uses a port.
import ./cow { Treatment }
import ./herd { Herd }
import ./loads { Load }
import ./interlock { is_in_doubt }
import ./losses { Losses }
import ./milk_book { Backlog }
import ./milk_log { Milking, MilkLog }
import ./names { Tag }
import ./reports { Unsaved }
import ./tank { Tank }

pub type Verdict = spoiled(List<Tag>) | suspect(List<Tag>) | incomplete | clear

pub data Finding { cows: Size, verdict: Verdict }

// When each cow was milked.
type Times = Map<Tag, List<Moment>>

pub fn judge(load: Load, herd: Herd, reported: Unsaved, backlog: Backlog) -> Finding {
  // Each cow with a milking in this load inside a treatment is named, and no other is.
  claim every milking: Milking {
    if is_in(load, herd.tank.log, backlog, milking)
        and is_treated(herd, reported, milking.tag, milking.at) {
      result.verdict is :spoiled(tags) and tags.has(milking.tag)
    }
  }

  claim if result.verdict is :spoiled(tags) {
    not tags.is_empty() and every tag in tags {
      any at: Moment {
        was_milked(load, herd.tank.log, backlog, tag, at) and is_treated(herd, reported, tag, at)
      }
    }
  }

  // Otherwise each of its cows who's in doubt is named, and no other is.
  claim every milking: Milking {
    if is_in(load, herd.tank.log, backlog, milking) and is_in_doubt(herd, reported, milking.tag) {
      result.verdict is :spoiled(_) or (result.verdict is :suspect(tags) and tags.has(milking.tag))
    }
  }

  claim if result.verdict is :suspect(tags) {
    not tags.is_empty() and every tag in tags {
      is_in_doubt(herd, reported, tag) and any milking: Milking {
        milking.tag == tag and is_in(load, herd.tank.log, backlog, milking)
      }
    }
  }

  // Otherwise it's clear unless milkings may have been lost.
  spec has_lost = may_be_missing(load, herd.tank.losses) or may_be_missing(load, backlog.losses)
  claim if result.verdict is :clear { not has_lost }
  claim if result.verdict is :incomplete { has_lost }

  times = milking_times(load, herd.tank.log, backlog)
  cows = times.keys().sorted()
  prove every tag in cows { lists(times, tag, times[tag][0]) }
  spoiled = cows.filter(tag => was_under_treatment(herd, reported, tag, times[tag]))
  suspect = cows.filter(tag => is_suspect(herd, reported, tag))
  verdict: Verdict = if not spoiled.is_empty() {
    :spoiled(spoiled)
  } else if not suspect.is_empty() {
    :suspect(suspect)
  } else if herd.tank.losses.affects(load) or backlog.losses.affects(load) {
    :incomplete
  } else {
    :clear
  }

  Finding { cows: cows.size, verdict }
}

// A milking may be both saved and still in the backlog, which does no harm.
fn milking_times(load: Load, log: MilkLog, backlog: Backlog) -> Times {
  claim every milking: Milking {
    if is_in(load, log, backlog, milking) { lists(result, milking.tag, milking.at) }
  }

  claim every tag: Tag, at: Moment {
    if lists(result, tag, at) { was_milked(load, log, backlog, tag, at) }
  }

  claim every _, moments in result { not moments.is_empty() }

  var times = Times()
  for row in log.pages.all() {
    invariant every key: Int {
      if not _rest.rows_left().has(key) and log.pages.row(key) is some(page) {
        every milking in page {
          if falls_in(load, milking) { lists(times, milking.tag, milking.at) }
        }
      }
    }

    row.read(page => {
      prove every milking in page { log.has(milking) }

      add_times(edit times, load, page)
    })
  }

  add_times(edit times, load, backlog.milkings)
  times
}

fn add_times(edit times: Times, load: Load, milkings: [Milking]) {
  claim every tag: Tag, at: Moment {
    lists(times, tag, at)
      == (lists(old times, tag, at) or any milking in milkings {
        milking.tag == tag and milking.at == at and falls_in(load, milking)
      })
  }

  claim if every _, moments in old times { not moments.is_empty() } {
    every _, moments in times { not moments.is_empty() }
  }

  for milking in milkings {
    if load.has(milking) { times.get_or_insert(milking.tag, []).push(milking.at) }
  }
}

// Returns whether any of these times is inside one of her saved or reported treatments.
fn was_under_treatment(herd: Herd, reported: Unsaved, tag: Tag, times: [Moment]) -> Bool {
  claim result == any at in times { is_treated(herd, reported, tag, at) }

  in_order = times.sorted()  // The date may have been set back.
  cow = herd.cows.get(tag) else panic("a cow's record is never erased")
  cow.treatments.any(treatment => covers_any(treatment, in_order))
    or (reported.get(tag) is some(report)
      and report.treatments.any(treatment => covers_any(treatment, in_order)))
}

// This is a binary search, since a cow may have thousands of both treatments and milkings.
fn covers_any(treatment: Treatment, in_order: [Moment]) -> Bool {
  proved require in_order.is_sorted()
  claim result == any at in in_order { is_inside(treatment, at) }

  first = in_order.partition_point(at => at < treatment.first_dose())
  first < in_order.size and treatment.covers(in_order[first])
}

fn is_suspect(herd: Herd, reported: Unsaved, tag: Tag) -> Bool {
  saved = herd.cows.read(tag, cow => cow.doubt) else panic("a cow's record is never erased")
  reports.is_in_doubt(reported, tag, saved)
}

// Returns the numbers of the kept loads that have a milking of this cow inside this treatment.
pub fn loads_spoiled_by(tag: Tag, treatment: Treatment, tank: Tank, backlog: Backlog) -> List<Int> {
  claim every number in result {
    any load in tank.loads.kept() {
      load.number == number and was_milked_inside(load, tank.log, backlog, tag, treatment)
    }
  }

  claim every load in tank.loads.kept() {
    if was_milked_inside(load, tank.log, backlog, tag, treatment) { result.has(load.number) }
  }

  inside = milkings_inside(tag, treatment, tank.log, backlog)
  spoiled = tank.loads.kept().filter(load => inside.any(milking => load.has(milking)))
  spoiled.map(load => load.number)
}

fn milkings_inside(
  tag: Tag,
  treatment: Treatment,
  log: MilkLog,
  backlog: Backlog,
) -> List<Milking> {
  claim every milking in result {
    (log.has(milking) or backlog.milkings.has(milking))
      and milking.tag == tag
      and is_inside(treatment, milking.at)
  }

  claim every milking: Milking {
    if (log.has(milking) or backlog.milkings.has(milking))
        and milking.tag == tag
        and is_inside(treatment, milking.at) {
      result.has(milking)
    }
  }

  var inside = select_inside(tag, treatment, backlog.milkings)
  for row in log.pages.all() {
    invariant every key: Int {
      if not _rest.rows_left().has(key) and log.pages.row(key) is some(page) {
        every milking in page {
          if milking.tag == tag and is_inside(treatment, milking.at) { inside.has(milking) }
        }
      }
    }

    inside += row.read(page => select_inside(tag, treatment, page))
  }

  inside
}

fn select_inside(tag: Tag, treatment: Treatment, milkings: [Milking]) -> List<Milking> {
  milkings.filter(milking => treatment.covers(milking.at) and milking.tag == tag)
}

pub fn Finding.words(self) -> Text {
  match @verdict {
    :spoiled(tags) => "cows {@cows} spoiled {tags.join(" ")}"
    :suspect(tags) => "cows {@cows} suspect {tags.join(" ")}"
    :incomplete => "cows {@cows} incomplete"
    :clear => "cows {@cows} clear"
  }
}

// ## The terms of the claims
// These are written from the ticket, and share no helper with the code that they check.

// The milking has been saved or is waiting to be, and belongs to this load.
spec fn is_in(load: Load, log: MilkLog, backlog: Backlog, milking: Milking) -> Bool {
  (log.has(milking) or backlog.milkings.has(milking)) and falls_in(load, milking)
}

// It's between the load's emptyings. One that was recorded after an emptying is never before it.
spec fn falls_in(load: Load, milking: Milking) -> Bool {
  (load.began is none
      or (load.began is some(start) and (milking.at >= start.at or milking.number >= start.count)))
    and (load.ended is none
      or (load.ended is some(end) and milking.at < end.at and milking.number < end.count))
}

spec fn is_inside(treatment: Treatment, at: Moment) -> Bool {
  last_dose = treatment.last_dose.micros()
  last_dose - treatment.course.micros() <= at.micros() < last_dose + treatment.withdrawal.micros()
}

// The moment is inside one of her treatments, whether that was saved or only reported.
spec fn is_treated(herd: Herd, reported: Unsaved, tag: Tag, at: Moment) -> Bool {
  (herd.cows.row(tag) is some(cow) and any treatment in cow.treatments { is_inside(treatment, at) })
    or (reported.get(tag) is some(report)
      and any treatment in report.treatments { is_inside(treatment, at) })
}

spec fn was_milked(load: Load, log: MilkLog, backlog: Backlog, tag: Tag, at: Moment) -> Bool {
  any milking: Milking {
    milking.tag == tag and milking.at == at and is_in(load, log, backlog, milking)
  }
}

spec fn was_milked_inside(
  load: Load,
  log: MilkLog,
  backlog: Backlog,
  tag: Tag,
  treatment: Treatment,
) -> Bool {
  any milking: Milking {
    milking.tag == tag and is_in(load, log, backlog, milking) and is_inside(treatment, milking.at)
  }
}

// The load was open at a loss, or is a later one that begins before the loss was over.
spec fn may_be_missing(load: Load, losses: Losses) -> Bool {
  losses.ends.has(load.number) or any open, end in losses.ends {
    open < load.number and load.began is some(start) and start.at < end
  }
}

spec fn lists(times: Times, tag: Tag, at: Moment) -> Bool {
  times.get(tag) is some(moments) and moments.has(at)
}
