// Finds the loads that a TREAT's reply names. The record may have all but filled the memory, so
// this gathers none of its milkings.
import ./harm { Harm }
import ./loads { Load }
import ./milk_book { Backlog }
import ./milk_log { Milking, MilkLog }
import ./names { Tag }
import ./tank { Tank }
import ./treatments { Treatment }
import ./verdict_terms { falls_in, is_inside, was_cow_milked_inside, was_tag_milked_inside }

// The numbers of the loads that one treatment spoils, and of the others that it makes suspect.
pub data Affected { spoiled: List<Int>, suspect: List<Int> }

// Returns the kept loads that have a milking of this tag inside this treatment. The milkings from
// before `first_milking` are those of earlier cows, so they only make a load suspect.
pub fn find(
  tag: Tag,
  first_milking: Size,
  treatment: Treatment,
  tank: Tank,
  backlog: Backlog,
) -> Affected {
  claim every number in result.spoiled {
    any load in tank.loads.kept() {
      load.number == number
        and was_cow_milked_inside(load, tank.log, backlog, tag, first_milking, treatment)
    }
  }

  claim every load in tank.loads.kept() {
    if was_cow_milked_inside(load, tank.log, backlog, tag, first_milking, treatment) {
      result.spoiled.has(load.number)
    }
  }

  claim every number in result.suspect {
    not result.spoiled.has(number) and any load in tank.loads.kept() {
      load.number == number and was_tag_milked_inside(load, tank.log, backlog, tag, treatment)
    }
  }

  claim every load in tank.loads.kept() {
    if was_tag_milked_inside(load, tank.log, backlog, tag, treatment) {
      result.spoiled.has(load.number) or result.suspect.has(load.number)
    }
  }

  loads = tank.loads.kept()
  harms = harm_to_each(loads, tank.log, backlog, tag, first_milking, treatment)
  spoiled = numbers_with(:spoiled, loads, harms)
  suspect = numbers_with(:suspect, loads, harms)

  // No two loads share a number, but with this filter the claims needn't rely on that.
  Affected { spoiled, suspect: suspect.filter(number => not spoiled.has(number)) }
}

fn numbers_with(harm: Harm, loads: [Load], harms: [Harm]) -> List<Int> {
  proved require harms.size == loads.size
  claim every number: Int {
    result.has(number) == any i, load in loads { load.number == number and harms[i] == harm }
  }

  var numbers = List<Int>()
  for i, load in loads {
    if harms[i] == harm { numbers.push(load.number) }
  }

  numbers
}

// Returns what the treatment does to each of these loads.
fn harm_to_each(
  loads: [Load],
  log: MilkLog,
  backlog: Backlog,
  tag: Tag,
  first_milking: Size,
  treatment: Treatment,
) -> List<Harm> {
  claim result.size == loads.size
  claim every i, load in loads {
    (result[i] is :spoiled)
      == was_cow_milked_inside(load, log, backlog, tag, first_milking, treatment)
  }

  claim every i, load in loads {
    (result[i] is not :harmless) == was_tag_milked_inside(load, log, backlog, tag, treatment)
  }

  var harms = List.filled(loads.size, Harm.harmless)
  for row in log.pages.all() {
    // No load has been marked wrongly, and each page so far has marked its loads.
    invariant every i, load in loads {
      if harms[i] is :spoiled {
        was_cow_milked_inside(load, log, backlog, tag, first_milking, treatment)
      }
    }

    invariant every i, load in loads {
      if harms[i] is not :harmless { was_tag_milked_inside(load, log, backlog, tag, treatment) }
    }

    invariant every key: Int {
      if not _rest.rows_left().has(key) and log.pages.row(key) is some(page) {
        every i, load in loads {
          (not spoils(page, load, tag, first_milking, treatment) or harms[i] is :spoiled)
            and (not taints(page, load, tag, treatment) or harms[i] is not :harmless)
        }
      }
    }

    row.read(page => {
      prove every milking in page { log.has(milking) }

      mark_loads(edit harms, loads, page, tag, first_milking, treatment)
    })
  }

  mark_loads(edit harms, loads, backlog.milkings, tag, first_milking, treatment)
  harms
}

fn mark_loads(
  edit harms: List<Harm>,
  loads: [Load],
  milkings: [Milking],
  tag: Tag,
  first_milking: Size,
  treatment: Treatment,
) {
  proved require harms.size == loads.size
  claim harms.size == loads.size
  claim every i, load in loads {
    (harms[i] is :spoiled)
      == ((old harms)[i] is :spoiled or spoils(milkings, load, tag, first_milking, treatment))
  }

  claim every i, load in loads {
    (harms[i] is not :harmless)
      == ((old harms)[i] is not :harmless or taints(milkings, load, tag, treatment))
  }

  for milking in milkings {
    if treatment.covers(milking.at) and milking.tag == tag {
      harm: Harm = if milking.number >= first_milking { :spoiled } else { :suspect }
      for i, load in loads {
        if load.has(milking) and harms[i] is not :spoiled { harms[i] = harm }
      }
    }
  }
}

// ## Terms for the steps of the proofs

// One of these milkings is of this tag, and is both in the load and inside the treatment.
spec fn taints(milkings: [Milking], load: Load, tag: Tag, treatment: Treatment) -> Bool {
  any milking in milkings {
    milking.tag == tag and falls_in(load, milking) and is_inside(treatment, milking.at)
  }
}

// The same, and it isn't an earlier cow's.
spec fn spoils(
  milkings: [Milking],
  load: Load,
  tag: Tag,
  first_milking: Int,
  treatment: Treatment,
) -> Bool {
  any milking in milkings {
    milking.tag == tag
      and milking.number >= first_milking
      and falls_in(load, milking)
      and is_inside(treatment, milking.at)
  }
}
