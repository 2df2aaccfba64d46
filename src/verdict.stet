// Decides whether a load is fit to collect. Nothing here waits or uses a port. The record may have
// all but filled the memory, so its milkings are looked at a few at a time.
import ./cow_counter { CowCounter }
import ./harm { any_suspected, any_treated, harm_of }
import ./herd { Herd }
import ./loads { Load }
import ./losses { Losses }
import ./memory { BatchSize }
import ./milk_book { Backlog }
import ./milk_log { Milking, Stamp }
import ./names { Tag }
import ./reports { Unsaved }
import ./verdict_terms {
  falls_in, is_doubted, is_in, is_inside_tag_treatment, is_suspected, is_treated, may_be_missing,
  stamp_of, was_milked,
}

// The unsaved milkings are added to a batch this many at a time.
const backlog_part_size = 1_000

pub type Verdict = spoiled(List<Tag>) | suspect(List<Tag>) | incomplete | clear

pub data Finding { cows: Size, verdict: Verdict }

// When each tag was milked.
type Times = Map<Tag, List<Stamp>>

// What has been found in a load so far, and the batch of its milkings that's still to be judged.
type Tally {
  batch_size: BatchSize,
  cows: CowCounter,
  spoiled: Set<Tag> = Set(),
  suspect: Set<Tag> = Set(),
  batch: Times = Times(),
  batch_milkings: Size = 0,  // This counts other loads' too.
}

pub fn judge(
  load: Load,
  herd: Herd,
  reported: Unsaved,
  backlog: Backlog,
  batch_size: BatchSize,
) -> Finding {
  // Treated milk is never called clear, whichever of a tag's cows the treatment was typed for.
  claim every milking: Milking {
    if result.verdict is :clear and is_in(load, herd.tank.log, backlog, milking) {
      not is_inside_tag_treatment(herd, reported, milking.tag, milking.at)
    }
  }

  // Each cow with a milking in this load inside a treatment is named, and no other is.
  claim every milking: Milking {
    if is_in(load, herd.tank.log, backlog, milking)
        and is_treated(herd, reported, milking.tag, stamp_of(milking)) {
      result.verdict is :spoiled(tags) and tags.has(milking.tag)
    }
  }

  claim if result.verdict is :spoiled(tags) {
    not tags.is_empty() and every tag in tags {
      any stamp: Stamp {
        was_milked(load, herd.tank.log, backlog, tag, stamp)
          and is_treated(herd, reported, tag, stamp)
      }
    }
  }

  // Otherwise each tag is named whose cow is in doubt, or was milked inside a later cow's
  // treatment, and no other is.
  claim every milking: Milking {
    if is_in(load, herd.tank.log, backlog, milking)
        and is_suspected(herd, reported, milking.tag, stamp_of(milking)) {
      result.verdict is :spoiled(_) or (result.verdict is :suspect(tags) and tags.has(milking.tag))
    }
  }

  claim if result.verdict is :suspect(tags) {
    not tags.is_empty() and every tag in tags {
      any stamp: Stamp {
        was_milked(load, herd.tank.log, backlog, tag, stamp)
          and is_suspected(herd, reported, tag, stamp)
      }
    }
  }

  // Otherwise it's clear unless milkings may have been lost.
  spec has_lost = may_be_missing(load, herd.tank.losses) or may_be_missing(load, backlog.losses)
  claim if result.verdict is :clear { not has_lost }
  claim if result.verdict is :incomplete { has_lost }

  tally = tally_load(load, herd, reported, backlog, batch_size)
  verdict: Verdict = if not tally.spoiled.is_empty() {
    :spoiled(tally.spoiled.keys().sorted())
  } else if not tally.suspect.is_empty() {
    :suspect(tally.suspect.keys().sorted())
  } else if herd.tank.losses.affects(load) or backlog.losses.affects(load) {
    :incomplete
  } else {
    :clear
  }

  Finding { cows: tally.cows.count(), verdict }
}

// A milking may be both saved and still in the backlog, which does no harm.
fn tally_load(
  load: Load,
  herd: Herd,
  reported: Unsaved,
  backlog: Backlog,
  batch_size: BatchSize,
) -> Tally {
  claim every milking: Milking {
    if is_in(load, herd.tank.log, backlog, milking) {
      result.has_judged(herd, reported, milking.tag, stamp_of(milking))
    }
  }

  claim result.is_fair(load, herd, reported, backlog)

  log = herd.tank.log
  var tally = Tally { batch_size, cows: CowCounter(herd) }
  for row in log.pages.all() {
    // No tag has been named wrongly, and each milking so far is in the batch or has been judged.
    invariant tally.is_fair(load, herd, reported, backlog)
    invariant every key: Int {
      if not _rest.rows_left().has(key) and log.pages.row(key) is some(page) {
        every milking in page {
          if falls_in(load, milking) { tally.has(herd, reported, milking.tag, stamp_of(milking)) }
        }
      }
    }

    row.read(page => {
      prove log.pages.row(row.key()) is some(saved) and identical(saved, page)

      tally.add(load, herd, reported, backlog, page)
    })
  }

  var done = 0
  while done < backlog.milkings.size {
    // The same holds of the saved milkings, and of the unsaved ones so far.
    invariant 0 <= done <= backlog.milkings.size and tally.is_fair(load, herd, reported, backlog)
    invariant every milking: Milking {
      if (log.has(milking) or backlog.milkings[..done].has(milking)) and falls_in(load, milking) {
        tally.has(herd, reported, milking.tag, stamp_of(milking))
      }
    }

    part = backlog.milkings[done..].first_items(backlog_part_size)
    tally.add(load, herd, reported, backlog, part)
    done += part.size
  }

  tally.judge_batch(herd, reported)
  tally
}

fn Tally.add(
  edit self,
  load: Load,
  herd: Herd,
  reported: Unsaved,
  backlog: Backlog,
  milkings: [Milking],
) {
  proved require @is_fair(load, herd, reported, backlog)
  proved require every milking in milkings {
    herd.tank.log.has(milking) or backlog.milkings.has(milking)
  }

  claim @is_fair(load, herd, reported, backlog)
  claim every tag: Tag, stamp: Stamp {
    if (old self).has(herd, reported, tag, stamp) { @has(herd, reported, tag, stamp) }
  }

  claim every milking in milkings {
    if falls_in(load, milking) { @has(herd, reported, milking.tag, stamp_of(milking)) }
  }

  add_times(edit @batch, load, milkings)
  @batch_milkings += milkings.size
  if @batch_milkings >= @batch_size.milkings or @batch.size >= @batch_size.cows {
    @judge_batch(herd, reported)
  }
}

fn add_times(edit times: Times, load: Load, milkings: [Milking]) {
  claim every tag: Tag, stamp: Stamp {
    lists(times, tag, stamp)
      == (lists(old times, tag, stamp) or any milking in milkings {
        milking.tag == tag and stamp_of(milking) == stamp and falls_in(load, milking)
      })
  }

  for milking in milkings {
    if load.has(milking) {
      times.get_or_insert(milking.tag, []).push(Stamp { number: milking.number, at: milking.at })
    }
  }
}

fn Tally.judge_batch(edit self, herd: Herd, reported: Unsaved) {
  claim @batch.is_empty()
  claim every tag: Tag {
    @spoiled.has(tag)
      == ((old @spoiled).has(tag)
        or ((old @batch).get(tag) is some(stamps) and any_treated(herd, reported, tag, stamps)))
  }

  claim every tag: Tag {
    @suspect.has(tag)
      == ((old @suspect).has(tag)
        or ((old @batch).get(tag) is some(stamps)
          and not any_treated(herd, reported, tag, stamps)
          and any_suspected(herd, reported, tag, stamps)))
  }

  for tag, stamps in @batch {
    match harm_of(herd, reported, tag, stamps) {
      :spoiled => _ = @spoiled.add(tag)
      :suspect => _ = @suspect.add(tag)
      :harmless => {}
    }

    @cows.add(herd, tag)
  }

  @batch.clear()
  @batch_milkings = 0
}

// ## What a sale does to the verdicts
// Nothing calls these. Each is here so that its claim is proved.

// A removal changes nothing that a verdict says of any milking.
pub fn removal_keeps_verdicts(
  herd: Herd,
  reported: Unsaved,
  sold: Tag,
  milking: Milking,
) -> ProofOnly<Bool> {
  claim result

  var later = copy herd

  // allow(lost-edit): this is a dry run, for the claim.
  _ = later.remove(sold)
  proof_only(is_judged_alike(herd, later, reported, milking))
}

// Nor does passing a tag on, once its reports and the milking have been saved.
pub fn reuse_keeps_verdicts(
  herd: Herd,
  reported: Unsaved,
  tag: Tag,
  milking: Milking,
) -> ProofOnly<Bool> {
  require not reported.has(tag) and milking.number < herd.tank.log.count
  claim result

  var later = copy herd

  // allow(lost-edit): this is a dry run, for the claim.
  _ = later.register(tag)
  proof_only(is_judged_alike(herd, later, reported, milking))
}

spec fn is_judged_alike(a: Herd, b: Herd, reported: Unsaved, milking: Milking) -> Bool {
  tag = milking.tag
  stamp = stamp_of(milking)
  is_treated(a, reported, tag, stamp) == is_treated(b, reported, tag, stamp)
    and is_doubted(a, reported, tag, stamp.number) == is_doubted(b, reported, tag, stamp.number)
    and is_inside_tag_treatment(a, reported, tag, stamp.at)
      == is_inside_tag_treatment(b, reported, tag, stamp.at)
}

// ## Terms for the steps of the proofs

spec fn lists(times: Times, tag: Tag, stamp: Stamp) -> Bool {
  times.get(tag) is some(stamps) and stamps.has(stamp)
}

// The tag is named for whatever is wrong with this milking.
spec fn Tally.has_judged(self, herd: Herd, reported: Unsaved, tag: Tag, stamp: Stamp) -> Bool {
  @spoiled.has(tag)
    or (not is_treated(herd, reported, tag, stamp)
      and (@suspect.has(tag) or not is_suspected(herd, reported, tag, stamp)))
}

spec fn Tally.has(self, herd: Herd, reported: Unsaved, tag: Tag, stamp: Stamp) -> Bool {
  lists(@batch, tag, stamp) or @has_judged(herd, reported, tag, stamp)
}

// Each tag is named for a milking in this load, and the batch has no other load's.
spec fn Tally.is_fair(self, load: Load, herd: Herd, reported: Unsaved, backlog: Backlog) -> Bool {
  (every tag in @spoiled {
    any stamp: Stamp {
      was_milked(load, herd.tank.log, backlog, tag, stamp)
        and is_treated(herd, reported, tag, stamp)
    }
  })
    and (every tag in @suspect {
      any stamp: Stamp {
        was_milked(load, herd.tank.log, backlog, tag, stamp)
          and is_suspected(herd, reported, tag, stamp)
      }
    })
    and every tag: Tag, stamp: Stamp {
      if lists(@batch, tag, stamp) { was_milked(load, herd.tank.log, backlog, tag, stamp) }
    }
}
