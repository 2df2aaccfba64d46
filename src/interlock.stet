// Decides what a stall is told. Nothing here waits or uses a port.
import ./clocks { Now }
import ./grammar { asks_about, is_garbled, is_hello, is_ping }
import ./herd { Herd }
import ./names { Tag }
import ./reports { Unsaved }
import ./session { Session }
import ./stall_protocol { Reason, Reply }
import ./treatments { Treatment }

// Answers one line from a stall. `session` is none until the stall has opened one.
pub fn respond(
  edit session: Session?,
  line: [u8],
  herd: Herd,
  reported: Unsaved,
  now: Now,
) -> Reply {
  // Milk goes to the tank only in answer to a question about that cow, and only if it's safe.
  claim if result is :tank(tag) {
    asks_about(line, tag) and is_live(old session, now) and is_clear(herd, reported, tag, now)
  }

  // Good milk isn't thrown away, and any other is diverted. Either reply names the cow.
  claim if grammar.is_question(line) {
    match result {
      :tank(_) => true
      :divert(some(tag), _) => asks_about(line, tag)
        and not (is_live(old session, now) and is_clear(herd, reported, tag, now))
      :divert(none, _) | :alive => false
    }
  }

  // The time that a stall is given is the moment when her milk will be clear.
  claim if result is :divert(some(tag), :withheld(until)) {
    now.date < until
      and is_clear_at(herd, reported, tag, until.micros())
      and not is_clear_at(herd, reported, tag, until.micros() - 1)
  }

  // This reason invites a restart, so it's only given if she's clear by the machine's date.
  claim if result is :divert(some(tag), :clock_jumped) {
    is_clear_at(herd, reported, tag, now.date.micros())
  }

  // A doubt is given as the reason, unless the session or an unsaved treatment is.
  claim if result is :divert(some(tag), reason) {
    match reason {
      :refused_treatment => is_in_doubt(herd, reported, tag) and is_live(old session, now)
      :withheld(_) | :clock_jumped => not is_in_doubt(herd, reported, tag)
      else => true
    }
  }

  claim (result is :divert(_, :garbled)) == is_garbled(line)
  claim if is_garbled(line) { result == :divert(none, :garbled) }

  // Only HELLO and PING touch the session, so asking doesn't prolong it.
  claim is_hello(line) or is_ping(line) or session == old session

  // Only HELLO makes a session live that wasn't.
  claim if is_live(session, now) { is_live(old session, now) or is_hello(line) }

  // A session's 15 seconds only ever start again from the present.
  claim if session is some(open) {
    session == old session or open.last_heartbeat == now.monotonic
  }

  // They do start again at each HELLO, and at each PING that's in time. Only those get an OK.
  spec renews = is_hello(line) or (is_ping(line) and is_live(old session, now))
  claim (result is :alive) == renews
  claim if renews {
    session is some(open) and open.last_heartbeat == now.monotonic
  }

  request = stall_protocol.parse(line) else return :divert(none, :garbled)
  match request {
    :hello(stall) => {
      session = Session(stall, now.monotonic)
      :alive
    }
    :ping => {
      edit open = session else return :divert(none, :no_session)
      if open.heartbeat(now.monotonic) { :alive } else { :divert(none, :session_expired) }
    }
    :milk(tag) => {
      reason = reason_to_divert(session, tag, herd, reported, now) else return :tank(tag)
      :divert(tag, reason)
    }
  }
}

fn reason_to_divert(
  session: Session?,
  tag: Tag,
  herd: Herd,
  reported: Unsaved,
  now: Now,
) -> Reason? {
  open = session else return :no_session
  if not open.is_live(now.monotonic) { return :session_expired }

  record = herd.registered_record(tag) else return :unknown_cow

  // A reported period that outlasts her saved ones is missing from the disk. That's said first,
  // since it decides when she's clear, and a restart would forget it.
  if reported.get(tag) is some(report)
      and report.treatments.map(treatment => treatment.ends()).max() is some(end)
      and end > min(now.date, now.counted_date)
      and record.treatments.all(saved => saved.ends() < end) {
    return :unsaved_treatment
  }

  if reports.is_in_doubt(reported, tag, record.doubt) { return :refused_treatment }
  if record.withheld_until(now.date) is some(until) { return :withheld(until) }
  if record.withheld_until(now.counted_date) is not none { return :clock_jumped }

  none
}

// ## What a sale does to the answers
// Nothing calls these. Each is here so that its claim is proved.

// After a removal, that tag is diverted, and the answer about any other is just as it was.
pub fn removal_diverts_her_alone(
  session: Session?,
  sold: Tag,
  asked: Tag,
  herd: Herd,
  reported: Unsaved,
  now: Now,
) -> ProofOnly<Bool> {
  claim result

  var later = copy herd

  // allow(lost-edit): this is a dry run, for the claim.
  _ = later.remove(sold)
  reason = reason_to_divert(session, asked, later, reported, now)
  earlier_reason = reason_to_divert(session, asked, herd, reported, now)
  proof_only(if asked == sold { reason is not none } else { reason == earlier_reason })
}

// Removing a cow and registering her tag again is no way around a period or a doubt.
pub fn reuse_lets_no_more_milk_in(
  session: Session?,
  tag: Tag,
  herd: Herd,
  reported: Unsaved,
  now: Now,
) -> ProofOnly<Bool> {
  claim result

  var later = copy herd

  // allow(lost-edit): this is a dry run, for the claim.
  if later.remove(tag) { _ = later.register(tag) }
  reason = reason_to_divert(session, tag, later, reported, now)
  proof_only(reason == reason_to_divert(session, tag, herd, reported, now))
}

// ## The terms of the claims
// These are written from the spec, and share no helper with the code that they check.

spec fn is_live(session: Session?, now: Now) -> Bool {
  session is some(open) and now.monotonic - open.last_heartbeat < 15s
}

// She's clear by both clocks, and isn't in doubt.
spec fn is_clear(herd: Herd, reported: Unsaved, tag: Tag, now: Now) -> Bool {
  is_clear_at(herd, reported, tag, now.date.micros())
    and is_clear_at(herd, reported, tag, now.counted_date.micros())
    and not is_in_doubt(herd, reported, tag)
}

// She has a refusal, whether it was saved or only reported, that no saved treatment came after.
pub spec fn is_in_doubt(herd: Herd, reported: Unsaved, tag: Tag) -> Bool {
  unsaved_refusal = if reported.get(tag) is some(report) { report.doubt.refused } else { 0 }

  herd.cows.row(tag) is some(record)
    and record.doubt.corrected < max(record.doubt.refused, unsaved_refusal)
}

// She's registered, and every one of her withdrawal periods has ended by this time, whether it was
// saved or only reported.
spec fn is_clear_at(herd: Herd, reported: Unsaved, tag: Tag, micros: Int) -> Bool {
  reports_have_ended = if reported.get(tag) is some(report) {
    have_ended(report.treatments, micros)
  } else {
    true
  }

  reports_have_ended
    and herd.cows.row(tag) is some(record)
    and not record.is_removed
    and have_ended(record.treatments, micros)
}

spec fn have_ended(treatments: [Treatment], micros: Int) -> Bool {
  every treatment in treatments {
    treatment.last_dose.micros() + treatment.withdrawal.micros() <= micros
  }
}
