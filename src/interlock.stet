// Decides what a stall is told. Nothing here waits or uses a port.
import ./clocks { Now }
import ./herd { Herd }
import ./names { Tag }
import ./reports { ReportedEnds }
import ./session { Session }
import ./stall_protocol { Reason, Reply }

// Answers one line from a stall. `session` is none until the stall has opened one.
pub fn respond(
  edit session: Session?,
  line: [u8],
  herd: Herd,
  reported: ReportedEnds,
  now: Now,
) -> Reply {
  spec request = stall_protocol.parse(line)

  // Milk goes to the tank only in answer to a question about that cow, and only if it's safe.
  claim if result is :tank(tag) {
    request == :milk(tag) and is_live(old session, now) and is_clear(herd, reported, tag, now)
  }

  // Good milk isn't thrown away, and any other is diverted. Asking doesn't prolong the session.
  claim if request is some(:milk(tag)) {
    if is_live(old session, now) and is_clear(herd, reported, tag, now) {
      result == :tank(tag)
    } else {
      result is :divert(some(diverted), _) and diverted == tag
    }
  }

  claim if request is none | some(:milk(_)) { session == old session }

  // Only HELLO makes a session live that wasn't.
  claim if is_live(session, now) { is_live(old session, now) or request is some(:hello(_)) }

  // A session's 15 seconds only ever start again from the present.
  claim if session is some(open) {
    session == old session or open.last_heartbeat == now.monotonic
  }

  claim if request is none { result == :divert(none, :garbled) }

  parsed = stall_protocol.parse(line) else return :divert(none, :garbled)
  match parsed {
    :hello(stall) => {
      session = Session(stall, now.monotonic)
      :alive
    }
    :ping => {
      edit open = session else return :divert(none, :no_session)
      if open.heartbeat(now.monotonic) { :alive } else { :divert(none, :session_expired) }
    }
    :milk(tag) => {
      reason = reason_to_divert(session, tag, herd, reported, now) else return :tank(tag)
      :divert(tag, reason)
    }
  }
}

fn reason_to_divert(
  session: Session?,
  tag: Tag,
  herd: Herd,
  reported: ReportedEnds,
  now: Now,
) -> Reason? {
  open = session else return :no_session
  if not open.is_live(now.monotonic) { return :session_expired }

  cow = herd.cows.get(tag) else return :unknown_cow
  if cow.withheld_until(now.date) is some(until) { return :withheld(until) }
  if cow.withheld_until(now.counted_date) is not none { return :clock_jumped }

  // Her saved periods have all ended, so one that hasn't is missing from the disk.
  if reported.get(tag) is some(end) and end > min(now.date, now.counted_date) {
    return :unsaved_treatment
  }

  none
}

// ## The terms of the claims
// These are written from the spec, and share no helper with the code that they check.

spec fn is_live(session: Session?, now: Now) -> Bool {
  session is some(open) and now.monotonic - open.last_heartbeat < 15s
}

// She's registered, and every one of her withdrawal periods has ended by both clocks, whether it
// was saved or only reported.
spec fn is_clear(herd: Herd, reported: ReportedEnds, tag: Tag, now: Now) -> Bool {
  reports_have_ended = if reported.get(tag) is some(end) {
    has_passed(end.micros(), now)
  } else {
    true
  }

  reports_have_ended and herd.cows.row(tag) is some(cow) and every treatment in cow.treatments {
    has_passed(treatment.last_dose.micros() + treatment.withdrawal.micros(), now)
  }
}

spec fn has_passed(micros: Int, now: Now) -> Bool {
  micros <= now.date.micros() and micros <= now.counted_date.micros()
}
