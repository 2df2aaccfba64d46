// A stall's session, which lasts while its heartbeats keep coming. It's timed by the monotonic
// clock, so setting the machine's date doesn't affect it.
import ./names { Name }

pub const timeout = 15s

pub type Session { pub readonly stall: Name, pub readonly last_heartbeat: MonotonicTime }

// Opening a session counts as its first heartbeat.
pub fn Session.new(stall: Name, now: MonotonicTime) -> Session {
  Session { stall, last_heartbeat: now }
}

pub fn Session.is_live(self, now: MonotonicTime) -> Bool { now - @last_heartbeat < timeout }

// Returns false if the heartbeat came too late, in which case the session stays expired.
pub fn Session.heartbeat(edit self, now: MonotonicTime) -> Bool {
  claim result == (now - old @last_heartbeat < 15s)
  claim @last_heartbeat == if result { now } else { old @last_heartbeat }

  if not @is_live(now) { return false }
  @last_heartbeat = now
  true
}

test "a session is live for just under 15 seconds after a heartbeat" {
  opened = Clock.monotonic()
  var session = Session("stall", opened)
  expect session.heartbeat(opened + 10s)
  expect session.is_live(opened + 25s - 1us)
  expect not session.heartbeat(opened + 25s)
  expect not session.is_live(opened + 25s)
}
