// Decides what a stall is told. Nothing here waits or uses a port.
import ./session { Session }
import ./stall_protocol { Reply }

// Answers one line from a stall. `session` is none until the stall has opened one.
pub fn respond(edit session: Session?, line: [u8], now: MonotonicTime) -> Reply {
  claim (result == :divert(:garbled)) == (stall_protocol.parse(line) is none)

  request = stall_protocol.parse(line) else return :divert(:garbled)
  match request {
    :hello(stall) => {
      session = Session(stall, now)
      :alive
    }
    :ping => {
      edit open = session else return :divert(:no_session)
      if open.heartbeat(now) { :alive } else { :divert(:session_expired) }
    }
  }
}
