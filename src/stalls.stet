// Handles one stall's connection. Its session belongs to the connection, and ends with it.
import net
import server/listener
import ./clocks
import ./herd { database }
import ./interlock
import ./reports { Reports }
import ./session { Session }
import ./stall_protocol { Reason, Reply }

const max_line_size = 256

// The connection outlasts an expired session, so that the stall can be told why and open another.
pub const options: listener.Options = listener.Options {
  idle_timeout: 5m,
  request_read_timeout: 5s,
  shutdown_timeout: 4s,
}

pub fn handle_connection(edit connection: listener.Connection, start: clocks.Start) {
  // A stall is only sent a TANK that the interlock has just decided on.
  claim before send(_, sent) {
    if sent is :tank(_) { last interlock.respond returned sent }
  }

  var session: Session? = none
  loop {
    connection.mark_idle()
    line = connection.read_line(max_line_size) catch :closed {
      // A line that was cut short may hold only part of a tag.
      if connection.buffered_size() > 0 { send(edit connection, :divert(none, :garbled)) }
      return
    }

    // Nothing may wait between reading the herd and sending, or a treatment could be acknowledged
    // in between.
    reply =
      interlock.respond(edit session, line, database.state(), Reports.latest_ends(), start.now())
    send(edit connection, reply)
    if session is some(open) and reply is not :alive {
      Log.line("stall {open.stall} was told {reply.line().trim_end()}")
    }

    // Noise can split one request into two lines. If both were answered, the stall would take each
    // later reply for the answer to the request after it.
    if reply is :divert(_, :garbled) { return }
  }
}

fn send(edit connection: listener.Connection, reply: Reply) {
  connection.send(reply.line())
  connection.flush()  // A reply that's held back could be out of date when it's sent.
}

pub fn send_goodbye(socket: net.Conn, ending: listener.EndReason) {
  reason: Reason = match ending {
    :too_long => :garbled
    :idle => :timed_out
    :full => :busy
    :draining => :shutting_down
    :stopped(_) | :closed | :aborted => return  // The stall is gone, or is partway through a reply.
  }

  _ = Net.write(socket, Reply.divert(none, reason).line())
}
