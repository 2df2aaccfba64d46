// Handles one stall's connection. Its session belongs to the connection, and ends with it.
import net
import server/config
import server/listener { Connection }
import ./clocks
import ./interlock
import ./keeper
import ./memory
import ./milk_book { Milkings }
import ./names { Tag }
import ./records { Records }
import ./reports { Reports }
import ./session { Session }
import ./stall_protocol { Reason, Reply }

const max_line_size = 256

// The connection outlasts an expired session, so that the stall can be told why and open another.
pub const options: listener.Options = listener.Options {
  idle_timeout: 5m,
  request_read_timeout: 5s,
  shutdown_timeout: 4s,
  // A line of HTTP needs its diversion too. It's garbled, so nothing after it is read.
  http: true,
}

pub fn handle_connection(edit connection: Connection, start: clocks.Start) {
  // Each decision is given the line that has just been read, and the records, the reports and the
  // time as they were after it arrived.
  claim before interlock.respond(_, line, herd, reported, now) {
    last Connection.read_line returned received
      and received == line
      and after Connection.read_line returned _ {
        last Records.saved returned saved
          and identical(saved, herd)
          and last Reports.unsaved returned unsaved
          and identical(unsaved, reported)
          and last clocks.Start.now(start) returned now
      }
  }

  // A connection starts with no session, and only the interlock changes it.
  claim before interlock.respond(given, _, _, _, _) {
    if interlock.respond never called {
      given is none
    } else {
      last interlock.respond(left) returned _ and left == given
    }
  }

  // A stall is only sent a TANK that the interlock has just decided on.
  claim before send(_, sent) {
    if sent is :tank(_) { last interlock.respond returned sent }
  }

  // Each TANK is recorded before it's sent, at the date of its decision, and no other answer is.
  claim before send(_, sent) {
    if sent is :tank(tag) {
      after interlock.respond returned _ { record_milking(tag, _) returned _ }
    }
  }

  claim before record_milking(tag, at) {
    last interlock.respond(_, _, _, _, now) returned :tank(decided)
      and decided == tag
      and now.date == at
  }

  // A stall changes nothing else.
  claim never uses keeper.Changes

  // What goes on the wire is the decision on the latest line, or a refusal of one that's cut short.
  claim before Connection.send(_, bytes) {
    if Connection.read_line failed _ {
      bytes == "DIVERT ? garbled\n"
    } else {
      after Connection.read_line returned _ {
        last interlock.respond returned reply and bytes == reply.line()
      }
    }
  }

  // Replies stay in step with requests. Each line gets one, which is flushed before the next line
  // is read, and nothing is read after a garbled line.
  claim before Connection.read_line {
    Connection.send.calls.size == Connection.read_line.calls.size
      and after Connection.send returned _ { Connection.flush returned _ }
      and interlock.respond never returned :divert(_, :garbled)
  }

  claim before send { send.calls.size < Connection.read_line.calls.size }

  // The last line is answered too, unless the connection fails.
  claim if succeeds {
    after Connection.read_line returned _ { Connection.send returned _ }
  }

  // Nothing else waits, or a treatment could be acknowledged between reading the herd and sending.
  claim never uses Connection.flush except [Connection.read_line, send]
  claim never uses Timer except [Connection.read_line, Connection.send, Connection.flush]
  claim never uses network except [Connection.read_line, Connection.send, Connection.flush]
  claim never uses tasks except [
    Connection.read_line,
    Connection.send,
    Connection.flush,
    Connection.mark_idle,
    config.has_memory_for_growth,
  ]

  var session: Session? = none
  loop {
    connection.mark_idle()
    line = connection.read_line(max_line_size) catch :closed {
      // A line that was cut short may hold only part of a tag.
      if connection.buffered_size() > 0 { send(edit connection, :divert(none, :garbled)) }
      return
    }

    now = start.now()
    reply = interlock.respond(edit session, line, Records.saved(), Reports.unsaved(), now)
    if reply is :tank(tag) { record_milking(tag, now.date) }
    send(edit connection, reply)
    if reply is not :alive { log_reply(session, reply) }

    // Noise can split one request into two lines. If both were answered, the stall would take each
    // later reply for the answer to the request after it.
    if reply is :divert(_, :garbled) { return }
  }
}

fn record_milking(tag: Tag, at: Moment) {
  claim Milkings.add(tag, at) called or Milkings.add_loss(_, at) called

  waiting = Milkings.unsaved().milkings.size
  if memory.has_room_for_milking(waiting) {
    Milkings.add(tag, at)
  } else {
    Milkings.add_loss(Records.saved().tank.loads.open.number, at)
    Log.line("memory is short, so a milking of cow {tag} isn't kept")
  }
}

fn send(edit connection: Connection, reply: Reply) {
  claim before Connection.send { Connection.flush never called }

  connection.send(reply.line())
  connection.flush()  // A reply that's held back could be out of date when it's sent.
}

fn log_reply(session: Session?, reply: Reply) {
  line = reply.line()
  match session {
    some(open) => Log.line("stall {open.stall} was told {line.trim_end()}")
    none => Log.line("a stall with no session was told {line.trim_end()}")
  }
}

pub fn send_goodbye(socket: net.Conn, ending: listener.EndReason) {
  claim before Net.write(_, bytes) { bytes.starts_with("DIVERT") }

  reason: Reason = match ending {
    :too_long => :garbled
    :idle => :timed_out
    :full => :busy
    :draining => :shutting_down
    :stopped(_) | :closed | :aborted => return  // The stall is gone, or is partway through a reply.
  }

  _ = Net.write(socket, Reply.divert(none, reason).line())
}
