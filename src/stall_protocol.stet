// What a stall sends, and what it's told.
import ./names { Name }
import ./session

pub type Request = hello(stall: Name) | ping

pub type Reply = alive | divert(Reason)

// Why milk has to be diverted. README.md explains each one.
pub type Reason = no_session | session_expired | garbled | timed_out | busy | shutting_down

// Returns none if the line is garbled.
pub fn parse(line: [u8]) -> Request? {
  match (try line.utf8()).words().list() {
    ["HELLO", stall] => :hello(try Name.of(stall))
    ["PING"] => :ping
    else => none
  }
}

pub fn Reply.line(self) -> Text {
  match self {
    :alive => "OK {session.timeout.seconds()}\n"
    :divert(reason) => "DIVERT ? {reason.words()}\n"
  }
}

fn Reason.words(self) -> Text {
  match self {
    :no_session => "no-session"
    :session_expired => "session-expired"
    :garbled => "garbled"
    :timed_out => "timed-out"
    :busy => "busy"
    :shutting_down => "shutting-down"
  }
}

expect parse("HELLO left-3") == :hello("left-3")
expect parse(each("", "HELLO", "HELLO a b", "PING 1", "ping", "REGISTER 12")) is none
