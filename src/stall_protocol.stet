// What a stall sends, and what it's told.
import time
import ./grammar
import ./names { Name, Tag }
import ./request_line
import ./session

pub type Request = hello(stall: Name) | ping | milk(Tag)

// An answer about a cow repeats her tag, so that a stall can check that it was heard correctly.
pub type Reply = alive | tank(Tag) | divert(Tag?, Reason)

// Why milk has to be diverted. README.md explains each one.
pub type Reason =
  | withheld(until: Moment)
  | clock_jumped
  | refused_treatment
  | unsaved_treatment
  | unknown_cow
  | no_session
  | session_expired
  | garbled
  | timed_out
  | busy
  | shutting_down

// Returns none if the line is garbled.
pub fn parse(line: [u8]) -> Request? {
  claim (result is none) == grammar.is_garbled(line)
  claim (result is some(:hello(_))) == grammar.is_hello(line)
  claim (result is some(:ping)) == grammar.is_ping(line)
  claim if result is some(:milk(tag)) { grammar.asks_about(line, tag) }

  match try request_line.words(line) {
    ["HELLO", stall] => :hello(try Name.of(stall))
    ["PING"] => :ping
    ["MILK", tag] => :milk(try names.parse_tag(tag))
    else => none
  }
}

pub fn Reply.line(self) -> Text {
  claim result.starts_with("TANK") == (self is :tank(_))
  claim if self is :tank(tag) { result == "TANK {tag}\n" }
  claim result.starts_with("DIVERT") == (self is :divert(_, _))
  claim (result == "DIVERT ? garbled\n") == (self is :divert(none, :garbled))

  // It's exactly one line, so a stall can't take part of it for the answer to its next question.
  claim result.ends_with("\n") and every i, c in result.bytes { c != '\n' or i == result.size - 1 }

  match self {
    :alive => "OK {session.timeout.seconds()}\n"
    :tank(tag) => "TANK {tag}\n"
    :divert(some(tag), reason) => "DIVERT {tag} {reason.words()}\n"
    :divert(none, reason) => "DIVERT ? {reason.words()}\n"
  }
}

fn Reason.words(self) -> Text {
  match self {
    :withheld(until) => "withheld {time.format(until)}"
    :clock_jumped => "clock-jumped"
    :refused_treatment => "refused-treatment"
    :unsaved_treatment => "unsaved-treatment"
    :unknown_cow => "unknown-cow"
    :no_session => "no-session"
    :session_expired => "session-expired"
    :garbled => "garbled"
    :timed_out => "timed-out"
    :busy => "busy"
    :shutting_down => "shutting-down"
  }
}

expect parse("HELLO left-3") == :hello("left-3")
expect parse(each("", "HELLO", "HELLO a b", "PING 1", "ping", "REGISTER 12")) is none
expect parse("MILK uk12") == :milk("UK12")
expect parse(each("MILK", "MILK 1 2", "MILK 12?", "MILK12")) is none
expect parse(each("MILK\r7", "MILK 7\r", "MILK é", "HELLO é", "milk 7")) is none
