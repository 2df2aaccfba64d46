// What both ports do with a line that's garbled, too long, too slow or of another protocol.
import server/scenarios { close, connect_to, wait, write_bytes }
import ./steps {
  ask, check, connect_manager, listen, manager_port, open_session, register, send, token,
  with_server,
}

with scenarios

// ## Garbled and unfinished lines

test "a garbled request gets one diversion, and the connection is closed" {
  with_server(() => {
    open_session("stall")
    not_text: List<u8> = [0xff, 0, 0xfe]
    garbled = each(not_text, concat([each("", "PI\nNG", "REGISTER 12", "x".repeat(300))]))
    reply = write_bytes("stall", concat([garbled, "\nPING\n"]), 1s)
    expect reply.bytes() == "DIVERT ? garbled\n"
    expect reply.is_closed()
  })
}

test "a control character in place of a space garbles a request" {
  with_server(() => {
    register("7")
    open_session("stall")
    expect send("stall", each("MILK 7\r", "MILK\t7", " MILK  7 ")) == "TANK 7"

    noise = Char(each(u8('\r'), 0x0b, 0x0c))
    expect send("stall", "MILK{noise}7") == "DIVERT ? garbled"
    check("REGISTER{noise}8", "ERR garbled")
    expect ask("8") == "DIVERT 8 unknown-cow"
  })
}

test "a garbled line closes the manager's connection, and the lines after it aren't run" {
  with_server(() => {
    garbled = each("BUY 12", "x".repeat(2000))
    reply = write_bytes("manager", "{garbled}\nREGISTER 12\n", 1s)
    expect reply.bytes() == "ERR garbled\n"
    expect reply.is_closed()

    connect_manager("second")
    expect send("second", "REGISTER 12?") == "ERR bad-tag"
    expect send("second", "REGISTER 12") == "OK 12 registered"
  })
}

test "a request that's never finished gets a diversion" {
  with_server(() => {
    open_session("stall")
    expect write_bytes("stall", "PI", 6s).bytes() == "DIVERT ? timed-out\n"
  })
}

test "a command that's cut short isn't run" {
  with_server(() => {
    expect write_bytes("manager", "REGISTER 1", 100ms).bytes() == ""
    close("manager")
    expect ask("1") == "DIVERT 1 unknown-cow"
  })
}

// ## Limits

test "a stall's line may have 256 bytes besides its ending, and no more" {
  with_server(() => {
    register("12")
    open_session("stall")
    ending = each("", "\r")
    expect send("stall", "MILK 12".pad_end(256) + ending) == "TANK 12"
    expect send("stall", "MILK 12".pad_end(257) + ending) == "DIVERT ? garbled"
  })
}

test "the manager's line may have 1,024 bytes besides its ending, and no more" {
  with_server(() => {
    ending = each("", "\r")
    check("REGISTER 12".pad_end(1024) + ending, "OK 12 registered")
    check("REGISTER 13".pad_end(1025) + ending, "ERR garbled")
    expect ask("13") == "DIVERT 13 unknown-cow"

    connect_to("manager", manager_port)
    check("LOGIN {token}".pad_end(1024) + ending, "OK")
    connect_to("manager", manager_port)
    check("LOGIN {token}".pad_end(1025) + ending, "ERR garbled")
  })
}

test "a stall is dropped after 5 minutes of silence" {
  with_server(() => {
    open_session("stall")
    wait(1m)
    expect send("stall", "PING") == "DIVERT ? session-expired"
    expect listen("stall", 5m - 1s) == ("", false)
    expect listen("stall", 2s) == ("DIVERT ? timed-out\n", true)
  })
}

test "the manager is dropped after 30 minutes of silence" {
  set_time_limit(120s)
  with_server(() => {
    wait(1m)
    register("12")
    expect listen("manager", 30m - 1s) == ("", false)
    expect listen("manager", 2s) == ("", true)
  })
}

test "a stall has 5 seconds to finish a line, even if it keeps sending" {
  with_server(() => {
    open_session("stall")
    for part in ["P", "I", "N"] { expect write_bytes("stall", part, 1500ms).bytes() == "" }
    expect listen("stall", 1s) == ("DIVERT ? timed-out\n", true)
  })
}

test "the manager has a minute to finish a line" {
  with_server(() => {
    expect not write_bytes("manager", "REGISTER 12", 59s).is_closed()
    expect listen("manager", 2s) == ("", true)
    expect ask("12") == "DIVERT 12 unknown-cow"
  })
}

// ## Other protocols

test "a first line that looks like HTTP gets a diversion too" {
  with_server(() => {
    connect_to("stall", scenarios.port)
    expect send("stall", each("MILK 12 HTTP/1.1", "GET / HTTP/1.1\r")) == "DIVERT ? garbled"
  })
}

// A browser can be made to send any method, including the name of a command.
type Method = get | post | options | hello | ping | milk | login | register

// The first line from a device that's been pointed at the wrong port, or from a web page.
type Opening = http(Method, path: u16) | tls([u8; 8]) | stun([u8; 12]) | noise(u8, [u8; 8])

fn Opening.bytes(self) -> List<u8> {
  tls_header: [u8] = [0x16, 3, 1, 0, 15, 1, 0, 0, 11, 3, 3]
  stun_header: [u8] = [0, 1, 0, 0, 0x21, 0x12, 0xa4, 0x42]
  match self {
    :http(method, path) => concat(["{method.name.upper_ascii()} /{path} HTTP/1.1\r"])
    :tls(rest) => concat([tls_header, rest])
    :stun(rest) => concat([stun_header, rest])
    :noise(first, rest) => concat([[first | 0x80], rest])
  }
}

test "whatever a connection opens with, it's refused in words and nothing after it is run" (
  opening: Opening,
) {
  with_server(() => {
    connect_to("stall", scenarios.port)
    reply = write_bytes("stall", concat([opening.bytes(), "\nHELLO a\nMILK 12\n"]), 1s)
    expect reply.bytes() == "DIVERT ? garbled\n" and reply.is_closed()

    connect_to("stranger", manager_port)
    commands = "\nLOGIN {token}\nREGISTER 12\n"
    refusal = write_bytes("stranger", concat([opening.bytes(), commands]), 1s)
    expect refusal.bytes() == "ERR login-required\n" and refusal.is_closed()
    expect ask("12") == "DIVERT 12 unknown-cow"
  })
}
