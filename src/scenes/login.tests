// Who may act as the manager, and which tokens the server starts with.
import fake_net
import server/scenarios {
  checkpoint, connect_to, count_writes_containing, send_sigterm, start, wait, write_bytes,
}
import ./steps {
  ask, check, connect_manager, manager_port, register, send, token, treat_12, treated_12,
  with_server,
}

with scenarios

// ## Logging in

test "nothing is run for a client who hasn't given the manager's token" {
  with_server(() => {
    since = checkpoint()
    (first_line, refusal) = each(
      ("REGISTER 12", "ERR login-required\n"),
      ("LOAD", "ERR login-required\n"),
      ("LOGIN", "ERR login-required\n"),
      ("LOGIN {token}x", "ERR bad-token\n"),
      ("LOGIN {token.first_bytes(token.size - 1)}", "ERR bad-token\n"),
      ("LOGIN {token.upper_ascii()}", "ERR bad-token\n"),
      ("LOGIN ann", "ERR bad-token\n"),
      ("LOGIN ann {token}", "ERR login-required\n"),
    )
    connect_to("stranger", manager_port)
    reply = write_bytes("stranger", "{first_line}\nREGISTER 12\n", 1s)
    expect reply.bytes() == refusal
    expect reply.is_closed()
    expect ask("12") == "DIVERT 12 unknown-cow"
    expect since.places_reached(token) == []
  })
}

test "the manager's token is neither logged nor saved" {
  with_server(() => {
    since = checkpoint()
    connect_manager("manager")
    register("12")
    check(treat_12, treated_12)
    check("LOGIN {token}", "ERR garbled")
    expect send("stall", "LOGIN {token}") == "DIVERT ? garbled"
    expect since.places_reached(token) == []
    expect count_writes_containing(token) == 0
  })
}

// Sends this from a public address, and returns all that arrives before the server hangs up. A
// scene's own connections are local, and so may guess at the token without limit.
fn send_from_afar(request: Str) -> Text {
  fake_net.at(fake_net.nth_address(1))
  :ok(socket) = Net.connect("127.0.0.1", manager_port) else panic("couldn't connect")
  expect Net.write(socket, request) is :sent
  Net.shutdown(socket)

  var received = List<u8>()
  while Net.read(socket, edit received, 1024) is :ok(_) {}
  received.utf8_lossy()
}

test "a stranger who keeps guessing is told to try later, and can't lock the manager out" {
  with_server(() => {
    guess = "LOGIN guess\nREGISTER 12\n"
    for _ in 0..30 { expect send_from_afar(guess) == "ERR bad-token\n" }
    expect send_from_afar(guess) == "ERR try-later\n"
    expect send_from_afar("LOGIN {token}\nREGISTER 12\n") == "OK\nOK 12 registered\n"

    wait(2s)
    expect send_from_afar(guess) == "ERR bad-token\n"
    expect send_from_afar(guess) == "ERR try-later\n"
  })
}

// ## Tokens at startup

// Restarts the server with this MANAGER_TOKENS. Checks that it either lets each of `tokens` log in
// or fails to start, and that it shows none of them.
fn check_start(setting: Str, tokens: [Text], should_start: Bool) {
  with_server(() => {
    send_sigterm()
    since = checkpoint()
    start(["MANAGER_TOKENS={setting}"])
    expect since.exit_codes() == if should_start { [] } else { [2] }
    if should_start {
      for given in tokens {
        connect_to("manager", manager_port)
        check("LOGIN {given}", "OK")
      }
    } else {
      expect since.was_logged("MANAGER_TOKENS") and not since.was_logged("listening")
    }

    for given in tokens { expect since.places_reached(given) == [] }
  })
}

test "the server doesn't start if either manager's token is under 16 bytes" {
  size = each(15, 16)
  tokens = ["A".repeat(32), "B".repeat(size)]
  check_start("ann:{tokens[0]},bob:{tokens[1]}", tokens, should_start: size == 16)
}

type TokenSize = Int where 14 <= it <= 19
type TokenForm = pairs | json | escaped_json
type Filling = letters | colons | accents  // An accented letter takes two bytes.

fn make_token(number: Int, size: TokenSize, filling: Filling) -> Text {
  unit = match filling {
    :letters => "ab"
    :colons => ":a"
    :accents => "é"
  }

  "{number}{unit.repeat(6)}".pad_end(size - if filling is :accents { 6 } else { 0 }, 'z')
}

fn json_escaped(text: Str) -> Text { text.chars.map(c => "\\u{Int(c).hex(4)}").join("") }

// A name is long enough to pass for a token, or short enough to be refused as one.
test "however the tokens are written, the server starts exactly when each has 16 bytes" (
  drawn: [(TokenSize, Filling); 2],
  form: TokenForm,
  has_long_names: Bool,
) {
  name = if has_long_names { "n".repeat(20) } else { "n" }
  tokens = List.filled_by(2, i => make_token(i, drawn[i].0, drawn[i].1))
  entries = tokens
    .map(given => match form {
      :pairs => "{name}:{given}"
      :json => "\"{given}\":\"{name}\""
      :escaped_json => " \"{json_escaped(given)}\" : \"{name}\" "
    })
    .join(",")

  setting = match form {
    :pairs => entries
    :json => "\{{entries}}"
    :escaped_json => " \{{entries}} "
  }

  expect tokens.map(given => given.size) == drawn.map(it => Int(it.0))
  check_start(setting, tokens, should_start: drawn.all(it => it.0 >= 16))
}
