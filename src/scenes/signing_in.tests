// Tokens, and how long a client has to send one.
import server/scenarios { checkpoint, count_writes_containing, send_sigterm, wait, write_bytes }
import /src/main
import ./clients { check_in, sign_in, with_server }

with scenarios

test "a connection that doesn't begin with a valid token is closed" {
  with_server(() => {
    (greeting, expected) = each(
      ("ROSTER", "ERR sign_in_first\n"),
      ("AUTH", "ERR sign_in_first\n"),
      ("AUTH security/sam", "ERR bad_token\n"),
    )
    reply = write_bytes("stranger", "{greeting}\nCLEARANCES ann labs\n", 1s)
    expect reply.bytes() == expected and reply.is_closed()
    expect sign_in("security/sam").send("ROSTER") == "OK 0"
  })
}

fn with_token(token: Str, scene: fn()) {
  setting = "TOKENS=security/sam:{token}"
  scenarios.run(main.main, settings: [setting, "--listen", "127.0.0.1:8090"], scene)
}

test "AUTH takes the rest of its line as the token" {
  with_token("correct horse battery staple", () => {
    (greeting, expected) = each(
      ("AUTH correct horse battery staple", "OK security sam\n"),
      ("AUTH correct horse battery staple ", "OK security sam\n"),
      ("AUTH correct horse", "ERR bad_token\n"),
      ("AUTH correct  horse battery staple", "ERR bad_token\n"),
      ("AUTH correct horse battery staple too", "ERR bad_token\n"),
      ("AUTH", "ERR sign_in_first\n"),
      ("AUTH  ", "ERR sign_in_first\n"),
      ("AUTHcorrect horse battery staple", "ERR sign_in_first\n"),
    )
    expect write_bytes("sam", "{greeting}\n", 1s).bytes() == expected
  })
}

table Piece      | characters: Str {
  letter         | "a"
  space          | " "
  no_break_space | "\u{a0}"
  colon          | ":"
  command        | "AUTH"
}

type Pieces = List<Piece> where it.size <= 8

test "whatever is inside a token, it signs in just as it is" (pieces: Pieces) {
  token = "secret-{pieces.map(piece => piece.characters).join("")}-of-sam-only"
  with_token(token, () => {
    for greeting in ["AUTH {token}\n", " AUTH \t {token}  \r\n"] {
      expect write_bytes(greeting, greeting, 1s).bytes() == "OK security sam\n"
    }

    for other in [token.replace("-of", " -of"), "{token} {token}"] {
      expect write_bytes(other, "AUTH {other}\n", 1s).bytes() == "ERR bad_token\n"
    }
  })
}

test "no token, right or wrong, is logged, saved or sent back" {
  with_server(() => {
    since = checkpoint()
    _ = check_in("ann", "labs")
    expect sign_in("kiosk/north").send("REQUEST labs Lee Park") == "OK 1 ann"
    expect write_bytes("stranger", "AUTH secret-token-with-a-typo\n", 1s).bytes()
      == "ERR bad_token\n"
    expect sign_in("kiosk/south").send("AUTH secret-token-of-kiosk/south") == "ERR unknown_command"
    send_sigterm()

    expect since.places_reached("secret-token") == []
    expect count_writes_containing("secret-token") == 0
    expect count_writes_containing("Lee Park") > 0  // So that search does find what's saved.
  })
}

test "a silent client is only dropped if it hasn't signed in" {
  with_server(() => {
    sam = sign_in("security/sam")
    expect not write_bytes("stranger", "", 1s).is_closed()
    wait(1h)
    expect write_bytes("stranger", "", 1s).is_closed()
    expect sam.send("ROSTER") == "OK 0"
  })
}

test "a client has 60 s in all to sign in, however it spreads its line out" {
  with_server(() => {
    for client in ["in time", "late"] { _ = write_bytes(client, "AUTH ", 1ms) }
    wait(50s)
    for client in ["in time", "late"] { _ = write_bytes(client, "secret-token-of-", 1ms) }
    wait(9s)
    expect write_bytes("in time", "kiosk/north\n", 1s).bytes() == "OK kiosk north\n"
    wait(2s)
    expect write_bytes("late", "", 1s).is_closed()
    expect write_bytes("in time", "VISITS\n", 1s).bytes() == "OK 0\n"
  })
}
