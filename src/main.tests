// The server as a whole: signing in, the roster, restarts and shutdowns.
import server/scenarios {
  checkpoint, count_writes_containing, kill, power_loss, send_sigterm, set_disk_fault, start, wait,
  write_bytes,
}
import ./scenes/clients { check_in, sign_in, with_server }

with scenarios

test "a connection that doesn't begin with a valid token is closed" {
  with_server(() => {
    (greeting, expected) = each(
      ("ROSTER", "ERR sign_in_first\n"),
      ("AUTH", "ERR sign_in_first\n"),
      ("AUTH security/sam", "ERR bad_token\n"),
    )
    reply = write_bytes("stranger", "{greeting}\nCLEARANCES ann labs\n", 1s)
    expect reply.bytes() == expected and reply.is_closed()
    expect sign_in("security/sam").send("ROSTER") == "OK 0"
  })
}

fn with_token(token: Str, scene: fn()) {
  setting = "TOKENS=security/sam:{token}"
  scenarios.run(main, settings: [setting, "--listen", "127.0.0.1:8090"], scene)
}

test "AUTH takes the rest of its line as the token" {
  with_token("correct horse battery staple", () => {
    (greeting, expected) = each(
      ("AUTH correct horse battery staple", "OK security sam\n"),
      ("AUTH correct horse battery staple ", "OK security sam\n"),
      ("AUTH correct horse", "ERR bad_token\n"),
      ("AUTH correct  horse battery staple", "ERR bad_token\n"),
      ("AUTH correct horse battery staple too", "ERR bad_token\n"),
      ("AUTH", "ERR sign_in_first\n"),
      ("AUTH  ", "ERR sign_in_first\n"),
      ("AUTHcorrect horse battery staple", "ERR sign_in_first\n"),
    )
    expect write_bytes("sam", "{greeting}\n", 1s).bytes() == expected
  })
}

table Piece      | characters: Str {
  letter         | "a"
  space          | " "
  no_break_space | "\u{a0}"
  colon          | ":"
  command        | "AUTH"
}

type Pieces = List<Piece> where it.size <= 8

test "whatever is inside a token, it signs in just as it is" (pieces: Pieces) {
  token = "secret-{pieces.map(piece => piece.characters).join("")}-of-sam-only"
  with_token(token, () => {
    for greeting in ["AUTH {token}\n", " AUTH \t {token}  \r\n"] {
      expect write_bytes(greeting, greeting, 1s).bytes() == "OK security sam\n"
    }

    for other in [token.replace("-of", " -of"), "{token} {token}"] {
      expect write_bytes(other, "AUTH {other}\n", 1s).bytes() == "ERR bad_token\n"
    }
  })
}

test "no token, right or wrong, is logged, saved or sent back" {
  with_server(() => {
    since = checkpoint()
    _ = check_in("ann", "labs")
    expect sign_in("kiosk/north").send("REQUEST labs Lee Park") == "OK 1 ann"
    expect write_bytes("stranger", "AUTH secret-token-with-a-typo\n", 1s).bytes()
      == "ERR bad_token\n"
    expect sign_in("kiosk/south").send("AUTH secret-token-of-kiosk/south") == "ERR unknown_command"
    send_sigterm()

    expect since.places_reached("secret-token") == []
    expect count_writes_containing("secret-token") == 0
    expect count_writes_containing("Lee Park") > 0  // So that search does find what's saved.
  })
}

test "the server won't start with a token that has no role" {
  scenarios.run(main, autostart: false, settings: ["TOKENS=ann:0123456789abcdef"], () => {
    expect scenarios.run_command("--listen 127.0.0.1:8090").exit_code == 2
  })
}

test "the server won't start unless --max-per-caller is a whole number of 1 or more" {
  scenarios.run(main, autostart: false, settings: ["TOKENS=kiosk/north:0123456789abcdef"], () => {
    number = each("0", "-1", "1.5", "many")
    expect scenarios.run_command("--listen 127.0.0.1:8090 --max-per-caller {number}").exit_code == 2
  })
}

test "the server won't start unless --max-wait is above zero" {
  scenarios.run(main, autostart: false, settings: ["TOKENS=kiosk/north:0123456789abcdef"], () => {
    expect scenarios.run_command("--listen 127.0.0.1:8090 --max-wait 0s").exit_code == 2
  })
}

test "the server won't start unless --accept-within is a duration above zero" {
  scenarios.run(main, autostart: false, settings: ["TOKENS=kiosk/north:0123456789abcdef"], () => {
    duration = each("0s", "-1s", "soon")
    expect scenarios.run_command("--listen 127.0.0.1:8090 --accept-within {duration}").exit_code
      == 2
  })
}

test "only security sees or changes the roster" {
  with_server(() => {
    client = sign_in(each("kiosk/north", "escort/ann"))
    for request in ["CLEARANCES ann labs", "OFFDUTY ann", "REMOVE ann", "ROSTER"] {
      expect client.send(request) == "ERR forbidden"
    }

    expect sign_in("security/sam").send("ROSTER") == "OK 0"
  })
}

test "a silent client is only dropped if it hasn't signed in" {
  with_server(() => {
    sam = sign_in("security/sam")
    expect not write_bytes("stranger", "", 1s).is_closed()
    wait(1h)
    expect write_bytes("stranger", "", 1s).is_closed()
    expect sam.send("ROSTER") == "OK 0"
  })
}

test "a client has 60 s in all to sign in, however it spreads its line out" {
  with_server(() => {
    for client in ["in time", "late"] { _ = write_bytes(client, "AUTH ", 1ms) }
    wait(50s)
    for client in ["in time", "late"] { _ = write_bytes(client, "secret-token-of-", 1ms) }
    wait(9s)
    expect write_bytes("in time", "kiosk/north\n", 1s).bytes() == "OK kiosk north\n"
    wait(2s)
    expect write_bytes("late", "", 1s).is_closed()
    expect write_bytes("in time", "VISITS\n", 1s).bytes() == "OK 0\n"
  })
}

test "security sets clearances, which are listed in their canonical form" {
  with_server(() => {
    sam = sign_in("security/sam")
    expect sam.send("ROSTER") == "OK 0"
    expect sam.send("CLEARANCES bob labs") == "OK"
    expect sam.send("CLEARANCES ann servers,labs,servers") == "OK"
    expect sam.send("CLEARANCES bob -") == "OK"
    expect sam.send("CLEARANCES bob Labs") == "ERR bad_arguments"
    expect sam.send("ROSTER") == "OK 2\nann off labs,servers\nbob off -"
  })
}

test "escorts check in and out, and security takes them off duty or off the roster" {
  with_server(() => {
    (sam, ann) = (sign_in("security/sam"), sign_in("escort/ann"))
    expect ann.send("CHECKIN") == "ERR no_such_escort"
    expect sam.send("CLEARANCES ann labs") == "OK"

    for (client, request, row) in [
      (ann, "CHECKIN", "ann on labs"),
      (ann, "CHECKIN", "ann on labs"),
      (sam, "CLEARANCES ann suite", "ann on suite"),
      (ann, "CHECKOUT", "ann off suite"),
      (ann, "CHECKIN", "ann on suite"),
      (sam, "OFFDUTY ann", "ann off suite"),
    ] {
      expect client.send(request) == "OK"
      expect sam.send("ROSTER") == "OK 1\n{row}"
    }

    expect sam.send("REMOVE ann") == "OK"
    expect ann.send("CHECKIN") == "ERR no_such_escort"
    expect sam.send("REMOVE ann") == "ERR no_such_escort"
  })
}

test "a kiosk or a member of security can't check in as an escort" {
  with_server(() => {
    client = sign_in(each("kiosk/north", "security/sam"))
    for request in ["CHECKIN", "CHECKOUT", "WATCH"] {
      expect client.send(request) == "ERR forbidden"
    }
  })
}

test "the roster survives a shutdown, a kill and a power failure" {
  with_server(() => {
    sam = sign_in("security/sam")
    expect sam.send("CLEARANCES ann labs") == "OK"
    expect sign_in("escort/ann").send("CHECKIN") == "OK"
    match each(0..3) {
      0 => send_sigterm()
      1 => kill()
      else => power_loss()
    }

    start([])
    expect sign_in("security/sam").send("ROSTER") == "OK 1\nann on labs"
  })
}

test "whatever fails, a confirmed change of clearances is kept" {
  with_server(() => {
    sam = sign_in("security/sam")
    expect sam.send("CLEARANCES ann labs") == "OK"
    reply = simulate(() => sam.send("CLEARANCES ann servers"))

    // A slow save may outlast the faults, and a listing waits for it.
    listing = sign_in("security/sam").send("ROSTER", 10s)
    was_saved = listing == "OK 1\nann off servers" and reply != "ERR unavailable"
    was_dropped = listing == "OK 1\nann off labs" and reply != "OK"
    expect was_saved or was_dropped
  })
}

test "whatever fails, a confirmed change of duty, removal or end of a visit is kept" {
  with_server(() => {
    _ = check_in("ann", "labs")
    expect sign_in("kiosk/north").send("REQUEST labs Lee") == "OK 1 ann"
    _ = check_in("bob", "suite")

    (roster, visits) = ("OK 2\nann on labs\nbob on suite", "OK 1\n1 ann north labs Lee")
    (owner, request, changed) = each(
      ("escort/bob", "CHECKOUT", ("OK 2\nann on labs\nbob off suite", visits)),
      ("security/sam", "OFFDUTY ann", ("OK 2\nann off labs\nbob on suite", visits)),
      ("security/sam", "REMOVE bob", ("OK 1\nann on labs", visits)),
      ("kiosk/north", "END 1", (roster, "OK 0")),
    )
    client = sign_in(owner)
    reply = simulate(() => client.send(request))
    power_loss()
    start([])

    sam = sign_in("security/sam")
    found = (sam.send("ROSTER"), sam.send("VISITS"))
    was_saved = found == changed and reply != "ERR unavailable"
    was_dropped = found == (roster, visits) and reply != "OK"
    expect was_saved or was_dropped
  })
}

test "whatever fails, the line catches up with the roster, and no visit's id is given twice" {
  with_server(() => {
    ann = check_in("ann", "labs")
    kiosk = sign_in("kiosk/north")
    first = simulate(() => {
      reply = kiosk.send("REQUEST labs Lee")
      _ = ann.send("END 1")
      reply
    })

    // A slow save may outlast the faults, and the next change waits for it.
    expect sign_in("security/sam").send("END 1", 10s) is "OK" | "ERR no_such_visit"
    second = sign_in("kiosk/south").send("REQUEST labs Vi")
    expect second == "OK 2 ann" or (second == "OK 1 ann" and first != "OK 1 ann")
  })
}

test "a change that can't be saved isn't shown" {
  with_server(() => {
    sam = sign_in("security/sam")
    set_disk_fault(:full)
    expect sam.send("CLEARANCES ann labs") == "ERR unavailable"
    expect sam.send("ROSTER") == "OK 0"
  })
}

test "a line that isn't a command, or is too long, closes the connection" {
  with_server(() => {
    sam = sign_in("security/sam")
    unknown = write_bytes(sign_in("security/sam").connection, "HELLO\nCLEARANCES ann labs\n", 1s)
    expect unknown.bytes() == "ERR unknown_command\n" and unknown.is_closed()

    long =
      write_bytes(sign_in("security/sam").connection, "CLEARANCES ann {"a,".repeat(5_000)}a\n", 1s)
    expect long.bytes() == "ERR line_too_long\n" and long.is_closed()
    expect sam.send("ROSTER") == "OK 0"
  })
}

test "a blank line, or one that isn't UTF-8, isn't a command" {
  with_server(() => {
    line = each(concat(["\n"]), concat(["REQUEST labs Jos", [0xE9], "\n"]))
    reply = write_bytes(sign_in("kiosk/north").connection, line, 1s)
    expect reply.bytes() == "ERR unknown_command\n" and reply.is_closed()
  })
}

test "a shutdown doesn't wait for an idle client" {
  with_server(() => {
    sam = sign_in("security/sam")
    expect sam.send("ROSTER") == "OK 0"
    since = checkpoint()
    send_sigterm()
    expect since.exit_codes() == [0]
    expect checkpoint().at - since.at < 1000
  })
}
