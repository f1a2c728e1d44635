// Which role may make which request.
import server/scenarios
import ./clients { check_in, sign_in, with_server }

with scenarios

test "only security sees or changes the roster" {
  with_server(() => {
    client = sign_in(each("kiosk/north", "escort/ann"))
    for request in ["CLEARANCES ann labs", "OFFDUTY ann", "REMOVE ann", "ROSTER"] {
      expect client.send(request) == "ERR forbidden"
    }

    expect sign_in("security/sam").send("ROSTER") == "OK 0"
  })
}

test "a kiosk or a member of security can't check in as an escort" {
  with_server(() => {
    client = sign_in(each("kiosk/north", "security/sam"))
    for request in ["CHECKIN", "CHECKOUT", "WATCH"] {
      expect client.send(request) == "ERR forbidden"
    }
  })
}

test "only a kiosk asks for an escort, and it has to give zones and a name" {
  with_server(() => {
    expect sign_in(each("escort/ann", "security/sam")).send("REQUEST labs Vi") == "ERR forbidden"
    kiosk = sign_in("kiosk/north")
    for request in [
      "REQUEST",
      "REQUEST labs",
      "REQUEST labs, Vi",
      "REQUEST labs V\u{1b}i",
      "END x",
    ] {
      expect kiosk.send(request) == "ERR bad_arguments"
    }
  })
}

test "only a visit's own kiosk, its own escort or security ends it" {
  with_server(() => {
    _ = check_in("ann", "labs")
    expect sign_in("kiosk/north").send("REQUEST labs Lee") == "OK 1 ann"
    _ = check_in("bob", "suite")

    sam = sign_in("security/sam")
    for stranger in ["escort/bob", "escort/cy", "kiosk/south"] {
      expect sign_in(stranger).send("END 1") == "ERR no_such_visit"
      expect sam.send("VISITS") == "OK 1\n1 ann north labs Lee"
    }

    expect sign_in(each("kiosk/north", "escort/ann", "security/sam")).send("END 1") == "OK"
    expect sam.send("VISITS") == "OK 0"
  })
}
