// What survives a shutdown, a kill or a power failure.
import server/scenarios { kill, power_loss, send_sigterm, start }
import ./clients { check_in, sign_in, waiting_for, with_server }

with scenarios

test "the roster survives a shutdown, a kill and a power failure" {
  with_server(() => {
    sam = sign_in("security/sam")
    expect sam.send("CLEARANCES ann labs") == "OK"
    expect sign_in("escort/ann").send("CHECKIN") == "OK"
    match each(0..3) {
      0 => send_sigterm()
      1 => kill()
      else => power_loss()
    }

    start([])
    expect sign_in("security/sam").send("ROSTER") == "OK 1\nann on labs"
  })
}

test "an escort is still on their visit after a power failure" {
  with_server(() => {
    _ = check_in("ann", "labs")
    expect sign_in("kiosk/south").send("REQUEST labs Lee") == "OK 1 ann"
    power_loss()
    start([])

    kiosk = waiting_for("labs")
    expect kiosk.receive() == ""
    expect sign_in("kiosk/south").send("END 1") == "OK"
    expect kiosk.receive() == "OK 2 ann"
  })
}

test "whatever fails, a confirmed change of clearances is kept" {
  with_server(() => {
    sam = sign_in("security/sam")
    expect sam.send("CLEARANCES ann labs") == "OK"
    reply = simulate(() => sam.send("CLEARANCES ann servers"))

    // A slow save may outlast the faults, and a listing waits for it.
    listing = sign_in("security/sam").send("ROSTER", 10s)
    was_saved = listing == "OK 1\nann off servers" and reply != "ERR unavailable"
    was_dropped = listing == "OK 1\nann off labs" and reply != "OK"
    expect was_saved or was_dropped
  })
}

test "whatever fails, a confirmed change of duty, removal or end of a visit is kept" {
  with_server(() => {
    _ = check_in("ann", "labs")
    expect sign_in("kiosk/north").send("REQUEST labs Lee") == "OK 1 ann"
    _ = check_in("bob", "suite")

    (roster, visits) = ("OK 2\nann on labs\nbob on suite", "OK 1\n1 ann north labs Lee")
    (owner, request, changed) = each(
      ("escort/bob", "CHECKOUT", ("OK 2\nann on labs\nbob off suite", visits)),
      ("security/sam", "OFFDUTY ann", ("OK 2\nann off labs\nbob on suite", visits)),
      ("security/sam", "REMOVE bob", ("OK 1\nann on labs", visits)),
      ("kiosk/north", "END 1", (roster, "OK 0")),
    )
    client = sign_in(owner)
    reply = simulate(() => client.send(request))
    power_loss()
    start([])

    sam = sign_in("security/sam")
    found = (sam.send("ROSTER"), sam.send("VISITS"))
    was_saved = found == changed and reply != "ERR unavailable"
    was_dropped = found == (roster, visits) and reply != "OK"
    expect was_saved or was_dropped
  })
}

test "whatever fails, the line catches up with the roster, and no visit's id is given twice" {
  with_server(() => {
    ann = check_in("ann", "labs")
    kiosk = sign_in("kiosk/north")
    first = simulate(() => {
      reply = kiosk.send("REQUEST labs Lee")
      _ = ann.send("END 1")
      reply
    })

    // A slow save may outlast the faults, and the next change waits for it.
    expect sign_in("security/sam").send("END 1", 10s) is "OK" | "ERR no_such_visit"
    second = sign_in("kiosk/south").send("REQUEST labs Vi")
    expect second == "OK 2 ann" or (second == "OK 1 ann" and first != "OK 1 ann")
  })
}
