// Clearances, duty and removals.
import server/scenarios
import ./clients { check_in, sign_in, waiting, waiting_for, with_server }

with scenarios

test "security sets clearances, which are listed in their canonical form" {
  with_server(() => {
    sam = sign_in("security/sam")
    expect sam.send("ROSTER") == "OK 0"
    expect sam.send("CLEARANCES bob labs") == "OK"
    expect sam.send("CLEARANCES ann servers,labs,servers") == "OK"
    expect sam.send("CLEARANCES bob -") == "OK"
    expect sam.send("CLEARANCES bob Labs") == "ERR bad_arguments"
    expect sam.send("ROSTER") == "OK 2\nann off labs,servers\nbob off -"
  })
}

test "escorts check in and out, and security takes them off duty or off the roster" {
  with_server(() => {
    (sam, ann) = (sign_in("security/sam"), sign_in("escort/ann"))
    expect ann.send("CHECKIN") == "ERR no_such_escort"
    expect sam.send("CLEARANCES ann labs") == "OK"

    for (client, request, row) in [
      (ann, "CHECKIN", "ann on labs"),
      (ann, "CHECKIN", "ann on labs"),
      (sam, "CLEARANCES ann suite", "ann on suite"),
      (ann, "CHECKOUT", "ann off suite"),
      (ann, "CHECKIN", "ann on suite"),
      (sam, "OFFDUTY ann", "ann off suite"),
    ] {
      expect client.send(request) == "OK"
      expect sam.send("ROSTER") == "OK 1\n{row}"
    }

    expect sam.send("REMOVE ann") == "OK"
    expect ann.send("CHECKIN") == "ERR no_such_escort"
    expect sam.send("REMOVE ann") == "ERR no_such_escort"
  })
}

test "an escort who is taken off duty finishes their visit, and gets no other" {
  with_server(() => {
    ann = check_in("ann", "labs")
    expect sign_in("kiosk/south").send("REQUEST labs Lee") == "OK 1 ann"
    kiosk = waiting_for("labs")

    sam = sign_in("security/sam")
    expect sam.send("OFFDUTY ann") == "OK"
    expect sam.send("CLEARANCES ann suite") == "ERR on_visit"
    expect sign_in("kiosk/north").send("END 1") == "ERR no_such_visit"
    expect ann.send("END 1") == "OK"
    expect kiosk.receive() == ""

    expect ann.send("CHECKIN") == "OK"
    expect kiosk.receive() == "OK 2 ann"
  })
}

test "a busy escort loses a zone once they're off duty and their visit has ended" {
  with_server(() => {
    _ = check_in("ann", "labs")
    expect sign_in("kiosk/north").send("REQUEST labs Lee") == "OK 1 ann"
    kim = waiting_for("labs", "Kim")

    sam = sign_in("security/sam")
    expect sam.send("CLEARANCES ann suite") == "ERR on_visit"
    for request in ["OFFDUTY ann", "END 1", "CLEARANCES ann suite"] {
      expect sam.send(request) == "OK"
    }

    expect sam.send("ROSTER") == "OK 1\nann off suite"
    expect kim.receive() == "" and waiting() == ["north labs Kim"]
  })
}
