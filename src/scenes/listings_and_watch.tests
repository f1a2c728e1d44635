// What WAITING, VISITS and WATCH show.
import server/scenarios { close, wait, write_bytes }
import ./clients { check_in, sign_in, waiting_for, with_server }

with scenarios

test "security sees who is waiting, for which zones and for how long" {
  with_server(() => {
    zoe = waiting_for("servers,labs,servers", "Zoë  O'Neil")
    wait(1m)
    _ = waiting_for("suite", "Lee")
    wait(5s)

    sam = sign_in("security/sam")
    expect sam.send("WAITING") == "OK 2\n65 north labs,servers Zoë O'Neil\n5 north suite Lee"
    close(zoe.connection)
    _ = check_in("ann", "suite")
    expect sam.send("WAITING") == "OK 0"
    expect sign_in(each("kiosk/north", "escort/ann")).send("WAITING") == "ERR forbidden"
  })
}

test "a kiosk or an escort sees their own visits, and security sees them all" {
  with_server(() => {
    (ann, bob) = (check_in("ann", "labs"), check_in("bob", "suite"))
    (north, south) = (sign_in("kiosk/north"), sign_in("kiosk/south"))
    expect north.send("REQUEST suite Lee Park") == "OK 1 bob"
    expect ann.send("VISITS") == "OK 0"
    expect south.send("REQUEST - Vi") == "OK 2 ann"

    (first, second) = ("1 bob north suite Lee Park", "2 ann south - Vi")
    expect north.send("VISITS") == "OK 1\n{first}"
    expect bob.send("VISITS") == "OK 1\n{first}"
    expect south.send("VISITS") == "OK 1\n{second}"
    expect sign_in("security/sam").send("VISITS") == "OK 2\n{first}\n{second}"
  })
}

test "a handheld that's watching is told each time its escort's status changes" {
  with_server(() => {
    ann = check_in("ann", "labs")
    (kiosk, sam) = (sign_in("kiosk/north"), sign_in("security/sam"))
    expect ann.send("WATCH") == "OK\nSTATUS free"
    expect kiosk.send("REQUEST labs Lee Park") == "OK 1 ann"
    expect ann.receive() == "STATUS visit 1 north labs Lee Park"

    _ = check_in("bob", "suite")
    expect ann.receive() == ""
    expect sign_in("escort/ann").send("WATCH") == "OK\nSTATUS visit 1 north labs Lee Park"
    expect ann.send("END 1") == "OK\nSTATUS free"
    expect sam.send(each("OFFDUTY ann", "REMOVE ann")) == "OK"
    expect ann.receive() == "STATUS off"
  })
}

test "each WATCH gets the status, and a carriage return isn't part of a visitor's name" {
  with_server(() => {
    ann = check_in("ann", "labs")
    for _ in 0..2 { expect ann.send("WATCH") == "OK\nSTATUS free" }
    expect sign_in("kiosk/north").send("REQUEST labs Lee\r") == "OK 1 ann"
    expect write_bytes(ann.connection, "", 200ms).bytes() == "STATUS visit 1 north labs Lee\n"
  })
}
