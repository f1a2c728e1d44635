// What's asked straight after a change's OK, on a busy or failing disk.
import sim
import tasks
import server/scenarios { set_disk_fault, wait }
import ./clients {
  Client, check_in, offer_id, offering, offering_if, sign_in, waiting, waiting_for, with_server,
}

with scenarios

// Makes a change between Sue's, and returns while hers are still being saved.
fn confirm_on_busy_disk(client: Client, request: Str) {
  sue = sign_in("security/sue")
  set_disk_fault(:slow(200ms))
  simulate(only: [], () => {
    sim.set_max_delay(0s)
    expect sue.send(List.filled_by(10, i => "CLEARANCES new{i} labs").join("\n"), 100ms) == ""
    expect client.send(request, 1s) == "OK"
  })
}

test "an escort who can no longer take a visitor isn't offered them" {
  with_server(flags: offering, () => {
    (ann, sam) = (check_in("ann", "labs"), sign_in("security/sam"))
    expect ann.send("WATCH") == "OK\nSTATUS free"
    (request, notices) = each(
      ("REMOVE ann", "STATUS off"),
      ("OFFDUTY ann", "STATUS off"),
      ("CLEARANCES ann suite", ""),
    )
    lee = sign_in("kiosk/north")
    confirm_on_busy_disk(sam, request)
    expect lee.send("REQUEST labs Lee", 1ms) == ""
    expect sam.send("OFFERS") == "OK 0"

    wait(5s)
    expect ann.receive() == notices
    expect waiting() == ["north labs Lee"]
  })
}

test "a removed escort is off and gets no offer, whichever sync is the first to fail" {
  escorts = List.filled_by(60, i => "escort/e{i}")
  with_server(flags: offering, more_owners: escorts, () => {
    for i in 0..escorts.size { _ = check_in("e{i}", "z{i}") }
    (sam, others) = (sign_in("security/sam"), ["ann", "bob"].map(name => check_in(name, "labs")))

    set_disk_fault(:error_after(each(10..13)))
    (_, replies) = simulate(only: [], () => {
      sim.set_max_delay(0s)
      tasks.all(
        () => tasks.map(others, other => other.send(List.filled(100, "CHECKOUT").join("\n"), 1ms)),
        () => sam.send(List.filled_by(60, i => "REMOVE e{i}").join("\n"), 5m),
      )
    })

    removed = replies.lines().count(reply => reply == "OK")
    handheld = sign_in("escort/e{removed - 1}")
    expect handheld.send("WATCH") == "OK\nSTATUS off"
    wait(3s)
    _ = waiting_for("z{removed - 1}", "Lee")
    expect handheld.receive() == "" and handheld.send("OFFERS") == "OK 0"
    expect waiting() == ["north z{removed - 1} Lee"]
  })
}

test "an escort who is cleared for a waiting visitor goes to them, and not to a newcomer" {
  makes_offers = each(false, true)
  with_server(flags: offering_if(makes_offers), () => {
    ann = check_in("ann", "labs")
    expect ann.send("WATCH") == "OK\nSTATUS free"
    (kim, lee) = (waiting_for("servers", "Kim"), sign_in("kiosk/north"))
    confirm_on_busy_disk(sign_in("security/sam"), "CLEARANCES ann labs,servers")
    expect lee.send("REQUEST labs Lee", 5s) == ""

    if makes_offers {
      _ = offer_id(ann.receive(), "servers Kim")
    } else {
      expect kim.receive() == "OK 1 ann" and waiting() == ["north labs Lee"]
    }
  })
}

test "an escort who has checked in is chosen ahead of one with more clearances" {
  with_server(() => {
    (ann, _) = (check_in("ann", "labs"), check_in("bob", "labs,suite"))
    expect ann.send("CHECKOUT") == "OK"
    lee = sign_in("kiosk/north")
    confirm_on_busy_disk(ann, "CHECKIN")
    expect lee.send("REQUEST labs Lee", 5s) == "OK 1 ann"
  })
}

test "an escort whose visit was handed over isn't shown it" {
  with_server(() => {
    (ann, _) = (check_in("ann", "labs"), check_in("bob", "labs,suite"))
    expect sign_in("kiosk/north").send("REQUEST labs Lee") == "OK 1 ann"
    confirm_on_busy_disk(sign_in("security/sam"), "HANDOVER 1 bob")
    expect ann.send("WATCH") == "OK\nSTATUS free"
  })
}

// Ann's ACCEPT is behind the change, so the saved roster hasn't refused it yet.
test "an offer that a change has ended isn't shown, and its visitor isn't passed over" {
  with_server(flags: offering, () => {
    ann = check_in("ann", "labs")
    _ = waiting_for("labs", "Kim")
    id = offer_id(ann.send("WATCH").trim_prefix("OK\n"), "labs Kim")
    bob = check_in("bob", "labs,suite")
    expect bob.send("WATCH") == "OK\nSTATUS free"
    (sam, acceptor, lee) = (sign_in("security/sam"), sign_in("escort/ann"), sign_in("kiosk/north"))

    (request, status) = each(("REMOVE ann", "STATUS off"), ("CLEARANCES ann -", "STATUS free"))
    set_disk_fault(:slow(1s))
    expect sam.send(request, 100ms) == "" and acceptor.send("ACCEPT {id}", 1ms) == ""
    expect sam.receive(timeout: 1s) == "OK"
    expect lee.send("REQUEST suite Lee", 1ms) == ""
    expect ann.receive() == status and ann.send("OFFERS") == "OK 0"

    expect acceptor.receive(timeout: 2s) == "ERR no_such_offer"
    _ = offer_id(bob.receive(), "labs Kim")
  })
}
