// An offer that ends because its wait has, or because of a change to the roster.
import server/scenarios { set_disk_fault, wait }
import ./clients { Staff, offer_id, sign_in, waiting_for, with_offers }

with scenarios

test "a wait times out during its offer, and that makes nobody away" {
  with_offers(["--accept-within", "30s", "--max-wait", "3s"], staff => {
    lee = waiting_for("labs", "Lee")
    _ = offer_id(staff.ann.receive(), "labs Lee")
    expect lee.receive(timeout: 2_700ms) == ""
    expect lee.receive(timeout: 300ms) == "ERR timed_out"
    expect staff.ann.receive() == "STATUS free"

    wait(1m)
    expect staff.sam.send("ROSTER") == "OK 2\nann on labs\nbob on labs,suite"
  })
}

test "an offer passes on when its escort goes off duty, is removed or loses a zone" {
  with_offers(scene: staff => {
    Staff { ann, bob, sam } = staff
    _ = waiting_for("labs", "Lee")
    id = offer_id(ann.receive(), "labs Lee")
    expect sam.send("CLEARANCES ann labs,servers") == "OK"
    expect sam.send("OFFERS") == "OK 1\n{id} ann north labs Lee"

    (client, request, status) = each(
      (sam, "CLEARANCES ann suite", "free"),
      (sam, "OFFDUTY ann", "off"),
      (sam, "REMOVE ann", "off"),
      (sign_in("escort/ann"), "CHECKOUT", "off"),
    )

    // The listing is asked for as soon as it can be.
    reply = client.send("{request}\nOFFERS")
    of_bob = offer_id(bob.receive(), "labs Lee")
    expect reply == if client == sam { "OK\nOK 1\n{of_bob} bob north labs Lee" } else { "OK\nOK 0" }
    expect ann.receive() == "STATUS {status}"
    expect ann.send("ACCEPT {id}") == "ERR no_such_offer"
    expect not sam.send("ROSTER").contains("away")
  })
}

test "an offer is withdrawn by a change that's undone in the same save" {
  with_offers(scene: staff => {
    Staff { ann, bob, sam } = staff
    _ = waiting_for("labs", "Lee")
    id = offer_id(ann.receive(), "labs Lee")
    (change, undoer, undoing) = each(
      ("OFFDUTY ann", "escort/ann", "CHECKIN"),
      ("CLEARANCES ann suite", "security/sam", "CLEARANCES ann labs"),
    )
    (first, second) = (sign_in("security/sam"), sign_in(undoer))

    // Both wait behind another save, so they're saved together.
    set_disk_fault(:slow(1s))
    for (client, request) in [(sam, "CLEARANCES cy -"), (first, change), (second, undoing)] {
      expect client.send(request, 10ms) == ""
    }

    wait(5s)
    expect first.receive() == "OK" and second.receive() == "OK"
    _ = offer_id(bob.receive(), "labs Lee")
    expect ann.receive().ends_with("STATUS free")
    expect ann.send("ACCEPT {id}") == "ERR no_such_offer"
  })
}

test "an ACCEPT that's saved just after its escort is taken off duty begins no visit" {
  with_offers(scene: staff => {
    Staff { ann, bob, sam } = staff
    lee = waiting_for("labs", "Lee")
    id = offer_id(ann.receive(), "labs Lee")
    set_disk_fault(:slow(1s))
    expect sam.send("OFFDUTY ann", 10ms) == ""
    expect ann.send("ACCEPT {id}", 5s) == "ERR no_such_offer\nSTATUS off"

    _ = offer_id(bob.receive(), "labs Lee")
    expect sam.receive() == "OK" and lee.receive() == "" and sam.send("VISITS") == "OK 0"
  })
}

test "an escort who loses a zone is offered a visitor whom they can still take" {
  with_offers(scene: staff => {
    Staff { ann, bob, sam } = staff
    expect ann.send("CHECKOUT") == "OK\nSTATUS off"
    _ = (waiting_for("labs", "Lee"), waiting_for("suite", "Ola"))
    _ = offer_id(bob.receive(), "labs Lee")
    expect sam.send("CLEARANCES bob suite") == "OK"

    // He's free between the two offers, which a handheld may or may not be shown.
    _ = offer_id(bob.receive().trim_prefix("STATUS free\n"), "suite Ola")
  })
}

test "an offer isn't opened again if it was withdrawn during a save that did nothing" {
  with_offers(scene: staff => {
    Staff { ann, bob, sam } = staff
    _ = waiting_for("labs", "Lee")
    id = offer_id(ann.receive(), "labs Lee")
    set_disk_fault(:slow(1s))
    expect sam.send("CLEARANCES ann suite", 10ms) == ""
    set_disk_fault(:full)
    expect ann.send("ACCEPT {id}", 5s) == "ERR unavailable\nSTATUS free"
    _ = offer_id(bob.receive(), "labs Lee")

    // Nor is she kept from other visitors afterward.
    _ = waiting_for("suite", "Ola")
    _ = offer_id(ann.receive(), "suite Ola")
  })
}
