// Offers and what escorts answer, against the real main.
import server/scenarios { close, set_disk_fault, start, wait }
import ./scenes/clients {
  Staff, offer_id, offering, sign_in, waiting, waiting_for, with_offers, check_in, with_server,
}

with scenarios

test "an offer is shown to its escort, its kiosk and security, and its visitor still waits" {
  with_offers(scene: staff => {
    Staff { ann, bob, sam } = staff
    lee = waiting_for("labs", "Lee")
    id = offer_id(ann.receive(), "labs Lee")
    expect lee.receive(timeout: 2s) == "" and bob.receive() == ""
    expect waiting() == ["north labs Lee"]
    expect sam.send("VISITS") == "OK 0"

    for client in [sam, ann, sign_in("kiosk/north")] {
      expect client.send("OFFERS") == "OK 1\n{id} ann north labs Lee"
    }

    for client in [bob, sign_in("kiosk/south"), sign_in("escort/north")] {
      expect client.send("OFFERS") == "OK 0"
    }
  })
}

test "offers are listed oldest first, and one passes to the next visitor when a kiosk closes" {
  with_offers(scene: staff => {
    Staff { ann, bob, sam } = staff
    (lee, _, _) =
      (waiting_for("labs", "Lee"), waiting_for("labs", "Kim"), waiting_for("suite", "Ola"))
    (_, of_ola) = (offer_id(ann.receive(), "labs Lee"), offer_id(bob.receive(), "suite Ola"))

    close(lee.connection)
    of_kim = offer_id(ann.receive(), "labs Kim")
    expect sam.send("OFFERS") == "OK 2\n{of_ola} bob north suite Ola\n{of_kim} ann north labs Kim"
  })
}

test "a wait times out during its offer, and that makes nobody away" {
  with_offers(["--accept-within", "30s", "--max-wait", "3s"], staff => {
    lee = waiting_for("labs", "Lee")
    _ = offer_id(staff.ann.receive(), "labs Lee")
    expect lee.receive(timeout: 2_700ms) == ""
    expect lee.receive(timeout: 300ms) == "ERR timed_out"
    expect staff.ann.receive() == "STATUS free"

    wait(1m)
    expect staff.sam.send("ROSTER") == "OK 2\nann on labs\nbob on labs,suite"
  })
}

// ## Accepting

test "only its own escort accepts an offer, and that begins the visit" {
  with_offers(scene: staff => {
    Staff { ann, bob, sam } = staff
    lee = waiting_for("labs", "Lee")
    id = offer_id(ann.receive(), "labs Lee")
    expect bob.send("ACCEPT {id}") == "ERR no_such_offer"
    for client in [sam, sign_in("kiosk/north")] {
      expect client.send("ACCEPT {id}") == "ERR forbidden"
    }

    for other in ["1", "{id}0", "é"] { expect ann.send("ACCEPT {other}") == "ERR no_such_offer" }
    for request in ["ACCEPT", "ACCEPT {id} {id}"] {
      expect ann.send(request) == "ERR bad_arguments"
    }

    expect ann.send("ACCEPT {id}") == "OK 1\nSTATUS visit 1 north labs Lee"
    expect lee.receive() == "OK 1 ann"
    expect ann.send("ACCEPT {id}") == "ERR no_such_offer"
    expect bob.receive() == "" and sam.send("OFFERS") == "OK 0" and waiting() == []
  })
}

test "an escort may accept from another connection, and is offered the next visitor afterward" {
  with_offers(scene: staff => {
    expect staff.bob.send("CHECKOUT") == "OK\nSTATUS off"
    (lee, _) = (waiting_for("labs", "Lee"), waiting_for("labs", "Kim"))
    id = offer_id(staff.ann.receive(), "labs Lee")
    expect sign_in("escort/ann").send("ACCEPT {id}") == "OK 1"
    expect staff.ann.receive() == "STATUS visit 1 north labs Lee"
    expect lee.receive() == "OK 1 ann"

    expect lee.send("END 1") == "OK"
    _ = offer_id(staff.ann.receive(), "labs Kim")
  })
}

test "an id from before a restart names no offer after it" {
  with_offers(scene: staff => {
    (lee, _) = (waiting_for("labs", "Lee"), waiting_for("labs", "Kim"))
    of_lee = offer_id(staff.ann.receive(), "labs Lee")
    close(lee.connection)
    of_kim = offer_id(staff.ann.receive(), "labs Kim")
    start([])

    ann = sign_in("escort/ann")
    expect ann.send("WATCH") == "OK\nSTATUS free"
    ola = waiting_for("labs", "Ola")
    of_ola = offer_id(ann.receive(), "labs Ola")
    for id in [of_lee, of_kim] { expect ann.send("ACCEPT {id}") == "ERR no_such_offer" }
    expect ann.send("OFFERS") == "OK 1\n{of_ola} ann north labs Ola"
    expect ola.receive() == ""
  })
}

test "without the option there are no offers, and what was saved opens with it" {
  with_server(() => {
    (_, bob) = (check_in("ann", "labs"), check_in("bob", "labs,suite"))
    expect sign_in("kiosk/north").send("REQUEST labs Lee") == "OK 1 ann"
    expect sign_in("security/sam").send("OFFERS") == "OK 0"
    expect bob.send("ACCEPT 1") == "ERR no_such_offer"

    start(["--listen", "127.0.0.1:8090", "--accept-within", "30s"])
    expect sign_in("security/sam").send("VISITS") == "OK 1\n1 ann north labs Lee"
    _ = waiting_for("labs", "Kim")
    expect sign_in("escort/bob").send("OFFERS").ends_with(" bob north labs Kim")
  })
}

// ## Declining

test "an escort who declines is free for other zones, and the visitor keeps their place" {
  with_offers(scene: staff => {
    Staff { ann, bob, .. } = staff
    (lee, _) = (waiting_for("labs", "Lee"), waiting_for("labs", "Kim"))
    of_lee = offer_id(ann.receive(), "labs Lee")
    expect bob.receive() == ""
    _ = waiting_for("suite", "Ola")
    of_ola = offer_id(bob.receive(), "suite Ola")

    expect ann.send("DECLINE {of_lee}") == "OK\nSTATUS free"
    expect ann.send("OFFERS") == "OK 0"
    to_bob = offer_id(bob.send("DECLINE {of_ola}").trim_prefix("OK\n"), "labs Lee")
    expect waiting() == ["north labs Lee", "north labs Kim", "north suite Ola"]

    expect bob.send("ACCEPT {to_bob}") == "OK 1\nSTATUS visit 1 north labs Lee"
    expect lee.receive() == "OK 1 bob"
    _ = offer_id(ann.receive(), "labs Kim")
  })
}

test "a visitor whom everyone has declined holds up their queue until they leave" {
  with_server(flags: offering, () => {
    ann = check_in("ann", "labs")
    expect ann.send("WATCH") == "OK\nSTATUS free"
    lee = waiting_for("labs", "Lee")
    expect sign_in("kiosk/south").send("REQUEST labs Kim") == ""
    expect ann.send("DECLINE {offer_id(ann.receive(), "labs Lee")}") == "OK\nSTATUS free"
    expect sign_in("security/sam").send("OFFERS") == "OK 0"
    expect waiting() == ["north labs Lee", "south labs Kim"]

    close(lee.connection)
    expect ann.receive().words().list() is ["STATUS", "offer", _, "south", "labs", "Kim"]
  })
}

test "CHECKIN forgets an escort's declines, and leaves an open offer as it is" {
  with_offers(scene: staff => {
    Staff { ann, bob, sam } = staff
    lee = waiting_for("labs", "Lee")
    expect ann.send("DECLINE {offer_id(ann.receive(), "labs Lee")}") == "OK\nSTATUS free"
    first = offer_id(bob.receive(), "labs Lee")
    expect bob.send("DECLINE {first}") == "OK\nSTATUS free"
    expect sam.send("OFFERS") == "OK 0" and waiting() == ["north labs Lee"]

    second = offer_id(bob.send("CHECKIN").trim_prefix("OK\n"), "labs Lee")
    expect second != first and bob.send("ACCEPT {first}") == "ERR no_such_offer"
    for handheld in [ann, bob] { expect handheld.send("CHECKIN") == "OK" }
    expect sam.send("OFFERS") == "OK 1\n{second} bob north labs Lee"

    expect bob.send("ACCEPT {second}") == "OK 1\nSTATUS visit 1 north labs Lee"
    expect lee.receive() == "OK 1 bob"
  })
}

test "only its own escort declines an offer, and only once" {
  with_offers(scene: staff => {
    Staff { ann, bob, sam } = staff
    _ = waiting_for("labs", "Lee")
    id = offer_id(ann.receive(), "labs Lee")
    expect bob.send("DECLINE {id}") == "ERR no_such_offer"
    for client in [sam, sign_in("kiosk/north")] {
      expect client.send("DECLINE {id}") == "ERR forbidden"
    }

    expect ann.send("DECLINE") == "ERR bad_arguments"

    expect ann.send("DECLINE {id}") == "OK\nSTATUS free"
    for answer in ["ACCEPT", "DECLINE"] { expect ann.send("{answer} {id}") == "ERR no_such_offer" }
  })
}

// ## Withdrawals

test "an offer passes on when its escort goes off duty, is removed or loses a zone" {
  with_offers(scene: staff => {
    Staff { ann, bob, sam } = staff
    _ = waiting_for("labs", "Lee")
    id = offer_id(ann.receive(), "labs Lee")
    expect sam.send("CLEARANCES ann labs,servers") == "OK"
    expect sam.send("OFFERS") == "OK 1\n{id} ann north labs Lee"

    (client, request, status) = each(
      (sam, "CLEARANCES ann suite", "free"),
      (sam, "OFFDUTY ann", "off"),
      (sam, "REMOVE ann", "off"),
      (sign_in("escort/ann"), "CHECKOUT", "off"),
    )

    // The listing is asked for as soon as it can be.
    reply = client.send("{request}\nOFFERS")
    of_bob = offer_id(bob.receive(), "labs Lee")
    expect reply == if client == sam { "OK\nOK 1\n{of_bob} bob north labs Lee" } else { "OK\nOK 0" }
    expect ann.receive() == "STATUS {status}"
    expect ann.send("ACCEPT {id}") == "ERR no_such_offer"
    expect not sam.send("ROSTER").contains("away")
  })
}

test "an offer is withdrawn by a change that's undone in the same save" {
  with_offers(scene: staff => {
    Staff { ann, bob, sam } = staff
    _ = waiting_for("labs", "Lee")
    id = offer_id(ann.receive(), "labs Lee")
    (change, undoer, undoing) = each(
      ("OFFDUTY ann", "escort/ann", "CHECKIN"),
      ("CLEARANCES ann suite", "security/sam", "CLEARANCES ann labs"),
    )
    (first, second) = (sign_in("security/sam"), sign_in(undoer))

    // Both wait behind another save, so they're saved together.
    set_disk_fault(:slow(1s))
    for (client, request) in [(sam, "CLEARANCES cy -"), (first, change), (second, undoing)] {
      expect client.send(request, 10ms) == ""
    }

    wait(5s)
    expect first.receive() == "OK" and second.receive() == "OK"
    _ = offer_id(bob.receive(), "labs Lee")
    expect ann.receive().ends_with("STATUS free")
    expect ann.send("ACCEPT {id}") == "ERR no_such_offer"
  })
}

test "an ACCEPT that's saved just after its escort is taken off duty begins no visit" {
  with_offers(scene: staff => {
    Staff { ann, bob, sam } = staff
    lee = waiting_for("labs", "Lee")
    id = offer_id(ann.receive(), "labs Lee")
    set_disk_fault(:slow(1s))
    expect sam.send("OFFDUTY ann", 10ms) == ""
    expect ann.send("ACCEPT {id}", 5s) == "ERR no_such_offer\nSTATUS off"

    _ = offer_id(bob.receive(), "labs Lee")
    expect sam.receive() == "OK" and lee.receive() == "" and sam.send("VISITS") == "OK 0"
  })
}

test "an escort who loses a zone is offered a visitor whom they can still take" {
  with_offers(scene: staff => {
    Staff { ann, bob, sam } = staff
    expect ann.send("CHECKOUT") == "OK\nSTATUS off"
    _ = (waiting_for("labs", "Lee"), waiting_for("suite", "Ola"))
    _ = offer_id(bob.receive(), "labs Lee")
    expect sam.send("CLEARANCES bob suite") == "OK"

    // He's free between the two offers, which a handheld may or may not be shown.
    _ = offer_id(bob.receive().trim_prefix("STATUS free\n"), "suite Ola")
  })
}

// ## Lapses

test "an offer that isn't answered passes on, and its escort is away until they check in" {
  with_offers(["--accept-within", "2s"], staff => {
    Staff { ann, bob, sam } = staff
    close(ann.connection)
    lee = waiting_for("labs", "Lee")
    to_ann = sam.send("OFFERS").lines()[1].cut(' ').0
    expect bob.receive(timeout: 1_800ms) == ""
    to_bob = offer_id(bob.receive(), "labs Lee")
    expect sam.send("ROSTER") == "OK 2\nann away labs\nbob on labs,suite"
    expect bob.send("ACCEPT {to_bob}") == "OK 1\nSTATUS visit 1 north labs Lee"
    expect lee.receive() == "OK 1 bob"

    _ = waiting_for("labs", "Kim")
    expect sam.send("OFFERS") == "OK 0"
    back = sign_in("escort/ann")
    expect back.send("ACCEPT {to_ann}") == "ERR no_such_offer"
    expect back.send("WATCH") == "OK\nSTATUS away"
    _ = offer_id(back.send("CHECKIN").trim_prefix("OK\n"), "labs Kim")
  })
}

test "going off duty or a restart ends being away, and a change of clearances doesn't" {
  with_offers(scene: staff => {
    Staff { ann, bob, sam } = staff
    _ = waiting_for("suite", "Ola")
    _ = offer_id(bob.receive(), "suite Ola")
    expect bob.receive(timeout: 30s) == "STATUS away"
    expect sam.send("CLEARANCES bob suite") == "OK"
    expect sam.send("ROSTER") == "OK 2\nann on labs\nbob away suite"
    expect ann.receive() == "" and bob.receive() == ""

    if each(true, false) {
      expect sam.send("OFFDUTY bob\nROSTER") == "OK\nOK 2\nann on labs\nbob off suite"
      expect bob.receive() == "STATUS off"
    } else {
      start([])
      expect sign_in("security/sam").send("ROSTER") == "OK 2\nann on labs\nbob on suite"
    }
  })
}

test "an escort who went off duty starts afresh, even if their CHECKIN's outcome is unknown" {
  with_offers(scene: staff => {
    bob = staff.bob
    _ = waiting_for("suite", "Ola")
    id = offer_id(bob.receive(), "suite Ola")
    if each(true, false) {
      expect bob.send("DECLINE {id}") == "OK\nSTATUS free"
    } else {
      expect bob.receive(timeout: 30s) == "STATUS away"
    }

    expect bob.send("CHECKOUT") == "OK\nSTATUS off"
    set_disk_fault(:error)
    expect bob.send("CHECKIN", 20s) == "ERR outcome_unknown"
    set_disk_fault(:ok)
    _ = offer_id(bob.receive(timeout: 10s), "suite Ola")
  })
}

test "each offer has its own time, which a CHECKIN doesn't start again" {
  with_offers(scene: staff => {
    Staff { ann, bob, .. } = staff
    _ = waiting_for("labs", "Lee")
    wait(10s)
    _ = waiting_for("suite", "Ola")
    _ = (offer_id(ann.receive(), "labs Lee"), offer_id(bob.receive(), "suite Ola"))
    expect ann.send("CHECKIN") == "OK"

    for (handheld, quiet_for) in [(ann, 19s), (bob, 9_500ms)] {
      expect handheld.receive(timeout: quiet_for) == ""
      expect handheld.receive(timeout: 1s) == "STATUS away"
    }

    expect waiting() == ["north labs Lee", "north suite Ola"]
  })
}

test "the shortest and the longest times to answer both work" {
  (time, duty) = each(("1us", "away"), ("2000000h", "on"))
  with_offers(["--accept-within", time], staff => {
    _ = waiting_for("labs", "Lee")
    wait(1m)
    expect staff.sam.send("ROSTER") == "OK 2\nann {duty} labs\nbob {duty} labs,suite"
  })
}
