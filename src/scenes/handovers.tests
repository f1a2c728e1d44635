// Security hands a visit to another escort.
import server/scenarios { kill, power_loss, set_disk_fault, start, wait }
import ./clients {
  Client, Staff, check_in, offer_id, sign_in, waiting, waiting_for, with_offers, with_server,
}

with scenarios

const with_ann = "OK 1\n1 ann north labs Lee"
const with_bob = "OK 1\n1 bob north labs Lee"
const on_visit = "STATUS visit 1 north labs Lee"

// Lee has asked for labs, and has visit 1 with Ann. The scene gets his kiosk, which is north.
fn with_visit(scene: fn(Staff, Client)) {
  with_server(() => {
    (ann, bob) = (check_in("ann", "labs"), check_in("bob", "labs,suite"))
    north = sign_in("kiosk/north")
    expect north.send("REQUEST labs Lee") == "OK 1 ann"
    expect ann.send("WATCH") == "OK\n{on_visit}" and bob.send("WATCH") == "OK\nSTATUS free"
    scene(Staff { ann, bob, sam: sign_in("security/sam") }, north)
  })
}

test "the new escort has the same visit, and the old one can't see it or end it" {
  with_visit((staff, north) => {
    Staff { ann, bob, sam } = staff
    expect sam.send("HANDOVER 1 bob") == "OK"
    expect bob.receive() == on_visit and ann.receive() == "STATUS free" and north.receive() == ""
    for client in [sam, bob, north] { expect client.send("VISITS") == with_bob }
    expect ann.send("VISITS") == "OK 0"

    expect ann.send("END 1") == "ERR no_such_visit"
    expect bob.send("END 1") == "OK\nSTATUS free"
    expect north.send("REQUEST labs Kim") == "OK 2 ann"
  })
}

test "an escort who has checked out is relieved, and a handover can be sent again" {
  with_visit((staff, north) => {
    Staff { ann, bob, sam } = staff
    expect ann.send("CHECKOUT") == "OK"
    expect sam.send("REMOVE ann") == "ERR on_visit"
    expect sam.send("HANDOVER 1 ann") == "OK"
    expect sam.send("VISITS") == with_ann and ann.receive() == ""

    expect sam.send("HANDOVER 1 bob") == "OK"
    expect ann.receive() == "STATUS off" and bob.receive() == on_visit
    expect sam.send("HANDOVER 1 bob") == "OK"
    expect sam.send("HANDOVER 1 ann") == "ERR cannot_take"
    expect sam.send("REMOVE ann") == "OK"
    expect north.send("END 1") == "OK"
    expect bob.receive() == "STATUS free"
  })
}

test "the old escort gets the next visitor at once" {
  with_visit((staff, _) => {
    sam = staff.sam
    expect sam.send("CLEARANCES ann labs,servers") == "OK"
    (kim, _) = (waiting_for("servers", "Kim"), waiting_for("servers", "Ola"))
    expect sam.send("HANDOVER 1 bob", 100ms) == "OK"
    expect kim.receive() == "OK 2 ann"
    expect waiting() == ["north servers Ola"]
    expect sam.send("VISITS") == "OK 2\n1 bob north labs Lee\n2 ann north servers Kim"
  })
}

test "a handover that's refused gets the first reason that applies, and changes nothing" {
  with_visit((staff, north) => {
    Staff { ann, bob, sam } = staff
    expect north.send("REQUEST suite Kim") == "OK 2 bob"
    expect bob.receive() == "STATUS visit 2 north suite Kim"
    for (request, reason) in [
      ("HANDOVER 1 bob", "cannot_take"),
      ("HANDOVER 1 zed", "no_such_escort"),
      ("HANDOVER 9 zed", "no_such_visit"),
      ("HANDOVER 1", "bad_arguments"),
      ("HANDOVER x bob", "bad_arguments"),
      ("HANDOVER 1 Bob", "bad_arguments"),
      ("HANDOVER 1 bob now", "bad_arguments"),
    ] {
      expect sam.send(request) == "ERR {reason}"
    }

    for client in [ann, bob, north] { expect client.send("HANDOVER 1 bob") == "ERR forbidden" }
    expect sam.send("VISITS") == "OK 2\n1 ann north labs Lee\n2 bob north suite Kim"
  })
}

test "the new escort has to be cleared for the visit, and then has to stay so" {
  with_visit((staff, _) => {
    sam = staff.sam
    _ = check_in("cy", "suite")
    expect sam.send("HANDOVER 1 cy") == "ERR cannot_take"
    expect sam.send("HANDOVER 1 bob") == "OK"
    for request in ["CLEARANCES bob suite", "REMOVE bob"] {
      expect sam.send(request) == "ERR on_visit"
    }

    expect sam.send("CLEARANCES ann suite") == "OK"
  })
}

test "a handover does nothing on a full disk, and survives a kill once it's confirmed" {
  with_visit((staff, _) => {
    sam = staff.sam
    set_disk_fault(:full)
    expect sam.send("HANDOVER 1 bob") == "ERR unavailable"
    expect sam.send("VISITS") == with_ann

    set_disk_fault(:ok)
    expect sam.send("HANDOVER 1 bob") == "OK"
    kill()
    start([])
    expect sign_in("security/sam").send("VISITS") == with_bob
    expect sign_in("kiosk/north").send("REQUEST labs Kim") == "OK 2 ann"
  })
}

test "a handover whose outcome is unknown is safe to send again" {
  with_visit((staff, _) => {
    Staff { ann, bob, sam } = staff
    set_disk_fault(:error)
    expect sam.send("HANDOVER 1 bob", 20s) == "ERR outcome_unknown"

    // This disk keeps what it was given, even if the sync failed.
    set_disk_fault(:ok)
    expect bob.receive(timeout: 10s) == on_visit and ann.receive() == "STATUS free"
    expect sam.send("HANDOVER 1 bob") == "OK"
    expect sam.send("VISITS") == with_bob
  })
}

test "whatever fails, the visit has one escort, and a confirmed handover is kept" {
  with_visit((staff, _) => {
    reply = simulate(() => staff.sam.send("HANDOVER 1 bob"))
    power_loss()
    start([])

    found = sign_in("security/sam").send("VISITS")
    expect (found == with_bob and reply != "ERR unavailable")
      or (found == with_ann and reply != "OK")
    free = if found == with_bob { "ann" } else { "bob" }
    expect sign_in("kiosk/north").send("REQUEST labs Kim") == "OK 2 {free}"
  })
}

// ## With offers

// Ann has accepted Lee, and Bob has just been offered Kim. The scene gets that offer's id.
fn with_offer_to_bob(accept_within: Str = "1m", scene: fn(Staff, Text)) {
  with_offers(["--accept-within", accept_within], staff => {
    lee = waiting_for("labs", "Lee")
    of_lee = offer_id(staff.ann.receive(), "labs Lee")
    expect staff.ann.send("ACCEPT {of_lee}") == "OK 1\n{on_visit}" and lee.receive() == "OK 1 ann"
    _ = waiting_for("labs", "Kim")
    scene(staff, offer_id(staff.bob.receive(), "labs Kim"))
  })
}

test "an escort who is away can be handed a visit, and is still away afterward" {
  with_offer_to_bob("2s", (staff, _) => {
    Staff { ann, bob, sam } = staff
    expect bob.receive(timeout: 2s) == "STATUS away"
    expect sam.send("ROSTER") == "OK 2\nann on labs\nbob away labs,suite"

    expect sam.send("HANDOVER 1 bob") == "OK"
    expect bob.receive() == on_visit
    _ = offer_id(ann.receive(), "labs Kim")
    expect bob.send("END 1") == "OK\nSTATUS away"
  })
}

test "a handover withdraws the new escort's offer, whose visitor keeps their place" {
  with_offer_to_bob(scene: (staff, to_bob) => {
    Staff { ann, bob, sam } = staff
    _ = waiting_for("labs", "Ola")
    reply = sam.send("HANDOVER 1 bob\nOFFERS")
    to_ann = offer_id(ann.receive(), "labs Kim")
    expect reply == "OK\nOK 1\n{to_ann} ann north labs Kim"
    expect bob.receive() == on_visit
    expect bob.send("ACCEPT {to_bob}") == "ERR no_such_offer"
    expect waiting() == ["north labs Kim", "north labs Ola"]
    expect bob.send("END 1") == "OK\nSTATUS free"
  })
}

test "the old escort is among those to whom a withdrawn offer may pass" {
  with_offer_to_bob(scene: (staff, _) => {
    cy = check_in("cy", "labs,suite")
    expect staff.sam.send("HANDOVER 1 bob") == "OK"
    _ = offer_id(staff.ann.receive(), "labs Kim")
    expect cy.send("OFFERS") == "OK 0"
  })
}

test "a handover withdraws an offer even if the visit is handed back in the same save" {
  with_offer_to_bob(scene: (staff, to_bob) => {
    Staff { bob, sam, .. } = staff
    (first, second) = (sign_in("security/sam"), sign_in("security/sam"))

    // Both wait behind another save, so they're saved together.
    set_disk_fault(:slow(1s))
    for (client, request) in [
      (sam, "CLEARANCES cy -"),
      (first, "HANDOVER 1 bob"),
      (second, "HANDOVER 1 ann"),
    ] {
      expect client.send(request, 10ms) == ""
    }

    wait(5s)
    expect first.receive() == "OK" and second.receive() == "OK"
    expect offer_id(bob.receive().trim_prefix("STATUS free\n"), "labs Kim") != to_bob
  })
}

test "a handover that does nothing leaves an offer open" {
  with_offer_to_bob(scene: (staff, to_bob) => {
    Staff { ann, bob, sam } = staff
    expect sam.send("HANDOVER 1 ann") == "OK"
    expect sam.send("HANDOVER 9 bob") == "ERR no_such_visit"
    set_disk_fault(:full)
    expect sam.send("HANDOVER 1 bob") == "ERR unavailable"
    expect sam.send("OFFERS") == "OK 1\n{to_bob} bob north labs Kim"
    expect ann.receive() == "" and bob.receive() == ""
  })
}

test "of a handover and an ACCEPT for the same escort, the one that's saved first wins" {
  with_offer_to_bob(scene: (staff, to_bob) => {
    (sam, bob) = (staff.sam, sign_in("escort/bob"))
    requests: List<(Client, Text)> = [(sam, "HANDOVER 1 bob"), (bob, "ACCEPT {to_bob}")]
    is_handover_first = each(true, false)
    set_disk_fault(:slow(1s))
    for (client, request) in if is_handover_first { requests } else { requests.reversed() } {
      expect client.send(request, 10ms) == ""
    }

    wait(5s)
    if is_handover_first {
      expect sam.receive() == "OK" and bob.receive() == "ERR no_such_offer"
      expect sam.send("VISITS") == with_bob

      // Kim's offer was Bob's until his ACCEPT had been refused.
      ["STATUS free", notice] = staff.ann.receive().lines() else panic("Ann was free first")
      _ = offer_id(notice, "labs Kim")
    } else {
      expect sam.receive() == "ERR cannot_take" and bob.receive() == "OK 2"
      expect sam.send("VISITS") == "OK 2\n1 ann north labs Lee\n2 bob north labs Kim"
    }
  })
}

test "an escort whose handover has an unknown outcome has no offer until the roster can be read" {
  with_offer_to_bob(scene: (staff, _) => {
    Staff { ann, bob, sam } = staff
    set_disk_fault(:error)
    expect sam.send("HANDOVER 1 bob", 20s) == "ERR outcome_unknown"
    _ = waiting_for("suite", "Ola")
    expect sam.send("OFFERS") == "OK 0" and bob.receive() == "STATUS free"

    // His offer would have lapsed by now, and left him away.
    wait(1m)
    set_disk_fault(:ok)
    expect bob.receive(timeout: 10s) == on_visit
    _ = offer_id(ann.receive(), "labs Kim")
    _ = offer_id(bob.send("END 1").trim_prefix("OK\n"), "suite Ola")
  })
}

test "an escort gets offers again if a handover with an unknown outcome turns out to be refused" {
  with_offer_to_bob(scene: (staff, _) => {
    set_disk_fault(:error)
    expect staff.sam.send("HANDOVER 9 bob", 20s) == "ERR outcome_unknown"
    expect staff.bob.receive() == "STATUS free"
    set_disk_fault(:ok)
    _ = offer_id(staff.bob.receive(timeout: 10s), "labs Kim")
  })
}
