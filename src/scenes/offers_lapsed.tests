// An offer that isn't answered in time, and the escort who is then away.
import server/scenarios { close, set_disk_fault, start, wait }
import ./clients { Staff, offer_id, sign_in, waiting, waiting_for, with_offers }

with scenarios

test "an offer that isn't answered passes on, and its escort is away until they check in" {
  with_offers(["--accept-within", "2s"], staff => {
    Staff { ann, bob, sam } = staff
    close(ann.connection)
    lee = waiting_for("labs", "Lee")
    to_ann = sam.send("OFFERS").lines()[1].cut(' ').0
    expect bob.receive(timeout: 1_800ms) == ""
    to_bob = offer_id(bob.receive(), "labs Lee")
    expect sam.send("ROSTER") == "OK 2\nann away labs\nbob on labs,suite"
    expect bob.send("ACCEPT {to_bob}") == "OK 1\nSTATUS visit 1 north labs Lee"
    expect lee.receive() == "OK 1 bob"

    _ = waiting_for("labs", "Kim")
    expect sam.send("OFFERS") == "OK 0"
    back = sign_in("escort/ann")
    expect back.send("ACCEPT {to_ann}") == "ERR no_such_offer"
    expect back.send("WATCH") == "OK\nSTATUS away"
    _ = offer_id(back.send("CHECKIN").trim_prefix("OK\n"), "labs Kim")
  })
}

test "going off duty or a restart ends being away, and a change of clearances doesn't" {
  with_offers(scene: staff => {
    Staff { ann, bob, sam } = staff
    _ = waiting_for("suite", "Ola")
    _ = offer_id(bob.receive(), "suite Ola")
    expect bob.receive(timeout: 30s) == "STATUS away"
    expect sam.send("CLEARANCES bob suite") == "OK"
    expect sam.send("ROSTER") == "OK 2\nann on labs\nbob away suite"
    expect ann.receive() == "" and bob.receive() == ""

    if each(true, false) {
      expect sam.send("OFFDUTY bob\nROSTER") == "OK\nOK 2\nann on labs\nbob off suite"
      expect bob.receive() == "STATUS off"
    } else {
      start([])
      expect sign_in("security/sam").send("ROSTER") == "OK 2\nann on labs\nbob on suite"
    }
  })
}

test "an escort who went off duty starts afresh, even if their CHECKIN's outcome is unknown" {
  with_offers(scene: staff => {
    bob = staff.bob
    _ = waiting_for("suite", "Ola")
    id = offer_id(bob.receive(), "suite Ola")
    if each(true, false) {
      expect bob.send("DECLINE {id}") == "OK\nSTATUS free"
    } else {
      expect bob.receive(timeout: 30s) == "STATUS away"
    }

    expect bob.send("CHECKOUT") == "OK\nSTATUS off"
    set_disk_fault(:error)
    expect bob.send("CHECKIN", 20s) == "ERR outcome_unknown"
    set_disk_fault(:ok)
    _ = offer_id(bob.receive(timeout: 10s), "suite Ola")
  })
}

test "each offer has its own time, which a CHECKIN doesn't start again" {
  with_offers(scene: staff => {
    Staff { ann, bob, .. } = staff
    _ = waiting_for("labs", "Lee")
    wait(10s)
    _ = waiting_for("suite", "Ola")
    _ = (offer_id(ann.receive(), "labs Lee"), offer_id(bob.receive(), "suite Ola"))
    expect ann.send("CHECKIN") == "OK"

    for (handheld, quiet_for) in [(ann, 19s), (bob, 9_500ms)] {
      expect handheld.receive(timeout: quiet_for) == ""
      expect handheld.receive(timeout: 1s) == "STATUS away"
    }

    expect waiting() == ["north labs Lee", "north suite Ola"]
  })
}

test "the shortest and the longest times to answer both work" {
  (time, duty) = each(("1us", "away"), ("2000000h", "on"))
  with_offers(["--accept-within", time], staff => {
    _ = waiting_for("labs", "Lee")
    wait(1m)
    expect staff.sam.send("ROSTER") == "OK 2\nann {duty} labs\nbob {duty} labs,suite"
  })
}
