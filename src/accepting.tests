// An ACCEPT whose save is slow or fails, against the real main.
import tasks
import server/scenarios { checkpoint, close, send_sigterm, set_disk_fault, wait }
import ./scenes/clients { Staff, offer_id, sign_in, waiting, waiting_for, with_offers }

with scenarios

test "an ACCEPT that certainly wasn't saved leaves the offer open, with its time started again" {
  with_offers(scene: staff => {
    Staff { ann, bob, sam } = staff
    lee = waiting_for("labs", "Lee")
    id = offer_id(ann.receive(), "labs Lee")
    wait(20s)
    set_disk_fault(:full)
    for _ in 0..2 { expect ann.send("ACCEPT {id}") == "ERR unavailable" }
    expect lee.receive() == ""

    set_disk_fault(:ok)
    wait(20s)
    expect sam.send("VISITS") == "OK 0"
    if each(true, false) {
      expect ann.send("ACCEPT {id}") == "OK 1\nSTATUS visit 1 north labs Lee"
      expect lee.receive() == "OK 1 ann"
    } else {
      expect ann.receive(timeout: 9s) == ""
      expect ann.receive(timeout: 1s) == "STATUS away"
      _ = offer_id(bob.receive(), "labs Lee")
    }
  })
}

test "an ACCEPT whose sync fails ends the wait, and its escort isn't offered the next visitor" {
  with_offers(scene: staff => {
    Staff { ann, bob, sam } = staff
    (lee, _) = (waiting_for("labs", "Lee"), waiting_for("labs", "Kim"))
    id = offer_id(ann.receive(), "labs Lee")
    set_disk_fault(:error)
    expect ann.send("ACCEPT {id}", 20s) == "ERR outcome_unknown\nSTATUS free"
    expect lee.receive() == "ERR outcome_unknown"
    of_kim = offer_id(bob.receive(), "labs Kim")
    expect waiting() == ["north labs Kim"]
    expect sam.send("OFFERS") == "OK 1\n{of_kim} bob north labs Kim"

    // This disk keeps what it was given, even if the sync failed.
    set_disk_fault(:ok)
    expect ann.receive(timeout: 10s) == "STATUS visit 1 north labs Lee"
  })
}

test "an offer doesn't lapse, nor its wait time out, while its ACCEPT is being saved" {
  with_offers(["--accept-within", "1s", "--max-wait", each("2s", "1m")], staff => {
    Staff { ann, bob, sam } = staff
    lee = waiting_for("labs", "Lee")
    id = offer_id(ann.receive(), "labs Lee")
    set_disk_fault(:slow(3s))
    expect ann.send("ACCEPT {id}", 2_500ms) == ""
    expect sam.send("OFFERS") == "OK 1\n{id} ann north labs Lee"
    expect lee.receive(timeout: 1ms) == ""

    expect ann.receive(timeout: 1s) == "OK 1\nSTATUS visit 1 north labs Lee"
    expect lee.receive() == "OK 1 ann" and bob.receive() == ""
    expect sam.send("ROSTER") == "OK 2\nann on labs\nbob on labs,suite"
  })
}

test "a visit is ended if its kiosk closes while the ACCEPT is being saved" {
  with_offers(scene: staff => {
    Staff { ann, sam, .. } = staff
    lee = waiting_for("labs", "Lee")
    id = offer_id(ann.receive(), "labs Lee")
    set_disk_fault(:slow(2s))
    expect ann.send("ACCEPT {id}", 10ms) == ""
    close(lee.connection)

    expect ann.receive(timeout: 3s) == "OK 1\nSTATUS visit 1 north labs Lee"
    expect ann.receive(timeout: 5s) == "STATUS free"
    expect sam.send("VISITS") == "OK 0" and sam.send("OFFERS") == "OK 0"
  })
}

test "a second answer waits for the ACCEPT that's being saved" {
  with_offers(scene: staff => {
    lee = waiting_for("labs", "Lee")
    id = offer_id(staff.ann.receive(), "labs Lee")
    (first, second) = (sign_in("escort/ann"), sign_in("escort/ann"))
    is_saved = each(true, false)

    // The ACCEPT isn't written until this save has ended.
    set_disk_fault(:slow(1s))
    expect staff.sam.send("CLEARANCES cy -", 10ms) == ""
    set_disk_fault(if is_saved { :ok } else { :full })
    expect first.send("ACCEPT {id}", 10ms) == ""
    answer = each("ACCEPT", "DECLINE")
    expect second.send("{answer} {id}", 500ms) == ""

    wait(2s)
    expect (first.receive(), second.receive(), lee.receive())
      == if is_saved {
        ("OK 1", "ERR no_such_offer", "OK 1 ann")
      } else {
        ("ERR unavailable", if answer == "ACCEPT" { "ERR unavailable" } else { "OK" }, "")
      }
  })
}

test "an offer isn't opened again if it was withdrawn during a save that did nothing" {
  with_offers(scene: staff => {
    Staff { ann, bob, sam } = staff
    _ = waiting_for("labs", "Lee")
    id = offer_id(ann.receive(), "labs Lee")
    set_disk_fault(:slow(1s))
    expect sam.send("CLEARANCES ann suite", 10ms) == ""
    set_disk_fault(:full)
    expect ann.send("ACCEPT {id}", 5s) == "ERR unavailable\nSTATUS free"
    _ = offer_id(bob.receive(), "labs Lee")

    // Nor is she kept from other visitors afterward.
    _ = waiting_for("suite", "Ola")
    _ = offer_id(ann.receive(), "suite Ola")
  })
}

test "a CHECKIN or a CHECKOUT that gets ERR unavailable does nothing to offers" {
  with_offers(scene: staff => {
    Staff { ann, bob, sam } = staff
    _ = waiting_for("labs", "Lee")
    id = offer_id(ann.receive(), "labs Lee")
    set_disk_fault(:full)
    expect ann.send("CHECKOUT") == "ERR unavailable"
    if each(true, false) {
      expect ann.send("DECLINE {id}") == "OK\nSTATUS free"
    } else {
      expect ann.receive(timeout: 30s) == "STATUS away"
    }

    expect bob.send("DECLINE {offer_id(bob.receive(), "labs Lee")}") == "OK\nSTATUS free"
    expect ann.send("CHECKIN") == "ERR unavailable"
    expect sam.send("OFFERS") == "OK 0"
  })
}

test "a shutdown tells a kiosk whose offer is open, and finishes an ACCEPT that's being saved" {
  with_offers(scene: staff => {
    (lee, ola) = (waiting_for("labs", "Lee"), waiting_for("suite", "Ola"))
    id = offer_id(staff.ann.receive(), "labs Lee")
    ann = sign_in("escort/ann")
    set_disk_fault(:slow(500ms))
    expect ann.send("ACCEPT {id}", 10ms) == ""
    set_disk_fault(:ok)

    since = checkpoint()
    (_, replies) = tasks.all(
      () => send_sigterm(),
      () => tasks.map([ann, lee, ola], client => client.receive(timeout: 2s)),
    )
    expect replies == ["OK 1", "OK 1 ann", "ERR shutting_down"]
    expect since.exit_codes() == [0]
  })
}
