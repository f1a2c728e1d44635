// An ACCEPT, and what comes of it when its save is slow or fails.
import tasks
import server/scenarios { checkpoint, send_sigterm, set_disk_fault, wait }
import ./clients { Staff, offer_id, sign_in, waiting, waiting_for, with_offers }

with scenarios

test "only its own escort accepts an offer, and that begins the visit" {
  with_offers(scene: staff => {
    Staff { ann, bob, sam } = staff
    lee = waiting_for("labs", "Lee")
    id = offer_id(ann.receive(), "labs Lee")
    expect bob.send("ACCEPT {id}") == "ERR no_such_offer"
    for client in [sam, sign_in("kiosk/north")] {
      expect client.send("ACCEPT {id}") == "ERR forbidden"
    }

    for other in ["1", "{id}0", "é"] { expect ann.send("ACCEPT {other}") == "ERR no_such_offer" }
    for request in ["ACCEPT", "ACCEPT {id} {id}"] {
      expect ann.send(request) == "ERR bad_arguments"
    }

    expect ann.send("ACCEPT {id}") == "OK 1\nSTATUS visit 1 north labs Lee"
    expect lee.receive() == "OK 1 ann"
    expect ann.send("ACCEPT {id}") == "ERR no_such_offer"
    expect bob.receive() == "" and sam.send("OFFERS") == "OK 0" and waiting() == []
  })
}

test "an escort may accept from another connection, and is offered the next visitor afterward" {
  with_offers(scene: staff => {
    expect staff.bob.send("CHECKOUT") == "OK\nSTATUS off"
    (lee, _) = (waiting_for("labs", "Lee"), waiting_for("labs", "Kim"))
    id = offer_id(staff.ann.receive(), "labs Lee")
    expect sign_in("escort/ann").send("ACCEPT {id}") == "OK 1"
    expect staff.ann.receive() == "STATUS visit 1 north labs Lee"
    expect lee.receive() == "OK 1 ann"

    expect lee.send("END 1") == "OK"
    _ = offer_id(staff.ann.receive(), "labs Kim")
  })
}

test "an ACCEPT that certainly wasn't saved leaves the offer open, with its time started again" {
  with_offers(scene: staff => {
    Staff { ann, bob, sam } = staff
    lee = waiting_for("labs", "Lee")
    id = offer_id(ann.receive(), "labs Lee")
    wait(20s)
    set_disk_fault(:full)
    for _ in 0..2 { expect ann.send("ACCEPT {id}") == "ERR unavailable" }
    expect lee.receive() == ""

    set_disk_fault(:ok)
    wait(20s)
    expect sam.send("VISITS") == "OK 0"
    if each(true, false) {
      expect ann.send("ACCEPT {id}") == "OK 1\nSTATUS visit 1 north labs Lee"
      expect lee.receive() == "OK 1 ann"
    } else {
      expect ann.receive(timeout: 9s) == ""
      expect ann.receive(timeout: 1s) == "STATUS away"
      _ = offer_id(bob.receive(), "labs Lee")
    }
  })
}

test "an ACCEPT whose sync fails ends the wait, and its escort isn't offered the next visitor" {
  with_offers(scene: staff => {
    Staff { ann, bob, sam } = staff
    (lee, _) = (waiting_for("labs", "Lee"), waiting_for("labs", "Kim"))
    id = offer_id(ann.receive(), "labs Lee")
    set_disk_fault(:error)
    expect ann.send("ACCEPT {id}", 20s) == "ERR outcome_unknown\nSTATUS free"
    expect lee.receive() == "ERR outcome_unknown"
    of_kim = offer_id(bob.receive(), "labs Kim")
    expect waiting() == ["north labs Kim"]
    expect sam.send("OFFERS") == "OK 1\n{of_kim} bob north labs Kim"

    // This disk keeps what it was given, even if the sync failed.
    set_disk_fault(:ok)
    expect ann.receive(timeout: 10s) == "STATUS visit 1 north labs Lee"
  })
}

test "an offer doesn't lapse, nor its wait time out, while its ACCEPT is being saved" {
  with_offers(["--accept-within", "1s", "--max-wait", each("2s", "1m")], staff => {
    Staff { ann, bob, sam } = staff
    lee = waiting_for("labs", "Lee")
    id = offer_id(ann.receive(), "labs Lee")
    set_disk_fault(:slow(3s))
    expect ann.send("ACCEPT {id}", 2_500ms) == ""
    expect sam.send("OFFERS") == "OK 1\n{id} ann north labs Lee"
    expect lee.receive(timeout: 1ms) == ""

    expect ann.receive(timeout: 1s) == "OK 1\nSTATUS visit 1 north labs Lee"
    expect lee.receive() == "OK 1 ann" and bob.receive() == ""
    expect sam.send("ROSTER") == "OK 2\nann on labs\nbob on labs,suite"
  })
}

test "a second answer waits for the ACCEPT that's being saved" {
  with_offers(scene: staff => {
    lee = waiting_for("labs", "Lee")
    id = offer_id(staff.ann.receive(), "labs Lee")
    (first, second) = (sign_in("escort/ann"), sign_in("escort/ann"))
    is_saved = each(true, false)

    // The ACCEPT isn't written until this save has ended.
    set_disk_fault(:slow(1s))
    expect staff.sam.send("CLEARANCES cy -", 10ms) == ""
    set_disk_fault(if is_saved { :ok } else { :full })
    expect first.send("ACCEPT {id}", 10ms) == ""
    answer = each("ACCEPT", "DECLINE")
    expect second.send("{answer} {id}", 500ms) == ""

    wait(2s)
    expect (first.receive(), second.receive(), lee.receive())
      == if is_saved {
        ("OK 1", "ERR no_such_offer", "OK 1 ann")
      } else {
        ("ERR unavailable", if answer == "ACCEPT" { "ERR unavailable" } else { "OK" }, "")
      }
  })
}

test "a shutdown tells a kiosk whose offer is open, and finishes an ACCEPT that's being saved" {
  with_offers(scene: staff => {
    (lee, ola) = (waiting_for("labs", "Lee"), waiting_for("suite", "Ola"))
    id = offer_id(staff.ann.receive(), "labs Lee")
    ann = sign_in("escort/ann")
    set_disk_fault(:slow(500ms))
    expect ann.send("ACCEPT {id}", 10ms) == ""
    set_disk_fault(:ok)

    since = checkpoint()
    (_, replies) = tasks.all(
      () => send_sigterm(),
      () => tasks.map([ann, lee, ola], client => client.receive(timeout: 2s)),
    )
    expect replies == ["OK 1", "OK 1 ann", "ERR shutting_down"]
    expect since.exit_codes() == [0]
  })
}
