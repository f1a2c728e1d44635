// Offers and what escorts answer, against the real main.
import server/scenarios { close, wait }
import ./clients { Staff, offer_id, sign_in, waiting, waiting_for, with_offers }

with scenarios

test "an offer is shown to its escort, its kiosk and security, and its visitor still waits" {
  with_offers(scene: staff => {
    Staff { ann, bob, sam } = staff
    lee = waiting_for("labs", "Lee")
    id = offer_id(ann.receive(), "labs Lee")
    expect lee.receive(timeout: 2s) == "" and bob.receive() == ""
    expect waiting() == ["north labs Lee"]
    expect sam.send("VISITS") == "OK 0"

    for client in [sam, ann, sign_in("kiosk/north")] {
      expect client.send("OFFERS") == "OK 1\n{id} ann north labs Lee"
    }

    for client in [bob, sign_in("kiosk/south"), sign_in("escort/north")] {
      expect client.send("OFFERS") == "OK 0"
    }
  })
}

test "offers are listed oldest first, and one passes to the next visitor when a kiosk closes" {
  with_offers(scene: staff => {
    Staff { ann, bob, sam } = staff
    (lee, _, _) =
      (waiting_for("labs", "Lee"), waiting_for("labs", "Kim"), waiting_for("suite", "Ola"))
    (_, of_ola) = (offer_id(ann.receive(), "labs Lee"), offer_id(bob.receive(), "suite Ola"))

    close(lee.connection)
    of_kim = offer_id(ann.receive(), "labs Kim")
    expect sam.send("OFFERS") == "OK 2\n{of_ola} bob north suite Ola\n{of_kim} ann north labs Kim"
  })
}

test "a wait times out during its offer, and that makes nobody away" {
  with_offers(["--accept-within", "30s", "--max-wait", "3s"], staff => {
    lee = waiting_for("labs", "Lee")
    _ = offer_id(staff.ann.receive(), "labs Lee")
    expect lee.receive(timeout: 2_700ms) == ""
    expect lee.receive(timeout: 300ms) == "ERR timed_out"
    expect staff.ann.receive() == "STATUS free"

    wait(1m)
    expect staff.sam.send("ROSTER") == "OK 2\nann on labs\nbob on labs,suite"
  })
}
