// Who is shown an offer, and what its id names.
import server/scenarios { close, start }
import ./clients {
  Staff, check_in, offer_id, sign_in, waiting, waiting_for, with_offers, with_server,
}

with scenarios

test "an offer is shown to its escort, its kiosk and security, and its visitor still waits" {
  with_offers(scene: staff => {
    Staff { ann, bob, sam } = staff
    lee = waiting_for("labs", "Lee")
    id = offer_id(ann.receive(), "labs Lee")
    expect lee.receive(timeout: 2s) == "" and bob.receive() == ""
    expect waiting() == ["north labs Lee"]
    expect sam.send("VISITS") == "OK 0"

    for client in [sam, ann, sign_in("kiosk/north")] {
      expect client.send("OFFERS") == "OK 1\n{id} ann north labs Lee"
    }

    for client in [bob, sign_in("kiosk/south"), sign_in("escort/north")] {
      expect client.send("OFFERS") == "OK 0"
    }
  })
}

test "offers are listed oldest first, and one passes to the next visitor when a kiosk closes" {
  with_offers(scene: staff => {
    Staff { ann, bob, sam } = staff
    (lee, _, _) =
      (waiting_for("labs", "Lee"), waiting_for("labs", "Kim"), waiting_for("suite", "Ola"))
    (_, of_ola) = (offer_id(ann.receive(), "labs Lee"), offer_id(bob.receive(), "suite Ola"))

    close(lee.connection)
    of_kim = offer_id(ann.receive(), "labs Kim")
    expect sam.send("OFFERS") == "OK 2\n{of_ola} bob north suite Ola\n{of_kim} ann north labs Kim"
  })
}

test "an id from before a restart names no offer after it" {
  with_offers(scene: staff => {
    (lee, _) = (waiting_for("labs", "Lee"), waiting_for("labs", "Kim"))
    of_lee = offer_id(staff.ann.receive(), "labs Lee")
    close(lee.connection)
    of_kim = offer_id(staff.ann.receive(), "labs Kim")
    start([])

    ann = sign_in("escort/ann")
    expect ann.send("WATCH") == "OK\nSTATUS free"
    ola = waiting_for("labs", "Ola")
    of_ola = offer_id(ann.receive(), "labs Ola")
    for id in [of_lee, of_kim] { expect ann.send("ACCEPT {id}") == "ERR no_such_offer" }
    expect ann.send("OFFERS") == "OK 1\n{of_ola} ann north labs Ola"
    expect ola.receive() == ""
  })
}

test "without the option there are no offers, and what was saved opens with it" {
  with_server(() => {
    (_, bob) = (check_in("ann", "labs"), check_in("bob", "labs,suite"))
    expect sign_in("kiosk/north").send("REQUEST labs Lee") == "OK 1 ann"
    expect sign_in("security/sam").send("OFFERS") == "OK 0"
    expect bob.send("ACCEPT 1") == "ERR no_such_offer"

    start(["--listen", "127.0.0.1:8090", "--accept-within", "30s"])
    expect sign_in("security/sam").send("VISITS") == "OK 1\n1 ann north labs Lee"
    _ = waiting_for("labs", "Kim")
    expect sign_in("escort/bob").send("OFFERS").ends_with(" bob north labs Kim")
  })
}
