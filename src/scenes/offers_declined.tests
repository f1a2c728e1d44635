// A DECLINE, and how long it lasts.
import server/scenarios { close, set_disk_fault }
import ./clients {
  Staff, check_in, offer_id, offering, sign_in, waiting, waiting_for, with_offers, with_server,
}

with scenarios

test "an escort who declines is free for other zones, and the visitor keeps their place" {
  with_offers(scene: staff => {
    Staff { ann, bob, .. } = staff
    (lee, _) = (waiting_for("labs", "Lee"), waiting_for("labs", "Kim"))
    of_lee = offer_id(ann.receive(), "labs Lee")
    expect bob.receive() == ""
    _ = waiting_for("suite", "Ola")
    of_ola = offer_id(bob.receive(), "suite Ola")

    expect ann.send("DECLINE {of_lee}") == "OK\nSTATUS free"
    expect ann.send("OFFERS") == "OK 0"
    to_bob = offer_id(bob.send("DECLINE {of_ola}").trim_prefix("OK\n"), "labs Lee")
    expect waiting() == ["north labs Lee", "north labs Kim", "north suite Ola"]

    expect bob.send("ACCEPT {to_bob}") == "OK 1\nSTATUS visit 1 north labs Lee"
    expect lee.receive() == "OK 1 bob"
    _ = offer_id(ann.receive(), "labs Kim")
  })
}

test "a visitor whom everyone has declined holds up their queue until they leave" {
  with_server(flags: offering, () => {
    ann = check_in("ann", "labs")
    expect ann.send("WATCH") == "OK\nSTATUS free"
    lee = waiting_for("labs", "Lee")
    expect sign_in("kiosk/south").send("REQUEST labs Kim") == ""
    expect ann.send("DECLINE {offer_id(ann.receive(), "labs Lee")}") == "OK\nSTATUS free"
    expect sign_in("security/sam").send("OFFERS") == "OK 0"
    expect waiting() == ["north labs Lee", "south labs Kim"]

    close(lee.connection)
    expect ann.receive().words().list() is ["STATUS", "offer", _, "south", "labs", "Kim"]
  })
}

test "CHECKIN forgets an escort's declines, and leaves an open offer as it is" {
  with_offers(scene: staff => {
    Staff { ann, bob, sam } = staff
    lee = waiting_for("labs", "Lee")
    expect ann.send("DECLINE {offer_id(ann.receive(), "labs Lee")}") == "OK\nSTATUS free"
    first = offer_id(bob.receive(), "labs Lee")
    expect bob.send("DECLINE {first}") == "OK\nSTATUS free"
    expect sam.send("OFFERS") == "OK 0" and waiting() == ["north labs Lee"]

    second = offer_id(bob.send("CHECKIN").trim_prefix("OK\n"), "labs Lee")
    expect second != first and bob.send("ACCEPT {first}") == "ERR no_such_offer"
    for handheld in [ann, bob] { expect handheld.send("CHECKIN") == "OK" }
    expect sam.send("OFFERS") == "OK 1\n{second} bob north labs Lee"

    expect bob.send("ACCEPT {second}") == "OK 1\nSTATUS visit 1 north labs Lee"
    expect lee.receive() == "OK 1 bob"
  })
}

test "only its own escort declines an offer, and only once" {
  with_offers(scene: staff => {
    Staff { ann, bob, sam } = staff
    _ = waiting_for("labs", "Lee")
    id = offer_id(ann.receive(), "labs Lee")
    expect bob.send("DECLINE {id}") == "ERR no_such_offer"
    for client in [sam, sign_in("kiosk/north")] {
      expect client.send("DECLINE {id}") == "ERR forbidden"
    }

    expect ann.send("DECLINE") == "ERR bad_arguments"

    expect ann.send("DECLINE {id}") == "OK\nSTATUS free"
    for answer in ["ACCEPT", "DECLINE"] { expect ann.send("{answer} {id}") == "ERR no_such_offer" }
  })
}

test "a CHECKIN or a CHECKOUT that gets ERR unavailable does nothing to offers" {
  with_offers(scene: staff => {
    Staff { ann, bob, sam } = staff
    _ = waiting_for("labs", "Lee")
    id = offer_id(ann.receive(), "labs Lee")
    set_disk_fault(:full)
    expect ann.send("CHECKOUT") == "ERR unavailable"
    if each(true, false) {
      expect ann.send("DECLINE {id}") == "OK\nSTATUS free"
    } else {
      expect ann.receive(timeout: 30s) == "STATUS away"
    }

    expect bob.send("DECLINE {offer_id(bob.receive(), "labs Lee")}") == "OK\nSTATUS free"
    expect ann.send("CHECKIN") == "ERR unavailable"
    expect sam.send("OFFERS") == "OK 0"
  })
}
