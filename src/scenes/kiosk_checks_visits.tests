// A kiosk that checks VISITS after getting no reply.
import sim
import tasks
import server/scenarios { close, set_disk_fault, wait }
import ./clients {
  check_in, offer_id, offering, offering_if, sign_in, waiting, waiting_for, with_server,
}

with scenarios

test "a kiosk that closed during its save isn't shown that visit, and can ask again" {
  with_server(() => {
    _ = check_in("ann", "labs")
    (north, south, again) = (sign_in("kiosk/north"), sign_in("kiosk/south"), sign_in("kiosk/north"))
    set_disk_fault(:slow(200ms))
    expect north.send("REQUEST labs Lee", 10ms) == "" and south.send("REQUEST labs Kim", 60ms) == ""
    close(north.connection)
    wait(30ms)

    expect again.send("VISITS", 1s) == "OK 0"
    expect south.receive(timeout: 1s) == "OK 2 ann"
    expect again.send("REQUEST labs Lee") == "" and waiting() == ["north labs Lee"]
  })
}

test "a kiosk that closed during an ACCEPT's save isn't shown that visit" {
  with_server(flags: offering, () => {
    ann = check_in("ann", "labs")
    (lee, _, again) =
      (waiting_for("labs", "Lee"), waiting_for("labs", "Kim"), sign_in("kiosk/north"))
    id = offer_id(ann.send("WATCH").trim_prefix("OK\n"), "labs Lee")
    acceptor = sign_in("escort/ann")
    set_disk_fault(:slow(200ms))
    expect acceptor.send("ACCEPT {id}", 50ms) == ""
    close(lee.connection)
    wait(30ms)

    expect again.send("VISITS", 1s) == "OK 0"
    wait(1s)
    _ = offer_id(ann.receive().trim_prefix("STATUS visit 1 north labs Lee\n"), "labs Kim")
  })
}

test "a kiosk isn't shown a visit that a full disk keeps the server from ending" {
  with_server(() => {
    _ = check_in("ann", "labs")
    set_disk_fault(:slow(2s))
    close(waiting_for("labs", "Lee").connection)
    set_disk_fault(:full)
    wait(5s)

    expect sign_in("kiosk/north").send("VISITS") == "OK 0"
    expect sign_in("security/sam").send("VISITS") == "OK 1\n1 ann north labs Lee"
  })
}

test "a visit whose reply was lost is listed, and stays" {
  with_server(() => {
    _ = check_in("ann", "labs")
    (north, again) = (sign_in("kiosk/north"), sign_in("kiosk/north"))
    set_disk_fault(:slow(200ms))
    expect north.send("REQUEST labs Lee", 100ms) == ""
    expect again.send("VISITS") == "OK 1\n1 ann north labs Lee"
    close(north.connection)

    wait(1s)
    expect again.send("VISITS") == "OK 1\n1 ann north labs Lee"
  })
}

test "a kiosk isn't shown a visit that the server ended while its listing was on the way" {
  with_server(() => {
    _ = check_in("ann", "labs")
    again = sign_in("kiosk/north")
    set_disk_fault(:slow(1s))
    close(waiting_for("labs", "Lee").connection)
    set_disk_fault(:ok)
    expect again.send("VISITS", 900ms) == ""
    expect simulate(only: [], () => again.receive(timeout: 20s)) == "OK 0"
  })
}

// Its earlier replies fill the connection, so the last one waits.
test "a visit whose reply can't be sent is ended, unless its kiosk has been shown it" {
  with_server(() => {
    ann = check_in("ann", "labs")
    expect ann.send("CHECKOUT") == "OK"
    (north, again) = (sign_in("kiosk/north"), sign_in("kiosk/north"))
    _ = north.send("{"OFFERS\n".repeat(65_535 / "OK 0\n".size)}REQUEST labs Lee", 0s)
    wait(1s)
    expect ann.send("CHECKIN") == "OK"

    listing = if each(true, false) { again.send("VISITS") } else { "OK 0" }
    close(north.connection)
    wait(2m)
    expect again.send("VISITS") == listing
  })
}

// ## Whenever it closes and whenever it looks

// In ms after the save began. That takes 200, and so does ending the visit.
type Instant = Int where 20 <= it <= 450
type Looks = List<Instant> where 1 <= it.size <= 3

data Recovery { closes_at: Instant, looks_at: Looks, makes_offers: Bool, does_disk_fill: Bool }

test "a kiosk is shown its visit just if that visit stays" (recovery: Recovery) {
  with_server(flags: offering_if(recovery.makes_offers), () => {
    ann = check_in("ann", "labs")
    kiosk = sign_in("kiosk/north")
    lookers = recovery.looks_at.map(at => (at, sign_in("kiosk/north")))
    set_disk_fault(:slow(200ms))
    expect kiosk.send("REQUEST labs Lee", 5ms) == ""
    if recovery.makes_offers {
      offer = ann.send("OFFERS").words().get(2) else panic("Ann has an offer")
      expect ann.send("ACCEPT {offer}", 5ms) == ""
    }

    if recovery.does_disk_fill { set_disk_fault(:full, optional: true) }
    (_, listings) = simulate(only: [], () => {
      sim.set_max_delay(20ms)
      tasks.all(
        () => {
          wait(1ms * recovery.closes_at)
          close(kiosk.connection)
        },
        () => tasks.map(lookers, ((at, looker)) => {
          wait(1ms * at)
          looker.send("VISITS", 5s)
        }),
      )
    })

    set_disk_fault(:ok)
    wait(5s)
    lasting = sign_in("security/sam").send("VISITS")
    expect listings.all(listing => listing == lasting)
    if recovery.closes_at < 100 { expect lasting == "OK 0" }
  })
}
