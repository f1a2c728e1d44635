// No escort is kept for a visitor whose kiosk closed while their visit was being saved.
import server/scenarios {
  checkpoint, close, send_sigterm, set_disk_fault, start, wait, write_bytes,
}
import ./clients { Staff, check_in, offer_id, sign_in, waiting_for, with_offers, with_server }

with scenarios

test "a kiosk that closes while its visit is being saved doesn't keep the escort" {
  with_server(() => {
    ann = check_in("ann", "labs")
    was_queued = each(true, false)
    if was_queued { expect ann.send("CHECKOUT") == "OK" }

    set_disk_fault(:slow(2s))
    (gone, next) = (waiting_for("labs"), waiting_for("labs"))
    if was_queued { expect ann.send("CHECKIN", 10s) == "OK" }
    close(gone.connection)
    wait(30s)
    expect next.receive() == "OK 2 ann"
  })
}

test "a visit is ended if its kiosk closes while the ACCEPT is being saved" {
  with_offers(scene: staff => {
    Staff { ann, sam, .. } = staff
    lee = waiting_for("labs", "Lee")
    id = offer_id(ann.receive(), "labs Lee")
    set_disk_fault(:slow(2s))
    expect ann.send("ACCEPT {id}", 10ms) == ""
    close(lee.connection)

    expect ann.receive(timeout: 3s) == "OK 1\nSTATUS visit 1 north labs Lee"
    expect ann.receive(timeout: 5s) == "STATUS free"
    expect sam.send("VISITS") == "OK 0" and sam.send("OFFERS") == "OK 0"
  })
}

test "a close during a save is noticed, however late the server's tasks then run" {
  with_server(() => {
    _ = check_in("ann", "labs")
    set_disk_fault(:slow(5s))
    close(waiting_for("labs").connection)
    set_disk_fault(:ok)
    wait(4_900ms)
    simulate(only: [], () => wait(200ms))  // The save ends in here.

    wait(10s)
    expect sign_in("security/sam").send("VISITS") == "OK 0"
  })
}

test "the escort of a visitor who has left is freed once a full disk has room again" {
  with_server(() => {
    _ = check_in("ann", "labs")
    set_disk_fault(:slow(2s))
    close(waiting_for("labs").connection)
    set_disk_fault(:full)  // The visit has been written, but its end can't be.
    wait(5s)
    set_disk_fault(:ok)

    wait(10s)
    expect sign_in("kiosk/south").send("REQUEST labs Lee") == "OK 2 ann"
  })
}

test "a shutdown doesn't wait for a full disk to free an escort" {
  with_server(() => {
    _ = check_in("ann", "labs")
    set_disk_fault(:slow(2s))
    close(waiting_for("labs").connection)
    set_disk_fault(:full)
    wait(5s)

    since = checkpoint()
    send_sigterm()
    expect since.exit_codes() == [0]
    expect checkpoint().at - since.at < 4_000
  })
}

test "a shutdown during the save of a visitor who has left still frees their escort" {
  with_server(() => {
    _ = check_in("ann", "labs")
    north = sign_in("kiosk/north")
    set_disk_fault(:slow(200ms))
    expect north.send("REQUEST labs Lee", 50ms) == ""
    close(north.connection)
    wait(30ms)

    since = checkpoint()
    send_sigterm()
    expect since.exit_codes() == [0]

    set_disk_fault(:ok)
    start([])
    expect sign_in("security/sam").send("VISITS") == "OK 0"
    expect sign_in("kiosk/south").send("REQUEST labs Kim") == "OK 2 ann"
  })
}

// How a visitor leaves before they've been told of an escort.
data Departure {
  was_queued: Bool,
  after_ms: SaveTime,   // from when an escort was free for them
  requests_behind: u8,  // how many more their kiosk sent just before it closed
}

type SaveTime = Int where 0 <= it <= 800

// Returns about 100 ms before the visit of a kiosk that has closed would be saved.
fn leave_during_save(departure: Departure) {
  ann = check_in("ann", "labs")
  kiosk = sign_in("kiosk/north")
  if departure.was_queued {
    expect ann.send("CHECKOUT") == "OK"
    expect kiosk.send("REQUEST labs Gone", 10ms) == ""
    set_disk_fault(:slow(1s))
    expect ann.send("CHECKIN", 999ms) == ""
  } else {
    set_disk_fault(:slow(1s))
    expect kiosk.send("REQUEST labs Gone", 1ms) == ""
  }

  wait(1ms * departure.after_ms)
  _ = write_bytes(kiosk.connection, "VISITS\n".repeat(Int(departure.requests_behind)), 1ms)
  close(kiosk.connection)
  wait(1ms * (900 - departure.after_ms))
}

test "no escort is kept for a visitor who has left, in any order of tasks" (departure: Departure) {
  with_server(() => {
    leave_during_save(departure)
    set_disk_fault(:ok)
    simulate(only: [], () => wait(200ms))

    wait(5s)
    expect sign_in("kiosk/south").send("REQUEST labs Lee") is "OK 1 ann" | "OK 2 ann"
  })
}

type Seconds = Int where 0 <= it <= 20

test "no escort is kept for a visitor who has left, whenever the disk is full" (
  departure: Departure,
  full_for: Seconds,
) {
  with_server(() => {
    leave_during_save(departure)
    set_disk_fault(:full)
    wait(1s * full_for)
    set_disk_fault(:ok)

    wait(10s)
    expect sign_in("kiosk/south").send("REQUEST labs Lee") is "OK 1 ann" | "OK 2 ann"
  })
}
