// Kiosks that wait for escorts, against the real main.
import sim
import tasks
import server/scenarios {
  checkpoint, close, power_loss, send_sigterm, set_disk_fault, start, wait, write_bytes,
}
import ./scenes/clients { check_in, offering_if, sign_in, waiting, waiting_for, with_server }

with scenarios

test "a visitor waits for an escort who is cleared for all of their zones" {
  with_server(() => {
    _ = check_in("ann", "labs")
    _ = check_in("bob", "servers")
    kiosk = waiting_for("servers,labs")
    expect sign_in("kiosk/south").send("REQUEST labs Lee") == "OK 1 ann"
    expect kiosk.receive() == ""

    expect sign_in("security/sam").send("CLEARANCES bob labs,servers") == "OK"
    expect kiosk.receive() == "OK 2 bob"
  })
}

test "visitors with the same zones are served in order, however the zones are written" {
  with_server(() => {
    kiosks = ["labs,servers", "servers,labs,labs", "labs,servers"].map(zones => waiting_for(zones))
    ann = check_in("ann", "labs,servers")
    for index, kiosk in kiosks {
      expect kiosk.receive() == "OK {index + 1} ann"
      expect kiosks.all(other => other.receive() == "")
      expect (if index == 0 { kiosk } else { ann }).send("END {index + 1}") == "OK"
    }
  })
}

test "a freed escort goes to the longest-waiting visitor whom they're cleared for" {
  with_server(() => {
    kiosks = ["suite", "servers", "labs", "servers"].map(zones => waiting_for(zones))
    ann = check_in("ann", "labs,servers")
    for visit in 1..=3 {
      expect kiosks[visit].receive() == "OK {visit} ann"
      expect ann.send("END {visit}") == "OK"
    }

    expect kiosks[0].receive() == ""
  })
}

test "an escort who is taken off duty finishes their visit, and gets no other" {
  with_server(() => {
    ann = check_in("ann", "labs")
    expect sign_in("kiosk/south").send("REQUEST labs Lee") == "OK 1 ann"
    kiosk = waiting_for("labs")

    sam = sign_in("security/sam")
    expect sam.send("OFFDUTY ann") == "OK"
    expect sam.send("CLEARANCES ann suite") == "ERR on_visit"
    expect sign_in("kiosk/north").send("END 1") == "ERR no_such_visit"
    expect ann.send("END 1") == "OK"
    expect kiosk.receive() == ""

    expect ann.send("CHECKIN") == "OK"
    expect kiosk.receive() == "OK 2 ann"
  })
}

test "a busy escort loses a zone once they're off duty and their visit has ended" {
  with_server(() => {
    _ = check_in("ann", "labs")
    expect sign_in("kiosk/north").send("REQUEST labs Lee") == "OK 1 ann"
    kim = waiting_for("labs", "Kim")

    sam = sign_in("security/sam")
    expect sam.send("CLEARANCES ann suite") == "ERR on_visit"
    for request in ["OFFDUTY ann", "END 1", "CLEARANCES ann suite"] {
      expect sam.send(request) == "OK"
    }

    expect sam.send("ROSTER") == "OK 1\nann off suite"
    expect kim.receive() == "" and waiting() == ["north labs Kim"]
  })
}

test "a second REQUEST on a connection only joins the line once the first has its reply" {
  with_server(() => {
    _ = check_in("ann", "labs")
    (north, south) = (sign_in("kiosk/north"), sign_in("kiosk/south"))
    expect north.send("REQUEST suite Lee\nREQUEST labs Kim") == ""
    expect waiting() == ["north suite Lee"]
    expect south.send("REQUEST labs Ola") == "OK 1 ann"

    _ = check_in("bob", "suite")
    expect north.receive() == "OK 2 bob" and waiting() == ["north labs Kim"]
    expect south.send("END 1") == "OK"
    expect north.receive() == "OK 3 ann"
  })
}

test "only a visit's own kiosk, its own escort or security ends it" {
  with_server(() => {
    _ = check_in("ann", "labs")
    expect sign_in("kiosk/north").send("REQUEST labs Lee") == "OK 1 ann"
    _ = check_in("bob", "suite")

    sam = sign_in("security/sam")
    for stranger in ["escort/bob", "escort/cy", "kiosk/south"] {
      expect sign_in(stranger).send("END 1") == "ERR no_such_visit"
      expect sam.send("VISITS") == "OK 1\n1 ann north labs Lee"
    }

    expect sign_in(each("kiosk/north", "escort/ann", "security/sam")).send("END 1") == "OK"
    expect sam.send("VISITS") == "OK 0"
  })
}

test "closing the connection cancels a wait" {
  with_server(() => {
    (gone, next) = (waiting_for("labs"), waiting_for("labs"))
    close(gone.connection)
    _ = check_in("ann", "labs")
    expect next.receive() == "OK 1 ann"
  })
}

test "a wait times out after 15 minutes, and the kiosk can ask again" {
  with_server(() => {
    kiosk = waiting_for("labs")
    wait(15m - 1s)
    expect kiosk.receive() == ""
    wait(1s)
    expect kiosk.receive() == "ERR timed_out"

    _ = check_in("ann", "labs")
    expect kiosk.send("REQUEST labs Vi") == "OK 1 ann"
  })
}

test "--max-wait sets the timeout, and the next visitor moves up" {
  with_server(flags: ["--max-wait", "30s"], () => {
    first = waiting_for("labs")
    wait(20s)
    second = waiting_for("labs")
    wait(11s)
    expect first.receive() == "ERR timed_out"

    _ = check_in("ann", "labs")
    expect second.receive() == "OK 1 ann"
  })
}

test "a kiosk's other requests don't put off its timeout, and are answered after it" {
  with_server(flags: offering_if(each(false, true)) + ["--max-wait", "2s"], () => {
    _ = check_in("ann", "labs")
    north = sign_in("kiosk/north")
    expect north.send("REQUEST suite Lee", 0s) == ""
    for _ in 0..3 {
      wait(500ms)
      expect north.send("OFFERS", 0s) == ""
    }

    wait(480ms)
    expect north.receive(timeout: 1ms) == ""
    wait(20ms)
    expect north.receive(timeout: 1ms) == "ERR timed_out\nOK 0\nOK 0\nOK 0"
  })
}

test "a visit that can't be saved yet begins once the disk has room" {
  with_server(() => {
    _ = check_in("ann", "labs")
    kiosk = sign_in("kiosk/north")
    set_disk_fault(:full)
    expect kiosk.send("REQUEST labs Vi", 10s) == ""

    set_disk_fault(:ok)
    expect kiosk.receive(timeout: 2s) == "OK 1 ann"
  })
}

test "a shutdown tells the kiosks that are waiting" {
  with_server(() => {
    kiosk = waiting_for("labs")
    send_sigterm()
    expect kiosk.receive() == "ERR shutting_down"
  })
}

test "an escort is still on their visit after a power failure" {
  with_server(() => {
    _ = check_in("ann", "labs")
    expect sign_in("kiosk/south").send("REQUEST labs Lee") == "OK 1 ann"
    power_loss()
    start([])

    kiosk = waiting_for("labs")
    expect kiosk.receive() == ""
    expect sign_in("kiosk/south").send("END 1") == "OK"
    expect kiosk.receive() == "OK 2 ann"
  })
}

test "a visitor keeps their place if their escort checks out just as they arrive" {
  with_server(() => {
    ann = check_in("ann", "labs")
    set_disk_fault(:slow(2s))
    expect ann.send("CHECKOUT", 10ms) == ""
    (first, second) = (waiting_for("labs"), waiting_for("labs"))
    wait(10s)
    set_disk_fault(:ok)
    expect ann.receive() == "OK"

    // A waiter that isn't woken still looks once a second, which mustn't pass the test.
    wait(each(0ms, 300ms, 600ms))
    expect ann.send("CHECKIN") == "OK"
    expect first.receive() == "OK 1 ann"
    expect second.receive() == ""
    expect ann.send("END 1") == "OK"
    expect second.receive() == "OK 2 ann"
  })
}

// Either escort could take the first visitor, so it's their turn until they leave the line. In some
// orders the roster's change comes before that, and then only their leaving can wake the second.
test "the turn passes at once to a visitor with other zones, when the one who had it is served" {
  with_server(() => {
    for name in ["ann", "bob"] { _ = check_in(name, "labs,suite") }
    simulate(only: [], () => {
      sim.set_max_delay(0s)
      set_disk_fault(:slow(2_500ms))
      (first, second) = (waiting_for("labs"), waiting_for("suite"))
      set_disk_fault(:ok)
      expect first.receive(timeout: 5s) == "OK 1 ann"
      expect second.receive() == "OK 2 bob"
    })
  })
}

test "the turn passes at once to a visitor with other zones, when the one who has it cancels" {
  with_server(() => {
    ann = check_in("ann", "labs,suite")
    expect ann.send("CHECKOUT") == "OK"
    (gone, next) = (waiting_for("labs"), waiting_for("suite"))
    simulate(only: [], () => {
      // The close comes just as the check-in is saved, and before any visit can have been.
      set_disk_fault(:slow(300ms))
      expect ann.send("CHECKIN", 295ms) == ""
      wait(1ms * Sim.below(25))
      close(gone.connection)
      set_disk_fault(:ok)

      // Visit 1 may have been begun for the first visitor, and then ended.
      expect next.receive(timeout: 500ms) is "OK 1 ann" | "OK 2 ann"
    })
  })
}

test "only a kiosk asks for an escort, and it has to give zones and a name" {
  with_server(() => {
    expect sign_in(each("escort/ann", "security/sam")).send("REQUEST labs Vi") == "ERR forbidden"
    kiosk = sign_in("kiosk/north")
    for request in [
      "REQUEST",
      "REQUEST labs",
      "REQUEST labs, Vi",
      "REQUEST labs V\u{1b}i",
      "END x",
    ] {
      expect kiosk.send(request) == "ERR bad_arguments"
    }
  })
}

test "a kiosk that closes while its visit is being saved doesn't keep the escort" {
  with_server(() => {
    ann = check_in("ann", "labs")
    was_queued = each(true, false)
    if was_queued { expect ann.send("CHECKOUT") == "OK" }

    set_disk_fault(:slow(2s))
    (gone, next) = (waiting_for("labs"), waiting_for("labs"))
    if was_queued { expect ann.send("CHECKIN", 10s) == "OK" }
    close(gone.connection)
    wait(30s)
    expect next.receive() == "OK 2 ann"
  })
}

test "requests that an open kiosk sends during its save are answered after it" {
  with_server(() => {
    _ = check_in("ann", "labs")
    set_disk_fault(:slow(2s))
    kiosk = waiting_for("labs")
    set_disk_fault(:ok)
    expect write_bytes(kiosk.connection, "VISITS\nEND", 5s).bytes()
      == "OK 1 ann\nOK 1\n1 ann north labs Vi\n"
    expect kiosk.send(" 1") == "OK"
  })
}

test "a close during a save is noticed, however late the server's tasks then run" {
  with_server(() => {
    _ = check_in("ann", "labs")
    set_disk_fault(:slow(5s))
    close(waiting_for("labs").connection)
    set_disk_fault(:ok)
    wait(4_900ms)
    simulate(only: [], () => wait(200ms))  // The save ends in here.

    wait(10s)
    expect sign_in("security/sam").send("VISITS") == "OK 0"
  })
}

test "the escort of a visitor who has left is freed once a full disk has room again" {
  with_server(() => {
    _ = check_in("ann", "labs")
    set_disk_fault(:slow(2s))
    close(waiting_for("labs").connection)
    set_disk_fault(:full)  // The visit has been written, but its end can't be.
    wait(5s)
    set_disk_fault(:ok)

    wait(10s)
    expect sign_in("kiosk/south").send("REQUEST labs Lee") == "OK 2 ann"
  })
}

test "a shutdown doesn't wait for a full disk to free an escort" {
  with_server(() => {
    _ = check_in("ann", "labs")
    set_disk_fault(:slow(2s))
    close(waiting_for("labs").connection)
    set_disk_fault(:full)
    wait(5s)

    since = checkpoint()
    send_sigterm()
    expect since.exit_codes() == [0]
    expect checkpoint().at - since.at < 4_000
  })
}

test "a shutdown during the save of a visitor who has left still frees their escort" {
  with_server(() => {
    _ = check_in("ann", "labs")
    north = sign_in("kiosk/north")
    set_disk_fault(:slow(200ms))
    expect north.send("REQUEST labs Lee", 50ms) == ""
    close(north.connection)
    wait(30ms)

    since = checkpoint()
    send_sigterm()
    expect since.exit_codes() == [0]

    set_disk_fault(:ok)
    start([])
    expect sign_in("security/sam").send("VISITS") == "OK 0"
    expect sign_in("kiosk/south").send("REQUEST labs Kim") == "OK 2 ann"
  })
}

// How a visitor leaves before they've been told of an escort.
data Departure {
  was_queued: Bool,
  after_ms: SaveTime,   // from when an escort was free for them
  requests_behind: u8,  // how many more their kiosk sent just before it closed
}

type SaveTime = Int where 0 <= it <= 800

// Returns about 100 ms before the visit of a kiosk that has closed would be saved.
fn leave_during_save(departure: Departure) {
  ann = check_in("ann", "labs")
  kiosk = sign_in("kiosk/north")
  if departure.was_queued {
    expect ann.send("CHECKOUT") == "OK"
    expect kiosk.send("REQUEST labs Gone", 10ms) == ""
    set_disk_fault(:slow(1s))
    expect ann.send("CHECKIN", 999ms) == ""
  } else {
    set_disk_fault(:slow(1s))
    expect kiosk.send("REQUEST labs Gone", 1ms) == ""
  }

  wait(1ms * departure.after_ms)
  _ = write_bytes(kiosk.connection, "VISITS\n".repeat(Int(departure.requests_behind)), 1ms)
  close(kiosk.connection)
  wait(1ms * (900 - departure.after_ms))
}

test "no escort is kept for a visitor who has left, in any order of tasks" (departure: Departure) {
  with_server(() => {
    leave_during_save(departure)
    set_disk_fault(:ok)
    simulate(only: [], () => wait(200ms))

    wait(5s)
    expect sign_in("kiosk/south").send("REQUEST labs Lee") is "OK 1 ann" | "OK 2 ann"
  })
}

type Seconds = Int where 0 <= it <= 20

test "no escort is kept for a visitor who has left, whenever the disk is full" (
  departure: Departure,
  full_for: Seconds,
) {
  with_server(() => {
    leave_during_save(departure)
    set_disk_fault(:full)
    wait(1s * full_for)
    set_disk_fault(:ok)

    wait(10s)
    expect sign_in("kiosk/south").send("REQUEST labs Lee") is "OK 1 ann" | "OK 2 ann"
  })
}

test "security sees who is waiting, for which zones and for how long" {
  with_server(() => {
    zoe = waiting_for("servers,labs,servers", "Zoë  O'Neil")
    wait(1m)
    _ = waiting_for("suite", "Lee")
    wait(5s)

    sam = sign_in("security/sam")
    expect sam.send("WAITING") == "OK 2\n65 north labs,servers Zoë O'Neil\n5 north suite Lee"
    close(zoe.connection)
    _ = check_in("ann", "suite")
    expect sam.send("WAITING") == "OK 0"
    expect sign_in(each("kiosk/north", "escort/ann")).send("WAITING") == "ERR forbidden"
  })
}

test "a kiosk or an escort sees their own visits, and security sees them all" {
  with_server(() => {
    (ann, bob) = (check_in("ann", "labs"), check_in("bob", "suite"))
    (north, south) = (sign_in("kiosk/north"), sign_in("kiosk/south"))
    expect north.send("REQUEST suite Lee Park") == "OK 1 bob"
    expect ann.send("VISITS") == "OK 0"
    expect south.send("REQUEST - Vi") == "OK 2 ann"

    (first, second) = ("1 bob north suite Lee Park", "2 ann south - Vi")
    expect north.send("VISITS") == "OK 1\n{first}"
    expect bob.send("VISITS") == "OK 1\n{first}"
    expect south.send("VISITS") == "OK 1\n{second}"
    expect sign_in("security/sam").send("VISITS") == "OK 2\n{first}\n{second}"
  })
}

test "a handheld that's watching is told each time its escort's status changes" {
  with_server(() => {
    ann = check_in("ann", "labs")
    (kiosk, sam) = (sign_in("kiosk/north"), sign_in("security/sam"))
    expect ann.send("WATCH") == "OK\nSTATUS free"
    expect kiosk.send("REQUEST labs Lee Park") == "OK 1 ann"
    expect ann.receive() == "STATUS visit 1 north labs Lee Park"

    _ = check_in("bob", "suite")
    expect ann.receive() == ""
    expect sign_in("escort/ann").send("WATCH") == "OK\nSTATUS visit 1 north labs Lee Park"
    expect ann.send("END 1") == "OK\nSTATUS free"
    expect sam.send(each("OFFDUTY ann", "REMOVE ann")) == "OK"
    expect ann.receive() == "STATUS off"
  })
}

test "each WATCH gets the status, and a carriage return isn't part of a visitor's name" {
  with_server(() => {
    ann = check_in("ann", "labs")
    for _ in 0..2 { expect ann.send("WATCH") == "OK\nSTATUS free" }
    expect sign_in("kiosk/north").send("REQUEST labs Lee\r") == "OK 1 ann"
    expect write_bytes(ann.connection, "", 200ms).bytes() == "STATUS visit 1 north labs Lee\n"
  })
}
