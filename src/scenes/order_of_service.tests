// Which visitor gets which escort, on a server that makes no offers.
import sim
import server/scenarios { close, set_disk_fault, wait }
import ./clients { check_in, sign_in, waiting, waiting_for, with_server }

with scenarios

test "a visitor waits for an escort who is cleared for all of their zones" {
  with_server(() => {
    _ = check_in("ann", "labs")
    _ = check_in("bob", "servers")
    kiosk = waiting_for("servers,labs")
    expect sign_in("kiosk/south").send("REQUEST labs Lee") == "OK 1 ann"
    expect kiosk.receive() == ""

    expect sign_in("security/sam").send("CLEARANCES bob labs,servers") == "OK"
    expect kiosk.receive() == "OK 2 bob"
  })
}

test "visitors with the same zones are served in order, however the zones are written" {
  with_server(() => {
    kiosks = ["labs,servers", "servers,labs,labs", "labs,servers"].map(zones => waiting_for(zones))
    ann = check_in("ann", "labs,servers")
    for index, kiosk in kiosks {
      expect kiosk.receive() == "OK {index + 1} ann"
      expect kiosks.all(other => other.receive() == "")
      expect (if index == 0 { kiosk } else { ann }).send("END {index + 1}") == "OK"
    }
  })
}

test "a freed escort goes to the longest-waiting visitor whom they're cleared for" {
  with_server(() => {
    kiosks = ["suite", "servers", "labs", "servers"].map(zones => waiting_for(zones))
    ann = check_in("ann", "labs,servers")
    for visit in 1..=3 {
      expect kiosks[visit].receive() == "OK {visit} ann"
      expect ann.send("END {visit}") == "OK"
    }

    expect kiosks[0].receive() == ""
  })
}

test "a second REQUEST on a connection only joins the line once the first has its reply" {
  with_server(() => {
    _ = check_in("ann", "labs")
    (north, south) = (sign_in("kiosk/north"), sign_in("kiosk/south"))
    expect north.send("REQUEST suite Lee\nREQUEST labs Kim") == ""
    expect waiting() == ["north suite Lee"]
    expect south.send("REQUEST labs Ola") == "OK 1 ann"

    _ = check_in("bob", "suite")
    expect north.receive() == "OK 2 bob" and waiting() == ["north labs Kim"]
    expect south.send("END 1") == "OK"
    expect north.receive() == "OK 3 ann"
  })
}

test "a visitor keeps their place if their escort checks out just as they arrive" {
  with_server(() => {
    ann = check_in("ann", "labs")
    set_disk_fault(:slow(2s))
    expect ann.send("CHECKOUT", 10ms) == ""
    (first, second) = (waiting_for("labs"), waiting_for("labs"))
    wait(10s)
    set_disk_fault(:ok)
    expect ann.receive() == "OK"

    // A waiter that isn't woken still looks once a second, which mustn't pass the test.
    wait(each(0ms, 300ms, 600ms))
    expect ann.send("CHECKIN") == "OK"
    expect first.receive() == "OK 1 ann"
    expect second.receive() == ""
    expect ann.send("END 1") == "OK"
    expect second.receive() == "OK 2 ann"
  })
}

// Either escort could take the first visitor, so it's their turn until they leave the line. In some
// orders the roster's change comes before that, and then only their leaving can wake the second.
test "the turn passes at once to a visitor with other zones, when the one who had it is served" {
  with_server(() => {
    for name in ["ann", "bob"] { _ = check_in(name, "labs,suite") }
    simulate(only: [], () => {
      sim.set_max_delay(0s)
      set_disk_fault(:slow(2_500ms))
      (first, second) = (waiting_for("labs"), waiting_for("suite"))
      set_disk_fault(:ok)
      expect first.receive(timeout: 5s) == "OK 1 ann"
      expect second.receive() == "OK 2 bob"
    })
  })
}

test "the turn passes at once to a visitor with other zones, when the one who has it cancels" {
  with_server(() => {
    ann = check_in("ann", "labs,suite")
    expect ann.send("CHECKOUT") == "OK"
    (gone, next) = (waiting_for("labs"), waiting_for("suite"))
    simulate(only: [], () => {
      // The close comes just as the check-in is saved, and before any visit can have been.
      set_disk_fault(:slow(300ms))
      expect ann.send("CHECKIN", 295ms) == ""
      wait(1ms * Sim.below(25))
      close(gone.connection)
      set_disk_fault(:ok)

      // Visit 1 may have been begun for the first visitor, and then ended.
      expect next.receive(timeout: 500ms) is "OK 1 ann" | "OK 2 ann"
    })
  })
}
