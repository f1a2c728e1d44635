// How a wait ends without an escort, and what becomes of the requests behind it.
import server/scenarios { close, set_disk_fault, wait, write_bytes }
import ./clients { check_in, offering_if, sign_in, waiting_for, with_server }

with scenarios

test "closing the connection cancels a wait" {
  with_server(() => {
    (gone, next) = (waiting_for("labs"), waiting_for("labs"))
    close(gone.connection)
    _ = check_in("ann", "labs")
    expect next.receive() == "OK 1 ann"
  })
}

test "a wait times out after 15 minutes, and the kiosk can ask again" {
  with_server(() => {
    kiosk = waiting_for("labs")
    wait(15m - 1s)
    expect kiosk.receive() == ""
    wait(1s)
    expect kiosk.receive() == "ERR timed_out"

    _ = check_in("ann", "labs")
    expect kiosk.send("REQUEST labs Vi") == "OK 1 ann"
  })
}

test "--max-wait sets the timeout, and the next visitor moves up" {
  with_server(flags: ["--max-wait", "30s"], () => {
    first = waiting_for("labs")
    wait(20s)
    second = waiting_for("labs")
    wait(11s)
    expect first.receive() == "ERR timed_out"

    _ = check_in("ann", "labs")
    expect second.receive() == "OK 1 ann"
  })
}

test "a kiosk's other requests don't put off its timeout, and are answered after it" {
  with_server(flags: offering_if(each(false, true)) + ["--max-wait", "2s"], () => {
    _ = check_in("ann", "labs")
    north = sign_in("kiosk/north")
    expect north.send("REQUEST suite Lee", 0s) == ""
    for _ in 0..3 {
      wait(500ms)
      expect north.send("OFFERS", 0s) == ""
    }

    wait(480ms)
    expect north.receive(timeout: 1ms) == ""
    wait(20ms)
    expect north.receive(timeout: 1ms) == "ERR timed_out\nOK 0\nOK 0\nOK 0"
  })
}

test "requests that an open kiosk sends during its save are answered after it" {
  with_server(() => {
    _ = check_in("ann", "labs")
    set_disk_fault(:slow(2s))
    kiosk = waiting_for("labs")
    set_disk_fault(:ok)
    expect write_bytes(kiosk.connection, "VISITS\nEND", 5s).bytes()
      == "OK 1 ann\nOK 1\n1 ann north labs Vi\n"
    expect kiosk.send(" 1") == "OK"
  })
}
