// A kiosk that checks VISITS after getting no reply, against the real main.
import server/scenarios { close, set_disk_fault, wait }
import ./clients { check_in, offer_id, sign_in, waiting, waiting_for, with_server }

with scenarios

const offering: [Str] = ["--accept-within", "30s"]

test "a kiosk that closed during its save isn't shown that visit, and can ask again" {
  with_server(() => {
    _ = check_in("ann", "labs")
    (north, south, again) = (sign_in("kiosk/north"), sign_in("kiosk/south"), sign_in("kiosk/north"))
    set_disk_fault(:slow(200ms))
    expect north.send("REQUEST labs Lee", 10ms) == "" and south.send("REQUEST labs Kim", 60ms) == ""
    close(north.connection)
    wait(30ms)

    expect again.send("VISITS", 1s) == "OK 0"
    expect south.receive(timeout: 1s) == "OK 2 ann"
    expect again.send("REQUEST labs Lee") == "" and waiting() == ["north labs Lee"]
  })
}

test "a kiosk that closed during an ACCEPT's save isn't shown that visit" {
  with_server(flags: offering, () => {
    ann = check_in("ann", "labs")
    (lee, _, again) =
      (waiting_for("labs", "Lee"), waiting_for("labs", "Kim"), sign_in("kiosk/north"))
    id = offer_id(ann.send("WATCH").trim_prefix("OK\n"), "labs Lee")
    acceptor = sign_in("escort/ann")
    set_disk_fault(:slow(200ms))
    expect acceptor.send("ACCEPT {id}", 50ms) == ""
    close(lee.connection)
    wait(30ms)

    expect again.send("VISITS", 1s) == "OK 0"
    wait(1s)
    _ = offer_id(ann.receive().trim_prefix("STATUS visit 1 north labs Lee\n"), "labs Kim")
  })
}

test "a kiosk isn't shown a visit that a full disk keeps the server from ending" {
  with_server(() => {
    _ = check_in("ann", "labs")
    set_disk_fault(:slow(2s))
    close(waiting_for("labs", "Lee").connection)
    set_disk_fault(:full)
    wait(5s)

    expect sign_in("kiosk/north").send("VISITS") == "OK 0"
    expect sign_in("security/sam").send("VISITS") == "OK 1\n1 ann north labs Lee"
  })
}

test "a visit whose reply was lost is listed, and stays" {
  with_server(() => {
    _ = check_in("ann", "labs")
    (north, again) = (sign_in("kiosk/north"), sign_in("kiosk/north"))
    set_disk_fault(:slow(200ms))
    expect north.send("REQUEST labs Lee", 100ms) == ""
    expect again.send("VISITS") == "OK 1\n1 ann north labs Lee"
    close(north.connection)

    wait(1s)
    expect again.send("VISITS") == "OK 1\n1 ann north labs Lee"
  })
}
