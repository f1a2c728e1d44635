// A kiosk that goes on sending while its visitor waits, against the real main.
import server/scenarios { close, wait, write_bytes }
import ./clients { check_in, sign_in, waiting, waiting_for, with_server }

with scenarios

test "a kiosk that sends 30,000 lines behind its REQUEST keeps no escort" {
  with_server(() => {
    ann = check_in("ann", "labs")
    expect ann.send("CHECKOUT") == "OK"
    lee = waiting_for("labs", "Lee")
    _ = write_bytes(lee.connection, "VISITS\n".repeat(30_000), 1s)

    // A real network would hold this close back, behind what hasn't been read.
    if each(true, false) { close(lee.connection) }

    kim = sign_in("kiosk/south")
    expect kim.send("REQUEST labs Kim") == "" and ann.send("CHECKIN") == "OK"
    expect kim.receive() == "OK 1 ann"
    expect sign_in("security/sam").send("VISITS") == "OK 1\n1 ann south labs Kim"
    expect waiting() == []
  })
}

test "a kiosk that sends 100 lines behind its REQUEST has them answered after it" {
  with_server(() => {
    ann = check_in("ann", "labs")
    expect ann.send("CHECKOUT") == "OK"
    lee = waiting_for("labs", "Lee")
    _ = write_bytes(lee.connection, "VISITS\n".repeat(100), 1s)

    expect sign_in("kiosk/south").send("REQUEST labs Kim") == "" and ann.send("CHECKIN") == "OK"
    expect lee.receive() == "OK 1 ann" + "\nOK 1\n1 ann north labs Lee".repeat(100)
    expect waiting() == ["south labs Kim"]
  })
}
