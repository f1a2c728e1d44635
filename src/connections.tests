// How many connections a caller may have signed in, against the real main.
import server/scenarios { close, set_disk_fault, wait, write_bytes }
import ./clients { check_in, sign_in, try_sign_in, waiting_for, with_server }

with scenarios

fn is_refused(owner: Str) -> Bool { try_sign_in(owner) is none }

test "a kiosk gets 200 connections, and the others are still served" {
  with_server(() => {
    for _ in 0..200 { _ = waiting_for("nowhere") }
    for _ in 0..50 { expect is_refused("kiosk/north") }

    expect sign_in("security/sam").send("WAITING").starts_with("OK 200\n")
    _ = check_in("ann", "labs")
    expect sign_in("kiosk/south").send("REQUEST labs Lee") == "OK 1 ann"
  })
}

test "--max-per-caller limits each role and name by itself" {
  with_server(flags: ["--max-per-caller", "2"], () => {
    (first, second) = (sign_in("kiosk/north"), sign_in("kiosk/north"))
    expect is_refused("kiosk/north")
    for other in ["kiosk/south", "security/sam", "escort/north"] { _ = sign_in(other) }

    close(first.connection)
    wait(100ms)
    _ = sign_in("kiosk/north")
    expect second.send("VISITS") == "OK 0"
  })
}

test "a connection stops counting when it's closed, and not when its wait times out" {
  with_server(flags: ["--max-per-caller", "1", "--max-wait", "5s"], () => {
    expect sign_in("kiosk/north").send("HELLO") == "ERR unknown_command"
    expect sign_in("kiosk/north").send("x".repeat(10_000)) == "ERR line_too_long"
    close(waiting_for("labs").connection)
    wait(100ms)

    expect sign_in("kiosk/north").send("REQUEST labs Lee", 6s) == "ERR timed_out"
    expect is_refused("kiosk/north")
  })
}
