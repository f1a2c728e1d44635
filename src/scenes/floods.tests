// A kiosk that goes on sending while its visitor waits.
import server/scenarios { close, set_disk_fault, wait, write_bytes }
import ./clients { Client, check_in, sign_in, waiting, waiting_for, with_server }

with scenarios

test "a kiosk that sends 30,000 lines behind its REQUEST keeps no escort" {
  with_server(() => {
    ann = check_in("ann", "labs")
    expect ann.send("CHECKOUT") == "OK"
    lee = waiting_for("labs", "Lee")
    _ = write_bytes(lee.connection, "VISITS\n".repeat(30_000), 1s)

    // A real network would hold this close back, behind what hasn't been read.
    if each(true, false) { close(lee.connection) }

    kim = sign_in("kiosk/south")
    expect kim.send("REQUEST labs Kim") == "" and ann.send("CHECKIN") == "OK"
    expect kim.receive() == "OK 1 ann"
    expect sign_in("security/sam").send("VISITS") == "OK 1\n1 ann south labs Kim"
    expect waiting() == []
  })
}

test "a kiosk that sends 100 lines behind its REQUEST has them answered after it" {
  with_server(() => {
    ann = check_in("ann", "labs")
    expect ann.send("CHECKOUT") == "OK"
    lee = waiting_for("labs", "Lee")
    _ = write_bytes(lee.connection, "VISITS\n".repeat(100), 1s)

    expect sign_in("kiosk/south").send("REQUEST labs Kim") == "" and ann.send("CHECKIN") == "OK"
    expect lee.receive() == "OK 1 ann" + "\nOK 1\n1 ann north labs Lee".repeat(100)
    expect waiting() == ["south labs Kim"]
  })
}

// ## Whenever it sends, and however much

table Amount   | size: Size {
  one_line     | 7
  half         | 32 << 10
  just_under   | (64 << 10) - 1
  at_the_limit | 64 << 10
  far_over     | 210_000
}

type When = with_the_request | in_the_line | at_the_turn | during_the_save

data Flood { amount: Amount, when: When, is_in_two_parts: Bool, makes_offers: Bool }

// Returns this many bytes of requests, which each get OK 0 once no offer is open.
fn requests_of(size: Size) -> List<Text> {
  long = "OFFERS{" ".repeat(3_993)}\n"
  List.filled(size / long.size, long) + ["OFFERS{" ".repeat(size % long.size - 7)}\n"]
}

test "a kiosk has canceled just if it sends 64 KB or more before its reply" {
  flood = Flood {
    amount: each(Amount.all),
    when: each(When.all),
    is_in_two_parts: each(false, true),
    makes_offers: each(false, true),
  }

  with_server(flags: if flood.makes_offers { ["--accept-within", "1h"] } else { [] }, () => {
    ann = check_in("ann", "labs")
    expect ann.send("CHECKOUT") == "OK"
    (lee, kim) = (sign_in("kiosk/north"), sign_in("kiosk/south"))
    requests = requests_of(flood.amount.size)

    _ = write_bytes(lee.connection, "REQUEST labs Lee\n", 0s)
    flood.send_if(:with_the_request, lee)
    wait(1s)
    expect kim.send("REQUEST labs Kim") == ""
    flood.send_if(:in_the_line, lee)
    wait(2m)

    // Ann accepts whomever she's offered, and is never offered someone who has already gone.
    has_canceled = flood.amount.size >= 65_536
    set_disk_fault(:slow(1s))
    expect ann.send("CHECKIN", 2s) == "OK"
    flood.send_if(:at_the_turn, lee)
    if flood.makes_offers {
      has_gone = has_canceled and flood.when != :during_the_save
      expect ann.send("OFFERS").ends_with(if has_gone { "Kim" } else { "Lee" })
      _ = ann.send("ACCEPT {ann.send("OFFERS").words().get(2) else ""}", 1ms)
    }

    flood.send_if(:during_the_save, lee)
    set_disk_fault(:ok)
    wait(5s)
    reply = write_bytes(lee.connection, "", 1s)
    visits = sign_in("security/sam").send("VISITS")
    if has_canceled {
      expect reply.bytes() == "" and not visits.contains("Lee")
      expect not waiting().has("north labs Lee")
      expect visits.contains("Kim") or ann.send("OFFERS").ends_with("Kim")
    } else {
      expect reply.bytes() == "OK 1 ann\n{"OK 0\n".repeat(requests.size)}"
      expect visits == "OK 1\n1 ann north labs Lee" and waiting() == ["south labs Kim"]
    }
  })
}

fn Flood.send_if(self, when: When, kiosk: Client) {
  if when != @when { return }

  bytes = requests_of(@amount.size).join("").into_bytes()
  half = if @is_in_two_parts { bytes.size / 2 } else { 0 }
  for part in [bytes[..half], bytes[half..]] { _ = write_bytes(kiosk.connection, part, 50ms) }
}
