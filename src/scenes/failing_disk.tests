// What clients are told while the disk is full or failing.
import tasks
import server/scenarios { DiskFault, checkpoint, close, send_sigterm, set_disk_fault, wait }
import ./clients { Client, check_in, sign_in, waiting, waiting_for, with_server }

with scenarios

test "a change that can't be saved isn't shown" {
  with_server(() => {
    sam = sign_in("security/sam")
    set_disk_fault(:full)
    expect sam.send("CLEARANCES ann labs") == "ERR unavailable"
    expect sam.send("ROSTER") == "OK 0"
  })
}

test "a visit that can't be saved yet begins once the disk has room" {
  with_server(() => {
    _ = check_in("ann", "labs")
    kiosk = sign_in("kiosk/north")
    set_disk_fault(:full)
    expect kiosk.send("REQUEST labs Vi", 10s) == ""

    set_disk_fault(:ok)
    expect kiosk.receive(timeout: 2s) == "OK 1 ann"
  })
}

// Lee, Kim and Ola wait for Ann. The end of her visit is saved, and the disk is then full.
fn free_ann_as_disk_fills() -> List<Client> {
  ann = check_in("ann", "labs")
  expect sign_in("kiosk/south").send("REQUEST labs Vi") == "OK 1 ann"
  kiosks = ["Lee", "Kim", "Ola"].map(name => waiting_for("labs", name))

  set_disk_fault(:slow(1s))
  expect ann.send("END 1", 10ms) == ""
  set_disk_fault(:full)
  expect ann.receive(timeout: 2s) == "OK"
  kiosks
}

test "visitors keep their places while the disk is full" {
  with_server(() => {
    [lee, kim, ola] = free_ann_as_disk_fills() else panic("three are waiting")
    wait(3s)
    expect sign_in("security/sam").send("WAITING")
      == "OK 3\n4 north labs Lee\n4 north labs Kim\n4 north labs Ola"
    expect [lee, kim, ola].all(kiosk => kiosk.receive(timeout: 1ms) == "")

    // A newcomer doesn't get in ahead of Lee's next try, whenever that's due.
    wait(each(0ms, 300ms, 600ms))
    set_disk_fault(:ok)
    _ = waiting_for("labs", "New")
    expect lee.receive(timeout: 1_800ms) == "OK 2 ann"
    expect kim.receive() == "" and ola.receive() == ""
    expect waiting() == ["north labs Kim", "north labs Ola", "north labs New"]
  })
}

test "a visitor who leaves while the disk is full passes their turn on" {
  with_server(() => {
    [lee, kim, _] = free_ann_as_disk_fills() else panic("three are waiting")
    wait(each(1s, 1_300ms, 1_600ms))
    close(lee.connection)
    expect waiting() == ["north labs Kim", "north labs Ola"]

    wait(1s)
    set_disk_fault(:ok)
    expect kim.receive(timeout: 2s) == "OK 2 ann"
    expect sign_in("security/sam").send("VISITS") == "OK 1\n2 ann north labs Kim"
  })
}

test "a wait times out as usual while the disk stays full" {
  with_server(flags: ["--max-wait", "5s"], () => {
    _ = check_in("ann", "labs")
    kiosk = sign_in("kiosk/north")
    set_disk_fault(:full)
    expect kiosk.send("REQUEST labs Lee", 4_900ms) == ""
    expect kiosk.receive() == "ERR timed_out"

    sam = sign_in("security/sam")
    expect sam.send("CLEARANCES bob labs") == "ERR unavailable"
    expect sam.send("VISITS") == "OK 0"
  })
}

test "a shutdown tells the kiosks that are waiting for a full disk, within a second" {
  with_server(() => {
    kiosks = free_ann_as_disk_fills()
    wait(each(1s, 1_300ms, 1_600ms))
    expect kiosks.all(kiosk => kiosk.receive(timeout: 1ms) == "")
    tasks.all(
      () => send_sigterm(),
      () => {
        expect tasks
          .map(kiosks, kiosk => kiosk.receive(timeout: 1s))
          .all(reply => reply == "ERR shutting_down")
      },
    )
  })
}

test "a visit that can't be saved is tried and logged about once a second" {
  with_server(() => {
    _ = free_ann_as_disk_fills()
    since = checkpoint()
    wait(10s)
    expect 9 <= since.log_lines().count(line => line.contains("can't save a visit")) <= 11
  })
}

test "whichever write finds the disk full, visitors are served in order and none is sent away" {
  with_server(() => {
    handhelds = [check_in("ann", "labs"), check_in("bob", "labs")]
    for handheld in handhelds { expect handheld.send("CHECKOUT") == "OK" }
    kiosks = ["Lee", "Kim", "Ola"].map(name => waiting_for("labs", name))
    simulate(only: [:disk_full], () => {
      // A run has at most three faults, so one of these rounds has none.
      for _ in 0..4 {
        _ = tasks.map(handhelds, handheld => handheld.send("CHECKIN", 20s))
        wait(2s)
        set_disk_fault(:ok)
        wait(2s)
      }

      // This is inside the simulation, since that restarts the server when it ends.
      expect kiosks[0].receive(timeout: 5s) is "OK 1 ann" | "OK 1 bob"
      expect kiosks[1].receive(timeout: 5s) is "OK 2 ann" | "OK 2 bob"
      expect kiosks[2].receive() == ""
    })
  })
}

// ## A sync that fails

test "a change or a visit whose sync fails has an unknown outcome" {
  with_server(() => {
    (owner, request) =
      each(("security/sam", "CLEARANCES ann suite"), ("kiosk/north", "REQUEST labs Lee"))
    if owner == "kiosk/north" { _ = check_in("ann", "labs") }
    client = sign_in(owner)
    set_disk_fault(:error)
    expect client.send(request, 20s) == "ERR outcome_unknown"
  })
}

test "a change gets ERR unavailable just when nothing was done" {
  with_server(() => {
    _ = check_in("ann", "labs")
    expect sign_in("kiosk/north").send("REQUEST labs Lee") == "OK 1 ann"
    _ = check_in("bob", "suite")

    (owner, request) = each(
      ("security/sam", "CLEARANCES bob labs"),
      ("security/sam", "OFFDUTY ann"),
      ("security/sam", "REMOVE bob"),
      ("escort/bob", "CHECKOUT"),
      ("kiosk/north", "END 1"),
    )
    (client, sam) = (sign_in(owner), sign_in("security/sam"))
    was = (sam.send("ROSTER"), sam.send("VISITS"))
    set_disk_fault(each(DiskFault.full, :error))
    if each(false, true) {
      expect sam.send("CLEARANCES ann labs", 20s).starts_with("ERR ")
    }

    reply = client.send(request, 20s)
    set_disk_fault(:ok)
    wait(20s)

    // This disk keeps what it was given, even if the sync failed.
    is_unchanged = (sam.send("ROSTER"), sam.send("VISITS")) == was
    expect reply == if is_unchanged { "ERR unavailable" } else { "ERR outcome_unknown" }
  })
}

test "when one visit's outcome is unknown, it isn't begun twice, and those behind keep waiting" {
  with_server(() => {
    for name in ["ann", "bob"] { _ = check_in(name, "labs") }
    set_disk_fault(:error)
    (lee, kim) = (waiting_for("labs", "Lee"), waiting_for("labs", "Kim"))
    expect lee.receive(timeout: 20s) == "ERR outcome_unknown"
    expect kim.receive(timeout: 5s) == ""

    set_disk_fault(:ok)
    expect kim.receive(timeout: 10s) == "OK 2 bob"
    expect lee.send("VISITS") == "OK 2\n1 ann north labs Lee\n2 bob north labs Kim"
  })
}

// The line can't read the roster while the disk is failing, and nothing tells it when that's over.
test "a change that frees an escort, and is saved late, reaches the line by itself" {
  with_server(() => {
    ann = check_in("ann", "labs")
    sam = sign_in("security/sam")
    (client, request, visit) = match each(0..3) {
      0 => {
        expect ann.send("CHECKOUT") == "OK"
        (ann, "CHECKIN", 1)
      }
      1 => {
        expect sam.send("CLEARANCES ann suite") == "OK"
        (sam, "CLEARANCES ann labs", 1)
      }
      else => {
        expect sign_in("kiosk/south").send("REQUEST labs Vi") == "OK 1 ann"
        (ann, "END 1", 2)
      }
    }

    lee = waiting_for("labs", "Lee")
    set_disk_fault(:error)
    expect client.send(request, 20s) == "ERR outcome_unknown"
    wait(each(3s, 1m))
    set_disk_fault(:ok)

    expect lee.receive(timeout: 10s) == "OK {visit} ann"
    expect sam.send("ROSTER") == "OK 1\nann on labs"
  })
}
