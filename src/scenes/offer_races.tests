// Escorts who answer offers while kiosks and security act too.
import sim
import tasks
import server/scenarios { close, set_disk_fault, wait }
import ./clients { Client, Row, check_in, offering, sign_in, waiting, waiting_for, with_server }

with scenarios

data Acceptance { offer: Row, reply: Text }

// Returns the ACCEPTs that it sent.
fn answer_offers(handheld: Client) -> List<Acceptance> {
  var acceptances = List<Acceptance>()
  for _ in 0..3 {
    [[offer]] = handheld.list("OFFERS") else continue
    match sim.one_of(["ACCEPT", "ACCEPT", "DECLINE", "CHECKIN", "nothing"]) {
      "ACCEPT" => acceptances.push(Acceptance { offer, reply: handheld.ask("ACCEPT {offer.id}") })
      "DECLINE" => _ = handheld.ask("DECLINE {offer.id}")
      "CHECKIN" => _ = handheld.ask("CHECKIN")
      else => wait(1s)
    }
  }

  acceptances
}

// A visit that's listed before and after the offers was under way while they were listed.
fn expect_no_clash(sam: Client) {
  [before, offers, after] = sam.list("VISITS\nOFFERS\nVISITS") else return
  rows = before.filter(visit => after.has(visit)) + offers
  expect Set.of(rows.map(row => row.escort)).size == rows.size
  expect Set.of(rows.map(row => row.visitor)).size == rows.size
  expect Set.of(offers.map(offer => offer.zones)).size == offers.size
}

const visitors: List<(Text, Text)> = [
  ("labs", "Lee"),
  ("labs", "Kim"),
  ("suite", "Ola"),
  ("labs", "Vi"),
]

type Crowd { kiosks: List<Client>, handhelds: List<Client>, changer: Client, onlooker: Client }

// Ann has two connections.
fn gather() -> Crowd {
  ann = check_in("ann", "labs")
  Crowd {
    handhelds: [
      ann,
      sign_in("escort/ann"),
      check_in("bob", "labs,suite"),
      check_in("cy", "labs,suite"),
    ],
    changer: sign_in("security/sam"),
    onlooker: sign_in("security/sam"),
    kiosks: visitors.map(((zones, name)) => waiting_for(zones, name)),
  }
}

fn Crowd.act(self) -> List<Acceptance> {
  (acceptances, _, _) = tasks.all(
    () => tasks.map(@handhelds, handheld => answer_offers(handheld)),
    () => for _ in 0..2 {
      wait(1ms * Sim.below(120))
      change =
        sim.one_of(["OFFDUTY ann", "REMOVE cy", "CLEARANCES bob suite", "CLEARANCES ann suite"])
      _ = @changer.ask(change)
    },
    () => for _ in 0..4 { expect_no_clash(@onlooker) },
  )

  acceptances.flat_map(each => each)
}

test "when escorts answer at once, each visit is one that was accepted, and nobody loses their place" {
  with_server(flags: ["--accept-within", "1500ms"], () => {
    crowd = gather()
    acceptances = simulate(only: [], () => crowd.act())
    wait(1s)
    [visits] = crowd.onlooker.list("VISITS") else panic("the visits are listed")

    begun = acceptances.filter(each => each.reply != "ERR no_such_offer")
    expect begun.map(each => "{each.reply} {each.offer.escort} {each.offer.visitor}").sorted()
      == visits.map(visit => "OK {visit.id} {visit.escort} {visit.visitor}")

    var still_waiting = List<Text>()
    for at, (zones, name) in visitors {
      visit = visits.first_where(each => each.visitor == name)
      expect crowd.kiosks[at].receive() == (visit.map(each => "OK {each.id} {each.escort}") else "")
      if visit is none { still_waiting.push("north {zones} {name}") }
    }

    expect waiting() == still_waiting
    served = visits.filter(visit => visit.zones == "labs").map(visit => visit.visitor)
    expect served.join(" ") is "" | "Lee" | "Lee Kim" | "Lee Kim Vi"
  })
}

test "whatever fails, a visit only begins by an ACCEPT that wasn't refused" {
  with_server(flags: offering, () => {
    crowd = gather()
    acceptances = simulate(() => crowd.act())
    [visits] = sign_in("security/sam").list("VISITS") else panic("the visits are listed")
    for visit in visits {
      expect acceptances.any(each => {
        (each.offer.escort, each.offer.visitor) == (visit.escort, visit.visitor)
          and each.reply is not "ERR unavailable" | "ERR no_such_offer"
      })
    }
  })
}

test "an ACCEPT that meets a close or a timeout keeps no escort for a visitor who has left" {
  with_server(flags: ["--accept-within", "30s", "--max-wait", "2s"], () => {
    ann = check_in("ann", "labs")
    lee = waiting_for("labs", "Lee")
    [[offer]] = ann.list("OFFERS") else panic("Ann has an offer")
    closes = each(true, false)
    if not closes { wait(1_885ms) }

    (reply, _) = simulate(only: [], () => {
      sim.set_max_delay(5ms)
      tasks.all(
        () => {
          wait(1ms * Sim.below(10))
          ann.ask("ACCEPT {offer.id}")
        },
        () => if closes { close(lee.connection) },
      )
    })

    wait(2s)
    expect reply is "OK 1" | "ERR no_such_offer"
    has_visit = reply == "OK 1" and not closes
    if not closes {
      expect lee.receive() == if has_visit { "OK 1 ann" } else { "ERR timed_out" }
    }

    expect ann.send("WATCH")
      == if has_visit { "OK\nSTATUS visit 1 north labs Lee" } else { "OK\nSTATUS free" }
  })
}

// ## Handovers

// Only Bob could have an offer. The handover is refused if he has accepted it in time.
fn hand_over_and_expect_no_offer(sam: Client) {
  replies = sam.ask("HANDOVER 1 bob\nOFFERS")
  expect replies == "OK\nOK 0" or replies.starts_with("ERR cannot_take\n")
}

test "nobody who has learned of a handover is then shown an offer to its new escort" {
  with_server(flags: ["--accept-within", "1m"], () => {
    (ann, bob) = (check_in("ann", "labs"), check_in("bob", "labs,suite"))
    _ = waiting_for("labs", "Lee")
    [[of_lee]] = ann.list("OFFERS") else panic("Ann has an offer")
    expect ann.ask("ACCEPT {of_lee.id}") == "OK 1"
    (sam, onlooker) = (sign_in("security/sam"), sign_in("security/sam"))
    (kiosk, other) = (sign_in("kiosk/north"), sign_in("security/sam"))

    // Only Bob could take Ola, who comes either before the handover or during it.
    is_early = each(true, false)
    if is_early { expect kiosk.send("REQUEST suite Ola") == "" }
    offers = bob.list("OFFERS")[0]

    simulate(
      only: [],
      () => tasks.all(
        () => {
          wait(1ms * Sim.below(10))
          hand_over_and_expect_no_offer(sam)
        },
        () => for _ in 0..3 { expect_no_clash(onlooker) },
        () => {
          wait(1ms * Sim.below(20))
          if not is_early { _ = kiosk.send("REQUEST suite Ola", 1ms) }
          if offers is [offer] and sim.one_of([true, false]) { _ = bob.ask("ACCEPT {offer.id}") }
        },
        () => _ = other.ask("CLEARANCES cy -"),  // This keeps the disk busy.
      ),
    )

    // Ola has kept her place, unless Bob took her first.
    [visits] = onlooker.list("VISITS") else panic("the visits are listed")
    rows = visits.map(visit => "{visit.id} {visit.escort} {visit.visitor}")
    expect (rows == ["1 bob Lee"] and waiting() == ["north suite Ola"])
      or (rows == ["1 ann Lee", "2 bob Ola"] and waiting() == [])
  })
}

test "a visit that's handed over just as it begins is never listed before its own offer" {
  with_server(flags: ["--accept-within", "1m"], () => {
    (ann, _) = (check_in("ann", "labs"), check_in("bob", "labs,suite"))
    lee = waiting_for("labs", "Lee")
    [[offer]] = ann.list("OFFERS") else panic("Ann has an offer")
    (sam, onlooker) = (sign_in("security/sam"), sign_in("security/sam"))
    _ = simulate(
      only: [],
      () => tasks.all(
        () => expect ann.ask("ACCEPT {offer.id}") == "OK 1",
        () => while sam.ask("HANDOVER 1 bob") == "ERR no_such_visit" {},
        () => for _ in 0..4 { expect_no_clash(onlooker) },
      ),
    )

    expect lee.receive() == "OK 1 ann"
    expect lee.send("VISITS\nOFFERS") == "OK 1\n1 bob north labs Lee\nOK 0"
  })
}

test "an offer that's accepted just behind a handover isn't listed after the handover's OK" {
  with_server(flags: ["--accept-within", "1m"], () => {
    (ann, bob) = (check_in("ann", "labs"), check_in("bob", "labs,suite"))
    _ = (waiting_for("labs", "Lee"), waiting_for("suite", "Ola"))
    [[of_lee, of_ola]] = sign_in("kiosk/north").list("OFFERS") else panic("both have offers")
    expect ann.ask("ACCEPT {of_lee.id}") == "OK 1"
    sam = sign_in("security/sam")

    // The ACCEPT may be refused a whole save after the handover's OK.
    set_disk_fault(:slow(1s))
    _ = simulate(
      only: [],
      () => tasks.all(
        () => hand_over_and_expect_no_offer(sam),
        () => {
          wait(1ms * Sim.below(10))
          _ = bob.ask("ACCEPT {of_ola.id}")
        },
      ),
    )
  })
}
