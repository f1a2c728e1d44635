// Escorts who answer offers while kiosks and security act too, against the real main.
import sim
import tasks
import server/scenarios { close, wait, write_bytes_until }
import ./clients { Client, check_in, sign_in, waiting, waiting_for, with_server }

with scenarios

// Returns whatever has come once each request has begun to be answered, or the time has run out.
fn ask(client: Client, requests: [Str]) -> Text {
  reply = write_bytes_until(client.connection, "{requests.join("\n")}\n", 20s, so_far => {
    lines = so_far.bytes().utf8_lossy().lines()
    lines.count(line => line.starts_with("OK") or line.starts_with("ERR")) == requests.size
  })

  reply.bytes().utf8_lossy().trim_end()
}

// A row of VISITS or OFFERS.
data Row { id: Text, escort: Text, zones: Text, visitor: Text }

// Returns the rows of each listing that was given.
fn list(client: Client, requests: [Str]) -> List<List<Row>> {
  var listings = List<List<Row>>()
  for line in ask(client, requests).lines() {
    match line.words().list() {
      ["OK", _] => listings.push([])
      [id, escort, _, zones, visitor] =>
        listings[listings.size - 1].push(Row { id, escort, zones, visitor })
      else => {}
    }
  }

  listings
}

data Acceptance { offer: Row, reply: Text }

// Returns the ACCEPTs that it sent.
fn answer_offers(handheld: Client) -> List<Acceptance> {
  var acceptances = List<Acceptance>()
  for _ in 0..3 {
    [[offer]] = list(handheld, ["OFFERS"]) else continue
    match sim.one_of(["ACCEPT", "ACCEPT", "DECLINE", "CHECKIN", "nothing"]) {
      "ACCEPT" =>
        acceptances.push(Acceptance { offer, reply: ask(handheld, ["ACCEPT {offer.id}"]) })
      "DECLINE" => _ = ask(handheld, ["DECLINE {offer.id}"])
      "CHECKIN" => _ = ask(handheld, ["CHECKIN"])
      else => wait(1s)
    }
  }

  acceptances
}

// A visit that's listed before and after the offers was under way while they were listed.
fn expect_no_clash(sam: Client) {
  [before, offers, after] = list(sam, ["VISITS", "OFFERS", "VISITS"]) else return
  rows = before.filter(visit => after.has(visit)) + offers
  expect Set.of(rows.map(row => row.escort)).size == rows.size
  expect Set.of(rows.map(row => row.visitor)).size == rows.size
  expect Set.of(offers.map(offer => offer.zones)).size == offers.size
}

const visitors: List<(Text, Text)> = [
  ("labs", "Lee"),
  ("labs", "Kim"),
  ("suite", "Ola"),
  ("labs", "Vi"),
]

type Crowd { kiosks: List<Client>, handhelds: List<Client>, changer: Client, onlooker: Client }

// Ann has two connections.
fn gather() -> Crowd {
  ann = check_in("ann", "labs")
  Crowd {
    handhelds: [
      ann,
      sign_in("escort/ann"),
      check_in("bob", "labs,suite"),
      check_in("cy", "labs,suite"),
    ],
    changer: sign_in("security/sam"),
    onlooker: sign_in("security/sam"),
    kiosks: visitors.map(((zones, name)) => waiting_for(zones, name)),
  }
}

fn Crowd.act(self) -> List<Acceptance> {
  (acceptances, _, _) = tasks.all(
    () => tasks.map(@handhelds, handheld => answer_offers(handheld)),
    () => for _ in 0..2 {
      wait(1ms * Sim.below(120))
      change =
        sim.one_of(["OFFDUTY ann", "REMOVE cy", "CLEARANCES bob suite", "CLEARANCES ann suite"])
      _ = ask(@changer, [change])
    },
    () => for _ in 0..4 { expect_no_clash(@onlooker) },
  )

  acceptances.flat_map(each => each)
}

test "when escorts answer at once, each visit is one that was accepted, and nobody loses their place" {
  with_server(flags: ["--accept-within", "1500ms"], () => {
    crowd = gather()
    acceptances = simulate(only: [], () => crowd.act())
    wait(1s)
    [visits] = list(crowd.onlooker, ["VISITS"]) else panic("the visits are listed")

    begun = acceptances.filter(each => each.reply != "ERR no_such_offer")
    expect begun.map(each => "{each.reply} {each.offer.escort} {each.offer.visitor}").sorted()
      == visits.map(visit => "OK {visit.id} {visit.escort} {visit.visitor}")

    var still_waiting = List<Text>()
    for at, (zones, name) in visitors {
      visit = visits.first_where(each => each.visitor == name)
      expect crowd.kiosks[at].receive() == (visit.map(each => "OK {each.id} {each.escort}") else "")
      if visit is none { still_waiting.push("north {zones} {name}") }
    }

    expect waiting() == still_waiting
    served = visits.filter(visit => visit.zones == "labs").map(visit => visit.visitor)
    expect served.join(" ") is "" | "Lee" | "Lee Kim" | "Lee Kim Vi"
  })
}

test "whatever fails, a visit only begins by an ACCEPT that wasn't refused" {
  with_server(flags: ["--accept-within", "30s"], () => {
    crowd = gather()
    acceptances = simulate(() => crowd.act())
    [visits] = list(sign_in("security/sam"), ["VISITS"]) else panic("the visits are listed")
    for visit in visits {
      expect acceptances.any(each => {
        (each.offer.escort, each.offer.visitor) == (visit.escort, visit.visitor)
          and each.reply is not "ERR unavailable" | "ERR no_such_offer"
      })
    }
  })
}

test "an ACCEPT that meets a close or a timeout keeps no escort for a visitor who has left" {
  with_server(flags: ["--accept-within", "30s", "--max-wait", "2s"], () => {
    ann = check_in("ann", "labs")
    lee = waiting_for("labs", "Lee")
    [[offer]] = list(ann, ["OFFERS"]) else panic("Ann has an offer")
    closes = each(true, false)
    if not closes { wait(1_885ms) }

    (reply, _) = simulate(only: [], () => {
      sim.set_max_delay(5ms)
      tasks.all(
        () => {
          wait(1ms * Sim.below(10))
          ask(ann, ["ACCEPT {offer.id}"])
        },
        () => if closes { close(lee.connection) },
      )
    })

    wait(2s)
    expect reply is "OK 1" | "ERR no_such_offer"
    has_visit = reply == "OK 1" and not closes
    if not closes {
      expect lee.receive() == if has_visit { "OK 1 ann" } else { "ERR timed_out" }
    }

    expect ann.send("WATCH")
      == if has_visit { "OK\nSTATUS visit 1 north labs Lee" } else { "OK\nSTATUS free" }
  })
}
