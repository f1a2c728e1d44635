// Runs the built server at its limits, over real sockets: a full roster and a full lobby, with the
// longest names and lists of zones, and a kill in the middle. Tests of behavior, races and failures
// are in src/scenes/.
import exec
import net
import ./harness { Client, free_port, sign_in, stop_server }

const limit = 1_000  // of escorts, and of waiting visitors

fn escort_name(number: Int) -> Text { number.zero_pad(32) }

fn start_server(port: net.Port, flags: [Text] = []) -> exec.Child {
  var owners = List.filled_by(limit, i => "escort/{escort_name(i)}")
  owners.extend(["security/sam", "kiosk/north"])

  // One kiosk fills the lobby, twice over.
  harness.start_server(port, owners, flags + ["--max-per-caller", "{3 * limit}"])
}

// Waits for this kiosk's escort, and then ends the visit.
fn end_visit(edit kiosk: Client) {
  reply = kiosk.receive()
  ["OK", id, _] = reply.words().list() else panic("a kiosk got {reply}")
  kiosk.expect_reply("END {id}", "OK")
}

// Far more than a few requests and their saves take, and far less than comparing every waiting
// visitor with every free escort does.
const max_time_per_round = 250ms
const rounds = 10

// The server may do its work after it has replied, so this times several in a row.
fn expect_quick<E>(what: Str, request: fn() fails E) {
  started = Clock.monotonic()
  for _ in 0..rounds { request() }

  each_took = (Clock.monotonic() - started) / rounds
  if each_took > max_time_per_round {
    Log.line("{what} took {each_took}")
    panic("a request is slow in a crowded lobby")
  }
}

// Every escort is free, and is cleared for `zones`. The visitors differ from them in the last zone.
fn check_speed_in_crowded_lobby(port: net.Port, zones: Str) {
  rare_zones = "{zones.cut_last(',').0},rare"
  var sam = sign_in(port, "security/sam")
  var crowd = List.filled_by(limit - 1, _ => sign_in(port, "kiosk/north"))

  // Those who are served or cancel below have to be at the front, in this order.
  for at, edit kiosk in crowd {
    kiosk.send("REQUEST {rare_zones} Vi")
    while at < 2 * rounds and sam.list("WAITING").size <= at {}
  }

  while sam.list("WAITING").size < crowd.size {}

  var kiosk = sign_in(port, "kiosk/north")
  name = escort_name(0)
  var handheld = sign_in(port, "escort/{name}")

  expect_quick("a visit that any escort can take", () => {
    kiosk.send("REQUEST {zones} Lee")
    end_visit(edit kiosk)
  })

  kiosk.send("REQUEST {zones} Lee")
  reply = kiosk.receive()
  ["OK", visit, _] = reply.words().list() else panic("a kiosk got {reply}")
  expect_quick("a handover, there and back", () => {
    for escort in [escort_name(limit - 1), name] {
      sam.expect_reply("HANDOVER {visit} {escort}", "OK")
    }
  })

  kiosk.expect_reply("END {visit}", "OK")

  expect_quick("a check-out and a check-in", () => {
    for request in ["CHECKOUT", "CHECKIN"] { handheld.expect_reply(request, "OK") }
  })

  expect_quick("each of security's changes", () => {
    for request in ["OFFDUTY {name}", "REMOVE {name}", "CLEARANCES {name} {zones}"] {
      sam.expect_reply(request, "OK")
    }
  })

  expect_quick("a refused END", () => kiosk.expect_reply("END 0", "ERR no_such_visit"))

  expect_quick("a cancel", () => {
    _ = crowd.remove(0)
    kiosk.expect_reply("VISITS", "OK 0")
  })

  // One escort can now take the whole crowd, and the rest still can't take any of them.
  sam.expect_reply("CLEARANCES {name} {rare_zones}", "OK")
  handheld.expect_reply("CHECKIN", "OK")
  expect_quick("a visit that one escort can take", () => {
    var served = crowd.remove(0)
    end_visit(edit served)
  })
}

// Returns the id of this escort's offer, which may take a moment to be made.
fn offer_id(edit handheld: Client) -> Text {
  loop {
    if handheld.list("OFFERS") is [row] { return row.cut(' ').0 }
  }
}

// Every escort is free, and is cleared for `zones`. Each visitor of the crowd has a queue of their
// own, for a zone that nobody has.
fn check_speed_of_offers(port: net.Port, zones: Str) {
  var sam = sign_in(port, "security/sam")
  name = escort_name(0)
  var handheld = sign_in(port, "escort/{name}")

  // Any escort can take these, and they're ahead of the crowd.
  var early = List.filled_by(rounds + 1, _ => sign_in(port, "kiosk/north"))
  for at, edit kiosk in early {
    kiosk.send("REQUEST {zones} Lee")
    while sam.list("WAITING").size <= at {}
  }

  var crowd = List.filled_by(limit - early.size, _ => sign_in(port, "kiosk/north"))
  for at, edit kiosk in crowd { kiosk.send("REQUEST {zones.cut_last(',').0},rare{at} Vi") }
  while sam.list("WAITING").size < limit {}

  var second = sign_in(port, "escort/{escort_name(1)}")
  expect_quick("a decline and a withdrawal", () => {
    handheld.expect_reply("DECLINE {offer_id(edit handheld)}", "OK")
    _ = offer_id(edit second)
    handheld.expect_reply("CHECKIN", "OK")
    for request in ["CHECKOUT", "CHECKIN"] { second.expect_reply(request, "OK") }
  })

  // The first visitor has a visit, and the next one's offer goes back and forth the other way.
  handheld.send("ACCEPT {offer_id(edit handheld)}")
  visit = Text(handheld.receive().trim_prefix("OK "))
  expect_quick("a handover to an escort who has an offer, there and back", () => {
    _ = offer_id(edit second)
    sam.expect_reply("HANDOVER {visit} {escort_name(1)}", "OK")
    _ = offer_id(edit handheld)
    sam.expect_reply("HANDOVER {visit} {name}", "OK")
  })

  var relieved = early.remove(0)
  end_visit(edit relieved)

  expect_quick("an accepted offer", () => {
    // The next visitor is offered to another escort during each visit.
    [row] = sam.list("OFFERS") else panic("one visitor has an offer")
    [id, escort, ..] = row.words().list() else panic("{row} isn't an offer")
    var acceptor = sign_in(port, "escort/{escort}")
    acceptor.send("ACCEPT {id}")
    var served = early.remove(0)
    _ = acceptor.receive()
    end_visit(edit served)
  })

  expect_quick("a cancel among offers", () => {
    _ = crowd.remove(0)
    handheld.expect_reply("OFFERS", "OK 0")
  })
}

// Each visitor leaves out a different two zones, so every escort has an offer at once.
fn check_full_lobby_of_offers(port: net.Port, zones: Str) {
  var sam = sign_in(port, "security/sam")
  while sam.list("WAITING").size > 0 {}

  var kiosks = List.filled_by(limit, _ => sign_in(port, "kiosk/north"))
  for at, edit kiosk in kiosks {
    var needed = zones.split(',').list()
    for left_out in [50 + at / 50, at % 50] { _ = needed.remove(left_out) }
    kiosk.send("REQUEST {needed.join(",")} {"v".repeat(200)}")
  }

  while sam.list("OFFERS").size < limit {}
  var handhelds = List.filled_by(limit, i => sign_in(port, "escort/{escort_name(i)}"))
  for edit handheld in handhelds {
    handheld.send("ACCEPT {offer_id(edit handheld)}")
    handheld.lines.flush()
  }

  var assigned = Set<Text>()
  for edit kiosk in kiosks {
    reply = kiosk.receive()
    ["OK", _, escort] = reply.words().list() else panic("a kiosk got {reply}")
    if not assigned.add(escort) { panic("{escort} was assigned twice") }
  }

  sam.expect_reply("OFFERS", "OK 0")

  // With one escort free, every other visit in turn moves along by one.
  var free: Text? = none
  for row in sam.list("VISITS") {
    [id, escort, ..] = row.words().list() else panic("{row} isn't a visit")
    sam.expect_reply(if free is some(name) { "HANDOVER {id} {name}" } else { "END {id}" }, "OK")
    free = Text(escort)
  }

  if sam.list("VISITS").size != limit - 1 { panic("a handover lost a visit") }
}

// The kiosk's close is stuck behind what it sent, as only happens on a real network.
fn check_flooding_kiosk(port: net.Port, zones: Str) {
  var sam = sign_in(port, "security/sam"), kiosk = sign_in(port, "kiosk/north")
  kiosk.send("REQUEST {zones} Lee")
  while sam.list("WAITING").is_empty() {}

  // The server may reset the connection partway through.
  _ = Net.write(kiosk.socket, "VISITS\n".repeat(30_000))
  Net.close(kiosk.socket)
  deadline = Clock.monotonic() + 10s
  while not sam.list("WAITING").is_empty() {
    if Clock.monotonic() > deadline { panic("a visitor who has left is still waiting") }
  }
}

fn main() {
  port = free_port()
  zones = List.filled_by(100, i => i.zero_pad(32)).join(",")
  request = "REQUEST {zones} {"v".repeat(200)}"
  server = start_server(port)

  var sam = sign_in(port, "security/sam")
  for i in 0..limit {
    sam.expect_reply("CLEARANCES {escort_name(i)} {zones}", "OK")
  }

  sam.expect_reply("CLEARANCES another {zones}", "ERR roster_full")
  check_flooding_kiosk(port, zones)

  var kiosks = List.filled_by(limit, _ => sign_in(port, "kiosk/north"))
  for edit kiosk in kiosks { kiosk.send(request) }
  while sam.list("WAITING").size < limit {}
  var late = sign_in(port, "kiosk/north")
  late.expect_reply(request, "ERR lobby_full")

  for i in 0..limit {
    var handheld = sign_in(port, "escort/{escort_name(i)}")
    handheld.expect_reply("CHECKIN", "OK")
  }

  var assigned = Set<Text>()
  for edit kiosk in kiosks {
    reply = kiosk.receive()
    ["OK", _, escort] = reply.words().list() else panic("a kiosk got {reply}")
    if not assigned.add(escort) { panic("{escort} was assigned twice") }
  }

  (roster, visits) = (sam.list("ROSTER"), sam.list("VISITS"))
  if roster.size != limit or visits.size != limit { panic("a listing is incomplete") }

  _ = exec.stop(server, :kill, 10s)
  restarted = start_server(port)
  sam = sign_in(port, "security/sam")
  if sam.list("ROSTER") != roster or sam.list("VISITS") != visits {
    panic("the kill lost a change")
  }

  for id in 1..=limit { sam.expect_reply("END {id}", "OK") }
  sam.expect_reply("VISITS", "OK 0")

  check_speed_in_crowded_lobby(port, zones)
  stop_server(restarted)

  offering = start_server(port, ["--accept-within", "10m"])
  sam = sign_in(port, "security/sam")
  for row in sam.list("VISITS") { sam.expect_reply("END {row.cut(' ').0}", "OK") }
  sam.expect_reply("CLEARANCES {escort_name(0)} {zones}", "OK")
  check_speed_of_offers(port, zones)
  check_full_lobby_of_offers(port, zones)
  stop_server(offering)
}
