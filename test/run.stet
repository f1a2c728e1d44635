// Runs the built server at its limits, over real sockets: a full roster and a full lobby, with the
// longest names and lists of zones, and a kill in the middle. Tests of behavior, races and failures
// are in src/.
//
// It starts in an empty folder, with the program's path in PROGRAM and a free port in PORT.
import exec
import net
import settings
import server/listener { Connection }

const limit = 1_000  // of escorts, and of waiting visitors

fn token_of(owner: Str) -> Text { "secret-token-of-{owner}" }

fn escort_name(number: Int) -> Text { number.zero_pad(32) }

fn start_server(port: net.Port) -> exec.Child {
  var owners = List.filled_by(limit, i => "escort/{escort_name(i)}")
  owners.extend(["security/sam", "kiosk/north"])
  tokens = owners.map(owner => "{owner}:{token_of(owner)}").join(",")

  program = Env.get("PROGRAM") else panic("PROGRAM isn't set")

  // One kiosk fills the lobby, twice over.
  command =
    exec.any_program(program, ["--listen", "127.0.0.1:{port}", "--max-per-caller", "{3 * limit}"])
  options = exec.Start {
    output: :pipe,
    error: :inherit,
    env: [exec.Variable { name: "TOKENS", value: tokens }],
  }

  :started(server) = exec.start(command, options) else panic("the server didn't start")
  if Exec.stream(server, :output)?.next() is none { panic("the server didn't start") }
  server
}

type Client { socket: net.Conn, lines: Connection }

fn sign_in(port: net.Port, owner: Str) -> Client {
  socket = net.connect("127.0.0.1", port)
  lines = listener.wrap_outgoing(socket.id(), 60s)
  var client = Client { socket, lines }
  client.expect_reply("AUTH {token_of(owner)}", "OK {owner.replace("/", " ")}")
  client
}

fn Client.send(edit self, request: Str) { @lines.send("{request}\n") }

fn Client.receive(edit self) -> Text { @lines.read_line(8_192).utf8_lossy() }

fn Client.expect_reply(edit self, request: Str, expected: Str) {
  @send(request)
  reply = @receive()
  if reply != expected { panic("expected {expected}, but got {reply}") }
}

// Waits for this kiosk's escort, and then ends the visit.
fn Client.end_visit(edit self) {
  reply = @receive()
  ["OK", id, _] = reply.words().list() else panic("a kiosk got {reply}")
  @expect_reply("END {id}", "OK")
}

fn Client.list(edit self, request: Str) -> List<Text> {
  @send(request)
  count = Size.of(@receive().trim_prefix("OK ").to_int() else -1) else panic("no listing")
  List.filled_by(count, _ => @receive())
}

// Far more than a few requests and their saves take, and far less than comparing every waiting
// visitor with every free escort does.
const max_time_per_round = 250ms
const rounds = 10

// The server may do its work after it has replied, so this times several in a row.
fn expect_quick(what: Str, request: fn() fails listener.EndReason) {
  started = Clock.monotonic()
  for _ in 0..rounds { request() }

  each_took = (Clock.monotonic() - started) / rounds
  if each_took > max_time_per_round {
    Log.line("{what} took {each_took}")
    panic("a request is slow in a crowded lobby")
  }
}

// Every escort is free, and is cleared for `zones`. The visitors differ from them in the last zone.
fn check_speed_in_crowded_lobby(port: net.Port, zones: Str) {
  rare_zones = "{zones.cut_last(',').0},rare"
  var sam = sign_in(port, "security/sam")
  var crowd = List.filled_by(limit - 1, _ => sign_in(port, "kiosk/north"))

  // Those who are served or cancel below have to be at the front, in this order.
  for at, edit kiosk in crowd {
    kiosk.send("REQUEST {rare_zones} Vi")
    while at < 2 * rounds and sam.list("WAITING").size <= at {}
  }

  while sam.list("WAITING").size < crowd.size {}

  var kiosk = sign_in(port, "kiosk/north")
  name = escort_name(0)
  var handheld = sign_in(port, "escort/{name}")

  expect_quick("a visit that any escort can take", () => {
    kiosk.send("REQUEST {zones} Lee")
    kiosk.end_visit()
  })

  expect_quick("a check-out and a check-in", () => {
    for request in ["CHECKOUT", "CHECKIN"] { handheld.expect_reply(request, "OK") }
  })

  expect_quick("each of security's changes", () => {
    for request in ["OFFDUTY {name}", "REMOVE {name}", "CLEARANCES {name} {zones}"] {
      sam.expect_reply(request, "OK")
    }
  })

  expect_quick("a refused END", () => kiosk.expect_reply("END 0", "ERR no_such_visit"))

  expect_quick("a cancel", () => {
    _ = crowd.remove(0)
    kiosk.expect_reply("VISITS", "OK 0")
  })

  // One escort can now take the whole crowd, and the rest still can't take any of them.
  sam.expect_reply("CLEARANCES {name} {rare_zones}", "OK")
  handheld.expect_reply("CHECKIN", "OK")
  expect_quick("a visit that one escort can take", () => {
    var served = crowd.remove(0)
    served.end_visit()
  })
}

fn main() {
  port = settings.port("PORT") else panic("PORT isn't set")
  zones = List.filled_by(100, i => i.zero_pad(32)).join(",")
  request = "REQUEST {zones} {"v".repeat(200)}"
  server = start_server(port)

  var sam = sign_in(port, "security/sam")
  for i in 0..limit {
    sam.expect_reply("CLEARANCES {escort_name(i)} {zones}", "OK")
  }

  sam.expect_reply("CLEARANCES another {zones}", "ERR roster_full")

  var kiosks = List.filled_by(limit, _ => sign_in(port, "kiosk/north"))
  for edit kiosk in kiosks { kiosk.send(request) }
  while sam.list("WAITING").size < limit {}
  var late = sign_in(port, "kiosk/north")
  late.expect_reply(request, "ERR lobby_full")

  for i in 0..limit {
    var handheld = sign_in(port, "escort/{escort_name(i)}")
    handheld.expect_reply("CHECKIN", "OK")
  }

  var assigned = Set<Text>()
  for edit kiosk in kiosks {
    reply = kiosk.receive()
    ["OK", _, escort] = reply.words().list() else panic("a kiosk got {reply}")
    if not assigned.add(escort) { panic("{escort} was assigned twice") }
  }

  (roster, visits) = (sam.list("ROSTER"), sam.list("VISITS"))
  if roster.size != limit or visits.size != limit { panic("a listing is incomplete") }

  _ = exec.stop(server, :kill, 10s)
  restarted = start_server(port)
  sam = sign_in(port, "security/sam")
  if sam.list("ROSTER") != roster or sam.list("VISITS") != visits {
    panic("the kill lost a change")
  }

  for id in 1..=limit { sam.expect_reply("END {id}", "OK") }
  sam.expect_reply("VISITS", "OK 0")

  check_speed_in_crowded_lobby(port, zones)
  if exec.stop(restarted, :term, 10s) is not :exited(0) { panic("the server didn't stop cleanly") }
}
