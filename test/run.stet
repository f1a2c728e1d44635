// Runs the built server at its limits, over real sockets: a full roster and a full lobby, with the
// longest names and lists of zones, and a kill in the middle. Tests of behavior, races and failures
// are in src/.
//
// It starts in an empty folder, with the program's path in PROGRAM and a free port in PORT.
import exec
import net
import settings
import server/listener { Connection }

const limit = 1_000  // of escorts, and of waiting visitors

fn token_of(owner: Str) -> Text { "secret-token-of-{owner}" }

fn escort_name(number: Int) -> Text { number.zero_pad(32) }

fn start_server(port: net.Port) -> exec.Child {
  var owners = List.filled_by(limit, i => "escort/{escort_name(i)}")
  owners.extend(["security/sam", "kiosk/north"])
  tokens = owners.map(owner => "{owner}:{token_of(owner)}").join(",")

  program = Env.get("PROGRAM") else panic("PROGRAM isn't set")
  command = exec.any_program(program, ["--listen", "127.0.0.1:{port}"])
  options = exec.Start {
    output: :pipe,
    error: :inherit,
    env: [exec.Variable { name: "TOKENS", value: tokens }],
  }

  :started(server) = exec.start(command, options) else panic("the server didn't start")
  if Exec.stream(server, :output)?.next() is none { panic("the server didn't start") }
  server
}

type Client { socket: net.Conn, lines: Connection }

fn sign_in(port: net.Port, owner: Str) -> Client {
  socket = net.connect("127.0.0.1", port)
  lines = listener.wrap_outgoing(socket.id(), 60s)
  var client = Client { socket, lines }
  client.expect_reply("AUTH {token_of(owner)}", "OK {owner.replace("/", " ")}")
  client
}

fn Client.send(edit self, request: Str) { @lines.send("{request}\n") }

fn Client.receive(edit self) -> Text { @lines.read_line(8_192).utf8_lossy() }

fn Client.expect_reply(edit self, request: Str, expected: Str) {
  @send(request)
  reply = @receive()
  if reply != expected { panic("expected {expected}, but got {reply}") }
}

fn Client.list(edit self, request: Str) -> List<Text> {
  @send(request)
  count = Size.of(@receive().trim_prefix("OK ").to_int() else -1) else panic("no listing")
  List.filled_by(count, _ => @receive())
}

// Far more than a request and its saves take, and far less than comparing every waiting visitor
// with every free escort does.
const max_time_per_request = 150ms

// The server may do its work after it has replied, so this times several in a row.
fn expect_quick(what: Str, request: fn() fails listener.EndReason) {
  rounds = 10
  started = Clock.monotonic()
  for _ in 0..rounds { request() }

  each_took = (Clock.monotonic() - started) / rounds
  if each_took > max_time_per_request {
    Log.line("{what} took {each_took}")
    panic("a request is slow in a crowded lobby")
  }
}

// Every escort is free, and is cleared for `zones`. The visitors differ from them in the last zone.
fn check_speed_in_crowded_lobby(port: net.Port, zones: Str) {
  rare_zones = "{zones.cut_last(',').0},rare"
  var sam = sign_in(port, "security/sam")
  var crowd = List.filled_by(limit - 1, _ => sign_in(port, "kiosk/north"))
  for edit kiosk in crowd { kiosk.send("REQUEST {rare_zones} Vi") }
  while sam.list("WAITING").size < crowd.size {}

  var kiosk = sign_in(port, "kiosk/north")
  expect_quick("a refused END", () => kiosk.expect_reply("END 0", "ERR no_such_visit"))
}

fn main() {
  port = settings.port("PORT") else panic("PORT isn't set")
  zones = List.filled_by(100, i => i.zero_pad(32)).join(",")
  request = "REQUEST {zones} {"v".repeat(200)}"
  server = start_server(port)

  var sam = sign_in(port, "security/sam")
  for i in 0..limit {
    sam.expect_reply("CLEARANCES {escort_name(i)} {zones}", "OK")
  }

  sam.expect_reply("CLEARANCES another {zones}", "ERR roster_full")

  var kiosks = List.filled_by(limit, _ => sign_in(port, "kiosk/north"))
  for edit kiosk in kiosks { kiosk.send(request) }
  while sam.list("WAITING").size < limit {}
  var late = sign_in(port, "kiosk/north")
  late.expect_reply(request, "ERR lobby_full")

  for i in 0..limit {
    var handheld = sign_in(port, "escort/{escort_name(i)}")
    handheld.expect_reply("CHECKIN", "OK")
  }

  var assigned = Set<Text>()
  for edit kiosk in kiosks {
    reply = kiosk.receive()
    ["OK", _, escort] = reply.words().list() else panic("a kiosk got {reply}")
    if not assigned.add(escort) { panic("{escort} was assigned twice") }
  }

  (roster, visits) = (sam.list("ROSTER"), sam.list("VISITS"))
  if roster.size != limit or visits.size != limit { panic("a listing is incomplete") }

  _ = exec.stop(server, :kill, 10s)
  restarted = start_server(port)
  sam = sign_in(port, "security/sam")
  if sam.list("ROSTER") != roster or sam.list("VISITS") != visits {
    panic("the kill lost a change")
  }

  for id in 1..=limit { sam.expect_reply("END {id}", "OK") }
  sam.expect_reply("VISITS", "OK 0")

  check_speed_in_crowded_lobby(port, zones)
  if exec.stop(restarted, :term, 10s) is not :exited(0) { panic("the server didn't stop cleanly") }
}
