// Helpers for scenes, which run the real main on a simulated network, disk and clock.
import server/scenarios { write_bytes, write_bytes_until }
import /src/main

const owners: List<Text> = [
  "kiosk/north",
  "kiosk/south",
  "escort/ann",
  "escort/bob",
  "escort/cy",
  "escort/north",
  "security/sam",
  "security/sue",
]

fn token_of(owner: Str) -> Text { "secret-token-of-{owner}" }

pub const offering: [Str] = ["--accept-within", "30s"]

pub fn offering_if(makes_offers: Bool) -> [Str] {
  if makes_offers { offering } else { [] }
}

pub fn with_server(flags: [Str] = [], more_owners: [Text] = [], scene: fn()) {
  tokens = (owners + more_owners).map(owner => "{owner}:{token_of(owner)}").join(",")
  tokens_setting = "TOKENS={tokens}"
  settings: List<Str> = [tokens_setting, "--listen", "127.0.0.1:8090"]
  scenarios.run(main.main, settings: settings + flags, scene)
}

pub data Client { connection: Text }

// Opens a new connection.
pub fn sign_in(owner: Str) -> Client {
  try_sign_in(owner) else panic("{owner} has too many connections")
}

// Returns none if the server says that the caller has too many connections, and closes this one.
pub fn try_sign_in(owner: Str, timeout: Duration = 500ms) -> Client? {
  client = Client { connection: "{owner}-{Random.below(1 << 40)}" }
  reply = write_bytes(client.connection, "AUTH {token_of(owner)}\n", timeout)
  if reply.bytes() == "ERR too_many_connections\n" and reply.is_closed() { return none }

  expect reply.bytes() == "OK {owner.replace("/", " ")}\n"
  client
}

// Sends a request, and returns what arrives within `timeout`.
pub fn Client.send(self, request: Str, timeout: Duration = 500ms) -> Text {
  write_bytes(@connection, "{request}\n", timeout).bytes().utf8_lossy().trim_end()
}

// The timeout is short because a waiter that isn't woken still looks again after a second.
pub fn Client.receive(self, timeout: Duration = 200ms) -> Text {
  write_bytes(@connection, "", timeout).bytes().utf8_lossy().trim_end()
}

// Sends this text, which may be empty, and returns as soon as `count` replies have begun,
// or else with whatever has come when the time runs out or the connection ends.
fn Client.await_replies(self, sent: Str, count: Int, timeout: Duration) -> Text {
  reply = write_bytes_until(@connection, sent, timeout, so_far => {
    text = so_far.bytes().utf8_lossy()
    begun = text.lines().count(line => line.starts_with("OK") or line.starts_with("ERR"))
    begun >= count and text.ends_with("\n")
  })

  reply.bytes().utf8_lossy().trim_end()
}

// Sends one request on each line, and waits for their replies even through a simulation's delays.
pub fn Client.ask(self, requests: Str, timeout: Duration = 20s) -> Text {
  @await_replies("{requests}\n", requests.lines().size, timeout)
}

// Waits like `ask`, for the reply to a request that has already been sent.
pub fn Client.await_reply(self, timeout: Duration = 20s) -> Text { @await_replies("", 1, timeout) }

// A row of any listing, for a visitor whose name is one word. What the listing lacks is empty.
pub data Row { id: Text = "", escort: Text = "", duty: Text = "", zones: Text, visitor: Text = "" }

// Asks for a listing on each line, and returns the rows of each one that was given.
pub fn Client.list(self, requests: Str) -> List<List<Row>> {
  var listings = List<List<Row>>()
  for line in @ask(requests).lines() {
    if line.starts_with("OK ") { listings.push([]) }
    row = match line.words().list() {
      [escort, duty, zones] => Row { escort, duty, zones }
      [_, _, zones, visitor] => Row { zones, visitor }
      [id, escort, _, zones, visitor] => Row { id, escort, zones, visitor }
      else => continue
    }

    listings[listings.size - 1].push(row)
  }

  listings
}

// Puts an escort on the roster and on duty, and returns their handheld.
pub fn check_in(name: Str, clearances: Str) -> Client {
  expect sign_in("security/sam").send("CLEARANCES {name} {clearances}") == "OK"
  handheld = sign_in("escort/{name}")
  expect handheld.send("CHECKIN") == "OK"
  handheld
}

// Returns a kiosk whose visitor has to wait.
pub fn waiting_for(zones: Str, visitor: Str = "Vi") -> Client {
  kiosk = sign_in("kiosk/north")
  expect kiosk.send("REQUEST {zones} {visitor}", 10ms) == ""
  kiosk
}

// Ann is cleared for labs, and Bob for labs and suite. Both are on duty and watching.
pub data Staff { ann: Client, bob: Client, sam: Client }

pub fn with_offers(flags: [Str] = offering, scene: fn(Staff)) {
  with_server(flags, () => {
    (ann, bob) = (check_in("ann", "labs"), check_in("bob", "labs,suite"))
    for handheld in [ann, bob] { expect handheld.send("WATCH") == "OK\nSTATUS free" }
    scene(Staff { ann, bob, sam: sign_in("security/sam") })
  })
}

// Returns the id in a notice, which has to be an offer of this visitor at kiosk north.
pub fn offer_id(notice: Str, zones_and_name: Str) -> Text {
  id = notice.words().get(2) else ""
  expect notice == "STATUS offer {id} north {zones_and_name}"
  id
}

// Returns the rows of WAITING without their seconds.
pub fn waiting() -> List<Text> {
  sign_in("security/sam").send("WAITING").lines()[1..].map(row => Text(row.cut(' ').1 else ""))
}
