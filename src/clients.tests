// Helpers for scenes, which run the real main on a simulated network, disk and clock.
import server/scenarios { write_bytes }
import ./main

const owners: List<Text> = [
  "kiosk/north",
  "kiosk/south",
  "escort/ann",
  "escort/bob",
  "escort/cy",
  "escort/north",
  "security/sam",
  "security/sue",
]

fn token_of(owner: Str) -> Text { "secret-token-of-{owner}" }

pub fn with_server(flags: [Str] = [], more_owners: [Text] = [], scene: fn()) {
  tokens = (owners + more_owners).map(owner => "{owner}:{token_of(owner)}").join(",")
  tokens_setting = "TOKENS={tokens}"
  settings: List<Str> = [tokens_setting, "--listen", "127.0.0.1:8090"]
  scenarios.run(main.main, settings: settings + flags, scene)
}

pub data Client { connection: Text }

// Opens a new connection.
pub fn sign_in(owner: Str) -> Client {
  try_sign_in(owner) else panic("{owner} has too many connections")
}

// Returns none if the server says that the caller has too many connections, and closes this one.
pub fn try_sign_in(owner: Str, timeout: Duration = 500ms) -> Client? {
  client = Client { connection: "{owner}-{Random.below(1 << 40)}" }
  reply = write_bytes(client.connection, "AUTH {token_of(owner)}\n", timeout)
  if reply.bytes() == "ERR too_many_connections\n" and reply.is_closed() { return none }

  expect reply.bytes() == "OK {owner.replace("/", " ")}\n"
  client
}

// Sends a request, and returns what arrives within `timeout`.
pub fn Client.send(self, request: Str, timeout: Duration = 500ms) -> Text {
  write_bytes(@connection, "{request}\n", timeout).bytes().utf8_lossy().trim_end()
}

// The timeout is short because a waiter that isn't woken still looks again after a second.
pub fn Client.receive(self, timeout: Duration = 200ms) -> Text {
  write_bytes(@connection, "", timeout).bytes().utf8_lossy().trim_end()
}

// Puts an escort on the roster and on duty, and returns their handheld.
pub fn check_in(name: Str, clearances: Str) -> Client {
  expect sign_in("security/sam").send("CLEARANCES {name} {clearances}") == "OK"
  handheld = sign_in("escort/{name}")
  expect handheld.send("CHECKIN") == "OK"
  handheld
}

// Returns a kiosk whose visitor has to wait.
pub fn waiting_for(zones: Str, visitor: Str = "Vi") -> Client {
  kiosk = sign_in("kiosk/north")
  expect kiosk.send("REQUEST {zones} {visitor}", 10ms) == ""
  kiosk
}

// A server that makes offers. Ann is cleared for labs, and Bob for labs and suite. Both are on duty
// and watching.
pub data Staff { ann: Client, bob: Client, sam: Client }

pub fn with_offers(flags: [Str] = ["--accept-within", "30s"], scene: fn(Staff)) {
  with_server(flags, () => {
    (ann, bob) = (check_in("ann", "labs"), check_in("bob", "labs,suite"))
    for handheld in [ann, bob] { expect handheld.send("WATCH") == "OK\nSTATUS free" }
    scene(Staff { ann, bob, sam: sign_in("security/sam") })
  })
}

// Returns the id in a notice, which has to be an offer of this visitor at kiosk north.
pub fn offer_id(notice: Str, zones_and_name: Str) -> Text {
  id = notice.words().get(2) else ""
  expect notice == "STATUS offer {id} north {zones_and_name}"
  id
}

// Returns the rows of WAITING without their seconds.
pub fn waiting() -> List<Text> {
  sign_in("security/sam").send("WAITING").lines()[1..].map(row => Text(row.cut(' ').1 else ""))
}
