// Helpers for scenes, which run the real main on a simulated network, disk and clock.
import server/scenarios { write_bytes }
import ./main

const owners: List<Text> = [
  "kiosk/north",
  "kiosk/south",
  "escort/ann",
  "escort/bob",
  "escort/cy",
  "security/sam",
]

fn token_of(owner: Str) -> Text { "secret-token-of-{owner}" }

pub fn with_server(scene: fn()) {
  tokens = owners.map(owner => "{owner}:{token_of(owner)}").join(",")
  scenarios.run(main.main, settings: ["TOKENS={tokens}", "--listen", "127.0.0.1:8090"], scene)
}

pub data Client { connection: Text }

// Opens a new connection.
pub fn sign_in(owner: Str) -> Client {
  client = Client { connection: "{owner}-{Random.below(1 << 40)}" }
  expect client.send("AUTH {token_of(owner)}") == "OK {owner.replace("/", " ")}"
  client
}

// Sends a request, and returns what arrives within a second.
pub fn Client.send(self, request: Str) -> Text {
  write_bytes(@connection, "{request}\n", 1s).bytes().utf8_lossy().trim_end()
}
