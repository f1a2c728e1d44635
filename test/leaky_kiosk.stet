// Runs the built server with 1,024 file descriptors, beside a kiosk that keeps signing in and never
// closes a connection, even one that was refused. Everyone else still has to be served at once.
import exec
import net
import settings
import server/listener { Connection }

const tries = 900  // more than the server has room for, and fewer than this script has

fn token_of(owner: Str) -> Text { "secret-token-of-{owner}" }

type Client { socket: net.Conn, lines: Connection }

fn connect(port: net.Port) -> Client {
  socket = net.connect("127.0.0.1", port)
  lines = listener.wrap_outgoing(socket.id(), 60s)
  Client { socket, lines }
}

fn Client.expect_reply(edit self, request: Str, expected: Str) {
  @lines.send("{request}\n")
  reply = @lines.read_line(8_192).utf8_lossy()
  if reply != expected { panic("expected {expected}, but got {reply}") }
}

fn main() {
  port = settings.port("PORT") else panic("PORT isn't set")
  program = Env.get("PROGRAM") else panic("PROGRAM isn't set")
  owners = ["kiosk/north", "kiosk/south", "escort/ann", "security/sam"]
  tokens = owners.map(owner => "{owner}:{token_of(owner)}").join(",")
  command = exec.any_program("sh", [
    "-c",
    `ulimit -n 1024 && exec "$0" "$@"`,
    copy Str(program),
    "--listen",
    "127.0.0.1:{port}",
  ])
  options = exec.Start {
    output: :pipe,
    error: :inherit,
    env: [exec.Variable { name: "TOKENS", value: tokens }],
  }

  :started(server) = exec.start(command, options) else panic("the server didn't start")
  if Exec.stream(server, :output)?.next() is none { panic("the server didn't start") }

  var leaked = List<Client>()
  for count in 0..tries {
    var north = connect(port)
    expected = if count < 200 { "OK kiosk north" } else { "ERR too_many_connections" }
    north.expect_reply("AUTH {token_of("kiosk/north")}", expected)
    leaked.push(north)
  }

  var served = List<Client>()
  for (owner, request, reply) in [
    ("security/sam", "CLEARANCES ann labs", "OK"),
    ("escort/ann", "CHECKIN", "OK"),
    ("kiosk/south", "REQUEST labs Lee", "OK 1 ann"),
  ] {
    var client = connect(port)
    client.expect_reply("AUTH {token_of(owner)}", "OK {owner.replace("/", " ")}")
    client.expect_reply(request, reply)
    served.push(client)
  }

  if exec.stop(server, :term, 10s) is not :exited(0) { panic("the server didn't stop cleanly") }
}
