// What the scripts share: starting the built server, and talking to it over real sockets.
//
// Each script starts in an empty folder, with the program's path in PROGRAM and a free port in
// PORT.
import exec
import net
import settings
import server/listener { Connection }

pub fn free_port() -> net.Port { settings.port("PORT") else panic("PORT isn't set") }

pub fn token_of(owner: Str) -> Text { "secret-token-of-{owner}" }

// Doesn't wait for the server to listen. `owners` are those who have tokens.
pub fn launch_server(
  port: net.Port,
  owners: [Text],
  flags: [Text] = [],
  max_files: Int? = none,
) -> exec.Child {
  program = Env.get("PROGRAM") else panic("PROGRAM isn't set")
  arguments: List<Text> = ["--listen", "127.0.0.1:{port}"]
  tokens = owners.map(owner => "{owner}:{token_of(owner)}").join(",")
  options = exec.Start {
    output: :pipe,
    error: :inherit,
    env: [exec.Variable { name: "TOKENS", value: tokens }],
    limits: if max_files is some(count) {
      [exec.ResourceLimit { resource: :files, soft: count, hard: count }]
    } else {
      []
    },
  }

  :started(server) = exec.start(exec.any_program(program, arguments + flags), options)
    else panic("the server didn't start")
  server
}

pub fn start_server(
  port: net.Port,
  owners: [Text],
  flags: [Text] = [],
  max_files: Int? = none,
) -> exec.Child {
  server = launch_server(port, owners, flags, max_files)
  if Exec.stream(server, :output)?.next() is none { panic("the server didn't start") }
  server
}

pub fn stop_server(server: exec.Child) {
  if exec.stop(server, :term, 10s) is not :exited(0) { panic("the server didn't stop cleanly") }
}

pub data Client { socket: net.Conn, lines: Connection }

pub fn connect(port: net.Port) -> Client {
  socket = net.connect("127.0.0.1", port)
  lines = listener.wrap_outgoing(socket.id(), 60s)
  Client { socket, lines }
}

pub fn sign_in(port: net.Port, owner: Str) -> Client {
  var client = connect(port)
  client.expect_reply("AUTH {token_of(owner)}", "OK {owner.replace("/", " ")}")
  client
}

pub fn Client.send(edit self, request: Str) { @lines.send("{request}\n") }

pub fn Client.receive(edit self) -> Text { @lines.read_line(8_192).utf8_lossy() }

pub fn Client.expect_reply(edit self, request: Str, expected: Str) {
  @send(request)
  reply = @receive()
  if reply != expected { panic("expected {expected}, but got {reply}") }
}

pub fn Client.list(edit self, request: Str) -> List<Text> {
  @send(request)
  count = Size.of(@receive().trim_prefix("OK ").to_int() else -1) else panic("no listing")
  List.filled_by(count, _ => @receive())
}
