// Runs the built server with 1,024 file descriptors, beside a kiosk that keeps signing in and never
// closes a connection, even one that was refused. Everyone else still has to be served at once.
import ./harness { Client, connect, free_port, sign_in, start_server, stop_server, token_of }

const tries = 900  // more than the server has room for, and fewer than this script has

fn main() {
  port = free_port()
  owners: List<Text> = ["kiosk/north", "kiosk/south", "escort/ann", "security/sam"]
  server = start_server(port, owners, max_files: 1_024)

  var leaked = List<Client>()
  for count in 0..tries {
    var north = connect(port)
    expected = if count < 200 { "OK kiosk north" } else { "ERR too_many_connections" }
    north.expect_reply("AUTH {token_of("kiosk/north")}", expected)
    leaked.push(north)
  }

  var served = List<Client>()
  for (owner, request, reply) in [
    ("security/sam", "CLEARANCES ann labs", "OK"),
    ("escort/ann", "CHECKIN", "OK"),
    ("kiosk/south", "REQUEST labs Lee", "OK 1 ann"),
  ] {
    var client = sign_in(port, owner)
    client.expect_reply(request, reply)
    served.push(client)
  }

  stop_server(server)
}
