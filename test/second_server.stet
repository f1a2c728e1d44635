// Starts a second server on the first one's data. It has to exit with 3, and leave the first alone.
import exec
import net
import ./harness { free_port, launch_server, sign_in, start_server, stop_server }

fn main() {
  (port, owners) = (free_port(), [Text("security/sam")])
  first = start_server(port, owners)
  var sam = sign_in(port, "security/sam")
  sam.expect_reply("CLEARANCES ann labs", "OK")

  other_port = net.Port.of(port.number() + 1) else panic("a script may use the next few ports")
  second = launch_server(other_port, owners)
  if Exec.wait(second) is not :exited(3) { panic("the second server didn't exit with 3") }
  if sam.list("ROSTER") != ["ann off labs"] { panic("the first server has lost its roster") }

  stop_server(first)
}
