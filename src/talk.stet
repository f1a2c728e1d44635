// Handles one connection: it reads each line, carries out the request, and sends the reply.
import error
import net
import server/config
import server/listener
import ./callers { Caller }
import ./protocol { Request }
import ./refusal { Refusal }
import ./storage { Command }

const max_line_size = 8_192  // The longest list of different zones takes under half of this.

pub const options: listener.Options = listener.Options {
  shutdown_timeout: 4s,
  files_per_connection: 0,
}

pub fn handle_connection(edit connection: listener.Connection, tokens: config.Tokens) {
  connection.mark_idle()
  greeting = connection.read_line(max_line_size)
  caller = callers.sign_in(connection.socket, protocol.parse_sign_in(greeting), tokens) catch e {
    return connection.send("ERR {e.name}\n")
  }

  // Kiosks and handhelds stay connected through quiet hours. TCP keepalive drops a dead one.
  connection.read_timeout = options.idle_timeout
  connection.idle_timeout = forever
  connection.send("OK {caller.role.name} {caller.name}\n")
  serve_requests(edit connection, caller)
}

fn serve_requests(edit connection: listener.Connection, caller: Caller) {
  loop {
    connection.mark_idle()  // A shutdown doesn't wait for a connection that is between requests.
    line = connection.read_line(max_line_size)
    reply = respond(caller, protocol.parse(line)) catch e {
      match e {
        // The client may be speaking another protocol, so its later lines mustn't run as commands.
        Refusal(:unknown_command) => return connection.send("ERR unknown_command\n")
        Refusal(refusal) => "ERR {refusal.name}"
        error.Error(failure) => {
          Log.line("can't reach the saved roster: {failure}")
          if failure.had_no_effect() { "ERR unavailable" } else { "ERR outcome_unknown" }
        }
      }
    }

    connection.send("{reply}\n")
  }
}

fn respond(caller: Caller, request: Request) -> Text {
  if not protocol.may_make(caller.role, request) { fail Refusal.forbidden }

  match request {
    :check_in => confirm(:set_duty(caller.name, true))
    :check_out => confirm(:set_duty(caller.name, false))
    :set_clearances(escort, clearances) => confirm(:set_clearances(escort, clearances))
    :take_off_duty(escort) => confirm(:set_duty(escort, false))
    :remove(escort) => confirm(:remove(escort))
    :list_roster => protocol.roster_listing(storage.saved_roster())
  }
}

fn confirm(take command: Command) -> Text {
  _ = storage.execute(command)
  "OK"
}

// The listener calls this whenever a connection ends, unless handle_connection returned normally.
pub fn send_goodbye(socket: net.Conn, reason: listener.EndReason) {
  match reason {
    :full => _ = Net.write(socket, "ERR server_full\n")
    :too_long => _ = Net.write(socket, "ERR line_too_long\n")
    :draining | :idle | :stopped(_) | :closed | :aborted => {}
  }
}
