// TOKENS=ROLE/NAME:TOKEN,… dispatch --listen HOST:PORT [--data DIR] [--max-wait 15m]
//   [--max-per-caller 200] [--accept-within 30s]
//
// Finds each visitor in the lobby an escort who is cleared for their zones. README.md has the
// protocol.
import cli
import net
import system
import tasks
import server/config
import server/listener
import server/mailbox
import server/state_machine
import ./announcements { Announcements }
import ./answers { Acceptances }
import ./batches
import ./callers
import ./connections { Connections }
import ./lobby { Lobby }
import ./requests
import ./storage { Calls, Storage }
import ./talk

data Options is cli.Cli {
  listen: net.Address,  // where clients connect
  data: cli.File?,  // the folder that holds the roster (data by default)
  max_wait: Duration = 15m,  // how long a visitor waits for an escort before the kiosk gives up
  max_per_caller: connections.Limit = 200,  // how many connections each caller may have signed in
  accept_within: Duration?,  // offer each visitor to an escort first, who has this long to answer
}

// The roster only changes for a connection, by the routes that talk.stet and requests.stet have
// claims about.
claim never uses state_machine.call_all except [batches.carry_out_calls, state_machine.look_up]
claim never uses mailbox.call except [storage.execute, storage.ask, state_machine.call_all]

claim never uses storage.execute except [
  talk.confirm,
  announcements.end_unannounced_visit,
  storage.begin_visit,
]

claim never uses storage.begin_visit except [requests.try_to_begin]
claim never uses requests.try_to_begin except [requests.wait_for_escort]
claim never uses requests.wait_for_escort except [talk.handle_connection]
claim never uses talk.confirm except [talk.handle_connection]
claim never uses announcements.end_unannounced_visit except [talk.handle_connection]

// The server only ends a visit that a kiosk's request has left unannounced.
claim never uses announcements.Announcements.end_save except [requests.try_to_begin]
claim never uses announcements.Announcements.begin_sending except [requests.request_escort]

// An offer is only answered for a connection, and only a kiosk's wait takes a visitor out of line.
claim never uses lobby.Lobby.accept except [answers.accept]
claim never uses answers.accept except [talk.handle_connection]
claim never uses lobby.Lobby.decline except [talk.handle_connection]
claim never uses lobby.Lobby.end_save except [requests.try_to_begin]
claim never uses lobby.Lobby.leave except [requests.wait_for_escort]

// The lobby's copy of the roster only changes by what the log says.
claim never uses lobby.Lobby.hear except [batches.carry_out_calls]

// Only the log's replies go back to its callers. The state machine has a mailbox of its own.
claim never uses storage.Calls.reply except [batches.carry_out, storage.Storage]

// The roster isn't read by any other route.
claim never uses state_machine.look_up except [storage.first_roster]
claim never uses storage.ask except [storage.saved_roster, storage.saved_visits]

fn serve(address: net.Address, tokens: config.Tokens, max_wait: Duration) {
  has_listened = listener.serve(
    address.host,
    address.port,
    talk.options,
    port => Console.line("listening on {address.line_with_port(port)}"),
    connection => talk.handle_connection(edit connection, tokens, max_wait),
    talk.send_goodbye,
    background: () => _ = tasks.all(batches.carry_out_calls, answers.lapse_offers),
  )
  if not has_listened { fail config.exit_error(1, "can't listen") }
}

// The exit code is 2 for a bad setting, 3 if the data is in use, 4 if it's damaged, and 1 for any
// other failure.
fn main() {
  system.private_file_modes()  // so that this machine's other users can't read what it saves
  options = cli.read<Options>("dispatch")
  if options.max_wait <= 0s {
    fail cli.invalid("dispatch", "--max-wait has to be more than 0s")
  }

  if options.accept_within is some(duration) and duration <= 0s {
    fail cli.invalid("dispatch", "--accept-within has to be more than 0s")
  }

  tokens = callers.read_tokens()
  folder: Path = options.data?.path() else "data"
  with Storage = state_machine.new(), Calls = mailbox.new() {
    storage.run(folder, () => {
      with Lobby = lobby.new(storage.first_roster(), options.accept_within),
          Connections = connections.new(options.max_per_caller),
          Acceptances = answers.new(),
          Announcements = announcements.new() {
        serve(options.listen, tokens, options.max_wait)
      }
    })
  }
}
