// TOKENS=ROLE/NAME:TOKEN,… dispatch --listen HOST:PORT [--data DIR]
//
// Finds each visitor in the lobby an escort who is cleared for their zones. README.md has the
// protocol.
import cli
import net
import system
import server/config
import server/listener
import server/state_machine
import ./callers
import ./storage { Storage }
import ./talk

data Options is cli.Cli {
  listen: net.Address,  // where clients connect
  data: cli.File?,      // the folder that holds the roster (data by default)
}

fn serve(address: net.Address, tokens: config.Tokens) {
  has_listened = listener.serve(
    address.host,
    address.port,
    talk.options,
    port => Console.line("listening on {address.line_with_port(port)}"),
    connection => talk.handle_connection(edit connection, tokens),
    talk.send_goodbye,
  )
  if not has_listened { fail config.exit_error(1, "can't listen") }
}

// The exit code is 2 for a bad setting, 3 if the data is in use, 4 if it's damaged, and 1 for any
// other failure.
fn main() {
  system.private_file_modes()  // so that this machine's other users can't read what it saves
  options = cli.read<Options>("dispatch")
  tokens = callers.read_tokens()
  folder: Path = options.data?.path() else "data"
  with Storage = state_machine.new() { storage.run(folder, () => serve(options.listen, tokens)) }
}
