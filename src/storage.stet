// Keeps the roster on disk, as a log of commands. A command is saved before it's answered, and a
// read only sees what's saved.
import bytes { Bytes }
import error
import server/state_machine
import ./names { Name }
import ./refusal { Refusal }
import ./roster { Roster }
import ./zones { Zones }

pub type Command =
  | set_clearances(escort: Name, clearances: Zones)
  | set_duty(escort: Name, is_on_duty: Bool)
  | remove(escort: Name)

pub Command is Bytes

pub type Answer = done
pub type Query = whole_roster

pub shared port Storage = state_machine.Machine<Roster, Command, Query, Answer, Refusal, Roster>

// Loads the roster from `folder`, and keeps it there for as long as `serve` runs.
pub fn run(folder: Path, serve: concurrent fn() fails error.Error) {
  state_machine.run(
    Storage,
    folder,
    Roster.new,
    execute: apply,
    look_up: (roster, _) => roster,
    serve: serve,
  )
}

pub fn execute(take command: Command) -> Answer { state_machine.execute(Storage, command) }

pub fn saved_roster() -> Roster { state_machine.look_up(Storage, :whole_roster) }

fn apply(edit roster: Roster, command: Command) -> Answer {
  match command {
    :set_clearances(escort, clearances) => roster.set_clearances(escort, clearances)
    :set_duty(escort, is_on_duty) => roster.set_duty(escort, is_on_duty)
    :remove(escort) => roster.remove(escort)
  }

  :done
}
