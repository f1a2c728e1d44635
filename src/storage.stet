// Keeps the roster on disk, as a log of commands. A command is saved before it's answered, and a
// read only sees what's saved.
import bytes { Bytes }
import error
import tasks
import server/state_machine
import ./callers { Caller }
import ./names { Name }
import ./refusal { Refusal }
import ./roster { Roster, VisitId, Visitor }
import ./zones { Zones }

const retry_delay = 100ms

pub type Command =
  | set_clearances(escort: Name, clearances: Zones)
  | set_duty(escort: Name, is_on_duty: Bool)
  | remove(escort: Name)
  | begin_visit(escort: Name, visitor: Visitor)
  | end_visit(id: VisitId, caller: Caller)

pub Command is Bytes

pub type Answer = done | begun(VisitId?)
pub type Query = whole_roster

pub shared port Storage = state_machine.Machine<Roster, Command, Query, Answer, Refusal, Roster>

// Loads the roster from `folder`, and keeps it there for as long as `serve` runs.
pub fn run(folder: Path, serve: concurrent fn() fails error.Error) {
  state_machine.run(
    Storage,
    folder,
    Roster.new,
    execute: apply,
    look_up: (roster, _) => roster,
    serve: serve,
  )
}

pub fn execute(take command: Command) -> Answer { state_machine.execute(Storage, command) }

// Returns none if the escort can't take this visitor now.
pub fn begin_visit(escort: Name, visitor: Visitor) -> VisitId? {
  answer = execute(:begin_visit(escort, visitor)) catch Refusal(_) {
    panic("begin_visit has no refusals")
  }

  :begun(id) = answer else panic("begin_visit has only one kind of answer")
  id
}

pub fn saved_roster() -> Roster { state_machine.look_up(Storage, :whole_roster) }

// Passes the saved roster to `receive`, now and after each change, until this task is canceled.
pub fn follow(receive: fn(take Roster)) {
  while not tasks.is_canceled() {
    _ = state_machine.on_change().watch(changes => {
      // Whoever sent a command while the disk was failing has logged that.
      roster = saved_roster() catch _ { return changes.wait(retry_delay) }
      receive(roster)
      changes.wait()
    })
  }
}

fn apply(edit roster: Roster, command: Command) -> Answer {
  match command {
    :set_clearances(escort, clearances) => roster.set_clearances(escort, clearances)
    :set_duty(escort, is_on_duty) => roster.set_duty(escort, is_on_duty)
    :remove(escort) => roster.remove(escort)
    :begin_visit(escort, visitor) => return :begun(roster.begin_visit(escort, visitor))
    :end_visit(id, caller) => roster.end_visit(id, caller)
  }

  :done
}
