// Keeps the roster on disk, as a log of commands. A command is saved before it's answered, and a
// read only sees what's saved.
import bytes { Bytes }
import error
import tasks
import server/state_machine
import ./callers { Caller }
import ./names { Name }
import ./refusal { Refusal }
import ./roster { Roster, Visit, VisitId, Visitor }
import ./zones { Zones }

const retry_delay = 100ms

pub type Command =
  | set_clearances(escort: Name, clearances: Zones)
  | set_duty(escort: Name, is_on_duty: Bool)
  | remove(escort: Name)
  | begin_visit(escort: Name, visitor: Visitor)
  | end_visit(id: VisitId, caller: Caller)

pub Command is Bytes

pub type Answer = done | begun(VisitId?)
pub type Query = whole_roster | visits_for(Caller)
pub type Found = roster(Roster) | visits(List<(Name, Visit)>)

pub shared port Storage = state_machine.Machine<Roster, Command, Query, Answer, Refusal, Found>

// Loads the roster from `folder`, and keeps it there for as long as `serve` runs.
pub fn run(folder: Path, serve: concurrent fn() fails error.Error) {
  state_machine.run(Storage, folder, Roster.new, execute: apply, look_up: look_up, serve: serve)
}

pub fn execute(take command: Command) -> Answer { state_machine.execute(Storage, command) }

// Returns none if the escort can't take this visitor now.
pub fn begin_visit(escort: Name, visitor: Visitor) -> VisitId? {
  answer = execute(:begin_visit(escort, visitor)) catch Refusal(_) {
    panic("begin_visit has no refusals")
  }

  :begun(id) = answer else panic("begin_visit has only one kind of answer")
  id
}

pub fn saved_roster() -> Roster {
  :roster(roster) = state_machine.look_up(Storage, :whole_roster) else panic("asked for the roster")
  roster
}

pub fn saved_visits(caller: Caller) -> List<(Name, Visit)> {
  :visits(visits) =
    state_machine.look_up(Storage, :visits_for(caller)) else panic("asked for visits")
  visits
}

// Passes the saved roster to `receive`, now and after each change, until this task is canceled.
pub fn follow(receive: fn(take Roster)) {
  while not tasks.is_canceled() {
    _ = state_machine.on_change().watch(changes => {
      // Whoever sent a command while the disk was failing has logged that.
      roster = saved_roster() catch _ { return changes.wait(retry_delay) }
      receive(roster)
      changes.wait()
    })
  }
}

fn apply(edit roster: Roster, command: Command) -> Answer {
  match command {
    :set_clearances(escort, clearances) => roster.set_clearances(escort, clearances)
    :set_duty(escort, is_on_duty) => roster.set_duty(escort, is_on_duty)
    :remove(escort) => roster.remove(escort)
    :begin_visit(escort, visitor) => return :begun(roster.begin_visit(escort, visitor))
    :end_visit(id, caller) => roster.end_visit(id, caller)
  }

  :done
}

fn look_up(roster: Roster, query: Query) -> Found {
  match query {
    :whole_roster => :roster(roster)
    :visits_for(caller) => :visits(roster.visits_for(caller))
  }
}
