// Keeps the roster on disk, as a log of commands. A command is saved before it's answered, and a
// read only sees what's saved.
//
// Commands and reads reach the log by way of batches.stet.
import bytes { Bytes }
import error
import server/mailbox
import server/state_machine
import ./callers { Caller }
import ./names { Name }
import ./refusal { Refusal }
import ./roster { Roster, Visit, VisitId, Visitor }
import ./zones { Zones }

pub type Command =
  | set_clearances(escort: Name, clearances: Zones)
  | set_duty(escort: Name, is_on_duty: Bool)
  | remove(escort: Name)
  | begin_visit(escort: Name, visitor: Visitor)
  | end_visit(id: VisitId, caller: Caller)
  | hand_over(id: VisitId, escort: Name)

pub Command is Bytes

pub type Answer = done | begun(VisitId?)
pub type Query = whole_roster | visits_for(Caller)
pub type Found = roster(Roster) | visits(List<(Name, Visit)>)

pub shared port Storage = state_machine.Machine<Roster, Command, Query, Answer, Refusal, Found>

pub type Call = state_machine.Call<Command, Query>
pub type Reply = state_machine.Reply<Answer, Refusal, Found>

pub shared port Calls = mailbox.Mailbox<Call, Reply>

// What came of a batch of calls.
pub data News {
  roster: Roster?,          // It has all of `saved`, and is none if it couldn't be read.
  saved: List<Command>,     // leaving out those that were refused
  in_doubt: List<Command>,  // These may have been saved.
}

// Loads the roster from `folder`, and keeps it there for as long as `serve` runs.
pub fn run(folder: Path, serve: concurrent fn() fails error.Error) {
  state_machine.run(Storage, folder, Roster.new, execute: apply, look_up: look_up, serve: serve)
}

// Returns the roster to begin a copy with, before any call is carried out.
pub fn first_roster() -> Roster {
  :roster(roster) = state_machine.look_up(Storage, :whole_roster) else panic("asked for the roster")
  roster
}

pub fn execute(take command: Command) -> Answer {
  claim before mailbox.call<Call, Reply>(_, sent, _) { sent == :execute(command) }
  claim if succeeds { last mailbox.call<Call, Reply> returned :answered(result) }
  claim if fails Refusal(refusal) { last mailbox.call<Call, Reply> returned :refused(refusal) }

  match mailbox.call(Calls, :execute(command)) {
    :answered(answer) => answer
    :refused(refusal) => fail refusal
    :failed(failure) => fail failure
    :looked_up(_) => panic("a command isn't a query")
  }
}

fn ask(take query: Query) -> Found {
  match mailbox.call(Calls, :look_up(query), is_read_only: true) {
    :looked_up(found) => found
    :failed(failure) => fail failure
    :answered(_) | :refused(_) => panic("a query isn't a command")
  }
}

// Returns none if the escort can't take this visitor now.
pub fn begin_visit(escort: Name, visitor: Visitor) -> VisitId? {
  claim before execute(command) { command == :begin_visit(escort, visitor) }
  claim if succeeds { last execute returned :begun(result) }

  answer = execute(:begin_visit(escort, visitor)) catch Refusal(_) {
    panic("begin_visit has no refusals")
  }

  :begun(id) = answer else panic("begin_visit has only one kind of answer")
  id
}

pub fn saved_roster() -> Roster {
  :roster(roster) = ask(:whole_roster) else panic("asked for the roster")
  roster
}

pub fn saved_visits(caller: Caller) -> List<(Name, Visit)> {
  claim before mailbox.call<Call, Reply>(_, sent, _) {
    sent is :look_up(:visits_for(asker)) and asker == caller
  }

  claim if succeeds {
    last mailbox.call<Call, Reply> returned reply
      and reply is :looked_up(:visits(visits))
      and visits == result
  }

  :visits(visits) = ask(:visits_for(caller)) else panic("asked for visits")
  visits
}

// Whether an escort has this very visit. Roster's own claims say that no two do.
spec fn is_under_way(roster: Roster, visit: Visit) -> Bool {
  any _, escort in roster.escorts { escort.visit == visit }
}

// Every change to the saved roster is made here, so these claims cover commands added later too.
fn apply(edit roster: Roster, command: Command) -> Answer {
  claim if fails { identical(roster, old roster) }

  // No visit's id is ever used again.
  claim roster.last_visit_id >= old roster.last_visit_id
  claim if succeeds and result is :begun(some(id)) {
    old roster.last_visit_id < Int(id) <= roster.last_visit_id
  }

  // An escort only gets a visit when they're on duty and have no other, and it's the one asked for.
  // It either begins now, or was under way and is handed to them.
  claim every name, escort in roster.escorts {
    if escort.visit is some(visit) and (old roster).visit_of(name) != visit {
      old roster.escorts.get(name) is some(was)
        and was.is_on_duty
        and was.visit is none
        and succeeds
        and ((command == :begin_visit(name, visit.visitor) and result == :begun(visit.id))
          or (command == :hand_over(visit.id, name) and is_under_way(old roster, visit)))
    }
  }

  // A visit lasts until its kiosk, its escort or security ends it, and any of them can.
  claim every name, was in old roster.escorts {
    if was.visit is some(visit) {
      (not is_under_way(roster, visit))
        == (command is :end_visit(id, caller)
          and id == visit.id
          and (caller.role is :security
            or caller == Caller { role: :kiosk, name: visit.visitor.kiosk }
            or caller == Caller { role: :escort, name }))
    }
  }

  // While it lasts, it only leaves its escort by being handed to another.
  claim every name, was in old roster.escorts {
    if was.visit is some(visit) and roster.visit_of(name) != visit {
      (command is :end_visit(id, _) and id == visit.id and not is_under_way(roster, visit))
        or (command is :hand_over(id, other) and id == visit.id and roster.visit_of(other) == visit)
    }
  }

  // An escort's clearances, duty and place on the roster only change by a command that says so.
  claim every name, escort in roster.escorts {
    old roster.escorts.get(name)?.clearances == escort.clearances
      or command == :set_clearances(name, escort.clearances)
  }

  claim every name, escort in roster.escorts {
    (old roster.escorts.get(name)?.is_on_duty else false) == escort.is_on_duty
      or command == :set_duty(name, escort.is_on_duty)
  }

  claim every name, _ in old roster.escorts { roster.escorts.has(name) or command == :remove(name) }

  // A command that's accepted has been carried out.
  claim if succeeds {
    match command {
      :set_clearances(name, clearances) => roster.escorts.get(name)?.clearances == clearances
      :set_duty(name, is_on_duty) => roster.escorts.get(name)?.is_on_duty == is_on_duty
      :remove(name) => not roster.escorts.has(name)
      :begin_visit(name, visitor) => result is :begun(begun)
        and (if begun is some(id) { roster.visit_of(name) == Visit { id, visitor } })
      :end_visit(id, _) => every _, escort in roster.escorts { escort.visit?.id != id }
      :hand_over(id, name) => roster.visit_of(name)?.id == id
    }
  }

  match command {
    :set_clearances(escort, clearances) => roster.set_clearances(escort, clearances)
    :set_duty(escort, is_on_duty) => roster.set_duty(escort, is_on_duty)
    :remove(escort) => roster.remove(escort)
    :begin_visit(escort, visitor) => return :begun(roster.begin_visit(escort, visitor))
    :end_visit(id, caller) => roster.end_visit(id, caller)
    :hand_over(id, escort) => roster.hand_over(id, escort)
  }

  :done
}

fn look_up(roster: Roster, query: Query) -> Found {
  claim if query is :visits_for(caller) {
    result is :visits(visits) and visits == roster.visits_for(caller)
  }

  match query {
    :whole_roster => :roster(roster)
    :visits_for(caller) => :visits(roster.visits_for(caller))
  }
}
