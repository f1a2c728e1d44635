// The escorts, their clearances and the visits that they're on. This is all that's saved, and
// nothing here waits.
//
// A panic here would end the server.
must only panic explicitly

import bytes { Bytes }
import ./callers { Caller }
import ./names { Name, VisitorName }
import ./refusal { Refusal }
import ./zones { Zones }

const max_escorts = 1_000

pub type VisitId = distinct Int

pub data Visitor { name: VisitorName, zones: Zones, kiosk: Name }
pub data Visit { id: VisitId, visitor: Visitor }

// An escort who goes off duty during a visit still finishes it.
pub type Escort {
  pub readonly clearances: Zones,
  pub readonly is_on_duty: Bool = false,
  pub readonly visit: Visit? = none,
}
  // An escort is cleared for every zone that their visitor needs.
  claim if @visit is some(visit) { @clearances.covers(visit.visitor.zones) }

pub type Roster {
  pub readonly escorts: Map<Name, Escort> = Map(),
  pub readonly last_visit_id: Int = 0,
}
  claim every _, escort in @escorts {
    if escort.visit is some(visit) { Int(visit.id) <= @last_visit_id }
  }

  // An id names one visit, so a report of its end can't free anyone else.
  // allow(slow-guard): it's only tested at a start, on at most 1,000 escorts.
  claim every name, escort in @escorts {
    every other_name, other in @escorts {
      if escort.visit is some(visit) and other.visit?.id == visit.id { other_name == name }
    }
  }

  // Only these take an escort away from a visit, so nobody on one is given a second.
  claim every method except [end_visit, hand_over] {
    every name, escort in old @escorts {
      if escort.visit is some(visit) { @visit_of(name) == visit }
    }
  }

  // A refusal changes nothing. The log keeps whatever a refused command did, so it would last.
  claim every method {
    if fails { identical(self, old self) }
  }

pub Escort is Bytes
pub Roster is Bytes

pub fn Roster.new() -> Roster { Roster {} }

pub fn Roster.visit_of(self, name: Name) -> read Visit? { (try @escorts.get(name)).visit }

// Whether everyone but this escort is just as they were.
spec fn Roster.differs_only_in(self, name: Name, before: Roster) -> Bool {
  every other: Name {
    other == name or @escorts.get(other) == before.escorts.get(other)
  }
}

// ## Escorts

// Replaces an escort's clearances, and adds the escort if they're new. A new escort is off duty.
pub fn Roster.set_clearances(edit self, name: Name, clearances: Zones) {
  claim match old @escorts.get(name) {
    some(was) if was.visit is some(visit) and not clearances.covers(visit.visitor.zones) =>
      fails :on_visit
    some(was) => succeeds and @escorts.get(name) == Escort { ..was, clearances }
    none if old @escorts.size >= max_escorts => fails :roster_full
    none => succeeds and @escorts.get(name) == Escort { clearances, is_on_duty: false, visit: none }
  }

  claim @differs_only_in(name, old self)

  if edit @escorts.get(name) is some(escort) {
    if escort.visit is some(visit) and not clearances.covers(visit.visitor.zones) {
      fail Refusal.on_visit
    }

    escort.clearances = clearances
  } else {
    if @escorts.size >= max_escorts { fail Refusal.roster_full }
    @escorts[name] = Escort { clearances }
  }
}

pub fn Roster.set_duty(edit self, name: Name, is_on_duty: Bool) {
  claim match old @escorts.get(name) {
    some(was) => succeeds and @escorts.get(name) == Escort { ..was, is_on_duty }
    none => fails :no_such_escort
  }

  claim @differs_only_in(name, old self)

  edit escort = @escorts.get(name) else fail Refusal.no_such_escort
  escort.is_on_duty = is_on_duty
}

pub fn Roster.remove(edit self, name: Name) {
  claim match old @escorts.get(name) {
    some(was) if was.visit is not none => fails :on_visit
    some(_) => succeeds and not @escorts.has(name)
    none => fails :no_such_escort
  }

  claim @differs_only_in(name, old self)

  escort = @escorts.get(name) else fail Refusal.no_such_escort
  if escort.visit is not none { fail Refusal.on_visit }
  @escorts.swap_remove(name)
}

// ## Visits

pub fn Escort.is_free(self) -> Bool { @is_on_duty and @visit is none }

pub fn Escort.can_take(self, zones: Zones) -> Bool {
  claim result == (@is_on_duty and @visit is none and @clearances.covers(zones))

  @is_free() and @clearances.covers(zones)
}

// Returns the one to send, given the name and the clearances of each escort who could go. It's the
// one with the fewest clearances, which keeps the others free for visitors who need them, and then
// the first by name.
pub fn choose_escort(able: [(Name, Zones)]) -> Name? {
  able.min_by(((name, clearances)) => (clearances.size(), name[..]))?.0
}

// Returns none if the escort can't take this visitor now.
pub fn Roster.begin_visit(edit self, name: Name, visitor: Visitor) -> VisitId? {
  claim (result is not none)
    == (old @escorts.get(name) is some(escort) and escort.can_take(visitor.zones))
  claim if result is some(id) and old @escorts.get(name) is some(was) {
    @escorts.get(name) == Escort { ..was, visit: Visit { id, visitor } }
  }

  claim if result is none { identical(self, old self) }
  claim @differs_only_in(name, old self)

  // The id is a new one. `storage.apply` proves that no command turns the counter back.
  claim if result is some(id) { old @last_visit_id < Int(id) <= @last_visit_id }

  // No visit that's under way has the same id.
  claim every _, escort in old @escorts {
    if escort.visit is some(visit) { result != visit.id }
  }

  edit escort = @escorts.get(name) else return none
  if not escort.can_take(visitor.zones) { return none }

  @last_visit_id += 1
  id = VisitId(@last_visit_id)
  escort.visit = Visit { id, visitor }
  id
}

// Whether the caller may see this visitor's visit with `escort`, or its offer, and end that visit.
pub fn Visitor.concerns(self, escort: Name, caller: Caller) -> Bool {
  claim result
    == (caller.role is :security
      or caller == Caller { role: :kiosk, name: @kiosk }
      or caller == Caller { role: :escort, name: escort })

  match caller.role {
    :kiosk => caller.name == @kiosk
    :escort => caller.name == escort
    :security => true
  }
}

// Returns the visits that the caller may see, each with its escort, oldest first.
pub fn Roster.visits_for(self, caller: Caller) -> List<(Name, Visit)> {
  claim every (name, visit) in result {
    @visit_of(name) == visit and visit.visitor.concerns(name, caller)
  }

  claim every name, escort in @escorts {
    if escort.visit is some(visit) and visit.visitor.concerns(name, caller) {
      result.has((name, visit))
    }
  }

  claim every i in 1..result.size { Int(result[i - 1].1.id) <= Int(result[i].1.id) }

  var visits = List<(Name, Visit)>()
  for name, escort in @escorts {
    if escort.visit is some(visit) and visit.visitor.concerns(name, caller) {
      visits.push((name, visit))
    }
  }

  visits.sort_by(((_, visit)) => Int(visit.id))
  visits
}

pub fn Roster.end_visit(edit self, id: VisitId, caller: Caller) {
  // Those whom a visit concerns can always end it, and that takes its escort off it.
  claim succeeds == any name, escort in old @escorts {
    escort.visit is some(visit) and visit.id == id and visit.visitor.concerns(name, caller)
  }

  // Someone else's visit gets the same refusal as one that doesn't exist.
  claim if fails { fails :no_such_visit }

  claim if succeeds {
    any name, escort in old @escorts { escort.visit?.id == id and @visit_of(name) is none }
  }

  // Nothing else about any escort changes.
  claim every name: Name {
    match old @escorts.get(name) {
      some(was) if succeeds and was.visit?.id == id => @escorts.get(name)
        == Escort { ..was, visit: none }
      else => @escorts.get(name) == old @escorts.get(name)
    }
  }

  (name, visit) = @find_visit(id) else fail Refusal.no_such_visit
  if not visit.visitor.concerns(name, caller) { fail Refusal.no_such_visit }

  edit escort = @escorts.get(name) else panic("the escort was just found")
  escort.visit = none
}

// Moves a visit to this escort. It does nothing if they already have it.
pub fn Roster.hand_over(edit self, id: VisitId, name: Name) {
  claim if not any _, was in old @escorts { was.visit?.id == id } { fails :no_such_visit }
  claim every old_name, was in old @escorts {
    if was.visit is some(visit) and visit.id == id {
      match old @escorts.get(name) {
        none => fails :no_such_escort
        some(_) if name == old_name => succeeds and identical(self, old self)
        some(taker) if not taker.can_take(visit.visitor.zones) => fails :cannot_take
        some(taker) => succeeds
          and @escorts.get(name) == Escort { ..taker, visit }
          and @escorts.get(old_name) == Escort { ..was, visit: none }
      }
    }
  }

  // Nobody else changes, and no id is used up.
  claim every other: Name {
    other == name
      or (old self).visit_of(other)?.id == id
      or @escorts.get(other) == old @escorts.get(other)
  }

  claim @last_visit_id == old @last_visit_id

  (old_name, visit) = @find_visit(id) else fail Refusal.no_such_visit
  if old_name == name { return }

  edit escort = @escorts.get(name) else fail Refusal.no_such_escort
  if not escort.can_take(visit.visitor.zones) { fail Refusal.cannot_take }
  escort.visit = visit

  edit old_escort = @escorts.get(old_name) else panic("the escort was just found")
  old_escort.visit = none
}

// Returns the visit with this id, and its escort.
fn Roster.find_visit(self, id: VisitId) -> (Name, Visit)? {
  for name, escort in @escorts {
    if escort.visit is some(visit) and visit.id == id { return (name, visit) }
  }

  none
}
