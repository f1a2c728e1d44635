// The visitors who are waiting, and whose turn it is. Nothing here waits.
//
// One line holds them all in order of arrival, so that a free escort goes to whoever has waited
// longest, whichever zones they need. Comparing every visitor with every escort can take a second,
// so the line remembers whom each escort would take, and only compares a pair again if the escort
// has changed.
//
// A panic here would end the server.
must only panic explicitly

import ./names { Name }
import ./refusal { Refusal }
import ./roster { Escort, Roster, Visitor }
import ./zones { Zones }

const max_waiting = 1_000

// A later arrival has a higher ticket.
pub type Ticket = Int

pub data Waiter { ticket: Ticket, visitor: Visitor, since: MonotonicTime }

pub type Line {
  pub readonly roster: Roster,  // a copy of the saved one, with every confirmed change
  pub readonly waiters: List<Waiter> = [],
  picks: Map<Name, Ticket> = Map(),  // the first visitor whom each escort can take, if there's one
  last_ticket: Ticket = 0,
}
  claim every waiter in @waiters { waiter.ticket <= @last_ticket }
  claim every j in 0..@waiters.size {
    every i in 0..j { @waiters[i].ticket < @waiters[j].ticket }
  }
  claim every name, _ in @picks { @roster.escorts.has(name) }
  claim every name, escort in @roster.escorts { is_first_for(@picks.get(name), escort, @waiters) }

  // A ticket is never given out twice, so a wait that has ended can't take a later one with it.
  claim every method { @last_ticket >= old @last_ticket }

pub fn Line.new(take roster: Roster) -> Line { Line { roster } }

spec fn has_escort_for(roster: Roster, zones: Zones) -> Bool {
  any _, escort in roster.escorts { escort.can_take(zones) }
}

// Whether `pick` is the earliest of these visitors whom the escort can take, or none if they can't
// take any.
spec fn is_first_for(pick: Ticket?, escort: Escort, waiters: [Waiter]) -> Bool {
  (every waiter in waiters {
    if escort.can_take(waiter.visitor.zones) { pick is some(ticket) and ticket <= waiter.ticket }
  })
    and (if pick is some(ticket) {
      any waiter in waiters {
        waiter.ticket == ticket and escort.can_take(waiter.visitor.zones)
      }
    })
}

fn first_for(escort: Escort, waiters: [Waiter]) -> Ticket? {
  waiters.first_where(waiter => escort.can_take(waiter.visitor.zones))?.ticket
}

pub fn Line.join(edit self, visitor: Visitor, now: MonotonicTime) -> Ticket {
  claim succeeds == (old @waiters.size < max_waiting)
  claim if succeeds {
    @waiters == old @waiters + [Waiter { ticket: result, visitor, since: now }]
  }

  claim if succeeds { old @last_ticket < result <= @last_ticket }
  claim if fails { identical(self, old self) }
  claim identical(@roster, old @roster)

  if @waiters.size >= max_waiting { fail Refusal.lobby_full }
  @last_ticket += 1
  @waiters.push(Waiter { ticket: @last_ticket, visitor, since: now })
  for name, escort in @roster.escorts {
    if not @picks.has(name) and escort.can_take(visitor.zones) { @picks[name] = @last_ticket }
  }

  @last_ticket
}

// Does nothing if the ticket has already left.
pub fn Line.leave(edit self, ticket: Ticket) {
  claim every waiter in @waiters { waiter.ticket != ticket }
  claim every waiter in old @waiters { waiter.ticket == ticket or @waiters.has(waiter) }
  claim every waiter in @waiters { (old @waiters).has(waiter) }
  claim identical(@roster, old @roster)

  at = @waiters.find_where(waiter => waiter.ticket == ticket) else return
  _ = @waiters.remove(at)

  var picks = Map<Name, Ticket>()
  for name, escort in @roster.escorts {
    old_pick = @picks.get(name)
    pick = if old_pick == ticket { first_for(escort, @waiters[at..]) } else { old_pick }
    if pick is some(picked) { picks[name] = picked }
  }

  @picks = picks
}

pub fn Line.update_roster(edit self, take roster: Roster) {
  claim @waiters == old @waiters
  claim identical(@roster, old roster)

  var picks = Map<Name, Ticket>()
  for name, escort in roster.escorts {
    is_unchanged = @roster.escorts.get(name) == escort
    pick = if is_unchanged { @picks.get(name) } else { first_for(escort, @waiters) }
    if pick is some(ticket) { picks[name] = ticket }
  }

  @roster = roster
  @picks = picks
}

// Returns the visitor whose turn it is.
pub fn Line.next(self) -> read Waiter? {
  // It's somebody's turn whenever a free escort could take anybody.
  claim (result is not none)
    == any waiter in @waiters { has_escort_for(@roster, waiter.visitor.zones) }

  claim if result is some(next) {
    @waiters.has(next) and has_escort_for(@roster, next.visitor.zones)
  }

  // Nobody is passed over whom a free escort could take, and so nobody who needs the same zones.
  claim if result is some(next) {
    every other in @waiters {
      if other.ticket < next.ticket {
        not has_escort_for(@roster, other.visitor.zones)
          and other.visitor.zones != next.visitor.zones
      }
    }
  }

  ticket = try @picks.values().min()
  @waiters.first_where(waiter => waiter.ticket == ticket)
}

// Returns the escort to ask for, if it's this ticket's turn. The one with the fewest clearances
// goes first, which keeps the others free for visitors who need them.
pub fn Line.escort_for(self, ticket: Ticket) -> Name? {
  claim (result is not none) == (@next() is some(next) and next.ticket == ticket)
  claim if result is some(name) and @next() is some(next) {
    @roster.escorts.get(name) is some(escort) and escort.can_take(next.visitor.zones)
  }

  claim if result is some(name) and @next() is some(next) {
    every other_name, other in @roster.escorts {
      if other.can_take(next.visitor.zones) {
        (@roster.escorts[name].clearances.size(), name) <= (other.clearances.size(), other_name)
      }
    }
  }

  next = try @next()
  if next.ticket != ticket { return none }

  zones = next.visitor.zones
  candidates = @roster.escorts.filter_map((name, escort) => {
    if escort.can_take(zones) { (escort.clearances.size(), name) } else { none }
  })

  candidates.min()?.1
}
