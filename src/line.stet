// The visitors who are waiting, and whose turn it is. Nothing here waits.
//
// One line holds them all in order of arrival, so that a free escort goes to whoever has waited
// longest, whichever zones they need.
//
// A panic here would end the server.
must only panic explicitly

import ./names { Name }
import ./refusal { Refusal }
import ./roster { Roster, Visitor }
import ./zones { Zones }

const max_waiting = 1_000

// A later arrival has a higher ticket.
pub type Ticket = Int

pub data Waiter { ticket: Ticket, visitor: Visitor, since: MonotonicTime }

pub type Line {
  pub readonly roster: Roster,  // a copy of the saved one, which may be a moment behind it
  pub readonly waiters: List<Waiter> = [],
  skipped: Size = 0,  // how many at the front no free escort can take
  last_ticket: Ticket = 0,
}
  claim every waiter in @waiters { waiter.ticket <= @last_ticket }
  claim every j in 0..@waiters.size {
    every i in 0..j { @waiters[i].ticket < @waiters[j].ticket }
  }
  claim @skipped <= @waiters.size
  claim every i in 0..@skipped { not has_escort_for(@roster, @waiters[i].visitor.zones) }
  claim if @skipped < @waiters.size { has_escort_for(@roster, @waiters[@skipped].visitor.zones) }

  // A ticket is never given out twice, so a wait that has ended can't take a later one with it.
  claim every method { @last_ticket >= old @last_ticket }

pub fn Line.new(take roster: Roster) -> Line { Line { roster } }

fn has_escort_for(roster: Roster, zones: Zones) -> Bool {
  claim result == any _, escort in roster.escorts { escort.can_take(zones) }

  roster.escorts.any((_, escort) => escort.can_take(zones))
}

// Returns the position of the first waiter from `start` on that a free escort can take, or the end.
fn skip_from(start: Size, waiters: [Waiter], roster: Roster) -> Size {
  require start <= waiters.size
  claim start <= result <= waiters.size
  claim every i in start..result { not has_escort_for(roster, waiters[i].visitor.zones) }
  claim if result < waiters.size { has_escort_for(roster, waiters[result].visitor.zones) }

  for at in start..waiters.size {
    if has_escort_for(roster, waiters[at].visitor.zones) { return at }
  }

  waiters.size
}

pub fn Line.join(edit self, visitor: Visitor, now: MonotonicTime) -> Ticket {
  claim succeeds == (old @waiters.size < max_waiting)
  claim if succeeds {
    @waiters == old @waiters + [Waiter { ticket: result, visitor, since: now }]
  }

  claim if succeeds { old @last_ticket < result <= @last_ticket }
  claim if fails { identical(self, old self) }
  claim identical(@roster, old @roster)

  if @waiters.size >= max_waiting { fail Refusal.lobby_full }
  @last_ticket += 1
  @waiters.push(Waiter { ticket: @last_ticket, visitor, since: now })
  @skipped = skip_from(@skipped, @waiters, @roster)
  @last_ticket
}

// Does nothing if the ticket has already left.
pub fn Line.leave(edit self, ticket: Ticket) {
  claim every waiter in @waiters { waiter.ticket != ticket }
  claim every waiter in old @waiters { waiter.ticket == ticket or @waiters.has(waiter) }
  claim every waiter in @waiters { (old @waiters).has(waiter) }
  claim identical(@roster, old @roster)

  at = @waiters.find_where(waiter => waiter.ticket == ticket) else return
  _ = @waiters.remove(at)
  @skipped = skip_from(if at < @skipped { @skipped - 1 } else { @skipped }, @waiters, @roster)
}

pub fn Line.update_roster(edit self, take roster: Roster) {
  claim @waiters == old @waiters
  claim identical(@roster, old roster)

  @roster = roster
  @skipped = skip_from(0, @waiters, @roster)
}

// Returns the visitor whose turn it is.
pub fn Line.next(self) -> read Waiter? {
  // It's somebody's turn whenever a free escort could take anybody.
  claim (result is not none)
    == any waiter in @waiters { has_escort_for(@roster, waiter.visitor.zones) }

  claim if result is some(next) {
    @waiters.has(next) and has_escort_for(@roster, next.visitor.zones)
  }

  // Nobody is passed over whom a free escort could take, and so nobody who needs the same zones.
  claim if result is some(next) {
    every other in @waiters {
      if other.ticket < next.ticket {
        not has_escort_for(@roster, other.visitor.zones)
          and other.visitor.zones != next.visitor.zones
      }
    }
  }

  @waiters.get(@skipped)
}

// Returns the escort to ask for, if it's this ticket's turn. The one with the fewest clearances
// goes first, which keeps the others free for visitors who need them.
pub fn Line.escort_for(self, ticket: Ticket) -> Name? {
  claim (result is not none) == (@next() is some(next) and next.ticket == ticket)
  claim if result is some(name) and @next() is some(next) {
    @roster.escorts.get(name) is some(escort) and escort.can_take(next.visitor.zones)
  }

  claim if result is some(name) and @next() is some(next) {
    every other_name, other in @roster.escorts {
      if other.can_take(next.visitor.zones) {
        (@roster.escorts[name].clearances.size(), name) <= (other.clearances.size(), other_name)
      }
    }
  }

  next = try @next()
  if next.ticket != ticket { return none }

  zones = next.visitor.zones
  candidates = @roster.escorts.filter_map((name, escort) => {
    if escort.can_take(zones) { (escort.clearances.size(), name) } else { none }
  })

  candidates.min()?.1
}
