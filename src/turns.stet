// Whose turn it is, on a server that makes no offers. Nothing here waits.
//
// Comparing every visitor with every escort can take a second, so this remembers whom each escort
// would take, and only compares a pair again if the escort has changed.
//
// A panic here would end the server.
must only panic explicitly

import ./line { Ticket, Waiter, are_in_order }
import ./names { Name }
import ./roster { Escort, Roster, choose_escort }
import ./zones { Zones }

pub type Turns {
  picks: Map<Name, Ticket> = Map(),  // the first visitor whom each escort can take, if there's one
}

pub fn Turns.new() -> Turns { Turns {} }

// Whether the picks are right for this roster and this line.
pub spec fn Turns.fit(self, roster: Roster, waiters: [Waiter]) -> Bool {
  (every name, _ in @picks { roster.escorts.has(name) })
    and every name, escort in roster.escorts { is_first_for(@picks.get(name), escort, waiters) }
}

// Whether `pick` is the earliest of these visitors whom the escort can take, or none if they can't
// take any.
spec fn is_first_for(pick: Ticket?, escort: Escort, waiters: [Waiter]) -> Bool {
  (every waiter in waiters {
    if escort.can_take(waiter.visitor.zones) { pick is some(ticket) and ticket <= waiter.ticket }
  })
    and (if pick is some(ticket) {
      any waiter in waiters {
        waiter.ticket == ticket and escort.can_take(waiter.visitor.zones)
      }
    })
}

fn first_for(escort: Escort, waiters: [Waiter]) -> Ticket? {
  waiters.first_where(waiter => escort.can_take(waiter.visitor.zones))?.ticket
}

// ## Keeping up with the line and the roster

// The newcomer is the last of `waiters`.
pub fn Turns.note_arrival(edit self, roster: Roster, waiters: [Waiter]) {
  proved require are_in_order(waiters) and @fit_but_for_last(roster, waiters)
  claim @fit(roster, waiters)

  newcomer = waiters.last() else panic("somebody has arrived")
  for name, escort in roster.escorts {
    if not @picks.has(name) and escort.can_take(newcomer.visitor.zones) {
      @picks[name] = newcomer.ticket
    }
  }
}

pub spec fn Turns.fit_but_for_last(self, roster: Roster, waiters: [Waiter]) -> Bool {
  waiters.size > 0 and @fit(roster, waiters[..waiters.size - 1])
}

// `waiters` are those who are left.
pub fn Turns.note_departure(edit self, roster: Roster, waiters: [Waiter], ticket: Ticket) {
  proved require are_in_order(waiters) and @fit_but_for_gone(roster, waiters, ticket)
  claim @fit(roster, waiters)

  behind = waiters[(waiters.find_where(waiter => waiter.ticket > ticket) else waiters.size)..]
  prove every waiter in waiters { waiter.ticket <= ticket or behind.has(waiter) }

  var picks = Map<Name, Ticket>()
  for name, escort in roster.escorts {
    invariant every other, _ in picks { roster.escorts.has(other) and not _rest.has(other) }
    invariant every other, each in roster.escorts {
      _rest.has(other) or is_first_for(picks.get(other), each, waiters)
    }

    old_pick = @picks.get(name)
    pick = if old_pick == ticket { first_for(escort, behind) } else { old_pick }
    if pick is some(picked) { picks[name] = picked }
  }

  @picks = picks
}

// Whether each pick is right, or else is of the visitor who has gone, and nobody ahead of them
// would do.
pub spec fn Turns.fit_but_for_gone(self, roster: Roster, waiters: [Waiter], gone: Ticket) -> Bool {
  every name, escort in roster.escorts {
    if @picks.get(name) == gone {
      every waiter in waiters {
        waiter.ticket > gone or not escort.can_take(waiter.visitor.zones)
      }
    } else {
      is_first_for(@picks.get(name), escort, waiters)
    }
  }
}

pub fn Turns.note_roster(edit self, before: Roster, roster: Roster, waiters: [Waiter]) {
  proved require are_in_order(waiters) and @fit(before, waiters)
  claim @fit(roster, waiters)

  var picks = Map<Name, Ticket>()
  for name, escort in roster.escorts {
    is_unchanged = before.escorts.get(name) == escort
    pick = if is_unchanged { @picks.get(name) } else { first_for(escort, waiters) }
    if pick is some(ticket) { picks[name] = ticket }
  }

  @picks = picks
}

// ## Who goes next

spec fn has_escort_for(roster: Roster, zones: Zones) -> Bool {
  any _, escort in roster.escorts { escort.can_take(zones) }
}

// Returns the visitor whose turn it is.
pub fn Turns.next(self, roster: Roster, waiters: [Waiter]) -> read Waiter? {
  proved require are_in_order(waiters) and @fit(roster, waiters)

  // It's somebody's turn whenever a free escort could take anybody.
  claim (result is not none)
    == any waiter in waiters { has_escort_for(roster, waiter.visitor.zones) }

  claim if result is some(next) {
    waiters.has(next) and has_escort_for(roster, next.visitor.zones)
  }

  // Nobody is passed over whom a free escort could take, and so nobody who needs the same zones.
  claim if result is some(next) {
    every other in waiters {
      if other.ticket < next.ticket {
        not has_escort_for(roster, other.visitor.zones)
          and other.visitor.zones != next.visitor.zones
      }
    }
  }

  ticket = try @picks.values().min()
  waiters.first_where(waiter => waiter.ticket == ticket)
}

// Returns the escort to ask for, if it's this ticket's turn.
pub fn Turns.escort_for(self, roster: Roster, waiters: [Waiter], ticket: Ticket) -> Name? {
  proved require are_in_order(waiters) and @fit(roster, waiters)
  claim (result is not none) == (@next(roster, waiters) is some(next) and next.ticket == ticket)
  claim if result is some(name) and @next(roster, waiters) is some(next) {
    roster.escorts.get(name) is some(escort) and escort.can_take(next.visitor.zones)
  }

  claim if result is some(name) and @next(roster, waiters) is some(next) {
    every other_name, other in roster.escorts {
      if other.can_take(next.visitor.zones) {
        (roster.escorts[name].clearances.size(), name) <= (other.clearances.size(), other_name)
      }
    }
  }

  next = try @next(roster, waiters)
  if next.ticket != ticket { return none }

  zones = next.visitor.zones
  choose_escort(roster.escorts.filter_map((name, escort) => {
    if escort.can_take(zones) { (name, escort.clearances) } else { none }
  }))
}
