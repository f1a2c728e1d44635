// Matches visitors with escorts: by turns, or with --accept-within by offers. This is where the two
// differ, so the lobby needn't know which it has. Nothing here waits.
//
// A panic here would end the server.
must only panic explicitly

import codec
import ./line { Ticket, Waiter, are_in_order }
import ./names { Name }
import ./offers { Offers }
import ./roster { Roster }
import ./storage { Command }
import ./turns { Turns }

pub type Matcher = by_turns(Turns) | by_offers(Offers)

pub fn new(accept_within: Duration?) -> Matcher {
  duration = accept_within else return :by_turns(Turns.new())
  :by_offers(Offers.new(duration, id_prefix: codec.hex(Random.bytes(8))))
}

// Whether it's up to date with this roster and this line.
pub spec fn Matcher.fits(self, roster: Roster, waiters: [Waiter]) -> Bool {
  match self {
    :by_turns(turns) => turns.fit(roster, waiters)
    :by_offers(offers) => offers.fit(roster, waiters)
  }
}

pub fn Matcher.offers(self) -> edit Offers? {
  if edit self is :by_offers(offers) { offers } else { none }
}

// ## Changes. Each is given the roster and the line as the change has left them.

pub fn Matcher.note_arrival(edit self, roster: Roster, waiters: [Waiter]) {
  proved require are_in_order(waiters)
  proved require if self is :by_turns(turns) { turns.fit_but_for_last(roster, waiters) }
  claim @fits(roster, waiters)

  match edit self {
    :by_turns(turns) => turns.note_arrival(roster, waiters)
    :by_offers(offers) => offers.update(roster, waiters, Clock.monotonic())
  }
}

pub fn Matcher.note_departure(edit self, roster: Roster, waiters: [Waiter], ticket: Ticket) {
  proved require are_in_order(waiters)
  proved require if self is :by_turns(turns) { turns.fit_but_for_gone(roster, waiters, ticket) }
  claim @fits(roster, waiters)

  match edit self {
    :by_turns(turns) => turns.note_departure(roster, waiters, ticket)
    :by_offers(offers) => {
      offers.forget_visitor(ticket)
      offers.update(roster, waiters, Clock.monotonic())
    }
  }
}

// `before` is the roster that this one has replaced, or none if the saved one couldn't be read.
pub fn Matcher.note_save(
  edit self,
  before: Roster?,
  roster: Roster,
  waiters: [Waiter],
  saved: [Command],
  in_doubt: [Command],
) {
  proved require are_in_order(waiters) and @fits(before else roster, waiters)
  claim @fits(roster, waiters)

  // Offers that already fit stay as they are, if there's none to withdraw and no doubt to settle.
  claim if old self is :by_offers(was) and self is :by_offers(offers) {
    has_no_doubt = in_doubt.is_empty() and (before is none or was.may_have_visit.is_empty())
    if was.fit(roster, waiters) and are_idle_handovers(saved, was) and has_no_doubt {
      offers.are_as(was)
    }
  }

  match edit self {
    :by_turns(turns) => if before is some(replaced) { turns.note_roster(replaced, roster, waiters) }
    :by_offers(offers) => {
      if before is not none { offers.forget_possible_visits() }
      note_changes(edit offers, saved)
      for at, command in in_doubt {
        invariant every earlier in in_doubt[..at] {
          if earlier is :hand_over(_, escort) { offers.may_have_visit.has(escort) }
        }

        if command is :begin_visit(escort, _) | :hand_over(_, escort) {
          offers.note_possible_visit(escort)
        }
      }

      offers.update(roster, waiters, Clock.monotonic())
    }
  }
}

// The copy of the roster wouldn't do for this. It misses a change that's undone in the same save,
// and a CHECKIN may not show in it at all.
fn note_changes(edit offers: Offers, saved: [Command]) {
  claim if are_idle_handovers(saved, old offers) { identical(offers, old offers) }

  for command in saved {
    match command {
      :set_duty(escort, true) => offers.reset_away_and_declines(escort)
      :set_clearances(escort, clearances) => offers.withdraw_unless_covered(escort, clearances)
      :set_duty(escort, false) | :remove(escort) => offers.withdraw(escort)
      :begin_visit(escort, _) | :hand_over(_, escort) => offers.withdraw(escort)
      :end_visit(_, _) => {}
    }
  }
}

// Whether these are all handovers to escorts who have no offer.
spec fn are_idle_handovers(saved: [Command], offers: Offers) -> Bool {
  every command in saved {
    command is :hand_over(_, escort) and offers.shown_to(escort) is none
  }
}

// ## Questions

// Returns the visitor whose turn has come unasked. With offers, only an ACCEPT brings a turn.
pub fn Matcher.next(self, roster: Roster, waiters: [Waiter]) -> read Waiter? {
  proved require are_in_order(waiters) and @fits(roster, waiters)

  if self is :by_turns(turns) { turns.next(roster, waiters) } else { none }
}

pub fn Matcher.is_turn_of(self, roster: Roster, waiters: [Waiter], ticket: Ticket) -> Bool {
  proved require are_in_order(waiters) and @fits(roster, waiters)

  match self {
    :by_turns(turns) => turns.next(roster, waiters)?.ticket == ticket
    :by_offers(offers) => offers.escort_for(ticket) is not none
  }
}

// Returns the escort to ask for, if it's this ticket's turn.
pub fn Matcher.escort_for(self, roster: Roster, waiters: [Waiter], ticket: Ticket) -> Name? {
  proved require are_in_order(waiters) and @fits(roster, waiters)

  match self {
    :by_turns(turns) => turns.escort_for(roster, waiters, ticket)
    :by_offers(offers) => offers.escort_for(ticket)
  }
}
