// What all connections share: who is waiting, who goes next, and what each handheld shows. Nothing
// here waits, but each change wakes whoever is waiting for it.
//
// The lobby only proposes an escort, from its copy of the roster. That has every confirmed change,
// but not those that are still being saved, so the saved roster decides.
import tasks
import server/waiters
import ./callers { Caller }
import ./handhelds { Handhelds, Status }
import ./line { Line, Ticket, Waiter }
import ./matcher { Matcher }
import ./names { Name }
import ./offers { Offer, OfferId, Offers, Verdict }
import ./queues { Queues }
import ./refusal { Refusal }
import ./roster { Roster, Visit, VisitId, Visitor }
import ./storage { News }

pub const offers_changed = tasks.Notify.new()

pub shared port Lobby = Desk {
  join,
  leave,
  hear,
  escort_for,
  answer_waiter,
  forget_session,
  waiting,
  without_ended,
  status_of,
  makes_offers,
  offers_for,
  accepted_by,
  accept,
  decline,
  next_deadline,
  lapse,
  away,
  end_save,
}

pub type Desk {
  roster: Roster,  // a copy of the saved one, with every confirmed change
  line: Line = Line.new(),
  matcher: Matcher,
  handhelds: Handhelds,
  queues: Queues = Queues.new(),
}
  // No change leaves the turns, the offers or a handheld out of date.
  claim @matcher.fits(@roster, @line.waiters)
  claim every method {
    if (old self).has_current_statuses() { @has_current_statuses() }
  }

  // Only news of a save changes the roster, and nothing changes how visitors are matched.
  claim every method except [hear] { identical(@roster, old @roster) }
  claim every method {
    @matcher.offers()?.accept_within == old @matcher.offers()?.accept_within
  }

  // Whatever becomes of an offer, everyone keeps their place.
  claim every method except [join, leave, end_save] { @line.waiters == old @line.waiters }

  // Only an escort's ACCEPT accepts an offer.
  claim every method except [accept] {
    if @matcher is :by_offers(offers) and old @matcher is :by_offers(before) {
      offers.accepts_no_more_than(before)
    }
  }

spec fn Desk.has_current_statuses(self) -> Bool { @handhelds.fit(@roster, @matcher.offers()) }

pub fn new(take roster: Roster, accept_within: Duration?) -> Desk {
  claim result.matcher.offers()?.accept_within == accept_within and result.has_current_statuses()

  chosen = matcher.new(accept_within)
  Desk { handhelds: Handhelds.new(roster, chosen.offers()), roster, matcher: chosen }
}

fn Desk.join(edit self, visitor: Visitor, now: MonotonicTime) -> Ticket fails Refusal {
  claim if succeeds {
    @line.waiters == old @line.waiters + [Waiter { ticket: result, visitor, since: now }]
  }

  ticket = @line.join(visitor, now)
  @matcher.note_arrival(@roster, @line.waiters)
  @show_offers()
  ticket
}

// Whether the last thing woken was the queue of the visitor whose turn it is, if there is one.
spec fn Desk.has_woken_next(self) -> Bool {
  if @matcher is :by_turns(turns) and turns.next(@roster, @line.waiters) is some(next) {
    last waiters.Waiters.wake(_, key, count) returned _
      and key == next.visitor.zones.key().bytes
      and count > 0
  }
}

fn Desk.leave(edit self, ticket: Ticket) {
  claim every waiter in @line.waiters { waiter.ticket != ticket }
  claim every waiter in old @line.waiters { waiter.ticket == ticket or @line.waiters.has(waiter) }
  claim @has_woken_next()

  @line.leave(ticket)
  @matcher.note_departure(@roster, @line.waiters, ticket)
  @show_offers()
  @queues.forget_session(ticket)
  @wake_next()
}

// Whether the news tells of no change, and doesn't settle an earlier save either. A command that
// was refused or wasn't saved is never in the news, but a handover to the visit's own escort is.
spec fn Desk.learns_nothing_from(self, news: News) -> Bool {
  news.in_doubt.is_empty()
    and (every command in news.saved {
      command is :hand_over(id, escort) and @roster.visit_of(escort)?.id == id
    })
    and if news.roster is some(roster) {
      identical(roster, @roster)
        and if @matcher is :by_offers(offers) { offers.may_have_visit.is_empty() }
    }
}

fn Desk.hear(edit self, take news: News) {
  claim if old news.roster is some(roster) { identical(@roster, roster) }
  claim @line.waiters == old @line.waiters
  claim @has_woken_next()

  // An escort who may have been handed a visit has no offer that's still open.
  claim if @matcher is :by_offers(offers) {
    every command in old news.in_doubt {
      if command is :hand_over(_, escort) and offers.by_escort.get(escort) is some(offer) {
        offer.is_accepted
      }
    }
  }

  // A handover that did nothing leaves the offers as they were. So does any refused command.
  claim if (old self).learns_nothing_from(old news) {
    if @matcher is :by_offers(offers) and old @matcher is :by_offers(before) {
      offers.are_as(before)
    }
  }

  // An escort who has a visit has no offer left to withdraw.
  prove if @learns_nothing_from(news) and @matcher is :by_offers(offers) {
    every command in news.saved {
      command is :hand_over(_, escort) and offers.shown_to(escort) is none
    }
  }

  News { roster, saved, in_doubt } = take news
  before: Roster? = if take roster is some(latest) { replace(edit @roster, latest) } else { none }
  @matcher.note_save(before, @roster, @line.waiters, saved, in_doubt)
  @show_statuses()
  @wake_next()
}

fn Desk.show_statuses(edit self) {
  claim @has_current_statuses()

  @handhelds.update(@roster, @matcher.offers())
  offers_changed.wake_all()
}

// Follows a change that left the roster alone, which can only reach a handheld by way of an offer.
fn Desk.show_offers(edit self) {
  claim if @makes_offers() { @has_current_statuses() }

  if @makes_offers() { @show_statuses() }
}

fn Desk.wake_next(edit self) {
  next = @matcher.next(@roster, @line.waiters) else return
  @queues.wake(next.ticket, next.visitor.zones, @line.waiters.size)
}

fn Desk.escort_for(self, ticket: Ticket) -> Name? {
  claim match @matcher {
    :by_turns(turns) => result == turns.escort_for(@roster, @line.waiters, ticket)
    :by_offers(offers) => if result is some(name) {
      offers.by_escort.get(name) is some(offer) and offer.ticket == ticket and offer.is_accepted
    }
  }

  @matcher.escort_for(@roster, @line.waiters, ticket)
}

fn Desk.status_of(self, escort: Name) -> Status {
  claim if @has_current_statuses() {
    result == handhelds.status_of(escort, @roster, @matcher.offers())
  }

  // An escort is only shown an offer that they can take.
  claim if @has_current_statuses() and result is :offered(_, visitor) {
    @roster.escorts.get(escort) is some(shown) and shown.can_take(visitor.zones)
  }

  @handhelds.shown_to(escort)
}

fn Desk.waiting(self) -> List<Waiter> { @line.waiters }

// Leaves out the visits that have ended since they were read.
fn Desk.without_ended(self, visits: [(Name, Visit)]) -> List<(Name, Visit)> {
  claim every row in result { visits.has(row) }
  claim every row in visits {
    if any _, escort in @roster.escorts { escort.visit == row.1 } { result.has(row) }
  }

  under_way = Set.of(@roster.escorts.filter_map((_, escort) => escort.visit?.id))
  visits.filter(((_, visit)) => under_way.has(visit.id) or Int(visit.id) > @roster.last_visit_id)
}

fn Desk.answer_waiter(edit self, ticket: Ticket, query: waiters.Query) -> waiters.Reply {
  is_their_turn = @matcher.is_turn_of(@roster, @line.waiters, ticket)
  @queues.answer(ticket, query, is_their_turn, @line.waiters.size)
}

fn Desk.forget_session(edit self, ticket: Ticket) { @queues.forget_session(ticket) }

// ## Offers

fn Desk.makes_offers(self) -> Bool { @matcher.offers() is not none }

fn Desk.offers_for(self, caller: Caller) -> List<(Name, Offer)> {
  claim result == (@matcher.offers()?.visible_to(caller) else [])

  // No offer is listed for an escort who is off duty, isn't cleared for it or has a visit.
  claim every (name, offer) in result {
    @roster.escorts.get(name) is some(escort) and escort.can_take(offer.visitor.zones)
  }

  @matcher.offers()?.visible_to(caller) else []
}

fn Desk.accepted_by(self, escort: Name) -> OfferId? { @matcher.offers()?.accepted_by(escort) }

fn Desk.away(self) -> Set<Name> { @matcher.offers()?.away else Set() }

fn Desk.next_deadline(self) -> MonotonicTime? { @matcher.offers()?.next_deadline() }

// Answers call this too, so that a late timer doesn't let a late answer in.
fn Desk.lapse(edit self) {
  edit offers = @matcher.offers() else return
  if not offers.lapse(Clock.monotonic()) { return }
  offers.update(@roster, @line.waiters, Clock.monotonic())
  @show_offers()
}

// Returns the ticket of the offer's visitor, whose turn it now is.
fn Desk.accept(edit self, escort: Name, id: Str) -> Ticket fails Refusal {
  // It's only this escort's offer with this id that's accepted.
  claim if @matcher is :by_offers(offers) and old @matcher is :by_offers(before) {
    every name, offer in offers.by_escort {
      if offer.is_accepted {
        before.by_escort.get(name) == offer or (succeeds and name == escort and offer.id == id)
      }
    }
  }

  @lapse()
  edit offers = @matcher.offers() else fail Refusal.no_such_offer
  Offer { ticket, visitor, .. } = offers.accept(escort, id)
  @queues.wake(ticket, visitor.zones, @line.waiters.size)
  ticket
}

fn Desk.decline(edit self, escort: Name, id: Str) fails Refusal {
  claim before Offers.decline(_, name, declined) { name == escort and declined == id }

  @lapse()
  edit offers = @matcher.offers() else fail Refusal.no_such_offer
  offers.decline(escort, id)
  offers.update(@roster, @line.waiters, Clock.monotonic())
  @show_offers()
}

// Does nothing unless the visit came from an offer.
fn Desk.end_save(edit self, ticket: Ticket, verdict: Verdict) {
  claim every waiter in old @line.waiters {
    @line.waiters.has(waiter) or (waiter.ticket == ticket and verdict is :begun(_) | :unknown)
  }

  edit offers = @matcher.offers() else return
  escort = offers.escort_for(ticket) else return
  offers.end_save(escort, Clock.monotonic())

  // A visitor who may have a visit leaves now, or they'd be offered to the next escort.
  if verdict is :begun(_) | :unknown { @line.leave(ticket) }
  offers.update(@roster, @line.waiters, Clock.monotonic())
  @show_offers()
}
