// Which escort has been offered which visitor. Nothing here waits or is saved, and nothing here can
// change the line.
//
// A panic here would end the server.
must only panic explicitly

import ./callers { Caller }
import ./line { Ticket, Waiter, are_in_order }
import ./names { Name }
import ./refusal { Refusal }
import ./roster { Roster, VisitId, Visitor, choose_escort }
import ./zones { Zones }

pub type OfferId = Text

pub data Offer {
  id: OfferId,
  ticket: Ticket,
  visitor: Visitor,
  deadline: MonotonicTime,
  is_accepted: Bool = false,  // Its visit is being saved.
}

// What came of accepting an offer. It's `withdrawn` if the visitor had left, or the saved roster
// refused the escort.
pub type Verdict = begun(VisitId) | withdrawn | not_saved | unknown

pub type Offers {
  pub readonly accept_within: Duration,
  id_prefix: Text,
  count: Int = 0,
  pub readonly by_escort: Map<Name, Offer> = Map(),  // oldest first
  pub readonly away: Set<Name> = Set(),
  declines: Map<Name, Set<Ticket>> = Map(),

  // A save with an unknown outcome may have given these escorts a visit that the roster doesn't
  // show. They have no open offer, and get none until the saved roster has been read.
  pub readonly may_have_visit: Set<Name> = Set(),

  // A change has ended these escorts' offers, and nobody is shown them. One that had been accepted
  // stays in `by_escort` until its save has ended. Its visitor may then be the next to need an
  // escort, so no offers are made meanwhile.
  pub readonly withdrawn: Set<Name> = Set(),

  // Comparing every visitor with every escort can take a second. These were left over the last time
  // that offers were made, so none of the escorts suits any of the visitors.
  spare_escorts: Map<Name, Zones> = Map(),
  spare_visitors: Map<Ticket, Zones> = Map(),
}
  // An escort has one offer at most, since they're its key, and so does a visitor.
  claim every name, offer in @by_escort {
    every other_name, other in @by_escort {
      if other.ticket == offer.ticket { other_name == name }
    }
  }

  claim every name, clearances in @spare_escorts {
    every ticket, zones in @spare_visitors { not @suits(name, clearances, ticket, zones) }
  }

  // Nothing but `accept` makes an offer an accepted one, or changes whom an accepted one is for.
  claim every method except [accept] { @accepts_no_more_than(old self) }

  // Only a lapse makes anyone away.
  claim every method except [lapse] {
    every name in @away { (old @away).has(name) }
  }

pub spec fn Offers.accepts_no_more_than(self, before: Offers) -> Bool {
  every name, offer in @by_escort {
    if offer.is_accepted { before.by_escort.get(name) == offer }
  }
}

spec fn Offers.suits(self, name: Name, clearances: Zones, ticket: Ticket, zones: Zones) -> Bool {
  clearances.covers(zones) and not (@declines.get(name) is some(tickets) and tickets.has(ticket))
}

// Whether the escort could be offered this visitor.
spec fn Offers.is_ready_for(self, roster: Roster, name: Name, waiter: Waiter) -> Bool {
  roster.escorts.get(name) is some(escort)
    and escort.is_on_duty
    and escort.visit is none
    and @suits(name, escort.clearances, waiter.ticket, waiter.visitor.zones)
    and not (@by_escort.has(name)
      or @away.has(name)
      or @may_have_visit.has(name)
      or @withdrawn.has(name))
}

spec fn is_first_at(waiters: [Waiter], at: Int) -> Bool {
  0 <= at < waiters.size
    and every i in 0..at { waiters[i].visitor.zones != waiters[at].visitor.zones }
}

// Whether the offers are as they should be for this roster and this line.
pub spec fn Offers.fit(self, roster: Roster, waiters: [Waiter]) -> Bool {
  @are_of_firsts(waiters)
    and @have_able_escorts(roster)
    and @remember_only_on_duty(roster)
    and (@withdrawn.is_empty() or @awaits_overtaken_save())
    and every at, waiter in waiters {
      if is_first_at(waiters, at) {
        @has_offered(waiter.ticket) or @has_nobody_for(roster, waiter) or @awaits_overtaken_save()
      }
    }
}

// Whether the same offers are open, in the same order, and the same escorts are away, have declined
// or may have a visit.
pub spec fn Offers.are_as(self, before: Offers) -> Bool {
  identical(@by_escort, before.by_escort)
    and @withdrawn == before.withdrawn
    and @may_have_visit == before.may_have_visit
    and @away == before.away
    and @declines == before.declines
}

// Whether everyone who is away, or has declined somebody, is on duty.
spec fn Offers.remember_only_on_duty(self, roster: Roster) -> Bool {
  every name: Name {
    if @away.has(name) or @declines.has(name) { roster.escorts.get(name)?.is_on_duty == true }
  }
}

// Whether each offer is of a visitor who is waiting, and is the first with their zones.
spec fn Offers.are_of_firsts(self, waiters: [Waiter]) -> Bool {
  every _, offer in @by_escort {
    any at, waiter in waiters {
      waiter.ticket == offer.ticket and waiter.visitor == offer.visitor and is_first_at(waiters, at)
    }
  }
}

// Whether each offer's escort is on duty, is cleared for it, and has no visit, unless it's one that
// was withdrawn after it had been accepted.
spec fn Offers.have_able_escorts(self, roster: Roster) -> Bool {
  every name, offer in @by_escort {
    if @withdrawn.has(name) {
      offer.is_accepted
    } else {
      can_take(roster, name, offer) and not @may_have_visit.has(name)
    }
  }
}

spec fn Offers.awaits_overtaken_save(self) -> Bool {
  any name, offer in @by_escort { offer.is_accepted and @withdrawn.has(name) }
}

pub fn can_take(roster: Roster, name: Name, offer: Offer) -> Bool {
  roster.escorts.get(name) is some(escort) and escort.can_take(offer.visitor.zones)
}

spec fn Offers.has_offered(self, ticket: Ticket) -> Bool {
  any _, offer in @by_escort { offer.ticket == ticket }
}

spec fn Offers.has_nobody_for(self, roster: Roster, waiter: Waiter) -> Bool {
  every name, _ in roster.escorts { not @is_ready_for(roster, name, waiter) }
}

// Each start of the server needs its own `id_prefix`.
pub fn Offers.new(accept_within: Duration, id_prefix: Str) -> Offers {
  Offers { accept_within, id_prefix }
}

// Returns this escort's offer, unless it has been withdrawn.
pub fn Offers.shown_to(self, name: Name) -> read Offer? {
  if @withdrawn.has(name) { none } else { @by_escort.get(name) }
}

// Returns the offers that the caller may see, each with its escort, oldest first.
pub fn Offers.visible_to(self, caller: Caller) -> List<(Name, Offer)> {
  claim every (name, offer) in result {
    @by_escort.get(name) == offer and offer.visitor.concerns(name, caller)
  }

  claim every (name, _) in result { not @withdrawn.has(name) }
  claim every name, offer in @by_escort {
    if offer.visitor.concerns(name, caller) and not @withdrawn.has(name) {
      result.has((name, offer))
    }
  }

  @by_escort.filter_map((name, offer) => {
    is_visible = offer.visitor.concerns(name, caller) and not @withdrawn.has(name)
    if is_visible { (name, offer) } else { none }
  })
}

// ## Answers

// Returns the offer if it's this escort's, and can be answered.
fn Offers.open_offer(self, name: Name, id: Str) -> Offer {
  offer = @by_escort.get(name) else fail Refusal.no_such_offer
  if offer.id != id or offer.is_accepted { fail Refusal.no_such_offer }
  offer
}

pub fn Offers.accept(edit self, name: Name, id: Str) -> Offer {
  claim match old @by_escort.get(name) {
    some(was) if was.id == id and not was.is_accepted =>
      succeeds and result == Offer { ..was, is_accepted: true } and @by_escort.get(name) == result
    else => fails :no_such_offer and identical(self, old self)
  }

  claim every other: Name {
    other == name or @by_escort.get(other) == old @by_escort.get(other)
  }

  offer = Offer { ..@open_offer(name, id), is_accepted: true }
  @by_escort[name] = offer
  offer
}

pub fn Offers.decline(edit self, name: Name, id: Str) {
  claim match old @by_escort.get(name) {
    some(was) if was.id == id and not was.is_accepted =>
      succeeds and not @by_escort.has(name) and @has_declined(name, was.ticket)
    else => fails :no_such_offer and identical(self, old self)
  }

  claim every other: Name {
    other == name or @by_escort.get(other) == old @by_escort.get(other)
  }

  ticket = @open_offer(name, id).ticket
  @declines.get_or_insert(name, Set()).add(ticket)
  @by_escort.retain((other, _) => other != name)
}

fn Offers.has_declined(self, name: Name, ticket: Ticket) -> Bool {
  @declines.get(name) is some(tickets) and tickets.has(ticket)
}

// This escort can be offered anybody again.
pub fn Offers.reset_away_and_declines(edit self, name: Name) {
  @away.swap_remove(name)
  @declines.swap_remove(name)
  @spare_escorts.swap_remove(name)
}

// Frees what's kept about a visitor who has left.
pub fn Offers.forget_visitor(edit self, ticket: Ticket) {
  @spare_visitors.swap_remove(ticket)
  for _, edit tickets in @declines { tickets.swap_remove(ticket) }
}

pub fn Offers.accepted_by(self, name: Name) -> OfferId? {
  offer = try @by_escort.get(name)
  if offer.is_accepted { offer.id } else { none }
}

// Returns the escort who has accepted this visitor.
pub fn Offers.escort_for(self, ticket: Ticket) -> Name? {
  claim every name: Name {
    (result == name)
      == (@by_escort.get(name) is some(offer) and offer.ticket == ticket and offer.is_accepted)
  }

  for name, offer in @by_escort {
    if offer.ticket == ticket and offer.is_accepted { return name }
  }

  none
}

// Opens an accepted offer again, with its time started again. Any save that did something has
// withdrawn the offer by now, so the next `update` then removes it.
pub fn Offers.end_save(edit self, name: Name, now: MonotonicTime) {
  edit offer = @by_escort.get(name) else panic("an escort who has accepted has an offer")
  offer.is_accepted = false
  offer.deadline = now + @accept_within
}

// ## Lapses

pub fn Offers.next_deadline(self) -> MonotonicTime? {
  @by_escort.filter_map((_, offer) => if offer.is_accepted { none } else { offer.deadline }).min()
}

// Returns whether any offer has lapsed.
pub fn Offers.lapse(edit self, now: MonotonicTime) -> Bool {
  claim every name: Name {
    match old @by_escort.get(name) {
      some(was) if was.deadline <= now and not was.is_accepted =>
        result and not @by_escort.has(name) and @away.has(name)
      else => @by_escort.get(name) == old @by_escort.get(name)
        and @away.has(name) == (old @away).has(name)
    }
  }

  var late = Set<Name>()
  for name, offer in @by_escort {
    invariant every other: Name {
      late.has(other)
        == (not _rest.has(other)
          and @by_escort.get(other) is some(each)
          and not each.is_accepted
          and each.deadline <= now)
    }

    if not offer.is_accepted and offer.deadline <= now { late.add(name) }
  }

  @by_escort.retain((name, _) => not late.has(name))
  @away.add_all(late)
  not late.is_empty()
}

// ## Changes to the roster

// Ends this escort's offer, if they have one. The next `update` removes it and passes its visitor
// on, unless its ACCEPT is still being saved.
pub fn Offers.withdraw(edit self, name: Name) {
  if @by_escort.has(name) { @withdrawn.add(name) }
}

// Ends this escort's offer if its visitor needs a zone that their new clearances lack.
pub fn Offers.withdraw_unless_covered(edit self, name: Name, clearances: Zones) {
  if @by_escort.get(name) is some(offer) and not clearances.covers(offer.visitor.zones) {
    @withdraw(name)
  }
}

// Has the next `update` withdraw this escort's offer, and keeps them from getting another.
pub fn Offers.note_possible_visit(edit self, name: Name) { @may_have_visit.add(name) }

// For when the saved roster has been read, since it shows who has a visit.
pub fn Offers.forget_possible_visits(edit self) { @may_have_visit = Set() }

// ## Making and removing offers

// Removes the offers that no longer fit the roster or the line, and makes every offer that can be
// made.
pub fn Offers.update(edit self, roster: Roster, waiters: [Waiter], now: MonotonicTime) {
  proved require are_in_order(waiters)
  claim @fit(roster, waiters)
  claim if (old self).fit(roster, waiters) { @are_as(old self) }
  claim identical(@may_have_visit, old @may_have_visit)
  claim @are_new_only_to_willing(old self)

  firsts = first_of_each_queue(waiters)
  spec did_fit = @fit(roster, waiters)
  prove if did_fit { @are_all_among(firsts) }
  prove if did_fit and @withdrawn.is_empty() { @have_done_all_for(roster, firsts) }

  @remove_unfit(roster, firsts)
  @reset_those_off_duty(roster)
  prove if did_fit { @are_as(old self) }
  if @withdrawn.any(name => @by_escort.has(name)) { return }

  prove if did_fit { @withdrawn.is_empty() and @have_done_all_for(roster, firsts) }
  @make_all(roster, firsts, now + @accept_within)
}

// Whether each offer that's new is to an escort who isn't away, and hasn't declined its visitor.
spec fn Offers.are_new_only_to_willing(self, before: Offers) -> Bool {
  every name, offer in @by_escort {
    before.by_escort.get(name) == offer
      or not (@away.has(name) or @has_declined(name, offer.ticket))
  }
}

fn first_of_each_queue(waiters: [Waiter]) -> List<Waiter> {
  proved require are_in_order(waiters)
  claim are_in_order(result)
  claim every first in result {
    any at, waiter in waiters { waiter == first and is_first_at(waiters, at) }
  }

  claim every at, waiter in waiters {
    if is_first_at(waiters, at) { result.has(waiter) }
  }

  var seen = Set<Zones>(), firsts = List<Waiter>()
  for at, waiter in waiters {
    invariant every zones: Zones {
      seen.has(zones) == any i in 0..at { waiters[i].visitor.zones == zones }
    }

    if seen.add(waiter.visitor.zones) { firsts.push(waiter) }
  }

  firsts
}

// Removes each offer that's been withdrawn, or whose visitor has left or whose escort can't take
// them.
fn Offers.remove_unfit(edit self, roster: Roster, firsts: [Waiter]) {
  claim @have_able_escorts(roster)
  claim if (old self).have_able_escorts(roster)
      and (old self).are_all_among(firsts)
      and are_in_order(firsts) {
    @are_as(old self)
  }

  claim every name, offer in @by_escort { old @by_escort.get(name) == offer }
  claim @are_all_among(firsts)

  for name, offer in @by_escort {
    invariant every other, each in @by_escort {
      _rest.has(other)
        or @withdrawn.has(other)
        or (can_take(roster, other, each) and not @may_have_visit.has(other))
    }

    if @may_have_visit.has(name) or not can_take(roster, name, offer) { @withdrawn.add(name) }
  }

  // Once an offer is accepted, it's for the saved roster to say whether its escort can go.
  visitors = Map.of(firsts, waiter => (waiter.ticket, waiter.visitor))
  @by_escort.retain((name, offer) => {
    visitors.get(offer.ticket) == offer.visitor and (offer.is_accepted or not @withdrawn.has(name))
  })
}

spec fn Offers.are_all_among(self, waiters: [Waiter]) -> Bool {
  every _, offer in @by_escort {
    any waiter in waiters {
      waiter.ticket == offer.ticket and waiter.visitor == offer.visitor
    }
  }
}

// Going off duty ends being away. Declines go too, since the CHECKIN that brings an escort back may
// be saved without being confirmed.
fn Offers.reset_those_off_duty(edit self, roster: Roster) {
  claim @remember_only_on_duty(roster)
  claim if (old self).remember_only_on_duty(roster) { identical(self, old self) }

  names = @away.keys() + @declines.keys()
  for at, name in names {
    invariant every other: Name {
      if @away.has(other) or @declines.has(other) {
        names[at..].has(other) or roster.escorts.get(other)?.is_on_duty == true
      }
    }

    if roster.escorts.get(name)?.is_on_duty != true { @reset_away_and_declines(name) }
  }
}

// A withdrawn offer passes to another escort if it can, even if its own could take it again.
fn Offers.make_all(edit self, roster: Roster, firsts: [Waiter], deadline: MonotonicTime) {
  proved require are_in_order(firsts) and @are_all_among(firsts) and @have_able_escorts(roster)
  proved require every name in @withdrawn { not @by_escort.has(name) }
  claim @are_all_among(firsts) and @have_able_escorts(roster)
  claim @withdrawn.is_empty() and @have_done_all_for(roster, firsts)
  claim @are_new_only_to_willing(old self)
  claim if (old @withdrawn).is_empty() and (old self).have_done_all_for(roster, firsts) {
    @are_as(old self)
  }

  if not @withdrawn.is_empty() {
    @make(roster, firsts, deadline)
    prove every name, offer in @by_escort {
      can_take(roster, name, offer) and not @may_have_visit.has(name)
    }

    @withdrawn = Set()
  }

  @make(roster, firsts, deadline)
}

fn Offers.make(edit self, roster: Roster, firsts: [Waiter], deadline: MonotonicTime) {
  proved require are_in_order(firsts)
  claim every name, offer in old @by_escort { @by_escort.get(name) == offer }
  claim every name, offer in @by_escort {
    old @by_escort.get(name) == offer or any first in firsts {
      first.ticket == offer.ticket
        and first.visitor == offer.visitor
        and not offer.is_accepted
        and (old self).is_ready_for(roster, name, first)
    }
  }

  claim @have_done_all_for(roster, firsts)
  claim if (old self).have_done_all_for(roster, firsts) { identical(@by_escort, old @by_escort) }

  var escorts = Map<Name, Zones>(), new_escorts = Map<Name, Zones>()
  for name, escort in roster.escorts {
    invariant every other: Name {
      escorts.get(other)
        == if _rest.has(other) { none } else { @clearances_if_available(roster, other) }
    }

    invariant are_new(new_escorts, escorts, @spare_escorts)

    if not escort.is_free() or @is_unavailable(name) { continue }
    escorts[name] = escort.clearances
    if @spare_escorts.get(name) != escort.clearances { new_escorts[name] = escort.clearances }
  }

  offered = Set.of(@by_escort.map((_, offer) => offer.ticket))
  var spare_visitors = Map<Ticket, Zones>()
  for at, waiter in firsts {
    invariant every other: Name {
      escorts.get(other) == @clearances_if_available(roster, other)
    }

    invariant are_new(new_escorts, escorts, @spare_escorts)
    invariant every name, offer in old @by_escort { @by_escort.get(name) == offer }
    invariant every name, offer in @by_escort {
      old @by_escort.get(name) == offer or any i in 0..at {
        firsts[i].ticket == offer.ticket
          and firsts[i].visitor == offer.visitor
          and not offer.is_accepted
          and (old self).is_ready_for(roster, name, firsts[i])
      }
    }

    invariant every name, clearances in escorts {
      every ticket, zones in spare_visitors { not @suits(name, clearances, ticket, zones) }
    }

    invariant every i in 0..at {
      @has_offered(firsts[i].ticket)
        or spare_visitors.get(firsts[i].ticket) == firsts[i].visitor.zones
    }

    Waiter { ticket, visitor, .. } = waiter
    if offered.has(ticket) { continue }

    was_spare = @spare_visitors.get(ticket) == visitor.zones
    name = @choose(if was_spare { new_escorts } else { escorts }, waiter) else {
      spare_visitors[ticket] = visitor.zones
      continue
    }

    escorts.swap_remove(name)
    new_escorts.swap_remove(name)
    @count += 1
    @by_escort[name] = Offer { id: "{@id_prefix}-{@count}", ticket, visitor, deadline }
  }

  @spare_escorts = escorts
  @spare_visitors = spare_visitors
}

spec fn Offers.have_done_all_for(self, roster: Roster, firsts: [Waiter]) -> Bool {
  every first in firsts { @has_offered(first.ticket) or @has_nobody_for(roster, first) }
}

spec fn Offers.clearances_if_available(self, roster: Roster, name: Name) -> Zones? {
  escort = try roster.escorts.get(name)
  if escort.is_free() and not @is_unavailable(name) { escort.clearances } else { none }
}

// Whether `new` has just those of `all` that `spare` doesn't have with the same clearances.
spec fn are_new(new: Map<Name, Zones>, all: Map<Name, Zones>, spare: Map<Name, Zones>) -> Bool {
  every name: Name {
    new.get(name) == if spare.get(name) == all.get(name) { none } else { all.get(name) }
  }
}

fn Offers.is_unavailable(self, name: Name) -> Bool {
  @by_escort.has(name) or @away.has(name) or @may_have_visit.has(name) or @withdrawn.has(name)
}

fn Offers.choose(self, escorts: Map<Name, Zones>, waiter: Waiter) -> Name? {
  claim match result {
    some(name) => escorts.get(name) is some(clearances)
      and @suits(name, clearances, waiter.ticket, waiter.visitor.zones)
    none => every name, clearances in escorts {
      not @suits(name, clearances, waiter.ticket, waiter.visitor.zones)
    }
  }

  choose_escort(escorts.filter_map((name, clearances) => {
    suits = not @has_declined(name, waiter.ticket) and clearances.covers(waiter.visitor.zones)
    if suits { (name, clearances) } else { none }
  }))
}
