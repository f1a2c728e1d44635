// Which escort has been offered which visitor. Nothing here waits or is saved, and nothing here can
// change the line.
//
// A panic here would end the server.
must only panic explicitly

import ./callers { Caller }
import ./line { Ticket, Waiter }
import ./names { Name }
import ./refusal { Refusal }
import ./roster { Roster, Status, Visit, VisitId, Visitor }
import ./zones { Zones }

pub type OfferId = Text

pub data Offer {
  id: OfferId,
  ticket: Ticket,
  visitor: Visitor,
  deadline: MonotonicTime,
  is_accepted: Bool = false,  // Its visit is being saved.
}

// What came of accepting an offer. It's `withdrawn` if the visitor had left, or the saved roster
// refused the escort.
pub type Verdict = begun(VisitId) | withdrawn | not_saved | unknown

// The copy of the roster may show an escort as free for a moment after they've stopped being
// so. An escort whose offer has ended in such a change gets no other until the roster has been read
// again, and is shown with `status` meanwhile.
data Hold { status: Status, is_being_read: Bool = false }

pub type Offers {
  pub readonly roster: Roster,  // a copy of the saved one, which may be a moment behind it
  id_prefix: Text,
  count: Int = 0,
  pub readonly by_escort: Map<Name, Offer> = Map(),  // oldest first
  pub readonly away: Set<Name> = Set(),
  declines: Map<Name, Set<Ticket>> = Map(),
  holds: Map<Name, Hold> = Map(),

  // Comparing every visitor with every escort can take a second. These were left over the last time
  // that offers were made, so none of the escorts suits any of the visitors.
  spare_escorts: Map<Name, Zones> = Map(),
  spare_visitors: Map<Ticket, Zones> = Map(),
}

// Each start of the server needs its own `id_prefix`.
pub fn Offers.new(take roster: Roster, id_prefix: Str) -> Offers { Offers { roster, id_prefix } }

pub fn Offers.status_of(self, name: Name) -> Status {
  status = @roster.status_of(name)
  if status is not :free { return status }
  if @by_escort.get(name) is some(offer) { return :offered(offer.id, offer.visitor) }
  if @away.has(name) { return :away }
  @holds.get(name)?.status else :free
}

// Returns the offers that the caller may see, each with its escort, oldest first.
pub fn Offers.visible_to(self, caller: Caller) -> List<(Name, Offer)> {
  @by_escort.filter_map((name, offer) => {
    // The roster may have an accepted offer's visit before `end_save` hears of it.
    is_visible = offer.visitor.concerns(name, caller) and @roster.visit_of(name) is none
    if is_visible { (name, offer) } else { none }
  })
}

// ## Answers

// Returns the offer if it's this escort's, and can be answered.
fn Offers.open_offer(self, name: Name, id: Str) -> Offer {
  offer = @by_escort.get(name) else fail Refusal.no_such_offer
  if offer.id != id or offer.is_accepted { fail Refusal.no_such_offer }
  offer
}

pub fn Offers.accept(edit self, name: Name, id: Str) -> Offer {
  offer = Offer { ..@open_offer(name, id), is_accepted: true }
  @by_escort[name] = offer
  offer
}

pub fn Offers.decline(edit self, name: Name, id: Str) {
  ticket = @open_offer(name, id).ticket
  @declines.get_or_insert(name, Set()).add(ticket)
  @by_escort.retain((other, _) => other != name)
}

fn Offers.has_declined(self, name: Name, ticket: Ticket) -> Bool {
  @declines.get(name) is some(tickets) and tickets.has(ticket)
}

pub fn Offers.check_in(edit self, name: Name) {
  @away.swap_remove(name)
  @declines.swap_remove(name)
  @spare_escorts.swap_remove(name)
}

// Frees what's kept about a visitor who has left.
pub fn Offers.forget_visitor(edit self, ticket: Ticket) {
  @spare_visitors.swap_remove(ticket)
  for _, edit tickets in @declines { tickets.swap_remove(ticket) }
}

pub fn Offers.accepted_by(self, name: Name) -> OfferId? {
  offer = try @by_escort.get(name)
  if offer.is_accepted { offer.id } else { none }
}

// Returns the escort who has accepted this visitor.
pub fn Offers.escort_for(self, ticket: Ticket) -> Name? {
  for name, offer in @by_escort {
    if offer.ticket == ticket and offer.is_accepted { return name }
  }

  none
}

// If nothing was saved, the offer is open again until `deadline`. Otherwise the next `update` ends
// it.
pub fn Offers.end_save(edit self, name: Name, verdict: Verdict, deadline: MonotonicTime) {
  edit offer = @by_escort.get(name) else panic("an escort who has accepted has an offer")
  offer.is_accepted = false
  offer.deadline = deadline
  match verdict {
    :begun(id) => @holds[name] = Hold { status: :on_visit(Visit { id, visitor: offer.visitor }) }
    :withdrawn | :unknown => @holds[name] = Hold { status: :free }
    :not_saved => {}
  }
}

// ## Lapses

pub fn Offers.next_deadline(self) -> MonotonicTime? {
  @by_escort.filter_map((_, offer) => if offer.is_accepted { none } else { offer.deadline }).min()
}

// Returns whether any offer has lapsed.
pub fn Offers.lapse(edit self, now: MonotonicTime) -> Bool {
  var late = Set<Name>()
  for name, offer in @by_escort {
    if not offer.is_accepted and offer.deadline <= now { late.add(name) }
  }

  @by_escort.retain((name, _) => not late.has(name))
  @away.add_all(late)
  not late.is_empty()
}

// ## Holds

// Has the next `update` withdraw any offer that this escort has, or once its save has ended if
// they've accepted it.
pub fn Offers.go_off_duty(edit self, name: Name) {
  if @by_escort.has(name) { @holds[name] = Hold { status: :off_duty } }
}

// The same, if the offer's visitor needs a zone that isn't among these.
pub fn Offers.set_clearances(edit self, name: Name, clearances: Zones) {
  if @by_escort.get(name) is some(offer) and not clearances.covers(offer.visitor.zones) {
    @holds[name] = Hold { status: :free }
  }
}

// Whether a hold is only waiting for another read to begin.
pub fn Offers.needs_read(self) -> Bool {
  @holds.any((name, hold) => not hold.is_being_read and not @by_escort.has(name))
}

// Call this before each read of the saved roster, and `end_read` with what it found.
pub fn Offers.begin_read(edit self) {
  // An accepted offer's hold has to outlast its save, or a save that did nothing would reopen it.
  for name, edit hold in @holds { hold.is_being_read = not @by_escort.has(name) }
}

pub fn Offers.end_read(edit self, take roster: Roster) {
  @roster = roster
  @holds.retain((_, hold) => not hold.is_being_read)
}

// ## Making and withdrawing offers

// Withdraws the offers that no longer fit the line, and makes every offer that can be made. The new
// ones lapse at `deadline`.
pub fn Offers.update(edit self, waiters: [Waiter], deadline: MonotonicTime) {
  firsts = first_of_each_queue(waiters)
  @withdraw(firsts)
  @forget_off_duty()
  @make(firsts, deadline)
}

fn first_of_each_queue(waiters: [Waiter]) -> List<Waiter> {
  var seen = Set<Zones>(), firsts = List<Waiter>()
  for waiter in waiters {
    if seen.add(waiter.visitor.zones) { firsts.push(waiter) }
  }

  firsts
}

fn Offers.withdraw(edit self, firsts: [Waiter]) {
  visitors = Map.of(firsts, waiter => (waiter.ticket, waiter.visitor))
  @by_escort.retain((name, offer) => {
    can_take = @roster.escorts.get(name) is some(escort) and escort.can_take(offer.visitor.zones)

    // Once an offer is accepted, it's for the saved roster to say whether its escort can go.
    visitors.get(offer.ticket) == offer.visitor
      and (offer.is_accepted or (can_take and not @holds.has(name)))
  })
}

// Going off duty ends being away. Declines go too, since the CHECKIN that brings an escort back may
// be saved without being confirmed.
fn Offers.forget_off_duty(edit self) {
  for name in @away.keys() + @declines.keys() {
    if @roster.escorts.get(name)?.is_on_duty != true { @check_in(name) }
  }
}

fn Offers.make(edit self, firsts: [Waiter], deadline: MonotonicTime) {
  var escorts = Map<Name, Zones>(), new_escorts = Map<Name, Zones>()
  for name, escort in @roster.escorts {
    if not escort.is_free() or @is_unavailable(name) { continue }
    escorts[name] = escort.clearances
    if @spare_escorts.get(name) != escort.clearances { new_escorts[name] = escort.clearances }
  }

  offered = Set.of(@by_escort.map((_, offer) => offer.ticket))
  var spare_visitors = Map<Ticket, Zones>()
  for waiter in firsts {
    Waiter { ticket, visitor, .. } = waiter
    if offered.has(ticket) { continue }

    was_spare = @spare_visitors.get(ticket) == visitor.zones
    name = @choose(if was_spare { new_escorts } else { escorts }, waiter) else {
      spare_visitors[ticket] = visitor.zones
      continue
    }

    escorts.swap_remove(name)
    new_escorts.swap_remove(name)
    @count += 1
    @by_escort[name] = Offer { id: "{@id_prefix}-{@count}", ticket, visitor, deadline }
  }

  @spare_escorts = escorts
  @spare_visitors = spare_visitors
}

fn Offers.is_unavailable(self, name: Name) -> Bool {
  @by_escort.has(name) or @away.has(name) or @holds.has(name)
}

// As in `Line.escort_for`, the one with the fewest clearances goes, and then the first by name.
fn Offers.choose(self, escorts: Map<Name, Zones>, waiter: Waiter) -> Name? {
  candidates = escorts.filter_map((name, clearances) => {
    suits = not @has_declined(name, waiter.ticket) and clearances.covers(waiter.visitor.zones)
    if suits { (clearances.size(), name) } else { none }
  })

  candidates.min()?.1
}
