// Which escort has been offered which visitor. Nothing here waits or is saved, and nothing here can
// change the line.
//
// A panic here would end the server.
must only panic explicitly

import ./callers { Caller }
import ./line { Line, Ticket, Waiter }
import ./names { Name }
import ./roster { Roster, Status, Visitor }
import ./zones { Zones }

pub type OfferId = Text

pub data Offer { id: OfferId, ticket: Ticket, visitor: Visitor }

pub type Offers {
  id_prefix: Text,
  count: Int = 0,
  pub readonly by_escort: Map<Name, Offer> = Map(),  // oldest first

  // Comparing every visitor with every escort can take a second. These were left over the last time
  // that offers were made, so none of the escorts suits any of the visitors.
  spare_escorts: Map<Name, Zones> = Map(),
  spare_visitors: Map<Ticket, Zones> = Map(),
}

// Each start of the server needs its own `id_prefix`.
pub fn Offers.new(id_prefix: Str) -> Offers { Offers { id_prefix } }

pub fn Offers.status_of(self, name: Name, roster: Roster) -> Status {
  status = roster.status_of(name)
  if status is not :free { return status }
  if @by_escort.get(name) is some(offer) { :offered(offer.id, offer.visitor) } else { :free }
}

// Returns the offers that the caller may see, each with its escort, oldest first.
pub fn Offers.visible_to(self, caller: Caller) -> List<(Name, Offer)> {
  @by_escort.filter_map((name, offer) => {
    if offer.visitor.concerns(name, caller) { (name, offer) } else { none }
  })
}

// Withdraws the offers that no longer fit the line, and makes every offer that can be made.
pub fn Offers.update(edit self, line: Line) {
  firsts = first_of_each_queue(line.waiters)
  @withdraw(firsts, line.roster)
  @make(firsts, line.roster)
}

fn first_of_each_queue(waiters: [Waiter]) -> List<Waiter> {
  var seen = Set<Zones>(), firsts = List<Waiter>()
  for waiter in waiters {
    if seen.add(waiter.visitor.zones) { firsts.push(waiter) }
  }

  firsts
}

fn Offers.withdraw(edit self, firsts: [Waiter], roster: Roster) {
  visitors = Map.of(firsts, waiter => (waiter.ticket, waiter.visitor))
  @by_escort.retain((name, offer) => {
    visitors.get(offer.ticket) == offer.visitor
      and roster.escorts.get(name) is some(escort)
      and escort.can_take(offer.visitor.zones)
  })
}

fn Offers.make(edit self, firsts: [Waiter], roster: Roster) {
  var escorts = Map<Name, Zones>(), new_escorts = Map<Name, Zones>()
  for name, escort in roster.escorts {
    if not escort.is_free() or @by_escort.has(name) { continue }
    escorts[name] = escort.clearances
    if @spare_escorts.get(name) != escort.clearances { new_escorts[name] = escort.clearances }
  }

  offered = Set.of(@by_escort.map((_, offer) => offer.ticket))
  var spare_visitors = Map<Ticket, Zones>()
  for waiter in firsts {
    Waiter { ticket, visitor, .. } = waiter
    if offered.has(ticket) { continue }

    was_spare = @spare_visitors.get(ticket) == visitor.zones
    name = @choose(if was_spare { new_escorts } else { escorts }, waiter) else {
      spare_visitors[ticket] = visitor.zones
      continue
    }

    escorts.swap_remove(name)
    new_escorts.swap_remove(name)
    @count += 1
    @by_escort[name] = Offer { id: "{@id_prefix}-{@count}", ticket, visitor }
  }

  @spare_escorts = escorts
  @spare_visitors = spare_visitors
}

// As in `Line.escort_for`, the one with the fewest clearances goes, and then the first by name.
fn Offers.choose(self, escorts: Map<Name, Zones>, waiter: Waiter) -> Name? {
  candidates = escorts.filter_map((name, clearances) => {
    if clearances.covers(waiter.visitor.zones) { (clearances.size(), name) } else { none }
  })

  candidates.min()?.1
}
