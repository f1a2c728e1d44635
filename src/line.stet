// The visitors who are waiting, in order of arrival. One line holds them all, so that a free escort
// can go to whoever has waited longest, whichever zones they need.
//
// A panic here would end the server.
must only panic explicitly

import ./refusal { Refusal }
import ./roster { Visitor }

const max_waiting = 1_000

// A later arrival has a higher ticket.
pub type Ticket = Int

pub data Waiter { ticket: Ticket, visitor: Visitor, since: MonotonicTime }

pub type Line { pub readonly waiters: List<Waiter> = [], last_ticket: Ticket = 0 }
  claim every waiter in @waiters { waiter.ticket <= @last_ticket }
  claim are_in_order(@waiters)

  // A ticket is never given out twice, so a wait that has ended can't take a later one with it.
  claim every method { @last_ticket >= old @last_ticket }

pub spec fn are_in_order(waiters: [Waiter]) -> Bool {
  every j in 0..waiters.size {
    every i in 0..j { waiters[i].ticket < waiters[j].ticket }
  }
}

pub fn Line.new() -> Line { Line {} }

pub fn Line.join(edit self, visitor: Visitor, now: MonotonicTime) -> Ticket {
  claim succeeds == (old @waiters.size < max_waiting)
  claim if succeeds {
    @waiters == old @waiters + [Waiter { ticket: result, visitor, since: now }]
  }

  claim if succeeds { old @last_ticket < result <= @last_ticket }
  claim if fails { identical(self, old self) }

  if @waiters.size >= max_waiting { fail Refusal.lobby_full }
  @last_ticket += 1
  @waiters.push(Waiter { ticket: @last_ticket, visitor, since: now })
  @last_ticket
}

// Does nothing if the ticket has already left.
pub fn Line.leave(edit self, ticket: Ticket) {
  claim every waiter in @waiters { waiter.ticket != ticket }
  claim every waiter in old @waiters { waiter.ticket == ticket or @waiters.has(waiter) }
  claim every waiter in @waiters { (old @waiters).has(waiter) }

  at = @waiters.find_where(waiter => waiter.ticket == ticket) else return
  _ = @waiters.remove(at)
}
