// The kiosks that are asleep until their visitors' turns, in a queue for each set of zones.
//
// A kiosk leaves its queue to save its visit, and whenever it sends something. If its visitor still
// has to wait, it joins again, maybe behind kiosks that it's ahead of in the line. So the visitor
// whose turn it is may go on from anywhere in the queue, and nobody else may.
import tasks
import server/waiters
import ./line { Ticket }
import ./zones { Zones }

pub type Queues {
  sleepers: waiters.Waiters = waiters.Waiters.new(),  // under their zones' key
  sessions: Map<Ticket, tasks.UnitId> = Map(),        // how `sleepers` knows each visitor's kiosk
}

pub fn Queues.new() -> Queues { Queues {} }

// Tells this session's kiosk whether to go on. No queue is longer than `line_size`.
pub fn Queues.answer(
  edit self,
  ticket: Ticket,
  query: waiters.Query,
  is_their_turn: Bool,
  line_size: Size,
) -> waiters.Reply {
  @sessions[ticket] = tasks.current_unit()
  @sleepers.answer(query, _ => if is_their_turn { line_size } else { 0 })
}

// A queue is woken from its front, so all of it is woken for a visitor who is further back.
pub fn Queues.wake(edit self, ticket: Ticket, zones: Zones, line_size: Size) {
  key = zones.key()
  is_behind = @sessions.get(ticket) is some(session) and @sleepers.first(key) != session
  @sleepers.wake(key, if is_behind { line_size } else { 1 })
}

// For when this visitor's kiosk is no longer in its queue.
pub fn Queues.forget_session(edit self, ticket: Ticket) { @sessions.swap_remove(ticket) }
