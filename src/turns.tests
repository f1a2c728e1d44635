import ./line { Line }
import ./roster { Visitor }

fn zones_of(text: Str) -> Zones { zones.parse(text) else panic("the zones are valid") }

// A line and its turns, which are brought up to date after each change.
type Hall { roster: Roster = Roster.new(), line: Line = Line.new(), turns: Turns = Turns.new() }

fn Hall.arrive(edit self, zones: Str) -> Ticket {
  visitor = Visitor { name: "Vi", zones: zones_of(zones), kiosk: "north" }
  ticket = @line.join(visitor, Clock.monotonic())
  @turns.note_arrival(@roster, @line.waiters)
  ticket
}

fn Hall.leave(edit self, ticket: Ticket) {
  @line.leave(ticket)
  @turns.note_departure(@roster, @line.waiters, ticket)
}

fn Hall.put_on_duty(edit self, name: Name, clearances: Str) {
  before = @roster
  @roster.set_clearances(name, zones_of(clearances))
  @roster.set_duty(name, true)
  @turns.note_roster(before, @roster, @line.waiters)
}

fn Hall.has_next(self) -> Bool { @turns.next(@roster, @line.waiters) is not none }

fn Hall.escort_for(self, ticket: Ticket) -> Name? {
  @turns.escort_for(@roster, @line.waiters, ticket)
}

test "the turn goes to the longest-waiting visitor that a free escort can take" {
  var hall = Hall {}
  suite = hall.arrive("suite")
  first = hall.arrive("labs,servers")
  labs = hall.arrive("labs")
  second = hall.arrive("servers,labs")
  expect not hall.has_next()

  hall.put_on_duty("ann", "labs,servers")
  for ticket in [first, labs, second] {
    for other in [suite, first, labs, second] {
      expect (hall.escort_for(other) is not none) == (other == ticket)
    }

    hall.leave(ticket)
  }

  expect not hall.has_next() and hall.line.waiters.size == 1
}

test "the escort with the fewest clearances is chosen, and then the first by name" {
  var hall = Hall {}
  for (name, zones) in [("ann", "a,b,c"), ("cy", "a,b"), ("bob", "a,c"), ("di", "b")] {
    hall.put_on_duty(name, zones)
  }

  ticket = hall.arrive("a")
  expect hall.escort_for(ticket) == "bob"
}
