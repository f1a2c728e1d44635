// A helper for the tests of turns and of offers.
import ./line { Line }
import ./names { VisitorName }
import ./roster { visitor_for }
import ./zones { zones_of }

// A roster, a line and their matcher, which is told of each change.
pub data Hall { matcher: Matcher, roster: Roster = Roster.new(), line: Line = Line.new() }

pub fn Hall.arrive(edit self, name: VisitorName, zones: Str) -> Ticket {
  ticket = @line.join(visitor_for(zones, name), Clock.monotonic())
  @matcher.note_arrival(@roster, @line.waiters)
  ticket
}

pub fn Hall.leave(edit self, ticket: Ticket) {
  @line.leave(ticket)
  @matcher.note_departure(@roster, @line.waiters, ticket)
}

// The matcher gets the new roster, but not the commands that led to it.
pub fn Hall.set_escort(edit self, name: Name, clearances: Str, is_on_duty: Bool = true) {
  before = @roster
  @roster.set_clearances(name, zones_of(clearances))
  @roster.set_duty(name, is_on_duty)
  @matcher.note_save(before, @roster, @line.waiters, saved: [], in_doubt: [])
}
