import ./matcher { Hall }

fn empty_hall() -> Hall { Hall { matcher: :by_turns(Turns.new()) } }

fn Hall.has_next(self) -> Bool { @matcher.next(@roster, @line.waiters) is not none }

fn Hall.escort_for(self, ticket: Ticket) -> Name? {
  @matcher.escort_for(@roster, @line.waiters, ticket)
}

test "the turn goes to the longest-waiting visitor that a free escort can take" {
  var hall = empty_hall()
  suite = hall.arrive("Vi", "suite")
  first = hall.arrive("Vi", "labs,servers")
  labs = hall.arrive("Vi", "labs")
  second = hall.arrive("Vi", "servers,labs")
  expect not hall.has_next()

  hall.set_escort("ann", "labs,servers")
  for ticket in [first, labs, second] {
    for other in [suite, first, labs, second] {
      expect (hall.escort_for(other) is not none) == (other == ticket)
    }

    hall.leave(ticket)
  }

  expect not hall.has_next() and hall.line.waiters.size == 1
}

test "the escort with the fewest clearances is chosen, and then the first by name" {
  var hall = empty_hall()
  for (name, zones) in [("ann", "a,b,c"), ("cy", "a,b"), ("bob", "a,c"), ("di", "b")] {
    hall.set_escort(name, zones)
  }

  ticket = hall.arrive("Vi", "a")
  expect hall.escort_for(ticket) == "bob"
}
