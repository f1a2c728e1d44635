fn zones_of(text: Str) -> Zones { zones.parse(text) else panic("the zones are valid") }

fn Line.arrive(edit self, zones: Str) -> Ticket {
  @join(Visitor { name: "Vi", zones: zones_of(zones), kiosk: "north" }, Clock.monotonic())
}

fn on_duty(escorts: [(Name, Text)]) -> Roster {
  var roster = Roster.new()
  for (name, clearances) in escorts {
    roster.set_clearances(name, zones_of(clearances))
    roster.set_duty(name, true)
  }

  roster
}

test "the turn goes to the longest-waiting visitor that a free escort can take" {
  var line = Line.new(Roster.new())
  suite = line.arrive("suite")
  first = line.arrive("labs,servers")
  labs = line.arrive("labs")
  second = line.arrive("servers,labs")
  expect line.next() is none

  line.update_roster(on_duty([("ann", "labs,servers")]))
  for ticket in [first, labs, second] {
    for other in [suite, first, labs, second] {
      expect (line.escort_for(other) is not none) == (other == ticket)
    }

    line.leave(ticket)
  }

  expect line.next() is none and line.waiters.size == 1
}

test "the escort with the fewest clearances is chosen, and then the first by name" {
  var line = Line.new(on_duty([("ann", "a,b,c"), ("cy", "a,b"), ("bob", "a,c"), ("di", "b")]))
  ticket = line.arrive("a")
  expect line.escort_for(ticket) == "bob"
}

test "a full line refuses a visitor until someone leaves" {
  var line = Line.new(Roster.new())
  first = line.arrive("labs")
  for _ in 1..1_000 { _ = line.arrive("labs") }
  expect line.arrive("labs") fails :lobby_full

  line.leave(first)
  _ = line.arrive("labs")
}
