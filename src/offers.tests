import ./line { Line }
import ./names { VisitorName }

fn zones_of(text: Str) -> Zones { zones.parse(text) else panic("the zones are valid") }

// A line and its offers, which are brought up to date after each change.
type Hall { line: Line = Line.new(Roster.new()), offers: Offers = Offers.new(Roster.new(), "x") }

fn Hall.update(edit self) { @offers.update(@line.waiters, Clock.monotonic() + 30s) }

fn Hall.arrive(edit self, name: VisitorName, zones: Str) -> Ticket {
  ticket = @line.join(Visitor { name, zones: zones_of(zones), kiosk: "north" }, Clock.monotonic())
  @update()
  ticket
}

fn Hall.leave(edit self, ticket: Ticket) {
  @line.leave(ticket)
  @update()
}

fn Hall.set_escort(edit self, name: Name, clearances: Str, is_on_duty: Bool = true) {
  var roster = @offers.roster
  roster.set_clearances(name, zones_of(clearances))
  roster.set_duty(name, is_on_duty)
  @offers.end_read(roster)
  @update()
}

fn Hall.rows(self) -> List<Text> {
  @offers.by_escort.map((name, offer) => "{offer.id} {name} {offer.visitor.name}")
}

test "only the first visitor with the same zones has an offer, and only one" {
  var hall = Hall {}
  for name in ["ann", "bob", "cy"] { hall.set_escort(name, "labs,suite") }
  lee = hall.arrive("Lee", "labs,suite")
  _ = hall.arrive("Kim", "suite,labs")
  _ = hall.arrive("Ola", "suite")
  expect hall.rows() == ["x-1 ann Lee", "x-2 bob Ola"]

  hall.leave(lee)
  expect hall.rows() == ["x-2 bob Ola", "x-3 ann Kim"]
}

test "an escort is offered the longest-waiting visitor whom they can take" {
  var hall = Hall {}
  for (name, zones) in [("Lee", "servers"), ("Kim", "suite"), ("Ola", "labs")] {
    _ = hall.arrive(name, zones)
  }

  hall.set_escort("ann", "labs,suite")
  expect hall.rows() == ["x-1 ann Kim"]
}

test "the escort with the fewest clearances gets the offer, and keeps it from a better one" {
  var hall = Hall {}
  for (name, zones) in [("ann", "a,b,c"), ("cy", "a,b"), ("bob", "a,c"), ("di", "b")] {
    hall.set_escort(name, zones)
  }

  _ = hall.arrive("Lee", "a")
  hall.set_escort("di", "a")
  expect hall.rows() == ["x-1 bob Lee"]
}

test "an offer passes on when its escort can no longer take the visitor" {
  var hall = Hall {}
  for name in ["ann", "bob"] { hall.set_escort(name, "labs") }
  _ = hall.arrive("Lee", "labs")
  (clearances, is_on_duty) = each(("suite", true), ("labs", false))
  hall.set_escort("ann", clearances, is_on_duty)
  expect hall.rows() == ["x-2 bob Lee"]
}

test "a spare escort and a spare visitor are compared again when the clearances change" {
  var hall = Hall {}
  hall.set_escort("ann", "suite")
  _ = hall.arrive("Lee", "labs")
  expect hall.rows() == []

  hall.set_escort("ann", "labs")
  expect hall.rows() == ["x-1 ann Lee"]
}

// ## A copy of the roster that's out of date

// Returns a hall in which Ann has accepted Lee.
fn with_acceptance() -> Hall {
  var hall = Hall {}
  hall.set_escort("ann", "labs")
  _ = hall.arrive("Lee", "labs")
  _ = hall.offers.accept("ann", "x-1")
  hall
}

fn Hall.end_save(edit self, verdict: Verdict) {
  @offers.end_save("ann", verdict, Clock.monotonic() + 30s)
  @update()
}

test "an escort who may not be free gets no offer from a read that began too soon" {
  var hall = with_acceptance()
  hall.offers.begin_read()
  hall.end_save(each(Verdict.begun(VisitId(1)), :withdrawn, :unknown))
  expect hall.rows() == []

  hall.set_escort("ann", "labs")
  expect hall.rows() == [] and hall.offers.needs_read()

  hall.offers.begin_read()
  hall.set_escort("ann", "labs")
  expect hall.rows() == ["x-2 ann Lee"] and not hall.offers.needs_read()
}

test "going off duty during a save that does nothing ends the offer, though no read showed it" {
  var hall = with_acceptance()
  hall.offers.go_off_duty("ann")
  hall.offers.begin_read()
  hall.set_escort("ann", "labs")
  expect hall.rows() == ["x-1 ann Lee"]

  hall.end_save(:not_saved)
  expect hall.rows() == [] and hall.offers.needs_read()
}

test "an escort who was handed a visit gets no offer from a read that began too soon" {
  var hall = Hall {}
  hall.set_escort("ann", "labs")
  if each(true, false) { _ = hall.arrive("Lee", "labs") }
  hall.offers.begin_read()
  hall.offers.hand_visit_to("ann")
  _ = hall.arrive("Kim", "-")
  expect hall.rows() == []

  hall.set_escort("ann", "labs")
  expect hall.rows() == [] and hall.offers.needs_read()
}

test "an escort who is handed the visit that they've just accepted isn't shown as free" {
  var hall = with_acceptance()
  hall.end_save(:begun(VisitId(1)))
  hall.offers.hand_visit_to("ann")
  expect hall.offers.status_of("ann") is :on_visit(_)
}
