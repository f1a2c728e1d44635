import ./handhelds
import ./matcher { Hall }

fn empty_hall() -> Hall { Hall { matcher: :by_offers(Offers.new(30s, "x")) } }

fn Hall.offers(self) -> edit Offers { @matcher.offers() else panic("this hall makes offers") }

fn Hall.rows(self) -> List<Text> {
  @offers().by_escort.map((name, offer) => "{offer.id} {name} {offer.visitor.name}")
}

test "only the first visitor with the same zones has an offer, and only one" {
  var hall = empty_hall()
  for name in ["ann", "bob", "cy"] { hall.set_escort(name, "labs,suite") }
  lee = hall.arrive("Lee", "labs,suite")
  _ = hall.arrive("Kim", "suite,labs")
  _ = hall.arrive("Ola", "suite")
  expect hall.rows() == ["x-1 ann Lee", "x-2 bob Ola"]

  hall.leave(lee)
  expect hall.rows() == ["x-2 bob Ola", "x-3 ann Kim"]
}

test "an escort is offered the longest-waiting visitor whom they can take" {
  var hall = empty_hall()
  for (name, zones) in [("Lee", "servers"), ("Kim", "suite"), ("Ola", "labs")] {
    _ = hall.arrive(name, zones)
  }

  hall.set_escort("ann", "labs,suite")
  expect hall.rows() == ["x-1 ann Kim"]
}

test "the escort with the fewest clearances gets the offer, and keeps it from a better one" {
  var hall = empty_hall()
  for (name, zones) in [("ann", "a,b,c"), ("cy", "a,b"), ("bob", "a,c"), ("di", "b")] {
    hall.set_escort(name, zones)
  }

  _ = hall.arrive("Lee", "a")
  hall.set_escort("di", "a")
  expect hall.rows() == ["x-1 bob Lee"]
}

test "an offer passes on when its escort can no longer take the visitor" {
  var hall = empty_hall()
  for name in ["ann", "bob"] { hall.set_escort(name, "labs") }
  _ = hall.arrive("Lee", "labs")
  (clearances, is_on_duty) = each(("suite", true), ("labs", false))
  hall.set_escort("ann", clearances, is_on_duty)
  expect hall.rows() == ["x-2 bob Lee"]
}

test "a spare escort and a spare visitor are compared again when the clearances change" {
  var hall = empty_hall()
  hall.set_escort("ann", "suite")
  _ = hall.arrive("Lee", "labs")
  expect hall.rows() == []

  hall.set_escort("ann", "labs")
  expect hall.rows() == ["x-1 ann Lee"]
}

// ## Changes that the copy of the roster doesn't show

// Returns a hall in which Ann has accepted Lee.
fn with_acceptance() -> Hall {
  var hall = empty_hall()
  hall.set_escort("ann", "labs")
  _ = hall.arrive("Lee", "labs")
  _ = hall.offers().accept("ann", "x-1")
  hall
}

fn Hall.end_save(edit self) {
  edit offers = @matcher.offers() else panic("this hall makes offers")
  offers.end_save("ann", Clock.monotonic())
  offers.update(@roster, @line.waiters, Clock.monotonic())
}

test "an escort whose ACCEPT may have been saved gets no offer until the roster is read" {
  var hall = with_acceptance()
  hall.offers().note_possible_visit("ann")
  hall.end_save()
  expect hall.rows() == []

  hall.set_escort("ann", "labs")
  expect hall.rows() == ["x-2 ann Lee"]
}

test "going off duty during a save that does nothing ends the offer, though no read showed it" {
  var hall = with_acceptance()
  hall.offers().withdraw("ann")
  hall.set_escort("ann", "labs")
  expect hall.rows() == ["x-1 ann Lee"]
    and handhelds.status_of("ann", hall.roster, hall.offers()) is :free

  hall.end_save()
  expect hall.rows() == ["x-2 ann Lee"]
}

test "an escort who may have been handed a visit gets no offer until the roster is read" {
  var hall = empty_hall()
  hall.set_escort("ann", "labs")
  if each(true, false) { _ = hall.arrive("Lee", "labs") }
  hall.offers().note_possible_visit("ann")
  _ = hall.arrive("Kim", "-")
  expect hall.rows() == []

  hall.set_escort("ann", "labs")
  expect hall.rows().size == 1
}
