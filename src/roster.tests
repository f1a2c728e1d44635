import ./zones { zones_of }

pub fn visitor_for(zones: Str, name: VisitorName = "Vi") -> Visitor {
  Visitor { name, zones: zones_of(zones), kiosk: "north" }
}

fn roster_with_ann(clearances: Str) -> Roster {
  var roster = Roster.new()
  roster.set_clearances("ann", zones_of(clearances))
  roster.set_duty("ann", true)
  roster
}

test "an escort only takes a visitor while on duty, free and cleared for every zone" {
  var roster = roster_with_ann("labs,servers")
  expect roster.begin_visit("bob", visitor_for("labs")) is none
  expect roster.begin_visit("ann", visitor_for("labs,suite")) is none
  expect roster.begin_visit("ann", visitor_for("labs")) == VisitId(1)
  expect roster.begin_visit("ann", visitor_for("labs")) is none

  roster.set_duty("ann", false)
  roster.end_visit(VisitId(1), Caller { role: :escort, name: "ann" })
  expect roster.begin_visit("ann", visitor_for("labs")) is none

  roster.set_duty("ann", true)
  expect roster.begin_visit("ann", visitor_for("labs,servers")) == VisitId(2)
}

test "an escort on a visit keeps the zones that it needs, and stays on the roster" {
  var roster = roster_with_ann("labs,servers")
  _ = roster.begin_visit("ann", visitor_for("labs"))
  expect roster.set_clearances("ann", zones_of("servers")) fails :on_visit
  expect roster.remove("ann") fails :on_visit

  roster.set_clearances("ann", zones_of("labs,suite"))
  expect roster.visit_of("ann")?.id == VisitId(1)
}

test "a change of clearances leaves an escort's duty as it was, even during a visit" {
  var roster = roster_with_ann("labs")
  if each(true, false) { _ = roster.begin_visit("ann", visitor_for("labs")) }

  is_on_duty = each(true, false)
  roster.set_duty("ann", is_on_duty)
  roster.set_clearances("ann", zones_of("labs,suite"))
  expect roster.escorts["ann"].is_on_duty == is_on_duty
}

test "an escort who checks out and in again during a visit is free after it" {
  var roster = roster_with_ann("labs")
  _ = roster.begin_visit("ann", visitor_for("labs"))
  roster.set_duty("ann", false)
  roster.set_duty("ann", true)
  roster.end_visit(VisitId(1), Caller { role: :escort, name: "ann" })
  expect roster.escorts["ann"].is_free()
}

test "a visit is ended by its kiosk, its escort or security, and only once" {
  var roster = roster_with_ann("labs")
  _ = roster.begin_visit("ann", visitor_for("labs"))
  for stranger in [Caller { role: :kiosk, name: "ann" }, Caller { role: :escort, name: "north" }] {
    expect roster.end_visit(VisitId(1), stranger) fails :no_such_visit
  }

  caller = each(
    Caller { role: :kiosk, name: "north" },
    Caller { role: :escort, name: "ann" },
    Caller { role: :security, name: "sam" },
  )
  roster.end_visit(VisitId(1), caller)
  expect roster.begin_visit("ann", visitor_for("labs")) == VisitId(2)

  // A second report of the first visit mustn't free Ann from her new one.
  expect roster.end_visit(VisitId(1), caller) fails :no_such_visit
}

test "a visit's id isn't used again, even after the roster has been empty" {
  var roster = roster_with_ann("labs")
  expect roster.begin_visit("ann", visitor_for("labs")) == VisitId(1)
  roster.end_visit(VisitId(1), Caller { role: :escort, name: "ann" })
  roster.remove("ann")

  roster.set_clearances("bob", zones_of("labs"))
  roster.set_duty("bob", true)
  expect roster.begin_visit("bob", visitor_for("labs")) == VisitId(2)
}

test "a full roster refuses a new escort, and can still be changed" {
  var roster = Roster.new()
  for i in 0..1_000 { roster.set_clearances("e{i}", zones_of("-")) }
  expect roster.set_clearances("ann", zones_of("-")) fails :roster_full

  roster.set_clearances("e0", zones_of("labs"))
  roster.remove("e1")
  roster.set_clearances("ann", zones_of("-"))
}
