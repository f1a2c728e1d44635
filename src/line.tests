import ./roster { visitor_for }

fn Line.arrive(edit self, zones: Str) -> Ticket { @join(visitor_for(zones), Clock.monotonic()) }

test "a full line refuses a visitor until someone leaves" {
  var line = Line.new()
  first = line.arrive("labs")
  for _ in 1..1_000 { _ = line.arrive("labs") }
  expect line.arrive("labs") fails :lobby_full

  line.leave(first)
  _ = line.arrive("labs")
}
