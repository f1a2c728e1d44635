// A set of zones, and the one way to write it.
import bytes { Bytes }
import ./names { Name }

const max_zones = 100

pub type Zones { names: List<Name> }
  claim every i in 1..@names.size { @names[i - 1] < @names[i] }

pub Zones is Bytes, Equal

pub fn Zones.of(names: [Name]) -> Zones {
  var sorted = names.sorted()
  sorted.dedup()
  Zones { names: sorted }
}

// Reads names with commas between them, or "-" for no zones. Repeats don't count toward the limit.
pub fn parse(text: Str) -> Zones? {
  if text == "-" { return Zones.of([]) }

  var names = List<Name>()
  for word in text.split(',') { names.push(try Name.of(word)) }

  zones = Zones.of(names)
  if zones.names.size <= max_zones { zones } else { none }
}

// The canonical form, which names a queue and is what clients are shown.
pub fn Zones.key(self) -> Text {
  if @names.is_empty() { "-" } else { @names.join(",") }
}
