// A set of zones, and the one way to write it.
import bytes { Bytes }
import ./names { Name }

const max_zones = 100

// The roster is copied after every change, so its copies share their lists of names.
pub type Zones { names: Frozen<List<Name>> }
  claim every i in 1..@names.size { @names[i - 1] < @names[i] }

pub Zones is Bytes, Equal

pub spec fn Zones.has(self, zone: Name) -> Bool { @names.has(zone) }

pub fn Zones.of(names: [Name]) -> Zones {
  claim every zone: Name { result.has(zone) == names.has(zone) }

  var sorted = names.sorted()
  sorted.dedup()
  Zones { names: Frozen.of(sorted) }
}

// Reads names with commas between them, or "-" for no zones. Repeats don't count toward the limit.
pub fn parse(text: Str) -> Zones? {
  // No zone that was written is dropped, and none is added.
  claim if result is some(zones) {
    every zone: Name { zones.has(zone) == text.bytes.parts(',').has(zone.bytes) }
  }

  if text == "-" { return Zones.of([]) }

  var names = List<Name>()
  for word in text.split(',') { names.push(try Name.of(word)) }

  zones = Zones.of(names)
  if zones.size() <= max_zones { zones } else { none }
}

pub fn Zones.size(self) -> Size {
  claim result == @names.size

  @names.size
}

// Whether these zones include every one of `needed`.
pub fn Zones.covers(self, needed: Zones) -> Bool {
  claim result == every zone in needed.names { @has(zone) }

  // Both lists are sorted, so one pass over each is enough.
  var at = 0
  for index, zone in needed.names {
    invariant if index < needed.names.size {
      every i in 0..at { @names[i] < needed.names[index] }
    }

    while at < @names.size and @names[at] < zone { at += 1 }

    if at == @names.size or @names[at] != zone { return false }
  }

  true
}

// The canonical form, which names a queue and is what clients are shown.
pub fn Zones.key(self) -> Text {
  if @names.is_empty() { "-" } else { @names.join(",") }
}

// Two lists of zones have the same key exactly when they have the same members, whatever their
// order and repeats.
pub proof fn key_is_canonical(first: [Name], second: [Name]) {
  claim (Zones.of(first).key() == Zones.of(second).key())
    == (first.all(zone => second.has(zone)) and second.all(zone => first.has(zone)))

  (a, b) = (Zones.of(first).names, Zones.of(second).names)
  splits_back(a)
  splits_back(b)
  if first.all(zone => second.has(zone)) and second.all(zone => first.has(zone)) {
    same_members_sorted(a, b, (x, y) => x < y)
  }
}

// No name has a comma, so a key can be taken apart in only one way.
proof fn splits_back(names: [Name]) {
  claim if names.size > 0 {
    names.join(",").bytes.parts(',') == names.map(name => name.bytes)
  }

  if names.last() is some(last) {
    rest = names[..names.size - 1]
    splits_back(rest)
  }
}
