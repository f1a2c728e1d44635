pub fn zones_of(text: Str) -> Zones { parse(text) else panic("the zones are valid") }

fn key_of(text: Str) -> Text? { parse(text)?.key() }

expect key_of(each("labs,servers", "servers,labs", "servers,labs,servers,labs")) == "labs,servers"
expect key_of("-") == "-"
expect key_of("a,bc") != key_of("ab,c")
expect parse(each("", ",", "labs,", "labs,,servers", "Labs", "labs,-", "labs servers")) is none

test "the limit counts different zones, and not repeats" {
  hundred = List.filled_by(100, i => "z{i}").join(",")
  expect parse("{hundred},{hundred}") is not none
  expect parse("{hundred},z100") is none
}

// Each of these is the start of the next, which is where a careless key would be ambiguous.
type Word = a | ab | abc | b

fn spell(words: [Word]) -> Text {
  if words.is_empty() { "-" } else { words.map(word => word.name).join(",") }
}

test "two lists have one key exactly when they name the same zones" (
  first: List<Word>,
  second: List<Word>,
) {
  are_same = Word.all.all(word => first.has(word) == second.has(word))
  key = key_of(spell(first)) else panic("the zones are valid")
  expect (key_of(spell(second)) == key) == are_same
  expect key_of(key) == key
}

test "zones cover others exactly when they include each of them" (
  held: List<Word>,
  needed: List<Word>,
) {
  (clearances, zones) = (zones_of(spell(held)), zones_of(spell(needed)))
  expect clearances.covers(zones) == needed.all(word => held.has(word))
}
