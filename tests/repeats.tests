// A Set's repeated item or a Map's repeated key is refused, and counts once toward its size.
import ./helpers { messages, summary }

data Named { names: Set<Text>, other: Int = 0 } where names.size <= 2

test "a repeat isn't counted when another field is wrong" {
  expect summary<Named>("names = \{ a, b, a }\nother = x")
    == ["1 names[3] duplicate", "2 other wrong_type"]
}

test "nor when the set is too large without it" {
  expect messages<Named>(`names = { a, b, a, c }`) == [
    "m:1: names[3]: is already in the set",
    "m:1: names: its number of items must be at most 2, but is 3",
  ]
}

data Charged { charges: Set<Int>, other: Int = 0 } where charges.size <= 2
data Keyed { names: Map<Text, Int>, other: Int = 0 } where names.size <= 1

test "nor if it's spelled another way, or is a Map's key" {
  expect summary<Charged>("charges = \{ 1, 2, 2.0 }\nother = x")
    == ["1 charges[3] duplicate", "2 other wrong_type"]
  expect summary<Keyed>("names = \{ a = 1, a = 2 }\nother = x")
    == ["1 names[2] duplicate", "2 other wrong_type"]
}
