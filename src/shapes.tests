import ./fields { Field }

data Adduct { name: Text, charge: Int = 1, dwell: Duration? }
type Adducts = List<Adduct> where not it.is_empty()
type Source = nothing | listed(Adducts) | both(mode: Int, adducts: Adducts) | pair(Int, Adducts)
data Tree { branches: List<Tree> }

// Follows a path of names and positions into a T, and says whether a table belongs there.
fn takes_table<T: Field>(path: [Str] = []) -> Bool {
  var shape = fields.shape<T>().written()
  for step in path {
    key: Value? = if step.to_int() is none { Value.word(step) } else { none }
    shape = shape.of_value(key, step.to_int() else 0).written()
  }

  shape.row_members() is not none
}

test "a table belongs in a List, a Set or an array of records, however those are wrapped" {
  expect takes_table<Adducts>() and takes_table<Set<Adduct>>() and takes_table<[Adduct; 2]>()
  expect takes_table<Adducts?>() and takes_table<Box<List<Frozen<Adduct>>>>()
}

test "a table belongs nowhere but in a collection of records" {
  expect not takes_table<Adduct>() and not takes_table<Map<Text, Adduct>>()
  expect not takes_table<(Adduct, Adduct)>() and not takes_table<Adducts??>()
  expect not takes_table<List<Int>>() and not takes_table<List<(Int, Int)>>()
  expect not takes_table<List<Adduct?>>() and not takes_table<List<Source>>()
}

test "a list of records is found inside any block, even that of a type that contains itself" {
  expect takes_table<Source>(["listed"]) and takes_table<Source>(["both", "adducts"])
  expect takes_table<Source>(["pair", "1"]) and not takes_table<Source>(["pair", "0"])
  expect takes_table<Map<Text, Adducts>>(["any"]) and takes_table<Adducts??>(["0"])
  expect takes_table<Tree>(["branches", "7", "branches"]) and not takes_table<Tree>(["twigs"])
}

test "a field has its unit, and is required unless it has a default or is optional" {
  members = fields.shape<Adducts>().row_members() else panic("it's a list of records")
  expect members.map(member => member.is_required) == [true, false, false]
  expect members[2].shape.written() is :word(some(:seconds))
}
