// A Set's repeated item or a Map's repeated key is refused, and counts once toward its size.
import methodfile { Field }
import ./helpers { One, messages, problems, summary }

data Named { names: Set<Text>, other: Int = 0 } where names.size <= 2

test "a repeat isn't counted when another field is wrong" {
  expect summary<Named>("names = \{ a, b, a }\nother = x")
    == ["m:1 names[3] duplicate", "m:2 other wrong_type"]
}

test "a repeat isn't counted when its set is too large without it" {
  expect messages<Named>(`names = { a, b, a, c }`) == [
    "m:1: names[3]: is already in the set",
    "m:1: names: its number of items must be at most 2, but is 3",
  ]
}

data Charged { charges: Set<Int>, other: Int = 0 } where charges.size <= 2
data Keyed { names: Map<Text, Int>, other: Int = 0 } where names.size <= 1

test "a repeat isn't counted if it's spelled another way, or is a Map's key" {
  expect summary<Charged>("charges = \{ 1, 2, 2.0 }\nother = x")
    == ["m:1 charges[3] duplicate", "m:2 other wrong_type"]
  expect summary<Keyed>("names = \{ a = 1, a = 2 }\nother = x")
    == ["m:1 names[2] duplicate", "m:2 other wrong_type"]
}

type Charge = Int where 1 <= it <= 3
type Dwell = Duration where it <= 1m
type Code = Text where it.size <= 2
data Ion { charge: Charge, name: Text = "a" }

// Each row has the ways to write one item. The first two items are good, and the rest are refused.
type Items = [[Str; 2]; 5]

const numbers: Items = [["1", "+1.0"], ["2", `"2"`], ["9", "0.9e1"], ["8", "8"], ["x", `"x"`]]

const codes: Items = [
  ["1", `"1"`],
  ["01", "01"],
  ["1.0", `"1.0"`],
  ["1.00", "1.00"],
  ["abc", "abc"],
]

const dwells: Items = [
  ["60 s", "1 min"],
  ["1 s", "1.0s"],
  ["120 s", "2 min"],
  ["2", "2"],
  ["2 ppm", "2 ppm"],
]

const ions: Items = [
  [`{ charge = 1 }`, `{ name = a, charge = 1.0 }`],
  [`{ charge = 1, name = b }`, `{ name = b, charge = 1 }`],
  [`{ charge = 9, name = a }`, `{ name = "a", charge = 9.0 }`],
  [`{ charge = 9, name = b }`, "\{\nname = b\ncharge = 9\n}"],
  [`{ name = a }`, `{ name = a, }`],
]

const pairs: Items = [
  [`{ 1, 2 }`, `{ 1, 2.0 }`],
  [`{ 2, 1 }`, `{ 2, 1 }`],
  [`{ 1, 9 }`, `{ +1, 9 }`],
  [`{ 9, 1 }`, `{ 9, 1 }`],
  [`{ 9 }`, `{ 9 }`],
]

data Pick { item: Int where 0 <= it < 5, spelling: Int where 0 <= it < 2 }
type Picks = List<Pick> where it.size <= 6

// Returns the sizes that the problems give, each of which ends its message.
fn sizes_told<T: Field>(text: Str) -> List<Text> {
  problems<T>(text)
    .filter(problem => problem.field == "x")
    .map(problem => { copy problem.message.words().list().last() else "" })
}

data OnRecord<T: Key + Owned> { x: Set<T>, other: Int } where x.size == 2
data OnKeys<T: Key + Owned> { x: Map<T, Int>, other: Int } where x.size is 2..=2
type Two<T: Key + Owned> = Set<T> where 2 <= it.size <= 2

fn expect_true_size<T: Field + Key + Copy>(items: Items, picks: [Pick], other: Str) {
  written = picks.map(pick => items[pick.item][pick.spelling])
  size = Set.of(picks.map(pick => pick.item)).size
  expected: List<Text> = if size == 2 { [] } else { ["{size}"] }

  set = "x = \{ {written.join(", ")} }"
  expect sizes_told<OnRecord<T>>("{set}\nother = {other}") == expected
  expect sizes_told<One<Two<T>>>(set) == expected
  map = "x = \{ {written.map(key => "{key} = {other}").join(", ")} }"
  expect sizes_told<OnKeys<T>>("{map}\nother = {other}") == expected
}

test "whatever is repeated, and whatever else is wrong, the size is that of the different items" (
  picks: Picks,
) {
  other = each("1", "x")
  expect_true_size<Charge>(numbers, picks, other)
  expect_true_size<Code>(codes, picks, other)
  expect_true_size<Dwell>(dwells, picks, other)
  expect_true_size<Ion>(ions, picks, other)
  expect_true_size<(Charge, Charge)>(pairs, picks, other)
}

data Listed { x: List<Int>, other: Int } where x.size == 2

test "a List's repeats still count, and so do items that can't be told to be repeats" {
  expect sizes_told<Listed>(`x = { 1, 1, 1 }`) == ["3"]
  expect sizes_told<OnRecord<Int>>(`x = { 1, a = 1, b = 1 }`) == ["3"]
  expect sizes_told<OnKeys<Int>>(`x = { 1 = 1, 1, 1 }`) == ["3"]
  expect sizes_told<OnRecord<Ion>>(`x = { { charge = 1,5 }, { charge = 2,5 }, { charge = 1 } }`)
    == ["3"]
}

test "a refused item may nest as deep as a file may, and what's deeper can't be parsed" {
  (depth, size) = each((99, "1"), (100, "3"), (5000, "3"))
  item = `{`.repeat(depth) + `}`.repeat(depth)
  expect sizes_told<OnRecord<Int>>("x = \{ {item}, {item}, {item} }") == [size]
}

test "items aren't called repeats because what tells them apart is misspelled" {
  (first, second) = (`{ charge = 1, nmae = b }`, `{ charge = 1, nmae = c }`)
  expect summary<OnRecord<Ion>>("x = \{ {first}, {second} }, other = 1")
    == ["m:1 x[1] unknown_field", "m:1 x[2] unknown_field"]
  expect summary<OnKeys<Ion>>("x = \{ {first} = 1, {second} = 1 }, other = 1")
    == ["m:1 x[1] unknown_field", "m:1 x[2] unknown_field"]
}

// The refused items here all have something left over, and would be the first without it.
const stray_ions: Items = [
  ions[0],
  ions[1],
  [`{ charge = 1, nmae = b }`, `{ nmae = b, charge = 1 }`],
  [`{ charge = 1, c }`, `{ charge = 1, "c" }`],
  [`{ charge = 1, charge = 2 }`, `{ charge = 1, charge = 2.0 }`],
]

const stray_pairs: Items = [
  pairs[0],
  pairs[1],
  [`{ 1, 2, 3 }`, `{ 1, 2, +3 }`],
  [`{ 1, 2, 4 }`, `{ 1, 2, 4 }`],
  [`{ 1, 2, a = 3 }`, `{ 1, 2, a = 3 }`],
]

fn repeats_told<T: Field>(text: Str) -> List<Text> {
  problems<T>(text)
    .filter(problem => problem.kind is :duplicate and problem.field.ends_with("]"))
    .map(problem => problem.field)
}

fn expect_true_repeats<T: Field + Key + Copy>(items: Items, picks: [Pick]) {
  var expected = List<Text>()
  for index, pick in picks {
    is_repeat = picks[..index].any(earlier => earlier.item == pick.item)
    if is_repeat and pick.item < 2 { expected.push("x[{index + 1}]") }
  }

  written = picks.map(pick => items[pick.item][pick.spelling])
  expect repeats_told<One<Set<T>>>("x = \{ {written.join(", ")} }") == expected
  keyed = written.map(key => "{key} = 1")
  expect repeats_told<One<Map<T, Int>>>("x = \{ {keyed.join(", ")} }") == expected
  expect_true_size<T>(items, picks, "1")
}

test "an item is called a repeat just if it's good, and was written before" (picks: Picks) {
  expect_true_repeats<Ion>(each(ions, stray_ions), picks)
  expect_true_repeats<(Charge, Charge)>(each(pairs, stray_pairs), picks)
}

// The good items here end up as the first two ions. The refused ones end up with different charges.
const overridden_ions: Items = [
  [`{ charge = 1 }`, `{ charge = 2, override charge = 1 }`],
  [`{ charge = 1, override name = b }`, `{ name = c, override name = b, override charge = 1 }`],
  [
    `{ charge = 7, override charge = 8, override charge = 9, override name = b }`,
    `{ override name = b, charge = 7, override  charge = 8, override "charge" = 9.0 }`,
  ],
  [
    `{ charge = 7, override charge = 9, override charge = 8, override name = b }`,
    `{ charge = 7, override charge = 9, override name = b, override charge = 8 }`,
  ],
  [
    `{ charge = 9, override charge = 8, override charge = 7, override name = b }`,
    `{ charge = 9, override charge = 8, override charge = 7, override "name" = b }`,
  ],
]

test "items that have overrides are told apart by what they end up with" (picks: Picks) {
  expect_true_repeats<Ion>(overridden_ions, picks)
}
