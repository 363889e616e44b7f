import ./helpers { One, loaded, refusal, summary, value }

type Polarity = positive | negative
type Gate = everything | after(Int) | between(start: Int, end: Int) | pair(Int, Bool)
data Adduct { name: Text, charge: Int = 1 }

test "a case is its name, with any values in braces" {
  expect value<Polarity>("negative") == :negative
  expect value<Gate>(`{ after = 3 }`) == :after(3)
  expect value<Gate>(`{ between = { end = 4, start = 3 } }`) == :between(3, 4)
  expect value<Gate>(`{ pair = { 3, true } }`) == :pair(3, true)
}

test "an unknown case is told the choices" {
  expect refusal<Polarity>("neutral") == `expected positive or negative, but found "neutral"`
  expect summary<One<Gate>>(
    `x = ` + each("after", `{ after = 1, after = 2 }`, `{ everything = 1 }`)
  ) == ["m:1 x wrong_type"]
}

test "each bad value of a case is reported" {
  expect summary<One<Gate>>(`x = { between = { start = a, end = b } }`)
    == ["m:1 x.between.start wrong_type", "m:1 x.between.end wrong_type"]
}

type Triple = of(Int, Int, Int)

test "each bad value of a case is reported, even after the second" {
  expect summary<One<Triple>>(`x = { of = { a, b, c } }`)
    == ["m:1 x.of[1] wrong_type", "m:1 x.of[2] wrong_type", "m:1 x.of[3] wrong_type"]
}

test "a tuple's values go by position" {
  expect value<(Text, Int)>(`{ [M+H]+, 1 }`) == ("[M+H]+", 1)
  expect summary<One<(Int, Int)>>(`x = { 1 }`) == ["m:1 x[2] missing_field"]
  expect refusal<(Int, Int)>(`{ 1, 2, 3 }`) == "expected just 2 values, with no names"
}

data Notes { operator: Text?, column: Text? = "C18" }

test "an optional may be left out, or be none" {
  expect loaded<Notes>("\n") == Notes { operator: none }
  expect loaded<Notes>(`operator = "none", column = none`)
    == Notes { operator: "none", column: none }
  expect value<Int??>("none") is none and value<Int??>(`{ none }`) is some(none)
}

test "a list keeps its order, and each bad item is reported" {
  expect value<List<Adduct>>("\{\n\{ name = b }\n\{ name = a, charge = 2 }\n}")
    == [Adduct { name: "b" }, Adduct { name: "a", charge: 2 }]
  expect summary<One<List<Int>>>("x = \{\na\n2\nb = 3\n}")
    == ["m:2 x[1] wrong_type", "m:4 x[3] syntax"]
}

test "a set or a map refuses a repeat, however it's spelled" {
  expect value<Set<Int>>(`{ 1, 2 }`) == Set.of([2, 1])
  expect summary<One<Set<Int>>>(`x = { 1, +1 }`) == ["m:1 x[2] duplicate"]
  expect value<Map<Text, Int>>(`{ [M+H]+ = 1 }`).get("[M+H]+") == 1
  expect summary<One<Map<Int, Int>>>(`x = { 1 = a, +1 = 2, 3 }`)
    == ["m:1 x[1] wrong_type", "m:1 x[2] duplicate", "m:1 x[3] syntax"]
}

test "an array needs exactly its number of items" {
  expect value<[Int; 2]>(`{ 1, 2 }`) == [1, 2]
  expect refusal<[Int; 2]>(`{ 1 }`) == "expected 2 items, but found 1"
}
