import methodfile { Millidaltons, Minutes, Ppm }
import ./helpers { One, loaded, messages, refusal, summary, value }

type Tolerance = Ppm where 0 < it <= 50
type Window = Millidaltons where 0.5 <= it < 20, "the instrument's limits"

test "a range's ends are open or closed as they're declared" {
  expect value<Tolerance>("50 ppm") == 50 and value<Window>("0.5 mDa") == 0.5
  written = each("0 ppm", "50.000001 ppm", "-1 ppm", "inf ppm")
  expect refusal<Tolerance>(written) == "must be above 0 ppm and at most 50 ppm, but is {written}"
}

test "a range applies after conversion, and its own message is kept" {
  expect value<Window>("0.0005 Da") == 0.5
  expect refusal<Window>("0.02 Da")
    == "must be at least 0.5 mDa and below 20 mDa, but is 0.02 Da (the instrument's limits)"
}

type Dwell = Duration where 500ms <= it <= 1.5m
type RunTime = distinct Int where 1 <= it <= 1_000
RunTime is methodfile.Field { unit = :minutes }

test "a range is shown in the field's unit" {
  expect refusal<Dwell>("2 min") == "must be at least 0.5 s and at most 90 s, but is 2 min"
  expect refusal<RunTime>("0 s") == "must be at least 1 min and at most 1000 min, but is 0 s"
}

type Charge = Int where 1 <= it <= 9
type LowCharge = Charge where it <= 3

test "a value is told of every range that it misses" {
  expect refusal<LowCharge>("10")
    == "must be at least 1 and at most 9, but is 10; must be at most 3, but is 10"
}

type Code = Text where it.char_count() <= 2, it.size <= 3
type Pair = List<Charge> where it.size <= 2

test "sizes have ranges too, which don't wait for the items to be right" {
  expect refusal<Code>("µµµ")
    == "its number of characters must be at most 2, but is 3; its number of bytes must be at most 3, but is 6"
  expect summary<One<Pair>>("x = \{\n1\n0\n1\n}") == ["m:1 x unmet_rule", "m:3 x[2] unmet_rule"]
}

data Limits { low: Int, high: Int, end: Minutes, names: List<Text> = ["a"] }
  where 1 <= low, high <= 5, end < 60, not names.is_empty()

test "a record's own ranges are all reported, each at its field's line" {
  expect messages<Limits>("names = \{}\nlow = 0\nhigh = 6\nend = 3600 s") == [
    "m:1: names: its number of items must be at least 1, but is 0",
    "m:2: low: must be at least 1, but is 0",
    "m:3: high: must be at most 5, but is 6",
    "m:4: end: must be below 60 min, but is 3600 s",
  ]
}

test "a record's own ranges are reported even if another field is wrong or missing" {
  expect summary<Limits>("\nhigh = 6\nend = 5 ppm")
    == ["m:1 low missing_field", "m:2 high unmet_rule", "m:3 end wrong_unit"]
}

test "a record loads exactly when it's in range" (low: i8, high: i8, end: i8) {
  text = "low = {low}\nhigh = {high}\nend = {end} min"
  var expected = List<Text>()
  if low < 1 { expected.push("m:1 low unmet_rule") }
  if high > 5 { expected.push("m:2 high unmet_rule") }
  if end >= 60 { expected.push("m:3 end unmet_rule") }
  expect summary<Limits>(text) == expected
  if expected.is_empty() {
    expect loaded<Limits>(text) == Limits { low, high, end: Minutes(F64(end)) }
  }
}

const max_charge = 6

data Wide { count: i128, charge: Int, other: Int } where count <= 5, charge <= max_charge

test "an i128's range doesn't wait for the other fields, and nor does a constant's" {
  expect messages<Wide>("count = 6, charge = 7") == [
    "m:1: other: is missing",
    "m:1: count: must be at most 5, but is 6",
    "m:1: charge: must be at most 6, but is 7",
  ]
}

type Claimed { n: Int } where n >= 0
  claim @n != 7

Claimed is methodfile.Field { may read, build }

test "a type's claims are tested too" { expect summary<Claimed>("n = 7") == ["m:1 n unmet_rule"] }

data Proton { mass: F32, other: Int } where mass >= 1.007276467

test "a float that's written as its own bound is in range, whatever else is wrong" {
  expect summary<Proton>("mass = 1.007276467, other = 1").is_empty()
  expect messages<Proton>("mass = 1.007276467") == ["m:1: other: is missing"]
}

data Ion { charge: Int, grade: Char, limits: (Int, Int), other: Int }
  where charge is -3..=-1 | 1..=3, 'A' <= grade <= 'C', limits.0 <= limits.1

test "a range is reported at once however it's spelled, and so are a pair's limits" {
  expect messages<Ion>("charge = 0\ngrade = D\nlimits = \{ 3, 1 }") == [
    "m:1: other: is missing",
    "m:1: charge: must meet `charge is -3..=-1 | 1..=3`, but charge is 0",
    "m:2: grade: must meet `'A' <= grade <= 'C'`, but grade is \"D\"",
    "m:3: limits: must meet `limits.0 <= limits.1`, but limits.0 is 3 and limits.1 is 1",
  ]
}
