import methodfile { Minutes, Ppm }
import ./helpers { messages, problems, refusal, summary }

data Window { start: Minutes = 2, end: Minutes } where 0 <= start < end

data Method {
  tolerance: Ppm where it <= 50,
  window: Window,
  run_time: Minutes,
  min_charge: Int,
  max_charge: Int,
} where window.end <= run_time, min_charge <= max_charge

test "comparisons between fields are reported along with everything else" {
  text = """
    tolerance = 80 ppm
    window = \{ start = 20 min, end = 600 s }
    run_time = 5 min
    min_charge = 3
    max_charge = 1
    """
  expect messages<Method>(text) == [
    "m:1: tolerance: must be at most 50 ppm, but is 80 ppm",
    "m:2: window.start: must meet `0 <= start < end`, but start is 20 min and end is 600 s",
    "m:2: window: must meet `window.end <= run_time`, but window.end is 600 s and run_time is 5 min",
    "m:4: min_charge: must meet `min_charge <= max_charge`, but min_charge is 3 and max_charge is 1",
  ]
}

test "a field that's left out is compared by its default" {
  expect messages<Window>("\nend = 1 min")
    == ["m:2: end: must meet `0 <= start < end`, but start is 2 min and end is 1 min"]
}

type Early = Window where it.end <= 10

test "a refined record's comparisons are reported" {
  expect refusal<Early>(`{ end = 11 min }`) == "must meet `it.end <= 10`, but it.end is 11 min"
}

// `other` is always left out, so Stet never gets to try these rules itself.
data Compared { a: Int, b: Int, other: Int }
  where a <= b, a != 1 and b > -1, b >= a + 1, a < b or a == 2

test "a comparison is reported exactly when it's false, and no other rule is guessed at" {
  (a, b) = (each(-2..=2), each(-2..=2))
  var expected: List<Text> = ["m:1 other missing_field"]
  if not (a <= b) { expected.push("m:1 a unmet_rule") }
  if not (a != 1 and b > -1) {
    expected.push("m:1 {if a == 1 { "a" } else { "b" }} unmet_rule")
  }

  expect summary<Compared>("a = {a}, b = {b}") == expected
}

data Capped { charges: List<Int>, limit: Int } where charges.all(charge => charge <= limit)

test "a rule that isn't a plain comparison is reported once the fields are right" {
  expect messages<Capped>("limit = 1\ncharges = \{ 2 }")
    == ["m:2: charges: must meet `charges.all(charge => charge <= limit)`"]
}

type Shift = Decimal(2)

data Sized { set: Set<Int>, map: Map<Int, Int>, pair: [Int; 2], shift: Shift, other: Int }
  where set.size == map.size, set.size >= pair.size, shift > 0.5

test "every collection's size can be compared, and so can a Decimal" {
  expect messages<Sized>(`set = { 1 }, map = {}, pair = { 1, 2 }, shift = 0.50`) == [
    "m:1: other: is missing",
    "m:1: set: must meet `set.size == map.size`, but set.size is 1 and map.size is 0",
    "m:1: set: must meet `set.size >= pair.size`, but set.size is 1 and pair.size is 2",
    "m:1: shift: must be above 0.5, but is 0.50",
  ]
}

data Operators { a: Int, b: Int, other: Int } where a < b, a <= b, a == b, a != b, a >= b, a > b

test "each operator is judged as Stet judges it" {
  (a, b) = (each(0..=2), 1)
  outcomes = [
    ("<", a < b),
    ("<=", a <= b),
    ("==", a == b),
    ("!=", a != b),
    (">=", a >= b),
    (">", a > b),
  ]
  expect messages<Operators>("a = {a}, b = {b}")[1..]
    == outcomes.filter_map(((operator, holds)) => {
      if holds {
        none
      } else {
        "m:1: a: must meet `a {operator} b`, but a is {a} and b is {b}"
      }
    })
}

data Floats { low: F64, high: F64, other: Int } where low >= 0, low < high

test "a float is judged by the value that it would have" {
  expect messages<Floats>("low = -inf, high = inf")
    == ["m:1: other: is missing", "m:1: low: must be at least 0, but is -Infinity"]
  expect summary<Floats>("low = 1, high = 1.00000000000000000001")
    == ["m:1 other missing_field", "m:1 low unmet_rule"]
}

data Times { a: Duration, b: Duration, c: Duration, d: Duration, e: Duration, other: Int }
  where a <= 2us, b <= 2ms, c <= 2s, d <= 2m, e <= 2h

test "a Duration's bound is exact, however it's spelled" {
  expect summary<Times>("a = 0.000002 s, b = 0.002 s, c = 2 s, d = 120 s, e = 7200 s").size == 1
  expect summary<Times>(
    "a = 0.000003 s, b = 0.002001 s, c = 2.000001 s, d = 121 s, e = 7201 s"
  )[1..] == "abcde".char_list().map(field => "m:1 {field} unmet_rule")
}

data Gradient { start: Minutes, end: Minutes } where 0 <= start < end <= 60

test "a rule is cited at the field that breaks it, and not at a good one that it mentions" {
  expect messages<Gradient>("start = 1 min\nend = 70 min")
    == ["m:2: end: must meet `0 <= start < end <= 60`, but end is 70 min"]
}

data Washed { window: Window = Window { end: 10 }, end: Minutes, limit: Minutes }
  where window.end <= limit, window.end * 2 <= limit

test "a rule isn't cited at a field that only shares its name with one that it mentions" {
  expect summary<Washed>("end = 1 min\nlimit = {each(9, 19)} min") == ["m:2 limit unmet_rule"]
}

type Small = Int where -1 <= it <= 4

data Chained { a: Int, b: Int, c: Int, d: Int } where 0 <= a < b <= 3 and c != 1 and 1 <= d

test "whichever comparisons are false, the line that's cited has a number from one of them" (
  numbers: [Small; 4],
  first: u8,
) {
  [a, b, c, d] = numbers
  fields = [("a", a, a < 0 or a >= b), ("b", b, a >= b or b > 3), ("c", c, c == 1), ("d", d, d < 1)]
  lines = List.filled_by(4, index => fields[(Int(first) + index) % 4])
  found = problems<Chained>(lines.map(((name, number, _)) => "{name} = {number}").join("\n"))
  expect found.size == if lines.any(line => line.2) { 1 } else { 0 }
  for problem in found {
    (name, _, is_at_fault) = lines[problem.line.number - 1]
    expect is_at_fault and problem.field == name
  }
}

data Doubled { n: Int } where @n * 2 <= 3
data Stepped { n: Int } where every step in 0..n { step < 1 }

test "a rule that isn't a plain comparison is cited at a field that it mentions, however it does" {
  expect summary<Doubled>("\nn = 2") == ["m:2 n unmet_rule"]
  expect summary<Stepped>("\nn = 2") == ["m:2 n unmet_rule"]
}
