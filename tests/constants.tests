// Stet gives the package only the name of a constant that's in a longer rule, and not its value.
import methodfile { Field, Minutes }
import ./helpers { One, messages, problems }

const min_time = 1
const max_time = 60

data Capped { start: Minutes, end: Minutes, other: Int = 0 } where 0 <= start < end <= max_time

test "a rule is cited at the field that's compared with its constant" {
  expect messages<Capped>("start = 1 min\nend = 70 min")
    == ["m:2: end: must meet `0 <= start < end <= max_time`, but end is 70 min"]
}

test "a rule that has a constant is cited at another of its comparisons, if that one is false" {
  expect messages<Capped>("start = -1 min\nend = 70 min")
    == ["m:1: start: must meet `0 <= start < end <= max_time`, but start is -1 min"]
}

test "a comparison with a constant waits for the rest of its record" {
  expect messages<Capped>("start = 1 min\nend = {each(50, 70)} min\nother = x")
    == [`m:3: other: expected a whole number, but found "x"`]
}

data Bounded { start: Minutes = 2, end: Minutes } where min_time <= start < end <= max_time

test "a rule that compares several fields with constants gives them all, and cites the first" {
  said = "must meet `min_time <= start < end <= max_time`, but start is 2 min and end is 70 min"
  expect messages<Bounded>("start = 2 min\nend = 70 min") == ["m:1: start: {said}"]
  expect messages<Bounded>("end = 70 min\nstart = 2 min") == ["m:2: start: {said}"]
  expect messages<Bounded>("\nend = 70 min") == ["m:2: end: {said}"]
}

type Small = Int where -1 <= it <= 4

const lowest = 0
const highest = 3

// Each of these compares just `b` with a constant, so it has to read as it does with a number.
data Numbered { a: Int, b: Int, c: Int } where a < b <= 3 and c != 1
data Chained { a: Int, b: Int, c: Int } where a < b <= highest and c != 1
data Joined { a: Int, b: Int, c: Int } where a < b and highest >= b and c != 1
data Qualified { a: Int, b: Int, c: Int } where a < b <= limits.x and c != 1
data Matched { a: Int, b: Int, c: Int } where a < b and b is ..=constants.highest and c != 1
data Unmatched { a: Int, b: Int, c: Int } where a < b and b is not constants.too_high.. and c != 1
data Negated { a: Int, b: Int, c: Int } where a < b <= -minus_highest and c != 1

const limits = One { x: 3 }
const too_high = highest + 1
const minus_highest = -highest

// Returns each problem without its rule's own words.
fn citations<T: Field>(text: Str) -> List<Text> {
  messages<T>(text).map(message => {
    if message.split('`').list() is [before, _, after] { "{before}…{after}" } else { message }
  })
}

// Writes a, b and c on a line each, starting from any of them.
fn file_of(numbers: [Small; 3], first: u8) -> Text {
  lines = ["a = {numbers[0]}", "b = {numbers[1]}", "c = {numbers[2]}"]
  List.filled_by(3, index => lines[(Int(first) + index) % 3]).join("\n")
}

test "however a constant is spelled, a field that only misses it is cited as if it were a number" (
  first: u8,
) {
  text = file_of([each(-1, 2), each(3, 4), each(0, 2)], first)
  expected = citations<Numbered>(text)
  expect citations<Chained>(text) == expected and citations<Joined>(text) == expected
  expect citations<Qualified>(text) == expected and citations<Negated>(text) == expected
  expect citations<Matched>(text) == expected and citations<Unmatched>(text) == expected
}

data Between { a: Int, b: Int, c: Int } where lowest <= a < b < c <= highest

test "whatever is false in a rule with constants, the report has a value that's at fault" (
  numbers: [Small; 3],
  first: u8,
) {
  [a, b, c] = numbers
  text = file_of(numbers, first)
  faults = [
    ("a is {a}", a < 0 or a >= b),
    ("b is {b}", a >= b or b >= c),
    ("c is {c}", b >= c or c > 3),
  ].filter(fault => fault.1)

  found = problems<Between>(text)
  expect found.size == min(faults.size, 1)
  for problem in found {
    expect faults.any(fault => problem.message.contains(fault.0))
    expect problem.message.contains(problem.line.bytes().replace("=", "is").utf8_lossy())
  }
}

const reserved = "blank"

data Named { a: Int, name: Text } where 0 <= a and name != reserved, "pick another name"
data Listed { a: Int, names: List<Text> } where 0 <= a <= names.size <= highest
type Early = Bounded where 0 <= it.start < it.end <= highest

test "a rule that compares text, a size or a refined record with a constant gives the value" {
  expect citations<Named>("a = 1\nname = blank")
    == [`m:2: name: must meet …, but name is "blank" (pick another name)`]
  expect citations<Listed>("a = 1\nnames = \{ a, b, c, d }")
    == ["m:2: names: must meet …, but names.size is 4"]
  expect citations<One<Early>>(`x = { end = 4 min }`)
    == ["m:1: x: must meet …, but it.end is 4 min"]
}

// The package doesn't know one side of these either, but it isn't a constant.
data Called { a: Int, b: Int, c: Int } where 0 <= a and b <= c.abs()
data Mirrored { a: Int, b: Int, c: Int } where 0 <= a and b <= -c
data Flagged { a: Int, b: Bool } where 0 <= a and b == true
type Skipping { a: Int, b: Int, c: Int = 1 } where 0 <= a and b <= c

Skipping is Field {
  may read, build
  skip c
}

// Nor is a comparison with a constant to blame if the rule could be false without it.
data Either { a: Int, b: Int } where a < 0 or b <= highest
data Doubled { a: Int, b: Int } where a * 2 <= 1 and b <= highest

test "a rule isn't said to miss a constant if something else could have made it false" {
  expected: List<Text> = ["m:1: a: must meet …"]
  expect citations<Called>("a = 1\nb = 4\nc = 1") == expected
  expect citations<Mirrored>("a = 1\nb = 4\nc = 1") == expected
  expect citations<Flagged>("a = 1\nb = false") == expected
  expect citations<Skipping>("a = 1\nb = 4") == expected
  expect citations<Either>("a = 1\nb = 4") == expected
  expect citations<Doubled>("a = 1\nb = 1") == expected
}

data Waiting { a: Int, b: Int, other: Int } where a < b and b is ..=constants.highest

test "a pattern with a constant isn't judged before Stet has found its rule false" {
  expect messages<Waiting>("a = {each(1, 5)}, b = 4") == ["m:1: other: is missing"]
}
