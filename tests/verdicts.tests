// A rule that's reported while another field is wrong is judged by this package, and not by Stet.
// The two have to agree, so each type here has one rule, and a field `other` to leave out.
import methodfile { Field }
import ./helpers { problems, summary }

fn expect_same_verdict<T: Field>(text: Str) {
  by_stet = summary<T>("{text}\nother = 1")
  expect problems<T>("{text}\nother = 1").all(problem => problem.kind is :unmet_rule)
  expect summary<T>(text) == ["m:1 other missing_field"] + by_stet
}

// No float is exactly this number.
const proton = "1.00727646677123456789"

// Returns a number that's the same as `proton` for some places, and then may differ.
fn near_proton() -> Text { "{proton[..each(2..=proton.size)]}{each("", "0", "4", "9")}" }

data SingleAtLeast { a: F32, other: Int } where a >= 1.00727646677123456789
data SingleAbove { a: F32, other: Int } where 1.00727646677123456789 < a
data SingleUnequal { a: F32, other: Int } where a != 1.00727646677123456789
data DoubleAtMost { a: F64, other: Int } where a <= 1.00727646677123456789
data DoubleBelow { a: F64, other: Int } where a < 1.00727646677123456789
data DoubleUnequal { a: F64, other: Int } where 1.00727646677123456789 != a

test "a float near a bound is judged as Stet judges it" {
  text = "a = {near_proton()}"
  expect_same_verdict<SingleAtLeast>(text)
  expect_same_verdict<SingleAbove>(text)
  expect_same_verdict<SingleUnequal>(text)
  expect_same_verdict<DoubleAtMost>(text)
  expect_same_verdict<DoubleBelow>(text)
  expect_same_verdict<DoubleUnequal>(text)
}

data Widths { a: F32, b: F64, other: Int } where a < b

test "floats of two widths are judged as Stet judges them, even if they're written alike" {
  number = near_proton()
  expect_same_verdict<Widths>("a = {number}, b = {number}")
}

type Real = F64 where not it.is_nan()
type Single = F32 where not it.is_nan()

test "any two floats are compared as Stet compares them" (a: Single, b: Real) {
  expect_same_verdict<Widths>("a = {a}, b = {b}")
}

data Closed { a: Int, other: Int } where a is -1..=2
data HalfOpen { a: Int, other: Int } where a is -1..2
data From { a: Int, other: Int } where a is 1..
data UpTo { a: Int, other: Int } where a is ..=1
data Either { a: Int, other: Int } where a is -3..=-2 | 0 | 2..4
data Neither { a: Int, other: Int } where a is not -2 | 0..=2
data Joined { a: Int, other: Int } where a is -2..=2 and a != 0 and a is not 2
data WithAt { a: Int, other: Int } where @a > 0 and @a < 3
data Waited { a: Duration, other: Int } where a is 1s..=2s

test "a range is judged as Stet judges it, however it's spelled" {
  text = "a = {each(-4..=4)}"
  expect_same_verdict<Closed>(text)
  expect_same_verdict<HalfOpen>(text)
  expect_same_verdict<From>(text)
  expect_same_verdict<UpTo>(text)
  expect_same_verdict<Either>(text)
  expect_same_verdict<Neither>(text)
  expect_same_verdict<Joined>(text)
  expect_same_verdict<WithAt>(text)
  expect_same_verdict<Waited>("{text} s")
}

data Letter { a: Char, other: Int } where 'a' <= a < 'µ'
data Sign { a: Char, other: Int } where a is '+' | '-' | '.' | '|' | '0'..='9'

test "a Char's range is judged as Stet judges it" {
  text = "a = {each("+", "-", ".", "|", "/", "0", "9", ":", "a", "z", "µ", "é")}"
  expect_same_verdict<Letter>(text)
  expect_same_verdict<Sign>(text)
}

data Pair { a: (Int, Int), other: Int } where 0 <= a.0 < a.1
data Array { a: [Int; 2], other: Int } where 0 <= a[0] < a[1]

test "values that go by their position are judged as Stet judges them" {
  text = "a = \{ {each(-1..=1)}, {each(-1..=1)} }"
  expect_same_verdict<Pair>(text)
  expect_same_verdict<Array>(text)
}

data Counted { a: List<Int>, b: Int, other: Int } where a.size is 1..=2
data Filled { a: List<Int>, b: Int, other: Int } where not a.is_empty() and b > 0
data Led { a: List<Int>, b: Int, other: Int } where a.size > 0 and a[0] <= b

test "sizes are judged as Stet judges them" {
  text = "a = \{ {"1, ".repeat(each(0..=3))}}, b = {each(0, 1)}"
  expect_same_verdict<Counted>(text)
  expect_same_verdict<Filled>(text)
  expect_same_verdict<Led>(text)
}

// These can't be judged from the file alone, or not in every case.
fn expect_no_false_verdict<T: Field>(text: Str) {
  by_stet = summary<T>("{text}\nother = 1")
  expect summary<T>(text)[1..].size <= by_stet.size
}

const highest = 2

data Alternative { a: Int, other: Int } where a is 1..=2 and a > 1 or a is -1
data ToConstant { a: Int, other: Int } where a is -3 | 0..=verdicts.highest
data NotConstant { a: Int, other: Int } where a is not -3 | 0..=verdicts.highest
data Negated { a: Int, other: Int } where not (a is 1..=2 and a > 1)
data Conditional { a: Int, other: Int } where if a > 0 { a > 1 and a < 3 and a != 0 } else { true }
data Spaced { a: Char, other: Int } where a is ' ' | '\'' | '0'..='3'

test "a rule that can't be judged from the file isn't said to be broken when it holds" {
  number = each(-4..=4)
  expect_no_false_verdict<Alternative>("a = {number}")
  expect_no_false_verdict<ToConstant>("a = {number}")
  expect_no_false_verdict<NotConstant>("a = {number}")
  expect_no_false_verdict<Negated>("a = {number}")
  expect_no_false_verdict<Conditional>("a = {number}")
  expect_no_false_verdict<Spaced>("a = {each(`" "`, "'", "0", "4")}")
}

data Keyed { a: Map<Int, Int>, other: Int } where a[0] <= 1
data Indexed { a: List<Int>, size: Int, other: Int } where a[size] <= 1

test "in a rule, a key or a field's name isn't taken for a position or a size" {
  expect_no_false_verdict<Keyed>(`a = { 1 = 5, 0 = 1 }`)
  expect_no_false_verdict<Indexed>(`a = { 1, 1 }, size = 0`)
}

data SecondOfPair { a: (Int, Int), other: Int } where a.1 > 0
data SecondOfArray { a: [Int; 2], other: Int } where a[1] > 0

test "no position is judged if entries before it may have been lost" {
  text = `a = { include gone, -1 }, other = 1`
  expect summary<Pair>(text) == ["m:1  include"] and summary<Array>(text) == ["m:1  include"]
  expect summary<SecondOfPair>(text) == ["m:1  include"]
  expect summary<SecondOfArray>(text) == ["m:1  include"]
}

data Opened { a: Int, b: Bool, other: Int } where (b and a < 3 and b) == b
data Closing { a: Int, b: Bool, other: Int } where b == (a > 1 and a < 3 and a != 0)
data Sorted { a: Text, b: Text, other: Int } where a < b

test "a comparison in brackets isn't taken for the rule, nor text for a number" {
  expect_no_false_verdict<Opened>("a = 4, b = false")
  expect_no_false_verdict<Closing>("a = 4, b = false")
  expect_no_false_verdict<Sorted>("a = 10, b = 9")
}
