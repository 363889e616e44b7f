// A rule that's reported while another field is wrong is judged by this package, and not by Stet.
// The two have to agree, so each type here has one rule, and a field `other` to leave out.
import methodfile { Field }
import ./helpers { problems, summary }

fn expect_same_verdict<T: Field>(text: Str) {
  by_stet = summary<T>("{text}\nother = 1")
  expect problems<T>("{text}\nother = 1").all(problem => problem.kind is :unmet_rule)
  expect summary<T>(text) == ["1 other missing_field"] + by_stet
}

// No float is exactly this number.
const proton = "1.00727646677123456789"

// Returns a number that's the same as `proton` for some places, and then may differ.
fn near_proton() -> Text { "{proton[..each(2..=proton.size)]}{each("", "0", "4", "9")}" }

data SingleAtLeast { a: F32, other: Int } where a >= 1.00727646677123456789
data SingleAbove { a: F32, other: Int } where 1.00727646677123456789 < a
data SingleUnequal { a: F32, other: Int } where a != 1.00727646677123456789
data DoubleAtMost { a: F64, other: Int } where a <= 1.00727646677123456789
data DoubleBelow { a: F64, other: Int } where a < 1.00727646677123456789
data DoubleUnequal { a: F64, other: Int } where 1.00727646677123456789 != a

test "a float near a bound is judged as Stet judges it" {
  text = "a = {near_proton()}"
  expect_same_verdict<SingleAtLeast>(text)
  expect_same_verdict<SingleAbove>(text)
  expect_same_verdict<SingleUnequal>(text)
  expect_same_verdict<DoubleAtMost>(text)
  expect_same_verdict<DoubleBelow>(text)
  expect_same_verdict<DoubleUnequal>(text)
}

data Widths { a: F32, b: F64, other: Int } where a < b

test "so are floats of two widths, which differ even if they're written alike" {
  number = near_proton()
  expect_same_verdict<Widths>("a = {number}, b = {number}")
}

type Real = F64 where not it.is_nan()
type Single = F32 where not it.is_nan()

test "so are any two floats" (a: Single, b: Real) {
  expect_same_verdict<Widths>("a = {a}, b = {b}")
}
