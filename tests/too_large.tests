// A number that its field's type can't hold is told so, and isn't told anything that's untrue.
import methodfile { Ppm }
import ./helpers { One, refusal, summary }

type Shift = Decimal(6)

test "a number that's too large is told that, and not about its form" {
  sign = each("", "-")
  expect refusal<Duration>("{sign}1e20 s") == "\"{sign}1e20 s\" is too large for this field"
  expect refusal<Shift>("{sign}10000000000000")
    == "\"{sign}10000000000000\" is too large for this field"
  expect refusal<Int>("{sign}1e20") == "\"{sign}1e20\" is too large for this field"
  expect refusal<Ppm>("{sign}1e999 ppm") == "\"{sign}1e999 ppm\" is too large for this field"
  expect summary<One<Int>>("x = {sign}1e20") == ["1 x wrong_type"]
}

test "a number that's too fine is still told about its form" {
  expect refusal<Duration>("0.0000001 s")
    == `expected a Duration, which has at most 6 decimal places (in s), but found "0.0000001 s"`
  expect refusal<Int>("2.5") == `expected a whole number, but found "2.5"`
}
