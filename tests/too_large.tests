// A number that its field's type can't hold is told so, and isn't told anything that's untrue.
import methodfile { Field, Ppm, Seconds }
import ./helpers { One, refusal, summary }

type Shift = Decimal(6)

test "a number that's too large is told that, and not about its form" {
  sign = each("", "-")
  expect refusal<Duration>("{sign}1e20 s") == "\"{sign}1e20 s\" is too large for this field"
  expect refusal<Shift>("{sign}10000000000000")
    == "\"{sign}10000000000000\" is too large for this field"
  expect refusal<Int>("{sign}1e20") == "\"{sign}1e20\" is too large for this field"
  expect refusal<Ppm>("{sign}1e999 ppm") == "\"{sign}1e999 ppm\" is too large for this field"
  expect summary<One<Int>>("x = {sign}1e20") == ["m:1 x wrong_type"]
}

test "a number that's too fine is still told about its form" {
  expect refusal<Duration>("0.0000001 s")
    == `expected a Duration, which has at most 6 decimal places (in s), but found "0.0000001 s"`
  expect refusal<Int>("2.5") == `expected a whole number, but found "2.5"`
}

fn is_told_too_large<T: Field>(text: Str) -> Bool {
  refusal<T>(text) == "\"{text}\" is too large for this field"
}

// `fits` is the last number that the type holds on one side of 0, and `beyond` is past it.
fn expect_limit<T: Field>(fits: Str, beyond: Str) {
  expect refusal<T>(fits) == "" and is_told_too_large<T>(beyond)
}

type Whole = Decimal(0)
type Fine = Decimal(18)

test "too large starts just where each type ends" {
  expect_limit<Int>("9223372036854775807", "9223372036854775808")
  expect_limit<Int>("-9223372036854775808", "-9223372036854775809")
  expect_limit<Whole>("9223372036854775807", "9223372036854775808")
  expect_limit<Shift>("9223372036854.775807", "9223372036854.775808")
  expect_limit<Shift>("-9223372036854.775808", "-9223372036854.775809")
  expect_limit<Fine>("9.223372036854775807", "9.223372036854775808")
  sign = each("", "-")
  expect_limit<Duration>("{sign}1152921504606.846976 s", "{sign}1152921504606.846977 s")
  expect_limit<Duration>("{sign}19215358410 min", "{sign}19215358411 min")
  expect_limit<F32>("{sign}3.4028235e38", "{sign}3.4028236e38")
  expect_limit<F64>("{sign}1.7976931348623158e308", "{sign}1.7976931348623159e308")
  expect_limit<Seconds>("{sign}2e306 min", "{sign}3e306 min")
}

// `largest` is the highest power of ten that the type holds.
fn expect_told_by_size<T: Field>(number: Str, power: Int, largest: Int) {
  expect is_told_too_large<T>(number) == (power > largest)
}

type Power = Int where -400 <= it <= 1200

test "a number is called too large just if it is, however many digits it has" (
  power: Power,
  is_negative: Bool,
  zeros: u8,
) {
  sign = if is_negative { "-" } else { "" }
  for tried in [power, power % 40] {
    number = "{sign}1{each("", ".{"0".repeat(Int(zeros) + 1)}1")}e{tried}"
    expect_told_by_size<Int>(number, tried, 18)
    expect_told_by_size<Int?>(number, tried, 18)
    expect_told_by_size<Shift>(number, tried, 12)
    expect_told_by_size<Duration>("{number} s", tried, 12)
    expect_told_by_size<F32>(number, tried, 38)
    expect_told_by_size<Ppm>("{number} ppm", tried, 308)
  }
}

test "an endless exponent is too large, and so is an infinity in a type that has none" {
  number = each("1e99999999999999999999", "-1e99999999999999999999", "inf", "-inf")
  expect is_told_too_large<Int>(number) and is_told_too_large<Shift>(number)
  expect is_told_too_large<Duration>("{number} min")
  expect is_told_too_large<F64>(number) == not number.ends_with("inf")
}

test "what isn't a number isn't called too large" {
  text = each("nan", "many", "1e20x", `{ 1e20 }`)
  for message in [
    refusal<Int>(text),
    refusal<Shift>(text),
    refusal<F32>(text),
    refusal<F64>(text),
  ] {
    expect message.starts_with("expected")
  }
}

test "a number that's too large for a sized integer is told the type's limits" {
  expect refusal<i32>("1e20")
    == `expected a whole number from -2147483648 to 2147483647, but found "1e20"`
  expect refusal<i128>("1e99") == `expected a whole number that fits in 128 bits, but found "1e99"`
}
