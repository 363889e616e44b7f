import methodfile
import time
import ./helpers { loaded, messages, refusal, summary, value }

data Charges { low: Int, high: Int = 3 }
data Method { name: Text, charges: Charges, is_centroided: Bool = true }

test "fields come in any order, and those with defaults may be left out" {
  expect loaded<Method>("charges = \{ low = 1 }\nname = Plasma lipids")
    == Method { name: "Plasma lipids", charges: Charges { low: 1 } }
}

test "every problem is reported at once, in the order of the lines" {
  text = """
    is_centroided = yes
    charges = \{
      high = 2.5
      hihg = 2
      high = many
    }
    lipids
    """
  expect messages<Method>(text) == [
    `m:1: name: is missing`,
    `m:1: is_centroided: expected true or false, but found "yes"`,
    `m:2: charges.low: is missing`,
    `m:3: charges.high: expected a whole number, but found "2.5"`,
    `m:4: charges: "hihg" isn't a field here, where there's low, high`,
    `m:5: charges.high: is already given at m:3`,
    `m:5: charges.high: expected a whole number, but found "many"`,
    "m:7: expected a field, as in `name = value`",
  ]
}

test "a line that can't be parsed is one problem, and hides no other" {
  expect summary<Method>("name = \"open\ncharges = 2") == ["m:1  syntax", "m:2 charges wrong_type"]
}

test "an empty file has no line to cite" {
  expect loaded<Method>("") fails :empty("m")
  expect summary<Charges>("\n") == ["m:1 low missing_field"]
}

test "a file saved on Windows loads" {
  expect loaded<Charges>("\u{feff}low = 1\r\nhigh = 2\r\n") == Charges { low: 1, high: 2 }
}

test "a whole number has to fit its type" {
  expect value<Int>(each("2", "+2", "2.0", "0.2e1")) == 2
  expect value<Int>("-9223372036854775808") == Int.min_value()
  expect value<u64>("18446744073709551615") == 0xffff_ffff_ffff_ffff
  expect refusal<Int>(each("9223372036854775808", "1e99999999999", "inf", "2+")) != ""
  expect refusal<u8>("256") == `expected a whole number from 0 to 255, but found "256"`
}

test "an i128 is a whole number like any other" {
  expect value<i128>(each("1e3", "+1000.0")) == 1000
  expect value<i128>("-170141183460469231731687303715884105728") == i128.min_value()
  expect value<i128>("1e38") == 100_000_000_000_000_000_000_000_000_000_000_000_000
  written = each("170141183460469231731687303715884105728", "1e39", "0.5")
  expect refusal<i128>(written)
    == "expected a whole number that fits in 128 bits, but found \"{written}\""
}

test "a float may be infinite, but not a NaN or too large" {
  expect value<F64>("-inf") == -F64.infinity() and value<F32>("0.1") == 0.1
  expect refusal<F64>(each("nan", "1e999")) != "" and refusal<F32>("1e39") != ""
}

type Shift = Decimal(3)

test "a Decimal is never rounded" {
  expect value<Shift>("1.007") == 1.007
  expect refusal<Shift>("1.0073").starts_with("expected a number with at most 3 decimal places")
}

test "a type that reads its own text is asked to" {
  expect "{value<time.Date>("2027-01-07")}" == "2027-01-07"
  expect refusal<time.Date>("Monday") == `expected a valid Date, but found "Monday"`
}

type Odd = Int where it % 2 == 1, "must be odd"
type Sealed { low: Int, high: Int } where low * 2 <= high
Sealed is methodfile.Field { may read, build }

test "a type's own conditions can't be got round" {
  expect refusal<Odd>("2") == "must be odd"
  expect loaded<Sealed>("low = 1, high = 2").high == 2
  expect messages<Sealed>("low = 2, high = 3") == ["m:1: low: must meet `low * 2 <= high`"]
}

table Mode | sign: Int {
  positive | 1
  negative | -1
}

type Cached { hits: Int = 7, mode: Mode, name: Frozen<Text> }

Cached is methodfile.Field {
  may read, build
  skip hits
}

test "a field that its type's line skips is neither read nor written" {
  cached = loaded<Cached>("name = a, mode = negative")
  expect cached.hits == 7 and cached.mode.sign == -1
  expect methodfile.to_text(cached) == "mode = negative\nname = a\n"
  expect summary<Cached>("name = a, mode = negative, hits = 1") == ["m:1  unknown_field"]
}

test "a Char takes one character, and doesn't drop the rest" {
  expect value<Char>("µ") == 'µ'
  expect refusal<Char>(each("ab", `""`)).starts_with("expected one character")
}
