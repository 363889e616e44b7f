// Units, and exact conversion between those that measure the same thing.
import decimal

pub type Dimension = relative_mass | mass | time

type Factor = Int where 1 <= it <= 1000

// `size` is in the smallest unit of the same dimension. A symbol comes before any that it ends
// with, since the first that matches is taken.
pub table Unit | symbol: Str | dimension: Dimension | size: Factor {
  ppm          | "ppm"       | :relative_mass       | 1
  millidaltons | "mDa"       | :mass                | 1
  daltons      | "Da"        | :mass                | 1000
  seconds      | "s"         | :time                | 1
  minutes      | "min"       | :time                | 60
}

pub type Mismatch =
  // The text isn't a number and then a unit of the right dimension.
  | unexpected
  // One of the two units is ppm and the other a mass, so the answer depends on the ion.
  | needs_mass

// Splits "5 ppm" or "5ppm" into its number and its unit.
pub fn split(text: Str) -> (Str, Unit)? {
  claim if result is some((_, unit)) { text.ends_with(unit.symbol) }
  claim every unit: Unit {
    if text.ends_with(unit.symbol) { result is not none }
  }

  claim if text.ends_with("mDa") { result is some((_, :millidaltons)) }

  for unit in Unit.all {
    if text.strip_suffix(unit.symbol) is some(number) { return (number.trim_end(), unit) }
  }

  none
}

// Only what's written in ppm may fill a field in ppm, and only a mass may fill a field of mass.
// Neither may fill anything else.
pub spec fn may_fill(text: Str, wanted: Unit) -> Bool {
  text.ends_with("ppm") == (wanted is :ppm)
    and text.ends_with("Da") == (wanted is :millidaltons | :daltons)
}

// Returns how many of the unit `wanted` the text stands for, as a number's text.
pub fn amount_in(text: Str, wanted: Unit) -> Text fails Mismatch {
  // A tolerance in ppm never becomes any other kind, and no other kind becomes one in ppm.
  claim if succeeds { text.ends_with("ppm") == (wanted is :ppm) }

  // A mass is only ever read from a mass, and never as anything else.
  claim if succeeds { text.ends_with("Da") == (wanted is :millidaltons | :daltons) }

  // A number in the field's own unit is accepted as it's written.
  claim if split(text) is some((number, unit)) and unit == wanted and is_number(number) {
    succeeds and result == number
  }

  (number, unit) = split(text) else fail :unexpected
  if not is_number(number) { fail :unexpected }
  if unit == wanted { return copy number }
  check_converts(unit, wanted)
  scaled(number, unit.size, wanted.size)
}

fn check_converts(unit: Unit, wanted: Unit) fails Mismatch {
  if unit.dimension == wanted.dimension { return }
  if unit.dimension is :time or wanted.dimension is :time { fail :unexpected }
  fail :needs_mass
}

// Returns the unit that a table's heading gives, over a field whose unit is `wanted`.
pub fn of_heading(symbol: Str, wanted: Unit) -> Unit fails Mismatch {
  // A column in ppm is only ever for a field in ppm, and a column of mass for a field of mass.
  claim if succeeds {
    result.symbol == symbol
      and (symbol == "ppm") == (wanted is :ppm)
      and (symbol == "mDa" or symbol == "Da") == (wanted is :millidaltons | :daltons)
  }

  claim if symbol == wanted.symbol { succeeds }

  unit = Unit.all.first_where(known => known.symbol == symbol) else fail :unexpected
  check_converts(unit, wanted)
  unit
}

// Returns a cell as it would be typed, under a heading that gives this unit.
pub fn with_unit(cell: Str, unit: Unit) -> Text {
  // A cell that's in ppm or a mass is never given another unit.
  claim if cell.ends_with("ppm") or cell.ends_with("Da") { result == cell }

  if is_number(cell) { "{cell} {unit.symbol}" } else { cell }
}

fn is_number(text: Str) -> Bool {
  decimal.split(text) is not none or text.bytes.to_inf_or_nan() is not none
}

// A quotient that never ends is cut off after this many more digits, far beyond what a float holds.
// A whole number or a Decimal refuses it, as it does anything that would have to be rounded.
const quotient_digits = 40

// Returns `number * times / over`. It works on the digits, since floats would round twice: 4.1 min
// would be 245.99999999999997 s, and miss a range that starts at 246.
fn scaled(number: Str, times: Factor, over: Factor) -> Text {
  written = decimal.split(number) else return copy number  // An infinity is the same in any unit.
  (digits, exponent) = written.significant()
  quotient = divided(multiplied(digits, times) + "0".repeat(quotient_digits), over)
  "{if written.is_negative { "-" } else { "" }}{quotient}e{exponent - quotient_digits}"
}

fn multiplied(digits: Str, factor: Factor) -> Text {
  var product = List<u8>(), carry = 0
  for digit in reverse digits.bytes {
    sum = (Int(digit) - '0') * factor + carry
    product.push(u8(sum % 10 + '0'))
    carry = sum / 10
  }

  "{carry}{product.reversed().utf8_lossy()}"
}

fn divided(digits: Str, divisor: Factor) -> Text {
  var quotient = "", remainder = 0
  for digit in digits.bytes {
    part = remainder * 10 + (Int(digit) - '0')
    quotient.add_int(part / divisor)
    remainder = part % divisor
  }

  quotient
}

// Says what's wrong, given what was found in words, such as `"5 ppm"`. `lead` comes before the
// units that would do.
pub fn Mismatch.explain(self, found: Str, wanted: Unit, lead: Str = "a number and then") -> Text {
  symbols = Unit.all.filter(unit => unit.dimension == wanted.dimension).map(unit => unit.symbol)
  expected = "expected {lead} {symbols.join(" or ")}, but found {found}"
  match self {
    :unexpected => expected
    :needs_mass => "{expected}, and converting that needs a mass"
  }
}
