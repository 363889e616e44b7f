// The types whose values are one word of a file.
import decimal { Unbounded }
import ./amounts { Amount }

pub trait Scalar: Owned + Shown {
  // Completes "expected …".
  const expected: Str
  const is_number: Bool = true
  parse(text: Str) -> Self? uses nothing

  // Says whether text that `parse` refuses is too large. That's needless if `expected` has the
  // limits.
  is_too_large(_text: Str) -> Bool uses nothing { false }

  // Says whether `parse` gives this value back from its text.
  reads_back(self) -> Bool uses nothing { true }

  // Returns the number that a condition would compare, if the type has one.
  amount(text: Str) -> Amount? uses nothing {
    if Self.is_number { amounts.exact(text) } else { none }
  }
}

Text is Scalar {
  expected = "text"
  is_number = false
  fn parse(text: Str) -> Text? { copy text }
}

Char is Scalar {
  expected = "one character"
  is_number = false

  fn parse(text: Str) -> Char? {
    if text.char_list() is [char] { char } else { none }
  }

  fn amount(text: Str) -> Amount? { :exact(Unbounded.of_int(Int(try Scalar.parse<Char>(text)))) }
}

Bool is Scalar {
  expected = "true or false"
  is_number = false
  fn parse(text: Str) -> Bool? {
    match text {
      "true" => true
      "false" => false
      else => none
    }
  }
}

// A NaN is refused, since it isn't in any range, and makes every later comparison false.
fn infinity(text: Str) -> F64? {
  number = try text.bytes.to_inf_or_nan()
  if number.is_nan() { none } else { number }
}

F64 is Scalar {
  expected = "a number"
  fn parse(text: Str) -> F64? { text.to_float() else infinity(text) }
  fn is_too_large(text: Str) -> Bool { decimal.split(text) is not none }
  fn amount(text: Str) -> Amount? { :double(try Scalar.parse<F64>(text)) }
  fn reads_back(self) -> Bool { not @is_nan() }
}

F32 is Scalar {
  expected = "a number"
  fn parse(text: Str) -> F32? { text.to_f32() else F32(try infinity(text)) }
  fn is_too_large(text: Str) -> Bool { decimal.split(text) is not none }
  fn amount(text: Str) -> Amount? { :single(try Scalar.parse<F32>(text)) }
  fn reads_back(self) -> Bool { not @is_nan() }
}

// Reads a whole number however it's spelled, so 2, +2, 2.0 and 0.2e1 are the same.
fn whole(text: Str) -> i128? {
  written = try decimal.split(text)
  (digits, zeros) = written.significant()
  if digits.is_empty() { return 0 }

  // No type here has more digits than this, and a huge exponent mustn't be written out.
  if zeros < 0 or zeros > 39 { return none }
  sign = if written.is_negative { "-" } else { "" }
  i128.parse("{sign}{digits}{"0".repeat(zeros)}") catch _ { none }
}

Int is Scalar {
  expected = "a whole number"
  fn parse(text: Str) -> Int? { Int.of(try whole(text)) }

  fn is_too_large(text: Str) -> Bool {
    amounts.is_beyond(text, Unbounded.of_int(Int.min_value()), Unbounded.of_int(Int.max_value()))
  }
}

i8 is Scalar {
  expected = "a whole number from -128 to 127"
  fn parse(text: Str) -> i8? { i8.of(try whole(text)) }
}

i16 is Scalar {
  expected = "a whole number from -32768 to 32767"
  fn parse(text: Str) -> i16? { i16.of(try whole(text)) }
}

i32 is Scalar {
  expected = "a whole number from -2147483648 to 2147483647"
  fn parse(text: Str) -> i32? { i32.of(try whole(text)) }
}

i128 is Scalar {
  expected = "a whole number that fits in 128 bits"
  fn parse(text: Str) -> i128? { whole(text) }
}

u8 is Scalar {
  expected = "a whole number from 0 to 255"
  fn parse(text: Str) -> u8? { u8.of(try whole(text)) }
}

u16 is Scalar {
  expected = "a whole number from 0 to 65535"
  fn parse(text: Str) -> u16? { u16.of(try whole(text)) }
}

u32 is Scalar {
  expected = "a whole number from 0 to 4294967295"
  fn parse(text: Str) -> u32? { u32.of(try whole(text)) }
}

u64 is Scalar {
  expected = "a whole number from 0 to 18446744073709551615"
  fn parse(text: Str) -> u64? { u64.of(try whole(text)) }
}
