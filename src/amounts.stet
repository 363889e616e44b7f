// Compares numbers of any type as Stet's code would.
import decimal { Unbounded }

// A number that's written out in a condition is `exact`, until it's compared with a float.
pub type Amount = exact(Unbounded) | single(F32) | double(F64)

pub fn exact(text: Str) -> Amount? { :exact(try Unbounded.read(text)) }

// Says whether the text is a number that's outside `low..=high`, as an infinity always is.
pub fn is_beyond(text: Str, low: Unbounded, high: Unbounded) -> Bool {
  if text.bytes.to_inf_or_nan() is some(float) { return not float.is_nan() }
  number = Unbounded.read(text) else return false
  number.compare(low) < 0 or number.compare(high) > 0
}

// Returns -1, 0 or 1 as this is less than, equal to or greater than `other`.
pub fn Amount.compare(self, other: Amount) -> Int {
  claim -1 <= result <= 1

  if self is :exact(left) and other is :exact(right) { return left.compare(right) }
  (left, right) = (@float_beside(other), other.float_beside(self))
  if left < right { -1 } else if left > right { 1 } else { 0 }
}

// Stet rounds a written number to the type of the float that's beside it, and widens an F32.
fn Amount.float_beside(self, other: Amount) -> F64 {
  match self {
    :double(number) => number
    :single(number) => number
    :exact(number) => {
      rounded: F64? = if other is :single(_) { "{number}".to_f32() } else { number.float() }
      rounded else if number.is_negative { -F64.infinity() } else { F64.infinity() }
    }
  }
}
