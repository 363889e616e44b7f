// A record whose rows have nested values, and a way to write a table for it.
import methodfile { Daltons, Millidaltons, Minutes, Ppm }
import ./helpers { put }

pub type Tolerance = relative(Ppm) | absolute(Millidaltons)
pub data Window { start: Minutes, end: Minutes } where 0 <= start < end

pub data Adduct {
  name: Text,
  shift: Daltons,
  charge: Int where 1 <= it <= 6 = 1,
  tolerance: Tolerance? = none,
  window: Window? = none,
}

pub data Method { adducts: List<Adduct> where not it.is_empty() }

pub const just_the_table = "adducts = \{\ninclude a.csv\n}"

// Writes the table as a.csv, and the method that includes it as m.
pub fn put_table(table: [u8], method: Str = just_the_table) {
  put("a.csv", table)
  put("m", method)
}
