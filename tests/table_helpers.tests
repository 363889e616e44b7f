// The ticket's record, and ways to load it from the files that a test has put on its fake disk.
import grants
import methodfile { Daltons, Field, Millidaltons, Minutes, Ppm, Problem }

pub type Tolerance = relative(Ppm) | absolute(Millidaltons)
pub data Window { start: Minutes, end: Minutes } where 0 <= start < end

pub data Adduct {
  name: Text,
  shift: Daltons,
  charge: Int where 1 <= it <= 6 = 1,
  tolerance: Tolerance? = none,
  window: Window? = none,
}

pub data Method { adducts: List<Adduct> where not it.is_empty() }

pub const just_the_table = "adducts = \{\ninclude a.csv\n}"

pub fn load<T: Field>() -> T { methodfile.load<T>(grants.readable("lab"), "m") }

pub fn problems<T: Field>() -> List<Problem> {
  _ = load<T>() catch error {
    :refused(found) = error else panic("not a refusal: {error}")
    return found
  }

  []
}

pub fn messages<T: Field>() -> List<Text> { problems<T>().map(problem => "{problem}") }

// Returns each problem's file, line, field and kind.
pub fn summary<T: Field>() -> List<Text> {
  problems<T>().map(problem => "{problem.line} {problem.field} {problem.kind.name}")
}
