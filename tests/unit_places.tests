// A unit is checked, converted and written in every place where a type can hold a number.
import methodfile { Daltons, Field, Millidaltons, Minutes, Ppm, Seconds }
import ./helpers { One, loaded, problems }

// These are whole numbers, since a float can't be a key.
type WholePpm = distinct Int
WholePpm is Field { unit = :ppm }
type WholeMillidaltons = distinct Int
WholeMillidaltons is Field { unit = :millidaltons }

type Case<T: Owned> = alone(T) | named(low: T, high: T) | paired(T, T)

data Everywhere<T: Owned + Key> {
  field: T,
  record: One<T>,
  optional: T?,
  twice: T??,
  boxed: Box<T>,
  frozen: Frozen<T>,
  tuple: (T, T),
  list: List<T>,
  set: Set<T>,
  array: [T; 2],
  map: Map<T, T>,
  by_block: Map<(T, T), List<T>>,
  cases: List<Case<T>>,
}

// Each _ stands for a unit. This is laid out as `to_text` does it.
const everywhere = """
  field = 1 _
  record = \{ x = 2 _ }
  optional = 3 _
  twice = \{ 4 _ }
  boxed = 5 _
  frozen = 6 _
  tuple = \{ 7 _, 8 _ }
  list = \{ 9 _ }
  set = \{ 10 _ }
  array = \{ 11 _, 12 _ }
  map = \{ 13 _ = 14 _ }
  by_block = \{
    \{ 15 _, 16 _ } = \{ 17 _ }
  }
  cases = \{
    \{ alone = 18 _ }
    \{
      named = \{ low = 19 _, high = 20 _ }
    }
    \{
      paired = \{ 21 _, 22 _ }
    }
  }

  """

const places = 22

// Fills in the units, which are counted from 1.
fn with_units(unit_at: fn(Int) -> Text) -> Text {
  var text = ""
  for index, piece in everywhere.split_text(" _").list() {
    if index > 0 { text.add(" {unit_at(index)}") }
    text.add(piece)
  }

  text
}

fn kinds<T: Field>(text: Str) -> List<methodfile.Kind> {
  problems<T>(text).map(problem => problem.kind)
}

test "every place reads its own unit, and writes it" {
  in_ppm = with_units(_ => "ppm")
  expect methodfile.to_text(loaded<Everywhere<WholePpm>>(in_ppm)) == in_ppm
  in_mda = with_units(_ => "mDa")
  expect methodfile.to_text(loaded<Everywhere<WholeMillidaltons>>(in_mda)) == in_mda
}

test "every place converts a unit that needs no mass" {
  converted = loaded<Everywhere<WholeMillidaltons>>(with_units(_ => "Da"))
  expect methodfile.to_text(converted) == with_units(_ => "mDa").replace(" mDa", "000 mDa")
}

test "no place for millidaltons takes ppm, or a number alone" {
  (place, wrong) = (each(1..=places), each("ppm", ""))
  text = with_units(at => if at == place { wrong } else { "mDa" })
  expect kinds<Everywhere<WholeMillidaltons>>(text) == [:wrong_unit]
}

test "no place for ppm takes a mass, or a number alone" {
  (place, wrong) = (each(1..=places), each("mDa", "Da", ""))
  text = with_units(at => if at == place { wrong } else { "ppm" })
  expect kinds<Everywhere<WholePpm>>(text) == [:wrong_unit]
}

test "a wrong unit is cited at its own line, wherever it is" {
  place = each(1..=places)
  text = with_units(at => if at == place { "mDa" } else { "ppm" })
  found = problems<Everywhere<WholePpm>>(text.replace(`{ `, "\{\n").replace(", ", "\n"))
  expect found is [problem] and problem.line.bytes().contains("mDa")
}

test "a wrong unit in one place hides none in another" {
  expect kinds<Everywhere<WholePpm>>(with_units(_ => "mDa")) == List.filled(places, :wrong_unit)
}

test "a field that's given again has its unit checked again" {
  expect kinds<One<Ppm>>("x = 5 ppm, x = 5 mDa") == [:duplicate, :wrong_unit]
}

test "each of the package's number types has the unit that it's named for" {
  expect methodfile.to_text((Ppm(1), Millidaltons(2), Daltons(3), Seconds(4), Minutes(5), 6s))
    == "1 ppm\n2 mDa\n3 Da\n4 s\n5 min\n6 s\n"
}

type RealPpm = Ppm where not F64(it).is_nan()
type RealMillidaltons = Millidaltons where not F64(it).is_nan()
type RealDaltons = Daltons where not F64(it).is_nan()
type RealSeconds = Seconds where not F64(it).is_nan()
type RealMinutes = Minutes where not F64(it).is_nan()

data Amounts {
  ppm: RealPpm,
  millidaltons: RealMillidaltons,
  daltons: RealDaltons,
  seconds: RealSeconds,
  minutes: RealMinutes,
}

test "any number in any unit reads back" (amounts: Amounts, by_name: Map<Text, Amounts>) {
  expect loaded<Amounts>(methodfile.to_text(amounts)) == amounts
  expect loaded<Map<Text, Amounts>>(methodfile.to_text(by_name)) == by_name
}

test "a number with a unit reads back from any place" (record: Everywhere<WholePpm>) {
  expect loaded<Everywhere<WholePpm>>(methodfile.to_text(record)) == record
}

test "the ends of a float's range read back with a unit" {
  number = each(F64.infinity(), -F64.infinity(), F64.max_value(), 5e-324, 0.1 + 0.2)
  amounts = (Ppm(number), Millidaltons(number), Daltons(number), Seconds(number), Minutes(number))
  expect loaded<(Ppm, Millidaltons, Daltons, Seconds, Minutes)>(methodfile.to_text(amounts))
    == amounts
}
