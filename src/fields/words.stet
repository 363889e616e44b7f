// Numbers, text and the other types whose values are one word.
part of fields

// `is_too_large` is only asked about text that `parse` refuses.
fn read_word<T>(
  value: Value,
  expected: Str,
  place: Place,
  edit problems: List<Problem>,
  parse: fn(Str) -> T?,
  is_too_large: fn(Str) -> Bool,
) -> T? {
  if value.text() is some(text) {
    if parse(text) is some(parsed) { return parsed }
    if is_too_large(text) {
      problems.push(place.problem(:wrong_type, "{describe(value)} is too large for this field"))
      return none
    }
  }

  problems.push(wrong_type(expected, value, place))
  none
}

// `number` is how a message shows the amount, unless it was written with a unit.
fn measure_number(value: Value, take amount: Amount, number: Str, path: [Str]) -> Measure? {
  if not path.is_empty() { return none }
  :amount(_, unit, written) = value else return Measure { amount, written: number }
  Measure { amount, written: tokens.shown(written), unit }
}

fn measure_exact(value: Value, path: [Str]) -> Measure? {
  text = try value.text()
  measure_number(value, try amounts.exact(text), text, path)
}

every Scalar is Field {
  fn read(value: Value, place: Place, edit problems: List<Problem>) -> Self? {
    read_word(
      value,
      Self.expected,
      place,
      edit problems,
      text => Self.parse(text),
      text => Self.is_too_large(text),
    )
  }

  fn write(self, _depth: Int) -> Written fails WriteError {
    if not @reads_back() { fail :not_a_number }
    printer.word("{self}")
  }

  fn form() -> Form {
    if Self.is_number { :number } else { :other }
  }

  fn measure(value: Value, path: [Str]) -> Measure? {
    text = try value.text()
    if Self.is_number {
      number = if Self.parse(text) is some(parsed) { "{parsed}" } else { text }
      return measure_number(value, try Self.amount(text), number, path)
    }

    match path {
      [] => Measure { amount: try Self.amount(text), written: tokens.quote(text) }
      ["size"] => rules.count(text.size)
      ["char_count()"] => rules.count(text.char_count())
      else => none
    }
  }
}

// `low` and `high` count D's smallest units.
fn is_beyond_units<D: Decimal>(text: Str, low: Int, high: Int) -> Bool {
  amounts.is_beyond(text, Unbounded.of(D.units(low)), Unbounded.of(D.units(high)))
}

every Decimal is Field {
  fn read(value: Value, place: Place, edit problems: List<Problem>) -> Self? {
    expected = "a number with at most {Self.places.with_noun("decimal place", "decimal places")}"
    read_word(
      value,
      expected,
      place,
      edit problems,
      text => Self.read(text),
      text => is_beyond_units<Self>(text, Int.min_value(), Int.max_value()),
    )
  }

  fn write(self, _depth: Int) -> Written fails WriteError { :word(@text()) }

  fn form() -> Form { :number }

  fn measure(value: Value, path: [Str]) -> Measure? { measure_exact(value, path) }
}

// A Duration is a number of seconds with this many places, and arithmetic stops at the longest.
type DecimalSeconds = Decimal(6)
const most_micros = Duration.from_seconds(Int.max_value()).micros()

Duration is Field {
  unit = :seconds

  fn read(value: Value, place: Place, edit problems: List<Problem>) -> Duration? {
    read_word(
      value,
      "a Duration, which has at most 6 decimal places",
      place,
      edit problems,
      seconds => Duration.checked_from_micros(try decimal.read(seconds, 6)),
      seconds => is_beyond_units<DecimalSeconds>(seconds, -most_micros, most_micros),
    )
  }

  fn write(self, _depth: Int) -> Written fails WriteError {
    :word(decimal.text(@micros(), 6).without_trailing_zeros())
  }

  fn form() -> Form { :number }

  fn measure(value: Value, path: [Str]) -> Measure? { measure_exact(value, path) }
}

every FromText is Field {
  fn read(value: Value, place: Place, edit problems: List<Problem>) -> Self? {
    read_word(
      value,
      "a valid {Self.facts.name}",
      place,
      edit problems,
      text => FromText.read<Self>(text),
      _ => false,
    )
  }

  // The type needn't have `==`, so what it reads back is compared by its text.
  fn write(self, _depth: Int) -> Written fails WriteError {
    text = "{self}"
    if FromText.read<Self>(text) is some(again) and "{again}" == text { return printer.word(text) }
    fail :not_read_back(copy Self.facts.name)
  }
}
