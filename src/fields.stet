// Reads a value of any type from a file's tree, and writes it back, by going through the type's
// parts.
//
// The first block that fits a type answers for it, so words has to come before the blocks for
// shapes.
part fields/words, fields/wrappers, fields/records, fields/variants
part fields/optionals, fields/collections

import decimal { Unbounded }
import type_parts { Array, Each, Optional, Refused, Unmet }
import ./amounts { Amount }
import ./printer { Row, WriteError, Written }
import ./problems { Place, Problem }
import ./records { Part }
import ./rules { Measure }
import ./scalars { Scalar }
import ./shapes { Member, Shape }
import ./slips
import ./source
import ./spelling
import ./syntax
import ./tables
import ./tokens
import ./tree { Entry, Value }
import ./units { Unit }

// The little about a type that decides how it's read. Only a `number`, which has no unit yet, may
// be given one. An `optional` may be left out, and a `block` may be a whole file.
//
// A Shape can't do this job. It doesn't tell a number from text, and it lists a type's parts, which
// is too slow to do for each value. It's for the steps before reading, which have no type to ask.
type Form = number | optional | block | other

// Call the functions `read`, `write`, `measure` and `shape` below, and not these members, which
// know nothing of units.
pub trait Field: Owned reads, builds {
  // A number type's line gives this to say what it counts.
  const unit: Unit? = none

  // Returns none only if a problem has been reported. It may report one and still return a value,
  // which lets the rules of the record around it be checked too.
  internal read(value: Value, place: Place, edit problems: List<Problem>) -> Self? uses nothing
    // No code gets round the check of a unit, wherever in a record the number is.
    proved require is_checked(value, Self.unit)
    // No problem is taken back, so if their number is unchanged, then none was found.
    claim problems.size >= (old problems).size

  // `depth` counts the blocks around the value.
  internal write(self, depth: Int) -> Written fails WriteError uses nothing

  // Returns the number at `path` in the value, such as `size`, even if the value is refused.
  internal measure(_value: Value, _path: [Str]) -> Measure? uses nothing {
    proved require is_checked(_value, Self.unit)

    none
  }

  internal form() -> Form uses nothing { :other }

  internal shape() -> Shape uses nothing { :word(none) }

  else "A method file can hold numbers, text, records, variants, optionals and collections."
}

// A type that has a unit is only given a number that's been put in that unit, from text that may
// fill it.
spec fn is_checked(value: Value, unit: Unit?) -> Bool {
  wanted = unit else return true
  value is :amount(_, converted_to, written)
    and converted_to == wanted
    and units.may_fill(written, wanted)
}

// Stops the build if T has a unit that would mean nothing, or that would hide another.
const unit_of<T: Field>: Unit? = checked_unit<T>()

fn checked_unit<T: Field>() -> Unit? {
  if T.unit is none or T.form() is :number { return T.unit }
  fail Refused { message: "Only a number that has no unit yet can be given one." }
}

pub fn read<T: Field>(value: Value, place: Place, edit problems: List<Problem>) -> T? {
  claim problems.size >= (old problems).size

  // It's the file's own text that has to be in a unit that fits.
  claim if T.unit is some(unit) and result is not none {
    value.text() is some(text) and units.may_fill(text, unit)
  }

  if value is :broken { return none }
  unit = unit_of<T> else return T.read(value, place, edit problems)
  amount = amount_of(value, unit) catch mismatch {
    problems.push(place.problem(:wrong_unit, mismatch.explain(describe(value), unit)))
    return none
  }

  T.read(amount, place, edit problems)
}

fn amount_of(value: Value, unit: Unit) -> Value fails units.Mismatch {
  written = value.text() else fail :unexpected
  :amount(units.amount_in(written, unit), unit, written)
}

// Stops the build if no file could stand for a T.
pub const is_whole_file<T: Field>: Bool = check_whole_file<T>()

fn check_whole_file<T: Field>() -> Bool {
  if T.form() is :block { return true }
  fail Refused { message: "A method file holds a record or a collection, so put this in a record." }
}

pub fn write<T: Field>(value: T, depth: Int) -> Written fails WriteError {
  written = Field.write(value, depth)
  unit = unit_of<T> else return written
  :word(number) = written else panic("a number is one word")
  :word("{number} {unit.symbol}")
}

fn write_part<T: Field>(name: Str, value: T, depth: Int) -> Row fails WriteError {
  Row { key: if name.is_empty() { none } else { :word(name) }, value: write(value, depth) }
}

pub fn shape<T: Field>() -> Shape {
  if unit_of<T> is some(unit) { :word(unit) } else { T.shape() }
}

fn member<T: Field>(name: Str, has_default: Bool) -> Member {
  Member {
    name,
    shape: :later(shape<T>),
    is_required: not has_default and T.form() is not :optional,
  }
}

fn measure<T: Field>(value: Value, path: [Str]) -> Measure? {
  unit = unit_of<T> else return T.measure(value, path) else measure_text(value, path)
  amount = amount_of(value, unit) catch _ { return none }  // `read` reports this.
  T.measure(amount, path)
}

// What isn't a number can't be compared here, but a message can still show it.
fn measure_text(value: Value, path: [Str]) -> Measure? {
  if not path.is_empty() { return none }
  Measure { amount: none, written: tokens.quote(try value.text()) }
}

// Measures a field's default as if the file had spelled it out.
fn measure_default<T: Field>(default: T, path: [Str]) -> Measure? {
  written = write(default, 0) catch _ { return none }
  var problems = List<Problem>()
  entries = syntax.parse(
    source.lines_of("", printer.print(:block([Row { value: written }]))),
    edit problems,
  )
  [entry] = entries else panic("one value was written")
  measure<T>(entry.value, path)
}

fn describe(value: Value) -> Text {
  if value is :amount(_, _, written) { return tokens.quote(written) }
  if value.text() is some(text) { tokens.quote(text) } else { `a { } block` }
}

fn wrong_type(expected: Str, value: Value, place: Place) -> Problem {
  in_unit = if value is :amount(_, unit, _) { " (in {unit.symbol})" } else { "" }
  place.problem(:wrong_type, "expected {expected}{in_unit}, but found {describe(value)}")
}

fn entries_of(value: Value, place: Place, edit problems: List<Problem>) -> [Entry]? {
  from value

  if value is :block(entries) { return entries }
  problems.push(wrong_type(`a { } block`, value, place))
  none
}

// Reads a value that has just one entry if it's a block. A gap there may be that entry or an extra
// one, so the value is refused, and only what's around the gap is checked.
fn read_around_gaps<T>(value: Value, read_whole: fn(Value) -> T?) -> T? {
  if value is :block(entries) and records.has_gap(entries) {
    others = entries.filter(entry => not entry.is_gap())
    if not others.is_empty() { _ = read_whole(:block(others)) }
    return none
  }

  read_whole(value)
}
