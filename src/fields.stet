// Reads a value of any type from a file's tree, and writes it back, by going through the type's
// parts.
part collections

import arrays
import type_parts { Array, Each, Optional, Refused, Unmet }
import ./printer { Row, WriteError, Written }
import ./problems { Place, Problem }
import ./records { Part }
import ./rules
import ./scalars { Scalar }
import ./syntax { Entry, Value }
import ./tokens

pub trait Field: Owned reads, builds {
  // Returns none only if a problem has been reported. It may report one and still return a value,
  // which lets the rules of the record around it be checked too.
  internal read(value: Value, place: Place, edit problems: List<Problem>) -> Self? uses nothing

  // `depth` counts the blocks around the value.
  internal write(self, depth: Int) -> Written fails WriteError uses nothing

  // Says whether every value is written as a block, as a whole file has to be.
  internal is_block() -> Bool uses nothing { false }

  // Says whether `none` is one of its values.
  internal is_optional() -> Bool uses nothing { false }

  else "A method file can hold numbers, text, records, variants, optionals and collections."
}

pub fn read<T: Field>(value: Value, place: Place, edit problems: List<Problem>) -> T? {
  if value is :broken { return none }
  T.read(value, place, edit problems)
}

// Stops the build if no file could stand for a T.
pub const is_whole_file<T: Field>: Bool = check_whole_file<T>()

fn check_whole_file<T: Field>() -> Bool {
  if T.is_block() { return true }
  fail Refused { message: "A method file holds a record or a collection, so put this in a record." }
}

pub fn write<T: Field>(value: T, depth: Int) -> Written fails WriteError {
  Field.write(value, depth)
}

fn write_part<T: Field>(name: Str, value: T, depth: Int) -> Row fails WriteError {
  Row { key: if name.is_empty() { none } else { :word(name) }, value: write(value, depth) }
}

fn wrong_type(expected: Str, value: Value, place: Place) -> Problem {
  found = if value.text() is some(text) { tokens.quote(text) } else { `a { } block` }
  place.problem(:wrong_type, "expected {expected}, but found {found}")
}

fn read_word<T>(
  value: Value,
  expected: Str,
  place: Place,
  edit problems: List<Problem>,
  parse: fn(Str) -> T?,
) -> T? {
  parsed = if value.text() is some(text) { parse(text) } else { none }
  if parsed is none { problems.push(wrong_type(expected, value, place)) }
  parsed
}

fn entries_of(value: Value, place: Place, edit problems: List<Problem>) -> [Entry]? {
  from value

  if value is :block(entries) { return entries }
  problems.push(wrong_type(`a { } block`, value, place))
  none
}

every Scalar is Field {
  fn read(value: Value, place: Place, edit problems: List<Problem>) -> Self? {
    read_word(value, Self.expected, place, edit problems, text => Self.parse(text))
  }

  fn write(self, _depth: Int) -> Written fails WriteError {
    if not @reads_back() { fail :not_a_number }
    printer.word("{self}")
  }
}

every Decimal is Field {
  fn read(value: Value, place: Place, edit problems: List<Problem>) -> Self? {
    expected = "a number with at most {Self.places.with_noun("decimal place", "decimal places")}"
    read_word(value, expected, place, edit problems, text => Self.read(text))
  }

  fn write(self, _depth: Int) -> Written fails WriteError { :word(@text()) }
}

every FromText is Field {
  fn read(value: Value, place: Place, edit problems: List<Problem>) -> Self? {
    read_word(
      value,
      "a valid {Self.facts.name}",
      place,
      edit problems,
      text => FromText.read<Self>(text),
    )
  }

  fn write(self, _depth: Int) -> Written fails WriteError { printer.word("{self}") }
}

every wrapper of Field is Field {
  fn read(value: Value, place: Place, edit problems: List<Problem>) -> Self? {
    (Self { for _<F> => try read<F>(value, place, edit problems) }) catch Unmet(unmet) {
      problems.push(rules.unmet(Self.facts.rules[unmet.rule], place))
      none
    }
  }

  fn is_optional() -> Bool {
    for _<F> in Self {
      if F.is_optional() { return true }
    }

    false
  }

  fn write(self, depth: Int) -> Written fails WriteError {
    for part in Self { return write(self[part], depth) }
    panic("a wrapper has one part")
  }

  fn is_block() -> Bool {
    for _<F> in Self {
      if F.is_block() { return true }
    }

    false
  }
}

every record of Field is Field {
  fn read(value: Value, place: Place, edit problems: List<Problem>) -> Self? {
    entries = try entries_of(value, place, edit problems)
    var parts = List<Part>()
    for part in Self { parts.push(Part { name: part.name, index: part.index }) }
    records.refuse_strays(parts, entries, place, edit problems)

    // Every field is read before any is unwrapped, so that one problem doesn't hide the next.
    var slots = Each<Self, Optional> {
      for part<F> => read_part<F>(parts[part.index], part.default(), entries, place, edit problems)
    }

    (Self { for part => try slots[part].take() }) catch Unmet(unmet) {
      problems.push(rules.unmet(Self.facts.rules[unmet.rule], place))
      none
    }
  }

  fn write(self, depth: Int) -> Written fails WriteError {
    inner = printer.inside(depth)
    var rows = List<Row>()
    for part in Self { rows.push(write_part(part.name, self[part], inner)) }
    :block(rows)
  }

  fn is_block() -> Bool { true }
}

fn read_part<T: Field>(
  part: Part,
  take default: T?,
  entries: [Entry],
  record: Place,
  edit problems: List<Problem>,
) -> T? {
  given = part.entries_in(entries)
  [first, ..] = given else {
    if records.has_gap(entries) { return none }
    if default is not none { return default }
    place = part.place_in(record, record.line)
    if T.is_optional() { return read<T>(:word("none"), place, edit problems) }
    problems.push(place.problem(:missing_field, "is missing"))
    return none
  }

  found = read<T>(first.value, part.place_in(record, first.line), edit problems)
  for again in given[1..] {
    place = part.place_in(record, again.line)
    problems.push(place.problem(:duplicate, "is already given at {first.line}"))
    _ = read<T>(again.value, place, edit problems)
  }

  found
}

// A case that holds nothing is its name. Any other is `{ name = value }`, where several values go
// in a block, as a record's do.
every variant of Field is Field {
  fn read(value: Value, place: Place, edit problems: List<Problem>) -> Self? {
    var choices = List<Text>()
    for case in Self {
      if case.size == 0 {
        if value.text() == case.name { return case { for _ => panic("the case holds nothing") } }
        choices.push(copy case.name)
        continue
      }

      choices.push("\{ {case.name} = … }")
      :block([entry]) = value else continue
      if entry.key?.text() != case.name { continue }
      here = place.of_field(case.name, entry.line)
      if case.size == 1 {
        return case { for _<F> => try read<F>(entry.value, here, edit problems) }
      }

      if entry.value is :broken { return none }

      entries = try entries_of(entry.value, here, edit problems)
      var parts = List<Part>()
      for part in case { parts.push(Part { name: part.name, index: part.index }) }
      records.refuse_strays(parts, entries, here, edit problems)
      return case {
        for part<F> => read_part<F>(parts[part.index], none, entries, here, edit problems) else {
          // The case can't be built now, but its other values may have problems too.
          for later<G> in case {
            if later.index > part.index {
              _ = read_part<G>(parts[later.index], none, entries, here, edit problems)
            }
          }

          return none
        }
      }
    }

    if value is :block(entries) and records.has_gap(entries) { return none }
    problems.push(wrong_type(choices.join(" or "), value, place))
    none
  }

  fn write(self, depth: Int) -> Written fails WriteError {
    match self {
      for case(values) => {
        if case.size == 0 { return printer.word(case.name) }
        inner = printer.inside(depth)
        var rows = List<Row>()
        for part in case {
          if case.size == 1 { return :block([write_part(case.name, values[part], inner)]) }
          rows.push(write_part(part.name, values[part], printer.inside(inner)))
        }

        :block([Row { key: :word(case.name), value: :block(rows) }])
      }
    }
  }
}
