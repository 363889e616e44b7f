// Reads a value of any type from a file's tree, by going through the type's parts.
import type_parts { Each, Optional, Unmet }
import ./problems { Place, Problem }
import ./records
import ./rules
import ./scalars { Scalar }
import ./syntax { Entry, Value }
import ./tokens

pub trait Field: Owned reads, builds {
  // Returns none only if a problem has been reported. It may report one and still return a value,
  // which lets the rules of the record around it be checked too.
  internal read(value: Value, place: Place, edit problems: List<Problem>) -> Self? uses nothing

  else "A method file can hold numbers, text, records, variants, optionals and collections."
}

pub fn read<T: Field>(value: Value, place: Place, edit problems: List<Problem>) -> T? {
  if value is :broken { return none }
  T.read(value, place, edit problems)
}

fn wrong_type(expected: Str, value: Value, place: Place) -> Problem {
  found = if value.text() is some(text) { tokens.quote(text) } else { `a { } block` }
  place.problem(:wrong_type, "expected {expected}, but found {found}")
}

fn read_word<T>(
  value: Value,
  expected: Str,
  place: Place,
  edit problems: List<Problem>,
  parse: fn(Str) -> T?,
) -> T? {
  parsed = if value.text() is some(text) { parse(text) } else { none }
  if parsed is none { problems.push(wrong_type(expected, value, place)) }
  parsed
}

fn entries_of(value: Value, place: Place, edit problems: List<Problem>) -> [Entry]? {
  from value

  if value is :block(entries) { return entries }
  problems.push(wrong_type(`a { } block`, value, place))
  none
}

every Scalar is Field {
  fn read(value: Value, place: Place, edit problems: List<Problem>) -> Self? {
    read_word(value, Self.expected, place, edit problems, text => Self.parse(text))
  }
}

every Decimal is Field {
  fn read(value: Value, place: Place, edit problems: List<Problem>) -> Self? {
    expected = "a number with at most {Self.places.with_noun("decimal place", "decimal places")}"
    read_word(value, expected, place, edit problems, text => Self.read(text))
  }
}

every FromText is Field {
  fn read(value: Value, place: Place, edit problems: List<Problem>) -> Self? {
    read_word(
      value,
      "a valid {Self.facts.name}",
      place,
      edit problems,
      text => FromText.read<Self>(text),
    )
  }
}

every wrapper of Field is Field {
  fn read(value: Value, place: Place, edit problems: List<Problem>) -> Self? {
    (Self { for _<F> => try read<F>(value, place, edit problems) }) catch Unmet(unmet) {
      problems.push(rules.unmet(Self.facts.rules[unmet.rule], place))
      none
    }
  }
}

every record of Field is Field {
  fn read(value: Value, place: Place, edit problems: List<Problem>) -> Self? {
    entries = try entries_of(value, place, edit problems)
    var names = List<Str>()
    for part in Self { names.push(part.name) }
    records.refuse_strays(names, entries, place, edit problems)

    // Every field is read before any is unwrapped, so that one problem doesn't hide the next.
    var slots = Each<Self, Optional> {
      for part<F> => read_field<F>(part.name, part.default(), entries, place, edit problems)
    }

    (Self { for part => try slots[part].take() }) catch Unmet(unmet) {
      problems.push(rules.unmet(Self.facts.rules[unmet.rule], place))
      none
    }
  }
}

fn read_field<T: Field>(
  name: Str,
  take default: T?,
  entries: [Entry],
  record: Place,
  edit problems: List<Problem>,
) -> T? {
  given = records.entries_for(name, entries)
  [first, ..] = given else {
    if records.has_gap(entries) { return none }
    if default is none {
      problems.push(record.of_field(name, record.line).problem(:missing_field, "is missing"))
    }

    return default
  }

  found = read<T>(first.value, record.of_field(name, first.line), edit problems)
  for again in given[1..] {
    place = record.of_field(name, again.line)
    problems.push(place.problem(:duplicate, "is already given at {first.line}"))
    _ = read<T>(again.value, place, edit problems)
  }

  found
}
