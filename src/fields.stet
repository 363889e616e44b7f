// Reads a value of any type from a file's tree, and writes it back, by going through the type's
// parts.
part collections

import decimal { Unbounded }
import type_parts { Array, Each, Optional, Refused, Unmet }
import ./amounts { Amount }
import ./printer { Row, WriteError, Written }
import ./problems { Place, Problem }
import ./records { Part }
import ./rules { Measure }
import ./scalars { Scalar }
import ./shapes { Member, Shape }
import ./sheets
import ./slips
import ./source
import ./syntax
import ./tokens
import ./tree { Entry, Value }
import ./units { Unit }

// How a type's values are written, where that matters to what holds them. A `number` has no unit
// yet.
type Form = number | optional | block | other

// Call the functions `read`, `write`, `measure` and `shape` below, and not these members, which
// know nothing of units.
pub trait Field: Owned reads, builds {
  // A number type's line gives this to say what it counts.
  const unit: Unit? = none

  // Returns none only if a problem has been reported. It may report one and still return a value,
  // which lets the rules of the record around it be checked too.
  internal read(value: Value, place: Place, edit problems: List<Problem>) -> Self? uses nothing
    // No code gets round the check of a unit, wherever in a record the number is.
    proved require is_checked(value, Self.unit)
    // No problem is taken back, so if their number is unchanged, then none was found.
    claim problems.size >= (old problems).size

  // `depth` counts the blocks around the value.
  internal write(self, depth: Int) -> Written fails WriteError uses nothing

  // Returns the number at `path` in the value, such as `size`, even if the value is refused.
  internal measure(_value: Value, _path: [Str]) -> Measure? uses nothing {
    proved require is_checked(_value, Self.unit)

    none
  }

  internal form() -> Form uses nothing { :other }

  internal shape() -> Shape uses nothing { :word(none) }

  else "A method file can hold numbers, text, records, variants, optionals and collections."
}

// A type that has a unit is only given a number that's been put in that unit, from text that may
// fill it.
spec fn is_checked(value: Value, unit: Unit?) -> Bool {
  wanted = unit else return true
  value is :amount(_, converted_to, written)
    and converted_to == wanted
    and units.may_fill(written, wanted)
}

// Stops the build if T has a unit that would mean nothing, or that would hide another.
const unit_of<T: Field>: Unit? = checked_unit<T>()

fn checked_unit<T: Field>() -> Unit? {
  if T.unit is none or T.form() is :number { return T.unit }
  fail Refused { message: "Only a number that has no unit yet can be given one." }
}

pub fn read<T: Field>(value: Value, place: Place, edit problems: List<Problem>) -> T? {
  claim problems.size >= (old problems).size

  // It's the file's own text that has to be in a unit that fits.
  claim if T.unit is some(unit) and result is not none {
    value.text() is some(text) and units.may_fill(text, unit)
  }

  if value is :broken { return none }
  unit = unit_of<T> else return T.read(value, place, edit problems)
  amount = amount_of(value, unit) catch mismatch {
    problems.push(place.problem(:wrong_unit, mismatch.explain(describe(value), unit)))
    return none
  }

  T.read(amount, place, edit problems)
}

fn amount_of(value: Value, unit: Unit) -> Value fails units.Mismatch {
  written = value.text() else fail :unexpected
  :amount(units.amount_in(written, unit), unit, written)
}

// Stops the build if no file could stand for a T.
pub const is_whole_file<T: Field>: Bool = check_whole_file<T>()

fn check_whole_file<T: Field>() -> Bool {
  if T.form() is :block { return true }
  fail Refused { message: "A method file holds a record or a collection, so put this in a record." }
}

pub fn write<T: Field>(value: T, depth: Int) -> Written fails WriteError {
  written = Field.write(value, depth)
  unit = unit_of<T> else return written
  :word(number) = written else panic("a number is one word")
  :word("{number} {unit.symbol}")
}

fn write_part<T: Field>(name: Str, value: T, depth: Int) -> Row fails WriteError {
  Row { key: if name.is_empty() { none } else { :word(name) }, value: write(value, depth) }
}

pub fn shape<T: Field>() -> Shape {
  if unit_of<T> is some(unit) { :word(unit) } else { T.shape() }
}

fn member<T: Field>(name: Str, has_default: Bool) -> Member {
  Member {
    name,
    shape: :later(shape<T>),
    is_required: not has_default and T.form() is not :optional,
  }
}

fn measure<T: Field>(value: Value, path: [Str]) -> Measure? {
  unit = unit_of<T> else return T.measure(value, path) else measure_text(value, path)
  amount = amount_of(value, unit) catch _ { return none }  // `read` reports this.
  T.measure(amount, path)
}

// What isn't a number can't be compared here, but a message can still show it.
fn measure_text(value: Value, path: [Str]) -> Measure? {
  if not path.is_empty() { return none }
  Measure { amount: none, written: tokens.quote(try value.text()) }
}

// Measures a field's default as if the file had spelled it out.
fn measure_default<T: Field>(default: T, path: [Str]) -> Measure? {
  written = write(default, 0) catch _ { return none }
  var problems = List<Problem>()
  entries = syntax.parse(
    source.lines_of("", printer.print(:block([Row { value: written }]))),
    edit problems,
  )
  [entry] = entries else panic("one value was written")
  measure<T>(entry.value, path)
}

// `number` is how a message shows the amount, unless it was written with a unit.
fn measure_number(value: Value, take amount: Amount, number: Str, path: [Str]) -> Measure? {
  if not path.is_empty() { return none }
  :amount(_, unit, written) = value else return Measure { amount, written: number }
  Measure { amount, written: tokens.shown(written), unit }
}

fn measure_exact(value: Value, path: [Str]) -> Measure? {
  text = try value.text()
  measure_number(value, try amounts.exact(text), text, path)
}

fn describe(value: Value) -> Text {
  if value is :amount(_, _, written) { return tokens.quote(written) }
  if value.text() is some(text) { tokens.quote(text) } else { `a { } block` }
}

fn wrong_type(expected: Str, value: Value, place: Place) -> Problem {
  in_unit = if value is :amount(_, unit, _) { " (in {unit.symbol})" } else { "" }
  place.problem(:wrong_type, "expected {expected}{in_unit}, but found {describe(value)}")
}

// `is_too_large` is only asked about text that `parse` refuses.
fn read_word<T>(
  value: Value,
  expected: Str,
  place: Place,
  edit problems: List<Problem>,
  parse: fn(Str) -> T?,
  is_too_large: fn(Str) -> Bool,
) -> T? {
  if value.text() is some(text) {
    if parse(text) is some(parsed) { return parsed }
    if is_too_large(text) {
      problems.push(place.problem(:wrong_type, "{describe(value)} is too large for this field"))
      return none
    }
  }

  problems.push(wrong_type(expected, value, place))
  none
}

fn entries_of(value: Value, place: Place, edit problems: List<Problem>) -> [Entry]? {
  from value

  if value is :block(entries) { return entries }
  problems.push(wrong_type(`a { } block`, value, place))
  none
}

every Scalar is Field {
  fn read(value: Value, place: Place, edit problems: List<Problem>) -> Self? {
    read_word(
      value,
      Self.expected,
      place,
      edit problems,
      text => Self.parse(text),
      text => Self.is_too_large(text),
    )
  }

  fn write(self, _depth: Int) -> Written fails WriteError {
    if not @reads_back() { fail :not_a_number }
    printer.word("{self}")
  }

  fn form() -> Form {
    if Self.is_number { :number } else { :other }
  }

  fn measure(value: Value, path: [Str]) -> Measure? {
    text = try value.text()
    if Self.is_number {
      number = if Self.parse(text) is some(parsed) { "{parsed}" } else { text }
      return measure_number(value, try Self.amount(text), number, path)
    }

    match path {
      [] => Measure { amount: try Self.amount(text), written: tokens.quote(text) }
      ["size"] => rules.count(text.size)
      ["char_count()"] => rules.count(text.char_count())
      else => none
    }
  }
}

// `low` and `high` count D's smallest units.
fn is_beyond_units<D: Decimal>(text: Str, low: Int, high: Int) -> Bool {
  amounts.is_beyond(text, Unbounded.of(D.units(low)), Unbounded.of(D.units(high)))
}

every Decimal is Field {
  fn read(value: Value, place: Place, edit problems: List<Problem>) -> Self? {
    expected = "a number with at most {Self.places.with_noun("decimal place", "decimal places")}"
    read_word(
      value,
      expected,
      place,
      edit problems,
      text => Self.read(text),
      text => is_beyond_units<Self>(text, Int.min_value(), Int.max_value()),
    )
  }

  fn write(self, _depth: Int) -> Written fails WriteError { :word(@text()) }

  fn form() -> Form { :number }

  fn measure(value: Value, path: [Str]) -> Measure? { measure_exact(value, path) }
}

// A Duration is a number of seconds with this many places, and arithmetic stops at the longest.
type DecimalSeconds = Decimal(6)
const most_micros = Duration.from_seconds(Int.max_value()).micros()

Duration is Field {
  unit = :seconds

  fn read(value: Value, place: Place, edit problems: List<Problem>) -> Duration? {
    read_word(
      value,
      "a Duration, which has at most 6 decimal places",
      place,
      edit problems,
      seconds => Duration.checked_from_micros(try decimal.read(seconds, 6)),
      seconds => is_beyond_units<DecimalSeconds>(seconds, -most_micros, most_micros),
    )
  }

  fn write(self, _depth: Int) -> Written fails WriteError {
    :word(decimal.text(@micros(), 6).without_trailing_zeros())
  }

  fn form() -> Form { :number }

  fn measure(value: Value, path: [Str]) -> Measure? { measure_exact(value, path) }
}

every FromText is Field {
  fn read(value: Value, place: Place, edit problems: List<Problem>) -> Self? {
    read_word(
      value,
      "a valid {Self.facts.name}",
      place,
      edit problems,
      text => FromText.read<Self>(text),
      _ => false,
    )
  }

  // The type needn't have `==`, so what it reads back is compared by its text.
  fn write(self, _depth: Int) -> Written fails WriteError {
    text = "{self}"
    if FromText.read<Self>(text) is some(again) and "{again}" == text { return printer.word(text) }
    fail :not_read_back(copy Self.facts.name)
  }
}

every wrapper of Field is Field {
  fn build(value: Value, place: Place, edit problems: List<Problem>) -> Self? fails Unmet {
    Self { for _<F> => try read<F>(value, place, edit problems) }
  }

  fn read(value: Value, place: Place, edit problems: List<Problem>) -> Self? {
    var unmet: Int? = none
    built = build(value, place, edit problems) catch Unmet(failure) {
      unmet = failure.rule
      none
    }

    if built is not none { return built }

    found = rules.broken(Self.facts.rules, ["it"], [], unmet, path => {
      if path is ["it", ..] { Self.measure(value, path[1..]) } else { none }
    })

    for broken in found { problems.push(place.problem(:unmet_rule, broken.message)) }
    none
  }

  fn form() -> Form {
    for _<F> in Self {
      return if F.unit is none { F.form() } else { :other }
    }

    panic("a wrapper has one part")
  }

  fn shape() -> Shape {
    for _<F> in Self { return shape<F>() }
    panic("a wrapper has one part")
  }

  fn write(self, depth: Int) -> Written fails WriteError {
    for part in Self { return write(self[part], depth) }
    panic("a wrapper has one part")
  }

  fn measure(value: Value, path: [Str]) -> Measure? {
    for _<F> in Self { return measure<F>(value, path) }
    panic("a wrapper has one part")
  }
}

every record of Field is Field {
  fn build(entries: [Entry], place: Place, edit problems: List<Problem>) -> Self? fails Unmet {
    var parts = List<Part>()
    for part in Self { parts.push(Part { name: part.name, index: part.index }) }

    // Cells that wait aren't strays, since their headings have been refused already.
    if records.waiting_cells_in(entries) is some(cells) { parts.push(cells) }
    records.refuse_strays(parts, entries, place, edit problems)

    // Every field is read before any is unwrapped, so that one problem doesn't hide the next.
    var slots = Each<Self, Optional> {
      for part<F> => read_part<F>(parts[part.index], part.default(), entries, place, edit problems)
    }

    Self { for part => try slots[part].take() }
  }

  // Says that the entry at `index` is for one of the fields, and isn't a duplicate.
  spec fn has_place_for(entries: [Entry], index: Int) -> Bool {
    for part in Self {
      field = Part { name: part.name, index: part.index }
      if field.is_rightly_given_by(entries, index) { return true }
    }

    false
  }

  fn read(value: Value, place: Place, edit problems: List<Problem>) -> Self? {
    // No entry is passed over, unless it's one whose problem has been reported already.
    claim if result is not none and problems.size == (old problems).size {
      value is :block(entries)
        and every index, entry in entries { entry.is_gap() or has_place_for(entries, index) }
    }

    entries = try entries_of(value, place, edit problems)
    var unmet: Int? = none
    built = build(entries, place, edit problems) catch Unmet(failure) {
      unmet = failure.rule
      none
    }

    // A row that has cells still to be checked has no value, or it could be called a repeat.
    if built is not none {
      return if records.waiting_cells_in(entries) is none { built } else { none }
    }

    var names: List<Str> = copy Self.facts.skipped
    for part in Self { names.push(part.name) }
    hidden = slips.hidden_fields(entries)
    for broken in rules.broken(
      Self.facts.rules,
      names,
      hidden,
      unmet,
      path => Self.measure(value, path),
    ) {
      problems.push(
        records.place_of_rule(broken.fields, entries, place).problem(:unmet_rule, broken.message)
      )
    }

    none
  }

  fn write(self, depth: Int) -> Written fails WriteError {
    inner = printer.inside(depth)
    var rows = List<Row>()
    for part in Self { rows.push(write_part(part.name, self[part], inner)) }
    :block(rows)
  }

  fn form() -> Form { :block }

  fn shape() -> Shape {
    var members = List<Member>()
    for part<F> in Self { members.push(member<F>(part.name, part.has_default)) }
    if Self.facts.is_tuple { :tuple(members) } else { :record(members) }
  }

  fn measure(value: Value, path: [Str]) -> Measure? {
    :block(entries) = value else return none
    [step, ..] = path else return none

    // There's no telling which position a tuple's value has if some were lost.
    if Self.facts.is_tuple and records.has_gap(entries) { return none }
    for part<F> in Self {
      if step != if Self.facts.is_tuple { "{part.index}" } else { part.name } { continue }
      given = Part { name: part.name, index: part.index }.final_entry_in(entries)
      if given is some(entry) { return measure<F>(entry.value, path[1..]) }
      if not records.has_gap(entries) { return measure_default(try part.default(), path[1..]) }
    }

    none
  }
}

fn read_part<T: Field>(
  part: Part,
  take default: T?,
  entries: [Entry],
  record: Place,
  edit problems: List<Problem>,
) -> T? {
  claim problems.size >= (old problems).size
  claim if part.has_duplicate(entries) { problems.size > (old problems).size }

  given = part.entries_in(entries)
  [first, ..] = given else {
    if records.has_gap(entries) { return none }
    if default is not none { return default }
    place = part.place_in(record, record.line)
    if T.form() is :optional { return read<T>(:word("none"), place, edit problems) }
    problems.push(place.problem(:missing_field, "is missing"))
    return none
  }

  // Every value is checked, even one that's replaced.
  var found = read<T>(first.value, part.place_in(record, first.line), edit problems)
  for done, again in given[1..] {
    invariant problems.size >= (old problems).size
    invariant problems.size > (old problems).size or every at in 1..=done { given[at].supersedes() }

    place = part.place_in(record, again.line)
    if again.supersedes() {
      found = read<T>(again.value, place, edit problems)
    } else {
      problems.push(place.problem(:duplicate, "is already given at {first.line}"))
      _ = read<T>(again.value, place, edit problems)
    }
  }

  found
}

fn no_case(choices: [Text], value: Value, place: Place) -> Problem {
  // A table has no blocks to speak of, and only makes a wrong one from the cells of several cases.
  if value is :block(entries) and sheets.is_in_table(place.line) {
    cases = entries.filter_map(entry => entry.key?.text()).join(" and ")
    return place.problem(:wrong_type, "can only be one case, but this row has cells for {cases}")
  }

  wrong_type(choices.join(" or "), value, place)
}

// A case that holds nothing is its name. Any other is `{ name = value }`, where several values go
// in a block, as a record's do.
every variant of Field is Field {
  // Says that the entry names a case, which has a place for all that the entry holds.
  spec fn has_place_for(chosen: Entry) -> Bool {
    for case in Self {
      if chosen.key?.text() != case.name { continue }
      if case.size <= 1 { return case.size == 1 }
      :block(entries) = chosen.value else return false
      return every index, entry in entries {
        entry.is_gap() or case_has_place_for(case.index, entries, index)
      }
    }

    false
  }

  spec fn case_has_place_for(chosen: Int, entries: [Entry], index: Int) -> Bool {
    for case in Self {
      for part in case {
        field = Part { name: part.name, index: part.index }
        if case.index == chosen and field.is_rightly_given_by(entries, index) { return true }
      }
    }

    false
  }

  fn read(value: Value, place: Place, edit problems: List<Problem>) -> Self? {
    // No entry is passed over, unless it's one whose problem has been reported already.
    claim if result is not none and problems.size == (old problems).size {
      if value is :block(entries) { entries is [chosen] and has_place_for(chosen) }
    }

    // A gap may be the case or an extra entry, so only what's around it can be checked.
    if value is :block(entries) and records.has_gap(entries) {
      _ = build(try records.without_gaps(entries), place, edit problems)
      return none
    }

    build(value, place, edit problems)
  }

  fn build(value: Value, place: Place, edit problems: List<Problem>) -> Self? {
    claim problems.size >= (old problems).size
    claim if result is not none and problems.size == (old problems).size {
      if value is :block(entries) { entries is [chosen] and has_place_for(chosen) }
    }

    var choices = List<Text>()
    for case in Self {
      if case.size == 0 {
        if value.text() == case.name { return case { for _ => panic("the case holds nothing") } }
        choices.push(copy case.name)
        continue
      }

      choices.push("\{ {case.name} = … }")
      :block([entry]) = value else continue
      if entry.key?.text() != case.name { continue }
      here = place.of_field(case.name, entry.line)
      if case.size == 1 {
        return case { for _<F> => try read<F>(entry.value, here, edit problems) }
      }

      if entry.value is :broken { return none }

      entries = try entries_of(entry.value, here, edit problems)
      var parts = List<Part>()
      for part in case { parts.push(Part { name: part.name, index: part.index }) }
      records.refuse_strays(parts, entries, here, edit problems)
      return case {
        for part<F> => read_part<F>(parts[part.index], none, entries, here, edit problems) else {
          // The case can't be built now, but its other values may have problems too.
          for later<G> in case {
            if later.index > part.index {
              _ = read_part<G>(parts[later.index], none, entries, here, edit problems)
            }
          }

          return none
        }
      }
    }

    problems.push(no_case(choices, value, place))
    none
  }

  fn shape() -> Shape {
    var cases = List<Member>()
    for case in Self {
      var values = List<Member>()
      for part<F> in case { values.push(member<F>(part.name, has_default: false)) }
      if case.size > 0 {
        cases.push(Member { name: case.name, shape: shapes.of_case(values) })
      }
    }

    :variant(cases)
  }

  fn write(self, depth: Int) -> Written fails WriteError {
    match self {
      for case(values) => {
        if case.size == 0 { return printer.word(case.name) }
        inner = printer.inside(depth)
        var rows = List<Row>()
        for part in case {
          if case.size == 1 { return :block([write_part(case.name, values[part], inner)]) }
          rows.push(write_part(part.name, values[part], printer.inside(inner)))
        }

        :block([Row { key: :word(case.name), value: :block(rows) }])
      }
    }
  }
}
