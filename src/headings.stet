// Matches a table's headings with the fields of its rows' record, and reports each mistake once.
import ./problems { Kind, Place, Problem }
import ./shapes { Member, Shape }
import ./sheets { Heading }
import ./source { Line }
import ./tree { Depth }
import ./units { Unit }

// `unit` is that of each bare number in the column.
pub data Column { index: Size, unit: Unit? = none }

// The row's record, or a field, a case or an optional's value in it, with the columns that are for
// it.
pub data Slot {
  name: Text,
  shape: Shape,
  // All whose headings lead to it or into it.
  columns: List<Size> = [],
  // The one whose cells are its values, unless that was refused.
  column: Column? = none,
  // Whether a heading names it, even one that was refused.
  is_named: Bool = false,
  // Whether one of those headings was refused, or its column is missing.
  is_waiting: Bool = false,
  // The columns whose headings name a field that it doesn't have.
  strays: List<Size> = [],
  inner: List<Slot> = [],
}

// `refused` lists the columns whose cells have to wait.
pub data Plan { row: Slot, refused: List<Size> = [] }

pub fn plan(
  headings: [Heading],
  line: Line,
  members: [Member],
  edit problems: List<Problem>,
) -> Plan {
  var found = Plan { row: Slot { name: "", shape: :record(members) } }
  for heading in headings {
    (name, _) = split(heading)
    mistakes = found.row.add(heading, name.split('.').list(), Place { line }, 0)
    if not mistakes.is_empty() { found.refused.push(heading.column) }
    problems.append(mistakes)
  }

  for member in members {
    if not member.is_required or found.row.has_slot_for(member) { continue }
    place = Place { line, field: member.name }
    problems.push(place.problem(:missing_field, "is missing, since no column is for it"))
    found.row.slot_for(member).is_waiting = true
  }

  found
}

// Splits `shift (Da)` into its name and its unit's symbol.
fn split(heading: Heading) -> (Str, Str?) {
  if heading.text.strip_suffix(")") is some(rest) and rest.cut('(') is (name, some(symbol)) {
    return (name.trim_end(), symbol.trim())
  }

  (heading.text, none)
}

pub fn Slot.has_slot_for(self, member: Member) -> Bool {
  @inner.any(slot => slot.name == member.name)
}

fn Slot.slot_for(edit self, member: Member) -> edit Slot {
  if not @has_slot_for(member) {
    @inner.push(Slot { name: member.name, shape: member.shape.written() })
  }

  @inner.first_where(slot => slot.name == member.name) else panic("the slot was just added")
}

// Follows what's left of a heading's name to its field, and returns the heading's mistakes.
// allow(deep-input): `depth` never passes max_nesting.
fn Slot.add(
  edit self,
  heading: Heading,
  steps: [Str],
  place: Place,
  depth: Depth,
) -> List<Problem> {
  decreases 2 * (tree.max_nesting - depth) + 1

  @columns.push(heading.column)
  mistakes = if steps.is_empty() and @shape is not :braces(_) {
    @take_column(heading, place)
  } else {
    @add_inside(heading, steps, place, depth)
  }

  if not mistakes.is_empty() { @is_waiting = true }
  mistakes
}

fn Slot.add_inside(
  edit self,
  heading: Heading,
  steps: [Str],
  place: Place,
  depth: Depth,
) -> List<Problem> {
  decreases 2 * (tree.max_nesting - depth)

  no_field = Place { line: place.line }
  if depth >= tree.max_nesting {
    message = "{heading.described()} leads more than {tree.max_nesting} deep"
    return [no_field.problem(:syntax, message)]
  }

  // A heading has no step for an optional's braces.
  if copy @shape is :braces(shape) {
    return @slot_for(Member { name: "", shape }).add(heading, steps, place, depth + 1)
  }

  [step, ..] = steps else panic("the heading has a step left")
  member = copy @shape.members().first_where(member => member.name == step) else {
    @strays.push(heading.column)
    return [no_field.problem(:unknown_field, @unknown(heading, place))]
  }

  @slot_for(member).add(heading, steps[1..], place.of_field(step, place.line), depth + 1)
}

fn Slot.unknown(self, heading: Heading, place: Place) -> Text {
  if heading.text.is_empty() {
    return "column {heading.column + 1} has cells, but no heading"
  }

  names = @shape.members().map(member => place.of_field(member.name, place.line).field)
  choices = if names.is_empty() { "" } else { ", where there's {names.join(", ")}" }
  "{heading.described()} isn't a field here{choices}"
}

fn Slot.take_column(edit self, heading: Heading, place: Place) -> List<Problem> {
  var mistakes = List<Problem>()
  column = heading.described()
  if @is_named {
    mistakes.push(place.problem(:duplicate, "{column} is a second one for this field"))
  }

  @is_named = true
  found = column_of(heading, @shape) catch Unfit(unfit) {
    mistakes.push(place.problem(unfit.kind, unfit.message))
    return mistakes
  }

  if mistakes.is_empty() { @column = found }
  mistakes
}

// Why a column can't be for the field that it names.
data Unfit { kind: Kind, message: Text }

fn column_of(heading: Heading, shape: Shape) -> Column fails Unfit {
  column = heading.described()
  if shape is :record(_) | :tuple(_) | :items(_) | :map(_, _) {
    fail Unfit {
      kind: :wrong_type,
      message: "{column} is for a whole record or collection, which a cell can't hold",
    }
  }

  (_, some(symbol)) = split(heading) else return Column { index: heading.column }
  :word(some(wanted)) = shape
    else fail Unfit { kind: :wrong_unit, message: "{column} has a unit, but this field takes none" }

  unit = units.of_heading(symbol, wanted) catch mismatch {
    fail Unfit { kind: :wrong_unit, message: mismatch.explain(column, wanted, "a column in") }
  }

  Column { index: heading.column, unit }
}
