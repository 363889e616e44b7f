// Turns a table's rows into the entries that typing them out would give.
import ./headings { Column, Plan, Slot }
import ./problems { Place, Problem }
import ./shapes { Member }
import ./sheets { Row, Sheet }
import ./source
import ./spelling
import ./tree { Entry, Value }
import ./units

// `members` are the fields of each row's record.
pub fn entries(sheet: Sheet, members: [Member], edit problems: List<Problem>) -> List<Entry> {
  // No row is lost or moved, whatever is wrong with the headings.
  claim if sheet.headings is not none {
    result.size == sheet.rows.size and every index, row in sheet.rows {
      result[index].key is none and identical(result[index].line, row.line)
    }
  }

  written = sheet.headings else return [tree.stand_in(:lost_entries, sheet.line)]
  plan = headings.plan(written, sheet.line, members, edit problems)
  sheet.rows.map(row => item(plan, row))
}

fn item(plan: Plan, row: Row) -> Entry {
  if row.cells is none { return tree.stand_in(:lost_entries, row.line) }
  var fields = block(plan.row, row)
  if row.has_any(plan.refused) {
    cells = plan.refused.map(column => spelling_in(row, column) else "")
    fields.push(tree.stand_in(:waiting_cells(cells.join(", ")), row.line))
  }

  Entry { line: row.line, key: none, value: :block(fields) }
}

fn spelling_in(row: Row, column: Size) -> Text? { spelling.of(try row.cell(column)) }

// Returns the entries in the block that a row has for this slot.
// allow(deep-input): slots nest at most max_nesting deep.
fn block(outer: Slot, row: Row) -> List<Entry> {
  var inside = List<Entry>()
  for slot in outer.inner { add_entries(edit inside, slot, row) }

  // A case that waits mustn't count as a second one.
  if outer.shape is not :record(_) {
    inside.retain(entry => entry.role is not :waiting_field)
    return inside
  }

  // A misspelled heading may have been meant for any field that has no column.
  if row.has_any(outer.strays) {
    for member in outer.shape.members() {
      if not outer.has_slot_for(member) { inside.push(waiting_field(member.name, row)) }
    }
  }

  inside
}

// A variant is given twice if the row has a cell in its own column, and one for a case too.
fn add_entries(edit entries: List<Entry>, slot: Slot, row: Row) {
  earlier = entries.size
  if slot.column is some(column) and typed(column, row) is some(cell) {
    entries.push(entry(slot.name, cell, row))
  }

  if slot.inner.any(inner => row.has_any(inner.columns)) {
    inside = block(slot, row)
    if slot.shape is :braces(_) and inside is [only] and only.value is :word("none") {
      entries.push(entry(slot.name, :word("none"), row))
    } else if not inside.is_empty() {
      entries.push(entry(slot.name, :block(inside), row))
    }
  }

  if slot.is_waiting and entries.size == earlier { entries.push(waiting_field(slot.name, row)) }
}

// Returns the row's cell in this column as it would be typed, or none if it's empty.
fn typed(column: Column, row: Row) -> Value? {
  cell = try row.cell(column.index)
  if cell is :word(text) and column.unit is some(unit) { return :word(units.with_unit(text, unit)) }
  cell
}

fn entry(name: Str, take value: Value, row: Row) -> Entry {
  Entry { line: row.line, key: key_for(name), value }
}

fn waiting_field(name: Str, row: Row) -> Entry {
  tree.stand_in(:waiting_field, row.line, key_for(name))
}

// The value in an optional's braces has no name.
fn key_for(name: Str) -> Value? {
  if name.is_empty() { none } else { Value.word(name) }
}

// Returns the problem with a block that's no case of its variant, if a row made that block. A table
// has no braces to speak of, and only makes a wrong block from the cells of several cases.
pub fn several_cases(value: Value, place: Place) -> Problem? {
  :block(cases) = value else return none
  is_included = source.reading_of(place.line) > 0
  if not is_included or sheets.separator_of(place.line.file()) is none { return none }
  names = cases.filter_map(case => case.key?.text()).join(" and ")
  place.problem(:wrong_type, "can only be one case, but this row has cells for {names}")
}
