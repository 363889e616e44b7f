// Turns a table's rows into the entries that typing them out would give.
import ./headings { Column, Plan, Slot }
import ./problems { Problem }
import ./shapes { Member }
import ./sheets { Row, Sheet }
import ./syntax { Entry, Value }
import ./units

// `members` are the fields of each row's record.
pub fn entries(sheet: Sheet, members: [Member], edit problems: List<Problem>) -> List<Entry> {
  written = sheet.headings else return [syntax.gap(sheet.line)]
  plan = headings.plan(written, sheet.line, members, edit problems)
  sheet.rows.map(row => item(plan, row))
}

fn item(plan: Plan, row: Row) -> Entry {
  if row.cells is none { return syntax.gap(row.line) }
  var fields = block(plan.row, row)

  // These may be all that tells the row from another.
  if row.has_any(plan.refused) {
    cells = plan.refused.map(column => row.cell(column)?.spelling() else "")
    fields.push(Entry { line: row.line, key: none, value: :waiting(cells.join(", ")) })
  }

  Entry { line: row.line, key: none, value: :block(fields) }
}

fn block(record: Slot, row: Row) -> List<Entry> {
  var fields = List<Entry>()
  for slot in record.inner { add_entries(edit fields, slot, row) }

  // A misspelled heading may have been meant for any field that has no column.
  if row.has_any(record.strays) {
    for member in record.shape.members() {
      if not record.has_slot_for(member) { fields.push(entry(member.name, :waiting(""), row)) }
    }
  }

  fields
}

fn add_entries(edit fields: List<Entry>, slot: Slot, row: Row) {
  if slot.column is some(column) and typed(column, row) is some(cell) {
    fields.push(entry(slot.name, cell, row))
  } else if slot.is_waiting {
    fields.push(entry(slot.name, :waiting(""), row))
  }
}

// Returns the row's cell in this column as it would be typed, or none if it's empty.
fn typed(column: Column, row: Row) -> Value? {
  cell = try row.cell(column.index)
  if cell is :word(text) and column.unit is some(unit) { return :word(units.with_unit(text, unit)) }
  cell
}

fn entry(name: Str, take value: Value, row: Row) -> Entry {
  Entry { line: row.line, key: Value.word(name), value }
}
