// Turns a table's rows into the entries that typing them out would give.
import ./sheets { Heading, Row, Sheet }
import ./syntax { Entry, Value }

pub fn entries(sheet: Sheet) -> List<Entry> {
  headings = sheet.headings else return [syntax.gap(sheet.line)]
  sheet.rows.map(row => item(row, headings))
}

fn item(row: Row, headings: [Heading]) -> Entry {
  if row.cells is none { return syntax.gap(row.line) }
  fields = headings.filter_map(heading => {
    Entry { line: row.line, key: Value.word(heading.text), value: try row.cell(heading.column) }
  })

  Entry { line: row.line, key: none, value: :block(fields) }
}
