// Splits a saved spreadsheet into headings, rows and cells, knowing nothing of the caller's record.
// The csv library doesn't fit, since it can't carry on after a bad row, or pass over a note that's
// in another encoding.
import ./encoding
import ./problems { Place, Problem }
import ./source { Line }
import ./tokens
import ./tree { Value }

// Returns what's between the cells of the included file with this name, if it's a table.
pub fn separator_of(name: Str) -> u8? {
  lower = name.lower_ascii()
  if lower.ends_with(".csv") { ',' } else if lower.ends_with(".tsv") { '\t' } else { none }
}

// Columns are counted from 0.
pub data Heading { column: Size, text: Text }

pub fn Heading.described(self) -> Text { "the column {tokens.quote(@text)}" }

// `line` is where the row starts. It has no `cells` if it can't be parsed, and a cell is none if
// it's empty or a note.
pub data Row { line: Line, cells: List<Value?>? }

pub fn Row.cell(self, column: Size) -> read Value? {
  cells = @cells else return none
  cells.get(column) else panic("a row has a cell for each heading")
}

// Says whether any of these columns has a cell that isn't empty.
pub fn Row.has_any(self, columns: [Size]) -> Bool {
  columns.any(column => @cell(column) is not none)
}

// `headings` leaves out the columns that are skipped, and is none if their row can't be parsed.
pub data Sheet { line: Line, headings: List<Heading>?, rows: List<Row> = [] }

// Returns none if the file has nothing but empty cells.
pub fn parse(lines: [Line], separator: u8, edit problems: List<Problem>) -> Sheet? {
  claim terminates

  if lines.first() is some(line) and encoding.is_utf16(line.bytes()) {
    problems.push(Place { line }.problem(:syntax, encoding.utf16))
    return Sheet { line, headings: none }
  }

  var written = split(lines, separator)
  if written.is_empty() { return none }
  first = written.remove(0)
  are_notes = first.cells.map(heading => heading.starts_with("#"))
  names = first.cells.map(heading => if heading.starts_with("#") { "" } else { heading.utf8() })
  if (first.mistake else if names.has(none) { encoding.not_utf8 } else { none }) is some(why) {
    problems.push(Place { line: first.line }.problem(:syntax, why))
    return Sheet { line: first.line, headings: none }
  }

  var rows = List<Row>(), used = Set<Int>()
  for row in take written {
    line = copy row.line
    cells = cells_of(row, are_notes, edit problems)
    if cells is some(found) {
      if found.all(cell => cell is none) { continue }
      for column, cell in found {
        if cell is not none { used.add(column) }
      }
    }

    rows.push(Row { line, cells })
  }

  var headings = List<Heading>()
  for column, name in names {
    if name is some(text) and (not text.is_empty() or used.has(column)) {
      headings.push(Heading { column, text })
    }
  }

  Sheet { line: first.line, headings, rows }
}

fn cells_of(take row: Written, are_notes: [Bool], edit problems: List<Problem>) -> List<Value?>? {
  place = Place { line: row.line }
  if row.mistake is some(why) {
    problems.push(place.problem(:syntax, why))
    return none
  }

  if row.cells.size != are_notes.size {
    expected = are_notes.size.with_noun("cell", "cells")
    message = "expected {expected}, as in the row of headings, but found {row.cells.size}"
    problems.push(place.problem(:syntax, message))
    return none
  }

  var cells = List<Value?>()
  for column, bytes in take row.cells {
    if bytes.is_empty() or are_notes[column] {
      cells.push(none)
    } else if bytes.into_text() is some(text) {
      cells.push(Value.word(text))
    } else {
      problems.push(place.problem(:syntax, encoding.not_utf8))
      cells.push(Value.broken)
    }
  }

  cells
}

// How far through a cell the last byte was. `closed` is straight after a quote that may end the
// cell, or be the first of two.
type Position = before | unquoted | quoted | closed | after

// A row as it's written. `cell` is the one that's being read.
type Written {
  line: Line,
  cells: List<List<u8>> = [],
  mistake: Text? = none,
  cell: List<u8> = [],
  position: Position = :before,
}

const stray_quote =
  `this row has a stray quote, so put its whole cell in quotes, and write "" for it`

// Leaves out the rows whose cells are all empty.
fn split(lines: [Line], separator: u8) -> List<Written> {
  var rows = List<Written>(), unfinished: Written? = none
  for line in lines {
    bytes = if unfinished is none { encoding.without_mark(line.bytes()) } else { line.bytes() }
    var row = unfinished.take() else Written { line }
    for byte in bytes { row.add_byte(byte, separator) }
    if encoding.has_lone_cr(bytes) { row.mistake = encoding.lone_cr }
    if row.position is :quoted {
      row.cell.push('\n')
      unfinished = row
      continue
    }

    row.end_cell()
    if row.mistake is not none or row.cells.any(cell => not cell.is_empty()) { rows.push(row) }
  }

  if take unfinished is some(row) {
    rows.push(Written { ..row, mistake: "a quote in this row is never closed" })
  }

  rows
}

fn Written.add_byte(edit self, byte: u8, separator: u8) {
  match (@position, byte) {
    (:quoted, '"') => @position = :closed
    (:quoted, '\r') => @mistake = encoding.lone_cr
    (:quoted, _) | (:closed, '"') => @keep(byte, :quoted)
    _ if byte == separator => @end_cell()
    (:before, '"') => @position = :quoted
    (:before | :after, _) if tokens.blanks.has(byte) => {}
    (:closed, _) if tokens.blanks.has(byte) => @position = :after
    (:before | :unquoted, _) if byte != '"' => @keep(byte, :unquoted)
    else => {
      // A stray quote opens nothing, so that it can't take in the rows after it.
      @mistake = stray_quote
      @position = :unquoted
    }
  }
}

fn Written.keep(edit self, byte: u8, position: Position) {
  @cell.push(byte)
  @position = position
}

fn Written.end_cell(edit self) {
  if @position is :unquoted { @cell.truncate(@cell.trim_end().size) }
  @cells.push(replace(edit @cell, []))
  @position = :before
}
