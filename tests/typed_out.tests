// Drawn tables get the same answer as their rows do when they're typed out.
import methodfile { Field, Problem }
import system { FakeDisk }
import ./helpers { loaded, on_disk, problems, put }

with Fs, Disk, FileInfo, FileControl = FakeDisk.new()

// These aren't floats, so that a row can be in a Set.
type Mass = Decimal(6)
Mass is Field { unit = :daltons }
type Relative = distinct Int
Relative is Field { unit = :ppm }

type Tolerance = relative(Relative) | absolute(Mass)
data Window { start: Duration = 1m, end: Duration } where start < end

data Adduct {
  name: Text?,
  shift: Mass,
  charge: Int where 1 <= it <= 6 = 3,
  most: Int = 2,
  tolerance: Tolerance?,
  window: Window?,
} where charge <= most

type Few = Set<Adduct> where it.size <= 2

// The first two cells are good, so that whole tables often are, and the last is bad.
data Column { outer: Str = "", name: Str, unit: Str = "", cells: [Str; 3] }

const columns = [
  Column { name: "shift", unit: "mDa", cells: ["1000", "1 Da", "5 ppm"] },
  Column { name: "most", cells: ["6", "3", "x"] },
  Column { name: "name", cells: ["a,\t\"b\"\n\{#\\", "none", " c "] },
  Column { name: "charge", cells: ["1", "2.0", "7"] },
  Column { outer: "window", name: "end", unit: "min", cells: ["2", "90 s", "0.5"] },
  Column { outer: "tolerance", name: "relative", unit: "ppm", cells: ["5", "5ppm", "1 Da"] },
  Column { outer: "window", name: "start", unit: "s", cells: ["30", "0.5 min", "none"] },
  Column { outer: "tolerance", name: "absolute", unit: "Da", cells: ["1", "2 mDa", "1e-9"] },
]

// A cell is empty if its choice is 3.
type Choice = Int where 0 <= it <= 3
type Rows = List<[Choice; 8]> where it.size <= 4

// The table has the first `width` columns, which are turned round by `turn`.
data Table {
  rows: Rows,
  width: Int where 1 <= it <= 8,
  turn: Int where 0 <= it < 8,
  is_tsv: Bool,
  is_all_quoted: Bool,
  has_bad_cells: Bool,
}

fn Table.order(self) -> List<Int> { List.filled_by(@width, at => (at + @turn) % @width) }

fn Table.cell(self, row: [Choice; 8], column: Int) -> Str {
  choice = row[column]
  if choice == 3 {
    ""
  } else {
    columns[column].cells[if @has_bad_cells { choice } else { choice % 2 }]
  }
}

fn Table.line(self, cells: [Text]) -> Text {
  written = cells.map(cell => {
    needs_quotes = @is_all_quoted or cell.has('"') or cell != cell.trim()
    if needs_quotes { `"` + cell.replace(`"`, `""`) + `"` } else { " {cell} " }
  })

  written.join(if @is_tsv { "\t" } else { "," }) + "\r\n"
}

fn heading(column: Column) -> Text {
  outer = if column.outer.is_empty() { "" } else { "{column.outer}." }
  outer + column.name + if column.unit.is_empty() { "" } else { " ({column.unit})" }
}

// `spoil` may change the heading of each column.
fn Table.save(self, spoil: fn(Int, Text) -> Text) {
  var text = @line(@order().map(column => spoil(column, heading(columns[column]))))
  for row in @rows {
    text.add(@line(@order().map(column => copy @cell(row, column))))
  }

  name = if @is_tsv { "a.tsv" } else { "a.csv" }
  put(name, text)
  put("m", "\{ shift = 1 Da, most = 6 }\ninclude {name}")
}

fn typed_value(cell: Str, unit: Str) -> Text {
  if cell == "none" { return cell }
  if cell.to_float() is not none { return "{cell} {unit}" }
  `"` + cell.replace(`\`, `\\`).replace(`"`, `\"`).replace("\n", `\n`) + `"`
}

// Puts each row on the line where it starts in the table.
fn Table.type_out(self) {
  var text = "\n"
  for row in @rows {
    given = @order().filter(column => not @cell(row, column).is_empty())
    var entries = List<Text>()
    for outer in ["", "window", "tolerance"] {
      inner = given.filter(column => columns[column].outer == outer).map(column => {
        "{columns[column].name} = {typed_value(@cell(row, column), columns[column].unit)}"
      })

      if outer.is_empty() {
        entries.append(inner)
      } else if not inner.is_empty() {
        entries.push("{outer} = \{ {inner.join(", ")} }")
      }
    }

    if not given.is_empty() { text.add("\{ {entries.join(", ")} }") }
    text.add("\n".repeat(1 + given.sum(column => @cell(row, column).count("\n"))))
  }

  put("typed", text)
  put("m", "\{ shift = 1 Da, most = 6 }\ninclude typed")
}

fn outline(problem: Problem) -> Text {
  file = if problem.line.file() == "m" { "m" } else { "list" }
  "{file}:{problem.line.number} {problem.field} {problem.kind.name}"
}

// Returns the record's text, or else its problems.
fn answer<T: Field>() -> List<Text> {
  found = problems<T>(on_disk)
  if found.is_empty() { [methodfile.to_text(loaded<T>(on_disk))] } else { found.map(outline) }
}

fn answers() -> List<List<Text>> {
  [answer<List<Adduct>>(), answer<Few>(), answer<[Adduct; 2]>()]
}

test "a table gives the record, or the problems, that its typed rows do" (table: Table) {
  table.type_out()
  expected = answers()
  table.save((_, heading) => heading)
  expect answers() == expected
}

test "a refused heading is one problem, and the others that come with it are real" (
  table: Table,
  drawn: u8,
) {
  spoiled = Int(drawn) % table.width
  table.save((_, heading) => heading)
  real = problems<Few>(on_disk).map(outline)

  is_misspelled = each(false, true)
  table.save((column, heading) => {
    (name, _) = heading.cut(' ')
    if column != spoiled { heading } else if is_misspelled { "{name}x" } else { "{name} (kDa)" }
  })

  found = problems<Few>(on_disk)
  at_headings = found.map(outline).filter(problem => problem.starts_with("list:1 "))
  expect at_headings.size == if is_misspelled and spoiled == 0 { 2 } else { 1 }

  // Rows that wait are counted by how they're written, so the size is left to headings.tests.
  in_rows = found.filter(problem => problem.line.file() != "m" and problem.line.number > 1)
  for problem in in_rows {
    // Two cases in a row are one problem, which hides a bad cell in either. While one case waits,
    // the other's cell is checked.
    (row, case) = problem.field.cut_text(".tolerance.")
    if case is some(name) and real.has("list:{problem.line.number} {row}.tolerance wrong_type") {
      expect columns[spoiled].outer == "tolerance" and columns[spoiled].name != name
      expect columns.any(
        column => column.name == name and problem.message.contains(column.cells[2])
      )
    } else {
      expect real.has(outline(problem))
    }
  }

  // A bad cell in any other plain column is still found.
  for problem in real {
    is_other = (spoiled != 0 and problem.ends_with(".shift wrong_unit"))
      or (spoiled != 1 and problem.ends_with(".most wrong_type"))
    if is_other { expect in_rows.map(outline).has(problem) }
  }
}

const fragments = [
  "\n",
  "\r",
  ",",
  ",",
  `"`,
  " ",
  "#",
  ".",
  "shift",
  " (Da)",
  "window.end",
  "tolerance",
  "most",
  "5",
  "5 ppm",
  "none",
  "\u{feff}",
]

type Fragment = Int where 0 <= it < fragments.size
type Fragments = List<Fragment> where it.size <= 24

test "any table loads in range, or is refused at lines that it has" (drawn: Fragments) {
  text = each("", "shift (Da),most\n") + drawn.map(index => fragments[index]).join("")
  put("a.csv", text)
  put("m", "include a.csv")
  found = problems<List<Adduct>>(on_disk)
  if found.is_empty() {
    expect loaded<List<Adduct>>(on_disk).all(row => row.charge <= row.most)
  }

  for problem in found {
    expect problem.line.file() == "a.csv" and not "{problem}".has('\n')
    expect text.bytes.lines().get(problem.line.number - 1) == problem.line.bytes()
  }
}
