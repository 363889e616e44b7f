import csv

fn outline_row(row: Row) -> Text {
  cells = row.cells else return "{row.line.number}:?"
  shown = cells.map(cell => if cell is some(value) { copy (value.text() else "?") } else { "" })
  "{row.line.number}:{shown.join("|")}"
}

// Returns the headings and each row with its line, and then the lines that were refused.
fn parsed(contents: [u8], separator: u8 = ',') -> (List<Text>, List<Int>) {
  var problems = List<Problem>()
  sheet = parse(source.lines_of("a.csv", contents), separator, edit problems) else return ([], [])
  headings = sheet.headings.map(found => found.map(heading => heading.text).join("|")) else "?"
  (
    ["{sheet.line.number}:{headings}"].list() + sheet.rows.map(outline_row),
    problems.map(problem => problem.line.number),
  )
}

test separator_of {
  "a.csv"       => ','
  "lists/A.CsV" => ','
  "T.TSV"       => '\t'
  "a.csv.txt"   => none
  "a.csv/b"     => none
  "csv"         => none
}

test "a cell in quotes may hold the separator, a line break and a quote" {
  expect parsed("a,b\r\n\"1,\r\n\r\n2\",\"say \"\"c\"\"\"\r\n3,4")
    == (["1:a|b", "2:1,\n\n2|say \"c\"", "5:3|4"], [])
}

test "spaces are dropped, unless they're in quotes" {
  expect parsed("a , b\n 1 2\t, \" 3 \" ") == (["1:a|b", "2:1 2| 3 "], [])
  expect parsed("a\tb\tc\n \t 1,2 \t", '\t') == (["1:a|b|c", "2:|1,2|"], [])
}

test "an empty row is skipped, however many cells it has" {
  expect parsed("\u{feff},,,\n\na,b\n \n\"\",\n,,,,\n1,") == (["3:a|b", "7:1|"], [])
  expect parsed(each("", "\u{feff}", "\n,\n")) == ([], [])
}

test "notes are skipped, and so is a column that's entirely empty" {
  expect parsed("a,# b,,\n1,2,,\n,3,,\n4,,,5") == (["1:a|", "2:1|||", "4:4|||5"], [])
}

test "a bad row is one problem, and the next row is still read" {
  bad = each("1", "1,2,", `1",2`, `"1"2,3`, `"1" "2",3`, `1"",2"`, `1",2,3`, "1\r2,3", "\"\r\",3")
  expect parsed("a,b\n{bad}\n4,5") == (["1:a|b", "2:?", "3:4|5"], [2])
}

test "a bad row ends where its last quoted cell does" {
  expect parsed("a,b\n1\",\"2\n3\"\n4,5") == (["1:a|b", "2:?", "4:4|5"], [2])
  expect parsed("a,b\n1,\"2\n3\n4,5") == (["1:a|b", "2:?"], [2])
  expect parsed("a,b\n\"") == (["1:a|b", "2:?"], [2])
}

test "no row is checked if the headings can't be parsed" {
  expect parsed("\n" + each(`a",b`, `"a,b`, "a,# b\r1,2") + "\n1\n2,3") == (["2:?"], [2])
  expect parsed(concat(["a,", [0xb5], "\n1"])) == (["1:?"], [1])
}

test "only a note may be in another encoding" {
  expect parsed(concat(["a,b,#", [0xb5], "\n1,2,", [0xb5], "\n", [0xb5], ",\u{fffd},"]))
    == (["1:a|b", "2:1|2|", "3:?|\u{fffd}|"], [3])
}

const pieces = [",", "\t", `"`, "\n", "a b", "#", `\`, "é"]

type Piece = Int where 0 <= it < pieces.size
type Cell = List<Piece> where it.size <= 4

test "what the csv library writes is split into the same cells" (drawn: List<[Cell; 2]>) {
  rows = drawn.map(row => row.map(cell => "[{cell.map(index => pieces[index]).join("")}]"))
  var writer = csv.Writer.for_programs(',')
  for row in rows { writer.write_row(row) }
  found = split(source.lines_of("a.csv", writer.take_text()), ',')
  expect found.all(row => row.mistake is none)
  expect found.map(row => row.cells.map(cell => cell.utf8_lossy())) == rows
}
