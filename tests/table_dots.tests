// Dots in a heading lead into a nested record or a variant's case.
import methodfile
import system { FakeDisk }
import ./helpers { One }
import ./table_helpers {
  Adduct, Method, Tolerance, Window, just_the_table, load, messages, summary,
}

with Fs, Disk, FileInfo, FileControl = FakeDisk.new()

fn put(table: Str, method: Str = "include a.csv") {
  Fs.write_file("lab/m", method)
  Fs.write_file("lab/a.csv", table)
}

test "a nested value is built from its cells, or left out if they're all empty" {
  put(
    "",
    "adducts = \{\n\{ name = a, shift = 1 Da }\ninclude T.TSV\n\{ name = d, shift = 4 Da }\n}",
  )
  Fs.write_file(
    "lab/T.TSV",
    "name\tshift (Da)\ttolerance.relative (ppm)\ttolerance.absolute (Da)\twindow.start (s)\t"
      + "window.end (min)\nb, #1 \{x}\t2\t5\t\t30\t2\n\"say \"\"c\"\"\"\t3\t\t0.002\t\t",
  )
  window = Window { start: 0.5, end: 2 }
  expect load<Method>().adducts == [
    Adduct { name: "a", shift: 1 },
    Adduct { name: `b, #1 {x}`, shift: 2, tolerance: :relative(5), window },
    Adduct { name: `say "c"`, shift: 3, tolerance: :absolute(2) },
    Adduct { name: "d", shift: 4 },
  ]
}

test "the other columns are checked beside two refused headings" {
  put("name,shift (Da),tolerance.absolute (ppm),chrage\na,1,5,2\nb,x,5,2\nc,3,5,2", just_the_table)
  expect summary<Method>() == [
    "a.csv:1 tolerance.absolute wrong_unit",
    "a.csv:1  unknown_field",
    "a.csv:3 adducts[2].shift wrong_unit",
  ]
  expect messages<Method>()[0].ends_with("converting that needs a mass")
  expect messages<Method>()[1].contains(`"chrage"`)
}

test "a nested record is checked in each row that gives any of it" {
  put("x.end (s),x.start (s)\n1,2\n1,")
  expect summary<List<One<Window>>>()
    == ["a.csv:2 [1].x.start unmet_rule", "a.csv:3 [2].x.start missing_field"]
  put("name,shift (Da),window.start (s)\na,1,\nb,2,3")
  expect summary<List<Adduct>>() == ["a.csv:3 [2].window.end missing_field"]
}

type Gate = everything | after(Int) | between(start: Int, end: Int) | pair(Int, Int)

test "a variant may have a column of its own, and others for its cases" {
  headings = "x.between.end,x,x.after,x.between.start"
  put("{headings}\n,everything,,\n,,3,\n2,,,1\n,none,,")
  expect load<List<One<Gate?>>>().map(row => row.x)
    == [:everything, :after(3), :between(1, 2), none]
  put("{headings}\n,everything,3,\n2,,3,1\n2,,,")
  expect messages<List<One<Gate>>>() == [
    "a.csv:2: [1].x: is already given at a.csv:2",
    "a.csv:3: [2].x: can only be one case, but this row has cells for between and after",
    "a.csv:4: [3].x.between.start: is missing",
  ]
}

test "a method file that has a table's name is still told of a block" {
  expect methodfile.from_text<One<Gate>>("a.csv", `x = { a = 1, b = 2 }`) fails :refused([problem])
    and problem.message.ends_with(`but found a { } block`)
}

test "dots lead nowhere else" {
  put("{each("x.everything", "x.after.y", "x.pair.0", "x.pair.", "x.", "x..after")}\n1")
  expect summary<List<One<Gate>>>() == ["a.csv:1  unknown_field"]
  expect summary<List<One<Map<Text, Int>>>>() == ["a.csv:1  unknown_field"]
  put("x.between,x.pair")
  expect summary<List<One<Gate>>>() == ["a.csv:1 x.between wrong_type", "a.csv:1 x.pair wrong_type"]
}

test "a nested value isn't called missing, or incomplete, for a heading that was refused" {
  put("x.strat (s),x.end (s)\n1,2\n1,")
  expect messages<List<One<Window>>>()
    == [`a.csv:1: the column "x.strat (s)" isn't a field here, where there's x.start, x.end`]
  put("x.start (Da),x.end (s),# note\n1,2,\n,2,\n1,x,")
  expect summary<List<One<Window>>>()
    == ["a.csv:1 x.start wrong_unit", "a.csv:4 [3].x.end wrong_unit"]
}

test "a case under a refused heading isn't counted, and the others are checked" {
  put("x.relative (ppm),x.absolute (ppm)\n5,\n,5\n5,5\nx,5")
  expect summary<List<One<Tolerance>>>()
    == ["a.csv:1 x.absolute wrong_unit", "a.csv:5 [4].x.relative wrong_unit"]
}

data Twice { dwell: Duration??, window: Window?? }

test "an optional of an optional needs no braces" {
  put("dwell (s),window.start (min),window.end (min)\n5,,\nnone,1,2")
  expect load<List<Twice>>() == helpers.loaded<List<Twice>>(
    `{ dwell = { 5 s } }, { dwell = none, window = { { start = 1 min, end = 2 min } } }`
  )
}

type Chain = end(Int) | next(Chain)

test "a row may nest as deep as a typed one, and a heading can't overflow the stack" {
  // The include, the row and x's own block make three more levels.
  (links, expected) = each((97, ""), (98, "a.csv:2  syntax"), (20_000, "a.csv:1  syntax"))
  put("x.{"next.".repeat(links)}end\n1")
  expect summary<List<One<Chain>>>().join("; ") == expected

  Fs.write_file("lab/m", "include typed")
  Fs.write_file(
    "lab/typed",
    `{ x = ` + `{ next = `.repeat(links) + `{ end = 1 }` + `}`.repeat(links + 1),
  )
  expect summary<List<One<Chain>>>().is_empty() == expected.is_empty()
}
