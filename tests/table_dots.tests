// Dots in a heading lead into a nested record or a variant's case.
import methodfile
import system { FakeDisk }
import ./helpers { One, loaded, messages, on_disk, put, summary }
import ./table_helpers { Adduct, Method, Tolerance, Window, put_table }

with Fs, Disk, FileInfo, FileControl = FakeDisk.new()

test "a nested value is built from its cells, or left out if they're all empty" {
  put(
    "m",
    "adducts = \{\n\{ name = a, shift = 1 Da }\ninclude T.TSV\n\{ name = d, shift = 4 Da }\n}",
  )
  put(
    "T.TSV",
    "name\tshift (Da)\ttolerance.relative (ppm)\ttolerance.absolute (Da)\twindow.start (s)\t"
      + "window.end (min)\nb, #1 \{x}\t2\t5\t\t30\t2\n\"say \"\"c\"\"\"\t3\t\t0.002\t\t",
  )
  window = Window { start: 0.5, end: 2 }
  expect loaded<Method>(on_disk).adducts == [
    Adduct { name: "a", shift: 1 },
    Adduct { name: `b, #1 {x}`, shift: 2, tolerance: :relative(5), window },
    Adduct { name: `say "c"`, shift: 3, tolerance: :absolute(2) },
    Adduct { name: "d", shift: 4 },
  ]
}

test "the other columns are checked beside two refused headings" {
  put_table("name,shift (Da),tolerance.absolute (ppm),chrage\na,1,5,2\nb,x,5,2\nc,3,5,2")
  expect summary<Method>(on_disk) == [
    "a.csv:1 tolerance.absolute wrong_unit",
    "a.csv:1  unknown_field",
    "a.csv:3 adducts[2].shift wrong_unit",
  ]
  expect messages<Method>(on_disk)[0].ends_with("converting that needs a mass")
  expect messages<Method>(on_disk)[1].contains(`"chrage"`)
}

test "a nested record is checked in each row that gives any of it" {
  put_table("x.end (s),x.start (s)\n1,2\n1,", "include a.csv")
  expect summary<List<One<Window>>>(on_disk)
    == ["a.csv:2 [1].x.start unmet_rule", "a.csv:3 [2].x.start missing_field"]
  put_table("name,shift (Da),window.start (s)\na,1,\nb,2,3", "include a.csv")
  expect summary<List<Adduct>>(on_disk) == ["a.csv:3 [2].window.end missing_field"]
}

type Gate = everything | after(Int) | between(start: Int, end: Int) | pair(Int, Int)

test "a variant may have a column of its own, and others for its cases" {
  headings = "x.between.end,x,x.after,x.between.start"
  put_table("{headings}\n,everything,,\n,,3,\n2,,,1\n,none,,", "include a.csv")
  expect loaded<List<One<Gate?>>>(on_disk).map(row => row.x)
    == [:everything, :after(3), :between(1, 2), none]
  put_table("{headings}\n,everything,3,\n2,,3,1\n2,,,", "include a.csv")
  expect messages<List<One<Gate>>>(on_disk) == [
    "a.csv:2: [1].x: is already given at a.csv:2",
    "a.csv:3: [2].x: can only be one case, but this row has cells for between and after",
    "a.csv:4: [3].x.between.start: is missing",
  ]
}

test "a method file that has a table's name is still told of a block" {
  expect methodfile.from_text<One<Gate>>("a.csv", `x = { a = 1, b = 2 }`) fails :refused([problem])
    and problem.message.ends_with(`but found a { } block`)
}

test "a heading's dots lead nowhere but into a record or a case" {
  put_table(
    "{each("x.everything", "x.after.y", "x.pair.0", "x.pair.", "x.", "x..after")}\n1",
    "include a.csv",
  )
  expect summary<List<One<Gate>>>(on_disk) == ["a.csv:1  unknown_field"]
  expect summary<List<One<Map<Text, Int>>>>(on_disk) == ["a.csv:1  unknown_field"]
  put_table("x.between,x.pair", "include a.csv")
  expect summary<List<One<Gate>>>(on_disk)
    == ["a.csv:1 x.between wrong_type", "a.csv:1 x.pair wrong_type"]
}

test "a nested value isn't called missing, or incomplete, for a heading that was refused" {
  put_table("x.strat (s),x.end (s)\n1,2\n1,", "include a.csv")
  expect messages<List<One<Window>>>(on_disk)
    == [`a.csv:1: the column "x.strat (s)" isn't a field here, where there's x.start, x.end`]
  put_table("x.start (Da),x.end (s),# note\n1,2,\n,2,\n1,x,", "include a.csv")
  expect summary<List<One<Window>>>(on_disk)
    == ["a.csv:1 x.start wrong_unit", "a.csv:4 [3].x.end wrong_unit"]
}

test "a case under a refused heading isn't counted, and the others are checked" {
  put_table("x.relative (ppm),x.absolute (ppm)\n5,\n,5\n5,5\nx,5", "include a.csv")
  expect summary<List<One<Tolerance>>>(on_disk)
    == ["a.csv:1 x.absolute wrong_unit", "a.csv:5 [4].x.relative wrong_unit"]
}

data Twice { dwell: Duration??, window: Window?? }

test "an optional of an optional needs no braces" {
  put_table("dwell (s),window.start (min),window.end (min)\n5,,\nnone,1,2", "include a.csv")
  expect loaded<List<Twice>>(on_disk) == loaded<List<Twice>>(
    `{ dwell = { 5 s } }, { dwell = none, window = { { start = 1 min, end = 2 min } } }`
  )
}

type Chain = end(Int) | next(Chain)

test "a row may nest as deep as a typed one, and a heading can't overflow the stack" {
  // The include, the row and x's own block make three more levels.
  (links, expected) = each((97, ""), (98, "a.csv:2  syntax"), (20_000, "a.csv:1  syntax"))
  put_table("x.{"next.".repeat(links)}end\n1", "include a.csv")
  expect summary<List<One<Chain>>>(on_disk).join("; ") == expected

  put("m", "include typed")
  put("typed", `{ x = ` + `{ next = `.repeat(links) + `{ end = 1 }` + `}`.repeat(links + 1))
  expect summary<List<One<Chain>>>(on_disk).is_empty() == expected.is_empty()
}
