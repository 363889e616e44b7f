// Each mistake in a table's headings is reported once, and the cells under it wait.
import system { FakeDisk }
import ./helpers { One, messages, on_disk, put, summary }
import ./table_helpers { Method, Window, put_table }

with Fs, Disk, FileInfo, FileControl = FakeDisk.new()

test "a required field that has no column is missing once" {
  put_table("name,charge\na,1\nb,2")
  expect messages<Method>(on_disk) == ["a.csv:1: shift: is missing, since no column is for it"]
  expect summary<Method>(on_disk) == ["a.csv:1 shift missing_field"]
}

test "a column that has no heading is told by its number" {
  put_table("name,shift (Da),\na,1,\nb,2,x")
  expect messages<Method>(on_disk) == ["a.csv:1: column 3 has cells, but no heading"]
  expect summary<Method>(on_disk) == ["a.csv:1  unknown_field"]
}

test "a misspelled heading is refused, even if there are no rows" {
  put_table("name,shift (Da),chrage")
  expect messages<Method>(on_disk) == [
    "m:1: adducts: its number of items must be at least 1, but is 0",
    `a.csv:1: the column "chrage" isn't a field here, where there's name, shift, charge, tolerance, window`,
  ]
}

test "a heading is shown on one line" {
  put_table("\nname,shift,\"a\nb\"\nc,1 Da,2")
  expect messages<Method>(on_disk) is [message]
    and message.starts_with(`a.csv:2: the column "a\nb" `)
}

test "a second column for a field waits, and the first is checked" {
  put_table("name,shift,shift\na,1 Da,x\nb,,2 Da\nc,,\nd,x,2 Da")
  expect summary<Method>(on_disk)
    == ["a.csv:1 shift duplicate", "a.csv:5 adducts[4].shift wrong_unit"]
}

data Whole {
  record: Window,
  optional: Window?,
  tuple: (Int, Int)?,
  list: List<Int> = [],
  set: Box<Set<Int>>?,
  array: [Int; 1]?,
  map: Map<Int, Int>?,
}

test "a column for a whole record or collection is a wrong type" {
  put_table("name,shift (Da),window\na,1,")
  expect summary<Method>(on_disk) == ["a.csv:1 window wrong_type"]

  names = ["record", "optional", "tuple", "list", "set", "array", "map"]
  put_table("{names.join(",")}\n1,none,,1,,,", "include a.csv")
  expect summary<List<Whole>>(on_disk) == names.map(name => "a.csv:1 {name} wrong_type")
}

test "a table that's included twice has its headings' mistakes listed once" {
  put_table("name\na", "adducts = \{ include a.csv, include a.csv }")
  expect summary<Method>(on_disk) == ["a.csv:1 shift missing_field"]
}

data Span { low: Int = 5, high: Int, name: Text = "" } where low < high

test "no rule is judged on the default of a field whose cell waits" {
  put_table(each("high,low,low\n3,,1", "high,lwo\n3,1", "high,\n3,1"), "include a.csv")
  expect summary<List<Span>>(on_disk) is [only] and only.starts_with("a.csv:1 ")
}

test "beside a refused heading, rules are judged on other columns and on sure defaults" {
  put_table("high,low,nmae\n3,4,a\n3,,a\nx,1,a\n,1,a", "include a.csv")
  expect summary<List<Span>>(on_disk) == [
    "a.csv:1  unknown_field",
    "a.csv:2 [1].low unmet_rule",
    "a.csv:3 [2].high unmet_rule",
    "a.csv:4 [3].high wrong_type",
    "a.csv:5 [4].high missing_field",
  ]
}

test "rows aren't called repeats if their cells under a refused heading could tell them apart" {
  put_table("x,{each("x", "y")}\n1,2\n1,3", "include a.csv")
  expect summary<Set<One<Int>>>(on_disk) is [only] and only.starts_with("a.csv:1 ")
  put_table("x,y\n1,\n1,", "include a.csv")
  expect summary<Set<One<Int>>>(on_disk) == ["a.csv:1  unknown_field", "a.csv:3 [2] duplicate"]
}

type Single = Set<Span> where it.size <= 1

test "rows that wait count once toward a Set's size if they're written alike" {
  put_table("high,lwo\n9,1\n9,1.0\n9,2", "include a.csv")
  expect messages<Single>(on_disk)[0] == "m:1: its number of items must be at most 1, but is 2"
  put_table("low\n1", "\{ low = 1 }\ninclude a.csv")
  expect summary<Single>(on_disk) == ["m:1 [1].high missing_field", "a.csv:1 high missing_field"]
}

test "a lone cell that waits and isn't UTF-8 doesn't tell its row from another" {
  put_table("", "include a.csv")
  put("a.csv", concat(["high,lwo\nx,\nx,", [0xb5]]))
  expect summary<Single>(on_disk) == [
    "a.csv:1  unknown_field",
    "a.csv:2 [1].high wrong_type",
    "a.csv:3  syntax",
    "a.csv:3 [2].high wrong_type",
  ]
}
