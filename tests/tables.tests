// Where a table may be included, and what its rows become.
import grants
import methodfile
import system { FakeDisk }
import ./helpers { One }
import ./table_helpers { Adduct, Method, just_the_table, load, messages, summary }

with Fs, Disk, FileInfo, FileControl = FakeDisk.new()

fn put(method: Str, table: [u8], name: Str = "a.csv") {
  Fs.write_file("lab/m", method)
  Fs.write_file("lab/{name}", table)
}

data Ion { name: Text, charge: Int where 1 <= it <= 6 = 1, note: Text? = "old" }

const ions = "name,charge\na,\nb,2"
const a_and_b = [Ion { name: "a" }, Ion { name: "b", charge: 2 }].list()

test "a table's rows go where it's included, in a List, a Set or an array" {
  put(`{ name = z }, include T.TSV, { name = y }`, ions.replace(",", "\t"), "T.TSV")
  expect load<List<Ion>>().map(ion => ion.name) == ["z", "a", "b", "y"]
  put(`x = { include a.csv }`, ions)
  expect load<One<List<Ion>?>>().x == a_and_b
  expect load<One<Set<Ion>>>().x == Set.of(a_and_b)
  expect load<One<[Ion; 2]>>().x.list() == a_and_b
  expect summary<One<[Ion; 3]>>() == ["m:1 x wrong_type"]
}

test "the list may be a Map's key, or in a tuple that another file finishes" {
  put(`{ include a.csv } = { include a.csv }`, ions)
  expect load<Map<List<Ion>, List<Ion>>>() == Map.of_pairs([(a_and_b, a_and_b)])
  put("1, include lists/rest", ions)
  Fs.write_file("lab/lists/rest", `2, { include ../a.csv }`)
  expect load<(Int, Int, List<Ion>)>() == (1, 2, a_and_b)
}

type Scan = targeted(Int, ions: List<Ion>)

test "or in a case that only names some of its values" {
  put(`x = { targeted = { 1, ions = { include a.csv } } }`, ions)
  expect load<One<Scan>>().x == :targeted(1, ions: a_and_b)
}

test "a cell is plain text, in quotes or not, apart from none in an optional" {
  quote = each("", `"`)
  text = each("none", "#1", "a = b", `{x}`, `\n\`, "include a.csv")
  put("include a.csv", "name,note\n{quote}{text}{quote},{quote}{text}{quote}\nb,{quote}{quote}")
  note: Text? = if text == "none" { none } else { text }
  expect load<List<Ion>>() == [Ion { name: text, note }, Ion { name: "b" }]
}

type Source = nothing | listed(List<Ion>)

test "anywhere else, a table is one problem, whatever it holds" {
  put("x = \{\ninclude a.csv\n}", each(ions, "", "name,chrage\n\"a"))
  expected: List<Text> = [
    `m:2: can't include "a.csv": a table belongs in a list, a set or an array of records`,
  ]
  expect messages<One<Ion>>() == expected and messages<One<Source>>() == expected
  expect messages<One<Map<Text, Ion>>>() == expected and messages<One<(Ion, Ion)>>() == expected
  expect messages<One<List<Text>>>() == expected and messages<One<List<(Text, Int)>>>() == expected
  expect messages<One<List<List<Ion>>>>() == expected and messages<One<Ion??>>() == expected
}

test "a table outside the list is refused at its line" {
  put("{just_the_table}\ninclude a.csv", "name,shift (Da)\na,1\nb,2")
  expect summary<Method>() == ["m:4  include"]
}

test "under a misspelled field, a table isn't called misplaced, and just its syntax is checked" {
  put(`y = { include a.csv }`, "name,chrage\na,9\nb")
  expect summary<One<List<Ion>?>>() == ["m:1  unknown_field", "a.csv:3  syntax"]
}

test "a row that can't be parsed keeps its number, and the others are checked" {
  put(just_the_table, "name,shift (Da),charge\na,1,007276,1\nb,2\nc,3,9\n\"d,4,1\ne,5,1")
  expect messages<Method>() == [
    "a.csv:2: expected 3 cells, as in the row of headings, but found 4",
    "a.csv:3: expected 3 cells, as in the row of headings, but found 2",
    "a.csv:4: adducts[3].charge: must be at least 1 and at most 6, but is 9",
    "a.csv:5: a quote in this row is never closed",
  ]
}

test "a list isn't called empty if its table's headings or rows can't be parsed" {
  put(just_the_table, each("\nname,\"shift\na,x", "name,shift\na"))
  expect summary<Method>() == ["a.csv:2  syntax"]
}

test "a table with no rows adds nothing" {
  put(just_the_table, each("", ",,\n", "name,shift (Da)", "name,shift,# source\n,,Smith"))
  expect summary<Method>() == ["m:1 adducts unmet_rule"]
}

test "a cell that isn't UTF-8 hides no problem in the rest of its row" {
  put("include a.csv", concat(["name,charge\n", [0xb5], ",9"]))
  expect summary<List<Ion>>() == ["a.csv:2  syntax", "a.csv:2 [1].charge unmet_rule"]
}

test "the granted folder and the limit on bytes apply to a table" {
  Fs.write_file("secret.csv", ions)
  put("include " + each("../secret.csv", "gone.csv"), ions)
  expect summary<List<Ion>>() == ["m:1  include"]

  put("include a.csv, include a.csv", ions)
  folder = grants.readable("lab")
  expect methodfile.load<List<Ion>>(folder, "m", 28 + 2 * ions.size).size == 4
  expect methodfile.load<List<Ion>>(folder, "m", 27 + 2 * ions.size) fails :refused([_])
}

test "the method file itself is never a table" {
  put("", `{ name = a }`)
  expect methodfile.load<List<Ion>>(grants.readable("lab"), "a.csv") == [Ion { name: "a" }]
  expect methodfile.from_text<List<Ion>>("a.csv", `{ name = a }`) == [Ion { name: "a" }]
}
