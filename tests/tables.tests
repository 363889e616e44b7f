// Where a table may be included, and what its rows become.
import grants
import methodfile
import system { FakeDisk }
import ../demo/main as demo
import ./helpers { File, One, loaded, messages, on_disk, put, summary }
import ./study_helpers { base }
import ./table_helpers { Method, just_the_table, put_table }

with Fs, Disk, FileInfo, FileControl = FakeDisk.new()

data Ion { name: Text, charge: Int where 1 <= it <= 6 = 1, note: Text? = "old" }

const ions = "name,charge\na,\nb,2"
const a_and_b = [Ion { name: "a" }, Ion { name: "b", charge: 2 }].list()

test "a table's rows go where it's included, in a List, a Set or an array" {
  put("m", `{ name = z }, include T.TSV, { name = y }`)
  put("T.TSV", ions.replace(",", "\t"))
  expect loaded<List<Ion>>(on_disk).map(ion => ion.name) == ["z", "a", "b", "y"]
  put_table(ions, `x = { include a.csv }`)
  expect loaded<One<List<Ion>?>>(on_disk).x == a_and_b
  expect loaded<One<Set<Ion>>>(on_disk).x == Set.of(a_and_b)
  expect loaded<One<[Ion; 2]>>(on_disk).x.list() == a_and_b
  expect summary<One<[Ion; 3]>>(on_disk) == ["m:1 x wrong_type"]
}

test "a table's list may be a Map's key, or in a tuple that another file finishes" {
  put_table(ions, `{ include a.csv } = { include a.csv }`)
  expect loaded<Map<List<Ion>, List<Ion>>>(on_disk) == Map.of_pairs([(a_and_b, a_and_b)])
  put_table(ions, "1, include lists/rest")
  put("lists/rest", `2, { include ../a.csv }`)
  expect loaded<(Int, Int, List<Ion>)>(on_disk) == (1, 2, a_and_b)
}

type Scan = targeted(Int, ions: List<Ion>)

test "a table's list may be in a case that only names some of its values" {
  put_table(ions, `x = { targeted = { 1, ions = { include a.csv } } }`)
  expect loaded<One<Scan>>(on_disk).x == :targeted(1, ions: a_and_b)
}

test "a cell is plain text, in quotes or not, apart from none in an optional" {
  quote = each("", `"`)
  text = each("none", "#1", "a = b", `{x}`, `\n\`, "include a.csv")
  put_table(
    "name,note\n{quote}{text}{quote},{quote}{text}{quote}\nb,{quote}{quote}",
    "include a.csv",
  )
  note: Text? = if text == "none" { none } else { text }
  expect loaded<List<Ion>>(on_disk) == [Ion { name: text, note }, Ion { name: "b" }]
}

type Source = nothing | listed(List<Ion>)

test "outside a collection of records, a table is one problem, whatever it holds" {
  put_table(each(ions, "", "name,chrage\n\"a"), "x = \{\ninclude a.csv\n}")
  expected: List<Text> = [
    `m:2: can't include "a.csv": a table belongs in a list, a set or an array of records`,
  ]
  expect messages<One<Ion>>(on_disk) == expected and messages<One<Source>>(on_disk) == expected
  expect messages<One<Map<Text, Ion>>>(on_disk) == expected
    and messages<One<(Ion, Ion)>>(on_disk) == expected
  expect messages<One<List<Text>>>(on_disk) == expected
    and messages<One<List<(Text, Int)>>>(on_disk) == expected
  expect messages<One<List<List<Ion>>>>(on_disk) == expected
    and messages<One<Ion??>>(on_disk) == expected
}

test "a table outside the list is refused at its line" {
  put_table("name,shift (Da)\na,1\nb,2", "{just_the_table}\ninclude a.csv")
  expect summary<Method>(on_disk) == ["m:4  include"]
}

test "under a misspelled field, a table isn't called misplaced, and just its syntax is checked" {
  put_table("name,chrage\na,9\nb", `y = { include a.csv }`)
  expect summary<One<List<Ion>?>>(on_disk) == ["m:1  unknown_field", "a.csv:3  syntax"]
}

test "a row that can't be parsed keeps its number, and the others are checked" {
  put_table("name,shift (Da),charge\na,1,007276,1\nb,2\nc,3,9\n\"d,4,1\ne,5,1")
  expect messages<Method>(on_disk) == [
    "a.csv:2: expected 3 cells, as in the row of headings, but found 4",
    "a.csv:3: expected 3 cells, as in the row of headings, but found 2",
    "a.csv:4: adducts[3].charge: must be at least 1 and at most 6, but is 9",
    "a.csv:5: a quote in this row is never closed",
  ]
}

test "a list isn't called empty if its table's headings or rows can't be parsed" {
  put_table(each("\nname,\"shift\na,x", "name,shift\na"))
  expect summary<Method>(on_disk) == ["a.csv:2  syntax"]
}

test "a table with no rows adds nothing" {
  put_table(each("", ",,\n", "name,shift (Da)", "name,shift,# source\n,,Smith"))
  expect summary<Method>(on_disk) == ["m:1 adducts unmet_rule"]
}

test "a cell that isn't UTF-8 hides no problem in the rest of its row" {
  put_table(concat(["name,charge\n", [0xb5], ",9"]), "include a.csv")
  expect summary<List<Ion>>(on_disk) == ["a.csv:2  syntax", "a.csv:2 [1].charge unmet_rule"]
}

test "the granted folder and the limit on bytes apply to a table" {
  Fs.write_file("secret.csv", ions)
  put_table(ions, "include " + each("../secret.csv", "gone.csv"))
  expect summary<List<Ion>>(on_disk) == ["m:1  include"]

  put_table(ions, "include a.csv, include a.csv")
  folder = grants.readable("lab")
  expect methodfile.load<List<Ion>>(folder, "m", 28 + 2 * ions.size).size == 4
  expect methodfile.load<List<Ion>>(folder, "m", 27 + 2 * ions.size) fails :refused([_])
}

test "the method file itself is never a table" {
  put("a.csv", `{ name = a }`)
  expect loaded<List<Ion>>(File { name: "a.csv" }) == [Ion { name: "a" }]
  expect methodfile.from_text<List<Ion>>("a.csv", `{ name = a }`) == [Ion { name: "a" }]
}

test "a # after a space starts a comment in a method, but doesn't comment out a table's row" {
  put("base", base)
  put("a.csv", "name,shift (Da)\n#[M+Na]+,22.9")
  put("m", "include base\noverride name = Plate #3\noverride adducts = \{ include a.csv }")
  method = loaded<demo.Method>(on_disk)
  expect method.name == "Plate"
    and method.adducts == [demo.Adduct { name: "#[M+Na]+", shift: 22.9 }]
}
