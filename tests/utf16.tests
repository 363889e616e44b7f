// A UTF-16 file gets one problem, whatever it holds and wherever it's read.
import system { FakeDisk }
import ../demo/main as demo
import ./helpers { File, in_full, in_utf16, messages, on_disk, problems, put, summary }
import ./study_helpers { base, study }

with Fs, Disk, FileInfo, FileControl = FakeDisk.new()

data Row { name: Text }
data Method { level: Int where it <= 6, rows: List<Row> where it.size >= 2, pair: (Int, Text) }

const fragments = ["level = 1", "name", "\r\n", "\n", "\t", ",", `{`, `}`, `"`, "#", "µ", "\u{a0d}"]

type Fragment = Int where 0 <= it < fragments.size
data Saved { fragments: List<Fragment> where it.size <= 8, is_big_endian: Bool }

fn Saved.bytes(self) -> List<u8> {
  in_utf16(@fragments.map(index => fragments[index]).join(""), @is_big_endian)
}

test "a UTF-16 method has one problem" (saved: Saved) {
  put("m", saved.bytes())
  expect messages<Method>(on_disk) == ["m:1: this file is UTF-16, and has to be saved as UTF-8"]
}

// An included file's name, and a method that has a mistake of its own.
const uses = [
  ("a", "include a, level = 7"),
  ("a", `rows = { include a }, level = 7, pair = { 1, b }`),
  ("a", `rows = { { include a }, {} }, level = 1, pair = { include a, b }`),
  ("a.csv", `rows = { include a.csv, {} }, level = 1`),
  ("a.tsv", `rows = { include a.tsv }, level = 7`),
  ("a.tsv", `misspelled = { include a.tsv }`),
]

test "around an included UTF-16 file, the report is as if the file were lost" (
  saved: Saved,
  choice: u8,
) {
  (name, method) = uses[Int(choice) % uses.size]
  put("m", method)
  others = summary<Method>(on_disk).filter(problem => not problem.ends_with("include"))
  put(name, saved.bytes())
  expect summary<Method>(on_disk) == others + ["{name}:1  syntax"]
  expect problems<Method>(on_disk).last()?.message.contains("UTF-16") == true
}

const advice = "this file is UTF-16, and has to be saved as UTF-8"

test "a UTF-16 method is told what it is, and what includes it is still checked" {
  saved = in_utf16(base.replace("\n", each("\r\n", "\n")), is_big_endian: each(false, true))
  put("base", saved)
  put("m", "include base\noverride max_charge = 9")
  expect in_full<demo.Method>(File { name: "base" }) == ["syntax base:1: {advice}"]
  expect in_full<demo.Method>(on_disk) == [
    "unmet_rule m:2: max_charge: must be at least 1 and at most 6, but is 9",
    "syntax base:1: {advice}",
  ]
}

test "a UTF-16 table is told what it is" {
  rows = ["name\tshift (Da)", "[M+H]+\t1.007"].join(each("\r\n", "\n"))
  put("a.tsv", in_utf16(rows, is_big_endian: each(false, true)))
  expect in_full<demo.Method>(study(["include base", `override adducts = { include a.tsv }`]))
    == ["syntax a.tsv:1: {advice}"]
}
