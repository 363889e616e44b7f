// A UTF-16 file gets one problem, whatever it holds and wherever it's read. The ticket's own cases
// are in demo/main.tests.
import system { FakeDisk }
import ./helpers { in_utf16, messages, on_disk, problems, put, summary }

with Fs, Disk, FileInfo, FileControl = FakeDisk.new()

data Row { name: Text }
data Method { level: Int where it <= 6, rows: List<Row> where it.size >= 2, pair: (Int, Text) }

const fragments = ["level = 1", "name", "\r\n", "\n", "\t", ",", `{`, `}`, `"`, "#", "µ", "\u{a0d}"]

type Fragment = Int where 0 <= it < fragments.size
data Saved { fragments: List<Fragment> where it.size <= 8, is_big_endian: Bool }

fn Saved.bytes(self) -> List<u8> {
  in_utf16(@fragments.map(index => fragments[index]).join(""), @is_big_endian)
}

test "a UTF-16 method has one problem" (saved: Saved) {
  put("m", saved.bytes())
  expect messages<Method>(on_disk) == ["m:1: this file is UTF-16, and has to be saved as UTF-8"]
}

// An included file's name, and a method that has a mistake of its own.
const uses = [
  ("a", "include a, level = 7"),
  ("a", `rows = { include a }, level = 7, pair = { 1, b }`),
  ("a", `rows = { { include a }, {} }, level = 1, pair = { include a, b }`),
  ("a.csv", `rows = { include a.csv, {} }, level = 1`),
  ("a.tsv", `rows = { include a.tsv }, level = 7`),
  ("a.tsv", `misspelled = { include a.tsv }`),
]

test "around an included one, the report is as if the file were lost" (saved: Saved, choice: u8) {
  (name, method) = uses[Int(choice) % uses.size]
  put("m", method)
  others = summary<Method>(on_disk).filter(problem => not problem.ends_with("include"))
  put(name, saved.bytes())
  expect summary<Method>(on_disk) == others + ["{name}:1  syntax"]
  expect problems<Method>(on_disk).last()?.message.contains("UTF-16") == true
}
