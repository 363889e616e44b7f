import system { FakeDisk }
import ../demo/main as demo
import ./helpers { File, One, cited, in_full, loaded, messages, on_disk, put, report, summary }
import ./study_helpers { base, study }

with Fs, Disk, FileInfo, FileControl = FakeDisk.new()

data Adduct { name: Text, charge: Int = 1 }
data Method { adducts: List<Adduct>, fallback: List<Adduct> = [] }

fn names(name: Str) -> List<Text> {
  loaded<Method>(File { name }).adducts.map(adduct => adduct.name)
}

test "an included list goes where its line is, and its name is relative to the including file" {
  put("methods/m", "adducts = \{\n\{ name = a }\ninclude ../lists/one\n\{ name = d }\n}")
  put("lists/one", "\{ name = b }\ninclude \"./two\"\ninclude empty")
  put("lists/two", `{ name = c }`)
  put("lists/empty", "")
  expect names("methods/m") == ["a", "b", "c", "d"]
}

test "a problem in an included file cites that file, after the method's own" {
  put("m", "adducts = \{ include a }\nfallback = \{ include a }\nfallback = \{}")
  put("a", "# Common adducts\n\{ name = a, charge = x }\n}")
  expect messages<Method>(on_disk) == [
    "m:3: fallback: is already given at m:2",
    `a:2: adducts[1].charge: expected a whole number, but found "x"`,
    `a:2: fallback[1].charge: expected a whole number, but found "x"`,
    `a:3: this } has no { to close`,
  ]
}

test "a file that can't be included is refused at its line, and the rest is still checked" {
  put("m", "adducts = \{\ninclude gone\n\{}\n}")
  expect messages<Method>(on_disk) == [
    `m:2: can't include "gone": gone: no such file or folder`,
    "m:3: adducts[2].name: is missing",
  ]
}

test "fields that a lost include may hold aren't called missing" {
  put("m", "include gone")
  expect messages<Method>(on_disk).size == 1
}

test "a cycle is refused at the line that closes it" {
  put("m", `adducts = { include a }`)
  put("a", "include b")
  put("b", "\ninclude x/../a")
  expect messages<Method>(on_disk) == [`b:2: can't include "x/../a": it would include itself`]
}

test "nothing outside the granted folder is read" {
  Fs.write_file("secret", `{ name = secret }`)
  name = each("../secret", "/here/secret", "a/../../secret")
  put("m", "adducts = \{ include {name} }")
  expect messages<Method>(on_disk)
    == ["m:1: can't include \"{name}\": it's outside the method folder"]
  expect names("../secret") fails :unreadable(_)
}

test "a method file that can't be read has no line to cite" {
  put("other", "")
  expect report<Method>(on_disk) == "m: no such file or folder"
}

test "max_bytes counts a file each time that it's included" {
  put("m", "adducts = \{\ninclude a\ninclude a\n}")  // 33 bytes
  put("a", `{ name = a }`)                           // 12 bytes
  expect messages<Method>(File { max_bytes: 57 }).is_empty()
  expect messages<Method>(File { max_bytes: 56 })
    == [`m:3: can't include "a": it's over max_bytes, or the folder's size limit`]
}

test "nesting that's too deep is refused, and doesn't overflow the stack" {
  put("m", "adducts = " + `{`.repeat(5000) + `}`.repeat(5000))
  expect messages<Method>(on_disk).has("m:1: blocks and includes can only be nested 100 deep")
  for n in 0..=100 { put("{n}", "include {n + 1}") }
  expect messages<Method>(File { name: "0" })
    == [`100:1: can't include "101": blocks and includes can only be nested 100 deep`]
}

test "text from memory can't include anything" {
  expect summary<Method>(`adducts = { include a }`) == ["m:1  include"]
}

test "a failing disk never gives part of a list" {
  put("m", `adducts = { include a, include b }`)
  put("a", `{ name = a }`)
  put("b", `{ name = b }`)
  simulate(() => {
    found = names("m") catch _ { return }
    expect found == ["a", "b"]
  })
}

type Nest = leaf | more(List<Nest>)

test "an include in a Map's key is expanded, and what it holds is checked" {
  put("m", `{ 1, include a } = { include a }`)
  put("a", "2")
  expect loaded<Map<(Int, Int), List<Int>>>(on_disk) == Map.of_pairs([((1, 2), [2].list())])
  put("a", "\ntwo")
  expect cited<Map<(Int, Int), List<Int>>>(on_disk) == ["a:2 wrong_type", "a:2 wrong_type"]
}

test "an include in a Map's key is refused as any other is" {
  put("m", "\{\ninclude {each("gone", "m", "../secret")}\n} = 1")
  expect cited<Map<List<Int>, Int>>(on_disk) == ["m:2 include"]
}

test "a Map's key may nest as deep as its value, and no deeper" {
  // Each level is two blocks, so this is as deep as a file may go.
  deepest = `{ more = { `.repeat(50) + "leaf" + ` } }`.repeat(50)
  (before, after) = each(("", " = leaf"), ("leaf = ", ""))
  put("m", before + deepest + after)
  expect cited<Map<Nest, Nest>>(on_disk).is_empty()
  put("m", before + deepest.replace("leaf", `{ more = {} }`) + after)
  expect cited<Map<Nest, Nest>>(on_disk) == ["m:1 syntax"]

  // An include counts as a level too.
  put("m", "include a")
  put("a", before + deepest + after)
  expect cited<Map<Nest, Nest>>(on_disk) == ["a:1 syntax"]
}

test "a value in an optional's braces is cited where it's written" {
  put("m", "x = \{\n\ntwo\n}")
  expect cited<One<Int??>>(on_disk) == ["m:3 wrong_type"]
  put("m", `x = { include a }`)
  put("a", "\ntwo")
  expect cited<One<Int??>>(on_disk) == ["a:2 wrong_type"]
}

test "a mistake that's made twice on a line is listed twice, however often its file is included" {
  put("m", "adducts = \{ include a }\nfallback = \{ include a }")
  put("a", `{ name =, charge = }`)
  expect messages<Method>(on_disk) == List.filled(2, "a:1: there's no value after the =")
}

test "max_bytes limits the method file too" {
  put("m", `adducts = {}`)
  expect messages<Method>(File { max_bytes: 12 }).is_empty()
  expect loaded<Method>(File { max_bytes: 11 }) fails :unreadable(_)
}

type Gate = everything | between(start: Int, end: Int)
data Span { start: Int = 5, end: Int } where start < end
type Several = List<Int> where it.size >= 2

test "nothing is said about what a lost include or an unreadable entry may have held" {
  (lost, kind) = each(("include gone", "include"), (`"\q"`, "syntax"))
  put("m", "x = \{ {lost} }")
  expect cited<One<Gate>>(on_disk) == ["m:1 {kind}"]
  expect cited<One<Several>>(on_disk) == ["m:1 {kind}"]
  expect cited<One<[Int; 2]>>(on_disk) == ["m:1 {kind}"]
  expect cited<One<Map<Int, Int>>>(on_disk) == ["m:1 {kind}"]
  put("m", "{lost}, end = 1")
  expect cited<Span>(on_disk) == ["m:1 {kind}"]
  put("m", `x = { between = "\q" }`)
  expect cited<One<Gate>>(on_disk) == ["m:1 syntax"]
}

test "a file that's included twice keeps each of a line's problems, once" {
  put("m", "adducts = \{ include a }\nfallback = \{ include a }")
  put("a", "include gone, include ../secret")
  expect messages<Method>(on_disk) == [
    `a:1: can't include "gone": gone: no such file or folder`,
    `a:1: can't include "../secret": it's outside the method folder`,
  ]
}

test "a base that's included twice makes each field a duplicate of itself" {
  for name in ["a", "b"] { put("{name}", "include base") }
  var expected = List<Text>()
  for index, line in base.lines() {
    (field, _) = line.cut(' ')
    expected.push("duplicate base:{index + 1}: {field}: is already given at base:{index + 1}")
  }

  expect in_full<demo.Method>(study(["include a", "include b"])) == expected
}
