// Nothing in a file is silently ignored.
import methodfile { Field }
import ./helpers { One, loaded, summary }

type Gate = everything | after(Int) | between(start: Int, end: Int) | pair(Int, Bool)

// Returns the problems of a block of entries, which has a line for each after its first line.
fn block_summary<T: Field>(entries: [Str]) -> List<Text> {
  summary<One<T>>("x = \{\n{entries.join("\n")}\n}")
}

test "a case that holds several values refuses any other entry" {
  expect block_summary<Gate>([`between = { start = 1, end = 2`, "ned = 3 }"])
    == ["m:3 x.between unknown_field"]
  expect block_summary<Gate>([`between = { start = 1, end = 2`, "3 }"]) == ["m:3 x.between syntax"]
  expect block_summary<Gate>([`between = { start = 1, end = 2`, "end = 3 }"])
    == ["m:3 x.between.end duplicate"]
  expect block_summary<Gate>([`pair = { 1, true`, each("2 }", "start = 2 }")])
    == ["m:3 x.pair unknown_field"]
}

test "a variant refuses a second case, and a value for a case that holds none" {
  expect block_summary<Gate>(["after = 1", each("after = 1", "everything", "2")])
    == ["m:1 x wrong_type"]
  expect block_summary<Gate>([each("everything", "everything = 1")]) == ["m:1 x wrong_type"]
}

test "an optional of an optional takes just one entry, with no name" {
  expect block_summary<Int??>([each("1", "none"), each("1", "2", "none", "a = 2")])
    == ["m:1 x wrong_type"]
  expect block_summary<Int??>([each("a = 1", "")]) == ["m:1 x wrong_type"]
}

test "an array refuses an extra item, and a list or a set refuses an item's name" {
  expect block_summary<[Int; 2]>(["1", "2", "3"]) == ["m:1 x wrong_type"]
  expect block_summary<[Int; 2]>(["1", "a = 2"]) == ["m:3 x[2] syntax"]
  expect block_summary<Set<Int>>(["1", "a = 2"]) == ["m:3 x[2] syntax"]
}

data Blank {}

test "a record with no fields refuses every entry" {
  expect block_summary<Blank>([each("1", "a = 1", `{}`)]) == ["m:2 x unknown_field"]
}

// It has no text, so that each brace in its file starts or ends a block.
data Blocks {
  record: One<Int>,
  blank: Blank,
  tuple: (Int, Int?),
  gates: [Gate; 2],
  twice: Int??,
  boxed: Box<Gate>?,
  lists: List<List<Int>>,
  set: Set<Int>,
  map: Map<(Int, Gate), Gate??>,
}

const strays: [Str; _] = [
  "7",
  "none",
  "everything",
  `""`,
  `{}`,
  "x = 7",
  "end = 7",
  "after = 7",
  "stray = 7",
  "7 = 7",
  `{} = 7`,
  "=",
  "include a",
  "override stray = 7",
  `override "7" = 7`,
]

// Adds the entry to the start and to the end of each block in turn, and of the file.
fn expect_to_count(stray: Str, record: Blocks) {
  text = methodfile.to_text(record)
  for at in 0..=text.size {
    is_edge = at == 0 or at == text.size or text[at - 1] == '{' or text[at] == '}'
    if not is_edge { continue }
    changed = concat([text.bytes[..at], "\n{stray}\n", text.bytes[at..]])
    found = methodfile.from_text<Blocks>("m", changed) catch :refused(_) { continue }
    expect found != record
  }
}

test "an entry added to any kind of block is refused, or changes the record" {
  text = """
    record = \{ x = 1 }, blank = \{}, tuple = \{ 1, none }
    gates = \{ \{ between = \{ start = 1, end = 2 } }, \{ pair = \{ 1, true } } }
    twice = \{ 1 }, boxed = \{ after = 1 }, lists = \{ \{}, \{ 7 } }, set = \{ 7 }
    map = \{ \{ 1, \{ after = 1 } } = \{ none } }
    """
  expect_to_count(each(strays), loaded<Blocks>(text))
}

type Stray = Int where 0 <= it < strays.size

test "an entry added to any record's file is refused, or changes the record" (
  stray: Stray,
  record: Blocks,
) {
  expect_to_count(strays[stray], record)
}

test "what follows an include's name is refused" {
  text = each(`include "a" "b"`, `include "a" b`, `include a "b"`, `include "a" {}`)
  expect block_summary<List<Int>>([text]).has("m:2  syntax")
}
