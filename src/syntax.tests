import ./source

fn outline(value: Value) -> Text {
  match value {
    :word(text) | :amount(text, _, _) => text
    :quoted(text) => "'{text}'"
    :block(entries) => "({entries.map(outline_entry).join(" ")})"
    :include(name) => "<{name}>"
    :override(name, none) => "!{name}"
    :override(name, some(word)) => "!{name}/{word}"
    :broken => "?"
  }
}

fn outline_entry(entry: Entry) -> Text {
  key = if entry.key is some(name) { "{outline(name)}=" } else { "" }
  "{entry.line.number}:{key}{outline(entry.value)}"
}

// Returns the tree with each entry's line, and then the lines that were refused.
fn parsed(text: Str) -> (Text, List<Int>) {
  var problems = List<Problem>()
  entries = parse(source.lines_of("a.method", text), edit problems)
  (entries.map(outline_entry).join(" "), problems.map(problem => problem.line.number))
}

test "entries end at a line's end or a comma" {
  expect parsed("# Lipids\na = 1, b = \"x\"\n\nc = 5 ppm") == ("2:a=1 2:b='x' 4:c=5 ppm", [])
}

test "a block may take one line or several, and needs no =" {
  expect parsed("a = \{ 1, \{ b = 2 } }\nc \{\n  3\n}") == ("1:a=(1:1 1:(1:b=2)) 2:c=(3:3)", [])
}

test "a bad entry keeps its name, and the next line is still read" {
  bad = each("a =", "a = b = c", "a = \"b", "a = b \"c\"", "a = 1,5")
  expect parsed("{bad}\nd = 1") == ("1:a=? 2:d=1", [1])
}

test "a brace that has no partner is refused" {
  expect parsed("a = 1\n}\nb = 2") == ("1:a=1 3:b=2", [2])
  expect parsed("a = \{\n  1") == ("1:a=(2:1)", [1])
}

test "a row that isn't closed is blamed, and not the list around it" {
  expect parsed("a = \{\n  \{ 1\n  \{ 2 }\n}\nb = 3") == ("1:a=(2:(2:1) 3:(3:2)) 5:b=3", [2])
  expect parsed("a = \{\n  \{ 1\n}\nb = 3") == ("1:a=(2:(2:1)) 4:b=3", [2])
}

test "a block that isn't closed doesn't swallow the fields after it" {
  expect parsed("a = \{\n  1\n\nb = 3") == ("1:a=(2:1) 4:b=3", [1])
}

test "a row that isn't opened doesn't close the list around it" {
  expect parsed("a = \{\n  1 }\n  2\n}") == ("1:a=(2:1 3:2)", [2])
}

test "indentation means nothing when the braces pair up" {
  expect parsed("  a = \{ 1\n2\n    }\n b = 3") == ("1:a=(1:1 2:2) 4:b=3", [])
}

test "include is only a keyword at the start of an entry that has no name" {
  expect parsed(`include a b, include "c", included, include = d, e = include f`)
    == ("1:<a b> 1:<c> 1:included 1:include=d 1:e=include f", [])
}

test "override is only joined to a name in quotes if a value follows" {
  expect parsed(`override "a" = 1, override "b" { 2 }, override c = 3, override { 4 }`)
    == ("1:!a=1 1:!b=(1:2) 1:!c/override c=3 1:override=(1:4)", [])
  bad = each(`override "a"`, `override "a" 1`, `override "a" {} 1`, `"override" "a" = 1`)
  expect parsed(bad) == ("1:?", [1])
}

const fragments = ["\n", "\n  ", `{`, `}`, ", ", ",", " = ", `"`, `"q"`, " # ", "a", "b"]

type Fragment = Int where 0 <= it < fragments.size
type Fragments = List<Fragment> where it.size <= 12

// Lists the words in the order that they're written, with a ? for anything that's broken.
fn words_of(value: Value) -> List<Text> {
  :block(entries) = value else return [value.text() else "?"]
  entries.flat_map(entry => {
    (if entry.key is some(key) { words_of(key) } else { [] }) + words_of(entry.value)
  })
}

test "unless a problem is reported, the tree has every word and nothing broken" (drawn: Fragments) {
  lines = source.lines_of("a.method", drawn.map(index => fragments[index]).join(""))
  var problems = List<Problem>()
  entries = parse(lines, edit problems)
  written = lines.flat_map(line => tokens.split(line.bytes())).filter_map(token => match token {
    :word(text) | :quoted(text) => copy text
    :bad(flaw, text) => flaw.explain(text)
    else => none
  })

  expect not problems.is_empty() or words_of(:block(entries)) == written
}

// Lines for around a block, whose braces needn't pair up.
const loose_lines = [`a = {`, `a = { 1`, "b = 2", `}`, `3 }`, `{ 4 }`]

// What may be inside a block. Each | is the end of a line.
const insides = [`5|6`, `5,|6,`, `5|{|6|}|7`, `{ 5|6 }`, `{|5|}`, `5|c = { 6|}|7`]

type Indent = Int where 0 <= it <= 3
data Loose { line: Int where 0 <= it < loose_lines.size, indent: Indent }
type Around = List<Loose> where it.size <= 3
type Inside = Int where 0 <= it < insides.size

fn indented(line: Str, indent: Indent) -> Text { "{" ".repeat(indent)}{line}\n" }

fn text_around(lines: Around) -> Text {
  lines.map(loose => indented(loose_lines[loose.line], loose.indent)).join("")
}

test "a block that has an entry beside each brace is read the same, whatever is around it" (
  before: Around,
  inside: Inside,
  indents: [Indent; 5],
  after: Around,
) {
  lines = "x = \{ {insides[inside]} }".split('|').list()
  var block = ""
  for index, line in lines { block.add(indented(line, indents[index])) }
  (alone, _) = parsed("\n".repeat(before.size) + block)
  (tree, refused) = parsed(text_around(before) + block + text_around(after))
  expect tree.contains(alone)
  expect not refused.any(line => before.size < line <= before.size + lines.size)
}
