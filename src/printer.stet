// Lays out a tree of values as a method file.
import ./grammar
import ./tokens
import ./tree

pub type Written = word(Text) | block(List<Row>)
pub data Row { key: Written? = none, value: Written }

// Why a record has no method file.
pub type WriteError =
  // It holds a NaN, which isn't equal to anything that could be read back.
  | not_a_number
  // Its values nest deeper than a file's may.
  | too_deep
  // It holds a value of the FromText type with this name, which doesn't read that value's own text.
  | not_read_back(Text)

pub WriteError is Shown {
  fn text(self) -> Text {
    match self {
      :not_a_number => "a method file can't hold a NaN"
      :too_deep => "a method file's values can only be nested {tree.max_nesting} deep"
      :not_read_back(name) =>
        "a method file can't hold a {name} that doesn't read back from its text"
    }
  }
}

// Returns the depth of the values in a block that's at `depth`, where the record itself is at 0.
pub fn inside(depth: Int) -> Int fails WriteError {
  if depth > tree.max_nesting { fail :too_deep }
  depth + 1
}

const needs_quotes = ascii_set(`{},="#\`)

// Spells text so that it reads back as itself, with quotes only where it might not.
pub fn word(text: Str) -> Written {
  is_plain = not text.is_empty()
    and text == text.trim()
    and text != "none"
    and not text.starts_with("include")
    and not text.starts_with("\u{feff}")
    and text.find_in(needs_quotes) is none
    and not text.chars.any(char => char.is_unsafe_to_print())
  :word(if is_plain { copy text } else { tokens.quote(text) })
}

pub fn print(record: Written) -> Text {
  :block(rows) = record else panic("a record is written as a block")

  // An empty file would be refused.
  if rows.is_empty() { return "\n" }
  var text = ""
  add_rows(edit text, rows, "")
  text
}

fn add_rows(edit text: Text, rows: [Row], indent: Str) {
  for row in rows {
    text.add(indent)
    if row.value is :block(inner) and not fits_on_a_line(row, inner) {
      text.add("{key_of(row)}\{\n")
      add_rows(edit text, inner, "{indent}  ")
      text.add("{indent}}\n")
    } else {
      text.add("{key_of(row)}{one_line(row.value)}\n")
    }
  }
}

// A list's records get a line each, and so does a block of a few words.
fn fits_on_a_line(row: Row, inner: [Row]) -> Bool {
  inner.all(each_row => each_row.value is :word(_)) and (row.key is none or inner.size <= 3)
}

fn key_of(row: Row) -> Text {
  key = one_line(row.key else return "")

  // A Map's key mustn't look like an override.
  "{if grammar.overridden_name(key) is none { key } else { tokens.quote(key) }} = "
}

fn one_line(value: Written) -> Text {
  match value {
    :word(text) => text
    :block([]) => `{}`
    :block(rows) => "\{ {rows.map(row => key_of(row) + one_line(row.value)).join(", ")} }"
  }
}
