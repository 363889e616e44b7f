// Reads adduct-matching method files into records that the caller declares.

pub module

import ./src/fields
import ./src/problems
import ./src/source
import ./src/syntax

// What a method file can hold. A `data` record or a variant is a Field if all of its parts are.
pub trait Field = fields.Field

pub type Problem = problems.Problem
pub type Kind = problems.Kind
pub type Line = source.Line

// Why no record was loaded.
pub type Error =
  // Every broken rule, by file and line. There's at least one.
  | refused(List<Problem>)
  // The method file with this name has no lines, so there's none to cite.
  | empty(Text)

pub Error is Shown {
  fn text(self) -> Text {
    match self {
      :refused(found) => found.map(problem => "{problem}").join("\n")
      :empty(file) => "{file}: the file is empty"
    }
  }
}

// Reads a method that's already in memory. Problems cite it as `name`.
pub fn from_text<T: Field>(name: Str, contents: [u8]) -> T fails Error {
  lines = source.lines_of(name, contents)
  first = lines.first() else fail :empty(name)
  var found = List<Problem>()
  entries = syntax.parse(lines, edit found)
  record = fields.read<T>(:block(entries), problems.Place { line: first }, edit found)
  if not found.is_empty() { fail :refused(problems.in_order(name, found)) }
  record else panic("a value was refused with no problem")
}
