// Reads adduct-matching method files into records that the caller declares.

pub module

// No file may make an index, a sum or a conversion fail.
must only panic explicitly

import grants
import io
import system
import ./src/fields
import ./src/folders { Folder }
import ./src/includes
import ./src/printer
import ./src/problems
import ./src/source
import ./src/tokens
import ./src/units

// What a method file can hold. A `data` record or a variant is a Field if all of its parts are.
pub trait Field = fields.Field

// A field gets its unit from its type, so your own code can't mix them up either. Any number type
// of yours can have one too, as in `Shift is methodfile.Field { unit = :daltons }`.
pub type Ppm = distinct F64
pub type Millidaltons = distinct F64
pub type Daltons = distinct F64
pub type Seconds = distinct F64
pub type Minutes = distinct F64

Ppm is Field { unit = :ppm }
Millidaltons is Field { unit = :millidaltons }
Daltons is Field { unit = :daltons }
Seconds is Field { unit = :seconds }
Minutes is Field { unit = :minutes }

pub type Unit = units.Unit
pub type Dimension = units.Dimension
pub type Problem = problems.Problem
pub type Kind = problems.Kind
pub type Line = source.Line
pub type WriteError = printer.WriteError

// Why no record was loaded.
pub type Error =
  // Every broken rule, by file and line. There's at least one.
  | refused(List<Problem>)
  // The method file with this name has no lines, so there's none to cite.
  | empty(Text)
  // The method file itself can't be read. An included file that can't is one of the problems.
  | unreadable(io.Error)

pub Error is Shown {
  fn text(self) -> Text {
    match self {
      :refused(found) => found.map(problem => "{problem}").join("\n")
      :empty(file) => "{tokens.shown(file)}: the file is empty"
      :unreadable(error) => error.unquoted()
    }
  }
}

// Reads the method file `name` in `folder`, and the files that it includes from there. `max_bytes`
// limits their total size, in which a file counts each time that it's included.
pub fn load<T: Field>(
  folder: grants.Readable,
  name: Str,
  max_bytes: Size = system.default_decode_limit,
) -> T fails Error uses files.read {
  claim never uses files except [grants.Readable.read, grants.Readable.stat]

  contents = folder.read(name, max_bytes) catch error { fail :unreadable(error) }
  fill<T>(name, contents, folders.Granted { grant: folder, room: max_bytes - contents.size })
}

// Reads a method that's already in memory, and so can't include files. Problems cite it as `name`.
pub fn from_text<T: Field>(name: Str, contents: [u8]) -> T fails Error {
  fill<T>(name, contents, folders.Absent {})
}

// Writes a method file that loads as an equal record. It has every field, and includes nothing.
pub fn to_text<T: Field>(record: T) -> Text fails WriteError {
  _ = fields.is_whole_file<T>
  printer.print(fields.write(record, 0))
}

fn fill<T: Field>(name: Str, contents: [u8], take folder: any Folder) -> T fails Error {
  claim if fails :refused(report) { not report.is_empty() }

  _ = fields.is_whole_file<T>
  lines = source.lines_of(name, contents)
  first = lines.first() else fail :empty(name)
  var found = List<Problem>()
  entries = includes.parse(lines, fields.shape<T>(), folder, edit found)
  record = fields.read<T>(:block(entries), problems.Place { line: first }, edit found)
  verdict(name, record, found)
}

// A reader may report a problem and still return a value, as it does for a misspelled field.
fn verdict<T: Field>(name: Str, take record: T?, found: [Problem]) -> T fails Error {
  claim succeeds == found.is_empty()
  claim if fails {
    fails :refused(report) and every problem in found { problems.is_said(problem, report) }
  }

  if not found.is_empty() { fail :refused(problems.in_order(name, found)) }
  record else panic("a value was refused with no problem")
}
