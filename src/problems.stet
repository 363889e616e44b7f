// What's wrong with a method file, and where.
import ./source { Line }

pub type Kind =
  | syntax   // The line isn't well formed.
  | include  // The file that this line names can't be included.
  | unknown_field
  | missing_field
  | duplicate   // A field, a key or an item of a set is given twice.
  | wrong_type  // The field's type has no such value.
  | wrong_unit  // The unit is missing or unknown, or can't be converted to the field's.
  | unmet_rule  // A condition that the type declares is false.

// One broken rule. `field` leads from the record to the value, as in `adducts[2].charge`, where
// items are counted from 1. For a table's heading, it leads from the row. It's empty if the problem
// isn't about one field.
pub data Problem { line: Line, field: Text, kind: Kind, message: Text }

pub Problem is Shown {
  fn text(self) -> Text {
    if @field.is_empty() { "{@line}: {@message}" } else { "{@line}: {@field}: {@message}" }
  }
}

// Where a value is, in the file and in the record.
pub data Place { line: Line, field: Text = "" }

pub fn Place.problem(self, kind: Kind, take message: Text) -> Problem {
  Problem { line: @line, field: @field, kind, message }
}

// Returns the place of one of this value's fields.
pub fn Place.of_field(self, name: Str, line: Line) -> Place {
  Place { line, field: if @field.is_empty() { copy name } else { "{@field}.{name}" } }
}

// Returns the place of one of this value's items.
pub fn Place.of_item(self, index: Size, line: Line) -> Place {
  Place { line, field: "{@field}[{index + 1}]" }
}

// Puts the problems in the order that a reader meets them, with the method file's first. One in a
// file that's included twice is listed once, unless it's about two different fields.
pub fn in_order(method_file: Str, problems: [Problem]) -> List<Problem> {
  // Whatever was found is still said.
  claim every problem in problems { is_said(problem, result) }

  without_repeats(problems).sorted_by(problem => {
    (problem.line.file() != method_file, problem.line.file(), problem.line.number)
  })
}

// Two problems that read the same are both kept if they're from one reading of their file, since
// the line then has that mistake twice.
fn without_repeats(problems: [Problem]) -> List<Problem> {
  claim every problem in problems { is_said(problem, result) }

  var first_readings = Map<Wording, Int>(), kept = List<Problem>()
  for problem in problems {
    invariant every known, _ in first_readings {
      any said in kept { wording(said) == known }
    }

    reading = source.reading_of(problem.line)
    if first_readings.get_or_insert(wording(problem), reading) == reading { kept.push(problem) }
  }

  kept
}

type Wording = (Str, Int, Str, Str)

fn wording(problem: Problem) -> Wording {
  (problem.line.file(), problem.line.number, problem.field, problem.message)
}

pub spec fn is_said(problem: Problem, report: [Problem]) -> Bool {
  any said in report {
    said.line.file() == problem.line.file()
      and said.line.number == problem.line.number
      and said.field == problem.field
      and said.message == problem.message
  }
}
