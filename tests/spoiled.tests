// Every mistake is reported once, at its own file and line, whatever other mistakes there are.
import methodfile { Millidaltons, Minutes, Ppm }
import system { FakeDisk }
import ./helpers { on_disk, problems, put }

with Fs, Disk, FileInfo, FileControl = FakeDisk.new()

type Tolerance = relative(Ppm) | absolute(Millidaltons)
data Adduct { charge: Int where 1 <= it <= 3 = 1, tolerance: Tolerance? }

data Run {
  name: Text where it.size <= 8,
  tolerance: Ppm where 0 < it <= 50,
  start: Minutes,
  end: Minutes,
  max_charge: Int,
  adducts: List<Adduct>,
} where start < end, 1 <= max_charge <= 3

// A line, and the field and kind of each problem that it has. A # stands for the row's number.
type Spelling = (Str, [Str])

// Each line of a good file, and then ways to spoil it.
const fields: [[Spelling]; _] = [
  [
    ("name = lipids", []),
    ("name = plasma lipids", ["name unmet_rule"]),
    (`name = "lipids`, [" syntax"]),
    ("name =", [" syntax"]),
    ("name =, name =", [" syntax", " syntax", "name duplicate"]),
  ],
  [
    ("tolerance = 5 ppm", []),
    ("tolerance = 5 mDa", ["tolerance wrong_unit"]),
    ("tolerance = 51 ppm", ["tolerance unmet_rule"]),
    ("tolerance = 5,5 ppm", [" syntax"]),
    (
      "tolerance = 51 ppm, tolerance = 0 ppm",
      ["tolerance unmet_rule", "tolerance duplicate", "tolerance unmet_rule"],
    ),
  ],
  [
    ("start = 1 min", []),
    ("start = 601 s", ["start unmet_rule"]),
    ("start = 1", ["start wrong_unit"]),
    ("start = 1 min, start = 2 min", ["start duplicate"]),
    ("start = 11 min, strat = 1 min", [" unknown_field", "start unmet_rule"]),
  ],
  [
    ("end = 10 min", []),
    ("end = 10 min, ned = 1", [" unknown_field"]),
    ("end = 10 min }", [" syntax"]),
    ("end = 10 min, include gone", [" include"]),
    ("end = 10 min, ned = 1, den = 1", [" unknown_field", " unknown_field"]),
  ],
  [
    ("max_charge = 2", []),
    ("max_charge = 4", ["max_charge unmet_rule"]),
    ("max_charge = two", ["max_charge wrong_type"]),
    (`max_charge = { 2 }`, ["max_charge wrong_type"]),
    ("max_charge = 4, include gone", [" include", "max_charge unmet_rule"]),
  ],
]

// The line that opens the list, with its first row.
const openings: [Spelling; _] = [
  (`adducts = { {}`, []),
  (`adducts = { 1`, ["adducts[#] wrong_type"]),
  (`adducts = { charge = 1`, ["adducts[#] syntax"]),
  (`adducts = { { charge = 0 }`, ["adducts[#].charge unmet_rule"]),
]

const rows: [Spelling; _] = [
  (`  { charge = 1 }`, []),
  (`  { charge = 4 }`, ["adducts[#].charge unmet_rule"]),
  (`  { chrage = 1 }`, ["adducts[#] unknown_field"]),
  (`  { tolerance = { absolute = 5 ppm } }`, ["adducts[#].tolerance.absolute wrong_unit"]),
  (
    `  { charge = 4, tolerance = { relative = 2 mDa } }`,
    ["adducts[#].charge unmet_rule", "adducts[#].tolerance.relative wrong_unit"],
  ),
]

// A file that's being written, and the problems that it has so far.
type Draft { name: Str, lines: List<Text> = [], problems: List<Text> = [] }

// Which spelling a line has, which file it goes in, and whether a comment comes before it.
data Choice { spelling: u8, file: u8, has_comment: Bool }

fn Draft.add(edit self, spellings: [Spelling], choice: Choice, row: Int = 0) {
  if choice.has_comment { @lines.push("# A comment") }

  // The good one is chosen more often, so that some files have few mistakes.
  (text, expected) = spellings.get(Int(choice.spelling) % 7) else spellings[0]
  @lines.push(text)
  for problem in expected {
    @problems.push("{@name}:{@lines.size} {problem.replace("#", "{row}")} in {text}")
  }
}

fn expect_exact_report(field_choices: [Choice; 5], opening: Choice, row_choices: [Choice]) {
  // These are in the order that they're reported in, which isn't the order that they're read in.
  var method = Draft { name: "m", lines: ["include shared/more"] }
  var adducts = Draft { name: "lists/adducts" }
  var limits = Draft { name: "shared/limits" }
  var more = Draft { name: "shared/more", lines: ["include limits"] }

  for index, choice in field_choices {
    match choice.file % 3 {
      0 => method.add(fields[index], choice)
      1 => more.add(fields[index], choice)
      else => limits.add(fields[index], choice)
    }
  }

  method.add(openings, opening, row: 1)
  included = row_choices.filter(choice => choice.file % 2 == 1)
  own = row_choices.filter(choice => choice.file % 2 == 0)
  method.lines.push("  include lists/adducts")
  for index, choice in included { adducts.add(rows, choice, row: 2 + index) }
  for index, choice in own { method.add(rows, choice, row: 2 + included.size + index) }
  method.lines.push(`}`)

  drafts = [method, adducts, limits, more]
  for draft in drafts { put(draft.name, draft.lines.join("\n")) }
  found = problems<Run>(on_disk).map(problem => {
    "{problem.line} {problem.field} {problem.kind.name} in {problem.line.bytes().utf8_lossy()}"
  })

  expect found == drafts.flat_map(draft => draft.problems)
}

test "whichever lines are spoiled, exactly their problems are reported" (
  field_choices: [Choice; 5],
  opening: Choice,
  row_choices: [Choice; 3],
) {
  expect_exact_report(field_choices, opening, row_choices)
}

test "each way to spoil a line is reported from each file" {
  choice = Choice { spelling: u8(each(0..5)), file: u8(each(0..3)), has_comment: false }
  expect_exact_report([choice; 5], choice, [choice])
}
