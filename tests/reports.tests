// A report has one line for each problem, and no file can put a control character in it.
import grants
import methodfile { Ppm }
import system { FakeDisk }
import ./helpers { refusal }

with Fs, Disk, FileInfo, FileControl = FakeDisk.new()

type Tolerance = Ppm where it <= 50

fn report<T: methodfile.Field>(name: Str) -> Text {
  _ = methodfile.load<T>(grants.readable("lab"), name) catch error { return "{error}" }
  ""
}

test "a line break before a unit doesn't split its problem" {
  expect refusal<Tolerance>(`"80\n\u000d ppm"`) == `must be at most 50 ppm, but is "80\n\u000d ppm"`
}

test "an included file's name can't pass for another problem" {
  Fs.write_file("lab/m", `include "a\nm:9"`)
  Fs.write_file("lab/a\nm:9", "x")
  expect report<List<Int>>("m") == `"a\nm:9":1: [1]: expected a whole number, but found "x"`
}

type Case = plain | valued(Int)

data Method {
  tolerance: Tolerance,
  low: Ppm,
  high: Ppm,
  grade: Char where 'a' <= it <= 'c',
  count: Int,
  case: Case,
  named: Map<Text, Int>,
} where low < high

// Each _ stands for the text that's tried.
const templates: [Str; _] = [
  `tolerance = "80_ppm"`,
  `tolerance = 80_ppm`,
  `low = "2_ppm", high = "1_ppm"`,
  `grade = "_"`,
  `count = "_", count = _`,
  `count = a_,b`,
  `case = "_"`,
  `named = { "_" = a, "_" = 1 }`,
  `"_" = 1`,
  `include "gone_"`,
  `include "part_", include "part_"`,
]

fn expect_safe_report(char: Char) {
  expect_safe(report<Method>("gone{char}"), lines: 1)
  if char is not '\u{0}' | '/' {
    Fs.write_file("lab/part{char}", "count = 1, stray = 1")
    Fs.write_file("lab/empty{char}", "")
    expect_safe(report<Method>("empty{char}"), lines: 1)
  }

  for template in templates {
    for spelling in ["{char}", `\u` + Int(char).hex(4)] {
      Fs.write_file("lab/m", template.replace("_", spelling))
      _ = methodfile.load<Method>(grants.readable("lab"), "m") catch :refused(found) {
        expect_safe(report<Method>("m"), lines: found.size)
        continue
      }

      panic("fields are missing, so the file is refused")
    }
  }
}

fn expect_safe(report: Str, lines: Int) {
  expect report.lines().size == lines

  // Those past U+FFFF only stand for a file name's bytes, and do nothing to a terminal.
  expect report.chars.all(
    char => char == '\n' or not char.is_unsafe_to_print() or Int(char) > 0xffff
  )
}

test "no control character gets into a report, wherever a file has it" {
  expect_safe_report(Char(u8(each(0..=32))))
}

test "nor does any other that's unsafe to print" (char: Char) {
  for tried in [char, '\u{7f}', '\u{9b}', '\u{2028}', '\u{202e}'] { expect_safe_report(tried) }
}
