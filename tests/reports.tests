// A report has one line for each problem, and no file can put a control character in it.
import methodfile { Ppm }
import system { FakeDisk }
import ./helpers { File, on_disk, problems, put, refusal, report }

with Fs, Disk, FileInfo, FileControl = FakeDisk.new()

type Tolerance = Ppm where it <= 50

test "a line break before a unit doesn't split its problem" {
  expect refusal<Tolerance>(`"80\n\u000d ppm"`) == `must be at most 50 ppm, but is "80\n\u000d ppm"`
}

test "an included file's name can't pass for another problem" {
  put("m", `include "a\nm:9"`)
  put("a\nm:9", "x")
  expect report<List<Int>>(on_disk) == `"a\nm:9":1: [1]: expected a whole number, but found "x"`
}

type Case = plain | valued(Int)

data Method {
  tolerance: Tolerance,
  low: Ppm,
  high: Ppm,
  grade: Char where 'a' <= it <= 'c',
  count: Int,
  case: Case,
  named: Map<Text, Int>,
} where low < high

// Each _ stands for the text that's tried.
const templates: [Str; _] = [
  `tolerance = "80_ppm"`,
  `tolerance = 80_ppm`,
  `low = "2_ppm", high = "1_ppm"`,
  `grade = "_"`,
  `count = "_", count = _`,
  `count = a_,b`,
  `case = "_"`,
  `named = { "_" = a, "_" = 1 }`,
  `"_" = 1`,
  `include "gone_"`,
  `include "part_", include "part_"`,
]

fn expect_safe_report(char: Char) {
  expect_safe(report<Method>(File { name: "gone{char}" }), lines: 1)
  if char is not '\u{0}' | '/' {
    put("part{char}", "count = 1, stray = 1")
    put("empty{char}", "")
    expect_safe(report<Method>(File { name: "empty{char}" }), lines: 1)
  }

  for template in templates {
    for spelling in ["{char}", `\u` + Int(char).hex(4)] {
      put("m", template.replace("_", spelling))
      found = problems<Method>(on_disk)
      expect not found.is_empty()  // Some fields are always missing.
      expect_safe(report<Method>(on_disk), lines: found.size)
    }
  }
}

fn expect_safe(printed: Str, lines: Int) {
  expect printed.lines().size == lines

  // Those past U+FFFF only stand for a file name's bytes, and do nothing to a terminal.
  expect printed.chars.all(
    char => char == '\n' or not char.is_unsafe_to_print() or Int(char) > 0xffff
  )
}

test "no control character gets into a report, wherever a file has it" {
  expect_safe_report(Char(u8(each(0..=32))))
}

test "no character that's unsafe to print gets into a report" (char: Char) {
  for tried in [char, '\u{7f}', '\u{9b}', '\u{2028}', '\u{202e}'] { expect_safe_report(tried) }
}
