import file_details
import system { FakeDisk }
import ../tests/helpers { in_utf16 }

with Fs, Disk, FileInfo, FileControl = FakeDisk.new()

const samples = embed "methods/"

fn load_sample(name: Str) -> Method {
  for (file, contents) in samples { Fs.write_file("methods/{file}", contents) }
  methodfile.load<Method>(grants.readable("methods"), name)
}

test "the sample loads, and reads back from its own text" {
  method = load_sample("lipids.method")
  expect method.fragment_tolerance == 10 and method.retention.start == 0.5
  expect method.adducts.map(adduct => adduct.name) == ["[M+H]+", "[M+NH4]+", "[M+Na]+", "[M+2H]2+"]
  expect methodfile.from_text<Method>("copy", methodfile.to_text(method)) == method
}

test "the sample that includes a table loads" {
  expect load_sample("acids.method").adducts == [
    Adduct { name: "[M-H]-", shift: -1.007276 },
    Adduct { name: "[M+Cl]-", shift: 34.969402 },
    Adduct { name: "[M-2H]2-", shift: -2.014553, charge: 2 },
  ]
}

test "the sample study loads as the method that it includes, with two settings changed" {
  expect load_sample("study.method") == Method {
    ..load_sample("lipids.method"),
    precursor_tolerance: 3,
    retention: Window { start: 0.5, end: 25 },
  }
}

const base = """
  name = Base
  polarity = positive
  precursor_tolerance = 5 ppm
  fragment_tolerance = 10 mDa
  retention = \{ start = 1 min, end = 12 min }
  max_charge = 2
  adducts = \{ \{ name = [M+H]+, shift = 1.007276 Da } }
  """

// Loads a method file that has these lines, in a folder with the base and a few other files.
fn load_study(lines: [Str]) -> Method {
  Fs.write_file("lab/base", base)
  Fs.write_file("lab/site", "include base\noverride max_charge = 3")
  Fs.write_file("lab/w", "start = 2 min\nend = 9 min")
  Fs.write_file("lab/a.csv", "name,shift (Da)\n[M+Na]+,22.989221")
  Fs.write_file("lab/m", lines.join("\n"))
  methodfile.load<Method>(grants.readable("lab"), "m")
}

fn study_problems(lines: [Str]) -> List<Text> {
  _ = load_study(lines) catch :refused(found) {
    return found.map(problem => "{problem.kind.name} {problem}")
  }

  []
}

test "a study that overrides two settings is the base with those lines edited" {
  study = load_study([
    "include base",
    "override precursor_tolerance = 3 ppm",
    "override fragment_tolerance = 0.002 Da",
  ])
  expect study == Method { ..load_study([base]), precursor_tolerance: 3, fragment_tolerance: 2 }
  edited = base.replace("5 ppm", "3 ppm").replace("10 mDa", "0.002 Da")
  expect methodfile.to_text(study) == methodfile.to_text(load_study([edited]))
}

test "an override replaces a whole block or list, and may include a table" {
  study = load_study([
    "include base",
    `override retention { start = 30 s, end = 20 min }`,
    `override adducts = { include a.csv }`,
  ])
  expect study.retention == Window { start: 0.5, end: 20 }
  expect study.adducts == [Adduct { name: "[M+Na]+", shift: 22.989221 }]
}

test "blocks aren't merged" {
  expect study_problems(["include base", `override retention = { end = 20 min }`])
    == ["missing_field m:2: retention.start: is missing"]
}

test "the last override wins, and a rule between fields is judged on it and cited at it" {
  study = load_study(["include site", "override max_charge = 4", "override min_charge = 4"])
  expect study.min_charge == 4 and study.max_charge == 4
  expect study_problems(["include site", "override min_charge = 2", "override min_charge = 4"]) == [
    "unmet_rule m:3: min_charge: must meet `min_charge <= max_charge`, "
      + "but min_charge is 4 and max_charge is 3",
  ]
}

test "an entry without the word is still a duplicate, even after an override" {
  expect study_problems(["include base", "max_charge = 3"])
    == ["duplicate m:2: max_charge: is already given at base:6"]
  expect study_problems(["override max_charge = 3", "include base"])
    == ["duplicate base:6: max_charge: is already given at m:1"]
}

test "an override's name, range and unit are checked" {
  expect study_problems([
    "include base",
    "override precursor_tolerance = 80 ppm",
    "override fragment_tolerance = 5 ppm",
    "override polarty = negative",
  ])
    == [
      "unmet_rule m:2: precursor_tolerance: must be above 0 ppm and at most 50 ppm, but is 80 ppm",
      "wrong_unit m:3: fragment_tolerance: expected a number and then mDa or Da, "
        + `but found "5 ppm", and converting that needs a mass`,
      `unknown_field m:4: "polarty" isn't a field here, where there's name, polarity, `
        + "precursor_tolerance, fragment_tolerance, retention, min_charge, max_charge, adducts",
    ]
}

test "a nested record's block may override what it includes" {
  study = load_study([
    "include base",
    `override retention = {`,
    "include w",
    "override end = 15 min",
    `}`,
  ])
  expect study.retention == Window { start: 2, end: 15 }
}

// The top folder's base has 5 ppm, and the one in v2 has 2 ppm.
fn put_linked_folder() {
  Fs.write_file("lab/base", base)
  Fs.write_file("lab/v2/base", base.replace("5 ppm", "2 ppm"))
  Fs.write_file("lab/v2/study/m", "include ../base")
  Fs.write_file("lab/v2/near", "include base")
  Fs.write_file("lab/outer", "include cur/m")
  Fs.write_file("lab/back", "include cur/../base")
  file_details.make_symlink("v2/study", "lab/cur")
  file_details.make_symlink("v2/near", "lab/latest")
  file_details.make_symlink("v2", "lab/now")
  file_details.make_symlink("v2/base", "lab/plain")
}

test "an include that a link would lead astray is refused, and names the link" {
  put_linked_folder()
  (name, cited, link) = each(
    ("cur/m", "cur/m:1", "cur"),
    ("outer", "cur/m:1", "cur"),
    ("latest", "latest:1", "latest"),
    ("back", "back:1", "cur"),
  )
  method = methodfile.load<Method>(grants.readable("lab"), name) catch :refused([problem]) {
    expect problem.kind is :include and "{problem.line}" == cited
    expect problem.message.contains("\"{link}\"") and problem.message.contains("link")
    return
  }

  panic("it loaded with {F64(method.precursor_tolerance)} ppm")
}

test "any other method loads through a link, or with just its own files granted" {
  put_linked_folder()
  name = each("v2/study/m", "now/study/m", "now/near", "plain")
  expect methodfile.load<Method>(grants.readable("lab"), name).precursor_tolerance == 2
  files = grants.readable_files("lab", ["v2/study/m", "v2/base"], 1000)
  expect methodfile.load<Method>(files, "v2/study/m").precursor_tolerance == 2
}

// Returns each problem's file, line and kind.
fn cited(lines: [Str]) -> List<Text> {
  _ = load_study(lines) catch :refused(found) {
    return found.map(problem => "{problem.line} {problem.kind.name}")
  }

  []
}

test "a field that a slip hides isn't called missing" {
  expect cited([base.replace("min, end", each("min,end", "min end", "minend"))]) == ["m:5 syntax"]
}

test "a rule isn't judged without a field that a slip hides" {
  slip = "override name = X,override max_charge = 4"
  expect cited(["include base", "override min_charge = 3", slip]) == ["m:3 syntax"]
}

test "a field that's nowhere in a slip is still called missing" {
  spoiled = base.replace("polarity = positive\n", "").replace("5 ppm", "5,5 ppm")
  expect cited([spoiled]) == ["m:1 missing_field", "m:2 syntax"]
  expect study_problems([spoiled])[0] == "missing_field m:1: polarity: is missing"
}

const extra_brace = `this } has no { to close`
const never_closed = `this { is never closed`

test "a wrapped block isn't blamed for an extra brace further down" {
  wrapped = "override retention = \{ start = 1 min,\n  end = 12 min }"
  expect study_problems(["include base", wrapped, `override max_charge = 9 }`]) == [
    "syntax m:4: {extra_brace}",
    "unmet_rule m:4: max_charge: must be at least 1 and at most 6, but is 9",
  ]
  expect study_problems([base.replace("min, end", "min,\n  end") + ` }`])
    == ["syntax m:8: {extra_brace}"]
}

test "nor is it blamed for a brace that's missing further down" {
  expect study_problems([
    "include base",
    `override retention = { start = 1 min,`,
    `end = 12 min }`,
    `override adducts = { { name = A, shift = 1 Da }`,
  ]) == ["syntax m:4: {never_closed}"]
}

test "a row that isn't closed is still found by its indentation" {
  expect study_problems([
    "include base",
    `override adducts = {`,
    `  { name = A, shift = 1 Da`,
    `  { name = B, shift = 2 Da }`,
    `}`,
  ]) == ["syntax m:3: {never_closed}"]
}

test "an unclosed quote doesn't get the braces on its line called never closed" {
  row = each(`name = "A, shift = 1 Da`, `name = 5" A, shift = 1 Da`)
  expect study_problems([
    "include base",
    "override adducts = \{ \{ {row} } }",
    "override max_charge = 9",
  ])
    == [
      "syntax m:2: a quote isn't closed on its line",
      "unmet_rule m:3: max_charge: must be at least 1 and at most 6, but is 9",
    ]
}

const utf16 = "this file is UTF-16, and has to be saved as UTF-8"

fn problems_of(name: Str) -> List<Text> {
  _ = methodfile.load<Method>(grants.readable("lab"), name) catch :refused(found) {
    return found.map(problem => "{problem.kind.name} {problem}")
  }

  []
}

test "a UTF-16 method is told what it is, and what includes it is still checked" {
  saved = in_utf16(base.replace("\n", each("\r\n", "\n")), is_big_endian: each(false, true))
  Fs.write_file("lab/base", saved)
  Fs.write_file("lab/m", "include base\noverride max_charge = 9")
  expect problems_of("base") == ["syntax base:1: {utf16}"]
  expect problems_of("m") == [
    "unmet_rule m:2: max_charge: must be at least 1 and at most 6, but is 9",
    "syntax base:1: {utf16}",
  ]
}

test "so is a UTF-16 table" {
  rows = ["name\tshift (Da)", "[M+H]+\t1.007"].join(each("\r\n", "\n"))
  Fs.write_file("lab/a.tsv", in_utf16(rows, is_big_endian: each(false, true)))
  expect study_problems(["include base", `override adducts = { include a.tsv }`])
    == ["syntax a.tsv:1: {utf16}"]
}

test "a slip, an empty entry and two bad tables each hold back only what they may hide" {
  Fs.write_file("lab/base", base)
  Fs.write_file("lab/a.csv", "name,shift (ppm),charge\nA,x,9\nB,1")
  Fs.write_file("lab/u.csv", in_utf16("name,shift", is_big_endian: false))
  Fs.write_file(
    "lab/m",
    [
      "include base",
      "override min_charge = 3",
      "override name = X,override max_charge = 4",
      `override adducts = { include a.csv, include u.csv, , { name = D } }`,
    ].join("\n"),
  )
  expect problems_of("m") == [
    `syntax m:3: "X,override max_charge" has a comma with no space after it, so add a space, `
      + "use a decimal point, or put the text in quotes",
    "syntax m:4: there's nothing before this comma, so remove it or write `none`",
    "missing_field m:4: adducts[5].shift: is missing",
    "wrong_unit a.csv:1: shift: expected a column in mDa or Da, "
      + `but found the column "shift (ppm)", and converting that needs a mass`,
    "unmet_rule a.csv:2: adducts[1].charge: must be at least 1 and at most 6, but is 9",
    "syntax a.csv:3: expected 3 cells, as in the row of headings, but found 2",
    "syntax u.csv:1: this file is UTF-16, and has to be saved as UTF-8",
  ]
}

test "an unclosed quote and an extra brace hide neither each other nor the values around them" {
  expect study_problems([
    "include base",
    `override adducts = { { name = "A, shift = 1 Da },`,
    `{ name = B, shift = 2 ppm } }`,
    `override max_charge = 9 }`,
  ])
    == [
      "syntax m:2: a quote isn't closed on its line",
      "wrong_unit m:3: adducts[2].shift: expected a number and then mDa or Da, "
        + `but found "2 ppm", and converting that needs a mass`,
      "syntax m:4: {extra_brace}",
      "unmet_rule m:4: max_charge: must be at least 1 and at most 6, but is 9",
    ]
}

test "a record's rule isn't judged on a replaced field, but is in a replaced record" {
  mended = base.replace("start = 1 min", "start = -5 min, override start = 1 min")
  expect load_study([mended]).retention == Window { start: 1, end: 12 }

  Fs.write_file("lab/m", "include base\noverride retention = \{ start = 1 min, end = 12 min }")
  Fs.write_file("lab/base", base.replace("start = 1 min", "start = -5 min"))
  expect problems_of("m")
    == ["unmet_rule base:5: retention.start: must meet `0 <= start < end`, but start is -5 min"]
}

test "a base that's included twice makes each field a duplicate of itself" {
  for name in ["a", "b"] { Fs.write_file("lab/{name}", "include base") }
  var expected = List<Text>()
  for index, line in base.lines() {
    (field, _) = line.cut(' ')
    expected.push("duplicate base:{index + 1}: {field}: is already given at base:{index + 1}")
  }

  expect study_problems(["include a", "include b"]) == expected
}

test "a # after a space starts a comment in a method, but doesn't comment out a table's row" {
  Fs.write_file("lab/base", base)
  Fs.write_file("lab/a.csv", "name,shift (Da)\n#[M+Na]+,22.9")
  Fs.write_file(
    "lab/m",
    "include base\noverride name = Plate #3\noverride adducts = \{ include a.csv }",
  )
  method = methodfile.load<Method>(grants.readable("lab"), "m")
  expect method.name == "Plate" and method.adducts == [Adduct { name: "#[M+Na]+", shift: 22.9 }]
}

test "a link to a table is only a table if its own name says so" {
  Fs.write_file("lab/v2/a.csv", "name,shift (Da)\nA,1")
  file_details.make_symlink("v2/a.csv", "lab/new.csv")
  file_details.make_symlink("v2/a.csv", "lab/new")
  expect load_study(["include base", `override adducts = { include new.csv }`]).adducts
    == [Adduct { name: "A", shift: 1 }]
  expect study_problems(["include base", `override adducts = { include new }`]) is [first, second]
    and first.starts_with(`syntax new:1: "name,shift (Da)" has a comma`)
    and second.starts_with(`syntax new:2: "A,1" has a comma`)
}

test "a grant of single files lets a .. undo a link, and reads nothing through one" {
  put_linked_folder()
  Fs.write_file("lab/m", "include cur/../base")
  beside = grants.readable_files("lab", ["m", "base"], 1000)
  expect methodfile.load<Method>(beside, "m").precursor_tolerance == 5
  through = grants.readable_files("lab", ["cur/m", "base"], 1000)
  expect methodfile.load<Method>(through, "cur/m") fails :unreadable(_)
}
