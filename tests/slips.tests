// A slip on a line gets one problem, and brings no false ones.
import methodfile { Ppm }
import system { FakeDisk }
import ../demo/main as demo
import ./helpers { One, cited, in_full, in_utf16, on_disk, problems, put, summary }
import ./study_helpers { base, study }

with Fs, Disk, FileInfo, FileControl = FakeDisk.new()

data Window { start: Int = 9, end: Int = 0 } where start < end
data Adduct { name: Text, shift: Int }
type Gate = everything | between(from: Int, to: Int) | ramp(Text, Ppm, to: Int)

data Method {
  level: Int where it <= 6,
  title: Text,
  low: Int = 9,
  high: Int,
  window: Window,
  column: Text,
  classes: Map<Text, Int> where it.size >= 2,
  gate: Gate,
  limits: (Text, Int, Ppm, Window),
  ramp: Gate,
  adducts: List<Adduct> where it.size >= 2,
} where low <= high

// A good method, whose entries end at each |. Losing any of them would break some rule.
const good = `title = "A, b"|low = 3|high = 1|override high = 4|include rest|`
  + `window = { start = 1|end = 2 }|classes = { PC = 1|PE = 2 }|`
  + `gate = { between = { from = 1|to = 2 } }|`
  + `limits = { "a"|2|5 ppm|{ start = 1|end = 2 } }|`
  + `ramp = { ramp = { "a"|5 ppm|to = 2 } }|`
  + `adducts = { { name = "H"|shift = 1 }|{ shift = 2|name = "{Na}" } }`

// A bit says whether each entry ends its line.
type Layout = u32

fn laid_out(layout: Layout) -> Text {
  var text = "", bits = layout
  for index, entry in good.split('|').list() {
    if index > 0 {
      text.add(if bits % 2 == 1 { "\n" } else { ", " })
    }

    text.add(entry)
    bits /= 2
  }

  text
}

// What a slip replaces, and what it puts there.
const slips: [(Str, Str); _] = [
  (", ", ","),
  (", ", " "),
  (", ", ""),
  (" = ", " "),
  (" = ", " == "),
  (" = ", `,x = `),
  (`"`, ""),
  (" ", ` "`),
  (" ", `" `),
  (",", `",`),
  ("\n", "\"\n"),
  ("\n", "\n\""),
  ("\n", "\r"),
]

type Slip = Int where 0 <= it < slips.size

fn places_of(slip: Slip, text: Str) -> List<Int> {
  (removed, put) = slips[slip]

  // A quote straight after a comma would be two mistakes, since the comma then has no space.
  List.filled_by(text.size + 1, at => at).filter(at => {
    text[at..].starts_with(removed) and not (text[..at].ends_with(",") and put.starts_with(`"`))
  })
}

// A comma that's lost after a block is cited where that block starts.
fn without_last_block(text: Str) -> Str {
  from text

  var rest = text
  if not text.ends_with(`}`) { return text }
  loop {
    rest = rest.cut_last('{').0
    if text[rest.size..].count(`{`) == text[rest.size..].count(`}`) { return rest }
  }
}

// The file's first line has a real mistake, which no slip may hide.
fn expect_just_the_slip(text: Str, slip: Slip, at: Int) {
  (before, after) = (text[..at], text[at..].trim_prefix(slips[slip].0))
  put("rest", "column = C18")
  put("m", "level = 7\n{before}{slips[slip].1}{after}")
  found = problems<Method>(on_disk).map(problem => "{problem.line} {problem.kind.name}")

  // Some slips just make other text, as `title = A include rest` does.
  if found.any(problem => problem.ends_with("syntax")) {
    earlier = if slips[slip].0 == ", " { without_last_block(before) } else { before }
    line = 2 + earlier.count("\n") + if slips[slip].1.starts_with("\n") { 1 } else { 0 }
    expect found == ["m:1 unmet_rule", "m:{line} syntax"]
  }
}

test "however a good file is laid out, a slip in it is told of, and nothing else is" (
  layout: Layout,
  slip: Slip,
  place: u8,
) {
  text = laid_out(layout)
  places = places_of(slip, text)
  if not places.is_empty() {
    expect_just_the_slip(text, slip, places[Int(place) % places.size])
  }
}

test "each slip in each place is a good file's only problem, on one line or on many" {
  text = laid_out(each(0, Layout.max_value()))
  for slip in 0..slips.size {
    for at in places_of(slip, text) { expect_just_the_slip(text, slip, at) }
  }
}

data Charges { charge: Int, max_charge: Int = 1, note: Text = "" } where 0 < charge <= max_charge

test "a field isn't hidden by a longer word, or by a block's own field" {
  slip = each("max_charge = 2", "charges", "charge2", `x = { charge = 1 }`)
  expect summary<Charges>("note = a,{slip}") == ["m:1  syntax", "m:1 charge missing_field"]
}

test "a hidden field's other values are still checked, but no rule that mentions it is" {
  slip = "note = a,override max_charge = 2"
  expect summary<Charges>("charge = 0\nmax_charge = x\n{slip}")
    == ["m:2 max_charge wrong_type", "m:3  syntax"]
  expect summary<Charges>("{slip}\ncharge = 2\nmax_charge = 1") == ["m:1  syntax"]
  expect summary<Charges>("charge = 2\nnote = a,b") == ["m:1 charge unmet_rule", "m:2  syntax"]
}

test "a field waits if the slip is in the middle of its name" {
  (at, slip) = (each(1..10), each(`"`, ","))
  name = "max_charge"
  expect summary<Charges>("charge = 2\nmax_charge = 1\noverride {name[..at]}{slip}{name[at..]} = 2")
    == ["m:3  syntax"]
}

test "a slip in an included file hides a field of the block that includes it" {
  put("m", "charge = 2\ninclude rest")
  put("rest", "note = a,max_charge = 2")
  expect summary<Charges>(on_disk) == ["rest:1  syntax"]
}

type Pair = Map<Text, Int> where it.size >= 2

test "a Map's size is still judged if a slip can't hide a key" {
  expect summary<One<Pair>>(`x = { a = 1,5 }`) == ["m:1  syntax", "m:1 x unmet_rule"]
  expect summary<One<Pair>>(each(`x = { a = 1,b = 2 }`, `x = { a = 1,include b }`))
    == ["m:1  syntax"]
}

type Limits = (Int, Int, Ppm)

test "a tuple's values after a slip aren't checked in the wrong places" {
  expect summary<One<Limits>>(`x = { 1,2, 5 ppm }`) == ["m:1  syntax"]
}

type Whole = (Text, Int, Ppm, List<Adduct>)

test "whichever of a tuple's values a lost include holds, nothing else is blamed" {
  put("a.csv", "name,shift\nH,1")
  values = ["a", "2", "5 ppm", `{ include a.csv }`]
  (from, to) = (each(0..=4), each(0..=4))
  if from > to { return }
  put("m", (values[..from] + ["include gone"] + values[to..]).join(", "))
  expect summary<Whole>(on_disk) == ["m:1  include"]
}

type Low = Int where it <= 6
type Stage = ramp(Ppm, Ppm, to: Low, by: Int)

test "the values before a slip are still checked, and so are those that have names" {
  expect summary<One<Stage>>(`x = { ramp = { 1, 2,3, 4, to = 7, by = 1 } }`)
    == ["m:1  syntax", "m:1 x.ramp[1] wrong_unit", "m:1 x.ramp.to unmet_rule"]
  expect summary<One<Stage>>(`x = { ramp = { 1 ppm, 2 ppm, to = 1,5 } }`)
    == ["m:1  syntax", "m:1 x.ramp.by missing_field"]
}

test "an include that fails after a slip is still reported" {
  put("m", "1,2\ninclude gone\n\{ include lost }")
  expect summary<Whole>(on_disk) == ["m:1  syntax", "m:2  include", "m:3  include"]
}

data Study { name: Text, adducts: List<Adduct>, level: Low }

test "a brace in an unclosed quote may be text, or in a comment" {
  name = each(`"A {`, `"A }`, `"{A}`, `"A } B {`)
  expect summary<Study>("name = {name}\nadducts = \{}\nlevel = 7")
    == ["m:1  syntax", "m:3 level unmet_rule"]
}

test "in a list's row, a brace in an unclosed quote may be text, or in a comment" {
  row = each(
    `{ name = "A{, shift = 1 }`,
    `{ name = "A}, shift = 1 }`,
    `{ name = "A #1, shift = 1 }, # Not { name = B }}`,
    "\{ name = \"A } B,\nshift = 1 }",
  )
  expect summary<Study>("name = X, level = 1, adducts = \{\n{row}\n\{ name = B } }")
    == ["m:2  syntax", "m:{3 + row.count("\n")} adducts[2].shift missing_field"]
}

test "what comes before an unclosed quote is still checked, and so is what it doesn't name" {
  expect summary<Study>(`adducts = { { shift = x, name = "A }, { name = "B" } }, level = 1`)
    == ["m:1  syntax", "m:1 name missing_field", "m:1 adducts[1].shift wrong_type"]
  expect summary<Study>(`adducts = { { name = "A } }, level = 1`)
    == ["m:1  syntax", "m:1 name missing_field", "m:1 adducts[1].shift missing_field"]
}

test "an unclosed quote doesn't hide a brace that has no partner" {
  start = "name = X\nadducts = \{ \{ name = \"A, shift = 1 }"
  expect summary<Study>("{start} }\nlevel = 7 }")
    == ["m:2  syntax", "m:3  syntax", "m:3 level unmet_rule"]
  expect summary<Study>("{start}\nlevel = 7")
    == ["m:2  syntax", "m:2  syntax", "m:3 level unmet_rule"]
}

test "a field that a slip hides isn't called missing" {
  expect cited<demo.Method>(study([base.replace("min, end", each("min,end", "min end", "minend"))]))
    == ["m:5 syntax"]
}

test "a rule isn't judged without a field that a slip hides" {
  slip = "override name = X,override max_charge = 4"
  expect cited<demo.Method>(study(["include base", "override min_charge = 3", slip]))
    == ["m:3 syntax"]
}

test "a field that's nowhere in a slip is still called missing" {
  spoiled = base.replace("polarity = positive\n", "").replace("5 ppm", "5,5 ppm")
  expect cited<demo.Method>(study([spoiled])) == ["m:1 missing_field", "m:2 syntax"]
  expect in_full<demo.Method>(study([spoiled]))[0] == "missing_field m:1: polarity: is missing"
}

test "an unclosed quote doesn't get the braces on its line called never closed" {
  row = each(`name = "A, shift = 1 Da`, `name = 5" A, shift = 1 Da`)
  expect in_full<demo.Method>(study([
    "include base",
    "override adducts = \{ \{ {row} } }",
    "override max_charge = 9",
  ]))
    == [
      "syntax m:2: a quote isn't closed on its line",
      "unmet_rule m:3: max_charge: must be at least 1 and at most 6, but is 9",
    ]
}

test "a slip, an empty entry and two bad tables each hold back only what they may hide" {
  put("base", base)
  put("a.csv", "name,shift (ppm),charge\nA,x,9\nB,1")
  put("u.csv", in_utf16("name,shift", is_big_endian: false))
  put(
    "m",
    [
      "include base",
      "override min_charge = 3",
      "override name = X,override max_charge = 4",
      `override adducts = { include a.csv, include u.csv, , { name = D } }`,
    ].join("\n"),
  )
  expect in_full<demo.Method>(on_disk) == [
    `syntax m:3: "X,override max_charge" has a comma with no space after it, so add a space, `
      + "use a decimal point, or put the text in quotes",
    "syntax m:4: there's nothing before this comma, so remove it or write `none`",
    "missing_field m:4: adducts[5].shift: is missing",
    "wrong_unit a.csv:1: shift: expected a column in mDa or Da, "
      + `but found the column "shift (ppm)", and converting that needs a mass`,
    "unmet_rule a.csv:2: adducts[1].charge: must be at least 1 and at most 6, but is 9",
    "syntax a.csv:3: expected 3 cells, as in the row of headings, but found 2",
    "syntax u.csv:1: this file is UTF-16, and has to be saved as UTF-8",
  ]
}
