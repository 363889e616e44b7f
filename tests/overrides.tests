// What counts as an override, and what's still checked around one.
import methodfile { Field, Millidaltons, Ppm }
import system { FakeDisk }
import ../demo/main as demo
import ./helpers { One, in_full, loaded, messages, on_disk, put, summary, value }
import ./study_helpers { base, study }

with Fs, Disk, FileInfo, FileControl = FakeDisk.new()

data Span { start: Int = 0, end: Int where it <= 9 } where start < end
type Gate = everything | after(Int) | between(start: Int, end: Int) | mixed(Int, end: Int)

const span = `{ end = 1, override end = 2 }`

test "an override that has nothing to replace gives the field" {
  expect loaded<Span>("override end = 2, override\t start = 1") == Span { start: 1, end: 2 }
}

test "a record may have overrides wherever it is" {
  final = Span { end: 2 }
  expect value<Box<Span?>>(span) == Box.of(some(final))
  expect value<Span??>("\{ {span} }") == some(some(final))
  expect value<(Int, [Span; 1])>("\{ 1, \{ {span} } }") == (1, [final])
  expect value<Map<Span, Set<Span>>>("\{ {span} = \{ {span} } }")
    == Map.of_pairs([(final, Set.of([final]))])
}

type Stage = ramp(Int, first: Span, last: Span)

test "a record may have overrides in a case that only names some of its values" {
  put("m", "x = \{ ramp = \{ 1, last = {span}, include rest } }")
  put("rest", "first = {span}")
  final = Span { end: 2 }
  expect loaded<One<Stage>>(on_disk).x == :ramp(1, first: final, last: final)
}

test "a case whose values all have names may have overrides" {
  expect value<Gate>(`{ between = { start = 1, end = 2, override start = 0 } }`)
    == :between(start: 0, end: 2)
}

test "a variant, a tuple or a list refuses an override" {
  expect summary<One<Gate>>(`x = { override after = 1 }`) == ["m:1 x wrong_type"]
  expect summary<One<Gate>>(`x = { mixed = { 1, end = 2, override end = 3 } }`)
    == ["m:1 x.mixed unknown_field"]
  expect summary<(Int, Int)>("1, 2, override 0 = 3") == ["m:1  unknown_field"]
  expect summary<List<Int>>("1, override a = 3") == ["m:1 [2] syntax"]
}

test "override is plain text in an item or a value, and is written in quotes in a Map's key" {
  keyed = Map.of_pairs([(copy "a", 1), (copy "override a", 2)])
  expect methodfile.to_text(keyed) == "a = 1\n\"override a\" = 2\n"
  expect loaded<Map<Text, Int>>("a = 1\n\"override a\" = 2\n") == keyed
  expect methodfile.to_text(One { x: copy "override a" }) == "x = override a\n"
  expect loaded<List<Text>>("override a, override") == ["override a", "override"]
  expect value<Text>("override a") == "override a"
}

data Classes { tolerances: Map<Text, Ppm> }

test "a Map refuses an override, and doesn't take it for a new key" {
  expect messages<Classes>("tolerances = \{\nPC = 5 ppm\noverride PC = 3 ppm\n}")
    == ["m:3: only a record's field can be overridden"]
}

test "a Map's key may be the word override alone, or start with it in quotes" {
  classes = loaded<Classes>("tolerances = \{\nPC = 5 ppm\n\"override PC\" = 3 ppm\n}")
  expect classes.tolerances.keys() == ["PC", "override PC"]
  expect loaded<Classes>(methodfile.to_text(classes)) == classes
  expect loaded<Classes>(`tolerances = { override = 5 ppm }`).tolerances.keys() == ["override"]
}

test "override has to be one whole word, in lower case and outside quotes" {
  key = each("Override end", "OVERRIDE end", "overrideend", `"override end"`, "override")
  expect summary<Span>("end = 1\n{key} = 2") == ["m:2  unknown_field"]
  expect summary<Span>("end = 1\noverride override end = 2") == ["m:2  unknown_field"]
}

test "an overridden field's name may be in quotes" {
  expect loaded<Span>(`end = 1, override "end" = 2`) == Span { end: 2 }
  expect loaded<One<Span>>(`x { end = 1 }, override "x" { end = 2 }`).x == Span { end: 2 }
  expect summary<Span>(`end = 1, override "override end" = 2`) == ["m:1  unknown_field"]
}

test "outside a record, an override of a name in quotes is one syntax problem" {
  expected: List<Text> = ["m:1: only a record's field can be overridden"]
  text = `x = { override "after" = 1 }`
  expect messages<One<Map<Text, Int>>>(text) == expected and messages<One<Gate>>(text) == expected
  expect messages<One<List<Int>>>(text) == expected and messages<One<Int??>>(text) == expected
  expect messages<One<(Int, Int)>>(text) == expected
  expect messages<One<Gate>>(`x = { mixed = { 1, end = 2, override "end" = 3 } }`) == expected
}

test "under a misspelled field, an override isn't called misplaced" {
  expect summary<One<Span?>>(`y = { override "end" = 1 }`) == ["m:1  unknown_field"]
}

test "an override needs a name and a value" {
  line = each("override", "override end", "override end =", "override include a")
  expect summary<Span>("end = 1\n{line}") == ["m:2  syntax"]
}

data Switches { override: Span, overrides: Int = 0 }

test "a field may be called override" {
  expect loaded<Switches>(`override { end = 1 }, overrides = 1`)
    == Switches { override: Span { end: 1 }, overrides: 1 }
  switches = loaded<Switches>(`override = { end = 1 }, override override { end = 2 }`)
  expect switches.override.end == 2
  expect loaded<Switches>(methodfile.to_text(switches)) == switches
}

test "a value that's replaced is still checked" {
  expect summary<Span>("end = 10\noverride end = x\noverride end = 2")
    == ["m:1 end unmet_rule", "m:2 end wrong_type"]
  expect summary<One<Millidaltons>>("x = 5 ppm\noverride x = 5 mDa") == ["m:1 x wrong_unit"]
  expect summary<One<Span>>("x = \{ end = 1, strat = 0 }\noverride x = \{ end = 1 }")
    == ["m:1 x unknown_field"]
}

test "an override doesn't excuse a duplicate, and a duplicate doesn't replace an override" {
  expect summary<Span>("end = 1\nend = 2\noverride end = 3") == ["m:2 end duplicate"]
  expect messages<Span>("end = 5\noverride end = 0\nend = 3") == [
    "m:2: end: must meet `start < end`, but start is 0 and end is 0",
    "m:3: end: is already given at m:1",
  ]
}

test "a rule between fields doesn't fall back on a replaced value" {
  (bad, problem) = each(("x", "m:3 end wrong_type"), ("1,5", "m:3  syntax"))
  expect summary<Span>("start = 5\nend = 1\noverride end = {bad}") == [problem]
}

data Doubled { low: Int, high: Int } where low * 2 <= high

test "a rule that isn't a plain comparison goes by the last override" {
  expect loaded<Doubled>("low = 3, high = 4, override low = 2") == Doubled { low: 2, high: 4 }
  expect summary<Doubled>("low = x, high = 4\noverride low = 1\noverride low = 3")
    == ["m:1 low wrong_type", "m:3 low unmet_rule"]
}

test "a table has no overrides" {
  put("m", "include a.csv")
  put("a.csv", "end,override end\n1,2")
  expect summary<List<Span>>(on_disk) == ["a.csv:1  unknown_field"]
  put("a.csv", "x\noverride x")
  expect loaded<List<One<Text>>>(on_disk) == [One { x: copy "override x" }]
}

// How an override is spelled, and whether it comes from an included file.
data Spelling { blank: Int where 0 <= it < 3, is_quoted: Bool, has_equals: Bool, is_included: Bool }

// Gives `name` as 1 in a block, where the % of `around` is, and then overrides it with 2.
fn expect_edited_or_refused<T: Field + Equal>(around: Str, name: Str, how: Spelling) {
  key = if how.is_quoted { "\"{name}\"" } else { copy name }
  line =
    "override{[" ", "\t", "  "][how.blank]}{key} {if how.has_equals { "=" } else { "" }} \{ 2 }"
  put("more", line)
  last = if how.is_included { "include more" } else { line }
  put("m", around.replace("%", "{name} = \{ 1 }\n{last}"))
  edited = loaded<T>(around.replace("%", "{name} = \{ 2 }"))
  found = loaded<T>(on_disk) catch :refused(_) { return }
  expect found == edited
}

type Keyed = Map<Text, List<Int>>
type Holder = listed(List<Int>) | keyed(Keyed) | mixed(Int, x: List<Int>, keyed: Keyed?)

test "in any block that has names, an override takes effect or is refused" (how: Spelling) {
  expect_edited_or_refused<One<List<Int>>>("%", "x", how)
  expect_edited_or_refused<One<Holder>>(`x = { % }`, "listed", how)
  expect_edited_or_refused<One<Holder>>(`x = { mixed = { 1, % } }`, "x", how)
  expect_edited_or_refused<Keyed>("%", "a b", how)
  expect_edited_or_refused<Map<Text?, List<Int>>>("%", "override", how)
  expect_edited_or_refused<One<Box<Keyed?>>>(`x = { % }`, "a", how)
  expect_edited_or_refused<One<Keyed??>>(`x = { { % } }`, "a", how)
  expect_edited_or_refused<(Int, List<Keyed>)>(`1, { { % } }`, "a", how)
  expect_edited_or_refused<Map<Int, Keyed>>(`1 = { % }`, "a", how)
  expect_edited_or_refused<One<Holder>>(`x = { keyed = { % } }`, "a", how)
  expect_edited_or_refused<One<Holder>>(`x = { mixed = { 1, x = {}, keyed = { % } } }`, "a", how)
}

test "a study that overrides two settings is the base with those lines edited" {
  method = loaded<demo.Method>(study([
    "include base",
    "override precursor_tolerance = 3 ppm",
    "override fragment_tolerance = 0.002 Da",
  ]))
  expect method == demo.Method {
    ..loaded<demo.Method>(study([base])),
    precursor_tolerance: 3,
    fragment_tolerance: 2,
  }

  edited = base.replace("5 ppm", "3 ppm").replace("10 mDa", "0.002 Da")
  expect methodfile.to_text(method) == methodfile.to_text(loaded<demo.Method>(study([edited])))
}

test "an override replaces a whole block or list, and may include a table" {
  put("a.csv", "name,shift (Da)\n[M+Na]+,22.989221")
  method = loaded<demo.Method>(study([
    "include base",
    `override retention { start = 30 s, end = 20 min }`,
    `override adducts = { include a.csv }`,
  ]))
  expect method.retention == demo.Window { start: 0.5, end: 20 }
  expect method.adducts == [demo.Adduct { name: "[M+Na]+", shift: 22.989221 }]
}

test "an override's block isn't merged with the one that it replaces" {
  expect in_full<demo.Method>(study(["include base", `override retention = { end = 20 min }`]))
    == ["missing_field m:2: retention.start: is missing"]
}

test "the last override wins, and a rule between fields is judged on it and cited at it" {
  put("site", "include base\noverride max_charge = 3")
  method = loaded<demo.Method>(study([
    "include site",
    "override max_charge = 4",
    "override min_charge = 4",
  ]))
  expect method.min_charge == 4 and method.max_charge == 4
  expect in_full<demo.Method>(study([
    "include site",
    "override min_charge = 2",
    "override min_charge = 4",
  ]))
    == [
      "unmet_rule m:3: min_charge: must meet `min_charge <= max_charge`, "
        + "but min_charge is 4 and max_charge is 3",
    ]
}

test "an entry without the word is still a duplicate, even after an override" {
  expect in_full<demo.Method>(study(["include base", "max_charge = 3"]))
    == ["duplicate m:2: max_charge: is already given at base:6"]
  expect in_full<demo.Method>(study(["override max_charge = 3", "include base"]))
    == ["duplicate base:6: max_charge: is already given at m:1"]
}

test "an override's name, range and unit are checked" {
  expect in_full<demo.Method>(study([
    "include base",
    "override precursor_tolerance = 80 ppm",
    "override fragment_tolerance = 5 ppm",
    "override polarty = negative",
  ]))
    == [
      "unmet_rule m:2: precursor_tolerance: must be above 0 ppm and at most 50 ppm, but is 80 ppm",
      "wrong_unit m:3: fragment_tolerance: expected a number and then mDa or Da, "
        + `but found "5 ppm", and converting that needs a mass`,
      `unknown_field m:4: "polarty" isn't a field here, where there's name, polarity, `
        + "precursor_tolerance, fragment_tolerance, retention, min_charge, max_charge, adducts",
    ]
}

test "a nested record's block may override what it includes" {
  put("w", "start = 2 min\nend = 9 min")
  method = loaded<demo.Method>(study([
    "include base",
    `override retention = {`,
    "include w",
    "override end = 15 min",
    `}`,
  ]))
  expect method.retention == demo.Window { start: 2, end: 15 }
}

test "a record's rule isn't judged on a replaced field, but is in a replaced record" {
  mended = base.replace("start = 1 min", "start = -5 min, override start = 1 min")
  expect loaded<demo.Method>(study([mended])).retention == demo.Window { start: 1, end: 12 }

  put("m", "include base\noverride retention = \{ start = 1 min, end = 12 min }")
  put("base", base.replace("start = 1 min", "start = -5 min"))
  expect in_full<demo.Method>(on_disk)
    == ["unmet_rule base:5: retention.start: must meet `0 <= start < end`, but start is -5 min"]
}
