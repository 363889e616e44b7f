// A comma with nothing before it is refused, and moves no value.
import methodfile { Field }
import ./helpers { One, loaded, messages, problems, summary }

type Charge = Int where 1 <= it <= 6

data Limited { limits: (Int, Int?, Int?), other: Int = 0 }
data Charged { charges: List<Charge> }

test "an empty entry in a tuple is refused, and doesn't move the value after it" {
  expect summary<Limited>("limits = \{ 1, , 3 }\nother = x")
    == ["m:1  syntax", "m:2 other wrong_type"]
  expect loaded<Limited>(`limits = { 1, none, 3 }`).limits == (1, none, 3)
}

test "each empty entry is one problem, and keeps its place" {
  expect summary<Charged>(each(`charges = { 1, , 9 }`, `charges = { 1,, 9 }`))
    == ["m:1  syntax", "m:1 charges[3] unmet_rule"]
  expect summary<Charged>(each(`charges = { , 2 }`, `charges = { , }`)) == ["m:1  syntax"]
  expect summary<Charged>(`charges = { 1, , , 2 }`) == ["m:1  syntax", "m:1  syntax"]
}

test "a comma may end a line or a block, but not start a line" {
  expect loaded<Charged>(each(`charges = { 1, 2, }`, "charges = \{\n1,\n2,\n}")).charges == [1, 2]
  expect summary<Charged>("charges = \{\n1\n, 2\n}") == ["m:3  syntax"]
}

test "an empty entry is refused at the top of a file too, with what to do about it" {
  expect messages<Charged>(each(`, charges = {}`, `charges = {}, ,`))
    == ["m:1: there's nothing before this comma, so remove it or write `none`"]
}

test "a comma isn't said to have nothing before it if a mistake is there" {
  expect messages<Charged>(`charges = ,`) == ["m:1: there's no value after the ="]
  expect messages<Charged>("charges = \{}\n},") == [`m:2: this } has no { to close`]
}

type Gate = everything | after(Charge)

test "a case or an optional's value is still checked beside an empty entry" {
  expect summary<One<Gate>>(`x = { after = 1, , }`) == ["m:1  syntax"]
  expect summary<One<Gate>>(`x = { , after = 9 }`) == ["m:1  syntax", "m:1 x.after unmet_rule"]
  expect summary<One<Charge??>>(`x = { 1, , }`) == ["m:1  syntax"]
  expect summary<One<Charge??>>(`x = { , 9 }`) == ["m:1  syntax", "m:1 x unmet_rule"]
}

// What's written in one place of a block, and what comes after it.
type Filling = empty | left_out | good | bad
type Ending = comma | bare_comma | comma_and_line | line

data Slot { filling: Filling, ending: Ending }

// The entries of a block, with the values that it should load as and the problems that it has.
type Draft { text: Text = "", values: List<Charge?> = [], problems: List<Text> = [] }

// Each good value is the number of its own place, so that one which moves is noticed.
fn draft(slots: [Slot; 5], field: Str) -> Draft {
  var written = Draft {}, line = 1
  for index, slot in slots {
    place = index + 1
    written.values.push(if slot.filling is :good { Charge.of(place) } else { none })
    match slot.filling {
      :empty => written.problems.push("m:{line}  syntax")
      :left_out => written.text.add("none")
      :good => written.text.add("{place}")
      :bad => {
        written.text.add("9")
        written.problems.push("m:{line} {field}[{place}] unmet_rule")
      }
    }

    // Only a comma makes an empty entry, and one with no space after it can't be followed by text.
    is_before_comma = slots.get(place)?.filling is some(:empty)
    ending = match slot.ending {
      :bare_comma if is_before_comma => ","
      :comma | :bare_comma => ", "
      :line if slot.filling is not :empty => "\n"
      :line | :comma_and_line => ", # A comment\n\n"
    }

    written.text.add(ending)
    line += ending.count("\n")
  }

  written
}

type Five = (Charge?, Charge?, Charge?, Charge?, Charge?)

test "however a block is laid out, each value is in its own place, or each gap is reported" (
  slots: [Slot; 5],
) {
  top = draft(slots, "")
  expect summary<List<Charge?>>(top.text).sorted() == top.problems.sorted()

  inner = draft(slots, "x")
  text = "x = \{{inner.text}}"
  expect summary<One<Five>>(text).sorted() == inner.problems.sorted()
  expect summary<One<[Charge?; 5]>>(text).sorted() == inner.problems.sorted()
  if inner.problems.is_empty() {
    (a, b, c, d, e) = loaded<One<Five>>(text).x
    expect [a, b, c, d, e] == inner.values
  }
}

// Returns each problem's field and kind.
fn faults<T: Field>(entries: Str) -> List<Text> {
  problems<One<T>>("x = \{ {entries} }").map(problem => "{problem.field} {problem.kind.name}")
}

fn expect_just_one_more_problem<T: Field>(good: Str, bad: Str) {
  expect faults<T>(good).is_empty() and not faults<T>(bad).is_empty()
  for entries in [good, bad] {
    expect faults<T>("{entries}, ,") == [" syntax"] + faults<T>(entries)
  }
}

test "in any kind of block, an empty entry adds its own problem, and hides no wrong value" {
  expect_just_one_more_problem<One<Charge>>("x = 1", each("x = 9", "x = 1, y = 1"))
  expect_just_one_more_problem<(Charge, Charge)>("1, 2", "1, 9")
  expect_just_one_more_problem<[Charge; 2]>("1, 2", "1, 9")
  expect_just_one_more_problem<List<Charge>>("1, 2", "1, 9")
  expect_just_one_more_problem<Set<Charge>>("1, 2", "1, 1")
  expect_just_one_more_problem<Map<Charge, Charge>>("1 = 1", "9 = 9")
  expect_just_one_more_problem<Charge??>("1", each("9", "1, 2"))
  expect_just_one_more_problem<Gate>("after = 1", each("after = 9", "before = 1"))
}
