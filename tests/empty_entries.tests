// A comma with nothing before it is refused, and moves no value.
import ./helpers { One, loaded, messages, summary }

type Charge = Int where 1 <= it <= 6

data Limited { limits: (Int, Int?, Int?), other: Int = 0 }
data Charged { charges: List<Charge> }

test "an empty entry in a tuple is refused, and doesn't move the value after it" {
  expect summary<Limited>("limits = \{ 1, , 3 }\nother = x") == ["1  syntax", "2 other wrong_type"]
  expect loaded<Limited>(`limits = { 1, none, 3 }`).limits == (1, none, 3)
}

test "each empty entry is one problem, and keeps its place" {
  expect summary<Charged>(each(`charges = { 1, , 9 }`, `charges = { 1,, 9 }`))
    == ["1  syntax", "1 charges[3] unmet_rule"]
  expect summary<Charged>(each(`charges = { , 2 }`, `charges = { , }`)) == ["1  syntax"]
  expect summary<Charged>(`charges = { 1, , , 2 }`) == ["1  syntax", "1  syntax"]
}

test "a comma may end a line or a block, but not start a line" {
  expect loaded<Charged>(each(`charges = { 1, 2, }`, "charges = \{\n1,\n2,\n}")).charges == [1, 2]
  expect summary<Charged>("charges = \{\n1\n, 2\n}") == ["3  syntax"]
}

test "an empty entry is refused at the top of a file too, with what to do about it" {
  expect messages<Charged>(each(`, charges = {}`, `charges = {}, ,`))
    == ["m:1: there's nothing before this comma, so remove it or write `none`"]
}

test "a comma isn't said to have nothing before it if a mistake is there" {
  expect messages<Charged>(`charges = ,`) == ["m:1: there's no value after the ="]
  expect messages<Charged>("charges = \{}\n},") == [`m:2: this } has no { to close`]
}

type Gate = everything | after(Charge)

test "a case or an optional's value is still checked beside an empty entry" {
  expect summary<One<Gate>>(`x = { after = 1, , }`) == ["1  syntax"]
  expect summary<One<Gate>>(`x = { , after = 9 }`) == ["1  syntax", "1 x.after unmet_rule"]
  expect summary<One<Charge??>>(`x = { 1, , }`) == ["1  syntax"]
  expect summary<One<Charge??>>(`x = { , 9 }`) == ["1  syntax", "1 x unmet_rule"]
}
