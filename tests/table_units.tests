// A heading's unit is that of each bare number below it.
import methodfile { Millidaltons, Ppm }
import system { FakeDisk }
import ./helpers { One, loaded, messages, on_disk, summary }
import ./table_helpers { Adduct, Method, put_table }

with Fs, Disk, FileInfo, FileControl = FakeDisk.new()

test "a sheet loads as it was saved, and is written as if it had been typed" {
  put_table(
    "\u{feff}charge,name,shift (mDa),# source,\r\n,[M+H]+,1007.276,\"Smith, 2010\",\r\n,,,,\r\n"
      + "\"2\", [M+2H]2+ ,2.014553 Da,,\r\n"
  )
  expect loaded<Method>(on_disk).adducts == [
    Adduct { name: "[M+H]+", shift: 1.007276 },
    Adduct { name: "[M+2H]2+", shift: 2.014553, charge: 2 },
  ]

  typed = loaded<Method>(
    "adducts = \{\n\{ name = [M+H]+, shift = 1.007276 Da }\n"
      + "\{ name = [M+2H]2+, shift = 2.014553 Da, charge = 2 }\n}"
  )
  expect methodfile.to_text(loaded<Method>(on_disk)) == methodfile.to_text(typed)
}

test "a cell's problem is cited where its row starts" {
  put_table("name,shift (Da),charge\n\"two\nlines\",1,7\nb,5 ppm,1\n,3,1\nd,\"1,007276\",1")
  expect summary<Method>(on_disk) == [
    "a.csv:2 adducts[1].charge unmet_rule",
    "a.csv:4 adducts[2].shift wrong_unit",
    "a.csv:5 adducts[3].name missing_field",
    "a.csv:6 adducts[4].shift wrong_unit",
  ]
}

test "a bare number is refused under a heading that has no unit" {
  put_table("name,shift\na,1.5")
  expect summary<Method>(on_disk) == ["a.csv:2 adducts[1].shift wrong_unit"]
}

test "a second column is a duplicate, even with another unit, and that unit is checked too" {
  put_table("name,shift (Da),shift (mDa)\na,1,1000\nb,2,2000")
  expect summary<Method>(on_disk) == ["a.csv:1 shift duplicate"]
  put_table("name,shift (Da),shift (ppm)\na,1,1000")
  expect summary<Method>(on_disk) == ["a.csv:1 shift duplicate", "a.csv:1 shift wrong_unit"]
}

test "a unit that's unknown, or that the field can't take, is refused once" {
  unit = each("kDa", "MDa", "da", "", "s", "1 Da")
  put_table("name,shift ({unit})\na,1\nb,2\nc,")
  expect messages<Method>(on_disk)
    == ["a.csv:1: shift: expected a column in mDa or Da, but found the column \"shift ({unit})\""]
  expect summary<Method>(on_disk) == ["a.csv:1 shift wrong_unit"]
  put_table("name,shift (Da),charge (Da)\na,1,1\nb,2,1")
  expect summary<Method>(on_disk) == ["a.csv:1 charge wrong_unit"]
}

test "ppm and a mass are never mixed, by a heading or by a cell" {
  (heading, cell) = (each("ppm", "mDa", "Da"), each("5", "5 ppm", "5 mDa", "5Da"))
  put_table("x ({heading})\n{cell}", "include a.csv")
  is_ppm = cell == "5 ppm" or (cell == "5" and heading == "ppm")
  in_ppm = messages<List<One<Ppm>>>(on_disk)
  in_mda = messages<List<One<Millidaltons?>>>(on_disk)
  expect in_ppm.size == if heading == "ppm" and is_ppm { 0 } else { 1 }
  expect in_mda.size == if heading != "ppm" and not is_ppm { 0 } else { 1 }
  expect (in_ppm + in_mda).all(message => message.ends_with("converting that needs a mass"))
}

test "only a number gets the heading's unit, however either is spelled" {
  heading = each("x(min)", "x ( min )", "\"x\n(min)\"")
  put_table("{heading}\n4.1\n\"-1e0\"\nnone\n2s", "include a.csv")
  expect loaded<List<One<Duration?>>>(on_disk).map(row => row.x) == [246s, -1m, none, 2s]
}

type Shift = Decimal(6)
Shift is methodfile.Field { unit = :daltons }
data Exact { name: Text, shift: Shift }
data Distinct { adducts: Set<Exact> }

test "a row repeats a typed item that's in another unit" {
  put_table(
    "name,shift (Da)\na,1\nb,2",
    "adducts = \{\n\{ name = b, shift = 2000 mDa }\ninclude a.csv\n}",
  )
  expect summary<Distinct>(on_disk) == ["a.csv:3 adducts[3] duplicate"]
}

test "a decimal is never rounded by a heading's unit" {
  put_table("name,shift (mDa)\na,0.0001")
  expect summary<Distinct>(on_disk) == ["a.csv:2 adducts[1].shift wrong_type"]
}
