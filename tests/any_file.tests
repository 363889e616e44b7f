// The rules that have to hold for any file at all.
import methodfile { Millidaltons, Ppm }
import system { FakeDisk }
import ./helpers { loaded, on_disk, put }

with Fs, Disk, FileInfo, FileControl = FakeDisk.new()

type Tolerance = relative(Ppm) | absolute(Millidaltons)
data Adduct { charge: Int where 1 <= it <= 3 = 1, tolerance: Tolerance? }
data Method { low: Int = 0, high: Int = 2, adducts: List<Adduct> = [] } where low <= high

const fragments: [Str; _] = [
  "\n",
  "\n  ",
  "\r\n",
  `{`,
  `}`,
  ", ",
  " = ",
  `"`,
  " # ",
  "low",
  "override ",
  `"low"`,
  "high = 1",
  "low = 3",
  "adducts = ",
  "charge = ",
  "tolerance = ",
  "absolute = ",
  "relative = ",
  "5 ppm",
  "2 mDa",
  "2",
  "none",
  "\ninclude a\n",
  "\ninclude b\n",
  "\ninclude gone\n",
]

type Fragment = Int where 0 <= it < fragments.size
type File = List<Fragment> where it.size <= 30

const file_names = ["m", "a", "b"]

// Loads the first of the three texts, and checks what has to hold whether or not it's refused.
fn load_checked(texts: [Text]) -> Method? {
  for index, text in texts { put(file_names[index], text) }
  method = loaded<Method>(on_disk) catch error {
    :refused(found) = error else {
      expect error is :empty("m") and texts[0].is_empty()
      return none
    }

    expect not found.is_empty()
    for problem in found {
      file = file_names.find(problem.line.file()) else panic("there's no such file")
      written = texts[file].lines().get(problem.line.number - 1)
      expect written == problem.line.bytes().utf8()
      expect written is not none
    }

    return none
  }

  expect method.low <= method.high and method.adducts.all(adduct => 1 <= adduct.charge <= 3)

  // Every number that's written in ppm ends in 5, and every one in mDa ends in 2.
  for adduct in method.adducts {
    match adduct.tolerance {
      some(:relative(ppm)) => expect "{F64(ppm)}".ends_with("5")
      some(:absolute(mass)) => expect "{F64(mass)}".ends_with("2")
      none => {}
    }
  }

  method
}

test "any files load in range and in the right units, or are refused at lines that they have" (
  files: [File; 3],
) {
  _ = load_checked(files.map(file => file.map(index => fragments[index]).join("")))
}

// Fragments alone seldom spell out a whole tolerance, so these files start from rows that do.
data Row { is_relative: Bool, is_in_ppm: Bool, file: Int where 0 <= it <= 2 }
type Rows = List<Row> where it.size <= 3

// Returns the pieces of each file. The method's rows are followed by a's, and then by b's.
fn pieces_of(rows: [Row]) -> List<List<Str>> {
  var files: List<List<Str>> = [["adducts = ", `{`, "\n"], [], []]
  for row in rows {
    case = if row.is_relative { "relative = " } else { "absolute = " }
    amount = if row.is_in_ppm { "5 ppm" } else { "2 mDa" }
    files[row.file].extend([`{`, "tolerance = ", `{`, case, amount, `}`, `}`, "\n"])
  }

  files[0].extend(["include a\n", `}`])
  files[1].push("include b\n")
  files
}

test "rows load just if each tolerance is written in its own unit" (rows: Rows) {
  method = load_checked(pieces_of(rows).map(pieces => pieces.join("")))
  expect (method is not none) == rows.all(row => row.is_relative == row.is_in_ppm)
  if method is some(found) {
    expect found.adducts.map(adduct => adduct.tolerance is some(:relative(_)))
      == rows.sorted_by(row => row.file).map(row => row.is_relative)
  }
}

test "rows with a stray fragment load in range and in the right units, or are refused" (
  rows: Rows,
  stray: Fragment,
  place: u8,
) {
  var files = pieces_of(rows)
  edit pieces = files[Int(place) % 3]
  pieces.insert(Int(place) / 3 % (pieces.size + 1), fragments[stray])
  _ = load_checked(files.map(file => file.join("")))
}
