// The rules that have to hold for any file at all.
import grants
import methodfile { Millidaltons, Minutes, Ppm }
import system { FakeDisk }
import ./helpers { problems }

with Fs, Disk, FileInfo, FileControl = FakeDisk.new()

type Tolerance = relative(Ppm) | absolute(Millidaltons)
data Adduct { charge: Int where 1 <= it <= 3 = 1, tolerance: Tolerance? }
data Method { low: Int = 0, high: Int = 2, adducts: List<Adduct> = [] } where low <= high

const fragments: [Str; _] = [
  "\n",
  "\n  ",
  "\r\n",
  `{`,
  `}`,
  ", ",
  " = ",
  `"`,
  " # ",
  "low",
  "high = 1",
  "low = 3",
  "adducts = ",
  "charge = ",
  "tolerance = ",
  "absolute = ",
  "5 ppm",
  "2 mDa",
  "2",
  "none",
  "\ninclude a\n",
  "\ninclude b\n",
  "\ninclude gone\n",
]

type Fragment = Int where 0 <= it < fragments.size
type File = List<Fragment> where it.size <= 30

test "any files load in range, or are refused at lines that they have" (m: File, a: File, b: File) {
  var texts = Map<Text, Text>()
  for (name, file) in [("m", m), ("a", a), ("b", b)] {
    texts[name] = file.map(index => fragments[index]).join("")
    Fs.write_file("lab/{name}", texts[name])
  }

  method = methodfile.load<Method>(grants.readable("lab"), "m") catch error {
    :refused(found) = error else {
      expect error is :empty("m") and texts["m"].is_empty()
      return
    }

    expect not found.is_empty()
    for problem in found {
      written = texts[problem.line.file()].lines().get(problem.line.number - 1)
      expect written == problem.line.bytes().utf8()
      expect written is not none
    }

    return
  }

  expect method.low <= method.high and method.adducts.all(adduct => 1 <= adduct.charge <= 3)
}

data Run {
  name: Text where it.size <= 8,
  tolerance: Ppm where 0 < it <= 50,
  start: Minutes,
  end: Minutes,
  max_charge: Int,
  adducts: List<Adduct>,
} where start < end, 1 <= max_charge <= 3

// Each line of a good file, and ways to spoil it.
const lines: [(Str, [Str; 3]); _] = [
  ("name = lipids", ["name = plasma lipids", `name = "lipids`, "name ="]),
  ("tolerance = 5 ppm", ["tolerance = 5 mDa", "tolerance = 51 ppm", "tolerance = 5,5 ppm"]),
  ("start = 1 min", ["start = 601 s", "start = 1", "start = 1 min, start = 2 min"]),
  ("end = 10 min", ["end = 10 min, ned = 1", "end = 10 min }", "end = 10 min, include a"]),
  ("max_charge = 2", ["max_charge = 4", "max_charge = two", `max_charge = { 2 }`]),
  (`adducts = {`, [`adducts = { 1`, `adducts = { charge = 1`, `adducts = { { charge = 0 }`]),
  (
    `  { charge = 1 }`,
    [`  { charge = 4 }`, `  { chrage = 1 }`, `  { tolerance = { absolute = 5 ppm } }`],
  ),
]

test "whichever lines are spoiled, exactly those are reported" (choices: [u8; 7]) {
  var text = "", spoiled = List<Int>()
  for index, (good, bad) in lines {
    if bad.get(Int(choices[index]) % 5) is some(mistake) {
      text.add("{mistake}\n")
      spoiled.push(index + 1)
    } else {
      text.add("{good}\n")
    }
  }

  var reported = problems<Run>(text + `}`).map(problem => problem.line.number)
  reported.dedup()
  expect reported == spoiled
}
