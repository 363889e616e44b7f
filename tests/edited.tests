// Drawn files with overrides, against the one file that editing each setting in place would give.
import methodfile { Millidaltons }
import system { FakeDisk }
import ./helpers { loaded, on_disk, put, summary }

with Fs, Disk, FileInfo, FileControl = FakeDisk.new()

type Charge = Int where 1 <= it <= 3
data Span { start: Int = 0, end: Int = 9 }

data Run {
  low: Charge = 1,
  high: Charge = 3,
  tolerance: Millidaltons? = 7,
  span: Span? = none,
  charges: List<Charge> = [],
} where low <= high

// Each field has three good values and then a bad one, with the field and the kind of its problem.
const fields: [(Str, [Str; 4], Str); 5] = [
  ("low", ["1", "2", "3", "0"], "low unmet_rule"),
  ("high", ["1", "2", "3", "9"], "high unmet_rule"),
  ("tolerance", ["2 mDa", "0.5 Da", "none", "5 ppm"], "tolerance wrong_unit"),
  ("span", [`{ start = 1 }`, `{ end = 2 }`, "none", `{ ned = 2 }`], "span unknown_field"),
  ("charges", [`{ 1 }`, `{ 2, 3 }`, `{}`, `{ 1, 4 }`], "charges[2] unmet_rule"),
]

// A setting may be the first of a newly included file, or follow the end of one.
type Move = stay | include | go_back

data Setting {
  field: Int where 0 <= it < 5,
  value: Int where 0 <= it < 4,
  is_override: Bool,
  is_quoted: Bool,
  move: Move,
}

type Settings = List<Setting> where it.size <= 10

fn Setting.name(self) -> Str { fields[@field].0 }
fn Setting.written(self) -> Str { fields[@field].1[@value] }

// Writes the files, and returns the file and line of each setting.
fn put_settings(settings: [Setting]) -> List<Text> {
  var files: List<List<Text>> = [["# A study"]], open: List<Int> = [0], cited = List<Text>()
  for setting in settings {
    if setting.move is :go_back and open.size > 1 { _ = open.pop() }
    if setting.move is :include {
      files[open[open.size - 1]].push("include {file_name(files.size)}")
      open.push(files.size)
      files.push([])
    }

    file = open[open.size - 1]
    word = if setting.is_override { "override " } else { "" }
    quote = if setting.is_quoted { `"` } else { "" }
    files[file].push("{word}{quote}{setting.name()}{quote} = {setting.written()}")
    cited.push("{file_name(file)}:{files[file].size}")
  }

  for file, lines in files { put(file_name(file), lines.join("\n")) }
  cited
}

fn file_name(file: Int) -> Text {
  if file == 0 { "m" } else { "f{file}" }
}

fn expect_as_edited(settings: [Setting]) {
  cited = put_settings(settings)

  // This has the index of the setting whose value each field is left with.
  var edited = Map<Str, Int>(), expected = List<Text>()
  for index, setting in settings {
    if setting.value == 3 { expected.push("{cited[index]} {fields[setting.field].2}") }
    if edited.has(setting.name()) and not setting.is_override {
      expected.push("{cited[index]} {setting.name()} duplicate")
    } else {
      edited[setting.name()] = index
    }
  }

  low = edited.get("low").map(index => settings[index].written()) else "1"
  high = edited.get("high").map(index => settings[index].written()) else "3"
  if low > high {
    expected.push("{cited[edited.get("low") else panic("no high is below 1")]} low unmet_rule")
  }

  expect summary<Run>(on_disk).sorted() == expected.sorted()
  if not expected.is_empty() { return }
  lines = edited.map((name, index) => "{name} = {settings[index].written()}")
  expect loaded<Run>(on_disk) == loaded<Run>(lines.join("\n") + "\n")
}

test "whatever is overridden or given twice, exactly the mistakes are reported" (
  settings: Settings,
) {
  expect_as_edited(settings)
}

// Few of those files load, so these have no bad value and no duplicate.
test "a method that loads is the one that editing its settings would give" (drawn: Settings) {
  var settings = List<Setting>()
  for setting in drawn {
    is_again = settings.any(earlier => earlier.field == setting.field)
    settings.push(Setting {
      ..setting,
      value: setting.value % 3,
      is_override: setting.is_override or is_again,
    })
  }

  expect_as_edited(settings)
}
