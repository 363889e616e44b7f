// A symbolic link never changes what a method loads as.
import file_details
import grants
import io
import methodfile
import system { FakeDisk }
import ../demo/main as demo
import ./helpers { File, in_full, loaded, on_disk, put, report }
import ./study_helpers { base, study }

with Fs, Disk, FileInfo, FileControl = FakeDisk.new()

// Each folder has a method `m`, and a `base` that says which folder it's in.
data Method { folder: Text }

const folders = [".", "a", "a/b", "a/b/c", "b"]

// Ways to reach a method through links, each with that method's own name.
const routes = [
  ("to_a/m", "a/m"),
  ("to_a/b/m", "a/b/m"),
  ("to_b/m", "a/b/m"),
  ("to_b/c/m", "a/b/c/m"),
  ("to_b/to_a/m", "a/m"),
  ("to_a/to_b/m", "b/m"),
  ("b/to_b/m", "a/b/c/m"),
  ("to_m", "a/b/m"),
  ("to_a/to_m", "a/m"),
  ("b/to_m", "a/b/m"),
]

// Every method has this one include.
fn put_folders(included: Str) {
  for folder in folders {
    put("{folder}/base", "folder = {folder}")
    put("{folder}/m", "include {included}")
  }

  file_details.make_symlink("a", "lab/to_a")
  file_details.make_symlink("a/b", "lab/to_b")
  file_details.make_symlink("../b", "lab/a/to_b")
  file_details.make_symlink("..", "lab/a/b/to_a")
  file_details.make_symlink("../a/b/c", "lab/b/to_b")
  file_details.make_symlink("a/b/m", "lab/to_m")
  file_details.make_symlink("m", "lab/a/to_m")
  file_details.make_symlink("../to_m", "lab/b/to_m")
}

fn load(name: Str) -> Method? {
  loaded<Method>(File { name }) catch :refused(_) { none }
}

// Returns the base that the disk itself finds from a method's folder.
fn base_on_disk(method: Str, included: Str) -> Method? {
  path = try Path.read("lab/{method.trim_suffix("m")}{included}")
  text = io.read_text(path) catch _ { return none }
  methodfile.from_text<Method>("base", text)
}

const steps = ["..", "a", "b", "to_a", "to_b"]

type Step = Int where 0 <= it < steps.size
type Steps = List<Step> where it.size <= 3

fn name_of(drawn: Steps) -> Text { drawn.map(step => "{steps[step]}/").join("") + "base" }

test "a method that's reached through a link loads as by its own name, or is refused" (
  drawn: Steps,
) {
  put_folders(name_of(drawn))
  for (route, own_name) in routes {
    put("outer", "include {route}")
    for name in [route, "outer"] {
      if load(name) is some(method) { expect load(own_name) == method }
    }
  }
}

test "an include reads the file that the disk has by that name, and only a link stops it" (
  drawn: Steps,
) {
  included = name_of(drawn)
  put_folders(included)
  for (_, own_name) in routes {
    expected = base_on_disk(own_name, included) else continue
    found = load(own_name)
    expect found == expected or (found is none and included.contains("to_"))
  }
}

test "a link is named, even where the include's name alone would leave the folder" {
  put_folders("../../base")
  expect report<Method>(File { name: "to_b/m" })
    == `to_b/m:1: can't include "../../base": its .. steps back out of "to_b", which is a link`
  expect report<Method>(File { name: "to_m" })
    == `to_m:1: can't include "../../base": "to_m" is a link, `
      + "so use the file that it leads to by its own name"
}

test "a .. may undo any step that isn't a link, under any grant" {
  way = each("a/..", "gone/..", "gone/a/../..", "base/a/../..", "x".repeat(300) + "/..")
  put_folders("{way}/base")
  expect load("m") == Method { folder: "." }
  files = grants.readable_files("lab", ["m", "base"], 1000)
  expect methodfile.load<Method>(files, "m") == Method { folder: "." }
}

test "a link is still found after a step that leads to nothing" {
  put_folders("gone/a/../../to_b/../base")
  expect report<Method>(on_disk).ends_with(`"to_b", which is a link`)
}

test "a failing disk never hides a link" {
  put_folders("../base")
  name = each("to_b/m", "a/to_m")
  simulate(() => { expect loaded<Method>(File { name }) fails _ })
}

// The top folder's base has 5 ppm, and the one in v2 has 2 ppm.
fn put_linked_folder() {
  put("base", base)
  put("v2/base", base.replace("5 ppm", "2 ppm"))
  put("v2/study/m", "include ../base")
  put("v2/near", "include base")
  put("outer", "include cur/m")
  put("back", "include cur/../base")
  file_details.make_symlink("v2/study", "lab/cur")
  file_details.make_symlink("v2/near", "lab/latest")
  file_details.make_symlink("v2", "lab/now")
  file_details.make_symlink("v2/base", "lab/plain")
}

test "an include that a link would lead astray is refused, and names the link" {
  put_linked_folder()
  (name, cited, link) = each(
    ("cur/m", "cur/m:1", "cur"),
    ("outer", "cur/m:1", "cur"),
    ("latest", "latest:1", "latest"),
    ("back", "back:1", "cur"),
  )
  method = loaded<demo.Method>(File { name }) catch :refused([problem]) {
    expect problem.kind is :include and "{problem.line}" == cited
    expect problem.message.contains("\"{link}\"") and problem.message.contains("link")
    return
  }

  panic("it loaded with {F64(method.precursor_tolerance)} ppm")
}

test "a method that no link leads astray loads through one, or with just its own files granted" {
  put_linked_folder()
  name = each("v2/study/m", "now/study/m", "now/near", "plain")
  expect loaded<demo.Method>(File { name }).precursor_tolerance == 2
  files = grants.readable_files("lab", ["v2/study/m", "v2/base"], 1000)
  expect methodfile.load<demo.Method>(files, "v2/study/m").precursor_tolerance == 2
}

test "a link to a table is only a table if its own name says so" {
  put("v2/a.csv", "name,shift (Da)\nA,1")
  file_details.make_symlink("v2/a.csv", "lab/new.csv")
  file_details.make_symlink("v2/a.csv", "lab/new")
  expect loaded<demo.Method>(study([
    "include base",
    `override adducts = { include new.csv }`,
  ])).adducts == [demo.Adduct { name: "A", shift: 1 }]
  expect in_full<demo.Method>(study(["include base", `override adducts = { include new }`]))
      is [first, second]
    and first.starts_with(`syntax new:1: "name,shift (Da)" has a comma`)
    and second.starts_with(`syntax new:2: "A,1" has a comma`)
}

test "a grant of single files lets a .. undo a link, and reads nothing through one" {
  put_linked_folder()
  put("m", "include cur/../base")
  beside = grants.readable_files("lab", ["m", "base"], 1000)
  expect methodfile.load<demo.Method>(beside, "m").precursor_tolerance == 5
  through = grants.readable_files("lab", ["cur/m", "base"], 1000)
  expect methodfile.load<demo.Method>(through, "cur/m") fails :unreadable(_)
}
