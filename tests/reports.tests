// A report has one line for each problem, and no file can put a control character in it.
import grants
import methodfile { Ppm }
import system { FakeDisk }
import ./helpers { refusal }

with Fs, Disk, FileInfo, FileControl = FakeDisk.new()

type Tolerance = Ppm where it <= 50

fn report<T: methodfile.Field>(name: Str) -> Text {
  _ = methodfile.load<T>(grants.readable("lab"), name) catch error { return "{error}" }
  ""
}

test "a line break before a unit doesn't split its problem" {
  expect refusal<Tolerance>(`"80\n\u000d ppm"`) == `must be at most 50 ppm, but is "80\n\u000d ppm"`
}

test "an included file's name can't pass for another problem" {
  Fs.write_file("lab/m", `include "a\nm:9"`)
  Fs.write_file("lab/a\nm:9", "x")
  expect report<List<Int>>("m") == `"a\nm:9":1: [1]: expected a whole number, but found "x"`
}
