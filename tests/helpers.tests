// Ways to load a method, from memory or from a test's fake disk, and to list its problems.
import grants
import methodfile { Field, Problem }
import system { FakeDisk }

with Fs, Disk, FileInfo, FileControl = FakeDisk.new()

// A method's own text, which problems cite as `m`, or else a File.
pub trait Source { load<T: Field>(self) -> T fails methodfile.Error }

Str is Source {
  fn load<T: Field>(self) -> T { methodfile.from_text<T>("m", self) }
}

Text is Source {
  fn load<T: Field>(self) -> T { methodfile.from_text<T>("m", self) }
}

// A method file in the folder `lab`.
pub data File { name: Text = "m", max_bytes: Size = system.no_limit }

pub File is Source {
  fn load<T: Field>(self) -> T {
    methodfile.load<T>(grants.readable("lab"), @name, @max_bytes)
  }
}

pub const on_disk = File {}

// Writes a file in that folder.
pub fn put(name: Str, contents: [u8]) { Fs.write_file("lab/{name}", contents) }

pub fn loaded<T: Field>(source: any Source) -> T { source.load<T>() }

pub fn problems<T: Field>(source: any Source) -> List<Problem> {
  _ = loaded<T>(source) catch error {
    :refused(found) = error else panic("not a refusal: {error}")
    return found
  }

  []
}

// Returns any failure as it's printed, even one that has no problems.
pub fn report<T: Field>(source: any Source) -> Text {
  _ = loaded<T>(source) catch error { return "{error}" }
  ""
}

// Returns each problem as a chemist would see it.
pub fn messages<T: Field>(source: any Source) -> List<Text> {
  problems<T>(source).map(problem => "{problem}")
}

// Returns each problem's kind, and then all that a chemist would see.
pub fn in_full<T: Field>(source: any Source) -> List<Text> {
  problems<T>(source).map(problem => "{problem.kind.name} {problem}")
}

// Returns each problem's file, line, field and kind.
pub fn summary<T: Field>(source: any Source) -> List<Text> {
  problems<T>(source).map(problem => "{problem.line} {problem.field} {problem.kind.name}")
}

// Returns each problem's file, line and kind.
pub fn cited<T: Field>(source: any Source) -> List<Text> {
  problems<T>(source).map(problem => "{problem.line} {problem.kind.name}")
}

// A record with one field, for trying one type.
pub data One<T: Owned> { x: T }

pub fn value<T: Field>(text: Str) -> T { loaded<One<T>>("x = {text}").x }

pub fn refusal<T: Field>(text: Str) -> Text {
  problems<One<T>>("x = {text}").map(problem => problem.message).join("; ")
}

// Returns text as Windows saves "Unicode", with a byte order mark.
pub fn in_utf16(text: Str, is_big_endian: Bool) -> List<u8> {
  "\u{feff}{text}".to_utf16().flat_map(unit => {
    (high, low) = (u8(unit / 256), u8(unit % 256))
    if is_big_endian { [high, low].list() } else { [low, high].list() }
  })
}
