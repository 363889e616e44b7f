// The lines of a file. A Line can only be made here, and only for a line that its file has, so
// whatever cites one can't point past the end.
import ./encoding
import ./tokens

type Source { name: Text, reading: Int, lines: List<Stored> }

// A line is kept as bytes, so that a comment in another encoding does no harm. Its indent is
// counted once, since the parser may ask for it at every later token.
type Stored { bytes: List<u8>, indent: Int }

fn store(bytes: [u8]) -> Stored {
  Stored { bytes, indent: encoding.without_mark(bytes).skip(0, tokens.blanks) }
}

// One line of a method file, or of a file that it includes. Lines are numbered from 1.
pub type Line { source: Frozen<Source>, pub readonly number: Int }
  claim 1 <= @number <= @source.lines.size

// Returns the name of the file that this line is in.
pub fn Line.file(self) -> Str { @source.name }

// Tells apart the copies of a line whose file is included more than once.
pub fn reading_of(line: Line) -> Int { line.source.reading }

// Returns how many blanks the line starts with.
pub fn indent(line: Line) -> Int { line.source.lines[line.number - 1].indent }

// Returns the line as it's written, without its line ending.
pub fn Line.bytes(self) -> [u8] {
  claim never panics

  @source.lines[@number - 1].bytes
}

pub Line is Shown {
  fn text(self) -> Text { "{tokens.shown(@file())}:{@number}" }
}

// Splits a file at each LF or CR LF. `reading` counts the files that were included up to this one.
pub fn lines_of(name: Str, contents: [u8], reading: Int = 0) -> List<Line> {
  claim result.size == contents.lines().size
  claim every index, line in result {
    line.number == index + 1 and line.file() == name and line.bytes() == contents.lines()[index]
  }

  source = Frozen.of(Source { name, reading, lines: contents.lines().map(store) })
  List.filled_by(source.lines.size, index => Line { source, number: index + 1 })
}
