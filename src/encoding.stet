// How a method file or a table has to be saved, and what one that's saved another way is told.

pub const utf16 = "this file is UTF-16, and has to be saved as UTF-8"
pub const not_utf8 = "this isn't UTF-8, so save the file in that encoding"
pub const lone_cr = "lines have to end with LF or CR LF, and not CR alone"

// Leaves out the byte order mark that some editors start a file with.
pub fn without_mark(line: [u8]) -> [u8] { line.strip_prefix("\u{feff}") else line }

// Says whether a file starts with UTF-16's byte order mark, in either order.
pub fn is_utf16(first_line: [u8]) -> Bool { first_line is [0xff, 0xfe, ..] | [0xfe, 0xff, ..] }

pub fn is_utf8(line: [u8]) -> Bool { line.utf8() is not none }

// Says whether text has the character that `utf8_lossy` puts for bytes that aren't UTF-8.
pub fn has_replacement(text: Str) -> Bool { text.contains("\u{fffd}") }

// A file whose lines end with CR alone is one line here, which a comment could swallow whole.
pub fn has_lone_cr(line: [u8]) -> Bool { line.trim_end().has('\r') }
