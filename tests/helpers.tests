import methodfile { Field, Problem }

pub fn loaded<T: Field>(text: Str) -> T { methodfile.from_text<T>("m", text) }

pub fn problems<T: Field>(text: Str) -> List<Problem> {
  _ = loaded<T>(text) catch error {
    :refused(found) = error else panic("not a refusal: {error}")
    return found
  }

  []
}

// Returns each problem as a chemist would see it.
pub fn messages<T: Field>(text: Str) -> List<Text> { problems<T>(text).map(problem => "{problem}") }

// Returns each problem's file, line, field and kind.
pub fn summary<T: Field>(text: Str) -> List<Text> {
  problems<T>(text).map(problem => "{problem.line} {problem.field} {problem.kind.name}")
}

// A record with one field, for trying one type.
pub data One<T: Owned> { x: T }

pub fn value<T: Field>(text: Str) -> T { loaded<One<T>>("x = {text}").x }

pub fn refusal<T: Field>(text: Str) -> Text {
  problems<One<T>>("x = {text}").map(problem => problem.message).join("; ")
}

// Returns text as Windows saves "Unicode", with a byte order mark.
pub fn in_utf16(text: Str, is_big_endian: Bool) -> List<u8> {
  "\u{feff}{text}".to_utf16().flat_map(unit => {
    (high, low) = (u8(unit / 256), u8(unit % 256))
    if is_big_endian { [high, low].list() } else { [low, high].list() }
  })
}
