// Makes an entry from its pieces. The whole grammar is:
//
//   file  = entries, each of which ends at a comma or at the end of its line
//   entry = value | key "=" value | name block | "include" text
//   key   = name | block
//   name  = text | "override" text
//   value = text | block
//   block = "{" entries "}"
//   text  = a word, which may have spaces in it | text in quotes
import ./problems { Place, Problem }
import ./source { Line }
import ./tree { Entry, Value }

// A `bad` piece is text whose problem has been reported.
pub type Piece = value(Value) | equals | bad(Text)

// An entry so far. `unparsed` is any more of its text that came after an unsure brace.
pub data Draft { pieces: List<Piece> = [], unparsed: Text = "" }

pub fn Draft.into_entry(take self, take line: Line, edit problems: List<Problem>) -> Entry {
  if included_name(@pieces) is some(name) {
    return Entry { line, key: none, value: :include(name) }
  }

  var pieces = take @pieces, unparsed = take @unparsed
  mark_override(edit pieces)
  key: Value? = match take_key(edit pieces) {
    some(:value(written)) => written
    some(:bad(text)) => {
      unparsed.add("{text} = ")
      Value.broken
    }
    else => none
  }

  if pieces is not [:value(_)] { unparsed.add(text_of(pieces)) }
  value = only_value(pieces, line, edit problems)
  Entry { line, key, value, role: if unparsed.is_empty() { :written } else { :slip(unparsed) } }
}

// Removes the key, if there is one, and any = after it.
fn take_key(edit pieces: List<Piece>) -> Piece? {
  match pieces {
    [:value(_) | :bad(_), :equals, ..] => _ = pieces.remove(1)
    [:value(:word(_) | :quoted(_) | :override(_, _)), :value(:block(_))] => {}
    else => return none
  }

  pieces.remove(0)
}

fn included_name(pieces: [Piece]) -> Str? {
  match pieces {
    [:value(:word("include")), :value(:quoted(name))] => name
    [:value(:word(text))] => after_keyword("include", text)
    else => none
  }
}

fn mark_override(edit pieces: List<Piece>) {
  match pieces {
    [:value(:word("override")), :value(:quoted(name)), :equals | :value(:block(_)), ..] => {
      pieces[1] = :value(:override(name, as_word: none))
      _ = pieces.remove(0)
    }
    [:value(:word(word)), :equals, ..] | [:value(:word(word)), :value(:block(_))] => {
      name = overridden_name(word) else return
      pieces[0] = :value(:override(name, as_word: word))
    }
    else => {}
  }
}

// Returns the name in a word such as `override a`.
pub fn overridden_name(word: Str) -> Str? {
  name = try after_keyword("override", word)
  if name.is_empty() { none } else { name }
}

// Returns the rest of the text, if the keyword is its first word.
fn after_keyword(keyword: Str, text: Str) -> Str? {
  from text

  rest = try text.strip_prefix(keyword)
  if rest.trim_start() == rest and not rest.is_empty() { none } else { rest.trim_start() }
}

fn only_value(take pieces: List<Piece>, line: Line, edit problems: List<Problem>) -> Value {
  if pieces.any(piece => piece is :bad(_)) { return :broken }
  is_alone = pieces.size == 1
  message: Text = match pieces.pop() {
    some(:value(value)) if is_alone => return value
    none => "there's no value after the ="
    else => `expected one name and one value, so put a comma between entries, `
      + `and quotes around text that has = { } or " in it`
  }

  problems.push(Place { line }.problem(:syntax, message))
  :broken
}

// Returns the text of pieces that make no entry. What's inside a block isn't part of it.
fn text_of(pieces: [Piece]) -> Text {
  pieces
    .map(piece => match piece {
      :value(value) => value.text() else `{}`
      :equals => "="
      :bad(text) => text
    })
    .join(" ")
}
