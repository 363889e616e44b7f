// Turns a file's lines into a tree of entries, knowing nothing of the caller's record. It carries
// on after a mistake, so that the rest of the file is still checked.
import ./problems { Place, Problem }
import ./source { Line }
import ./tokens { Token }
import ./tree { Entry, Value }
import ./encoding
import ./braces

// What an entry is made of.
type Piece = value(Value) | equals | bad(Text)

// Returns the text of pieces that make no entry. What's inside a block isn't part of it.
fn text_of(pieces: [Piece]) -> Text {
  pieces
    .map(piece => match piece {
      :value(value) => value.text() else `{}`
      :equals => "="
      :bad(text) => text
    })
    .join(" ")
}

// The file, or a block in it that's still open. `pieces` belong to an entry that starts at `start`,
// and so does `unparsed`, which came after an unsure brace. If it `is_unsure`, its { is in unparsed
// text.
type Level {
  opened: Line,
  is_unsure: Bool = false,
  entries: List<Entry> = [],
  start: Line? = none,
  pieces: List<Piece> = [],
  unparsed: Text = "",
}

type Parser {
  current: Level,
  outer: List<Level> = [],
  guess: braces.Guess,
  problems: List<Problem> = [],
}

pub fn parse(lines: [Line], edit problems: List<Problem>) -> List<Entry> {
  claim terminates

  first = lines.first() else return []
  if encoding.is_utf16(first.bytes()) {
    problems.push(Place { line: first }.problem(:syntax, encoding.utf16))
    return [tree.stand_in(:lost_entries, first)]
  }

  rows = lines.map(line => tokens.split(encoding.without_mark(line.bytes())))
  var parser = Parser { current: Level { opened: first }, guess: braces.Guess(rows) }
  for index, row in take rows { parser.add_line(lines[index], index, row) }
  while not parser.outer.is_empty() { parser.abandon_block() }
  problems.append(parser.problems)
  parser.current.entries
}

fn Parser.add_line(edit self, line: Line, index: Int, take row: List<Token>) {
  first = row.first() else return
  while not @outer.is_empty()
      and @current.entries.last() is some(last)
      and @guess.abandon_before(line, first, last.line) {
    @abandon_block()
  }

  var is_entry_due = true
  for at, token in take row {
    // Skipping an empty entry would move the values after it.
    if is_entry_due and token is :comma {
      @refuse(line, "there's nothing before this comma, so remove it or write `none`")
      @add_piece(line, :bad(""))
    }

    is_entry_due = token is :comma | :open
    if (token.opens() or token.closes()) and not @guess.accept(token, line, (index, at)) {
      @add_unpaired(line, token)
    } else {
      @add_token(line, token)
    }
  }

  @end_entry()
}

fn Parser.refuse(edit self, line: Line, take message: Text) {
  @problems.push(Place { line }.problem(:syntax, message))
}

fn Parser.add_token(edit self, line: Line, take token: Token) {
  match token {
    :word(text) => @add_piece(line, :value(:word(text)))
    :quoted(text) => @add_piece(line, :value(:quoted(text)))
    :equals => @add_piece(line, :equals)
    :comma => @end_entry()
    :open => @open_block(Level { opened: line })
    :close => @close_block()
    :bad(flaw, text) => {
      @refuse(line, flaw.explain(text))
      @add_piece(line, :bad(text))
    }
    :unsure_open(_) => {
      @current.unparsed.add(`{`)
      @open_block(Level { opened: line, is_unsure: true })
    }
    :unsure_close(after) => {
      @close_block()
      if not tokens.ends_entry(after) { @add_piece(line, :bad("")) }
      @add_text_after_close(after)
    }
  }
}

// An unsure brace is never blamed, and is taken for text instead.
fn Parser.add_unpaired(edit self, line: Line, brace: Token) {
  match brace {
    :unsure_open(after) => @current.unparsed.add("\{{after}")
    :unsure_close(after) => @add_text_after_close(after)
    else => @refuse(line, `this } has no { to close`)
  }
}

fn Parser.add_text_after_close(edit self, after: Str) {
  more = after.trim_chars(tokens.separators)
  if not more.is_empty() { @current.unparsed.add(" {more} ") }
}

fn Parser.add_piece(edit self, line: Line, take piece: Piece) {
  if @current.start is none { @current.start = line }
  @current.pieces.push(piece)
}

fn Parser.open_block(edit self, take inner: Level) { @outer.push(replace(edit @current, inner)) }

fn Parser.close_block(edit self) {
  claim @outer.size < (old @outer).size

  @end_entry()
  parent = @outer.pop() else panic("no block is open")
  Level { opened, is_unsure, entries, .. } = replace(edit @current, parent)
  if not is_unsure { @add_piece(opened, :value(:block(entries))) }
}

fn Parser.abandon_block(edit self) {
  claim @outer.size < (old @outer).size

  @refuse(copy @current.opened, `this { is never closed`)
  @close_block()
  @end_entry()
}

fn Parser.end_entry(edit self) {
  line = @current.start.take() else return
  var pieces = replace(edit @current.pieces, [])
  if included_name(pieces) is some(name) {
    @current.entries.push(Entry { line, key: none, value: :include(name) })
    return
  }

  mark_override(edit pieces)
  has_key = match pieces {
    [:value(_) | :bad(_), :equals, ..] => true
    [:value(:word(_) | :quoted(_) | :override(_, _)), :value(:block(_))] => true
    else => false
  }

  var key: Value? = none, unparsed = replace(edit @current.unparsed, "")
  if has_key {
    if pieces.first() is some(:bad(text)) { unparsed.add("{text} = ") }
    key = if pieces.remove(0) is :value(name) { name } else { Value.broken }
    if pieces.first() is some(:equals) { _ = pieces.remove(0) }
  }

  if pieces is not [:value(_)] { unparsed.add(text_of(pieces)) }
  value = @only_value(line, pieces)
  @current.entries.push(Entry {
    line,
    key,
    value,
    role: if unparsed.is_empty() { :written } else { :slip(unparsed) },
  })
}

fn included_name(pieces: [Piece]) -> Str? {
  match pieces {
    [:value(:word("include")), :value(:quoted(name))] => name
    [:value(:word(text))] => after_keyword("include", text)
    else => none
  }
}

fn mark_override(edit pieces: List<Piece>) {
  match pieces {
    [:value(:word("override")), :value(:quoted(name)), :equals | :value(:block(_)), ..] => {
      pieces[1] = :value(:override(name, as_word: none))
      _ = pieces.remove(0)
    }
    [:value(:word(word)), :equals, ..] | [:value(:word(word)), :value(:block(_))] => {
      name = overridden_name(word) else return
      pieces[0] = :value(:override(name, as_word: word))
    }
    else => {}
  }
}

// Returns the name in a word such as `override a`.
pub fn overridden_name(word: Str) -> Str? {
  name = try after_keyword("override", word)
  if name.is_empty() { none } else { name }
}

// Returns the rest of the text, if the keyword is its first word.
fn after_keyword(keyword: Str, text: Str) -> Str? {
  from text

  rest = try text.strip_prefix(keyword)
  if rest.trim_start() == rest and not rest.is_empty() { none } else { rest.trim_start() }
}

fn Parser.only_value(edit self, line: Line, take pieces: List<Piece>) -> Value {
  if pieces.any(piece => piece is :bad(_)) { return :broken }
  is_alone = pieces.size == 1
  match pieces.pop() {
    some(:value(value)) if is_alone => return value
    none => @refuse(line, "there's no value after the =")
    else => @refuse(
      line,
      `expected one name and one value, so put a comma between entries, `
        + `and quotes around text that has = { } or " in it`,
    )
  }

  :broken
}
