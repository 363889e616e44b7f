// Turns a file's lines into a tree of entries, knowing nothing of the caller's record. It carries
// on after a mistake, so that the rest of the file is still checked.
import ./problems { Place, Problem }
import ./source { Line, indent }
import ./tokens { Token }
import ./tree { Entry, Value }
import ./encoding

// What an entry is made of.
type Piece = value(Value) | equals | bad(Text)

// Returns the text of pieces that make no entry. What's inside a block isn't part of it.
fn text_of(pieces: [Piece]) -> Text {
  pieces
    .map(piece => match piece {
      :value(value) => value.text() else `{}`
      :equals => "="
      :bad(text) => text
    })
    .join(" ")
}

// The file, or a block in it that's still open. `pieces` belong to an entry that starts at `start`,
// and so does `unparsed`, which came after an unsure brace. If it `is_as_written`, there's no
// guessing at its braces, or at any inside it. If it `is_unsure`, its { is in unparsed text.
type Level {
  opened: Line,
  is_as_written: Bool = false,
  is_unsure: Bool = false,
  entries: List<Entry> = [],
  start: Line? = none,
  pieces: List<Piece> = [],
  unparsed: Text = "",
}

// How many braces have no partner. Indentation means nothing unless some don't. It's then used to
// find which, since blaming the wrong one would put good lines in the wrong block.
type Unpaired { opening: Int = 0, closing: Int = 0 }

type Parser {
  current: Level,
  outer: List<Level> = [],
  unpaired: Unpaired,
  as_written: Set<Position>,
  problems: List<Problem> = [],
}

pub fn parse(lines: [Line], edit problems: List<Problem>) -> List<Entry> {
  claim terminates

  first = lines.first() else return []
  if encoding.is_utf16(first.bytes()) {
    problems.push(Place { line: first }.problem(:syntax, encoding.utf16))
    return [tree.stand_in(:lost_entries, first)]
  }

  rows = lines.map(line => tokens.split(encoding.without_mark(line.bytes())))
  unpaired = count_unpaired(rows)
  has_guesses = unpaired.opening > 0 or unpaired.closing > 0
  var parser = Parser {
    current: Level { opened: first },
    unpaired,
    as_written: if has_guesses { blocks_as_written(rows) } else { Set() },
  }

  for index, row in take rows { parser.add_line(lines[index], index, row) }
  while not parser.outer.is_empty() { parser.abandon_block() }
  problems.append(parser.problems)
  parser.current.entries
}

fn count_unpaired(rows: [List<Token>]) -> Unpaired {
  var unpaired = Unpaired {}
  for row in rows {
    for token in row {
      match token {
        _ if token.opens() => unpaired.opening += 1
        _ if not token.closes() => {}
        _ if unpaired.opening > 0 => unpaired.opening -= 1
        else => unpaired.closing += 1
      }
    }
  }

  unpaired
}

// A row's index, and a token's in that row.
type Position = (Int, Int)

// Returns the { of each block that has an entry after it on its line, and one before its matching }
// on that one. That's how a block is wrapped, so its indentation shows nothing.
fn blocks_as_written(rows: [List<Token>]) -> Set<Position> {
  var found = Set<Position>(), open = List<(Position, Bool)>()
  for index, row in rows {
    first = row.find_where(token => token is not :comma) else continue
    last = row.find_last_where(token => token is not :comma) else continue
    for at, token in row {
      if token.opens() { open.push(((index, at), at < last)) }
      if token.closes() and open.pop() is some((position, true)) and at > first {
        found.add(position)
      }
    }
  }

  found
}

// Says whether the indentation shows that this block should have ended before `line`.
fn Level.has_ended_before(self, line: Line, first: Token) -> Bool {
  if @is_as_written { return false }
  last = @entries.last() else return false
  is_indented = last.line.number == @opened.number or indent(last.line) > indent(@opened)
  is_indented
    and if first is :close {
      indent(line) < indent(@opened)
    } else {
      indent(line) <= indent(@opened)
    }
}

fn Parser.add_line(edit self, line: Line, index: Int, take row: List<Token>) {
  first = row.first() else return
  while @unpaired.opening > 0 and not @outer.is_empty() and @current.has_ended_before(line, first) {
    @unpaired.opening -= 1
    @abandon_block()
  }

  var is_entry_due = true
  for at, token in take row {
    // Skipping an empty entry would move the values after it.
    if is_entry_due and token is :comma {
      @refuse(line, "there's nothing before this comma, so remove it or write `none`")
      @add_piece(line, :bad(""))
    }

    is_entry_due = token is :comma | :open
    @add_token(line, token, is_as_written: @as_written.has((index, at)))
  }

  @end_entry()
}

fn Parser.is_stray_close(self, line: Line) -> Bool {
  if @current.is_as_written { return false }
  @outer.is_empty() or (@unpaired.closing > 0 and indent(line) > indent(@current.opened))
}

fn Parser.refuse(edit self, line: Line, take message: Text) {
  @problems.push(Place { line }.problem(:syntax, message))
}

fn Parser.add_token(edit self, line: Line, take token: Token, is_as_written: Bool = false) {
  match token {
    :word(text) => @add_piece(line, :value(:word(text)))
    :quoted(text) => @add_piece(line, :value(:quoted(text)))
    :equals => @add_piece(line, :equals)
    :comma => @end_entry()
    :open => @open_block(line, is_as_written)
    :close if @is_stray_close(line) => {
      @unpaired.closing -= 1
      @refuse(line, `this } has no { to close`)
    }
    :close => @close_block()
    :bad(flaw, text) => {
      @refuse(line, flaw.explain(text))
      @add_piece(line, :bad(text))
    }

    // An unsure brace is never blamed. It's taken for text if the file has one too many.
    :unsure_open(after) if @unpaired.opening > 0 => {
      @unpaired.opening -= 1
      @current.unparsed.add("\{{after}")
    }
    :unsure_open(_) => {
      @current.unparsed.add(`{`)
      @open_block(line, is_as_written)
      @current.is_unsure = true
    }
    :unsure_close(after) => @add_unsure_close(line, after)
  }
}

fn Parser.add_unsure_close(edit self, line: Line, after: Str) {
  more = after.trim_chars(tokens.separators)
  ends_entry = more.is_empty() or after.trim_start().starts_with(",")
  if @unpaired.closing > 0 and not (@current.is_as_written and ends_entry) {
    @unpaired.closing -= 1
  } else if not @outer.is_empty() {
    @close_block()
    if not ends_entry { @add_piece(line, :bad("")) }
  }

  if not more.is_empty() { @current.unparsed.add(" {more} ") }
}

fn Parser.add_piece(edit self, line: Line, take piece: Piece) {
  if @current.start is none { @current.start = line }
  @current.pieces.push(piece)
}

fn Parser.open_block(edit self, line: Line, is_as_written: Bool) {
  inner = Level { opened: line, is_as_written: is_as_written or @current.is_as_written }
  @outer.push(replace(edit @current, inner))
}

fn Parser.close_block(edit self) {
  claim @outer.size < (old @outer).size

  @end_entry()
  parent = @outer.pop() else panic("no block is open")
  Level { opened, is_unsure, entries, .. } = replace(edit @current, parent)
  if not is_unsure { @add_piece(opened, :value(:block(entries))) }
}

fn Parser.abandon_block(edit self) {
  claim @outer.size < (old @outer).size

  @refuse(copy @current.opened, `this { is never closed`)
  @close_block()
  @end_entry()
}

fn Parser.end_entry(edit self) {
  line = @current.start.take() else return
  var pieces = replace(edit @current.pieces, [])
  if included_name(pieces) is some(name) {
    @current.entries.push(Entry { line, key: none, value: :include(name) })
    return
  }

  mark_override(edit pieces)
  has_key = match pieces {
    [:value(_) | :bad(_), :equals, ..] => true
    [:value(:word(_) | :quoted(_) | :override(_, _)), :value(:block(_))] => true
    else => false
  }

  var key: Value? = none, unparsed = replace(edit @current.unparsed, "")
  if has_key {
    if pieces.first() is some(:bad(text)) { unparsed.add("{text} = ") }
    key = if pieces.remove(0) is :value(name) { name } else { Value.broken }
    if pieces.first() is some(:equals) { _ = pieces.remove(0) }
  }

  if pieces is not [:value(_)] { unparsed.add(text_of(pieces)) }
  value = @only_value(line, pieces)
  @current.entries.push(Entry {
    line,
    key,
    value,
    role: if unparsed.is_empty() { :written } else { :slip(unparsed) },
  })
}

fn included_name(pieces: [Piece]) -> Str? {
  match pieces {
    [:value(:word("include")), :value(:quoted(name))] => name
    [:value(:word(text))] => after_keyword("include", text)
    else => none
  }
}

fn mark_override(edit pieces: List<Piece>) {
  match pieces {
    [:value(:word("override")), :value(:quoted(name)), :equals | :value(:block(_)), ..] => {
      pieces[1] = :value(:override(name, as_word: none))
      _ = pieces.remove(0)
    }
    [:value(:word(word)), :equals, ..] | [:value(:word(word)), :value(:block(_))] => {
      name = overridden_name(word) else return
      pieces[0] = :value(:override(name, as_word: word))
    }
    else => {}
  }
}

// Returns the name in a word such as `override a`.
pub fn overridden_name(word: Str) -> Str? {
  name = try after_keyword("override", word)
  if name.is_empty() { none } else { name }
}

// Returns the rest of the text, if the keyword is its first word.
fn after_keyword(keyword: Str, text: Str) -> Str? {
  from text

  rest = try text.strip_prefix(keyword)
  if rest.trim_start() == rest and not rest.is_empty() { none } else { rest.trim_start() }
}

fn Parser.only_value(edit self, line: Line, take pieces: List<Piece>) -> Value {
  if pieces.any(piece => piece is :bad(_)) { return :broken }
  is_alone = pieces.size == 1
  match pieces.pop() {
    some(:value(value)) if is_alone => return value
    none => @refuse(line, "there's no value after the =")
    else => @refuse(
      line,
      `expected one name and one value, so put a comma between entries, `
        + `and quotes around text that has = { } or " in it`,
    )
  }

  :broken
}
