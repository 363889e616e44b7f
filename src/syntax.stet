// Turns a file's lines into a tree of entries, knowing nothing of the caller's record. It carries
// on after a mistake, so that the rest of the file is still checked.
import ./problems { Place, Problem }
import ./source { Line }
import ./tokens { Token }

pub type Value =
  | word(Text)
  | quoted(Text)
  | block(List<Entry>)
  // Its problem has been reported, so whatever reads it reports nothing more.
  | broken

// `key = value`, or a value alone.
pub data Entry { line: Line, key: Value?, value: Value }

pub fn Value.text(self) -> Str? {
  match self {
    :word(text) | :quoted(text) => text
    :block(_) | :broken => none
  }
}

// What an entry is made of.
type Piece = value(Value) | equals

// The file, or a block in it that's still open. `pieces` belong to an entry that starts at `start`.
type Level {
  opened: Line,
  entries: List<Entry> = [],
  start: Line? = none,
  pieces: List<Piece> = [],
}

type Parser { current: Level, outer: List<Level> = [], problems: List<Problem> = [] }

pub fn parse(lines: [Line], edit problems: List<Problem>) -> List<Entry> {
  first = lines.first() else return []
  var parser = Parser { current: Level { opened: first } }
  for line in lines {
    for token in tokens.split(line.bytes()) { parser.add_token(line, token) }
    parser.end_entry()
  }

  while not parser.outer.is_empty() { parser.abandon_block() }
  problems.append(parser.problems)
  parser.current.entries
}

fn Parser.refuse(edit self, line: Line, take message: Text) {
  @problems.push(Place { line }.problem(:syntax, message))
}

fn Parser.add_token(edit self, line: Line, take token: Token) {
  match token {
    :word(text) => @add_piece(line, :value(:word(text)))
    :quoted(text) => @add_piece(line, :value(:quoted(text)))
    :equals => @add_piece(line, :equals)
    :comma => @end_entry()
    :open => @outer.push(replace(edit @current, Level { opened: line }))
    :close if @outer.is_empty() => @refuse(line, `this } has no { to close`)
    :close => @close_block()
    :bad(why) => {
      @refuse(line, why)
      @add_piece(line, :value(:broken))
    }
  }
}

fn Parser.add_piece(edit self, line: Line, take piece: Piece) {
  if @current.start is none { @current.start = line }
  @current.pieces.push(piece)
}

fn Parser.close_block(edit self) {
  @end_entry()
  parent = @outer.pop() else panic("no block is open")
  Level { opened, entries, .. } = replace(edit @current, parent)
  @add_piece(opened, :value(:block(entries)))
}

fn Parser.abandon_block(edit self) {
  @refuse(copy @current.opened, `this { is never closed`)
  @close_block()
  @end_entry()
}

fn Parser.end_entry(edit self) {
  line = @current.start.take() else return
  var pieces = replace(edit @current.pieces, [])
  has_key = match pieces {
    [:value(_), :equals, ..] | [:value(:word(_) | :quoted(_)), :value(:block(_))] => true
    else => false
  }

  var key: Value? = none
  if has_key and pieces.remove(0) is :value(name) {
    key = name
    if pieces.first() is some(:equals) { _ = pieces.remove(0) }
  }

  value = @only_value(line, pieces)
  @current.entries.push(Entry { line, key, value })
}

fn Parser.only_value(edit self, line: Line, take pieces: List<Piece>) -> Value {
  if pieces.any(piece => piece is :value(:broken)) { return :broken }
  is_alone = pieces.size == 1
  match pieces.pop() {
    some(:value(value)) if is_alone => return value
    none => @refuse(line, "there's no value after the =")
    else => @refuse(
      line,
      `expected one name and one value, so put a comma between entries, `
        + `and quotes around text that has = { } or " in it`,
    )
  }

  :broken
}
