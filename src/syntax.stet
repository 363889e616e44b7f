// Turns a file's lines into a tree of entries, knowing nothing of the caller's record. This finds
// where each entry and block ends, and grammar.stet says what the entry is. It carries on after a
// mistake, so that the rest of the file is still checked.
import ./braces
import ./encoding
import ./grammar { Draft, Piece }
import ./problems { Place, Problem }
import ./source { Line }
import ./tokens { Token }
import ./tree { Entry, Value }

// The file, or a block in it that's still open. Its next entry is the `draft`, which begins at
// `start`. If it `is_unsure`, its { is in a slip, so its entries are dropped.
type Level {
  opened: Line,
  is_unsure: Bool = false,
  entries: List<Entry> = [],
  start: Line? = none,
  draft: Draft = Draft {},
}

type Parser {
  current: Level,
  outer: List<Level> = [],
  guess: braces.Guess,
  problems: List<Problem> = [],
}

pub fn parse(lines: [Line], edit problems: List<Problem>) -> List<Entry> {
  claim terminates

  first = lines.first() else return []
  if encoding.is_utf16(first.bytes()) {
    problems.push(Place { line: first }.problem(:syntax, encoding.utf16))
    return [tree.stand_in(:lost_entries, first)]
  }

  rows = lines.map(line => tokens.split(encoding.without_mark(line.bytes())))
  var parser = Parser { current: Level { opened: first }, guess: braces.Guess(rows) }
  for index, row in take rows { parser.add_line(lines[index], index, row) }
  while not parser.outer.is_empty() { parser.abandon_block() }
  problems.append(parser.problems)
  parser.current.entries
}

fn Parser.add_line(edit self, line: Line, index: Int, take row: List<Token>) {
  first = row.first() else return
  while not @outer.is_empty()
      and @current.entries.last() is some(last)
      and @guess.abandon_before(line, first, last.line) {
    @abandon_block()
  }

  var is_entry_due = true
  for at, token in take row {
    // Skipping an empty entry would move the values after it.
    if is_entry_due and token is :comma {
      @refuse(line, "there's nothing before this comma, so remove it or write `none`")
      @add_piece(line, :bad(""))
    }

    is_entry_due = token is :comma | :open
    if (token.opens() or token.closes()) and not @guess.accept(token, line, (index, at)) {
      @add_unpaired(line, token)
    } else {
      @add_token(line, token)
    }
  }

  @end_entry()
}

fn Parser.refuse(edit self, line: Line, take message: Text) {
  @problems.push(Place { line }.problem(:syntax, message))
}

fn Parser.add_token(edit self, line: Line, take token: Token) {
  match token {
    :word(text) => @add_piece(line, :value(:word(text)))
    :quoted(text) => @add_piece(line, :value(:quoted(text)))
    :equals => @add_piece(line, :equals)
    :comma => @end_entry()
    :open => @open_block(Level { opened: line })
    :close => @close_block()
    :bad(flaw, text) => {
      @refuse(line, flaw.explain(text))
      @add_piece(line, :bad(text))
    }
    :unsure_open(_) => {
      @current.draft.unparsed.add(`{`)
      @open_block(Level { opened: line, is_unsure: true })
    }
    :unsure_close(after) => {
      @close_block()
      if not tokens.ends_entry(after) { @add_piece(line, :bad("")) }
      @add_text_after_close(after)
    }
  }
}

// An unsure brace is never blamed, and is taken for text instead.
fn Parser.add_unpaired(edit self, line: Line, brace: Token) {
  match brace {
    :unsure_open(after) => @current.draft.unparsed.add("\{{after}")
    :unsure_close(after) => @add_text_after_close(after)
    else => @refuse(line, `this } has no { to close`)
  }
}

fn Parser.add_text_after_close(edit self, after: Str) {
  more = after.trim_chars(tokens.separators)
  if not more.is_empty() { @current.draft.unparsed.add(" {more} ") }
}

fn Parser.add_piece(edit self, line: Line, take piece: Piece) {
  if @current.start is none { @current.start = line }
  @current.draft.pieces.push(piece)
}

fn Parser.open_block(edit self, take inner: Level) { @outer.push(replace(edit @current, inner)) }

fn Parser.close_block(edit self) {
  claim @outer.size < (old @outer).size

  @end_entry()
  parent = @outer.pop() else panic("no block is open")
  Level { opened, is_unsure, entries, .. } = replace(edit @current, parent)
  if not is_unsure { @add_piece(opened, :value(:block(entries))) }
}

fn Parser.abandon_block(edit self) {
  claim @outer.size < (old @outer).size

  @refuse(copy @current.opened, `this { is never closed`)
  @close_block()
  @end_entry()
}

fn Parser.end_entry(edit self) {
  line = @current.start.take() else return
  draft = replace(edit @current.draft, Draft {})
  @current.entries.push(draft.into_entry(line, edit @problems))
}
