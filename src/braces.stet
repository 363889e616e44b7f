// Decides which of a file's braces have no partner. Blaming the wrong one would put good lines in
// the wrong block, so this guesses from the indentation, which means nothing if they all pair up.
import ./source { Line, indent }
import ./tokens { Token }

// It has to be given each of the file's braces, in order. `open` has the innermost block last.
pub type Guess { unpaired: Unpaired, as_written: Set<Position>, open: List<Block> = [] }

// How many braces that have no partner are still to be found.
type Unpaired { opening: Int = 0, closing: Int = 0 }

// If a block `is_as_written`, there's no guessing at its braces, or at any inside it.
type Block { opened: Line, is_as_written: Bool }

// `rows` has the tokens of each line.
pub fn Guess.new(rows: [List<Token>]) -> Guess {
  unpaired = count_unpaired(rows)
  if unpaired == Unpaired {} { return Guess { unpaired, as_written: Set() } }
  Guess { unpaired, as_written: blocks_as_written(rows) }
}

// Takes the next brace, and says whether it really opens or closes a block.
pub fn Guess.accept(edit self, brace: Token, line: Line, position: Position) -> Bool {
  is_paired = not @is_unpaired(brace, line)
  match (brace.opens(), is_paired) {
    (true, true) => {
      is_as_written = @as_written.has(position) or @open.last()?.is_as_written == true
      @open.push(Block { opened: line, is_as_written })
    }
    (false, true) => _ = @open.pop()
    (true, false) => @unpaired.opening -= 1
    (false, false) => @unpaired.closing -= 1
  }

  is_paired
}

// A sure { is always accepted, since only the lines after it can show that it isn't closed. An
// unsure brace is the first to be suspected, as it may just be text.
fn Guess.is_unpaired(self, brace: Token, line: Line) -> Bool {
  if brace.opens() { return brace is :unsure_open(_) and @unpaired.opening > 0 }
  block = @open.last() else return true
  if @unpaired.closing <= 0 { return false }
  if brace is :unsure_close(after) {
    return not (block.is_as_written and tokens.ends_entry(after))
  }

  not block.is_as_written and indent(line) > indent(block.opened)
}

// Gives up on the innermost block if its } is missing before `line`, and says whether it did.
// `first` is that line's first token, and `last_entry` is where the block's last entry starts.
pub fn Guess.abandon_before(edit self, line: Line, first: Token, last_entry: Line) -> Bool {
  if @unpaired.opening <= 0 { return false }
  if @open.last()?.has_ended_before(line, first, last_entry) != true { return false }
  @unpaired.opening -= 1
  _ = @open.pop()
  true
}

fn Block.has_ended_before(self, line: Line, first: Token, last_entry: Line) -> Bool {
  is_indented = last_entry.number == @opened.number or indent(last_entry) > indent(@opened)
  if @is_as_written or not is_indented { return false }
  if first is :close { indent(line) < indent(@opened) } else { indent(line) <= indent(@opened) }
}

fn count_unpaired(rows: [List<Token>]) -> Unpaired {
  var unpaired = Unpaired {}
  for row in rows {
    for token in row {
      match token {
        _ if token.opens() => unpaired.opening += 1
        _ if not token.closes() => {}
        _ if unpaired.opening > 0 => unpaired.opening -= 1
        else => unpaired.closing += 1
      }
    }
  }

  unpaired
}

// A row's index, and a token's in that row.
pub type Position = (Int, Int)

// Returns the { of each block that has an entry after it on its line, and one before its matching }
// on that one. That's how a block is wrapped, so its indentation shows nothing.
fn blocks_as_written(rows: [List<Token>]) -> Set<Position> {
  var found = Set<Position>(), open = List<(Position, Bool)>()
  for index, row in rows {
    first = row.find_where(token => token is not :comma) else continue
    last = row.find_last_where(token => token is not :comma) else continue
    for at, token in row {
      if token.opens() { open.push(((index, at), at < last)) }
      if token.closes() and open.pop() is some((position, true)) and at > first {
        found.add(position)
      }
    }
  }

  found
}
