// Splits one line into tokens. No token goes on to the next line, so a mistake can't either.
import scan

pub type Token =
  | open
  | close
  | comma
  | equals
  | word(Text)  // Text without quotes, which may have spaces inside it.
  | quoted(Text)
  | bad(why: Text, text: Text)  // What can't be a token.

pub const blanks = ascii_set(" \t\r\u{b}\u{c}")
const word_ends = ascii_set(`{},="#`)
const quote_or_escape = ascii_set(`"\`)

pub const lone_cr = "lines have to end with LF or CR LF, and not CR alone"
pub const not_utf8 = "this isn't UTF-8, so save the file in that encoding"

// A file whose lines end with CR alone is one line here, which a comment could swallow whole.
pub fn has_lone_cr(line: [u8]) -> Bool { line.trim_end().has('\r') }

pub fn split(line: [u8]) -> List<Token> {
  text = line.utf8_lossy()
  if has_lone_cr(line) { return [:bad(lone_cr, text)] }

  is_damaged = line.utf8() is none
  var input = scan.new(text), tokens = List<Token>()
  while next_token(edit input) is some(token) {
    decreases input.remaining()

    tokens.push(match token {
      :word(written) | :quoted(written) if is_damaged and written.contains("\u{fffd}") =>
        :bad(not_utf8, written)
      else => token
    })
  }

  tokens
}

// Returns none at the end of the line, or at a comment.
fn next_token(edit input: scan.Scanner) -> Token? {
  claim if result is not none { input.remaining() < (old input).remaining() }

  input.skip_while(blanks)
  if input.is_at_end() or input.eat("#") { return none }
  if input.eat(`{`) { return :open }
  if input.eat(`}`) { return :close }
  if input.eat(",") { return :comma }
  if input.eat("=") { return :equals }
  if input.eat(`"`) { return rest_of_quoted(edit input) }
  word(edit input)
}

fn word(edit input: scan.Scanner) -> Token {
  require input.rest.size > 0 and not word_ends.has(input.rest[0])
  claim input.remaining() < (old input).remaining()

  var text = ""
  loop {
    text.add(input.eat_until_one_of(word_ends))
    if not text.ends_with(" ") and not text.ends_with("\t") and input.eat("#") {
      text.push('#')
    } else if starts_with_joining_comma(input.rest) and input.eat(",") {
      text.push(',')
    } else {
      break
    }
  }

  // "1,5" could be one number or two, and "N,N-dimethyl" one name or two.
  if text.has(',') {
    return :bad(
      "{quote(text.trim_end())} has a comma with no space after it, so add a space, "
        + "use a decimal point, or put the text in quotes",
      text,
    )
  }

  :word(copy text.trim_end())
}

fn starts_with_joining_comma(rest: Str) -> Bool {
  rest.starts_with(",")
    and rest.get(1) is some(next)
    and not blanks.has(next)
    and next is not '}' | ','
}

fn rest_of_quoted(edit input: scan.Scanner) -> Token {
  claim input.remaining() <= (old input).remaining()

  var text = "", has_bad_escape = false
  loop {
    text.add(input.eat_until_one_of(quote_or_escape))
    if input.eat(`"`) { break }
    if not input.eat(`\`) { return :bad("a quote isn't closed on its line", text) }
    if escaped(edit input) is some(char) { text.push_char(char) } else { has_bad_escape = true }
  }

  if has_bad_escape {
    return :bad(`in quotes, a \ has to start one of \\ \" \n \t or \uXXXX`, text)
  }

  :quoted(text)
}

// Reads what follows a backslash.
fn escaped(edit input: scan.Scanner) -> Char? {
  claim input.remaining() <= (old input).remaining()

  match try input.next() {
    '\\' => '\\'
    '"' => '"'
    'n' => '\n'
    't' => '\t'
    'u' => {
      digits = try input.rest.slice(0, 4)
      code = try digits.parse_digits(16)
      _ = input.eat(digits)
      Char.of(code)
    }
    else => none
  }
}

// Returns text for a message, in quotes only if it could break the line or upset a terminal.
pub fn shown(text: Str) -> Text {
  if text.chars.any(char => char.is_unsafe_to_print()) { quote(text) } else { text }
}

// Returns `text` in quotes, as a file has it. That's also safe to show on a terminal.
pub fn quote(text: Str) -> Text {
  var quoted = `"`
  for char in text.chars {
    match char {
      '\\' | '"' => quoted.add("\\{char}")
      '\n' => quoted.add(`\n`)
      '\t' => quoted.add(`\t`)
      _ if char.is_unsafe_to_print() and Int(char) <= 0xffff => quoted.add(`\u` + Int(char).hex(4))
      else => quoted.push_char(char)
    }
  }

  quoted + `"`
}
