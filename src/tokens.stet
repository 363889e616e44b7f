// Splits one line into tokens. No token goes on to the next line, so a mistake can't either.
import scan
import ./encoding

pub type Token =
  | open
  | close
  | comma
  | equals
  | word(Text)  // Text without quotes, which may have spaces inside it.
  | quoted(Text)
  | bad(flaw: Flaw, text: Text)  // What can't be a token.
  // A brace in a bad token that takes in the rest of its line, so that it may just be text. Each
  // has what follows it, up to the next.
  | unsure_open(Text)
  | unsure_close(Text)

pub type Flaw = lone_cr | not_utf8 | unclosed_quote | bad_escape | joining_comma

// Says what's wrong with a bad token that has this text.
pub fn Flaw.explain(self, text: Str) -> Text {
  match self {
    :lone_cr => encoding.lone_cr
    :not_utf8 => encoding.not_utf8
    :unclosed_quote => "a quote isn't closed on its line"
    :bad_escape => `in quotes, a \ has to start one of \\ \" \n \t or \uXXXX`
    :joining_comma =>
      "{quote(text.trim_end())} has a comma with no space after it, so add a space, "
        + "use a decimal point, or put the text in quotes"
  }
}

pub fn Token.opens(self) -> Bool { self is :open | :unsure_open(_) }

pub fn Token.closes(self) -> Bool { self is :close | :unsure_close(_) }

// Says whether the text after an unsure } would end the entry that its block is in.
pub fn ends_entry(after: Str) -> Bool {
  after.trim_chars(separators).is_empty() or after.trim_start().starts_with(",")
}

pub const blanks = ascii_set(" \t\r\u{b}\u{c}")
const word_ends = ascii_set(`{},="#`)
const braces = ascii_set(`{}`)
pub const separators = ascii_set(", \t\r\u{b}\u{c}")
const quote_or_escape = ascii_set(`"\`)

pub fn split(line: [u8]) -> List<Token> {
  text = line.utf8_lossy()
  if encoding.has_lone_cr(line) { return unsplit(:lone_cr, text) }

  is_damaged = not encoding.is_utf8(line)
  var input = scan.new(text), tokens = List<Token>()
  while next_token(edit input) is some(token) {
    decreases input.remaining()

    tokens.push(match token {
      :word(written) | :quoted(written) if is_damaged and encoding.has_replacement(written) =>
        :bad(:not_utf8, written)
      else => token
    })
  }

  if tokens.last() is some(:bad(:unclosed_quote, _)) {
    tokens.truncate(find_unclosed(tokens))
    var again = scan.new(text)
    for _ in tokens { _ = next_token(edit again) }
    tokens.append(unsplit(:unclosed_quote, again.rest))
  }

  tokens
}

// Returns the index of the token whose quote isn't closed. That's the last one, unless an earlier
// quote took the wrong partner, as in `a = "x, b = "y"`, which shows by its running into other
// text.
fn find_unclosed(tokens: [Token]) -> Size {
  require not tokens.is_empty()

  for index, token in tokens {
    if token is not :quoted(_) { continue }
    match (tokens[..index].last(), tokens.get(index + 1)) {
      (_, some(:word(_) | :quoted(_) | :bad(_, _) | :open)) => return index
      (some(:word(before)), _) if before is not "override" | "include" => return index
      else => {}
    }
  }

  tokens.size - 1
}

// Refuses the rest of a line. Its braces are kept, since they may be partners of others.
fn unsplit(flaw: Flaw, text: Str) -> List<Token> {
  var input = scan.new(text), tokens: List<Token> = [:bad(flaw, text)]
  _ = input.eat_until_one_of(braces)
  while input.next() is some(brace) {
    decreases input.remaining()

    following = input.eat_until_one_of(braces)
    is_comment = following.trim_start_chars(separators).starts_with("#")
    after: Text = if is_comment { "" } else { following }
    tokens.push(if brace == '{' { :unsure_open(after) } else { :unsure_close(after) })
    if is_comment { break }
  }

  tokens
}

// Returns none at the end of the line, or at a comment.
fn next_token(edit input: scan.Scanner) -> Token? {
  claim if result is not none { input.remaining() < (old input).remaining() }

  input.skip_while(blanks)
  if input.is_at_end() or input.eat("#") { return none }
  if input.eat(`{`) { return :open }
  if input.eat(`}`) { return :close }
  if input.eat(",") { return :comma }
  if input.eat("=") { return :equals }
  if input.eat(`"`) { return rest_of_quoted(edit input) }
  word(edit input)
}

fn word(edit input: scan.Scanner) -> Token {
  require input.rest.size > 0 and not word_ends.has(input.rest[0])
  claim input.remaining() < (old input).remaining()

  var text = ""
  loop {
    text.add(input.eat_until_one_of(word_ends))
    if not text.ends_with(" ") and not text.ends_with("\t") and input.eat("#") {
      text.push('#')
    } else if starts_with_joining_comma(input.rest) and input.eat(",") {
      text.push(',')
    } else {
      break
    }
  }

  // "1,5" could be one number or two, and "N,N-dimethyl" one name or two.
  if text.has(',') { return :bad(:joining_comma, text) }
  :word(copy text.trim_end())
}

fn starts_with_joining_comma(rest: Str) -> Bool {
  rest.starts_with(",")
    and rest.get(1) is some(next)
    and not blanks.has(next)
    and next is not '}' | ','
}

fn rest_of_quoted(edit input: scan.Scanner) -> Token {
  claim input.remaining() <= (old input).remaining()

  var text = "", has_bad_escape = false
  loop {
    text.add(input.eat_until_one_of(quote_or_escape))
    if input.eat(`"`) { break }
    if not input.eat(`\`) { return :bad(:unclosed_quote, text) }
    if escaped(edit input) is some(char) { text.push_char(char) } else { has_bad_escape = true }
  }

  if has_bad_escape { return :bad(:bad_escape, text) }
  :quoted(text)
}

// Reads what follows a backslash.
fn escaped(edit input: scan.Scanner) -> Char? {
  claim input.remaining() <= (old input).remaining()

  match try input.next() {
    '\\' => '\\'
    '"' => '"'
    'n' => '\n'
    't' => '\t'
    'u' => {
      digits = try input.rest.slice(0, 4)
      code = try digits.parse_digits(16)
      _ = input.eat(digits)
      Char.of(code)
    }
    else => none
  }
}

// Returns text for a message, in quotes only if it could break the line or upset a terminal.
pub fn shown(text: Str) -> Text {
  if text.chars.any(char => char.is_unsafe_to_print()) { quote(text) } else { text }
}

// Returns `text` in quotes, as a file has it. That's also safe to show on a terminal.
pub fn quote(text: Str) -> Text {
  var quoted = `"`
  for char in text.chars {
    match char {
      '\\' | '"' => quoted.add("\\{char}")
      '\n' => quoted.add(`\n`)
      '\t' => quoted.add(`\t`)
      _ if char.is_unsafe_to_print() and Int(char) <= 0xffff => quoted.add(`\u` + Int(char).hex(4))
      else => quoted.push_char(char)
    }
  }

  quoted + `"`
}
