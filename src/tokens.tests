test "a word keeps the spaces inside it" {
  expect split("  tolerance=5 ppm  ") == [:word("tolerance"), :equals, :word("5 ppm")]
}

test "an adduct's name needs no quotes" {
  expect split(`{ [M+H]+, [M+Na]+,}`)
    == [:open, :word("[M+H]+"), :comma, :word("[M+Na]+"), :comma, :close]
}

test "a # starts a comment, unless it's in a word or in quotes" {
  expect split(`CC#N "a # b" # "c`) == [:word("CC#N"), :quoted("a # b")]
  expect split("# only a comment").is_empty()
}

test "a comma with no space after it is refused, and not guessed at" {
  expect split(each("1,5 ppm", "N,N-dimethyl", "[M+H]+,[M+Na]+")) is [:bad(_, _)]
}

test "bad quotes are one bad token" {
  expect split(each(`"open`, `"a\"`, `"a\`, `"C:\data"`, `"\u12"`, `"\ud800"`)) is [:bad(_, _)]
  expect split(`"\q", b`) is [:bad(_, _), :comma, :word(_)]
}

test "bytes that aren't UTF-8 are refused in a value, and allowed in a comment" {
  micro: [u8; 1] = [0xb5]
  expect split(concat(["5 ", micro, "s"])) is [:bad(_, _)]
  expect split(concat(["5 s # not ", micro, "s"])) == [:word("5 s")]
}

test quote {
  "a\"b\\c"         => `"a\"b\\c"`
  "\n\t\r\u{1b}[0m" => `"\n\t\u000d\u001b[0m"`
}

test "any text reads back from its quotes" (text: Text) {
  expect split(quote(text)) == [:quoted(text)]
}

test "a CR can't hide lines in a comment, and stray blanks aren't an empty word" {
  expect split("# Adducts\r[M+H]+\r") is [:bad(_, _)]
  expect split(each("\r", "\u{c}", " \u{b}\r")).is_empty()
}
