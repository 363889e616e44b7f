fn numbered(contents: [u8]) -> List<Text> {
  lines_of("a.method", contents).map(line => "{line} {line.bytes().utf8_lossy()}")
}

test "lines are numbered as an editor numbers them" {
  expect numbered("a\r\n\nb") == ["a.method:1 a", "a.method:2 ", "a.method:3 b"]
}

test "the last line ending doesn't start another line" {
  expect numbered("a\n") == ["a.method:1 a"]
  expect numbered("").is_empty()
}
