import ./source

test "a problem prints its file, its line and the way to its field" {
  lines = source.lines_of("a.method", "one\ntwo\n")
  top = Place { line: lines[0] }
  charge = top.of_field("adducts", lines[0]).of_item(1, lines[1]).of_field("charge", lines[1])
  expect "{top.problem(:syntax, "is wrong")}" == "a.method:1: is wrong"
  expect "{charge.problem(:wrong_type, "is wrong")}" == "a.method:2: adducts[2].charge: is wrong"
}
