// Optionals.
part of fields

// If T has a `none` of its own, its value goes in braces to tell the two apart.
Optional<T: Field> is Field {
  fn read(value: Value, place: Place, edit problems: List<Problem>) -> T?? {
    claim if result is not none and T.form() is :optional and value is :block(entries) {
      have_no_keys(entries) and entries.size == 1
    }

    if value is :word("none") { return some(none) }
    if T.form() is not :optional { return some(some(try read<T>(value, place, edit problems))) }
    inner = read_around_gaps(value, whole => read_in_braces<T>(whole, place, edit problems))
    some(some(try inner))
  }

  fn form() -> Form { :optional }

  fn shape() -> Shape {
    if T.form() is :optional { :braces(:later(shape<T>)) } else { :optional(:later(shape<T>)) }
  }

  fn write(self, depth: Int) -> Written fails WriteError {
    some(value) = self else return :word("none")
    if T.form() is not :optional { return write(value, depth) }
    :block([Row { value: write(value, printer.inside(depth)) }])
  }
}

fn read_in_braces<T: Field>(value: Value, place: Place, edit problems: List<Problem>) -> T? {
  claim problems.size >= (old problems).size
  claim if result is not none { value is :block([entry]) and entry.key is none }

  if value is :block([entry]) and entry.key is none {
    return read<T>(entry.value, Place { ..place, line: entry.line }, edit problems)
  }

  problems.push(wrong_type(`none or { a value }`, value, place))
  none
}
