// Variants. A case that holds nothing is its name. Any other is `{ name = value }`, where several
// values go in a block, as a record's do.
part of fields

type BadValue { index: Int }

every variant of Field is Field {
  // Says that the entry names a case, which has a place for all that the entry holds.
  spec fn has_place_for(chosen: Entry) -> Bool {
    for case in Self {
      if chosen.key?.text() != case.name { continue }
      if case.size <= 1 { return case.size == 1 }
      :block(entries) = chosen.value else return false
      return every index, entry in entries {
        entry.is_gap() or case_has_place_for(case.index, entries, index)
      }
    }

    false
  }

  spec fn case_has_place_for(chosen: Int, entries: [Entry], index: Int) -> Bool {
    for case in Self {
      for part in case {
        field = Part { name: part.name, index: part.index }
        if case.index == chosen and field.is_rightly_given_by(entries, index) { return true }
      }
    }

    false
  }

  fn read(value: Value, place: Place, edit problems: List<Problem>) -> Self? {
    // No entry is passed over, unless it's one whose problem has been reported already.
    claim if result is not none and problems.size == (old problems).size {
      if value is :block(entries) { entries is [chosen] and has_place_for(chosen) }
    }

    read_around_gaps(value, whole => read_case(whole, place, edit problems))
  }

  // Finds the case that the value names, and reads what it holds.
  fn read_case(value: Value, place: Place, edit problems: List<Problem>) -> Self? {
    claim problems.size >= (old problems).size
    claim if result is not none and problems.size == (old problems).size {
      if value is :block(entries) { entries is [chosen] and has_place_for(chosen) }
    }

    for case in Self {
      if case.size == 0 {
        if value.text() == case.name { return case { for _ => panic("the case holds nothing") } }
      } else if value is :block([entry]) and entry.key?.text() == case.name {
        here = place.of_field(case.name, entry.line)
        if case.size > 1 {
          return read_values(case.index, entry.value, here, edit problems)
        }

        return case { for _<F> => try read<F>(entry.value, here, edit problems) }
      }
    }

    problems.push(tables.several_cases(value, place) else wrong_type(choices(), value, place))
    none
  }

  fn choices() -> Text {
    var written = List<Text>()
    for case in Self {
      written.push(if case.size == 0 { copy case.name } else { "\{ {case.name} = … }" })
    }

    written.join(" or ")
  }

  // Reads the block of a case that holds several values. `chosen` is that case's index.
  fn read_values(chosen: Int, value: Value, place: Place, edit problems: List<Problem>) -> Self? {
    claim problems.size >= (old problems).size
    claim if result is not none and problems.size == (old problems).size {
      value is :block(entries) and every index, entry in entries {
        entry.is_gap() or case_has_place_for(chosen, entries, index)
      }
    }

    if value is :broken { return none }
    entries = try entries_of(value, place, edit problems)
    var parts = List<Part>()
    for case in Self {
      if case.index != chosen { continue }
      for part in case { parts.push(Part { name: part.name, index: part.index }) }
      records.refuse_strays(parts, entries, place, edit problems)
      return ({
        case {
          for part<F> => read_part<F>(parts[part.index], none, entries, place, edit problems)
            else fail BadValue { index: part.index }
        }
      }) catch BadValue(bad) {
        check_values_after(bad.index, chosen, entries, place, edit problems)
        return none
      }
    }

    panic("the chosen case is one of this type's")
  }

  // Building a case stops at its first bad value, but the later ones may have problems too.
  fn check_values_after(
    bad: Int,
    chosen: Int,
    entries: [Entry],
    place: Place,
    edit problems: List<Problem>,
  ) {
    claim problems.size >= (old problems).size

    for case in Self {
      for part<F> in case {
        if case.index != chosen or part.index <= bad { continue }
        later = Part { name: part.name, index: part.index }
        _ = read_part<F>(later, none, entries, place, edit problems)
      }
    }
  }

  fn shape() -> Shape {
    var cases = List<Member>()
    for case in Self {
      var values = List<Member>()
      for part<F> in case { values.push(member<F>(part.name, has_default: false)) }
      if case.size > 0 {
        cases.push(Member { name: case.name, shape: shapes.of_case(values) })
      }
    }

    :variant(cases)
  }

  fn write(self, depth: Int) -> Written fails WriteError {
    match self {
      for case(values) => {
        if case.size == 0 { return printer.word(case.name) }
        inner = printer.inside(depth)
        var rows = List<Row>()
        for part in case {
          if case.size == 1 { return :block([write_part(case.name, values[part], inner)]) }
          rows.push(write_part(part.name, values[part], printer.inside(inner)))
        }

        :block([Row { key: :word(case.name), value: :block(rows) }])
      }
    }
  }
}
