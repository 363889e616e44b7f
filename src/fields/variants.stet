// Variants. A case that holds nothing is its name. Any other is `{ name = value }`, where several
// values go in a block, as a record's do.
part of fields

fn no_case(choices: [Text], value: Value, place: Place) -> Problem {
  // A table has no blocks to speak of, and only makes a wrong one from the cells of several cases.
  if value is :block(entries) and sheets.is_in_table(place.line) {
    cases = entries.filter_map(entry => entry.key?.text()).join(" and ")
    return place.problem(:wrong_type, "can only be one case, but this row has cells for {cases}")
  }

  wrong_type(choices.join(" or "), value, place)
}

every variant of Field is Field {
  // Says that the entry names a case, which has a place for all that the entry holds.
  spec fn has_place_for(chosen: Entry) -> Bool {
    for case in Self {
      if chosen.key?.text() != case.name { continue }
      if case.size <= 1 { return case.size == 1 }
      :block(entries) = chosen.value else return false
      return every index, entry in entries {
        entry.is_gap() or case_has_place_for(case.index, entries, index)
      }
    }

    false
  }

  spec fn case_has_place_for(chosen: Int, entries: [Entry], index: Int) -> Bool {
    for case in Self {
      for part in case {
        field = Part { name: part.name, index: part.index }
        if case.index == chosen and field.is_rightly_given_by(entries, index) { return true }
      }
    }

    false
  }

  fn read(value: Value, place: Place, edit problems: List<Problem>) -> Self? {
    // No entry is passed over, unless it's one whose problem has been reported already.
    claim if result is not none and problems.size == (old problems).size {
      if value is :block(entries) { entries is [chosen] and has_place_for(chosen) }
    }

    // A gap may be the case or an extra entry, so only what's around it can be checked.
    if value is :block(entries) and records.has_gap(entries) {
      _ = build(try records.without_gaps(entries), place, edit problems)
      return none
    }

    build(value, place, edit problems)
  }

  fn build(value: Value, place: Place, edit problems: List<Problem>) -> Self? {
    claim problems.size >= (old problems).size
    claim if result is not none and problems.size == (old problems).size {
      if value is :block(entries) { entries is [chosen] and has_place_for(chosen) }
    }

    var choices = List<Text>()
    for case in Self {
      if case.size == 0 {
        if value.text() == case.name { return case { for _ => panic("the case holds nothing") } }
        choices.push(copy case.name)
        continue
      }

      choices.push("\{ {case.name} = … }")
      :block([entry]) = value else continue
      if entry.key?.text() != case.name { continue }
      here = place.of_field(case.name, entry.line)
      if case.size == 1 {
        return case { for _<F> => try read<F>(entry.value, here, edit problems) }
      }

      if entry.value is :broken { return none }

      entries = try entries_of(entry.value, here, edit problems)
      var parts = List<Part>()
      for part in case { parts.push(Part { name: part.name, index: part.index }) }
      records.refuse_strays(parts, entries, here, edit problems)
      return case {
        for part<F> => read_part<F>(parts[part.index], none, entries, here, edit problems) else {
          // The case can't be built now, but its other values may have problems too.
          for later<G> in case {
            if later.index > part.index {
              _ = read_part<G>(parts[later.index], none, entries, here, edit problems)
            }
          }

          return none
        }
      }
    }

    problems.push(no_case(choices, value, place))
    none
  }

  fn shape() -> Shape {
    var cases = List<Member>()
    for case in Self {
      var values = List<Member>()
      for part<F> in case { values.push(member<F>(part.name, has_default: false)) }
      if case.size > 0 {
        cases.push(Member { name: case.name, shape: shapes.of_case(values) })
      }
    }

    :variant(cases)
  }

  fn write(self, depth: Int) -> Written fails WriteError {
    match self {
      for case(values) => {
        if case.size == 0 { return printer.word(case.name) }
        inner = printer.inside(depth)
        var rows = List<Row>()
        for part in case {
          if case.size == 1 { return :block([write_part(case.name, values[part], inner)]) }
          rows.push(write_part(part.name, values[part], printer.inside(inner)))
        }

        :block([Row { key: :word(case.name), value: :block(rows) }])
      }
    }
  }
}
