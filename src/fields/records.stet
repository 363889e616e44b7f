// Records and tuples.
part of fields

every record of Field is Field {
  fn build(entries: [Entry], place: Place, edit problems: List<Problem>) -> Self? fails Unmet {
    var parts = List<Part>()
    for part in Self { parts.push(Part { name: part.name, index: part.index }) }

    // Cells that wait aren't strays, since their headings have been refused already.
    if records.waiting_cells_in(entries) is some(cells) { parts.push(cells) }
    records.refuse_strays(parts, entries, place, edit problems)

    // Every field is read before any is unwrapped, so that one problem doesn't hide the next.
    var slots = Each<Self, Optional> {
      for part<F> => read_part<F>(parts[part.index], part.default(), entries, place, edit problems)
    }

    Self { for part => try slots[part].take() }
  }

  // Says that the entry at `index` is for one of the fields, and isn't a duplicate.
  spec fn has_place_for(entries: [Entry], index: Int) -> Bool {
    for part in Self {
      field = Part { name: part.name, index: part.index }
      if field.is_rightly_given_by(entries, index) { return true }
    }

    false
  }

  fn read(value: Value, place: Place, edit problems: List<Problem>) -> Self? {
    // No entry is passed over, unless it's one whose problem has been reported already.
    claim if result is not none and problems.size == (old problems).size {
      value is :block(entries)
        and every index, entry in entries { entry.is_gap() or has_place_for(entries, index) }
    }

    entries = try entries_of(value, place, edit problems)
    var unmet: Int? = none
    built = build(entries, place, edit problems) catch Unmet(failure) {
      unmet = failure.rule
      none
    }

    // A row that has cells still to be checked has no value, or it could be called a repeat.
    if built is not none {
      return if records.waiting_cells_in(entries) is none { built } else { none }
    }

    var names: List<Str> = copy Self.facts.skipped
    for part in Self { names.push(part.name) }
    hidden = slips.hidden_fields(entries)
    for broken in rules.broken(
      Self.facts.rules,
      names,
      hidden,
      unmet,
      path => Self.measure(value, path),
    ) {
      problems.push(
        records.place_of_rule(broken.fields, entries, place).problem(:unmet_rule, broken.message)
      )
    }

    none
  }

  fn write(self, depth: Int) -> Written fails WriteError {
    inner = printer.inside(depth)
    var rows = List<Row>()
    for part in Self { rows.push(write_part(part.name, self[part], inner)) }
    :block(rows)
  }

  fn form() -> Form { :block }

  fn shape() -> Shape {
    var members = List<Member>()
    for part<F> in Self { members.push(member<F>(part.name, part.has_default)) }
    if Self.facts.is_tuple { :tuple(members) } else { :record(members) }
  }

  fn measure(value: Value, path: [Str]) -> Measure? {
    :block(entries) = value else return none
    [step, ..] = path else return none

    // There's no telling which position a tuple's value has if some were lost.
    if Self.facts.is_tuple and records.has_gap(entries) { return none }
    for part<F> in Self {
      if step != if Self.facts.is_tuple { "{part.index}" } else { part.name } { continue }
      given = Part { name: part.name, index: part.index }.final_entry_in(entries)
      if given is some(entry) { return measure<F>(entry.value, path[1..]) }
      if not records.has_gap(entries) { return measure_default(try part.default(), path[1..]) }
    }

    none
  }
}

fn read_part<T: Field>(
  part: Part,
  take default: T?,
  entries: [Entry],
  record: Place,
  edit problems: List<Problem>,
) -> T? {
  claim problems.size >= (old problems).size
  claim if part.has_duplicate(entries) { problems.size > (old problems).size }

  given = part.entries_in(entries)
  [first, ..] = given else {
    if records.has_gap(entries) { return none }
    if default is not none { return default }
    place = part.place_in(record, record.line)
    if T.form() is :optional { return read<T>(:word("none"), place, edit problems) }
    problems.push(place.problem(:missing_field, "is missing"))
    return none
  }

  // Every value is checked, even one that's replaced.
  var found = read<T>(first.value, part.place_in(record, first.line), edit problems)
  for done, again in given[1..] {
    invariant problems.size > (old problems).size or every at in 1..=done { given[at].supersedes() }

    place = part.place_in(record, again.line)
    if again.supersedes() {
      found = read<T>(again.value, place, edit problems)
    } else {
      problems.push(place.problem(:duplicate, "is already given at {first.line}"))
      _ = read<T>(again.value, place, edit problems)
    }
  }

  found
}
