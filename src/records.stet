// Pairs a block's entries with a record's fields.
import ./problems { Place, Problem }
import ./source { Line }
import ./syntax { Entry, Value }
import ./tokens

// A record's field, or one of the values of a tuple or a case. One with no name goes by its index.
pub data Part { name: Str, index: Size }

fn Part.is_given_by(self, entry: Entry, index: Int) -> Bool {
  if @name.is_empty() { entry.key is none and index == @index } else { entry.key?.text() == @name }
}

// Says that the entry at `index` gives this part, and is an override if an earlier one does too.
pub spec fn Part.is_rightly_given_by(self, entries: [Entry], index: Int) -> Bool {
  entry = entries.get(index) else return false
  @is_given_by(entry, index)
    and (entry.key is some(:override(_))
      or every at in 0..index { not @is_given_by(entries[at], at) })
}

pub spec fn Part.has_duplicate(self, entries: [Entry]) -> Bool {
  any at, entry in entries {
    @is_given_by(entry, at) and not @is_rightly_given_by(entries, at)
  }
}

spec fn Part.is_overridden_after(self, entries: [Entry], index: Int) -> Bool {
  any at, entry in entries {
    at > index and @is_given_by(entry, at) and entry.key is some(:override(_))
  }
}

// Returns the entries that give this part. Each after the first is an override or a mistake.
pub fn Part.entries_in(self, entries: [Entry]) -> List<read Entry> {
  from entries
  claim if @has_duplicate(entries) {
    any at in 1..result.size { not result[at].is_override() }
  }

  var found = List<read Entry>()
  for index, entry in entries {
    invariant every at in 0..index {
      if @is_given_by(entries[at], at) { found.size > 0 }
    }

    if @is_given_by(entry, index) { found.push(entry) }
  }

  found
}

// Returns the entry whose value this part ends up with.
pub fn Part.final_entry_in(self, entries: [Entry]) -> read Entry? {
  from entries

  // That's its last override, or else the first entry that gives it.
  claim (result is none) == every at, entry in entries { not @is_given_by(entry, at) }
  claim every index, entry in entries {
    if @is_rightly_given_by(entries, index) and not @is_overridden_after(entries, index) {
      result is some(final) and identical(final, entry)
    }
  }

  var final: read Entry? = none
  for index, entry in entries {
    if @is_given_by(entry, index) and (final is none or entry.is_override()) { final = entry }
  }

  final
}

pub fn Part.place_in(self, record: Place, line: Line) -> Place {
  if @name.is_empty() { record.of_item(@index, line) } else { record.of_field(@name, line) }
}

// Says whether part of a block was too broken to read, so that nobody can tell what it lacks.
pub fn has_gap(entries: [Entry]) -> Bool { entries.any(is_gap) }

pub fn is_gap(entry: Entry) -> Bool {
  entry.key is some(:broken) or (entry.key is none and entry.value is :broken)
}

// Returns a block of the entries that aren't gaps, or none if there aren't any.
pub fn without_gaps(entries: [Entry]) -> Value? {
  others = entries.filter(entry => not is_gap(entry))
  if others.is_empty() { none } else { :block(others) }
}

// Leaves out the entry that stands for a row's cells under refused headings, if there is one.
pub fn without_waiting(entries: [Entry]) -> [Entry] {
  last = entries.last() else return entries
  if last.key is none and last.value is :waiting(_) { entries[..entries.size - 1] } else { entries }
}

// Refuses each entry that isn't for one of the parts. A misspelled name mustn't be ignored, since
// its field would then get its default.
pub fn refuse_strays(parts: [Part], entries: [Entry], place: Place, edit problems: List<Problem>) {
  claim problems.size >= (old problems).size
  claim if problems.size == (old problems).size {
    every index, entry in entries {
      is_gap(entry) or any part in parts { part.is_given_by(entry, index) }
    }
  }

  for index, entry in entries {
    if is_gap(entry) or parts.any(part => part.is_given_by(entry, index)) { continue }
    here = Place { ..place, line: entry.line }
    names = parts.map(part => part.name).filter(name => not name.is_empty())
    problems.push(
      if names.is_empty() {
        here.problem(
          :unknown_field,
          "expected just {parts.size.with_noun("value", "values")}, with no names",
        )
      } else if entry.key?.text() is some(name) {
        here.problem(
          :unknown_field,
          "{tokens.quote(name)} isn't a field here, where there's {names.join(", ")}",
        )
      } else {
        here.problem(:syntax, "expected a field, as in `name = value`")
      }
    )
  }
}

// A record's rule is cited at the first of the fields at fault that the file gives.
pub fn place_of_rule(fields: [Text], entries: [Entry], record: Place) -> Place {
  for name in fields {
    if Part { name, index: 0 }.final_entry_in(entries) is some(entry) {
      return record.of_field(name, entry.line)
    }
  }

  record
}
