// Pairs a block's entries with a record's fields.
import ./problems { Place, Problem }
import ./source { Line }
import ./tokens
import ./tree { Entry, Value }

// A record's field, or one of the values of a tuple or a case. One with no name goes by its index.
pub data Part { name: Str, index: Size }

fn Part.is_given_by(self, entry: Entry, index: Int) -> Bool {
  if @name.is_empty() { entry.key is none and index == @index } else { entry.key?.text() == @name }
}

// Only an override may give a field again, or the stand-in for one that a slip may hide.
spec fn may_give_again(entry: Entry) -> Bool {
  entry.key is some(:override(_, _)) or entry.role is :hidden_field
}

// Says that the entry at `index` gives this part, and isn't a duplicate.
pub spec fn Part.is_rightly_given_by(self, entries: [Entry], index: Int) -> Bool {
  entry = entries.get(index) else return false
  @is_given_by(entry, index)
    and (may_give_again(entry) or every at in 0..index { not @is_given_by(entries[at], at) })
}

pub spec fn Part.has_duplicate(self, entries: [Entry]) -> Bool {
  any at, entry in entries {
    @is_given_by(entry, at) and not @is_rightly_given_by(entries, at)
  }
}

spec fn Part.is_overridden_after(self, entries: [Entry], index: Int) -> Bool {
  any at, entry in entries {
    at > index and @is_given_by(entry, at) and may_give_again(entry)
  }
}

// Returns the entries that give this part. Each after the first supersedes it, or is a mistake.
pub fn Part.entries_in(self, entries: [Entry]) -> List<read Entry> {
  from entries
  claim if @has_duplicate(entries) {
    any at in 1..result.size { not result[at].supersedes() }
  }

  var found = List<read Entry>()
  for index, entry in entries {
    invariant every at in 0..index {
      if @is_given_by(entries[at], at) { found.size > 0 }
    }

    if @is_given_by(entry, index) { found.push(entry) }
  }

  found
}

// Returns the entry whose value this part ends up with.
pub fn Part.final_entry_in(self, entries: [Entry]) -> read Entry? {
  from entries

  // That's its last override, or else the first entry that gives it.
  claim (result is none) == every at, entry in entries { not @is_given_by(entry, at) }
  claim every index, entry in entries {
    if @is_rightly_given_by(entries, index) and not @is_overridden_after(entries, index) {
      result is some(final) and identical(final, entry)
    }
  }

  var final: read Entry? = none
  for index, entry in entries {
    if @is_given_by(entry, index) and (final is none or entry.supersedes()) { final = entry }
  }

  final
}

pub fn Part.place_in(self, record: Place, line: Line) -> Place {
  if @name.is_empty() { record.of_item(@index, line) } else { record.of_field(@name, line) }
}

// Says whether part of a block was too broken to read, so that nobody can tell what it lacks.
pub fn has_gap(entries: [Entry]) -> Bool { entries.any(entry => entry.is_gap()) }

// Returns the part that a row's waiting cells give, if it has any.
pub fn waiting_cells_in(entries: [Entry]) -> Part? {
  Part { name: "", index: try entries.find_where(entry => entry.role is :waiting_cells(_)) }
}

// Refuses each entry that isn't for one of the parts. A misspelled name mustn't be ignored, since
// its field would then get its default.
pub fn refuse_strays(parts: [Part], entries: [Entry], place: Place, edit problems: List<Problem>) {
  claim problems.size >= (old problems).size
  claim if problems.size == (old problems).size {
    every index, entry in entries {
      entry.is_gap() or any part in parts { part.is_given_by(entry, index) }
    }
  }

  for index, entry in entries {
    if entry.is_gap() or parts.any(part => part.is_given_by(entry, index)) { continue }
    here = Place { ..place, line: entry.line }
    names = parts.map(part => part.name).filter(name => not name.is_empty())
    problems.push(
      if names.is_empty() {
        here.problem(
          :unknown_field,
          "expected just {parts.size.with_noun("value", "values")}, with no names",
        )
      } else if entry.key?.text() is some(name) {
        here.problem(
          :unknown_field,
          "{tokens.quote(name)} isn't a field here, where there's {names.join(", ")}",
        )
      } else {
        here.problem(:syntax, "expected a field, as in `name = value`")
      }
    )
  }
}

// A record's rule is cited at the first of the fields at fault that the file gives.
pub fn place_of_rule(fields: [Text], entries: [Entry], record: Place) -> Place {
  for name in fields {
    if Part { name, index: 0 }.final_entry_in(entries) is some(entry) {
      return record.of_field(name, entry.line)
    }
  }

  record
}
