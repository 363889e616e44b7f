// Pairs a block's entries with the names of a record's fields.
import ./problems { Place, Problem }
import ./syntax { Entry }
import ./tokens

// Returns the entries that give this field. There's more than one only by mistake.
pub fn entries_for(name: Str, entries: [Entry]) -> List<read Entry> {
  var found = List<read Entry>()
  for entry in entries {
    if entry.key?.text() == name { found.push(entry) }
  }

  found
}

// Says whether part of a block was too broken to read, so that nobody can tell what it lacks.
pub fn has_gap(entries: [Entry]) -> Bool {
  entries.any(entry => entry.key is some(:broken) or (entry.key is none and entry.value is :broken))
}

// Refuses each entry that isn't for one of the fields. A misspelled name mustn't be ignored, since
// its field would then get its default.
pub fn refuse_strays(names: [Str], entries: [Entry], place: Place, edit problems: List<Problem>) {
  for entry in entries {
    if has_gap([entry]) { continue }
    here = Place { ..place, line: entry.line }
    if entry.key?.text() is not some(_) {
      problems.push(here.problem(:syntax, "expected a field, as in `name = value`"))
    } else if entry.key?.text() is some(name) and not names.has(name) {
      message = "{tokens.quote(name)} isn't a field here, where there's {names.join(", ")}"
      problems.push(here.problem(:unknown_field, message))
    }
  }
}
