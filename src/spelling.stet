// Tells whether two refused items are written alike, so that a Set or a Map counts them once.
import decimal { Unbounded }
import ./tokens
import ./tree { Value }

// Returns text that's the same for two values if they only differ in their layout, their quotes,
// the order of their names or how a number is spelled. Returns none if some of it couldn't be
// parsed.
// allow(deep-input): once includes are expanded, no value nests over max_nesting deep.
pub fn of(value: Value) -> Text? {
  :block(entries) = value else {
    text = try value.text()
    return if Unbounded.read(text) is some(number) { "{number}" } else { tokens.quote(text) }
  }

  var parts = List<Text>(), overrides = Map<Text, List<Text>>()
  for index, entry in entries {
    spelled = match entry.role {
      :written | :slip(_) | :lost_entries => try of(entry.value)
      :waiting_cells(cells) if not cells.is_empty() => copy cells
      :waiting_cells(_) | :hidden_field | :waiting_field => continue  // There's nothing to spell.
    }

    name = if entry.key is some(key) { try of(key) } else { "#{index}" }
    if entry.is_override() {
      overrides.get_or_insert(name, []).push(spelled)
    } else {
      parts.push("{name} = {spelled}")
    }
  }

  // A field's overrides stay in order, since the last one wins.
  for name, values in overrides { parts.push("override {name} = {values.join(" = ")}") }
  "\{{parts.sorted().join(", ")}}"
}
