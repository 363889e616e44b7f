// The types that hold any number of values.
part of fields

// Each `read` here claims that what it returns has a place for every entry of its block.
spec fn have_no_keys(entries: [Entry]) -> Bool {
  every entry in entries { entry.key is none }
}

// Reads a Set's item or a Map's key. One that has any problem is no use for finding repeats, since
// what tells it from the others may be in an entry that was refused.
fn read_key<T: Field>(value: Value, place: Place, edit problems: List<Problem>) -> T? {
  claim problems.size >= (old problems).size

  earlier = problems.size
  key = read<T>(value, place, edit problems)
  if problems.size == earlier { key } else { none }
}

// Passes each item that can be read to `add`, and returns whether they all could.
fn read_items<T: Field>(
  entries: [Entry],
  place: Place,
  edit problems: List<Problem>,
  are_keys: Bool,
  add: fn(take T, Place) -> Problem?,
) -> Bool {
  claim if result { have_no_keys(entries) }

  var is_whole = true
  for index, entry in entries {
    here = place.of_item(index, entry.line)
    if entry.key is not none {
      problems.push(
        here.problem(
          :syntax,
          `a list's items have no names, so put a record's fields in { }, and text that has = in quotes`,
        )
      )
      is_whole = false
      continue
    }

    found = if are_keys {
      read_key<T>(entry.value, here, edit problems)
    } else {
      read<T>(entry.value, here, edit problems)
    }

    if take found is some(item) {
      if add(item, here) is some(problem) { problems.push(problem) }
    } else {
      is_whole = false
    }
  }

  is_whole
}

fn write_items<T: Field>(items: [T], depth: Int) -> Written fails WriteError {
  inner = printer.inside(depth)
  :block(items.map(item => Row { value: write(item, inner) }))
}

// Returns a block's entries if `path` asks for its size, and none of them may have been lost.
fn entries_to_count(value: Value, path: [Str]) -> [Entry]? {
  from value

  :block(entries) = value else return none
  if path is ["size"] and not records.has_gap(entries) { entries } else { none }
}

// Measures a Set or a Map, where a repeat counts once. `key_of` gives what mustn't be repeated.
fn measure_distinct<K: Field + Key + Copy>(
  value: Value,
  path: [Str],
  key_of: fn(Entry) -> Value?,
) -> Measure? {
  var keys = Set<K>(), refused = Set<Text>(), unknown = 0
  for entry in try entries_to_count(value, path) {
    var problems = List<Problem>()  // These are reported when the block itself is read.
    written = key_of(entry) else Value.broken
    if read_key<K>(written, Place { line: entry.line }, edit problems) is some(key) {
      keys.add(key)
    } else if spelling_of<K>(written) is some(spelled) {
      refused.add(spelled)
    } else {
      unknown += 1
    }
  }

  rules.count(keys.size + refused.size + unknown)
}

// What's refused has no value to compare, so it goes by what's written, in the type's own unit.
fn spelling_of<K: Field>(value: Value) -> Text? {
  found = measure<K>(value, []) else return spelling.of(value)
  if found.amount is some(:exact(number)) { "{number}" } else { found.written }
}

// Measures what can also be indexed by position.
fn measure_list<T: Field>(value: Value, path: [Str]) -> Measure? {
  :block(entries) = value else return none
  index = rules.index_in(try path.first())
    else return rules.count((try entries_to_count(value, path)).size)
  if records.has_gap(entries) { return none }
  measure<T>((try entries.get(index)).value, path[1..])
}

List<T: Field> is Field {
  fn read(value: Value, place: Place, edit problems: List<Problem>) -> List<T>? {
    claim if result is some(found) {
      value is :block(entries) and have_no_keys(entries) and found.size == entries.size
    }

    entries = try entries_of(value, place, edit problems)
    var items = List<T>()
    is_whole = read_items<T>(entries, place, edit problems, are_keys: false, (take item, _) => {
      items.push(item)
      none
    })

    if is_whole { items } else { none }
  }

  fn write(self, depth: Int) -> Written fails WriteError { write_items(self, depth) }

  fn form() -> Form { :block }

  fn shape() -> Shape { :items(:later(shape<T>)) }

  fn measure(value: Value, path: [Str]) -> Measure? { measure_list<T>(value, path) }
}

Set<T: Field + Key + Copy> is Field {
  fn read(value: Value, place: Place, edit problems: List<Problem>) -> Set<T>? {
    claim if result is not none { value is :block(entries) and have_no_keys(entries) }

    entries = try entries_of(value, place, edit problems)
    var items = Set<T>()
    is_whole = read_items<T>(entries, place, edit problems, are_keys: true, (take item, here) => {
      if items.has(item) { return here.problem(:duplicate, "is already in the set") }
      items.add(item)
      none
    })

    if is_whole { items } else { none }
  }

  fn write(self, depth: Int) -> Written fails WriteError { write_items(@keys(), depth) }

  fn form() -> Form { :block }

  fn shape() -> Shape { :items(:later(shape<T>)) }

  fn measure(value: Value, path: [Str]) -> Measure? {
    measure_distinct<T>(value, path, entry => if entry.key is none { entry.value } else { none })
  }
}

Map<K: Field + Key + Copy, V: Field> is Field {
  fn read(value: Value, place: Place, edit problems: List<Problem>) -> Map<K, V>? {
    claim if result is some(found) and problems.size == (old problems).size {
      value is :block(entries)
        and found.size == entries.size
        and every entry in entries { entry.key is not none }
    }

    entries = try entries_of(value, place, edit problems)

    // A key is remembered even if its value is refused, so that a repeat of it is still found.
    var slots = Map<K, V?>(), is_whole = true
    for index, entry in entries {
      invariant problems.size >= (old problems).size
      invariant if is_whole and problems.size == (old problems).size {
        slots.size == index and every earlier in entries[..index] { earlier.key is not none }
      }

      here = place.of_item(index, entry.line)
      written_key = entry.key else {
        if entry.value is not :broken {
          problems.push(here.problem(:syntax, "expected `key = value`"))
        }

        is_whole = false
        continue
      }

      key = read_key<K>(written_key, here, edit problems)
      item = read<V>(entry.value, here, edit problems)
      match take key {
        none => is_whole = false
        some(known) if slots.has(known) =>
          problems.push(here.problem(:duplicate, "its key is already given"))
        some(known) => slots[known] = item
      }
    }

    if not is_whole { return none }
    var map = Map<K, V>()
    spec keys = slots.keys()
    for key, slot in take slots {
      invariant map.size <= keys.size and map.keys() == keys[..map.size]

      map[key] = try slot
    }

    map
  }

  fn write(self, depth: Int) -> Written fails WriteError {
    inner = printer.inside(depth)
    :block(@map((key, value) => Row { key: write(key, inner), value: write(value, inner) }))
  }

  fn form() -> Form { :block }

  fn shape() -> Shape { :map(:later(shape<K>), :later(shape<V>)) }

  fn measure(value: Value, path: [Str]) -> Measure? {
    measure_distinct<K>(value, path, entry => entry.key)
  }
}

// An array is built from copies of its first item, so this stops the build if it has none.
const has_items<n>: Bool = check_has_items(n)

fn check_has_items(size: Int) -> Bool {
  if size > 0 { return true }
  fail Refused { message: "A method file can't hold an array of no items." }
}

Array<T: Field + Copy, n> is Field {
  fn read(value: Value, place: Place, edit problems: List<Problem>) -> [T; n]? {
    claim if result is not none {
      value is :block(entries) and have_no_keys(entries) and entries.size == n
    }

    _ = has_items<n>
    found = read<List<T>>(value, place, edit problems)
    if value is :block(entries) and entries.size != n and not records.has_gap(entries) {
      message = "expected {n.with_noun("item", "items")}, but found {entries.size}"
      problems.push(place.problem(:wrong_type, message))
    }

    items = try found
    if items.size != n { return none }
    var array = [try items.first(); n]
    for index, item in items { array[index] = item }
    array
  }

  fn write(self, depth: Int) -> Written fails WriteError { write_items(self, depth) }

  fn form() -> Form { :block }

  fn shape() -> Shape { :items(:later(shape<T>)) }

  fn measure(value: Value, path: [Str]) -> Measure? { measure_list<T>(value, path) }
}
