// Finds what a block's slips may hide, so that it waits, and isn't blamed for them.
import ./shapes { Member, Shape }
import ./tree { Entry }

// Collects a block's entries in order. Once a tuple has a slip or has lost some entries, nobody can
// tell which places its later values have. So those get no shape, and are never read.
pub type Block {
  pub readonly shape: Shape,
  pub readonly entries: List<Entry> = [],
  has_lost_count: Bool = false,
}

pub fn Block.new(take shape: Shape) -> Block { Block { shape } }

pub fn Block.add(edit self, take entry: Entry) {
  if @has_lost_count and entry.key is none {
    @entries.push(Entry { ..entry, value: :broken })
    return
  }

  if @shape is :tuple(_) and entry.may_be_several() {
    @has_lost_count = true
    @shape = @shape.after_slip()
  }

  @entries.push(entry)
}

pub fn Block.add_all(edit self, take entries: List<Entry>) {
  if @shape is not :tuple(_) { return @entries.append(entries) }
  for entry in take entries { @add(entry) }
}

// Returns the entries that stand for whatever is hidden in a block of this shape. They go at its
// end, where they move no value and make no field a duplicate.
pub fn stand_ins(entries: [Entry], shape: Shape) -> List<Entry> {
  claim every entry in result {
    entry.key is none | some(:word(_)) and entry.value is :broken
  }

  var found = List<Entry>()
  for index, entry in entries {
    text = unread_text(entry, index, shape) else continue
    if may_hide_entries(text, index, shape) { found.push(tree.stand_in(:lost_entries, entry.line)) }

    :record(members) | :tuple(members) = shape else continue
    for name in names_in(text, members) {
      found.push(tree.stand_in(:hidden_field, entry.line, key: :word(name)))
    }
  }

  found
}

// Returns the names of the fields that stand-ins are for.
pub fn hidden_fields(entries: [Entry]) -> List<Text> {
  entries.filter_map(entry => {
    if entry.role is :hidden_field and entry.key is some(:word(name)) { copy name } else { none }
  })
}

// Returns the text in an entry that nothing will read. That's a slip's, or a value that has no name
// where one is due, such as `end 12 min`.
fn unread_text(entry: Entry, index: Int, shape: Shape) -> Str? {
  from entry

  if entry.role is :slip(text) { return text }
  :record(members) | :tuple(members) = shape else return none
  if entry.key is none and members.get(index)?.name != "" { entry.value.text() } else { none }
}

// Says whether the slip at `index` may hold entries that can't be told by a field's name.
fn may_hide_entries(text: Str, index: Int, shape: Shape) -> Bool {
  words_in(text).has("include") or match shape {
    :items(_) => true
    :map(_, _) => text.has('=') or text.has('{')
    :tuple(members) => any at, member in members { at >= index and member.name.is_empty() }
    else => false
  }
}

fn names_in(text: Str, members: [Member]) -> List<Text> {
  names = members.map(member => member.name).filter(name => not name.is_empty())

  // The slip may be in the middle of a name, as in `max_"charge`, whose pieces come with a space.
  closed_up = text.replace(` "`, "").replace(",", "")
  words = words_in(text) + words_in(closed_up)

  // A name may have run into the value before it, as in `start = 1 minend = 12 min`.
  run_on = text.split_inclusive('=')
    .filter_map(part => words_in(try part.strip_suffix("=")).last())
    .filter(word => not names.has(word))
  names.filter(name => words.has(name) or run_on.any(word => word.ends_with(name)))
}

const not_in_names = ascii_set_where(c => c is not 'a'..='z' | 'A'..='Z' | '0'..='9' | '_')

fn words_in(text: Str) -> List<Str> {
  from text

  text.split_in(not_in_names).filter(word => not word.is_empty())
}
