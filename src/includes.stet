// Replaces each `include` with the entries of the file that it names, and limits how deep they
// nest.
import ./folders { Folder, Unavailable }
import ./overrides
import ./paths
import ./problems { Kind, Place, Problem }
import ./shapes { Shape }
import ./sheets
import ./slips
import ./source { Line }
import ./syntax
import ./tables
import ./tokens
import ./tree { Depth, Entry, Value }

// `open_files` are those that are being read, from the method file inward.
type Expander<F: Folder> {
  folder: F,
  open_files: List<Text> = [],
  readings: Int = 0,
  problems: List<Problem> = [],
}

// Says that no entry is an include, in these or in any block of their keys and values, and that
// those blocks nest at most `room` deep.
spec fn are_expanded(entries: [Entry], room: Int) -> Bool {
  decreases (max(room, 0), 1)

  every entry in entries {
    entry.value is not :include(_)
      and is_expanded(entry.value, room)
      and if entry.key is some(key) { is_expanded(key, room) } else { true }
  }
}

spec fn is_expanded(value: Value, room: Int) -> Bool {
  decreases (max(room, 0), 0)

  if value is :block(entries) { room > 0 and are_expanded(entries, room - 1) } else { true }
}

proof fn more_room_is_enough(entries: [Entry], room: Int) {
  require are_expanded(entries, room)
  decreases max(room, 0)
  claim are_expanded(entries, room + 1)

  prove every entry in entries {
    is_expanded(entry.value, room + 1)
      and if entry.key is some(key) { is_expanded(key, room + 1) } else { true }
  } by {
    if entry.value is :block(inner) { more_room_is_enough(inner, room - 1) }
    if entry.key is some(:block(inner)) { more_room_is_enough(inner, room - 1) }
  }
}

// Parses a method file, and all that it includes. Here and below, `shape` is that of the block that
// the entries go in, which matters to a table, an override or a slip.
pub fn parse(
  lines: [Line],
  shape: Shape,
  take folder: any Folder,
  edit problems: List<Problem>,
) -> List<Entry> {
  claim are_expanded(result, tree.max_nesting)

  var expander = Expander { folder }
  entries = expander.file(lines, shape.written(), 0)
  problems.append(expander.problems)
  with_stand_ins(entries, shape.written())
}

// What a slip hides is only known once a block has the entries of all its files.
fn with_stand_ins(take entries: List<Entry>, shape: Shape) -> List<Entry> {
  var whole = entries
  whole.append(slips.stand_ins(whole, shape))
  whole
}

// allow(deep-input): `depth` never passes max_nesting.
fn Expander.file(edit self, lines: [Line], shape: Shape, depth: Depth) -> List<Entry> {
  decreases 4 * (tree.max_nesting - depth) + 4
  claim are_expanded(result, tree.max_nesting - depth)

  first = lines.first() else return []
  @open_files.push(copy first.file())

  entries = @entries(syntax.parse(lines, edit @problems), shape, depth)
  _ = @open_files.pop()
  entries
}

fn Expander.entries(
  edit self,
  take entries: List<Entry>,
  shape: Shape,
  depth: Depth,
) -> List<Entry> {
  decreases 4 * (tree.max_nesting - depth) + 3
  claim are_expanded(result, tree.max_nesting - depth)

  var block = slips.Block(shape)
  for entry in take entries {
    if entry.value is :include(name) {
      rest = block.shape.after(block.entries.size)
      block.add_all(@included(entry.line, name, rest, depth) catch problem {
        [@refuse(entry.line, :include, "can't include {tokens.quote(name)}: {problem.why}")]
      })
    } else {
      block.add(@entry(entry, block.entries.size, block.shape, depth))
    }
  }

  block.entries
}

// Reports a problem, and returns the stand-in for what's lost by it.
fn Expander.refuse(edit self, line: Line, kind: Kind, take message: Text) -> Entry {
  @problems.push(Place { line }.problem(kind, message))
  tree.stand_in(:lost_entries, line)
}

// Expands the key and the value of the entry that goes at `index`.
fn Expander.entry(edit self, take entry: Entry, index: Size, shape: Shape, depth: Depth) -> Entry {
  decreases 4 * (tree.max_nesting - depth) + 2
  claim if (old entry).value is not :include(_) { are_expanded([result], tree.max_nesting - depth) }

  Entry { line, key: written_key, value, role } = take entry
  key = overrides.key_in(shape, written_key) catch _ {
    return @refuse(line, :syntax, "only a record's field can be overridden")
  }

  inner = if value is :block(_) { shape.of_value(key, index) } else { Shape.unknown }
  Entry {
    line,
    key: if take key is some(written) {
      @value(written, line, shape.of_key(), depth)
    } else {
      none
    },
    value: @value(value, line, inner, depth),
    role,
  }
}

const too_deep = "blocks and includes can only be nested {tree.max_nesting} deep"

fn Expander.value(edit self, take value: Value, line: Line, shape: Shape, depth: Depth) -> Value {
  decreases 4 * (tree.max_nesting - depth) + 1
  claim is_expanded(result, tree.max_nesting - depth)
  claim if result is :include(_) { (old value) is :include(_) }

  match take value {
    :block(_) if depth >= tree.max_nesting => {
      @problems.push(Place { line }.problem(:syntax, too_deep))
      :broken
    }
    :block(entries) => {
      written = shape.written()
      :block(with_stand_ins(@entries(entries, written, depth + 1), written))
    }
    other => other
  }
}

fn Expander.included(edit self, line: Line, name: Str, shape: Shape, depth: Depth) -> List<Entry>
    fails Unavailable {
  decreases 4 * (tree.max_nesting - depth) + 1
  claim if succeeds { are_expanded(result, tree.max_nesting - depth) }

  file = paths.resolve(line.file(), name, edit @folder)
  separator = sheets.separator_of(file)
  row_members = shape.row_members()
  if separator is not none and row_members is none and shape is not :unknown {
    fail Unavailable { why: "a table belongs in a list, a set or an array of records" }
  }

  if @open_files.has(file) { fail Unavailable { why: "it would include itself" } }
  if depth >= tree.max_nesting { fail Unavailable { why: too_deep } }
  @readings += 1
  lines = source.lines_of(file, @folder.read(file), @readings)
  entries = if separator is some(between) {
    sheet = sheets.parse(lines, between, edit @problems) else return []

    // The entry around it will be refused.
    members = row_members else return [tree.stand_in(:lost_entries, line)]

    // This holds the rows to the same limit on nesting as typed ones.
    @entries(tables.entries(sheet, members, edit @problems), :unknown, depth + 1)
  } else {
    @file(lines, shape, depth + 1)
  }

  proof more_room_is_enough(entries, tree.max_nesting - depth - 1)
  entries
}
