// The entries and values that a file or a table is parsed into, and that a record is read from.
import ./source { Line }
import ./units { Unit }

// How deep blocks and includes may nest, so that no file can overflow the stack.
pub const max_nesting = 100

// How many blocks and includes are around an entry.
pub type Depth = Int where 0 <= it <= max_nesting

pub type Value =
  | word(Text)
  | quoted(Text)
  | block(List<Entry>)
  // A word whose unit has been checked, and its number in the field's own unit.
  | amount(number: Text, unit: Unit, written: Text)
  // `include NAME`, which is replaced before any value is read.
  | include(Text)
  // The key `override NAME`, which is only read in a record's block. If the name has no quotes, the
  // key could also be one plain word.
  | override(name: Text, as_word: Text?)
  // There's no value, because of a problem that has been reported. Reading it reports nothing more.
  | broken

// `key = value`, or a value alone.
pub data Entry { line: Line, key: Value?, value: Value, role: Role = :written }

// What an entry stands for. All but the first two are stand-ins, which hold the place of something
// that has to wait until a problem is mended. A stand-in's value is always `broken`.
pub type Role =
  // Just one entry of a file or a table, even if it's empty or has no value.
  | written
  // An entry with text in it that couldn't be parsed, and that may hide other entries.
  | slip(unparsed: Text)
  // Any number of entries that couldn't be read, such as those of a failed include.
  | lost_entries
  // The field that the key names, which a slip may give or override. The rules that mention it
  // wait.
  | hidden_field
  // The field that the key names, in a table whose column for it is missing or was refused.
  | waiting_field
  // A row's cells under refused headings, which may be all that tells it from another row.
  | waiting_cells(spelling: Text)

pub fn stand_in(take role: Role, line: Line, take key: Value? = none) -> Entry {
  Entry { line, key, value: :broken, role }
}

// Says whether there's no telling how many entries this one stands for.
pub fn Entry.may_be_several(self) -> Bool { @role is :slip(_) | :lost_entries }

// Says whether there's no telling what this entry was meant for, since neither a name nor a
// nameless value can be read in it. So `a = 1,5` isn't a gap, and an empty entry is.
pub fn Entry.is_gap(self) -> Bool {
  match @role {
    :written | :slip(_) => @key is some(:broken) or (@key is none and @value is :broken)
    :lost_entries => true
    :hidden_field | :waiting_field | :waiting_cells(_) => false
  }
}

// Says whether this takes the place of an earlier entry for its field, and so isn't a duplicate.
pub fn Entry.supersedes(self) -> Bool { @is_override() or @role is :hidden_field }

pub fn Entry.is_override(self) -> Bool { @key is some(:override(_, _)) }

pub fn Value.text(self) -> Str? {
  match self {
    :word(text) | :quoted(text) | :amount(text, _, _) | :override(text, _) => text
    :block(_) | :include(_) | :broken => none
  }
}
