// What a type's values are made of. A table needs that before any value is read, since its place
// and its headings are checked even if it has no rows.
import ./tree { Value }
import ./units { Unit }

pub type Shape =
  | word(Unit?)
  | record(List<Member>)
  | tuple(List<Member>)
  // These are just the cases that hold something.
  | variant(List<Member>)
  // A List, a Set or an array.
  | items(Shape)
  | map(key: Shape, value: Shape)
  | optional(Shape)
  // An optional of an optional.
  | braces(Shape)
  // A part's shape is put off until it's needed, since a type may contain itself.
  | later(fn() -> Shape)
  // That of an entry that the type has no place for, and that will be refused for it.
  | unknown

// A field, a case or one of a tuple's values, whose name is empty.
pub data Member { name: Text, shape: Shape, is_required: Bool = false }

// A case's one value stands alone, and several go in a block.
pub fn of_case(take values: List<Member>) -> Shape {
  if values is [only] { return only.shape }
  if values.any(value => value.name.is_empty()) { :tuple(values) } else { :record(values) }
}

// Returns the shape of a value that's written out, which is never `later` or `optional`.
pub fn Shape.written(self) -> Shape {
  shape = if self is :later(find) { find() } else { copy self }
  match take shape {
    :optional(:later(find)) => find()
    other => other
  }
}

// Returns the parts that have names.
pub fn Shape.members(self) -> [Member] {
  if self is :record(members) | :variant(members) { members } else { [] }
}

// Returns the fields of the records, if a table belongs in a block of this shape.
pub fn Shape.row_members(self) -> List<Member>? {
  :items(:later(find)) = self else return none
  if find() is :record(members) { members } else { none }
}

// Returns the shape of what's left of a block after `count` entries. A case may name just some of
// its values, and those can come in any order.
pub fn Shape.after(self, count: Size) -> Shape {
  :tuple(members) = self else return self
  passed = min(count, members.size)
  :tuple(members[passed..] + members[..passed].filter(member => not member.name.is_empty()))
}

// Returns the shape of what's left of a block after a slip, where a tuple's values have no places.
pub fn Shape.after_slip(self) -> Shape {
  :tuple(members) = self else return self
  :tuple(members.map(member => {
    if member.name.is_empty() { Member { ..member, shape: :unknown } } else { member }
  }))
}

// Returns the shape of an entry's key, in a block of this shape.
pub fn Shape.of_key(self) -> Shape {
  if self is :map(key, _) { key } else { :unknown }
}

// Returns the shape of the value of the entry at `index`, in a block of this shape.
pub fn Shape.of_value(self, key: Value?, index: Int) -> Shape {
  match self {
    :tuple(members) if key is none => members.get(index)?.shape else :unknown
    :record(members) | :variant(members) | :tuple(members) =>
      members.first_where(member => key?.text() == member.name)?.shape else :unknown
    :items(item) | :braces(item) if key is none => item
    :map(_, value) if key is not none => value
    else => :unknown
  }
}
