// Where a method's included files come from.
import grants
import system { FileKind }

// Why an included file's contents can't be had.
pub data Unavailable { why: Text }

// This is a trait, and not a variant, so that a caller who only reads from memory needs no grant.
pub trait Folder {
  read(edit self, name: Str) -> List<u8> fails Unavailable

  // Returns none if there's nothing of that name, or the grant doesn't cover it.
  kind_of(edit self, name: Str) -> FileKind? fails Unavailable
}

// `room` is how many more bytes may be read. `kinds` saves asking the disk about a name twice.
pub data Granted { grant: read grants.Readable, room: Int, kinds: Map<Text, FileKind?> = Map() }

pub Granted is Folder {
  fn read(edit self, name: Str) -> List<u8> fails Unavailable {
    contents = @grant.read(name, @room) catch error {
      fail Unavailable {
        why: if error.reason is :too_large {
          "it's over max_bytes, or the folder's size limit"
        } else {
          error.unquoted()
        },
      }
    }

    @room -= contents.size
    contents
  }

  fn kind_of(edit self, name: Str) -> FileKind? fails Unavailable {
    if @kinds.get(name) is some(known) { return known }
    kind = kind_on_disk(@grant, name)
    @kinds[name] = kind
    kind
  }
}

// A grant of single files covers no folder, and itself refuses to read through a link.
fn kind_on_disk(grant: grants.Readable, name: Str) -> FileKind? fails Unavailable uses files.read {
  found = grant.stat(name) catch error {
    if error.reason is :denied | :not_folder | :invalid { return none }
    fail Unavailable { why: error.unquoted() }
  }

  found?.kind
}

// A method that's read from memory has this in place of a folder.
pub data Absent {}

pub Absent is Folder {
  fn read(edit self, _name: Str) -> List<u8> fails Unavailable {
    fail Unavailable { why: "this method wasn't loaded from a folder" }
  }

  fn kind_of(edit self, _name: Str) -> FileKind? fails Unavailable { none }
}
