// Works out which file an include names.
import ./folders { Folder, Unavailable }
import ./tokens

// The grant would refuse such a name too, but less clearly.
const outside = Unavailable { why: "it's outside the method folder" }

// Returns the name, in the granted folder, of what the file `including` calls `name`. That's worked
// out from the names alone, so it fails wherever a link would lead the disk somewhere else.
pub fn resolve(including: Str, name: Str, edit folder: any Folder) -> Text fails Unavailable {
  if folder.kind_of(including) is some(:link) {
    fail Unavailable {
      why: "{tokens.quote(including)} is a link, so use the file that it leads to by its own name",
    }
  }

  if name.starts_with("/") { fail outside }
  may_step_back = name.contains("..")
  var path = including.split('/').list()
  _ = path.pop()

  // How many steps come before one that leads to nothing. There's no link past that, and asking
  // about each of a long name's steps would be slow.
  var dead_end: Int? = none
  for step in name.split('/') {
    match step {
      "" | "." => {}
      ".." => {
        if path.is_empty() { fail outside }
        if dead_end is none and folder.kind_of(path.join("/")) is some(:link) {
          fail Unavailable {
            why: "its .. steps back out of {tokens.quote(path.join("/"))}, which is a link",
          }
        }

        _ = path.pop()
        if dead_end == path.size { dead_end = none }
      }
      else => {
        path.push(step)
        if may_step_back and dead_end is none and folder.kind_of(path.join("/")) is none {
          dead_end = path.size - 1
        }
      }
    }
  }

  path.join("/")
}
