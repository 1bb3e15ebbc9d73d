// Reads from records/ and review/, whose contents are only made when they're first needed. Behind a
// link to a share that's down they look just as missing, and this tells the two apart.
import io

pub data Broken { message: Text }

// Returns none if the file hasn't been made yet. `above` are the folders that lead to it, from the
// top.
pub fn read(above: [Path], file: Path) -> List<u8>? {
  io.read(file) catch e {
    is_made = above.all(folder => is_there(folder, "/")) and is_there(file, "")
    if e.reason is :missing and not is_made { none } else { fail e }
  }
}

// Returns no names for a folder that hasn't been made yet, or for a file.
pub fn list_names(above: [Path], folder: Path) -> List<Text> {
  io.list_names(folder) catch e {
    is_made = above.all(outer => is_there(outer, "/")) and is_there(folder, "/")
    if (e.reason is :missing and not is_made) or e.reason is :not_folder { [] } else { fail e }
  }
}

// Fails with Broken for a link that can't be followed. `ending` follows its path in the message.
fn is_there(path: Path, ending: Str) -> Bool {
  if not io.exists(path) { return false }
  target = io.stat(path) catch e { fail Broken { message: e.unquoted() } }
  if target is none {
    fail Broken { message: "{path.display()}{ending} is a link that leads nowhere" }
  }

  true
}
