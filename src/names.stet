// Paths on the simulated machine. They're bytes, since a program may put anything in its memory.

must not panic

// Returns the one spelling of a path: absolute, with no ".", ".." or empty part. The machine has no
// links, so this needs no look at its disk. `working_folder` has to be spelled that way already.
pub fn resolve(working_folder: [u8], path: [u8]) -> List<u8> {
  var resolved = List<u8>()
  if not path.starts_with("/") and working_folder != "/".bytes { resolved.extend(working_folder) }
  for name in path.split('/') {
    if name == "..".bytes {
      resolved.truncate(resolved.find_last('/') else 0)  // The root is its own parent.
    } else if not name.is_empty() and name != ".".bytes {
      resolved.push('/')
      resolved.extend(name)
    }
  }

  if resolved.is_empty() { resolved.push('/') }
  resolved
}

// Returns the folder that holds a path, with its final slash. The root has none, and nor does a
// target that isn't a path, such as "pipe".
pub fn folder_of(path: [u8]) -> [u8]? {
  claim (result is none) == (not path.has('/') or path.last() == '/')
  claim if result is some(folder) {
    path.starts_with(folder) and folder.last() == '/' and not path[folder.size..].has('/')
  }

  end = (try path.find_last('/')) + 1
  if end < path.size { path[..end] } else { none }
}

const plain_bytes = ascii_set_where(c => c.is_letter() or c.is_digit() or "/._-+=@:~".has(c))

// Writes a name as one word, with %XX for any unusual byte. So a name can't pass for a wildcard, a
// comment or another line of a policy, and can't send control codes to a terminal.
pub fn show(name: [u8]) -> Text { name.percent_encode(plain_bytes) }
