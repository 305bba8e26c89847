// Paths on the simulated machine. They're bytes, since a program may put anything in its memory.

must not panic

// Returns the one spelling of a path: absolute, with no ".", ".." or empty part. The machine has no
// links, so this needs no look at its disk.
pub fn resolve(working_folder: [u8], path: [u8]) -> List<u8> {
  proved require is_resolved(working_folder)
  claim is_resolved(result)

  // It names the place that following the path a part at a time would lead to.
  spec start = if path.starts_with("/") { [] } else { names_in(working_folder) }
  claim names_in(result) == follow(start, path.parts('/'))

  // A path that's already resolved stays as it is.
  claim if is_resolved(path) { result == path } by {
    if is_resolved(path) {
      follow_names([], names_in(path))
      has_one_spelling(result, path)
    }
  }

  var resolved = List<u8>()
  if not path.starts_with("/") and working_folder != "/".bytes { resolved.extend(working_folder) }
  for name in path.split('/') {
    invariant resolved.parts('/')[0].is_empty()
    invariant every part in resolved.parts('/')[1..] { is_name(part) }
    invariant follow(resolved.parts('/')[1..], _rest.remaining()) == follow(start, path.parts('/'))

    if name == "..".bytes {
      proof last_part_dropped(resolved)
      resolved.truncate(resolved.find_last('/') else 0)  // The root is its own parent.
    } else if not name.is_empty() and name != ".".bytes {
      proof parts_join(resolved, '/', name)
      resolved.push('/')
      resolved.extend(name)
    }
  }

  if resolved.is_empty() { resolved.push('/') }
  resolved
}

pub spec fn is_resolved(path: [u8]) -> Bool {
  path.starts_with("/") and every name in names_in(path) { is_name(name) }
}

spec fn is_name(part: [u8]) -> Bool {
  not part.is_empty() and part != ".".bytes and part != "..".bytes
}

// The names that lead from the root to an absolute path.
spec fn names_in(path: [u8]) -> List<List<u8>> {
  if path == "/".bytes { [] } else { path.parts('/')[1..] }
}

// Where the parts of a path lead from `place`. Both places are given by their names from the root.
spec fn follow(place: [List<u8>], parts: [List<u8>]) -> List<List<u8>> {
  decreases parts.size

  part = parts.first() else return place
  if part == "..".bytes { return follow(place[..max(place.size - 1, 0)], parts[1..]) }
  follow(if is_name(part) { place + [part] } else { place }, parts[1..])
}

// No place has two spellings, so comparing resolved paths is comparing places.
pub proof fn has_one_spelling(a: [u8], b: [u8]) {
  require is_resolved(a), is_resolved(b)
  claim (a == b) == (names_in(a) == names_in(b))

  parts_rejoin(a, a.parts('/'), "/")
  parts_rejoin(b, b.parts('/'), "/")
}

proof fn follow_names(place: [List<u8>], names: [List<u8>]) {
  require every name in names { is_name(name) }
  claim follow(place, names) == place + names

  if names.first() is some(name) { follow_names(place + [name], names[1..]) }
}

proof fn last_part_dropped(path: [u8]) {
  claim if path.find_last('/') is some(slash) {
    path.parts('/') == path[..slash].parts('/') + [path[slash + 1..]]
  } else {
    path.parts('/') == [path]
  }
}

// Returns the folder that holds a path, with its final slash. The root has none, and nor does a
// target that isn't a path, such as "pipe".
pub fn folder_of(path: [u8]) -> [u8]? {
  claim (result is none) == (not path.has('/') or path.last() == '/')
  claim if result is some(folder) {
    path.starts_with(folder) and folder.last() == '/' and not path[folder.size..].has('/')
  }

  end = (try path.find_last('/')) + 1
  if end < path.size { path[..end] } else { none }
}

// Whether a path is inside a folder, at any depth. The folder is given with its final slash.
pub fn is_below(path: [u8], folder: [u8]) -> Bool {
  folder.last() == '/' and path.size > folder.size and path.starts_with(folder)
}

const plain_bytes = ascii_set_where(c => c.is_letter() or c.is_digit() or "/._-+=@:~".has(c))

// Writes a name as one word, with %XX for any unusual byte. So a name can't pass for a wildcard, a
// comment or another line of a policy, and can't send control codes to a terminal.
pub fn show(name: [u8]) -> Text {
  claim every byte in result { byte is '!'..='~' and byte is not '#' | '*' | '"' }
  claim result.bytes.percent_decoded(false) == some(name)
  claim if name.ends_with("/") { result.ends_with("/") } by { last_slash_is_kept(name) }

  name.percent_encode(plain_bytes)
}

proof fn last_slash_is_kept(name: [u8]) {
  claim if name.ends_with("/") { name.percent_encoded(plain_bytes, false).ends_with("/") }

  if name.size > 1 { last_slash_is_kept(name[1..]) }
}
