// The simulated machine's disk, which is only in memory. Every path here is a resolved one.
import idmap { Id, IdMap }
import ./calls { Errno, Flags }

// A file lasts as long as it has a name or is open, and `holders` counts both. It's the run's own
// once the run has made it or emptied it.
pub type File { bytes: List<u8> = [], holders: Size = 1, is_own: Bool = true }

// How many bytes a run may add to the files' total size.
pub type Growth = Int where it >= 0, "can't be negative"

// A write would have passed the limit. That ends the run, so it isn't an error that a program sees.
pub data Full {}

pub type Disk {
  folders: Map<List<u8>, Set<List<u8>>>,  // The names in each folder, by its path.
  file_ids: Map<List<u8>, Id<File>> = Map(),
  files: IdMap<File> = IdMap(),
  size: Size = 0,
  max_size: i128? = none,  // There's none until a run starts.
}
  // The size is that of all the files, with a name or not, and it never passes the limit.
  claim @size == @files.values.sum(file => file.bytes.size)
  claim if @max_size is some(limit) { @size <= limit }

pub fn Disk.new() -> Disk { Disk { folders: Map.of_pairs([(copy "/".bytes, Set())]) } }

pub fn Disk.limit_growth(edit self, growth: Growth) {
  claim @size == old @size and @max_size is some(limit) and limit == @size + growth

  @max_size = i128(@size) + growth
}

// Returns a path's folder and its last name.
fn split(path: [u8]) -> ([u8], [u8]) {
  slash = path.find_last('/') else panic("a resolved path starts with a slash")
  (path[..max(slash, 1)], path[slash + 1..])
}

pub fn Disk.find_file(self, path: [u8]) -> Id<File> {
  @file_ids.get(path) else fail if @folders.has(path) { Errno.is_folder } else { Errno.missing }
}

pub fn Disk.names_in(self, path: [u8]) -> read Set<List<u8>> {
  @folders.get(path) else fail if @file_ids.has(path) { Errno.not_folder } else { Errno.missing }
}

pub fn Disk.contents(self, id: Id<File>) -> [u8] { @files.at(id).bytes }

pub fn Disk.has_own_file(self, path: [u8]) -> Bool {
  @file_ids.get(path) is some(id) and @files.at(id).is_own
}

// The caller has to `release` the file when it's closed.
pub fn Disk.open(edit self, path: [u8], flags: Flags) -> Id<File> {
  proved require path.size <= calls.max_string_size

  if flags.has(:exclusive) or (flags.has(:create) and not @has(path)) {
    @add_name(path)
    @file_ids[path] = @files.add(File {})
  }

  id = @find_file(path)
  edit file = @files.at(id)
  file.holders += 1
  if flags.has(:truncate) {
    @size -= file.bytes.size
    file.bytes = []
    file.is_own = true
  }

  id
}

pub fn Disk.release(edit self, id: Id<File>) {
  @files.at(id).holders -= 1
  if @files.at(id).holders == 0 {
    @size -= @contents(id).size
    _ = @files.remove(id)
  }
}

// If `offset` is past the end, the gap is filled with zeros.
pub fn Disk.write(edit self, id: Id<File>, offset: Size, bytes: [u8]) {
  // It's refused for lack of room only if it would pass the limit, and then nothing is written.
  claim if fails Full {
    @max_size is some(limit) and @size - @contents(id).size + offset + bytes.size > limit
  }

  claim if fails { identical(self, old self) }

  if bytes.is_empty() { return }
  end = offset + bytes.size
  if end > calls.max_result { fail Errno.too_long }  // stat couldn't report such a size.

  growth = max(end - @contents(id).size, 0)
  if @max_size is some(limit) and @size + growth > limit { fail Full {} }

  @size += growth
  edit file = @files.at(id)
  file.bytes.grow_to(end, 0)
  file.bytes[offset..end].copy_from(bytes)
}

pub fn Disk.unlink(edit self, path: [u8]) {
  @release(@find_file(path))
  @file_ids.swap_remove(path)
  @remove_name(path)
}

// Moves a file, and replaces any file that's at `target`. Folders can't be moved.
pub fn Disk.rename(edit self, source: [u8], target: [u8]) {
  proved require target.size <= calls.max_string_size

  id = @find_file(source)
  if source == target { return }
  if @has(target) { @unlink(target) }
  @add_name(target)
  @file_ids[target] = id
  @file_ids.swap_remove(source)
  @remove_name(source)
}

pub fn Disk.make_folder(edit self, path: [u8]) {
  proved require path.size <= calls.max_string_size

  @add_name(path)
  @folders[path] = Set()
}

pub fn Disk.remove_folder(edit self, path: [u8]) {
  if not @names_in(path).is_empty() or path == "/".bytes { fail Errno.not_empty }
  @folders.swap_remove(path)
  @remove_name(path)
}

// Makes a folder, and those above it, unless they're there already.
pub fn Disk.install_folder(edit self, path: [u8]) {
  proved require path.size <= calls.max_string_size

  for end in 2..=path.size {
    is_whole_name = end == path.size or path[end] == '/'
    if is_whole_name and not @folders.has(path[..end]) { @make_folder(path[..end]) }
  }
}

// Adds or replaces a file before any run, and makes the folders that it needs.
pub fn Disk.install_file(edit self, path: [u8], bytes: [u8]) {
  proved require path.size <= calls.max_string_size

  @install_folder(split(path).0)
  id = @open(path, Flags { bits: calls.Flag.create.bit | calls.Flag.truncate.bit })
  @write(id, 0, bytes) catch Full(_) { panic("a disk has no limit until a run starts") }
  @files.at(id).is_own = false
  @release(id)
}

fn Disk.has(self, path: [u8]) -> Bool { @file_ids.has(path) or @folders.has(path) }

fn Disk.add_name(edit self, path: [u8]) {
  // Nothing gets a path that's too long for a call to name.
  proved require path.size <= calls.max_string_size

  if @has(path) { fail Errno.exists }
  (folder, name) = split(path)
  _ = @names_in(folder)  // This fails unless it's a folder.
  @folders[folder].add(name)
}

fn Disk.remove_name(edit self, path: [u8]) {
  (folder, name) = split(path)
  @folders[folder].swap_remove(name)
}
