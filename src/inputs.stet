// Says whether the training runs' inputs hold back a wide rule. A compiler that writes a.o, b.o and
// c.o beside its sources mustn't earn the right to write a.c.
import ./names
import ./observations { Observations }
import ./policy { Access, Need, Rule }
import ./widening { Widening }

// A path that was read, run or passed to `stat`, and the changes that the runs needed there.
data Input {
  path: [u8],
  folder: [u8],
  was_read_or_run: Bool,
  was_written: Bool,
  was_created: Bool,
  was_deleted: Bool,
}

fn Input.new(path: [u8], was_read_or_run: Bool, observed: Observations) -> Input {
  Input {
    path,
    folder: names.folder_of(path) else path,
    was_read_or_run,
    was_written: observed.has(Need { access: :write, target: path }),
    was_created: observed.has(Need { access: :create, target: path }),
    was_deleted: observed.has(Need { access: :delete, target: path }),
  }
}

// An input holds back a rule that would allow a new kind of change to it. In an output folder, that
// goes just for one that was only read or run. Needing `create` is no sign of an output, since a
// tool may open an input with CREATE, as databases do.
fn Input.holds_back(self, wide: Rule, is_for_output: Bool) -> Bool {
  is_only_read = @was_read_or_run and not @was_written and not @was_deleted
  (is_only_read or not is_for_output)
    and @is_new_change(wide.access)
    and wide.covers(Need { access: wide.access, target: @path })
}

fn Input.is_new_change(self, access: Access) -> Bool {
  match access {
    :write => not @was_written
    :create => not @was_created
    :delete => not @was_deleted
    else => false
  }
}

// Sorting brings together the inputs in each folder, followed by those below it.
pub type Inputs { by_folder: List<Input>, widening: read Widening }

// `started` has the paths of the programs that the runs began with.
pub fn Inputs.new(observed: Observations, started: [List<u8>], widening: Widening) -> Inputs {
  var found = List<Input>()
  for path in started { found.push(Input(path, true, observed)) }
  for need, _ in observed {
    if need.access is :read | :stat | :exec {
      found.push(Input(need.target, need.access is not :stat, observed))
    }
  }

  found.sort_by(input => input.folder)
  Inputs { by_folder: found, widening }
}

// Whether any input holds back this rule for a folder or a tree.
pub fn Inputs.hold_back(self, wide: Rule) -> Bool {
  if wide.access is not :write | :create | :delete { return false }

  is_for_output = @widening.is_for_output(wide)
  first = @by_folder.partition_point(input => input.folder < wide.target[..])
  for input in @by_folder[first..] {
    if not reaches(wide, input.folder) { break }
    if input.holds_back(wide, is_for_output) { return true }
  }

  false
}

fn reaches(wide: Rule, folder: [u8]) -> Bool {
  if wide.scope is :tree { folder.starts_with(wide.target) } else { folder == wide.target }
}

pub spec fn is_only_read(path: [u8], observed: Observations, started: [List<u8>]) -> Bool {
  (started.has(path)
      or any need, _ in observed { need.access is :read | :exec and need.target == path })
    and not any need, _ in observed { need.access is :write | :delete and need.target == path }
}
