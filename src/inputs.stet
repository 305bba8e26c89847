// Says whether the training runs' inputs hold back a wide rule. A compiler that writes a.o, b.o and
// c.o beside its sources mustn't earn the right to write a.c.
import ./names
import ./observations { Observations }
import ./policy { Access, Need, Rule }
import ./widening { Widening }

// A path that was read, run or passed to `stat`, and the changes that the runs needed there.
data Input {
  path: [u8],
  folder: [u8],
  was_read_or_run: Bool,
  was_written: Bool,
  was_created: Bool,
  was_deleted: Bool,
}

fn Input.new(path: [u8], observed: Observations, was_read_or_run: Bool) -> Input {
  claim result.path == path and result.was_read_or_run == was_read_or_run
  claim result.is_accurate(observed)

  Input {
    path,
    folder: names.folder_of(path) else path,
    was_read_or_run,
    was_written: observed.has(Need { access: :write, target: path }),
    was_created: observed.has(Need { access: :create, target: path }),
    was_deleted: observed.has(Need { access: :delete, target: path }),
  }
}

spec fn Input.is_accurate(self, observed: Observations) -> Bool {
  @folder == (names.folder_of(@path) else @path)
    and @was_written == observed.has(Need { access: :write, target: @path })
    and @was_created == observed.has(Need { access: :create, target: @path })
    and @was_deleted == observed.has(Need { access: :delete, target: @path })
}

// Whether the rule would allow a new kind of change to this input. An output folder's rule is let
// off, unless the input was only read or run. Needing `create` is no sign of an output, since a
// tool may open an input with CREATE, as databases do.
fn Input.is_exposed_by(self, wide: Rule, is_for_output: Bool) -> Bool {
  is_only_read = @was_read_or_run and not @was_written and not @was_deleted
  (is_only_read or not is_for_output)
    and @is_new_change(wide.access)
    and wide.covers(Need { access: wide.access, target: @path })
}

fn Input.is_new_change(self, access: Access) -> Bool {
  match access {
    :write => not @was_written
    :create => not @was_created
    :delete => not @was_deleted
    else => false
  }
}

// Sorting brings together the inputs in each folder, followed by those below it.
pub type Inputs { by_folder: List<Input>, widening: read Widening }
  claim every later in 0..@by_folder.size {
    every earlier in 0..later {
      not @by_folder[later].folder.less(@by_folder[earlier].folder)
    }
  }
  claim every input in @by_folder {
    input.folder == (names.folder_of(input.path) else input.path)
  }

// `started` has the paths of the programs that the runs began with.
pub fn Inputs.new(observed: Observations, started: [List<u8>], widening: Widening) -> Inputs {
  // A rule is held back just when it would allow a new kind of change to an input. For an output
  // folder's rule, that has to be one that was only read or run.
  claim every wide: Rule {
    result.any_is_exposed_by(wide) == any change: Need {
      change.access is :write | :create | :delete
        and wide.covers(change)
        and not observed.has(change)
        and (is_only_read(change.target, observed, started)
          or (is_input(change.target, observed, started) and not widening.is_for_output(wide)))
    }
  }

  var found = started.map(path => Input(path, observed, was_read_or_run: true))
  for need, _ in observed {
    invariant every input in found {
      input.is_accurate(observed)
        and is_input(input.path, observed, started)
        and (not input.was_read_or_run or is_read_or_run(input.path, observed, started))
    }

    invariant every done, _ in observed {
      if not _rest.has(done) and done.access is :read | :stat | :exec {
        any input in found {
          input.path == done.target and input.was_read_or_run == (done.access is not :stat)
        }
      }
    }

    if need.access is :read | :stat | :exec {
      found.push(Input(need.target, observed, was_read_or_run: need.access is not :stat))
    }
  }

  found.sort_by(input => input.folder)
  Inputs { by_folder: found, widening }
}

// A rule for a folder or a tree is held back if it exposes any input.
pub fn Inputs.hold_back(self, wide: Rule) -> Bool {
  proved require wide.scope is not :exact
  claim result == @any_is_exposed_by(wide)

  if wide.access is not :write | :create | :delete { return false }

  is_for_output = @widening.is_for_output(wide)
  start = @by_folder.partition_point(input => input.folder < wide.target[..])
  end = @by_folder.partition_point(
    input => input.folder < wide.target[..] or reaches(wide, input.folder)
  )
  @by_folder[start..end].any(input => input.is_exposed_by(wide, is_for_output))
}

pub spec fn Inputs.any_is_exposed_by(self, wide: Rule) -> Bool {
  any input in @by_folder { input.is_exposed_by(wide, @widening.is_for_output(wide)) }
}

fn reaches(wide: Rule, folder: [u8]) -> Bool {
  if wide.scope is :tree { folder.starts_with(wide.target) } else { folder == wide.target }
}

pub spec fn is_input(path: [u8], observed: Observations, started: [List<u8>]) -> Bool {
  started.has(path)
    or any need, _ in observed { need.access is :read | :stat | :exec and need.target == path }
}

spec fn is_read_or_run(path: [u8], observed: Observations, started: [List<u8>]) -> Bool {
  started.has(path)
    or any need, _ in observed { need.access is :read | :exec and need.target == path }
}

pub spec fn is_only_read(path: [u8], observed: Observations, started: [List<u8>]) -> Bool {
  is_read_or_run(path, observed, started)
    and not any need, _ in observed { need.access is :write | :delete and need.target == path }
}
