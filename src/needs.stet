// The permissions that each call needs. Learning and checking both ask this one question.
import ./calls { Call, Flags, Request }
import ./policy { Access, Need }
import ./tracer { Origin, TracedCall }

// These calls reach nothing outside the program, so a rule allows them by name.
pub const plain_calls: List<Call> = [:exit, :fork, :wait, :close, :dup, :dup2, :pipe]

pub fn of(call: TracedCall) -> List<Need> {
  // A call needs just what README.md's table of rules says, on just the file that it uses.
  claim every need: Need { result.has(need) == is_needed(call, need) }

  // No call gets by without a rule.
  claim not result.is_empty()

  // A permission to change a path is only ever needed by a call that asks to change that path.
  claim every need in result {
    if is_change(need.access) and need.target.first() == '/' {
      asks_to_change(call.request, call.origin, need.target)
    }
  }

  // And no such call gets by without one.
  claim every path: List<u8> {
    if asks_to_change(call.request, call.origin, path) {
      any need in result { is_change(need.access) and need.target == path }
    }
  }

  match call.request {
    :exit(_) => [plain(:exit)]
    :fork => [plain(:fork)]
    :wait(_) => [plain(:wait)]
    :close(_) => [plain(:close)]
    :dup(_) => [plain(:dup)]
    :dup2(_, _) => [plain(:dup2)]
    :pipe(_) => [plain(:pipe)]
    :exec(path, _) => [to(:exec, path)]
    :open(path, flags) => to_open(path, flags)
    :read(_, _) => [through_handle(:read, call.origin)]
    :write(_, _) => [through_handle(:write, call.origin)]
    :stat(path) => [to(:stat, path)]
    :list(path, _, _) => [to(:list, path)]
    :chdir(path) => [to(:chdir, path)]
    :mkdir(path) => [to(:mkdir, path)]
    :rmdir(path) => [to(:rmdir, path)]
    :unlink(path) => [to(:delete, path)]
    // It needs all that copying and deleting would. Otherwise a program could move a secret to
    // where it may read, or replace a file that it may not write. But a run's own file holds only
    // what the run put there.
    :rename(source, target) => {
      changes: List<Need> = [to(:delete, source), to(:write, target), to(:create, target)]
      if call.moves_own_file { changes } else { [to(:read, source)] + changes }
    }
    :connect(address) => [to(:connect, address)]
    :invalid(_, _) => [invalid()]
  }
}

// README.md's table of rules, a row at a time.
spec fn is_needed(call: TracedCall, need: Need) -> Bool {
  request = call.request
  origin = call.origin
  target = need.target
  match need.access {
    :read => match request {
      :open(path, flags) => path == target and flags.has(:read)
      :read(_, _) => leads_to(origin, target)
      :rename(source, _) => source == target and not call.moves_own_file
      else => false
    }
    :write => match request {
      :open(path, flags) => path == target and (flags.has(:truncate) or not flags.has(:read))
      :write(_, _) => leads_to(origin, target)
      :rename(_, path) => path == target
      else => false
    }
    :create => match request {
      :open(path, flags) => path == target and flags.has(:create)
      :rename(_, path) => path == target
      else => false
    }
    :delete => request is :unlink(path) | :rename(path, _) and path == target
    :exec => request is :exec(path, _) and path == target
    :stat => request is :stat(path) and path == target
    :list => request is :list(path, _, _) and path == target
    :chdir => request is :chdir(path) and path == target
    :mkdir => request is :mkdir(path) and path == target
    :rmdir => request is :rmdir(path) and path == target
    :connect => match request {
      :connect(address) => address.bytes == target
      :read(_, _) | :write(_, _) =>
        origin is some(opened) and opened.object is :connection(address) and address.bytes == target
      else => false
    }
    :call => match request {
      :exit(_) => target == "exit".bytes
      :fork => target == "fork".bytes
      :wait(_) => target == "wait".bytes
      :close(_) => target == "close".bytes
      :dup(_) => target == "dup".bytes
      :dup2(_, _) => target == "dup2".bytes
      :pipe(_) => target == "pipe".bytes
      :read(_, _) | :write(_, _) => origin is none and target == "invalid".bytes
      :invalid(_, _) => target == "invalid".bytes
      else => false
    }
  }
}

// Whether a handle is open on that file, or on a pipe or the console if the target says so.
spec fn leads_to(origin: read Origin?, target: [u8]) -> Bool {
  opened = origin else return false
  match opened.object {
    :file(path) => target == path
    :pipe => target == "pipe".bytes
    :console => target == "console".bytes
    :connection(_) => false
  }
}

spec fn is_change(access: Access) -> Bool { access is :write | :create | :delete | :mkdir | :rmdir }

spec fn asks_to_change(request: Request, origin: read Origin?, path: [u8]) -> Bool {
  match request {
    :open(opened, flags) => {
      opened == path and (flags.has(:create) or flags.has(:truncate) or not flags.has(:read))
    }
    :write(_, _) => origin is some(opened) and opened.object is :file(written) and written == path
    :mkdir(changed) | :rmdir(changed) | :unlink(changed) => changed == path
    :rename(source, target) => source == path or target == path
    else => false
  }
}

// An open for both reading and writing changes nothing by itself, so it's left to each write
// through its handle to need `write`. A tool that opens files that way and only reads them earns no
// more.
fn to_open(path: [u8], flags: Flags) -> List<Need> {
  var needs = List<Need>()
  if flags.has(:read) { needs.push(to(:read, path)) }
  if flags.has(:truncate) or not flags.has(:read) { needs.push(to(:write, path)) }
  if flags.has(:create) { needs.push(to(:create, path)) }
  needs
}

fn through_handle(access: Access, origin: read Origin?) -> Need {
  opened = origin else return invalid()
  match opened.object {
    :file(path) => to(access, path)
    :pipe => to(access, "pipe")
    :console => to(access, "console")
    :connection(address) => to(:connect, address)
  }
}

fn to(access: Access, target: [u8]) -> Need { Need { access, target } }

fn plain(call: Call) -> Need { to(:call, call.name) }

// For a call that can't be decoded, or whose handle isn't open. It fails, so this is never granted.
fn invalid() -> Need { to(:call, "invalid") }
