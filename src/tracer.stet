// Follows handles through a run. Like a real tracer, it works out what each handle leads to from
// only each call, its result and the caller's memory.
import ./calls { Handle, Outcome, Request, max_handles }
import ./cpu { Fault }
import ./kernel { Command, Event, Limits, Pid, Unfinished }
import ./machine { Machine }

// A file keeps the path that it was opened by.
pub type Object = console | pipe | file(path: List<u8>) | connection(address: Text)

// What a handle leads to, and the process and number that it was first opened with.
pub data Origin {
  object: Object,
  pid: Pid,
  handle: Handle,
  first_path: List<u8>? = none,  // Where its file began, if it was renamed before it was opened.
}

pub data TracedCall {
  pid: Pid,
  program: [u8],
  request: read Request,
  outcome: Outcome,
  origin: read Origin?,  // It's none unless the call is on a handle that's open.
  first_path: [u8]?,     // Where its file began, if this or an earlier call renamed it.
  moves_own_file: Bool,  // Whether it's a rename of a file that this run made or emptied.
  memory: [u8],
}

pub data Crash { pid: Pid, program: [u8], fault: Fault, address: u32 }

pub type Traced = call(TracedCall) | crash(Crash) | still_running

type Slot { origin: Frozen<Origin>, closes_on_exec: Bool = false }
type Process { program: List<u8>, handles: List<Slot?> = List.filled(max_handles, none) }

type Tracer {
  processes: Map<Pid, Process>,
  // For each renamed file, by the path that it has now.
  first_paths: Map<List<u8>, List<u8>> = Map(),
}

// Runs a command as `kernel.run` does, and passes each call to `visit` with its handle explained.
pub fn run<E>(machine: Machine, command: Command, limits: Limits, visit: fn(Traced) fails E) -> u8
    fails E | Unfinished uses nothing {
  var first = Process { program: command.path }
  for handle in 0..kernel.console_handles {
    first.open(Origin { object: :console, pid: kernel.first_pid, handle })
  }

  var tracer = Tracer { processes: Map.of_pairs([(kernel.first_pid, first)]) }
  kernel.run(machine, command, limits, (pid, event, memory) => {
    visit(tracer.explain(pid, event, memory))
    tracer.follow(pid, event, memory)
  })
}

fn Tracer.explain(self, pid: Pid, event: Event, memory: [u8]) -> Traced {
  match event {
    :crash(fault, address) =>
      :crash(Crash { pid, program: @processes[pid].program, fault, address })
    :still_running => :still_running
    :call(request, outcome, moves_own_file) => {
      process = @processes[pid]
      origin = process.origin(request)
      first_path = @first_path_for(request, origin)
      :call(TracedCall {
        pid,
        program: process.program,
        request,
        outcome,
        origin,
        first_path,
        moves_own_file,
        memory,
      })
    }
  }
}

fn Tracer.first_path_for(self, request: Request, origin: read Origin?) -> [u8]? {
  match request {
    :open(path, _) | :stat(path) | :unlink(path) => @first_path_at(path)
    :rename(source, _) => @first_path_at(source) else source
    :read(_, _) | :write(_, _) => try (try origin).first_path
    else => none
  }
}

fn Tracer.first_path_at(self, path: [u8]) -> [u8]? {
  // Most runs rename nothing, and needn't hash the path.
  if @first_paths.is_empty() { return none }
  try @first_paths.get(path)
}

fn Process.origin(self, request: Request) -> read Origin? {
  match request {
    :read(handle, _) | :write(handle, _) | :close(handle) | :dup(handle) | :dup2(handle, _) => {
      (try @handles[handle]).origin.value
    }
    else => none
  }
}

fn Tracer.follow(edit self, pid: Pid, event: Event, memory: [u8]) {
  match event {
    :call(_, :error(_), _) | :still_running => {}
    :crash(_, _) | :call(:exit(_), _, _) => @processes.swap_remove(pid)
    :call(:fork, :ok(child), _) => @processes[child] = copy @processes[pid]
    :call(:open(path, flags), :ok(handle), _) => {
      origin = Origin { object: :file(path), pid, handle, first_path: @first_path_at(path) }
      @processes[pid].open(origin, flags.has(:close_on_exec))
    }
    :call(:rename(source, target), _, _) => {
      first_path = @first_paths.swap_remove(source) else source
      @first_paths[target] = first_path
    }
    :call(:unlink(path), _, _) => @first_paths.swap_remove(path)
    :call(request, :ok(value), _) => @processes[pid].follow(pid, request, value, memory)
  }
}

fn Process.follow(edit self, pid: Pid, request: Request, value: Size, memory: [u8]) {
  match request {
    :connect(address) => @open(Origin { object: :connection(address), pid, handle: value })
    :pipe(buffer) => {
      @open(Origin { object: :pipe, pid, handle: memory.load_le32(buffer.start) })
      @open(Origin { object: :pipe, pid, handle: memory.load_le32(buffer.start + 4) })
    }
    :close(handle) => @handles[handle] = none
    :dup(source) => @duplicate(source, value)
    :dup2(source, target) => if source != target { @duplicate(source, target) }
    :exec(path, _) => {
      @program = path
      for edit slot in @handles {
        if slot?.closes_on_exec == true { slot = none }
      }
    }
    :exit(_) | :fork | :open(_, _) | :unlink(_) | :rename(_, _) => {}  // `Tracer.follow` has these.
    :wait(_) | :read(_, _) | :write(_, _) | :stat(_) | :list(_, _, _) => {}
    :chdir(_) | :mkdir(_) | :rmdir(_) | :invalid(_, _) => {}
  }
}

fn Process.open(edit self, take origin: Origin, closes_on_exec: Bool = false) {
  handle = origin.handle
  @handles[handle] = Slot { origin: Frozen.of(origin), closes_on_exec }
}

fn Process.duplicate(edit self, source: Handle, target: Handle) {
  slot = @handles[source] else panic("only an open handle can be duplicated")
  @handles[target] = Slot { origin: slot.origin }
}
