// Follows handles through a run. Like a real tracer, it sees only each call, its result and the
// caller's memory, and works out from those what each handle leads to.
import ./calls { Handle, Outcome, Request, max_handles }
import ./cpu { Fault }
import ./kernel { Command, Event, Pid, Unfinished }
import ./machine { Machine }

// A file keeps the path that it was opened by.
pub type Object = console | pipe | file(path: List<u8>) | connection(address: Text)

// What a handle leads to, and the process and number that it was first opened with.
pub data Origin { object: Object, pid: Pid, handle: Handle }

pub data TracedCall {
  pid: Pid,
  program: [u8],
  request: read Request,
  outcome: Outcome,
  origin: read Origin?,  // It's none unless the call is on a handle that's open.
  memory: [u8],
}

pub type Traced = call(TracedCall) | crash(Pid, Fault, address: u32)

type Slot { origin: Frozen<Origin>, closes_on_exec: Bool = false }
type Process { program: List<u8>, handles: List<Slot?> = List.filled(max_handles, none) }
type Tracer { processes: Map<Pid, Process> }

// Runs a command as `kernel.run` does, and passes each call to `visit` with its handle explained.
pub fn run<E>(machine: Machine, command: Command, max_steps: Size?, visit: fn(Traced) fails E) -> u8
    fails E | Unfinished uses nothing {
  var first = Process { program: command.path }
  for handle in 0..kernel.console_handles { first.open(kernel.first_pid, handle, :console) }

  var tracer = Tracer { processes: Map.of_pairs([(kernel.first_pid, first)]) }
  kernel.run(machine, command, max_steps, (pid, event, memory) => {
    visit(tracer.explain(pid, event, memory))
    tracer.follow(pid, event, memory)
  })
}

fn Tracer.explain(self, pid: Pid, event: Event, memory: [u8]) -> Traced {
  match event {
    :crash(fault, address) => :crash(pid, fault, address)
    :call(request, outcome) => {
      process = @processes[pid]
      origin = process.origin(request)
      :call(TracedCall { pid, program: process.program, request, outcome, origin, memory })
    }
  }
}

fn Process.origin(self, request: Request) -> read Origin? {
  match request {
    :read(handle, _) | :write(handle, _) | :close(handle) | :dup(handle) | :dup2(handle, _) => {
      (try @handles[handle]).origin.value
    }
    else => none
  }
}

fn Tracer.follow(edit self, pid: Pid, event: Event, memory: [u8]) {
  match event {
    :call(_, :error(_)) => {}
    :crash(_, _) | :call(:exit(_), _) => @processes.swap_remove(pid)
    :call(:fork, :ok(child)) => @processes[child] = copy @processes[pid]
    :call(request, :ok(value)) => @processes[pid].follow(pid, request, value, memory)
  }
}

fn Process.follow(edit self, pid: Pid, request: Request, value: Size, memory: [u8]) {
  match request {
    :open(path, flags) => @open(pid, value, :file(path), flags.has(:close_on_exec))
    :connect(address) => @open(pid, value, :connection(address))
    :pipe(buffer) => {
      @open(pid, memory.load_le32(buffer.start), :pipe)
      @open(pid, memory.load_le32(buffer.start + 4), :pipe)
    }
    :close(handle) => @handles[handle] = none
    :dup(source) => @duplicate(source, value)
    :dup2(source, target) => if source != target { @duplicate(source, target) }
    :exec(path, _) => {
      @program = path
      for edit slot in @handles {
        if slot?.closes_on_exec == true { slot = none }
      }
    }
    :exit(_) | :fork | :wait(_) | :read(_, _) | :write(_, _) | :stat(_) | :list(_, _, _) => {}
    :chdir(_) | :mkdir(_) | :rmdir(_) | :unlink(_) | :rename(_, _) | :invalid(_, _) => {}
  }
}

fn Process.open(
  edit self,
  pid: Pid,
  handle: Handle,
  take object: Object,
  closes_on_exec: Bool = false,
) {
  @handles[handle] = Slot { origin: Frozen.of(Origin { object, pid, handle }), closes_on_exec }
}

fn Process.duplicate(edit self, source: Handle, target: Handle) {
  slot = @handles[source] else panic("only an open handle can be duplicated")
  @handles[target] = Slot { origin: slot.origin }
}
