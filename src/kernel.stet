// The invented operating system. It runs processes in turn and serves their calls, and the same
// machine and command always give the same run.
import ./assembler { Image }
import ./calls { Errno, Handle, Outcome, Request, max_handles }
import ./cpu { Cpu, Fault, memory_size, stack_pointer }
import ./disk { Growth }
import ./machine { Machine }
import ./names
import ./streams { StreamId, Streams }

const max_processes = 1024
const steps_per_turn = 10_000
const crash_exit_code = 255

pub const default_max_disk = 268_435_456

pub type Pid = Int where 0 <= it <= calls.max_result
pub const first_pid: Pid = 1

// The first process starts with handles 0, 1 and 2 on the console.
pub const console_handles = 3

pub data Command { path: List<u8>, argument: List<u8> }

// Reads a program's path, and then its argument after a space.
pub fn Command.parse(line: [u8]) -> Command {
  claim names.is_resolved(result.path)

  (path, argument) = line.cut(' ')
  Command { path: names.resolve("/", path), argument: argument else [] }
}

// What a tracer is shown: a call that has just finished, or a crash. It has to be told whether a
// rename's source was the run's own file, since no result shows whether an open made its file.
// `still_running` comes when a process has used up its turn, so that even a loop has events.
pub type Event =
  | call(Request, Outcome, moves_own_file: Bool)
  | crash(Fault, address: u32)
  | still_running

// A run that would pass one of these can't finish.
pub data Limits { max_steps: Size? = none, max_disk: Growth = default_max_disk }

pub type Unfinished = not_started(Errno) | deadlocked | out_of_steps | out_of_disk

type Slot { stream: StreamId, closes_on_exec: Bool = false }

type Process {
  pid: Pid,
  parent: Pid?,
  cpu: Cpu,
  working_folder: List<u8>,
  handles: [Slot?; max_handles],
  waiting_on: Request? = none,
}
  claim names.is_resolved(@working_folder)
  claim if @waiting_on is some(request) { request.has_valid_paths() }

type Kernel {
  streams: Streams,
  queue: Deque<Process> = Deque(),  // Every process but the one that's running.
  // For each live process, the children that it hasn't waited for, and their exit codes if any.
  children: Map<Pid, Map<Pid, u8?>> = Map(),
  last_pid: Pid = first_pid,
  steps_left: Size?,
}

// `stalled` means that the process was waiting when its turn began, and still is.
type TurnEnd = paused | stalled | exited(u8)

// Runs a command in "/" on a copy of the machine, until every process has ended. It shows `observe`
// each event, with the memory of its process, and returns the first process's exit code.
pub fn run<E>(
  machine: Machine,
  command: Command,
  limits: Limits,
  observe: fn(Pid, Event, [u8]) fails E,
) -> u8 fails E | Unfinished uses nothing {
  var kernel = Kernel { streams: Streams(machine), steps_left: limits.max_steps }
  kernel.streams.machine.disk.limit_growth(limits.max_disk)
  kernel.start(command) catch errno { fail Unfinished.not_started(errno) }

  var first_exit_code: u8? = none, stalled_turns = 0
  while kernel.queue.pop_front() is some(next) {
    var process = next
    turn_end = kernel.take_turn(edit process, observe)
    if turn_end is :exited(code) {
      if process.pid == first_pid { first_exit_code = code }
      kernel.finish(process, code)
    } else {
      kernel.queue.push_back(process)
    }

    stalled_turns = if turn_end is :stalled { stalled_turns + 1 } else { 0 }
    if stalled_turns > kernel.queue.size { fail Unfinished.deadlocked }
  }

  first_exit_code else panic("the first process has ended, since they all have")
}

fn Kernel.start(edit self, command: Command) {
  cpu = load_program(@streams.machine.program(command.path), command.argument)
  var handles: [Slot?; max_handles] = [none; max_handles]
  for handle in 0..console_handles { handles[handle] = Slot { stream: @streams.open_console() } }
  @children[first_pid] = Map()
  @queue.push_back(Process {
    pid: first_pid,
    parent: none,
    cpu,
    working_folder: "/".bytes,
    handles,
  })
}

// A program starts with its argument on the stack, as a string that r1 points to.
fn load_program(image: Image, argument: [u8]) -> Cpu {
  start = memory_size - argument.size - 1
  if argument.size > calls.max_string_size or start < image.size { fail Errno.too_long }

  var cpu = Cpu(image)
  cpu.memory[start..start + argument.size].copy_from(argument)
  cpu.registers[1] = u32(start)
  cpu.registers[stack_pointer] = u32(start)
  cpu
}

fn Kernel.take_turn<E>(
  edit self,
  edit process: Process,
  observe: fn(Pid, Event, [u8]) fails E,
) -> TurnEnd fails E | Unfinished {
  if process.waiting_on.take() is some(request) {
    if not @attempt(edit process, request, observe) { return :stalled }
  }

  if @steps_left == 0 { fail Unfinished.out_of_steps }
  var turn_steps: Size = min(steps_per_turn, @steps_left else steps_per_turn)
  loop {
    steps_before = turn_steps
    interrupt = process.cpu.run(edit turn_steps)
    if edit @steps_left is some(left) { left -= steps_before - turn_steps }

    match interrupt {
      none => {
        observe(process.pid, :still_running, process.cpu.memory[..])
        return :paused
      }
      some(:fault(fault)) => {
        observe(process.pid, :crash(fault, process.cpu.pc), process.cpu.memory[..])
        return :exited(crash_exit_code)
      }
      some(:trap(number)) => {
        stack = process.cpu.registers[stack_pointer]
        request = calls.decode(number, process.cpu.memory[..], stack, process.working_folder)
        exit_code: u8? = if request is :exit(code) { code } else { none }
        if not @attempt(edit process, request, observe) { return :paused }
        if exit_code is some(code) { return :exited(code) }
      }
    }
  }
}

// Serves a call and reports it. If it has to wait, this keeps it for later, and returns false.
fn Kernel.attempt<E>(
  edit self,
  edit process: Process,
  take request: Request,
  observe: fn(Pid, Event, [u8]) fails E,
) -> Bool fails E | Unfinished {
  // Every path that's acted on or reported is resolved, however the program spelled it.
  proved require request.has_valid_paths()

  moves_own_file = request is :rename(source, _) and @streams.machine.disk.has_own_file(source)
  outcome = @outcome(edit process, request) else {
    process.waiting_on = request
    return false
  }

  process.cpu.registers[0] = match outcome {
    :ok(value) => u32(value)
    :error(errno) => u32.wrap(-1 - Int(errno))
  }

  observe(process.pid, :call(request, outcome, moves_own_file), process.cpu.memory[..])
  true
}

fn Kernel.outcome(edit self, edit process: Process, request: Request) -> Outcome? {
  proved require request.has_valid_paths()

  value = @serve(edit process, request) catch failure {
    match failure {
      Errno(errno) => return :error(errno)
      disk.Full(_) => fail Unfinished.out_of_disk
    }
  }

  :ok(try value)
}

// Returns the call's result, or none if it has to wait. A call that waits or fails changes nothing.
fn Kernel.serve(edit self, edit process: Process, request: Request) -> Size? {
  proved require request.has_valid_paths()

  match request {
    :exit(_) => {}
    :fork => return @fork(process)
    :exec(path, argument) => @exec(edit process, path, argument)
    :wait(child) => return @wait(process.pid, child)
    :open(path, flags) => {
      handle = process.free_handle()
      stream = @streams.open_file(path, flags)
      process.handles[handle] = Slot { stream, closes_on_exec: flags.has(:close_on_exec) }
      return handle
    }
    :close(handle) => {
      if process.handles[handle] is none { fail Errno.bad_handle }
      @close_if_open(edit process, handle)
    }
    :read(handle, buffer) => {
      stream = process.stream(handle)
      return @streams.read(stream, edit process.cpu.memory[buffer.start..buffer.end])
    }
    :write(handle, buffer) => {
      return @streams.write(process.stream(handle), process.cpu.memory[buffer.start..buffer.end])
    }
    :dup(source) => {
      target = process.free_handle()
      return @duplicate(edit process, source, target)
    }
    :dup2(source, target) => return @duplicate(edit process, source, target)
    :pipe(buffer) => @open_pipe(edit process, buffer.start)
    :stat(path) => return @streams.machine.disk.contents(@streams.machine.disk.find_file(path)).size
    :list(path, index, buffer) => {
      return @list(path, index, edit process.cpu.memory[buffer.start..buffer.end])
    }
    :chdir(path) => {
      _ = @streams.machine.disk.names_in(path)  // This fails unless it's a folder.
      process.working_folder = path
    }
    :mkdir(path) => @streams.machine.disk.make_folder(path)
    :rmdir(path) => @streams.machine.disk.remove_folder(path)
    :unlink(path) => @streams.machine.disk.unlink(path)
    :rename(source, target) => @streams.machine.disk.rename(source, target)
    :connect(address) => {
      handle = process.free_handle()
      process.handles[handle] = Slot { stream: @streams.connect(address) }
      return handle
    }
    :invalid(_, errno) => fail errno
  }

  0
}

fn Kernel.fork(edit self, parent: Process) -> Pid {
  if @children.size == max_processes { fail Errno.too_many }
  @last_pid = Pid.of(@last_pid + 1) else fail Errno.too_many

  var child = Process { ..copy parent, pid: @last_pid, parent: parent.pid }
  child.cpu.registers[0] = 0
  for slot in child.handles {
    if slot is some(open) { @streams.share(open.stream) }
  }

  @children[parent.pid][child.pid] = none
  @children[child.pid] = Map()
  @queue.push_back(child)
  @last_pid
}

fn Kernel.exec(edit self, edit process: Process, path: [u8], argument: [u8]) {
  process.cpu = load_program(@streams.machine.program(path), argument)
  for handle in 0..max_handles {
    if process.handles[handle]?.closes_on_exec == true { @close_if_open(edit process, handle) }
  }
}

fn Kernel.wait(edit self, parent: Pid, number: u32) -> Size? {
  child = Pid.of(Int(number)) else fail Errno.no_child
  exit_code = try (@children[parent].get(child) else fail Errno.no_child)
  @children[parent].swap_remove(child)
  Int(exit_code)
}

fn Kernel.finish(edit self, process: Process, exit_code: u8) {
  for slot in process.handles {
    if slot is some(open) { @streams.release(open.stream) }
  }

  @children.swap_remove(process.pid)
  if process.parent is some(parent) and edit @children.get(parent) is some(siblings) {
    siblings[process.pid] = exit_code
  }
}

fn Kernel.close_if_open(edit self, edit process: Process, handle: Handle) {
  if process.handles[handle].take() is some(open) { @streams.release(open.stream) }
}

fn Kernel.duplicate(edit self, edit process: Process, source: Handle, target: Handle) -> Handle {
  stream = process.stream(source)
  if source != target {
    @streams.share(stream)
    @close_if_open(edit process, target)
    process.handles[target] = Slot { stream }
  }

  target
}

fn Kernel.open_pipe(edit self, edit process: Process, address: Size) {
  read_handle = process.free_handle()
  write_handle = process.free_handle(lowest: read_handle + 1)
  (reader, writer) = @streams.open_pipe()
  process.handles[read_handle] = Slot { stream: reader }
  process.handles[write_handle] = Slot { stream: writer }
  process.cpu.memory.store_le32(address, u32(read_handle))
  process.cpu.memory.store_le32(address + 4, u32(write_handle))
}

// Copies one of a folder's names as a string, and returns its size, or 0 if there are no more.
fn Kernel.list(self, path: [u8], index: u32, edit buffer: [u8]) -> Size {
  entries = @streams.machine.disk.names_in(path)
  if index >= entries.size { return 0 }
  name = entries.key_at(index)
  if name.size >= buffer.size { fail Errno.too_long }

  buffer[..name.size].copy_from(name)
  buffer[name.size] = 0
  name.size
}

fn Process.stream(self, handle: Handle) -> StreamId {
  @handles[handle]?.stream else fail Errno.bad_handle
}

fn Process.free_handle(self, lowest: Size = 0) -> Handle {
  for handle in lowest..max_handles {
    if @handles[handle] is none { return handle }
  }

  fail Errno.too_many
}
