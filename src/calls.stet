// The system calls of the invented machine, and how to decode one from a program's memory.
//
// A program pushes a call's arguments, last first, and traps with the call's number. The result
// comes back in r0, where a negative number is an error.
import ./cpu { memory_size }
import ./names

must not panic

// The most bytes in a path, before and after it's resolved, or in a program's argument.
pub const max_string_size = 4095
pub const max_handles = 64

// A call's number is its position here.
pub table Call | argument_count: Int {
  exit         | 1
  fork         | 0
  exec         | 2
  wait         | 1
  open         | 2
  close        | 1
  read         | 3
  write        | 3
  dup          | 1
  dup2         | 2
  pipe         | 1
  stat         | 1
  list         | 4
  chdir        | 1
  mkdir        | 1
  rmdir        | 1
  unlink       | 1
  rename       | 2
  connect      | 1
}

// A program sees these as -1, -2 and so on.
pub type Errno =
  | missing
  | exists
  | is_folder
  | not_folder
  | not_empty
  | not_program
  | bad_call
  | bad_address
  | bad_flags
  | bad_handle
  | too_long
  | too_many
  | no_child
  | broken_pipe
  | unreachable

// The largest result that a program wouldn't take for an error.
pub const max_result = 0x7fff_ffff

pub type Outcome = ok(Size) | error(Errno)

pub table Flag  | bit: u32 {
  read          | 1
  write         | 2
  create        | 4
  truncate      | 8
  append        | 16
  exclusive     | 32
  close_on_exec | 64
}

pub data Flags { bits: u32 }

pub fn Flags.has(self, flag: Flag) -> Bool { @bits & flag.bit != 0 }

// An open has to ask for reading or writing, and only one for writing may change anything.
fn Flags.is_valid(self) -> Bool {
  if @bits >= 2 * Flag.close_on_exec.bit or (@has(:exclusive) and not @has(:create)) {
    return false
  }

  @has(:write) or (@has(:read) and not (@has(:create) or @has(:truncate) or @has(:append)))
}

pub type Handle = Int where 0 <= it < max_handles

// A part of the caller's memory.
pub data Buffer { start: Size, end: Size } where start <= end <= memory_size

pub fn Buffer.size(self) -> Size { @end - @start }

// A decoded call, with its paths resolved. The kernel acts on this same value, so what's recorded
// can't differ from what's done.
pub type Request =
  | exit(code: u8)
  | fork
  | exec(path: List<u8>, argument: List<u8>)
  | wait(child: u32)
  | open(path: List<u8>, Flags)
  | close(Handle)
  | read(Handle, Buffer)
  | write(Handle, Buffer)
  | dup(Handle)
  | dup2(source: Handle, target: Handle)
  | pipe(Buffer)
  | stat(path: List<u8>)
  | list(path: List<u8>, index: u32, Buffer)
  | chdir(path: List<u8>)
  | mkdir(path: List<u8>)
  | rmdir(path: List<u8>)
  | unlink(path: List<u8>)
  | rename(source: List<u8>, target: List<u8>)
  | connect(address: Text)
  | invalid(number: u32, Errno)  // It couldn't be decoded, and always fails.

pub spec fn Request.has_valid_paths(self) -> Bool {
  match self {
    :exec(path, _) | :open(path, _) | :stat(path) | :list(path, _, _) => is_valid_path(path)
    :chdir(path) | :mkdir(path) | :rmdir(path) | :unlink(path) => is_valid_path(path)
    :rename(source, target) => is_valid_path(source) and is_valid_path(target)
    :exit(_) | :fork | :wait(_) | :close(_) | :read(_, _) | :write(_, _) | :dup(_) => true
    :dup2(_, _) | :pipe(_) | :connect(_) | :invalid(_, _) => true
  }
}

spec fn is_valid_path(path: [u8]) -> Bool {
  names.is_resolved(path) and path.size <= max_string_size
}

// Decodes the call that a process has just trapped with. `stack` is its stack pointer.
pub fn decode(number: u32, memory: [u8], stack: u32, working_folder: [u8]) -> Request {
  proved require names.is_resolved(working_folder)
  claim result.has_valid_paths()

  call = Call.all.get(number) else return :invalid(number, :bad_call)
  Arguments { memory, stack, working_folder }.request(call) catch errno { :invalid(number, errno) }
}

type Arguments { memory: [u8], stack: u32, working_folder: [u8] }
  claim names.is_resolved(@working_folder)

fn Arguments.request(self, call: Call) -> Request {
  match call {
    :exit => :exit(u8.wrap(@word(0)))
    :fork => :fork
    :exec => :exec(@path(0), @string(1))
    :wait => :wait(@word(0))
    :open => :open(@path(0), @flags(1))
    :close => :close(@handle(0))
    :read => :read(@handle(0), @buffer(1, @word(2)))
    :write => :write(@handle(0), @buffer(1, @word(2)))
    :dup => :dup(@handle(0))
    :dup2 => :dup2(@handle(0), @handle(1))
    :pipe => :pipe(@buffer(0, 8))
    :stat => :stat(@path(0))
    :list => :list(@path(0), @word(1), @buffer(2, @word(3)))
    :chdir => :chdir(@path(0))
    :mkdir => :mkdir(@path(0))
    :rmdir => :rmdir(@path(0))
    :unlink => :unlink(@path(0))
    :rename => :rename(@path(0), @path(1))
    :connect => :connect(@address(0))
  }
}

fn Arguments.word(self, position: u8) -> u32 {
  @memory.le32(Int(@stack) + 4 * Int(position)) else fail Errno.bad_address
}

fn Arguments.handle(self, position: u8) -> Handle {
  Handle.of(Int(@word(position))) else fail Errno.bad_handle
}

fn Arguments.flags(self, position: u8) -> Flags {
  flags = Flags { bits: @word(position) }
  if not flags.is_valid() { fail Errno.bad_flags }
  flags
}

fn Arguments.buffer(self, position: u8, size: u32) -> Buffer {
  start = Int(@word(position))
  if start + size > memory_size { fail Errno.bad_address }
  Buffer { start, end: start + size }
}

// Follows a pointer to bytes that end with a zero.
fn Arguments.string(self, position: u8) -> [u8] {
  rest = @memory.slice(@word(position), @memory.size) else fail Errno.bad_address
  size = rest.find(0) else fail Errno.bad_address
  if size > max_string_size { fail Errno.too_long }
  rest[..size]
}

fn Arguments.path(self, position: u8) -> List<u8> {
  written = @string(position)
  if written.is_empty() { fail Errno.missing }
  path = names.resolve(@working_folder, written)
  if path.size > max_string_size { fail Errno.too_long }
  path
}

// Follows a pointer to the four bytes of a host and a big-endian port.
fn Arguments.address(self, position: u8) -> Text {
  start = Int(@word(position))
  [a, b, c, d, high, low] = @memory.slice(start, start + 6) else fail Errno.bad_address
  "{a}.{b}.{c}.{d}:{Int(high) * 256 + low}"
}

// Whether an address is spelled as a decoded one would be, like "10.0.0.7:443".
pub fn is_address(text: [u8]) -> Bool {
  (host, some(port)) = text.cut(':') else return false
  parts = host.split('.').list()
  parts.size == 4 and parts.all(part => is_number_up_to(part, 255)) and is_number_up_to(port, 65535)
}

fn is_number_up_to(digits: [u8], limit: Int) -> Bool {
  digits.parse_digits_max(10, limit) is some(number) and digits == "{number}".bytes
}
