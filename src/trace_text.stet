// Shows a traced call as one line, such as `write(1</tmp/a, from 2:4>, "hi", 2) = 2`.
import codec
import ./calls { Buffer, Call, Flag, Flags, Handle }
import ./names { show }
import ./tracer { Crash, Object, Traced, TracedCall }

const preview_size = 32

pub fn line(traced: Traced) -> Text? {
  match traced {
    :call(call) => call_line(call)
    :crash(crash) => "[{crash.pid}] crashed: {cause_text(crash)}"
    :still_running => none
  }
}

// Shows the process as a call's line does, for a reader who has no trace to find its program in.
pub fn crash_in_program(crash: Crash) -> Text {
  claim is_printable(result)

  "[{crash.pid} {show(crash.program)}]: {cause_text(crash)}"
}

fn cause_text(crash: Crash) -> Text { "{crash.fault.text} at 0x{Int(crash.address).hex(4)}" }

pub fn call_line(call: TracedCall) -> Text {
  // Nothing that a program puts in a call can start another line, or make a terminal hide a rule.
  claim is_printable(result)

  outcome: Text = match call.outcome {
    :ok(value) => "{value}"
    :error(errno) => errno.name.upper_ascii()
  }

  "[{call.pid} {show(call.program)}] {request_text(call)} = {outcome}"
}

pub spec fn is_printable(text: [u8]) -> Bool {
  every byte in text { byte is ' '..='~' }
}

pub fn quote(bytes: [u8]) -> Text {
  claim is_printable(result)

  "\"{codec.escape_bytes(bytes)}\""
}

fn request_text(call: TracedCall) -> Text {
  claim is_printable(result)

  match call.request {
    :exit(code) => "exit({code})"
    :fork => "fork()"
    :exec(path, argument) => "exec({show(path)}, {quote(argument)})"
    :wait(child) => "wait({child})"
    :open(path, flags) => "open({show(path)}, {flags_text(flags)})"
    :close(handle) => "close({handle_text(call, handle)})"
    :read(handle, buffer) =>
      "read({handle_text(call, handle)}, {filled(call, buffer)}, {buffer.size()})"
    :write(handle, buffer) => {
      bytes = call.memory[buffer.start..buffer.end]
      "write({handle_text(call, handle)}, {preview(bytes)}, {bytes.size})"
    }
    :dup(handle) => "dup({handle_text(call, handle)})"
    :dup2(source, target) => "dup2({handle_text(call, source)}, {target})"
    :pipe(buffer) if call.outcome is :ok(_) => {
      "pipe([{call.memory.load_le32(buffer.start)}, {call.memory.load_le32(buffer.start + 4)}])"
    }
    :pipe(_) => "pipe([])"
    :stat(path) => "stat({show(path)})"
    :list(path, index, buffer) =>
      "list({show(path)}, {index}, {filled(call, buffer)}, {buffer.size()})"
    :chdir(path) => "chdir({show(path)})"
    :mkdir(path) => "mkdir({show(path)})"
    :rmdir(path) => "rmdir({show(path)})"
    :unlink(path) => "unlink({show(path)})"
    :rename(source, target) => "rename({show(source)}, {show(target)})"
    :connect(address) => "connect({show(address)})"
    :invalid(number, _) => if Call.all.get(number) is some(known) {
      "{known.name}(?)"
    } else {
      "call_{number}(?)"
    }
  }
}

fn flags_text(flags: Flags) -> Text {
  claim is_printable(result)

  Flag.all.filter(flag => flags.has(flag)).map(flag => flag.name.upper_ascii()).join("|")
}

// A handle that was duplicated or inherited also shows who opened it, and with what number.
fn handle_text(call: TracedCall, handle: Handle) -> Text {
  claim is_printable(result)

  origin = call.origin else return "{handle}"
  if origin.object is :console or (origin.pid == call.pid and origin.handle == handle) {
    "{handle}<{object_text(origin.object)}>"
  } else {
    "{handle}<{object_text(origin.object)}, from {origin.pid}:{origin.handle}>"
  }
}

fn object_text(object: Object) -> Text {
  match object {
    :console => "console"
    :pipe => "pipe"
    :file(path) => show(path)
    :connection(address) => show(address)
  }
}

// The part of a buffer that the call filled.
fn filled(call: TracedCall, buffer: Buffer) -> Text {
  size = if call.outcome is :ok(count) { count } else { 0 }
  preview(call.memory[buffer.start..buffer.start + size])
}

fn preview(bytes: [u8]) -> Text {
  if bytes.size <= preview_size { quote(bytes) } else { "{quote(bytes[..preview_size])}..." }
}
