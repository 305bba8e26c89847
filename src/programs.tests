// Builds a machine around a short program, and runs it.
import ./kernel { Command, Limits }
import ./machine { Machine }
import ./tracer { TracedCall }

// The program is /bin/main, since in / it would stop changes from widening there. A semicolon
// separates lines, both in it and in `more`.
pub fn machine_with(source: Str, more: Str = "") -> Machine {
  var machine = Machine {}
  machine.load(
    "file /a \"abc\";program /bin/main;{source};buffer: space 64;end;{more}".replace(";", "\n")
  )
  machine
}

pub fn main_command() -> Command { Command.parse("/bin/main") }

// Runs /bin/main, and returns its exit code. The limit fails a test that would otherwise hang.
pub fn each_call(machine: Machine, visit: fn(TracedCall)) -> u8 {
  tracer.run(machine, main_command(), Limits { max_steps: 1_000_000 }, traced => {
    if traced is :call(call) { visit(call) }
  })
}
