// Builds a machine around a short program, for tests that run one.
import ./kernel { Command }
import ./machine { Machine }

// The program is /bin/main, since in / it would stop changes from widening there. A semicolon
// separates lines, both in it and in `more`.
pub fn machine_with(source: Str, more: Str = "") -> Machine {
  var machine = Machine {}
  machine.load(
    "file /a \"abc\";program /bin/main;{source};buffer: space 64;end;{more}".replace(";", "\n")
  )
  machine
}

pub fn main_command() -> Command { Command.parse("/bin/main") }
