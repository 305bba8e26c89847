import ./cpu { Cpu }

// Runs a program up to its first trap, and decodes the call.
fn first_call(source: Str) -> calls.Request {
  var processor = Cpu(assemble(source.lines())), steps: Size = 1000
  some(:trap(number)) = processor.run(edit steps) else return :invalid(0, :bad_call)
  calls.decode(number, processor.memory[..], processor.registers[stack_pointer], "/")
}

test "sys passes strings and flags" {
  expect first_call(`sys open, "a#\x2a\n", WRITE|CREATE  # A comment`)
    == :open("/a#*\n".bytes, calls.Flags { bits: 6 })
}

test "labels can be used before and after they're defined" {
  source = """
      set r1, 0x4
    again: call add_ten
      add r1, -1
      jne r1, 0, again
      sys exit, r2+3-1
    add_ten:
      add r2, 10
      ret
    """
  expect first_call(source) == :exit(42)
}

test "a jump's target can be worked out from a label" {
  expect first_call("jeq r1, 0, end-8\ntrap 98\ntrap 99\nend:") == :invalid(99, :bad_call)
}

test "data follows the code in order" {
  source = "sys stat, name+2\nname: space 2\nbytes 97, 0x62\ntext \"c\"\ntext \"d\""
  expect first_call(source) == :stat("/abc".bytes)
}

test "an argument can point into the stack" {
  expect first_call("push 0x61\nsys open, sp, READ") == :open("/a".bytes, calls.Flags { bits: 1 })
}

fn mistake(source: Str) -> Text {
  _ = assemble(source.lines()) catch e { return "{e.line}: {e.message}" }
  "none"
}

test mistake {
  "ret\n\njump nowhere"  => "3: there's no label 'nowhere'"
  "a:\na:"               => "2: 'a' is defined twice"
  "r1: ret"              => "1: 'r1' can't be a label"
  "halt"                 => "1: expected an instruction, not 'halt'"
  "set r16, 1"           => "1: expected a register"
  "push 4294967296"      => "1: expected a 32-bit number, a label or a string"
  "jeq r1, 0, r2"        => "1: a register can't be used here"
  "sys close"            => "1: close takes 1 argument"
  "bytes 256"            => "1: that doesn't fit in a byte"
  "text \"a"             => "1: the string has no closing quote"
  "space 65536"          => "none"
  "space 65536\nbytes 0" => "2: the program doesn't fit in memory"
}
