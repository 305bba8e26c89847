// Turns a program's text into a memory image. MACHINE.md describes the language.
import scan { Scanner }
import ./calls { Call, Flag }
import ./cpu { Instruction, Op, Register, Value, memory_size, stack_pointer }
import ./syntax

const name_bytes = ascii_set_where(c => c is 'a'..='z' | 'A'..='Z' | '0'..='9' | '_')

// Where the first pass found that things go.
type Layout { labels: Map<Text, u32>, strings_start: Size }

type Pass {
  layout: Layout?,  // The first pass has none, and uses 0 for each address that it needs.
  code: List<u8> = [],
  strings: List<u8> = [],  // The strings that operands point to, which follow the code.
  labels: Map<Text, u32> = Map(),
}

pub type Image = List<u8> where it.size <= memory_size

pub fn assemble(lines: [Str], first_line: Int = 1) -> Image {
  first = run_pass(lines, first_line, none)
  second =
    run_pass(lines, first_line, Layout { labels: first.labels, strings_start: first.code.size })
  second.code + second.strings
}

fn run_pass(lines: [Str], first_line: Int, take layout: Layout?) -> Pass {
  var pass = Pass { layout }
  syntax.each_statement(lines, first_line, (edit input) => {
    pass.statement(edit input)
    if pass.code.size + pass.strings.size > memory_size {
      fail input.error("the program doesn't fit in memory")
    }
  })

  pass
}

fn Pass.statement(edit self, edit input: Scanner) {
  var name: Text = input.eat_word(name_bytes)
  if input.eat(":") {
    if not is_label(name) { fail input.error("'{name}' can't be a label") }
    if @labels.put(name, u32(@code.size)) is not none {
      fail input.error("'{name}' is defined twice")
    }

    if input.skip_to_token() is none { return }
    name = input.eat_word(name_bytes)
  }

  match name {
    "sys" => @system_call(edit input)
    "text" => @code.append(syntax.string(edit input) + [0])
    "space" => {
      size = input.eat_word(name_bytes).parse_digits_max(10, memory_size)
      @code.grow_by(size else fail input.error("expected a size of up to {memory_size}"), 0)
    }
    "bytes" => loop {
      byte = u8.of(@constant(edit input)) else fail input.error("that doesn't fit in a byte")
      @code.push(byte)
      if not input.eat_token(",") { break }
    }
    else => {
      op = Op.from_name(name) else fail input.error("expected an instruction, not '{name}'")
      @emit(@instruction(op, edit input))
    }
  }
}

fn Pass.emit(edit self, instruction: Instruction) { @code.put_le64(instruction.encode()) }

fn Pass.instruction(edit self, op: Op, edit input: Scanner) -> Instruction {
  if op.operands is :nothing { return Instruction { op } }
  if op.operands is :value { return Instruction { op, value: @value(edit input) } }

  register = register_named(input.eat_word(name_bytes)) else fail input.error("expected a register")
  if op.operands is :register { return Instruction { op, register } }

  input.expect_token(",")
  value = @value(edit input)
  if op.operands is :register_value { return Instruction { op, register, value } }

  input.expect_token(",")
  target = u16.of(@constant(edit input)) else fail input.error("the jump goes outside memory")
  Instruction { op, register, value, target }
}

// `sys NAME, A, B` pushes the arguments, traps, and takes them off the stack again.
fn Pass.system_call(edit self, edit input: Scanner) {
  call = Call.from_name(input.eat_word(name_bytes)) else fail input.error("expected a system call")
  var arguments = List<Value>()
  while input.eat_token(",") { arguments.push(@value(edit input)) }
  if arguments.size != call.argument_count {
    fail input.error("{call.name} takes {call.argument_count.with_noun("argument", "arguments")}")
  }

  var pushed: u32 = 0
  for argument in reverse arguments {
    // In an argument, sp means where it pointed before the pushes.
    offset = if argument.base == stack_pointer {
      argument.offset +% pushed
    } else {
      argument.offset
    }

    @emit(Instruction { op: :push, value: Value { ..argument, offset } })
    pushed += 4
  }

  @emit(Instruction { op: :trap, value: Value { offset: u32(Int(call)) } })
  @emit(Instruction { op: :add, register: stack_pointer, value: Value { offset: pushed } })
}

// Reads terms that are joined by +, - or |, from left to right. The first may be a register.
fn Pass.value(edit self, edit input: Scanner) -> Value {
  var ahead = copy input, offset: u32 = 0
  base = register_named(ahead.eat_word(name_bytes))
  if base is not none {
    input = ahead
  } else if input.skip_to_token() != '-' {
    offset = @term(edit input)
  }

  loop {
    if input.eat_token("+") {
      offset +%= @term(edit input)
    } else if input.eat_token("-") {
      offset -%= @term(edit input)
    } else if base is none and input.eat_token("|") {
      offset |= @term(edit input)
    } else {
      return Value { base, offset }
    }
  }
}

fn Pass.constant(edit self, edit input: Scanner) -> u32 {
  value = @value(edit input)
  if value.base is not none { fail input.error("a register can't be used here") }

  // It may depend on a label, so only the second pass can tell whether it's in range.
  if @layout is none { 0 } else { value.offset }
}

fn Pass.term(edit self, edit input: Scanner) -> u32 {
  if input.skip_to_token() == '"' {
    address = (@layout?.strings_start else 0) + @strings.size
    @strings.append(syntax.string(edit input) + [0])
    return u32.of(address) else fail input.error("the program doesn't fit in memory")
  }

  word = input.eat_word(name_bytes)
  if flag_named(word) is some(flag) { return flag.bit }
  if not is_label(word) {
    return parse_number(word) else fail input.error("expected a 32-bit number, a label or a string")
  }

  layout = @layout else return 0
  layout.labels.get(word) else fail input.error("there's no label '{word}'")
}

fn parse_number(word: Str) -> u32? {
  number = if word.strip_prefix("0x") is some(hex) {
    hex.parse_digits(16)
  } else {
    word.parse_digits(10)
  }

  u32.of(try number)
}

fn register_named(word: Str) -> Register? {
  if word == "sp" { return stack_pointer }
  Register.of(try (try word.strip_prefix("r")).parse_digits(10))
}

fn flag_named(word: Str) -> Flag? {
  Flag.all.first_where(flag => flag.name.upper_ascii() == word)
}

fn is_label(word: Str) -> Bool {
  not word.is_empty()
    and not word[0].is_digit()
    and register_named(word) is none
    and flag_named(word) is none
}
