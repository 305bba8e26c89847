// The invented processor: sixteen 32-bit registers, and 64 KiB of memory for code, data and stack.
//
// An instruction is a little-endian 64-bit word:
//
//   bits 0-6    the operation's position in Op, plus 1, so that zeroed memory isn't code
//   bit 7       set if the value includes the base register
//   bits 8-11   the register that's worked on
//   bits 12-15  the base register
//   bits 16-31  where a conditional jump goes
//   bits 32-63  the offset. The instruction's value is the offset plus the base register

must not panic

pub const memory_size = 1 << 16
pub const instruction_size = 8
pub const stack_pointer = 15

pub type Register = Int where 0 <= it < 16

pub type Operands = nothing | value | register | register_value | register_value_target

pub table Op | operands: Operands {
  set        | :register_value
  add        | :register_value
  sub        | :register_value
  mul        | :register_value
  div        | :register_value
  rem        | :register_value
  band       | :register_value
  bor        | :register_value
  bxor       | :register_value
  shl        | :register_value
  shr        | :register_value
  load       | :register_value
  loadb      | :register_value
  store      | :register_value
  storeb     | :register_value
  push       | :value
  pop        | :register
  jump       | :value
  jeq        | :register_value_target
  jne        | :register_value_target
  jlt        | :register_value_target
  jge        | :register_value_target
  call       | :value
  ret        | :nothing
  trap       | :value
}

pub data Value { base: Register? = none, offset: u32 = 0 }
pub data Instruction { op: Op, register: Register = 0, value: Value = Value {}, target: u16 = 0 }

pub fn Instruction.encode(self) -> u64 {
  claim decode(result) == self

  base_bits = if @value.base is some(base) { 0x80 | (u64(base) << 12) } else { u64(0) }
  u64(Int(@op) + 1)
    | base_bits
    | (u64(@register) << 8)
    | (u64(@target) << 16)
    | (u64(@value.offset) << 32)
}

inline fn decode(word: u64) -> Instruction? {
  base: Register? = if word & 0x80 == 0 { none } else { Int((word >> 12) & 15) }
  Instruction {
    op: try Op.all.get(Int(word & 0x7f) - 1),
    register: Int((word >> 8) & 15),
    value: Value { base, offset: u32(word >> 32) },
    target: u16.wrap(word >> 16),
  }
}

pub table Fault    | text: Str {
  bad_instruction  | "bad instruction"
  bad_address      | "bad address"
  division_by_zero | "division by zero"
}

// Why the processor stopped before its time was up. A trap has the system call's number.
pub type Interrupt = trap(u32) | fault(Fault)

pub data Cpu { registers: [u32; 16], pc: u32, memory: Box<[u8; memory_size]> }

// Loads a program at address 0, where it starts. The stack grows down from the end of memory.
pub fn Cpu.new(image: [u8]) -> Cpu {
  require image.size <= memory_size

  var cpu = Cpu { registers: [0; 16], pc: 0, memory: Box.of([u8(0); memory_size]) }
  cpu.memory[..image.size].copy_from(image)
  cpu.registers[stack_pointer] = memory_size
  cpu
}

// Runs until there's an interrupt or no steps are left. After a fault, `pc` is its instruction.
pub fn Cpu.run(edit self, edit steps_left: Size) -> Interrupt? {
  claim terminates
  claim never allocates

  while steps_left > 0 {
    steps_left -= 1
    trap = @step() catch fault { return :fault(fault) }
    if trap is some(number) { return :trap(number) }
  }

  none
}

// Returns the system call's number if the instruction was a trap.
inline fn Cpu.step(edit self) -> u32? {
  word = @memory.le64(@pc) else fail Fault.bad_address
  Instruction { op, register, value: operand, target } =
    decode(word) else fail Fault.bad_instruction
  value = if operand.base is some(base) {
    @registers[base] +% operand.offset
  } else {
    operand.offset
  }

  held = @registers[register]
  var next = @pc + instruction_size
  match op {
    :set => @registers[register] = value
    :add => @registers[register] = held +% value
    :sub => @registers[register] = held -% value
    :mul => @registers[register] = held *% value
    :div | :rem if value == 0 => fail Fault.division_by_zero
    :div => @registers[register] = held / value
    :rem => @registers[register] = held % value
    :band => @registers[register] = held & value
    :bor => @registers[register] = held | value
    :bxor => @registers[register] = held ^ value
    :shl => @registers[register] = held <<% (value & 31)
    :shr => @registers[register] = held >> (value & 31)
    :load => @registers[register] = @load(value)
    :loadb => @registers[register] = @memory.get(value) else fail Fault.bad_address
    :store => @store(value, held)
    :storeb if value >= memory_size => fail Fault.bad_address
    :storeb => @memory[value] = u8.wrap(held)
    :push => @push(value)
    :pop => @registers[register] = @pop()
    :jump => next = value
    :jeq => if held == value { next = target }
    :jne => if held != value { next = target }
    :jlt => if i32.wrap(held) < i32.wrap(value) { next = target }
    :jge => if i32.wrap(held) >= i32.wrap(value) { next = target }
    :call => {
      @push(next)
      next = value
    }
    :ret => next = @pop()
    :trap => {
      @pc = next
      return value
    }
  }

  @pc = next
  none
}

fn Cpu.load(self, address: u32) -> u32 { @memory.le32(address) else fail Fault.bad_address }

fn Cpu.store(edit self, address: u32, word: u32) {
  if address > memory_size - 4 { fail Fault.bad_address }
  @memory.store_le32(address, word)
}

fn Cpu.push(edit self, word: u32) {
  @registers[stack_pointer] -%= 4
  @store(@registers[stack_pointer], word)
}

fn Cpu.pop(edit self) -> u32 {
  word = @load(@registers[stack_pointer])
  @registers[stack_pointer] += 4
  word
}
