fn on_r1(op: Op, offset: u32) -> Instruction {
  Instruction { op, register: 1, value: Value { offset }, target: 800 }
}

// Sets r1 to `start`, and then runs one instruction.
fn run_one(start: u32, op: Op, value: u32) -> (Cpu, Interrupt?) {
  var image = List<u8>(), steps: Size = 2
  for instruction in [on_r1(:set, start), on_r1(op, value)] { image.put_le64(instruction.encode()) }
  var cpu = Cpu(image)
  interrupt = cpu.run(edit steps)
  (cpu, interrupt)
}

fn computed(start: u32, op: Op, value: u32) -> u32 { run_one(start, op, value).0.registers[1] }

test computed {
  0xffff_ffff, :add, 2  => 1
  1, :sub, 2            => 0xffff_ffff
  0x8000_0001, :mul, 2  => 2
  17, :div, 5           => 3
  17, :rem, 5           => 2
  12, :band, 10         => 8
  12, :bor, 10          => 14
  12, :bxor, 10         => 6
  3, :shl, 33           => 6
  0x8000_0000, :shr, 31 => 1
  0x1234, :load, 4      => 0x1234
  0x1234, :loadb, 5     => 0x12
}

fn jumps(start: u32, op: Op, value: u32) -> Bool { run_one(start, op, value).0.pc == 800 }

test jumps {
  1, :jeq, 1           => true
  1, :jne, 1           => false
  0xffff_ffff, :jlt, 0 => true
  0xffff_ffff, :jge, 0 => false
  0, :jge, 0           => true
}

fn interrupt(op: Op, value: u32) -> Interrupt? { run_one(1, op, value).1 }

test interrupt {
  :trap, 7       => :trap(7)
  :div, 0        => :fault(:division_by_zero)
  :rem, 0        => :fault(:division_by_zero)
  :store, 65532  => none
  :store, 65533  => :fault(:bad_address)
  :load, 65533   => :fault(:bad_address)
  :storeb, 65535 => none
  :storeb, 65536 => :fault(:bad_address)
  :pop, 0        => :fault(:bad_address)
}

test "the layout of an instruction" {
  value = Value { base: 2, offset: 0xaabb_ccdd }
  expect Instruction { op: :add, register: 1, value, target: 0x3344 }.encode()
    == 0xaabb_ccdd_3344_2182
  expect decode(0) is none
}
