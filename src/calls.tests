const data_start = 100

// Decodes a call in /home whose stack holds `arguments`, with `bytes` in memory at `data_start`.
fn decoded(call: Call, arguments: [u32], bytes: [u8] = []) -> Request {
  var memory = List.filled(memory_size, u8(0))
  for position, argument in arguments { memory.store_le32(4 * position, argument) }
  memory[data_start..data_start + bytes.size].copy_from(bytes)
  decode(u32(Int(call)), memory, 0, "/home")
}

test "paths and flags come from memory" {
  expect decoded(:open, [data_start, 6], "a/../b") == :open("/home/b".bytes, Flags { bits: 6 })
  expect decoded(:rename, [data_start, data_start + 2], "a\0/b")
    == :rename("/home/a".bytes, "/b".bytes)
  expect decoded(:connect, [data_start], [10, 0, 0, 7, 1, 187]) == :connect("10.0.0.7:443")
}

test "flags that are unknown, or that would change a file that's only open to read, are invalid" {
  expect decoded(:open, [data_start, each(0, 5, 9, 17, 34, 64, 129)], "a")
    is :invalid(_, :bad_flags)
}

test "a string has to end inside memory, and within the limit" {
  expect decoded(:stat, [data_start], "a".repeat(memory_size - data_start))
    is :invalid(_, :bad_address)
  expect decoded(:stat, [each(65536, 0xffff_ffff)]) is :invalid(_, :bad_address)
  expect decoded(:stat, [data_start]) is :invalid(_, :missing)
  expect decoded(:stat, [data_start], "/" + "a".repeat(4094)) is :stat(_)
  expect decoded(:stat, [data_start], "/" + "a".repeat(4095)) is :invalid(_, :too_long)
  expect decoded(:stat, [data_start], "/".repeat(4096)) is :invalid(_, :too_long)
  expect decoded(:stat, [data_start], "a".repeat(4094)) is :invalid(_, :too_long)
}

test "a buffer, a handle, the stack and the call's number are checked" {
  expect decoded(:read, [63, 65530, 6]) == :read(63, Buffer { start: 65530, end: 65536 })
  expect decoded(:read, [0, 65530, each(7, 0xffff_ffff)]) is :invalid(_, :bad_address)
  expect decoded(:pipe, [65528]) is :pipe(_)
  expect decoded(:pipe, [65529]) is :invalid(_, :bad_address)
  expect decoded(:close, [64]) is :invalid(_, :bad_handle)
  expect decode(0, [0, 0, 0], 0, "/") == :invalid(0, :bad_address)
  expect decode(99, [], 0, "/") == :invalid(99, :bad_call)
}

test "an address has one spelling" {
  expect is_address("255.0.0.7:65535")
  expect not is_address(each("10.0.0.7", "10.0.7:1", "10.0.0.07:1", "256.0.0.7:1", "1.1.1.1:65536"))
}
