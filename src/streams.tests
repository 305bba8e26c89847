fn sample_streams() -> Streams {
  var machine = Machine {}
  machine.load("file /a \"abcde\"\nserver 1.2.3.4:5 \"hi\"")
  Streams(machine)
}

fn Streams.read_three(edit self, id: StreamId) -> Text? {
  var buffer = [u8(0); 3]
  size = try @read(id, edit buffer)
  buffer[..size].utf8_lossy()
}

test "each open has its own position, and does only what its flags allow" {
  var streams = sample_streams()
  reader = streams.open_file("/a", Flags { bits: 1 })
  appender = streams.open_file("/a", Flags { bits: 18 })
  expect streams.read_three(reader) == "abc"
  expect streams.write(appender, "f") == 1
  expect streams.read_three(reader) == "def"
  _ = streams.open_file("/a", Flags { bits: 10 })
  expect streams.read_three(reader) == ""
  expect streams.write(reader, "x") fails :bad_handle
  expect streams.read_three(appender) fails :bad_handle
}

test "a pipe ends only when its last writing handle is closed" {
  var streams = sample_streams()
  (reader, writer) = streams.open_pipe()
  streams.share(writer)
  expect streams.write(writer, "ab") == 2
  streams.release(writer)
  expect streams.read_three(reader) == "ab"
  expect streams.read_three(reader) is none
  streams.release(writer)
  expect streams.read_three(reader) == ""
  streams.release(reader)
  expect streams.open.size() == 0 and streams.pipes.size() == 0
}

test "a write to a full pipe waits, and fails once nobody can read it" {
  var streams = sample_streams()
  (reader, writer) = streams.open_pipe()
  expect streams.write(writer, "x".repeat(pipe_capacity)) == pipe_capacity
  expect streams.write(writer, "x") is none
  streams.release(reader)
  expect streams.write(writer, "x") fails :broken_pipe
}

test "a connection gives its server's reply" {
  var streams = sample_streams()
  connection = streams.connect("1.2.3.4:5")
  expect streams.read_three(connection) == "hi"
  expect streams.connect("1.2.3.4:6") fails :unreachable
}

test "reading nothing doesn't wait, and writing nothing doesn't grow a file" {
  var streams = sample_streams(), nothing = List<u8>()
  (reader, _) = streams.open_pipe()
  expect streams.read(reader, edit nothing) == 0

  writer = streams.open_file("/a", Flags { bits: 2 })
  expect streams.write(writer, "xy") == 2
  emptied = streams.open_file("/a", Flags { bits: 11 })
  expect streams.write(writer, "") == 0
  expect streams.read_three(emptied) == ""
}
