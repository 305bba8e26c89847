// What handles lead to: open files, pipes, connections and the console. Handles that came from
// dup or fork share one stream, and so they share its position.
import idmap { Id, IdMap }
import ./calls { Errno, Flags }
import ./disk { File }
import ./machine { Machine }

// A write to a pipe waits while this much is unread.
const pipe_capacity = 4096

type Stream =
  | console
  | file(Id<File>, Flags)
  | pipe_reader(Id<Pipe>)
  | pipe_writer(Id<Pipe>)
  | connection(reply: List<u8>)

pub type OpenStream { stream: Stream, position: Size = 0, handle_count: Size = 1 }
pub type StreamId = Id<OpenStream>

type Pipe { unread: Deque<u8> = Deque(), has_both_ends: Bool = true }

pub type Streams {
  pub machine: Machine,
  open: IdMap<OpenStream> = IdMap(),
  pipes: IdMap<Pipe> = IdMap(),
}

pub fn Streams.new(take machine: Machine) -> Streams { Streams { machine } }

fn Streams.add(edit self, take stream: Stream) -> StreamId { @open.add(OpenStream { stream }) }

pub fn Streams.open_console(edit self) -> StreamId { @add(:console) }

pub fn Streams.open_file(edit self, path: [u8], flags: Flags) -> StreamId {
  proved require path.size <= calls.max_string_size

  file = @machine.disk.open(path, flags)
  @add(:file(file, flags))
}

// Returns the end for reading, and then the end for writing.
pub fn Streams.open_pipe(edit self) -> (StreamId, StreamId) {
  pipe = @pipes.add(Pipe {})
  reader = @add(:pipe_reader(pipe))
  (reader, @add(:pipe_writer(pipe)))
}

pub fn Streams.connect(edit self, address: Str) -> StreamId {
  reply = @machine.servers.get(address) else fail Errno.unreachable
  @add(:connection(reply))
}

// Counts one more handle for the stream.
pub fn Streams.share(edit self, id: StreamId) { @open.at(id).handle_count += 1 }

// Counts one handle less, and closes the stream if that was the last.
pub fn Streams.release(edit self, id: StreamId) {
  @open.at(id).handle_count -= 1
  if @open.at(id).handle_count > 0 { return }

  match @open.at(id).stream {
    :file(file, _) => @machine.disk.release(file)
    :pipe_reader(pipe) | :pipe_writer(pipe) => {
      if @pipes.at(pipe).has_both_ends {
        @pipes.at(pipe).has_both_ends = false
      } else {
        _ = @pipes.remove(pipe)
      }
    }
    :console | :connection(_) => {}
  }

  _ = @open.remove(id)
}

// Returns how many bytes were read, or none if the caller has to wait and try again.
pub fn Streams.read(edit self, id: StreamId, edit buffer: [u8]) -> Size? {
  edit open = @open.at(id)
  match open.stream {
    :console => 0
    :file(file, flags) if flags.has(:read) =>
      copy_next(@machine.disk.contents(file), edit open.position, edit buffer)
    :connection(reply) => copy_next(reply, edit open.position, edit buffer)
    :pipe_reader(pipe) => @pipes.at(pipe).read(edit buffer)
    :file(_, _) | :pipe_writer(_) => fail Errno.bad_handle
  }
}

// Writes all of the bytes and returns their count, or none if the caller has to wait and try again.
pub fn Streams.write(edit self, id: StreamId, bytes: [u8]) -> Size? {
  edit open = @open.at(id)
  match open.stream {
    :console | :connection(_) => bytes.size
    :file(file, flags) if flags.has(:write) => {
      if flags.has(:append) { open.position = @machine.disk.contents(file).size }
      @machine.disk.write(file, open.position, bytes)
      open.position += bytes.size
      bytes.size
    }
    :pipe_writer(pipe) => @pipes.at(pipe).write(bytes)
    :file(_, _) | :pipe_reader(_) => fail Errno.bad_handle
  }
}

fn copy_next(source: [u8], edit position: Size, edit buffer: [u8]) -> Size {
  if position >= source.size { return 0 }  // A file may have been truncated since the last read.
  next = source[position..].first_items(buffer.size)
  buffer[..next.size].copy_from(next)
  position += next.size
  next.size
}

fn Pipe.read(edit self, edit buffer: [u8]) -> Size? {
  if @unread.is_empty() and @has_both_ends and not buffer.is_empty() { return none }
  for count, edit byte in buffer { byte = @unread.pop_front() else return count }
  buffer.size
}

fn Pipe.write(edit self, bytes: [u8]) -> Size? {
  if not @has_both_ends { fail Errno.broken_pipe }
  if @unread.size >= pipe_capacity { return none }
  for byte in bytes { @unread.push_back(byte) }
  bytes.size
}
