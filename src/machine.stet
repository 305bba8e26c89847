// A machine as it is when a run starts, and the files that describe one. MACHINE.md has the format.
import scan { Scanner }
import ./assembler { Image }
import ./calls { Errno }
import ./cpu { memory_size }
import ./disk { Disk }
import ./names
import ./syntax { SyntaxError }

// A file is a program if it has this before its memory image.
const program_magic = "SIM1"

pub data Machine {
  disk: Disk = Disk(),
  servers: Map<Text, List<u8>> = Map(),  // What each address replies.
}

// Adds what a machine file describes. Its files and servers replace any of the same name.
pub fn Machine.load(edit self, text: Str) {
  lines = text.lines()
  var lines_read = 0
  while lines_read < lines.size {
    lines_read += 1
    syntax.parse_line(lines[lines_read - 1], lines_read, (edit input) => {
      @load_statement(edit input, lines, edit lines_read) catch Errno(_) {
        fail input.error("a file and a folder would have the same name")
      }
    })
  }
}

fn Machine.load_statement(edit self, edit input: Scanner, lines: [Str], edit lines_read: Int) {
  match syntax.word(edit input) {
    "folder" => @disk.install_folder(read_path(edit input))
    "file" => {
      path = read_path(edit input)
      @disk.install_file(path, syntax.string(edit input))
    }
    "server" => {
      address = syntax.word(edit input)
      if not calls.is_address(address) { fail input.error("expected an address like 10.0.0.7:443") }
      @servers[address] = syntax.string(edit input)
    }
    "program" => {
      path = read_path(edit input)
      rest = lines[lines_read..]
      size = rest.find_where(line => line.cut('#').0.trim() == "end")
        else fail input.error("the program has no 'end'")
      @disk.install_file(path, concat([
        program_magic,
        assembler.assemble(rest[..size], lines_read + 1),
      ]))
      lines_read += size + 1
    }
    else => fail input.error("expected folder, file, server or program")
  }
}

fn read_path(edit input: Scanner) -> List<u8> {
  path = if input.skip_to_token() == '"' {
    syntax.string(edit input)
  } else {
    word = syntax.word(edit input)
    if input.peek_byte() == '#' {
      fail input.error("a path with a # has to be in quotes, and a comment needs a space before it")
    }

    word.into_bytes()
  }

  if not path.starts_with("/") or path.has(0) { fail input.error("expected an absolute path") }
  resolved = names.resolve("/", path)
  if resolved.size > calls.max_string_size {
    fail input.error("a path has at most {calls.max_string_size.with_commas()} bytes")
  }

  resolved
}

pub fn Machine.program(self, path: [u8]) -> Image {
  contents = @disk.contents(@disk.find_file(path))
  image = contents.strip_prefix(program_magic) else fail Errno.not_program
  if image.size > memory_size { fail Errno.not_program }
  copy image
}
