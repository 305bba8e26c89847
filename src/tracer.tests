import ./programs { each_call, machine_with }

type File = x | y | z
type SmallHandle = Int where 2 <= it <= 6

type Step =
  | open(File, closes_on_exec: Bool)
  | connect
  | close(SmallHandle)
  | dup(SmallHandle)
  | dup2(SmallHandle, SmallHandle)
  | fork
  | exec
  | failed_exec

type Steps = List<Step> where it.size <= 24

const file_size = 500

// How a program opens files, and what it does with the handle in r2 to show where that leads.
table Probe | flags: Str     | start: Str          | source: Str {
  reading   | "READ"         | ""                  | "sys read, r2, buffer, 1"
  writing   | "WRITE|APPEND" | "sys pipe, buffer;" | `sys write, r2, buffer, 1; sys stat, "x"; sys stat, "y"; sys stat, "z"`
}

// The program probes each handle after every step. After a fork, the parent stops, and probes again
// once its child has taken the other steps.
fn machine_for(steps: [Step], kind: Probe) -> Machine {
  probe = "probe: set r2, 0; next: {kind.source}; add r2, 1; jlt r2, 8, next; ret"
  var source: Text = kind.start
  for index, step in steps {
    source += match step {
      :open(file, closes) =>
        "sys open, \"{file}\", {kind.flags}{if closes { "|CLOSE_ON_EXEC" } else { "" }}"
      :connect => `sys connect, "\x01\x02\x03\x04\x00\x05"`
      :close(handle) => "sys close, {handle}"
      :dup(handle) => "sys dup, {handle}"
      :dup2(from, to) => "sys dup2, {from}, {to}"
      :fork =>
        "sys fork; jeq r0, 0, child{index}; sys wait, r0; call probe; sys exit, 0; child{index}:"
      :exec => "sys exec, \"p{index}\", \"\"; {probe}; buffer: space 8; end; program /p{index}"
      :failed_exec => `sys exec, "x", ""`
    }

    source += "; call probe;"
  }

  machine_for_source("{source} sys exit, 0; {probe}")
}

fn machine_for_source(source: Str) -> Machine {
  var contents = "server 1.2.3.4:5 \"{"n".repeat(file_size)}\""
  for file in File.all {
    contents += ";file /{file} \"{file.name.repeat(file_size)}\""
  }

  machine_with(source, contents)
}

// Each file is full of its own letter, so the byte that a read returns shows where it really went.
fn check_handles(steps: [Step]) {
  exit_code = each_call(machine_for(steps, :reading), call => {
    if call.request is :read(_, buffer) {
      letter = call.memory[buffer.start]
      expected: Object? = match call.outcome {
        :error(_) => none
        :ok(0) => :console
        :ok(_) if letter == 'n' => :connection("1.2.3.4:5")
        :ok(_) => :file(['/', letter])
      }

      expect call.origin?.object == expected
    }
  })

  expect exit_code == 0
}

test "a read is charged to what it really read" (steps: Steps) {
  check_handles([Step.open(:x, false), :open(:y, true)] + steps)
}

// Every write appends one byte, so a file's size shows how many writes really went to it. Returns
// the process that made each write.
fn check_writes(machine: Machine) -> List<Pid> {
  var charged = Map<List<u8>, Int>(), writers = List<Pid>()
  exit_code = each_call(machine, call => {
    :ok(value) = call.outcome else return
    if call.request is :stat(path) { expect value == file_size + (charged.get(path) else 0) }
    if call.request is :write(_, _) {
      writers.push(call.pid)
      expect call.origin is not none
      if call.origin?.object is some(:file(path)) { charged.increment(path) }
    }
  })

  expect exit_code == 0
  writers
}

test "a write is charged to the file that really grew" (steps: Steps) {
  _ = check_writes(machine_for([Step.open(:x, false), :open(:y, true)] + steps, :writing))
}

test "processes that write at the same time by one handle number are told apart" {
  source = """
      sys open, "x", WRITE|APPEND; sys fork; jne r0, 0, more
      sys open, "y", WRITE|APPEND; sys dup2, 4, 3; sys fork; jne r0, 0, more
      sys close, 3; sys open, "z", WRITE|APPEND
    more: {Probe.writing.source.replace("r2", "3")}; set r4, 0
    pause: add r4, 1; jlt r4, 5000, pause
      add r3, 1; jlt r3, 3, more
      sys exit, 0
    """
  expect check_writes(machine_for_source(source)) == [1, 2, 1, 3, 2, 1, 3, 2, 3]
}

test "dup2 clears close-on-exec, except from a handle to itself" {
  check_handles([
    :open(:x, true),
    :dup2(3, 3),
    :dup2(3, 5),
    :dup(3),
    :fork,
    :exec,
    :open(:y, false),
  ])
}

test "an exec that fails closes no handle" { check_handles([:open(:x, true), :failed_exec]) }

test "a pipe's handles are read from memory, and remember who made them" {
  var origins = List<Origin?>()
  source = "sys close, 0; sys pipe, buffer; sys fork; sys dup, 3; sys close, r0; sys close, 0"
  _ = each_call(machine_with(source), call => {
    if call.pid == 2 { origins.push(copy call.origin) }
  })

  writer = Origin { object: :pipe, pid: 1, handle: 3 }
  expect origins == [writer, writer, Origin { ..writer, handle: 0 }]
}
