import ./programs { machine_with, main_command }

type File = x | y | z
type SmallHandle = Int where 2 <= it <= 6

type Step =
  | open(File, closes_on_exec: Bool)
  | connect
  | close(SmallHandle)
  | dup(SmallHandle)
  | dup2(SmallHandle, SmallHandle)
  | fork
  | exec

type Steps = List<Step> where it.size <= 24

// The program reads a byte from each handle after every step. After a fork, the parent stops, and
// reads again once its child has taken the other steps.
fn machine_for(steps: [Step]) -> Machine {
  probe = "probe: set r2, 0; next: sys read, r2, buffer, 1; add r2, 1; jlt r2, 8, next; ret"
  var source = ""
  for index, step in steps {
    source += match step {
      :open(file, closes) =>
        "sys open, \"{file}\", READ{if closes { "|CLOSE_ON_EXEC" } else { "" }}"
      :connect => `sys connect, "\x01\x02\x03\x04\x00\x05"`
      :close(handle) => "sys close, {handle}"
      :dup(handle) => "sys dup, {handle}"
      :dup2(from, to) => "sys dup2, {from}, {to}"
      :fork =>
        "sys fork; jeq r0, 0, child{index}; sys wait, r0; call probe; sys exit, 0; child{index}:"
      :exec => "sys exec, \"p{index}\", \"\"; {probe}; buffer: space 1; end; program /p{index}"
    }

    source += "; call probe;"
  }

  var contents = "server 1.2.3.4:5 \"{"n".repeat(500)}\""
  for file in File.all { contents += ";file /{file} \"{file.name.repeat(500)}\"" }
  machine_with("{source} sys exit, 0; {probe}", contents)
}

// Each file is full of its own letter, so the byte that a read returns shows where it really went.
fn check_handles(steps: [Step]) {
  exit_code = run(machine_for(steps), main_command(), none, traced => {
    if traced is :call(call) and call.request is :read(_, buffer) {
      letter = call.memory[buffer.start]
      expected: Object? = match call.outcome {
        :error(_) => none
        :ok(0) => :console
        :ok(_) if letter == 'n' => :connection("1.2.3.4:5")
        :ok(_) => :file(['/', letter])
      }

      expect call.origin?.object == expected
    }
  })

  expect exit_code == 0
}

test "a read is charged to what it really read" (steps: Steps) {
  check_handles([Step.open(:x, false), :open(:y, true)] + steps)
}

test "dup2 clears close-on-exec, except from a handle to itself" {
  check_handles([
    :open(:x, true),
    :dup2(3, 3),
    :dup2(3, 5),
    :dup(3),
    :fork,
    :exec,
    :open(:y, false),
  ])
}

test "a pipe's handles are read from memory, and remember who made them" {
  var origins = List<Origin?>()
  source = "sys close, 0; sys pipe, buffer; sys fork; sys dup, 3; sys close, r0; sys close, 0"
  _ = run(machine_with(source), main_command(), none, traced => {
    if traced is :call(call) and call.pid == 2 { origins.push(copy call.origin) }
  })

  writer = Origin { object: :pipe, pid: 1, handle: 3 }
  expect origins == [writer, writer, Origin { ..writer, handle: 0 }]
}
