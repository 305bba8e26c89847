import ./programs { machine_with, main_command }

// Returns the result of each call, with a child's pid before its own.
fn results(source: Str, more: Str = "") -> Text {
  var seen = List<Text>()
  _ = run(
    machine_with(source, more),
    main_command(),
    Limits { max_steps: 100_000 },
    (pid, event, _) => {
      text: Text = match event {
        :call(:exit(code), _, _) => "exit({code})"
        :call(_, :ok(value), _) => "{value}"
        :call(_, :error(errno), _) => errno.name
        :crash(fault, _) => fault.name
        :still_running => return
      }

      seen.push(if pid == first_pid { text } else { "{pid}:{text}" })
    },
  )

  seen.join(" ")
}

fn exit_code(source: Str, max_steps: Size = 1_000_000) -> u8 {
  run(machine_with(source), main_command(), Limits { max_steps }, (_, _, _) => {})
}

test "a duplicate shares its position, and outlasts the original" {
  source = `sys open, "a", READ; sys dup, 3; sys read, 3, buffer, 2; sys close, 3; `
    + `sys read, 4, buffer, 9; sys close, 3; sys exit, 0`
  expect results(source) == "3 4 2 0 1 bad_handle exit(0)"
}

test "a child shares its parent's handles, and is waited for once" {
  source = `sys open, "a", READ; sys fork; jeq r0, 0, child; sys wait, 2; sys wait, 2; `
    + `child: sys read, 3, buffer, 2; sys exit, r0+5`
  expect results(source) == "3 2 2:2 2:exit(7) 7 no_child 1 exit(6)"
}

test "exec passes its argument, and closes just the handles that asked for it" {
  source = `sys open, "a", READ|CLOSE_ON_EXEC; sys dup, 3; sys exec, "a", ""; sys exec, "next", "a"`
  next = `program /next; sys stat, r1; sys close, 3; sys close, 4; sys exit, 0; end`
  expect results(source, next) == "3 4 not_program 0 3 bad_handle 0 exit(0)"
}

test "paths follow the working folder, and a folder lists its names" {
  source = `sys mkdir, "d"; sys chdir, "d"; sys rename, "../a", "bb"; sys list, ".", 0, buffer, 2; `
    + `sys list, ".", 0, buffer, 3; sys list, ".", 1, buffer, 3; sys unlink, buffer; sys exit, 0`
  expect results(source) == "0 0 0 too_long 2 0 0 exit(0)"
}

test "several writers fill one pipe at the same time, and no byte is lost" {
  source = """
      sys pipe, buffer
    spawn: sys fork; jeq r0, 0, writer; add r2, 1; jlt r2, 3, spawn
      sys close, 4
    drain: sys read, 3, buffer, 64; add r3, r0; jne r0, 0, drain
      jne r3, 45000, lost; sys exit, 0
    lost: sys exit, 1
    writer: sys write, 4, buffer, 50; add r4, 1; jlt r4, 300, writer
      sys exit, 0
    """
  expect exit_code(source) == 0
}

test "a crash ends just its own process, and an orphan runs on" {
  expect results("sys fork; jeq r0, 0, buffer; sys wait, 2; sys exit, 0")
    == "2 2:bad_instruction 255 exit(0)"
  expect results("sys fork; sys exit, r0") == "2 exit(2) 2:exit(0)"
}

test "an open that finds no free handle doesn't truncate the file" {
  source =
    `more: sys dup, 0; jge r0, 0, more; sys open, "a", WRITE|TRUNCATE; sys stat, "a"; sys exit, 0`
  expect results(source).ends_with(" 63 too_many too_many 3 exit(0)")
}

test "fork fails when there are 1024 processes" {
  source = "sys pipe, buffer; more: add r2, 1; sys fork; jge r0, 1, more; jeq r0, 0, child; "
    + "sys exit, r2-1000; child: sys close, 4; sys read, 3, buffer, 1; sys exit, 0"
  expect exit_code(source) == 24
}

test "dup2 closes what its target led to" {
  expect results("sys pipe, buffer; sys dup2, 0, 4; sys read, 3, buffer, 1; sys exit, 0")
    == "0 4 0 exit(0)"
}

test "a folder is gone after rmdir" {
  expect results(`sys mkdir, "d"; sys rmdir, "d"; sys chdir, "d"; sys exit, 0`)
    == "0 0 missing exit(0)"
}

test "exec passes all of an argument of 4,095 bytes, and refuses a longer one" {
  longest = "/".repeat(4094) + "a"
  source = "sys exec, \"next\", \"/{longest}\"; sys exec, \"next\", \"{longest}\""
  expect results(source, "program /next; sys stat, r1; sys exit, 0; end") == "too_long 0 3 exit(0)"
}

test "a program and its argument have to fit in memory together" {
  source = `sys exec, "huge", ""; sys exec, "next", "12345678"; sys exec, "next", "1234567"`
  more = "file /huge \"SIM1{"x".repeat(65537)}\"; program /next; space 65528; end"
  expect results(source, more) == "not_program too_long 0 bad_instruction"
}

test "a run that can't finish says why" {
  expect exit_code("sys pipe, buffer; sys fork; sys read, 3, buffer, 1") fails :deadlocked
  expect exit_code("sys exit, 9", max_steps: 2) == 9
  expect exit_code("sys exit, 9", max_steps: 1) fails :out_of_steps
  expect run(Machine {}, main_command(), Limits {}, (_, _, _) => {}) fails :not_started(:missing)
}

// Returns how many calls were traced, and whether the run then ran out of disk.
fn calls_within(max_disk: Growth, source: Str) -> (Int, Bool) {
  var call_count = 0
  _ = run(machine_with(source), main_command(), Limits { max_disk }, (_, event, _) => {
    if event is :call(_, _, _) { call_count += 1 }
  }) catch :out_of_disk {
    return (call_count, true)
  }

  (call_count, false)
}

test "a gap counts toward the disk's limit, and writing over a file or to a pipe doesn't" {
  source = `sys open, "a", WRITE; sys write, 3, 0, 3; sys pipe, buffer; sys write, 5, 0, 9; `
    + `sys write, 1, 0, 9; sys open, "a", WRITE|TRUNCATE; sys write, 3, 0, 1; sys exit, 0`
  expect calls_within(0, source) == (6, true)
  expect calls_within(1, source) == (8, false)
}

test "processes that write at the same time share the disk's limit" {
  source = """
      sys fork; sys fork; sys open, "log", WRITE|CREATE|APPEND
    more: sys write, 3, 0, 1; set r4, 0
    pause: add r4, 1; jlt r4, 5000, pause
      add r3, 1; jlt r3, 3, more
      div r0, 0
    """
  expect calls_within(11, source) == (18, true)
  expect calls_within(12, source) == (19, false)
}

test "a deleted file's space is freed when the last process that holds it ends" {
  source = `sys open, "a", READ; sys unlink, "a"; sys fork; jeq r0, 0, buffer; sys close, 3; `
  refill = `sys open, "b", WRITE|CREATE; sys write, 3, 0, 3; sys exit, 0`
  expect calls_within(0, source + refill) == (5, true)
  expect calls_within(0, source + "sys wait, 2;" + refill) == (8, false)
}

type Name = a | b
type FileHandle = Int where 3 <= it <= 4
type Amount = Int where 0 <= it <= 6

table Mode | flags: Str {
  plain    | "WRITE|CREATE"
  append   | "WRITE|CREATE|APPEND"
  truncate | "WRITE|CREATE|TRUNCATE"
}

type Step =
  | open(Name, Mode, FileHandle)
  | write(FileHandle, Amount)
  | close(FileHandle)
  | unlink(Name)
  | rename(Name, Name)

type Steps = List<Step> where it.size <= 30

// An open takes three calls, to put its file at the handle that the step names.
fn Step.source(self) -> Text {
  match self {
    :open(name, mode, handle) =>
      "sys open, \"{name}\", {mode.flags}; sys dup2, 0, {handle}; sys close, 0"
    :write(handle, amount) => "sys write, {handle}, 0, {amount}"
    :close(handle) => "sys close, {handle}"
    :unlink(name) => "sys unlink, \"{name}\""
    :rename(from, to) => "sys rename, \"{from}\", \"{to}\""
  }
}

data Opened { file: Int, appends: Bool, position: Int = 0 }

// A plain model of `calls_within`. After each step it adds up the files that can still be reached.
fn model_calls_within(max_disk: Int, steps: [Step]) -> (Int, Bool) {
  var sizes: List<Int> = [3], named = Map.of_pairs([(Name.a, 0)])
  var handles = Map<Int, Opened>(), call_count = 0
  for step in steps {
    match step {
      :open(name, mode, handle) => {
        file = named.get_or_insert(name, sizes.size)
        sizes.grow_to(file + 1, 0)
        if mode is :truncate { sizes[file] = 0 }
        handles[handle] = Opened { file, appends: mode is :append }
      }
      :write(handle, amount) => if edit handles.get(handle) is some(opened) and amount > 0 {
        opened.position = amount + if opened.appends { sizes[opened.file] } else { opened.position }
        sizes[opened.file] = max(sizes[opened.file], opened.position)
      }
      :close(handle) => handles.swap_remove(handle)
      :unlink(name) => named.swap_remove(name)
      :rename(from, to) => if named.swap_remove(from) is some(file) { named[to] = file }
    }

    reachable = Set.of(named.values() + handles.values().map(opened => opened.file))
    if reachable.keys().sum(file => sizes[file]) > 3 + max_disk { return (call_count, true) }
    call_count += if step is :open(_, _, _) { 3 } else { 1 }
  }

  (call_count, false)
}

test "a run ends just when its files would outgrow the limit" (later: Steps) {
  steps = [Step.open(:a, :plain, 3), :open(:b, :plain, 4)] + later
  source = "sys close, 0; {steps.map(step => step.source()).join(";")}"
  for max_disk in 0..16 by 3 {
    (call_count, is_full) = model_calls_within(max_disk, steps)
    expect calls_within(max_disk, source) == (1 + call_count, is_full)
  }
}
