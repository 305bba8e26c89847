import ./programs { machine_with, main_command }

// Returns the result of each call, with a child's pid before its own.
fn results(source: Str, more: Str = "") -> Text {
  var seen = List<Text>()
  _ = run(machine_with(source, more), main_command(), 100_000, (pid, event, _) => {
    text: Text = match event {
      :call(:exit(code), _, _) => "exit({code})"
      :call(_, :ok(value), _) => "{value}"
      :call(_, :error(errno), _) => errno.name
      :crash(fault, _) => fault.name
    }

    seen.push(if pid == first_pid { text } else { "{pid}:{text}" })
  })

  seen.join(" ")
}

fn exit_code(source: Str, max_steps: Size = 1_000_000) -> u8 {
  run(machine_with(source), main_command(), max_steps, (_, _, _) => {})
}

test "a duplicate shares its position, and outlasts the original" {
  source = `sys open, "a", READ; sys dup, 3; sys read, 3, buffer, 2; sys close, 3; `
    + `sys read, 4, buffer, 9; sys close, 3; sys exit, 0`
  expect results(source) == "3 4 2 0 1 bad_handle exit(0)"
}

test "a child shares its parent's handles, and is waited for once" {
  source = `sys open, "a", READ; sys fork; jeq r0, 0, child; sys wait, 2; sys wait, 2; `
    + `child: sys read, 3, buffer, 2; sys exit, r0+5`
  expect results(source) == "3 2 2:2 2:exit(7) 7 no_child 1 exit(6)"
}

test "exec passes its argument, and closes just the handles that asked for it" {
  source = `sys open, "a", READ|CLOSE_ON_EXEC; sys dup, 3; sys exec, "a", ""; sys exec, "next", "a"`
  next = `program /next; sys stat, r1; sys close, 3; sys close, 4; sys exit, 0; end`
  expect results(source, next) == "3 4 not_program 0 3 bad_handle 0 exit(0)"
}

test "paths follow the working folder, and a folder lists its names" {
  source = `sys mkdir, "d"; sys chdir, "d"; sys rename, "../a", "bb"; sys list, ".", 0, buffer, 2; `
    + `sys list, ".", 0, buffer, 3; sys list, ".", 1, buffer, 3; sys unlink, buffer; sys exit, 0`
  expect results(source) == "0 0 0 too_long 2 0 0 exit(0)"
}

test "several writers fill one pipe at the same time, and no byte is lost" {
  source = """
      sys pipe, buffer
    spawn: sys fork; jeq r0, 0, writer; add r2, 1; jlt r2, 3, spawn
      sys close, 4
    drain: sys read, 3, buffer, 64; add r3, r0; jne r0, 0, drain
      jne r3, 45000, lost; sys exit, 0
    lost: sys exit, 1
    writer: sys write, 4, buffer, 50; add r4, 1; jlt r4, 300, writer
      sys exit, 0
    """
  expect exit_code(source) == 0
}

test "a crash ends just its own process, and an orphan runs on" {
  expect results("sys fork; jeq r0, 0, buffer; sys wait, 2; sys exit, 0")
    == "2 2:bad_instruction 255 exit(0)"
  expect results("sys fork; sys exit, r0") == "2 exit(2) 2:exit(0)"
}

test "an open that finds no free handle doesn't truncate the file" {
  source =
    `more: sys dup, 0; jge r0, 0, more; sys open, "a", WRITE|TRUNCATE; sys stat, "a"; sys exit, 0`
  expect results(source).ends_with(" 63 too_many too_many 3 exit(0)")
}

test "fork fails when there are 1024 processes" {
  source = "sys pipe, buffer; more: add r2, 1; sys fork; jge r0, 1, more; jeq r0, 0, child; "
    + "sys exit, r2-1000; child: sys close, 4; sys read, 3, buffer, 1; sys exit, 0"
  expect exit_code(source) == 24
}

test "dup2 closes what its target led to" {
  expect results("sys pipe, buffer; sys dup2, 0, 4; sys read, 3, buffer, 1; sys exit, 0")
    == "0 4 0 exit(0)"
}

test "a folder is gone after rmdir" {
  expect results(`sys mkdir, "d"; sys rmdir, "d"; sys chdir, "d"; sys exit, 0`)
    == "0 0 missing exit(0)"
}

test "exec passes all of an argument of 4,095 bytes, and refuses a longer one" {
  longest = "/".repeat(4094) + "a"
  source = "sys exec, \"next\", \"/{longest}\"; sys exec, \"next\", \"{longest}\""
  expect results(source, "program /next; sys stat, r1; sys exit, 0; end") == "too_long 0 3 exit(0)"
}

test "a program and its argument have to fit in memory together" {
  source = `sys exec, "huge", ""; sys exec, "next", "12345678"; sys exec, "next", "1234567"`
  more = "file /huge \"SIM1{"x".repeat(65537)}\"; program /next; space 65528; end"
  expect results(source, more) == "not_program too_long 0 bad_instruction"
}

test "a run that can't finish says why" {
  expect exit_code("sys pipe, buffer; sys fork; sys read, 3, buffer, 1") fails :deadlocked
  expect exit_code("sys exit, 9", max_steps: 2) == 9
  expect exit_code("sys exit, 9", max_steps: 1) fails :out_of_steps
  expect run(Machine {}, main_command(), none, (_, _, _) => {}) fails :not_started(:missing)
}
