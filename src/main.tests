// These tests run the real main, with its files and streams simulated. This file has the shared
// helpers and each command's main job, and end_to_end/ has a file for each other subject.
import server/scenarios { CommandResult, run_command, write_file }
import ./calls

const small_machine = """
  file /src/a "one"
  file /src/b "two"
  file /src/c "three"
  file /src/d "four"
  file /secret "key"
  program /cat
    sys open, r1, READ
    sys dup2, r0, 0
    sys read, 0, buffer, 64
    sys write, 1, buffer, r0
    sys exit, 0
  buffer: space 64
  end
  """

pub fn with_tool(scene: fn()) {
  scenarios.run(main, autostart: false, files: [("small", small_machine)], scene)
}

// The step limit ends a run that a damaged copy of the machine file would send into a loop.
pub fn sysrec(arguments: Str) -> CommandResult {
  run_command("{arguments} -m small --max-steps 9999")
}

pub fn learn_on(machine_file: Str, runs: Str) -> CommandResult {
  write_file("tools", machine_file)
  sysrec("learn -m tools {runs}")
}

pub const training = "'/cat src/a' '/cat src/b' '/cat src/c'"

test "trace prints each call" with scenarios {
  stdout = """
    [1 /cat] open(/src/a, READ) = 3
    [1 /cat] dup2(3</src/a>, 0) = 0
    [1 /cat] read(0</src/a, from 1:3>, "one", 64) = 3
    [1 /cat] write(1<console>, "one", 3) = 3
    [1 /cat] exit(0) = 0
    # run 1, "/cat src/a", exited with 0

    """
  with_tool(() => {
    expect sysrec("trace '/cat src/a'") == CommandResult { stdout }
  })
}

test "trace follows handles through fork and exec, and shows a child's crash" with scenarios {
  tools = """
    file /log ""
    file /key "k"
    program /bin/t
      sys open, "/log", WRITE|APPEND
      sys open, "/key", READ|CLOSE_ON_EXEC
      sys dup2, 3, 1
      sys fork
      jeq r0, 0, child
      sys wait, r0
      sys stat, "log"
      sys exit, 0
    child:
      sys exec, "bin/../bin/u", "go"
    end
    program /bin/u
      sys write, 1, r1, 2
      sys read, 4, 4096, 1
      div r0, 0
    end
    """
  stdout = """
    [1 /bin/t] open(/log, WRITE|APPEND) = 3
    [1 /bin/t] open(/key, READ|CLOSE_ON_EXEC) = 4
    [1 /bin/t] dup2(3</log>, 1) = 1
    [1 /bin/t] fork() = 2
    [2 /bin/t] exec(/bin/u, "go") = 0
    [2 /bin/u] write(1</log, from 1:3>, "go", 2) = 2
    [2 /bin/u] read(4, "", 1) = BAD_HANDLE
    [2] crashed: division by zero at 0x0050
    [1 /bin/t] wait(2) = 255
    [1 /bin/t] stat(/log) = 2
    [1 /bin/t] exit(0) = 0
    # run 1, "/bin/t", exited with 0

    """
  with_tool(() => {
    write_file("tools", tools)
    expect sysrec("trace -m tools /bin/t") == CommandResult { stdout }
  })
}

// It makes every kind of call, and each one succeeds.
const every_call = """
  server 1.2.3.4:5 ""
  program /bin/all
    sys mkdir, "d"
    sys chdir, "d"
    sys open, "a", WRITE|CREATE|EXCLUSIVE
    sys dup, 3
    sys dup2, 4, 1
    sys write, 1, "hi", 2
    sys close, 3
    sys rename, "a", "b"
    sys stat, "b"
    sys list, ".", 0, 999, 8
    sys unlink, "b"
    sys rmdir, "."
    sys pipe, 999
    sys read, 0, 999, 8
    sys connect, "\\x01\\x02\\x03\\x04\\x00\\x05"
    sys fork
    jne r0, 0, parent
    sys exec, "../bin/quit", "now"
  parent:
    sys wait, r0
    sys exit, r0
  end
  program /bin/quit
    sys exit, 0x1c8
  end
  """

test "trace decodes every kind of call" with scenarios {
  stdout = """
    [1 /bin/all] mkdir(/d) = 0
    [1 /bin/all] chdir(/d) = 0
    [1 /bin/all] open(/d/a, WRITE|CREATE|EXCLUSIVE) = 3
    [1 /bin/all] dup(3</d/a>) = 4
    [1 /bin/all] dup2(4</d/a, from 1:3>, 1) = 1
    [1 /bin/all] write(1</d/a, from 1:3>, "hi", 2) = 2
    [1 /bin/all] close(3</d/a>) = 0
    [1 /bin/all] rename(/d/a, /d/b) = 0
    [1 /bin/all] stat(/d/b) = 2
    [1 /bin/all] list(/d, 0, "b", 8) = 1
    [1 /bin/all] unlink(/d/b) = 0
    [1 /bin/all] rmdir(/d) = 0
    [1 /bin/all] pipe([3, 5]) = 0
    [1 /bin/all] read(0<console>, "", 8) = 0
    [1 /bin/all] connect(1.2.3.4:5) = 6
    [1 /bin/all] fork() = 2
    [2 /bin/all] exec(/bin/quit, "now") = 0
    [2 /bin/quit] exit(200) = 0
    [1 /bin/all] wait(2) = 200
    [1 /bin/all] exit(200) = 0
    # run 1, "/bin/all", exited with 200

    """
  expect calls.Call.all.all(call => stdout.contains("] {call.name}("))
  with_tool(() => {
    write_file("tools", every_call)
    expect sysrec("trace -m tools /bin/all") == CommandResult { stdout }
  })
}

test "learn prints each rule with its evidence" with scenarios {
  stdout = """
    # run 1, "/cat src/a", exited with 0
    # run 2, "/cat src/b", exited with 0
    # run 3, "/cat src/c", exited with 0
    # 4 rules, with a folder for 3 or more files. 0 failed calls earned nothing.

    call dup2                                 # 3 calls in 3 runs
      # run 1: [1 /cat] dup2(3</src/a>, 0) = 0
    call exit                                 # 3 calls in 3 runs
      # run 1: [1 /cat] exit(0) = 0

    read /src/*                               # 6 calls in 3 runs
      # run 1: [1 /cat] open(/src/a, READ) = 3
      # 3 names used: a, b, c

    write console                             # 3 calls in 3 runs
      # run 1: [1 /cat] write(1<console>, "one", 3) = 3

    """
  with_tool(() => {
    expect sysrec("learn {training}") == CommandResult { stdout }
    expect sysrec("learn --widen-at 4 {training}").stdout.contains("\nread /src/c ")
    expect sysrec("learn --widen-at 1 {training}").exit_code == 2
  })
}

test "check shows what a new run would have had refused" with scenarios {
  stdout = """
    # run 1, "/cat src/../secret", exited with 0
    # run 2, "/cat gone", exited with 0
    # 2 of 10 calls would have been refused, apart from 2 that failed anyway.

    refused: read /secret                     # 2 calls in 1 run
      # run 1: [1 /cat] open(/secret, READ) = 3

    failed: read /gone                        # 1 call in 1 run
      # run 2: [1 /cat] open(/gone, READ) = MISSING
    failed: call invalid                      # 1 call in 1 run
      # run 2: [1 /cat] dup2(?) = BAD_HANDLE

    """
  with_tool(() => {
    write_file("policy", sysrec("learn {training} '/cat gone'").stdout)
    expect sysrec("check -p policy {training} '/cat gone' '/cat src/d'").exit_code == 0
    expect sysrec("check -p policy '/cat src/../secret' '/cat gone'")
      == CommandResult { exit_code: 1, stdout }
    expect sysrec("check -p small /cat").exit_code == 2
  })
}

test "check lists an attack on what the machine lacks as failed, and still passes" with scenarios {
  tools = """
    program /bin/t
      sys open, "/home/ann/key", READ
      sys connect, host
      trap 99
      sys exit, 0
    host:
      bytes 203, 0, 113, 9, 1, 187
    end
    """
  stdout = """
    # run 1, "/bin/t", exited with 0
    # 0 of 4 calls would have been refused, apart from 3 that failed anyway.

    failed: read /home/ann/key                # 1 call in 1 run
      # run 1: [1 /bin/t] open(/home/ann/key, READ) = MISSING
    failed: connect 203.0.113.9:443           # 1 call in 1 run
      # run 1: [1 /bin/t] connect(203.0.113.9:443) = UNREACHABLE
    failed: call invalid                      # 1 call in 1 run
      # run 1: [1 /bin/t] call_99(?) = BAD_CALL

    """
  with_tool(() => {
    write_file("tools", tools)
    write_file("policy", "call exit\n")
    expect sysrec("check -p policy -m tools /bin/t") == CommandResult { stdout }
  })
}

test "check follows a child into another program, in the folder that it inherited" with scenarios {
  shell = """
    program /sh
      sys chdir, "src"
      sys fork
      jne r0, 0, parent
      sys exec, "../cat", r1
    parent:
      sys exit, 0
    end
    """
  stdout = """
    # run 1, "/sh b", exited with 0
    # 2 of 9 calls would have been refused.

    refused: read /src/b                      # 2 calls in 1 run
      # run 1: [2 /cat] open(/src/b, READ) = 3

    """
  with_tool(() => {
    write_file("policy", learn_on(shell, "'/sh a'").stdout)
    expect sysrec("check -p policy -m tools '/sh b'") == CommandResult { exit_code: 1, stdout }
  })
}

test "every call of every run is learned and checked" with scenarios {
  runs = " /bin/all".repeat(5)
  needed = """
    call close; call dup; call dup2; call exit; call fork; call pipe; call wait
    exec /bin/quit; connect 1.2.3.4:5; chdir /d; list /d; stat /d/b; read console
    write /d/a; write /d/b; create /d/a; create /d/b; delete /d/a; delete /d/b; mkdir /d; rmdir /d
    """
  with_tool(() => {
    learned = learn_on(every_call, runs).stdout
    expect policy_text.parse(learned) == policy_text.parse(needed.replace(";", "\n"))
    expect learned.count(" in 5 runs\n") == 21

    write_file("policy", learned)
    expect sysrec("check -p policy -m tools {runs}").stdout.contains("\n# 0 of 100 calls ")
    write_file("policy", "")
    expect sysrec("check -p policy -m tools {runs}").stdout.contains("\n# 100 of 100 calls ")
  })
}

test "tree draws a policy" with scenarios {
  with_tool(() => {
    write_file("policy", "read /src/*")
    expect run_command("tree -p policy")
      == CommandResult { stdout: "read /src/  [allow any name]\n" }
  })
}
