// These tests run the real main, with its files and streams simulated.
import server/scenarios { CommandResult, run_command, write_file }

const small_machine = """
  file /src/a "one"
  file /src/b "two"
  file /src/c "three"
  file /src/d "four"
  file /secret "key"
  program /cat
    sys open, r1, READ
    sys dup2, r0, 0
    sys read, 0, buffer, 64
    sys write, 1, buffer, r0
    sys exit, 0
  buffer: space 64
  end
  """

fn with_tool(scene: fn()) {
  scenarios.run(main, autostart: false, files: [("small", small_machine)], scene)
}

// The step limit ends a run that a damaged copy of the machine file would send into a loop.
fn sysrec(arguments: Str) -> CommandResult { run_command("{arguments} -m small --max-steps 9999") }

test "trace prints each call" with scenarios {
  stdout = """
    [1 /cat] open(/src/a, READ) = 3
    [1 /cat] dup2(3</src/a>, 0) = 0
    [1 /cat] read(0</src/a, from 1:3>, "one", 64) = 3
    [1 /cat] write(1<console>, "one", 3) = 3
    [1 /cat] exit(0) = 0
    # run 1, "/cat src/a", exited with 0

    """
  with_tool(() => {
    expect sysrec("trace '/cat src/a'") == CommandResult { stdout }
  })
}

const training = "'/cat src/a' '/cat src/b' '/cat src/c'"

test "learn prints each rule with its evidence" with scenarios {
  stdout = """
    # run 1, "/cat src/a", exited with 0
    # run 2, "/cat src/b", exited with 0
    # run 3, "/cat src/c", exited with 0
    # 4 rules, with a folder for 3 or more files. 0 failed calls earned nothing.

    call dup2                                 # 3 calls in 3 runs
      # run 1: [1 /cat] dup2(3</src/a>, 0) = 0
    call exit                                 # 3 calls in 3 runs
      # run 1: [1 /cat] exit(0) = 0

    read /src/*                               # 6 calls in 3 runs
      # run 1: [1 /cat] open(/src/a, READ) = 3
      # 3 names used: a, b, c

    write console                             # 3 calls in 3 runs
      # run 1: [1 /cat] write(1<console>, "one", 3) = 3

    """
  with_tool(() => {
    expect sysrec("learn {training}") == CommandResult { stdout }
    expect sysrec("learn --widen-at 4 {training}").stdout.contains("\nread /src/c ")
    expect sysrec("learn --widen-at 1 {training}").exit_code == 2
  })
}

test "check shows what a new run would have had refused" with scenarios {
  stdout = """
    # run 1, "/cat src/../secret", exited with 0
    # run 2, "/cat gone", exited with 0
    # 2 of 10 calls would have been refused, apart from 2 that failed anyway.

    refused: read /secret                     # 2 calls in 1 run
      # run 1: [1 /cat] open(/secret, READ) = 3

    failed: read /gone                        # 1 call in 1 run
      # run 2: [1 /cat] open(/gone, READ) = MISSING
    failed: call invalid                      # 1 call in 1 run
      # run 2: [1 /cat] dup2(?) = BAD_HANDLE

    """
  with_tool(() => {
    write_file("policy", sysrec("learn {training} '/cat gone'").stdout)
    expect sysrec("check -p policy {training} '/cat gone' '/cat src/d'").exit_code == 0
    expect sysrec("check -p policy '/cat src/../secret' '/cat gone'")
      == CommandResult { exit_code: 1, stdout }
    expect sysrec("check -p small /cat").exit_code == 2
  })
}

test "tree draws a policy" with scenarios {
  with_tool(() => {
    write_file("policy", "read /src/*")
    expect run_command("tree -p policy")
      == CommandResult { stdout: "read /src/  [allow any name]\n" }
  })
}

test "bad input exits with 2, and says where it is" with scenarios {
  with_tool(() => {
    write_file("bad", "\nfolder tmp")
    expect sysrec("trace -m bad /cat")
      == CommandResult { exit_code: 2, stderr: "sysrec: bad:2: expected an absolute path\n" }
    expect sysrec("trace -m none /cat")
      == CommandResult { exit_code: 2, stderr: "sysrec: none: no such file or folder\n" }
    expect sysrec("trace").exit_code == 2
  })
}

test "a run that doesn't finish exits with 3" with scenarios {
  with_tool(() => {
    write_file("spin", "program /spin\njump 0\nend")
    expect sysrec("trace -m spin /spin") == CommandResult {
      exit_code: 3,
      stderr: "sysrec: run 1, \"/spin\", didn't finish within --max-steps\n",
    }

    expect sysrec("trace /secret") == CommandResult {
      exit_code: 3,
      stderr: "sysrec: run 1, \"/secret\", couldn't start: NOT_PROGRAM\n",
    }
  })
}
