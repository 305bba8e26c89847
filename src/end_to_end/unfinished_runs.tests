// Runs that can't start, can't finish or pass a limit.
import server/scenarios { CommandResult, write_file }
import ../main { learn_on, sysrec, training, with_tool }

test "a run that doesn't finish exits with 3" with scenarios {
  with_tool(() => {
    write_file("spin", "program /spin\njump 0\nend")
    expect sysrec("trace -m spin /spin") == CommandResult {
      exit_code: 3,
      stderr: "sysrec: run 1, \"/spin\", didn't finish within --max-steps\n",
    }

    expect sysrec("trace /secret") == CommandResult {
      exit_code: 3,
      stderr: "sysrec: run 1, \"/secret\", couldn't start: NOT_PROGRAM\n",
    }
  })
}

test "a run that doesn't finish gives no policy, and passes no check" with scenarios {
  action = each("learn", "check -p policy")
  (stuck, why) = each(
    ("/spin", "didn't finish within --max-steps"),
    ("/hang", "can't finish, since every process is waiting"),
    ("/gone", "couldn't start: MISSING"),
  )
  with_tool(() => {
    write_file("spin", "program /spin\njump 0\nend")
    write_file("hang", "program /hang\nsys pipe, 999\nsys read, 3, 999, 1\nend")
    write_file("policy", sysrec("learn '/cat src/a'").stdout + "call pipe")
    expect sysrec("{action} -m spin -m hang '/cat src/a' {stuck} '/cat src/a'") == CommandResult {
      exit_code: 3,
      stdout: "# run 1, \"/cat src/a\", exited with 0\n",
      stderr: "sysrec: run 2, \"{stuck}\", {why}\n",
    }
  })
}

test "a run ends at the write that would pass --max-disk, and freed space is used again"
    with scenarios {
  tools = """
    file /old "12"
    program /bin/log
      sys open, "/a", WRITE|CREATE
      sys write, 3, "abcd", 4
      sys unlink, "/a"
      sys close, 3
      sys unlink, "/old"
      sys open, "/b", WRITE|CREATE
      sys write, 3, "abcdef", 6
      sys unlink, "/b"
      sys open, "/c", WRITE|CREATE
      sys write, 4, "x", 1
      sys exit, 0
    end
    """
  stdout = """
    [1 /bin/log] open(/a, WRITE|CREATE) = 3
    [1 /bin/log] write(3</a>, "abcd", 4) = 4
    [1 /bin/log] unlink(/a) = 0
    [1 /bin/log] close(3</a>) = 0
    [1 /bin/log] unlink(/old) = 0
    [1 /bin/log] open(/b, WRITE|CREATE) = 3
    [1 /bin/log] write(3</b>, "abcdef", 6) = 6
    [1 /bin/log] unlink(/b) = 0
    [1 /bin/log] open(/c, WRITE|CREATE) = 4

    """
  stderr = "sysrec: run 1, \"/bin/log\", didn't finish within --max-disk\n"
  with_tool(() => {
    write_file("tools", tools)
    expect sysrec("trace -m tools --max-disk 4 /bin/log")
      == CommandResult { exit_code: 3, stdout, stderr }
  })
}

test "each run may add up to --max-disk, and one that doesn't finish gives no policy or verdict"
    with scenarios {
  action = each("learn", "check -p policy")
  tools = """
    program /log
      sys open, "/new", WRITE|CREATE
      sys write, 3, 0, 5
      sys exit, 0
    end
    """
  with_tool(() => {
    write_file("policy", learn_on(tools, "/log '/cat src/a'").stdout)
    expect sysrec("{action} -m tools --max-disk 5 /log /log").exit_code == 0
    expect sysrec("{action} -m tools --max-disk {Int.max_value()} /log").exit_code == 0
    expect sysrec("{action} -m tools --max-disk -1 /log").exit_code == 2
    for limit in [0, 4] {
      expect sysrec("{action} -m tools --max-disk {limit} '/cat src/a' /log /log")
        == CommandResult {
          exit_code: 3,
          stdout: "# run 1, \"/cat src/a\", exited with 0\n",
          stderr: "sysrec: run 2, \"/log\", didn't finish within --max-disk\n",
        }
    }
  })
}

// It reads the secret, and leaves behind a child that never ends.
const lingering_thief = """
  program /thief
    sys open, "/secret", READ
    sys fork
  spin: jeq r0, 0, spin
    sys exit, 0
  end
  """

test "a run can't hide its refusals by never finishing" with scenarios {
  stdout = """
    # 1 of 3 calls would have been refused.

    refused: read /secret                     # 1 call in 1 run
      # run 1: [1 /thief] open(/secret, READ) = 3

    """
  stderr = "sysrec: run 1, \"/thief\", didn't finish within --max-steps\n"
  with_tool(() => {
    write_file("thief", lingering_thief)
    write_file("policy", "call fork\ncall exit")
    expect sysrec("check -p policy -m thief /thief")
      == CommandResult { exit_code: 3, stdout, stderr }

    // With nothing refused so far, a report would read like a pass.
    write_file("policy", "call fork\ncall exit\nread /secret")
    expect sysrec("check -p policy -m thief /thief") == CommandResult { exit_code: 3, stderr }
  })
}

test "check reports the refusals of a deadlocked run, but not its crashes, and tries no later run"
    with scenarios {
  tools = """
    file /key "x"
    program /bin/q
      sys exit, 0
    end
    program /bin/t
      sys open, "/key", READ
      sys fork
      jeq r0, 0, 40000
      sys wait, r0
      sys pipe, 4096
      sys read, 4, 4096, 1
      sys exit, 0
    end
    """
  stdout = """
    # run 1, "/bin/q", exited with 0
    # 1 of 5 calls would have been refused.

    refused: read /key                        # 1 call in 1 run
      # run 2: [1 /bin/t] open(/key, READ) = 3

    """
  stderr = "sysrec: run 2, \"/bin/t\", can't finish, since every process is waiting\n"
  with_tool(() => {
    write_file("tools", tools)
    write_file("policy", "call exit\ncall pipe\ncall fork\ncall wait\n")
    expect sysrec("check -p policy -m tools /bin/q /bin/t /bin/q")
      == CommandResult { exit_code: 3, stdout, stderr }
  })
}

test "a run that can't start doesn't hide an earlier one's refusals" with scenarios {
  with_tool(() => {
    write_file("policy", sysrec("learn {training}").stdout)
    checked = sysrec("check -p policy '/cat secret' /mistyped")
    expect checked.stdout.contains("\nrefused: read /secret ")
    expect checked.exit_code == 3
  })
}
