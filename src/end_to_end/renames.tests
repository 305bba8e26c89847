// What a rename needs, and how renamed files count toward a wide rule.
import server/scenarios { CommandResult, write_file }
import ../main { learn_on, sysrec, with_tool }
import ../policy_text

test "a tool that saves files by renaming them earns no reading" with scenarios {
  tools = """
    file /home/ann/secret "pin"
    program /bin/save
      sys open, "/home/ann/a.tmp", WRITE|CREATE
      sys rename, "/home/ann/a.tmp", "/home/ann/a"
      sys open, "/home/ann/b.tmp", WRITE|CREATE
      sys rename, "/home/ann/b.tmp", "/home/ann/b"
      sys open, "/home/ann/c.tmp", WRITE|CREATE
      sys rename, "/home/ann/c.tmp", "/home/ann/c"
      sys exit, 0
    end
    """
  stdout = """
    # run 1, "/bin/save", exited with 0
    # 4 rules, with a folder for 3 or more files. 0 failed calls earned nothing.

    call exit                                 # 1 call in 1 run
      # run 1: [1 /bin/save] exit(0) = 0

    write /home/ann/*                         # 6 calls in 1 run
      # run 1: [1 /bin/save] open(/home/ann/a.tmp, WRITE|CREATE) = 3
      # 6 names used: a.tmp, a, b.tmp, b, c.tmp, c

    create /home/ann/*                        # 6 calls in 1 run
      # run 1: [1 /bin/save] open(/home/ann/a.tmp, WRITE|CREATE) = 3
      # 6 names used: a.tmp, a, b.tmp, b, c.tmp, c

    delete /home/ann/*                        # 3 calls in 1 run
      # run 1: [1 /bin/save] rename(/home/ann/a.tmp, /home/ann/a) = 0
      # 3 names used: a.tmp, b.tmp, c.tmp

    """
  with_tool(() => {
    expect learn_on(tools, "/bin/save") == CommandResult { stdout }
  })
}

// Checks a run against the policy that a tool earns by saving files in /home/ann through renames.
fn check_as_saver(machine_file: Str, run: Str) -> CommandResult {
  write_file("tools", machine_file)
  write_file("policy", "call exit\nwrite /home/ann/*\ncreate /home/ann/*\ndelete /home/ann/*\n")
  sysrec("check -p policy -m tools {run}")
}

test "a tool that saves by renaming may save more files, but not read a secret beside them"
    with scenarios {
  tools = """
    file /home/ann/secret "pin"
    file /home/ann/e.tmp "stale"
    program /bin/save
      sys open, "/home/ann/d.tmp", WRITE|CREATE
      sys rename, "/home/ann/d.tmp", "/home/ann/d"
      sys rename, "/home/ann/d", "/home/ann/d.old"
      sys open, "/home/ann/e.tmp", WRITE|TRUNCATE
      sys rename, "/home/ann/e.tmp", "/home/ann/e"
      sys open, "/home/ann/secret", READ
      sys exit, 0
    end
    """
  stdout = """
    # run 1, "/bin/save", exited with 0
    # 1 of 7 calls would have been refused.

    refused: read /home/ann/secret            # 1 call in 1 run
      # run 1: [1 /bin/save] open(/home/ann/secret, READ) = 5

    """
  with_tool(() => {
    expect check_as_saver(tools, "/bin/save") == CommandResult { exit_code: 1, stdout }
  })
}

test "a secret isn't a run's own for being opened with CREATE, or moved over the run's own file"
    with scenarios {
  tools = """
    file /home/ann/secret "pin"
    program /bin/spy
      sys open, "/home/ann/x", WRITE|CREATE
      sys open, "/home/ann/secret", WRITE|CREATE
      sys rename, "/home/ann/secret", "/home/ann/x"
      sys rename, "/home/ann/x", "/home/ann/y"
      sys exit, 0
    end
    """
  stdout = """
    # run 1, "/bin/spy", exited with 0
    # 2 of 5 calls would have been refused.

    refused: read /home/ann/secret            # 1 call in 1 run
      # run 1: [1 /bin/spy] rename(/home/ann/secret, /home/ann/x) = 0
    refused: read /home/ann/x                 # 1 call in 1 run
      # run 1: [1 /bin/spy] rename(/home/ann/x, /home/ann/y) = 0

    """
  with_tool(() => {
    expect check_as_saver(tools, "/bin/spy") == CommandResult { exit_code: 1, stdout }
  })
}

test "moving a file earns reading it, but doesn't count toward reading its folder" with scenarios {
  tools = """
    folder /out
    file /in/a "1"
    file /in/b "2"
    file /in/c "3"
    program /bin/move
      sys open, "/in/a", READ
      sys open, "/in/b", READ
      sys rename, "/in/a", "/out/a"
      sys rename, "/in/b", "/out/b"
      sys rename, "/in/c", "/out/c"
      sys exit, 0
    end
    """
  stdout = """
    # run 1, "/bin/move", exited with 0
    # 7 rules, with a folder for 3 or more files. 0 failed calls earned nothing.

    call exit                                 # 1 call in 1 run
      # run 1: [1 /bin/move] exit(0) = 0

    read /in/a                                # 2 calls in 1 run
      # run 1: [1 /bin/move] open(/in/a, READ) = 3
    read /in/b                                # 2 calls in 1 run
      # run 1: [1 /bin/move] open(/in/b, READ) = 4
    read /in/c                                # 1 call in 1 run
      # run 1: [1 /bin/move] rename(/in/c, /out/c) = 0

    write /out/*                              # 3 calls in 1 run
      # run 1: [1 /bin/move] rename(/in/a, /out/a) = 0
      # 3 names used: a, b, c

    create /out/*                             # 3 calls in 1 run
      # run 1: [1 /bin/move] rename(/in/a, /out/a) = 0
      # 3 names used: a, b, c

    delete /in/*                              # 3 calls in 1 run
      # run 1: [1 /bin/move] rename(/in/a, /out/a) = 0
      # 3 names used: a, b, c

    """
  with_tool(() => {
    expect learn_on(tools, "/bin/move") == CommandResult { stdout }
  })
}

// One tool reads three files and replaces each from one temporary name. Another replaces two of
// them.
const replacing_tools = """
  folder /t
  file /d/a "1"
  file /d/b "2"
  file /d/c "3"
  program /bin/all
    sys open, "/d/a", READ
    sys open, "/d/b", READ
    sys open, "/d/c", READ
    sys open, "/t/tmp", WRITE|CREATE
    sys rename, "/t/tmp", "/d/a"
    sys open, "/t/tmp", WRITE|CREATE
    sys rename, "/t/tmp", "/d/b"
    sys open, "/t/tmp", WRITE|CREATE
    sys rename, "/t/tmp", "/d/c"
    sys exit, 0
  end
  program /bin/two
    sys open, "/t/b", WRITE|CREATE
    sys rename, "/t/b", "/d/b"
    sys open, "/t/c", WRITE|CREATE
    sys rename, "/t/c", "/d/c"
    sys exit, 0
  end
  """

test "three files that were read widen their folder, whichever run replaces them last"
    with scenarios {
  stdout = """
    # run 1, "/bin/two", exited with 0
    # run 2, "/bin/all", exited with 0
    # 7 rules, with a folder for 3 or more files. 0 failed calls earned nothing.

    call exit                                 # 2 calls in 2 runs
      # run 1: [1 /bin/two] exit(0) = 0

    read /d/*                                 # 3 calls in 1 run
      # run 2: [1 /bin/all] open(/d/a, READ) = 3
      # 3 names used: a, b, c

    write /d/*                                # 5 calls in 2 runs
      # run 1: [1 /bin/two] rename(/t/b, /d/b) = 0
      # 3 names used: b, c, a
    write /t/*                                # 5 calls in 2 runs
      # run 1: [1 /bin/two] open(/t/b, WRITE|CREATE) = 3
      # 3 names used: b, c, tmp

    create /d/*                               # 5 calls in 2 runs
      # run 1: [1 /bin/two] rename(/t/b, /d/b) = 0
      # 3 names used: b, c, a
    create /t/*                               # 5 calls in 2 runs
      # run 1: [1 /bin/two] open(/t/b, WRITE|CREATE) = 3
      # 3 names used: b, c, tmp

    delete /t/*                               # 5 calls in 2 runs
      # run 1: [1 /bin/two] rename(/t/b, /d/b) = 0
      # 3 names used: b, c, tmp

    """
  with_tool(() => {
    expect learn_on(replacing_tools, "/bin/two /bin/all") == CommandResult { stdout }
    expect policy_text.parse(learn_on(replacing_tools, "/bin/all /bin/two").stdout)
      == policy_text.parse(stdout)
  })
}

test "outputs that begin at one temporary name count as one, unlike the inputs that they replace"
    with scenarios {
  stdout = """
    # run 1, "/bin/all", exited with 0
    # 11 rules, with a folder for 3 or more files. 0 failed calls earned nothing.

    call exit                                 # 1 call in 1 run
      # run 1: [1 /bin/all] exit(0) = 0

    read /d/*                                 # 3 calls in 1 run
      # run 1: [1 /bin/all] open(/d/a, READ) = 3
      # 3 names used: a, b, c

    write /d/a                                # 1 call in 1 run
      # run 1: [1 /bin/all] rename(/t/tmp, /d/a) = 0
    write /d/b                                # 1 call in 1 run
      # run 1: [1 /bin/all] rename(/t/tmp, /d/b) = 0
    write /d/c                                # 1 call in 1 run
      # run 1: [1 /bin/all] rename(/t/tmp, /d/c) = 0
    write /t/tmp                              # 3 calls in 1 run
      # run 1: [1 /bin/all] open(/t/tmp, WRITE|CREATE) = 6

    create /d/a                               # 1 call in 1 run
      # run 1: [1 /bin/all] rename(/t/tmp, /d/a) = 0
    create /d/b                               # 1 call in 1 run
      # run 1: [1 /bin/all] rename(/t/tmp, /d/b) = 0
    create /d/c                               # 1 call in 1 run
      # run 1: [1 /bin/all] rename(/t/tmp, /d/c) = 0
    create /t/tmp                             # 3 calls in 1 run
      # run 1: [1 /bin/all] open(/t/tmp, WRITE|CREATE) = 6

    delete /t/tmp                             # 3 calls in 1 run
      # run 1: [1 /bin/all] rename(/t/tmp, /d/a) = 0

    """
  with_tool(() => {
    expect learn_on(replacing_tools, "/bin/all") == CommandResult { stdout }
  })
}
