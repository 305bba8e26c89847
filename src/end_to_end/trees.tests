// Rules that end in `**`: learning them with --tree-at, checking against them and drawing them.
import server/scenarios { CommandResult, run_command, write_file }
import ../main { learn_on, sysrec, with_tool }

test "the highest tree that's earned replaces the rules below it, but the root earns none"
    with scenarios {
  tools = """
    folder /deps/z
    file /deps/a/index "x"
    file /deps/b/i/x "x"
    file /deps/b/j/x "x"
    file /deps/b/k/x "x"
    file /deps/c/index "x"
    file /deps/d/index "x"
    file /deps/e/index "x"
    file /deps/f/index "x"
    file /deps/g/index "x"
    file /deps/top "x"
    file /etc/conf "x"
    file /usr/h "x"
    program /bin/one
      sys open, "/deps/g/index", READ
      sys open, "/deps/b/i/x", READ
      sys open, "/deps/b/j/x", READ
      sys open, "/deps/b/k/x", READ
      sys open, "/deps/top", READ
      sys open, "/etc/conf", READ
      sys open, "/usr/h", READ
      sys exit, 0
    end
    program /bin/two
      sys open, "/deps/g/index", READ
      sys open, "/deps/a/index", READ
      sys open, "/deps/c/index", READ
      sys open, "/deps/d/index", READ
      sys open, "/deps/e/index", READ
      sys open, "/deps/f/index", READ
      sys open, "/deps/z/missing", READ
      sys exit, 0
    end
    """
  stdout = """
    # run 1, "/bin/one", exited with 0
    # run 2, "/bin/two", exited with 0
    # 4 rules, with a folder for 3 or more files and a tree for 3 or more subfolders. 1 failed call earned nothing.

    call exit                                 # 2 calls in 2 runs
      # run 1: [1 /bin/one] exit(0) = 0

    read /deps/**                             # 11 calls in 2 runs
      # run 1: [1 /bin/one] open(/deps/g/index, READ) = 3
      # 7 subfolders used: g, b, a, c, d, e and 1 more
    read /etc/conf                            # 1 call in 1 run
      # run 1: [1 /bin/one] open(/etc/conf, READ) = 8
    read /usr/h                               # 1 call in 1 run
      # run 1: [1 /bin/one] open(/usr/h, READ) = 9

    """
  with_tool(() => {
    expect learn_on(tools, "--tree-at 3 /bin/one /bin/two") == CommandResult { stdout }
  })
}

test "a tree for changes stays clear of inputs, and programs never earn one" with scenarios {
  tools = """
    folder /w/out
    file /w/a/src "x"
    file /w/a/o "x"
    file /w/b/o "x"
    program /bin/t
      sys open, "/w/a/src", READ
      sys open, "/w/a/o", WRITE
      sys open, "/w/b/o", WRITE
      sys mkdir, "/w/out/p"
      sys mkdir, "/w/out/q"
      sys mkdir, "/w/out/r"
      sys open, "/w/out/p/o", WRITE|CREATE
      sys open, "/w/out/q/o", WRITE|CREATE
      sys open, "/w/out/r/o", WRITE|CREATE
      sys exec, "/opt/a/cc", ""
    end
    program /opt/a/cc
      sys exec, "/opt/b/cc", ""
    end
    program /opt/b/cc
      sys exec, "/opt/c/cc", ""
    end
    program /opt/c/cc
      sys exit, 0
    end
    """
  stdout = """
    # run 1, "/bin/t", exited with 0
    # 10 rules, with a folder for 3 or more files and a tree for 3 or more subfolders. 0 failed calls earned nothing.

    call exit                                 # 1 call in 1 run
      # run 1: [1 /opt/c/cc] exit(0) = 0

    exec /opt/a/cc                            # 1 call in 1 run
      # run 1: [1 /bin/t] exec(/opt/a/cc, "") = 0
    exec /opt/b/cc                            # 1 call in 1 run
      # run 1: [1 /opt/a/cc] exec(/opt/b/cc, "") = 0
    exec /opt/c/cc                            # 1 call in 1 run
      # run 1: [1 /opt/b/cc] exec(/opt/c/cc, "") = 0

    read /w/a/src                             # 1 call in 1 run
      # run 1: [1 /bin/t] open(/w/a/src, READ) = 3

    write /w/a/o                              # 1 call in 1 run
      # run 1: [1 /bin/t] open(/w/a/o, WRITE) = 4
    write /w/b/o                              # 1 call in 1 run
      # run 1: [1 /bin/t] open(/w/b/o, WRITE) = 5
    write /w/out/**                           # 3 calls in 1 run
      # run 1: [1 /bin/t] open(/w/out/p/o, WRITE|CREATE) = 6
      # 3 subfolders used: p, q, r

    create /w/out/**                          # 3 calls in 1 run
      # run 1: [1 /bin/t] open(/w/out/p/o, WRITE|CREATE) = 6
      # 3 subfolders used: p, q, r

    mkdir /w/out/**                           # 3 calls in 1 run
      # run 1: [1 /bin/t] mkdir(/w/out/p) = 0
      # 3 subfolders used: p, q, r

    """
  with_tool(() => {
    expect learn_on(tools, "--tree-at 3 /bin/t") == CommandResult { stdout }
  })
}

test "a tree isn't held back by a folder whose name begins like its own, and sorts after it"
    with scenarios {
  tools = """
    file /d/p/x "x"
    file /d/q/x "x"
    file /d-old/p/x "x"
    file /d-old/q/x "x"
    file /d.txt "x"
    file /d-old/q/src "x"
    program /bin/t
      sys chdir, "/d/q"
      sys chdir, "../p"
      sys chdir, ".."
      sys open, "/d/p/x", WRITE
      sys open, "/d/q/x", WRITE
      sys open, "/d-old/p/x", WRITE
      sys open, "/d-old/q/x", WRITE
      sys open, "/d.txt", WRITE
      sys open, "/d-old/q/src", READ
      sys exit, 0
    end
    """
  stdout = """
    # run 1, "/bin/t", exited with 0
    # 8 rules, with a folder for 2 or more files and a tree for 2 or more subfolders. 0 failed calls earned nothing.

    call exit                                 # 1 call in 1 run
      # run 1: [1 /bin/t] exit(0) = 0

    chdir /d                                  # 1 call in 1 run
      # run 1: [1 /bin/t] chdir(/d) = 0
    chdir /d/**                               # 2 calls in 1 run
      # run 1: [1 /bin/t] chdir(/d/q) = 0
      # 2 subfolders used: q, p

    read /d-old/q/src                         # 1 call in 1 run
      # run 1: [1 /bin/t] open(/d-old/q/src, READ) = 8

    write /d-old/p/x                          # 1 call in 1 run
      # run 1: [1 /bin/t] open(/d-old/p/x, WRITE) = 5
    write /d-old/q/x                          # 1 call in 1 run
      # run 1: [1 /bin/t] open(/d-old/q/x, WRITE) = 6
    write /d.txt                              # 1 call in 1 run
      # run 1: [1 /bin/t] open(/d.txt, WRITE) = 7
    write /d/**                               # 2 calls in 1 run
      # run 1: [1 /bin/t] open(/d/p/x, WRITE) = 3
      # 2 subfolders used: p, q

    """
  with_tool(() => {
    expect learn_on(tools, "--widen-at 2 --tree-at 2 /bin/t") == CommandResult { stdout }
  })
}

test "a tree takes enough subfolders and enough files, however one file moves" with scenarios {
  tools = """
    folder /d/b
    folder /d/c
    file /d/a/f "x"
    file /e/x "x"
    file /e/y "x"
    file /e/z "x"
    file /e/a/x "x"
    file /g/a/x "x"
    file /g/b/x "x"
    file /h/a/x "x"
    file /h/b/x "x"
    file /h/x "x"
    program /bin/t
      sys stat, "/d/a/f"
      sys rename, "/d/a/f", "/d/b/f"
      sys stat, "/d/b/f"
      sys rename, "/d/b/f", "/d/c/f"
      sys stat, "/d/c/f"
      sys stat, "/e/x"
      sys stat, "/e/y"
      sys stat, "/e/z"
      sys stat, "/e/a/x"
      sys stat, "/g/a/x"
      sys stat, "/g/b/x"
      sys stat, "/h/a/x"
      sys stat, "/h/b/x"
      sys stat, "/h/x"
      sys exit, 0
    end
    """
  stdout = """
    # run 1, "/bin/t", exited with 0
    # 17 rules, with a folder for 3 or more files and a tree for 2 or more subfolders. 0 failed calls earned nothing.

    call exit                                 # 1 call in 1 run
      # run 1: [1 /bin/t] exit(0) = 0

    stat /d/a/f                               # 1 call in 1 run
      # run 1: [1 /bin/t] stat(/d/a/f) = 1
    stat /d/b/f                               # 1 call in 1 run
      # run 1: [1 /bin/t] stat(/d/b/f) = 1
    stat /d/c/f                               # 1 call in 1 run
      # run 1: [1 /bin/t] stat(/d/c/f) = 1
    stat /e/*                                 # 3 calls in 1 run
      # run 1: [1 /bin/t] stat(/e/x) = 1
      # 3 names used: x, y, z
    stat /e/a/x                               # 1 call in 1 run
      # run 1: [1 /bin/t] stat(/e/a/x) = 1
    stat /g/a/x                               # 1 call in 1 run
      # run 1: [1 /bin/t] stat(/g/a/x) = 1
    stat /g/b/x                               # 1 call in 1 run
      # run 1: [1 /bin/t] stat(/g/b/x) = 1
    stat /h/**                                # 3 calls in 1 run
      # run 1: [1 /bin/t] stat(/h/a/x) = 1
      # 2 subfolders used: a, b

    read /d/a/f                               # 1 call in 1 run
      # run 1: [1 /bin/t] rename(/d/a/f, /d/b/f) = 0
    read /d/b/f                               # 1 call in 1 run
      # run 1: [1 /bin/t] rename(/d/b/f, /d/c/f) = 0

    write /d/b/f                              # 1 call in 1 run
      # run 1: [1 /bin/t] rename(/d/a/f, /d/b/f) = 0
    write /d/c/f                              # 1 call in 1 run
      # run 1: [1 /bin/t] rename(/d/b/f, /d/c/f) = 0

    create /d/b/f                             # 1 call in 1 run
      # run 1: [1 /bin/t] rename(/d/a/f, /d/b/f) = 0
    create /d/c/f                             # 1 call in 1 run
      # run 1: [1 /bin/t] rename(/d/b/f, /d/c/f) = 0

    delete /d/a/f                             # 1 call in 1 run
      # run 1: [1 /bin/t] rename(/d/a/f, /d/b/f) = 0
    delete /d/b/f                             # 1 call in 1 run
      # run 1: [1 /bin/t] rename(/d/b/f, /d/c/f) = 0

    """
  with_tool(() => {
    expect learn_on(tools, "--tree-at 2 /bin/t") == CommandResult { stdout }
  })
}

test "check allows all that's below a tree, for that kind of access alone" with scenarios {
  tools = """
    file /deps/top "x"
    file /deps/new/lib/deep/f "x"
    file /deps2/x "x"
    file /etc/conf "x"
    program /bin/t
      sys open, "/deps/top", READ
      sys open, "/deps/new/lib/deep/f", READ
      sys list, "/deps/new", 0, 4096, 64
      sys list, "/deps", 0, 4096, 64
      sys open, "/deps2/x", READ
      sys open, "/deps/new/../../etc/conf", READ
      sys open, "/deps/top", WRITE
      sys exit, 0
    end
    """
  stdout = """
    # run 1, "/bin/t", exited with 0
    # 4 of 8 calls would have been refused.

    refused: list /deps                       # 1 call in 1 run
      # run 1: [1 /bin/t] list(/deps, 0, "top", 64) = 3
    refused: read /deps2/x                    # 1 call in 1 run
      # run 1: [1 /bin/t] open(/deps2/x, READ) = 5
    refused: read /etc/conf                   # 1 call in 1 run
      # run 1: [1 /bin/t] open(/etc/conf, READ) = 6
    refused: write /deps/top                  # 1 call in 1 run
      # run 1: [1 /bin/t] open(/deps/top, WRITE) = 7

    """
  with_tool(() => {
    write_file("tools", tools)
    write_file("policy", "call exit\nlist /deps/**\nread /deps/**\n")
    expect sysrec("check -p policy -m tools /bin/t") == CommandResult { exit_code: 1, stdout }
  })
}

test "tree marks a whole tree after a node's other marks" with scenarios {
  stdout = """
    stat /  [allow all below]
    read /deps/  [allow any name]  [allow all below]
    └─ a/x  [allow]
    write /%2A%2A  [allow]

    """
  with_tool(() => {
    write_file("policy", "read /deps/**\nread /deps/*\nread /deps/a/x\nstat /**\nwrite /%2A%2A\n")
    expect run_command("tree -p policy") == CommandResult { stdout }
  })
}
