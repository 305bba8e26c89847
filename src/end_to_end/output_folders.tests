// What --output lets widen, and what still holds an output folder back.
import server/scenarios { CommandResult, write_file }
import ../main { learn_on, sysrec, with_tool }
import ../policy
import ../policy_text
import ../samples { need }
import ../trainings { Plans, Use, all_files, is_only_read_or_run, is_used }

const doc_tool = """
  file "/src/text" "x"
  file "/out/d" "x"
  program /bin/doc
    sys open, "/src/text", READ
    sys stat, "/out/d"
    sys open, "/out/a", WRITE|CREATE|TRUNCATE
    sys open, "/out/b", WRITE|CREATE|TRUNCATE
    sys open, "/out/c", WRITE|CREATE|TRUNCATE
    sys exit, 0
  end
  """

test "a page that was only passed to stat doesn't hold back an output folder" with scenarios {
  stdout = """
    # run 1, "/bin/doc", exited with 0
    # 5 rules, with a folder for 3 or more files. 0 failed calls earned nothing.

    call exit                                 # 1 call in 1 run
      # run 1: [1 /bin/doc] exit(0) = 0

    stat /out/d                               # 1 call in 1 run
      # run 1: [1 /bin/doc] stat(/out/d) = 1

    read /src/text                            # 1 call in 1 run
      # run 1: [1 /bin/doc] open(/src/text, READ) = 3

    write /out/*                              # 3 calls in 1 run
      # run 1: [1 /bin/doc] open(/out/a, WRITE|CREATE|TRUNCATE) = 4
      # 3 names used: a, b, c

    create /out/*                             # 3 calls in 1 run
      # run 1: [1 /bin/doc] open(/out/a, WRITE|CREATE|TRUNCATE) = 4
      # 3 names used: a, b, c

    """
  with_tool(() => {
    expect learn_on(doc_tool, "--output {each("/out", "/")} /bin/doc") == CommandResult { stdout }
  })
}

test "a page that was only passed to stat holds back a folder that isn't an output folder"
    with scenarios {
  options = each("", "--output /ou", "--output /out/d", "--output /out/en", "--output /src")
  stdout = """
    # run 1, "/bin/doc", exited with 0
    # 9 rules, with a folder for 3 or more files. 0 failed calls earned nothing.

    call exit                                 # 1 call in 1 run
      # run 1: [1 /bin/doc] exit(0) = 0

    stat /out/d                               # 1 call in 1 run
      # run 1: [1 /bin/doc] stat(/out/d) = 1

    read /src/text                            # 1 call in 1 run
      # run 1: [1 /bin/doc] open(/src/text, READ) = 3

    write /out/a                              # 1 call in 1 run
      # run 1: [1 /bin/doc] open(/out/a, WRITE|CREATE|TRUNCATE) = 4
    write /out/b                              # 1 call in 1 run
      # run 1: [1 /bin/doc] open(/out/b, WRITE|CREATE|TRUNCATE) = 5
    write /out/c                              # 1 call in 1 run
      # run 1: [1 /bin/doc] open(/out/c, WRITE|CREATE|TRUNCATE) = 6

    create /out/a                             # 1 call in 1 run
      # run 1: [1 /bin/doc] open(/out/a, WRITE|CREATE|TRUNCATE) = 4
    create /out/b                             # 1 call in 1 run
      # run 1: [1 /bin/doc] open(/out/b, WRITE|CREATE|TRUNCATE) = 5
    create /out/c                             # 1 call in 1 run
      # run 1: [1 /bin/doc] open(/out/c, WRITE|CREATE|TRUNCATE) = 6

    """
  with_tool(() => {
    expect learn_on(doc_tool, "{options} /bin/doc") == CommandResult { stdout }
  })
}

test "an output folder is named without a wildcard" with scenarios {
  with_tool(() => {
    result = learn_on(doc_tool, "--output '/out/*' /bin/doc")
    expect result.exit_code == 2 and result.stdout == "" and result.stderr.contains("--output")
  })
}

test "a private path holds back an output folder" with scenarios {
  private = each("/out/d", "/out/missing", "/out", "/")
  with_tool(() => {
    expect learn_on(doc_tool, "--output /out --private {private} /bin/doc")
      == learn_on(doc_tool, "/bin/doc")
  })
}

test "with / as the output folder, the tool and a page that's read still hold their folders back"
    with scenarios {
  tools = """
    file /bin/a "x"
    file /bin/b "x"
    file /out/a "x"
    file /out/b "x"
    file /www/a "x"
    file /www/b "x"
    file /out/page "x"
    file /www/page "x"
    program /bin/t
      sys open, "/bin/a", WRITE
      sys open, "/bin/b", WRITE
      sys open, "/out/a", WRITE
      sys open, "/out/b", WRITE
      sys open, "/www/a", WRITE
      sys open, "/www/b", WRITE
      sys open, "/out/page", READ
      sys stat, "/www/page"
      sys exit, 0
    end
    """
  stdout = """
    # run 1, "/bin/t", exited with 0
    # 8 rules, with a folder for 2 or more files. 0 failed calls earned nothing.

    call exit                                 # 1 call in 1 run
      # run 1: [1 /bin/t] exit(0) = 0

    stat /www/page                            # 1 call in 1 run
      # run 1: [1 /bin/t] stat(/www/page) = 1

    read /out/page                            # 1 call in 1 run
      # run 1: [1 /bin/t] open(/out/page, READ) = 9

    write /bin/a                              # 1 call in 1 run
      # run 1: [1 /bin/t] open(/bin/a, WRITE) = 3
    write /bin/b                              # 1 call in 1 run
      # run 1: [1 /bin/t] open(/bin/b, WRITE) = 4
    write /out/a                              # 1 call in 1 run
      # run 1: [1 /bin/t] open(/out/a, WRITE) = 5
    write /out/b                              # 1 call in 1 run
      # run 1: [1 /bin/t] open(/out/b, WRITE) = 6
    write /www/*                              # 2 calls in 1 run
      # run 1: [1 /bin/t] open(/www/a, WRITE) = 7
      # 2 names used: a, b

    """
  with_tool(() => {
    expect learn_on(tools, "--widen-at 2 --output / /bin/t") == CommandResult { stdout }
  })
}

test "a private path holds back an output folder's tree, but not the tree beside it"
    with scenarios {
  tools = """
    file /out/en/a/x "x"
    file /out/en/b/x "x"
    file /out/fr/a "x"
    file /out/fr/b "x"
    file /out/en/a/old "x"
    program /bin/t
      sys stat, "/out/en/a/old"
      sys open, "/out/en/a/x", WRITE
      sys open, "/out/en/b/x", WRITE
      sys open, "/out/fr/a", WRITE
      sys open, "/out/fr/b", WRITE
      sys exit, 0
    end
    """
  stdout = """
    # run 1, "/bin/t", exited with 0
    # 5 rules, with a folder for 2 or more files and a tree for 2 or more subfolders. 0 failed calls earned nothing.

    call exit                                 # 1 call in 1 run
      # run 1: [1 /bin/t] exit(0) = 0

    stat /out/en/a/old                        # 1 call in 1 run
      # run 1: [1 /bin/t] stat(/out/en/a/old) = 1

    write /out/en/**                          # 2 calls in 1 run
      # run 1: [1 /bin/t] open(/out/en/a/x, WRITE) = 3
      # 2 subfolders used: a, b
    write /out/fr/a                           # 1 call in 1 run
      # run 1: [1 /bin/t] open(/out/fr/a, WRITE) = 5
    write /out/fr/b                           # 1 call in 1 run
      # run 1: [1 /bin/t] open(/out/fr/b, WRITE) = 6

    """
  with_tool(() => {
    expect learn_on(tools, "--widen-at 2 --tree-at 2 --output /out --private /out/fr/key /bin/t")
      == CommandResult { stdout }
  })
}

test "an output folder takes enough files for each kind of change" with scenarios {
  tools = """
    file "/out/a" "x"
    file "/out/b" "x"
    file "/out/d" "x"
    file "/out/x" "x"
    file "/out/y" "x"
    file "/out/z" "x"
    program /bin/doc
      sys stat, "/out/d"
      sys open, "/out/a", WRITE
      sys open, "/out/b", WRITE
      sys unlink, "/out/x"
      sys unlink, "/out/y"
      sys unlink, "/out/z"
      sys exit, 0
    end
    """
  stdout = """
    # run 1, "/bin/doc", exited with 0
    # 5 rules, with a folder for 3 or more files. 0 failed calls earned nothing.

    call exit                                 # 1 call in 1 run
      # run 1: [1 /bin/doc] exit(0) = 0

    stat /out/d                               # 1 call in 1 run
      # run 1: [1 /bin/doc] stat(/out/d) = 1

    write /out/a                              # 1 call in 1 run
      # run 1: [1 /bin/doc] open(/out/a, WRITE) = 3
    write /out/b                              # 1 call in 1 run
      # run 1: [1 /bin/doc] open(/out/b, WRITE) = 4

    delete /out/*                             # 3 calls in 1 run
      # run 1: [1 /bin/doc] unlink(/out/x) = 0
      # 3 names used: x, y, z

    """
  with_tool(() => {
    expect learn_on(tools, "--output /out /bin/doc") == CommandResult { stdout }
  })
}

test "a folder below an output folder is one too, but one with a longer name isn't" with scenarios {
  tools = """
    file "/out/en/a" "x"
    file "/out/en/b" "x"
    file "/out/en/c" "x"
    file "/out/en/d" "x"
    file "/out2/a" "x"
    file "/out2/b" "x"
    file "/out2/c" "x"
    file "/out2/d" "x"
    program /bin/doc
      sys stat, "/out/en/d"
      sys stat, "/out2/d"
      sys open, "/out/en/a", WRITE
      sys open, "/out/en/b", WRITE
      sys open, "/out/en/c", WRITE
      sys open, "/out2/a", WRITE
      sys open, "/out2/b", WRITE
      sys open, "/out2/c", WRITE
      sys exit, 0
    end
    """
  stdout = """
    # run 1, "/bin/doc", exited with 0
    # 7 rules, with a folder for 3 or more files. 0 failed calls earned nothing.

    call exit                                 # 1 call in 1 run
      # run 1: [1 /bin/doc] exit(0) = 0

    stat /out/en/d                            # 1 call in 1 run
      # run 1: [1 /bin/doc] stat(/out/en/d) = 1
    stat /out2/d                              # 1 call in 1 run
      # run 1: [1 /bin/doc] stat(/out2/d) = 1

    write /out/en/*                           # 3 calls in 1 run
      # run 1: [1 /bin/doc] open(/out/en/a, WRITE) = 3
      # 3 names used: a, b, c
    write /out2/a                             # 1 call in 1 run
      # run 1: [1 /bin/doc] open(/out2/a, WRITE) = 6
    write /out2/b                             # 1 call in 1 run
      # run 1: [1 /bin/doc] open(/out2/b, WRITE) = 7
    write /out2/c                             # 1 call in 1 run
      # run 1: [1 /bin/doc] open(/out2/c, WRITE) = 8

    """
  with_tool(() => {
    expect learn_on(tools, "--output /nowhere --output /out /bin/doc") == CommandResult { stdout }
  })
}

test "an output folder is spelled with %XX, and counts the files of all the runs" with scenarios {
  tools = """
    file "/my site/a" "x"
    file "/my site/b" "x"
    file "/my site/d" "x"
    program /bin/doc
      sys open, "/my site/a", WRITE
      sys exit, 0
    end
    program /bin/index
      sys stat, "/my site/d"
      sys open, "/my site/b", WRITE
      sys exit, 0
    end
    """
  stdout = """
    # run 1, "/bin/doc", exited with 0
    # run 2, "/bin/index", exited with 0
    # 3 rules, with a folder for 2 or more files. 0 failed calls earned nothing.

    call exit                                 # 2 calls in 2 runs
      # run 1: [1 /bin/doc] exit(0) = 0

    stat /my%20site/d                         # 1 call in 1 run
      # run 2: [1 /bin/index] stat(/my%20site/d) = 1

    write /my%20site/*                        # 2 calls in 2 runs
      # run 1: [1 /bin/doc] open(/my%20site/a, WRITE) = 3
      # 2 names used: a, b

    """
  with_tool(() => {
    expect learn_on(tools, "--widen-at 2 --output /my%20site /bin/doc /bin/index")
      == CommandResult { stdout }
  })
}

test "an output folder earns a tree, but its unchanged page holds back the one above"
    with scenarios {
  tools = """
    file "/w/out/en/a" "x"
    file "/w/out/en/b" "x"
    file "/w/out/fr/a" "x"
    file "/w/log/last" "x"
    file "/w/out/fr/b" "x"
    program /bin/doc
      sys stat, "/w/out/fr/b"
      sys open, "/w/out/en/a", WRITE
      sys open, "/w/out/en/b", WRITE
      sys open, "/w/out/fr/a", WRITE
      sys open, "/w/log/last", WRITE
      sys exit, 0
    end
    """
  stdout = """
    # run 1, "/bin/doc", exited with 0
    # 4 rules, with a folder for 3 or more files and a tree for 2 or more subfolders. 0 failed calls earned nothing.

    call exit                                 # 1 call in 1 run
      # run 1: [1 /bin/doc] exit(0) = 0

    stat /w/out/fr/b                          # 1 call in 1 run
      # run 1: [1 /bin/doc] stat(/w/out/fr/b) = 1

    write /w/log/last                         # 1 call in 1 run
      # run 1: [1 /bin/doc] open(/w/log/last, WRITE) = 6
    write /w/out/**                           # 3 calls in 1 run
      # run 1: [1 /bin/doc] open(/w/out/en/a, WRITE) = 3
      # 2 subfolders used: en, fr

    """
  with_tool(() => {
    expect learn_on(tools, "--tree-at 2 --output /w/out /bin/doc") == CommandResult { stdout }
  })
}

test "an output folder widens with enough files, unless one was only read or run" (plans: Plans)
    with scenarios {
  with_tool(() => {
    tools = trainings.machine_file(plans)
    runs = "--widen-at 2 {trainings.operands(plans)}"
    plain = policy_text.parse(learn_on(tools, runs).stdout)
    rules = policy_text.parse(learn_on(tools, "--output /d {runs}").stdout)
    pages = all_files().filter(file => file.folder == :below)
    for use in Use.all {
      widens = use.is_change
        and pages.count(page => is_used(plans, use, page)) >= 2
        and not pages.any(
          page => is_only_read_or_run(plans, page) and not is_used(plans, use, page)
        )
      for file in all_files() {
        asked = need(use.access, file.path())
        expect policy.allows(rules, asked)
          == (policy.allows(plain, asked) or (widens and pages.has(file)))
      }
    }
  })
}

// It opens /out/d as a database library would, and only reads it.
const database_tool = """
  file /out/d "db"
  program /bin/t
    sys open, "/out/d", READ|WRITE|CREATE
    sys read, 3, 4096, 2
    sys open, "/out/a", WRITE|CREATE
    sys open, "/out/b", WRITE|CREATE
    sys open, "/out/c", WRITE|CREATE
    sys unlink, "/out/a"
    sys unlink, "/out/b"
    sys unlink, "/out/c"
    sys exit, 0
  end
  program /bin/u
    sys open, "/out/d", READ|WRITE
    sys write, 3, "x", 1
    sys exit, 0
  end
  """

test "a file that's opened with CREATE and only read can't be emptied or deleted" with scenarios {
  stdout = """
    # run 1, "/bin/t", exited with 0
    # 9 rules, with a folder for 3 or more files. 0 failed calls earned nothing.

    call exit                                 # 1 call in 1 run
      # run 1: [1 /bin/t] exit(0) = 0

    read /out/d                               # 2 calls in 1 run
      # run 1: [1 /bin/t] open(/out/d, READ|WRITE|CREATE) = 3

    write /out/a                              # 1 call in 1 run
      # run 1: [1 /bin/t] open(/out/a, WRITE|CREATE) = 4
    write /out/b                              # 1 call in 1 run
      # run 1: [1 /bin/t] open(/out/b, WRITE|CREATE) = 5
    write /out/c                              # 1 call in 1 run
      # run 1: [1 /bin/t] open(/out/c, WRITE|CREATE) = 6

    create /out/*                             # 4 calls in 1 run
      # run 1: [1 /bin/t] open(/out/d, READ|WRITE|CREATE) = 3
      # 4 names used: d, a, b, c

    delete /out/a                             # 1 call in 1 run
      # run 1: [1 /bin/t] unlink(/out/a) = 0
    delete /out/b                             # 1 call in 1 run
      # run 1: [1 /bin/t] unlink(/out/b) = 0
    delete /out/c                             # 1 call in 1 run
      # run 1: [1 /bin/t] unlink(/out/c) = 0

    """
  attack = """
    program /bin/t
      sys open, "/out/d", WRITE|TRUNCATE
      sys unlink, "/out/d"
    end
    """
  with_tool(() => {
    learned = learn_on(database_tool, "--output /out /bin/t")
    write_file("policy", learned.stdout)
    write_file("update", attack)
    checked = sysrec("check -p policy -m tools -m update /bin/t")
    expect checked.exit_code == 1
    expect checked.stdout.contains("\nrefused: write /out/d ")
    expect checked.stdout.contains("\nrefused: delete /out/d ")
    expect learned == CommandResult { stdout }
  })
}

test "a file that's opened with CREATE and read holds nothing back once another run writes it"
    with scenarios {
  stdout = """
    # run 1, "/bin/t", exited with 0
    # run 2, "/bin/u", exited with 0
    # 5 rules, with a folder for 3 or more files. 0 failed calls earned nothing.

    call exit                                 # 2 calls in 2 runs
      # run 1: [1 /bin/t] exit(0) = 0

    read /out/d                               # 3 calls in 2 runs
      # run 1: [1 /bin/t] open(/out/d, READ|WRITE|CREATE) = 3

    write /out/*                              # 4 calls in 2 runs
      # run 1: [1 /bin/t] open(/out/a, WRITE|CREATE) = 4
      # 4 names used: a, b, c, d

    create /out/*                             # 4 calls in 1 run
      # run 1: [1 /bin/t] open(/out/d, READ|WRITE|CREATE) = 3
      # 4 names used: d, a, b, c

    delete /out/*                             # 3 calls in 1 run
      # run 1: [1 /bin/t] unlink(/out/a) = 0
      # 3 names used: a, b, c

    """
  with_tool(() => {
    expect learn_on(database_tool, "--output /out /bin/t /bin/u") == CommandResult { stdout }
  })
}

test "a file that's opened with CREATE and only read bars a tree for write, but not for create"
    with scenarios {
  tools = """
    file /out/x/db "db"
    file /out/y/old "x"
    program /bin/t
      sys open, "/out/x/db", READ|WRITE|CREATE
      sys stat, "/out/y/old"
      sys open, "/out/x/a", WRITE|CREATE
      sys open, "/out/y/a", WRITE|CREATE
      sys open, "/out/y/b", WRITE|CREATE
      sys open, "/out/y/c", WRITE|CREATE
      sys exit, 0
    end
    """
  stdout = """
    # run 1, "/bin/t", exited with 0
    # 6 rules, with a folder for 3 or more files and a tree for 2 or more subfolders. 0 failed calls earned nothing.

    call exit                                 # 1 call in 1 run
      # run 1: [1 /bin/t] exit(0) = 0

    stat /out/y/old                           # 1 call in 1 run
      # run 1: [1 /bin/t] stat(/out/y/old) = 1

    read /out/x/db                            # 1 call in 1 run
      # run 1: [1 /bin/t] open(/out/x/db, READ|WRITE|CREATE) = 3

    write /out/x/a                            # 1 call in 1 run
      # run 1: [1 /bin/t] open(/out/x/a, WRITE|CREATE) = 4
    write /out/y/*                            # 3 calls in 1 run
      # run 1: [1 /bin/t] open(/out/y/a, WRITE|CREATE) = 5
      # 3 names used: a, b, c

    create /out/**                            # 5 calls in 1 run
      # run 1: [1 /bin/t] open(/out/x/db, READ|WRITE|CREATE) = 3
      # 2 subfolders used: x, y

    """
  with_tool(() => {
    expect learn_on(tools, "--tree-at 2 --output /out /bin/t") == CommandResult { stdout }
  })
}
