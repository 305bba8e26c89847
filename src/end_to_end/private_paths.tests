// What --private keeps out of wide rules.
import server/scenarios { CommandResult, write_file }
import ../main { learn_on, sysrec, training, with_tool }
import ../policy_text
import ../samples { exact }

test "no folder at or below a private path widens, but one with a longer name does" with scenarios {
  tools = """
    file /keys/old/a "x"
    file /keys/old/b "x"
    file /keys/old/c "x"
    file /keys2/a "x"
    file /keys2/b "x"
    file /keys2/c "x"
    program /bin/t
      sys open, "/keys/old/a", READ
      sys open, "/keys/old/b", READ
      sys open, "/keys/old/c", READ
      sys open, "/keys2/a", READ
      sys open, "/keys2/b", READ
      sys open, "/keys2/c", READ
      sys exit, 0
    end
    """
  stdout = """
    # run 1, "/bin/t", exited with 0
    # 5 rules, with a folder for 3 or more files. 0 failed calls earned nothing.

    call exit                                 # 1 call in 1 run
      # run 1: [1 /bin/t] exit(0) = 0

    read /keys/old/a                          # 1 call in 1 run
      # run 1: [1 /bin/t] open(/keys/old/a, READ) = 3
    read /keys/old/b                          # 1 call in 1 run
      # run 1: [1 /bin/t] open(/keys/old/b, READ) = 4
    read /keys/old/c                          # 1 call in 1 run
      # run 1: [1 /bin/t] open(/keys/old/c, READ) = 5
    read /keys2/*                             # 3 calls in 1 run
      # run 1: [1 /bin/t] open(/keys2/a, READ) = 6
      # 3 names used: a, b, c

    """
  with_tool(() => {
    expect learn_on(tools, "--private /k%65ys /bin/t") == CommandResult { stdout }
  })
}

test "each private path is fenced off, and its own uses still earn their rules" with scenarios {
  with_tool(() => {
    private = each("/src/a", "/src/d", "/src/missing", "/src", "/")
    learned = sysrec("learn --private /other --private {private} --private /last {training}")
    expect policy_text.parse(learned.stdout).filter(rule => rule.access is :read)
      == ["/src/a", "/src/b", "/src/c"].map(path => exact(:read, path))

    write_file("policy", learned.stdout)
    expect sysrec("check -p policy {training}").exit_code == 0
    expect sysrec("check -p policy '/cat src/d'").exit_code == 1
  })
}

test "a private path that no rule would cover changes nothing" with scenarios {
  with_tool(() => {
    expect sysrec(
      "learn --private {each("/secret", "/sr", "/src/deep/a", "/%2A", "/%80")} {training}"
    ) == sysrec("learn {training}")
  })
}

test "uses near a private path get the widest rules that are still allowed" with scenarios {
  tools = """
    file /etc/hosts "x"
    file /etc/passwd "x"
    file /etc/group "x"
    file /home/ann/a "x"
    file /home/ann/b "x"
    file /home/ann/c "x"
    file /home/ann/.ssh/config "x"
    file /home/bob/p/x "x"
    file /home/bob/q/x "x"
    file /home/bob/r/x "x"
    file /home/cy/x "x"
    file /home/ann/.ssh/key "x"
    program /bin/t
      sys open, "/etc/hosts", READ
      sys open, "/etc/passwd", READ
      sys open, "/etc/group", READ
      sys open, "/home/ann/a", READ
      sys open, "/home/ann/b", READ
      sys open, "/home/ann/c", READ
      sys open, "/home/ann/.ssh/config", READ
      sys open, "/home/bob/p/x", READ
      sys open, "/home/bob/q/x", READ
      sys open, "/home/bob/r/x", READ
      sys open, "/home/cy/x", READ
      sys exit, 0
    end
    """
  stdout = """
    # run 1, "/bin/t", exited with 0
    # 8 rules, with a folder for 3 or more files and a tree for 3 or more subfolders. 0 failed calls earned nothing.

    call exit                                 # 1 call in 1 run
      # run 1: [1 /bin/t] exit(0) = 0

    read /etc/group                           # 1 call in 1 run
      # run 1: [1 /bin/t] open(/etc/group, READ) = 5
    read /etc/hosts                           # 1 call in 1 run
      # run 1: [1 /bin/t] open(/etc/hosts, READ) = 3
    read /etc/passwd                          # 1 call in 1 run
      # run 1: [1 /bin/t] open(/etc/passwd, READ) = 4
    read /home/ann/*                          # 3 calls in 1 run
      # run 1: [1 /bin/t] open(/home/ann/a, READ) = 6
      # 3 names used: a, b, c
    read /home/ann/.ssh/config                # 1 call in 1 run
      # run 1: [1 /bin/t] open(/home/ann/.ssh/config, READ) = 9
    read /home/bob/**                         # 3 calls in 1 run
      # run 1: [1 /bin/t] open(/home/bob/p/x, READ) = 10
      # 3 subfolders used: p, q, r
    read /home/cy/x                           # 1 call in 1 run
      # run 1: [1 /bin/t] open(/home/cy/x, READ) = 13

    """
  with_tool(() => {
    expect learn_on(tools, "--tree-at 3 --private /etc/shadow --private /home/ann/.ssh/key /bin/t")
      == CommandResult { stdout }
  })
}
