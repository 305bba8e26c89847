// The machine files and the policy that the command is given, and what's refused in them.
import server/scenarios { CommandResult, run_command, write_file }
import ../main { learn_on, sysrec, with_tool }

test "a later machine file replaces an earlier one's server" with scenarios {
  tools = """
    server 10.0.0.7:443 "old"
    program /bin/t
      sys connect, host
      sys read, 3, 4096, 8
      sys write, 1, 4096, r0
      sys exit, 0
    host:
      bytes 10, 0, 0, 7, 1, 187
    end
    """
  stdout = """
    # run 1, "/bin/t", exited with 0
    # 3 rules, with a folder for 3 or more files. 0 failed calls earned nothing.

    call exit                                 # 1 call in 1 run
      # run 1: [1 /bin/t] exit(0) = 0

    connect 10.0.0.7:443                      # 2 calls in 1 run
      # run 1: [1 /bin/t] connect(10.0.0.7:443) = 3

    write console                             # 1 call in 1 run
      # run 1: [1 /bin/t] write(1<console>, "newer", 5) = 5

    """
  with_tool(() => {
    write_file("update", `server 10.0.0.7:443 "newer"`)
    expect learn_on(tools, "-m update /bin/t") == CommandResult { stdout }
  })
}

test "bad input exits with 2, and says where it is" with scenarios {
  with_tool(() => {
    write_file("bad", "\nfolder tmp")
    expect sysrec("trace -m bad /cat")
      == CommandResult { exit_code: 2, stderr: "sysrec: bad:2: expected an absolute path\n" }
    expect sysrec("trace -m none /cat")
      == CommandResult { exit_code: 2, stderr: "sysrec: none: no such file or folder\n" }
    expect sysrec("trace").exit_code == 2
  })
}

test "a machine file's path that runs into a # exits with 2" with scenarios {
  with_tool(() => {
    write_file("bad", "folder /src\nfolder /src/C#/lib\n")
    expect sysrec("trace -m bad /cat") == CommandResult {
      exit_code: 2,
      stderr: "sysrec: bad:2: a path with a # has to be in quotes, and a comment needs a space before it\n",
    }
  })
}

const sharp_tool = """
  file "/src/C#/a" "x"
  file /src/C "x"
  program /bin/t
    sys open, "/src/C#/a", READ
    sys open, "/src/C", READ
    sys exit, 0
  end
  """

test "a # inside a rule exits with 2, and doesn't cut the rule short" with scenarios {
  with_tool(() => {
    write_file("tools", sharp_tool)
    write_file("policy", "call exit\nread /src/C#/*\n")
    expect run_command(each("check -p policy -m tools /bin/t", "tree -p policy")) == CommandResult {
      exit_code: 2,
      stderr: "sysrec: policy:2: a # has to be written as %23, or follow a space to begin a comment\n",
    }
  })
}

test "a # begins a comment at the start of a line or after white space" with scenarios {
  stdout = """
    # run 1, "/bin/t", exited with 0
    # 1 of 3 calls would have been refused.

    refused: read /src/C                      # 1 call in 1 run
      # run 1: [1 /bin/t] open(/src/C, READ) = 4

    """
  with_tool(() => {
    write_file("tools", sharp_tool)
    write_file("policy", "#for C#\ncall exit\t#always\nread /src/C%23/* # was /src/C#/*\n")
    expect sysrec("check -p policy -m tools /bin/t") == CommandResult { exit_code: 1, stdout }
  })
}

test "a second policy exits with 2, and doesn't replace the first" with scenarios {
  with_tool(() => {
    write_file("tools", sharp_tool)
    write_file("base", "call exit\n")
    write_file("loose", "call exit\nread /**\n")
    result = sysrec("check -p {each("base", "missing")} --policy loose -m tools /bin/t")
    expect result.exit_code == 2 and result.stdout == "" and result.stderr.contains("--policy")
  })
}

fn policy_option(file: Str) -> Text { "{each("-p ", "-p", "--policy ", "--policy=")}{file}" }

test "check and tree take just one policy, however it's given" with scenarios {
  command = each("check -m small /cat", "tree")
  with_tool(() => {
    write_file("policy", sysrec("learn /cat").stdout)
    write_file("other", "")
    (name, rest) = command.cut(' ')
    one = "{name} {policy_option("policy")} {rest else ""}"
    expect run_command(one).exit_code == 0

    more = each("{policy_option(each("policy", "other"))}", "-p other -p policy")
    expect run_command("{one} {more}") == CommandResult {
      exit_code: 2,
      stderr: "sysrec: --policy can be given only once (see --help)\n",
    }

    expect run_command(command)
      == CommandResult { exit_code: 2, stderr: "sysrec: --policy is needed (see --help)\n" }
  })
}

test "a run or a file that's named -p isn't a second policy" with scenarios {
  with_tool(() => {
    write_file("policy", "call exit")
    write_file("-p", "program /-p\nsys exit, 0\nend")
    expect run_command("check -p policy {each("-m-p", "--machine=-p")} -- -p -p").exit_code == 0
  })
}
