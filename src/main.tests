// These tests run the real main, with its files and streams simulated. This file has the shared
// helpers and each command's main job, and end_to_end/ has a file for each other subject.
import server/scenarios { CommandResult, run_command, write_file }
import ./calls
import ./families { Families, Family }

const small_machine = """
  file /src/a "one"
  file /src/b "two"
  file /src/c "three"
  file /src/d "four"
  file /secret "key"
  program /cat
    sys open, r1, READ
    sys dup2, r0, 0
    sys read, 0, buffer, 64
    sys write, 1, buffer, r0
    sys exit, 0
  buffer: space 64
  end
  """

pub fn with_tool(scene: fn()) {
  scenarios.run(main, autostart: false, files: [("small", small_machine)], scene)
}

// The step limit ends a run that a damaged copy of the machine file would send into a loop.
pub fn sysrec(arguments: Str) -> CommandResult {
  run_command("{arguments} -m small --max-steps 9999")
}

pub fn learn_on(machine_file: Str, runs: Str) -> CommandResult {
  write_file("tools", machine_file)
  sysrec("learn -m tools {runs}")
}

pub const training = "'/cat src/a' '/cat src/b' '/cat src/c'"

test "trace prints each call" with scenarios {
  stdout = """
    [1 /cat] open(/src/a, READ) = 3
    [1 /cat] dup2(3</src/a>, 0) = 0
    [1 /cat] read(0</src/a, from 1:3>, "one", 64) = 3
    [1 /cat] write(1<console>, "one", 3) = 3
    [1 /cat] exit(0) = 0
    # run 1, "/cat src/a", exited with 0

    """
  with_tool(() => {
    expect sysrec("trace '/cat src/a'") == CommandResult { stdout }
  })
}

// It makes every kind of call, and each one succeeds.
const every_call = """
  server 1.2.3.4:5 ""
  program /bin/all
    sys mkdir, "d"
    sys chdir, "d"
    sys open, "a", WRITE|CREATE|EXCLUSIVE
    sys dup, 3
    sys dup2, 4, 1
    sys write, 1, "hi", 2
    sys close, 3
    sys rename, "a", "b"
    sys stat, "b"
    sys list, ".", 0, 999, 8
    sys unlink, "b"
    sys rmdir, "."
    sys pipe, 999
    sys read, 0, 999, 8
    sys connect, "\\x01\\x02\\x03\\x04\\x00\\x05"
    sys fork
    jne r0, 0, parent
    sys exec, "../bin/quit", "now"
  parent:
    sys wait, r0
    sys exit, r0
  end
  program /bin/quit
    sys exit, 0x1c8
  end
  """

test "trace decodes every kind of call" with scenarios {
  stdout = """
    [1 /bin/all] mkdir(/d) = 0
    [1 /bin/all] chdir(/d) = 0
    [1 /bin/all] open(/d/a, WRITE|CREATE|EXCLUSIVE) = 3
    [1 /bin/all] dup(3</d/a>) = 4
    [1 /bin/all] dup2(4</d/a, from 1:3>, 1) = 1
    [1 /bin/all] write(1</d/a, from 1:3>, "hi", 2) = 2
    [1 /bin/all] close(3</d/a>) = 0
    [1 /bin/all] rename(/d/a, /d/b) = 0
    [1 /bin/all] stat(/d/b) = 2
    [1 /bin/all] list(/d, 0, "b", 8) = 1
    [1 /bin/all] unlink(/d/b) = 0
    [1 /bin/all] rmdir(/d) = 0
    [1 /bin/all] pipe([3, 5]) = 0
    [1 /bin/all] read(0<console>, "", 8) = 0
    [1 /bin/all] connect(1.2.3.4:5) = 6
    [1 /bin/all] fork() = 2
    [2 /bin/all] exec(/bin/quit, "now") = 0
    [2 /bin/quit] exit(200) = 0
    [1 /bin/all] wait(2) = 200
    [1 /bin/all] exit(200) = 0
    # run 1, "/bin/all", exited with 200

    """
  expect calls.Call.all.all(call => stdout.contains("] {call.name}("))
  with_tool(() => {
    write_file("tools", every_call)
    expect sysrec("trace -m tools /bin/all") == CommandResult { stdout }
  })
}

test "learn prints each rule with its evidence" with scenarios {
  stdout = """
    # run 1, "/cat src/a", exited with 0
    # run 2, "/cat src/b", exited with 0
    # run 3, "/cat src/c", exited with 0
    # 4 rules, with a folder for 3 or more files. 0 failed calls earned nothing.

    call dup2                                 # 3 calls in 3 runs
      # run 1: [1 /cat] dup2(3</src/a>, 0) = 0
    call exit                                 # 3 calls in 3 runs
      # run 1: [1 /cat] exit(0) = 0

    read /src/*                               # 6 calls in 3 runs
      # run 1: [1 /cat] open(/src/a, READ) = 3
      # 3 names used: a, b, c

    write console                             # 3 calls in 3 runs
      # run 1: [1 /cat] write(1<console>, "one", 3) = 3

    """
  with_tool(() => {
    expect sysrec("learn {training}") == CommandResult { stdout }
    expect sysrec("learn --widen-at 4 {training}").stdout.contains("\nread /src/c ")
    expect sysrec("learn --widen-at 1 {training}").exit_code == 2
  })
}

test "check shows what a new run would have had refused" with scenarios {
  stdout = """
    # run 1, "/cat src/../secret", exited with 0
    # run 2, "/cat gone", exited with 0
    # 2 of 10 calls would have been refused, apart from 2 that failed anyway.

    refused: read /secret                     # 2 calls in 1 run
      # run 1: [1 /cat] open(/secret, READ) = 3

    failed: read /gone                        # 1 call in 1 run
      # run 2: [1 /cat] open(/gone, READ) = MISSING
    failed: call invalid                      # 1 call in 1 run
      # run 2: [1 /cat] dup2(?) = BAD_HANDLE

    """
  with_tool(() => {
    write_file("policy", sysrec("learn {training} '/cat gone'").stdout)
    expect sysrec("check -p policy {training} '/cat gone' '/cat src/d'").exit_code == 0
    expect sysrec("check -p policy '/cat src/../secret' '/cat gone'")
      == CommandResult { exit_code: 1, stdout }
    expect sysrec("check -p small /cat").exit_code == 2
  })
}

test "check follows a child into another program, in the folder that it inherited" with scenarios {
  shell = """
    program /sh
      sys chdir, "src"
      sys fork
      jne r0, 0, parent
      sys exec, "../cat", r1
    parent:
      sys exit, 0
    end
    """
  stdout = """
    # run 1, "/sh b", exited with 0
    # 2 of 9 calls would have been refused.

    refused: read /src/b                      # 2 calls in 1 run
      # run 1: [2 /cat] open(/src/b, READ) = 3

    """
  with_tool(() => {
    write_file("policy", learn_on(shell, "'/sh a'").stdout)
    expect sysrec("check -p policy -m tools '/sh b'") == CommandResult { exit_code: 1, stdout }
  })
}

test "every call of every run is learned and checked" with scenarios {
  runs = " /bin/all".repeat(5)
  needed = """
    call close; call dup; call dup2; call exit; call fork; call pipe; call wait
    exec /bin/quit; connect 1.2.3.4:5; chdir /d; list /d; stat /d/b; read console
    write /d/a; write /d/b; create /d/a; create /d/b; delete /d/a; delete /d/b; mkdir /d; rmdir /d
    """
  with_tool(() => {
    learned = learn_on(every_call, runs).stdout
    expect policy_text.parse(learned) == policy_text.parse(needed.replace(";", "\n"))
    expect learned.count(" in 5 runs\n") == 21

    write_file("policy", learned)
    expect sysrec("check -p policy -m tools {runs}").stdout.contains("\n# 0 of 100 calls ")
    write_file("policy", "")
    expect sysrec("check -p policy -m tools {runs}").stdout.contains("\n# 100 of 100 calls ")
  })
}

test "tree draws a policy" with scenarios {
  with_tool(() => {
    write_file("policy", "read /src/*")
    expect run_command("tree -p policy")
      == CommandResult { stdout: "read /src/  [allow any name]\n" }
  })
}

test "bad input exits with 2, and says where it is" with scenarios {
  with_tool(() => {
    write_file("bad", "\nfolder tmp")
    expect sysrec("trace -m bad /cat")
      == CommandResult { exit_code: 2, stderr: "sysrec: bad:2: expected an absolute path\n" }
    expect sysrec("trace -m none /cat")
      == CommandResult { exit_code: 2, stderr: "sysrec: none: no such file or folder\n" }
    expect sysrec("trace").exit_code == 2
  })
}

test "a run that doesn't finish exits with 3" with scenarios {
  with_tool(() => {
    write_file("spin", "program /spin\njump 0\nend")
    expect sysrec("trace -m spin /spin") == CommandResult {
      exit_code: 3,
      stderr: "sysrec: run 1, \"/spin\", didn't finish within --max-steps\n",
    }

    expect sysrec("trace /secret") == CommandResult {
      exit_code: 3,
      stderr: "sysrec: run 1, \"/secret\", couldn't start: NOT_PROGRAM\n",
    }
  })
}

test "a run that doesn't finish gives no policy, and passes no check" with scenarios {
  action = each("learn", "check -p policy")
  (stuck, why) = each(
    ("/spin", "didn't finish within --max-steps"),
    ("/hang", "can't finish, since every process is waiting"),
    ("/gone", "couldn't start: MISSING"),
  )
  with_tool(() => {
    write_file("spin", "program /spin\njump 0\nend")
    write_file("hang", "program /hang\nsys pipe, 999\nsys read, 3, 999, 1\nend")
    write_file("policy", sysrec("learn '/cat src/a'").stdout + "call pipe")
    expect sysrec("{action} -m spin -m hang '/cat src/a' {stuck} '/cat src/a'") == CommandResult {
      exit_code: 3,
      stdout: "# run 1, \"/cat src/a\", exited with 0\n",
      stderr: "sysrec: run 2, \"{stuck}\", {why}\n",
    }
  })
}

test "a run ends at the write that would pass --max-disk, and freed space is used again"
    with scenarios {
  tools = """
    file /old "12"
    program /bin/log
      sys open, "/a", WRITE|CREATE
      sys write, 3, "abcd", 4
      sys unlink, "/a"
      sys close, 3
      sys unlink, "/old"
      sys open, "/b", WRITE|CREATE
      sys write, 3, "abcdef", 6
      sys unlink, "/b"
      sys open, "/c", WRITE|CREATE
      sys write, 4, "x", 1
      sys exit, 0
    end
    """
  stdout = """
    [1 /bin/log] open(/a, WRITE|CREATE) = 3
    [1 /bin/log] write(3</a>, "abcd", 4) = 4
    [1 /bin/log] unlink(/a) = 0
    [1 /bin/log] close(3</a>) = 0
    [1 /bin/log] unlink(/old) = 0
    [1 /bin/log] open(/b, WRITE|CREATE) = 3
    [1 /bin/log] write(3</b>, "abcdef", 6) = 6
    [1 /bin/log] unlink(/b) = 0
    [1 /bin/log] open(/c, WRITE|CREATE) = 4

    """
  stderr = "sysrec: run 1, \"/bin/log\", didn't finish within --max-disk\n"
  with_tool(() => {
    write_file("tools", tools)
    expect sysrec("trace -m tools --max-disk 4 /bin/log")
      == CommandResult { exit_code: 3, stdout, stderr }
  })
}

test "each run may add up to --max-disk, and one that doesn't finish gives no policy or verdict"
    with scenarios {
  action = each("learn", "check -p policy")
  tools = """
    program /log
      sys open, "/new", WRITE|CREATE
      sys write, 3, 0, 5
      sys exit, 0
    end
    """
  with_tool(() => {
    write_file("policy", learn_on(tools, "/log '/cat src/a'").stdout)
    expect sysrec("{action} -m tools --max-disk 5 /log /log").exit_code == 0
    expect sysrec("{action} -m tools --max-disk {Int.max_value()} /log").exit_code == 0
    expect sysrec("{action} -m tools --max-disk -1 /log").exit_code == 2
    for limit in [0, 4] {
      expect sysrec("{action} -m tools --max-disk {limit} '/cat src/a' /log /log")
        == CommandResult {
          exit_code: 3,
          stdout: "# run 1, \"/cat src/a\", exited with 0\n",
          stderr: "sysrec: run 2, \"/log\", didn't finish within --max-disk\n",
        }
    }
  })
}

// It reads the secret, and leaves behind a child that never ends.
const lingering_thief = """
  program /thief
    sys open, "/secret", READ
    sys fork
  spin: jeq r0, 0, spin
    sys exit, 0
  end
  """

test "a run can't hide its refusals by never finishing" with scenarios {
  stdout = """
    # 1 of 3 calls would have been refused.

    refused: read /secret                     # 1 call in 1 run
      # run 1: [1 /thief] open(/secret, READ) = 3

    """
  stderr = "sysrec: run 1, \"/thief\", didn't finish within --max-steps\n"
  with_tool(() => {
    write_file("thief", lingering_thief)
    write_file("policy", "call fork\ncall exit")
    expect sysrec("check -p policy -m thief /thief")
      == CommandResult { exit_code: 3, stdout, stderr }

    // With nothing refused so far, a report would read like a pass.
    write_file("policy", "call fork\ncall exit\nread /secret")
    expect sysrec("check -p policy -m thief /thief") == CommandResult { exit_code: 3, stderr }
  })
}

test "a run that can't start doesn't hide an earlier one's refusals" with scenarios {
  with_tool(() => {
    write_file("policy", sysrec("learn {training}").stdout)
    checked = sysrec("check -p policy '/cat secret' /mistyped")
    expect checked.stdout.contains("\nrefused: read /secret ")
    expect checked.exit_code == 3
  })
}

test "a run's program and argument are the bytes that were typed" with scenarios {
  tools = """
    file "/caf\\xe9" ""
    program "/\\xff"
      sys stat, r1
      sys exit, 0
    end
    """
  stdout = """
    [1 /%FF] stat(/caf%E9) = 0
    [1 /%FF] exit(0) = 0
    # run 1, "/\\xff caf\\xe9", exited with 0

    """
  typed = system.decode_file_name(concat(["/", [0xff], " caf", [0xe9]]))
  with_tool(() => {
    write_file("tools", tools)
    expect sysrec("trace -m tools '{typed}'") == CommandResult { stdout }
  })
}

test "an option's path that a policy couldn't name exits with 2 before any run" with scenarios {
  option = each("--private", "--output")
  path = each(
    "/etc/../etc/shadow",
    "",
    "etc",
    "pipe",
    "/etc/",
    "//etc",
    "/etc/*",
    "/etc/**",
    "/a#b",
    "/a b",
    " /a",
    "/a\n",
    "/é",
    "/50%",
    "/a%00",
    "/a%2F",
    "/" + "a".repeat(4095),
  )
  with_tool(() => {
    result = sysrec("learn {option} /fine {option} '{path}' {training}")
    expect result.exit_code == 2 and result.stdout == "" and result.stderr.contains(option)
  })
}

test "a --tree-at below 2 exits with 2 before any run" with scenarios {
  with_tool(() => {
    result = sysrec("learn --tree-at {each("1", "0", "-3", "x")} {training}")
    expect result.exit_code == 2 and result.stdout == "" and result.stderr.contains("--tree-at")
  })
}

test "learn says that children crashed, but an exit with 255 is no crash" with scenarios {
  tools = """
    file /in "x"
    program /bin/make
      sys fork
      jeq r0, 0, one
      sys wait, r0
      sys fork
      jeq r0, 0, two
      sys wait, r0
      sys exit, 0
    one:
      sys exec, "/bin/c c", ""
    two:
      load r0, 65535
    end
    program "/bin/c c"
      set r2, 0
      div r0, r2
      sys open, "/in", READ
      sys exit, 0
    end
    program /bin/quit
      sys exit, 255
    end
    """
  stdout = """
    # run 1, "/bin/make", exited with 0
    # run 1 had 2 crashes, the first in [2 /bin/c%20c]: division by zero at 0x0008
    # run 2, "/bin/quit", exited with 255
    # 4 rules, with a folder for 3 or more files. 0 failed calls earned nothing.

    call exit                                 # 2 calls in 2 runs
      # run 1: [1 /bin/make] exit(0) = 0
    call fork                                 # 2 calls in 1 run
      # run 1: [1 /bin/make] fork() = 2
    call wait                                 # 2 calls in 1 run
      # run 1: [1 /bin/make] wait(2) = 255

    exec /bin/c%20c                           # 1 call in 1 run
      # run 1: [2 /bin/make] exec(/bin/c%20c, "") = 0

    """
  with_tool(() => {
    expect learn_on(tools, "/bin/make /bin/quit") == CommandResult { stdout }
  })
}

test "check tells of each run's crashes, and still passes" with scenarios {
  stdout = """
    # run 1, "/bin/t", exited with 255
    # run 1 had 1 crash, the first in [1 /bin/t]: bad address at 0x0000
    # run 2, "/bin/t again", exited with 255
    # run 2 had 1 crash, the first in [1 /bin/t]: bad address at 0x0000
    # 0 of 0 calls would have been refused.

    """
  with_tool(() => {
    write_file("policy", "call exit\n")
    write_file("tools", "program /bin/t\n  load r0, 65535\nend\n")
    expect sysrec("check -p policy -m tools /bin/t '/bin/t again'") == CommandResult { stdout }
  })
}

// The comment for a run with crashes. Its plan says how many there are, and in which programs, and
// its trace shows which is first.
fn crash_comment(run: Int, family: Family, traced: [Str]) -> Text {
  crashes = traced.filter(line => line.contains("] crashed: "))
  expect crashes.size == family.crash_count()
  first = crashes.first() else return ""
  (process, some(why)) = first.cut_text("] crashed: ") else panic("the line has those words")
  pid = process[1..].to_int() else panic("a crash's line starts with its process")
  count: Text = if crashes.size == 1 { "1 crash" } else { "{crashes.size} crashes" }
  "# run {run} had {count}, the first in [{pid} {family.last_program(run, pid)}]: {why}\n"
}

test "learn and check tell of every run in which a process crashed" (runs: Families)
    with scenarios {
  with_tool(() => {
    write_file("tools", families.machine_file(runs))
    write_file("policy", "")

    var operands = "-m tools", comments = ""
    for index, family in runs {
      run = index + 1
      operands += " /run{run}"
      traced = run_command("trace -m tools /run{run}").stdout

      // A trace has the crashes' own lines, so it gains no comment.
      (events, some(ending)) = traced.cut_text("# run 1, ") else panic("the run finishes")
      expect ending.lines().size == 1
      comments += "# run {run}, {ending}{crash_comment(run, family, events.lines())}"
    }

    printed = run_command("{each("learn", "check -p policy")} {operands}").stdout
    expect printed.starts_with(comments) and not printed[comments.size..].contains("crash")
  })
}

const sharp_tool = """
  file "/src/C#/a" "x"
  file /src/C "x"
  program /bin/t
    sys open, "/src/C#/a", READ
    sys open, "/src/C", READ
    sys exit, 0
  end
  """

test "a # inside a rule exits with 2, and doesn't cut the rule short" with scenarios {
  with_tool(() => {
    write_file("tools", sharp_tool)
    write_file("policy", "call exit\nread /src/C#/*\n")
    expect run_command(each("check -p policy -m tools /bin/t", "tree -p policy")) == CommandResult {
      exit_code: 2,
      stderr: "sysrec: policy:2: a # has to be written as %23, or follow a space to begin a comment\n",
    }
  })
}

test "a # begins a comment at the start of a line or after white space" with scenarios {
  stdout = """
    # run 1, "/bin/t", exited with 0
    # 1 of 3 calls would have been refused.

    refused: read /src/C                      # 1 call in 1 run
      # run 1: [1 /bin/t] open(/src/C, READ) = 4

    """
  with_tool(() => {
    write_file("tools", sharp_tool)
    write_file("policy", "#for C#\ncall exit\t#always\nread /src/C%23/* # was /src/C#/*\n")
    expect sysrec("check -p policy -m tools /bin/t") == CommandResult { exit_code: 1, stdout }
  })
}

test "a machine file's path that runs into a # exits with 2" with scenarios {
  with_tool(() => {
    write_file("bad", "folder /src\nfolder /src/C#/lib\n")
    expect sysrec("trace -m bad /cat") == CommandResult {
      exit_code: 2,
      stderr: "sysrec: bad:2: a path with a # has to be in quotes, and a comment needs a space before it\n",
    }
  })
}

test "a second policy exits with 2, and doesn't replace the first" with scenarios {
  with_tool(() => {
    write_file("tools", sharp_tool)
    write_file("base", "call exit\n")
    write_file("loose", "call exit\nread /**\n")
    result = sysrec("check -p {each("base", "missing")} --policy loose -m tools /bin/t")
    expect result.exit_code == 2 and result.stdout == "" and result.stderr.contains("--policy")
  })
}

fn policy_option(file: Str) -> Text { "{each("-p ", "-p", "--policy ", "--policy=")}{file}" }

test "check and tree take just one policy, however it's given" with scenarios {
  command = each("check -m small /cat", "tree")
  with_tool(() => {
    write_file("policy", sysrec("learn /cat").stdout)
    write_file("other", "")
    (name, rest) = command.cut(' ')
    one = "{name} {policy_option("policy")} {rest else ""}"
    expect run_command(one).exit_code == 0

    more = each("{policy_option(each("policy", "other"))}", "-p other -p policy")
    expect run_command("{one} {more}") == CommandResult {
      exit_code: 2,
      stderr: "sysrec: --policy can be given only once (see --help)\n",
    }

    expect run_command(command)
      == CommandResult { exit_code: 2, stderr: "sysrec: --policy is needed (see --help)\n" }
  })
}

test "a run or a file that's named -p isn't a second policy" with scenarios {
  with_tool(() => {
    write_file("policy", "call exit")
    write_file("-p", "program /-p\nsys exit, 0\nend")
    expect run_command("check -p policy {each("-m-p", "--machine=-p")} -- -p -p").exit_code == 0
  })
}

test "an option that takes a number keeps its last value" with scenarios {
  with_tool(() => {
    expect sysrec("learn --max-steps 1 --widen-at 9 --widen-at 3 {training}")
      == sysrec("learn {training}")
  })
}
