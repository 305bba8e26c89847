// What the commands say when a simulated process crashes.
import server/scenarios { CommandResult, run_command, write_file }
import ../families { Families, Family }
import ../main { learn_on, sysrec, with_tool }

test "learn says that children crashed, but an exit with 255 is no crash" with scenarios {
  tools = """
    file /in "x"
    program /bin/make
      sys fork
      jeq r0, 0, one
      sys wait, r0
      sys fork
      jeq r0, 0, two
      sys wait, r0
      sys exit, 0
    one:
      sys exec, "/bin/c c", ""
    two:
      load r0, 65535
    end
    program "/bin/c c"
      set r2, 0
      div r0, r2
      sys open, "/in", READ
      sys exit, 0
    end
    program /bin/quit
      sys exit, 255
    end
    """
  stdout = """
    # run 1, "/bin/make", exited with 0
    # run 1 had 2 crashes, the first in [2 /bin/c%20c]: division by zero at 0x0008
    # run 2, "/bin/quit", exited with 255
    # 4 rules, with a folder for 3 or more files. 0 failed calls earned nothing.

    call exit                                 # 2 calls in 2 runs
      # run 1: [1 /bin/make] exit(0) = 0
    call fork                                 # 2 calls in 1 run
      # run 1: [1 /bin/make] fork() = 2
    call wait                                 # 2 calls in 1 run
      # run 1: [1 /bin/make] wait(2) = 255

    exec /bin/c%20c                           # 1 call in 1 run
      # run 1: [2 /bin/make] exec(/bin/c%20c, "") = 0

    """
  with_tool(() => {
    expect learn_on(tools, "/bin/make /bin/quit") == CommandResult { stdout }
  })
}

test "check tells of each run's crashes, and still passes" with scenarios {
  stdout = """
    # run 1, "/bin/t", exited with 255
    # run 1 had 1 crash, the first in [1 /bin/t]: bad address at 0x0000
    # run 2, "/bin/t again", exited with 255
    # run 2 had 1 crash, the first in [1 /bin/t]: bad address at 0x0000
    # 0 of 0 calls would have been refused.

    """
  with_tool(() => {
    write_file("policy", "call exit\n")
    write_file("tools", "program /bin/t\n  load r0, 65535\nend\n")
    expect sysrec("check -p policy -m tools /bin/t '/bin/t again'") == CommandResult { stdout }
  })
}

// The comment for a run with crashes. Its plan says how many there are, and in which programs, and
// its trace shows which is first.
fn crash_comment(run: Int, family: Family, traced: [Str]) -> Text {
  crashes = traced.filter(line => line.contains("] crashed: "))
  expect crashes.size == family.crash_count()
  first = crashes.first() else return ""
  (process, some(why)) = first.cut_text("] crashed: ") else panic("the line has those words")
  pid = process[1..].to_int() else panic("a crash's line starts with its process")
  count: Text = if crashes.size == 1 { "1 crash" } else { "{crashes.size} crashes" }
  "# run {run} had {count}, the first in [{pid} {family.last_program(run, pid)}]: {why}\n"
}

test "learn and check tell of every run in which a process crashed" (runs: Families)
    with scenarios {
  with_tool(() => {
    write_file("tools", families.machine_file(runs))
    write_file("policy", "")

    var operands = "-m tools", comments = ""
    for index, family in runs {
      run = index + 1
      operands += " /run{run}"
      traced = run_command("trace -m tools /run{run}").stdout

      // A trace has the crashes' own lines, so it gains no comment.
      (events, some(ending)) = traced.cut_text("# run 1, ") else panic("the run finishes")
      expect ending.lines().size == 1
      comments += "# run {run}, {ending}{crash_comment(run, family, events.lines())}"
    }

    printed = run_command("{each("learn", "check -p policy")} {operands}").stdout
    expect printed.starts_with(comments) and not printed[comments.size..].contains("crash")
  })
}
