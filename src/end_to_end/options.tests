// Reading the command line, and refusing a wrong one.
import system
import server/scenarios { CommandResult, write_file }
import ../main { sysrec, training, with_tool }

test "a run's program and argument are the bytes that were typed" with scenarios {
  tools = """
    file "/caf\\xe9" ""
    program "/\\xff"
      sys stat, r1
      sys exit, 0
    end
    """
  stdout = """
    [1 /%FF] stat(/caf%E9) = 0
    [1 /%FF] exit(0) = 0
    # run 1, "/\\xff caf\\xe9", exited with 0

    """
  typed = system.decode_file_name(concat(["/", [0xff], " caf", [0xe9]]))
  with_tool(() => {
    write_file("tools", tools)
    expect sysrec("trace -m tools '{typed}'") == CommandResult { stdout }
  })
}

test "an option's path that a policy couldn't name exits with 2 before any run" with scenarios {
  option = each("--private", "--output")
  path = each(
    "/etc/../etc/shadow",
    "",
    "etc",
    "pipe",
    "/etc/",
    "//etc",
    "/etc/*",
    "/etc/**",
    "/a#b",
    "/a b",
    " /a",
    "/a\n",
    "/é",
    "/50%",
    "/a%00",
    "/a%2F",
    "/" + "a".repeat(4095),
  )
  with_tool(() => {
    result = sysrec("learn {option} /fine {option} '{path}' {training}")
    expect result.exit_code == 2 and result.stdout == "" and result.stderr.contains(option)
  })
}

test "a --tree-at below 2 exits with 2 before any run" with scenarios {
  with_tool(() => {
    result = sysrec("learn --tree-at {each("1", "0", "-3", "x")} {training}")
    expect result.exit_code == 2 and result.stdout == "" and result.stderr.contains("--tree-at")
  })
}

test "an option that takes a number keeps its last value" with scenarios {
  with_tool(() => {
    expect sysrec("learn --max-steps 1 --widen-at 9 --widen-at 3 {training}")
      == sysrec("learn {training}")
  })
}
