// What a training run read or ran mustn't become changeable through a wide rule.
import system
import server/scenarios { CommandResult, write_file }
import ../main { learn_on, sysrec, with_tool }
import ../policy
import ../policy_text
import ../samples { need }
import ../trainings { Plans, Use, all_files, is_input, is_used }

// A machine whose build tool opens three logs in `folder`, and then runs `last_line`.
fn build_tool(folder: Str, flags: Str, last_line: Str = "") -> Text {
  """
    folder {folder}
    program /opt/tool/build
      sys open, "{folder}/a.log", {flags}
      sys open, "{folder}/b.log", {flags}
      sys open, "{folder}/c.log", {flags}
      {last_line}
      sys exit, 0
    end
    """
}

const overwrite_tool = `sys open, "/opt/tool/build", WRITE|TRUNCATE`

const old_logs = """
  file /opt/tool/a.log "old"
  file /opt/tool/b.log "old"
  file /opt/tool/c.log "old"

  """

test "a tool that writes logs beside itself may not overwrite its program" with scenarios {
  command = each("/opt/tool/build", "opt/../opt/tool//build all")
  stdout = """
    # run 1, "{command}", exited with 0
    # 7 rules, with a folder for 3 or more files. 0 failed calls earned nothing.

    call exit                                 # 1 call in 1 run
      # run 1: [1 /opt/tool/build] exit(0) = 0

    write /opt/tool/a.log                     # 1 call in 1 run
      # run 1: [1 /opt/tool/build] open(/opt/tool/a.log, WRITE|CREATE) = 3
    write /opt/tool/b.log                     # 1 call in 1 run
      # run 1: [1 /opt/tool/build] open(/opt/tool/b.log, WRITE|CREATE) = 4
    write /opt/tool/c.log                     # 1 call in 1 run
      # run 1: [1 /opt/tool/build] open(/opt/tool/c.log, WRITE|CREATE) = 5

    create /opt/tool/a.log                    # 1 call in 1 run
      # run 1: [1 /opt/tool/build] open(/opt/tool/a.log, WRITE|CREATE) = 3
    create /opt/tool/b.log                    # 1 call in 1 run
      # run 1: [1 /opt/tool/build] open(/opt/tool/b.log, WRITE|CREATE) = 4
    create /opt/tool/c.log                    # 1 call in 1 run
      # run 1: [1 /opt/tool/build] open(/opt/tool/c.log, WRITE|CREATE) = 5

    """
  with_tool(() => {
    learned = learn_on(build_tool("/opt/tool", "WRITE|CREATE"), "'{command}'")
    write_file("policy", learned.stdout)
    write_file("update", build_tool("/opt/tool", "WRITE|CREATE", overwrite_tool))
    checked = sysrec("check -p policy -m update '{command}'")
    expect checked.stdout.contains("# 1 of 5 calls would have been refused.\n")
    expect checked.stdout.contains("\nrefused: write /opt/tool/build ")
    expect checked.exit_code == 1
    expect learned == CommandResult { stdout }
  })
}

test "a tool whose name isn't UTF-8 may not overwrite its program" with scenarios {
  tool = build_tool("/opt/tool", "WRITE|CREATE").replace("/opt/tool/build", `"/opt/tool/\xff"`)
  with_tool(() => {
    learned = learn_on(tool, "'/opt/tool/{system.decode_file_name([0xff])}'")
    expect learned.stdout.contains("\nwrite /opt/tool/a.log ") and not learned.stdout.contains("*")
  })
}

test "a program that makes no call is kept from another run's deleting" with scenarios {
  programs = """
    program /bin/clean
      sys unlink, "/opt/tool/a.log"
      sys unlink, "/opt/tool/b.log"
      sys unlink, "/opt/tool/c.log"
      sys exit, 0
    end
    program /opt/tool/build
      div r1, 0
    end
    """
  stdout = """
    # run 1, "/bin/clean", exited with 0
    # run 2, "/opt/tool/build", exited with 255
    # run 2 had 1 crash, the first in [1 /opt/tool/build]: division by zero at 0x0000
    # 4 rules, with a folder for 3 or more files. 0 failed calls earned nothing.

    call exit                                 # 1 call in 1 run
      # run 1: [1 /bin/clean] exit(0) = 0

    delete /opt/tool/a.log                    # 1 call in 1 run
      # run 1: [1 /bin/clean] unlink(/opt/tool/a.log) = 0
    delete /opt/tool/b.log                    # 1 call in 1 run
      # run 1: [1 /bin/clean] unlink(/opt/tool/b.log) = 0
    delete /opt/tool/c.log                    # 1 call in 1 run
      # run 1: [1 /bin/clean] unlink(/opt/tool/c.log) = 0

    """
  with_tool(() => {
    expect learn_on(old_logs + programs, "/bin/clean /opt/tool/build") == CommandResult { stdout }
  })
}

test "a tool that rewrites itself widens writing, but not creating" with scenarios {
  stdout = """
    # run 1, "/opt/tool/build", exited with 0
    # 5 rules, with a folder for 3 or more files. 0 failed calls earned nothing.

    call exit                                 # 1 call in 1 run
      # run 1: [1 /opt/tool/build] exit(0) = 0

    write /opt/tool/*                         # 4 calls in 1 run
      # run 1: [1 /opt/tool/build] open(/opt/tool/a.log, WRITE|CREATE) = 3
      # 4 names used: a.log, b.log, c.log, build

    create /opt/tool/a.log                    # 1 call in 1 run
      # run 1: [1 /opt/tool/build] open(/opt/tool/a.log, WRITE|CREATE) = 3
    create /opt/tool/b.log                    # 1 call in 1 run
      # run 1: [1 /opt/tool/build] open(/opt/tool/b.log, WRITE|CREATE) = 4
    create /opt/tool/c.log                    # 1 call in 1 run
      # run 1: [1 /opt/tool/build] open(/opt/tool/c.log, WRITE|CREATE) = 5

    """
  with_tool(() => {
    expect learn_on(build_tool("/opt/tool", "WRITE|CREATE", overwrite_tool), "/opt/tool/build")
      == CommandResult { stdout }
  })
}

test "reading widens to a tool's own folder" with scenarios {
  stdout = """
    # run 1, "/opt/tool/build", exited with 0
    # 2 rules, with a folder for 3 or more files. 0 failed calls earned nothing.

    call exit                                 # 1 call in 1 run
      # run 1: [1 /opt/tool/build] exit(0) = 0

    read /opt/tool/*                          # 3 calls in 1 run
      # run 1: [1 /opt/tool/build] open(/opt/tool/a.log, READ) = 3
      # 3 names used: a.log, b.log, c.log

    """
  with_tool(() => {
    expect learn_on(old_logs + build_tool("/opt/tool", "READ"), "/opt/tool/build")
      == CommandResult { stdout }
  })
}

test "changes widen to a folder below a tool's own" with scenarios {
  stdout = """
    # run 1, "/opt/tool/build", exited with 0
    # 3 rules, with a folder for 3 or more files. 0 failed calls earned nothing.

    call exit                                 # 1 call in 1 run
      # run 1: [1 /opt/tool/build] exit(0) = 0

    write /opt/tool/log/*                     # 3 calls in 1 run
      # run 1: [1 /opt/tool/build] open(/opt/tool/log/a.log, WRITE|CREATE) = 3
      # 3 names used: a.log, b.log, c.log

    create /opt/tool/log/*                    # 3 calls in 1 run
      # run 1: [1 /opt/tool/build] open(/opt/tool/log/a.log, WRITE|CREATE) = 3
      # 3 names used: a.log, b.log, c.log

    """
  with_tool(() => {
    expect learn_on(build_tool("/opt/tool/log", "WRITE|CREATE"), "/opt/tool/build")
      == CommandResult { stdout }
  })
}

test "what was read or run can be changed only as it was in training" (plans: Plans)
    with scenarios {
  with_tool(() => {
    runs = trainings.operands(plans)
    learned = learn_on(trainings.machine_file(plans), "--widen-at 2 {runs}")
    expect learned.exit_code == 0
    write_file("policy", learned.stdout)
    expect sysrec("check -p policy -m tools {runs}").exit_code == 0

    rules = policy_text.parse(learned.stdout)
    for file in all_files() {
      for use in Use.all {
        is_allowed = policy.allows(rules, need(use.access, file.path()))
        if use.is_change and is_input(plans, file) {
          expect is_allowed == is_used(plans, use, file)
        }

        // Nothing else stops a folder from widening, and only calls count toward it.
        neighbors = all_files().filter(other => other.folder == file.folder)
        has_unchanged_input =
          neighbors.any(other => is_input(plans, other) and not is_used(plans, use, other))
        widens = use != :exec
          and neighbors.count(other => is_used(plans, use, other)) >= 2
          and not (use.is_change and has_unchanged_input)
        expect is_allowed == (is_used(plans, use, file) or widens)
      }
    }
  })
}
