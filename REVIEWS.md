# Reviews

Each review describes the program as it was then. The bug below has been fixed, and the owner has settled all twelve questions. NOTES.md and README.md say what holds today.

## 2027-01-08, at 2bee4dc

No bug found.

### What I tried
All of it was on the built command.
- The 29 given cases print their exact output.
- 6,000 random trainings, against a separate model of README.md and NOTES.md. They mixed renames, duplicated and inherited handles, relative paths, and names such as `**`, `%2A` and `é #`, with `--output`, `--private`, `--tree-at` and `--widen-at`. Every rule and its count of calls matched, and so did what `check` refused in a new run. 789 earned a tree, and `--output` changed the rules in 510.
- 22 spellings of `--output`, up to 4,096 bytes, and the largest values of the other options.
- Control codes and a fake rule in a file's name and in a run's argument.
- Policies and machine files through a pipe or a link, with CR LF or a byte order mark, empty, or cut short. Output to a full disk.
- Size: 50,000 output folders that each earn `*`, 30,000 `--output` or `--private` options, 30,000 runs, 200,000 renames onto one path, 300,000 children, folders 2,040 deep, and 3.6 million exact rules. The slowest took 14 seconds.

### For the owner to decide
README.md or NOTES.md allows each of these, but each could hurt a user. I saw them all. The first four are with `--output /out`, and /out/d is a file that's there at the start.

1. **Should a file that's opened with CREATE, and then only read, lose rule 2's protection?** A tool writes and deletes /out/a, b and c. It opens /out/d with `READ|WRITE|CREATE`, as a database library would, and only reads it. That earns `write /out/*` and `delete /out/*`, so `check` passes a run that empties and deletes /out/d. Without `--output`, both are refused.
2. **Should a page that's only read hold back an output folder?** A tool writes /out/a, b and c, and opens /out/d with READ. It gets exact rules, with no word of why, and a new page is refused. The ticket says that unchanged files don't hold the folder back, but rule 2 says that this one has to. It's the open question in NOTES.md.
3. **Should pages that are saved through one temporary name count as one file?** A tool writes /out/tmp and renames it, over /out/a, then b, then c. Three different pages were replaced, but it gets exact rules, and a new page is refused. No option helps a tool that saves this way.
4. **Should a call that changes nothing count as a real change, for rule 14?** Opening the existing /out/a, b and c with WRITE, and writing nothing, earns `write /out/*`. Renaming each to itself earns `write`, `create` and `delete` for `/out/*`. Either way, `check` then lets /out/d be emptied, though training only passed it to `stat`. The ticket asks both for today's counting and for files that "were really changed".
5. **Should looking for a missing file protect its path?** With no options, a tool makes /out/a, b and c, and calls `stat` on /out/conf, an optional settings file that isn't there. `check` then passes a run that plants /out/conf.
6. **Should `learn` have a limit on its memory?** A tool that keeps making empty files never reaches `--max-disk`, even at 0, and `--max-steps` is off by default. 900,000 temporary files took 1.2 GB. With names of 4,000 bytes, it reached 2.7 GB in 4 seconds, where my `--max-steps` ended it.

## 2027-01-08, at 604fd77

One small bug, in `trace`. I found no wrong rule or verdict.

### The bug
**When a program hangs in a loop, a trace to a file or a pipe loses its last calls, or all of them.** Save this as spin.machine:

    program /bin/t
      sys open, "/bin/t", READ
    l: jump l
    end

- Input: `tmp/main trace -m spin.machine /bin/t > log`, and then Ctrl-C.
- The right answer: log has `[1 /bin/t] open(/bin/t, READ) = 3`. README.md says that `trace` prints every call, and the last ones are what tell a user where a tool hung.
- What it did: log is empty, after SIGINT or SIGTERM. A pipe had nothing after 10 seconds, and nothing after the interrupt. With 5,000 calls of `stat` before the `open`, log ends cleanly at line 4,935 of 5,001, so the tool seems never to have opened the file.

The trace is whole on a terminal, or if `--max-steps` ends the run, but that's off by default.

### What I tried
The last review tried learning and its options, so I tried the machine, `trace`, `tree` and policies written by hand. All of it was on the built command.
- 12,000 random runs with forks, `exec`, pipes, shared positions, crashes and `--max-disk`, against a separate model of the kernel. All 454,000 lines of trace matched. So did the 3,109 runs that ended in a deadlock, and the 1,111 that filled the disk.
- A random policy for each of those runs, with overlapping exact, `*` and `**` rules. `check`'s refusals, failures, counts and exit codes matched, and `tree`'s drawing read back as the same rules.
- Each arithmetic instruction and comparison on edge values, bad addresses and stacks, the limits on processes, handles and arguments, and a working folder that's removed while in use.
- About 75 odd strings, paths and programs in machine files, and 24 odd policies. Option spellings, file names with commas or spaces, and `learn` piped into `check`.
- 10,000 damaged copies of examples/desktop.machine. None caused a panic, and the 6,620 that finished passed their own policies.
- Size: 300 runs on a machine of 200,000 files, 100,000 jobs for 1,000 waiting workers, 10,000 connections to a server with a 10 MB reply, and `tree` on a million rules or 4,094 levels. The slowest took 7 seconds.

### For the owner to decide
I saw each of these. The six questions above are still open.

7. **Should a second `-p` be an error?** Machine files add up, but only the last policy is read, with no warning. So `check -p base -p extra` refuses what base allows, and `check -p missing -p loose` passes, though the first file doesn't exist.
8. **Should `learn` and `check` say that a process crashed?** A child divides by zero before it opens its input, and its parent exits with 0. Neither command mentions the crash, so the policy lacks that `read`, and `check` passes a run that never did its work. A first process that crashes at once passes even an empty policy, with only the comment `exited with 255`.
9. **Should an attack pass `check` because the machine file lacks its target?** A tool opens /home/ann/.ssh/key and connects to 203.0.113.9:443, and the machine has neither. Both are listed under `failed:`, as NOTES.md says, but the exit code is 0. An administrator is unlikely to have listed the attacker's server.
10. **Should a `#` inside a word begin a comment?** The hand-written rule `read /src/C#/*` is accepted as `read /src/C`. It allows that file, and nothing in the folder that was meant. `--private` refuses such a path.
11. **Should `trace` show the calls that a deadlock is stuck in?** A parent waits for a child that reads an empty pipe. The trace ends at `fork() = 2`, and the message names no process, `wait` or `read`.
12. **Should connections count toward a limit on memory,** as question 6 asks of files? 300 children that each connect to a server with a 10 MB reply, and read none of it, took 3 GB.
