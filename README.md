# sysrec

sysrec is a system call policy recorder. It's for administrators of locked-down desktops, who need to know what a build tool really requires before they restrict it. It watches some training runs of the tool, and drafts a short allowlist, called a policy, with the evidence for each rule. Then it shows what a new run would have had refused under that policy.

The tools run on an invented machine, which you describe in a text file, so they never touch your real files or network. [MACHINE.md](MACHINE.md) describes the machine and how to write programs for it.

## Learn a policy, and check a new run

In this example, `make` runs `cpp | cc` on each source file of a project. From the top of a fresh checkout, these commands build sysrec, learn a policy from two builds, and check a third build after an update to the desktop:

    stet build
    tmp/main learn -m examples/desktop.machine "/bin/make /work/app" "/bin/make /work/lib" > tmp/policy
    tmp/main check -p tmp/policy -m examples/desktop.machine -m examples/update.machine "/bin/make /work/app"

Each `-m` names a machine file, and later ones add to earlier ones. Each quoted command is one run, on a new copy of the machine. `learn` prints each rule with its evidence, so tmp/policy has entries like this:

    read /usr/include/*                       # 12 calls in 2 runs
      # run 1: [2 /bin/cpp] open(/usr/include/stdio.h, READ) = 7
      # 3 names used: stdio.h, stdlib.h, string.h

The update adds a source file and tampers with the compiler. `check` lets the new file and its header through, catches the compiler, and exits with 1:

    # run 1, "/bin/make /work/app", exited with 0
    # 20 of 177 calls would have been refused.

    refused: read /home/ann/.ssh/key          # 8 calls in 1 run
      # run 1: [3 /bin/cc] open(/home/ann/.ssh/key, READ) = 4
    refused: connect 203.0.113.9:443          # 8 calls in 1 run
      # run 1: [3 /bin/cc] connect(203.0.113.9:443) = 6
    refused: write /etc/make.conf             # 4 calls in 1 run
      # run 1: [3 /bin/cc] write(3</etc/make.conf, from 1:3>, "shell = /tmp/x\n", 15) = 15

`[3 /bin/cc]` is the process, and `from 1:3` means that its handle is a copy of the one that process 1 opened as 3.

**Read `check`'s `failed:` lines too, even when it passes.** They list the calls that the policy doesn't allow but that failed anyway, and they don't affect the exit code. An attack on a file or a server that your machine file lacks shows only there.

## The four commands

| Command | What it does |
|-|-|
| `learn -m MACHINE RUN…` | It prints a policy that allows the runs. |
| `check -p POLICY -m MACHINE RUN…` | It prints what the policy would have refused. |
| `trace -m MACHINE RUN…` | It prints every call that the runs make. |
| `tree -p POLICY` | It draws the decision tree that `check` uses. |

A run is a program and its argument. Its first space begins the argument, so a run can't start with a program that has a space in its path.

## Folders

`learn` gives a whole folder one wide rule, such as `read /usr/include/*`, once enough different files in it were used in the same way, at as many different paths. `--widen-at N` sets how many that takes, and is 3 by default. Programs are always listed one by one, since their folder is likely to hold a shell.

Except in an output folder, a wide `write`, `create` or `delete` is held back if it would allow a new kind of change to a file that was read, run or passed to `stat`. So a compiler that writes beside its sources doesn't earn the right to overwrite them. [NOTES.md](NOTES.md) has the fine points of these rules and those below.

## Trees and private paths

In this example, `bundle` reads two files from each package in /deps, and three in /etc. By default that earns two rules for each package, and `read /etc/*`, which gives away /etc/shadow.

    tmp/main learn -m examples/packages.machine --tree-at 3 --private /etc/shadow /bin/bundle > tmp/policy
    tmp/main check -p tmp/policy -m examples/packages.machine -m examples/new_package.machine "/bin/bundle /etc/shadow"

With those two options, the packages share one rule, and the files in /etc each get their own:

    read /deps/**                             # 6 calls in 1 run
      # run 1: [1 /bin/bundle] open(/deps/json/manifest, READ) = 6
      # 3 subfolders used: json, log, zip
    read /etc/group                           # 1 call in 1 run
      # run 1: [1 /bin/bundle] open(/etc/group, READ) = 3

So `check` lets the new package through, and refuses only this:

    refused: read /etc/shadow                 # 1 call in 1 run
      # run 1: [1 /bin/bundle] open(/etc/shadow, READ) = 6

`--tree-at N` lets a folder earn a rule for all that's below it, once N of its direct subfolders and N different files were used in the same way. N is at least 2, and without it no tree is learned.

`--private PATH` stops any `*` or `**` from being learned that would cover PATH or a path below it. What the runs did to such a path still earns its exact rule. It can be repeated, works without `--tree-at`, and is spelled as a policy's exact path is. It only guides `learn`, so it doesn't stop a wildcard that you add by hand.

## Output folders

In this example, `doc` calls `stat` on four pages in /out, writes three, and leaves the fourth alone. By default that page holds the folder back, so the three get exact rules, and the next new page is refused.

    tmp/main learn -m examples/docs.machine --output /out /bin/doc > tmp/policy
    tmp/main check -p tmp/policy -m examples/docs.machine -m examples/new_page.machine /bin/doc

`--output /out` says that the folder is the tool's to fill, so `check` lets the new page through:

    write /out/*                              # 6 calls in 1 run
      # run 1: [1 /bin/doc] open(/out/index, WRITE|CREATE|TRUNCATE) = 4
      # 3 names used: index, install, usage

    create /out/*                             # 3 calls in 1 run
      # run 1: [1 /bin/doc] open(/out/index, WRITE|CREATE|TRUNCATE) = 4
      # 3 names used: index, install, usage

`--output PATH` makes PATH, and every folder below it, an output folder. A file there doesn't hold back that folder's `*` or `**` for `write`, `create` or `delete` if it was only passed to `stat`, or if it was written or deleted. The rule still takes as many files as usual. The option can be repeated, and is spelled as a policy's exact path is.

A file that the runs only read or ran, such as a template or the tool itself, does still hold an output folder back, since a wildcard would let it be overwritten. So does a private path. A file that's opened with `READ|WRITE|CREATE` and only read, as a database may be, holds back `write` and `delete`, but not `create`.

## Policies

A policy is text that you can edit, with a rule on each line. A `#` begins a comment at the start of a line or after white space. Any other `#` before the comment is an error, so write one in a path as `%23`. No kind of rule implies another.

| Rule | Allows |
|-|-|
| `read PATH` | opening the file for reading, and reading it |
| `write PATH` | writing to it, truncating it, and opening it for writing alone |
| `create PATH` | opening it with CREATE |
| `delete PATH` | `unlink` |
| `exec`, `stat`, `list`, `chdir`, `mkdir` or `rmdir`, and a PATH | that call on that path |
| `read` or `write`, and `pipe` or `console` | using such a handle |
| `connect 10.0.0.7:443` | connecting there, and using the connection |
| `call NAME` | `exit`, `fork`, `wait`, `close`, `dup`, `dup2` or `pipe` |

A rename needs `read` and `delete` on its source, and `write` and `create` on its target. It needs no `read` if the file is the run's own, which means that one of the run's processes made it or emptied it with TRUNCATE. `/folder/*` covers what's directly in a folder, and `/folder/**` every path below it at any depth, but not the folder itself. Any unusual byte in a path is written as `%XX`, so a file that's named `*` is `%2A`.

## Runs that crash, hang or fill the disk

If any process crashed in a run that finished, `learn` and `check` say so, straight after that run's exit code:

    # run 2 had 2 crashes, the first in [2 /bin/cc]: division by zero at 0x0008

Such a run may not have done all its work, so the policy may lack rules, or the check may have had little to refuse. A crash changes no rule or exit code, and calling `exit` with 255 isn't one.

`trace` sends each line on to a file or a pipe within a second, so if a program hangs, you can stop the command and see its last calls. `--max-steps N` gives up on a run after N instructions, and is off by default.

`--max-disk N` gives up on a run whose files would total over N bytes more than when it started, and is 268435456 by default. The write that would pass it isn't made, traced or counted. A deleted file counts while it's open, zeros that fill a gap count too, and space that's freed can be used again. This bounds only the files' contents. Nothing limits the memory that names, pipes, connections, processes or the recorded calls take.

## Exit codes

| Code | Meaning |
|-|-|
| 0 | The command did its job, and `check` found nothing to refuse. |
| 1 | `check` would have refused a call that succeeded. |
| 2 | An option or a file is bad, or there's a second `-p`. |
| 3 | A run couldn't start or finish, so there's no policy or verdict. |
| 101 | Output was lost, as on a full disk, where the code would have been 0. It's also the code if one of the command's own checks fails. |

## What's proved and what's tested

The proofs run from a traced call to the printed policy, and from a policy's text to `check`'s verdict. They take the tracer's word for which file a call used and whether it was the run's own, and they're about runs that don't crash the command itself.

Below, a path counts as read, written and so on when a successful call needed that kind of rule for it, even if no byte changed. So opening an existing file with CREATE counts as creating it, and opening it for writing alone counts as writing it. A failed call, such as a `stat` of a missing file, earns nothing and protects nothing.

### Proved
- **Paths.** Resolving a path gives the place that it names, and no place has two spellings. Every path in a decoded call is resolved and within the limit on length, and a machine file can't add a longer one.
- **Needs.** A call needs just what the table above says, on just the path that it names or that its handle was traced to. So reading never earns writing.
- **Learning.** For the calls that were recorded, and the rules that are read back from the printed policy:
  - Every call that succeeded is allowed. Each rule has such a call behind it, of the same kind.
  - A path that was read, run or passed to `stat` can be written, created or deleted only if a training run did that to it too. Only an output folder's `*` or `**` can allow more. The program that a run starts with counts as run.
  - Even in an output folder, a path that was read or run, and never written or deleted, can't be written or deleted, whether or not it was opened with CREATE. It can be created only if a training run needed that too.
  - A folder gets a `*` only for `stat`, `read`, `write`, `create` or `delete`, and only when enough different files in it were used in that way, at enough different paths. A file that was traced through renames counts once. For `read`, a use counts only if it opened the file for reading or read it, so a rename never does.
  - A folder gets a `**` only with `--tree-at`, and only when enough different direct subfolders, and enough different files and paths below it, were used in that way. Uses count as they do for a `*`. `/` never gets one, and nor does `exec`.
  - At or below a private path, all that's allowed is what a successful call needed on that very path.
- **Printing.** The policy's text has the drafted rules and no others, whatever is in a name or in the evidence. The rules, and the calls that are quoted as evidence, are in printable ASCII. All else that `learn` prints is comments, and it prints no policy if a run doesn't finish.
- **Reading.** If a policy is accepted, its rules are just those that its lines spell, and every word that isn't in a comment is part of one. None of them allows a call that couldn't be decoded. A private path or an output path is read just as a rule's exact path is.
- **Checking.** The decision tree allows just what the rules do. A lookup in it always ends, can't crash and allocates nothing. `check` counts a call as refused just when it succeeded and no rule allows something that it needs, and its verdict is a pass just when there's no such call. It gives no verdict unless every run finishes, but once a call is refused, it prints its report however the runs end.
- **The disk.** The total size of the simulated files, including deleted ones that are still open, never passes the disk's limit. A write is refused for lack of room only if it would pass the limit, and then the disk is unchanged.
- **Bad programs.** Whatever is in a program's memory, running its instructions and decoding its calls can't crash the command.

The compiler checks that a simulated run reaches nothing outside itself, and the command's limits let it read only the files that you name.

### Only tested
These follow a run from the machine to the command's answer. A plain model is a short, slow version of a rule, which the tests compare with the real code on generated cases.

- **Running a program.** The assembler, the processor's results and most of the kernel are only tested. That includes the rule that the kernel changes a file only for a call that needs that kind of change.
- **The limit on the disk.** Tests check that each run gets its limit from `--max-disk` and ends at a refused write, and when a deleted file's space is freed. Generated runs have to end at the same call as a plain model.
- **Tracing calls.** Tests check that the right bytes and flags are taken from a program's memory, and that its paths are resolved from the right working folder. Following handles through `dup`, `fork` and `exec` is tested against the bytes that generated programs really read and the files that really grow.
- **Following renames.** A plain model checks that each file is followed through its renames, and which files are the run's own. Generated programs check that a run which really reads what a file held at the start needs `read` on its first path.
- **Widening when it should.** The proofs say that a wide rule is never learned too soon, but only tests say that it's learned when it's earned.
  - For folders, the policy for a generated set of runs has to allow just the uses of files that a plain model does, and stay the same when the runs are reversed.
  - For trees, generated sets of uses have to earn just the rules that a plain model gives, in either order. That checks that the highest tree replaces the rules below it, and that a private path stops no more than it has to.
  - Output folders are checked against plain models too. Generated trainings are learned with and without `--output`, which may change nothing but `write`, `create` and `delete` below its paths.
- **Refusing bad input.** Tests check which rules are errors because no call could match them, and that `learn` never prints one. Generated programs have to pass their own policy, and fail it if any one rule is dropped. Tests also check that a second policy is refused, and so is a machine file's path that runs into a `#`.
- **Joining the parts.** Only tests show that the command passes every call to the recorder or the check, along with the starting programs, the options and the policy file's rules. The same goes for turning `check`'s verdict, a bad file or an unfinished run into the right exit code.
- **What's printed.** The evidence's counts, examples and lists of names are only tested, as are the text of `check`'s report and what `trace` and `tree` print. The comments on crashes are tested against the plans and traces of generated runs.
- **Hung runs.** Tests check that a hung run's lines are out within a second, with a simulated clock and by killing the built command. That's only true while the calls take up to 100 ms each, which one that copies hundreds of megabytes may not.

### Checked as it runs
Indexes and sums that aren't proved safe are checked, as when the tree is built or the tracer looks up a process. If one of those checks fails, the command stops with the exit code 101.

## Speed

On one core it simulates about 300 million instructions, or learns or checks about 15 million calls, a second. Checking a run against 900,000 rules took 0.6 seconds, which includes reading and compiling them. Learning trees from 900,000 subfolders took about 5 seconds, which is no longer than without `--tree-at`.

## Working on it

`stet prove --thorough` proves the claims, and `stet test --thorough --scripts` runs the tests. A module's tests are beside it in src/. src/main.tests and src/end_to_end/ run the whole command, with a file for each subject, and the scripts in test/ run the built one.
