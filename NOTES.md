# Notes

## Rules that must always hold
They all hold with any mix of trees, private paths and output folders.

1. Every call that succeeded in my training runs is allowed by the policy.
2. A file that my training runs only read or ran, including the program that I named, can't be written or deleted under the policy, even in an output folder, and whatever flags opened it. It can be created only if a run opened it with CREATE.
3. A wide rule is learned only if enough different files were used in that way, even in an output folder. For a `*`, those are the files in its folder. For a `**`, they're the files at any depth below it, and it takes enough different subfolders too. A file counts toward `read` only if it was opened for reading. It counts toward a change if a successful call needed that kind of rule, even if no byte changed.
4. Every rule has a successful call behind it. Trying something and failing earns nothing.
5. A call through a handle is charged to the file that the handle really leads to, however it was duplicated or inherited. It's charged at the path that the handle was opened by, even if the file has since been renamed or deleted.
6. The policy that I read is the one that's checked. No part of it is silently ignored, apart from its comments. No file name or spelling of a path can slip in a rule or get around one, and the decision tree allows just what the rules do.
7. A simulated program can't touch my real files or network.
8. Whatever it renames, a run that reads what a file held at the start passes `check` only if the policy allows reading that file's first path. Running a program isn't reading it, though the program can then look at its own image in memory.
9. The order of my training runs never changes the rules, apart from their comments.
10. At or below a private path, the learned policy allows only what a training run did to that very path.
11. `--output` changes what's allowed only below the paths that I name, and only for `write`, `create` and `delete`.
12. If a process crashes in a run that finishes, `learn` and `check` say so.

## Other rules

### What a call needs
- A file stays a run's own through renames, and that doesn't pass to another file that takes its path, or to the next run. Opening an existing file with CREATE doesn't make it the run's own.
- Starting a run's first program earns no `exec` rule, and needs none in `check`.
- One policy covers every process of a run.

### Counting toward a wide rule
- Files and paths are counted over all the training runs, and separately for each kind of access.
- A file is known by the first path that it had, and a file that later takes its path isn't credited with its uses. So outputs that are saved through one temporary name count as one file.
- A temporary file that's opened with READ counts toward its folder's `read`, even if it's only written. An existing file that's opened with CREATE counts toward its folder's `create`.
- The `read` that a rename needs is among a wide rule's evidence, if other uses earn that rule.
- Starting a run's first program counts neither as a call nor as a file in its folder.

### Trees
- With `--tree-at N`, a subfolder counts if it has a use of the tree's kind at any depth. The tree also takes enough paths and files for `--widen-at`.
- `chdir`, `list`, `mkdir` and `rmdir` can earn a tree. For them, folders stand for files, and using a subfolder itself counts as a use of it.
- `/**` may be written by hand, though it's never learned.
- The highest tree that's earned replaces all rules of its kind that it covers. A folder that earns none may still earn `*`, and lower folders may earn trees.
- A tree is sorted where its folder's `*` would be. Its last comment names the direct subfolders in its evidence, in the order of their first use, including any that only a rename needed `read` in.

### What holds a wide rule back
- An input holds back a tree from any depth below it, and whichever training run used it.
- The program that a training run starts with counts as a file that was run, however its path is spelled, and even if it makes no call.
- Renaming a file protects its source as one that was read, unless it's the run's own.
- A page that was read and rewritten doesn't hold back an output folder's `delete`, and one that was renamed holds back nothing there.
- A file that's opened with CREATE and only read holds back an output folder's `write` and `delete`, even if that open made it.
- A folder above an `--output` path isn't an output folder, so the files in the output folder can hold back its tree.
- Uses at or near a private path get the widest rules that don't cover it, so `--private /` leaves only exact rules. Renaming a private path earns the exact `read` that it needs.

### Options and policies
- A private path or an output path needn't exist. One that isn't spelled as a policy's exact path is, such as `pipe`, `/a/`, `/a/*` or `/a#b`, or a `--tree-at` below 2, exits with 2 before any run, and the message names the option.
- A second `-p` or `--policy` is refused before any file is read, even if it names the same file. An option that takes a number keeps its last value.
- A rule that no call could match, such as one for `/a/../b` or for a path of over 4,095 bytes, is an error in a policy.

### Runs
- A training run counts whatever its exit code, which a comment at the top of the policy gives.
- A run's comments reach a file or a pipe before the next run starts.
- A refusal doesn't stop the new run. It goes on as if there were no policy, so that one check shows all that it would have had refused.
- If a run can't start or finish, no later run is tried. `check` then reports on the calls so far only if it has found a refusal.
- A run can't finish if all its processes are waiting. The message names no process or call.
- `check` lists a call that can't be decoded, or a read or write on a handle that isn't open, as `failed: call invalid`, which no rule can allow.
- A write that would make a file too long for `stat` to report fails with TOO_LONG, whatever `--max-disk` is, and the run goes on.
