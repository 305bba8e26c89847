# Notes

## Open questions about the spec
None.

## Rules that must always hold
1. Every call that succeeded in my training runs is allowed by the policy.
2. A file that my training runs only read or ran, including the program that I named, can't be written or deleted under the policy, even in an output folder, and whatever flags opened it. It can be created only if a run opened it with CREATE.
3. A whole folder is allowed only if enough different files in it were used in that way. For a tree, those are the files at any depth below it.
4. Every rule has a successful call behind it. Trying something and failing earns nothing.
5. A call through a handle is charged to the file that the handle really leads to, however it was duplicated or inherited.
6. The policy that I read is the one that's checked: no file name or spelling of a path can slip in a rule or get around one, and the decision tree allows just what the rules do.
7. A simulated program can't touch my real files or network.
8. A whole folder may be read only if enough different files in it, or for a tree at any depth below it, were opened for reading.
9. Whatever it renames, a run that reads what a file held at the start passes `check` only if the policy allows reading that file's first path.
10. The order of my training runs never changes the rules, apart from their comments.
11. A tree is learned only if enough different subfolders, and enough different files, below it were used in that way.
12. At or below a private path, the learned policy allows only what a training run did to that very path.
13. `--output` changes what's allowed only below the paths that I name, and only for `write`, `create` and `delete`.
14. An output folder gets a wide rule only if enough different files were changed in that way. "Changed" means that a successful call needed that kind of rule, even if no byte changed.
15. If a process crashes in a run that finishes, `learn` and `check` say so.
16. No part of a policy that I give is silently ignored, apart from its comments.

They all hold with any mix of trees, private paths and output folders.

## Questions that the owner has settled
- Opening existing files with CREATE needs `create`, and counts toward their folder's, since the tool would make them on a new desktop.
- A handle keeps the path that it was opened by, even if its file is then renamed or deleted. That's the file that rule 5 means.
- A run can't start with a program that has a space in its path.
- Temporary files that are opened with READ count toward their folder's `read`, even if they're only written. `--private` can prevent that.
- Running a program isn't reading it, for rule 9. It needs only `exec`, or nothing if a run starts with it, though the program can then look at its own image in memory.
- `--output` doesn't give up rule 2, so a page that's only read holds its folder back.
- Outputs that are saved through one temporary name count as one file.
- A failed call protects nothing, and doesn't affect `check`'s exit code, even if it's an attack on a target that the machine file lacks.
- A deadlock's report names no process or call.
- There's no limit on memory, apart from `--max-disk`.

## Other rules
- An open for both reading and writing needs only `read`, and each write through its handle needs `write`. An open that truncates, or that's for writing alone, needs `write` at once.
- A folder takes three different paths and three different files, unless `--widen-at` says otherwise. They're counted over all the training runs, and separately for each kind of access. A file is known by the first path that it had, so renaming it doesn't make it count again, and a file that later takes its path isn't credited with its uses.
- A file stays a run's own through renames, and that doesn't pass to another file that takes its path, or to the next run. Opening an existing file with CREATE doesn't make it the run's own.
- Renaming a run's own file doesn't count as reading it. Renaming any other file protects the source from changes, as a file that was read. It counts toward the folder's `read` neither as a path nor as a file, but it's among that rule's evidence if the folder earns it anyway.
- A folder's `*` doesn't take in its subfolders. Each has to earn its own, unless a tree covers it.
- With `--tree-at N`, a tree takes N direct subfolders with a use of its kind at any depth, N different files, and enough paths and files for `--widen-at`. Uses count as they do for a folder, so a rename doesn't make a subfolder count toward `read`.
- `chdir`, `list`, `mkdir` and `rmdir` can earn a tree, but never `*`. For them, folders stand for files, and using a subfolder itself counts as a use of it.
- `/` never earns a tree, though `/**` may be written by hand.
- The highest tree that's earned replaces all rules of its kind that it covers. A folder that earns none may still earn `*`, and lower folders may earn trees.
- A tree is sorted where its folder's `*` would be. Its last comment names the direct subfolders in its evidence, in the order of their first use, including any that only a rename needed `read` in.
- No `*` or `**` is learned that would cover a private path, or any path below one. Its uses get the widest rules that are still allowed, so `--private /` leaves only exact rules.
- A successful use of a private path earns its exact rule. That includes the `read` that renaming it needs.
- A private path or an output path needn't exist. One that isn't spelled as a policy's exact path is, such as `pipe`, `/a/`, `/a/*` or `/a#b`, or a `--tree-at` below 2, exits with 2 before any run, and the message names the option.
- `exec` never widens. Programs are listed one by one, since their folder is likely to hold a shell.
- Except in an output folder, `write`, `create` or `delete` widens only if each file in the folder, or for a tree at any depth below it, that was read, run or passed to `stat` was also changed in that way. This holds over all the training runs together, in any order.
- An `--output` path and every folder below it are output folders. A folder above one isn't, so the files in the output folder can still hold back its tree.
- An output folder's `write`, `create` or `delete` is counted as any folder's is. It's held back only by a private path, or by a file in it, or for a tree at any depth below it, that was only read or run. That's one whose path no run needed `write` or `delete` on. So a page that was read and rewritten doesn't hold back `delete`, and one that was renamed holds back nothing.
- If such a file was opened with CREATE, it doesn't hold back `create`. It still holds back `write` and `delete`, even if that open made it.
- The program that a training run starts with counts as a file that was run, however its path is spelled, and even if it makes no call. Starting it earns no `exec` rule, needs none in `check`, and counts neither as a call nor toward the number of files in its folder.
- One policy covers every process of a run.
- A second `-p` or `--policy` exits with 2 before any file is read, even if it names the same file. An option that takes a number keeps its last value.
- A training run counts whatever its exit code, which a comment at the top of the policy gives. If a run doesn't finish, no rules are printed.
- A run's comments reach a file or a pipe before the next run starts, in `learn` and `check` too.
- A refusal doesn't stop the new run. It goes on as if there were no policy, so that one check shows all that it would have had refused.
- If a run can't start or finish, `check` tries no later runs and exits with 3. If it has found a refusal by then, it still prints its report on the calls so far.
- `check` lists a call that the policy doesn't allow but that failed anyway under `failed:`, and it doesn't affect the exit code. So a training run always passes its own policy.
- A call that can't be decoded, or a read or write on a handle that isn't open, is listed there as `call invalid`, which no rule can allow.
- A write that would make a file too long for `stat` to report fails with TOO_LONG, whatever `--max-disk` is, and the run goes on.
- A rule that no call could match, such as one for `/a/../b` or for a path of over 4,095 bytes, is an error in a policy.
