# Notes

## Open questions about the spec
- **A tool reads three files, and replaces each by renaming the same temporary path over it. Does reading widen?** No, for now. Paths count as one if the last files that were renamed to them, in any run, began at the same path. That can depend on the order of the runs, but it only ever keeps a folder from widening. The alternative is to count just the files that were used, which would widen reading here, in any order.
- **A tool saves three files by renaming `a.tmp` to `a`, and so on, and reads nothing. May it read the whole folder?** Yes, for now, and delete in it too, since a rename needs `read` and `delete` on its source. So `check` passes a later run that reads a secret there. The alternative is not to count renames toward a folder's `read`, and then a save by a new temporary name would be refused.
- **A tool opens three files that exist with READ, WRITE and CREATE, and only reads them. May it create files in that folder?** Yes, for now, though it can't write to them. Rule 1 asks for `create` on those three, so it outranks rule 2 here. The alternative is to count only files that were really made toward the folder.
- **A tool opens a file and renames it to a path that it may write but not read. May it read what's then written there, through the old handle?** Yes, for now, since a handle keeps the path that it was opened by. The alternative is to take rule 5 to mean the path that the file has at each call.
- **Should the simulated disk have a size?** It has none, for now, so a program can use up real memory: about 1 GB in 100,000 instructions. The alternative is a limit, beyond which a write fails.
- **Should a run be able to start with a program that has a space in its path?** It can't, for now, since the first space begins the argument. Another program can `exec` it. The alternative is to accept `%20` there, as a policy does.

## Rules that must always hold
1. Every call that succeeded in my training runs is allowed by the policy.
2. A file that my training runs only read or ran, including the program that I named, can't be written, created or deleted under the policy.
3. A whole folder is allowed only if enough different files in it were used in that way.
4. Every rule has a successful call behind it. Trying something and failing earns nothing.
5. A call through a handle is charged to the file that the handle really leads to, however it was duplicated or inherited.
6. The policy that I read is the one that's checked: no file name or spelling of a path can slip in a rule or get around one, and the decision tree allows just what the rules do.
7. A simulated program can't touch my real files or network.

## Other rules
- An open for both reading and writing needs only `read`, and each write through its handle needs `write`. An open that truncates, or that's for writing alone, needs `write` at once.
- Three files are enough for a folder, unless `--widen-at` says otherwise. They're counted over all the training runs, and separately for each kind of access. A file is known by the first path that it had, so renaming it doesn't make it count again, and a file that later takes its path isn't credited with its uses.
- A folder's rule doesn't take in its subfolders. Each has to earn its own.
- `exec` never widens. Programs are listed one by one, since their folder is likely to hold a shell.
- `write`, `create` or `delete` widens only if each file in the folder that was read, run or passed to `stat` was also changed in that way. This holds over all the training runs together, in any order.
- The program that a training run starts with counts as a file that was run, however its path is spelled, and even if it makes no call. Starting it earns no `exec` rule, needs none in `check`, and counts neither as a call nor toward the number of files in its folder.
- One policy covers every process of a run.
- A training run counts whatever its exit code, which a comment at the top of the policy gives. If a run doesn't finish, no rules are printed.
- A refusal doesn't stop the new run. It goes on as if there were no policy, so that one check shows all that it would have had refused.
- If a run can't start or finish, `check` tries no later runs and exits with 3. If it has found a refusal by then, it still prints its report on the calls so far.
- `check` lists a call that the policy doesn't allow but that failed anyway under `failed:`, and it doesn't affect the exit code. So a training run always passes its own policy.
- A call that can't be decoded, or a read or write on a handle that isn't open, is listed there as `call invalid`, which no rule can allow.
- A handle keeps the path that it was opened by, even if its file is then renamed or deleted.
- An open with CREATE needs `create` even if the file is already there.
- A rule that no call could match, such as one for `/a/../b` or for a path of over 4,095 bytes, is an error in a policy.
