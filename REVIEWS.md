# Reviews

## 2027-01-08, at 2bee4dc

No bug found.

### What I tried
All of it was on the built command.
- The 29 given cases print their exact output.
- 6,000 random trainings, against a separate model of README.md and NOTES.md. They mixed renames, duplicated and inherited handles, relative paths, and names such as `**`, `%2A` and `é #`, with `--output`, `--private`, `--tree-at` and `--widen-at`. Every rule and its count of calls matched, and so did what `check` refused in a new run. 789 earned a tree, and `--output` changed the rules in 510.
- 22 spellings of `--output`, up to 4,096 bytes, and the largest values of the other options.
- Control codes and a fake rule in a file's name and in a run's argument.
- Policies and machine files through a pipe or a link, with CR LF or a byte order mark, empty, or cut short. Output to a full disk.
- Size: 50,000 output folders that each earn `*`, 30,000 `--output` or `--private` options, 30,000 runs, 200,000 renames onto one path, 300,000 children, folders 2,040 deep, and 3.6 million exact rules. The slowest took 14 seconds.

### For the owner to decide
README.md or NOTES.md allows each of these, but each could hurt a user. I saw them all. The first four are with `--output /out`, and /out/d is a file that's there at the start.

1. **Should a file that's opened with CREATE, and then only read, lose rule 2's protection?** A tool writes and deletes /out/a, b and c. It opens /out/d with `READ|WRITE|CREATE`, as a database library would, and only reads it. That earns `write /out/*` and `delete /out/*`, so `check` passes a run that empties and deletes /out/d. Without `--output`, both are refused.
2. **Should a page that's only read hold back an output folder?** A tool writes /out/a, b and c, and opens /out/d with READ. It gets exact rules, with no word of why, and a new page is refused. The ticket says that unchanged files don't hold the folder back, but rule 2 says that this one has to. It's the open question in NOTES.md.
3. **Should pages that are saved through one temporary name count as one file?** A tool writes /out/tmp and renames it, over /out/a, then b, then c. Three different pages were replaced, but it gets exact rules, and a new page is refused. No option helps a tool that saves this way.
4. **Should a call that changes nothing count as a real change, for rule 14?** Opening the existing /out/a, b and c with WRITE, and writing nothing, earns `write /out/*`. Renaming each to itself earns `write`, `create` and `delete` for `/out/*`. Either way, `check` then lets /out/d be emptied, though training only passed it to `stat`. The ticket asks both for today's counting and for files that "were really changed".
5. **Should looking for a missing file protect its path?** With no options, a tool makes /out/a, b and c, and calls `stat` on /out/conf, an optional settings file that isn't there. `check` then passes a run that plants /out/conf.
6. **Should `learn` have a limit on its memory?** A tool that keeps making empty files never reaches `--max-disk`, even at 0, and `--max-steps` is off by default. 900,000 temporary files took 1.2 GB. With names of 4,000 bytes, it reached 2.7 GB in 4 seconds, where my `--max-steps` ended it.
