import ./named_paths { NamedPath }
import ./observations { counted_files }
import ./policy_text { rules_in, wildcards_in }
import ./programs { each_call, machine_with, main_command }
import ./samples { widen_at }
import ./trainings { File, all_files }
import ./widening { Threshold }

fn learned(source: Str) -> Text { recorded([source]).policy(widen_at(3)) }

// Each source is one run, and `files` has more lines for its machine.
fn recorded(sources: [Text], files: Str = "") -> Recorder {
  var recorder = Recorder([main_command()])
  for index, source in sources {
    _ = each_call(machine_with(source, files), call => recorder.record(index + 1, call))
  }

  recorder
}

fn learned_rules(source: Str) -> List<Text> { rules_in(learned(source)) }

test "one file doesn't widen its folder, however it's spelled" {
  source = `sys stat, "a"; sys stat, "./a"; sys stat, "//a"; sys stat, "/x/../a"`
  expect learned_rules(source) == ["stat /a"]
}

test "one file doesn't widen its folder, however often it's renamed" {
  source = `sys rename, "a", "b"; sys rename, "b", "c"; sys rename, "c", "d"`
  expect not learned_rules(source).any(rule => rule.ends_with("*"))
}

test "one file doesn't widen its folder when others later take its names" {
  one_file =
    `sys stat, "a"; sys rename, "a", "b"; sys stat, "b"; sys rename, "b", "c"; sys stat, "c"`
  others = `sys rename, "x/1", "b"; sys rename, "x/2", "c"`
  files = `file /x/1 ""; file /x/2 ""`
  expect not recorded([one_file, others], files).policy(widen_at(3)).contains("stat /*")
  expect not recorded([others, one_file], files).policy(widen_at(3)).contains("stat /*")
  expect not recorded(["{one_file}; {others}"], files).policy(widen_at(3)).contains("stat /*")
}

test "three files still widen their folder if they're replaced after their use" {
  used = ["a", "b", "c"]
  files = used.map(name => "file /{name} \"\"; file /x/{name} \"\"").join(";")
  source = used.map(name => "sys stat, \"{name}\"; sys rename, \"x/{name}\", \"{name}\"").join(";")
  expect recorded([source], files).policy(widen_at(3)).contains("stat /*")
}

test "two files that swap their names count as two" {
  source = `sys rename, "d/c", "c"; sys rename, "d/a", "d/c"; sys rename, "c", "d/a"`
  expect recorded([source], `file /d/a ""; file /d/c ""`).policy(widen_at(2)).contains("write /d/*")
}

test "three files that are renamed into a folder do widen it" {
  var source = `sys mkdir, "out"`
  for name in ["x", "y", "z"] {
    source += "; sys open, \"{name}\", WRITE|CREATE; sys rename, \"{name}\", \"out/{name}\""
  }

  expect learned_rules(source).has("write /out/*")
}

test "a path that's only moved doesn't count toward reading its folder, but is evidence for it" {
  files = `file /b ""; file /c ""; file /d/1 ""; file /d/2 ""`
  three_files = `sys open, "a", READ; sys rename, "d/1", "a"; sys open, "a", READ; `
    + `sys open, "b", READ; sys rename, "c", "d/2"`
  expect not recorded([three_files], files).policy(widen_at(3)).contains("read /*")

  policy_file =
    recorded([three_files, `sys open, "x", READ|WRITE|CREATE`], files).policy(widen_at(3))
  expect policy_file.contains("read /*") and policy_file.contains("# 4 names used: a, b, c, x\n")
}

test "a file that's moved is protected as one that was read, unless it's the run's own" {
  outputs = ["x", "y", "z"].map(name => "sys open, \"{name}\", WRITE|CREATE;").join("")
  move = `sys rename, "a", "bin/a"`
  expect not learned_rules(outputs + move).has("create /*")
  expect learned_rules(outputs + `sys open, "a", WRITE|TRUNCATE;` + move).has("create /*")
}

test "failed calls earn no rule, and don't count toward a folder" {
  expect learned_rules(`sys stat, "a"; sys stat, "b"; sys stat, "c"; sys unlink, "d"`)
    == ["stat /a"]
}

test "a policy's heading counts the calls that failed" {
  expect learned(`sys stat, "a"; sys stat, "b"; trap 99`)
    .starts_with("# 1 rule, with a folder for 3 or more files. 2 failed calls earned nothing.\n")
}

test "a file's old path is a new file's own, once it has been moved or deleted" {
  leave = each(`sys rename, "b", "c"`, `sys unlink, "b"`)
  source = "sys rename, \"a\", \"b\"; {leave}; sys open, \"b\", WRITE|CREATE; sys stat, \"b\""
  expect counted_files(samples.need(:stat, "/b"), recorded([source]).observed) == ["/b".bytes]
}

test "a file that's open for writing but only read earns no writing" {
  source = `sys open, "a", READ|WRITE; sys read, 3, buffer, 1`
  expect learned_rules(source) == ["read /a"]
  expect learned_rules(source + "; sys write, 3, buffer, 1") == ["read /a", "write /a"]
}

test "a program can't add a rule through the evidence" {
  source = `sys open, "\ncall fork", WRITE|CREATE; sys write, 1, "\ncall wait\n", 11`
  expect learned_rules(source)
    == ["write /%0Acall%20fork", "write console", "create /%0Acall%20fork"]
}

test "a folder's evidence names its first few files" {
  source = "set r2, 97; more: store r2, buffer; sys open, buffer, WRITE|CREATE; "
    + "add r2, 1; jlt r2, 105, more"
  expect learned(source).contains("  # 8 names used: a, b, c, d, e, f and 2 more\n")
}

fn wildcards(source: Str) -> List<Text> { wildcards_in(tree_policy(source)) }

// What one run earns with --tree-at 3, on a machine with a file in each of /d's subfolders.
fn tree_policy(source: Str) -> Text {
  files = `file /d/a/f ""; file /d/b/f ""; file /d/c/f ""; file /d/a/g ""; file "/d/* x/f" ""`
  recorded([source], files).policy(Widening { folder_at: 3, tree_at: 3 })
}

fn for_three_names(step: Str) -> Text {
  ["a", "b", "c"].map(name => step.replace("?", name) + ";").join("")
}

test "a rename doesn't count as a subfolder for reading, but is evidence for the tree" {
  two = `sys rename, "d/* x/f", "m"; sys open, "d/b/f", READ; sys open, "d/a/f", READ; `
    + `sys open, "d/a/g", READ;`
  expect wildcards(two).is_empty()

  three = two + `sys open, "d/c/f", READ`
  expect wildcards(three) == ["read /d/**"]
  expect tree_policy(three).contains("  # 4 subfolders used: %2A%20x, b, a, c\n")
}

test "using a subfolder itself counts only for the calls that take folders" {
  expect wildcards(for_three_names(`sys chdir, "/d/?"`)) == ["chdir /d/**"]
  expect wildcards(for_three_names(`sys list, "d/?", 0, buffer, 64`)) == ["list /d/**"]
  expect wildcards(for_three_names(`sys mkdir, "d/?2"; sys rmdir, "d/?2"`))
    == ["mkdir /d/**", "rmdir /d/**"]
  expect wildcards(for_three_names(`sys open, "d/?2", WRITE|CREATE`))
    == ["write /d/*", "create /d/*"]
}

test "a tree's own folder keeps its exact rule" {
  source = `sys chdir, "/d"; sys chdir, "/";` + for_three_names(`sys chdir, "/d/?"`)
  expect rules_in(tree_policy(source)) == ["chdir /", "chdir /d", "chdir /d/**"]
}

test "an input at any depth stops a tree, for just the changes that weren't made to it" {
  changes = for_three_names(`sys open, "d/?/f", WRITE|CREATE; sys unlink, "d/?/f"`)
  input = each(`sys stat, "d/a/g";`, `sys open, "d/a/g", READ;`)
  expect wildcards(changes) == ["write /d/**", "create /d/**", "delete /d/**"]
  expect wildcards(input + changes).is_empty()
  expect wildcards(input + changes + `sys open, "d/a/g", WRITE`) == ["write /d/**"]
}

test "the program that a run starts with stops a tree for changes" {
  source = for_three_names(`sys mkdir, "bin/?"; sys open, "bin/?/log", WRITE|CREATE`)
  expect wildcards(source) == ["mkdir /bin/**"]
}

test "outputs that begin at one temporary name earn no tree" {
  saves = for_three_names(`sys open, "new", WRITE|CREATE; sys rename, "new", "d/?/f"`)
  expect wildcards(saves).is_empty()
}

test "a tree takes as many files as subfolders, even if a folder takes fewer" {
  source = `sys stat, "d/a/f"; sys stat, "d/b/f"; sys rename, "d/b/f", "d/c/f"; sys stat, "d/c/f"`
  recorder = recorded([source], `file /d/a/f ""; file /d/b/f ""; folder /d/c`)
  expect recorder.policy(Widening { folder_at: 2, tree_at: 2 }).contains("stat /d/**")
  expect not recorder.policy(Widening { folder_at: 2, tree_at: 3 }).contains("*")
}

fn with_output(path: Str, tree_at: Threshold? = none) -> Widening {
  Widening { folder_at: 3, tree_at, outputs: [NamedPath { path: path.bytes }] }
}

// The wildcards that are earned with --output /out, if one run makes and deletes three pages there,
// and another runs `source`.
fn output_wildcards(source: Str) -> List<Text> {
  pages = for_three_names(`sys open, "out/?", WRITE|CREATE; sys unlink, "out/?"`)
  recorder = recorded([pages, source], "program /out/old; sys exit, 0; end")
  wildcards_in(recorder.policy(with_output("/out")))
}

test "a file that was only read or run holds back even an output folder" {
  look = each("", `sys stat, "out/old";`, `sys open, "out/old", WRITE|CREATE|EXCLUSIVE;`)
  use = each(
    `sys open, "out/old", READ`,
    `sys open, "out/old", READ|WRITE`,
    `sys exec, "out/old", ""`,
  )
  expect output_wildcards(look + use).is_empty()
}

test "whatever flags open a file to read it, only emptying it lets its output folder widen" {
  (path, creating) = each(
    ("out/old", ""),
    ("out/old", "|CREATE"),
    ("out/new", "|CREATE"),
    ("out/new", "|CREATE|EXCLUSIVE"),
  )
  emptying = each("", "|TRUNCATE")
  flags = "READ|WRITE{creating}{emptying}{each("", "|APPEND")}{each("", "|CLOSE_ON_EXEC")}"
  earned = output_wildcards("sys open, \"{path}\", {flags}; sys read, r0, buffer, 1")
  expect earned.has(each("write /out/*", "delete /out/*")) == (emptying != "")
  expect earned.has("create /out/*") == (emptying != "" or creating != "")
}

test "a tool that's in its own output folder may not overwrite its program" {
  pages = for_three_names(`sys open, "bin/?", WRITE|CREATE`)
  expect recorded([pages]).policy(with_output(each("/bin", "/"))) == learned(pages)
  expect not learned(pages).contains("*")
}

test "a file that was read, and written or deleted, doesn't hold back an output folder" {
  change = each(
    `sys open, "out/old", WRITE`,
    `sys open, "out/old", READ|WRITE|CREATE; sys write, r0, buffer, 1`,
    `sys unlink, "out/old"`,
    `sys rename, "out/old", "moved"`,
  )
  expect output_wildcards(`sys open, "out/old", READ;` + change)
    == ["write /out/*", "create /out/*", "delete /out/*"]
}

test "a file that was only read holds back an output folder's tree from any depth" {
  files = for_three_names(`file /d/?/f ""`) + `file /d/z/deep/old ""`
  pages = for_three_names(`sys open, "d/?/f", WRITE`) + `sys stat, "d/z/deep/old"`
  widening = with_output(each("/d", "/"), tree_at: 3)
  expect recorded([pages], files).policy(widening).contains("write /d/** ")
  expect not recorded([pages, `sys open, "d/z/deep/old", READ`], files)
    .policy(widening)
    .contains("*")
}

test "the root earns no tree as an output folder" {
  pages = for_three_names(`sys mkdir, "?2"; sys open, "?2/f", WRITE|CREATE`)
  own_program = `sys open, "bin/main", WRITE`  // Otherwise that would hold the root back.
  expect not recorded([pages, own_program]).policy(with_output("/", tree_at: 3)).contains("*")
}

type Step =
  | stat(File)
  | open(File)
  | read
  | write
  | truncate(File)
  | unlink(File)
  | rename(File, File)
  | fork  // The child takes the remaining steps.

type Steps = List<Step> where it.size <= 12
type Runs = List<Steps> where it.size <= 3

fn Step.source(self) -> Text {
  match self {
    :stat(file) => "sys stat, \"{file.path()}\""
    :open(file) => "sys close, 3; sys open, \"{file.path()}\", READ|WRITE|CREATE"
    :read => "sys read, 3, buffer, 1"
    :write => "sys write, 3, buffer, 1"
    :truncate(file) => "sys open, \"{file.path()}\", WRITE|TRUNCATE; sys close, r0"
    :fork => "sys fork; jne r0, 0, buffer"
    :unlink(file) => "sys unlink, \"{file.path()}\""
    :rename(from, to) => "sys rename, \"{from.path()}\", \"{to.path()}\""
  }
}

// The file that began at `first` was used while it was at `place`.
// `counts` is whether that counts toward a rule for the folder.
data FileUse { access: policy.Access, place: File, first: File, counts: Bool = true }

fn FileUse.need(self) -> Need { samples.need(@access, @place.path()) }

data ModelFile { first: File, is_own: Bool }

// A plain model of one run, which starts with all the files in place.
fn uses_in(steps: [Step]) -> List<FileUse> {
  var disk = Map.of(all_files(), file => (file, ModelFile { first: file, is_own: false }))
  var found = List<FileUse>(), opened: FileUse? = none
  for step in steps {
    match step {
      :stat(place) =>
        found.push(FileUse { access: :stat, place, first: disk.get(place)?.first else continue })
      :open(place) => {
        first = disk.get_or_insert(place, ModelFile { first: place, is_own: true }).first
        use = FileUse { access: :read, place, first }
        found.extend([use, FileUse { ..use, access: :create }])
        opened = use
      }
      :read => found.push(opened else continue)
      :write => found.push(FileUse { ..(opened else continue), access: :write })
      :truncate(place) => {
        edit file = disk.get(place) else continue
        file.is_own = true
        found.push(FileUse { access: :write, place, first: file.first })
      }
      :unlink(place) => {
        file = disk.swap_remove(place) else continue
        found.push(FileUse { access: :delete, place, first: file.first })
      }
      :rename(from, to) => {
        file = disk.swap_remove(from) else continue
        disk[to] = file
        first = file.first
        if not file.is_own {
          found.push(FileUse { access: :read, place: from, first, counts: false })
        }

        found.push(FileUse { access: :delete, place: from, first })
        for access in [policy.Access.write, :create] {
          found.push(FileUse { access, place: to, first })
        }
      }
      :fork => {}
    }
  }

  found
}

fn recorded_runs(runs: [Steps]) -> Recorder {
  files = all_files().map(file => "file {file.path()} \"\"").join(";")
  recorded(runs.map(steps => steps.map(step => step.source()).join(";")), files)
}

test "runs need just what they do to each file, whoever made it and however it moves" (runs: Runs) {
  needed = recorded_runs(runs).observed.keys().filter(need => need.access is not :call)
  expect Set.of(needed) == Set.of(runs.flat_map(steps => uses_in(steps)).map(use => use.need()))
}

test "a folder's rule has enough different files behind it, however they move" (runs: Runs) {
  recorder = recorded_runs(runs)
  all_uses = runs.flat_map(steps => uses_in(steps))
  counted = all_uses.filter(use => use.counts)
  for use in all_uses {
    expected = counted
      .filter(other => other.need() == use.need())
      .map(other => other.first.path().into_bytes())
    expect Set.of(counted_files(use.need(), recorder.observed)) == Set.of(expected)
  }

  for threshold in 2..=3 {
    for rule in policy_text.parse(recorder.policy(widen_at(threshold))) {
      covered = counted.filter(use => rule.covers(use.need()))
      if rule.scope is :folder {
        expect Set.of(covered.map(use => use.first)).size >= threshold
        expect Set.of(covered.map(use => use.place)).size >= threshold
      }
    }
  }
}

// A tool reads a file or not, and then saves a new one over it by way of a temporary path.
data Save { file: File, temporary: File, reads_first: Bool }

// These runs often rename several files to one path, or from one.
type SavingRun = List<Save> where it.size <= 3
type SavingRuns = List<SavingRun> where 2 <= it.size <= 3

fn Save.steps(self) -> List<Step> {
  reading: List<Step> = if @reads_first { [:open(@file)] } else { [] }
  reading + [Step.unlink(@temporary), :open(@temporary), :rename(@temporary, @file)]
}

// The rules that the uses earn. It asks only whether each one happened, and never when.
fn model_rules(all_uses: [FileUse], threshold: Int) -> Set<Rule> {
  inputs = all_uses.filter(use => use.access is :read | :stat).map(use => use.place)
  Set.of(all_uses.map(use => {
    alike = all_uses.filter(
      other => other.access == use.access and other.place.folder == use.place.folder
    )
    counted = alike.filter(other => other.counts)
    has_unchanged_input = inputs.any(
      input => input.folder == use.place.folder and not alike.any(other => other.place == input)
    )
    widens = Set.of(counted.map(other => other.place)).size >= threshold
      and Set.of(counted.map(other => other.first)).size >= threshold
      and (use.access is :read | :stat or not has_unchanged_input)
    if widens { samples.folder(use.access, use.place.folder.text) } else { use.need().exact_rule() }
  }))
}

fn check_rules(runs: [Steps]) {
  all_uses = runs.flat_map(steps => uses_in(steps))
  (forward, backward) = (recorded_runs(runs), recorded_runs(runs.reversed()))
  for threshold in 2..=3 {
    rules = policy_text.parse(forward.policy(widen_at(threshold)))
    expect rules == policy_text.parse(backward.policy(widen_at(threshold)))
    expect Set.of(rules.filter(rule => rule.access is not :call))
      == model_rules(all_uses, threshold)
  }
}

test "runs earn just the rules that a plain model gives, in either order" (runs: Runs) {
  check_rules(runs)
}

test "runs that save over the same few files earn just the rules that a plain model gives" (
  runs: SavingRuns,
) {
  check_rules(runs.map(saves => saves.flat_map(save => save.steps())))
}
