import ./samples { Name, Sample, all_samples, exact, folder, need, observations_of, widen_at }

fn rules_for(needs: [Need]) -> List<Rule> { draft(observations_of(needs), [], widen_at(3)).keys() }

test "the third file widens a folder" {
  needs = [need(:read, "/src/a"), need(:read, "/src/b"), need(:read, "/src/c")]
  expect rules_for(needs[..2]) == [exact(:read, "/src/a"), exact(:read, "/src/b")]
  expect rules_for(needs) == [folder(:read, "/src/")]
}

test "files that were read don't help to widen a write" {
  needs = ["/a", "/b", "/c"].map(path => need(:read, path)) + [need(:write, "/a")]
  expect rules_for(needs) == [folder(:read, "/"), exact(:write, "/a")]
}

test "outputs beside a source file don't make it writable" {
  outputs = ["/src/a.o", "/src/b.o", "/src/c.o"].map(path => need(:write, path))
  expect rules_for(outputs + [need(:read, "/src/a.o")]).has(folder(:write, "/src/"))

  rules = rules_for(outputs + [need(each(:read, :stat, :exec), "/src/a.c")])
  expect not policy.allows(rules, need(:write, "/src/a.c"))
}

test "programs, folders and files in different subfolders stay listed one by one" {
  expect rules_for(["/bin/a", "/bin/b", "/bin/c"].map(path => need(:exec, path))).size == 3
  expect rules_for(["/usr", "/etc", "/home"].map(path => need(:list, path))).size == 3
  expect rules_for(["/s/a/x", "/s/b/x", "/s/c/x"].map(path => need(:read, path))).size == 3
}

test "a draft allows just what was used, and the rest of a busy folder" (used: List<Sample>) {
  for threshold in 2..=3 {
    rules =
      draft(observations_of(used.map(sample => sample.need())), [], widen_at(threshold)).keys()
    for asked in all_samples() {
      files_used = Name.all.count(name => used.has(Sample { ..asked, name }))
      has_input = used.any(
        other => other.place == asked.place and not used.has(Sample { ..other, use: :writing })
      )
      can_widen = asked.place != :no_path
        and (asked.use == :reading or (asked.use == :writing and not has_input))
      expected = used.has(asked) or (can_widen and files_used >= threshold)
      expect policy.allows(rules, asked.need()) == expected
    }
  }
}
