import ./programs { machine_with, main_command }

fn learned(source: Str) -> Text { recorded([source]).policy(3) }

// Each source is one run, and `files` has more lines for its machine.
fn recorded(sources: [Text], files: Str = "") -> Recorder {
  var recorder = Recorder([main_command()])
  for index, source in sources {
    _ = tracer.run(machine_with(source, files), main_command(), 10_000, traced => {
      if traced is :call(call) { recorder.record(index + 1, call) }
    })
  }

  recorder
}

fn learned_rules(source: Str) -> List<Text> {
  policy_text.parse(learned(source)).map(rule => policy_text.rule_text(rule))
}

test "one file doesn't widen its folder, however it's spelled" {
  source = `sys stat, "a"; sys stat, "./a"; sys stat, "//a"; sys stat, "/x/../a"`
  expect learned_rules(source) == ["stat /a"]
}

test "one file doesn't widen its folder, however often it's renamed" {
  source = `sys rename, "a", "b"; sys rename, "b", "c"; sys rename, "c", "d"`
  expect not learned_rules(source).any(rule => rule.ends_with("*"))
}

test "one file doesn't widen its folder when others later take its names" {
  one_file =
    `sys stat, "a"; sys rename, "a", "b"; sys stat, "b"; sys rename, "b", "c"; sys stat, "c"`
  others = `sys rename, "x/1", "b"; sys rename, "x/2", "c"`
  files = `file /x/1 ""; file /x/2 ""`
  expect not recorded([one_file, others], files).policy(3).contains("stat /*")
  expect not recorded([others, one_file], files).policy(3).contains("stat /*")
  expect not recorded(["{one_file}; {others}"], files).policy(3).contains("stat /*")
}

test "three files still widen their folder if they're replaced after their use" {
  used = ["a", "b", "c"]
  files = used.map(name => "file /{name} \"\"; file /x/{name} \"\"").join(";")
  source = used.map(name => "sys stat, \"{name}\"; sys rename, \"x/{name}\", \"{name}\"").join(";")
  expect recorded([source], files).policy(3).contains("stat /*")
}

test "three files that are renamed into a folder do widen it" {
  var source = `sys mkdir, "out"`
  for name in ["x", "y", "z"] {
    source += "; sys open, \"{name}\", WRITE|CREATE; sys rename, \"{name}\", \"out/{name}\""
  }

  expect learned_rules(source).has("write /out/*")
}

test "failed calls earn no rule, and don't count toward a folder" {
  expect learned_rules(`sys stat, "a"; sys stat, "b"; sys stat, "c"; sys unlink, "d"`)
    == ["stat /a"]
}

test "a file that's open for writing but only read earns no writing" {
  source = `sys open, "a", READ|WRITE; sys read, 3, buffer, 1`
  expect learned_rules(source) == ["read /a"]
  expect learned_rules(source + "; sys write, 3, buffer, 1") == ["read /a", "write /a"]
}

test "a program can't add a rule through the evidence" {
  source = `sys open, "\ncall fork", WRITE|CREATE; sys write, 1, "\ncall wait\n", 11`
  expect learned_rules(source)
    == ["write /%0Acall%20fork", "write console", "create /%0Acall%20fork"]
}

test "a folder's evidence names its first few files" {
  source = "set r2, 97; more: store r2, buffer; sys open, buffer, WRITE|CREATE; "
    + "add r2, 1; jlt r2, 105, more"
  expect learned(source).contains("  # 8 names used: a, b, c, d, e, f and 2 more\n")
}
