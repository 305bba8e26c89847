import ./samples { all_below, exact, folder }

// Reads a policy back, and returns each rule as it's written.
pub fn rules_in(policy_file: Str) -> List<Text> { parse(policy_file).map(rule => rule_text(rule)) }

pub fn wildcards_in(policy_file: Str) -> List<Text> {
  rules_in(policy_file).filter(rule => rule.ends_with("*"))
}

test "a policy has rules, comments and blank lines" {
  text = "# Draft\nread /src/*  # 3 files\n\n  write pipe\r\ncall fork\nconnect 1.2.3.4:5\nlist /"
  expect parse(text) == [
    folder(:read, "/src/"),
    exact(:write, "pipe"),
    exact(:call, "fork"),
    exact(:connect, "1.2.3.4:5"),
    exact(:list, "/"),
  ]
}

test "two stars make a tree, just where one would make a folder" {
  expect parse("read /deps/**\nstat /**") == [all_below(:read, "/deps/"), all_below(:stat, "/")]

  line = "{each(Access.all)} {each("/", "/a/", "/a", "", "a/", "//", "/a/../", "/%00/", "/a%2F", "pipe")}"
  expect mistake("{line}**") == mistake("{line}*")
}

test "other uses of stars are errors" {
  expect mistake(
    each("read /***", "read /**/a", "read /**/", "read /*/**", "read /**.c", "read /*%2A")
  ) == "a * has to be the whole of a path's last name"
}

test "a file's name can't pass for a wildcard or another rule" {
  rule =
    exact(:read, each("/etc/*", "/etc/**", "/a\nwrite /etc/passwd", "/a#b", "/%2A", "/\"", "/é"))
  expect parse(rule_text(rule)) == [rule]
}

test "a name needn't be UTF-8" {
  expect parse("read /%80") == [Rule { access: :read, target: ['/', 0x80], scope: :exact }]
}

test "the rules for any path read back as they were written" (written: List<u8>) {
  path = names.resolve("/", written.filter(byte => byte != 0))  // A zero would end it in memory.
  var rules: List<Rule> = [Rule { access: :write, target: path, scope: :exact }]
  if names.folder_of(path) is some(target) {
    rules.push(Rule { access: :read, target, scope: :folder })
    rules.push(Rule { access: :list, target, scope: :tree })
  }

  text = rules.map(rule => rule_text(rule)).join("\n")
  if path.size <= 4095 {
    expect parse(text) == rules
  } else {
    expect mistake(text) == "a call's path has at most 4,095 bytes"
  }
}

fn mistake(text: Str) -> Text {
  _ = parse(text) catch e { return e.message }
  "none"
}

test "a rule that's mistyped or could never match is refused" {
  expect mistake("allow /a").starts_with("expected one of call, exec,")
  expect mistake(each("call open", "call invalid")).starts_with("expected one of exit, fork,")
  expect mistake(each("read /*.c", "read /a*", "read /*/a", "read *")).starts_with("a * has to")
  expect mistake(each("read", "read a", "read /a/", "read /a/../*", "read //*", "exec pipe"))
    .starts_with("expected an absolute path")
  expect mistake(each("read /a%00", "read /a%00/*", "read /a/%2E%2E/b", "read /a%2F"))
    .starts_with("expected an absolute path")
  expect mistake("read /50%") == "a % needs two hex digits after it"
  expect mistake("connect /*") == "expected an address like 10.0.0.7:443"
  expect mistake(each("read /my file", "read /é", "read /a\"", "read /a\rwrite /a"))
    == "a space or another unusual byte has to be written as %XX"
}

test "a mistake's line counts comments and blank lines, after any byte order mark" {
  expect parse("\u{feff}read /a\r\n# two\n\nread b\n") fails SyntaxError { line: 4, .. }
}

test "a rule's path may be as long as a call's, and no longer" {
  longest = "/" + "a".repeat(4094)
  deepest = "/" + "a".repeat(4092) + "/"
  expect parse("read {longest}\nread {deepest}*") == [exact(:read, longest), folder(:read, deepest)]
  expect parse("read {deepest}**") == [all_below(:read, deepest)]
  expect mistake(each("read {longest}a", "read /a{deepest[1..]}*", "read /a{deepest[1..]}**"))
    == "a call's path has at most 4,095 bytes"
}

test "only read and write can name a pipe or the console" {
  rule = "{each(Access.all)} {each("pipe", "console")}"
  expect (mistake(rule) == "none") == (rule.cut(' ').0 is "read" | "write" or rule == "call pipe")
}

test "a # anywhere in a line begins a comment after white space, and is otherwise an error" {
  line = each("read /src/C/*", " call\texit\r", "connect 1.2.3.4:5", "allow /a b", "")
  at = each(0..=line.size)
  (start, rest) = (line[..at], line[at..])
  text = "{start}#{rest}{each("", " # more")}"
  if start.is_empty() or start[at - 1] is ' ' | '\t' | '\r' {
    expect mistake(text) == mistake(start)
    if mistake(start) == "none" { expect parse(text) == parse(start) }
  } else {
    expect mistake(text).contains("%23")
  }
}
