test "a later file replaces an earlier one, and folders are made as needed" {
  var machine = Machine {}
  machine.load("file /a/b/c \"a long text\"\nprogram /bin/x # Does nothing\n  ret\nend\nfolder /a")
  machine.load("file \"/a/b/../b/c\" \"new\"\nserver 1.2.3.4:5 \"hi\"")
  expect machine.disk.contents(machine.disk.find_file("/a/b/c")) == "new".bytes
  expect machine.servers["1.2.3.4:5"] == "hi".bytes
  expect machine.program("/bin/x") == assembler.assemble(["ret"])
  expect machine.program("/a/b/c") fails :not_program
}

fn mistake(text: Str) -> Text {
  var machine = Machine {}
  machine.load(text) catch e { return "{e.line}: {e.message}" }
  "none"
}

test mistake {
  "link /a"                       => "1: expected folder, file, server or program"
  "folder tmp"                    => "1: expected an absolute path"
  `folder "/a\x00"`               => "1: expected an absolute path"
  "file /a \"\"\nfolder /a/b"     => "2: a file and a folder would have the same name"
  "server example.org \"\""       => "1: expected an address like 10.0.0.7:443"
  "\nprogram /x\nret"             => "2: the program has no 'end'"
  "\nprogram /x\nret\npop 1\nend" => "4: expected a register"
}

test "a path may be as long as a call's, and no longer" {
  (kind, rest) = each(("folder", ""), ("file", " \"\""), ("program", "\nend"))
  longest = each("/" + "a".repeat(4094), "/a".repeat(2047) + "a")
  expect mistake("{kind} {longest}{rest}") == "none"
  expect mistake("{kind} {longest}a{rest}") == "1: a path has at most 4,095 bytes"
}

test "a path is never cut short at a #" {
  (kind, rest) = each(("folder", ""), ("file", " \"\""), ("program", "\nend"))
  plain = "/src/C/lib"
  at = each(1..=plain.size)
  path = "{plain[..at]}#{plain[at..]}"
  expect mistake("\n{kind} {path}{rest}").starts_with("2: a path with a # has to be in quotes")
}

test "a quoted path may have a #, and a comment may follow its quote at once" {
  var machine = Machine {}
  machine.load("folder \"/src/C#/lib\"#quoted\nfolder /src/D\t#plain")
  expect machine.disk.names_in("/src").keys() == ["C#".bytes, "D".bytes]
}
