import ./programs { each_call, machine_with }

// What the program's last call needs.
fn needed(source: Str) -> Text {
  var last = List<Need>()
  _ = each_call(machine_with(source, `server 1.2.3.4:5 ""`), call => { last = of(call) })
  last.map(need => "{need.access} {need.target.utf8_lossy()}").join(", ")
}

test needed {
  `sys open, "a", READ`                           => "read /a"
  `sys open, "a", READ|WRITE`                     => "read /a"
  `sys open, "a", READ|WRITE|TRUNCATE`            => "read /a, write /a"
  `sys open, "b", WRITE|CREATE`                   => "write /b, create /b"
  `sys open, "a", READ|WRITE; sys write, 3, 0, 1` => "write /a"
  `sys rename, "a", "b"`                          => "read /a, delete /a, write /b, create /b"
  `sys unlink, "x/../a"`                          => "delete /a"
  `sys open, "a", READ; sys read, 3, buffer, 1`   => "read /a"
  `sys open, "a", READ|WRITE|CREATE`              => "read /a, create /a"
  `sys open, "a", WRITE|APPEND`                   => "write /a"
  `sys exec, "a", "b"`                            => "exec /a"
  `sys stat, "a"`                                 => "stat /a"
  `sys list, "bin", 0, buffer, 64`                => "list /bin"
  `sys chdir, "bin"`                              => "chdir /bin"
  `sys mkdir, "d"`                                => "mkdir /d"
  `sys rmdir, "d"`                                => "rmdir /d"
  `sys dup, 0`                                    => "call dup"
  `sys pipe, buffer; sys write, 4, 0, 1`          => "write pipe"
  `sys read, 0, buffer, 1`                        => "read console"
  `sys read, 9, buffer, 1`                        => "call invalid"
  `trap 99`                                       => "call invalid"
}

expect needed(`sys connect, "\x01\x02\x03\x04\x00\x05"; sys write, 3, 0, 1`) == "connect 1.2.3.4:5"

test "a rename needs no reading just when its source is the run's own file, even if it fails" {
  (earlier, is_own) = each(
    (`sys open, "a", WRITE|TRUNCATE`, true),
    (`sys open, "a", WRITE|TRUNCATE; sys rename, "a", "a"`, true),
    (`sys unlink, "a"; sys open, "a", WRITE|CREATE`, true),
    (`sys open, "b", WRITE|CREATE; sys rename, "b", "a"`, true),
    (
      `sys fork; jne r0, 0, parent; sys open, "a", WRITE|TRUNCATE; div r0, 0; parent: sys wait, r0`,
      true,
    ),
    (`sys open, "a", WRITE|CREATE; sys write, 3, 0, 9`, false),
    (`sys open, "a", WRITE|CREATE|EXCLUSIVE|TRUNCATE`, false),
    (`sys open, "a", WRITE|TRUNCATE; sys unlink, "a"`, false),
    (`sys open, "a", WRITE|TRUNCATE; sys rename, "bin/main", "a"`, false),
  )
  target = each("/c", "/missing/c")
  changes = "delete /a, write {target}, create {target}"
  expect needed("{earlier}; sys rename, \"a\", \"{target}\"")
    == if is_own { changes } else { "read /a, {changes}" }
}
