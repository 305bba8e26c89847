import ./samples { exact, folder, need }

test "a folder's rule covers what's directly in it, and nothing else" {
  rule = folder(:read, "/src/")
  expect rule.covers(need(:read, "/src/a.c"))
  expect not rule.covers(need(:read, each("/src", "/src/deep/a.c", "/srcs/a.c", "/a/src/a.c")))
}

test "an exact rule covers just its target" {
  expect exact(:read, "/a").covers(need(:read, "/a"))
  expect not exact(:read, "/a").covers(need(:read, each("/", "/ab", "/a/b")))
}

test "no access implies another" {
  (granted, wanted) = (each(Access.all), each(Access.all))
  rules = [exact(granted, "/a"), folder(granted, "/")]
  expect allows(rules, need(wanted, "/a")) == (granted == wanted)
}
