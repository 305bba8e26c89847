import ./samples { all_below, exact, folder, need }

test "a folder's rule covers what's directly in it, and nothing else" {
  rule = folder(:read, "/src/")
  expect rule.covers(need(:read, "/src/a.c"))
  expect not rule.covers(need(:read, each("/src", "/src/deep/a.c", "/srcs/a.c", "/a/src/a.c")))
}

test "a tree covers every path below its folder, but not the folder itself" {
  rule = all_below(:list, "/deps/")
  expect rule.covers(need(:list, each("/deps/a", "/deps/a/b/c")))
  expect not rule.covers(need(:list, each("/", "/deps", "/deps2/a", "/a/deps/a")))
}

test "the root's tree covers only paths, and not the root" {
  expect all_below(:read, "/").covers(need(:read, each("/a", "/a/b")))
  expect not all_below(:read, "/").covers(need(:read, each("/", "pipe", "console")))
}

test "an exact rule covers just its target" {
  expect exact(:read, "/a").covers(need(:read, "/a"))
  expect not exact(:read, "/a").covers(need(:read, each("/", "/ab", "/a/b")))
}

test "no access implies another" {
  (granted, wanted) = (each(Access.all), each(Access.all))
  rules = [exact(granted, "/a"), folder(granted, "/"), all_below(granted, "/")]
  expect allows(rules, need(wanted, "/a")) == (granted == wanted)
}
