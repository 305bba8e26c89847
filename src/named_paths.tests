import ./samples { all_below, folder }

fn is_exposed(path: Str, rule: Rule) -> Bool { NamedPath { path: path.bytes }.is_exposed_by(rule) }

test "a folder's rule exposes what's directly in it, the folder itself and those above it" {
  rule = folder(:read, "/home/ann/")
  expect is_exposed(each("/home/ann/key", "/home/ann", "/home", "/"), rule)
  expect not is_exposed(each("/home/ann/.ssh/key", "/home/an", "/home/anna", "/ann"), rule)
}

test "a tree exposes paths at any depth below it, its own folder and those above it" {
  rule = all_below(:list, "/home/ann/")
  expect is_exposed(each("/home/ann/.ssh/key", "/home/ann/key", "/home/ann", "/home", "/"), rule)
  expect not is_exposed(each("/home/an", "/home/anna", "/home/bob/key"), rule)
}
