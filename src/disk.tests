fn sample_disk() -> Disk {
  var disk = Disk()
  disk.install_file("/src/a", "one")
  disk.install_file("/src/b", "two")
  disk
}

fn Disk.text(self, path: Str) -> Text { @contents(@find_file(path)).utf8_lossy() }

test "open creates and truncates only when it's asked to" {
  var disk = sample_disk()
  expect disk.open("/src/c", Flags { bits: 2 }) fails :missing
  expect disk.open("/none/c", Flags { bits: 6 }) fails :missing
  expect disk.open("/src/a/c", Flags { bits: 6 }) fails :not_folder
  expect disk.open("/src", Flags { bits: 6 }) fails :is_folder
  expect disk.open("/src/a", Flags { bits: 38 }) fails :exists
  _ = disk.open("/src/a", Flags { bits: 6 })
  _ = disk.open("/src/b", Flags { bits: 10 })
  _ = disk.open("/src/c", Flags { bits: 38 })
  expect ["/src/a", "/src/b", "/src/c"].map(path => disk.text(path)) == ["one", "", ""]
}

test "a deleted file lasts until it's closed" {
  var disk = sample_disk()
  id = disk.open("/src/a", Flags { bits: 3 })
  disk.unlink("/src/a")
  disk.write(id, 4, "!")
  expect disk.find_file("/src/a") fails :missing
  expect disk.contents(id) == "one\0!".bytes
  disk.release(id)
  expect disk.files.size() == 1
}

test "a rename replaces a file, and loses nothing if it fails" {
  var disk = sample_disk()
  expect disk.rename("/src/a", "/none/a") fails :missing
  expect disk.rename("/src/a", "/src") fails :is_folder
  disk.rename("/src/a", "/src/a")
  disk.rename("/src/a", "/src/b")
  expect disk.text("/src/b") == "one" and disk.names_in("/src").size == 1 and disk.files.size() == 1
}

test "only an empty folder can be removed, and never the root" {
  var disk = sample_disk()
  expect disk.remove_folder("/src") fails :not_empty
  disk.unlink("/src/a")
  disk.unlink("/src/b")
  disk.remove_folder("/src")
  expect disk.remove_folder("/") fails :not_empty
  expect disk.make_folder("/") fails :exists
}
