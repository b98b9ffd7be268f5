import system { FakeDisk }

with Fs, Disk, FileInfo, FileControl = FakeDisk.new()

fn link(target: Str, at: Str) {
  file_details.make_symlink(to_examine(target), to_examine(at))
}

fn set_up() {
  io.make_folders("spring/week")
  io.save("ad", "a")
  io.save("spring/ad", "a")
  file_details.make_hard_link("ad", "hard-link")
  link("ad", "link")
  link("spring/week", "shortcut")
  link("clean", "to-folder")
  link("../to-folder/ad", "spring/to-file")
  link("/here/clean/ad", "absolute")
}

test "two paths have one identity just when they'll lead to one file" {
  set_up()
  files: List<List<Text>> = [
    ["ad", "./ad", "/here/ad", "link", "hard-link", "spring/../ad", "clean/../ad", "clean/../link"],
    ["spring/ad", "shortcut/../ad"],
    ["new", "./new", "spring/../new", "clean/../new"],
    ["spring/new", "shortcut/../new"],
    ["clean", "clean/", "clean/.", "to-folder"],
    ["clean/ad", "clean//ad", "clean/../clean/ad", "to-folder/ad", "spring/to-file", "absolute"],
    ["clean/new"],
  ]
  identities = files.map(names => Set.of(names.map(name => identify(to_examine(name), true))))
  expect identities.all(found => found.size == 1)
  expect Set.of(identities.flat_map(found => found.keys())).size == files.size
}

test "a path that will never lead to a file isn't taken for it" {
  set_up()
  expect identify(to_examine(each("clean/../ad", "ad/", "ad/.")), false) != identify("ad", false)
}

test "a link that will lead back to itself is refused" {
  link("clean/../loop", "loop")
  expect identify("loop", true) fails io.Error { reason: :invalid, .. }
}
