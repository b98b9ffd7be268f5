import system { FakeDisk }

with Fs, Disk, FileInfo, FileControl = FakeDisk.new()

fn link(target: Str, at: Str) {
  file_details.make_symlink(to_examine(target), to_examine(at))
}

fn set_up() {
  io.make_folders("spring/week")
  io.save("ad", "a")
  io.save("spring/ad", "a")
  file_details.make_hard_link("ad", "hard-link")
  link("ad", "link")
  link("spring/week", "shortcut")
  link("clean", "to-folder")
  link("../to-folder/ad", "spring/to-file")
  link("/here/clean/ad", "absolute")
}

fn share_a_mark(first: Path, second: Path, makes_folders: Bool) -> Bool {
  one = identify(first, makes_folders)
  other = identify(second, makes_folders)
  one.place == other.place or one.file == other.file
}

test "two paths share a mark, and are the same, just when they'll lead to one file" {
  set_up()
  files: List<List<Text>> = [
    ["ad", "./ad", "/here/ad", "link", "hard-link", "spring/../ad", "clean/../ad", "clean/../link"],
    ["spring/ad", "shortcut/../ad"],
    ["new", "./new", "spring/../new", "clean/../new"],
    ["spring/new", "shortcut/../new"],
    ["clean", "clean/", "clean/.", "to-folder"],
    ["clean/ad", "clean//ad", "clean/../clean/ad", "to-folder/ad", "spring/to-file", "absolute"],
    ["clean/new"],
  ]
  for names in files {
    for name in names {
      for other in files.flat_map(each => each) {
        (first, second) = (to_examine(name), to_examine(other))
        expect share_a_mark(first, second, true) == names.has(other)
        expect compare(first, second, true) == if names.has(other) { :same } else { :apart }
      }
    }
  }
}

test "a path that will never lead to a file isn't taken for it" {
  set_up()
  path = to_examine(each("clean/../ad", "ad/", "ad/.", "link/"))
  expect not share_a_mark(path, "ad", false) and compare("ad", path, false) == :apart
}

test "a path keeps its place while its file is saved anew, or is missing" {
  set_up()
  path = to_examine(each("ad", "link", "spring/../ad"))
  before = identify(path, false).place
  if each(true, false) { io.save("ad", "b") } else { io.remove("ad") }
  expect identify("ad", false).place == before and compare("ad", path, false) == :same
}

test "the disk decides whether case matters, if there's a file to show it" {
  Fs.ignores_case = each(true, false)
  expect share_a_mark("café", "CAFÉ", false) and compare("café", "CAFÉ", false) == :depends_on_case
  io.save("café", "a")
  expect compare("café", "CAFÉ", false) == if Fs.ignores_case { :same } else { :apart }
}

test "a link that will lead back to itself is refused" {
  link("clean/../loop", "loop")
  expect identify("loop", true) fails io.Error { reason: :invalid, .. }
}
