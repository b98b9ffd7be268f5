import system { FakeDisk }

with Fs, Disk, FileInfo, FileControl = FakeDisk.new()

fn link(target: Str, at: Str) {
  file_details.make_symlink(to_examine(target), to_examine(at))
}

fn set_up() {
  io.make_folders("spring/week")
  io.save("ad", "a")
  io.save("spring/ad", "a")
  file_details.make_hard_link("ad", "hard-link")
  link("ad", "link")
  link("spring/week", "shortcut")
  link("clean", "to-folder")
  link("../to-folder/ad", "spring/to-file")
  link("/here/clean/ad", "absolute")
}

fn are_lookalikes(first: Path, second: Path, view: View) -> Bool {
  var index = Index()
  index.add(identify(first, view))
  index.lookalikes(identify(second, view)).has(0)
}

test "two paths resemble each other, and are the same, just when they'll lead to one file" {
  set_up()
  files: List<List<Text>> = [
    ["ad", "./ad", "/here/ad", "link", "hard-link", "spring/../ad", "clean/../ad", "clean/../link"],
    ["spring/ad", "shortcut/../ad"],
    ["new", "./new", "spring/../new", "clean/../new"],
    ["spring/new", "shortcut/../new"],
    ["clean", "clean/", "clean/.", "to-folder"],
    ["clean/ad", "clean//ad", "clean/../clean/ad", "to-folder/ad", "spring/to-file", "absolute"],
    ["clean/new"],
  ]
  for names in files {
    for name in names {
      for other in files.flat_map(each => each) {
        (first, second) = (to_examine(name), to_examine(other))
        expect are_lookalikes(first, second, :once_folders_are_made) == names.has(other)
        expect compare(first, second, :once_folders_are_made)
          == if names.has(other) { :same } else { :apart }
      }
    }
  }
}

test "a path that will never lead to a file isn't taken for it" {
  set_up()
  path = to_examine(each("clean/../ad", "ad/", "ad/.", "link/"))
  expect not are_lookalikes(path, "ad", :as_things_are)
  expect compare("ad", path, :as_things_are) == :apart
}

test "a path keeps its place while its file is saved anew, or is missing" {
  set_up()
  path = to_examine(each("ad", "link", "spring/../ad"))
  before = identify(path, :as_things_are).place
  if each(true, false) { io.save("ad", "b") } else { io.remove("ad") }
  expect identify("ad", :as_things_are).place == before
  expect compare("ad", path, :as_things_are) == :same
}

test "the disk decides whether case matters, if there's a file to show it" {
  Fs.ignores_case = each(true, false)
  expect are_lookalikes("café", "CAFÉ", :as_things_are)
  expect compare("café", "CAFÉ", :as_things_are) == :depends_on_case
  io.save("café", "a")
  expect compare("café", "CAFÉ", :as_things_are) == if Fs.ignores_case { :same } else { :apart }
}

test "a link that will lead back to itself is refused" {
  link("clean/../loop", "loop")
  expect identify("loop", :once_folders_are_made) fails io.Error { reason: :invalid, .. }
}

test "a path has a new file once it's saved, and not while it's missing or left alone" {
  missing = identify("ad", :as_things_are)
  expect not identify("ad", :as_things_are).has_new_file_since(missing)
  io.save("ad", "a")
  saved = identify("ad", :as_things_are)
  expect saved.has_new_file_since(missing) and not missing.has_new_file_since(saved)
  expect not identify("ad", :as_things_are).has_new_file_since(saved)
}
