// Tells whether two paths stand for one file, even before that file exists, and even while another
// program saves it anew.
import file_details
import io
import system
import unicode

// A file or a folder that exists, and some names below it.
pub data Mark { device: Int, inode: Int, names: List<Text> = [] }

// Two paths that stand for one file share a mark, so the paths of a whole campaign can be compared
// without trying every pair. `place` is a folder and the names below it, in any case, which outlast
// a save. `file` is what's there now, which a hard link shares. If either can't be found, the other
// stands in for it.
//
// A shared mark is only a reason to ask `compare`, since a disk hands out old inode numbers again.
pub data Identity { place: Mark, file: Mark }

// If two names differ only in case, it takes a file to show whether the disk tells them apart.
pub type Verdict = same | apart | depends_on_case

// Where a path leads. `path` goes there through no link.
type Place { mark: Mark, path: Path }

const max_links = 40  // Linux takes any more for a loop.

// If folders are about to be made, a path such as new/../ad may start to lead somewhere.
pub fn identify(path: Path, makes_folders: Bool) -> Identity {
  claim never uses files except [files.read]

  // Where there's a file already, the system has the last word.
  claim if succeeds {
    any io.stat(asked) returned found {
      asked == path
        and (if found is some(file) {
          result.file == Mark { device: file.device, inode: file.inode }
        })
    }
  }

  place = place_of(path, makes_folders)
  file = io.stat(path) else io.stat(place.path)
  mark = place.mark.in_any_case()
  Identity { place: mark, file: if file is some(found) { mark_of(found) } else { mark } }
}

// Looks at both paths afresh. The verdict only depends on case if the first has no file.
pub fn compare(first: Path, second: Path, makes_folders: Bool) -> Verdict {
  claim never uses files except [files.read]

  // Paths that lead to one place are never apart, whichever files come and go there.
  claim if succeeds and result != :same {
    any place_of(path, _) returned one {
      path == first and any place_of(other_path, _) returned other {
        other_path == second and one.mark != other.mark
      }
    }
  }

  // Nor are two that the system says have the same file.
  claim if succeeds and result != :same {
    any have_one_file(one, other) returned found {
      one == first and other == second and found != true
    }
  }

  one = place_of(first, makes_folders)
  other = place_of(second, makes_folders)
  if one.mark == other.mark or have_one_file(one.path, other.path) == true { return :same }

  // Following links doesn't find a pipe, or a stream's file that has lost its name.
  match have_one_file(first, second) {
    some(true) => :same
    none if one.mark.in_any_case() == other.mark.in_any_case() => :depends_on_case
    else => :apart
  }
}

// Returns none if the first path has no file. Unlike io.is_same_file, this looks again if that file
// changes between the looks at the two paths.
pub fn have_one_file(first: Path, second: Path) -> Bool? {
  claim if succeeds and result is none { io.stat(first) returned none }
  claim if succeeds and result == false {
    any io.stat(path) returned one {
      path == first and any io.stat(other_path) returned other {
        other_path == second and (one?.device != other?.device or one?.inode != other?.inode)
      }
    }
  }

  loop {
    one = try io.stat(first)
    other = io.stat(second)
    if io.stat(first) == one {
      return other is some(found) and mark_of(found) == mark_of(one)
    }
  }
}

// A path to the place that this one leads to now, which still leads there if a link is replaced.
pub fn without_links(path: Path) -> Path { place_of(path, false).path }

fn mark_of(found: io.Stat) -> Mark { Mark { device: found.device, inode: found.inode } }

fn Mark.in_any_case(self) -> Mark {
  Mark { ..self, names: @names.map(name => unicode.name_key(name)) }
}

fn place_of(path: Path, makes_folders: Bool) -> Place {
  // A stream's file may be in a folder that this user can't look into.
  follow(path, makes_folders) catch e { Place { mark: mark_of(io.stat(path) else fail e), path } }
}

// Follows the path a name at a time, and through every link, as far as there are folders.
fn follow(path: Path, makes_folders: Bool) -> Place {
  var reached = start_of(path.display(), "."), ahead = last_first(path.display())
  var folder = io.stat(to_examine(reached)) else fail io.error(path, :missing)
  var names = List<Text>(), links = 0
  while ahead.pop() is some(name) {
    next = "{reached}/{name}"
    if name is "" | "." {
      continue
    } else if not names.is_empty() {
      if name == ".." and makes_folders { _ = names.pop() } else { names.push(name) }
    } else if link_target(next) is some(target) {
      links += 1
      if links > max_links { fail io.error(path, :invalid) }
      reached = start_of(target, reached)
      folder = io.stat(to_examine(reached)) else fail io.error(path, :missing)
      ahead += last_first(target)
    } else {
      match io.stat(to_examine(next)) {
        none => names.push(name)
        some(found) if found.kind == :folder => {
          reached = next
          folder = found
        }
        some(_) => {
          // With anything after a file's name, the path will never lead to that file.
          names = [name] + ahead.reversed()
          break
        }
      }
    }
  }

  Place { path: to_examine(([reached] + names).join("/")), mark: Mark { ..mark_of(folder), names } }
}

// Returns none if there's no link there, or one that only the system may follow, as in /proc.
fn link_target(path: Str) -> Text? {
  target = file_details.link_target(to_examine(path)) catch io.Error {
    reason: :invalid | :missing | :denied,
    ..,
  } {
    return none
  }

  system.decode_file_name(target)
}

fn start_of(path: Str, folder: Str) -> Text {
  if path.starts_with("/") { "/" } else { folder }
}

fn last_first(path: Str) -> List<Text> { path.split('/').map(name => copy name).reversed() }

// A link can name any place. Such a path is only for looking at what's there, and never opening it.
fn to_examine(path: Str) -> Path { system.any_path(path) }
