// Tells whether two paths stand for one file, even before that file exists, and even while another
// program saves it anew.
import file_details
import io
import system
import unicode

// How to take a path. Once the folder `new` is made, new/../ad starts to lead to `ad`.
pub type View = as_things_are | once_folders_are_made

// If two names differ only in case, it takes a file to show whether the disk tells them apart.
pub type Verdict = same | apart | depends_on_case

pub type FileVerdict = same_file | different_files | first_is_missing

// A file or a folder that exists. A hard link shares its id, and a save may give it a new one.
type FileId { device: Int, inode: Int }

// Where a path leads: the last folder on the way that exists, and the names below it. A place
// outlasts a save, and needn't have a file in it.
type Place { base: FileId, names: List<Text> = [] }

// A place, and a path that goes there through no link.
type Route { place: Place, path: Path }

// Where a path led when it was looked at, ignoring case, and the file that was there.
pub type Identity { place: Place, file: FileId? }

const max_links = 40  // Linux takes any more for a loop.

pub fn identify(path: Path, view: View) -> Identity {
  claim never uses files except [files.read]

  // Where there's a file already, the system has the last word.
  claim if succeeds {
    any io.stat(asked) returned found {
      asked == path
        and (if found is some(file) {
          result.file == FileId { device: file.device, inode: file.inode }
        })
    }
  }

  route = route_of(path, view)
  file = io.stat(path) else io.stat(route.path)
  Identity { place: route.place.in_any_case(), file: file.map(found => id_of(found)) }
}

// This is true of any two paths that stand for one file. But it's only a reason to ask `compare`,
// since case may matter, and a disk hands out old inode numbers again.
pub spec fn Identity.resembles(self, other: Identity) -> Bool {
  @place == other.place or (@file is not none and @file == other.file)
}

// Whether the path has a file now, and didn't have that one earlier.
pub fn Identity.has_new_file_since(self, earlier: Identity) -> Bool {
  @file is not none and @file != earlier.file
}

// Finds which of many paths resemble another, so that a campaign needn't compare every pair.
pub type Index {
  pub readonly identities: List<Identity> = [],
  by_place: Map<Place, List<Size>> = Map(),
  by_file: Map<FileId, List<Size>> = Map(),
}
  claim every at, known in @identities {
    (@by_place.get(known.place) is some(listed) and listed.has(at))
      and (if known.file is some(file) { @by_file.get(file) is some(sharing) and sharing.has(at) })
  }

pub fn Index.new() -> Index { Index {} }

pub fn Index.add(edit self, found: Identity) {
  claim @identities == old @identities + [found]

  at = @identities.size
  @by_place.get_or_insert(found.place, []).push(at)
  if found.file is some(file) { @by_file.get_or_insert(file, []).push(at) }
  @identities.push(found)
}

// The positions of the identities that resemble this one. Those in the same place come first.
pub fn Index.lookalikes(self, found: Identity) -> List<Size> {
  claim every at, known in @identities {
    if known.resembles(found) { result.has(at) }
  }

  in_its_place = @by_place.get(found.place) else []
  file = found.file else return in_its_place
  in_its_place + (@by_file.get(file) else [])
}

// Looks at both paths afresh. The verdict only depends on case if the first has no file.
pub fn compare(first: Path, second: Path, view: View) -> Verdict {
  claim never uses files except [files.read]

  // Paths that lead to one place are never apart, whichever files come and go there.
  claim if succeeds and result != :same {
    any route_of(path, _) returned one {
      path == first and any route_of(other_path, _) returned other {
        other_path == second and one.place != other.place
      }
    }
  }

  // Nor are two that the system says have the same file.
  claim if succeeds and result != :same {
    any compare_files(one, other) returned found {
      one == first and other == second and found != :same_file
    }
  }

  one = route_of(first, view)
  other = route_of(second, view)
  if one.place == other.place or compare_files(one.path, other.path) == :same_file { return :same }

  // Following links doesn't find a pipe, or a stream's file that has lost its name.
  match compare_files(first, second) {
    :same_file => :same
    :first_is_missing if one.place.in_any_case() == other.place.in_any_case() => :depends_on_case
    :first_is_missing | :different_files => :apart
  }
}

// Goes only by the files that are there now. Unlike io.is_same_file, this looks again if the first
// changes between the looks at the two paths.
pub fn compare_files(first: Path, second: Path) -> FileVerdict {
  claim if succeeds and result == :first_is_missing { io.stat(first) returned none }
  claim if succeeds and result == :different_files {
    any io.stat(path) returned one {
      path == first and any io.stat(other_path) returned other {
        other_path == second and (one?.device != other?.device or one?.inode != other?.inode)
      }
    }
  }

  loop {
    one = io.stat(first) else return :first_is_missing
    other = io.stat(second)
    if io.stat(first) == one {
      is_same = other is some(found) and id_of(found) == id_of(one)
      return if is_same { :same_file } else { :different_files }
    }
  }
}

// A path to the place that this one leads to now, which still leads there if a link is replaced.
pub fn without_links(path: Path) -> Path { route_of(path, :as_things_are).path }

fn id_of(found: io.Stat) -> FileId { FileId { device: found.device, inode: found.inode } }

fn Place.in_any_case(self) -> Place {
  Place { ..self, names: @names.map(name => unicode.name_key(name)) }
}

fn route_of(path: Path, view: View) -> Route {
  // A stream's file may be in a folder that this user can't look into. It's then its own base.
  follow(path, view) catch e {
    Route { place: Place { base: id_of(io.stat(path) else fail e) }, path }
  }
}

// Follows the path a name at a time, and through every link, as far as there are folders.
fn follow(path: Path, view: View) -> Route {
  var reached = start_of(path.display(), "."), ahead = last_first(path.display())
  var folder = io.stat(to_examine(reached)) else fail io.error(path, :missing)
  var names = List<Text>(), links = 0
  while ahead.pop() is some(name) {
    next = "{reached}/{name}"
    if name is "" | "." {
      continue
    } else if not names.is_empty() {
      if name == ".." and view == :once_folders_are_made {
        _ = names.pop()
      } else {
        names.push(name)
      }
    } else if link_target(next) is some(target) {
      links += 1
      if links > max_links { fail io.error(path, :invalid) }
      reached = start_of(target, reached)
      folder = io.stat(to_examine(reached)) else fail io.error(path, :missing)
      ahead += last_first(target)
    } else {
      match io.stat(to_examine(next)) {
        none => names.push(name)
        some(found) if found.kind == :folder => {
          reached = next
          folder = found
        }
        some(_) => {
          // With anything after a file's name, the path will never lead to that file.
          names = [name] + ahead.reversed()
          break
        }
      }
    }
  }

  Route {
    path: to_examine(([reached] + names).join("/")),
    place: Place { base: id_of(folder), names },
  }
}

// Returns none if there's no link there, or one that only the system may follow, as in /proc.
fn link_target(path: Str) -> Text? {
  target = file_details.link_target(to_examine(path)) catch io.Error {
    reason: :invalid | :missing | :denied,
    ..,
  } {
    return none
  }

  system.decode_file_name(target)
}

fn start_of(path: Str, folder: Str) -> Text {
  if path.starts_with("/") { "/" } else { folder }
}

fn last_first(path: Str) -> List<Text> { path.split('/').map(name => copy name).reversed() }

// A link can name any place. Such a path is only for looking at what's there, and never opening it.
fn to_examine(path: Str) -> Path { system.any_path(path) }
