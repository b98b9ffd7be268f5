// Tells which file a path stands for, even before that file exists, so that the paths of a whole
// campaign can be compared without trying every pair.
import file_details
import io
import system

// A file or a folder that exists, and the names that have yet to be made below it.
pub data Identity { device: Int, inode: Int, missing: List<Text> = [] }

const max_links = 40  // Linux takes any more for a loop.

// If folders are about to be made, a path such as new/../ad may start to lead somewhere.
pub fn identify(path: Path, makes_folders: Bool) -> Identity {
  claim never uses files except [files.read]

  // Where there's a file already, the system has the last word.
  claim if succeeds {
    any io.stat(asked) returned found {
      asked == path
        and (if found is some(file) {
          result == Identity { device: file.device, inode: file.inode }
        })
    }
  }

  if io.stat(path) is some(found) { of_existing(found) } else { foresee(path, makes_folders) }
}

fn of_existing(found: io.Stat) -> Identity { Identity { device: found.device, inode: found.inode } }

// Follows the path a name at a time, and through any link that leads nowhere yet.
fn foresee(path: Path, makes_folders: Bool) -> Identity {
  var reached = start_of(path.display(), "."), ahead = last_first(path.display())
  var missing = List<Text>(), links = 0
  loop {
    found = io.stat(to_examine(reached)) else fail io.error(path, :missing)
    name = ahead.pop() else return Identity { ..of_existing(found), missing }
    next = "{reached}/{name}"
    if found.kind != :folder {
      missing.push(name)  // This path will never lead anywhere.
    } else if name is "" | "." {
      continue
    } else if not missing.is_empty() {
      if name == ".." and makes_folders { _ = missing.pop() } else { missing.push(name) }
    } else if io.stat(to_examine(next)) is not none {
      reached = next
    } else if io.stat_no_follow(to_examine(next))?.kind == :link {
      links += 1
      if links > max_links { fail io.error(path, :invalid) }
      target = system.decode_file_name(file_details.link_target(to_examine(next)))
      reached = start_of(target, reached)
      ahead += last_first(target)
    } else {
      missing.push(name)
    }
  }
}

fn start_of(path: Str, folder: Str) -> Text {
  if path.starts_with("/") { "/" } else { folder }
}

fn last_first(path: Str) -> List<Text> { path.split('/').map(name => copy name).reversed() }

// A link can name any place. This module only looks at what's there, and never opens it.
fn to_examine(path: Str) -> Path { system.any_path(path) }
