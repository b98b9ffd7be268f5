// Standard error may be a file. A message mustn't go into an input, nor a save replace the report.
import cli
import file_details
import io
import ./failures { failure }
import ./file_rules
import ./plan { Output }

pub const standard_error: Path = "/dev/stderr"

pub fn any_gets_messages(inputs: [cli.File]) -> Bool {
  claim if not result {
    every input in inputs { file_rules.is_clear_of_messages(input.path()) }
  }

  for input in inputs {
    if gets_messages(input.path()) { return true }
  }

  false
}

// Whether standard error is this very file. A terminal, a pipe or a device doesn't count.
fn gets_messages(file: Path) -> Bool {
  // A path that can't be examined can't be read or saved either, and is complained of then.
  is_same = io.is_same_file(file, standard_error) catch _ { false }
  is_same and ((io.stat(standard_error)?.kind == :file) catch _ { true })
}

// Whether the path names an open stream, or is a link to such a name. That's written in order, and
// isn't replaced, even if it leads to a file.
fn is_stream(path: Path) -> Bool {
  target = file_details.link_target(path) catch _ { [] }  // Most paths aren't links.
  [path.display(), target.utf8_lossy()].any(name => {
    name is "/dev/stdout" | "/dev/stderr"
      or name.starts_with("/dev/fd/")
      or name.starts_with("/proc/self/fd/")
  })
}

pub fn protect_report(outputs: [Output]) {
  claim if succeeds {
    every output in outputs { file_rules.spares_report(output.path) }
  }

  for output in outputs {
    if output.path is some(file) and gets_messages(file) and not is_stream(file) {
      fail failure(:bad_argument, "{output.label} would overwrite the report")
    }
  }
}
