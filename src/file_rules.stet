// What a run has to have found out about its files before it writes anything. Only claims use this.
import cli
import io
import ./command_line { Options }
import ./identity
import ./plan { Output, destination }
import ./stderr_guard { standard_error }

// Standard output is let off if it isn't a file at all, since copy may be typed at the terminal
// that it's printed on.
pub spec fn spares_input(out: Path?, input: Path) -> Bool {
  are_different_files(input, destination(out)) or any io.stat(path) returned found {
    out is none and path == destination(out) and found?.kind != :file
  }
}

pub spec fn spares_report(out: Path?) -> Bool {
  if out is some(file) {
    is_clear_of_messages(file) or stderr_guard.is_stream(file) returned true
  }
}

// They didn't resemble each other, or a closer look told them apart.
pub spec fn are_different_files(first: Path, second: Path) -> Bool {
  identity.compare(first, second, _) returned :apart
    or any identity.identify(path, _) returned one {
      path == first and any identity.identify(other_path, _) returned other {
        other_path == second and not one.resembles(other)
      }
    }
}

pub spec fn inputs_are_clear_of_messages() -> Bool {
  any cli.read<Options>(_, _, _, _, _) returned options {
    is_clear_of_messages(options.styles.path())
      and every file in options.files { is_clear_of_messages(file.path()) }
  }
}

// Only a file can be harmed, and a path that can't be examined can't be compared.
pub spec fn is_clear_of_messages(file: Path) -> Bool {
  io.is_same_file(file, standard_error) returned false
    or io.is_same_file(file, standard_error) failed _
    or any io.stat(path) returned found { path == standard_error and found?.kind != :file }
}

// Two new names that differ only in case are left to Targets.protect_earlier_outputs.
pub spec fn differ_if_case_matters(one: Output, other: Output) -> Bool {
  are_different_files(destination(one.path), destination(other.path))
    or identity.compare(destination(one.path), destination(other.path), _) returned :depends_on_case
}
