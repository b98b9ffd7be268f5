// What it means for a run to have checked, read and written its files. Only claims use this.
import cli
import io
import unix { Stderr }
import ./clean { Settings, Source }
import ./command_line { Options }
import ./identity
import ./near { Tolerance }
import ./plan { Output, destination }
import ./saving
import ./stderr_guard { standard_error }

// Standard output is let off if it isn't a file at all, since copy may be typed at the terminal
// that it's printed on.
pub spec fn spares_input(out: Path?, input: Path) -> Bool {
  are_different_files(input, destination(out)) or any io.stat(path) returned found {
    out is none and path == destination(out) and found?.kind != :file
  }
}

pub spec fn spares_report(out: Path?) -> Bool {
  if out is some(file) {
    is_clear_of_messages(file) or stderr_guard.is_stream(file) returned true
  }
}

// They didn't resemble each other, or a closer look told them apart.
pub spec fn are_different_files(first: Path, second: Path) -> Bool {
  identity.compare(first, second, _) returned :apart
    or any identity.identify(path, _) returned one {
      path == first and any identity.identify(other_path, _) returned other {
        other_path == second and not one.resembles(other)
      }
    }
}

// Two new names that differ only in case are left to Targets.protect_earlier_outputs.
pub spec fn differ_if_case_matters(one: Output, other: Output) -> Bool {
  are_different_files(destination(one.path), destination(other.path))
    or identity.compare(destination(one.path), destination(other.path), _) returned :depends_on_case
}

pub spec fn inputs_are_clear_of_messages() -> Bool {
  any cli.read<Options>(_, _, _, _, _) returned options {
    is_clear_of_messages(options.styles.path())
      and every file in options.files { is_clear_of_messages(file.path()) }
  }
}

// Only a file can be harmed, and a path that can't be examined can't be compared.
pub spec fn is_clear_of_messages(file: Path) -> Bool {
  io.is_same_file(file, standard_error) returned false
    or io.is_same_file(file, standard_error) failed _
    or any io.stat(path) returned found { path == standard_error and found?.kind != :file }
}

pub spec fn was_read(file: cli.File, source: Source) -> Bool {
  source.name == file.text() and io.read_text(file.path(), _) returned source.text
}

pub spec fn is_job_as_given(
  options: Options,
  sheet: Str,
  sources: [Source],
  settings: Settings,
) -> Bool {
  sources.size == options.files.size
    and (every at, file in options.files { was_read(file, sources[at]) })
    and io.read_text(options.styles.path(), _) returned sheet
    and settings.snap == options.snap
    and settings.adopts == (options.adopt is not none)
    and settings.suggest_at == options.suggest_at
    and settings.tolerance == Tolerance { size: options.size_within, color: options.color_within }
}

// The text is the new sheet or a cleaned copy, and this is its place.
pub spec fn is_asked_for(options: Options, out: Path?, text: Str) -> Bool {
  any clean.clean(_, _, _) returned cleaned {
    (options.adopt is some(sheet) and out == sheet.path() and text == cleaned.sheet)
      or any at, file in options.files {
        out == plan.place_for(options, file) and text == cleaned.texts[at]
      }
  }
}

pub spec fn all_was_written(options: Options) -> Bool {
  any clean.clean(_, _, _) returned cleaned {
    (any Stderr.write(bytes) returned :done { bytes == cleaned.report.bytes + ['\n'] })
      and (if options.adopt is some(sheet) {
        saving.deliver(sheet.path(), cleaned.sheet) returned _
      })
      and every at, file in options.files {
        saving.deliver(plan.place_for(options, file), cleaned.texts[at]) returned _
      }
  }
}
