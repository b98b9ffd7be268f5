// The command: reads the arguments and the files, and writes the cleaned copy and the report.
import cli
import file_details
import io
import system
import unix { Stderr }
import ./clean
import ./color { Percentage }
import ./look { Points }
import ./near { Tolerance }
import ./sheet_reader
import ./snap { Request }

// Replaces manual formatting in tagged copy with named styles, without changing how it looks.
data Options {
  file: cli.File,                    // the tagged copy
  styles: cli.File,                  // the house style sheet
  out: cli.File?,                    // save the cleaned copy here instead of printing it
  snap: List<Request>,               // change near matches: all, sizes, colors, or one value
  size_within: SizeTolerance = 0.5,  // how far from a house size is near
  color_within: ColorTolerance = 3,  // how far from a house color, in each channel, is near
  suggest_at: Uses = 3,              // suggest a style for an exception with this many uses
}

type SizeTolerance = Points where it >= 0, "can't be negative"
type ColorTolerance = Percentage where 0 <= it <= 100, "has to be from 0 to 100"
type Uses = Int where it >= 1, "has to be at least 1"

Options is cli.Cli {
  file as "COPY",
  styles as "-s --styles SHEET",
  out as "-o --out FILE",
  snap as "--snap WHAT",
  size_within as "--size-within POINTS",
  color_within as "--color-within PERCENT",
  suggest_at as "--suggest-at USES"
}

table Problem  | exit_code: u8 {
  bad_content  | 1
  bad_argument | 2
  output_lost  | 3
}

type Failure { problem: Problem, message: Text }

fn failure(problem: Problem, message: Str) -> Failure { Failure { problem, message } }

// The only file that's ever written is the output, which save_or_print writes all or nothing.
claim never uses files except [files.read, deliver]

// The output has been found not to be any file that was read. Standard output is let off if it
// isn't a file at all, since copy may be typed at the terminal that it's printed on.
claim before deliver(out, _) {
  every io.read_text(input, _) returned _ {
    io.is_same_file(input, destination(out)) returned false or any io.stat(path) returned found {
      out is none and path == destination(out) and found?.kind != :file
    }
  }
}

// Nothing goes to standard error until it's been found not to be an input, unless the command line
// can't be understood.
claim never uses Log except [cli.report, io.report, Stderr.write]
claim before cli.report(_) { cli.read<Options> never returned _ }
claim before io.report(_, _) { inputs_are_clear_of_messages() }
claim before Stderr.write(_) { inputs_are_clear_of_messages() }

// Nor is the cleaned copy saved over the file that the report goes to.
claim before deliver(out, _) {
  if out is some(file) { is_clear_of_messages(file) or is_stream(file) returned true }
}

spec fn inputs_are_clear_of_messages() -> Bool {
  any cli.read<Options>(_, _, _, _, _) returned options {
    is_clear_of_messages(options.file.path()) and is_clear_of_messages(options.styles.path())
  }
}

// Only a file can be harmed, and a path that can't be examined can't be compared.
spec fn is_clear_of_messages(file: Path) -> Bool {
  io.is_same_file(file, standard_error) returned false
    or io.is_same_file(file, standard_error) failed _
    or any io.stat(path) returned found { path == standard_error and found?.kind != :file }
}

const standard_error: Path = "/dev/stderr"

fn destination(out: Path?) -> Path { out else "/dev/stdout" }

fn deliver(out: Path?, text: Str) {
  claim never uses files except [io.save_or_print]
  claim io.save_or_print.calls.size == 1
  claim before io.save_or_print(target, _) { target == out }
  claim if succeeds and out is none { io.printed() == text.bytes }

  io.save_or_print(out, add => add(text))
}

fn would_overwrite(input: Path, out: Path?) -> Bool {
  io.is_same_file(input, destination(out))
    and (out is not none or io.stat(destination(out))?.kind == :file)
}

// Whether standard error is this very file. A terminal, a pipe or a device doesn't count.
fn gets_messages(file: Path) -> Bool {
  // A path that can't be examined can't be read or saved either, and is complained of then.
  is_same = io.is_same_file(file, standard_error) catch _ { false }
  is_same and ((io.stat(standard_error)?.kind == :file) catch _ { true })
}

// Whether the path names an open stream, or is a link to such a name. That's written in order, and
// isn't replaced, even if it leads to a file.
fn is_stream(path: Path) -> Bool {
  target = file_details.link_target(path) catch _ { [] }  // Most paths aren't links.
  [path.display(), target.utf8_lossy()].any(name => {
    name is "/dev/stdout" | "/dev/stderr"
      or name.starts_with("/dev/fd/")
      or name.starts_with("/proc/self/fd/")
  })
}

fn read_input(input: Path, out: Path?) -> Text {
  text = io.read_text(input)

  // The input has just been read, so a failure here is the output's.
  is_output = would_overwrite(input, out) catch e { fail unwritable(e) }
  if is_output {
    output = if out is none { "standard output" } else { "--out" }
    fail failure(:bad_argument, "{output} would overwrite an input")
  }

  text
}

fn unwritable(error: io.Error) -> Failure {
  failure(:output_lost, "can't write the cleaned copy: {error.unquoted()}")
}

fn run(options: Options) {
  // The files that were named are cleaned, with just the settings that were asked for.
  claim before clean.clean(house, sources, settings) {
    sources is [source]
      and io.read_text(options.file.path(), _) returned source.text
      and (any io.read_text(path, _) returned sheet {
        path == options.styles.path() and sheet_reader.parse(sheet) returned house
      })
      and settings.snap == options.snap
      and settings.suggest_at == options.suggest_at
      and settings.tolerance == Tolerance { size: options.size_within, color: options.color_within }
  }

  // What's written is the cleaned copy, and there's no success unless its report was written too.
  claim before deliver(out, text) {
    out == options.out?.path()
      and any clean.clean(_, _, _) returned cleaned { text == cleaned.texts[0] }
  }

  claim if succeeds {
    deliver returned _ and any clean.clean(_, _, _) returned cleaned {
      any Stderr.write(bytes) returned :done { bytes == cleaned.report.bytes + ['\n'] }
    }
  }

  // Nothing else is printed where the cleaned copy goes.
  claim never uses Stdout except [deliver]
  claim deliver.calls.size <= 1

  // main blames an io.Error on the inputs, so nothing else may fail with one.
  claim if fails io.Error(_) { io.read_text failed _ }

  out = options.out?.path()
  sheet_text = read_input(options.styles.path(), out)
  copy_text = read_input(options.file.path(), out)

  if out is some(file) and gets_messages(file) and not is_stream(file) {
    fail failure(:bad_argument, "--out would overwrite the report")
  }

  house = sheet_reader.parse(sheet_text) catch e {
    fail failure(:bad_content, "{options.styles.text()}:{e.line}: {e.message}")
  }

  tolerance = Tolerance { size: options.size_within, color: options.color_within }
  settings = clean.Settings { tolerance, snap: options.snap, suggest_at: options.suggest_at }
  source = clean.Source { name: options.file.text(), text: copy_text }
  cleaned = clean.clean(house, [source], settings) catch clean.BadCopy { name, mistake } {
    fail failure(:bad_content, "{name}:{mistake.line}:{mistake.column}: {mistake.message}")
  }

  deliver(out, cleaned.texts[0]) catch e { fail unwritable(e) }

  // io.print_error would ignore a failed write. The names in a report are already safe to print.
  if Stderr.write(cleaned.report + "\n") is :failed(reason) {
    fail failure(:output_lost, "can't write the report: {reason}")
  }
}

fn report_error(problem: Problem, message: Str) -> u8 {
  io.report(problem.exit_code, "styleclean: {system.unquoted_line(message)}")
}

fn main() -> u8 {
  // A run that failed never passes for a success.
  claim if run failed _ { result != 0 }

  options = cli.read<Options>("styleclean") catch e { return cli.report(e) }

  // Even a complaint would damage the input.
  if gets_messages(options.file.path()) or gets_messages(options.styles.path()) {
    return Problem.bad_argument.exit_code
  }

  run(options) catch e {
    return match e {
      Failure(stop) => report_error(stop.problem, stop.message)
      io.Error(unreadable) => report_error(:bad_argument, "{unreadable.unquoted()}")
    }
  }

  0
}
