// The command: reads the arguments and the files, and writes the outputs and the report.
import cli
import file_details
import io
import system
import unix { Stderr }
import ./clean { Cleaned, Source }
import ./color { Percentage }
import ./identity { Identity, Mark }
import ./look { Points }
import ./near { Tolerance }
import ./sheet_reader
import ./snap { Request }

// Replaces manual formatting in tagged copy with named styles, without changing how it looks.
data Options {
  files: Files,                      // the tagged copy, or several with --out-dir
  styles: cli.File,                  // the house style sheet
  out: cli.File?,                    // save the cleaned copy here instead of printing it
  out_dir: cli.File?,                // save each cleaned copy in this folder, under its own name
  adopt: cli.File?,                  // adopt the suggested styles, and save the new sheet here
  snap: List<Request>,               // change near matches: all, sizes, colors, or one value
  size_within: SizeTolerance = 0.5,  // how far from a house size is near
  color_within: ColorTolerance = 3,  // how far from a house color, in each channel, is near
  suggest_at: Uses = 3,              // suggest a style for an exception with this many uses
}

type Files = List<cli.File> where it.size > 0
type SizeTolerance = Points where it >= 0, "can't be negative"
type ColorTolerance = Percentage where 0 <= it <= 100, "has to be from 0 to 100"
type Uses = Int where it >= 1, "has to be at least 1"

Options is cli.Cli {
  files as "COPY",
  styles as "-s --styles SHEET",
  out as "-o --out FILE",
  out_dir as "--out-dir FOLDER",
  adopt as "--adopt FILE",
  snap as "--snap WHAT",
  size_within as "--size-within POINTS",
  color_within as "--color-within PERCENT",
  suggest_at as "--suggest-at USES"
}

table Problem  | exit_code: u8 {
  bad_content  | 1
  bad_argument | 2
  output_lost  | 3
}

type Failure { problem: Problem, message: Text }

fn failure(problem: Problem, message: Str) -> Failure { Failure { problem, message } }

// Something that a run makes or writes. `path` is none for standard output, and `label` is what a
// refusal calls it.
type Output { content: Content, path: Path?, label: Text }
type Content = folder | sheet | cleaned_copy(Size)

// The outputs, each listed under the marks that its path had.
type Targets { makes_folders: Bool, by_mark: Map<Mark, List<Output>> = Map() }

// The only files that are ever written are the outputs, which save_or_print writes all or nothing.
claim never uses files except [files.read, deliver, io.make_folders]

// Bad input saves nothing, not even the folder.
claim before deliver(_, _) { clean.clean returned _ }
claim before io.make_folders(_, _) { clean.clean returned _ }

// The output has been found not to be any file that was read. Files can change during a run, so
// only what was found after the cleaning counts.
claim before deliver(out, _) {
  every io.read_text(input, _) returned _ {
    after clean.clean(_, _, _) returned _ { is_safe_from(input, out) }
  }
}

// Nothing goes to standard error until it's been found not to be an input, unless the command line
// can't be understood.
claim never uses Log except [cli.report, io.report, Stderr.write]
claim before cli.report(_) { cli.read<Options> never returned _ }
claim before io.report(_, _) { inputs_are_clear_of_messages() }
claim before Stderr.write(_) { inputs_are_clear_of_messages() }

// Nor is anything saved over the file that the report goes to.
claim before deliver(out, _) {
  after clean.clean(_, _, _) returned _ { spares_report(out) }
}

// Standard output is let off if it isn't a file at all, since copy may be typed at the terminal
// that it's printed on.
spec fn is_safe_from(input: Path, out: Path?) -> Bool {
  are_apart(input, destination(out)) or any io.stat(path) returned found {
    out is none and path == destination(out) and found?.kind != :file
  }
}

spec fn spares_report(out: Path?) -> Bool {
  if out is some(file) { is_clear_of_messages(file) or is_stream(file) returned true }
}

// They shared no mark, or a closer look told them apart.
spec fn are_apart(first: Path, second: Path) -> Bool {
  identity.compare(first, second, _) returned :apart
    or any identity.identify(path, _) returned one {
      path == first and any identity.identify(other_path, _) returned other {
        other_path == second and one.place != other.place and one.file != other.file
      }
    }
}

spec fn inputs_are_clear_of_messages() -> Bool {
  any cli.read<Options>(_, _, _, _, _) returned options {
    is_clear_of_messages(options.styles.path())
      and every file in options.files { is_clear_of_messages(file.path()) }
  }
}

// Only a file can be harmed, and a path that can't be examined can't be compared.
spec fn is_clear_of_messages(file: Path) -> Bool {
  io.is_same_file(file, standard_error) returned false
    or io.is_same_file(file, standard_error) failed _
    or any io.stat(path) returned found { path == standard_error and found?.kind != :file }
}

const standard_error: Path = "/dev/stderr"

fn destination(out: Path?) -> Path { out else "/dev/stdout" }

fn deliver(out: Path?, text: Str) {
  claim never uses files except [io.save_or_print]
  claim io.save_or_print.calls.size == 1
  claim before io.save_or_print(target, _) { target == out }
  claim if succeeds and out is none { io.printed() == text.bytes }

  io.save_or_print(out, add => add(text))
}

// Whether standard error is this very file. A terminal, a pipe or a device doesn't count.
fn gets_messages(file: Path) -> Bool {
  // A path that can't be examined can't be read or saved either, and is complained of then.
  is_same = io.is_same_file(file, standard_error) catch _ { false }
  is_same and ((io.stat(standard_error)?.kind == :file) catch _ { true })
}

// Whether the path names an open stream, or is a link to such a name. That's written in order, and
// isn't replaced, even if it leads to a file.
fn is_stream(path: Path) -> Bool {
  target = file_details.link_target(path) catch _ { [] }  // Most paths aren't links.
  [path.display(), target.utf8_lossy()].any(name => {
    name is "/dev/stdout" | "/dev/stderr"
      or name.starts_with("/dev/fd/")
      or name.starts_with("/proc/self/fd/")
  })
}

// Lists the outputs in the order that they're made. The folder is first, since the sheet may go in
// it.
fn list_outputs(options: Options) -> List<Output> {
  claim if succeeds {
    first = first_copy(options)
    result.size == first + options.files.size
      and (if options.out_dir is some(folder) {
        result[0].content is :folder and result[0].path == folder.path()
      })
      and (if options.adopt is some(sheet) {
        result[first - 1].content is :sheet and result[first - 1].path == sheet.path()
      })
      and every at in first..result.size {
        result[at].content is :cleaned_copy(index)
          and index == at - first
          and result[at].path == place_for(options, options.files[index])
      }
  }

  var outputs = List<Output>()
  if options.out_dir is some(folder) {
    if options.out is not none { fail failure(:bad_argument, "--out can't go with --out-dir") }
    outputs.push(Output { content: :folder, path: folder.path(), label: "--out-dir" })
  } else if options.files.size > 1 {
    fail failure(:bad_argument, "several copies need --out-dir")
  }

  if options.adopt is some(file) {
    outputs.push(Output { content: :sheet, path: file.path(), label: "--adopt" })
  }

  for at, file in options.files { outputs.push(output_for(options, file, at)) }
  outputs
}

spec fn first_copy(options: Options) -> Int {
  (if options.out_dir is none { 0 } else { 1 }) + (if options.adopt is none { 0 } else { 1 })
}

fn output_for(options: Options, file: cli.File, at: Size) -> Output {
  content = Content.cleaned_copy(at)
  folder = options.out_dir else {
    label = if options.out is none { "standard output" } else { "--out" }
    return Output { content, path: options.out?.path(), label }
  }

  path = path_in(folder, file) else fail failure(:bad_argument, "{file.text()}: it's a folder")
  Output { content, path, label: "{path.display()} (from {file.text()})" }
}

// A link there is followed, as it is for --out, but the limits keep a save from leaving the folder.
fn path_in(folder: cli.File, file: cli.File) -> Path? {
  path: Path = "{folder.path()}/{try file.path().name()}"
  path.any_links()
}

spec fn place_for(options: Options, file: cli.File) -> Path? {
  if options.out_dir is some(folder) { path_in(folder, file) } else { options.out?.path() }
}

// Finds which file each output would be. No two may be the same.
fn locate(outputs: [Output]) -> Targets {
  claim if succeeds {
    every output in outputs { is_located(output, result) }
  }

  claim if succeeds {
    every at, output in outputs {
      every other in outputs[..at] { are_distinct(other, output) }
    }
  }

  var targets = Targets { makes_folders: outputs.any(output => output.content is :folder) }
  for at, output in outputs {
    invariant every done in outputs[..at] { is_located(done, targets) }

    invariant every index, done in outputs[..at] {
      every other in outputs[..index] { are_distinct(other, done) }
    }

    targets.add(output) catch io.Error(e) { fail unwritable(output, e) }
  }

  targets
}

// Two new names that differ only in case are left to is_saved_already.
spec fn are_distinct(one: Output, other: Output) -> Bool {
  are_apart(destination(one.path), destination(other.path))
    or identity.compare(destination(one.path), destination(other.path), _) returned :depends_on_case
}

spec fn is_located(output: Output, targets: Targets) -> Bool {
  any identity.identify(path, _) returned found {
    path == destination(output.path)
      and targets.marked(found.place).has(output)
      and targets.marked(found.file).has(output)
  }
}

fn Targets.add(edit self, output: Output) {
  claim if succeeds {
    any identity.identify(path, _) returned found {
      path == destination(output.path)
        and (every other in (old self).marked(found.place) { are_distinct(other, output) })
        and (every other in (old self).marked(found.file) { are_distinct(other, output) })
        and @marked(found.place).has(output)
        and @marked(found.file).has(output)
    }
  }

  claim every mark: Mark {
    every other in (old self).marked(mark) { @marked(mark).has(other) }
  }

  path = destination(output.path)
  found = identity.identify(path, @makes_folders)
  suspects = @suspects(found)
  for at, other in suspects {
    invariant every done in suspects[..at] { are_distinct(done, output) }

    if identity.compare(destination(other.path), path, @makes_folders) == :same {
      fail failure(:bad_argument, "{other.label} and {output.label} would be one file")
    }
  }

  @by_mark.get_or_insert(found.place, []).push(output)
  @by_mark.get_or_insert(found.file, []).push(output)
}

fn Targets.marked(self, mark: Mark) -> List<Output> { @by_mark.get(mark) else [] }

fn Targets.suspects(self, found: Identity) -> List<Output> {
  claim every output in @marked(found.place) { result.has(output) }
  claim every output in @marked(found.file) { result.has(output) }

  @marked(found.place) + @marked(found.file)
}

fn Targets.overwriter(self, input: Path) -> Output? {
  claim if succeeds and result is none { is_cleared(input, self) }

  suspects = @suspects(identity.identify(input, @makes_folders))
  for at, output in suspects {
    invariant every done in suspects[..at] { is_safe_from(input, done.path) }

    if output.path is none and io.stat(destination(none))?.kind != :file { continue }
    if identity.compare(input, destination(output.path), @makes_folders) != :apart { return output }
  }

  none
}

spec fn is_cleared(input: Path, targets: Targets) -> Bool {
  any identity.identify(path, _) returned found {
    path == input
      and (every output in targets.marked(found.place) { is_safe_from(input, output.path) })
      and (every output in targets.marked(found.file) { is_safe_from(input, output.path) })
  }
}

fn refuse_to_overwrite(culprit: Output?) {
  if culprit is some(output) {
    fail failure(:bad_argument, "{output.label} would overwrite an input")
  }
}

// Refuses the run if an output would now be another output, an input or the report's file.
fn check_again(inputs: [Path], outputs: [Output]) -> Targets {
  claim if succeeds {
    locate(outputs) returned _ and every output in outputs {
      spares_report(output.path) and every input in inputs { is_safe_from(input, output.path) }
    }
  }

  targets = locate(outputs)
  for at, input in inputs {
    invariant every done in inputs[..at] {
      every output in outputs { is_safe_from(done, output.path) }
    }

    // The input has been read, so it isn't to blame for a failure here.
    culprit = targets.overwriter(input) catch e {
      fail failure(:output_lost, "can't tell if an output is an input: {e.unquoted()}")
    }

    refuse_to_overwrite(culprit)
  }

  protect_report(outputs)
  targets
}

fn protect_report(outputs: [Output]) {
  claim if succeeds {
    every output in outputs { spares_report(output.path) }
  }

  for output in outputs {
    if output.path is some(file) and gets_messages(file) and not is_stream(file) {
      fail failure(:bad_argument, "{output.label} would overwrite the report")
    }
  }
}

// A disk that ignores case can take two new names for one file, which only shows once it's there.
fn is_saved_already(output: Output, earlier: [Output], targets: Targets) -> Bool {
  path = destination(output.path)
  file = identity.identify(path, false).file
  has_appeared =
    file.names.is_empty() and targets.marked(file).all(other => other.content != output.content)
  has_appeared
    and earlier.any(other => identity.have_one_file(path, destination(other.path)) == true)
}

fn unwritable(output: Output, error: io.Error) -> Failure {
  job = match output.content {
    :folder => "make the folder"
    :sheet => "write the new sheet"
    :cleaned_copy(_) => "write the cleaned copy"
  }

  failure(:output_lost, "can't {job}: {error.unquoted()}")
}

fn make(output: Output, cleaned: Cleaned) {
  match output.content {
    :folder => io.make_folders(destination(output.path))
    :sheet => deliver(output.path, cleaned.sheet)
    :cleaned_copy(at) => deliver(output.path, cleaned.texts[at])
  }
}

fn run(options: Options) {
  // The files that were named are cleaned, with just the settings that were asked for.
  claim before clean.clean(sheet, sources, settings) {
    sources.size == options.files.size
      and (every at, file in options.files {
        source = sources[at]
        source.name == file.text() and io.read_text(file.path(), _) returned source.text
      })
      and io.read_text(options.styles.path(), _) returned sheet
      and settings.snap == options.snap
      and settings.adopts == (options.adopt is not none)
      and settings.suggest_at == options.suggest_at
      and settings.tolerance == Tolerance { size: options.size_within, color: options.color_within }
  }

  // What's written is the cleaned copies and the new sheet, each to its own place.
  claim before deliver(out, text) {
    any clean.clean(_, _, _) returned cleaned {
      (options.adopt is some(sheet) and out == sheet.path() and text == cleaned.sheet)
        or any at, file in options.files {
          out == place_for(options, file) and text == cleaned.texts[at]
        }
    }
  }

  claim before io.make_folders(folder, _) { options.out_dir?.path() == folder }

  // Nothing is saved until all the outputs have been found to be different files.
  claim before make(_, _) {
    any list_outputs(_) returned outputs {
      after clean.clean(_, _, _) returned _ { locate(outputs) returned _ }
    }
  }

  // The new sheet goes first, and nothing follows a save that failed.
  claim before deliver(out, _) {
    deliver never failed _
      and (if options.adopt is some(sheet) {
        out == sheet.path() or deliver(sheet.path(), _) returned _
      })
  }

  // There's no success unless everything was written, and the report too.
  claim if succeeds {
    any clean.clean(_, _, _) returned cleaned {
      (any Stderr.write(bytes) returned :done { bytes == cleaned.report.bytes + ['\n'] })
        and (if options.adopt is some(sheet) { deliver(sheet.path(), cleaned.sheet) returned _ })
        and every at, file in options.files {
          deliver(place_for(options, file), cleaned.texts[at]) returned _
        }
    }
  }

  // Nothing else is printed where the cleaned copy goes.
  claim never uses Stdout except [deliver]
  claim deliver.calls.size <= options.files.size + if options.adopt is none { 0 } else { 1 }

  // main blames an io.Error on the inputs, so nothing else may fail with one.
  claim if fails io.Error(_) { io.read_text failed _ }

  outputs = list_outputs(options)
  inputs = [options.styles.path()] + options.files.map(file => file.path())

  // Reading may be slow, and a save may replace a link, so every path is looked at first. But an
  // input that can't be read is complained of for that, and so is one that can't be examined.
  originals = inputs.filter_map(input => some(identity.without_links(input)) catch _ { none })
  at_start = locate(outputs) catch e {
    _ = io.read_text(options.styles.path())
    fail e
  }

  culprits = inputs.map(input => at_start.overwriter(input) catch _ { none })
  sheet_text = io.read_text(options.styles.path())
  refuse_to_overwrite(culprits[0])

  var sources = List<Source>()
  for at, file in options.files {
    invariant sources.size == at and every index, source in sources {
      source.name == options.files[index].text()
        and io.read_text(options.files[index].path(), _) returned source.text
    }

    invariant every io.read_text(input, _) returned _ { inputs.has(input) }

    sources.push(Source { name: file.text(), text: io.read_text(file.path()) })
    refuse_to_overwrite(culprits[at + 1])
  }

  protect_report(outputs)

  tolerance = Tolerance { size: options.size_within, color: options.color_within }
  settings = clean.Settings {
    tolerance,
    snap: options.snap,
    suggest_at: options.suggest_at,
    adopts: options.adopt is not none,
  }

  cleaned = clean.clean(sheet_text, sources, settings) catch e {
    fail failure(:bad_content, match e {
      sheet_reader.SheetError { line, message } => "{options.styles.text()}:{line}: {message}"
      clean.BadCopy { name, mistake } => "{name}:{mistake.line}:{mistake.column}: {mistake.message}"
    })
  }

  // A link may have appeared by now.
  targets = check_again(inputs + originals, outputs)

  for at, output in outputs {
    invariant deliver.calls.size <= max(0, at - (if options.out_dir is none { 0 } else { 1 }))
    invariant every done in outputs[..at] {
      match done.content {
        :folder => true
        :sheet => deliver(done.path, cleaned.sheet) returned _
        :cleaned_copy(index) => deliver(done.path, cleaned.texts[index]) returned _
      }
    }

    is_taken = is_saved_already(output, outputs[..at], targets) catch e {
      fail unwritable(output, e)
    }

    if is_taken {
      fail failure(:output_lost, "{output.label} would overwrite an earlier output")
    }

    make(output, cleaned) catch e { fail unwritable(output, e) }
  }

  prove if options.adopt is some(sheet) { deliver(sheet.path(), cleaned.sheet) returned _ }
  prove every at, file in options.files {
    outputs[first_copy(options) + at].content is :cleaned_copy(index)
      and index == at
      and outputs[first_copy(options) + at].path == place_for(options, file)
  }

  prove every at, file in options.files {
    deliver(place_for(options, file), cleaned.texts[at]) returned _
  }

  // io.print_error would ignore a failed write. The names in a report are already safe to print.
  if Stderr.write(cleaned.report + "\n") is :failed(reason) {
    fail failure(:output_lost, "can't write the report: {reason}")
  }
}

fn report_error(problem: Problem, message: Str) -> u8 {
  io.report(problem.exit_code, "styleclean: {system.unquoted_line(message)}")
}

pub fn main() -> u8 {
  // A run that failed never passes for a success.
  claim if run failed _ { result != 0 }

  options = cli.read<Options>("styleclean", reject_repeats: true) catch e { return cli.report(e) }

  // Even a complaint would damage the input.
  if gets_messages(options.styles.path()) { return Problem.bad_argument.exit_code }
  for at, file in options.files {
    invariant every done in options.files[..at] { is_clear_of_messages(done.path()) }

    if gets_messages(file.path()) { return Problem.bad_argument.exit_code }
  }

  run(options) catch e {
    return match e {
      Failure(stop) => report_error(stop.problem, stop.message)
      io.Error(unreadable) => report_error(:bad_argument, "{unreadable.unquoted()}")
    }
  }

  0
}
