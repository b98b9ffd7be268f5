// What a run is to make or write, and where. This only goes by the options, and not by the disk.
import cli
import io
import ./command_line { Options }
import ./failures { Failure, failure }

// Something that a run makes or writes. `path` is none for standard output, and `label` is what a
// refusal calls it.
pub data Output { content: Content, path: Path?, label: Text }
pub type Content = folder | sheet | cleaned_copy(Size)

pub fn destination(out: Path?) -> Path { out else "/dev/stdout" }

// Lists the outputs in the order that they're made. The folder is first, since the sheet may go in
// it.
pub fn list_outputs(options: Options) -> List<Output> {
  claim if succeeds {
    first = first_copy(options)
    result.size == first + options.files.size
      and (if options.out_dir is some(folder) {
        result[0].content is :folder and result[0].path == folder.path()
      })
      and (if options.adopt is some(sheet) {
        result[first - 1].content is :sheet and result[first - 1].path == sheet.path()
      })
      and every at in first..result.size {
        result[at].content is :cleaned_copy(index)
          and index == at - first
          and result[at].path == place_for(options, options.files[index])
      }
  }

  // No copy is left out.
  claim if succeeds {
    every at, file in options.files {
      any output in result {
        output.content is :cleaned_copy(index)
          and index == at
          and output.path == place_for(options, file)
      }
    }
  }

  var outputs = List<Output>()
  if options.out_dir is some(folder) {
    if options.out is not none { fail failure(:bad_argument, "--out can't go with --out-dir") }
    outputs.push(Output { content: :folder, path: folder.path(), label: "--out-dir" })
  } else if options.files.size > 1 {
    fail failure(:bad_argument, "several copies need --out-dir")
  }

  if options.adopt is some(file) {
    outputs.push(Output { content: :sheet, path: file.path(), label: "--adopt" })
  }

  for at, file in options.files { outputs.push(output_for(options, file, at)) }

  outputs
}

spec fn first_copy(options: Options) -> Int {
  (if options.out_dir is none { 0 } else { 1 }) + (if options.adopt is none { 0 } else { 1 })
}

fn output_for(options: Options, file: cli.File, at: Size) -> Output {
  content = Content.cleaned_copy(at)
  folder = options.out_dir else {
    label = if options.out is none { "standard output" } else { "--out" }
    return Output { content, path: options.out?.path(), label }
  }

  path = path_in(folder, file) else fail failure(:bad_argument, "{file.text()}: it's a folder")
  Output { content, path, label: "{path.display()} (from {file.text()})" }
}

// A link there is followed, as it is for --out, but the limits keep a save from leaving the folder.
fn path_in(folder: cli.File, file: cli.File) -> Path? {
  path: Path = "{folder.path()}/{try file.path().name()}"
  path.any_links()
}

pub spec fn place_for(options: Options, file: cli.File) -> Path? {
  if options.out_dir is some(folder) { path_in(folder, file) } else { options.out?.path() }
}

pub fn unwritable(output: Output, error: io.Error) -> Failure {
  job = match output.content {
    :folder => "make the folder"
    :sheet => "write the new sheet"
    :cleaned_copy(_) => "write the cleaned copy"
  }

  failure(:output_lost, "can't {job}: {error.unquoted()}")
}
