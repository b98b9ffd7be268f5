// The command: reads the arguments and the files, and writes the outputs and the report.
import cli
import io
import system
import unix { Stderr }
import ./clean { Source }
import ./command_line { Options }
import ./failures { Failure, Problem, failure }
import ./file_rules
import ./identity
import ./near { Tolerance }
import ./overwrite_guard
import ./plan
import ./saving { deliver }
import ./sheet_reader
import ./stderr_guard

// The only files that are ever written are the outputs, which save_or_print writes all or nothing.
claim never uses files except [files.read, deliver, io.make_folders]

// Bad input saves nothing, not even the folder.
claim before deliver(_, _) { clean.clean returned _ }
claim before io.make_folders(_, _) { clean.clean returned _ }

// The output has been found not to be any file that was read. Files can change during a run, so
// only what was found after the cleaning counts.
claim before deliver(out, _) {
  every io.read_text(input, _) returned _ {
    after clean.clean(_, _, _) returned _ { file_rules.spares_input(out, input) }
  }
}

// Nothing goes to standard error until it's been found not to be an input, unless the command line
// can't be understood.
claim never uses Log except [cli.report, io.report, Stderr.write]
claim before cli.report(_) { cli.read<Options> never returned _ }
claim before io.report(_, _) { file_rules.inputs_are_clear_of_messages() }
claim before Stderr.write(_) { file_rules.inputs_are_clear_of_messages() }

// Nor is anything saved over the file that the report goes to.
claim before deliver(out, _) {
  after clean.clean(_, _, _) returned _ { file_rules.spares_report(out) }
}

fn run(options: Options) {
  // The files that were named are cleaned, with just the settings that were asked for.
  claim before clean.clean(sheet, sources, settings) {
    sources.size == options.files.size
      and (every at, file in options.files {
        source = sources[at]
        source.name == file.text() and io.read_text(file.path(), _) returned source.text
      })
      and io.read_text(options.styles.path(), _) returned sheet
      and settings.snap == options.snap
      and settings.adopts == (options.adopt is not none)
      and settings.suggest_at == options.suggest_at
      and settings.tolerance == Tolerance { size: options.size_within, color: options.color_within }
  }

  // What's written is the cleaned copies and the new sheet, each to its own place.
  claim before deliver(out, text) {
    any clean.clean(_, _, _) returned cleaned {
      (options.adopt is some(sheet) and out == sheet.path() and text == cleaned.sheet)
        or any at, file in options.files {
          out == plan.place_for(options, file) and text == cleaned.texts[at]
        }
    }
  }

  claim before io.make_folders(folder, _) { options.out_dir?.path() == folder }

  // Nothing is saved until all the outputs have been found to be different files.
  claim before saving.make(_, _) {
    any plan.list_outputs(_) returned outputs {
      after clean.clean(_, _, _) returned _ { overwrite_guard.locate(outputs) returned _ }
    }
  }

  // The new sheet goes first, and nothing follows a save that failed.
  claim before deliver(out, _) {
    deliver never failed _
      and (if options.adopt is some(sheet) {
        out == sheet.path() or deliver(sheet.path(), _) returned _
      })
  }

  // There's no success unless everything was written, and the report too.
  claim if succeeds {
    any clean.clean(_, _, _) returned cleaned {
      (any Stderr.write(bytes) returned :done { bytes == cleaned.report.bytes + ['\n'] })
        and (if options.adopt is some(sheet) { deliver(sheet.path(), cleaned.sheet) returned _ })
        and every at, file in options.files {
          deliver(plan.place_for(options, file), cleaned.texts[at]) returned _
        }
    }
  }

  // Nothing else is printed where the cleaned copy goes.
  claim never uses Stdout except [deliver]
  claim deliver.calls.size <= options.files.size + if options.adopt is none { 0 } else { 1 }

  // main blames an io.Error on the inputs, so nothing else may fail with one.
  claim if fails io.Error(_) { io.read_text failed _ }

  outputs = plan.list_outputs(options)
  inputs = [options.styles.path()] + options.files.map(file => file.path())

  // Reading may be slow, and a save may replace a link, so every path is looked at first. But an
  // input that can't be read is complained of for that, and so is one that can't be examined.
  originals = inputs.filter_map(input => some(identity.without_links(input)) catch _ { none })
  at_start = overwrite_guard.locate(outputs) catch e {
    _ = io.read_text(options.styles.path())
    fail e
  }

  culprits = inputs.map(input => at_start.overwriter(input) catch _ { none })
  sheet_text = io.read_text(options.styles.path())
  overwrite_guard.refuse_to_overwrite(culprits[0])

  var sources = List<Source>()
  for at, file in options.files {
    invariant sources.size == at and every index, source in sources {
      source.name == options.files[index].text()
        and io.read_text(options.files[index].path(), _) returned source.text
    }

    invariant every io.read_text(input, _) returned _ { inputs.has(input) }

    sources.push(Source { name: file.text(), text: io.read_text(file.path()) })
    overwrite_guard.refuse_to_overwrite(culprits[at + 1])
  }

  stderr_guard.protect_report(outputs)

  tolerance = Tolerance { size: options.size_within, color: options.color_within }
  settings = clean.Settings {
    tolerance,
    snap: options.snap,
    suggest_at: options.suggest_at,
    adopts: options.adopt is not none,
  }

  cleaned = clean.clean(sheet_text, sources, settings) catch e {
    fail failure(:bad_content, match e {
      sheet_reader.SheetError { line, message } => "{options.styles.text()}:{line}: {message}"
      clean.BadCopy { name, mistake } => "{name}:{mistake.line}:{mistake.column}: {mistake.message}"
    })
  }

  // A link may have appeared by now.
  targets = overwrite_guard.check_again(inputs + originals, outputs)

  for at, output in outputs {
    invariant deliver.calls.size <= max(0, at - (if options.out_dir is none { 0 } else { 1 }))
    invariant every done in outputs[..at] {
      match done.content {
        :folder => true
        :sheet => deliver(done.path, cleaned.sheet) returned _
        :cleaned_copy(index) => deliver(done.path, cleaned.texts[index]) returned _
      }
    }

    targets.protect_earlier_outputs(at)
    saving.make(output, cleaned) catch e { fail plan.unwritable(output, e) }
  }

  prove if options.adopt is some(sheet) { deliver(sheet.path(), cleaned.sheet) returned _ }
  prove every at, file in options.files {
    outputs[plan.first_copy(options) + at].content is :cleaned_copy(index)
      and index == at
      and outputs[plan.first_copy(options) + at].path == plan.place_for(options, file)
  }

  prove every at, file in options.files {
    deliver(plan.place_for(options, file), cleaned.texts[at]) returned _
  }

  // io.print_error would ignore a failed write. The names in a report are already safe to print.
  if Stderr.write(cleaned.report + "\n") is :failed(reason) {
    fail failure(:output_lost, "can't write the report: {reason}")
  }
}

fn report_error(problem: Problem, message: Str) -> u8 {
  io.report(problem.exit_code, "styleclean: {system.unquoted_line(message)}")
}

pub fn main() -> u8 {
  // A run that failed never passes for a success.
  claim if run failed _ { result != 0 }

  options = cli.read<Options>("styleclean", reject_repeats: true) catch e { return cli.report(e) }

  // Even a complaint would damage the input.
  if stderr_guard.gets_messages(options.styles.path()) { return Problem.bad_argument.exit_code }
  for at, file in options.files {
    invariant every done in options.files[..at] { file_rules.is_clear_of_messages(done.path()) }

    if stderr_guard.gets_messages(file.path()) { return Problem.bad_argument.exit_code }
  }

  run(options) catch e {
    return match e {
      Failure(stop) => report_error(stop.problem, stop.message)
      io.Error(unreadable) => report_error(:bad_argument, "{unreadable.unquoted()}")
    }
  }

  0
}
