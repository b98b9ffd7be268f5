// The command: the steps of a run, and the claims about all that it reads and writes.
import cli
import io
import system
import unix { Stderr }
import ./clean { Cleaned, Settings, Source }
import ./command_line { Options }
import ./failures { Failure, Problem, failure }
import ./file_rules
import ./overwrite_guard { Survey }
import ./plan
import ./saving
import ./sheet_reader
import ./stderr_guard

fn run(options: Options) {
  // The files that were named are cleaned, with just the settings that were asked for.
  claim before clean.clean(sheet, sources, settings) {
    file_rules.is_job_as_given(options, sheet, sources, settings)
  }

  // What's written is the cleaned copies and the new sheet, each to its own place.
  claim before saving.deliver(out, text) { file_rules.is_asked_for(options, out, text) }

  claim before io.make_folders(folder, _) { options.out_dir?.path() == folder }

  // Nothing is saved until all the outputs have been found to be different files.
  claim before saving.make(_, _) {
    any plan.list_outputs(_) returned outputs {
      after clean.clean(_, _, _) returned _ { overwrite_guard.locate(outputs) returned _ }
    }
  }

  // The new sheet goes first, and nothing follows a save that failed.
  claim before saving.deliver(out, _) {
    saving.deliver never failed _
      and (if options.adopt is some(sheet) {
        out == sheet.path() or saving.deliver(sheet.path(), _) returned _
      })
  }

  // There's no success unless everything was written, and the report too.
  claim if succeeds { file_rules.all_was_written(options) }

  // Nothing else is printed where the cleaned copy goes.
  claim never uses Stdout except [saving.deliver]
  claim saving.deliver.calls.size <= options.files.size + if options.adopt is none { 0 } else { 1 }

  // main blames an io.Error on the inputs, so nothing else may fail with one.
  claim if fails io.Error(_) { io.read_text failed _ }

  outputs = plan.list_outputs(options)
  inputs = options.inputs().map(file => file.path())

  // Reading may be slow, and an editor may replace a link, so every path is looked at first.
  originals = overwrite_guard.originals(inputs)
  at_start = overwrite_guard.survey(inputs, outputs)
  sources = read_all(options.inputs(), at_start)
  stderr_guard.protect_report(outputs)

  cleaned = clean_or_complain(sheet: sources[0], copies: sources[1..], settings: options.settings())

  // A link may have appeared by now.
  targets = overwrite_guard.survey(inputs + originals, outputs).approve()
  stderr_guard.protect_report(outputs)

  saving.save_all(targets, cleaned)
  saving.write_report(cleaned.report)
}

// An input that can't be read is complained of for that, before anything that the survey found.
fn read_all(files: [cli.File], survey: Survey) -> List<Source> {
  claim if succeeds {
    result.size == files.size and every at, file in files { file_rules.was_read(file, result[at]) }
  }

  claim every io.read_text(path, _) returned _ { files.any(file => file.path() == path) }

  var sources = List<Source>()
  for at, file in files {
    sources.push(Source { name: file.text(), text: io.read_text(file.path()) })
    survey.refuse_known_harm(at)
  }

  sources
}

fn clean_or_complain(sheet: Source, copies: [Source], settings: Settings) -> Cleaned {
  clean.clean(sheet.text, copies, settings) catch e {
    fail failure(:bad_content, match e {
      sheet_reader.SheetError { line, message } => "{sheet.name}:{line}: {message}"
      clean.BadCopy { name, mistake } => "{name}:{mistake.line}:{mistake.column}: {mistake.message}"
    })
  }
}

fn report_error(problem: Problem, message: Str) -> u8 {
  io.report(problem.exit_code, "styleclean: {system.unquoted_line(message)}")
}

pub fn main() -> u8 {
  // A run that failed never passes for a success.
  claim if run failed _ { result != 0 }

  options = cli.read<Options>("styleclean", reject_repeats: true) catch e { return cli.report(e) }

  // Even a complaint would damage the input.
  if stderr_guard.any_gets_messages(options.inputs()) { return Problem.bad_argument.exit_code }

  run(options) catch e {
    return match e {
      Failure(stop) => report_error(stop.problem, stop.message)
      io.Error(unreadable) => report_error(:bad_argument, "{unreadable.unquoted()}")
    }
  }

  0
}

// The only files that are ever written are the outputs, which save_or_print writes all or nothing.
claim never uses files except [files.read, saving.deliver, io.make_folders]

// Bad input saves nothing, not even the folder.
claim before saving.deliver(_, _) { clean.clean returned _ }
claim before io.make_folders(_, _) { clean.clean returned _ }

// The output has been found not to be any file that was read. Files can change during a run, so
// only what was found after the cleaning counts.
claim before saving.deliver(out, _) {
  every io.read_text(input, _) returned _ {
    after clean.clean(_, _, _) returned _ { file_rules.spares_input(out, input) }
  }
}

// Nothing goes to standard error until it's been found not to be an input, unless the command line
// can't be understood.
claim never uses Log except [cli.report, io.report, Stderr.write]
claim before cli.report(_) { cli.read<Options> never returned _ }
claim before io.report(_, _) { file_rules.inputs_are_clear_of_messages() }
claim before Stderr.write(_) { file_rules.inputs_are_clear_of_messages() }

// Nor is anything saved over the file that the report goes to.
claim before saving.deliver(out, _) {
  after clean.clean(_, _, _) returned _ { file_rules.spares_report(out) }
}
