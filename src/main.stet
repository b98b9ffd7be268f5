// The command: reads the arguments and the files, and writes the cleaned copy and the report.
import cli
import io
import system
import ./clean
import ./sheet_reader

// Replaces manual formatting in tagged copy with named styles, without changing how it looks.
data Options {
  file: cli.File,    // the tagged copy
  styles: cli.File,  // the house style sheet
  out: cli.File?,    // save the cleaned copy here instead of printing it
}

Options is cli.Cli {
  file as "COPY", styles as "-s --styles SHEET", out as "-o --out FILE"
}

table Problem  | exit_code: u8 {
  bad_content  | 1
  bad_argument | 2
  output_lost  | 3
}

type Failure { problem: Problem, message: Text }

fn failure(problem: Problem, message: Str) -> Failure { Failure { problem, message } }

fn read_input(input: Path, out: Path?) -> Text {
  if out is some(path) and io.is_same_file(input, path) {
    fail failure(:bad_argument, "--out would overwrite an input")
  }

  io.read_text(input)
}

fn run(options: Options) {
  out = options.out?.path()
  sheet_text = read_input(options.styles.path(), out)
  copy_text = read_input(options.file.path(), out)

  house = sheet_reader.parse(sheet_text) catch e {
    fail failure(:bad_content, "{options.styles.text()}:{e.line}: {e.message}")
  }

  cleaned = clean.clean(house, copy_text) catch e {
    fail failure(:bad_content, "{options.file.text()}:{e.line}:{e.column}: {e.message}")
  }

  io.save_or_print(out, add => add(cleaned.text)) catch e {
    fail failure(:output_lost, "can't write the cleaned copy: {e.unquoted()}")
  }

  io.print_error(cleaned.report)
}

fn report_error(problem: Problem, message: Str) -> u8 {
  io.report(problem.exit_code, "styleclean: {system.unquoted_line(message)}")
}

fn main() -> u8 {
  options = cli.read<Options>("styleclean") catch e { return cli.report(e) }
  run(options) catch e {
    return match e {
      Failure(stop) => report_error(stop.problem, stop.message)
      io.Error(unreadable) => report_error(:bad_argument, "{unreadable.unquoted()}")
    }
  }

  0
}
