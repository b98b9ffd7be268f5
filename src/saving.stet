// Makes and writes the outputs, and then the report.
import io
import unix { Stderr }
import ./clean { Cleaned }
import ./failures { failure }
import ./overwrite_guard { Targets }
import ./plan { Output, destination }

// Saves the outputs in order, and stops at the first that fails.
pub fn save_all(targets: Targets, cleaned: Cleaned) {
  claim if succeeds {
    every output in targets.outputs { is_delivered(output, cleaned) }
  }

  claim deliver.calls.size <= most_deliveries(targets.outputs)

  for at, output in targets.outputs {
    invariant every done in targets.outputs[..at] { is_delivered(done, cleaned) }
    invariant deliver.calls.size <= most_deliveries(targets.outputs[..at])

    targets.protect_earlier_outputs(at)
    make(output, cleaned) catch e { fail plan.unwritable(output, e) }
  }
}

spec fn most_deliveries(outputs: [Output]) -> Int {
  if outputs.size > 0 and outputs[0].content is :folder { outputs.size - 1 } else { outputs.size }
}

spec fn is_delivered(output: Output, cleaned: Cleaned) -> Bool {
  match output.content {
    :folder => true
    :sheet => deliver(output.path, cleaned.sheet) returned _
    :cleaned_copy(at) =>
      at < cleaned.texts.size and deliver(output.path, cleaned.texts[at]) returned _
  }
}

fn make(output: Output, cleaned: Cleaned) {
  match output.content {
    :folder => io.make_folders(destination(output.path))
    :sheet => deliver(output.path, cleaned.sheet)
    :cleaned_copy(at) => deliver(output.path, cleaned.texts[at])
  }
}

fn deliver(out: Path?, text: Str) {
  claim never uses files except [io.save_or_print]
  claim io.save_or_print.calls.size == 1
  claim before io.save_or_print(target, _) { target == out }
  claim if succeeds and out is none { io.printed() == text.bytes }

  io.save_or_print(out, add => add(text))
}

pub fn write_report(report: Str) {
  // io.print_error would ignore a failed write. The names in a report are already safe to print.
  if Stderr.write(report + "\n") is :failed(reason) {
    fail failure(:output_lost, "can't write the report: {reason}")
  }
}
