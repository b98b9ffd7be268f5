// Makes and writes the outputs.
import io
import ./clean { Cleaned }
import ./plan { Output, destination }

pub fn make(output: Output, cleaned: Cleaned) {
  match output.content {
    :folder => io.make_folders(destination(output.path))
    :sheet => deliver(output.path, cleaned.sheet)
    :cleaned_copy(at) => deliver(output.path, cleaned.texts[at])
  }
}

pub fn deliver(out: Path?, text: Str) {
  claim never uses files except [io.save_or_print]
  claim io.save_or_print.calls.size == 1
  claim before io.save_or_print(target, _) { target == out }
  claim if succeeds and out is none { io.printed() == text.bytes }

  io.save_or_print(out, add => add(text))
}
