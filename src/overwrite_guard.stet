// Keeps an output from overwriting an input, or another output.
import io
import ./failures { failure }
import ./file_rules
import ./identity { Identity, Mark }
import ./plan { Output, destination }
import ./stderr_guard

// The outputs, each listed under the marks that its path had.
pub type Targets { makes_folders: Bool, by_mark: Map<Mark, List<Output>> = Map() }

// Finds which file each output would be. No two may be the same.
pub fn locate(outputs: [Output]) -> Targets {
  claim if succeeds {
    every output in outputs { is_located(output, result) }
  }

  claim if succeeds {
    every at, output in outputs {
      every other in outputs[..at] { file_rules.differ_if_case_matters(other, output) }
    }
  }

  var targets = Targets { makes_folders: outputs.any(output => output.content is :folder) }
  for at, output in outputs {
    invariant every done in outputs[..at] { is_located(done, targets) }

    invariant every index, done in outputs[..at] {
      every other in outputs[..index] { file_rules.differ_if_case_matters(other, done) }
    }

    targets.add(output) catch io.Error(e) { fail plan.unwritable(output, e) }
  }

  targets
}

spec fn is_located(output: Output, targets: Targets) -> Bool {
  any identity.identify(path, _) returned found {
    path == destination(output.path)
      and targets.marked(found.place).has(output)
      and targets.marked(found.file).has(output)
  }
}

fn Targets.add(edit self, output: Output) {
  claim if succeeds {
    any identity.identify(path, _) returned found {
      path == destination(output.path)
        and (every other in (old self).marked(found.place) {
          file_rules.differ_if_case_matters(other, output)
        })
        and (every other in (old self).marked(found.file) {
          file_rules.differ_if_case_matters(other, output)
        })
        and @marked(found.place).has(output)
        and @marked(found.file).has(output)
    }
  }

  claim every mark: Mark {
    every other in (old self).marked(mark) { @marked(mark).has(other) }
  }

  path = destination(output.path)
  found = identity.identify(path, @makes_folders)
  suspects = @suspects(found)
  for at, other in suspects {
    invariant every done in suspects[..at] { file_rules.differ_if_case_matters(done, output) }

    if identity.compare(destination(other.path), path, @makes_folders) == :same {
      fail failure(:bad_argument, "{other.label} and {output.label} would be one file")
    }
  }

  @by_mark.get_or_insert(found.place, []).push(output)
  @by_mark.get_or_insert(found.file, []).push(output)
}

fn Targets.marked(self, mark: Mark) -> List<Output> { @by_mark.get(mark) else [] }

fn Targets.suspects(self, found: Identity) -> List<Output> {
  claim every output in @marked(found.place) { result.has(output) }
  claim every output in @marked(found.file) { result.has(output) }

  @marked(found.place) + @marked(found.file)
}

pub fn Targets.overwriter(self, input: Path) -> Output? {
  claim if succeeds and result is none { is_cleared(input, self) }

  suspects = @suspects(identity.identify(input, @makes_folders))
  for at, output in suspects {
    invariant every done in suspects[..at] { file_rules.spares_input(done.path, input) }

    if output.path is none and io.stat(destination(none))?.kind != :file { continue }
    if identity.compare(input, destination(output.path), @makes_folders) != :apart { return output }
  }

  none
}

spec fn is_cleared(input: Path, targets: Targets) -> Bool {
  any identity.identify(path, _) returned found {
    path == input
      and (every output in targets.marked(found.place) {
        file_rules.spares_input(output.path, input)
      })
      and (every output in targets.marked(found.file) {
        file_rules.spares_input(output.path, input)
      })
  }
}

pub fn refuse_to_overwrite(culprit: Output?) {
  if culprit is some(output) {
    fail failure(:bad_argument, "{output.label} would overwrite an input")
  }
}

// Refuses the run if an output would now be another output, an input or the report's file.
pub fn check_again(inputs: [Path], outputs: [Output]) -> Targets {
  claim if succeeds {
    locate(outputs) returned _ and every output in outputs {
      file_rules.spares_report(output.path)
        and every input in inputs { file_rules.spares_input(output.path, input) }
    }
  }

  targets = locate(outputs)
  for at, input in inputs {
    invariant every done in inputs[..at] {
      every output in outputs { file_rules.spares_input(output.path, done) }
    }

    // The input has been read, so it isn't to blame for a failure here.
    culprit = targets.overwriter(input) catch e {
      fail failure(:output_lost, "can't tell if an output is an input: {e.unquoted()}")
    }

    refuse_to_overwrite(culprit)
  }

  stderr_guard.protect_report(outputs)
  targets
}

// A disk that ignores case can take two new names for one file, which only shows once it's there.
pub fn is_saved_already(output: Output, earlier: [Output], targets: Targets) -> Bool {
  path = destination(output.path)
  file = identity.identify(path, false).file
  has_appeared =
    file.names.is_empty() and targets.marked(file).all(other => other.content != output.content)
  has_appeared
    and earlier.any(other => identity.have_one_file(path, destination(other.path)) == true)
}
