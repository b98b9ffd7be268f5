// Keeps an output from overwriting an input, or another output.
import io
import ./failures { failure }
import ./file_rules
import ./identity { View }
import ./plan { Output, destination }
import ./stderr_guard

// The outputs, and where each of them led. They have the same positions in the index.
pub type Targets { outputs: [Output], view: View, index: identity.Index }

// Finds which file each output would be. No two may be the same.
pub fn locate(outputs: [Output]) -> Targets {
  claim if succeeds {
    result.outputs == outputs and are_indexed(outputs, result.index)
  }

  claim if succeeds {
    every at, output in outputs {
      every other in outputs[..at] { file_rules.differ_if_case_matters(other, output) }
    }
  }

  makes_folder = outputs.any(output => output.content is :folder)
  view: View = if makes_folder { :once_folders_are_made } else { :as_things_are }
  var index = identity.Index()
  for at, output in outputs {
    invariant are_indexed(outputs[..at], index)
    invariant every position, done in outputs[..at] {
      every other in outputs[..position] { file_rules.differ_if_case_matters(other, done) }
    }

    found = identify_unique(output, outputs[..at], index, view) catch io.Error(e) {
      fail plan.unwritable(output, e)
    }

    index.add(found)
  }

  Targets { outputs, view, index }
}

spec fn are_indexed(outputs: [Output], index: identity.Index) -> Bool {
  index.identities.size == outputs.size and every at, output in outputs {
    any identity.identify(path, _) returned found {
      path == destination(output.path) and found == index.identities[at]
    }
  }
}

// Refuses an output that would be the same file as an earlier one. The index has just those.
fn identify_unique(
  output: Output,
  earlier: [Output],
  index: identity.Index,
  view: View,
) -> identity.Identity {
  proved require index.identities.size == earlier.size

  claim if succeeds {
    (any identity.identify(path, _) returned found {
      path == destination(output.path) and found == result
    })
      and every at, known in index.identities {
        if known.resembles(result) { file_rules.differ_if_case_matters(earlier[at], output) }
      }
  }

  path = destination(output.path)
  found = identity.identify(path, view)
  suspects = index.lookalikes(found)
  for tried, at in suspects {
    invariant every done in suspects[..tried] {
      done < earlier.size and file_rules.differ_if_case_matters(earlier[done], output)
    }

    if identity.compare(destination(earlier[at].path), path, view) == :same {
      fail failure(:bad_argument, "{earlier[at].label} and {output.label} would be one file")
    }
  }

  found
}

// The output that would overwrite this input, if there's one.
pub fn Targets.overwriter(self, input: Path) -> Output? {
  claim if succeeds and result is none {
    any identity.identify(path, _) returned found {
      path == input and every at, known in @index.identities {
        if known.resembles(found) {
          at < @outputs.size and file_rules.spares_input(@outputs[at].path, input)
        }
      }
    }
  }

  suspects = @index.lookalikes(identity.identify(input, @view))
  for tried, at in suspects {
    invariant every done in suspects[..tried] {
      done < @outputs.size and file_rules.spares_input(@outputs[done].path, input)
    }

    output = @outputs[at]
    if output.path is none and io.stat(destination(none))?.kind != :file { continue }
    if identity.compare(input, destination(output.path), @view) != :apart { return output }
  }

  none
}

pub fn refuse_to_overwrite(culprit: Output?) {
  if culprit is some(output) {
    fail failure(:bad_argument, "{output.label} would overwrite an input")
  }
}

// Refuses the run if an output would now be another output, an input or the report's file.
pub fn check_again(inputs: [Path], outputs: [Output]) -> Targets {
  claim if succeeds {
    locate(outputs) returned _ and every output in outputs {
      file_rules.spares_report(output.path)
        and every input in inputs { file_rules.spares_input(output.path, input) }
    }
  }

  targets = locate(outputs)
  for at, input in inputs {
    invariant every done in inputs[..at] {
      every output in outputs { file_rules.spares_input(output.path, done) }
    }

    // The input has been read, so it isn't to blame for a failure here.
    culprit = targets.overwriter(input) catch e {
      fail failure(:output_lost, "can't tell if an output is an input: {e.unquoted()}")
    }

    refuse_to_overwrite(culprit)
  }

  stderr_guard.protect_report(outputs)
  targets
}

// Call this just before the output at this position is saved. A disk that ignores case can take two
// new names for one file, which only shows once the first of them has been saved.
pub fn Targets.protect_earlier_outputs(self, at: Size) {
  output = @outputs[at]
  is_taken = @is_saved_already(at) catch e { fail plan.unwritable(output, e) }
  if is_taken {
    fail failure(:output_lost, "{output.label} would overwrite an earlier output")
  }
}

fn Targets.is_saved_already(self, at: Size) -> Bool {
  path = destination(@outputs[at].path)

  // `locate` has dealt with any file that was there at the time. Comparing that with every earlier
  // output again would make a large campaign very slow to redo.
  now = identity.identify(path, :as_things_are)
  if not now.has_new_file_since(@index.identities[at]) { return false }
  @outputs[..at].any(other => identity.compare_files(path, destination(other.path)) == :same_file)
}
