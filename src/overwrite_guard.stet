// Keeps an output from overwriting an input, or another output.
import io
import ./failures { Failure, failure }
import ./file_rules
import ./identity { View }
import ./plan { Output, destination }

// What the paths showed at one moment. A run takes one survey before it reads, and another before
// it saves. A survey holds its complaints back, so that the run can make them in the right order.
pub type Survey = bad_outputs(Failure) | located(Targets, findings: List<Finding>)

// What would become of one input.
pub type Finding = safe | overwritten(Failure) | unknown(Failure)

// The outputs, and where each of them led. They have the same positions in the index.
pub type Targets { pub readonly outputs: [Output], view: View, index: identity.Index }

// The places that the inputs' links lead to now. They stay guarded even if an editor's save
// replaces a link. An input that can't be followed is left out, and is complained of when it's
// read.
pub fn originals(inputs: [Path]) -> List<Path> {
  inputs.filter_map(input => some(identity.without_links(input)) catch _ { none })
}

pub fn survey(inputs: [Path], outputs: [Output]) -> Survey {
  claim if result is :located(targets, findings) {
    targets.outputs == outputs
      and locate(outputs) returned _
      and findings.size == inputs.size
      and every at, input in inputs {
        if findings[at] is :safe { all_spare(outputs, input) }
      }
  }

  targets = locate(outputs) catch e { return :bad_outputs(e) }
  var findings = List<Finding>()
  for at, input in inputs {
    invariant findings.size == at and every done, finding in findings {
      if finding is :safe { all_spare(outputs, inputs[done]) }
    }

    finding = targets.examine(input) catch e {
      :unknown(failure(:output_lost, "can't tell if an output is an input: {e.unquoted()}"))
    }

    findings.push(finding)
  }

  :located(targets, findings)
}

spec fn all_spare(outputs: [Output], input: Path) -> Bool {
  every output in outputs { file_rules.spares_input(output.path, input) }
}

// Refuses the run if it's known to be unsafe for the input at this position, or for its outputs.
pub fn Survey.refuse_known_harm(self, at: Size) {
  match self {
    :bad_outputs(refusal) => fail refusal
    :located(_, findings) => if findings[at] is :overwritten(refusal) { fail refusal }
  }
}

// Refuses the run unless all of it is known to be safe.
pub fn Survey.approve(take self) -> Targets {
  claim if succeeds {
    old self is :located(targets, findings)
      and result.outputs == targets.outputs
      and every finding in findings { finding is :safe }
  }

  match take self {
    :bad_outputs(refusal) => fail refusal
    :located(targets, findings) => {
      for finding in findings {
        if finding is :overwritten(refusal) | :unknown(refusal) { fail refusal }
      }

      targets
    }
  }
}

// Finds which file each output would be. No two may be the same.
fn locate(outputs: [Output]) -> Targets {
  claim if succeeds {
    result.outputs == outputs and are_indexed(outputs, result.index)
  }

  claim if succeeds {
    every at, output in outputs {
      every other in outputs[..at] { file_rules.differ_if_case_matters(other, output) }
    }
  }

  makes_folder = outputs.any(output => output.content is :folder)
  view: View = if makes_folder { :once_folders_are_made } else { :as_things_are }
  var index = identity.Index()
  for at, output in outputs {
    invariant are_indexed(outputs[..at], index)
    invariant every position, done in outputs[..at] {
      every other in outputs[..position] { file_rules.differ_if_case_matters(other, done) }
    }

    found = identify_unique(output, outputs[..at], index, view) catch io.Error(e) {
      fail plan.unwritable(output, e)
    }

    index.add(found)
  }

  Targets { outputs, view, index }
}

spec fn are_indexed(outputs: [Output], index: identity.Index) -> Bool {
  index.identities.size == outputs.size and every at, output in outputs {
    any identity.identify(path, _) returned found {
      path == destination(output.path) and found == index.identities[at]
    }
  }
}

// Refuses an output that would be the same file as an earlier one. The index has just those.
fn identify_unique(
  output: Output,
  earlier: [Output],
  index: identity.Index,
  view: View,
) -> identity.Identity {
  proved require index.identities.size == earlier.size

  claim if succeeds {
    (any identity.identify(path, _) returned found {
      path == destination(output.path) and found == result
    })
      and every at, known in index.identities {
        if known.resembles(result) { file_rules.differ_if_case_matters(earlier[at], output) }
      }
  }

  path = destination(output.path)
  found = identity.identify(path, view)
  suspects = index.lookalikes(found)
  for tried, at in suspects {
    invariant every done in suspects[..tried] {
      done < earlier.size and file_rules.differ_if_case_matters(earlier[done], output)
    }

    if identity.compare(destination(earlier[at].path), path, view) == :same {
      fail failure(:bad_argument, "{earlier[at].label} and {output.label} would be one file")
    }
  }

  found
}

// Finds whether some output would overwrite this input.
fn Targets.examine(self, input: Path) -> Finding {
  claim if succeeds and result is :safe {
    any identity.identify(path, _) returned found {
      path == input and every at, known in @index.identities {
        if known.resembles(found) {
          at < @outputs.size and file_rules.spares_input(@outputs[at].path, input)
        }
      }
    }
  }

  suspects = @index.lookalikes(identity.identify(input, @view))
  for tried, at in suspects {
    invariant every done in suspects[..tried] {
      done < @outputs.size and file_rules.spares_input(@outputs[done].path, input)
    }

    output = @outputs[at]
    if output.path is none and io.stat(destination(none))?.kind != :file { continue }
    if identity.compare(input, destination(output.path), @view) != :apart {
      return :overwritten(failure(:bad_argument, "{output.label} would overwrite an input"))
    }
  }

  :safe
}

// Call this just before the output at this position is saved. A disk that ignores case can take two
// new names for one file, which only shows once the first of them has been saved.
pub fn Targets.protect_earlier_outputs(self, at: Size) {
  output = @outputs[at]
  is_taken = @is_saved_already(at) catch e { fail plan.unwritable(output, e) }
  if is_taken {
    fail failure(:output_lost, "{output.label} would overwrite an earlier output")
  }
}

fn Targets.is_saved_already(self, at: Size) -> Bool {
  path = destination(@outputs[at].path)

  // `locate` has dealt with any file that was there at the time. Comparing that with every earlier
  // output again would make a large campaign very slow to redo.
  now = identity.identify(path, :as_things_are)
  if not now.has_new_file_since(@index.identities[at]) { return false }
  @outputs[..at].any(other => identity.compare_files(path, destination(other.path)) == :same_file)
}
