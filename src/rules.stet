// Rules 1, 3 and 4 of NOTES.md, in terms of just what `investigate` and `replay` return. Rule 2 is
// claimed on Machine, rule 5 and the faults of rule 4 on investigate, rule 6 on Run, rule 8 on
// find_peak, and the first half of rule 9 on list_unconfirmed.
import ./investigate { Failure, investigate }
import ./liveness { Liveness }
import ./machine { ClosedUse }
import ./objects { Step }
import ./parse { parse_program }
import ./program { Input, Program }
import ./replay { Replay, replay }
import ./timeline { Timeline, nothing_is_after_the_end }

// Returns none if the program has a fault.
fn try_replay(program: Program, input: Input, collections: [Int]) -> Replay? {
  replay(program, Liveness.new(program), input, collections) catch _ { none }
}

spec fn is_same_step(a: ClosedUse, b: ClosedUse) -> Bool {
  a.step == b.step
    and a.used_at == b.used_at
    and a.taken_at == b.taken_at
    and a.opened_at == b.opened_at
}

// It's the one that `--input LINE` chooses.
spec fn is_known_by_line(inputs: [Input], input: Input) -> Bool {
  inputs.has(input) and every other in inputs { other.line != input.line or other == input }
}

// Rule 1. Each confirmed failure names an input. A replay of that, with one collection just before
// the use, has no fault, and that very use is the first to meet a closed resource.
pub proof fn each_failure_has_a_replay(
  source: Str,
  program: Program,
  inputs: [Input],
  input: Input,
  failure: Failure,
) {
  require investigate(source, program, inputs) returns _
  require investigate(source, program, inputs).failures.has(failure)
  require Liveness.new(program) returns _

  spec is_named = is_known_by_line(inputs, input) and input.line == failure.input_line
  spec timing = [Int(failure.use.step)]
  claim any each in inputs { each.line == failure.input_line }
  claim if is_named and try_replay(program, input, timing) returns outcome {
    outcome is some(shown)
      and shown.closed_uses.first() is some(first)
      and is_same_step(first, failure.use)
      and first.collected == first.step
  }
}

// Rule 4. If any collections make an input with no fault use a closed resource, a failure is
// confirmed for that `use` and `handle`, whatever faults the other inputs have.
pub proof fn no_failure_is_missed(
  source: Str,
  program: Program,
  inputs: [Input],
  input: Input,
  collections: [Int],
) {
  require inputs.has(input)
  claim if investigate(source, program, inputs) returns findings
      and Liveness.new(program) returns liveness
      and replay(program, liveness, input, collections) returns replayed {
    every use in replayed.closed_uses {
      any failure in findings.failures {
        failure.use.used_at == use.used_at and failure.use.taken_at == use.taken_at
      }
    }
  }
}

// Rule 3. On each confirmed failure's input, the fixed text has no fault, reaches the failure's
// step and passes, whichever collections are made. `investigate` panics if it finds otherwise, so
// this doesn't say that a fix is always found.
pub proof fn each_replay_passes_once_fixed(
  source: Str,
  program: Program,
  inputs: [Input],
  input: Input,
  failure: Failure,
  fixed: Program,
  collections: [Int],
) {
  require investigate(source, program, inputs) returns _
  require investigate(source, program, inputs).failures.has(failure)
  require parse_program(investigate(source, program, inputs).fixed_source) returns parsed
    and identical(parsed, fixed)
  require Liveness.new(program) returns _, Liveness.new(fixed) returns _
  require is_known_by_line(inputs, input) and input.line == failure.input_line
  claim if try_replay(fixed, input, collections) returns outcome {
    outcome is some(replayed)
      and replayed.closed_uses.is_empty()
      and failure.use.step <= replayed.steps
  }

  liveness = Liveness.new(program)
  original = Timeline { program, liveness, input }
  once_fixed = Timeline { program: fixed, liveness: Liveness.new(fixed), input }
  prove failure.is_on(original) and once_fixed.fixes(original)

  // Only an unsafe use can fail, and the fixed program has none.
  prove every use: ClosedUse { not use.is_on(once_fixed) }
  prove every last: Step {
    if original.ends_at(last) { failure.use.step <= last }
  } by {
    if original.ends_at(last) { nothing_is_after_the_end(original, last) }
  }

  prove every last: Step {
    every other: Step {
      if once_fixed.ends_at(last) and once_fixed.ends_at(other) { other <= last }
    }
  } by {
    if once_fixed.ends_at(last) { nothing_is_after_the_end(once_fixed, last) }
  }
}
