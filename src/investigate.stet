// Finds the uses that a collection can break, demonstrates each one, and fixes them.
//
// An input is run once to record how long each wrapper lives. If a handle is used after its
// wrapper's end, the input is run again, with a collection just before each such use that hasn't
// been demonstrated yet, and a third time with the keep-alive instructions added. So the number of
// runs doesn't depend on the program. If the first run has a fault, the input is left out.
import ./keep_alive { KeepAlive, add_to_source, merge, tie_for }
import ./lifetimes { Lifetimes }
import ./liveness { Liveness }
import ./machine { ClosedUse, Machine }
import ./objects { Step }
import ./parse { parse_program }
import ./program { Address, Input, Program }
import ./replay { replay }
import ./run { Fault, Instant, Run }
import ./timeline { Timeline, fault_rules_out_an_end, nothing_is_after_the_end }

// To see it again, replay the input with one collection, at `use.step`. The wrapper is dead by
// then, and no earlier use can fail. The collection at `use.collected` may have been made for
// another failure, which it would show first.
pub data Failure { input_line: Size, use: ClosedUse, wrapper_end: Instant, fix: KeepAlive }

pub data Findings {
  failures: List<Failure>,
  fixes: List<KeepAlive>,
  fixed_source: Text,
  runs: Size,
  faults: List<Fault>,  // There's one for each input that's left out.

  // The search for suspects reuses these. With no failures, there's nothing to fix.
  liveness: Liveness,
  fixed: Fixed?,
}

// The fixed program, once it has passed its check.
pub data Fixed { program: Program, liveness: Liveness }

// A failure is reported once, however often it happens. But a shared `use` can fail for several
// callers, each of which needs a fix of its own.
data Cause { used_at: Address, taken_at: Address, fix: KeepAlive }

// An input that can fail, and the length of its run.
data Demonstration { input: Input, steps: Step }

// It's the record of an unsafe use on this input, which has no fault.
pub spec fn Failure.is_on(self, timeline: Timeline) -> Bool {
  @input_line == timeline.input.line and @use.is_on(timeline) and timeline.finishes()
}

// If the step is an unsafe use, there's a failure with the same `use` and `handle`.
spec fn cover_step(failures: [Failure], timeline: Timeline, step: Int) -> Bool {
  if timeline.unsafe_use(step) is some(use) {
    any failure in failures { failure.use.is_like(use) }
  } else {
    true
  }
}

// Unless the input has a fault, they cover each of its steps.
pub spec fn cover(failures: [Failure], timeline: Timeline) -> Bool {
  not timeline.finishes() or every step: Step { cover_step(failures, timeline, step) }
}

// Returns the lines of the inputs whose runs have a fault, in order.
spec fn faulty_lines(program: Program, liveness: Liveness, inputs: [Input]) -> [Int] {
  input = inputs.last() else return []
  earlier = faulty_lines(program, liveness, inputs[..inputs.size - 1])
  timeline = Timeline { program, liveness, input }
  if timeline.finishes() { earlier } else { earlier + [input.line] }
}

spec fn is_filed_by_cause(found: Map<Cause, Failure>) -> Bool {
  every cause, failure in found {
    cause.used_at == failure.use.used_at and cause.taken_at == failure.use.taken_at
  }
}

// The program has to be the one that the source parses to.
pub fn investigate(source: Str, program: Program, inputs: [Input]) -> Findings {
  // However long the program is, there are at most three runs for each input.
  claim Machine.new.calls.size <= 3 * inputs.size
  claim never uses Run.new except [Machine.new]
  claim result.runs == Machine.new.calls.size

  // A fault is listed for each input that has one, in order, and for no other.
  claim if Liveness.new(program) returns liveness {
    result.faults.map(fault => fault.input_line) == faulty_lines(program, liveness, inputs)
  }

  // Every failure is an unsafe use on one of the other inputs, and none of those is missed.
  claim if Liveness.new(program) returns liveness {
    every failure in result.failures {
      any input in inputs { failure.is_on(Timeline { program, liveness, input }) }
    }
      and every input in inputs {
        cover(result.failures, Timeline { program, liveness, input })
      }
  }

  // If there's a failure, the fixed text parses. On the failure's input it has as many steps as
  // before, and no unsafe use. This holds because check_fixed checks it.
  claim if not result.failures.is_empty() { parse_program(result.fixed_source) returns _ }

  claim if Liveness.new(program) returns liveness
      and parse_program(result.fixed_source) returns fixed_program
      and Liveness.new(fixed_program) returns fixed_liveness {
    every failure in result.failures {
      every input in inputs {
        if failure.is_on(Timeline { program, liveness, input }) {
          Timeline { program: fixed_program, liveness: fixed_liveness, input }.fixes(Timeline {
            program,
            liveness,
            input,
          })
        }
      }
    }
  }

  liveness = Liveness.new(program)
  var found = Map<Cause, Failure>(), demonstrations = List<Demonstration>(), faults = List<Fault>()
  for done, input in inputs {
    invariant demonstrations.size <= done and Machine.new.calls.size == done + demonstrations.size
    invariant is_filed_by_cause(found)
    invariant every _, failure in found {
      any each in inputs { failure.is_on(Timeline { program, liveness, input: each }) }
    }

    invariant every each in inputs[..done] {
      cover(found.values(), Timeline { program, liveness, input: each })
    }

    invariant every each in demonstrations {
      Timeline { program, liveness, input: each.input }.ends_at(each.steps)
    }

    invariant every each in inputs[..done] {
      not Timeline { program, liveness, input: each }.finishes()
        or Timeline { program, liveness, input: each }.is_safe()
        or any shown in demonstrations { shown.input == each }
    }

    invariant faults.map(fault => fault.input_line)
      == faulty_lines(program, liveness, inputs[..done])

    first_run = replay(program, liveness, input, []) catch fault {
      faults.push(fault)
      continue
    }

    lifetimes = first_run.lifetimes
    if lifetimes.has_late_use {
      demonstration = demonstrate(program, liveness, input, lifetimes, edit found) catch _ {
        panic("an input that has finished once has no fault")
      }

      demonstrations.push(demonstration)
    }
  }

  failures = share_fixes(program, found.values())
  fixes = Set.of(failures.map(failure => failure.fix)).keys()
  fixed_source = add_to_source(source, program, fixes)
  var fixed: Fixed? = none
  if not demonstrations.is_empty() {
    fixed = check_fixed(fixed_source, demonstrations)
    if fixed is none { panic("the proposed instructions didn't work") }
  }

  Findings {
    failures,
    fixes,
    fixed_source,
    runs: inputs.size + 2 * demonstrations.size,
    faults,
    liveness,
    fixed,
  }
}

// Nothing has been lost, and what's new is from this input.
spec fn has_added(
  found: Map<Cause, Failure>,
  before: Map<Cause, Failure>,
  timeline: Timeline,
) -> Bool {
  is_filed_by_cause(found)
    and every cause, failure in before { found.get(cause) == failure }
    and every cause, failure in found { before.has(cause) or failure.is_on(timeline) }
}

fn demonstrate(
  program: Program,
  liveness: Liveness,
  input: Input,
  lifetimes: Lifetimes,
  edit found: Map<Cause, Failure>,
) -> Demonstration {
  proved require liveness.is_right_for(program)
  spec timeline = Timeline { program, liveness, input }
  proved require timeline.finishes()
  proved require lifetimes.shows_unsafe_uses(timeline) and is_filed_by_cause(found)
  claim Machine.new.calls.size == 1
  claim succeeds and result.input == input and timeline.ends_at(result.steps)
  claim has_added(found, old found, timeline) and cover(found.values(), timeline)

  var machine = Machine.new(program, liveness, input)
  while machine.run.is_running() {
    invariant machine.is_sound() and identical(machine.timeline, timeline)
    invariant has_added(found, old found, timeline)
    invariant every step in 0..=machine.run.now.step { cover_step(found.values(), timeline, step) }

    proof fault_rules_out_an_end(timeline, machine.run.now.step)
    if machine.run.handle_about_to_be_used() is some(handle)
        and lifetimes.is_dead_at(handle.wrapper, machine.run.next_step()) {
      // Keeping an object that only leads to the wrapper would keep all else that it leads to.
      fix = machine.run.keep_for(handle.wrapper) else tie_for(program, handle.taken_at)
      cause = Cause { used_at: machine.run.at, taken_at: handle.taken_at, fix }
      if not found.has(cause) {
        if machine.collector.cleaned_up_at(handle.wrapper) is none { machine.collect() }

        use = machine.step() else panic("a collection closes a dead wrapper's resource")
        wrapper_end = lifetimes.end_of(handle.wrapper)
        found[cause] = Failure { input_line: input.line, use, wrapper_end, fix }
        continue
      }
    }

    _ = machine.step()
  }

  // The loop has covered each step that was taken, and there are no others.
  proof nothing_is_after_the_end(timeline, machine.run.now.step)
  Demonstration { input, steps: machine.run.now.step }
}

// Drops each fix that another makes needless, and then the failures that have become alike.
fn share_fixes(program: Program, take failures: List<Failure>) -> List<Failure> {
  claim every kept in result {
    any failure in old failures {
      kept.use == failure.use and kept.input_line == failure.input_line
    }
  }

  claim every failure in old failures {
    any kept in result {
      kept.use.used_at == failure.use.used_at and kept.use.taken_at == failure.use.taken_at
    }
  }

  proposed = Set.of(failures.map(failure => failure.fix))
  for edit failure in failures {
    tie = tie_for(program, failure.use.taken_at)
    if proposed.has(tie) { failure.fix = tie }
  }

  merged = merge(program, failures.map(failure => failure.fix))
  for edit failure in failures {
    failure.fix = merged.get(failure.fix) else panic("all were merged")
  }

  var distinct = Map<Cause, Failure>()
  for done, failure in failures {
    invariant is_filed_by_cause(distinct) and every _, kept in distinct { failures.has(kept) }
    invariant every earlier in failures[..done] { distinct.has(cause_of(earlier)) }

    _ = distinct.get_or_insert(cause_of(failure), failure)
  }

  distinct.values()
}

fn cause_of(failure: Failure) -> Cause {
  Cause { used_at: failure.use.used_at, taken_at: failure.use.taken_at, fix: failure.fix }
}

spec fn Demonstration.passes_on(self, program: Program, liveness: Liveness) -> Bool {
  timeline = Timeline { program, liveness, input: @input }
  timeline.is_safe() and timeline.ends_at(@steps)
}

// Runs each failing input on the text that the user will get. Its lifetimes show whether a
// collection at any moment could break it, which covers each failure's own replay without the cost
// of a collection for each. It also has to take as many steps, or a replay's might not exist.
// Returns none if it doesn't pass.
fn check_fixed(fixed_source: Str, demonstrations: [Demonstration]) -> Fixed? {
  claim Machine.new.calls.size <= demonstrations.size
  claim if result is not none { Machine.new.calls.size == demonstrations.size }
  claim if result is not none { parse_program(fixed_source) returns _ }
  claim if result is not none
      and parse_program(fixed_source) returns program
      and Liveness.new(program) returns liveness {
    every each in demonstrations { each.passes_on(program, liveness) }
  }

  program = parse_program(fixed_source) catch _ { return none }
  liveness = Liveness.new(program)
  for done, each in demonstrations {
    invariant every earlier in demonstrations[..done] { earlier.passes_on(program, liveness) }

    replayed = replay(program, liveness, each.input, []) catch _ { return none }
    if replayed.lifetimes.has_late_use or replayed.steps != each.steps { return none }
  }

  Fixed { program, liveness }
}
