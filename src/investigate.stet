// Finds the uses that a collection can break, and demonstrates each one.
//
// An input is run once to record how long each wrapper lives. If a handle is used after its
// wrapper's end, the input is run once more, with a collection just before each such use that
// hasn't been demonstrated yet. So the number of runs doesn't depend on the program.
import ./lifetimes { Lifetimes }
import ./liveness { Liveness }
import ./machine { ClosedUse, Instant, Machine }
import ./program { Address, Input, Program }
import ./replay { replay }

// To see it again, replay the input with one collection, at the step `use.collected`.
pub data Failure { input_line: Size, use: ClosedUse, wrapper_end: Instant }

pub data Findings { failures: List<Failure>, runs: Size }

pub fn investigate(program: Program, inputs: [Input]) -> Findings {
  liveness = Liveness.new(program)
  var failures = Map<(Address, Address), Failure>(), runs = 0
  for input in inputs {
    recorded = replay(program, liveness, input, [])
    runs += 1
    if recorded.lifetimes.has_late_use {
      demonstrate(program, liveness, input, recorded.lifetimes, edit failures)
      runs += 1
    }
  }

  Findings { failures: failures.values(), runs }
}

// A failure is known by its `use` and the `handle` that fed it, however often it happens.
fn demonstrate(
  program: Program,
  liveness: Liveness,
  input: Input,
  lifetimes: Lifetimes,
  edit failures: Map<(Address, Address), Failure>,
) {
  var machine = Machine.new(program, liveness, input)
  while machine.is_running() {
    if machine.handle_about_to_be_used() is some(handle)
        and lifetimes.is_dead_at(handle.wrapper, machine.next_step())
        and not failures.has((machine.at, handle.taken_at)) {
      if machine.objects.resource(handle.wrapper).state is :open { machine.collect() }
      use = machine.step() else panic("a collection closes a dead wrapper's resource")
      failures[(use.used_at, use.taken_at)] = Failure {
        input_line: input.line,
        use,
        wrapper_end: lifetimes.end_of(handle.wrapper),
      }
    } else {
      _ = machine.step()
    }
  }
}
