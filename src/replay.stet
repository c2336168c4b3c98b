// Runs one input with collections at chosen steps.
import ./lifetimes { Lifetimes }
import ./liveness { Liveness }
import ./machine { ClosedUse, Machine }
import ./objects { Objects }
import ./program { Address, Input, Program }

// It has the first closed use for each pair of a `use` and the `handle` that fed it.
pub data Replay {
  steps: Size,
  closed_uses: List<ClosedUse>,
  lifetimes: Lifetimes,
  objects: Objects,
}

pub fn replay(program: Program, liveness: Liveness, input: Input, collections: [Int]) -> Replay {
  proved require liveness.is_right_for(program)
  claim Machine.new.calls.size == 1

  var machine = Machine.new(program, liveness, input)
  var due = collections.sorted_by(step => -step)
  var closed_uses = List<ClosedUse>(), seen = Set<(Address, Address)>()
  due.dedup()
  while machine.run.is_running() {
    if due.last() == machine.run.next_step() {
      machine.collect()
      due.pop()
    }

    if machine.step() is some(use) and seen.add((use.used_at, use.taken_at)) {
      closed_uses.push(use)
    }
  }

  run = machine.into_run()
  lifetimes = Lifetimes.new(run)
  Replay { steps: run.now.step, closed_uses, lifetimes, objects: run.into_objects() }
}
