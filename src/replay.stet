// Runs one input with collections at chosen steps.
import ./lifetimes { Lifetimes, agreeing_lifetimes_are_exact }
import ./liveness { Liveness }
import ./machine { ClosedUse, Machine }
import ./objects { ObjectId, Objects, Step }
import ./program { Address, Input, Program }
import ./run { Fault }
import ./timeline { Timeline, end_shows_unsafe_uses, fault_rules_out_an_end }

// It has the first closed use for each pair of a `use` and the `handle` that fed it.
pub data Replay {
  steps: Size,
  closed_uses: List<ClosedUse>,
  lifetimes: Lifetimes,
  objects: Objects,
  departures: List<Size>,  // These put the objects in the order that they left their variables.
}

// The first use is at that step, and so is the collection that broke it.
pub spec fn begins_at(uses: [ClosedUse], step: Int) -> Bool {
  uses.first() is some(use) and use.step == step and use.collected == step
}

pub fn replay(program: Program, liveness: Liveness, input: Input, collections: [Int]) -> Replay {
  proved require liveness.is_right_for(program)
  spec timeline = Timeline { program, liveness, input }
  claim Machine.new.calls.size == 1

  // Collections don't change how many steps there are, or whether there's a fault.
  claim if succeeds { timeline.ends_at(result.steps) }
  claim if fails { not timeline.finishes() }
  claim if fails Fault(fault) { fault.input_line == input.line }

  // Only an unsafe use can fail, and the lifetimes show them all, whichever were demonstrated.
  claim if succeeds {
    every use in result.closed_uses { use.is_on(timeline) }
  }

  claim if succeeds { result.lifetimes.shows_unsafe_uses(timeline) }
  claim if succeeds { result.lifetimes.are_exact(timeline) }

  // One collection just before an unsafe use makes that the first to fail.
  claim if succeeds and collections is [step] and timeline.unsafe_use(step) is not none {
    begins_at(result.closed_uses, step)
  }

  var machine = Machine.new(program, liveness, input)
  var due = collections.sorted_by(step => -step)
  var closed_uses = List<ClosedUse>(), seen = Set<(Address, Address)>()
  due.dedup()
  while machine.run.is_running() {
    invariant machine.is_sound() and identical(machine.timeline, timeline)
    invariant every use in closed_uses { use.is_on(timeline) }
    invariant if collections is [step] and timeline.unsafe_use(step) is not none {
      if machine.run.now.step >= step {
        begins_at(closed_uses, step)
      } else {
        due == [step]
          and closed_uses.is_empty()
          and seen.is_empty()
          and every id: ObjectId { machine.collector.cleaned_up_at(id) is none }
      }
    }

    proof fault_rules_out_an_end(timeline, machine.run.now.step)
    if due.last() == machine.run.next_step() {
      machine.collect()
      due.pop()
    }

    if machine.step() is some(use) and seen.add((use.used_at, use.taken_at)) {
      closed_uses.push(use)
    }
  }

  run = machine.into_run()
  proof end_shows_unsafe_uses(timeline, run)
  lifetimes = Lifetimes.new(run)
  proof agreeing_lifetimes_are_exact(lifetimes, timeline, run)
  departures = run.departures()
  Replay { steps: run.now.step, closed_uses, lifetimes, departures, objects: run.into_objects() }
}
