// Runs one input with collections at chosen steps.
import ./lifetimes { Lifetimes, agreeing_lifetimes_are_exact }
import ./liveness { Liveness }
import ./machine { ClosedUse, Machine }
import ./objects { Object, ObjectId, Objects, Step, open_before }
import ./program { Address, Input, Program }
import ./run { Fault, Run }
import ./timeline {
  Timeline, end_shows_unsafe_uses, fault_rules_out_an_end, resources_keep_their_past,
  reaches_each_step, nothing_is_after_the_end,
}

// It has the first closed use for each pair of a `use` and the `handle` that fed it.
pub data Replay {
  steps: Size,
  closed_uses: List<ClosedUse>,
  lifetimes: Lifetimes,
  objects: Objects,
}

// The first use is at that step, and so is the collection that broke it.
pub spec fn begins_at(uses: [ClosedUse], step: Int) -> Bool {
  uses.first() is some(use) and use.step == step and use.collected == step
}

// The lifetimes, and the steps that the resources have noted, show what's held at every step.
pub spec fn shows_held(objects: [Object], lifetimes: Lifetimes, timeline: Timeline) -> Bool {
  every step: Step {
    every id: ObjectId {
      timeline.held_resource(id, step)
        == if lifetimes.lasts_until(id, step) { open_before(objects, id, step) } else { none }
    }
  }
}

pub fn replay(program: Program, liveness: Liveness, input: Input, collections: [Int]) -> Replay {
  proved require liveness.is_right_for(program)
  spec timeline = Timeline { program, liveness, input }
  claim Machine.new.calls.size == 1

  // Collections don't change how many steps there are, or whether there's a fault.
  claim if succeeds { timeline.ends_at(result.steps) }
  claim if fails { not timeline.finishes() }
  claim if fails Fault(fault) { fault.input_line == input.line }

  // Only an unsafe use can fail, and the lifetimes show them all, whichever were demonstrated.
  claim if succeeds {
    every use in result.closed_uses { use.is_on(timeline) }
  }

  claim if succeeds { result.lifetimes.shows_unsafe_uses(timeline) }
  claim if succeeds { result.lifetimes.are_exact(timeline) }
  claim if succeeds { shows_held(result.objects.all, result.lifetimes, timeline) }

  // One collection just before an unsafe use makes that the first to fail.
  claim if succeeds and collections is [step] and timeline.unsafe_use(step) is not none {
    begins_at(result.closed_uses, step)
  }

  var machine = Machine.new(program, liveness, input)
  var due = collections.sorted_by(step => -step)
  var closed_uses = List<ClosedUse>(), seen = Set<(Address, Address)>()
  due.dedup()
  while machine.run.is_running() {
    invariant machine.is_sound() and identical(machine.timeline, timeline)
    invariant every use in closed_uses { use.is_on(timeline) }
    invariant if collections is [step] and timeline.unsafe_use(step) is not none {
      if machine.run.now.step >= step {
        begins_at(closed_uses, step)
      } else {
        due == [step]
          and closed_uses.is_empty()
          and seen.is_empty()
          and every id: ObjectId { machine.collector.cleaned_up_at(id) is none }
      }
    }

    proof fault_rules_out_an_end(timeline, machine.run.now.step)
    if due.last() == machine.run.next_step() {
      machine.collect()
      due.pop()
    }

    if machine.step() is some(use) and seen.add((use.used_at, use.taken_at)) {
      closed_uses.push(use)
    }
  }

  run = machine.into_run()
  proof end_shows_unsafe_uses(timeline, run)
  lifetimes = Lifetimes.new(run)
  proof agreeing_lifetimes_are_exact(lifetimes, timeline, run)
  proof finished_run_shows_held(timeline, run, lifetimes)
  Replay { steps: run.now.step, closed_uses, lifetimes, objects: run.into_objects() }
}

proof fn finished_run_shows_held(timeline: Timeline, finished: Run, lifetimes: Lifetimes) {
  require timeline.liveness.is_right_for(timeline.program) and timeline.has(finished)
  require lifetimes.agree_with(finished) and lifetimes.are_exact(timeline)
  require timeline.ends_at(finished.now.step)
  claim shows_held(finished.objects.all, lifetimes, timeline)

  prove every step: Step {
    every id: ObjectId {
      timeline.held_resource(id, step)
        == if lifetimes.lasts_until(id, step) {
          open_before(finished.objects.all, id, step)
        } else {
          none
        }
    }
  } by {
    if 1 <= step <= finished.now.step {
      reaches_each_step(timeline, step - 1, finished.now.step)
      resources_keep_their_past(timeline, id, step, finished.now.step)
    }
  }
}
