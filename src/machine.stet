// Puts a run and a collector together, so that a collection can be placed between any two steps.
//
// A collection only reads the run, and the run carries on after it has used a closed resource.
import ./collector { Collector }
import ./liveness { Liveness }
import ./objects { ObjectId, Step, is_wrapper }
import ./program { Address, Input, Program }
import ./run { Run, unreachable_stays_unreachable }

// The record of a run's use of a resource that a collection had closed. Only a machine can make
// one.
pub type ClosedUse {
  pub readonly step: Step,
  pub readonly used_at: Address,
  pub readonly taken_at: Address,
  pub readonly opened_at: Address,
  pub readonly collected: Step,
}

pub type Machine { pub readonly run: Run, pub readonly collector: Collector = Collector.new() }
  claim @collector.is_watching(@run.objects.all)

// This holds until a step ends in a fault.
pub spec fn Machine.is_sound(self) -> Bool {
  @run.is_sound() and every id: ObjectId {
    if @collector.cleaned_up_at(id) is not none { not @run.can_reach(id) }
  }
}

pub fn Machine.new(program: Program, liveness: Liveness, input: Input) -> Machine {
  proved require liveness.is_right_for(program)
  claim result.is_sound()

  Machine { run: Run.new(program, liveness, input) }
}

pub fn Machine.into_run(take self) -> Run { take @run }

pub fn Machine.collect(edit self) {
  proved require @is_sound()
  claim @is_sound()

  // It never cleans up a wrapper that a needed variable or a pinned object leads to.
  claim every id: ObjectId {
    if @run.can_reach(id) {
      @collector.cleaned_up_at(id) == (old @collector).cleaned_up_at(id)
    }
  }

  // It cleans up all the others that are left.
  claim every id: ObjectId {
    if is_wrapper(@run.objects.all, id) and not @run.can_reach(id) {
      @collector.cleaned_up_at(id) == ((old @collector).cleaned_up_at(id) else @run.next_step())
    }
  }

  @collector.collect(@run.objects.all, @run.roots(), @run.next_step())
}

// Takes one step, and says if it used a resource that had been cleaned up.
pub fn Machine.step(edit self) -> ClosedUse? {
  proved require @is_sound()
  claim if succeeds { @is_sound() }

  // A use is recorded as a failure exactly when a collection has closed its resource.
  claim if succeeds {
    (result is not none)
      == ((old @run).handle_about_to_be_used() is some(handle)
        and (old @collector).cleaned_up_at(handle.wrapper) is not none)
  }

  // A wrapper that has been cleaned up is never reachable, then or later.
  claim if succeeds {
    every id: ObjectId {
      if @run.can_reach(id) { @collector.cleaned_up_at(id) is none }
    }
  }

  used_at = @run.at
  used = @run.step()
  proof unreachable_stays_unreachable(old @run, @run)

  handle = try used
  collected = try @collector.cleaned_up_at(handle.wrapper)
  ClosedUse {
    step: @run.now.step,
    used_at,
    taken_at: handle.taken_at,
    opened_at: @run.objects.resource(handle.wrapper).opened_at,
    collected,
  }
}
