// Puts a run and a collector together, so that a collection can be placed between any two steps.
//
// A collection only reads the run, and the run carries on after it has used a closed resource.
import ./collector { Collector }
import ./liveness { Liveness }
import ./objects { ObjectId, Step, is_wrapper, open_now }
import ./program { Address, Input, Program }
import ./run { Run, tied_handle_in_use_is_reachable, unreachable_stays_unreachable }
import ./timeline { Timeline, UnsafeUse }

// The record of a run's use of a resource that a collection had closed. Only a machine can make
// one.
pub type ClosedUse {
  pub readonly step: Step,
  pub readonly used_at: Address,
  pub readonly taken_at: Address,
  pub readonly opened_at: Address,
  pub readonly collected: Step,
}

// It describes an unsafe use that the program really makes at that step.
pub spec fn ClosedUse.is_on(self, timeline: Timeline) -> Bool {
  timeline.unsafe_use(@step) is some(use) and @is_like(use) and use.opened_at == @opened_at
}

// It's the same `use`, of a handle from the same `handle`.
pub spec fn ClosedUse.is_like(self, use: UnsafeUse) -> Bool {
  @used_at == use.used_at and @taken_at == use.handle.taken_at
}

pub type Machine {
  pub readonly run: Run,
  pub readonly collector: Collector = Collector.new(),
  pub readonly timeline: ProofOnly<Timeline>,
}
  claim @collector.is_watching(@run.objects.all)

// This holds until a step ends in a fault.
pub spec fn Machine.is_sound(self) -> Bool {
  @run.is_sound() and @timeline.has(@run) and every id: ObjectId {
    if @collector.cleaned_up_at(id) is not none { not @run.can_reach(id) }
  }
}

pub fn Machine.new(program: Program, liveness: Liveness, input: Input) -> Machine {
  proved require liveness.is_right_for(program)
  claim result.is_sound() and result.run.now.step == 0
  claim identical(result.timeline, Timeline { program, liveness, input })
  claim every id: ObjectId { result.collector.cleaned_up_at(id) is none }

  Machine {
    run: Run.new(program, liveness, input),
    timeline: proof_only(Timeline { program, liveness, input }),
  }
}

pub fn Machine.into_run(take self) -> Run { take @run }

pub fn Machine.collect(edit self) {
  proved require @is_sound()
  claim @is_sound()

  // It never cleans up a wrapper that a needed variable or a pinned object leads to, even if
  // that's only through tied handles.
  claim every id: ObjectId {
    if @run.can_reach(id) {
      @collector.cleaned_up_at(id) == (old @collector).cleaned_up_at(id)
    }
  }

  // It cleans up all the others that are left, whether or not a `tie` has marked them.
  claim every id: ObjectId {
    if is_wrapper(@run.objects.all, id) and not @run.can_reach(id) {
      @collector.cleaned_up_at(id) == ((old @collector).cleaned_up_at(id) else @run.next_step())
    }
  }

  // So what it leaves open is exactly what's held at the next step.
  claim every id: ObjectId {
    if @run.is_running() {
      @timeline.held_resource(id, @run.now.step + 1)
        == if @collector.cleaned_up_at(id) is none { open_now(@run.objects.all, id) } else { none }
    }
  }

  @collector.collect(@run.objects.all, @run.roots(), @run.next_step())
}

// Takes one step, and says if it used a resource that had been cleaned up.
pub fn Machine.step(edit self) -> ClosedUse? {
  proved require @is_sound() and @run.is_running()
  claim if succeeds { @is_sound() and @run.now.step == old @run.now.step + 1 }
  claim if fails { @timeline.after(old @run.now.step + 1) is none }

  // A use is recorded as a failure exactly when a collection has closed its resource.
  claim if succeeds {
    (result is not none)
      == ((old @run).handle_about_to_be_used() is some(handle)
        and (old @collector).cleaned_up_at(handle.wrapper) is not none)
  }

  // A tied handle's resource is never found closed, whatever collections there have been.
  claim if succeeds and (old @run).is_about_to_use_tied_handle() { result is none }

  // The record describes this step, and the wrapper was unreachable.
  claim if succeeds and result is some(use) {
    use.step == @run.now.step
      and use.is_on(@timeline)
      and @timeline.unsafe_use(use.step) is some(unsafe)
      and use.collected == @collector.cleaned_up_at(unsafe.handle.wrapper)
  }

  // No step makes a wrapper reachable again once it has been cleaned up.
  claim if succeeds {
    every id: ObjectId {
      if @run.can_reach(id) { @collector.cleaned_up_at(id) is none }
    }
  }

  used_at = @run.at
  used = @run.step()
  proof unreachable_stays_unreachable(old @run, @run)

  handle = try used
  proof tied_handle_in_use_is_reachable(old @run, handle)
  collected = try @collector.cleaned_up_at(handle.wrapper)
  ClosedUse {
    step: @run.now.step,
    used_at,
    taken_at: handle.taken_at,
    opened_at: @run.objects.resource(handle.wrapper).opened_at,
    collected,
  }
}
