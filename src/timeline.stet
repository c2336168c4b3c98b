// Says what a program does on an input, whatever collections there are. This is only for claims and
// their proofs. It lets one run's findings be applied to every other run of the same input.
import ./liveness { Liveness }
import ./objects { Handle, Step, open_before, open_now }
import ./program { Address, Input, Program }
import ./run { Run, alive_stays_alive, dead_stays_dead }

pub spec data Timeline { program: Program, liveness: Liveness, input: Input }

// A use of a handle whose wrapper can't be reached from any needed variable or pinned object.
pub spec data UnsafeUse { used_at: Address, handle: Handle, opened_at: Address }

pub fn started(program: Program, liveness: Liveness, input: Input) -> Run? {
  Run.new(program, liveness, input)
}

// Returns none if the run has finished, or the step is a fault.
pub fn stepped(run: Run) -> Run? {
  if not run.is_running() { return none }
  var next = copy run
  _ = next.step() catch _ { return none }
  next
}

pub spec fn Timeline.after(self, steps: Int) -> Run? {
  decreases steps

  if steps < 0 { return none }
  if steps == 0 { return started(@program, @liveness, @input) }
  stepped(try @after(steps - 1))
}

pub spec fn Timeline.has(self, run: Run) -> Bool {
  @after(run.now.step) is some(expected) and identical(expected, run)
}

pub spec fn Timeline.ends_at(self, step: Int) -> Bool {
  @after(step) is some(run) and not run.is_running()
}

pub spec fn Timeline.finishes(self) -> Bool {
  any last: Step { @ends_at(last) }
}

spec fn next_unsafe_use(run: Run) -> UnsafeUse? {
  if not run.is_running() { return none }
  handle = try run.handle_about_to_be_used()
  resource = try run.objects.all.get(handle.wrapper)?.resource
  if run.can_reach(handle.wrapper) { return none }
  UnsafeUse { used_at: run.at, handle, opened_at: resource.opened_at }
}

pub spec fn Timeline.unsafe_use(self, step: Int) -> UnsafeUse? {
  next_unsafe_use(try @after(step - 1))
}

pub spec fn Timeline.is_safe(self) -> Bool {
  every step: Step { @unsafe_use(step) is none }
}

// If the object's resource is held at this step, returns where it was opened.
pub spec fn Timeline.held_resource(self, id: Int, step: Int) -> Address? {
  run = try @after(step - 1)
  if run.is_running() and run.can_reach(id) { open_now(run.objects.all, id) } else { none }
}

// It has no unsafe use, and finishes in as many steps as the other.
pub spec fn Timeline.fixes(self, original: Timeline) -> Bool {
  @is_safe() and any last: Step { original.ends_at(last) and @ends_at(last) }
}

// There's nothing after a fault, or after the end.
proof fn nothing_follows(timeline: Timeline, step: Int, later: Int) {
  require 0 <= step < later and (timeline.after(step) is none or timeline.ends_at(step))
  claim timeline.after(later) is none

  if step + 1 < later { nothing_follows(timeline, step, later - 1) }
}

pub proof fn reaches_each_step(timeline: Timeline, step: Int, end: Int) {
  require 0 <= step < end and timeline.ends_at(end)
  claim timeline.after(step) is not none
}

proof fn runs_are_sound(timeline: Timeline, steps: Int) {
  require timeline.liveness.is_right_for(timeline.program)
  claim if timeline.after(steps) is some(run) { run.is_sound() and run.now.step == steps }

  if steps > 0 { runs_are_sound(timeline, steps - 1) }
}

// An unsafe use can be seen in the histories from then on.
proof fn unsafe_use_leaves_a_trace(timeline: Timeline, step: Int, later: Int) {
  require timeline.liveness.is_right_for(timeline.program) and step <= later
  decreases later - step
  claim if timeline.unsafe_use(step) is some(use) and timeline.after(later) is some(run) {
    run.is_dead_since(use.handle.wrapper, step)
      and run.histories.get(use.handle.wrapper) is some(history)
      and history.last_used >= step
  }

  runs_are_sound(timeline, later - 1)
  if timeline.unsafe_use(step) is some(use)
      and timeline.after(later - 1) is some(before)
      and timeline.after(later) is some(run) {
    if step < later { unsafe_use_leaves_a_trace(timeline, step, later - 1) }

    dead_stays_dead(before, run, use.handle.wrapper, step)
  }
}

pub proof fn fault_rules_out_an_end(timeline: Timeline, steps: Int) {
  require timeline.after(steps) is some(run) and run.is_running()
  claim every end: Step {
    if timeline.after(steps + 1) is none { not timeline.ends_at(end) }
  } by {
    if end > steps + 1 and timeline.after(steps + 1) is none {
      nothing_follows(timeline, steps + 1, end)
    }
  }
}

pub proof fn nothing_is_after_the_end(timeline: Timeline, end: Int) {
  require timeline.ends_at(end)
  claim every step: Step {
    if step > end {
      timeline.after(step) is none and timeline.unsafe_use(step) is none
    }
  } by {
    if step > end { nothing_follows(timeline, end, step) }
  }
}

pub proof fn end_shows_unsafe_uses(timeline: Timeline, run: Run) {
  require timeline.liveness.is_right_for(timeline.program)
    and timeline.has(run)
    and not run.is_running()
  claim every step: Step {
    if timeline.unsafe_use(step) is some(use) {
      step <= run.now.step
        and run.is_dead_since(use.handle.wrapper, step)
        and run.histories.get(use.handle.wrapper) is some(history)
        and run.is_dead_since(use.handle.wrapper, history.last_used)
    }
  } by {
    nothing_is_after_the_end(timeline, run.now.step)
    if step <= run.now.step { unsafe_use_leaves_a_trace(timeline, step, run.now.step) }
  }
}

// Whether an object was reachable just before a step can be seen in the histories from then on.
pub proof fn reach_leaves_a_trace(timeline: Timeline, id: Int, step: Int, later: Int) {
  require timeline.liveness.is_right_for(timeline.program) and step <= later
  decreases later - step
  claim if timeline.after(step - 1) is some(then)
      and 0 <= id < then.objects.all.size
      and timeline.after(later) is some(run) {
    if then.can_reach(id) { run.is_alive_at(id, step) } else { run.is_dead_since(id, step) }
  }

  runs_are_sound(timeline, step - 1)
  if timeline.after(step - 1) is some(then)
      and 0 <= id < then.objects.all.size
      and timeline.after(later - 1) is some(before)
      and timeline.after(later) is some(run) {
    if step < later { reach_leaves_a_trace(timeline, id, step, later - 1) }

    if then.can_reach(id) {
      alive_stays_alive(before, run, id, step)
    } else {
      dead_stays_dead(before, run, id, step)
    }
  }
}

// The steps that resources have noted show which were open just before each earlier step.
pub proof fn resources_keep_their_past(timeline: Timeline, id: Int, step: Int, later: Int) {
  require timeline.liveness.is_right_for(timeline.program) and step - 1 <= later
  decreases later - step + 1
  claim if timeline.after(step - 1) is some(then) and timeline.after(later) is some(run) {
    open_before(run.objects.all, id, step) == open_now(then.objects.all, id)
  }

  runs_are_sound(timeline, later - 1)
  if step <= later {
    resources_keep_their_past(timeline, id, step, later - 1)
  } else {
    resources_note_no_future(timeline, id, later)
  }
}

proof fn resources_note_no_future(timeline: Timeline, id: Int, steps: Int) {
  require timeline.liveness.is_right_for(timeline.program)
  claim if timeline.after(steps) is some(run)
      and run.objects.all.get(id)?.resource is some(resource) {
    resource.opened <= steps and (resource.closed else 0) <= steps
  }

  runs_are_sound(timeline, steps - 1)
  if steps > 0 { resources_note_no_future(timeline, id, steps - 1) }
}
