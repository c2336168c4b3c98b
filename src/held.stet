// Finds the most resources that a run holds at once.
//
// A resource is *held* at a step if, just before it, the resource has been opened, the program
// hasn't closed it, and its wrapper is reachable. None of those can stop and start again, so each
// resource is held for one span of steps, which one run with no collections can find.
import ./liveness { Liveness }
import ./objects { Step }
import ./program { Address, Input, Program }
import ./replay { Replay, replay }
import ./spans { Span, busiest_step }

// The first step with the most held, its instruction, and the `open` of each resource that's held.
pub data Peak { step: Step, at: Address, openings: List<Address> }

// Returns none if no step has anything held.
pub fn find_peak(program: Program, liveness: Liveness, input: Input) -> Peak? {
  proved require liveness.is_right_for(program)

  spans = held_spans(replay(program, liveness, input, []))
  step = try busiest_step(spans)

  // More are held than at the step before, so that one was an `open`.
  newest = spans.first_where(span => span.first == step) else panic("a span begins there")
  Peak {
    step,
    at: program.first_step_from(newest.opened_at + 1),
    openings: spans.filter(span => span.first <= step <= span.last).map(span => span.opened_at),
  }
}

// Leaves out the resources that are never held.
fn held_spans(replayed: Replay) -> List<Span> {
  var spans = List<Span>()
  for id, object in replayed.objects.all {
    resource = object.resource else continue
    last_reachable = replayed.lifetimes.end_of(id).step
    last = min(last_reachable, resource.closed else last_reachable)
    if resource.opened < last {
      spans.push(Span { first: resource.opened + 1, last, opened_at: resource.opened_at })
    }
  }

  spans
}
