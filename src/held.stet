// Finds the most resources that a run holds at once.
//
// A resource is *held* at a step if, just before it, the resource has been opened, the program
// hasn't closed it, and its wrapper is reachable. None of those can stop and start again, so each
// resource is held for one span of steps, which one run with no collections can find.
import ./liveness { Liveness }
import ./machine { Machine }
import ./objects { ObjectId, Step }
import ./program { Address, Input, Program }
import ./replay { Replay, replay, shows_held }
import ./run { Fault }
import ./spans { Span, busiest_step, count_at }
import ./timeline { Timeline }

// The first step with the most held, its instruction, and the `open` of each resource that's held.
pub data Peak { step: Step, at: Address, openings: List<Address> }

// Returns the `open` of each resource that's held at the step, in the order that they were opened.
pub spec fn held_at(timeline: Timeline, step: Int) -> [Int] {
  run = timeline.after(step - 1) else return []
  held_among(timeline, step, run.objects.all.size)
}

// This looks only at the first `count` objects.
spec fn held_among(timeline: Timeline, step: Int, count: Int) -> [Int] {
  decreases count

  if count <= 0 { return [] }
  earlier = held_among(timeline, step, count - 1)
  if timeline.held_resource(count - 1, step) is some(at) { earlier + [at] } else { earlier }
}

spec fn openings_at(spans: [Span], step: Int) -> [Int] {
  spans.filter(span => span.first <= step <= span.last).map(span => span.opened_at)
}

// Returns none if no step has anything held.
pub fn find_peak(program: Program, liveness: Liveness, input: Input) -> Peak? {
  proved require liveness.is_right_for(program)
  spec timeline = Timeline { program, liveness, input }

  // It runs the input once, and fails just if that has a fault.
  claim Machine.new.calls.size == 1
  claim succeeds == timeline.finishes()
  claim if fails Fault(fault) { fault.input_line == input.line }

  // It lists exactly what's held at its step. No step has more, and no earlier one has as many.
  claim if succeeds and result is some(peak) {
    peak.openings == held_at(timeline, peak.step) and peak.openings.size > 0 and every step: Step {
      held_at(timeline, step).size + Int(step < peak.step) <= peak.openings.size
    }
  }

  claim if succeeds and result is none {
    every step: Step { held_at(timeline, step).size == 0 }
  }

  replayed = replay(program, liveness, input, [])
  spans = held_spans(replayed, proof_only(timeline))
  prove every each: Step { held_at(timeline, each).size == count_at(spans, each) }
  step = try busiest_step(spans)

  // More are held than at the step before, so that one was an `open`.
  newest = spans.first_where(span => span.first == step) else panic("a span begins there")
  Peak {
    step,
    at: program.first_step_from(newest.opened_at + 1),
    openings: spans.filter(span => span.first <= step <= span.last).map(span => span.opened_at),
  }
}

// Leaves out the resources that are never held.
fn held_spans(replayed: Replay, timeline: ProofOnly<Timeline>) -> List<Span> {
  proved require shows_held(replayed.objects.all, replayed.lifetimes, timeline)
  claim every step: Step { openings_at(result, step) == held_at(timeline, step) }

  var spans = List<Span>()
  for id, object in replayed.objects.all {
    invariant every step: Step { openings_at(spans, step) == held_among(timeline, step, id) }

    resource = object.resource else continue
    last_reachable = replayed.lifetimes.end_of(id).step
    last = min(last_reachable, resource.closed else last_reachable)
    if resource.opened < last {
      spans.push(Span { first: resource.opened + 1, last, opened_at: resource.opened_at })
    }
  }

  prove every step: Step {
    held_among(timeline, step, replayed.objects.all.size) == held_at(timeline, step)
  } by {
    spec made = timeline.after(step - 1)?.objects.all.size else 0
    no_more_are_held(
      timeline,
      step,
      min(made, replayed.objects.all.size),
      max(made, replayed.objects.all.size),
    )
  }

  spans
}

proof fn no_more_are_held(timeline: Timeline, step: Int, count: Int, more: Int) {
  require 0 <= count <= more
    and every id in count..more { timeline.held_resource(id, step) is none }
  claim held_among(timeline, step, more) == held_among(timeline, step, count)

  if count < more { no_more_are_held(timeline, step, count, more - 1) }
}
