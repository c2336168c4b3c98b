// Finds the step that the most spans share.
import ./objects { Step }
import ./program { Address }

// The steps at which one resource is held, and the `open` that made it.
pub data Span { first: Step, last: Step, opened_at: Address } where first <= last

pub spec fn count_at(spans: [Span], step: Int) -> Int {
  spans.count(span => span.first <= step <= span.last)
}

// Returns the first such step, which is where one of them begins. The time that it takes doesn't
// depend on how long they are.
pub fn busiest_step(spans: [Span]) -> Step? {
  claim (result is none) == spans.is_empty()
  claim if result is some(best) {
    count_at(spans, best) > 0 and every step: Step {
      count_at(spans, step) + Int(step < best) <= count_at(spans, best)
    }
  }

  firsts = spans.map(span => span.first).sorted()
  lasts = spans.map(span => span.last).sorted()
  var busiest: Step? = none, most = 0
  for done, step in firsts {
    invariant if busiest is some(best) {
      most == count_at(spans, best) and most > 0 and firsts[..done].has(best)
    } else {
      most == 0 and done == 0
    }

    invariant every first in firsts[..done] {
      count_at(spans, first) + Int(first < (busiest else 0)) <= most
    }

    begun = firsts.partition_point(first => first <= step)
    ended = lasts.partition_point(last => last < step)
    proof ended_spans_have_begun(spans, step)
    prove begun == firsts.count(first => first <= step)
    prove ended == lasts.count(last => last < step)
    prove begun - ended == count_at(spans, step)
    prove count_at(spans, step) > 0
    if begun - ended > most {
      busiest = step
      most = begun - ended
    }
  }

  prove every span in spans { firsts.has(span.first) }
  prove every step: Step { count_at(spans, step) + Int(step < (busiest else 0)) <= most } by {
    count_only_rises_at_a_first(spans, step)
  }

  busiest
}

proof fn ended_spans_have_begun(spans: [Span], step: Int) {
  claim count_at(spans, step)
    == spans.count(span => span.first <= step) - spans.count(span => span.last < step)
}

proof fn count_only_rises_at_a_first(spans: [Span], step: Int) {
  decreases step
  claim count_at(spans, step) == 0 or any span in spans {
    span.first <= step and count_at(spans, step) <= count_at(spans, span.first)
  }

  if step > 0 and every span in spans { span.first != step } {
    count_only_rises_at_a_first(spans, step - 1)
  }
}

test "the busiest step is the first that the most spans have" (pairs: List<(u8, u8)>) {
  spans = pairs.map(((a, b)) => Span { first: a % 8, last: a % 8 + b % 4, opened_at: 0 })
  counts = List.filled_by(12, step => spans.count(span => span.first <= step <= span.last))
  expect busiest_step(spans) == counts.find_where(count => count > 0 and count == counts.max())
}
