// Finds the step that the most spans share.
import ./objects { Step }
import ./program { Address }

// The steps at which one resource is held, and the `open` that made it.
pub data Span { first: Step, last: Step, opened_at: Address } where first <= last

// Returns the first such step, which is where one of them begins. The time that it takes doesn't
// depend on how long they are.
pub fn busiest_step(spans: [Span]) -> Step? {
  firsts = spans.map(span => span.first).sorted()
  lasts = spans.map(span => span.last).sorted()
  var busiest: Step? = none, most = 0
  for step in firsts {
    begun = firsts.partition_point(first => first <= step)
    ended = lasts.partition_point(last => last < step)
    if begun - ended > most {
      busiest = step
      most = begun - ended
    }
  }

  busiest
}

test "the busiest step is the first that the most spans have" (pairs: List<(u8, u8)>) {
  spans = pairs.map(((a, b)) => Span { first: a % 8, last: a % 8 + b % 4, opened_at: 0 })
  counts = List.filled_by(12, step => spans.count(span => span.first <= step <= span.last))
  expect busiest_step(spans) == counts.find_where(count => count > 0 and count == counts.max())
}
