// Shares out traffic among the carrier's intervals as if it had flowed evenly between readings.
// That's only a guess, so the bounds and the verdict never use it.
import ./align { Span }
import ./counters { Bits }
import ./peak { Rate }

// The span's bits that had flowed by this time, rounded down.
fn flowed_by(span: Span, ms: Int) -> Bits {
  if ms <= span.from_ms { return 0 }
  if ms >= span.to_ms { return span.bits.low }
  span.bits.low * (ms - span.from_ms) / (span.to_ms - span.from_ms)
}

// It's the running total that's rounded, and not each part, so that no bit is lost.
fn part_in(span: Span, from_ms: Int, to_ms: Int) -> Bits {
  flowed_by(span, to_ms) - flowed_by(span, from_ms)
}

fn is_covered(spans: [Span], from_ms: Int, to_ms: Int) -> Bool {
  var reached_ms = from_ms
  for span in spans {
    if span.from_ms > reached_ms { break }
    reached_ms = max(reached_ms, span.to_ms)
  }

  reached_ms >= to_ms
}

// Returns an interval's average rate in bits a second, or none unless the spans cover all of it.
// The spans are in order of time, and their bits are known exactly.
pub fn rate(spans: [Span], from_ms: Int, seconds: Int) -> Rate? {
  require seconds > 0

  to_ms = from_ms + seconds * 1000
  near = align.overlapping(spans, from_ms, to_ms)
  if not is_covered(near, from_ms, to_ms) { return none }
  near.sum(span => part_in(span, from_ms, to_ms)) / seconds
}
