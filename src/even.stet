// Shares out traffic among the carrier's intervals as if it had flowed evenly between readings.
// That's only a guess, so the bounds and the verdict never use it.
import ./align { Span }
import ./counters { Bits, Capacity }
import ./peak { Rate }

// The span's bits that had flowed by this time, rounded down.
fn flowed_by(span: Span, ms: Int) -> Bits {
  claim if span.bits.low >= 0 { result == even_total(span, ms) }

  if ms <= span.from_ms { return 0 }
  if ms >= span.to_ms { return span.bits.low }
  span.bits.low * (ms - span.from_ms) / (span.to_ms - span.from_ms)
}

// It's the running total that's rounded, and not each part, so that no bit is lost.
fn part_in(span: Span, from_ms: Int, to_ms: Int) -> Bits {
  flowed_by(span, to_ms) - flowed_by(span, from_ms)
}

fn is_covered(spans: [Span], from_ms: Int, to_ms: Int) -> Bool {
  claim if are_in_order(spans) { result == covers(spans, from_ms, to_ms) }

  var reached_ms = from_ms
  for span in spans {
    if span.from_ms > reached_ms { break }
    reached_ms = max(reached_ms, span.to_ms)
  }

  reached_ms >= to_ms
}

// Returns an interval's average rate in bits a second, or none unless the spans cover all of it.
// The spans are in order of time, and their bits are known exactly.
pub fn rate(spans: [Span], from_ms: Int, seconds: Int) -> Rate? {
  require seconds > 0

  claim if are_in_order(spans) {
    (result is not none) == covers(spans, from_ms, from_ms + seconds * 1000)
  }

  // Every span's part counts, and the rate is rounded down.
  claim if are_in_order(spans) and result is some(found) {
    0 <= bits_in(spans, from_ms, from_ms + seconds * 1000) - found * seconds < seconds
  }

  to_ms = from_ms + seconds * 1000
  near = align.overlapping(spans, from_ms, to_ms)
  proof if are_in_order(spans) { far_spans_have_no_part(spans, from_ms, to_ms) }
  if not is_covered(near, from_ms, to_ms) { return none }
  near.sum(span => part_in(span, from_ms, to_ms)) / seconds
}

// ## What spreading guarantees

pub spec fn are_in_order(spans: [Span]) -> Bool {
  (every span in spans { span.from_ms < span.to_ms and span.bits.low >= 0 })
    and every j in 0..spans.size {
      every i in 0..j { spans[i].to_ms <= spans[j].from_ms }
    }
}

pub spec fn is_spanned(spans: [Span], ms: Int) -> Bool {
  any span in spans { span.from_ms <= ms < span.to_ms }
}

pub spec fn covers(spans: [Span], from_ms: Int, to_ms: Int) -> Bool {
  every ms in from_ms..to_ms { is_spanned(spans, ms) }
}

// The whole bits that a span had carried by this time, if they flowed evenly.
spec fn even_total(span: Span, ms: Int) -> Int {
  if ms <= span.from_ms { return 0 }
  if ms >= span.to_ms { return span.bits.low }
  span.bits.low * (ms - span.from_ms) / (span.to_ms - span.from_ms)
}

spec fn even_part(span: Span, from_ms: Int, to_ms: Int) -> Int {
  even_total(span, to_ms) - even_total(span, from_ms)
}

pub spec fn bits_in(spans: [Span], from_ms: Int, to_ms: Int) -> Int {
  spans.sum(span => even_part(span, from_ms, to_ms))
}

// The bits of all the intervals that a span overlaps add up to just what it carried.
pub proof fn no_bit_is_made_or_lost(span: Span, start_ms: Int, length_ms: Int, intervals: Size) {
  require span.bits.low >= 0, length_ms > 0
  require start_ms <= span.from_ms < span.to_ms <= start_ms + intervals * length_ms

  claim range_list(0, intervals)
      .sum(i => even_part(span, start_ms + i * length_ms, start_ms + (i + 1) * length_ms))
    == span.bits.low

  parts_add_up(span, start_ms, length_ms, intervals)
}

// An even flow is one of the ways that the traffic may have gone, so its rate is within the bounds.
// `measured` has the spans that the bounds come from.
pub proof fn rate_is_within_bounds(
  spans: [Span],
  measured: [Span],
  capacity: Capacity,
  from_ms: Int,
  seconds: Int,
) {
  require seconds > 0, are_in_order(spans), align.are_sound(spans, capacity)
  require align.are_sound(measured, capacity),
    includes(spans, measured, from_ms, from_ms + seconds * 1000)

  claim if rate(spans, from_ms, seconds) returns some(found)
      and align.rate_bounds(measured, capacity, from_ms, seconds) returns bounds {
    bounds.low <= found <= bounds.high
  }

  to_ms = from_ms + seconds * 1000
  parts_are_within_shares(spans, measured, capacity, from_ms, to_ms)
  align.rooms_fit(spans, capacity, from_ms, to_ms, max(to_ms, spans.last()?.to_ms else to_ms))
}

// Whether the spans include each measured one that overlaps the interval.
pub spec fn includes(spans: [Span], measured: [Span], from_ms: Int, to_ms: Int) -> Bool {
  every span in measured {
    if max(span.from_ms, from_ms) < min(span.to_ms, to_ms) { spans.has(span) }
  }
}

proof fn parts_are_within_shares(
  spans: [Span],
  measured: [Span],
  capacity: Capacity,
  from_ms: Int,
  to_ms: Int,
) {
  require from_ms <= to_ms, are_in_order(spans), align.are_sound(spans, capacity)
  require align.are_sound(measured, capacity), includes(spans, measured, from_ms, to_ms)

  decreases spans.size + measured.size

  claim align.least_bits(measured, capacity, from_ms, to_ms) <= bits_in(spans, from_ms, to_ms)
  claim bits_in(spans, from_ms, to_ms)
      + measured.sum(span => align.idle_share(span, capacity, from_ms, to_ms))
    <= spans.sum(span => align.room(span, capacity, from_ms, to_ms))

  if measured.last() is some(far) and max(far.from_ms, from_ms) >= min(far.to_ms, to_ms) {
    parts_are_within_shares(spans, measured[..measured.size - 1], capacity, from_ms, to_ms)
  } else if spans.last() is some(last) {
    part_is_within_shares(last, capacity, from_ms, to_ms)
    rest = spans[..spans.size - 1]
    if measured.last() == last {
      parts_are_within_shares(rest, measured[..measured.size - 1], capacity, from_ms, to_ms)
    } else {
      parts_are_within_shares(rest, measured, capacity, from_ms, to_ms)
    }
  }
}

proof fn part_is_within_shares(span: Span, capacity: Capacity, from_ms: Int, to_ms: Int) {
  require from_ms <= to_ms, span.from_ms < span.to_ms
  require 0 <= span.bits.low <= span.bits.high <= capacity * 1000 * (span.to_ms - span.from_ms)

  claim 0 <= align.carried_share(span, capacity, from_ms, to_ms) <= even_part(span, from_ms, to_ms)
  claim even_part(span, from_ms, to_ms) + align.idle_share(span, capacity, from_ms, to_ms)
    <= align.room(span, capacity, from_ms, to_ms)

  start = min(max(from_ms, span.from_ms), span.to_ms)
  end = min(max(to_ms, span.from_ms), span.to_ms)
  part_is_never_negative(span, from_ms, to_ms)
  part_is_within_capacity(span, capacity, span.from_ms, start)
  part_is_within_capacity(span, capacity, start, end)
  part_is_within_capacity(span, capacity, end, span.to_ms)
}

proof fn part_is_within_capacity(span: Span, capacity: Capacity, from_ms: Int, to_ms: Int) {
  require span.from_ms <= from_ms <= to_ms <= span.to_ms, span.from_ms < span.to_ms
  require 0 <= span.bits.low <= capacity * 1000 * (span.to_ms - span.from_ms)

  claim even_part(span, from_ms, to_ms) <= capacity * 1000 * (to_ms - from_ms)

  // Each total is rounded down by less than a bit, and the room between them is a whole number.
  spec length = span.to_ms - span.from_ms
  prove even_total(span, to_ms) * length <= span.bits.low * (to_ms - span.from_ms)

  // The part is largest when the earlier total loses nearly a whole bit.
  prove span.bits.low * (from_ms - span.from_ms) < (even_total(span, from_ms) + 1) * length
  prove span.bits.low * (to_ms - from_ms) <= capacity * 1000 * length * (to_ms - from_ms)
}

proof fn parts_add_up(span: Span, start_ms: Int, length_ms: Int, intervals: Size) {
  claim range_list(0, intervals)
      .sum(i => even_part(span, start_ms + i * length_ms, start_ms + (i + 1) * length_ms))
    == even_part(span, start_ms, start_ms + intervals * length_ms)

  if intervals > 0 { parts_add_up(span, start_ms, length_ms, intervals - 1) }
}

proof fn part_is_never_negative(span: Span, from_ms: Int, to_ms: Int) {
  require span.bits.low >= 0, from_ms <= to_ms

  claim 0 <= even_part(span, from_ms, to_ms) <= span.bits.low
}

proof fn far_spans_have_no_part(spans: [Span], from_ms: Int, to_ms: Int) {
  require are_in_order(spans), from_ms <= to_ms

  spec near = align.overlapping(spans, from_ms, to_ms)
  claim are_in_order(near)
  claim covers(near, from_ms, to_ms) == covers(spans, from_ms, to_ms)
  claim 0 <= bits_in(near, from_ms, to_ms) == bits_in(spans, from_ms, to_ms)

  first = spans.partition_point(span => span.to_ms <= from_ms)
  end = first + near.size
  prove spans.is_partitioned(span => span.to_ms <= from_ms)
  prove identical(near, spans[first..end])
  prove every span in spans[..first] {
    span.to_ms <= from_ms and even_part(span, from_ms, to_ms) == 0
  }

  prove every span in near { even_part(span, from_ms, to_ms) >= 0 }
}
