// Shares out traffic among the carrier's intervals as if it had flowed evenly between readings.
// That's only a guess, so the bounds and the verdict never use it.
import ./align { Span }
import ./counters { Bits, Capacity }
import ./peak { Rate }

// The span's bits that had flowed by this time, rounded down.
fn flowed_by(span: Span, us: Int) -> Bits {
  claim if span.bits.low >= 0 { result == even_total(span, us) }

  if us <= span.from_us { return 0 }
  if us >= span.to_us { return span.bits.low }
  span.bits.low * (us - span.from_us) / (span.to_us - span.from_us)
}

// It's the running total that's rounded, and not each part, so that no bit is lost.
fn part_in(span: Span, from_us: Int, to_us: Int) -> Bits {
  flowed_by(span, to_us) - flowed_by(span, from_us)
}

fn is_covered(spans: [Span], from_us: Int, to_us: Int) -> Bool {
  claim if are_in_order(spans) { result == covers(spans, from_us, to_us) }

  var reached_us = from_us
  for span in spans {
    if span.from_us > reached_us { break }
    reached_us = max(reached_us, span.to_us)
  }

  reached_us >= to_us
}

// Returns an interval's average rate in bits a second, or none unless the spans cover all of it.
// The spans are in order of time, and their bits are known exactly.
pub fn rate(spans: [Span], from_us: Int, seconds: Int) -> Rate? {
  require seconds > 0

  claim if are_in_order(spans) {
    (result is not none) == covers(spans, from_us, from_us + seconds * 1_000_000)
  }

  // Every span's part counts, and the rate is rounded down.
  claim if are_in_order(spans) and result is some(found) {
    0 <= bits_in(spans, from_us, from_us + seconds * 1_000_000) - found * seconds < seconds
  }

  to_us = from_us + seconds * 1_000_000
  near = align.overlapping(spans, from_us, to_us)
  proof if are_in_order(spans) { far_spans_have_no_part(spans, from_us, to_us) }
  if not is_covered(near, from_us, to_us) { return none }
  near.sum(span => part_in(span, from_us, to_us)) / seconds
}

// ## What spreading guarantees

pub spec fn are_in_order(spans: [Span]) -> Bool {
  (every span in spans { span.from_us < span.to_us and span.bits.low >= 0 })
    and every j in 0..spans.size {
      every i in 0..j { spans[i].to_us <= spans[j].from_us }
    }
}

pub spec fn is_spanned(spans: [Span], us: Int) -> Bool {
  any span in spans { span.from_us <= us < span.to_us }
}

pub spec fn covers(spans: [Span], from_us: Int, to_us: Int) -> Bool {
  every us in from_us..to_us { is_spanned(spans, us) }
}

// The whole bits that a span had carried by this time, if they flowed evenly.
spec fn even_total(span: Span, us: Int) -> Int {
  if us <= span.from_us { return 0 }
  if us >= span.to_us { return span.bits.low }
  span.bits.low * (us - span.from_us) / (span.to_us - span.from_us)
}

spec fn even_part(span: Span, from_us: Int, to_us: Int) -> Int {
  even_total(span, to_us) - even_total(span, from_us)
}

pub spec fn bits_in(spans: [Span], from_us: Int, to_us: Int) -> Int {
  spans.sum(span => even_part(span, from_us, to_us))
}

// The bits of all the intervals that a span overlaps add up to just what it carried.
pub proof fn no_bit_is_made_or_lost(span: Span, start_us: Int, length_us: Int, intervals: Size) {
  require span.bits.low >= 0, length_us > 0
  require start_us <= span.from_us < span.to_us <= start_us + intervals * length_us

  claim range_list(0, intervals)
      .sum(i => even_part(span, start_us + i * length_us, start_us + (i + 1) * length_us))
    == span.bits.low

  parts_add_up(span, start_us, length_us, intervals)
}

// An even flow is one of the ways that the traffic may have gone, so its rate is within the bounds.
// `measured` has the spans that the bounds come from.
pub proof fn rate_is_within_bounds(
  spans: [Span],
  measured: [Span],
  capacity: Capacity,
  from_us: Int,
  seconds: Int,
) {
  require seconds > 0, are_in_order(spans), align.are_sound(spans, capacity)
  require align.are_sound(measured, capacity),
    includes(spans, measured, from_us, from_us + seconds * 1_000_000)

  claim if rate(spans, from_us, seconds) returns some(found)
      and align.rate_bounds(measured, capacity, from_us, seconds) returns bounds {
    bounds.low <= found <= bounds.high
  }

  to_us = from_us + seconds * 1_000_000
  parts_are_within_shares(spans, measured, capacity, from_us, to_us)
  align.rooms_fit(spans, capacity, from_us, to_us, max(to_us, spans.last()?.to_us else to_us))
}

// Whether the spans include each measured one that overlaps the interval.
pub spec fn includes(spans: [Span], measured: [Span], from_us: Int, to_us: Int) -> Bool {
  every span in measured {
    if max(span.from_us, from_us) < min(span.to_us, to_us) { spans.has(span) }
  }
}

proof fn parts_are_within_shares(
  spans: [Span],
  measured: [Span],
  capacity: Capacity,
  from_us: Int,
  to_us: Int,
) {
  require from_us <= to_us, are_in_order(spans), align.are_sound(spans, capacity)
  require align.are_sound(measured, capacity), includes(spans, measured, from_us, to_us)

  decreases spans.size + measured.size

  claim align.least_bits(measured, capacity, from_us, to_us) <= bits_in(spans, from_us, to_us)
  claim bits_in(spans, from_us, to_us)
      + measured.sum(span => align.idle_share(span, capacity, from_us, to_us))
    <= spans.sum(span => align.room(span, capacity, from_us, to_us))

  if measured.last() is some(far) and max(far.from_us, from_us) >= min(far.to_us, to_us) {
    parts_are_within_shares(spans, measured[..measured.size - 1], capacity, from_us, to_us)
  } else if spans.last() is some(last) {
    part_is_within_shares(last, capacity, from_us, to_us)
    rest = spans[..spans.size - 1]
    if measured.last() == last {
      parts_are_within_shares(rest, measured[..measured.size - 1], capacity, from_us, to_us)
    } else {
      parts_are_within_shares(rest, measured, capacity, from_us, to_us)
    }
  }
}

proof fn part_is_within_shares(span: Span, capacity: Capacity, from_us: Int, to_us: Int) {
  require from_us <= to_us, span.from_us < span.to_us
  require 0 <= span.bits.low <= span.bits.high <= capacity * (span.to_us - span.from_us)

  claim 0 <= align.carried_share(span, capacity, from_us, to_us) <= even_part(span, from_us, to_us)
  claim even_part(span, from_us, to_us) + align.idle_share(span, capacity, from_us, to_us)
    <= align.room(span, capacity, from_us, to_us)

  start = min(max(from_us, span.from_us), span.to_us)
  end = min(max(to_us, span.from_us), span.to_us)
  part_is_never_negative(span, from_us, to_us)
  part_is_within_capacity(span, capacity, span.from_us, start)
  part_is_within_capacity(span, capacity, start, end)
  part_is_within_capacity(span, capacity, end, span.to_us)
}

proof fn part_is_within_capacity(span: Span, capacity: Capacity, from_us: Int, to_us: Int) {
  require span.from_us <= from_us <= to_us <= span.to_us, span.from_us < span.to_us
  require 0 <= span.bits.low <= capacity * (span.to_us - span.from_us)

  claim even_part(span, from_us, to_us) <= capacity * (to_us - from_us)

  spec length = span.to_us - span.from_us

  // Each total is rounded down by less than a bit, and the room between them is a whole number.
  prove even_total(span, to_us) * length <= span.bits.low * (to_us - span.from_us)

  // The part is largest when the earlier total loses nearly a whole bit.
  prove span.bits.low * (from_us - span.from_us) < (even_total(span, from_us) + 1) * length
  prove span.bits.low * (to_us - from_us) <= capacity * length * (to_us - from_us)
}

proof fn parts_add_up(span: Span, start_us: Int, length_us: Int, intervals: Size) {
  claim range_list(0, intervals)
      .sum(i => even_part(span, start_us + i * length_us, start_us + (i + 1) * length_us))
    == even_part(span, start_us, start_us + intervals * length_us)

  if intervals > 0 { parts_add_up(span, start_us, length_us, intervals - 1) }
}

proof fn part_is_never_negative(span: Span, from_us: Int, to_us: Int) {
  require span.bits.low >= 0, from_us <= to_us

  claim 0 <= even_part(span, from_us, to_us) <= span.bits.low
}

proof fn far_spans_have_no_part(spans: [Span], from_us: Int, to_us: Int) {
  require are_in_order(spans), from_us <= to_us

  spec near = align.overlapping(spans, from_us, to_us)
  claim are_in_order(near)
  claim covers(near, from_us, to_us) == covers(spans, from_us, to_us)
  claim 0 <= bits_in(near, from_us, to_us) == bits_in(spans, from_us, to_us)

  first = spans.partition_point(span => span.to_us <= from_us)
  end = first + near.size
  prove spans.is_partitioned(span => span.to_us <= from_us)
  prove identical(near, spans[first..end])
  prove every span in spans[..first] {
    span.to_us <= from_us and even_part(span, from_us, to_us) == 0
  }

  prove every span in near { even_part(span, from_us, to_us) >= 0 }
}
