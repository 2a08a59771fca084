// Fits what was measured between readings into the carrier's intervals. It assumes nothing about
// when the traffic flowed, except that a link can't carry more than its capacity.
import ./counters { Bits, Bounds, Capacity, most_bits }

// The bits that went one way between two readings.
pub data Span { from_ms: Int, to_ms: Int, bits: Bounds }

fn overlap_ms(span: Span, from_ms: Int, to_ms: Int) -> Int {
  max(min(span.to_ms, to_ms) - max(span.from_ms, from_ms), 0)
}

// The span's bits that must be in this interval, since the rest of the span has no room for them.
fn surely_carried(span: Span, capacity: Capacity, from_ms: Int, to_ms: Int) -> Bits {
  outside_ms = span.to_ms - span.from_ms - overlap_ms(span, from_ms, to_ms)
  max(span.bits.low - most_bits(capacity, outside_ms), 0)
}

// The room in this interval that's unused even if all of the span's bits are in it.
fn surely_idle(span: Span, capacity: Capacity, from_ms: Int, to_ms: Int) -> Bits {
  max(most_bits(capacity, overlap_ms(span, from_ms, to_ms)) - span.bits.high, 0)
}

// Returns the least and the most bits that an interval can have had. The most is the link's
// capacity, less only what the spans show to be idle.
fn bits_in(spans: [Span], capacity: Capacity, from_ms: Int, to_ms: Int) -> Bounds {
  claim result.low == least_bits(spans, capacity, from_ms, to_ms)
  claim result.high == most_possible_bits(spans, capacity, from_ms, to_ms)

  Bounds {
    low: spans.sum(span => surely_carried(span, capacity, from_ms, to_ms)),
    high: most_bits(capacity, to_ms - from_ms)
      - spans.sum(span => surely_idle(span, capacity, from_ms, to_ms)),
  }
}

pub fn overlapping(spans: [Span], from_ms: Int, to_ms: Int) -> [Span] {
  rest = spans[spans.partition_point(span => span.to_ms <= from_ms)..]
  rest[..rest.find_where(span => span.from_ms >= to_ms) else rest.size]
}

// Returns bounds on an interval's average rate, in bits a second. The spans are in order of time.
pub fn rate_bounds(spans: [Span], capacity: Capacity, from_ms: Int, seconds: Int) -> Bounds {
  require seconds > 0

  claim result.low >= 0

  // An interval that no span touches may have been anything from idle to full.
  claim if every span in spans {
    span.to_ms <= from_ms or span.from_ms >= from_ms + seconds * 1000
  } {
    result.low == 0 and result.high == capacity * 1_000_000
  }

  // Every span's share counts, and the rate is rounded outward by less than a bit a second.
  claim if are_sound(spans, capacity) {
    0
        <= least_bits(spans, capacity, from_ms, from_ms + seconds * 1000) - result.low * seconds
        < seconds
      and 0
        <= result.high * seconds
          - most_possible_bits(spans, capacity, from_ms, from_ms + seconds * 1000)
        < seconds
  }

  to_ms = from_ms + seconds * 1000
  proof if are_sound(spans, capacity) { far_spans_have_no_share(spans, capacity, from_ms, to_ms) }
  bits = bits_in(overlapping(spans, from_ms, to_ms), capacity, from_ms, to_ms)
  Bounds { low: bits.low.floor_div(seconds), high: (bits.high + seconds - 1).floor_div(seconds) }
}

// Whether the link could have had this history, where `total(t)` is all the bits that it had
// carried by the time t.
pub spec fn is_possible(total: fn(Int) -> Int, capacity: Int) -> Bool {
  every a: Int, b: Int {
    if a <= b { 0 <= total(b) - total(a) <= capacity * 1000 * (b - a) }
  }
}

// Whether the spans are in order, and each is true to the history.
pub spec fn fits(total: fn(Int) -> Int, spans: [Span]) -> Bool {
  (every span in spans {
    span.from_ms <= span.to_ms
      and span.bits.low <= total(span.to_ms) - total(span.from_ms) <= span.bits.high
  }) and every i in 1..spans.size { spans[i - 1].to_ms <= spans[i].from_ms }
}

// However the traffic was spread between the readings, its real rate is within the bounds.
pub proof fn true_rate_is_within_bounds(
  total: fn(Int) -> Int,
  spans: [Span],
  capacity: Capacity,
  from_ms: Int,
  seconds: Int,
) {
  require seconds > 0, is_possible(total, capacity), fits(total, spans)

  claim rate_bounds(spans, capacity, from_ms, seconds).low * seconds
    <= total(from_ms + seconds * 1000) - total(from_ms)
    <= rate_bounds(spans, capacity, from_ms, seconds).high * seconds

  to_ms = from_ms + seconds * 1000
  if to_ms <= Int.max_value() {
    near = overlapping(spans, from_ms, to_ms)
    shares_add_up(total, near, capacity, from_ms, to_ms, max(to_ms, near.last()?.to_ms else to_ms))
  }
}

// Whether the spans are in order, and each has no more bits than the link can carry.
pub spec fn are_sound(spans: [Span], capacity: Int) -> Bool {
  (every span in spans {
    span.from_ms <= span.to_ms
      and 0 <= span.bits.low <= span.bits.high <= capacity * 1000 * (span.to_ms - span.from_ms)
  })
    and every j in 0..spans.size {
      every i in 0..j { spans[i].to_ms <= spans[j].from_ms }
    }
}

// Whether this millisecond is in a span whose bits are known exactly, and all within the interval.
pub spec fn is_known_at(spans: [Span], ms: Int, from_ms: Int, to_ms: Int) -> Bool {
  any span in spans {
    from_ms <= span.from_ms <= ms < span.to_ms <= to_ms and span.bits.low == span.bits.high
  }
}

// If exact measurements fill an interval, only the rounding separates its bounds.
pub proof fn exact_spans_give_the_exact_rate(
  spans: [Span],
  capacity: Capacity,
  from_ms: Int,
  seconds: Int,
) {
  require seconds > 0, are_sound(spans, capacity)
  require every ms in from_ms..from_ms + seconds * 1000 {
    is_known_at(spans, ms, from_ms, from_ms + seconds * 1000)
  }

  claim if rate_bounds(spans, capacity, from_ms, seconds) returns rate { rate.high - rate.low <= 1 }

  to_ms = from_ms + seconds * 1000
  known_time_is_all_shared_out(spans, capacity, from_ms, to_ms, to_ms)
}

pub proof fn bounds_never_cross(spans: [Span], capacity: Capacity, from_ms: Int, seconds: Int) {
  require seconds > 0, are_sound(spans, capacity)

  claim if rate_bounds(spans, capacity, from_ms, seconds) returns rate { rate.low <= rate.high }

  to_ms = from_ms + seconds * 1000
  rooms_fit(spans, capacity, from_ms, to_ms, max(to_ms, spans.last()?.to_ms else to_ms))
  shares_fit_their_rooms(spans, capacity, from_ms, to_ms)
}

// The bits that the link can carry in the time that the span and the interval have in common.
pub spec fn room(span: Span, capacity: Int, from_ms: Int, to_ms: Int) -> Int {
  capacity * 1000 * max(min(span.to_ms, to_ms) - max(span.from_ms, from_ms), 0)
}

// Spans that are over by `until_ms` have no more room than the interval had by then.
pub proof fn rooms_fit(spans: [Span], capacity: Capacity, from_ms: Int, to_ms: Int, until_ms: Int) {
  require are_sound(spans, capacity), from_ms <= to_ms
  require if spans.last() is some(last) { last.to_ms <= until_ms }

  claim spans.sum(span => room(span, capacity, from_ms, to_ms))
    <= capacity * 1000 * (inside(until_ms, from_ms, to_ms) - from_ms)

  if spans.last() is some(last) {
    rooms_fit(spans[..spans.size - 1], capacity, from_ms, to_ms, last.from_ms)
  }
}

proof fn shares_fit_their_rooms(spans: [Span], capacity: Capacity, from_ms: Int, to_ms: Int) {
  require are_sound(spans, capacity), from_ms <= to_ms

  claim least_bits(spans, capacity, from_ms, to_ms)
      + spans.sum(span => idle_share(span, capacity, from_ms, to_ms))
    <= spans.sum(span => room(span, capacity, from_ms, to_ms))

  if spans.size > 0 {
    shares_fit_their_rooms(spans[..spans.size - 1], capacity, from_ms, to_ms)
  }
}

pub spec fn least_bits(spans: [Span], capacity: Int, from_ms: Int, to_ms: Int) -> Int {
  spans.sum(span => carried_share(span, capacity, from_ms, to_ms))
}

spec fn most_possible_bits(spans: [Span], capacity: Int, from_ms: Int, to_ms: Int) -> Int {
  capacity * 1000 * (to_ms - from_ms)
    - spans.sum(span => idle_share(span, capacity, from_ms, to_ms))
}

spec fn inside(ms: Int, from_ms: Int, to_ms: Int) -> Int { min(max(ms, from_ms), to_ms) }

pub spec fn carried_share(span: Span, capacity: Int, from_ms: Int, to_ms: Int) -> Int {
  max(
    span.bits.low - capacity * 1000 * (
      span.to_ms - span.from_ms - max(min(span.to_ms, to_ms) - max(span.from_ms, from_ms), 0)
    ),
    0,
  )
}

pub spec fn idle_share(span: Span, capacity: Int, from_ms: Int, to_ms: Int) -> Int {
  max(
    capacity * 1000 * max(min(span.to_ms, to_ms) - max(span.from_ms, from_ms), 0) - span.bits.high,
    0,
  )
}

proof fn share_is_true(
  total: fn(Int) -> Int,
  span: Span,
  capacity: Capacity,
  from_ms: Int,
  to_ms: Int,
) {
  require is_possible(total, capacity), from_ms <= to_ms, span.from_ms <= span.to_ms
  require span.bits.low <= total(span.to_ms) - total(span.from_ms) <= span.bits.high

  spec start = inside(span.from_ms, from_ms, to_ms)
  spec end = inside(span.to_ms, from_ms, to_ms)
  claim carried_share(span, capacity, from_ms, to_ms) <= total(end) - total(start)
  claim idle_share(span, capacity, from_ms, to_ms)
    <= capacity * 1000 * (end - start) - (total(end) - total(start))
}

// Spans that are over by `until_ms` claim no more of the interval than it had by then.
proof fn shares_add_up(
  total: fn(Int) -> Int,
  spans: [Span],
  capacity: Capacity,
  from_ms: Int,
  to_ms: Int,
  until_ms: Int,
) {
  require is_possible(total, capacity), fits(total, spans), from_ms <= to_ms
  require if spans.last() is some(last) { last.to_ms <= until_ms }

  spec end = inside(until_ms, from_ms, to_ms)
  claim spans.sum(span => carried_share(span, capacity, from_ms, to_ms))
    <= total(end) - total(from_ms)
  claim spans.sum(span => idle_share(span, capacity, from_ms, to_ms))
    <= capacity * 1000 * (end - from_ms) - (total(end) - total(from_ms))

  if spans.last() is some(last) {
    shares_add_up(total, spans[..spans.size - 1], capacity, from_ms, to_ms, last.from_ms)
    share_is_true(total, last, capacity, from_ms, to_ms)
  }
}

// Each bit of room in time that's known is either surely carried or surely idle.
proof fn known_time_is_all_shared_out(
  spans: [Span],
  capacity: Capacity,
  from_ms: Int,
  to_ms: Int,
  until_ms: Int,
) {
  require are_sound(spans, capacity), from_ms <= until_ms <= to_ms
  require every ms in from_ms..until_ms { is_known_at(spans, ms, from_ms, to_ms) }

  claim most_possible_bits(spans, capacity, from_ms, to_ms)
      - least_bits(spans, capacity, from_ms, to_ms)
    <= capacity * 1000 * (to_ms - until_ms)

  if from_ms < until_ms { prove is_known_at(spans, until_ms - 1, from_ms, to_ms) }
  if spans.last() is some(last) {
    rest = spans[..spans.size - 1]
    if from_ms <= last.from_ms < until_ms
        and last.to_ms <= to_ms
        and last.bits.low == last.bits.high {
      known_time_is_all_shared_out(rest, capacity, from_ms, to_ms, last.from_ms)
    } else {
      known_time_is_all_shared_out(rest, capacity, from_ms, to_ms, until_ms)
    }
  }
}

proof fn far_spans_have_no_share(spans: [Span], capacity: Capacity, from_ms: Int, to_ms: Int) {
  require are_sound(spans, capacity), from_ms <= to_ms

  spec near = overlapping(spans, from_ms, to_ms)
  claim least_bits(near, capacity, from_ms, to_ms) == least_bits(spans, capacity, from_ms, to_ms)
  claim most_possible_bits(near, capacity, from_ms, to_ms)
    == most_possible_bits(spans, capacity, from_ms, to_ms)

  first = spans.partition_point(span => span.to_ms <= from_ms)
  end = first + near.size
  prove spans.is_partitioned(span => span.to_ms <= from_ms)
  prove identical(near, spans[first..end])
  prove every span in spans[..first] {
    carried_share(span, capacity, from_ms, to_ms) == 0
      and idle_share(span, capacity, from_ms, to_ms) == 0
  }

  prove every span in spans[end..] { span.from_ms >= to_ms }
  prove every span in spans[end..] {
    carried_share(span, capacity, from_ms, to_ms) == 0
      and idle_share(span, capacity, from_ms, to_ms) == 0
  }

  prove identical(spans, spans[..first] + near + spans[end..])
}
