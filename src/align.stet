// Fits what was measured between readings into the carrier's intervals. It assumes nothing about
// when the traffic flowed, except that a link can't carry more than its capacity.
import ./counters { Bits, Bounds, Capacity, most_bits }

// The bits that went one way between two readings.
pub data Span { from_us: Int, to_us: Int, bits: Bounds }

fn overlap_us(span: Span, from_us: Int, to_us: Int) -> Int {
  max(min(span.to_us, to_us) - max(span.from_us, from_us), 0)
}

// The span's bits that must be in this interval, since the rest of the span has no room for them.
fn surely_carried(span: Span, capacity: Capacity, from_us: Int, to_us: Int) -> Bits {
  outside_us = span.to_us - span.from_us - overlap_us(span, from_us, to_us)
  max(span.bits.low - most_bits(capacity, outside_us), 0)
}

// The room in this interval that's unused even if all of the span's bits are in it.
fn surely_idle(span: Span, capacity: Capacity, from_us: Int, to_us: Int) -> Bits {
  max(most_bits(capacity, overlap_us(span, from_us, to_us)) - span.bits.high, 0)
}

// Returns the least and the most bits that an interval can have had. The most is the link's
// capacity, less only what the spans show to be idle.
fn bits_in(spans: [Span], capacity: Capacity, from_us: Int, to_us: Int) -> Bounds {
  claim result.low == least_bits(spans, capacity, from_us, to_us)
  claim result.high == most_possible_bits(spans, capacity, from_us, to_us)

  Bounds {
    low: spans.sum(span => surely_carried(span, capacity, from_us, to_us)),
    high: most_bits(capacity, to_us - from_us)
      - spans.sum(span => surely_idle(span, capacity, from_us, to_us)),
  }
}

pub fn overlapping(spans: [Span], from_us: Int, to_us: Int) -> [Span] {
  rest = spans[spans.partition_point(span => span.to_us <= from_us)..]
  rest[..rest.find_where(span => span.from_us >= to_us) else rest.size]
}

// Returns bounds on an interval's average rate, in bits a second. The spans are in order of time.
pub fn rate_bounds(spans: [Span], capacity: Capacity, from_us: Int, seconds: Int) -> Bounds {
  require seconds > 0

  claim result.low >= 0

  // An interval that no span touches may have been anything from idle to full.
  claim if every span in spans {
    span.to_us <= from_us or span.from_us >= from_us + seconds * 1_000_000
  } {
    result.low == 0 and result.high == capacity * 1_000_000
  }

  // Every span's share counts, and the rate is rounded outward by less than a bit a second.
  claim if are_sound(spans, capacity) {
    0
        <= least_bits(spans, capacity, from_us, from_us + seconds * 1_000_000)
          - result.low * seconds
        < seconds
      and 0
        <= result.high * seconds
          - most_possible_bits(spans, capacity, from_us, from_us + seconds * 1_000_000)
        < seconds
  }

  to_us = from_us + seconds * 1_000_000
  proof if are_sound(spans, capacity) { far_spans_have_no_share(spans, capacity, from_us, to_us) }
  bits = bits_in(overlapping(spans, from_us, to_us), capacity, from_us, to_us)
  Bounds { low: bits.low.floor_div(seconds), high: (bits.high + seconds - 1).floor_div(seconds) }
}

// Whether the link could have had this history, where `total(t)` is all the bits that it had
// carried by the time t.
pub spec fn is_possible(total: fn(Int) -> Int, capacity: Int) -> Bool {
  every a: Int, b: Int {
    if a <= b { 0 <= total(b) - total(a) <= capacity * (b - a) }
  }
}

// Whether the spans are in order, and each is true to the history.
pub spec fn fits(total: fn(Int) -> Int, spans: [Span]) -> Bool {
  (every span in spans {
    span.from_us <= span.to_us
      and span.bits.low <= total(span.to_us) - total(span.from_us) <= span.bits.high
  }) and every i in 1..spans.size { spans[i - 1].to_us <= spans[i].from_us }
}

// However the traffic was spread between the readings, its real rate is within the bounds.
pub proof fn true_rate_is_within_bounds(
  total: fn(Int) -> Int,
  spans: [Span],
  capacity: Capacity,
  from_us: Int,
  seconds: Int,
) {
  require seconds > 0, is_possible(total, capacity), fits(total, spans)

  claim rate_bounds(spans, capacity, from_us, seconds).low * seconds
    <= total(from_us + seconds * 1_000_000) - total(from_us)
    <= rate_bounds(spans, capacity, from_us, seconds).high * seconds

  to_us = from_us + seconds * 1_000_000
  if to_us <= Int.max_value() {
    near = overlapping(spans, from_us, to_us)
    shares_add_up(total, near, capacity, from_us, to_us, max(to_us, near.last()?.to_us else to_us))
  }
}

// Whether the spans are in order, and each has no more bits than the link can carry.
pub spec fn are_sound(spans: [Span], capacity: Int) -> Bool {
  (every span in spans {
    span.from_us <= span.to_us
      and 0 <= span.bits.low <= span.bits.high <= capacity * (span.to_us - span.from_us)
  })
    and every j in 0..spans.size {
      every i in 0..j { spans[i].to_us <= spans[j].from_us }
    }
}

// Whether this microsecond is in a span whose bits are known exactly, and all within the interval.
pub spec fn is_known_at(spans: [Span], us: Int, from_us: Int, to_us: Int) -> Bool {
  any span in spans {
    from_us <= span.from_us <= us < span.to_us <= to_us and span.bits.low == span.bits.high
  }
}

// If exact measurements fill an interval, only the rounding separates its bounds.
pub proof fn exact_spans_give_the_exact_rate(
  spans: [Span],
  capacity: Capacity,
  from_us: Int,
  seconds: Int,
) {
  require seconds > 0, are_sound(spans, capacity)
  require every us in from_us..from_us + seconds * 1_000_000 {
    is_known_at(spans, us, from_us, from_us + seconds * 1_000_000)
  }

  claim if rate_bounds(spans, capacity, from_us, seconds) returns rate { rate.high - rate.low <= 1 }

  to_us = from_us + seconds * 1_000_000
  known_time_is_all_shared_out(spans, capacity, from_us, to_us, to_us)
}

pub proof fn bounds_never_cross(spans: [Span], capacity: Capacity, from_us: Int, seconds: Int) {
  require seconds > 0, are_sound(spans, capacity)

  claim if rate_bounds(spans, capacity, from_us, seconds) returns rate { rate.low <= rate.high }

  to_us = from_us + seconds * 1_000_000
  rooms_fit(spans, capacity, from_us, to_us, max(to_us, spans.last()?.to_us else to_us))
  shares_fit_their_rooms(spans, capacity, from_us, to_us)
}

// The bits that the link can carry in the time that the span and the interval have in common.
pub spec fn room(span: Span, capacity: Int, from_us: Int, to_us: Int) -> Int {
  capacity * max(min(span.to_us, to_us) - max(span.from_us, from_us), 0)
}

// Spans that are over by `until_us` have no more room than the interval had by then.
pub proof fn rooms_fit(spans: [Span], capacity: Capacity, from_us: Int, to_us: Int, until_us: Int) {
  require are_sound(spans, capacity), from_us <= to_us
  require if spans.last() is some(last) { last.to_us <= until_us }

  claim spans.sum(span => room(span, capacity, from_us, to_us))
    <= capacity * (inside(until_us, from_us, to_us) - from_us)

  if spans.last() is some(last) {
    rooms_fit(spans[..spans.size - 1], capacity, from_us, to_us, last.from_us)
  }
}

proof fn shares_fit_their_rooms(spans: [Span], capacity: Capacity, from_us: Int, to_us: Int) {
  require are_sound(spans, capacity), from_us <= to_us

  claim least_bits(spans, capacity, from_us, to_us)
      + spans.sum(span => idle_share(span, capacity, from_us, to_us))
    <= spans.sum(span => room(span, capacity, from_us, to_us))

  if spans.size > 0 {
    shares_fit_their_rooms(spans[..spans.size - 1], capacity, from_us, to_us)
  }
}

pub spec fn least_bits(spans: [Span], capacity: Int, from_us: Int, to_us: Int) -> Int {
  spans.sum(span => carried_share(span, capacity, from_us, to_us))
}

spec fn most_possible_bits(spans: [Span], capacity: Int, from_us: Int, to_us: Int) -> Int {
  capacity * (to_us - from_us) - spans.sum(span => idle_share(span, capacity, from_us, to_us))
}

spec fn inside(us: Int, from_us: Int, to_us: Int) -> Int { min(max(us, from_us), to_us) }

pub spec fn carried_share(span: Span, capacity: Int, from_us: Int, to_us: Int) -> Int {
  max(
    span.bits.low - capacity * (
      span.to_us - span.from_us - max(min(span.to_us, to_us) - max(span.from_us, from_us), 0)
    ),
    0,
  )
}

pub spec fn idle_share(span: Span, capacity: Int, from_us: Int, to_us: Int) -> Int {
  max(capacity * max(min(span.to_us, to_us) - max(span.from_us, from_us), 0) - span.bits.high, 0)
}

proof fn share_is_true(
  total: fn(Int) -> Int,
  span: Span,
  capacity: Capacity,
  from_us: Int,
  to_us: Int,
) {
  require is_possible(total, capacity), from_us <= to_us, span.from_us <= span.to_us
  require span.bits.low <= total(span.to_us) - total(span.from_us) <= span.bits.high

  spec start = inside(span.from_us, from_us, to_us)
  spec end = inside(span.to_us, from_us, to_us)
  claim carried_share(span, capacity, from_us, to_us) <= total(end) - total(start)
  claim idle_share(span, capacity, from_us, to_us)
    <= capacity * (end - start) - (total(end) - total(start))
}

// Spans that are over by `until_us` claim no more of the interval than it had by then.
proof fn shares_add_up(
  total: fn(Int) -> Int,
  spans: [Span],
  capacity: Capacity,
  from_us: Int,
  to_us: Int,
  until_us: Int,
) {
  require is_possible(total, capacity), fits(total, spans), from_us <= to_us
  require if spans.last() is some(last) { last.to_us <= until_us }

  spec end = inside(until_us, from_us, to_us)
  claim spans.sum(span => carried_share(span, capacity, from_us, to_us))
    <= total(end) - total(from_us)
  claim spans.sum(span => idle_share(span, capacity, from_us, to_us))
    <= capacity * (end - from_us) - (total(end) - total(from_us))

  if spans.last() is some(last) {
    shares_add_up(total, spans[..spans.size - 1], capacity, from_us, to_us, last.from_us)
    share_is_true(total, last, capacity, from_us, to_us)
  }
}

// Each bit of room in time that's known is either surely carried or surely idle.
proof fn known_time_is_all_shared_out(
  spans: [Span],
  capacity: Capacity,
  from_us: Int,
  to_us: Int,
  until_us: Int,
) {
  require are_sound(spans, capacity), from_us <= until_us <= to_us
  require every us in from_us..until_us { is_known_at(spans, us, from_us, to_us) }

  claim most_possible_bits(spans, capacity, from_us, to_us)
      - least_bits(spans, capacity, from_us, to_us)
    <= capacity * (to_us - until_us)

  if from_us < until_us { prove is_known_at(spans, until_us - 1, from_us, to_us) }
  if spans.last() is some(last) {
    rest = spans[..spans.size - 1]
    if from_us <= last.from_us < until_us
        and last.to_us <= to_us
        and last.bits.low == last.bits.high {
      known_time_is_all_shared_out(rest, capacity, from_us, to_us, last.from_us)
    } else {
      known_time_is_all_shared_out(rest, capacity, from_us, to_us, until_us)
    }
  }
}

proof fn far_spans_have_no_share(spans: [Span], capacity: Capacity, from_us: Int, to_us: Int) {
  require are_sound(spans, capacity), from_us <= to_us

  spec near = overlapping(spans, from_us, to_us)
  claim least_bits(near, capacity, from_us, to_us) == least_bits(spans, capacity, from_us, to_us)
  claim most_possible_bits(near, capacity, from_us, to_us)
    == most_possible_bits(spans, capacity, from_us, to_us)

  first = spans.partition_point(span => span.to_us <= from_us)
  end = first + near.size
  prove spans.is_partitioned(span => span.to_us <= from_us)
  prove identical(near, spans[first..end])
  prove every span in spans[..first] {
    carried_share(span, capacity, from_us, to_us) == 0
      and idle_share(span, capacity, from_us, to_us) == 0
  }

  prove every span in spans[end..] { span.from_us >= to_us }
  prove every span in spans[end..] {
    carried_share(span, capacity, from_us, to_us) == 0
      and idle_share(span, capacity, from_us, to_us) == 0
  }

  prove identical(spans, spans[..first] + near + spans[end..])
}
