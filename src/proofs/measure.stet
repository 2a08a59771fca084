part of measure

spec fn is_span_of(
  span: Span,
  earlier: Reading,
  later: Reading,
  meter: Meter,
  direction: Direction,
) -> Bool {
  span.from_us == earlier.at_us
    and span.to_us == later.at_us
    and counters.encloses(
      span.bits,
      meter,
      later.at_us - earlier.at_us,
      octets(earlier, direction),
      octets(later, direction),
    )
}

// The bounds use the gaps that are measured, and the likely rates those that are spread.
type Purpose = measuring | spreading

spec fn suits(
  purpose: Purpose,
  earlier: Reading,
  later: Reading,
  meter: Meter,
  period: Period,
) -> Bool {
  opaque
  match purpose {
    :measuring => counters.is_measurable(meter, earlier, later, longest_gap_us(period))
    :spreading => is_spreadable(earlier, later, meter, period)
  }
}

// Whether there's a span for each suitable gap between the first `done` readings, and no other.
spec fn are_spans(
  spans: [Span],
  purpose: Purpose,
  direction: Direction,
  ordered: [Reading],
  meter: Meter,
  period: Period,
  done: Int,
) -> Bool {
  align.are_sound(spans, meter.capacity)
    and (every span in spans {
      any at in 1..ordered.size {
        suits(purpose, ordered[at - 1], ordered[at], meter, period)
          and is_span_of(span, ordered[at - 1], ordered[at], meter, direction)
      }
    })
    and every at in 1..min(done, ordered.size) {
      if suits(purpose, ordered[at - 1], ordered[at], meter, period) {
        any span in spans {
          is_span_of(span, ordered[at - 1], ordered[at], meter, direction)
        }
      }
    }
}

// This says the same of all the gaps, for readings in any order.
spec fn are_all_spans(
  spans: [Span],
  purpose: Purpose,
  direction: Direction,
  readings: [Reading],
  meter: Meter,
  period: Period,
) -> Bool {
  align.are_sound(spans, meter.capacity)
    and (every span in spans {
      any earlier in readings, later in readings {
        are_neighbors(readings, earlier, later)
          and suits(purpose, earlier, later, meter, period)
          and is_span_of(span, earlier, later, meter, direction)
      }
    })
    and every earlier in readings, later in readings {
      if are_neighbors(readings, earlier, later) and suits(purpose, earlier, later, meter, period) {
        any span in spans { is_span_of(span, earlier, later, meter, direction) }
      }
    }
}

proof fn ordered_spans_are_all_spans(
  spans: [Span],
  purpose: Purpose,
  direction: Direction,
  readings: [Reading],
  meter: Meter,
  period: Period,
) {
  require in_order(readings) returns _
  require are_spans(
    spans,
    purpose,
    direction,
    in_order(readings),
    meter,
    period,
    in_order(readings).size,
  )

  claim are_all_spans(spans, purpose, direction, readings, meter, period)

  neighbors.are_consecutive(readings)
}

spec fn are_in_order(stretches: [MissingStretch]) -> Bool {
  (every stretch in stretches { stretch.from.micros() < stretch.to.micros() })
    and every j in 0..stretches.size {
      every i in 0..j { stretches[i].to.micros() <= stretches[j].from.micros() }
    }
}

// Whether the stretches have just the time in the period before `until_us` that no span has.
spec fn are_the_missing_time(
  stretches: [MissingStretch],
  spans: [Span],
  period: Period,
  until_us: Int,
) -> Bool {
  every us: Int {
    is_missing_at(stretches, us)
      == (is_in_period(period, us)
        and us < until_us
        and not any span in spans { span.from_us <= us < span.to_us })
  }
}

spec fn has_bounds(
  low: Sample,
  high: Sample?,
  direction: Direction,
  spans: [Span],
  meter: Meter,
  period: Period,
  interval: Size,
) -> Bool {
  from_us = start_us(period, interval)
  align.rate_bounds(spans, meter.capacity, from_us, period.interval_seconds) returns _
    and flow(low, direction)
      == align.rate_bounds(spans, meter.capacity, from_us, period.interval_seconds).low
    and if high is some(limit) {
      flow(limit, direction)
        == align.rate_bounds(spans, meter.capacity, from_us, period.interval_seconds).high
    }
}

spec fn spans_of(
  direction: Direction,
  readings: [Reading],
  meter: Meter,
  period: Period,
) -> [Span] {
  match direction {
    :download => cover(in_order(readings), meter, period).downloads
    :upload => cover(in_order(readings), meter, period).uploads
  }
}

proof fn bounds_are_of_all_spans(
  direction: Direction,
  readings: [Reading],
  meter: Meter,
  period: Period,
  interval: Size,
) {
  require interval < period.intervals, from_readings(readings, meter, period) returns _

  spec spans = spans_of(direction, readings, meter, period)
  spec found = from_readings(readings, meter, period).bounds
  claim are_all_spans(spans, :measuring, direction, readings, meter, period)
  claim has_bounds(
    found.low[interval],
    found.high[interval],
    direction,
    spans,
    meter,
    period,
    interval,
  )

  ordered_spans_are_all_spans(spans, :measuring, direction, readings, meter, period)
}

proof fn spans_fit(
  total: fn(Int) -> Int,
  spans: [Span],
  direction: Direction,
  readings: [Reading],
  meter: Meter,
  period: Period,
) {
  require are_all_spans(spans, :measuring, direction, readings, meter, period),
    explains(total, direction, readings, meter, period)

  claim align.fits(total, spans)

  prove every earlier in readings, later in readings, span in spans {
    if measures(readings, earlier, later, meter, period)
        and is_span_of(span, earlier, later, meter, direction) {
      span.bits.low <= total(span.to_us) - total(span.from_us) <= span.bits.high
    }
  }
}

proof fn spans_fill(
  spans: [Span],
  direction: Direction,
  readings: [Reading],
  meter: Meter,
  period: Period,
  interval: Size,
) {
  require are_all_spans(spans, :measuring, direction, readings, meter, period),
    is_measured_exactly(readings, meter, period, interval)

  spec from_us = start_us(period, interval)
  spec to_us = end_us(period, interval)
  claim every us in from_us..to_us { align.is_known_at(spans, us, from_us, to_us) }
}

proof fn exact_interval_misses_nothing(
  readings: [Reading],
  meter: Meter,
  period: Period,
  interval: Size,
) {
  require from_readings(readings, meter, period) returns _
  require is_measured_exactly(readings, meter, period, interval)

  spec stretches = from_readings(readings, meter, period).missing
  spec from_us = start_us(period, interval)
  spec to_us = end_us(period, interval)
  claim every stretch in stretches {
    stretch.from.micros() >= to_us or stretch.to.micros() <= from_us
  } by {
    us = max(stretch.from.micros(), from_us)
    missing_stretches_are_the_unmeasured_time(readings, meter, period, us)
    prove if us < to_us { is_measured_at(readings, meter, period, us) }
  }
}

spec fn shows_outrun_at(ordered: [Reading], at: Int, meter: Meter, period: Period) -> Bool {
  0 < at < ordered.size and shows_outrun_in_period(ordered[at - 1], ordered[at], meter, period)
}
