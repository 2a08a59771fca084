part of measure

// Whether each run is of one time, which is later than those of the runs before it.
spec fn are_runs(runs: [List<Reading>]) -> Bool {
  (every run in runs {
    run.size > 0 and every reading in run { reading.at_us == run[0].at_us }
  })
    and every j in 0..runs.size {
      every i in 0..j { runs[i][0].at_us < runs[j][0].at_us }
    }
}

proof fn runs_part_the_times(sorted: [Reading]) {
  require every j in 0..sorted.size {
    every i in 0..j { sorted[i].at_us <= sorted[j].at_us }
  }

  decreases sorted.size

  spec runs = sorted.chunks_by(reading => reading.at_us)
  claim are_runs(runs)
  claim every run in runs {
    every reading in run { sorted.has(reading) }
  }

  claim every reading in sorted {
    any run in runs { run.has(reading) }
  }

  if sorted.size > 0 {
    end = runs[0].size
    rest = sorted[end..]
    later = rest.chunks_by(reading => reading.at_us)
    prove identical(runs, [sorted[..end]] + later)
    runs_part_the_times(rest)
  }
}

proof fn agreed_readings_rise(runs: [List<Reading>]) {
  require are_runs(runs)
  require every run in runs { agreed(run) returns _ }

  claim is_rising(runs.filter_map(same_time => agreed(same_time)))

  if runs.last() is some(last) {
    rest = runs[..runs.size - 1]
    agreed_readings_rise(rest)
  }
}

spec fn is_span_of(
  span: Span,
  earlier: Reading,
  later: Reading,
  meter: Meter,
  direction: Direction,
) -> Bool {
  span.from_us == earlier.at_us
    and span.to_us == later.at_us
    and counters.encloses(
      span.bits,
      meter,
      later.at_us - earlier.at_us,
      octets(earlier, direction),
      octets(later, direction),
    )
}

spec fn is_measured(ordered: [Reading], at: Int, meter: Meter, period: Period) -> Bool {
  opaque
  0 < at < ordered.size
    and counters.is_measurable(meter, ordered[at - 1], ordered[at], longest_gap_us(period))
}

// Whether there's a span for each measurable gap between the first `done` readings, and no other.
spec fn are_spans(
  spans: [Span],
  direction: Direction,
  ordered: [Reading],
  meter: Meter,
  period: Period,
  done: Int,
) -> Bool {
  align.are_sound(spans, meter.capacity)
    and (every span in spans {
      any at in 1..ordered.size {
        is_measured(ordered, at, meter, period)
          and is_span_of(span, ordered[at - 1], ordered[at], meter, direction)
      }
    })
    and every at in 1..min(done, ordered.size) {
      if is_measured(ordered, at, meter, period) {
        any span in spans {
          is_span_of(span, ordered[at - 1], ordered[at], meter, direction)
        }
      }
    }
}

spec fn are_in_order(stretches: [MissingStretch]) -> Bool {
  (every stretch in stretches { stretch.from.micros() < stretch.to.micros() })
    and every j in 0..stretches.size {
      every i in 0..j { stretches[i].to.micros() <= stretches[j].from.micros() }
    }
}

// Whether the stretches have just the time in the period before `until_us` that no span has.
spec fn are_the_missing_time(
  stretches: [MissingStretch],
  spans: [Span],
  period: Period,
  until_us: Int,
) -> Bool {
  every us: Int {
    is_missing_at(stretches, us)
      == (is_in_period(period, us)
        and us < until_us
        and not any span in spans { span.from_us <= us < span.to_us })
  }
}

spec fn has_bounds(
  low: Sample,
  high: Sample?,
  direction: Direction,
  spans: [Span],
  meter: Meter,
  period: Period,
  interval: Size,
) -> Bool {
  from_us = start_us(period, interval)
  align.rate_bounds(spans, meter.capacity, from_us, period.interval_seconds) returns _
    and flow(low, direction)
      == align.rate_bounds(spans, meter.capacity, from_us, period.interval_seconds).low
    and if high is some(limit) {
      flow(limit, direction)
        == align.rate_bounds(spans, meter.capacity, from_us, period.interval_seconds).high
    }
}

// Whether there's a span for each two readings that measure something, and no other.
spec fn are_all_spans(
  spans: [Span],
  direction: Direction,
  readings: [Reading],
  meter: Meter,
  period: Period,
) -> Bool {
  align.are_sound(spans, meter.capacity)
    and (every span in spans {
      any earlier in readings {
        any later in readings {
          measures(readings, earlier, later, meter, period)
            and is_span_of(span, earlier, later, meter, direction)
        }
      }
    })
    and every earlier in readings {
      every later in readings {
        if measures(readings, earlier, later, meter, period) {
          any span in spans { is_span_of(span, earlier, later, meter, direction) }
        }
      }
    }
}

proof fn neighbors_are_consecutive(
  spans: [Span],
  direction: Direction,
  readings: [Reading],
  ordered: [Reading],
  meter: Meter,
  period: Period,
) {
  require is_rising(ordered)
  require every reading in ordered { is_trusted(readings, reading) }
  require every reading in readings {
    if is_trusted(readings, reading) { ordered.has(reading) }
  }

  require are_spans(spans, direction, ordered, meter, period, ordered.size)

  claim are_all_spans(spans, direction, readings, meter, period)

  prove every at in 1..ordered.size { are_neighbors(readings, ordered[at - 1], ordered[at]) }

  prove every earlier in readings {
    every later in readings {
      if measures(readings, earlier, later, meter, period) {
        any span in spans { is_span_of(span, earlier, later, meter, direction) }
      }
    }
  } by {
    if ordered.find(earlier) is some(i) and ordered.find(later) is some(j) {
      prove is_trusted(readings, ordered[i + 1])
    }
  }
}

spec fn spans_of(
  direction: Direction,
  readings: [Reading],
  meter: Meter,
  period: Period,
) -> [Span] {
  match direction {
    :download => cover(in_order(readings), meter, period).downloads
    :upload => cover(in_order(readings), meter, period).uploads
  }
}

proof fn bounds_are_of_all_spans(
  direction: Direction,
  readings: [Reading],
  meter: Meter,
  period: Period,
  interval: Size,
) {
  require interval < period.intervals, from_readings(readings, meter, period) returns _

  spec spans = spans_of(direction, readings, meter, period)
  spec found = from_readings(readings, meter, period).bounds
  claim are_all_spans(spans, direction, readings, meter, period)
  claim has_bounds(
    found.low[interval],
    found.high[interval],
    direction,
    spans,
    meter,
    period,
    interval,
  )

  neighbors_are_consecutive(spans, direction, readings, in_order(readings), meter, period)
}

proof fn spans_fit(
  total: fn(Int) -> Int,
  spans: [Span],
  direction: Direction,
  readings: [Reading],
  meter: Meter,
  period: Period,
) {
  require are_all_spans(spans, direction, readings, meter, period),
    explains(total, direction, readings, meter, period)

  claim align.fits(total, spans)

  prove every earlier in readings, later in readings, span in spans {
    if measures(readings, earlier, later, meter, period)
        and is_span_of(span, earlier, later, meter, direction) {
      span.bits.low <= total(span.to_us) - total(span.from_us) <= span.bits.high
    }
  }
}

proof fn spans_fill(
  spans: [Span],
  direction: Direction,
  readings: [Reading],
  meter: Meter,
  period: Period,
  interval: Size,
) {
  require are_all_spans(spans, direction, readings, meter, period),
    is_measured_exactly(readings, meter, period, interval)

  spec from_us = start_us(period, interval)
  spec to_us = end_us(period, interval)
  claim every us in from_us..to_us { align.is_known_at(spans, us, from_us, to_us) }
}

proof fn exact_interval_misses_nothing(
  readings: [Reading],
  meter: Meter,
  period: Period,
  interval: Size,
) {
  require from_readings(readings, meter, period) returns _
  require is_measured_exactly(readings, meter, period, interval)

  spec stretches = from_readings(readings, meter, period).missing
  spec from_us = start_us(period, interval)
  spec to_us = end_us(period, interval)
  claim every stretch in stretches {
    stretch.from.micros() >= to_us or stretch.to.micros() <= from_us
  } by {
    us = max(stretch.from.micros(), from_us)
    missing_stretches_are_the_unmeasured_time(readings, meter, period, us)
    prove if us < to_us { is_measured_at(readings, meter, period, us) }
  }
}

spec fn shows_outrun_at(ordered: [Reading], at: Int, meter: Meter, period: Period) -> Bool {
  0 < at < ordered.size and shows_outrun_in_period(ordered[at - 1], ordered[at], meter, period)
}

proof fn outrun_neighbors_are_consecutive(
  readings: [Reading],
  ordered: [Reading],
  meter: Meter,
  period: Period,
) {
  require is_rising(ordered)
  require every reading in ordered { is_trusted(readings, reading) }
  require every reading in readings {
    if is_trusted(readings, reading) { ordered.has(reading) }
  }

  claim (any at in 1..ordered.size { shows_outrun_at(ordered, at, meter, period) })
    == any earlier in readings, later in readings {
      are_neighbors(readings, earlier, later)
        and shows_outrun_in_period(earlier, later, meter, period)
    }

  prove every earlier in readings, later in readings {
    if are_neighbors(readings, earlier, later)
        and shows_outrun_in_period(earlier, later, meter, period) {
      any at in 1..ordered.size { shows_outrun_at(ordered, at, meter, period) }
    }
  } by {
    if ordered.find(earlier) is some(i) and ordered.find(later) is some(j) {
      prove is_trusted(readings, ordered[i + 1])
    }
  }
}
