part of measure

spec fn spread_spans_of(
  direction: Direction,
  readings: [Reading],
  meter: Meter,
  period: Period,
) -> [Span] {
  match direction {
    :download => spans_to_spread(in_order(readings), meter, period).downloads
    :upload => spans_to_spread(in_order(readings), meter, period).uploads
  }
}

proof fn spread_is_of_all_spans(
  direction: Direction,
  readings: [Reading],
  meter: Meter,
  period: Period,
  interval: Size,
) {
  require interval < period.intervals, spread(readings, meter, period) returns _

  spec spans = spread_spans_of(direction, readings, meter, period)
  spec from_us = start_us(period, interval)
  claim are_all_spans(spans, :spreading, direction, readings, meter, period)
    and are_exact(spans)
    and even.are_in_order(spans)
  claim if spread(readings, meter, period)[interval] is some(rates) {
    even.rate(spans, from_us, period.interval_seconds) returns _
      and even.rate(spans, from_us, period.interval_seconds) is some(rate)
      and rate == flow(rates, direction)
  } else {
    any way: Direction {
      not even.covers(
        spread_spans_of(way, readings, meter, period),
        from_us,
        end_us(period, interval),
      )
    }
  }

  ordered_spans_are_all_spans(spans, :spreading, direction, readings, meter, period)
}

proof fn spans_have_the_spread_time(
  spans: [Span],
  direction: Direction,
  readings: [Reading],
  meter: Meter,
  period: Period,
) {
  require are_all_spans(spans, :spreading, direction, readings, meter, period)

  claim every us: Int {
    even.is_spanned(spans, us) == is_spread_at(readings, meter, period, us)
  }
}

proof fn covering_spans_include_the_measured(
  spans: [Span],
  measured: [Span],
  direction: Direction,
  readings: [Reading],
  meter: Meter,
  period: Period,
  interval: Size,
) {
  require are_all_spans(spans, :spreading, direction, readings, meter, period)
  require are_all_spans(measured, :measuring, direction, readings, meter, period)

  spec from_us = start_us(period, interval)
  spec to_us = end_us(period, interval)
  claim if even.covers(spans, from_us, to_us) { even.includes(spans, measured, from_us, to_us) }

  prove every one in measured, other in spans {
    if max(one.from_us, other.from_us) < min(one.to_us, other.to_us) { one == other }
  }

  prove every span in measured {
    if even.covers(spans, from_us, to_us) and max(span.from_us, from_us) < min(span.to_us, to_us) {
      even.is_spanned(spans, max(span.from_us, from_us))
    }
  }
}
