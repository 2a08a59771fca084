// Works out what one link likely carried, by spreading each gap's traffic evenly over it.
part of measure

const max_spread_intervals = 4

// A span for each gap that's spread, with the exact bits that went each way.
data SpreadSpans { downloads: List<Span>, uploads: List<Span> }

fn spans_to_spread(ordered: [Reading], meter: Meter, period: Period) -> SpreadSpans {
  proved require is_rising(ordered)

  claim are_spans(result.downloads, :spreading, :download, ordered, meter, period, ordered.size)
  claim are_spans(result.uploads, :spreading, :upload, ordered, meter, period, ordered.size)
  claim are_exact(result.downloads) and are_exact(result.uploads)

  longest_us = max_spread_intervals * period.interval_seconds * 1_000_000
  var downloads = List<Span>(), uploads = List<Span>()
  for at in 1..ordered.size {
    invariant are_spans(downloads, :spreading, :download, ordered, meter, period, at)
    invariant are_spans(uploads, :spreading, :upload, ordered, meter, period, at)
    invariant are_exact(downloads) and are_exact(uploads)
    invariant every span in downloads { span.to_us <= ordered[at - 1].at_us }
    invariant every span in uploads { span.to_us <= ordered[at - 1].at_us }

    from_us = ordered[at - 1].at_us
    to_us = ordered[at].at_us
    traffic = counters.between(meter, ordered[at - 1], ordered[at], longest_us)
    if traffic is :measured(download, upload) and not meter.can_lap(to_us - from_us) {
      downloads.push(Span { from_us, to_us, bits: download })
      uploads.push(Span { from_us, to_us, bits: upload })
    }
  }

  SpreadSpans { downloads, uploads }
}

fn SpreadSpans.sample(self, period: Period, interval: Size) -> Sample? {
  from_us = period.start_of(interval).micros()
  Sample {
    download: try even.rate(@downloads, from_us, period.interval_seconds),
    upload: try even.rate(@uploads, from_us, period.interval_seconds),
  }
}

// Each interval's likely rates, or none where the gaps that are spread don't cover all of it.
pub type Spread = List<Sample?>

// The readings may be in any order, and may repeat.
pub fn spread(readings: [Reading], meter: Meter, period: Period) -> Spread {
  claim result.size == period.intervals

  spans = spans_to_spread(in_order(readings), meter, period)
  List.filled_by(period.intervals, interval => spans.sample(period, interval))
}

// ## What the likely rates guarantee

// Whether two readings would measure something if they were allowed to be four intervals apart, and
// a counter couldn't go all the way round between them.
spec fn is_spreadable(earlier: Reading, later: Reading, meter: Meter, period: Period) -> Bool {
  counters.is_measurable(meter, earlier, later, period.interval_seconds * 4_000_000)
    and meter.capacity * (later.at_us - earlier.at_us) < 8 << meter.counter_bits
}

// Whether the gap between these two of the readings is spread.
spec fn spreads(
  readings: [Reading],
  earlier: Reading,
  later: Reading,
  meter: Meter,
  period: Period,
) -> Bool {
  opaque
  are_neighbors(readings, earlier, later) and is_spreadable(earlier, later, meter, period)
}

// Whether each span has some time, and just what its counter moved in it.
spec fn are_exact(spans: [Span]) -> Bool {
  every span in spans {
    span.from_us < span.to_us and span.bits.low == span.bits.high
  }
}

// An interval has likely rates just when spread gaps cover all of it.
pub proof fn interval_is_spread_if_covered(
  readings: [Reading],
  meter: Meter,
  period: Period,
  interval: Size,
) {
  require interval < period.intervals

  claim if spread(readings, meter, period) returns found {
    (found[interval] is not none)
      == every us in start_us(period, interval)..end_us(period, interval) {
        is_spread_at(readings, meter, period, us)
      }
  }

  if spread(readings, meter, period) returns _ {
    spread_is_of_all_spans(:download, readings, meter, period, interval)
    spans_have_the_spread_time(
      spread_spans_of(:download, readings, meter, period),
      :download,
      readings,
      meter,
      period,
    )

    // An interval needs both directions, and their spans cover the same time.
    spread_is_of_all_spans(:upload, readings, meter, period, interval)
    spans_have_the_spread_time(
      spread_spans_of(:upload, readings, meter, period),
      :upload,
      readings,
      meter,
      period,
    )
  }
}

spec fn is_spread_at(readings: [Reading], meter: Meter, period: Period, us: Int) -> Bool {
  any earlier in readings, later in readings {
    earlier.at_us <= us < later.at_us and spreads(readings, earlier, later, meter, period)
  }
}

// A likely rate is the sum of the spread gaps' parts over the interval's length, rounded down.
pub proof fn likely_rate_has_every_part(
  direction: Direction,
  readings: [Reading],
  meter: Meter,
  period: Period,
  interval: Size,
) {
  require interval < period.intervals, spread(readings, meter, period) returns _

  spec spans = spread_spans_of(direction, readings, meter, period)
  spec seconds = period.interval_seconds
  claim are_all_spans(spans, :spreading, direction, readings, meter, period)
    and are_exact(spans)
    and even.are_in_order(spans)
  claim if spread(readings, meter, period)[interval] is some(rates) {
    0
      <= even.bits_in(spans, start_us(period, interval), end_us(period, interval))
        - flow(rates, direction) * seconds
      < seconds
  }

  spread_is_of_all_spans(direction, readings, meter, period, interval)
}

// An interval that overlaps the gap in which a router restarted, or the link moved, takes nothing
// from its counters.
pub proof fn nothing_is_spread_across_a_restart_or_move(
  readings: [Reading],
  earlier: Reading,
  later: Reading,
  meter: Meter,
  period: Period,
  interval: Size,
) {
  require interval < period.intervals
  require are_neighbors(readings, earlier, later)
  require counters.shows_restart(earlier, later) or counters.spans_move(meter, earlier, later)

  spec from_us = start_us(period, interval)
  claim if spread(readings, meter, period) returns found
      and earlier.at_us < end_us(period, interval)
      and later.at_us > from_us {
    found[interval] is none
  }

  interval_is_spread_if_covered(readings, meter, period, interval)
  spec us = max(earlier.at_us, from_us)
  prove if us < later.at_us { not is_spread_at(readings, meter, period, us) }
}

// A likely rate needs no clamping, since it's within the interval's bounds anyway.
pub proof fn likely_rate_is_within_bounds(
  direction: Direction,
  readings: [Reading],
  meter: Meter,
  period: Period,
  interval: Size,
) {
  require interval < period.intervals

  claim if from_readings(readings, meter, period) returns found
      and spread(readings, meter, period) returns likely
      and likely[interval] is some(rates) {
    flow(found.bounds.low[interval], direction) <= flow(rates, direction)
      and if found.bounds.high[interval] is some(high) {
        flow(rates, direction) <= flow(high, direction)
      }
  }

  if from_readings(readings, meter, period) returns _
      and spread(readings, meter, period) returns likely
      and likely[interval] is not none {
    spans = spread_spans_of(direction, readings, meter, period)
    measured = spans_of(direction, readings, meter, period)
    bounds_are_of_all_spans(direction, readings, meter, period, interval)
    spread_is_of_all_spans(direction, readings, meter, period, interval)
    covering_spans_include_the_measured(
      spans, measured, direction, readings, meter, period, interval,
    )
    even.rate_is_within_bounds(
      spans,
      measured,
      meter.capacity,
      start_us(period, interval),
      period.interval_seconds,
    )
  }
}
