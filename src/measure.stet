// Rebuilds a month of one link's traffic from the monitor's readings.
part spread, proofs/measure, proofs/spread

import ./align { Span }
import ./contract { Period }
import ./counters { Doubt, Meter, Reading }
import ./even
import ./neighbors { are_neighbors, in_order, is_rising }
import ./peak { Direction, Sample, flow }

// The least and the most that can have been carried in each interval. The most is none if the
// interval has no upper bound.
pub data TrafficBounds { low: List<Sample>, high: List<Sample?> }

// A part of the month that the readings say nothing about.
pub data MissingStretch { from: Moment, to: Moment, doubt: Doubt }

pub data Measurement { bounds: TrafficBounds, missing: List<MissingStretch> }

// Half an interval of slack lets a poll be late, but not skipped.
pub fn max_gap(period: Period) -> Duration {
  claim result == 1500ms * period.interval_seconds

  period.interval() * 3 / 2
}

// Returns a stretch in which the counters outran the link for too long to be a glitch. One bad
// reading only spoils the gap on each side of it. More than that means that the link isn't as the
// contract describes it, and then its capacity is no bound on the bill.
pub fn Measurement.lasting_outrun(self, period: Period) -> MissingStretch? {
  @missing.first_where(
    stretch => stretch.doubt is :outrun and stretch.to - stretch.from > max_gap(period) * 2
  )
}

pub fn was_outrun(stretches: [MissingStretch]) -> Bool {
  stretches.any(stretch => stretch.doubt is :outrun)
}

// Whether the missing stretches cover the whole month, whatever their reasons.
pub fn is_unmeasured(stretches: [MissingStretch], period: Period) -> Bool {
  claim if are_in_order(stretches) {
    result == every us: Int {
      if is_in_period(period, us) { is_missing_at(stretches, us) }
    }
  }

  var reached_us = period.start.micros()
  for stretch in stretches {
    invariant reached_us >= period.start.micros()
    invariant every us: Int {
      if period.start.micros() <= us < reached_us { is_missing_at(stretches, us) }
    }

    if stretch.from.micros() > reached_us { break }
    reached_us = max(reached_us, stretch.to.micros())
  }

  prove if are_in_order(stretches) { not is_missing_at(stretches, reached_us) }
  reached_us >= period.end().micros()
}

fn is_any_missing(stretches: [MissingStretch], from_us: Int, to_us: Int) -> Bool {
  proved require are_in_order(stretches)

  claim result == any stretch in stretches {
    stretch.from.micros() < to_us and stretch.to.micros() > from_us
  }

  next = stretches.partition_point(stretch => stretch.to.micros() <= from_us)
  next < stretches.size and stretches[next].from.micros() < to_us
}

fn moment_at(us: Int) -> Moment {
  Moment.checked_from_micros(us) else panic("each time comes from a Moment")
}

// Adds the part of a missing stretch that's within the period, and joins it to one that it
// continues.
fn add_missing_stretch(
  edit stretches: List<MissingStretch>,
  period: Period,
  from_us: Int,
  to_us: Int,
  doubt: Doubt,
) {
  proved require are_in_order(stretches),
    every stretch in stretches { stretch.to.micros() <= from_us }

  claim are_in_order(stretches)
  claim every stretch in stretches { stretch.to.micros() <= max(from_us, to_us) }
  claim every us: Int {
    is_missing_at(stretches, us)
      == (is_missing_at(old stretches, us) or (from_us <= us < to_us and is_in_period(period, us)))
  }

  claim has_outrun_stretch(stretches)
    == (has_outrun_stretch(old stretches)
      or (doubt is :outrun and overlaps(period, from_us, to_us)))

  from = max(moment_at(from_us), period.start)
  to = min(moment_at(to_us), period.end())
  if from.micros() >= to.micros() { return }

  if edit stretches.last() is some(last) and last.to == from and last.doubt == doubt {
    last.to = to
  } else {
    stretches.push(MissingStretch { from, to, doubt })
  }
}

// What was measured in each direction, and the time that wasn't.
data Coverage { downloads: List<Span>, uploads: List<Span>, missing: List<MissingStretch> }

fn cover(ordered: [Reading], meter: Meter, period: Period) -> Coverage {
  proved require is_rising(ordered)

  claim are_spans(result.downloads, :measuring, :download, ordered, meter, period, ordered.size)
  claim are_spans(result.uploads, :measuring, :upload, ordered, meter, period, ordered.size)
  claim are_in_order(result.missing)
  claim are_the_missing_time(result.missing, result.downloads, period, period.end().micros())
  claim has_outrun_stretch(result.missing)
    == any at in 1..ordered.size { shows_outrun_at(ordered, at, meter, period) }

  var downloads = List<Span>(), uploads = List<Span>(), missing = List<MissingStretch>()
  first_us = ordered.first()?.at_us else period.end().micros()
  last_us = ordered.last()?.at_us else period.end().micros()

  add_missing_stretch(edit missing, period, period.start.micros(), first_us, :no_readings)
  spec var reached_us = first_us
  for at in 1..ordered.size {
    invariant are_spans(downloads, :measuring, :download, ordered, meter, period, at)
    invariant are_spans(uploads, :measuring, :upload, ordered, meter, period, at)
    invariant every span in downloads { span.to_us <= ordered[at - 1].at_us }
    invariant every span in uploads { span.to_us <= ordered[at - 1].at_us }
    invariant reached_us == (ordered.get(at - 1)?.at_us else last_us)
    invariant are_the_missing_time(missing, downloads, period, reached_us)
    invariant has_outrun_stretch(missing)
      == any done in 1..at { shows_outrun_at(ordered, done, meter, period) }

    from_us = ordered[at - 1].at_us
    to_us = ordered[at].at_us
    spec reached_us = to_us
    match counters.between(meter, ordered[at - 1], ordered[at], max_gap(period).micros()) {
      :measured(download, upload) => {
        downloads.push(Span { from_us, to_us, bits: download })
        uploads.push(Span { from_us, to_us, bits: upload })
      }
      :unknown(doubt) => add_missing_stretch(edit missing, period, from_us, to_us, doubt)
    }
  }

  add_missing_stretch(edit missing, period, last_us, period.end().micros(), :no_readings)
  Coverage { downloads, uploads, missing }
}

fn traffic_bounds(coverage: Coverage, meter: Meter, period: Period) -> TrafficBounds {
  proved require are_in_order(coverage.missing)

  claim result.low.size == period.intervals and result.high.size == period.intervals
  claim every i in 0..period.intervals {
    has_bounds(result.low[i], result.high[i], :download, coverage.downloads, meter, period, i)
      and has_bounds(result.low[i], result.high[i], :upload, coverage.uploads, meter, period, i)
  }

  claim every i in 0..period.intervals {
    (result.high[i] is none) == is_unbounded(coverage.missing, period, i)
  }

  is_outrun = was_outrun(coverage.missing)
  var low = List<Sample>(), high = List<Sample?>()
  for interval in 0..period.intervals {
    from_us = period.start_of(interval).micros()
    to_us = from_us + period.interval_seconds * 1_000_000
    download =
      align.rate_bounds(coverage.downloads, meter.capacity, from_us, period.interval_seconds)
    upload = align.rate_bounds(coverage.uploads, meter.capacity, from_us, period.interval_seconds)
    low.push(Sample { download: download.low, upload: upload.low })

    // A capacity that the counters have outrun is no bound on any time that they missed.
    if is_outrun and is_any_missing(coverage.missing, from_us, to_us) {
      high.push(none)
    } else {
      high.push(Sample { download: download.high, upload: upload.high })
    }
  }

  TrafficBounds { low, high }
}

// The readings may be in any order, and may repeat.
pub fn from_readings(readings: [Reading], meter: Meter, period: Period) -> Measurement {
  claim result.bounds.low.size == period.intervals and result.bounds.high.size == period.intervals
  claim every i in 0..period.intervals {
    (result.bounds.high[i] is none) == is_unbounded(result.missing, period, i)
  }

  coverage = cover(in_order(readings), meter, period)
  Measurement { bounds: traffic_bounds(coverage, meter, period), missing: coverage.missing }
}

// ## What the bounds guarantee

spec fn start_us(period: Period, interval: Int) -> Int { period.start_of(interval).micros() }

spec fn end_us(period: Period, interval: Int) -> Int {
  start_us(period, interval) + period.interval_seconds * 1_000_000
}

// Two readings may be one and a half intervals apart. The claims don't take that from `max_gap`, so
// that a slip there can't change them too.
spec fn longest_gap_us(period: Period) -> Int { period.interval_seconds * 1_500_000 }

spec fn octets(reading: Reading, direction: Direction) -> Int {
  match direction {
    :download => reading.in_octets
    :upload => reading.out_octets
  }
}

// Whether these two of the readings measure the traffic between them.
spec fn measures(
  readings: [Reading],
  earlier: Reading,
  later: Reading,
  meter: Meter,
  period: Period,
) -> Bool {
  opaque
  are_neighbors(readings, earlier, later)
    and counters.is_measurable(meter, earlier, later, longest_gap_us(period))
}

// Whether two readings show that the link was outrun, in a gap that has some of the month.
spec fn shows_outrun_in_period(
  earlier: Reading,
  later: Reading,
  meter: Meter,
  period: Period,
) -> Bool {
  opaque
  counters.shows_outrun(meter, earlier, later, longest_gap_us(period))
    and overlaps(period, earlier.at_us, later.at_us)
}

// Whether the link could have had this history in one direction, and its counters would then have
// shown these readings. `total(t)` is all the bits that it had carried by the time t. Within the
// link's capacity, it's free to do anything during a restart or an outage.
pub spec fn explains(
  total: fn(Int) -> Int,
  direction: Direction,
  readings: [Reading],
  meter: Meter,
  period: Period,
) -> Bool {
  align.is_possible(total, meter.capacity) and every earlier in readings, later in readings {
    if measures(readings, earlier, later, meter, period) {
      (total(later.at_us) - total(earlier.at_us)) % 8 == 0
        and counters.counts_to(
          meter.counter_bits,
          octets(earlier, direction),
          (total(later.at_us) - total(earlier.at_us)) / 8,
          octets(later, direction),
        )
    }
  }
}

// Whether this is the history's average rate in the interval, rounded either way.
pub spec fn is_true_rate(rate: Int, total: fn(Int) -> Int, period: Period, interval: Size) -> Bool {
  seconds = period.interval_seconds
  (rate - 1) * seconds
    < total(end_us(period, interval)) - total(start_us(period, interval))
    < (rate + 1) * seconds
}

pub spec fn is_in_period(period: Period, us: Int) -> Bool {
  period.start.micros() <= us < period.end().micros()
}

spec fn overlaps(period: Period, from_us: Int, to_us: Int) -> Bool {
  max(from_us, period.start.micros()) < min(to_us, period.end().micros())
}

spec fn has_outrun_stretch(stretches: [MissingStretch]) -> Bool {
  any stretch in stretches { stretch.doubt is :outrun }
}

pub spec fn is_missing_at(stretches: [MissingStretch], us: Int) -> Bool {
  any stretch in stretches { stretch.from.micros() <= us < stretch.to.micros() }
}

pub spec fn is_measured_at(readings: [Reading], meter: Meter, period: Period, us: Int) -> Bool {
  any earlier in readings, later in readings {
    earlier.at_us <= us < later.at_us and measures(readings, earlier, later, meter, period)
  }
}

pub spec fn was_ever_measured(readings: [Reading], meter: Meter, period: Period) -> Bool {
  any us: Int {
    is_in_period(period, us) and is_measured_at(readings, meter, period, us)
  }
}

// Whether nothing was measured at any time in the interval.
pub spec fn is_wholly_missing(
  readings: [Reading],
  meter: Meter,
  period: Period,
  interval: Size,
) -> Bool {
  every earlier in readings, later in readings {
    if measures(readings, earlier, later, meter, period) {
      later.at_us <= start_us(period, interval) or earlier.at_us >= end_us(period, interval)
    }
  }
}

// Whether the counters outran the link at some time, and some of this interval is missing.
pub spec fn is_unbounded(stretches: [MissingStretch], period: Period, interval: Int) -> Bool {
  has_outrun_stretch(stretches) and any stretch in stretches {
    stretch.from.micros() < end_us(period, interval)
      and stretch.to.micros() > start_us(period, interval)
  }
}

// Whether the interval is measured from end to end by readings within it, which are too close
// together for a counter to go all the way round.
pub spec fn is_measured_exactly(
  readings: [Reading],
  meter: Meter,
  period: Period,
  interval: Size,
) -> Bool {
  from_us = start_us(period, interval)
  to_us = end_us(period, interval)
  every us in from_us..to_us {
    any earlier in readings, later in readings {
      from_us <= earlier.at_us <= us < later.at_us <= to_us
        and measures(readings, earlier, later, meter, period)
        and meter.capacity * (later.at_us - earlier.at_us) < 8 << meter.counter_bits
    }
  }
}

pub proof fn missing_stretches_are_the_unmeasured_time(
  readings: [Reading],
  meter: Meter,
  period: Period,
  us: Int,
) {
  claim if from_readings(readings, meter, period) returns found {
    is_missing_at(found.missing, us)
      == (is_in_period(period, us) and not is_measured_at(readings, meter, period, us))
  }

  if from_readings(readings, meter, period) returns _ {
    bounds_are_of_all_spans(:download, readings, meter, period, 0)
  }
}

// Whatever the two ports' counters show, all the time between their readings is missing.
pub proof fn nothing_is_measured_across_a_move(
  readings: [Reading],
  earlier: Reading,
  later: Reading,
  meter: Meter,
  period: Period,
  us: Int,
) {
  require are_neighbors(readings, earlier, later), counters.spans_move(meter, earlier, later)
  require earlier.at_us <= us < later.at_us, is_in_period(period, us)

  claim if from_readings(readings, meter, period) returns found { is_missing_at(found.missing, us) }

  missing_stretches_are_the_unmeasured_time(readings, meter, period, us)
}

// However far apart two neighboring readings are, an outrun that they show is found, and no other.
pub proof fn link_is_outrun_just_when_its_readings_show_it(
  readings: [Reading],
  meter: Meter,
  period: Period,
) {
  claim if from_readings(readings, meter, period) returns found {
    was_outrun(found.missing) == any earlier in readings, later in readings {
      are_neighbors(readings, earlier, later)
        and shows_outrun_in_period(earlier, later, meter, period)
    }
  }

  if from_readings(readings, meter, period) returns _ { neighbors.are_consecutive(readings) }
}

// Any measured time in the month is enough, and none outside it counts.
pub proof fn unmeasured_link_was_never_measured(readings: [Reading], meter: Meter, period: Period) {
  claim if from_readings(readings, meter, period) returns found {
    is_unmeasured(found.missing, period) == not was_ever_measured(readings, meter, period)
  }

  if from_readings(readings, meter, period) returns found {
    prove every us: Int {
      is_missing_at(found.missing, us)
        == (is_in_period(period, us) and not is_measured_at(readings, meter, period, us))
    } by {
      missing_stretches_are_the_unmeasured_time(readings, meter, period, us)
    }
  }
}

pub proof fn bounds_hold_the_true_rate(
  total: fn(Int) -> Int,
  rate: Int,
  direction: Direction,
  readings: [Reading],
  meter: Meter,
  period: Period,
  interval: Size,
) {
  require interval < period.intervals
  require explains(total, direction, readings, meter, period),
    is_true_rate(rate, total, period, interval)

  claim if from_readings(readings, meter, period) returns found {
    0 <= flow(found.bounds.low[interval], direction) <= rate
      and if found.bounds.high[interval] is some(high) { rate <= flow(high, direction) }
  }

  if from_readings(readings, meter, period) returns _ {
    spans = spans_of(direction, readings, meter, period)
    bounds_are_of_all_spans(direction, readings, meter, period, interval)
    spans_fit(total, spans, direction, readings, meter, period)
    align.true_rate_is_within_bounds(
      total,
      spans,
      meter.capacity,
      start_us(period, interval),
      period.interval_seconds,
    )
  }
}

pub proof fn bounds_never_cross(
  direction: Direction,
  readings: [Reading],
  meter: Meter,
  period: Period,
  interval: Size,
) {
  require interval < period.intervals

  claim if from_readings(readings, meter, period) returns found
      and found.bounds.high[interval] is some(high) {
    flow(found.bounds.low[interval], direction) <= flow(high, direction)
  }

  if from_readings(readings, meter, period) returns _ {
    align.bounds_never_cross(
      spans_of(direction, readings, meter, period),
      meter.capacity,
      start_us(period, interval),
      period.interval_seconds,
    )
  }
}

// An interval that's lost to a restart or an outage goes from idle to full, in both directions.
// Only a link that has outrun its capacity can do without that limit.
pub proof fn missing_interval_is_idle_to_full(
  direction: Direction,
  readings: [Reading],
  meter: Meter,
  period: Period,
  interval: Size,
) {
  require interval < period.intervals, is_wholly_missing(readings, meter, period, interval)

  claim if from_readings(readings, meter, period) returns found {
    flow(found.bounds.low[interval], direction) == 0
      and if found.bounds.high[interval] is some(high) {
        flow(high, direction) == meter.capacity * 1_000_000
      } else {
        was_outrun(found.missing)
      }
  }

  if from_readings(readings, meter, period) returns _ {
    bounds_are_of_all_spans(direction, readings, meter, period, interval)
  }
}

// Only rounding separates the bounds of an interval that was measured exactly.
pub proof fn exact_interval_has_one_rate(
  direction: Direction,
  readings: [Reading],
  meter: Meter,
  period: Period,
  interval: Size,
) {
  require interval < period.intervals, is_measured_exactly(readings, meter, period, interval)

  claim if from_readings(readings, meter, period) returns found {
    found.bounds.high[interval] is some(high)
      and flow(high, direction) - flow(found.bounds.low[interval], direction) <= 1
  }

  if from_readings(readings, meter, period) returns _ {
    spans = spans_of(direction, readings, meter, period)
    bounds_are_of_all_spans(direction, readings, meter, period, interval)
    spans_fill(spans, direction, readings, meter, period, interval)
    exact_interval_misses_nothing(readings, meter, period, interval)
    align.exact_spans_give_the_exact_rate(
      spans,
      meter.capacity,
      start_us(period, interval),
      period.interval_seconds,
    )
  }
}
