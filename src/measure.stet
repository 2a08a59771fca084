// Rebuilds a month of one link's traffic from the monitor's readings.
part proofs/measure

import ./align { Span }
import ./contract { Period }
import ./counters { Doubt, Meter, Reading }
import ./peak { Sample }

// The least and the most that can have been carried in each interval.
pub data Estimate { low: List<Sample>, high: List<Sample> }

// A part of the month that the readings say nothing about.
pub data BlindSpot { from: Moment, to: Moment, doubt: Doubt }

pub data Measurement { estimate: Estimate, blind_spots: List<BlindSpot> }

// Half an interval of slack lets a poll be late, but not skipped.
pub fn max_gap(period: Period) -> Duration {
  claim result == 1500ms * period.interval_seconds

  period.interval() * 3 / 2
}

// Returns a stretch in which the counters outran the link for too long to be a glitch. One bad
// reading only spoils the gap on each side of it. More than that means that the link isn't as the
// contract describes it, and then its capacity is no bound on the bill.
pub fn Measurement.lasting_excess(self, period: Period) -> BlindSpot? {
  @blind_spots.first_where(
    spot => spot.doubt is :too_fast and spot.to - spot.from > max_gap(period) * 2
  )
}

// If two readings for the same time differ, neither is trusted.
spec fn is_trusted(readings: [Reading], reading: Reading) -> Bool {
  readings.has(reading)
    and every other in readings { other.at_ms != reading.at_ms or other == reading }
}

spec fn is_rising(readings: [Reading]) -> Bool {
  every j in 0..readings.size {
    every i in 0..j { readings[i].at_ms < readings[j].at_ms }
  }
}

// Keeps each trusted reading once, in order.
fn in_order(readings: [Reading]) -> List<Reading> {
  claim is_rising(result)
  claim every reading in result { is_trusted(readings, reading) }
  claim every reading in readings {
    if is_trusted(readings, reading) { result.has(reading) }
  }

  sorted = readings.sorted_by(reading => reading.at_ms)
  runs = sorted.chunks_by(reading => reading.at_ms)
  proof runs_part_the_times(sorted)
  proof agreed_readings_rise(runs)
  prove every run in runs {
    every reading in run { readings.has(reading) }
  }

  prove every reading in readings { sorted.has(reading) }
  prove every run in runs {
    every other in readings {
      if other.at_ms == run[0].at_ms { run.has(other) }
    }
  }

  runs.filter_map(same_time => agreed(same_time))
}

fn agreed(same_time: [Reading]) -> Reading? {
  first = try same_time.first()
  if same_time.all(reading => reading == first) { first } else { none }
}

// Adds the part of a blind spot that's within the period, and joins it to one that it continues.
fn add_blind_spot(
  edit spots: List<BlindSpot>,
  period: Period,
  from_ms: Int,
  to_ms: Int,
  doubt: Doubt,
) {
  from = max(Moment.from_ms(from_ms), period.start)
  to = min(Moment.from_ms(to_ms), period.end())
  if from >= to { return }

  if edit spots.last() is some(last) and last.to == from and last.doubt == doubt {
    last.to = to
  } else {
    spots.push(BlindSpot { from, to, doubt })
  }
}

fn estimate(downloads: [Span], uploads: [Span], meter: Meter, period: Period) -> Estimate {
  var low = List<Sample>(), high = List<Sample>()
  for interval in 0..period.intervals {
    from_ms = period.start_of(interval).ms()
    download = align.rate_bounds(downloads, meter.capacity, from_ms, period.interval_seconds)
    upload = align.rate_bounds(uploads, meter.capacity, from_ms, period.interval_seconds)
    low.push(Sample { download: download.low, upload: upload.low })
    high.push(Sample { download: download.high, upload: upload.high })
  }

  Estimate { low, high }
}

// The readings may be in any order, and may repeat.
pub fn from_readings(readings: [Reading], meter: Meter, period: Period) -> Measurement {
  var downloads = List<Span>(), uploads = List<Span>(), blind_spots = List<BlindSpot>()
  ordered = in_order(readings)
  first_ms = ordered.first()?.at_ms else period.end().ms()
  last_ms = ordered.last()?.at_ms else period.end().ms()

  add_blind_spot(edit blind_spots, period, period.start.ms(), first_ms, :no_readings)
  for at in 1..ordered.size {
    from_ms = ordered[at - 1].at_ms
    to_ms = ordered[at].at_ms
    match counters.between(meter, ordered[at - 1], ordered[at], max_gap(period).ms()) {
      :measured(download, upload) => {
        downloads.push(Span { from_ms, to_ms, bits: download })
        uploads.push(Span { from_ms, to_ms, bits: upload })
      }
      :unknown(doubt) => add_blind_spot(edit blind_spots, period, from_ms, to_ms, doubt)
    }
  }

  add_blind_spot(edit blind_spots, period, last_ms, period.end().ms(), :no_readings)
  Measurement { estimate: estimate(downloads, uploads, meter, period), blind_spots }
}
