// Finds the intervals in which our counters rule out the carrier's sample for a link.
import ./measure { TrafficBounds }
import ./peak { Direction, Rate, Sample, flow }
import ./contract { Percent }

// Our bounds on a rate. `high` is none if there's no upper bound.
pub data Range { low: Rate, high: Rate? }

pub data Disagreement { interval: Size, direction: Direction, carrier: Rate, ours: Range }

// `tolerance` is a percentage of the nearer of our bounds.
pub spec fn is_within(rate: Int, low: Int, high: Rate?, tolerance: Percent) -> Bool {
  low * (10_000 - tolerance.units) <= rate * 10_000
    and if high is some(limit) { rate * 10_000 <= limit * (10_000 + tolerance.units) }
}

fn is_ruled_out(carrier: Rate, ours: Range, tolerance: Percent) -> Bool {
  spec may_be_true = ours.low <= carrier and if ours.high is some(limit) { carrier <= limit }

  // A figure that may be true is never disputed.
  claim if ours.low >= 0 and may_be_true { not result }
  claim if tolerance == 0 { result == not may_be_true }
  claim result == not is_within(carrier, ours.low, ours.high, tolerance)

  (ours.high is some(high) and (carrier - high) * 10_000 > high * tolerance.units)
    or (ours.low - carrier) * 10_000 > ours.low * tolerance.units
}

pub fn rate(sample: Sample, direction: Direction) -> Rate {
  match direction {
    :download => sample.download
    :upload => sample.upload
  }
}

spec fn limit_on(high: Sample?, direction: Direction) -> Rate? {
  match direction {
    :download => high?.download
    :upload => high?.upload
  }
}

// Whether the carrier has a figure for this interval and direction that's outside our bounds.
pub spec fn is_disputed(
  bounds: TrafficBounds,
  theirs: [Sample?],
  tolerance: Percent,
  interval: Int,
  direction: Direction,
) -> Bool {
  theirs.get(interval) is some(some(sample))
    and bounds.low.get(interval) is some(low)
    and bounds.high.get(interval) is some(high)
    and not is_within(
      flow(sample, direction),
      flow(low, direction),
      limit_on(high, direction),
      tolerance,
    )
}

// Whether an entry has the two sides' own figures.
spec fn is_faithful(entry: Disagreement, bounds: TrafficBounds, theirs: [Sample?]) -> Bool {
  theirs.get(entry.interval) is some(some(sample))
    and bounds.low.get(entry.interval) is some(low)
    and bounds.high.get(entry.interval) is some(high)
    and entry.carrier == flow(sample, entry.direction)
    and entry.ours.low == flow(low, entry.direction)
    and entry.ours.high == limit_on(high, entry.direction)
}

// Whether each disputed figure is listed just once, and nothing else is.
pub spec fn lists_exactly(
  found: [Disagreement],
  bounds: TrafficBounds,
  theirs: [Sample?],
  tolerance: Percent,
) -> Bool {
  (every entry in found { is_faithful(entry, bounds, theirs) })
    and every interval in 0..theirs.size, direction: Direction {
      times_listed(found, interval, direction)
        == Int(is_disputed(bounds, theirs, tolerance, interval, direction))
    }
}

pub spec fn times_listed(found: [Disagreement], interval: Int, direction: Direction) -> Int {
  found.count(entry => entry.interval == interval and entry.direction == direction)
}

// `theirs` has the carrier's sample for each interval, or none where it sent none.
pub fn disagreements(
  bounds: TrafficBounds,
  theirs: [Sample?],
  tolerance: Percent,
) -> List<Disagreement> {
  claim lists_exactly(result, bounds, theirs, tolerance)

  var found = List<Disagreement>()
  for interval, sent in theirs {
    invariant every entry in found { is_faithful(entry, bounds, theirs) }

    // What's disputed before this interval is listed, and nothing after it is yet.
    invariant every i in 0..theirs.size, way: Direction {
      times_listed(found, i, way)
        == Int(i < interval and is_disputed(bounds, theirs, tolerance, i, way))
    }

    sample = sent else continue
    for done, direction in Direction.all {
      invariant every i in 0..theirs.size, way: Direction {
        times_listed(found, i, way) == Int(
          (i < interval or (i == interval and Int(way) < done))
            and is_disputed(bounds, theirs, tolerance, i, way)
        )
      }

      carrier = rate(sample, direction)
      ours = Range {
        low: rate(bounds.low[interval], direction),
        high: bounds.high[interval].map(limit => rate(limit, direction)),
      }

      if is_ruled_out(carrier, ours, tolerance) {
        found.push(Disagreement { interval, direction, carrier, ours })
      }
    }
  }

  found
}
