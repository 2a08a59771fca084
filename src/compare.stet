// Finds the intervals in which our counters rule out the carrier's sample for a link.
import ./counters { Bounds }
import ./measure { Estimate }
import ./peak { Direction, Rate, Sample }
import ./contract { Percent }

pub data Disagreement { interval: Size, direction: Direction, carrier: Rate, ours: Bounds }

// `tolerance` is a percentage of the nearer of our bounds.
fn is_ruled_out(carrier: Rate, ours: Bounds, tolerance: Percent) -> Bool {
  // A figure that may be true is never disputed.
  claim if 0 <= ours.low <= carrier <= ours.high { not result }
  claim if tolerance == 0 { result == not (ours.low <= carrier <= ours.high) }

  (carrier - ours.high) * 10_000 > ours.high * tolerance.units
    or (ours.low - carrier) * 10_000 > ours.low * tolerance.units
}

fn rate(sample: Sample, direction: Direction) -> Rate {
  match direction {
    :download => sample.download
    :upload => sample.upload
  }
}

// `theirs` has the carrier's sample for each interval, or none where it sent none.
pub fn disagreements(
  estimate: Estimate,
  theirs: [Sample?],
  tolerance: Percent,
) -> List<Disagreement> {
  var found = List<Disagreement>()
  for interval, sent in theirs {
    sample = sent else continue
    for direction in Direction.all {
      carrier = rate(sample, direction)
      ours = Bounds {
        low: rate(estimate.low[interval], direction),
        high: rate(estimate.high[interval], direction),
      }

      if is_ruled_out(carrier, ours, tolerance) {
        found.push(Disagreement { interval, direction, carrier, ours })
      }
    }
  }

  found
}
