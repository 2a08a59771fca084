// Sets the carrier's meter against ours, over the intervals in which both have a figure.
import ./peak { Rate, Sample }

pub data Means { carrier: Sample, ours: Sample }

// `means` is none if there are no intervals.
pub data Averages { intervals: Size, means: Means? }

fn mean(samples: [Sample]) -> Sample {
  require not samples.is_empty()

  Sample {
    download: samples.sum(sample => sample.download) / samples.size,
    upload: samples.sum(sample => sample.upload) / samples.size,
  }
}

// A borrowed interval is left out, since it would only compare the carrier with itself.
pub fn of(theirs: [Sample?], spread: [Sample?]) -> Averages {
  var carrier = List<Sample>(), ours = List<Sample>()
  for interval, sent in theirs {
    if sent is some(sample) and spread[interval] is some(rates) {
      carrier.push(sample)
      ours.push(rates)
    }
  }

  if ours.is_empty() { return Averages { intervals: 0, means: none } }
  Averages { intervals: ours.size, means: Means { carrier: mean(carrier), ours: mean(ours) } }
}

// Returns how far the carrier is above us, in hundredths of a percent. A half goes away from zero.
pub fn difference(carrier: Rate, ours: Rate) -> i128? {
  if ours == 0 { return none }
  size = (max(carrier - ours, ours - carrier) * 20_000 + ours) / (ours * 2)
  if carrier < ours { -size } else { size }
}
