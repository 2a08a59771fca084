// Puts a link's readings in order, so that each gap is between two that are next to each other.
import ./counters { Reading }

// Keeps each trusted reading once, in order.
pub fn in_order(readings: [Reading]) -> List<Reading> {
  claim is_rising(result)
  claim every reading in result { is_trusted(readings, reading) }
  claim every reading in readings {
    if is_trusted(readings, reading) { result.has(reading) }
  }

  sorted = readings.sorted_by(reading => reading.at_us)
  runs = sorted.chunks_by(reading => reading.at_us)
  proof runs_part_the_times(sorted)
  proof agreed_readings_rise(runs)
  prove every run in runs {
    every reading in run { readings.has(reading) }
  }

  prove every reading in readings { sorted.has(reading) }
  prove every run in runs {
    every other in readings {
      if other.at_us == run[0].at_us { run.has(other) }
    }
  }

  runs.filter_map(same_time => agreed(same_time))
}

fn agreed(same_time: [Reading]) -> Reading? {
  first = try same_time.first()
  if same_time.all(reading => reading == first) { first } else { none }
}

// ## What the order guarantees

// If two readings for the same time differ, neither is trusted.
spec fn is_trusted(readings: [Reading], reading: Reading) -> Bool {
  readings.has(reading)
    and every other in readings { other.at_us != reading.at_us or other == reading }
}

pub spec fn is_rising(readings: [Reading]) -> Bool {
  every j in 0..readings.size {
    every i in 0..j { readings[i].at_us < readings[j].at_us }
  }
}

pub spec fn are_neighbors(readings: [Reading], earlier: Reading, later: Reading) -> Bool {
  is_trusted(readings, earlier)
    and is_trusted(readings, later)
    and earlier.at_us < later.at_us
    and every other in readings {
      if is_trusted(readings, other) { not (earlier.at_us < other.at_us < later.at_us) }
    }
}

// Two readings are neighbors just when one comes straight after the other in that order.
pub proof fn are_consecutive(readings: [Reading]) {
  require in_order(readings) returns _

  spec ordered = in_order(readings)
  claim every at in 1..ordered.size { are_neighbors(readings, ordered[at - 1], ordered[at]) }
  claim every earlier in readings, later in readings {
    if are_neighbors(readings, earlier, later) {
      any at in 1..ordered.size { ordered[at - 1] == earlier and ordered[at] == later }
    }
  } by {
    if ordered.find(earlier) is some(i) and ordered.find(later) is some(j) {
      prove is_trusted(readings, ordered[i + 1])
    }
  }
}

// Whether each run is of one time, which is later than those of the runs before it.
spec fn are_runs(runs: [List<Reading>]) -> Bool {
  (every run in runs {
    run.size > 0 and every reading in run { reading.at_us == run[0].at_us }
  })
    and every j in 0..runs.size {
      every i in 0..j { runs[i][0].at_us < runs[j][0].at_us }
    }
}

proof fn runs_part_the_times(sorted: [Reading]) {
  require every j in 0..sorted.size {
    every i in 0..j { sorted[i].at_us <= sorted[j].at_us }
  }

  decreases sorted.size

  spec runs = sorted.chunks_by(reading => reading.at_us)
  claim are_runs(runs)
  claim every run in runs {
    every reading in run { sorted.has(reading) }
  }

  claim every reading in sorted {
    any run in runs { run.has(reading) }
  }

  if sorted.size > 0 {
    end = runs[0].size
    rest = sorted[end..]
    later = rest.chunks_by(reading => reading.at_us)
    prove identical(runs, [sorted[..end]] + later)
    runs_part_the_times(rest)
  }
}

proof fn agreed_readings_rise(runs: [List<Reading>]) {
  require are_runs(runs)
  require every run in runs { agreed(run) returns _ }

  claim is_rising(runs.filter_map(same_time => agreed(same_time)))

  if runs.last() is some(last) {
    rest = runs[..runs.size - 1]
    agreed_readings_rise(rest)
  }
}
