part of measure

// Whether each run is of one time, which is later than those of the runs before it.
spec fn are_runs(runs: [List<Reading>]) -> Bool {
  (every run in runs {
    run.size > 0 and every reading in run { reading.at_ms == run[0].at_ms }
  })
    and every j in 0..runs.size {
      every i in 0..j { runs[i][0].at_ms < runs[j][0].at_ms }
    }
}

proof fn runs_part_the_times(sorted: [Reading]) {
  require every j in 0..sorted.size {
    every i in 0..j { sorted[i].at_ms <= sorted[j].at_ms }
  }

  decreases sorted.size

  spec runs = sorted.chunks_by(reading => reading.at_ms)
  claim are_runs(runs)
  claim every run in runs {
    every reading in run { sorted.has(reading) }
  }

  claim every reading in sorted {
    any run in runs { run.has(reading) }
  }

  if sorted.size > 0 {
    end = runs[0].size
    rest = sorted[end..]
    later = rest.chunks_by(reading => reading.at_ms)
    prove identical(runs, [sorted[..end]] + later)
    prove every i in 0..end { sorted[i].at_ms == sorted[0].at_ms }
    prove end == sorted.size or sorted[end].at_ms > sorted[0].at_ms
    prove every reading in rest { reading.at_ms > sorted[0].at_ms }
    runs_part_the_times(rest)
    prove every run in later { rest.has(run[0]) }
    prove every run in later { run[0].at_ms > sorted[0].at_ms }
  }
}

proof fn agreed_readings_rise(runs: [List<Reading>]) {
  require are_runs(runs)
  require every run in runs { agreed(run) returns _ }

  claim is_rising(runs.filter_map(same_time => agreed(same_time)))

  if runs.last() is some(last) {
    rest = runs[..runs.size - 1]
    agreed_readings_rise(rest)
    prove every reading in rest.filter_map(same_time => agreed(same_time)) {
      reading.at_ms < last[0].at_ms
    }
  }
}
