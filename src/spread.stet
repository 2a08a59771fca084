// Works out what one link likely carried, by spreading each gap's traffic evenly over it.
part of measure

const max_spread_intervals = 4

// The gaps that are spread, with the exact bits that went each way.
data Gaps { downloads: List<Span>, uploads: List<Span> }

fn gaps_to_spread(ordered: [Reading], meter: Meter, period: Period) -> Gaps {
  longest_ms = max_spread_intervals * period.interval_seconds * 1000
  var downloads = List<Span>(), uploads = List<Span>()
  for at in 1..ordered.size {
    from_ms = ordered[at - 1].at_ms
    to_ms = ordered[at].at_ms
    traffic = counters.between(meter, ordered[at - 1], ordered[at], longest_ms)
    if traffic is :measured(download, upload) and not meter.can_lap(to_ms - from_ms) {
      downloads.push(Span { from_ms, to_ms, bits: download })
      uploads.push(Span { from_ms, to_ms, bits: upload })
    }
  }

  Gaps { downloads, uploads }
}

fn Gaps.sample(self, period: Period, interval: Size) -> Sample? {
  from_ms = period.start_of(interval).ms()
  Sample {
    download: try even.rate(@downloads, from_ms, period.interval_seconds),
    upload: try even.rate(@uploads, from_ms, period.interval_seconds),
  }
}

// Returns each interval's likely rates, or none where the spread gaps don't cover all of it. The
// readings may be in any order, and may repeat.
pub fn spread(readings: [Reading], meter: Meter, period: Period) -> List<Sample?> {
  gaps = gaps_to_spread(in_order(readings), meter, period)
  List.filled_by(period.intervals, interval => gaps.sample(period, interval))
}
