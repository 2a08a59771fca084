import ./peak { Directions }
import ./tariff { Tariff }

test "the carrier's row bills its samples in the contract's directions" {
  (directions, mbps) = each(
    (Directions.download, 20),
    (:upload, 50),
    (:sum, 70),
    (:busier_interval, 60),
    (:busier_peak, 50),
  )
  link = Link { port: "a", circuit: "A", capacity_mbps: 100, counter_bits: 64 }
  terms = Contract {
    account: "vila",
    directions,
    discard: :samples(1),
    price: Tariff { per_mbps: 1, burst_per_mbps: none, round_up_to_mbps: none },
    links: [link],
  }

  period = Period { start: Moment.epoch(), interval_seconds: 300, intervals: 4, discarded: 1 }
  evidence = Evidence {
    link,
    readings: proof_only([]),
    ours: measure.from_readings([], link.meter(), period),
    theirs: [sent(60, 5), none, sent(20, 50), sent(10, 80)],
  }

  found = examine(terms, period, [evidence], 100_000, 0)
  expect found.by_carrier == billing.Bill { peak: mbps * 1_000_000, charge: mbps * 100 }
  expect found.links[0].unsampled == 1
}

fn sent(download_mbps: Int, upload_mbps: Int) -> Sample? {
  Sample { download: download_mbps * 1_000_000, upload: upload_mbps * 1_000_000 }
}

// A link that's idle for two intervals, unless its counters leap in the first.
fn idle_link(port: Str, leaps: Bool, period: Period) -> Evidence {
  link = Link { port, circuit: port, capacity_mbps: 100, counter_bits: 64 }
  readings = List.filled_by(3, at => {
    octets: u64 = if leaps and at > 0 { 1 << 40 } else { 0 }
    Reading {
      at_us: at * 300_000_000,
      uptime_seconds: 9000 + at * 300,
      in_octets: octets,
      out_octets: octets,
    }
  })

  ours = measure.from_readings(readings, link.meter(), period)
  Evidence { link, readings: proof_only(readings), ours, theirs: [none, none] }
}

test "any link that's outrun has no upper bound, in either direction" {
  (outrun, directions, discarded) = (each(0..2), each(Directions.all), each(0..2))
  period = Period { start: Moment.epoch(), interval_seconds: 300, intervals: 2, discarded }
  links = [idle_link("a", outrun == 0, period), idle_link("b", outrun == 1, period)]
  terms = Contract {
    account: "vila",
    directions,
    discard: :samples(discarded),
    price: Tariff { per_mbps: 1, commit_mbps: 500, burst_per_mbps: none, round_up_to_mbps: none },
    links: links.map(evidence => evidence.link),
  }

  invoiced = each(50_000, 50_001)
  if discarded == 0 {
    expect examine(terms, period, links, invoiced, 0) fails :unbounded(link)
      and link == terms.links[outrun]
  } else {
    expect examine(terms, period, links, invoiced, 0).judgment.highest.charge == 50_000
  }
}
