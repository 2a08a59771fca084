import ./tariff { Tariff }

// R$ 2 for each Mbps of download, with the busiest of four intervals discarded.
fn judged(links: [[(Int, Int)]], invoiced: Centavos) -> Judgment {
  terms = Contract {
    account: "vila",
    directions: :download,
    discard: :samples(1),
    price: Tariff { per_mbps: 2, burst_per_mbps: none, round_up_to_mbps: none },
    links: [contract.Link { port: "a", circuit: "A", capacity_mbps: 100, counter_bits: 64 }],
  }

  period = Period { start: Moment.epoch(), interval_seconds: 300, intervals: 4, discarded: 1 }
  bounds = links.map(mbps => TrafficBounds {
    low: mbps.map(((low, _)) => Sample { download: low * 1_000_000, upload: 0 }),
    high: mbps.map(((_, high)) => Sample { download: high * 1_000_000, upload: 0 }),
  })

  judge(terms, period, bounds, invoiced) else panic("every interval has a limit")
}

test "one centavo outside the range changes the verdict" {
  link = [(10, 10), (30, 31), (90, 90), (20, 20)]
  expect judged([link], 6201).verdict == :overcharged(1)
  expect judged([link], each(6000, 6200)).verdict == :defensible
  expect judged([link], 5999).verdict == :undercharged(1)
}

test "a missing interval uses up a discard, and can clear the carrier" {
  expect judged([[(10, 10), (30, 30), (90, 90), (20, 20)]], 18_000).verdict == :overcharged(12_000)
  expect judged([[(0, 100), (30, 30), (90, 90), (20, 20)]], 18_000) == Judgment {
    lowest: Bill { peak: 30_000_000, charge: 6000 },
    highest: Bill { peak: 90_000_000, charge: 18_000 },
    verdict: :defensible,
  }
}

test "a link that's missing is added at its capacity to one that isn't" {
  found = judged([[(0, 100), (0, 100), (5, 5), (5, 5)], [(20, 20), (10, 10), (1, 1), (1, 1)]], 0)
  expect (found.lowest.peak, found.highest.peak) == (10_000_000, 110_000_000)
}
