import ./peak { Directions }
import ./tariff { Tariff }

test "the carrier's row bills its samples in the contract's directions" {
  (directions, mbps) = each(
    (Directions.download, 20),
    (:upload, 50),
    (:sum, 70),
    (:busier_interval, 60),
    (:busier_peak, 50),
  )
  link = Link { port: "a", circuit: "A", capacity_mbps: 100, counter_bits: 64 }
  terms = Contract {
    account: "vila",
    directions,
    discard: :samples(1),
    price: Tariff { per_mbps: 1, burst_per_mbps: none, round_up_to_mbps: none },
    links: [link],
  }

  period = Period { start: Moment.epoch(), interval_seconds: 300, intervals: 4, discarded: 1 }
  evidence = Evidence {
    link,
    readings: proof_only([]),
    ours: measure.from_readings([], link.meter(), period),
    theirs: [sent(60, 5), none, sent(20, 50), sent(10, 80)],
  }

  found = examine(terms, period, [evidence], 0, 0)
  expect found.by_carrier == billing.Bill { peak: mbps * 1_000_000, charge: mbps * 100 }
  expect found.links[0].unsampled == 1
}

fn sent(download_mbps: Int, upload_mbps: Int) -> Sample? {
  Sample { download: download_mbps * 1_000_000, upload: upload_mbps * 1_000_000 }
}
