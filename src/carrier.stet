// The carrier's billing portal, which has its invoices and each circuit's samples.
import error
import json { Json }
import time
import web
import ./contract { Period }
import ./days
import ./download
import ./peak { Sample }
import ./tariff { Centavos }

pub data Carrier { api: web.Client }

type Reais = Decimal(2) where it >= 0
data Invoice { traffic_charge: Reais }
Invoice is Json

pub fn Carrier.invoiced(self, account: Str, month: time.YearMonth) -> Centavos {
  claim if succeeds { download.whole never failed }
  claim if succeeds {
    any download.whole<Invoice>(_, _) returned invoice { result == invoice.traffic_charge.units }
  }

  download.whole<Invoice>(@api, "/invoices?account={account}&month={month}").traffic_charge.units
}

// A rate above the link's capacity is accepted, since it's just what we want to dispute.
data Billed { start: Moment, download_bps: u64, upload_bps: u64 }

data Page { samples: List<Billed> }
Page is Json

spec fn is_placed(billed: Billed, samples: [Sample?], period: Period) -> Bool {
  opaque
  not (period.start <= billed.start < period.end()) or any i in 0..samples.size {
    period.start_of(i) == billed.start
      and samples[i] is some(sample)
      and sample.download == billed.download_bps
      and sample.upload == billed.upload_bps
  }
}

// Puts a sample in its interval. One that's outside the period is no part of this bill.
fn place(edit samples: [Sample?], billed: Billed, period: Period) {
  // A sample only ever goes where it starts, and keeps its two directions apart.
  claim samples.size == old samples.size
  claim every i in 0..samples.size {
    samples[i] == (old samples)[i]
      or ((old samples)[i] is none
        and period.start_of(i) == billed.start
        and samples[i] is some(placed)
        and placed.download == billed.download_bps
        and placed.upload == billed.upload_bps)
  }

  claim if succeeds { is_placed(billed, samples, period) }
  claim every other: Billed {
    if is_placed(other, old samples, period) { is_placed(other, samples, period) }
  }

  if not (period.start <= billed.start < period.end()) { return }

  interval = (billed.start - period.start).micros() / period.interval().micros()
  if period.start_of(interval) != billed.start {
    fail error.other("the sample at {billed.start} doesn't start one of the contract's intervals")
  }

  sample = Sample { download: billed.download_bps, upload: billed.upload_bps }
  if samples[interval] is some(other) and other != sample {
    fail error.other("there are two different samples for {billed.start}")
  }

  samples[interval] = sample
}

// Returns the sample for each of the period's intervals, or none where the carrier has none.
pub fn Carrier.samples(self, circuit: Str, period: Period) -> List<Sample?> {
  claim if succeeds {
    result.size == period.intervals and download.whole never failed
  }

  claim if succeeds {
    download.whole.calls.size == days.split(period.start, period.end()).size
  }

  // No sample that was sent for the month is lost.
  claim if succeeds {
    every download.whole<Page>(_, _) returned sent {
      every billed in sent.samples { is_placed(billed, result, period) }
    }
  }

  var samples = List<Sample?>.filled(period.intervals, none)
  for (from, to) in days.split(period.start, period.end()) {
    page = download.whole<Page>(@api, "/samples?circuit={circuit}&from={from}&to={to}")
    for billed in page.samples { place(edit samples, billed, period) }
  }

  samples
}
