// Fills in a link's likely traffic, and says whether the invoice is worth querying.
import ./contract { Percent }
import ./measure { Estimate }
import ./peak { Rate, Sample }
import ./tariff { Centavos }

fn nearest_within(rate: Rate, low: Rate, high: Rate?) -> Rate {
  if rate < low { return low }
  if high is some(limit) and rate > limit { limit } else { rate }
}

fn borrowed(sent: Sample?, low: Sample, high: Sample?) -> Sample {
  Sample {
    download: nearest_within(sent?.download else 0, low.download, high?.download),
    upload: nearest_within(sent?.upload else 0, low.upload, high?.upload),
  }
}

// An interval that wasn't spread borrows the carrier's sample, as far as our bounds allow.
pub fn traffic(spread: [Sample?], bounds: Estimate, theirs: [Sample?]) -> List<Sample> {
  List.filled_by(
    spread.size,
    i => spread[i] else borrowed(theirs[i], bounds.low[i], bounds.high[i]),
  )
}

// Returns all that the invoice is above the likely bill, if that's more than `margin` percent.
pub fn excess(invoiced: Centavos, likely: Centavos, margin: Percent) -> Centavos? {
  if (invoiced - likely) * 10_000 > likely * margin.units { invoiced - likely } else { none }
}
