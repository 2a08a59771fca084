// Fills in a link's likely traffic, and says whether the invoice is worth querying.
import ./contract { Percent }
import ./measure { TrafficBounds }
import ./peak { Rate, Sample }
import ./tariff { Centavos }

fn nearest_within(rate: Rate, low: Rate, high: Rate?) -> Rate {
  if rate < low { return low }
  if high is some(limit) and rate > limit { limit } else { rate }
}

fn borrowed(sent: Sample?, low: Sample, high: Sample?) -> Sample {
  Sample {
    download: nearest_within(sent?.download else 0, low.download, high?.download),
    upload: nearest_within(sent?.upload else 0, low.upload, high?.upload),
  }
}

// Whether this is the carrier's figure, or else the bound that it's beyond.
spec fn is_borrowed(rate: Int, figure: Int, low: Int, high: Rate?) -> Bool {
  if figure < low { return rate == low }
  if high is some(limit) and figure > limit { rate == limit } else { rate == figure }
}

// Whether each interval has its spread rates, or else borrows the carrier's sample or an idle one.
pub spec fn is_traffic(
  rates: [Sample],
  spread: [Sample?],
  bounds: TrafficBounds,
  theirs: [Sample?],
) -> Bool {
  rates.size == spread.size and every i in 0..rates.size {
    if spread[i] is some(own) {
      rates[i] == own
    } else {
      theirs.get(i) is some(sent)
        and bounds.low.get(i) is some(low)
        and bounds.high.get(i) is some(high)
        and is_borrowed(rates[i].download, sent?.download else 0, low.download, high?.download)
        and is_borrowed(rates[i].upload, sent?.upload else 0, low.upload, high?.upload)
    }
  }
}

// An interval that wasn't spread borrows the carrier's sample, as far as our bounds allow.
pub fn traffic(spread: [Sample?], bounds: TrafficBounds, theirs: [Sample?]) -> List<Sample> {
  claim is_traffic(result, spread, bounds, theirs)

  List.filled_by(
    spread.size,
    i => spread[i] else borrowed(theirs[i], bounds.low[i], bounds.high[i]),
  )
}

// Returns all that the invoice is above the likely bill, if that's more than `margin` percent.
pub fn amount_to_query(invoiced: Centavos, likely: Centavos, margin: Percent) -> Centavos? {
  claim (result is not none) == (invoiced * 10_000 > likely * (10_000 + margin.units))
  claim if result is some(amount) { invoiced == likely + amount }

  // An invoice that's no more than the likely bill is never queried.
  claim if likely >= 0 and result is some(amount) { amount > 0 }

  if (invoiced - likely) * 10_000 > likely * margin.units { invoiced - likely } else { none }
}
