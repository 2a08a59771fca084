// Sets the two sides' evidence against each other.
import ./averages
import ./billing
import ./compare
import ./contract { Contract, Link, Percent, Period }
import ./counters { Reading }
import ./failure { Failure }
import ./likely
import ./measure { Measurement, Spread }
import ./peak { Direction, Sample, flow }
import ./report { Findings, LikelyFindings, LikelyLink, LinkFindings }
import ./tariff { Centavos }

// What each side has for one link. The carrier's sample is none where it sent none.
pub data Evidence {
  link: Link,
  readings: ProofOnly<List<Reading>>,
  ours: Measurement,
  theirs: List<Sample?>,
}

// Measures a link, unless its readings show that it isn't as the contract describes it.
pub fn Evidence.of(
  link: Link,
  readings: [Reading],
  take theirs: List<Sample?>,
  period: Period,
) -> Evidence {
  claim if succeeds {
    result.link == link
      and identical(result.readings, readings)
      and identical(result.theirs, old theirs)
      and is_from_its_readings(result, period)
  }

  // Nothing is judged by readings that the contract's counters couldn't have shown.
  claim if succeeds {
    every reading in readings {
      max(reading.in_octets, reading.out_octets) < 1 << link.counter_bits
    }
  }

  // Cutting a reading down to the counter's width could hide any amount of traffic.
  if not readings.all(reading => link.meter().can_show(reading)) {
    fail Failure.counters_too_wide(link)
  }

  ours = measure.from_readings(readings, link.meter(), period)
  if ours.lasting_outrun(period) is some(stretch) { fail Failure.lasting_outrun(link, stretch) }
  Evidence { link, readings: proof_only(readings), ours, theirs }
}

pub spec fn is_from_its_readings(evidence: Evidence, period: Period) -> Bool {
  evidence.readings.size <= Size.max_items()
    and measure.from_readings(evidence.readings, evidence.link.meter(), period) returns _
    and identical(
      evidence.ours,
      measure.from_readings(evidence.readings, evidence.link.meter(), period),
    )
}

spec fn is_its_spread(spread: Spread, evidence: Evidence, period: Period) -> Bool {
  evidence.readings.size <= Size.max_items()
    and measure.spread(evidence.readings, evidence.link.meter(), period) returns _
    and identical(spread, measure.spread(evidence.readings, evidence.link.meter(), period))
}

pub spec fn are_their_spreads(spreads: [Spread], links: [Evidence], period: Period) -> Bool {
  spreads.size == links.size
    and every i in 0..links.size { is_its_spread(spreads[i], links[i], period) }
}

// Whether there's evidence for each of the contract's links, and no other.
pub spec fn covers(links: [Evidence], terms: Contract, period: Period) -> Bool {
  links.size == terms.links.size and every i in 0..links.size {
    links[i].link == terms.links[i] and is_from_its_readings(links[i], period)
  }
}

spec fn was_ever_measured(evidence: Evidence, period: Period) -> Bool {
  measure.was_ever_measured(evidence.readings, evidence.link.meter(), period)
}

// The carrier can't bill for an interval that it has no sample for.
fn billed_traffic(evidence: Evidence) -> List<Sample> {
  claim result.size == evidence.theirs.size
  claim every i, sent in evidence.theirs {
    result[i].download == (sent?.download else 0) and result[i].upload == (sent?.upload else 0)
  }

  evidence.theirs.map(sample => sample else Sample { download: 0, upload: 0 })
}

fn has_sample_above_capacity(evidence: Evidence) -> Bool {
  limit = evidence.link.capacity_mbps * 1_000_000
  evidence.theirs.any(sent => sent is some(sample) and max(sample.download, sample.upload) > limit)
}

// A refusal names the contract's first link that's at fault.
pub fn examine(
  terms: Contract,
  period: Period,
  links: [Evidence],
  invoiced: Centavos,
  tolerance: Percent,
) -> Findings {
  proved require covers(links, terms, period)

  spec bounds = links.map(evidence => evidence.ours.bounds)
  claim if succeeds {
    result.invoiced == invoiced
      and billing.is_right_verdict(result.judgment, invoiced)
      and billing.judge(terms, period, bounds, invoiced) == result.judgment
  }

  claim (fails :unbounded(_)) == (billing.judge(terms, period, bounds, invoiced) is none)
  claim if fails :unmeasured(link, _) {
    billing.judge(terms, period, bounds, invoiced)?.verdict == :defensible
      and any evidence in links {
        evidence.link == link and not was_ever_measured(evidence, period)
      }
  }

  // An invoice is only called defensible if each link was measured at some time in the month.
  claim if succeeds and result.judgment.verdict is :defensible {
    every evidence in links { was_ever_measured(evidence, period) }
  }

  // The carrier's row is the contract's bill for the carrier's own samples, in both directions.
  claim if succeeds {
    result.by_carrier
      == billing.bill(terms, period, links.map(evidence => billed_traffic(evidence)))
  }

  claim if succeeds {
    result.links.size == links.size and every i, found in result.links {
      found.link == links[i].link
        and found.missing == links[i].ours.missing
        and found.unsampled == links[i].theirs.count(sample => sample is none)
        and found.has_sample_above_capacity == (any sent in links[i].theirs, direction: Direction {
          sent is some(sample) and flow(sample, direction) > found.link.capacity_mbps * 1_000_000
        })
        and compare.lists_exactly(
          found.disagreements,
          links[i].ours.bounds,
          links[i].theirs,
          tolerance,
        )
    }
  }

  judgment = billing.judge(
    terms,
    period,
    links.map(evidence => evidence.ours.bounds),
    invoiced,
  ) else {
    outrun = links.first_where(evidence => measure.was_outrun(evidence.ours.missing))
      else panic("only a link that was outrun has unbounded intervals")
    fail Failure.unbounded(outrun.link)
  }

  prove every evidence in links {
    measure.is_unmeasured(evidence.ours.missing, period) == not was_ever_measured(evidence, period)
  } by {
    measure.unmeasured_link_was_never_measured(evidence.readings, evidence.link.meter(), period)
  }

  // An invoice that's outside the range is wrong whatever an unmeasured link carried.
  unmeasured = links.first_where(evidence => measure.is_unmeasured(evidence.ours.missing, period))
  if judgment.verdict is :defensible and unmeasured is some(evidence) {
    fail Failure.unmeasured(evidence.link, evidence.ours.missing[0].doubt)
  }

  Findings {
    invoiced,
    judgment,
    by_carrier: billing.bill(terms, period, links.map(evidence => billed_traffic(evidence))),
    links: links.map(evidence => LinkFindings {
      link: evidence.link,
      missing: evidence.ours.missing,
      unsampled: evidence.theirs.count(sample => sample is none),
      has_sample_above_capacity: has_sample_above_capacity(evidence),
      disagreements: compare.disagreements(evidence.ours.bounds, evidence.theirs, tolerance),
    }),
  }
}

fn likely_traffic(links: [Evidence], spreads: [Spread]) -> List<List<Sample>> {
  claim result.size == links.size and every i in 0..links.size {
    spreads.get(i) is some(spread)
      and likely.is_traffic(result[i], spread, links[i].ours.bounds, links[i].theirs)
  }

  List.filled_by(links.size, i => likely.traffic(spreads[i], links[i].ours.bounds, links[i].theirs))
}

// Works out the likely bill. It's kept apart from `examine`, so that it can't sway the verdict.
pub fn estimate(
  terms: Contract,
  period: Period,
  links: [Evidence],
  spreads: [Spread],
  invoiced: Centavos,
  margin: Percent,
) -> LikelyFindings {
  proved require covers(links, terms, period)
  proved require are_their_spreads(spreads, links, period)

  claim result.bill == billing.bill(terms, period, likely_traffic(links, spreads))
  claim result.amount_to_query == likely.amount_to_query(invoiced, result.bill.charge, margin)

  bill = billing.bill(terms, period, likely_traffic(links, spreads))
  LikelyFindings {
    bill,
    amount_to_query: likely.amount_to_query(invoiced, bill.charge, margin),
    links: List.filled_by(links.size, i => LikelyLink {
      link: links[i].link,
      borrowed: spreads[i].count(rates => rates is none),
      averages: averages.of(links[i].theirs, spreads[i]),
    }),
  }
}

// ## From the readings to the verdict

// Whether a link may have carried this rate in an interval. Either it's the true rate of a history
// that explains the readings, or the interval is missing and it's anything from idle to full. If
// the link has outrun its capacity, then any missing time allows anything from our lower bound up.
spec fn may_have_carried(
  rate: Int,
  total: fn(Int) -> Int,
  direction: Direction,
  evidence: Evidence,
  period: Period,
  interval: Size,
) -> Bool {
  meter = evidence.link.meter()
  (measure.explains(total, direction, evidence.readings, meter, period)
      and measure.is_true_rate(rate, total, period, interval))
    or (measure.is_wholly_missing(evidence.readings, meter, period, interval)
      and 0 <= rate <= evidence.link.capacity_mbps * 1_000_000)
    or (measure.is_unbounded(evidence.ours.missing, period, interval)
      and evidence.ours.bounds.low.get(interval) is some(low)
      and 0 <= flow(low, direction) <= rate)
}

// Take any traffic that the links may have carried, such as what they really did, or that with
// every missing interval at full capacity. Its bill is within the range, and any overcharge that's
// claimed holds for it. `total(link, direction, t)` is all the bits that a link had carried by the
// time t.
pub proof fn verdict_holds_whatever_was_carried(
  terms: Contract,
  period: Period,
  links: [Evidence],
  invoiced: Centavos,
  tolerance: Percent,
  traffic: [List<Sample>],
  total: fn(Int, Direction, Int) -> Int,
) {
  require covers(links, terms, period), traffic.size == links.size
  require every link in 0..links.size {
    traffic[link].size == period.intervals
      and every i in 0..period.intervals, direction: Direction {
        may_have_carried(
          flow(traffic[link][i], direction),
          t => total(link, direction, t),
          direction,
          links[link],
          period,
          i,
        )
      }
  }

  claim if examine(terms, period, links, invoiced, tolerance) returns findings
      and billing.bill(terms, period, traffic) returns owed {
    findings.judgment.lowest.charge <= owed.charge <= findings.judgment.highest.charge
      and if findings.judgment.verdict is :overcharged(amount) {
        invoiced - owed.charge >= amount > 0
      }
  }

  bounds = links.map(evidence => evidence.ours.bounds)
  prove every link in 0..links.size, i in 0..period.intervals {
    bounds[link].low[i].download <= traffic[link][i].download
      and bounds[link].low[i].upload <= traffic[link][i].upload
      and if bounds[link].high[i] is some(high) {
        traffic[link][i].download <= high.download and traffic[link][i].upload <= high.upload
      }
  } by {
    possible_rate_is_within_bounds(
      flow(traffic[link][i], :download),
      t => total(link, :download, t),
      :download,
      links[link],
      period,
      i,
    )
    possible_rate_is_within_bounds(
      flow(traffic[link][i], :upload),
      t => total(link, :upload, t),
      :upload,
      links[link],
      period,
      i,
    )
  }

  billing.carrier_is_never_wrongly_accused(terms, period, bounds, traffic, invoiced)
}

// Whatever the carrier's samples say, they can't take the likely bill out of the range.
pub proof fn likely_bill_is_within_the_range(
  terms: Contract,
  period: Period,
  links: [Evidence],
  spreads: [Spread],
  invoiced: Centavos,
  tolerance: Percent,
  margin: Percent,
) {
  require covers(links, terms, period)
  require are_their_spreads(spreads, links, period)

  claim if examine(terms, period, links, invoiced, tolerance) returns findings
      and estimate(terms, period, links, spreads, invoiced, margin) returns estimated {
    findings.judgment.lowest.charge <= estimated.bill.charge <= findings.judgment.highest.charge
  }

  if estimate(terms, period, links, spreads, invoiced, margin) returns _ {
    traffic = likely_traffic(links, spreads)
    bounds = links.map(evidence => evidence.ours.bounds)
    prove every link in 0..links.size {
      traffic[link].size == period.intervals
        and peak.is_no_busier(bounds[link].low, traffic[link])
        and peak.is_within_limits(traffic[link], bounds[link].high)
    } by {
      likely_traffic_is_within_bounds(traffic[link], links[link], spreads[link], period)
    }

    billing.carrier_is_never_wrongly_accused(terms, period, bounds, traffic, invoiced)
  }
}

proof fn likely_traffic_is_within_bounds(
  traffic: [Sample],
  evidence: Evidence,
  spread: Spread,
  period: Period,
) {
  require is_from_its_readings(evidence, period), is_its_spread(spread, evidence, period)
  require likely.is_traffic(traffic, spread, evidence.ours.bounds, evidence.theirs)

  spec bounds = evidence.ours.bounds
  claim traffic.size == period.intervals
  claim peak.is_no_busier(bounds.low, traffic) and peak.is_within_limits(traffic, bounds.high)

  meter = evidence.link.meter()
  prove every i in 0..period.intervals {
    bounds.low[i].download <= traffic[i].download
      and bounds.low[i].upload <= traffic[i].upload
      and if bounds.high[i] is some(high) {
        traffic[i].download <= high.download and traffic[i].upload <= high.upload
      }
  } by {
    measure.likely_rate_is_within_bounds(:download, evidence.readings, meter, period, i)
    measure.likely_rate_is_within_bounds(:upload, evidence.readings, meter, period, i)
    measure.bounds_never_cross(:download, evidence.readings, meter, period, i)

    // A borrowed upload is kept between its own bounds, just as a download is.
    measure.bounds_never_cross(:upload, evidence.readings, meter, period, i)
  }
}

// With or without a tolerance, a carrier's figure that may be true is never listed.
pub proof fn possible_sample_is_never_disputed(
  evidence: Evidence,
  period: Period,
  tolerance: Percent,
  interval: Size,
  direction: Direction,
  total: fn(Int) -> Int,
) {
  require is_from_its_readings(evidence, period), interval < period.intervals
  require evidence.theirs.get(interval) is some(some(sample))
    and may_have_carried(flow(sample, direction), total, direction, evidence, period, interval)

  claim not compare.is_disputed(
    evidence.ours.bounds, evidence.theirs, tolerance, interval, direction,
  )

  if evidence.theirs.get(interval) is some(some(sample)) {
    possible_rate_is_within_bounds(
      flow(sample, direction),
      total,
      direction,
      evidence,
      period,
      interval,
    )
  }
}

proof fn possible_rate_is_within_bounds(
  rate: Int,
  total: fn(Int) -> Int,
  direction: Direction,
  evidence: Evidence,
  period: Period,
  interval: Size,
) {
  require is_from_its_readings(evidence, period), interval < period.intervals
  require may_have_carried(rate, total, direction, evidence, period, interval)

  claim evidence.ours.bounds.low.size == period.intervals
    and evidence.ours.bounds.high.size == period.intervals
  claim 0 <= flow(evidence.ours.bounds.low[interval], direction) <= rate
  claim if evidence.ours.bounds.high[interval] is some(high) { rate <= flow(high, direction) }

  meter = evidence.link.meter()
  if measure.explains(total, direction, evidence.readings, meter, period)
      and measure.is_true_rate(rate, total, period, interval) {
    measure.bounds_hold_the_true_rate(
      total, rate, direction, evidence.readings, meter, period, interval,
    )
  } else if measure.is_wholly_missing(evidence.readings, meter, period, interval) {
    measure.missing_interval_is_idle_to_full(direction, evidence.readings, meter, period, interval)
  }
}
