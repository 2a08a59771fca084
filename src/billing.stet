// Works out the lowest and the highest defensible bill, and judges the carrier's invoice by them.
import ./contract { Contract, Period }
import ./measure { TrafficBounds }
import ./peak { Rate, Sample }
import ./tariff { Centavos }

pub data Bill { peak: Rate, charge: Centavos }

// Each amount is how far the invoice is outside the defensible range.
pub type Verdict = overcharged(Centavos) | defensible | undercharged(Centavos)

pub data Judgment { lowest: Bill, highest: Bill, verdict: Verdict }

// Returns what the contract charges for links that carried exactly this traffic.
pub fn bill(terms: Contract, period: Period, links: [List<Sample>]) -> Bill {
  // The links are added first, and then exactly the contract's number of samples is discarded.
  claim any added: List<Sample> {
    added.size == period.intervals
      and peak.adds_up(links, added)
      and peak.is_billable(added, terms.directions, period.discarded, result.peak)
  }

  claim result.charge == terms.price.charge(result.peak)

  totals = peak.add_links(links, period.intervals)
  billable = peak.billable(totals, terms.directions, period.discarded)
  Bill { peak: billable, charge: terms.price.charge(billable) }
}

// Whether this is the most that the contract can charge for links that kept within these limits.
// It's none if more intervals have no limit than are discarded.
pub spec fn is_highest_bill(
  highest: Bill?,
  terms: Contract,
  period: Period,
  links: [List<Sample?>],
) -> Bool {
  (if highest is some(found) { found.charge == terms.price.charge(found.peak) })
    and any added: List<Sample?> {
      added.size == period.intervals
        and peak.limits_add_up(links, added)
        and peak.is_highest_billable(added, terms.directions, period.discarded, highest?.peak)
    }
}

fn highest_bill(terms: Contract, period: Period, links: [List<Sample?>]) -> Bill? {
  claim is_highest_bill(result, terms, period, links)

  limits = peak.add_limits(links, period.intervals)
  billable = try peak.highest_billable(limits, terms.directions, period.discarded)
  Bill { peak: billable, charge: terms.price.charge(billable) }
}

fn least(links: [TrafficBounds]) -> List<List<Sample>> { links.map(link => link.low) }
fn most(links: [TrafficBounds]) -> List<List<Sample?>> { links.map(link => link.high) }

// Whether the verdict says where the invoice is in the range, and how far outside it.
pub spec fn is_right_verdict(judgment: Judgment, invoiced: Int) -> Bool {
  (judgment.verdict is :overcharged(_)) == (invoiced > judgment.highest.charge)
    and match judgment.verdict {
      :overcharged(amount) => amount > 0 and invoiced == judgment.highest.charge + amount
      :defensible => judgment.lowest.charge <= invoiced <= judgment.highest.charge
      :undercharged(amount) => amount > 0 and invoiced == judgment.lowest.charge - amount
    }
}

// Returns none if there's no highest bill.
pub fn judge(
  terms: Contract,
  period: Period,
  links: [TrafficBounds],
  invoiced: Centavos,
) -> Judgment? {
  // The two ends of the range are the bills for the least and the most traffic, and no wider.
  claim is_highest_bill(result?.highest, terms, period, links.map(link => link.high))
  claim if result is some(judgment) {
    judgment.lowest == bill(terms, period, links.map(link => link.low))
      and is_right_verdict(judgment, invoiced)
  }

  lowest = bill(terms, period, least(links))
  highest = try highest_bill(terms, period, most(links))
  verdict: Verdict = if invoiced > highest.charge {
    :overcharged(invoiced - highest.charge)
  } else if invoiced < lowest.charge {
    :undercharged(lowest.charge - invoiced)
  } else {
    :defensible
  }

  Judgment { lowest, highest, verdict }
}

// Take any traffic at all that's within the bounds, such as the one with every missing interval
// at full capacity. Its bill is within the range, and any overcharge that's claimed holds for it.
pub proof fn carrier_is_never_wrongly_accused(
  terms: Contract,
  period: Period,
  links: [TrafficBounds],
  truth: [List<Sample>],
  invoiced: Centavos,
) {
  require truth.size == links.size
  require every i in 0..links.size {
    truth[i].size == period.intervals
      and peak.is_no_busier(links[i].low, truth[i])
      and peak.is_within_limits(truth[i], links[i].high)
  }

  claim if judge(terms, period, links, invoiced) returns some(found)
      and bill(terms, period, truth) returns owed {
    found.lowest.charge <= owed.charge <= found.highest.charge
      and if found.verdict is :overcharged(amount) { invoiced - owed.charge >= amount > 0 }
  }

  more_traffic_never_costs_less(terms, period, least(links), truth)
  no_bill_is_above_the_highest(terms, period, truth, most(links))
}

proof fn no_bill_is_above_the_highest(
  terms: Contract,
  period: Period,
  traffic: [List<Sample>],
  limits: [List<Sample?>],
) {
  require traffic.size == limits.size
  require every i in 0..traffic.size {
    traffic[i].size == period.intervals and peak.is_within_limits(traffic[i], limits[i])
  }

  claim if bill(terms, period, traffic) returns owed
      and highest_bill(terms, period, limits) returns some(highest) {
    owed.charge <= highest.charge
  }

  // The links' total is within the limits' total, so its peak is no higher, and costs no more.
  peak.links_within_limits_add_up_to_no_more(traffic, limits, period.intervals)
  peak.no_peak_is_above_the_highest(
    peak.add_links(traffic, period.intervals),
    peak.add_limits(limits, period.intervals),
    terms.directions,
    period.discarded,
  )

  if highest_bill(terms, period, limits) is some(highest) {
    tariff.higher_peak_never_costs_less(
      terms.price,
      bill(terms, period, traffic).peak,
      highest.peak,
    )
  }
}

proof fn more_traffic_never_costs_less(
  terms: Contract,
  period: Period,
  quiet: [List<Sample>],
  busy: [List<Sample>],
) {
  require quiet.size == busy.size
  require every i in 0..quiet.size {
    quiet[i].size == period.intervals and peak.is_no_busier(quiet[i], busy[i])
  }

  claim if bill(terms, period, quiet) returns lower and bill(terms, period, busy) returns higher {
    lower.charge <= higher.charge
  }

  // Busier links have a higher total, and so a higher peak, which in turn costs no less.
  peak.busier_links_add_up_to_more(quiet, busy, period.intervals)
  peak.more_traffic_never_lowers_the_peak(
    peak.add_links(quiet, period.intervals),
    peak.add_links(busy, period.intervals),
    terms.directions,
    period.discarded,
  )

  tariff.higher_peak_never_costs_less(
    terms.price,
    bill(terms, period, quiet).peak,
    bill(terms, period, busy).peak,
  )
}
