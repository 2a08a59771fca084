// Works out the lowest and the highest defensible bill, and judges the carrier's invoice by them.
import ./contract { Contract, Period }
import ./measure { Estimate }
import ./peak { Rate, Sample }
import ./tariff { Centavos }

pub data Bill { peak: Rate, charge: Centavos }

// Each amount is how far the invoice is outside the defensible range.
pub type Verdict = overcharged(Centavos) | defensible | undercharged(Centavos)

pub data Judgment { lowest: Bill, highest: Bill, verdict: Verdict }

// Returns what the contract charges for links that carried exactly this traffic.
pub fn bill(terms: Contract, period: Period, links: [List<Sample>]) -> Bill {
  // The links are added first, and then exactly the contract's number of samples is discarded.
  claim any added: List<Sample> {
    added.size == period.intervals
      and peak.adds_up(links, added)
      and peak.is_billable(added, terms.directions, period.discarded, result.peak)
  }

  claim result.charge == terms.price.charge(result.peak)

  totals = peak.add_links(links, period.intervals)
  billable = peak.billable(totals, terms.directions, period.discarded)
  Bill { peak: billable, charge: terms.price.charge(billable) }
}

fn least(links: [Estimate]) -> List<List<Sample>> { links.map(link => link.low) }
fn most(links: [Estimate]) -> List<List<Sample>> { links.map(link => link.high) }

// Whether the verdict says where the invoice is in the range, and how far outside it.
pub spec fn is_right_verdict(judgment: Judgment, invoiced: Int) -> Bool {
  (judgment.verdict is :overcharged(_)) == (invoiced > judgment.highest.charge)
    and match judgment.verdict {
      :overcharged(amount) => amount > 0 and invoiced == judgment.highest.charge + amount
      :defensible => judgment.lowest.charge <= invoiced <= judgment.highest.charge
      :undercharged(amount) => amount > 0 and invoiced == judgment.lowest.charge - amount
    }
}

pub fn judge(terms: Contract, period: Period, links: [Estimate], invoiced: Centavos) -> Judgment {
  // The two ends of the range are the bills for the least and the most traffic, and no wider.
  claim result.lowest == bill(terms, period, links.map(link => link.low))
  claim result.highest == bill(terms, period, links.map(link => link.high))
  claim is_right_verdict(result, invoiced)

  lowest = bill(terms, period, least(links))
  highest = bill(terms, period, most(links))
  verdict: Verdict = if invoiced > highest.charge {
    :overcharged(invoiced - highest.charge)
  } else if invoiced < lowest.charge {
    :undercharged(lowest.charge - invoiced)
  } else {
    :defensible
  }

  Judgment { lowest, highest, verdict }
}

// Take any traffic at all that's within the estimates, such as the one with every missing interval
// at full capacity. Its bill is within the range, and any overcharge that's claimed holds for it.
pub proof fn carrier_is_never_wrongly_accused(
  terms: Contract,
  period: Period,
  links: [Estimate],
  truth: [List<Sample>],
  invoiced: Centavos,
) {
  require truth.size == links.size
  require every i in 0..links.size {
    truth[i].size == period.intervals
      and peak.is_no_busier(links[i].low, truth[i])
      and peak.is_no_busier(truth[i], links[i].high)
  }

  claim if judge(terms, period, links, invoiced) returns found
      and bill(terms, period, truth) returns owed {
    found.lowest.charge <= owed.charge <= found.highest.charge
      and if found.verdict is :overcharged(amount) { invoiced - owed.charge >= amount > 0 }
  }

  more_traffic_never_costs_less(terms, period, least(links), truth)
  more_traffic_never_costs_less(terms, period, truth, most(links))
}

proof fn more_traffic_never_costs_less(
  terms: Contract,
  period: Period,
  quiet: [List<Sample>],
  busy: [List<Sample>],
) {
  require quiet.size == busy.size
  require every i in 0..quiet.size {
    quiet[i].size == period.intervals and peak.is_no_busier(quiet[i], busy[i])
  }

  claim if bill(terms, period, quiet) returns lower and bill(terms, period, busy) returns higher {
    lower.charge <= higher.charge
  }

  // Busier links have a higher total, and so a higher peak, which in turn costs no less.
  peak.busier_links_add_up_to_more(quiet, busy, period.intervals)
  peak.more_traffic_never_lowers_the_peak(
    peak.add_links(quiet, period.intervals),
    peak.add_links(busy, period.intervals),
    terms.directions,
    period.discarded,
  )

  tariff.higher_peak_never_costs_less(
    terms.price,
    bill(terms, period, quiet).peak,
    bill(terms, period, busy).peak,
  )
}
