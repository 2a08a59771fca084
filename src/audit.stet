// Sets the two sides' evidence against each other.
import ./billing
import ./compare
import ./contract { Contract, Link, Percent, Period }
import ./measure { Measurement }
import ./peak { Sample }
import ./report { Findings, LinkFindings }
import ./tariff { Centavos }

// What each side has for one link. The carrier's sample is none where it sent none.
pub data Evidence { link: Link, ours: Measurement, theirs: List<Sample?> }

// The carrier can't bill for an interval that it has no sample for.
fn billed_traffic(evidence: Evidence) -> List<Sample> {
  evidence.theirs.map(sample => sample else Sample { download: 0, upload: 0 })
}

pub fn examine(
  terms: Contract,
  period: Period,
  links: [Evidence],
  invoiced: Centavos,
  tolerance: Percent,
) -> Findings {
  Findings {
    invoiced,
    judgment: billing.judge(terms, period, links.map(evidence => evidence.ours.estimate), invoiced),
    by_carrier: billing.bill(terms, period, links.map(evidence => billed_traffic(evidence))),
    links: links.map(evidence => LinkFindings {
      link: evidence.link,
      blind_spots: evidence.ours.blind_spots,
      unsampled: evidence.theirs.count(sample => sample is none),
      disagreements: compare.disagreements(evidence.ours.estimate, evidence.theirs, tolerance),
    }),
  }
}
