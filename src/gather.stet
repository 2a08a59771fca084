// Downloads what both sides have for each link. A link's readings are measured as soon as they've
// come, so that only a few links' are ever in memory.
import tasks
import ./audit { Evidence }
import ./carrier { Carrier }
import ./contract { Contract, Link, Period }
import ./counters { Reading }
import ./failure { Failure }
import ./measure { Spread }
import ./monitor { Monitor }
import ./moves

pub data Servers { monitor: Monitor, carrier: Carrier }

const max_links_at_once = 4

// Evidence only has its readings in proofs, so the real ones come beside it.
data Gathered { evidence: Evidence, readings: List<Reading> }

fn one_link(servers: Servers, link: Link, period: Period) -> Gathered {
  claim if succeeds {
    result.evidence.link == link
      and identical(result.evidence.readings, result.readings)
      and audit.is_from_its_readings(result.evidence, period)
  }

  // The readings are this link's, and reach a whole gap beyond each end of the month.
  claim if succeeds {
    any moves.link_readings(_, followed, from, to) returned fetched {
      followed == link
        and identical(fetched, result.readings)
        and from <= period.start - 1500ms * period.interval_seconds
        and to >= period.end() + 1500ms * period.interval_seconds
    }
  }

  claim if succeeds {
    any Carrier.samples(_, circuit, sampled) returned fetched {
      circuit == link.circuit and sampled == period and identical(fetched, result.evidence.theirs)
    }
  }

  claim if succeeds {
    Carrier.samples never failed and Monitor.readings never failed
  }

  // Nothing is judged by readings that the contract's counters couldn't have shown.
  claim if succeeds {
    every reading in result.readings {
      max(reading.in_octets, reading.out_octets) < 1 << link.counter_bits
    }
  }

  // The first and last intervals need the readings just outside the month.
  margin = measure.max_gap(period)
  readings =
    moves.link_readings(servers.monitor, link, period.start - margin, period.end() + margin)
  samples = servers.carrier.samples(link.circuit, period) catch e {
    fail Failure.no_samples(link.circuit, "{e}")
  }

  Gathered { evidence: Evidence.of(link, readings, samples, period), readings }
}

pub fn all_links(servers: Servers, terms: Contract, period: Period) -> List<Evidence> {
  claim if succeeds { audit.covers(result, terms, period) }
  claim if succeeds {
    every evidence in result {
      any one_link(_, _, gathered) returned found {
        gathered == period and identical(found.evidence, evidence)
      }
    }
  }

  claim if succeeds {
    Carrier.samples never failed and Monitor.readings never failed
  }

  tasks.map(
    terms.links,
    max_tasks: max_links_at_once,
    link => one_link(servers, link, period).evidence,
  )
}

// This is `all_links` for a likely bill, which needs each link's readings to be spread as well.
pub fn all_links_and_spreads(
  servers: Servers,
  terms: Contract,
  period: Period,
) -> (List<Evidence>, List<Spread>) {
  claim if succeeds {
    audit.covers(result.0, terms, period) and audit.are_their_spreads(result.1, result.0, period)
  }

  claim if succeeds {
    every evidence in result.0 {
      any one_link(_, _, gathered) returned found {
        gathered == period and identical(found.evidence, evidence)
      }
    }
  }

  claim if succeeds {
    Carrier.samples never failed and Monitor.readings never failed
  }

  unzipped(tasks.map(terms.links, max_tasks: max_links_at_once, link => {
    Gathered { evidence, readings } = one_link(servers, link, period)
    (evidence, measure.spread(readings, link.meter(), period))
  }))
}

fn unzipped(take pairs: List<(Evidence, Spread)>) -> (List<Evidence>, List<Spread>) {
  claim result.0.size == (old pairs).size and result.1.size == (old pairs).size
  claim every i, pair in old pairs {
    identical(result.0[i], pair.0) and identical(result.1[i], pair.1)
  }

  var links = List<Evidence>(), spreads = List<Spread>()
  for (evidence, spread) in take pairs {
    links.push(evidence)
    spreads.push(spread)
  }

  (links, spreads)
}
