// Downloads what both sides have for each link. A link's readings are measured as soon as they've
// come, so that only a few links' are ever in memory.
import tasks
import ./audit { Evidence }
import ./carrier { Carrier }
import ./contract { Contract, Link, Period }
import ./failure { Failure }
import ./measure
import ./monitor { Monitor }
import ./moves

pub data Servers { monitor: Monitor, carrier: Carrier }

const max_links_at_once = 4

fn one_link(servers: Servers, link: Link, period: Period, should_spread: Bool) -> Evidence {
  claim if succeeds {
    result.link == link and audit.is_from_its_readings(result, period)
  }

  claim if succeeds and should_spread { audit.is_spread_from_its_readings(result, period) }
  claim if not should_spread { measure.spread never called }

  // The readings are this link's, and reach a whole gap beyond each end of the month.
  claim if succeeds {
    any moves.link_readings(_, followed, from, to) returned fetched {
      followed == link
        and identical(fetched, result.readings)
        and from <= period.start - 1500ms * period.interval_seconds
        and to >= period.end() + 1500ms * period.interval_seconds
    }
  }

  claim if succeeds {
    any Carrier.samples(_, circuit, sampled) returned fetched {
      circuit == link.circuit and sampled == period and identical(fetched, result.theirs)
    }
  }

  // Nothing is judged by readings that the contract's counters couldn't have shown.
  claim if succeeds {
    every reading in result.readings {
      max(reading.in_octets, reading.out_octets) < 1 << link.counter_bits
    }
  }

  // The first and last intervals need the readings just outside the month.
  margin = measure.max_gap(period)
  readings =
    moves.link_readings(servers.monitor, link, period.start - margin, period.end() + margin)
  samples = servers.carrier.samples(link.circuit, period) catch e {
    fail Failure.no_samples(link.circuit, "{e}")
  }

  var evidence = Evidence.of(link, readings, samples, period)
  if should_spread {
    evidence.spread = measure.spread(readings, link.meter(), period)
  }

  evidence
}

pub fn all_links(
  servers: Servers,
  terms: Contract,
  period: Period,
  should_spread: Bool,
) -> List<Evidence> {
  claim if succeeds { audit.covers(result, terms, period) }
  claim if succeeds and should_spread {
    every evidence in result { audit.is_spread_from_its_readings(evidence, period) }
  }

  claim if succeeds {
    every evidence in result {
      any one_link(_, _, gathered, _) returned found {
        gathered == period and identical(found, evidence)
      }
    }
  }

  claim if succeeds {
    Carrier.samples never failed and Monitor.readings never failed
  }

  tasks.map(
    terms.links,
    max_tasks: max_links_at_once,
    link => one_link(servers, link, period, should_spread),
  )
}
