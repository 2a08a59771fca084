// billcheck CONTRACT MONTH [--tolerance PERCENT] [--estimate PERCENT]
//
// MONITOR_URL and CARRIER_URL say where the two servers are. CARRIER_TOKEN is the carrier's token,
// and MONITOR_TOKEN is the monitor's, if it needs one.
import cli
import error
import io
import settings
import system
import tasks
import time
import web
import ./audit
import ./carrier { Carrier }
import ./contract { Contract, Link, Percent, Period }
import ./counters { Reading }
import ./download
import ./failure { Failure }
import ./measure
import ./monitor { Monitor }
import ./peak { Sample }
import ./report

// Checks a month's bandwidth bill against your own routers' counters.
data Options {
  contract: cli.File,      // the contract's terms, in JSON
  month: time.YearMonth,   // the month to check, such as 2026-12
  tolerance: Percent = 0,  // don't list a sample that's off by this much or less
  estimate: Percent?,      // give a likely bill, and query an invoice more than this above it
}

Options is cli.Cli {
  contract as "CONTRACT",
  month as "MONTH",
  tolerance as "--tolerance PERCENT",
  estimate as "--estimate PERCENT"
}

const overcharged: u8 = 1
const worth_querying: u8 = 4

const max_links_at_once = 4

// Every call only reads, so it's safe to try again.
fn client(url: Url, auth: web.Auth?) -> web.Client {
  web.Client {
    site: web.site(url),
    auth,
    timeout: 60s,
    retry: web.Retry { max_attempts: 3, first_delay: 1s },
  }
}

fn connect() -> (Monitor, Carrier) {
  monitor_url = settings.url("MONITOR_URL") else fail error.other("MONITOR_URL isn't set")
  carrier_url = settings.url("CARRIER_URL") else fail error.other("CARRIER_URL isn't set")
  monitor_auth: web.Auth? = if settings.has("MONITOR_TOKEN") {
    web.bearer_from_env("MONITOR_TOKEN", monitor_url)
  } else {
    none
  }

  (
    Monitor { api: client(monitor_url, monitor_auth) },
    Carrier { api: client(carrier_url, web.bearer_from_env("CARRIER_TOKEN", carrier_url)) },
  )
}

fn port_readings(ours: Monitor, port: Str, from: Moment, to: Moment) -> List<Reading> {
  ours.readings(port, from, to) catch e { fail Failure.no_readings(port, "{e}") }
}

// If all of the time is on one side of a move, the other port has no day to be asked for.
fn link_readings(ours: Monitor, link: Link, from: Moment, to: Moment) -> List<Reading> {
  claim if succeeds and link.moved is none {
    any Monitor.readings(_, port, start, end) returned fetched {
      port == link.port and start == from and end == to and identical(fetched, result)
    }
  }

  // These are the old port's readings from before the move, and the new port's from then on.
  claim if succeeds and link.moved is some(moved) {
    any Monitor.readings(_, old_port, old_start, old_end) returned old_readings {
      any Monitor.readings(_, new_port, new_start, new_end) returned new_readings {
        old_port == moved.from_port
          and old_start == from
          and old_end == min(to, moved.at)
          and new_port == link.port
          and new_start == max(moved.at, from)
          and new_end == to
          and every reading: Reading {
            result.has(reading)
              == if reading.at_us < moved.at.micros() {
                old_readings.has(reading)
              } else {
                new_readings.has(reading)
              }
          }
      }
    }
  }

  // No port is asked about a time that isn't needed, or when it didn't have the link.
  claim before Monitor.readings(_, port, start, end) {
    every moment: Moment {
      if start <= moment < end {
        from <= moment < to
          and port
            == if link.moved is some(moved) and moment < moved.at {
              moved.from_port
            } else {
              link.port
            }
      }
    }
  }

  move = link.moved else return port_readings(ours, link.port, from, to)
  earlier = port_readings(ours, move.from_port, from, min(move.at, to))
  later = port_readings(ours, link.port, max(from, move.at), to)

  // The monitor may send more than it was asked for.
  earlier.filter(reading => reading.at_us < move.at.micros())
    + later.filter(reading => reading.at_us >= move.at.micros())
}

fn gather(
  ours: Monitor,
  theirs: Carrier,
  link: Link,
  period: Period,
  should_spread: Bool,
) -> audit.Evidence {
  claim if succeeds {
    result.link == link and audit.is_from_its_readings(result, period)
  }

  claim if succeeds and should_spread { audit.is_spread_from_its_readings(result, period) }
  claim if not should_spread { measure.spread never called }

  // The readings are this link's, and reach a whole gap beyond each end of the month.
  claim if succeeds {
    any link_readings(_, followed, from, to) returned fetched {
      followed == link
        and identical(fetched, result.readings)
        and from <= period.start - 1500ms * period.interval_seconds
        and to >= period.end() + 1500ms * period.interval_seconds
    }
  }

  claim if succeeds {
    any Carrier.samples(_, circuit, sampled) returned fetched {
      circuit == link.circuit and sampled == period and identical(fetched, result.theirs)
    }
  }

  // Nothing is judged by readings that the contract's counters couldn't have shown.
  claim if succeeds {
    every reading in result.readings {
      max(reading.in_octets, reading.out_octets) < 1 << link.counter_bits
    }
  }

  // The first and last intervals need the readings just outside the month.
  margin = measure.max_gap(period)
  readings = link_readings(ours, link, period.start - margin, period.end() + margin)
  samples = theirs.samples(link.circuit, period) catch e {
    fail Failure.no_samples(link.circuit, "{e}")
  }

  var evidence = audit.Evidence.of(link, readings, samples, period)
  if should_spread {
    evidence.spread = measure.spread(readings, link.meter(), period)
  }

  evidence
}

fn gather_all(
  ours: Monitor,
  theirs: Carrier,
  terms: Contract,
  period: Period,
  should_spread: Bool,
) -> List<audit.Evidence> {
  claim if succeeds { audit.covers(result, terms, period) }
  claim if succeeds and should_spread {
    every evidence in result { audit.is_spread_from_its_readings(evidence, period) }
  }

  claim if succeeds {
    every evidence in result {
      any gather(_, _, _, gathered, _) returned found {
        gathered == period and identical(found, evidence)
      }
    }
  }

  claim if succeeds {
    Carrier.samples never failed and Monitor.readings never failed
  }

  tasks.map(
    terms.links,
    max_tasks: max_links_at_once,
    link => gather(ours, theirs, link, period, should_spread),
  )
}

// Returns the exit code.
fn run(options: Options) -> u8 {
  // There's no verdict after any download has failed.
  claim before io.write_stdout(_) {
    Carrier.invoiced never failed and Carrier.samples never failed and Monitor.readings never failed
  }

  // Nothing is downloaded in any way that would let an incomplete response through.
  claim never uses Http except [download.whole]

  claim before io.write_stdout(_) { audit.examine returned _ }
  claim never uses Stdout except [io.write_stdout]

  // What's examined is what was downloaded, for the month that was asked for.
  claim before audit.examine(judged, judged_period, links, charge, tolerance) {
    not audit.examine called
      and (any gather_all(_, _, _, _, _) returned gathered { identical(gathered, links) })
      and tolerance == options.tolerance
      and (any Contract.period(divided, month) returned days {
        identical(divided, judged) and month == options.month and days == judged_period
      })
      and any Carrier.invoiced(_, account, month) returned amount {
        account == judged.account and month == options.month and amount == charge
      }
  }

  // There's a likely bill just when it's asked for, and it's for what was examined.
  claim before report.text(_, _, _, _, _, shown_likely) {
    if options.estimate is some(asked) {
      any audit.examine(judged, judged_period, links, charge, _) returned _ {
        any audit.estimate(
          same_terms, same_period, same_links, same_charge, margin,
        ) returned found {
          identical(same_terms, judged)
            and same_period == judged_period
            and identical(same_links, links)
            and same_charge == charge
            and margin == asked
            and identical(shown_likely, some(found))
        }
      }
    } else {
      shown_likely is none and audit.estimate never called
    }
  }

  // The exit code is 1 just when the invoice is above the highest bill, and otherwise 4 just when
  // it's worth querying. All that's printed is the report of those same findings.
  claim if succeeds {
    any audit.examine(judged, judged_period, _, charge, _) returned found {
      any report.text(shown_terms, month, shown_period, _, shown, shown_likely) returned text {
        result
            == (if charge > found.judgment.highest.charge {
              1
            } else if shown_likely?.amount_to_query is not none {
              4
            } else {
              0
            })
          and identical(shown_terms, judged)
          and month == options.month
          and shown_period == judged_period
          and identical(shown, found)
          and io.printed() == text.bytes
      }
    }
  }

  terms = settings.json_file<Contract>(options.contract.path()) catch e {
    fail Failure.bad_setup("{e}")
  }

  (clocks, period) = (terms.zone(), terms.period(options.month)) catch problem {
    fail Failure.bad_setup("{system.unquoted_line(problem.message)}")
  }

  (ours, theirs) = connect() catch e { fail Failure.bad_setup("{e}") }

  invoiced = theirs.invoiced(terms.account, options.month) catch e {
    fail Failure.no_invoice(options.month, "{e}")
  }

  evidence = gather_all(ours, theirs, terms, period, should_spread: options.estimate is not none)
  findings = audit.examine(terms, period, evidence, invoiced, options.tolerance)
  likely = options.estimate.map(margin => audit.estimate(terms, period, evidence, invoiced, margin))
  io.write_stdout(report.text(terms, options.month, period, clocks, findings, likely)) catch e {
    fail Failure.unwritten_report(e)
  }

  if findings.judgment.verdict is :overcharged(_) { return overcharged }
  if likely?.amount_to_query is not none { worth_querying } else { 0 }
}

fn main() -> u8 {
  claim run called or cli.read<Options> failed _
  claim every run(_) returned code { result == code }
  claim if run failed _ { result is 2 | 3 }
  claim if result == 1 { run returned 1 }

  options = cli.read<Options>("billcheck") catch e { return cli.report(e) }
  run(options) catch failure {
    io.report(failure.exit_code(), "billcheck: {failure.message()}")
  }
}
