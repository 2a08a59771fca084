// billcheck CONTRACT MONTH [--tolerance PERCENT]
//
// MONITOR_URL and CARRIER_URL say where the two servers are. CARRIER_TOKEN is the carrier's token,
// and MONITOR_TOKEN is the monitor's, if it needs one.
import cli
import error
import io
import settings
import system
import tasks
import time
import web
import ./audit
import ./carrier { Carrier }
import ./contract { Contract, Link, Percent, Period }
import ./measure
import ./monitor { Monitor }
import ./report

// Checks a month's bandwidth bill against your own routers' counters.
data Options {
  contract: cli.File,      // the contract's terms, in JSON
  month: time.YearMonth,   // the month to check, such as 2026-12
  tolerance: Percent = 0,  // don't list a sample that's off by this much or less
}

Options is cli.Cli {
  contract as "CONTRACT", month as "MONTH", tolerance as "--tolerance PERCENT"
}

const overcharged: u8 = 1
const bad_input: u8 = 2
const unfinished: u8 = 3

data Failure { exit_code: u8, message: LogLine }

const max_links_at_once = 4

// Every call only reads, so it's safe to try again.
fn client(url: Url, auth: web.Auth?) -> web.Client {
  web.Client {
    site: web.site(url),
    auth,
    timeout: 60s,
    retry: web.Retry { max_attempts: 3, first_delay: 1s },
  }
}

fn connect() -> (Monitor, Carrier) {
  monitor_url = settings.url("MONITOR_URL") else fail error.other("MONITOR_URL isn't set")
  carrier_url = settings.url("CARRIER_URL") else fail error.other("CARRIER_URL isn't set")
  monitor_auth: web.Auth? = if settings.has("MONITOR_TOKEN") {
    web.bearer_from_env("MONITOR_TOKEN", monitor_url)
  } else {
    none
  }

  (
    Monitor { api: client(monitor_url, monitor_auth) },
    Carrier { api: client(carrier_url, web.bearer_from_env("CARRIER_TOKEN", carrier_url)) },
  )
}

fn gather(ours: Monitor, theirs: Carrier, link: Link, period: Period) -> audit.Evidence {
  claim if succeeds {
    result.link == link and audit.is_from_its_readings(result, period)
  }

  // The first and last intervals need the readings just outside the month.
  margin = measure.max_gap(period)
  readings = ours.readings(link.port, period.start - margin, period.end() + margin) catch e {
    fail Failure {
      exit_code: unfinished,
      message: "can't get the monitor's readings for {link.port}: {e}",
    }
  }

  samples = theirs.samples(link.circuit, period) catch e {
    fail Failure {
      exit_code: unfinished,
      message: "can't get the carrier's samples for {link.circuit}: {e}",
    }
  }

  measurement = measure.from_readings(readings, link.meter(), period)
  if measurement.lasting_excess(period) is some(spot) {
    fail Failure {
      exit_code: bad_input,
      message: "the counters of {link.port} outran {link.capacity_mbps} Mbps from {spot.from} to {spot.to}, so check its capacity_mbps and counter_bits",
    }
  }

  audit.Evidence { link, readings: proof_only(readings), ours: measurement, theirs: samples }
}

fn gather_all(
  ours: Monitor,
  theirs: Carrier,
  terms: Contract,
  period: Period,
) -> List<audit.Evidence> {
  claim if succeeds { audit.covers(result, terms, period) }
  claim if succeeds {
    Carrier.samples never failed and Monitor.readings never failed
  }

  tasks.map(terms.links, max_tasks: max_links_at_once, link => gather(ours, theirs, link, period))
}

// Returns the exit code.
fn run(options: Options) -> u8 {
  // There's no verdict after any download has failed.
  claim before io.write_stdout(_) {
    Carrier.invoiced never failed and Carrier.samples never failed and Monitor.readings never failed
  }

  terms = settings.json_file<Contract>(options.contract.path()) catch e {
    fail Failure { exit_code: bad_input, message: "{e}" }
  }

  (clocks, period) = (terms.zone(), terms.period(options.month)) catch problem {
    fail Failure { exit_code: bad_input, message: "{system.unquoted_line(problem.message)}" }
  }

  (ours, theirs) = connect() catch e { fail Failure { exit_code: bad_input, message: "{e}" } }

  invoiced = theirs.invoiced(terms.account, options.month) catch e {
    fail Failure {
      exit_code: unfinished,
      message: "can't get the invoice for {options.month}: {e}",
    }
  }

  evidence = gather_all(ours, theirs, terms, period)
  findings = audit.examine(terms, period, evidence, invoiced, options.tolerance)
  io.write_stdout(report.text(terms, options.month, period, clocks, findings)) catch e {
    fail Failure { exit_code: unfinished, message: "the report is incomplete: {e}" }
  }

  if findings.judgment.verdict is :overcharged(_) { overcharged } else { 0 }
}

fn main() -> u8 {
  options = cli.read<Options>("billcheck") catch e { return cli.report(e) }
  run(options) catch failure { io.report(failure.exit_code, "billcheck: {failure.message}") }
}
