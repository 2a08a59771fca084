// billcheck CONTRACT MONTH [--tolerance PERCENT] [--estimate PERCENT]
//
// MONITOR_URL and CARRIER_URL say where the two servers are. CARRIER_TOKEN is the carrier's token,
// and MONITOR_TOKEN is the monitor's, if it needs one.
import cli
import error
import io
import settings
import system
import time
import web
import ./audit
import ./carrier { Carrier }
import ./contract { Contract, Percent }
import ./download
import ./failure { Failure }
import ./gather { Servers }
import ./measure
import ./monitor { Monitor }
import ./report { Findings, LikelyFindings }

// Checks a month's bandwidth bill against your own routers' counters.
data Options {
  contract: cli.File,      // the contract's terms, in JSON
  month: time.YearMonth,   // the month to check, such as 2026-12
  tolerance: Percent = 0,  // don't list a sample that's off by this much or less
  estimate: Percent?,      // give a likely bill, and query an invoice more than this above it
}

Options is cli.Cli {
  contract as "CONTRACT",
  month as "MONTH",
  tolerance as "--tolerance PERCENT",
  estimate as "--estimate PERCENT"
}

const overcharged: u8 = 1
const worth_querying: u8 = 4

// Every call only reads, so it's safe to try again.
fn client(url: Url, auth: web.Auth?) -> web.Client {
  web.Client {
    site: web.site(url),
    auth,
    timeout: 60s,
    retry: web.Retry { max_attempts: 3, first_delay: 1s },
  }
}

fn connect() -> Servers {
  monitor_url = settings.url("MONITOR_URL") else fail error.other("MONITOR_URL isn't set")
  carrier_url = settings.url("CARRIER_URL") else fail error.other("CARRIER_URL isn't set")
  monitor_auth: web.Auth? = if settings.has("MONITOR_TOKEN") {
    web.bearer_from_env("MONITOR_TOKEN", monitor_url)
  } else {
    none
  }

  Servers {
    monitor: Monitor { api: client(monitor_url, monitor_auth) },
    carrier: Carrier {
      api: client(carrier_url, web.bearer_from_env("CARRIER_TOKEN", carrier_url)),
    },
  }
}

// Returns the exit code.
fn run(options: Options) -> u8 {
  // There's no verdict after any download has failed.
  claim before io.write_stdout(_) {
    Carrier.invoiced never failed and Carrier.samples never failed and Monitor.readings never failed
  }

  // Nothing is downloaded in any way that would let an incomplete response through.
  claim never uses Http except [download.whole]

  claim before io.write_stdout(_) { audit.examine returned _ }
  claim never uses Stdout except [io.write_stdout]

  // What's examined is what was downloaded, for the month that was asked for.
  claim before audit.examine(judged, judged_period, links, charge, tolerance) {
    not audit.examine called
      and ((any gather.all_links(_, _, _) returned gathered { identical(gathered, links) })
        or any gather.all_links_and_spreads(_, _, _) returned gathered {
          identical(gathered.0, links)
        })
      and tolerance == options.tolerance
      and (any Contract.period(divided, month) returned days {
        identical(divided, judged) and month == options.month and days == judged_period
      })
      and any Carrier.invoiced(_, account, month) returned amount {
        account == judged.account and month == options.month and amount == charge
      }
  }

  // There's a likely bill just when it's asked for, and it's for what was examined.
  claim before report.text(_, _, _, _, _, shown_likely) {
    if options.estimate is some(asked) {
      any audit.examine(judged, judged_period, links, charge, _) returned _ {
        any audit.estimate(
          same_terms, same_period, same_links, _, same_charge, margin,
        ) returned found {
          identical(same_terms, judged)
            and same_period == judged_period
            and identical(same_links, links)
            and same_charge == charge
            and margin == asked
            and identical(shown_likely, some(found))
        }
      }
    } else {
      shown_likely is none and audit.estimate never called and measure.spread never called
    }
  }

  // The exit code is 1 just when the invoice is above the highest bill, and otherwise 4 just when
  // it's worth querying. All that's printed is the report of those same findings.
  claim if succeeds {
    any audit.examine(judged, judged_period, _, charge, _) returned found {
      any report.text(shown_terms, month, shown_period, _, shown, shown_likely) returned text {
        result
            == (if charge > found.judgment.highest.charge {
              1
            } else if shown_likely?.amount_to_query is not none {
              4
            } else {
              0
            })
          and identical(shown_terms, judged)
          and month == options.month
          and shown_period == judged_period
          and identical(shown, found)
          and io.printed() == text.bytes
      }
    }
  }

  terms = settings.json_file<Contract>(options.contract.path()) catch e {
    fail Failure.bad_setup("{e}")
  }

  (clocks, period) = (terms.zone(), terms.period(options.month)) catch problem {
    fail Failure.bad_setup("{system.unquoted_line(problem.message)}")
  }

  servers = connect() catch e { fail Failure.bad_setup("{e}") }

  invoiced = servers.carrier.invoiced(terms.account, options.month) catch e {
    fail Failure.no_invoice(options.month, "{e}")
  }

  (findings, likely): (Findings, LikelyFindings?) = if options.estimate is some(margin) {
    (links, spreads) = gather.all_links_and_spreads(servers, terms, period)
    (
      audit.examine(terms, period, links, invoiced, options.tolerance),
      audit.estimate(terms, period, links, spreads, invoiced, margin),
    )
  } else {
    links = gather.all_links(servers, terms, period)
    (audit.examine(terms, period, links, invoiced, options.tolerance), none)
  }

  io.write_stdout(report.text(terms, options.month, period, clocks, findings, likely)) catch e {
    fail Failure.unwritten_report(e)
  }

  if findings.judgment.verdict is :overcharged(_) { return overcharged }
  if likely?.amount_to_query is not none { worth_querying } else { 0 }
}

fn main() -> u8 {
  claim run called or cli.read<Options> failed _
  claim every run(_) returned code { result == code }
  claim if run failed _ { result is 2 | 3 }
  claim if result == 1 { run returned 1 }

  options = cli.read<Options>("billcheck") catch e { return cli.report(e) }
  run(options) catch failure {
    io.report(failure.exit_code(), "billcheck: {failure.message()}")
  }
}
