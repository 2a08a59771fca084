// Every way that a run can fail once its command line is read, with its exit code and its message.
import io
import system
import time
import ./contract { Link }
import ./counters { Doubt }
import ./measure { MissingStretch }

pub type Failure =
  | bad_setup(LogLine)  // the contract or a setting is wrong
  | no_invoice(month: time.YearMonth, reason: LogLine)
  | no_readings(port: Text, reason: LogLine)
  | no_samples(circuit: Text, reason: LogLine)
  | counters_too_wide(Link)  // a reading has more bits than the contract says
  | lasting_outrun(Link, MissingStretch)
  | unbounded(Link)          // it was outrun, and too many intervals have no upper bound
  | unmeasured(Link, Doubt)  // the invoice is in range, but that was never checked on this link
  | unwritten_report(io.Error)

// A failure's exit code never passes for a verdict.
pub type FailureCode = u8 where it == 2 or it == 3

const bad_input: FailureCode = 2
const unfinished: FailureCode = 3

pub fn Failure.exit_code(self) -> FailureCode {
  match self {
    :bad_setup(_) | :counters_too_wide(_) | :lasting_outrun(_, _) | :unbounded(_) => bad_input
    :no_invoice(_, _) | :no_readings(_, _) | :no_samples(_, _) => unfinished
    :unmeasured(_, _) | :unwritten_report(_) => unfinished
  }
}

// The link isn't as the contract describes it.
fn misdescribed(link: Link, sign: LogLine) -> LogLine {
  "the counters of {link.port} {sign}, so check its capacity_mbps and counter_bits"
}

pub fn Failure.message(self) -> LogLine {
  match self {
    :bad_setup(problem) => problem
    :no_invoice(month, reason) => "can't get the invoice for {month}: {reason}"
    :no_readings(port, reason) => "can't get the monitor's readings for {port}: {reason}"
    :no_samples(circuit, reason) => "can't get the carrier's samples for {circuit}: {reason}"
    :counters_too_wide(link) => misdescribed(link, "have more than {link.counter_bits} bits")
    :lasting_outrun(link, stretch) =>
      misdescribed(link, "outran {link.capacity_mbps} Mbps from {stretch.from} to {stretch.to}")
    :unbounded(link) => misdescribed(
      link,
      "outran {link.capacity_mbps} Mbps, and more intervals have no upper bound than are discarded",
    )
    :unmeasured(link, doubt) => "nothing was measured on {link.port} in this month ({system.unquoted_line(doubt.text)}), so the invoice can't be checked"
    :unwritten_report(e) => "the report is incomplete: {e}"
  }
}
