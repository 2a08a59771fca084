// Reads what a whole run printed.
import server/scenarios { CommandResult }

// This is the report on `fakes.december([fakes.steady()])`.
pub const december_report = """
  Account vila, 2026-12, with times in America/Sao_Paulo
  31 intervals of 86400 s, less the busiest 1

                             Peak Mbps       Bill
  Lowest defensible         200.000000  R$ 200.00
  Highest defensible        200.000000  R$ 200.00
  By the carrier's samples  200.000000  R$ 200.00
  Invoiced                              R$ 200.00

  No overcharge can be claimed: the invoice is within the defensible range.

  Stretches missing from our counters: none

  Disagreements: none

  """

// This is the report on `fakes.february()`.
pub const february_report = """
  Account vila, 2027-02, with times in America/Sao_Paulo
  112 intervals of 21600 s, less the busiest 5

                            Peak Mbps       Bill
  Lowest defensible         70.000000  R$ 700.00
  Highest defensible        70.000000  R$ 700.00
  By the carrier's samples  70.000000  R$ 700.00
  Invoiced                             R$ 700.00

  No overcharge can be claimed: the invoice is within the defensible range.

  Stretches missing from our counters: none

  Disagreements: none

  """

// Whether the report has these words in a row, however its tables are padded.
pub fn says(run: CommandResult, words: Str) -> Bool {
  run.stdout.words().list().join(" ").contains(words)
}

pub fn has_bills(run: CommandResult, lowest: Int, highest: Int) -> Bool {
  says(run, "Lowest defensible {lowest}.000000 R$ {lowest}.00 ")
    and says(run, "Highest defensible {highest}.000000 R$ {highest}.00 ")
}

pub fn is_refused_as_unmeasured(
  run: CommandResult,
  port: Str,
  reason: Str = "no readings",
) -> Bool {
  run.exit_code == 3
    and run.stdout == ""
    and run.stderr.contains("nothing was measured on {port} ")
    and run.stderr.contains(reason)
}

pub fn is_refused_for_capacity(run: CommandResult, port: Str, mbps: Int = 500) -> Bool {
  run.exit_code == 2
    and run.stdout == ""
    and run.stderr.contains(" of {port} outran {mbps} Mbps")
    and run.stderr.contains("check its capacity_mbps and counter_bits")
}

pub fn warnings(run: CommandResult) -> Text {
  run.stdout.lines().filter(line => line.starts_with("Warning")).join("\n")
}

pub fn samples_warning(circuit: Str) -> Text {
  "Warning: the carrier's samples for {circuit} go above 500 Mbps. If that isn't its capacity, these bills are wrong."
}

pub fn warns_of_unmeasured(run: CommandResult, port: Str) -> Bool {
  run.stdout.contains("\nWarning: nothing was measured on {port} in this month.\n")
}

pub fn is_likely(run: CommandResult, reais: Int) -> Bool {
  says(run, "Likely {reais}.000000 R$ {reais}.00 By the carrier's samples")
}

pub fn borrowing_warning(port: Str) -> Text {
  "Warning: the likely bill relies on the carrier's samples for {port}.\n"
}

pub fn warns_of_borrowing(run: CommandResult, port: Str = "p0") -> Bool {
  run.stdout.contains(borrowing_warning(port))
}
