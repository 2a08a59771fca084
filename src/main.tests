// Runs the real main on a simulated machine, and tests what it checks before it calls a server. The
// other whole-run tests are in runs/, with a file for each subject.
import server/scenarios { CommandResult, Peers, checkpoint, peer_address, run_command, write_file }
import ./runs/fakes { Month, february }

with scenarios

// Plays a scene on a machine that has the month's contract in terms.json, and both of its servers.
pub fn serve(month: Month, scene: fn()) {
  with Peers = fakes.Servers { month } {
    variables: [Str] = [
      "MONITOR_URL={peer_address("monitor")}",
      "MONITOR_TOKEN=placeholder-monitor",
      "CARRIER_URL={peer_address("carrier")}",
      "CARRIER_TOKEN=placeholder-carrier",
    ]
    contract = month.contract()
    scenarios.run(
      main,
      autostart: false,
      settings: variables,
      files: [("terms.json", contract)],
      scene,
    )
  }
}

// Runs the command on the month. A test that needs more than that plays a scene with `serve`.
pub fn check(month: Month, options: Str = "") -> CommandResult {
  var run = CommandResult {}
  serve(month, () => { run = run_command(month.command_line(options)) })
  run
}

test "a mistake in the contract is reported before any call is made" {
  (from, to, message) = each(
    (`"per_mbps"`, `"per_mbs"`, "per_mbs"),
    (`"port": "p1"`, `"port": "p0"`, "no port or circuit twice"),
    (`"port": "p1"`, `"port": "  "`, "blank port"),
    (`"C0",`, `"C0", "moved": {"from_port": "p0", "at": "2026-12-15T15:00:00Z"},`, "twice"),
    (`"C0",`, `"C0", "moved": {"from_port": "", "at": "2026-12-15T15:00:00Z"},`, "blank"),
    (`"C0",`, `"C0", "moved": {"from_port": "p1", "at": "2026-12-15T15:00:00Z"},`, "twice"),
    (`64}`, `64, "moved": {"from_port": "old", "at": "2026-12-15T15:00:00Z"}}`, "twice"),
    (
      `"C0",`,
      `"C0", "moved": {"from_port": "old", "at": "2026-12-15"},`,
      "at must be a date and time",
    ),
    (`"C0",`, `"C0", "moved": {"from_port": "old"},`, "at is needed"),
    (`"counter_bits": 64`, `"counter_bits": 48`, "must be 32 or 64"),
    (`"percent_rounded_down": 5`, `"samples": 112`, "leaves no sample to bill"),
  )
  month = february()
  serve(month, () => {
    write_file("terms.json", month.contract().replace(from, to))
    since = checkpoint()
    run = run_command(month.command_line())
    expect run.exit_code == 2 and run.stderr.contains(message)
    expect since.outgoing_calls("GET").is_empty()
  })
}

test "a wrong command line or a missing setting exits with 2" {
  contract = february().contract()
  scenarios.run(main, autostart: false, files: [("terms.json", contract)], () => {
    expect run_command("terms.json 2027-13").exit_code == 2
    expect run_command("other.json 2027-02").exit_code == 2
    expect run_command("terms.json 2027-02")
      == CommandResult { exit_code: 2, stderr: "billcheck: MONITOR_URL isn't set\n" }
  })
}
