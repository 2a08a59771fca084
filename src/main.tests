// These tests run the real main against a fake monitor and carrier. Intervals are six hours long,
// so February has 112, of which 5 are discarded.
import server/scenarios { CommandResult, Peers, checkpoint, peer_address, run_command, write_file }
import ./peak { Sample }
import ./runs/fakes { FakeLink, Month, february, hour, steady }
import ./runs/output {
  has_bills, is_likely, warns_of_borrowing, is_refused_for_capacity, is_refused_as_unmeasured,
  samples_warning, says, warns_of_unmeasured,
}

with scenarios

// Plays a scene on a machine that has the month's contract in terms.json, and both of its servers.
pub fn serve(month: Month, scene: fn()) {
  with Peers = fakes.Servers { month } {
    variables: [Str] = [
      "MONITOR_URL={peer_address("monitor")}",
      "MONITOR_TOKEN=placeholder-monitor",
      "CARRIER_URL={peer_address("carrier")}",
      "CARRIER_TOKEN=placeholder-carrier",
    ]
    contract = month.contract()
    scenarios.run(
      main,
      autostart: false,
      settings: variables,
      files: [("terms.json", contract)],
      scene,
    )
  }
}

// Runs the command on the month. A test that needs more than that plays a scene with `serve`.
pub fn check(month: Month, options: Str = "") -> CommandResult {
  var run = CommandResult {}
  serve(month, () => { run = run_command(month.command_line(options)) })
  run
}

fn with_servers(scene: fn()) {
  variables: [Str] = [
    "MONITOR_URL={peer_address("monitor")}",
    "MONITOR_TOKEN=placeholder-monitor",
    "CARRIER_URL={peer_address("carrier")}",
    "CARRIER_TOKEN=placeholder-carrier",
  ]
  scenarios.run(main, autostart: false, settings: variables, scene)
}

test "a mistake in the contract is reported before any call is made" {
  (from, to, message) = each(
    (`"per_mbps"`, `"per_mbs"`, "per_mbs"),
    (`"port": "p1"`, `"port": "p0"`, "no port or circuit twice"),
    (`"port": "p1"`, `"port": "  "`, "blank port"),
    (`"C0",`, `"C0", "moved": {"from_port": "p0", "at": "2026-12-15T15:00:00Z"},`, "twice"),
    (`"C0",`, `"C0", "moved": {"from_port": "", "at": "2026-12-15T15:00:00Z"},`, "blank"),
    (`"C0",`, `"C0", "moved": {"from_port": "p1", "at": "2026-12-15T15:00:00Z"},`, "twice"),
    (`64}`, `64, "moved": {"from_port": "old", "at": "2026-12-15T15:00:00Z"}}`, "twice"),
    (
      `"C0",`,
      `"C0", "moved": {"from_port": "old", "at": "2026-12-15"},`,
      "at must be a date and time",
    ),
    (`"C0",`, `"C0", "moved": {"from_port": "old"},`, "at is needed"),
    (`"counter_bits": 64`, `"counter_bits": 48`, "must be 32 or 64"),
    (`"percent_rounded_down": 5`, `"samples": 112`, "leaves no sample to bill"),
  )
  month = february()
  serve(month, () => {
    write_file("terms.json", month.contract().replace(from, to))
    since = checkpoint()
    run = run_command(month.command_line())
    expect run.exit_code == 2 and run.stderr.contains(message)
    expect since.outgoing_calls("GET").is_empty()
  })
}

test "a wrong command line or a missing setting exits with 2" {
  contract = february().contract()
  scenarios.run(main, autostart: false, files: [("terms.json", contract)], () => {
    expect run_command("terms.json 2027-13").exit_code == 2
    expect run_command("other.json 2027-02").exit_code == 2
    expect run_command("terms.json 2027-02")
      == CommandResult { exit_code: 2, stderr: "billcheck: MONITOR_URL isn't set\n" }
  })
}

// ## The likely bill

type Ports = Map<Text, FakeLink>

fn estimate(
  links: List<FakeLink>,
  charge: Str = "200.00",
  discarded: Size = 1,
  directions: Str = "download",
  options: Str = "--estimate 2",
  ports: Ports = Map(),
  sends_all: Bool = false,
  unknown: Str? = none,
) -> CommandResult {
  month = Month {
    ..fakes.december(links, charge, discarded),
    directions,
    ports,
    sends_all,
    unknown_port: unknown.map(name => "{name}"),
  }

  var run = CommandResult {}
  with Peers = fakes.Servers { month } {
    with_servers(() => {
      write_file("terms.json", month.contract())
      run = run_command("terms.json 2026-12 {options}".trim())
    })
  }

  run
}

// ## A link that moved

const noon_on_the_15th = "2026-12-15T12:00:00-03:00"

// `link` is what the circuit carried, and the next two are what the monitor has for old0 and p0.
data Moved { link: FakeLink, old_port: FakeLink, new_port: FakeLink }

// The fiber goes to another port of the same router at this hour. Both ports are polled all month,
// and download these Mbps while they don't have the link.
fn replugged(link: FakeLink, at: Size, old_mbps: Int, new_mbps: Int) -> Moved {
  var moved = Moved { link, old_port: link, new_port: link }
  moved.old_port.downloads[at..].fill(old_mbps * 450_000_000)
  moved.old_port.uploads[at..].fill(0)
  moved.new_port.downloads[..at].fill(new_mbps * 450_000_000)
  moved.new_port.uploads[..at].fill(0)
  moved
}

// p0 is idle until its router starts at noon on the 15th. From the 16th, old0 has other traffic.
fn both_polled(link: FakeLink = steady()) -> Moved {
  var moved = replugged(link, hour(15, 12), old_mbps: 0, new_mbps: 0)
  moved.old_port.downloads[hour(16)..].fill(450 * 450_000_000)
  moved.new_port.restarts.push(hour(15, 12))
  moved
}

// The same, but each port is only polled while it has the link.
fn replaced(link: FakeLink = steady()) -> Moved {
  var moved = both_polled(link)
  moved.old_port.polls.retain(at => at < hour(15, 12))
  moved.new_port.polls.retain(at => at > hour(15, 12))
  moved
}

// The monitor answers 404 for the `unknown` port.
fn Moved.check(
  self,
  at: Str = noon_on_the_15th,
  charge: Str = "220.00",
  discarded: Size = 1,
  options: Str = "",
  unknown: Str? = none,
  sends_all: Bool = false,
) -> CommandResult {
  var ports: Ports = Map()
  ports["old0"] = @old_port
  ports["p0"] = @new_port
  estimate(
    [FakeLink { ..@link, moved_at: at }],
    charge,
    discarded,
    "download",
    options,
    ports,
    sends_all,
    unknown,
  )
}

const moved_report = """
  Account vila, 2026-12, with times in America/Sao_Paulo
  31 intervals of 86400 s, less the busiest 1

                             Peak Mbps       Bill
  Lowest defensible         200.000000  R$ 200.00
  Highest defensible        200.000000  R$ 200.00
  By the carrier's samples  200.000000  R$ 200.00
  Invoiced                              R$ 220.00

  Overcharged by at least R$ 20.00, even with every missing interval at full capacity.

  Stretches missing from our counters: 1
  Port  From                 To                   Why
  p0    2026-12-15 00:00:00  2026-12-16 00:00:00  the router restarted

  Disagreements: none

  """

test "a link is followed to its new router" {
  expect replaced().check() == CommandResult { exit_code: 1, stdout: moved_report }

  run = replaced().check(discarded: 0)
  expect run.exit_code == 0 and has_bills(run, 200, 500)
}

test "without its move, the first part of the month is missing" {
  ports: Ports = Map.of_pairs([("p0", replaced().new_port)])
  run = estimate([steady()], "220.00", options: "", ports: ports)
  expect run.exit_code == 0 and has_bills(run, 200, 500)
}

test "both ports' peaks count, and are discarded as one link's" {
  var link = steady(except: [(5, 400), (20, 300)])
  link.billed[hour(5)] = Sample { download: 450_000_000, upload: 0 }
  run = replaced(link).check()
  expect has_bills(run, 300, 400) and says(run, "Disagreements: 1 ")
  expect says(run, "C0 2026-12-05 00:00:00 download 450.000000 400.000000 400.000000")
  expect has_bills(replaced(link).check(discarded: 2), 200, 300)
}

test "the ports' other readings are ignored, and one at the move is the new port's" {
  at = each(
    noon_on_the_15th,
    "2026-12-16T03:00:00Z",
    "2026-12-15T03:00:00.001Z",
    "2026-12-15T03:00:00.000001Z",
    "2026-12-16T03:00:00.000000999Z",
  )
  run = both_polled().check(at, sends_all: each(false, true))
  expect run == CommandResult { exit_code: 1, stdout: moved_report }
}

// Readings are needed from noon on November 29th up to noon on January 2nd.
test "a port is only asked for if some of the time that's needed is its own" {
  whole = Moved { link: steady(), old_port: steady(), new_port: steady() }
  (at, unknown, is_needed) = each(
    ("2026-10-01T00:00:00Z", "old0", false),
    ("2026-11-29T12:00:00-03:00", "old0", false),
    ("2026-11-29T12:00:00.001-03:00", "old0", true),
    ("2027-01-02T11:59:59.999-03:00", "p0", true),
    ("2027-01-02T11:59:59.999999-03:00", "p0", true),
    ("2027-01-02T12:00:00-03:00", "p0", false),
    ("2027-02-01T00:00:00Z", "p0", false),
    ("9999-12-31T23:59:59-03:00", "p0", false),
  )
  run = whole.check(at, "200.00", unknown: unknown)
  if is_needed {
    expect run.exit_code == 3
  } else {
    expect run.exit_code == 0 and has_bills(run, 200, 200) and says(run, "our counters: none")
  }
}

test "a download that fails names the port that was asked for" {
  unknown = each("old0", "p0")
  run = replaced().check(unknown: unknown)
  expect run.exit_code == 3 and run.stdout == ""
  expect run.stderr.starts_with("billcheck: can't get the monitor's readings for {unknown}: ")
}

test "any other message names the link by its new port" {
  expect is_refused_for_capacity(replaced(steady(except: [(5, 900), (9, 900)])).check(), "p0")
  expect is_refused_as_unmeasured(replaced(FakeLink { ..steady(), polls: [] }).check(), "p0")
}

test "a link that moved has one likely bill, and one set of averages" {
  moved = replaced(steady(polled_at: 6).billed_at(220_000_000))
  run = moved.check(discarded: 2, options: "--estimate 2")
  expect run.exit_code == 4 and has_bills(run, 75, 325) and is_likely(run, 200)
  expect says(run, "C0 download 29 220.000000 200.000000 +10.00%")
  expect run.stdout.count("download") == 1 and not says(run, "Warning")
}

// If the counters were compared, the 15th would outrun the link, or have 45, 200 or 355 Mbps.
test "a move within one router is neither traffic nor an outrun capacity" {
  moved = replugged(steady(), hour(15, 12), old_mbps: 0, new_mbps: each(0, 190, 200, 210))
  stdout = moved_report.replace("the router restarted", "the link moved to another port")
  expect moved.check() == CommandResult { exit_code: 1, stdout }

  run = moved.check(charge: "200.00", discarded: 0, options: "--estimate 2")
  expect run.exit_code == 0 and has_bills(run, 200, 500) and is_likely(run, 200)
  expect says(run, "C0 download 30 ")
}
