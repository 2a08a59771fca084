// Links that moved from one port to another.
import server/scenarios { CommandResult }
import /src/main { check }
import ./fakes { FakeLink, Month, december, hour, octets_an_hour, sample, steady }
import ./output { has_bills, is_likely, is_refused_as_unmeasured, is_refused_for_capacity, says }

with scenarios

const noon_on_the_15th = "2026-12-15T12:00:00-03:00"

// At noon on the 15th, the link goes from old0 to p0 of the same router. p0 downloads `new_mbps`
// until then, and old0 is idle afterward.
fn replugged(link: FakeLink, new_mbps: Int) -> Month {
  var month = december([link], "220.00")
  month.replug(0, hour(15, 12), old_mbps: 0, new_mbps)
  month.links[0].moved_at = noon_on_the_15th
  month
}

// p0 is idle until its own router starts at the move. From the 16th, old0 has other traffic.
fn both_polled(link: FakeLink = steady()) -> Month {
  var month = replugged(link, new_mbps: 0)
  month.ports["old0"].downloads[hour(16)..].fill(octets_an_hour(450))
  month.ports["p0"].restarts.push(hour(15, 12))
  month
}

// This is like `both_polled`, but each port is only polled while it has the link.
fn replaced(link: FakeLink = steady()) -> Month {
  var month = both_polled(link)
  month.ports["old0"].polls.retain(at => at < hour(15, 12))
  month.ports["p0"].polls.retain(at => at > hour(15, 12))
  month
}

const moved_report = """
  Account vila, 2026-12, with times in America/Sao_Paulo
  31 intervals of 86400 s, less the busiest 1

                             Peak Mbps       Bill
  Lowest defensible         200.000000  R$ 200.00
  Highest defensible        200.000000  R$ 200.00
  By the carrier's samples  200.000000  R$ 200.00
  Invoiced                              R$ 220.00

  Overcharged by at least R$ 20.00, even with every missing interval at full capacity.

  Stretches missing from our counters: 1
  Port  From                 To                   Why
  p0    2026-12-15 00:00:00  2026-12-16 00:00:00  the router restarted

  Disagreements: none

  """

// ## The bills

test "a link is followed to its new router" {
  expect check(replaced()) == CommandResult { exit_code: 1, stdout: moved_report }

  run = check(Month { ..replaced(), discard: :samples(0) })
  expect run.exit_code == 0 and has_bills(run, 200, 500)
}

test "if the contract leaves out a link's move, the first part of the month is missing" {
  var month = replaced()
  month.links[0].moved_at = none
  run = check(month)
  expect run.exit_code == 0 and has_bills(run, 200, 500)
}

test "both ports' peaks count, and are discarded as one link's" {
  var link = steady(except: [(5, 400), (20, 300)])
  link.billed[hour(5)] = sample(450)
  run = check(replaced(link))
  expect has_bills(run, 300, 400) and says(run, "Disagreements: 1 ")
  expect says(run, "C0 2026-12-05 00:00:00 download 450.000000 400.000000 400.000000")
  expect has_bills(check(Month { ..replaced(link), discard: :samples(2) }), 200, 300)
}

test "a link that moved has one likely bill, and one set of averages" {
  month = replaced(steady(polled_at: 6).billed_at(220_000_000))
  run = check(Month { ..month, discard: :samples(2) }, "--estimate 2")
  expect run.exit_code == 4 and has_bills(run, 75, 325) and is_likely(run, 200)
  expect says(run, "C0 download 29 220.000000 200.000000 +10.00%")
  expect run.stdout.count("download") == 1 and not says(run, "Warning")
}

// If the counters were compared, the 15th would outrun the link, or have 45, 200 or 355 Mbps.
test "a move within one router is neither traffic nor an outrun capacity" {
  month = replugged(steady(), new_mbps: each(0, 190, 200, 210))
  stdout = moved_report.replace("the router restarted", "the link moved to another port")
  expect check(month) == CommandResult { exit_code: 1, stdout }

  run = check(Month { ..month, invoice: "200.00", discard: :samples(0) }, "--estimate 2")
  expect run.exit_code == 0 and has_bills(run, 200, 500) and is_likely(run, 200)
  expect says(run, "C0 download 30 ")
}

test "a move at the month's very end costs its last interval" {
  var month = december([steady()], "220.00", discarded: 0)
  month.replug(0, hour(32), old_mbps: 0, new_mbps: 0)
  month.links[0].moved_at = "2027-01-01T00:00:00-03:00"

  run = check(month)
  expect run.exit_code == 0 and has_bills(run, 200, 500) and says(run, "our counters: 1 ")
  expect says(run, "p0 2026-12-31 00:00:00 2027-01-01 00:00:00 the link moved to another port")
}

// ## Which port is read

test "the ports' other readings are ignored, and one at the move is the new port's" {
  at = each(
    noon_on_the_15th,
    "2026-12-16T03:00:00Z",
    "2026-12-15T03:00:00.001Z",
    "2026-12-15T03:00:00.000001Z",
    "2026-12-16T03:00:00.000000999Z",
  )
  var month = Month { ..both_polled(), sends_all: each(false, true) }
  month.links[0].moved_at = at
  expect check(month) == CommandResult { exit_code: 1, stdout: moved_report }
}

// Readings are needed from noon on November 29th up to noon on January 2nd.
test "a port is only asked for if some of the time that's needed is its own" {
  (at, unknown_port, is_needed) = each(
    ("2026-10-01T00:00:00Z", "old0", false),
    ("2026-11-29T12:00:00-03:00", "old0", false),
    ("2026-11-29T12:00:00.001-03:00", "old0", true),
    ("2027-01-02T11:59:59.999-03:00", "p0", true),
    ("2027-01-02T11:59:59.999999-03:00", "p0", true),
    ("2027-01-02T12:00:00-03:00", "p0", false),
    ("2027-02-01T00:00:00Z", "p0", false),
    ("9999-12-31T23:59:59-03:00", "p0", false),
  )
  month = december([FakeLink { ..steady(), moved_at: at }])
  run = check(Month { ..month, ports: Map.of_pairs([("old0", steady())]), unknown_port })
  if is_needed {
    expect run.exit_code == 3
  } else {
    expect run.exit_code == 0 and has_bills(run, 200, 200) and says(run, "our counters: none")
  }
}

// ## Which port is named

test "a download that fails names the port that was asked for" {
  unknown_port = each("old0", "p0")
  run = check(Month { ..replaced(), unknown_port })
  expect run.exit_code == 3 and run.stdout == ""
  expect run.stderr.starts_with("billcheck: can't get the monitor's readings for {unknown_port}: ")
}

test "a refusal names a link that moved by its new port" {
  expect is_refused_for_capacity(check(replaced(steady(except: [(5, 900), (9, 900)]))), "p0")
  expect is_refused_as_unmeasured(check(replaced(FakeLink { ..steady(), polls: [] })), "p0")
}
