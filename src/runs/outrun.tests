// Links that carry more than the capacity that the contract gives them.
import server/scenarios { run_command, write_file }
import /src/main { check, serve }
import ./fakes { FakeLink, Month, december, february, hour, sample, steady }
import ./output { has_bills, is_refused_for_capacity, says }

with scenarios

type Speed = Int where 1 <= it <= 70
type Interval = Int where 0 <= it < 112

// The contract gives both links this capacity, though p0 carries 60 Mbps in 28 of the intervals.
fn february_at(capacity: Speed, discarded: Interval, invoice: Str = "700.00") -> Month {
  var month = Month { ..february(invoice), discard: :samples(discarded) }
  for edit link in month.links { link.capacity_mbps = capacity }
  month
}

// ## Counters that can't be as the contract says

test "a capacity that's always too low doesn't get an honest carrier accused" {
  run = check(february_at(capacity: 5, discarded: 5))
  expect run.exit_code == 2 and run.stdout == "" and run.stderr.contains("outran 5 Mbps")
}

test "a lasting outrun gives no verdict, whatever the invoice" {
  run = check(february_at(capacity: 5, discarded: 5, invoice: "0"))
  expect run.exit_code == 2 and run.stderr.contains("outran 5 Mbps from 2027-02-01T03:00:00")
}

test "a link that was upgraded to wider counters doesn't get an honest carrier accused" {
  month = february()
  outdated = month.contract().replace(`100, "counter_bits": 64`, `10, "counter_bits": 32`)
  serve(month, () => {
    write_file("terms.json", outdated)
    run = run_command(month.command_line())
    expect run.exit_code == 2 and run.stdout == "" and run.stderr.contains("more than 32 bits")
  })
}

// ## Intervals with no upper bound

test "a capacity that's too low for an interval at a time doesn't get an honest carrier accused" {
  expect is_refused_for_capacity(check(february_at(capacity: 55, discarded: 5)), "p0", mbps: 55)
}

test "there's no report if more intervals are unbounded than are discarded" {
  link = steady(except: [(5, 900), (15, 900), (25, 900)])
  for invoice in ["100.00", "450.00", "1000.00"] {
    expect is_refused_for_capacity(check(december([link], invoice, discarded: 2)), "p0")
  }

  run = check(december([link], discarded: 3))
  expect run.exit_code == 0 and has_bills(run, 200, 200)
}

test "an overcharge stands if all that outran the capacity is discarded anyway" {
  run = check(february_at(capacity: 55, discarded: 28, invoice: "600.01"))
  expect run.exit_code == 1 and run.stdout.contains("Overcharged by at least R$ 0.01,")
  expect run.stdout.contains("Warning: the counters of p0 moved faster than 55 Mbps.")

  expect check(february_at(capacity: 55, discarded: 27, invoice: "650.01")).exit_code == 2
}

test "an overcharge isn't overstated after a capacity is outrun" {
  links = [steady(100, [(5, 900), (15, 450)]), steady(100, [(5, 0), (15, 450)])]
  (invoice, exit_code, verdict) = each(
    ("900.01", 1, "Overcharged by at least R$ 0.01,"),
    ("900.00", 0, "the invoice is within the defensible range"),
  )
  run = check(december(links, invoice))
  expect run.exit_code == exit_code and says(run, verdict) and has_bills(run, 200, 900)
  expect says(run, "Warning: the counters of p0 moved faster than 500 Mbps.")
  expect says(run, "Disagreements: none")
}

// The poll that begins p0's first busy interval is lost, so 29 intervals have no upper bound.
fn outrun_with_a_lost_poll(discarded: Interval, invoice: Str) -> Month {
  var month = february_at(capacity: 55, discarded, invoice)
  month.links[0].lose_polls([hour(1, 18)])
  month
}

test "a capacity that's been outrun doesn't bound a lost poll" {
  expect check(outrun_with_a_lost_poll(discarded: 27, invoice: "700.00")).exit_code == 2
}

test "short bursts above the capacity only get a warning if they're all discarded" {
  run = check(outrun_with_a_lost_poll(discarded: 29, invoice: "600"))
  expect run.exit_code == 0 and run.stdout.contains("Warning: the counters of p0 moved faster")
  expect check(outrun_with_a_lost_poll(discarded: each(5, 28), invoice: "600")).exit_code == 2
}

test "a lost poll is unbounded only on a link that was outrun" {
  var link = steady(except: [(5, 900)])
  link.lose_polls([hour(20)])
  for day in [10, 19] { link.billed[hour(day)] = sample(700) }
  expect is_refused_for_capacity(check(december([link], discarded: 2)), "p0")

  outrun = check(december([link], discarded: 3))
  expect outrun.exit_code == 0 and has_bills(outrun, 200, 200)
  expect says(outrun, "Disagreements: 1 ") and says(outrun, "C0 2026-12-10 00:00:00 download 700.")

  calm = check(december([FakeLink { ..link, downloads: steady().downloads }]))
  expect calm.exit_code == 0 and has_bills(calm, 200, 500) and says(calm, "Disagreements: 2 ")
  expect says(calm, "C0 2026-12-10 00:00:00 download 700.000000 200.000000 200.000000")
  expect says(calm, "C0 2026-12-19 00:00:00 download 700.000000 0.000000 500.000000")
}

test "an unbounded sample is only listed for being too low" {
  var link = FakeLink { ..steady(), polls: fakes.polls_every(12) }
  link.downloads[hour(5)..hour(5, 12)].fill(fakes.octets_an_hour(900))
  honest = check(december([link]))
  expect honest.exit_code == 0 and says(honest, "Disagreements: none")

  link.billed[hour(5)] = sample(50)
  low = check(december([link]))
  expect low.exit_code == 0 and says(low, "Disagreements: 1 ")
  expect says(low, "C0 2026-12-05 00:00:00 download 50.000000 100.000000 no limit")
}

type Few = List<Interval> where it.size <= 8

// The lists have p0's polls, by the interval that each begins.
test "an honest carrier is never accused, whatever capacity the contract gives" (
  capacity: Speed,
  discarded: Interval,
  lost: Few,
  after_a_restart: Few,
) {
  // A quarter of the intervals have 70 Mbps in all, a quarter have 60, and the rest have 20.
  var month = february_at(capacity, discarded, ["700", "600", "200", "200"][discarded / 28])
  month.links[0].lose_polls(lost.map(interval => hour(1) + 6 * interval))
  month.links[0].restarts = after_a_restart.map(interval => hour(1) + 6 * interval - 1)

  run = check(month)
  if capacity < 60 and run.exit_code == 2 {
    expect run.stdout == "" and run.stderr.contains("outran {capacity} Mbps")
  } else {
    expect run.exit_code == 0 and run.stdout.contains("Warning:") == (capacity < 60)
  }
}
