// Links that carry more than the capacity that the contract gives them.
import server/scenarios { CommandResult, run_command, write_file }
import /src/main { check, serve }
import /src/peak { Sample }
import ./drawn { Day, Discarded, Hour, Level }
import ./fakes { FakeLink, Month, december, february, hour, sample, steady }
import ./output {
  has_bills, is_refused_as_unmeasured, is_refused_for_capacity, samples_warning, says, warnings,
}

with scenarios

type Speed = Int where 1 <= it <= 70
type Interval = Int where 0 <= it < 112

// The contract gives both links this capacity, though p0 carries 60 Mbps in 28 of the intervals.
fn february_at(capacity: Speed, discarded: Interval, invoice: Str = "700.00") -> Month {
  var month = Month { ..february(invoice), discard: :samples(discarded) }
  for edit link in month.links { link.capacity_mbps = capacity }
  month
}

// ## Counters that can't be as the contract says

test "a capacity that's always too low doesn't get an honest carrier accused" {
  run = check(february_at(capacity: 5, discarded: 5))
  expect run.exit_code == 2 and run.stdout == "" and run.stderr.contains("outran 5 Mbps")
}

test "a lasting outrun gives no verdict, whatever the invoice" {
  run = check(february_at(capacity: 5, discarded: 5, invoice: "0"))
  expect run.exit_code == 2 and run.stderr.contains("outran 5 Mbps from 2027-02-01T03:00:00")
}

test "a link that was upgraded to wider counters doesn't get an honest carrier accused" {
  month = february()
  outdated = month.contract().replace(`100, "counter_bits": 64`, `10, "counter_bits": 32`)
  serve(month, () => {
    write_file("terms.json", outdated)
    run = run_command(month.command_line())
    expect run.exit_code == 2 and run.stdout == "" and run.stderr.contains("more than 32 bits")
  })
}

// ## Intervals with no upper bound

test "a capacity that's too low for an interval at a time doesn't get an honest carrier accused" {
  expect is_refused_for_capacity(check(february_at(capacity: 55, discarded: 5)), "p0", mbps: 55)
}

test "there's no report if more intervals are unbounded than are discarded" {
  link = steady(except: [(5, 900), (15, 900), (25, 900)])
  for invoice in ["100.00", "450.00", "1000.00"] {
    expect is_refused_for_capacity(check(december([link], invoice, discarded: 2)), "p0")
  }

  run = check(december([link], discarded: 3))
  expect run.exit_code == 0 and has_bills(run, 200, 200)
}

test "an overcharge stands if all that outran the capacity is discarded anyway" {
  run = check(february_at(capacity: 55, discarded: 28, invoice: "600.01"))
  expect run.exit_code == 1 and run.stdout.contains("Overcharged by at least R$ 0.01,")
  expect run.stdout.contains("Warning: the counters of p0 moved faster than 55 Mbps.")

  expect check(february_at(capacity: 55, discarded: 27, invoice: "650.01")).exit_code == 2
}

test "an overcharge isn't overstated after a capacity is outrun" {
  links = [steady(100, [(5, 900), (15, 450)]), steady(100, [(5, 0), (15, 450)])]
  (invoice, exit_code, verdict) = each(
    ("900.01", 1, "Overcharged by at least R$ 0.01,"),
    ("900.00", 0, "the invoice is within the defensible range"),
  )
  run = check(december(links, invoice))
  expect run.exit_code == exit_code and says(run, verdict) and has_bills(run, 200, 900)
  expect says(run, "Warning: the counters of p0 moved faster than 500 Mbps.")
  expect says(run, "Disagreements: none")
}

// The poll that begins p0's first busy interval is lost, so 29 intervals have no upper bound.
fn outrun_with_a_lost_poll(discarded: Interval, invoice: Str) -> Month {
  var month = february_at(capacity: 55, discarded, invoice)
  month.links[0].lose_polls([hour(1, 18)])
  month
}

test "a capacity that's been outrun doesn't bound a lost poll" {
  expect check(outrun_with_a_lost_poll(discarded: 27, invoice: "700.00")).exit_code == 2
}

test "short bursts above the capacity only get a warning if they're all discarded" {
  run = check(outrun_with_a_lost_poll(discarded: 29, invoice: "600"))
  expect run.exit_code == 0 and run.stdout.contains("Warning: the counters of p0 moved faster")
  expect check(outrun_with_a_lost_poll(discarded: each(5, 28), invoice: "600")).exit_code == 2
}

test "a lost poll is unbounded only on a link that was outrun" {
  var link = steady(except: [(5, 900)])
  link.lose_polls([hour(20)])
  for day in [10, 19] { link.billed[hour(day)] = sample(700) }
  expect is_refused_for_capacity(check(december([link], discarded: 2)), "p0")

  outrun = check(december([link], discarded: 3))
  expect outrun.exit_code == 0 and has_bills(outrun, 200, 200)
  expect says(outrun, "Disagreements: 1 ") and says(outrun, "C0 2026-12-10 00:00:00 download 700.")

  calm = check(december([FakeLink { ..link, downloads: steady().downloads }]))
  expect calm.exit_code == 0 and has_bills(calm, 200, 500) and says(calm, "Disagreements: 2 ")
  expect says(calm, "C0 2026-12-10 00:00:00 download 700.000000 200.000000 200.000000")
  expect says(calm, "C0 2026-12-19 00:00:00 download 700.000000 0.000000 500.000000")
}

test "an unbounded sample is only listed for being too low" {
  var link = FakeLink { ..steady(), polls: fakes.polls_every(12) }
  link.downloads[hour(5)..hour(5, 12)].fill(fakes.octets_an_hour(900))
  honest = check(december([link]))
  expect honest.exit_code == 0 and says(honest, "Disagreements: none")

  link.billed[hour(5)] = sample(50)
  low = check(december([link]))
  expect low.exit_code == 0 and says(low, "Disagreements: 1 ")
  expect says(low, "C0 2026-12-05 00:00:00 download 50.000000 100.000000 no limit")
}

type Few = List<Interval> where it.size <= 8

// The lists have p0's polls, by the interval that each begins.
test "an honest carrier is never accused, whatever capacity the contract gives" (
  capacity: Speed,
  discarded: Interval,
  lost: Few,
  after_a_restart: Few,
) {
  // A quarter of the intervals have 70 Mbps in all, a quarter have 60, and the rest have 20.
  var month = february_at(capacity, discarded, ["700", "600", "200", "200"][discarded / 28])
  month.links[0].lose_polls(lost.map(interval => hour(1) + 6 * interval))
  month.links[0].restarts = after_a_restart.map(interval => hour(1) + 6 * interval - 1)

  run = check(month)
  if capacity < 60 and run.exit_code == 2 {
    expect run.stdout == "" and run.stderr.contains("outran {capacity} Mbps")
  } else {
    expect run.exit_code == 0 and run.stdout.contains("Warning:") == (capacity < 60)
  }
}

// ## Lost and slow polls

// A stale poll repeats the uptime and counters of the day before.
type Fate = answered | lost | slow | stale

// This is what becomes of the polls that begin these days.
fn FakeLink.with_polls(self, fate: Fate, begun: [Int]) -> FakeLink {
  var link = copy self
  for day in begun {
    match fate {
      :answered => {}
      :lost => link.lose_polls([hour(day)])
      :slow => link.slow[hour(day)] = 6s
      :stale => link.slow[hour(day)] = -24h
    }
  }

  link
}

fn busy_from_the_5th(rate: Int, length: Size) -> FakeLink {
  steady(except: List.filled_by(length, i => (5 + i, rate)))
}

const outrun_warning = "Warning: the counters of p0 moved faster than 500 Mbps. If that isn't its capacity, these bills are wrong."

fn misses_the_5th_and_6th(run: CommandResult, reason: Str) -> Bool {
  says(run, "counters: 1 Port From To Why p0 2026-12-05 00:00:00 2026-12-07 00:00:00 {reason} ")
}

test "a lost or slow poll doesn't hide an outrun capacity" {
  link = busy_from_the_5th(900, 2).with_polls(each(Fate.answered, :lost, :slow), [6])
  expect is_refused_for_capacity(check(december([link], "900.00")), "p0")

  run = check(december([link], "900.00", discarded: 2))
  expect run.exit_code == 1 and has_bills(run, 200, 200) and says(run, "Disagreements: none")
  expect warnings(run) == outrun_warning
  expect misses_the_5th_and_6th(run, "a counter moved faster than the link can carry")
}

test "a lost, slow or stale poll doesn't make a full link look outrun" {
  fate = each(Fate.lost, :slow, :stale)
  run = check(december([busy_from_the_5th(500, 2).with_polls(fate, [6])], "500.00"))
  expect run.exit_code == 0 and has_bills(run, 200, 500) and warnings(run) == ""
  expect misses_the_5th_and_6th(
    run,
    if fate is :lost {
      "no readings"
    } else {
      "the uptime didn't keep step with the monitor's clock"
    },
  )
}

test "an outrun across lost polls is lasting once it's longer than three intervals" {
  three = check(december([busy_from_the_5th(900, 3).with_polls(:lost, [6, 7])], discarded: 10))
  expect three.exit_code == 0 and has_bills(three, 200, 200) and warnings(three) == outrun_warning

  four = check(december([busy_from_the_5th(900, 4).with_polls(:lost, [6, 7, 8])], discarded: 10))
  expect is_refused_for_capacity(four, "p0")
}

test "a cleared counter or a move at a lost poll is no outrun" {
  link = steady().with_polls(:lost, [6])
  run = check(december([FakeLink { ..link, clears: [hour(6)] }]))
  expect run.exit_code == 0 and has_bills(run, 200, 500) and warnings(run) == ""
  expect misses_the_5th_and_6th(run, "no readings")

  var moved = december([FakeLink { ..link, moved_at: "2026-12-06T00:00:00-03:00" }])
  var new_port = copy link
  new_port.downloads[0] += 1_000_000_000_000_000
  moved.ports = Map.of_pairs([("old0", link), ("p0", new_port)])
  expect check(moved) == run
}

type Fates = List<Fate> where it.size <= 5

// The polls that begin and end the busy days are answered, and the fates are those in between.
test "a link is found to be outrun just when it was, whatever becomes of its polls" (
  fates: Fates,
  level: Level,
  discarded: Discarded,
) {
  var link = busy_from_the_5th(level.mbps, fates.size + 1)
  for i, fate in fates { link = link.with_polls(fate, [6 + i]) }

  rates = List.filled(fates.size + 1, level.mbps) + List.filled(30 - fates.size, 200)
  run = check(december([link], "{rates.sorted()[30 - discarded]}", discarded))
  if level.mbps > 500 and run.exit_code == 2 {
    expect is_refused_for_capacity(run, "p0")
  } else {
    expect run.exit_code == 0 and says(run, "within the defensible range")
    expect warnings(run) == if level.mbps > 500 { outrun_warning } else { "" }
    expect says(run, "Disagreements: none")
  }
}

// ## A link that's completely full

// The link is full on the 5th, and the poll that begins that day is late.
fn full_on_the_5th(lateness: Duration, discarded: Size) -> Month {
  link = FakeLink { ..busy_from_the_5th(500, 1), late: Map.of_pairs([(hour(5), lateness)]) }
  december([link], discarded: discarded)
}

// A microsecond is 62.5 octets, of which the late poll has 62. So the day shows 4 bits too many.
test "part of an octet above the capacity is an outrun" {
  run = check(full_on_the_5th(1us, discarded: 1))
  expect run.exit_code == 0 and says(run, "R$ 200.00 Highest defensible ")
  expect says(run, "R$ 200.00 By the carrier's") and warnings(run) == outrun_warning
  expect is_refused_for_capacity(check(full_on_the_5th(1us, discarded: 0)), "p0")
}

test "a full link isn't outrun if its late poll has whole octets" {
  run = check(full_on_the_5th(2us, discarded: 0))
  expect run.exit_code == 0 and says(run, "R$ 500.00 Highest defensible ")
  expect says(run, "R$ 500.00 By the carrier's") and warnings(run) == ""
}

// ## Outruns that only the carrier's samples show

test "a sample above the capacity gets a warning, whatever the tolerance" {
  var link = steady()
  upload = each(500_000_000, 500_000_001)
  link.billed[hour(5)] = Sample { download: 200_000_000, upload }
  run = check(december([link]), "--tolerance 2")
  expect run.exit_code == 0 and has_bills(run, 200, 200)
  expect warnings(run) == if upload > 500_000_000 { samples_warning("C0") } else { "" }
}

test "the samples' warning goes where the one of outrun counters would, and gives way to it" {
  var link = FakeLink { ..steady(900), polls: [] }
  link.billed[hour(15)] = none
  expect check(december([link], "900.00"), "--estimate 2").stdout
    .contains("p0 in this month.\n{samples_warning("C0")}\nThe carrier lacks 1 sample")

  run = check(december([busy_from_the_5th(900, 1), steady().billed_at(900_000_000)]))
  expect warnings(run) == "{outrun_warning}\n{samples_warning("C1")}"
}

test "a sample above the capacity doesn't get an unmeasured link's invoice passed" {
  link = FakeLink { ..steady(50, [(1, 900)]), polls: [hour(1), hour(2)], restarts: [hour(1, 1)] }
  expect is_refused_as_unmeasured(check(december([link], "50")), "p0", "the router restarted")
}

// A gap that's over before the month begins doesn't count.
fn restarts_in_every_gap(link: FakeLink) -> Bool {
  List
    .filled_by(link.polls.size - 1, i => (link.polls[i], link.polls[i + 1]))
    .all(((from, to)) => to <= hour(1) or link.restarts.any(at => from <= at <= to))
}

type FewDays = List<Day> where it.size <= 3

// A wrap, a restart, polls off the boundaries or a silent monitor can each hide the busy days.
test "a month that was above the capacity never gets a verdict without a warning" (
  busy: FewDays,
  is_wide: Bool,
  has_restarts: Bool,
  polled_at: Hour,
  last_polled: Day,
  discarded: Discarded,
) {
  var link = steady(50, busy.map(day => (Int(day), 900)), polled_at)
  link.counter_bits = if is_wide { 64 } else { 32 }
  if has_restarts { link.restarts = busy.map(day => hour(day, 1)) }
  link.polls.retain(at => at < hour(last_polled + 2))

  owed = if Set.of(busy).size > discarded { 900 } else { 50 }
  run = check(december([link], "{owed}", discarded))
  if busy.is_empty() {
    expect run.exit_code == 0 and warnings(run) == ""
  } else if owed <= 500 and restarts_in_every_gap(link) {
    expect is_refused_as_unmeasured(run, "p0", "the router restarted")
  } else {
    expect is_refused_for_capacity(run, "p0") or run.stdout.count("If that isn't its capacity") == 1
  }
}
