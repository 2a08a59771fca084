// Compares the bills, the verdict and the disagreements with a model's, on drawn Decembers. The
// model looks at the true traffic, and shares nothing with the program.
import server/scenarios
import /src/main { check }
import ./drawn { Day, Discarded, Level }
import ./fakes { FakeLink, Month, december, december_days, hour, sample, steady }
import ./output {
  has_bills, is_refused_as_unmeasured, is_refused_for_capacity, samples_warning, says,
  warns_of_unmeasured,
}

with scenarios

// ## Drawing a month

type Poll = answered | absent | restarted

// A port downloads `other_mbps` while it doesn't have the link.
data DailyMove { day: Day, is_at_noon: Bool, other_mbps: Int }

// A link that's only polled at midnight, so that a day is either measured or missing. The lists
// have each day's download and the poll that begins it, from November 30th to January 1st. `billed`
// has the days for which the carrier's sample isn't the truth.
data DailyLink {
  mbps: List<Int>,
  polls: List<Poll>,
  billed: Map<Int, Int> = Map(),
  moved: DailyMove? = none,
}

type Days = Int where 1 <= it <= 4

// A poll that's lost, or that finds a restart, is the one that ends the day. A move is at noon or
// at the day's end, and has the ports' other traffic. The last two kinds go on until the month
// ends.
type Incident =
  | carried(Day, Days, Level)
  | lost(Day)
  | restarted(Day)
  | billed(Day, Level)
  | moved(Day, is_at_noon: Bool, Level)
  | fell_silent(Day)
  | kept_restarting(Day)

type Incidents = List<Incident> where it.size <= 6
type Story = List<Incidents> where 1 <= it.size <= 3

fn link_with(incidents: [Incident]) -> DailyLink {
  var link = DailyLink { mbps: List.filled(33, 200), polls: List.filled(33, :answered) }
  link.polls[0] = :absent
  for incident in incidents {
    match incident {
      :carried(day, length, level) => link.mbps[day..min(day + length, 32)].fill(level.mbps)
      :lost(day) => link.polls[day + 1] = :absent
      :restarted(day) => link.polls[day + 1] = :restarted
      :billed(day, level) => link.billed[day] = level.mbps
      :moved(day, is_at_noon, other) => link.moved = DailyMove {
        day,
        is_at_noon,
        other_mbps: other.mbps,
      }
      :fell_silent(first) => link.polls[first + 1..].fill(:absent)
      :kept_restarting(first) => link.polls[first + 1..].fill(:restarted)
    }
  }

  link
}

fn DailyLink.fake(self) -> FakeLink {
  var link = steady(except: List.filled_by(@mbps.size, day => (day, @mbps[day])))
  for day, poll in @polls {
    match poll {
      :answered => {}
      :absent => link.lose_polls([hour(day)])
      :restarted => link.restarts.push(hour(day) - 1)
    }
  }

  for day, mbps in @billed { link.billed[hour(day)] = sample(mbps) }
  link
}

fn month_of(links: [DailyLink], invoice: Str, discarded: Size) -> Month {
  var month = december(links.map(link => link.fake()), invoice, discarded)
  for i, link in links {
    move = link.moved else continue
    at = if move.is_at_noon { hour(move.day, 12) } else { hour(move.day + 1) }
    month.replug(i, at, old_mbps: move.other_mbps, new_mbps: move.other_mbps)
  }

  month
}

// ## The model

fn DailyLink.billed_mbps(self, day: Int) -> Int { @billed.get(day) else @mbps[day] }
fn DailyLink.moves_on(self, day: Int) -> Bool { @moved is some(move) and move.day == day }

fn DailyLink.is_counted(self, day: Int) -> Bool {
  @polls[day] is not :absent and @polls[day + 1] is :answered and not @moves_on(day)
}

// Whether the readings on each side of the day show an outrun, however far apart they are.
fn DailyLink.is_outrun_on(self, day: Int) -> Bool {
  from = @polls[..=day].find_last_where(poll => poll is not :absent) else return false
  skipped = @polls[day + 1..].find_where(poll => poll is not :absent) else return false
  to = day + 1 + skipped
  @polls[to] is :answered
    and not (@moved is some(move) and from <= move.day < to)
    and @mbps[from..to].sum() > 500 * (to - from)
}

fn DailyLink.is_outrun(self) -> Bool { december_days().any(day => @is_outrun_on(day)) }
fn DailyLink.is_measured(self, day: Int) -> Bool { @is_counted(day) and @mbps[day] <= 500 }
fn DailyLink.is_unmeasured(self) -> Bool { not december_days().any(day => @is_measured(day)) }

// The reason for the first missing stretch of a link that's unmeasured and wasn't outrun.
fn DailyLink.first_doubt(self) -> Str {
  if @moves_on(1) and @polls[2] is :answered { return "the link moved to another port" }
  next_poll = @polls[2..].first_where(poll => poll is not :absent)
  if next_poll == :restarted { "the router restarted" } else { "no readings" }
}

fn DailyLink.has_lasting_outrun(self) -> Bool {
  december_days()
    .chunks_by(day => @is_outrun_on(day))
    .any(run => run.size > 3 and @is_outrun_on(run[0]))
}

// This is busier than any day that has a bound.
const unbounded = 1_000_000

fn DailyLink.least(self, day: Int) -> Int {
  if @is_measured(day) { @mbps[day] } else { 0 }
}

fn DailyLink.most(self, day: Int) -> Int {
  if @is_measured(day) { @mbps[day] } else if @is_outrun() { unbounded } else { 500 }
}

fn reais_for(links: [DailyLink], discarded: Size, mbps: fn(DailyLink, Int) -> Int) -> Int {
  december_days().map(day => links.sum(link => mbps(link, day))).sorted()[30 - discarded]
}

// Returns the report's last section.
fn disagreements_of(links: [DailyLink]) -> Text {
  var rows = List<Text>()
  for i, link in links {
    for day in 1..=31 {
      (billed, least, most) = (link.billed_mbps(day), link.least(day), link.most(day))
      if least <= billed <= most { continue }
      limit: Text = if most == unbounded { "no limit" } else { "{most}.000000" }
      rows.push(
        "C{i} 2026-12-{day.zero_pad(2)} 00:00:00 download {billed}.000000 {least}.000000 {limit}"
      )
    }
  }

  if rows.is_empty() { return "Disagreements: none" }
  "Disagreements: {rows.size} Circuit Interval Direction Carrier Mbps Ours at least Ours at most "
    + rows.join(" ")
}

// ## The comparison

type Invoice = too_low | lowest | owed | highest | too_high

test "the bills, the verdict and the disagreements are the model's" (
  story: Story,
  discarded: Discarded,
  invoice: Invoice,
) {
  links = story.map(incidents => link_with(incidents))
  lowest = reais_for(links, discarded, (link, day) => link.least(day))
  owed = reais_for(links, discarded, (link, day) => link.mbps[day])
  highest = reais_for(links, discarded, (link, day) => link.most(day))
  charge = match invoice {
    :too_low => max(lowest - 1, 0)
    :lowest => lowest
    :owed => owed
    :highest => highest
    :too_high => highest + 1
  }

  run = check(month_of(links, "{charge}", discarded))
  if links.any(link => link.has_lasting_outrun()) {
    expect run.exit_code == 2 and run.stdout == "" and run.stderr.contains("outran 500 Mbps from")
    return
  }

  if highest >= unbounded {
    first = links.find_where(link => link.is_outrun()) else panic("only those are unbounded")
    expect is_refused_for_capacity(run, "p{first}")
    return
  }

  if lowest <= charge <= highest and links.find_where(link => link.is_unmeasured()) is some(first) {
    expect is_refused_as_unmeasured(run, "p{first}", links[first].first_doubt())
    return
  }

  expect run.exit_code == Int(charge > highest) and has_bills(run, lowest, highest)
  expect says(run, "Overcharged by at least R$ {charge - highest}.00,") == (charge > highest)
  expect says(run, disagreements_of(links))
  for i, link in links {
    expect says(run, "Warning: the counters of p{i} ") == link.is_outrun()
    expect says(run, samples_warning("C{i}"))
      == (not link.is_outrun() and december_days().any(day => link.billed_mbps(day) > 500))
    expect warns_of_unmeasured(run, "p{i}") == link.is_unmeasured()
  }

  // We never demand more than we're owed, unless a link broke its capacity and nothing showed it.
  if links.all(link => link.is_outrun() or link.mbps.all(mbps => mbps <= 500)) {
    expect lowest <= owed <= highest
  }
}
