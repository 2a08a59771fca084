// These tests run the real main against a fake monitor and carrier. Intervals are six hours long,
// so February has 112, of which 5 are discarded.
import server/scenarios { CommandResult, Peers, checkpoint, peer_address, run_command, write_file }
import ./peak { Sample }
import ./runs/drawn { Day, Discarded, Hour, Level }
import ./runs/fakes { FakeLink, Month, february, hour, steady }
import ./runs/output {
  has_bills, is_likely, warns_of_borrowing, is_refused_for_capacity, is_refused_as_unmeasured,
  samples_warning, says, warns_of_unmeasured,
}

with scenarios

// Plays a scene on a machine that has the month's contract in terms.json, and both of its servers.
pub fn serve(month: Month, scene: fn()) {
  with Peers = fakes.Servers { month } {
    variables: [Str] = [
      "MONITOR_URL={peer_address("monitor")}",
      "MONITOR_TOKEN=placeholder-monitor",
      "CARRIER_URL={peer_address("carrier")}",
      "CARRIER_TOKEN=placeholder-carrier",
    ]
    contract = month.contract()
    scenarios.run(
      main,
      autostart: false,
      settings: variables,
      files: [("terms.json", contract)],
      scene,
    )
  }
}

// Runs the command on the month. A test that needs more than that plays a scene with `serve`.
pub fn check(month: Month, options: Str = "") -> CommandResult {
  var run = CommandResult {}
  serve(month, () => { run = run_command(month.command_line(options)) })
  run
}

fn with_servers(scene: fn()) {
  variables: [Str] = [
    "MONITOR_URL={peer_address("monitor")}",
    "MONITOR_TOKEN=placeholder-monitor",
    "CARRIER_URL={peer_address("carrier")}",
    "CARRIER_TOKEN=placeholder-carrier",
  ]
  scenarios.run(main, autostart: false, settings: variables, scene)
}

test "a mistake in the contract is reported before any call is made" {
  (from, to, message) = each(
    (`"per_mbps"`, `"per_mbs"`, "per_mbs"),
    (`"port": "p1"`, `"port": "p0"`, "no port or circuit twice"),
    (`"port": "p1"`, `"port": "  "`, "blank port"),
    (`"C0",`, `"C0", "moved": {"from_port": "p0", "at": "2026-12-15T15:00:00Z"},`, "twice"),
    (`"C0",`, `"C0", "moved": {"from_port": "", "at": "2026-12-15T15:00:00Z"},`, "blank"),
    (`"C0",`, `"C0", "moved": {"from_port": "p1", "at": "2026-12-15T15:00:00Z"},`, "twice"),
    (`64}`, `64, "moved": {"from_port": "old", "at": "2026-12-15T15:00:00Z"}}`, "twice"),
    (
      `"C0",`,
      `"C0", "moved": {"from_port": "old", "at": "2026-12-15"},`,
      "at must be a date and time",
    ),
    (`"C0",`, `"C0", "moved": {"from_port": "old"},`, "at is needed"),
    (`"counter_bits": 64`, `"counter_bits": 48`, "must be 32 or 64"),
    (`"percent_rounded_down": 5`, `"samples": 112`, "leaves no sample to bill"),
  )
  month = february()
  serve(month, () => {
    write_file("terms.json", month.contract().replace(from, to))
    since = checkpoint()
    run = run_command(month.command_line())
    expect run.exit_code == 2 and run.stderr.contains(message)
    expect since.outgoing_calls("GET").is_empty()
  })
}

test "a wrong command line or a missing setting exits with 2" {
  contract = february().contract()
  scenarios.run(main, autostart: false, files: [("terms.json", contract)], () => {
    expect run_command("terms.json 2027-13").exit_code == 2
    expect run_command("other.json 2027-02").exit_code == 2
    expect run_command("terms.json 2027-02")
      == CommandResult { exit_code: 2, stderr: "billcheck: MONITOR_URL isn't set\n" }
  })
}

// ## The likely bill

type Ports = Map<Text, FakeLink>

fn estimate(
  links: List<FakeLink>,
  charge: Str = "200.00",
  discarded: Size = 1,
  directions: Str = "download",
  options: Str = "--estimate 2",
  ports: Ports = Map(),
  sends_all: Bool = false,
  unknown: Str? = none,
) -> CommandResult {
  month = Month {
    ..fakes.december(links, charge, discarded),
    directions,
    ports,
    sends_all,
    unknown_port: unknown.map(name => "{name}"),
  }

  var run = CommandResult {}
  with Peers = fakes.Servers { month } {
    with_servers(() => {
      write_file("terms.json", month.contract())
      run = run_command("terms.json 2026-12 {options}".trim())
    })
  }

  run
}

// ## A link that moved

const noon_on_the_15th = "2026-12-15T12:00:00-03:00"

// `link` is what the circuit carried, and the next two are what the monitor has for old0 and p0.
data Moved { link: FakeLink, old_port: FakeLink, new_port: FakeLink }

// The fiber goes to another port of the same router at this hour. Both ports are polled all month,
// and download these Mbps while they don't have the link.
fn replugged(link: FakeLink, at: Size, old_mbps: Int, new_mbps: Int) -> Moved {
  var moved = Moved { link, old_port: link, new_port: link }
  moved.old_port.downloads[at..].fill(old_mbps * 450_000_000)
  moved.old_port.uploads[at..].fill(0)
  moved.new_port.downloads[..at].fill(new_mbps * 450_000_000)
  moved.new_port.uploads[..at].fill(0)
  moved
}

// p0 is idle until its router starts at noon on the 15th. From the 16th, old0 has other traffic.
fn both_polled(link: FakeLink = steady()) -> Moved {
  var moved = replugged(link, hour(15, 12), old_mbps: 0, new_mbps: 0)
  moved.old_port.downloads[hour(16)..].fill(450 * 450_000_000)
  moved.new_port.restarts.push(hour(15, 12))
  moved
}

// The same, but each port is only polled while it has the link.
fn replaced(link: FakeLink = steady()) -> Moved {
  var moved = both_polled(link)
  moved.old_port.polls.retain(at => at < hour(15, 12))
  moved.new_port.polls.retain(at => at > hour(15, 12))
  moved
}

// The monitor answers 404 for the `unknown` port.
fn Moved.check(
  self,
  at: Str = noon_on_the_15th,
  charge: Str = "220.00",
  discarded: Size = 1,
  options: Str = "",
  unknown: Str? = none,
  sends_all: Bool = false,
) -> CommandResult {
  var ports: Ports = Map()
  ports["old0"] = @old_port
  ports["p0"] = @new_port
  estimate(
    [FakeLink { ..@link, moved_at: at }],
    charge,
    discarded,
    "download",
    options,
    ports,
    sends_all,
    unknown,
  )
}

const moved_report = """
  Account vila, 2026-12, with times in America/Sao_Paulo
  31 intervals of 86400 s, less the busiest 1

                             Peak Mbps       Bill
  Lowest defensible         200.000000  R$ 200.00
  Highest defensible        200.000000  R$ 200.00
  By the carrier's samples  200.000000  R$ 200.00
  Invoiced                              R$ 220.00

  Overcharged by at least R$ 20.00, even with every missing interval at full capacity.

  Stretches missing from our counters: 1
  Port  From                 To                   Why
  p0    2026-12-15 00:00:00  2026-12-16 00:00:00  the router restarted

  Disagreements: none

  """

test "a link is followed to its new router" {
  expect replaced().check() == CommandResult { exit_code: 1, stdout: moved_report }

  run = replaced().check(discarded: 0)
  expect run.exit_code == 0 and has_bills(run, 200, 500)
}

test "without its move, the first part of the month is missing" {
  ports: Ports = Map.of_pairs([("p0", replaced().new_port)])
  run = estimate([steady()], "220.00", options: "", ports: ports)
  expect run.exit_code == 0 and has_bills(run, 200, 500)
}

test "both ports' peaks count, and are discarded as one link's" {
  var link = steady(except: [(5, 400), (20, 300)])
  link.billed[hour(5)] = Sample { download: 450_000_000, upload: 0 }
  run = replaced(link).check()
  expect has_bills(run, 300, 400) and says(run, "Disagreements: 1 ")
  expect says(run, "C0 2026-12-05 00:00:00 download 450.000000 400.000000 400.000000")
  expect has_bills(replaced(link).check(discarded: 2), 200, 300)
}

test "the ports' other readings are ignored, and one at the move is the new port's" {
  at = each(
    noon_on_the_15th,
    "2026-12-16T03:00:00Z",
    "2026-12-15T03:00:00.001Z",
    "2026-12-15T03:00:00.000001Z",
    "2026-12-16T03:00:00.000000999Z",
  )
  run = both_polled().check(at, sends_all: each(false, true))
  expect run == CommandResult { exit_code: 1, stdout: moved_report }
}

// Readings are needed from noon on November 29th up to noon on January 2nd.
test "a port is only asked for if some of the time that's needed is its own" {
  whole = Moved { link: steady(), old_port: steady(), new_port: steady() }
  (at, unknown, is_needed) = each(
    ("2026-10-01T00:00:00Z", "old0", false),
    ("2026-11-29T12:00:00-03:00", "old0", false),
    ("2026-11-29T12:00:00.001-03:00", "old0", true),
    ("2027-01-02T11:59:59.999-03:00", "p0", true),
    ("2027-01-02T11:59:59.999999-03:00", "p0", true),
    ("2027-01-02T12:00:00-03:00", "p0", false),
    ("2027-02-01T00:00:00Z", "p0", false),
    ("9999-12-31T23:59:59-03:00", "p0", false),
  )
  run = whole.check(at, "200.00", unknown: unknown)
  if is_needed {
    expect run.exit_code == 3
  } else {
    expect run.exit_code == 0 and has_bills(run, 200, 200) and says(run, "our counters: none")
  }
}

test "a download that fails names the port that was asked for" {
  unknown = each("old0", "p0")
  run = replaced().check(unknown: unknown)
  expect run.exit_code == 3 and run.stdout == ""
  expect run.stderr.starts_with("billcheck: can't get the monitor's readings for {unknown}: ")
}

test "any other message names the link by its new port" {
  expect is_refused_for_capacity(replaced(steady(except: [(5, 900), (9, 900)])).check(), "p0")
  expect is_refused_as_unmeasured(replaced(FakeLink { ..steady(), polls: [] }).check(), "p0")
}

test "a link that moved has one likely bill, and one set of averages" {
  moved = replaced(steady(polled_at: 6).billed_at(220_000_000))
  run = moved.check(discarded: 2, options: "--estimate 2")
  expect run.exit_code == 4 and has_bills(run, 75, 325) and is_likely(run, 200)
  expect says(run, "C0 download 29 220.000000 200.000000 +10.00%")
  expect run.stdout.count("download") == 1 and not says(run, "Warning")
}

// If the counters were compared, the 15th would outrun the link, or have 45, 200 or 355 Mbps.
test "a move within one router is neither traffic nor an outrun capacity" {
  moved = replugged(steady(), hour(15, 12), old_mbps: 0, new_mbps: each(0, 190, 200, 210))
  stdout = moved_report.replace("the router restarted", "the link moved to another port")
  expect moved.check() == CommandResult { exit_code: 1, stdout }

  run = moved.check(charge: "200.00", discarded: 0, options: "--estimate 2")
  expect run.exit_code == 0 and has_bills(run, 200, 500) and is_likely(run, 200)
  expect says(run, "C0 download 30 ")
}

// ## Any likely bill, against a model

type Stretch = Int where 1 <= it <= 5

// A few odd octets keep the rates from being round.
type Event =
  | downloaded(Day, Hour, Level, u16)
  | uploaded(Day, Hour, Level, u16)
  | polled(Day, Hour)
  | outran(Day, Stretch)
  | lost(Day, Stretch)
  | restarted(Day, Hour)
  | billed(Day, Level, Level)
  | unsampled(Day)

type Events = List<Event> where it.size <= 8

// The two levels are the ports' other traffic.
data Replug { day: Day, at: Hour, old_level: Level, new_level: Level }
data Diary { polled_at: Hour, events: Events, replug: Replug? = none }
type Diaries = List<Diary> where 1 <= it.size <= 2

fn Diary.link(self) -> FakeLink {
  var link = steady(polled_at: @polled_at)
  for event in @events {
    match event {
      :downloaded(day, at, level, odd) =>
        link.downloads[hour(day, at)] = level.mbps * 900_000_000 + odd
      :uploaded(day, at, level, odd) => link.uploads[hour(day, at)] = level.mbps * 900_000_000 + odd
      :outran(day, length) =>
        link.downloads[hour(day)..hour(min(day + length, 33))].fill(900 * 450_000_000)
      :polled(day, at) => link.polls.push_unique(hour(day, at))
      :lost(day, length) => link.polls.retain(at => not (hour(day) <= at < hour(day + length)))
      :restarted(day, at) => link.restarts.push(hour(day, at))
      :billed(day, down, up) => link.billed[hour(day)] = Sample {
        download: down.mbps * 1_000_000,
        upload: up.mbps * 1_000_000,
      }
      :unsampled(day) => link.billed[hour(day)] = none
    }
  }

  link.polls.sort()
  link.moved_at = @replug.map(move => "{fakes.Calendar.december.moment(hour(move.day, move.at))}")
  link
}

fn ports_of(diaries: [Diary]) -> Ports {
  var ports: Ports = Map()
  for i, diary in diaries {
    move = diary.replug else continue
    moved =
      replugged(diary.link(), hour(move.day, move.at), move.old_level.mbps, move.new_level.mbps)
    ports["old{i}"] = moved.old_port
    ports["p{i}"] = moved.new_port
  }

  ports
}

// The model looks at the true traffic, and reads no counter. `bits` has download and then upload.
// A gap is broken by a restart or a move.
data Gap { from: Int, to: Int, bits: [Int; 2], is_broken: Bool }

fn FakeLink.is_on_old_port(self, at: Int) -> Bool {
  @moved_at is some(text)
    and time.parse(text) is some(moved)
    and fakes.Calendar.december.moment(at) < moved
}

const bits_an_hour = 500_000_000 * 3600

fn FakeLink.gaps(self) -> List<Gap> {
  List.filled_by(max(@polls.size - 1, 0), i => {
    (from, to) = (@polls[i], @polls[i + 1])
    bits = [@downloads[from..to].sum() * 8, @uploads[from..to].sum() * 8]
    has_move = @is_on_old_port(from) != @is_on_old_port(to)
    Gap { from, to, bits, is_broken: has_move or @restarts.any(at => from <= at <= to) }
  })
}

fn Gap.hours(self) -> Int { @to - @from }
fn Gap.hours_on(self, day: Int) -> Int { max(min(@to, hour(day + 1)) - max(@from, hour(day)), 0) }
fn Gap.is_too_fast(self) -> Bool { @bits.any(bits => bits > bits_an_hour * @hours()) }
fn Gap.is_spread(self) -> Bool { @hours() <= 96 and not @is_broken and not @is_too_fast() }
fn Gap.is_measured(self) -> Bool { @hours() <= 36 and @is_spread() }

fn Gap.outruns(self) -> Bool {
  not @is_broken and @is_too_fast() and fakes.december_days().any(day => @hours_on(day) > 0)
}

fn Gap.part_on(self, day: Int, way: Int) -> Int {
  before = max(hour(day) - @from, 0)
  @bits[way] * (before + @hours_on(day)) / @hours() - @bits[way] * before / @hours()
}

fn spread_rate(gaps: [Gap], day: Int, way: Int) -> Int? {
  spread = gaps.filter(gap => gap.hours_on(day) > 0 and gap.is_spread())
  if spread.sum(gap => gap.hours_on(day)) < 24 { return none }
  spread.sum(gap => gap.part_on(day, way)) / 86_400
}

fn FakeLink.figure(self, day: Int, way: Int) -> Int? {
  @carriers_sample(hour(day), hour(day + 1))
    .map(sample => Int([sample.download, sample.upload][way]))
}

fn likely_rate(link: FakeLink, gaps: [Gap], day: Int, way: Int) -> Int {
  if spread_rate(gaps, day, way) is some(rate) { return rate }

  var least = 0, most = bits_an_hour * 24
  for gap in gaps.filter(gap => gap.hours_on(day) > 0 and gap.is_measured()) {
    least += max(gap.bits[way] - bits_an_hour * (gap.hours() - gap.hours_on(day)), 0)
    most -= max(bits_an_hour * gap.hours_on(day) - gap.bits[way], 0)
  }

  rate = max(link.figure(day, way) else 0, least / 86_400)
  if gaps.any(gap => gap.outruns()) { rate } else { min(rate, most.ceil_div(86_400)) }
}

fn with_point(units: Int, places: Size) -> Text {
  "{units / 10.pow(places)}.{(units % 10.pow(places)).zero_pad(places)}"
}

// Returns a row of the averages, from its third column on.
fn averages_of(link: FakeLink, way: Int) -> Text {
  gaps = link.gaps()
  both = fakes.december_days()
    .filter_map(day => (try link.figure(day, way), try spread_rate(gaps, day, way)))
  if both.is_empty() { return "0 n/a n/a n/a" }
  (carrier, ours) = (both.sum(day => day.0) / both.size, both.sum(day => day.1) / both.size)
  means = "{both.size} {with_point(carrier, 6)} {with_point(ours, 6)}"
  size = (carrier - ours).abs().mul_div(10_000, ours, :half_up) else return "{means} n/a"
  "{means} {if carrier < ours and size > 0 { "-" } else { "+" }}{with_point(size, 2)}%"
}

fn without_estimate(report: Str) -> Text {
  added: [Str] = ["Likely ", "Worth querying:", "Warning: the likely bill"]
  sections = report.split_text("\n\n").filter(section => not section.starts_with("Averages\n"))
  sections.join("\n\n")
    .split('\n')
    .filter(line => not added.any(it => line.starts_with(it)))
    .join("\n")
}

// Returns the refusal for each link that has a lasting excess. If there are several, a run gives
// the one whose download ends first.
fn lasting_excesses(diaries: [Diary]) -> List<CommandResult> {
  List
    .filled_by(diaries.size, i => {
      alone = List.filled(i, Diary { polled_at: 0, events: [] }) + [diaries[i]]
      estimate(alone.map(diary => diary.link()), options: "", ports: ports_of(alone))
    })
    .filter(run => run.stderr.contains("Mbps from"))
}

test "a lasting excess on two links is refused for one of them" {
  diaries = List.filled(2, Diary { polled_at: 0, events: [:outran(1, 4)] })
  refusals = lasting_excesses(diaries)
  expect is_refused_for_capacity(refusals[0], "p0") and is_refused_for_capacity(refusals[1], "p1")
  expect refusals.has(estimate(diaries.map(diary => diary.link())))
}

type Margin = Int where 0 <= it <= 100

test "the estimate is the model's, and changes nothing else" (
  diaries: Diaries,
  discarded: Discarded,
  is_summed: Bool,
  margin: Margin,
  is_above: Bool,
) {
  links = diaries.map(diary => diary.link())
  var totals = List.filled(31, 0)
  for link in links {
    gaps = link.gaps()
    for day in fakes.december_days() {
      for way in 0..=Int(is_summed) { totals[day - 1] += likely_rate(link, gaps, day, way) }
    }
  }

  peak = totals.sorted()[30 - discarded]
  centavos = (peak + 5000) / 10_000
  excess = centavos * margin / 100 + Int(is_above)
  charge = with_point(centavos + excess, 2)
  directions = if is_summed { "sum" } else { "download" }
  ports = ports_of(diaries)
  plain = estimate(links, charge, discarded, directions, options: "", ports: ports)
  run = estimate(links, charge, discarded, directions, options: "--estimate {margin}", ports: ports)
  if plain.exit_code >= 2 {
    expect if plain.stderr.contains("Mbps from") {
      lasting_excesses(diaries).has(run)
    } else {
      run == plain
    }

    return
  }

  expect without_estimate(run.stdout) == plain.stdout
  expect run.exit_code == if is_above and plain.exit_code == 0 { 4 } else { plain.exit_code }
  expect says(run, "Likely {with_point(peak, 6)} R$ {with_point(centavos, 2)} ")
  expect says(run, "Worth querying: the invoice is R$ {with_point(excess, 2)} above") == is_above
  for i, link in links {
    gaps = link.gaps()
    borrowed = fakes.december_days().count(day => spread_rate(gaps, day, 0) is none)
    expect warns_of_borrowing(run, "p{i}") == (borrowed > discarded)
    expect says(run, "C{i} download {averages_of(link, 0)} C{i} upload {averages_of(link, 1)} ")
  }
}
