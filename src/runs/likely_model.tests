// Compares the likely bill and the averages with a model's, on drawn Decembers.
import time
import server/scenarios { CommandResult }
import /src/main { check }
import ./drawn { Day, Discarded, Hour, Level }
import ./fakes {
  Calendar, FakeLink, Month, december, december_days, hour, octets_an_hour, sample, steady,
}
import ./output { is_refused_for_capacity, says, warns_of_borrowing }

with scenarios

// ## Drawing a month

type Stretch = Int where 1 <= it <= 5

// A few odd octets keep the rates from being round.
type Event =
  | downloaded(Day, Hour, Level, u16)
  | uploaded(Day, Hour, Level, u16)
  | polled(Day, Hour)
  | outran(Day, Stretch)
  | lost(Day, Stretch)
  | restarted(Day, Hour)
  | billed(Day, Level, Level)
  | unsampled(Day)

type Events = List<Event> where it.size <= 8

// The two levels are the ports' other traffic.
data Replug { day: Day, at: Hour, old_level: Level, new_level: Level }
data Diary { polled_at: Hour, events: Events, replug: Replug? = none }
type Diaries = List<Diary> where 1 <= it.size <= 2

fn Diary.link(self) -> FakeLink {
  var link = steady(polled_at: @polled_at)
  for event in @events {
    match event {
      :downloaded(day, at, level, odd) =>
        link.downloads[hour(day, at)] = octets_an_hour(2 * level.mbps) + odd
      :uploaded(day, at, level, odd) =>
        link.uploads[hour(day, at)] = octets_an_hour(2 * level.mbps) + odd
      :outran(day, length) =>
        link.downloads[hour(day)..hour(min(day + length, 33))].fill(octets_an_hour(900))
      :polled(day, at) => link.polls.push_unique(hour(day, at))
      :lost(day, length) => link.polls.retain(at => not (hour(day) <= at < hour(day + length)))
      :restarted(day, at) => link.restarts.push(hour(day, at))
      :billed(day, down, up) => link.billed[hour(day)] = sample(down.mbps, up.mbps)
      :unsampled(day) => link.billed[hour(day)] = none
    }
  }

  link.polls.sort()
  link
}

fn month_of(diaries: [Diary]) -> Month {
  var month = december(diaries.map(diary => diary.link()))
  for i, diary in diaries {
    move = diary.replug else continue
    month.replug(i, hour(move.day, move.at), move.old_level.mbps, move.new_level.mbps)
  }

  month
}

// ## The model

// The model looks at the true traffic, and reads no counter. `bits` has download and then upload.
// A gap is broken by a restart or a move.
data Gap { from: Int, to: Int, bits: [Int; 2], is_broken: Bool }

fn FakeLink.is_on_old_port(self, at: Int) -> Bool {
  @moved_at is some(text)
    and time.parse(text) is some(moved)
    and Calendar.december.moment(at) < moved
}

const bits_an_hour = 500_000_000 * 3600

fn FakeLink.gaps(self) -> List<Gap> {
  List.filled_by(max(@polls.size - 1, 0), i => {
    (from, to) = (@polls[i], @polls[i + 1])
    bits = [@downloads[from..to].sum() * 8, @uploads[from..to].sum() * 8]
    has_move = @is_on_old_port(from) != @is_on_old_port(to)
    Gap { from, to, bits, is_broken: has_move or @restarts.any(at => from <= at <= to) }
  })
}

fn Gap.hours(self) -> Int { @to - @from }
fn Gap.hours_on(self, day: Int) -> Int { max(min(@to, hour(day + 1)) - max(@from, hour(day)), 0) }
fn Gap.is_above_capacity(self) -> Bool { @bits.any(bits => bits > bits_an_hour * @hours()) }

fn Gap.is_spread(self) -> Bool {
  @hours() <= 96 and not @is_broken and not @is_above_capacity()
}

fn Gap.is_measured(self) -> Bool { @hours() <= 36 and @is_spread() }

fn Gap.shows_outrun(self) -> Bool {
  not @is_broken and @is_above_capacity() and december_days().any(day => @hours_on(day) > 0)
}

fn Gap.part_on(self, day: Int, way: Int) -> Int {
  before = max(hour(day) - @from, 0)
  @bits[way] * (before + @hours_on(day)) / @hours() - @bits[way] * before / @hours()
}

fn spread_rate(gaps: [Gap], day: Int, way: Int) -> Int? {
  spread = gaps.filter(gap => gap.hours_on(day) > 0 and gap.is_spread())
  if spread.sum(gap => gap.hours_on(day)) < 24 { return none }
  spread.sum(gap => gap.part_on(day, way)) / 86_400
}

fn FakeLink.figure(self, day: Int, way: Int) -> Int? {
  @carriers_sample(hour(day), hour(day + 1)).map(sent => Int([sent.download, sent.upload][way]))
}

fn likely_rate(link: FakeLink, gaps: [Gap], day: Int, way: Int) -> Int {
  if spread_rate(gaps, day, way) is some(rate) { return rate }

  var least = 0, most = bits_an_hour * 24
  for gap in gaps.filter(gap => gap.hours_on(day) > 0 and gap.is_measured()) {
    least += max(gap.bits[way] - bits_an_hour * (gap.hours() - gap.hours_on(day)), 0)
    most -= max(bits_an_hour * gap.hours_on(day) - gap.bits[way], 0)
  }

  rate = max(link.figure(day, way) else 0, least / 86_400)
  if gaps.any(gap => gap.shows_outrun()) { rate } else { min(rate, most.ceil_div(86_400)) }
}

fn with_point(units: Int, places: Size) -> Text {
  "{units / 10.pow(places)}.{(units % 10.pow(places)).zero_pad(places)}"
}

// Returns a row of the averages, from its third column on.
fn averages_of(link: FakeLink, way: Int) -> Text {
  gaps = link.gaps()
  both =
    december_days().filter_map(day => (try link.figure(day, way), try spread_rate(gaps, day, way)))
  if both.is_empty() { return "0 n/a n/a n/a" }
  (carrier, ours) = (both.sum(day => day.0) / both.size, both.sum(day => day.1) / both.size)
  means = "{both.size} {with_point(carrier, 6)} {with_point(ours, 6)}"
  size = (carrier - ours).abs().mul_div(10_000, ours, :half_up) else return "{means} n/a"
  "{means} {if carrier < ours and size > 0 { "-" } else { "+" }}{with_point(size, 2)}%"
}

// ## The comparison

fn without_estimate(report: Str) -> Text {
  added: [Str] = ["Likely ", "Worth querying:", "Warning: the likely bill"]
  sections = report.split_text("\n\n").filter(section => not section.starts_with("Averages\n"))
  sections.join("\n\n")
    .split('\n')
    .filter(line => not added.any(it => line.starts_with(it)))
    .join("\n")
}

// Returns the refusal for each link that has a lasting outrun. If there are several, a run gives
// the one whose download ends first.
fn lasting_outruns(diaries: [Diary]) -> List<CommandResult> {
  List
    .filled_by(
      diaries.size,
      i => check(month_of(List.filled(i, Diary { polled_at: 0, events: [] }) + [diaries[i]])),
    )
    .filter(run => run.stderr.contains("Mbps from"))
}

test "a lasting outrun on two links is refused for one of them" {
  diaries = List.filled(2, Diary { polled_at: 0, events: [:outran(1, 4)] })
  refusals = lasting_outruns(diaries)
  expect is_refused_for_capacity(refusals[0], "p0") and is_refused_for_capacity(refusals[1], "p1")
  expect refusals.has(check(month_of(diaries), "--estimate 2"))
}

type Margin = Int where 0 <= it <= 100

test "the estimate is the model's, and changes nothing else" (
  diaries: Diaries,
  discarded: Discarded,
  is_summed: Bool,
  margin: Margin,
  is_above: Bool,
) {
  var month = month_of(diaries)
  var totals = List.filled(31, 0)
  for link in month.links {
    gaps = link.gaps()
    for day in december_days() {
      for way in 0..=Int(is_summed) { totals[day - 1] += likely_rate(link, gaps, day, way) }
    }
  }

  peak = totals.sorted()[30 - discarded]
  centavos = (peak + 5000) / 10_000
  above_likely = centavos * margin / 100 + Int(is_above)
  month.invoice = with_point(centavos + above_likely, 2)
  month.discard = :samples(discarded)
  month.directions = if is_summed { "sum" } else { "download" }

  plain = check(month)
  run = check(month, "--estimate {margin}")
  if plain.exit_code >= 2 {
    expect if plain.stderr.contains("Mbps from") {
      lasting_outruns(diaries).has(run)
    } else {
      run == plain
    }

    return
  }

  expect without_estimate(run.stdout) == plain.stdout
  expect run.exit_code == if is_above and plain.exit_code == 0 { 4 } else { plain.exit_code }
  expect says(run, "Likely {with_point(peak, 6)} R$ {with_point(centavos, 2)} ")
  expect says(run, "Worth querying: the invoice is R$ {with_point(above_likely, 2)} above")
    == is_above
  for i, link in month.links {
    gaps = link.gaps()
    borrowed = december_days().count(day => spread_rate(gaps, day, 0) is none)
    expect warns_of_borrowing(run, "p{i}") == (borrowed > discarded)
    expect says(run, "C{i} download {averages_of(link, 0)} C{i} upload {averages_of(link, 1)} ")
  }
}
