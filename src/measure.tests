const meter = Meter { capacity: 100, counter_bits: 32 }

fn four_intervals() -> Period {
  Period { start: Moment.epoch(), interval_seconds: 300, intervals: 4, discarded: 0 }
}

// A reading from a link that has always downloaded at 40 Mbps. Its counter wraps at 859 s.
fn steady(second: Size) -> Reading {
  Reading {
    at_us: second * 1_000_000,
    uptime_seconds: 5000 + second,
    in_octets: u32.wrap(second * 5_000_000),
    out_octets: 0,
  }
}

// Shows each interval's download in Mbps, and then the missing stretches in seconds.
fn summary(readings: [Reading]) -> Text {
  found = from_readings(readings, meter, four_intervals())
  var parts = List.filled_by(4, i => {
    high = found.bounds.high[i] else panic("the link is never outrun")
    "{found.bounds.low[i].download / 1_000_000}-{high.download / 1_000_000}"
  })

  for stretch in found.missing {
    parts.push("{stretch.doubt.name}:{stretch.from.seconds()}-{stretch.to.seconds()}")
  }

  parts.join(" ")
}

fn polled_at(seconds: [Size]) -> List<Reading> { seconds.map(second => steady(second)) }

test "readings may be out of order and repeated" {
  expect summary(polled_at([600, 0, 1200, 300, 600, 900])) == "40-40 40-40 40-40 40-40"
}

test "a missing reading leaves two intervals missing" {
  expect summary(polled_at([0, 300, 900, 1200])) == "40-40 0-100 0-100 40-40 no_readings:300-900"
}

test "two different readings for one time count as a missing one" {
  readings = polled_at([0, 300, 600, 900, 1200]) + [Reading { ..steady(600), in_octets: 7 }]
  expect summary(readings) == "40-40 0-100 0-100 40-40 no_readings:300-900"
}

test "an old reading that's repeated at a new time counts as a missing one" {
  readings = polled_at([0, 300, 900, 1200]) + [Reading { ..steady(300), at_us: 600_000_000 }]
  expect summary(readings) == "40-40 0-100 0-100 40-40 out_of_step:300-900"
}

test "the time before the first reading and after the last is missing" {
  expect summary([]) == "0-100 0-100 0-100 0-100 no_readings:0-1200"
  expect summary(polled_at([600])) == "0-100 0-100 0-100 0-100 no_readings:0-1200"
  expect summary(polled_at([300, 600]))
    == "0-100 40-40 0-100 0-100 no_readings:0-300 no_readings:600-1200"
}

test "measuring goes on after a restart" {
  readings = polled_at([0, 300]) + [
    Reading { at_us: 600_000_000, uptime_seconds: 20, in_octets: 500, out_octets: 0 },
    Reading { at_us: 900_000_000, uptime_seconds: 320, in_octets: 375_000_500, out_octets: 0 },
  ]
  expect summary(readings) == "40-40 0-100 10-10 0-100 restart:300-600 no_readings:900-1200"
}

test "one bad reading is a glitch, but counters that keep outrunning the link are not" {
  period = four_intervals()
  glitch = polled_at([0, 300, 900, 1200]) + [Reading { ..steady(600), out_octets: 1 << 60 }]
  found = from_readings(glitch, Meter { capacity: 100, counter_bits: 64 }, period)
  expect found.missing
    == [MissingStretch { from: period.start_of(1), to: period.start_of(3), doubt: :outrun }]
  expect found.lasting_outrun(period) is none

  too_slow =
    from_readings(polled_at([0, 300, 600, 900, 1200]), Meter { ..meter, capacity: 10 }, period)
  expect too_slow.lasting_outrun(period)
    == MissingStretch { from: period.start, to: period.end(), doubt: :outrun }
}

// What a router and its monitor do in one minute.
type Load = Int where 0 <= it <= 100
type Event = polled | not_polled | restarted(u32)
data Minute { download: Load, upload: Load, event: Event }

// The router is played forward, so the true traffic is known without reading any counter.
test "the true traffic is always within the bounds" (
  pattern: List<Minute>,
  is_wide: Bool,
  is_gigabit: Bool,
) {
  if pattern.is_empty() { return }
  capacity: counters.Capacity = if is_gigabit { 1000 } else { 100 }
  mask = if is_wide { u64.max_value() } else { u64(u32.max_value()) }
  var now = Reading { at_us: -120_000_000, uptime_seconds: 0, in_octets: mask - 9, out_octets: 0 }
  var readings: List<Reading> = [now]
  var truth = List.filled(4, Sample { download: 0, upload: 0 })
  for at in -2..22 {
    minute = pattern[(at + 2) % pattern.size]
    download = minute.download * capacity * 10_000
    upload = minute.upload * capacity * 10_000
    if 0 <= at < 20 {
      truth[at / 5].download += download / 5
      truth[at / 5].upload += upload / 5
    }

    now.at_us += 60_000_000
    now.uptime_seconds += 60
    now.in_octets = (now.in_octets +% u64(download * 60 / 8)) & mask
    now.out_octets = (now.out_octets +% u64(upload * 60 / 8)) & mask
    if minute.event is :restarted(octets) {
      now = Reading { ..now, uptime_seconds: 1, in_octets: octets, out_octets: 0 }
    }

    if minute.event is not :not_polled { readings.push(now) }
  }

  link = Meter { capacity, counter_bits: if is_wide { 64 } else { 32 } }
  found = from_readings(readings, link, four_intervals()).bounds
  for i, sample in truth {
    high = found.high[i] else panic("the link is never outrun")
    expect 0 <= found.low[i].download <= sample.download <= high.download <= capacity * 1_000_000
    expect 0 <= found.low[i].upload <= sample.upload <= high.upload <= capacity * 1_000_000
  }

  if pattern.all(minute => minute.event is :polled) and (is_wide or not is_gigabit) {
    expect found.low == truth and found.high == truth.map(sample => some(sample))
  }
}

// What a poll finds on a 64-bit link that's otherwise idle.
type Poll = steady | lost | restart | leap

// The polls are 150 s apart, from two before the period to two after it.
test "the missing stretches are just the time that isn't measured" (pattern: List<Poll>) {
  if pattern.is_empty() { return }
  polls = List.filled_by(13, at => pattern[at % pattern.size])
  var readings = List<Reading>(), uptime = 9000, in_octets: u64 = 0
  var doubts = List<Doubt?>.filled(12, :no_readings), previous: Int? = none
  for at, poll in polls {
    uptime = if poll is :restart { 1 } else { uptime + 150 }
    if poll is :lost { continue }
    if poll is :leap { in_octets += 1 << 40 }
    readings.push(Reading {
      at_us: (at - 2) * 150_000_000,
      uptime_seconds: uptime,
      in_octets,
      out_octets: 0,
    })

    for step in (previous else at)..at {
      doubts[step] = match poll {
        :restart => :restart
        :leap => :outrun
        _ if at - (previous else at) > 3 => :no_readings
        else => none
      }
    }

    previous = at
  }

  period = four_intervals()
  var expected = List<MissingStretch>(), from = period.start
  for run in doubts[2..10].chunks_by(doubt => doubt) {
    to = from + 150s * run.size
    if run[0] is some(doubt) { expected.push(MissingStretch { from, to, doubt }) }
    from = to
  }

  found = from_readings(readings, Meter { ..meter, counter_bits: 64 }, period)
  expect found.missing == expected

  // After a leap, each interval with any such time in it has no upper bound.
  has_leapt = doubts[2..10].any(doubt => doubt is some(:outrun))
  for i, high in found.bounds.high {
    misses_some = doubts[2 + 2 * i] is not none or doubts[3 + 2 * i] is not none
    expect (high is none) == (has_leapt and misses_some)
  }
}

test "an outrun is lasting once it's longer than three intervals" {
  period = four_intervals()
  (length, doubt) = (each(900s, 900s + 1us), each(Doubt.all))
  stretch = MissingStretch { from: period.start, to: period.start + length, doubt }
  found = Measurement { bounds: TrafficBounds { low: [], high: [] }, missing: [stretch] }
  expect (found.lasting_outrun(period) == stretch) == (length > 900s and doubt is :outrun)
}

// ## Spreading

// A reading from a link that has always downloaded at 40 Mbps and uploaded at 8, with 64 bits.
fn wide(second: Int) -> Reading {
  Reading {
    at_us: second * 1_000_000,
    uptime_seconds: 5000 + second,
    in_octets: u64((5000 + second) * 5_000_000),
    out_octets: u64((5000 + second) * 1_000_000),
  }
}

// Shows each interval's download and upload in Mbps, or a dash if it isn't covered.
fn spread_out(readings: [Reading], link: Meter = Meter { ..meter, counter_bits: 64 }) -> Text {
  spread(readings, link, four_intervals())
    .map(rates => rates.map(it => "{it.download / 1_000_000}/{it.upload / 1_000_000}") else "-")
    .join(" ")
}

test "late, unsorted and repeated readings are spread" {
  readings = [620, -280, 1220, 20, 320, 620, 920].map(second => wide(second))
  expect spread_out(readings) == "40/8 40/8 40/8 40/8"
  expect spread_out(readings + [Reading { ..wide(320), in_octets: 7 }]) == "40/8 40/8 40/8 40/8"
  expect spread_out(readings[2..]) == "- 40/8 40/8 40/8"
  expect spread_out([]) == "- - - -"
}

test "a gap of four intervals is spread, and a longer one isn't" {
  expect spread_out([wide(0), wide(1200)]) == "40/8 40/8 40/8 40/8"
  expect spread_out([wide(0), Reading { ..wide(1200), at_us: 1_200_000_001 }]) == "- - - -"
}

test "nothing is spread across a restart, a drifting uptime or a counter that outran the link" {
  doubtful = each(
    Reading { ..wide(1200), uptime_seconds: 850 },
    Reading { ..wide(1200), uptime_seconds: 6206 },
    Reading { ..wide(1200), in_octets: 1 << 40 },
    Reading { ..wide(1200), out_octets: 1 << 40 },
  )
  expect spread_out([wide(0), wide(300), doubtful]) == "40/8 - - -"
}

test "nothing is spread across a move, even if the two ports' counters line up" {
  moved = Meter { capacity: 100, counter_bits: 64, moved_us: 450_000_000 }
  expect spread_out([0, 300, 600, 900, 1200].map(at => wide(at)), moved) == "40/8 - 40/8 40/8"
  expect spread_out([0, 300, 900, 1200].map(at => wide(at)), moved) == "40/8 - - 40/8"
}

// At 100 Mbps, 32 bits go round in 343.5973837 s.
test "a wrap is spread, but not a gap in which a counter could go all the way round" {
  expect spread_out(polled_at([0, 300, 600, 900, 1200]), meter) == "40/0 40/0 40/0 40/0"
  expect spread_out([Reading { ..steady(0), at_us: -597_383 }, steady(343)], meter) == "39/0 - - -"
  expect spread_out([Reading { ..steady(0), at_us: -597_384 }, steady(343)], meter) == "- - - -"
}
