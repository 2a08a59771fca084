const slow32 = Meter { capacity: 100, counter_bits: 32 }
const fast32 = Meter { capacity: 1000, counter_bits: 32 }
const fast64 = Meter { capacity: 1000, counter_bits: 64 }

// Two readings of the download counter, from a router that had been up for a day at the first.
fn step(
  meter: Meter,
  earlier: u64,
  later: u64,
  seconds: Int = 300,
  uptime: Size? = none,
) -> Traffic {
  uptime_seconds = uptime else (86_400 + seconds)
  between(
    meter,
    Reading { at_us: 0, uptime_seconds: 86_400, in_octets: earlier, out_octets: 0 },
    Reading { at_us: seconds * 1_000_000, uptime_seconds, in_octets: later, out_octets: 0 },
    450_000_000,
  )
}

fn download_bytes(traffic: Traffic) -> (i128, i128)? {
  :measured(download, _) = traffic else return none
  (download.low / 8, download.high / 8)
}

test "a counter that wraps loses nothing" {
  expect download_bytes(step(fast64, 1000, 4000)) == (3000, 3000)
  expect download_bytes(step(slow32, 4_294_967_000, 704)) == (1000, 1000)
  expect download_bytes(step(fast64, u64.max_value(), 9)) == (10, 10)
}

test "a fast link may have wrapped a 32-bit counter several times" {
  expect download_bytes(step(fast32, 0, 1000)) == (1000, 1000 + 8 * 4_294_967_296)
}

test "a restart isn't taken for a wrap" {
  expect step(slow32, 2_000_000_000, 5000, uptime: 40) == :unknown(:restart)
}

test "a restart is noticed when the counter has passed its old value" {
  expect step(fast64, 1000, 5000, uptime: 299) == :unknown(:restart)
}

test "an uptime that falls is a restart, even if it's longer than the gap" {
  expect step(slow32, 2_000_000_000, 5000, uptime: each(300, 86_399)) == :unknown(:restart)
}

test "an uptime that stands still measures nothing, however often it's polled" {
  expect step(fast64, 1000, each(1000, 5000), seconds: each(1, 5, 300), uptime: 86_400)
    == :unknown(:out_of_step)
}

test "an uptime may drift by five seconds between readings, and no more" {
  expect download_bytes(step(fast64, 1000, 5000, uptime: each(86_695, 86_705))) == (4000, 4000)
  expect step(fast64, 1000, 5000, uptime: each(86_694, 86_706)) == :unknown(:out_of_step)
}

test "a second restart is noticed, even if it comes straight after a reading" {
  uptime_seconds: Size = each(0, 40, 300)
  earlier = Reading { at_us: 0, uptime_seconds, in_octets: 900_000_000, out_octets: 0 }
  later = Reading { at_us: 300_000_000, uptime_seconds: 300, in_octets: 5000, out_octets: 0 }
  expect between(slow32, earlier, later, 450_000_000) == :unknown(:restart)
}

test "a restart is noticed in a long gap" {
  expect step(fast64, 1000, 5000, seconds: 200_000, uptime: 100_000) == :unknown(:restart)
}

test "a 64-bit counter that's cleared with no restart isn't a spike" {
  expect step(fast64, 9_000_000_000_000, 5000) == :unknown(:outrun)
}

test "a full link is measured, and a byte more is not" {
  expect download_bytes(step(fast64, 0, 37_500_000_000)) == (37_500_000_000, 37_500_000_000)
  expect step(fast64, 0, 37_500_000_001) == :unknown(:outrun)
}

test "readings that are too far apart measure nothing" {
  expect download_bytes(step(fast64, 0, 5, seconds: 450)) == (5, 5)
  expect step(fast64, 0, 5, seconds: 451) == :unknown(:no_readings)
}

test "readings that measure nothing outrun the link if both clocks say so" {
  // The monitor's seconds, the uptime's gain, and the seconds at capacity that they allow.
  (seconds, gain, allowed) =
    each((600, 600, 601), (600, 590, 600), (300, 306, 307), (300, 294, 300), (300, 0, 300))
  full = u64(allowed * 125_000_000)
  doubt: Doubt = if seconds > 450 { :no_readings } else { :out_of_step }
  expect step(fast64, 0, full, seconds, 86_400 + gain) == :unknown(doubt)
  expect step(fast64, 0, full + 1, seconds, 86_400 + gain) == :unknown(:outrun)
}

test "across a lost poll, a counter that fell has wrapped if it has 32 bits" {
  meter = Meter { capacity: 10, counter_bits: 32 }
  expect step(meter, 4_294_967_295, 751_249_999, seconds: 600) == :unknown(:no_readings)
  expect step(meter, 4_294_967_295, 751_250_000, seconds: 600) == :unknown(:outrun)
}

test "across a lost poll, a 64-bit counter may have been cleared, but the other still counts" {
  (in_octets, out_octets) = (each(u64(0), 1 << 40), each(u64(0), 1 << 40))
  earlier = Reading { at_us: 0, uptime_seconds: 9000, in_octets: 7, out_octets: 7 }
  later = Reading { at_us: 600_000_000, uptime_seconds: 9600, in_octets, out_octets }
  expect between(fast64, earlier, later, 450_000_000)
    == :unknown(if in_octets + out_octets > 0 { :outrun } else { :no_readings })
}

test "the largest uptime leaves room for any count" {
  meter = Meter { capacity: 1_000_000_000, counter_bits: 64 }
  expect step(meter, 0, u64.max_value(), uptime: 1 << 56) == :unknown(:out_of_step)
}

test "each limit on two readings is exact to the microsecond" {
  // The times are those of the later reading: one that's measured, and one that isn't.
  (good_us, bad_us, uptime_seconds, in_octets, doubt) = each(
    (450_000_000, 450_000_001, 452, 0, Doubt.no_readings),
    (295_000_000, 294_999_999, 302, 0, :out_of_step),
    (999_999, 1_000_000, 2, 0, :out_of_step),
    (301_999_999, 302_000_000, 302, 0, :restart),
    (300_000_001, 300_000_000, 302, 37_500_000_125, :outrun),
  )
  earlier = Reading { at_us: 0, uptime_seconds: 2, in_octets: 0, out_octets: 0 }
  later = Reading { at_us: good_us, uptime_seconds, in_octets: u64(in_octets), out_octets: 0 }
  expect between(fast64, earlier, later, 450_000_000) is :measured(_, _)
  expect between(fast64, earlier, Reading { ..later, at_us: bad_us }, 450_000_000)
    == :unknown(doubt)
}

test "a counter can show its very highest value, and no more" {
  full = Reading {
    at_us: 0,
    uptime_seconds: 9,
    in_octets: 4_294_967_295,
    out_octets: 4_294_967_295,
  }

  expect fast32.can_show(full) and fast64.can_show(Reading { ..full, in_octets: u64.max_value() })
  expect not fast32.can_show(Reading { ..full, out_octets: 4_294_967_296 })
}

test "two ports' counters aren't compared, whatever they show" {
  meter = Meter { ..each(slow32, fast64), moved_us: each(1, 150_000_000, 300_000_000) }
  expect step(meter, 1000, each(5, 1000, 4000), uptime: each(86_700, 999_999)) == :unknown(:moved)
}

test "readings on the same side of a move are measured" {
  meter = Meter { ..fast64, moved_us: each(-1, 0, 300_000_001) }
  expect download_bytes(step(meter, 1000, 4000)) == (3000, 3000)
}

test "a restart or an outage keeps its reason at a move" {
  meter = Meter { ..fast64, moved_us: 150_000_000 }
  expect step(meter, 1000, 4000, uptime: 150) == :unknown(:restart)
  expect step(meter, 1000, 4000, seconds: 451) == :unknown(:no_readings)
}
