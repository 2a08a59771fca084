// Works out what a link carried between two readings of its router's byte counters. The time
// between two neighboring readings is a gap. If a counter moved faster in one than the link's
// capacity allows, it has outrun the link.

pub type Bits = i128

// The least and the most that something can be.
pub data Bounds { low: i128, high: i128 }

// A link's speed in each direction, in Mbps.
pub type Capacity = Int where 1 <= it <= 1_000_000_000

pub type CounterBits = Int where it == 32 or it == 64, "must be 32 or 64"

// What's needed to make sense of one link's counters. If the link moved, its readings from
// `moved_us` on are of another port.
pub data Meter { capacity: Capacity, counter_bits: CounterBits, moved_us: Int? = none }

// `uptime_seconds` is how long the counters have run since they last restarted.
pub data Reading { at_us: Int, uptime_seconds: Size, in_octets: u64, out_octets: u64 }

// The reasons why two readings may say nothing of the traffic between them.
pub table Doubt | text: Str {
  no_readings   | "no readings"
  restart       | "the router restarted"
  moved         | "the link moved to another port"
  out_of_step   | "the uptime didn't keep step with the monitor's clock"
  outrun        | "a counter moved faster than the link can carry"
}

pub type Traffic = measured(download: Bounds, upload: Bounds) | unknown(Doubt)

// A Mbps is a bit each microsecond.
pub fn most_bits(capacity: Capacity, us: i128) -> Bits { capacity * us }

fn modulus(bits: CounterBits) -> i128 {
  if bits == 32 { 0x1_0000_0000 } else { 0x1_0000_0000_0000_0000 }
}

pub fn Meter.can_show(self, reading: Reading) -> Bool {
  max(reading.in_octets, reading.out_octets) < modulus(@counter_bits)
}

// Whether a counter can go all the way round in this time, at the link's capacity.
pub fn Meter.can_lap(self, us: Int) -> Bool {
  most_bits(@capacity, us) >= modulus(@counter_bits) * 8
}

// Whether a counter that showed `earlier` shows `later` after counting this many bytes.
pub spec fn counts_to(bits: Int, earlier: Int, bytes: Int, later: Int) -> Bool {
  bytes >= 0
    and (if bits == 32 {
      (earlier + bytes - later) % 0x1_0000_0000 == 0
    } else {
      (earlier + bytes - later) % 0x1_0000_0000_0000_0000 == 0
    })
}

// Returns the bits that can have moved a counter from `earlier` to `later`, or none if the link is
// too slow for that. There's more than one answer if the link is fast enough to wrap the counter
// again between two readings, as a gigabit link does to 32 bits in 35 seconds.
fn counted(counter_bits: CounterBits, earlier: u64, later: u64, limit: Bits) -> Bounds? {
  claim every bytes: i128 {
    if counts_to(counter_bits, earlier, bytes, later) and bytes * 8 <= limit {
      result is some(bits) and bits.low <= bytes * 8 <= bits.high
    }
  }

  // Both bounds can really happen, so they're no wider than they have to be.
  claim if result is some(bits) {
    0 <= bits.low <= bits.high <= limit
      and bits.low % 8 == 0
      and bits.high % 8 == 0
      and counts_to(counter_bits, earlier, bits.low / 8, later)
      and counts_to(counter_bits, earlier, bits.high / 8, later)
  }

  low = (i128(later) - earlier).floor_mod(modulus(counter_bits)) * 8
  if low > limit { return none }
  lap = modulus(counter_bits) * 8
  Bounds { low, high: low + (limit - low) / lap * lap }
}

// The counters themselves can't show a restart. It can look like a wrap, and a busy counter can be
// back above its old value by the next reading.
fn has_restarted(earlier: Reading, later: Reading) -> Bool {
  later.uptime_seconds < earlier.uptime_seconds
    or i128(later.uptime_seconds) * 1_000_000 <= later.at_us - earlier.at_us
}

// The uptime can't show a move, since two ports of one router share it.
fn has_moved(meter: Meter, earlier: Reading, later: Reading) -> Bool {
  meter.moved_us is some(moved_us) and earlier.at_us < moved_us <= later.at_us
}

// This allows for uptimes in whole seconds, and for a poll that's slow to be answered.
const max_drift_us = 5_000_000

// The uptime is the router's own word for when it was read. If it doesn't keep step with the
// monitor's clock, one of the readings is stale or has the wrong time.
fn are_in_step(earlier: Reading, later: Reading) -> Bool {
  elapsed_us = i128(later.at_us) - earlier.at_us
  run_us = i128(later.uptime_seconds - earlier.uptime_seconds) * 1_000_000
  if run_us == 0 {
    elapsed_us < 1_000_000
  } else {
    -max_drift_us <= run_us - elapsed_us <= max_drift_us
  }
}

// This is the test for readings that are too far apart or out of step. A counter has to have moved
// too far even by the clock that gives it longer. Uptimes are whole seconds, so the counters may
// have run for up to a second more than the uptime gained.
fn has_outrun_by_both_clocks(meter: Meter, earlier: Reading, later: Reading) -> Bool {
  run_us = i128(later.uptime_seconds - earlier.uptime_seconds + 1) * 1_000_000
  limit = most_bits(meter.capacity, max(run_us, later.at_us - earlier.at_us))
  counter_has_outrun(meter.counter_bits, earlier.in_octets, later.in_octets, limit)
    or counter_has_outrun(meter.counter_bits, earlier.out_octets, later.out_octets, limit)
}

// A 64-bit counter that fell may have been cleared, so it shows nothing.
fn counter_has_outrun(counter_bits: CounterBits, earlier: u64, later: u64, limit: Bits) -> Bool {
  may_be_cleared = counter_bits == 64 and later < earlier
  not may_be_cleared and counted(counter_bits, earlier, later, limit) is none
}

// Readings that are more than `max_gap_us` apart have missing ones between them.
pub fn between(meter: Meter, earlier: Reading, later: Reading, max_gap_us: Int) -> Traffic {
  // Nothing is measured across a restart, whatever the counters show.
  claim (result is :unknown(:restart)) == shows_restart(earlier, later)

  // No real restart is missed, however soon after the earlier reading it came.
  claim every restarted_us: Int {
    if restarted_us >= earlier.at_us and has_run_for(later, later.at_us - restarted_us) {
      result is :unknown(:restart)
    }
  }

  // True uptimes never raise a doubt, once the counters have run for a second.
  claim every started_us: Int {
    if started_us + 1_000_000 <= earlier.at_us <= later.at_us
        and has_run_for(earlier, earlier.at_us - started_us)
        and has_run_for(later, later.at_us - started_us) {
      result is not :unknown(:restart | :out_of_step)
    }
  }

  // A stale reading never passes for idle time, or for a spike: what's measured really was counted
  // over the time between the readings, to within a few seconds.
  claim every first_us: Int, last_us: Int {
    if result is :measured(_, _)
        and has_run_for(earlier, first_us)
        and has_run_for(later, last_us) {
      -6_000_000 < (last_us - first_us) - (later.at_us - earlier.at_us) < 6_000_000
        and (first_us < last_us or later.at_us - earlier.at_us < 1_000_000)
    }
  }

  // The difference between two ports' counters never passes for traffic, or for outrunning the
  // link.
  claim if spans_move(meter, earlier, later) {
    result is :unknown(:restart | :no_readings | :moved)
  }

  claim (result is :measured(_, _)) == is_measurable(meter, earlier, later, max_gap_us)

  // What's measured encloses what was carried, and is no wider than the counters leave it.
  claim if result is :measured(download, upload) {
    encloses(download, meter, later.at_us - earlier.at_us, earlier.in_octets, later.in_octets)
      and encloses(upload, meter, later.at_us - earlier.at_us, earlier.out_octets, later.out_octets)
  }

  // No outrun is hidden, however the polls went.
  claim if shows_outrun(meter, earlier, later, max_gap_us) { result is :unknown(:outrun) }

  // A lost or slow poll never gets counters blamed that ran on within capacity, whenever they were
  // really read.
  claim every first_us: Int, last_us: Int {
    if (later.at_us - earlier.at_us > max_gap_us or not are_in_step(earlier, later))
        and has_run_for(earlier, first_us)
        and has_run_for(later, last_us)
        and not is_out_of_reach(meter, last_us - first_us, earlier.in_octets, later.in_octets)
        and not is_out_of_reach(meter, last_us - first_us, earlier.out_octets, later.out_octets) {
      result is not :unknown(:outrun)
    }
  }

  // Nothing is given up on without cause, so a wrap is always measured.
  claim if result is :unknown(doubt) {
    match doubt {
      :restart => shows_restart(earlier, later)
      :no_readings => later.at_us - earlier.at_us > max_gap_us
      :moved => spans_move(meter, earlier, later)
      :out_of_step => not are_in_step(earlier, later)
      :outrun => shows_outrun(meter, earlier, later, max_gap_us)
    }
  }

  elapsed_us = later.at_us - earlier.at_us
  is_too_long = elapsed_us > max_gap_us
  if has_restarted(earlier, later) { return :unknown(:restart) }
  if has_moved(meter, earlier, later) {
    return :unknown(if is_too_long { :no_readings } else { :moved })
  }

  // Readings that can't measure the traffic may still show that there was too much of it.
  if is_too_long or not are_in_step(earlier, later) {
    if has_outrun_by_both_clocks(meter, earlier, later) { return :unknown(:outrun) }
    return :unknown(if is_too_long { :no_readings } else { :out_of_step })
  }

  limit = most_bits(meter.capacity, elapsed_us)
  download = counted(meter.counter_bits, earlier.in_octets, later.in_octets, limit)
    else return :unknown(:outrun)
  upload = counted(meter.counter_bits, earlier.out_octets, later.out_octets, limit)
    else return :unknown(:outrun)
  :measured(download, upload)
}

// Whether counters that had run for this long would show the reading's uptime.
spec fn has_run_for(reading: Reading, us: Int) -> Bool {
  0 <= us - reading.uptime_seconds * 1_000_000 < 1_000_000
}

// Whether the uptime fell, or says that the counters may have started since the earlier reading.
pub spec fn shows_restart(earlier: Reading, later: Reading) -> Bool {
  later.uptime_seconds < earlier.uptime_seconds
    or later.at_us - later.uptime_seconds * 1_000_000 >= earlier.at_us
}

// Whether the earlier reading is of the link's old port, and the later one is of its new port.
pub spec fn spans_move(meter: Meter, earlier: Reading, later: Reading) -> Bool {
  meter.moved_us is some(moved_us) and earlier.at_us < moved_us and later.at_us >= moved_us
}

// Whether two readings are close enough, are of one port, show no restart, are in step, and fit
// some traffic within capacity.
pub spec fn is_measurable(meter: Meter, earlier: Reading, later: Reading, max_gap_us: Int) -> Bool {
  us = later.at_us - earlier.at_us
  us <= max_gap_us
    and not spans_move(meter, earlier, later)
    and not shows_restart(earlier, later)
    and are_in_step(earlier, later)
    and not is_out_of_reach(meter, us, earlier.in_octets, later.in_octets)
    and not is_out_of_reach(meter, us, earlier.out_octets, later.out_octets)
}

// Whether two readings of one port, with no restart, show that a counter outran the link. If
// they're too far apart or out of step, it has to have done so by both clocks.
pub spec fn shows_outrun(meter: Meter, earlier: Reading, later: Reading, max_gap_us: Int) -> Bool {
  us = later.at_us - earlier.at_us
  longest_us = max(us, (later.uptime_seconds - earlier.uptime_seconds + 1) * 1_000_000)
  not shows_restart(earlier, later)
    and not spans_move(meter, earlier, later)
    and (counter_shows_outrun(meter, longest_us, earlier.in_octets, later.in_octets)
      or counter_shows_outrun(meter, longest_us, earlier.out_octets, later.out_octets)
      or (us <= max_gap_us
        and are_in_step(earlier, later)
        and (is_out_of_reach(meter, us, earlier.in_octets, later.in_octets)
          or is_out_of_reach(meter, us, earlier.out_octets, later.out_octets))))
}

// Whether these are the least and the most bits that can have moved the counter in this time.
pub spec fn encloses(bits: Bounds, meter: Meter, us: Int, earlier: Int, later: Int) -> Bool {
  0 <= bits.low <= bits.high <= meter.capacity * us
    and bits.low % 8 == 0
    and counts_to(meter.counter_bits, earlier, bits.low / 8, later)
    and bits.high % 8 == 0
    and counts_to(meter.counter_bits, earlier, bits.high / 8, later)
    and every bytes: i128 {
      if counts_to(meter.counter_bits, earlier, bytes, later) and bytes * 8 <= meter.capacity * us {
        bits.low <= bytes * 8 <= bits.high
      }
    }
}

spec fn is_out_of_reach(meter: Meter, us: Int, earlier: Int, later: Int) -> Bool {
  every bytes: i128 {
    if counts_to(meter.counter_bits, earlier, bytes, later) { bytes * 8 > meter.capacity * us }
  }
}

// Whether no traffic within capacity explains a counter, unless it has 64 bits and fell.
spec fn counter_shows_outrun(meter: Meter, us: Int, earlier: Int, later: Int) -> Bool {
  is_out_of_reach(meter, us, earlier, later) and not (meter.counter_bits == 64 and later < earlier)
}
