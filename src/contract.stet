// The terms of the contract with the carrier, as the operator writes them in a JSON file.
import json { Json }
import time
import tzdata
import zone
import ./counters { Capacity, CounterBits, Meter }
import ./peak { Directions }
import ./tariff { Tariff }

pub type Name = Text where not it.is_empty(), "can't be blank"

// The monitor has a link's readings under `from_port` before `at`, and under its `port` from then
// on.
pub data Move { from_port: Name, at: Moment }

// One of the parallel links. The monitor knows it by its port, and the carrier by its circuit.
pub data Link {
  port: Name,
  circuit: Name,
  capacity_mbps: Capacity,
  counter_bits: CounterBits,
  moved: Move? = none,
}

pub fn Link.meter(self) -> Meter {
  claim result.capacity == @capacity_mbps and result.counter_bits == @counter_bits
  claim if @moved is some(move) {
    result.moved_us == move.at.micros()
  } else {
    result.moved_us is none
  }

  Meter {
    capacity: @capacity_mbps,
    counter_bits: @counter_bits,
    moved_us: @moved.map(move => move.at.micros()),
  }
}

fn ports(links: [Link]) -> List<Name> {
  links.map(link => link.port) + links.filter_map(link => link.moved?.from_port)
}

fn has_repeats(links: [Link]) -> Bool {
  names = ports(links)
  Set.of(names).size < names.size or Set.of(links.map(link => link.circuit)).size < links.size
}

fn has_blank_port(links: [Link]) -> Bool { ports(links).any(name => name.is_blank()) }

pub type Links = List<Link>
  where not it.is_empty() and not has_repeats(it),
    "must have at least one link, and no port or circuit twice",
    not has_blank_port(it), "can't have a blank port"

pub type Percent = Decimal(2) where 0 <= it <= 100

// How many of the month's busiest samples aren't billed.
pub type Discard = percent_rounded_down(Percent) | percent_rounded_up(Percent) | samples(Size)

// The percentage is of all the month's intervals, whether or not anyone has a sample for them.
pub fn Discard.count(self, intervals: Size) -> Size {
  claim match self {
    :percent_rounded_down(percent) =>
      result * 10_000 <= intervals * percent.units < (result + 1) * 10_000
    :percent_rounded_up(percent) =>
      (result - 1) * 10_000 < intervals * percent.units <= result * 10_000
    :samples(count) => result == count
  }

  match self {
    :percent_rounded_down(percent) => Int(i128(intervals) * percent.units / 10_000)
    :percent_rounded_up(percent) => Int((i128(intervals) * percent.units + 9_999) / 10_000)
    :samples(count) => count
  }
}

pub type IntervalSeconds = Int where 1 <= it <= 86_400

pub data Contract {
  account: Name,
  time_zone: Text = "America/Sao_Paulo",
  interval_seconds: IntervalSeconds = 300,
  directions: Directions,
  discard: Discard,
  price: Tariff,
  links: Links,
}

pub Contract is Json

// A month as the contract divides it. `discarded` is how many of its intervals aren't billed.
pub data Period {
  start: Moment,
  interval_seconds: IntervalSeconds,
  intervals: Size,
  discarded: Size,
} where discarded < intervals

pub fn Period.interval(self) -> Duration { 1s * @interval_seconds }

pub fn Period.start_of(self, interval: Int) -> Moment {
  // The condition only leaves out times that are thousands of years away.
  claim if 0 <= interval * @interval_seconds < 1 << 38 and @start.seconds().abs() < 1 << 38 {
    result.micros() == @start.micros() + interval * @interval_seconds * 1_000_000
  }

  @start + @interval() * interval
}

pub fn Period.end(self) -> Moment { @start_of(@intervals) }

pub table Problem  | message: Str {
  unknown_zone     | "time_zone isn't the name of a time zone"
  last_month       | "the month ends after the year 9999"
  uneven_intervals | "interval_seconds doesn't divide the month evenly"
  nothing_left     | "discard leaves no sample to bill"
}

pub fn Contract.zone(self) -> zone.Zone { tzdata.load(@time_zone) else fail Problem.unknown_zone }

// The month runs from midnight to midnight in the contract's time zone.
pub fn Contract.period(self, month: time.YearMonth) -> Period {
  claim if succeeds {
    result.interval_seconds == @interval_seconds
      and result.discarded == @discard.count(result.intervals)
  }

  clocks = @zone()
  next_month = month.plus_months(1) else fail Problem.last_month
  start = clocks.start_of_day(month.first_day())
  seconds = (clocks.start_of_day(next_month.first_day()) - start).seconds()
  if seconds % @interval_seconds != 0 { fail Problem.uneven_intervals }

  intervals = seconds / @interval_seconds
  discarded = @discard.count(intervals)
  if discarded >= intervals { fail Problem.nothing_left }
  Period { start, interval_seconds: @interval_seconds, intervals, discarded }
}
