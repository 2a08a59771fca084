// Finds the billable peak of some parallel links, the way that a contract directs.
import json { Json }

// Bits a second. It's wide because a carrier's sample can be absurd, and still has to be added up.
pub type Rate = i128

// The average traffic in one interval. Download is toward the provider.
pub data Sample { download: Rate, upload: Rate }

pub type Direction = download | upload

pub spec fn flow(sample: Sample, direction: Direction) -> Int {
  match direction {
    :download => sample.download
    :upload => sample.upload
  }
}

// The ways that a contract can count the two directions.
pub type Directions =
  | download
  | upload
  | sum              // both, added in each interval
  | busier_interval  // whichever is busier in each interval
  | busier_peak      // each has its own peak, and the higher is billed

pub Directions is Json

// Whether each of the totals is the sum of the links' samples for that same interval.
pub spec fn adds_up(links: [List<Sample>], totals: [Sample]) -> Bool {
  (every link in links { link.size == totals.size }) and every i in 0..totals.size {
    totals[i].download == links.sum(link => link[i].download)
      and totals[i].upload == links.sum(link => link[i].upload)
  }
}

// Each link has one sample for each of the intervals.
pub fn add_links(links: [List<Sample>], intervals: Size) -> List<Sample> {
  require every link in links { link.size == intervals }

  claim result.size == intervals and adds_up(links, result)

  List.filled_by(intervals, i => Sample {
    download: links.sum(link => link[i].download),
    upload: links.sum(link => link[i].upload),
  })
}

// Whether `peak` is the busiest rate that's left when exactly `discarded` of the busiest are gone.
spec fn is_busiest_left(rates: [Rate], discarded: Int, peak: Int) -> Bool {
  at_least(rates, peak + 1) <= discarded < at_least(rates, peak)
}

spec fn at_least(rates: [Rate], least: Int) -> Int { rates.count(rate => rate >= least) }

fn busiest_left(rates: [Rate], discarded: Size) -> Rate {
  require discarded < rates.size

  claim is_busiest_left(rates, discarded, result)

  rates.sorted()[rates.size - 1 - discarded]
}

spec fn is_at_most(lower: [Rate], higher: [Rate]) -> Bool {
  lower.size == higher.size and every i in 0..lower.size { lower[i] <= higher[i] }
}

proof fn higher_rates_leave_more(lower: [Rate], higher: [Rate], discarded: Size) {
  require is_at_most(lower, higher), discarded < lower.size

  claim busiest_left(lower, discarded) <= busiest_left(higher, discarded)
}

fn downloads(totals: [Sample]) -> List<Rate> { totals.map(total => total.download) }
fn uploads(totals: [Sample]) -> List<Rate> { totals.map(total => total.upload) }
fn sums(totals: [Sample]) -> List<Rate> { totals.map(total => total.download + total.upload) }
fn busier(totals: [Sample]) -> List<Rate> { totals.map(total => max(total.download, total.upload)) }

// How many intervals reach this rate. With `busier_peak` each direction is counted by itself, so
// the one that reaches it more often decides.
spec fn times_reached(totals: [Sample], directions: Directions, rate: Int) -> Int {
  match directions {
    :download => totals.count(total => total.download >= rate)
    :upload => totals.count(total => total.upload >= rate)
    :sum => totals.count(total => total.download + total.upload >= rate)
    :busier_interval => totals.count(total => total.download >= rate or total.upload >= rate)
    :busier_peak => max(
      totals.count(total => total.download >= rate),
      totals.count(total => total.upload >= rate),
    )
  }
}

// Whether `peak` is the highest rate that's reached too often to be discarded. Only one rate is.
pub spec fn is_billable(
  totals: [Sample],
  directions: Directions,
  discarded: Int,
  peak: Int,
) -> Bool {
  times_reached(totals, directions, peak + 1) <= discarded < times_reached(totals, directions, peak)
}

// `totals` has all of the links added up, as `add_links` returns them.
pub fn billable(totals: [Sample], directions: Directions, discarded: Size) -> Rate {
  require discarded < totals.size

  claim is_billable(totals, directions, discarded, result) by {
    counts_agree(totals, result)
    counts_agree(totals, result + 1)
    fewer_reach_more(downloads(totals), busiest_left(downloads(totals), discarded) + 1, result + 1)
    fewer_reach_more(uploads(totals), busiest_left(uploads(totals), discarded) + 1, result + 1)
  }

  match directions {
    :download => busiest_left(downloads(totals), discarded)
    :upload => busiest_left(uploads(totals), discarded)
    :sum => busiest_left(sums(totals), discarded)
    :busier_interval => busiest_left(busier(totals), discarded)
    :busier_peak =>
      max(busiest_left(downloads(totals), discarded), busiest_left(uploads(totals), discarded))
  }
}

proof fn fewer_reach_more(rates: [Rate], lower: Int, higher: Int) {
  claim if lower <= higher { at_least(rates, higher) <= at_least(rates, lower) }
}

proof fn counts_agree(totals: [Sample], rate: Int) {
  claim at_least(downloads(totals), rate) == times_reached(totals, :download, rate)
  claim at_least(uploads(totals), rate) == times_reached(totals, :upload, rate)
  claim if sums(totals) returns rates { at_least(rates, rate) == times_reached(totals, :sum, rate) }
  claim at_least(busier(totals), rate) == times_reached(totals, :busier_interval, rate)
}

pub spec fn is_no_busier(quiet: [Sample], busy: [Sample]) -> Bool {
  quiet.size == busy.size and every i in 0..quiet.size {
    quiet[i].download <= busy[i].download and quiet[i].upload <= busy[i].upload
  }
}

// This is why the peaks of the least and the most traffic enclose the true peak.
pub proof fn more_traffic_never_lowers_the_peak(
  quiet: [Sample],
  busy: [Sample],
  directions: Directions,
  discarded: Size,
) {
  require is_no_busier(quiet, busy), discarded < quiet.size

  claim billable(quiet, directions, discarded) <= billable(busy, directions, discarded)

  higher_rates_leave_more(downloads(quiet), downloads(busy), discarded)
  higher_rates_leave_more(uploads(quiet), uploads(busy), discarded)
  if directions is :sum { higher_rates_leave_more(sums(quiet), sums(busy), discarded) }
  higher_rates_leave_more(busier(quiet), busier(busy), discarded)
}

pub proof fn busier_links_add_up_to_more(
  quiet: [List<Sample>],
  busy: [List<Sample>],
  intervals: Size,
) {
  require quiet.size == busy.size
  require every i in 0..quiet.size {
    quiet[i].size == intervals and is_no_busier(quiet[i], busy[i])
  }

  claim is_no_busier(add_links(quiet, intervals), add_links(busy, intervals))
}

// ## Upper bounds
// An interval's limit is the most that it can have carried, or none if it has no upper bound.

// Whether each total is the sum of the links' limits for that interval, or none if any has none.
pub spec fn limits_add_up(links: [List<Sample?>], totals: [Sample?]) -> Bool {
  (every link in links { link.size == totals.size }) and every i in 0..totals.size {
    if totals[i] is some(total) {
      (every link in links { link[i] is not none })
        and total.download == links.sum(link => link[i]?.download else 0)
        and total.upload == links.sum(link => link[i]?.upload else 0)
    } else {
      any link in links { link[i] is none }
    }
  }
}

pub fn add_limits(links: [List<Sample?>], intervals: Size) -> List<Sample?> {
  require every link in links { link.size == intervals }

  claim result.size == intervals and limits_add_up(links, result)

  List.filled_by(intervals, i => total_limit(links, i))
}

fn total_limit(links: [List<Sample?>], interval: Size) -> Sample? {
  var total = Sample { download: 0, upload: 0 }
  for link in links {
    limit = try link[interval]
    total.download += limit.download
    total.upload += limit.upload
  }

  total
}

// Whether `peak` is billable when each interval that has no limit counts as busier than any other,
// and so uses up a discard. It's none if there are too many of those to discard.
pub spec fn is_highest_billable(
  limits: [Sample?],
  directions: Directions,
  discarded: Int,
  peak: Rate?,
) -> Bool {
  spare = discarded - limits.count(limit => limit is none)
  if peak is some(rate) {
    is_billable(limits.filter_map(limit => limit), directions, spare, rate)
  } else {
    spare < 0
  }
}

pub fn highest_billable(limits: [Sample?], directions: Directions, discarded: Size) -> Rate? {
  require discarded < limits.size

  claim is_highest_billable(limits, directions, discarded, result)

  spare = try Size.of(discarded - limits.count(limit => limit is none))
  billable(limits.filter_map(limit => limit), directions, spare)
}

pub spec fn is_within_limits(traffic: [Sample], limits: [Sample?]) -> Bool {
  traffic.size == limits.size and every i in 0..traffic.size {
    if limits[i] is some(limit) {
      traffic[i].download <= limit.download and traffic[i].upload <= limit.upload
    }
  }
}

// However busy the intervals that have no limit were, they can't raise the peak above this.
pub proof fn no_peak_is_above_the_highest(
  traffic: [Sample],
  limits: [Sample?],
  directions: Directions,
  discarded: Size,
) {
  require is_within_limits(traffic, limits), discarded < traffic.size

  claim if highest_billable(limits, directions, discarded) is some(highest) {
    billable(traffic, directions, discarded) <= highest
  }

  if highest_billable(limits, directions, discarded) is some(highest) {
    peak = billable(traffic, directions, discarded)
    if peak > highest {
      limits_reach_no_less(traffic, limits, directions, peak, highest + 1)
    }
  }
}

proof fn limits_reach_no_less(
  traffic: [Sample],
  limits: [Sample?],
  directions: Directions,
  rate: Int,
  lower_rate: Int,
) {
  require is_within_limits(traffic, limits), lower_rate <= rate

  decreases traffic.size + Int(directions is :busier_peak)

  claim times_reached(traffic, directions, rate)
    <= times_reached(limits.filter_map(limit => limit), directions, lower_rate)
      + limits.count(limit => limit is none)

  if directions is :busier_peak {
    limits_reach_no_less(traffic, limits, :download, rate, lower_rate)
    limits_reach_no_less(traffic, limits, :upload, rate, lower_rate)
  } else if traffic.size > 0 {
    last = traffic.size - 1
    limits_reach_no_less(traffic[..last], limits[..last], directions, rate, lower_rate)
  }
}

pub proof fn links_within_limits_add_up_to_no_more(
  traffic: [List<Sample>],
  limits: [List<Sample?>],
  intervals: Size,
) {
  require traffic.size == limits.size
  require every i in 0..traffic.size {
    traffic[i].size == intervals and is_within_limits(traffic[i], limits[i])
  }

  claim is_within_limits(add_links(traffic, intervals), add_limits(limits, intervals))
}
