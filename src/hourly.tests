// A fake monitor and carrier for December 2026, like those in december.tests. Here the traffic,
// polls and restarts go by the hour, and a link has both directions and any kind of counters.
import time
import server/scenarios { FakeResponse, PeerRequest, Peers }
import ./december { is_asked_for }
import ./peak { Sample }

// Hours count from the midnight that begins November 30th, which is day 0, to the end of January
// 1st. `downloads` and `uploads` have each hour's octets. `billed` has the days for which the
// carrier's sample is false or missing. With `moved_at`, the contract says that link 0 moved from
// old0, and so on. A poll in `slow` keeps its time, but has the uptime and counters of that much
// later, or earlier if it's negative. One in `late` is taken that much later, and its time says so.
// At the hours in `clears`, in_octets alone goes back to zero.
pub data HourlyLink {
  capacity_mbps: Int = 500,
  counter_bits: Int = 64,
  downloads: List<Int>,
  uploads: List<Int>,
  polls: List<Int>,
  slow: Map<Int, Duration> = Map(),
  late: Map<Int, Duration> = Map(),
  restarts: List<Int> = [],
  clears: List<Int> = [],
  billed: Map<Int, Sample?> = Map(),
  moved_at: Text? = none,
}

pub const hours = 33 * 24

pub fn hour(day: Int, of_day: Int = 0) -> Int { day * 24 + of_day }

pub fn moment(at: Int) -> Moment {
  (time.parse("2026-11-30T03:00:00Z") else panic("that's a time")) + 1h * at
}

pub fn each_hour_at(bps: Int) -> List<Int> { List.filled(hours, bps * 450) }

pub fn each_day_at(of_day: Int) -> List<Int> { List.filled_by(33, day => hour(day, of_day)) }

// A link that downloads `mbps`, except on the days that are listed with a rate of their own.
pub fn steady(mbps: Int = 200, except: [(Int, Int)] = [], polled_at: Int = 0) -> HourlyLink {
  var downloads = each_hour_at(mbps * 1_000_000)
  for (day, rate) in except { downloads[hour(day)..hour(day + 1)].fill(rate * 450_000_000) }
  HourlyLink { downloads, uploads: each_hour_at(0), polls: each_day_at(polled_at) }
}

// Has the carrier give these figures every day.
pub fn HourlyLink.billed_at(self, download_bps: Int, upload_bps: Int = 0) -> HourlyLink {
  var link = copy self
  for day in 1..=31 {
    link.billed[day] = Sample { download: download_bps, upload: upload_bps }
  }

  link
}

pub fn HourlyLink.sample(self, day: Int) -> Sample? {
  if @billed.get(day) is some(untrue) { return untrue }
  Sample {
    download: @downloads[hour(day)..hour(day + 1)].sum() * 8 / 86_400,
    upload: @uploads[hour(day)..hour(day + 1)].sum() * 8 / 86_400,
  }
}

// The traffic within each hour is even.
fn counted(octets: [Int], since: Int, until: Duration) -> i128 {
  last = until / 1h
  octets[since..last].sum() + i128(octets[last]) * (until - 1h * last).micros() / 3_600_000_000
}

fn HourlyLink.time_of(self, poll: Int) -> Moment { moment(poll) + (@late.get(poll) else 0s) }

fn HourlyLink.readings(self, request: PeerRequest, sends_all: Bool) -> Text {
  sent = @polls.filter(at => sends_all or is_asked_for(request, @time_of(at))).map(at => {
    restart = @restarts.filter(restarted => restarted <= at).max()
    since = restart else 0
    cleared = max(since, @clears.filter(clear => clear <= at).max() else 0)
    until = @time_of(at) - moment(0) + (@slow.get(at) else 0s)
    uptime = until.seconds() - since * 3600 + if restart is none { 1_000_000 } else { 0 }
    lap = i128(1) << @counter_bits
    (down, up) = (counted(@downloads, cleared, until) % lap, counted(@uploads, since, until) % lap)
    "\{\"time\": \"{@time_of(at)}\", \"uptime_seconds\": {uptime}, \"in_octets\": {down}, \"out_octets\": {up}\}"
  })

  "\{\"readings\": [{sent.join(",")}]\}"
}

fn HourlyLink.samples(self, request: PeerRequest) -> Text {
  var sent = List<Text>()
  for day in 1..=31 {
    start = moment(hour(day))
    if is_asked_for(request, start) and @sample(day) is some(sample) {
      sent.push(
        "\{\"start\": \"{start}\", \"download_bps\": {sample.download}, \"upload_bps\": {sample.upload}\}"
      )
    }
  }

  "\{\"samples\": [{sent.join(",")}]\}"
}

fn HourlyLink.move_field(self, number: Int) -> Text {
  at = @moved_at else return ""
  ", \"moved\": \{\"from_port\": \"old{number}\", \"at\": \"{at}\"\}"
}

pub fn contract(links: [HourlyLink], discarded: Size, directions: Str) -> Text {
  listed = List.filled_by(
    links.size,
    i => "\{\"port\": \"p{i}\", \"circuit\": \"C{i}\", \"capacity_mbps\": {links[i].capacity_mbps}, \"counter_bits\": {links[i].counter_bits}{links[i].move_field(i)}\}",
  )
  """
    \{"account": "vila", "interval_seconds": 86400, "directions": "{directions}",
     "discard": \{"samples": {discarded}\}, "price": \{"per_mbps": 1\}, "links": [{listed.join(",")}]\}
    """
}

// The ports whose readings aren't simply their link's. The monitor doesn't know one that's none.
pub type Ports = Map<Text, HourlyLink?>

// With `sends_all`, the monitor ignores the times that it's asked for.
pub shared type Hourly {
  pub links: List<HourlyLink>,
  pub charge: Text,
  pub ports: Ports = Map(),
  pub sends_all: Bool = false,
}

pub Hourly is Peers {
  fn respond(edit self, request: PeerRequest) -> FakeResponse {
    FakeResponse {
      body: match request.route {
        ["GET", "readings"] => {
          name = request.query.get("port") else panic("there's a port")
          port = match @ports.get(name) {
            some(known) => known else return FakeResponse { status: 404 }
            none => @links[december.link_number(request, "port")]
          }

          port.readings(request, @sends_all)
        }
        ["GET", "samples"] => @links[december.link_number(request, "circuit")].samples(request)
        ["GET", "invoices"] => "\{\"traffic_charge\": {@charge}\}"
        else => return FakeResponse { status: 404 }
      },
    }
  }
}
