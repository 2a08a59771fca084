// The fake monitor and carrier that the whole-run tests share. A test describes a Month, and
// `check` in main.tests runs the real main on it.
import time
import server/scenarios { FakeResponse, PeerRequest, Peers }
import /src/peak { Sample }

// ## Time

// Times count hours from the midnight that begins day 0, which is the day before the month.
pub table Calendar | month: Str | day_0: Str             | days: Int | interval_hours: Int {
  december         | "2026-12"  | "2026-11-30T03:00:00Z" | 31        | 24
  february         | "2027-02"  | "2027-01-31T03:00:00Z" | 28        | 6
}

const hours = 33 * 24

pub fn hour(day: Int, of_day: Int = 0) -> Int { day * 24 + of_day }

pub fn Calendar.moment(self, at: Int) -> Moment {
  (time.parse(@day_0) else panic("that's a time")) + 1h * at
}

pub fn december_days() -> List<Int> { List.filled_by(31, i => i + 1) }

// ## Links

// What a link carried, and what the two sides saw of it. Each map and list of times has hours.
pub data FakeLink {
  capacity_mbps: Int = 500,
  counter_bits: Int = 64,
  downloads: List<Int>,  // the octets in each hour, which flow evenly
  uploads: List<Int>,
  polls: List<Int>,
  slow: Map<Int, Duration> = Map(),  // has the figures of that much later, but keeps its time
  late: Map<Int, Duration> = Map(),  // is taken that much later, and its time says so
  restarts: List<Int> = [],
  clears: List<Int> = [],             // in_octets alone goes back to zero
  billed: Map<Int, Sample?> = Map(),  // the carrier's false or missing samples, by their start
  moved_at: Text? = none,             // when the contract says that p0 moved from old0, and so on
}

pub fn octets_an_hour(mbps: Int) -> Int { mbps * 450_000_000 }

pub fn each_hour_at(bps: Int) -> List<Int> { List.filled(hours, bps * 450) }

pub fn polls_every(period: Int, from: Int = 0) -> List<Int> {
  List.filled_by((hours - from).ceil_div(period), i => from + i * period)
}

pub fn sample(download_mbps: Int, upload_mbps: Int = 0) -> Sample {
  Sample { download: download_mbps * 1_000_000, upload: upload_mbps * 1_000_000 }
}

// A link that's polled once a day. It downloads `mbps`, except on the days that are listed with a
// rate of their own, and uploads nothing.
pub fn steady(mbps: Int = 200, except: [(Int, Int)] = [], polled_at: Int = 0) -> FakeLink {
  var downloads = each_hour_at(mbps * 1_000_000)
  for (day, rate) in except {
    downloads[hour(day)..hour(day + 1)].fill(octets_an_hour(rate))
  }

  FakeLink { downloads, uploads: each_hour_at(0), polls: polls_every(24, polled_at) }
}

// Has the carrier give these figures every day.
pub fn FakeLink.billed_at(self, download_bps: Int, upload_bps: Int = 0) -> FakeLink {
  var link = copy self
  for day in december_days() {
    link.billed[hour(day)] = Sample { download: download_bps, upload: upload_bps }
  }

  link
}

pub fn FakeLink.carriers_sample(self, from: Int, to: Int) -> Sample? {
  if @billed.get(from) is some(untrue) { return untrue }
  seconds = (to - from) * 3600
  Sample {
    download: @downloads[from..to].sum() * 8 / seconds,
    upload: @uploads[from..to].sum() * 8 / seconds,
  }
}

// Loses the polls at these hours.
pub fn FakeLink.lose_polls(edit self, lost: [Int]) { @polls.retain(at => not lost.has(at)) }

// ## Months

pub table Download | route: Str {
  readings         | "readings"
  samples          | "samples"
  invoice          | "invoices"
}

pub type Body =
  | usual
  | with_fields(Text)  // these come before the usual ones
  | replacing(Text, Text)
  | padded_to(Size)  // with spaces, to this many bytes
  | just(Text)

fn Body.text(self, usual: Str) -> Text {
  match self {
    :usual => usual
    :with_fields(fields) => "\{{fields}{usual[1..]}"
    :replacing(from, to) => usual.replace(from, to)
    :padded_to(size) => usual + " ".repeat(size - usual.size)
    :just(text) => text
  }
}

// The answer to the call that comes after `calls_before` others of its kind.
pub data OddResponse {
  download: Download,
  calls_before: Int = 0,
  status: Int = 200,
  body: Body = :usual,
}

pub type Discard = samples(Size) | five_percent

// All that a run depends on. The first link has the port p0 and the circuit C0, and so on.
pub data Month {
  calendar: Calendar,
  links: List<FakeLink>,
  invoice: Text,
  discard: Discard,
  directions: Text = "download",
  reais_a_mbps: Int = 1,
  ports: Map<Text, FakeLink> = Map(),  // those whose readings aren't simply their link's
  unknown_port: Text? = none,          // the monitor answers 404 for it
  sends_all: Bool = false,             // the monitor ignores the times that it's asked for
  odd: OddResponse? = none,
}

// December 2026, whose intervals are whole days, at R$ 1 a Mbps.
pub fn december(links: List<FakeLink>, invoice: Str = "200.00", discarded: Size = 1) -> Month {
  Month { calendar: :december, links, invoice, discard: :samples(discarded) }
}

// A link of 100 Mbps that downloads 10, except for six hours of each day.
fn peaking(mbps: Int, from: Int) -> FakeLink {
  downloads =
    List.filled_by(hours, at => octets_an_hour(if from <= at % 24 < from + 6 { mbps } else { 10 }))
  FakeLink { capacity_mbps: 100, downloads, uploads: each_hour_at(0), polls: polls_every(6) }
}

// February 2027 has 112 intervals of six hours, of which 5 are discarded, at R$ 10 a Mbps. p0 peaks
// every evening and p1 every morning, so together they only reach 70 Mbps.
pub fn february(invoice: Str = "700.00") -> Month {
  links: List<FakeLink> = [peaking(60, from: 18), peaking(50, from: 6)]
  Month { calendar: :february, links, invoice, discard: :five_percent, reais_a_mbps: 10 }
}

// The link's fiber goes to another port of the same router at this hour. Both ports are polled all
// month, and download these Mbps while they don't have the link.
pub fn Month.replug(edit self, number: Int, at: Int, old_mbps: Int, new_mbps: Int) {
  var old_port = copy @links[number], new_port = copy @links[number]
  old_port.downloads[at..].fill(octets_an_hour(old_mbps))
  old_port.uploads[at..].fill(0)
  new_port.downloads[..at].fill(octets_an_hour(new_mbps))
  new_port.uploads[..at].fill(0)
  @ports["old{number}"] = old_port
  @ports["p{number}"] = new_port
  @links[number].moved_at = "{@calendar.moment(at)}"
}

pub fn Month.command_line(self, options: Str = "") -> Text {
  "terms.json {@calendar.month} {options}".trim()
}

fn link_terms(link: FakeLink, number: Int) -> Text {
  move =
    link.moved_at.map(at => ", \"moved\": \{\"from_port\": \"old{number}\", \"at\": \"{at}\"\}")
  "\{\"port\": \"p{number}\", \"circuit\": \"C{number}\", \"capacity_mbps\": {link.capacity_mbps}, \"counter_bits\": {link.counter_bits}{move else ""}\}"
}

pub fn Month.contract(self) -> Text {
  links = List.filled_by(@links.size, i => link_terms(@links[i], i))
  discard: Text = match @discard {
    :samples(count) => "\"samples\": {count}"
    :five_percent => `"percent_rounded_down": 5`
  }

  """
    \{"account": "vila", "interval_seconds": {@calendar.interval_hours * 3600},
     "directions": "{@directions}", "discard": \{{discard}\},
     "price": \{"per_mbps": {@reais_a_mbps}\}, "links": [{links.join(",")}]\}
    """
}

// ## The servers

fn counted(octets: [Int], since: Int, until: Duration) -> i128 {
  last = until / 1h
  octets[since..last].sum() + i128(octets[last]) * (until - 1h * last).micros() / 3_600_000_000
}

fn FakeLink.taken_after(self, poll: Int) -> Duration { 1h * poll + (@late.get(poll) else 0s) }

fn FakeLink.reading(self, poll: Int, day_0: Moment) -> Text {
  restart = @restarts.filter(restarted => restarted <= poll).max()
  since = restart else 0
  cleared = max(since, @clears.filter(clear => clear <= poll).max() else 0)
  until = @taken_after(poll) + (@slow.get(poll) else 0s)
  uptime = until.seconds() - since * 3600 + if restart is none { 1_000_000 } else { 0 }
  lap = i128(1) << @counter_bits
  (down, up) = (counted(@downloads, cleared, until) % lap, counted(@uploads, since, until) % lap)
  "\{\"time\": \"{day_0 + @taken_after(poll)}\", \"uptime_seconds\": {uptime}, \"in_octets\": {down}, \"out_octets\": {up}\}"
}

fn asked_time(request: PeerRequest, field: Str) -> Moment {
  time.parse(request.query.get(field) else "") else panic("the call has both of its times")
}

fn Month.link_named(self, name: Str) -> read FakeLink {
  @links[name[1..].to_int() else panic("a port or a circuit ends with its link's number")]
}

fn Month.readings(self, request: PeerRequest) -> Text? {
  name = request.query.get("port") else panic("there's a port")
  if @unknown_port == name { return none }

  port = @ports.get(name) else @link_named(name)
  (day_0, from, to) = (@calendar.moment(0), asked_time(request, "from"), asked_time(request, "to"))
  sent = port.polls
    .filter(poll => @sends_all or from <= day_0 + port.taken_after(poll) < to)
    .map(poll => port.reading(poll, day_0))
  "\{\"readings\": [{sent.join(",")}]\}"
}

fn Month.samples(self, request: PeerRequest) -> Text {
  link = @link_named(request.query.get("circuit") else panic("there's a circuit"))
  (day_0, from, to) = (@calendar.moment(0), asked_time(request, "from"), asked_time(request, "to"))
  var sent = List<Text>()
  for at in hour(1)..hour(@calendar.days + 1) by @calendar.interval_hours {
    start = day_0 + 1h * at
    if from <= start < to and link.carriers_sample(at, at + @calendar.interval_hours) is some(it) {
      sent.push(
        "\{\"start\": \"{start}\", \"download_bps\": {it.download}, \"upload_bps\": {it.upload}\}"
      )
    }
  }

  "\{\"samples\": [{sent.join(",")}]\}"
}

pub shared type Servers { pub month: Month = december([]) }

pub Servers is Peers {
  fn respond(edit self, request: PeerRequest) -> FakeResponse {
    // Each token goes to its own server, and no other.
    expect request.header("authorization") == "Bearer placeholder-{request.peer}"

    body = match request.route {
      ["GET", "readings"] => @month.readings(request) else return FakeResponse { status: 404 }
      ["GET", "samples"] => @month.samples(request)
      ["GET", "invoices"] => "\{\"traffic_charge\": {@month.invoice}\}"
      else => return FakeResponse { status: 404 }
    }

    if edit @month.odd is some(odd) and request.route[1] == odd.download.route {
      odd.calls_before -= 1
      if odd.calls_before == -1 {
        return FakeResponse { status: odd.status, body: odd.body.text(body) }
      }
    }

    FakeResponse { body }
  }
}
