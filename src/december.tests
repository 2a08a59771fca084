// A fake monitor and carrier for December 2026, whose intervals are whole days. The links have
// ports p0, p1 and so on, and 64-bit counters. The contract gives each 500 Mbps, at R$ 1 a Mbps.
import time
import server/scenarios { FakeResponse, PeerRequest, Peers }

// Both lists go by half days, from the midnight that begins November 30th. `rates` has the
// download in Mbps, and upload is idle. `billed` has the days for which the carrier's sample isn't
// the truth. If the link has `moved`, it went from port o0 to p0 of the same router, and so on.
pub data DailyLink {
  rates: List<Int>,
  polls: List<Poll>,
  billed: Map<Int, Int> = Map(),
  moved: FakeMove? = none,
}

// `at` counts half days. A port downloads `other_mbps` while it doesn't have the link.
pub data FakeMove { at: Size, other_mbps: Int }

pub type Poll = answered | absent | restarted

// December 1st is day 1, so November 30th is day 0.
pub fn midnight(day: Int) -> Size { day * 2 }
pub fn noon(day: Int) -> Size { day * 2 + 1 }

fn moment(half_day: Int) -> Moment {
  (time.parse("2026-11-30T03:00:00Z") else panic("that's a time")) + 12h * half_day
}

// A link that's polled each midnight, including those at the month's two ends. It carries `mbps`,
// except on the days that are listed with a rate of their own.
pub fn carrying(mbps: Int, except: [(Int, Int)] = []) -> DailyLink {
  var link = DailyLink { rates: List.filled(65, mbps), polls: List.filled(65, :absent) }
  for day in 1..=32 { link.polls[midnight(day)] = :answered }
  for (day, rate) in except {
    link.rates[midnight(day)] = rate
    link.rates[noon(day)] = rate
  }

  link
}

fn DailyLink.move_field(self, number: Int) -> Text {
  move = @moved else return ""
  ", \"moved\": \{\"from_port\": \"o{number}\", \"at\": \"{moment(move.at)}\"\}"
}

pub fn contract(links: [DailyLink], discarded: Size) -> Text {
  listed = List.filled_by(
    links.size,
    i => "\{\"port\": \"p{i}\", \"circuit\": \"c{i}\", \"capacity_mbps\": 500, \"counter_bits\": 64{links[i].move_field(i)}\}",
  )
  """
    \{"account": "vila", "interval_seconds": 86400, "directions": "download",
     "discard": \{"samples": {discarded}\}, "price": \{"per_mbps": 1\}, "links": [{listed.join(",")}]\}
    """
}

pub fn is_asked_for(request: PeerRequest, at: Moment) -> Bool {
  from = time.parse(request.query.get("from") else "") else panic("from is a time")
  to = time.parse(request.query.get("to") else "") else panic("to is a time")
  from <= at < to
}

fn DailyLink.port_mbps(self, port: Str, half_day: Size) -> Int {
  if @moved is some(move) and port.starts_with("o") == (half_day >= move.at) {
    move.other_mbps
  } else {
    @rates[half_day]
  }
}

fn DailyLink.readings(self, request: PeerRequest) -> Text {
  port = request.query.get("port") else panic("there's a port")
  var sent = List<Text>(), octets = 5000, uptime = 1_000_000
  for at, poll in @polls {
    if poll is :restarted {
      octets = 0
      uptime = 60
    }

    if poll is not :absent and is_asked_for(request, moment(at)) {
      sent.push(
        "\{\"time\": \"{moment(at)}\", \"uptime_seconds\": {uptime}, \"in_octets\": {octets}, \"out_octets\": 0\}"
      )
    }

    octets += @port_mbps(port, at) * 125_000 * 43_200
    uptime += 43_200
  }

  "\{\"readings\": [{sent.join(",")}]\}"
}

fn DailyLink.samples(self, request: PeerRequest) -> Text {
  var sent = List<Text>()
  for day in 1..=31 {
    start = moment(midnight(day))
    if not is_asked_for(request, start) { continue }
    mbps = @billed.get(day) else (@rates[midnight(day)] + @rates[noon(day)]) / 2
    sent.push("\{\"start\": \"{start}\", \"download_bps\": {mbps * 1_000_000}, \"upload_bps\": 0\}")
  }

  "\{\"samples\": [{sent.join(",")}]\}"
}

pub fn link_number(request: PeerRequest, field: Str) -> Int {
  name = request.query.get(field) else panic("a link is named")
  name[1..].to_int() else panic("its name ends with its number")
}

pub shared type December { pub links: List<DailyLink>, pub charge: Text }

pub December is Peers {
  fn respond(edit self, request: PeerRequest) -> FakeResponse {
    FakeResponse {
      body: match request.route {
        ["GET", "readings"] => @links[link_number(request, "port")].readings(request)
        ["GET", "samples"] => @links[link_number(request, "circuit")].samples(request)
        ["GET", "invoices"] => "\{\"traffic_charge\": {@charge}\}"
        else => return FakeResponse { status: 404 }
      },
    }
  }
}
