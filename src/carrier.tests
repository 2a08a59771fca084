fn portal() -> Carrier {
  Carrier { api: web.Client { site: web.site("https://carrier.example") } }
}

// Fetches the first ten minutes of 1970, from a carrier that has these times and downloads.
fn fetched(sent: [(Str, u64)]) -> List<Sample?> {
  samples = sent.map(
    ((at, bps)) => "\{\"start\": \"1970-01-01T{at}Z\", \"download_bps\": {bps}, \"upload_bps\": 1\}"
  )
  period = Period { start: Moment.epoch(), interval_seconds: 300, intervals: 2, discarded: 0 }
  with Http = web.FakeHttp { replies: [web.reply(200, "\{\"samples\": [{samples.join(",")}]\}")] } {
    portal().samples("A", period)
  }
}

test "a sample goes in its own interval, once" {
  expect fetched([("00:10:00", 9), ("00:05:00", 7), ("00:05:00", 7)])
    == [none, Sample { download: 7, upload: 1 }]
}

test "a sample from before the month is ignored, and one at its very start isn't" {
  before = Billed { start: Moment.epoch() - 5m, download_bps: 9, upload_bps: 9 }
  period = Period { start: Moment.epoch(), interval_seconds: 300, intervals: 2, discarded: 0 }
  var samples = List<Sample?>.filled(2, none)
  place(edit samples, before, period)
  place(edit samples, Billed { start: period.start, download_bps: 7, upload_bps: 1 }, period)
  expect samples == [Sample { download: 7, upload: 1 }, none]
}

test "a sample that's off the intervals, or contradicts another, is refused" {
  expect fetched([("00:02:00", 7)]) fails error.Error { .. }
  expect fetched([("00:05:00", 7), ("00:05:00", 8)]) fails error.Error { .. }
}

test "an invoice is read to the centavo" {
  var http = web.FakeHttp { replies: [web.reply(200, `{"traffic_charge": 1234.5, "due": "soon"}`)] }
  with Http = edit http {
    expect portal().invoiced("vila", time.YearMonth { year: 2026, month: 12 }) == 123_450
  }

  expect http.sent[0].url == "https://carrier.example/invoices?account=vila&month=2026-12"
}

test "a circuit's samples are asked for by the day, up to the period's very end" {
  period = Period { start: Moment.epoch(), interval_seconds: 300, intervals: 289, discarded: 0 }
  var http = web.FakeHttp { replies: List.filled(2, web.reply(200, `{"samples": []}`)) }
  with Http = edit http { _ = portal().samples("A/1", period) }

  expect http.sent.map(request => request.url) == [
    "https://carrier.example/samples?circuit=A%2F1&from=1970-01-01T00%3A00%3A00.000Z&to=1970-01-02T00%3A00%3A00.000Z",
    "https://carrier.example/samples?circuit=A%2F1&from=1970-01-02T00%3A00%3A00.000Z&to=1970-01-02T00%3A05%3A00.000Z",
  ]
}

test "a figure that the carrier leaves out isn't taken for zero" {
  body = each(
    `{}`,
    `{"error": "try later"}`,
    `{"samples": [{"start": "1970-01-01T00:00:00Z", "download_bps": 7}]}`,
    `{"samples": [{"start": "1970-01-01T00:00:00Z", "upload_bps": 7}]}`,
  )
  period = Period { start: Moment.epoch(), interval_seconds: 300, intervals: 2, discarded: 0 }
  with Http = web.FakeHttp { replies: List.filled(2, web.reply(200, body)) } {
    expect portal().samples("A", period) fails error.Error { .. }
    expect portal().invoiced("vila", time.YearMonth { year: 2026, month: 12 }) fails error.Error {
      ..,
    }
  }
}
