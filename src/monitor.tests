import error

fn two_days(edit http: web.FakeHttp) -> List<Reading> {
  monitor = Monitor { api: web.Client { site: web.site("https://monitor.example") } }
  with Http = edit http {
    monitor.readings("edge1 te0/1&2", Moment.epoch(), Moment.epoch() + 48h)
  }
}

const no_readings = `{"readings": []}`

test "a port's readings are fetched by the day, and a failed poll is left out" {
  page = `
    {"readings": [
      {"time": "1970-01-02T00:00:00Z", "uptime_seconds": 9, "in_octets": null, "out_octets": 2},
      {"time": "1970-01-01T21:00:01.500001999-03:00", "uptime_seconds": 10,
       "in_octets": 18446744073709551615, "out_octets": 3}
    ]}
    `
  var http = web.FakeHttp { replies: [web.reply(200, no_readings), web.reply(200, page)] }
  expect two_days(edit http) == [
    Reading {
      at_us: 86_401_500_001,
      uptime_seconds: 10,
      in_octets: u64.max_value(),
      out_octets: 3,
    },
  ]
  expect http.sent[1].url
    == "https://monitor.example/readings?port=edge1%20te0%2F1%262&from=1970-01-02T00%3A00%3A00.000Z&to=1970-01-03T00%3A00%3A00.000Z"
}

test "a day that can't be fetched isn't taken for a day without readings" {
  bad = each(web.reply(404), web.reply(200, `{}`), web.reply(200, `{"readings": [`))
  var http = web.FakeHttp { replies: [web.reply(200, no_readings), bad] }
  expect two_days(edit http) fails error.Error { .. }
}

test "a figure that a poll leaves out isn't taken for zero" {
  page = `{"readings": [{"time": "1970-01-02T00:00:00Z", "uptime_seconds": 9, "in_octets": 1, "out_octets": 2}]}`
  partial = page.replace(each("uptime_seconds", "in_octets", "out_octets"), "other")
  var http = web.FakeHttp { replies: [web.reply(200, no_readings), web.reply(200, partial)] }
  expect two_days(edit http).is_empty()
}
