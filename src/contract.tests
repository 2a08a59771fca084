const sample = `
  {
    "account": "vila",
    "directions": "busier_peak",
    "discard": {"percent_rounded_down": 5},
    "price": {"per_mbps": 2.50},
    "links": [
      {"port": "a", "circuit": "A", "capacity_mbps": 1000, "counter_bits": 64},
      {"port": "b", "circuit": "B", "capacity_mbps": 100, "counter_bits": 32}
    ]
  }
  `

fn period_of(terms: Contract, month: Str) -> Period {
  terms.period(time.YearMonth.parse(month) else panic("that's a month"))
}

fn standard() -> Contract { json.decode<Contract>(sample) }

test "a month runs between midnights in São Paulo" {
  period = period_of(standard(), "2026-12")
  expect "{period.start} {period.end()}" == "2026-12-01T03:00:00.000Z 2027-01-01T03:00:00.000Z"
  expect period.intervals == 8928
  expect period_of(standard(), "2028-02").intervals == 29 * 288
}

test "a month runs between midnights in the contract's own time zone" {
  period = period_of(Contract { ..standard(), time_zone: "America/Manaus" }, "2026-12")
  expect "{period.start} {period.end()}" == "2026-12-01T04:00:00.000Z 2027-01-01T04:00:00.000Z"
}

test "a month in which the clocks went forward is an hour short" {
  expect period_of(standard(), "2018-11").intervals == 30 * 288 - 12
}

test "the number of samples to discard is exact" {
  expect period_of(standard(), "2026-11").discarded == 432
  expect period_of(standard(), "2026-12").discarded == 446
  expect Discard.percent_rounded_up(5).count(8640) == 432
  expect Discard.percent_rounded_up(5).count(8928) == 447
  expect Discard.percent_rounded_down(2.5).count(8928) == 223
  expect Discard.samples(400).count(8928) == 400
}

test "terms that don't fit the month are refused" {
  terms = standard()
  expect period_of(Contract { ..terms, time_zone: "Brasil" }, "2026-12") fails :unknown_zone
  expect period_of(Contract { ..terms, interval_seconds: 7 }, "2026-12") fails :uneven_intervals
  expect period_of(Contract { ..terms, discard: :samples(8928) }, "2026-12") fails :nothing_left
  expect period_of(terms, "9999-12") fails :last_month
}

test "a link can't be counted twice" {
  repeated = each(sample.replace(`"b"`, `"a"`), sample.replace(`"B"`, `"A"`))
  expect json.decode<Contract>(repeated) fails json.Error { path: "links", .. }
}

// Gives each link the move with these fields, or none if there aren't any.
fn with_moves(first: Str, second: Str = "") -> Text {
  var terms: Text = sample
  for (circuit, fields) in [(`"A",`, first), (`"B",`, second)] {
    if not fields.is_empty() {
      terms = terms.replace(circuit, "{circuit} \"moved\": \{{fields}\},")
    }
  }

  terms
}

fn move_from(port: Str, at: Str = "2026-12-15T12:00:00-03:00") -> Text {
  "\"from_port\": \"{port}\", \"at\": \"{at}\""
}

test "a link may have a move" {
  links = json.decode<Contract>(with_moves(move_from("old"))).links
  move = links[0].moved else panic("the first link moved")
  expect move.from_port == "old" and "{move.at}" == "2026-12-15T15:00:00.000Z"
  expect links[0].meter() == Meter { capacity: 1000, counter_bits: 64, moved_us: move.at.micros() }
  expect links[1].moved is none
}

test "a move needs a port and an RFC 3339 time" {
  (fields, path) = each(
    (move_from(""), "links[0].moved.from_port"),
    (`"at": "2026-12-15T15:00:00Z"`, "links[0].moved.from_port"),
    (move_from("old", "2026-12-15"), "links[0].moved.at"),
    (move_from("old", "2026-12-15T12:00:00"), "links[0].moved.at"),
    (`"from_port": "old"`, "links[0].moved.at"),
  )
  expect json.decode<Contract>(with_moves(fields)) fails json.Error(e) and e.path == path
}

test "a port can't appear twice, whether it's old or new" {
  repeated = each(
    with_moves(move_from("a")),
    with_moves(move_from("b")),
    with_moves("", move_from("a")),
    with_moves(move_from("old"), move_from("old", "2020-01-01T00:00:00Z")),
  )
  expect json.decode<Contract>(repeated) fails json.Error { path: "links", .. }
}

test "a name of only spaces is blank, with or without a move" {
  blank = each(
    with_moves(move_from(" ")),
    with_moves(move_from("old")).replace(`"b"`, `" "`),
    sample.replace(`"b"`, `" "`),
  )
  expect json.decode<Contract>(blank) fails json.Error { path: "links", .. }
}
