const sample = `
  {
    "account": "vila",
    "directions": "busier_peak",
    "discard": {"percent_rounded_down": 5},
    "price": {"per_mbps": 2.50},
    "links": [
      {"port": "a", "circuit": "A", "capacity_mbps": 1000, "counter_bits": 64},
      {"port": "b", "circuit": "B", "capacity_mbps": 100, "counter_bits": 32}
    ]
  }
  `

fn period_of(terms: Contract, month: Str) -> Period {
  terms.period(time.YearMonth.parse(month) else panic("that's a month"))
}

fn standard() -> Contract { json.decode<Contract>(sample) }

test "a month runs between midnights in São Paulo" {
  period = period_of(standard(), "2026-12")
  expect "{period.start} {period.end()}" == "2026-12-01T03:00:00.000Z 2027-01-01T03:00:00.000Z"
  expect period.intervals == 8928
  expect period_of(standard(), "2028-02").intervals == 29 * 288
}

test "a month runs between midnights in the contract's own time zone" {
  period = period_of(Contract { ..standard(), time_zone: "America/Manaus" }, "2026-12")
  expect "{period.start} {period.end()}" == "2026-12-01T04:00:00.000Z 2027-01-01T04:00:00.000Z"
}

test "a month in which the clocks went forward is an hour short" {
  expect period_of(standard(), "2018-11").intervals == 30 * 288 - 12
}

test "the number of samples to discard is exact" {
  expect period_of(standard(), "2026-11").discarded == 432
  expect period_of(standard(), "2026-12").discarded == 446
  expect Discard.percent_rounded_up(5).count(8640) == 432
  expect Discard.percent_rounded_up(5).count(8928) == 447
  expect Discard.percent_rounded_down(2.5).count(8928) == 223
  expect Discard.samples(400).count(8928) == 400
}

test "terms that don't fit the month are refused" {
  terms = standard()
  expect period_of(Contract { ..terms, time_zone: "Brasil" }, "2026-12") fails :unknown_zone
  expect period_of(Contract { ..terms, interval_seconds: 7 }, "2026-12") fails :uneven_intervals
  expect period_of(Contract { ..terms, discard: :samples(8928) }, "2026-12") fails :nothing_left
  expect period_of(terms, "9999-12") fails :last_month
}

test "a link can't be counted twice" {
  repeated = each(sample.replace(`"b"`, `"a"`), sample.replace(`"B"`, `"A"`))
  expect json.decode<Contract>(repeated) fails json.Error { path: "links", .. }
}
