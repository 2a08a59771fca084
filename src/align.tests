// A span of a 100 Mbps link, with its times in seconds and its average rate in Mbps.
fn span(from: Int, to: Int, mbps: Int) -> Span {
  bits: i128 = (to - from) * mbps * 1_000_000
  Span { from_us: from * 1_000_000, to_us: to * 1_000_000, bits: Bounds { low: bits, high: bits } }
}

// The bounds on the interval from 300 s to 600 s.
fn middle(spans: [Span]) -> Bounds { rate_bounds(spans, 100, 300_000_000, 300) }

fn mbps(low: Int, high: Int) -> Bounds { Bounds { low: low * 1_000_000, high: high * 1_000_000 } }

test "readings on the boundaries give the exact rate" {
  expect middle([span(0, 300, 90), span(300, 600, 40), span(600, 900, 90)]) == mbps(40, 40)
  expect middle([span(300, 400, 10), span(400, 500, 20), span(500, 600, 60)]) == mbps(30, 30)
}

test "late readings leave open which side of the boundary their traffic was on" {
  expect middle([span(3, 303, 40), span(303, 603, 40)]) == mbps(39, 41)
}

test "quiet neighbors narrow the bounds" {
  expect middle([span(150, 450, 10), span(450, 750, 0)]) == mbps(0, 10)
}

test "time that isn't measured may have been idle or full" {
  expect middle([]) == mbps(0, 100)
  expect middle([span(0, 300, 5), span(600, 900, 5)]) == mbps(0, 100)
  expect middle([span(300, 540, 50)]) == mbps(40, 60)
}

test "a rate that isn't whole is rounded outward" {
  bits = Bounds { low: 1000, high: 1000 }
  expect middle([Span { from_us: 300_000_000, to_us: 600_000_000, bits }])
    == Bounds { low: 3, high: 4 }
}

// Five seconds on a link of 3 Mbps, each of which is idle or full, and an interval of the middle
// three. A reading may or may not be taken at each second, and the stretch after it may be lost.
type Boundary = no_reading | measured | lost

// `traffic` has a bit for each second, which is set if that second was full.
fn bits_between(traffic: Int, from: Int, to: Int) -> i128 {
  var bits: i128 = 0
  for second in from..to { bits += ((traffic >> second) & 1) * 3_000_000 }
  bits
}

test "each bound is the rate of some traffic that the spans allow" {
  boundaries =
    [each(Boundary.measured, :lost)] + List.filled_by(4, _ => each(Boundary.all)) + [:lost]
  for truth in 0..32 {
    var spans = List<Span>(), from = 0
    for to in 1..=5 {
      if boundaries[to] is :no_reading { continue }
      bits = bits_between(truth, from, to)
      if boundaries[from] is :measured {
        spans.push(Span {
          from_us: from * 1_000_000,
          to_us: to * 1_000_000,
          bits: Bounds { low: bits, high: bits },
        })
      }

      from = to
    }

    var allowed = List<i128>()
    for traffic in 0..32 {
      if spans.all(
        it => bits_between(traffic, it.from_us / 1_000_000, it.to_us / 1_000_000) == it.bits.low
      ) {
        allowed.push(bits_between(traffic, 1, 4) / 3)
      }
    }

    found = rate_bounds(spans, 3, 1_000_000, 3)
    expect found.low == allowed.min() and found.high == allowed.max()
  }
}
