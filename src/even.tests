import ./counters { Bounds }

fn exactly(bits: Bits, from_us: Int, to_us: Int) -> Span {
  Span { from_us, to_us, bits: Bounds { low: bits, high: bits } }
}

test "what flowed up to each boundary is rounded down, and the last part gets the rest" {
  spans = [exactly(11, 0, 4_000_000)]
  expect List.filled_by(4, second => rate(spans, second * 1_000_000, 1)) == [2, 3, 3, 3]
}

test "an interval's parts are added before its rate is rounded down" {
  spans = [
    exactly(40, -3_000_000, 1_000_000),
    exactly(7, 1_000_000, 2_000_000),
    exactly(18, 2_000_000, 6_000_000),
  ]
  expect rate(spans, 0, 3) == (10 + 7 + 4) / 3
  expect rate(spans, 0, 4) == (10 + 7 + 9) / 4
}

test "an interval has no rate if a microsecond of it isn't covered" {
  (head, gap, tail) = (each(0, 1), each(0, 1), each(0, 1))
  spans = [exactly(8, head, 400_000), exactly(8, 400_000 + gap, 1_000_000 - tail)]
  expect (rate(spans, 0, 1) is none) == (head + gap + tail > 0)
  expect rate([], 0, 1) is none
}

test "a whole 64-bit counter can be spread over four days" {
  bits = i128(u64.max_value()) * 8
  expect rate([exactly(bits, 0, 345_600_000_000)], 172_800_000, 86_400) == bits / 4 / 86_400
}
