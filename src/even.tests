import ./counters { Bounds }

fn exactly(bits: Bits, from_ms: Int, to_ms: Int) -> Span {
  Span { from_ms, to_ms, bits: Bounds { low: bits, high: bits } }
}

test "what flowed up to each boundary is rounded down, and the last part gets the rest" {
  spans = [exactly(11, 0, 4000)]
  expect List.filled_by(4, second => rate(spans, second * 1000, 1)) == [2, 3, 3, 3]
}

test "an interval's parts are added before its rate is rounded down" {
  spans = [exactly(40, -3000, 1000), exactly(7, 1000, 2000), exactly(18, 2000, 6000)]
  expect rate(spans, 0, 3) == (10 + 7 + 4) / 3
  expect rate(spans, 0, 4) == (10 + 7 + 9) / 4
}

test "an interval has no rate if a millisecond of it isn't covered" {
  (head, gap, tail) = (each(0, 1), each(0, 1), each(0, 1))
  spans = [exactly(8, head, 400), exactly(8, 400 + gap, 1000 - tail)]
  expect (rate(spans, 0, 1) is none) == (head + gap + tail > 0)
  expect rate([], 0, 1) is none
}

test "a whole 64-bit counter can be spread over four days" {
  bits = i128(u64.max_value()) * 8
  expect rate([exactly(bits, 0, 345_600_000)], 172_800_000, 86_400) == bits / 4 / 86_400
}
