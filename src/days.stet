// Both servers are asked for a day at a time, which keeps each response small.

// Cuts a stretch of time into pieces of 24 hours, of which the last may be shorter.
pub fn split(from: Moment, to: Moment) -> List<(Moment, Moment)> {
  claim result.is_empty() == (from >= to)
  claim if not result.is_empty() { result[0].0 == from and result[result.size - 1].1 == to }
  claim every i in 1..result.size { result[i - 1].1 == result[i].0 }
  claim every (start, end) in result { start < end <= start + 24h }

  var pieces = List<(Moment, Moment)>(), start = from
  while start < to {
    end = min(start + 24h, to)
    pieces.push((start, end))
    start = end
  }

  pieces
}

test "the pieces cover the whole stretch, and no more" {
  start = Moment.epoch()
  expect split(start, start + 25h) == [(start, start + 24h), (start + 24h, start + 25h)]
  expect split(start, start + 24h) == [(start, start + 24h)]
}
