// Our counters put the download at 1000 to 2000, and the upload at 50, in each of three intervals.
fn disputed(theirs: [Sample?], tolerance: Percent = 0) -> List<Text> {
  bounds = TrafficBounds {
    low: List.filled(3, Sample { download: 1000, upload: 50 }),
    high: List.filled(3, Sample { download: 2000, upload: 50 }),
  }

  disagreements(bounds, theirs, tolerance)
    .map(it => "{it.interval} {it.direction.name} {it.carrier}")
}

fn sent(download: Rate, upload: Rate = 50) -> Sample? { Sample { download, upload } }

test "only a figure outside our bounds is disputed" {
  expect disputed([sent(1000), sent(1500), sent(2000)]).is_empty()
  expect disputed([sent(999), sent(1500), sent(2001)]) == ["0 download 999", "2 download 2001"]
}

test "each direction is compared, and a sample that's missing isn't" {
  expect disputed([none, sent(0, 51), sent(1000, 49)])
    == ["1 download 0", "1 upload 51", "2 upload 49"]
}

test "a tolerance widens the bounds on both sides" {
  expect disputed([sent(975), none, sent(2050)], 2.5).is_empty()
  expect disputed([sent(974), none, sent(2051)], 2.5) == ["0 download 974", "2 download 2051"]
}
