fn sample(download: Rate, upload: Rate) -> Sample { Sample { download, upload } }

test "only intervals with both figures count, and the means are rounded down" {
  theirs: List<Sample?> = [sample(10, 1), none, sample(99, 99), sample(13, 2)]
  spread: List<Sample?> = [sample(20, 5), sample(99, 99), none, sample(21, 8)]
  expect of(theirs, spread)
    == Averages { intervals: 2, means: Means { carrier: sample(11, 1), ours: sample(20, 6) } }
  expect of(theirs[1..3], spread[1..3]) == Averages { intervals: 0, means: none }
}

test difference {
  220, 200         => 1000
  0, 200           => -10_000
  200_010, 200_000 => 1
  200_009, 200_000 => 0
  199_991, 200_000 => 0
  199_990, 200_000 => -1
  0, 0             => none
  7, 0             => none
}
