fn download_only(rates: [Int]) -> List<Sample> {
  rates.map(rate => Sample { download: rate, upload: 0 })
}

test "links that peak at different times are added before the discard" {
  totals = add_links([download_only([90, 80, 10, 10]), download_only([10, 10, 70, 60])], 4)
  expect totals == download_only([100, 90, 80, 70])
  expect billable(totals, :download, 1) == 90  // The links' own peaks would add up to 140.
}

test "exactly the given number of samples is discarded, even among ties" {
  totals = download_only([7, 9, 1, 9, 9])
  expect [0, 1, 2, 3, 4].map(discarded => billable(totals, :download, discarded)) == [9, 9, 9, 7, 1]
}

test "each way of counting the directions has its own peak" {
  totals =
    [(90, 5), (50, 10), (20, 70), (30, 40)].map(((download, upload)) => Sample { download, upload })
  expect billable(totals, :download, 1) == 50
  expect billable(totals, :upload, 1) == 40
  expect billable(totals, :sum, 1) == 90
  expect billable(totals, :busier_interval, 1) == 70
  expect billable(totals, :busier_peak, 1) == 50
  expect billable(totals, :busier_peak, 3) == 20
}

test "the upload's peak is billed when it's the busier one" {
  totals = [Sample { download: 90, upload: 30 }, Sample { download: 10, upload: 40 }]
  expect billable(totals, :busier_peak, 1) == 30
}

test "an interval is unbounded once, however many links it's unbounded for" {
  some_limit: Sample? = Sample { download: 10, upload: 1 }
  totals = add_limits([[none, none, some_limit], [none, some_limit, some_limit]], 3)
  expect totals == [none, none, Sample { download: 20, upload: 2 }]
}

test "an unbounded interval is busier than any other, in both directions" {
  huge = Sample { download: 1 << 100, upload: 1 << 100 }
  limits: List<Sample?> = [Sample { download: 7, upload: 7 }, none, huge, none]
  directions = each(Directions.all)
  ways = if directions is :sum { 2 } else { 1 }
  expect highest_billable(limits, directions, each(0, 1)) is none
  expect highest_billable(limits, directions, 2) == huge.download * ways
  expect highest_billable(limits, directions, 3) == 7 * ways
}
