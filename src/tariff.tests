const burstable = Tariff {
  per_mbps: 2.5,
  commit_mbps: 500,
  burst_per_mbps: 4,
  round_up_to_mbps: none,
}

test "the commitment is paid even if it isn't used" {
  expect burstable.charge(each(0, 499_999_999, 500_000_000)) == 125_000
}

test "traffic above the commitment costs the burst price, or else the same" {
  expect burstable.charge(600_500_000) == 125_000 + 40_200
  expect Tariff { ..burstable, burst_per_mbps: none }.charge(600_500_000) == 150_125
}

test "the peak is rounded up to the contract's step" {
  stepped = Tariff { ..burstable, round_up_to_mbps: 10 }
  expect stepped.charge(600_000_000) == 125_000 + 40_000
  expect stepped.charge(600_000_001) == 125_000 + 44_000
}

test "half a centavo rounds up" {
  expect burstable.charge(500_001_249) == 125_000
  expect burstable.charge(500_001_250) == 125_001
}
