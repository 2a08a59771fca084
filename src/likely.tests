fn sample(download: Rate, upload: Rate) -> Sample { Sample { download, upload } }

test borrowed {
  sample(15, 35), sample(10, 30), sample(20, 40) => sample(15, 35)
  sample(9, 41), sample(10, 30), sample(20, 40)  => sample(10, 40)
  sample(21, 29), sample(10, 30), sample(20, 40) => sample(20, 30)
  sample(900, 29), sample(10, 30), none          => sample(900, 30)
  none, sample(0, 30), sample(20, 40)            => sample(0, 30)
}

test amount_to_query {
  20_400, 20_000, 2 => none
  20_401, 20_000, 2 => 401
  103, 101, 1.98    => 2
  103, 101, 1.99    => none
  20_000, 20_000, 0 => none
  19_000, 20_000, 0 => none
  0, 0, 0           => none
  1, 0, 100         => 1
}
