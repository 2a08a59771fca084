fn sample(download: Rate, upload: Rate) -> Sample { Sample { download, upload } }

test borrowed {
  sample(15, 35), sample(10, 30), sample(20, 40) => sample(15, 35)
  sample(9, 41), sample(10, 30), sample(20, 40)  => sample(10, 40)
  sample(21, 29), sample(10, 30), sample(20, 40) => sample(20, 30)
  sample(900, 29), sample(10, 30), none          => sample(900, 30)
  none, sample(0, 30), sample(20, 40)            => sample(0, 30)
}
