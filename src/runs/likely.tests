// The likely bill and the averages that --estimate adds to the report.
import server/scenarios { CommandResult, checkpoint, run_command }
import /src/main { check, serve }
import ./fakes { FakeLink, Month, december, february, hour, sample, steady }
import ./output {
  borrowing_warning, has_bills, is_likely, is_refused_as_unmeasured, is_refused_for_capacity,
  samples_warning, says, warns_of_borrowing,
}

with scenarios

test "--estimate takes a percentage" {
  for options in ["--estimate 100.01", "--estimate", "--estimate -1", "--estimate 2.001"] {
    run = check(december([steady()]), options)
    expect run.exit_code == 2 and run.stdout == ""
  }

  for options in ["--estimate 0", "--estimate 100"] {
    run = check(december([steady()]), options)
    expect run.exit_code == 0 and is_likely(run, 200)
  }
}

test "an estimate downloads nothing more" {
  serve(february(), () => {
    since = checkpoint()
    expect run_command("terms.json 2027-02").exit_code == 0
    plain = since.outgoing_calls("GET")
    later = checkpoint()
    expect says(run_command("terms.json 2027-02 --estimate 2"), "Likely 70.000000 R$ 700.00 ")
    expect later.outgoing_calls("GET").map(call => call.text).sorted()
      == plain.map(call => call.text).sorted()
  })
}

// ## Querying the invoice

// The range is R$ 0.00 to R$ 400.00, and the carrier counts 10% too much.
fn overcounted() -> FakeLink { steady(polled_at: 12).billed_at(220_000_000) }

test "a carrier that counts 10% too much is worth querying" {
  stdout = """
    Account vila, 2026-12, with times in America/Sao_Paulo
    31 intervals of 86400 s, less the busiest 1

                               Peak Mbps       Bill
    Lowest defensible           0.000000    R$ 0.00
    Highest defensible        400.000000  R$ 400.00
    Likely                    200.000000  R$ 200.00
    By the carrier's samples  220.000000  R$ 220.00
    Invoiced                              R$ 220.00

    No overcharge can be claimed: the invoice is within the defensible range.
    Worth querying: the invoice is R$ 20.00 above the likely bill, which is only an estimate.

    Averages
    Circuit  Direction  Intervals  Carrier Mbps    Our Mbps  Difference
    C0       download          31    220.000000  200.000000     +10.00%
    C0       upload            31      0.000000    0.000000         n/a

    Stretches missing from our counters: none

    Disagreements: none

    """
  expect check(december([overcounted()], "220.00"), "--estimate 2")
    == CommandResult { exit_code: 4, stdout }
}

test "an invoice is worth querying once it's more than the percentage above the likely bill" {
  within = "No overcharge can be claimed: the invoice is within the defensible range.\n"
  above = "above the likely bill, which is only an estimate.\n"
  (invoice, exit_code, verdict) = each(
    ("204.00", u8(0), "{within}"),
    ("204.01", 4, "{within}Worth querying: the invoice is R$ 4.01 {above}"),
    ("220.00", 4, "{within}Worth querying: the invoice is R$ 20.00 {above}"),
    (
      "400.01",
      1,
      "Overcharged by at least R$ 0.01, even with every missing interval at full capacity.\nWorth querying: the invoice is R$ 200.01 {above}",
    ),
  )
  run = check(december([overcounted()], invoice), "--estimate 2")
  expect run.exit_code == exit_code and run.stdout.contains("\n\n{verdict}\n")
}

test "nothing is queried without --estimate, and the tolerance plays no part in it" {
  plain = check(december([overcounted()], "220.00"))
  expect plain.exit_code == 0 and not says(plain, "Likely") and not says(plain, "Worth querying")

  tolerant = check(december([overcounted()], "220.00"), "--estimate 2 --tolerance 100")
  expect tolerant == check(december([overcounted()], "220.00"), "--estimate 2")
}

// ## Spreading and borrowing

test "the links' likely rates are added before any is discarded" {
  links = [steady(100, [(5, 400)], polled_at: 12), steady(100, [(6, 400)], polled_at: 12)]
  run = check(december(links), "--estimate 2")
  expect is_likely(run, 425)
  for circuit in ["C0", "C1"] {
    expect says(run, "{circuit} download 31 109.677419 109.677419 +0.00%")
  }

  expect is_likely(check(december(links, discarded: 2), "--estimate 2"), 275)
}

test "four days without a poll are spread, and five are borrowed" {
  var link = steady(except: [(10, 400)])
  link.lose_polls([hour(10), hour(11), hour(12)])
  four = check(december([link]), "--estimate 2")
  expect has_bills(four, 200, 500) and is_likely(four, 250) and not warns_of_borrowing(four)
  expect says(four, "p0 2026-12-09 00:00:00 2026-12-13 00:00:00 no readings")
  expect says(four, "C0 download 31 ")

  link.lose_polls([hour(13)])
  five = check(december([link]), "--estimate 2")
  expect is_likely(five, 200) and warns_of_borrowing(five)
  expect says(five, "p0 2026-12-09 00:00:00 2026-12-14 00:00:00 no readings")
  expect says(five, "C0 download 26 ")
}

fn restarted_twice() -> FakeLink {
  var link = FakeLink { ..steady(), restarts: [hour(5, 12), hour(15, 12)] }
  link.billed[hour(5)] = sample(700)
  link.billed[hour(15)] = sample(300)
  link
}

test "a day with a restart borrows the carrier's figure, up to the capacity" {
  for discarded, reais in [500, 300, 200] {
    run = check(december([restarted_twice()], discarded: discarded), "--estimate 2")
    expect is_likely(run, reais) and warns_of_borrowing(run) == (discarded < 2)
    expect says(run, "C0 download 29 200.000000 200.000000 +0.00%")
  }
}

test "a borrowed day with no sample is idle, and each link's warnings stay together" {
  var link = restarted_twice()
  link.billed[hour(15)] = none
  lacks = "Its row counts that time as idle.\n"
  run = check(december([link]), "--estimate 2")
  expect is_likely(run, 200)
  expect run.stdout.contains(
    "The carrier lacks 1 sample for C0. {lacks}{borrowing_warning("p0")}\n"
  )
  expect check(december([link, link]), "--estimate 2").stdout.contains(
    "C0. {lacks}{borrowing_warning("p0")}{samples_warning("C1")}\nThe carrier lacks 1 sample for C1. {lacks}{borrowing_warning("p1")}\n"
  )
}

test "a day with no upper bound borrows the carrier's whole figure" {
  links = [steady(100, [(5, 900), (15, 450)]), steady(100, [(5, 0), (15, 450)])]
  run = check(december(links, "900.00"), "--estimate 2")
  expect run.exit_code == 0 and is_likely(run, 900)
  expect says(run, "C0 download 30 ") and says(run, "C1 download 31 ")
  expect is_refused_for_capacity(
    check(december(links, "900.00", discarded: 0), "--estimate 2"),
    "p0",
  )
}

test "an unmeasured link is still refused, even if it could be spread" {
  polls = each(List<Int>(), fakes.polls_every(48))
  expect is_refused_as_unmeasured(
    check(december([FakeLink { ..steady(), polls }], "450.00"), "--estimate 2"),
    "p0",
  )
}

test "counters that could have gone all the way round aren't spread" {
  run = check(
    december([FakeLink { ..steady().billed_at(220_000_000), counter_bits: 32 }], "220.00"),
    "--estimate 2",
  )
  expect run.exit_code == 0 and is_likely(run, 220) and warns_of_borrowing(run)
  expect says(run, "C0 download 0 n/a n/a n/a C0 upload 0 n/a n/a n/a")
}

test "32-bit counters that are polled often enough are spread" {
  link = FakeLink {
    ..steady(),
    capacity_mbps: 1,
    counter_bits: 32,
    downloads: fakes.each_hour_at(600_000),
    polls: fakes.polls_every(6),
  }

  run = check(december([link], "0.60"), "--estimate 2")
  expect run.exit_code == 0
    and says(run, "Likely 0.600000 R$ 0.60 ")
    and not warns_of_borrowing(run)
  expect says(run, "C0 download 31 ")
}

test "a burst is shared between the days that its gap overlaps" {
  var link = steady(0, polled_at: 8).billed_at(0)
  link.downloads[hour(5, 9)] = 1_000_000_000
  run = check(december([link], "0.00", discarded: 0), "--estimate 2")
  expect says(run, "Likely 0.061728 R$ 0.06 ")
  expect says(run, "C0 download 31 0.000000 0.002986 -100.00%")
}

// ## The averages

test "swapped directions leave their sum alone, but show in the averages" {
  link = FakeLink { ..steady(), uploads: fakes.each_hour_at(20_000_000) }
  swapped = december([link.billed_at(20_000_000, 200_000_000)], "220.00")
  run = check(Month { ..swapped, directions: "sum" }, "--estimate 2")
  expect run.exit_code == 0 and is_likely(run, 220)
  expect says(run, "C0 download 31 20.000000 200.000000 -90.00%")
  expect says(run, "C0 upload 31 200.000000 20.000000 +900.00%")
}

test "a difference is rounded away from zero, and is never minus nothing" {
  (bps, row) = each(
    (199_990_000, "199.990000 200.000000 -0.01%"),
    (199_999_000, "199.999000 200.000000 +0.00%"),
  )
  expect says(check(december([steady().billed_at(bps)]), "--estimate 2"), "C0 download 31 {row}")
}
