// The bills, the verdict and the disagreements, when both servers answer and no link is outrun.
import server/scenarios { CommandResult, run_command, write_file }
import /src/main { check, serve }
import /src/peak { Sample }
import ./drawn { Discarded }
import ./fakes { FakeLink, Month, december, december_days, february, hour, sample, steady }
import ./output { february_report, says, warnings }

with scenarios

test "an honest bill is confirmed to the centavo" {
  expect check(february()) == CommandResult { stdout: february_report }
}

test "a carrier that adds up each link's own peak has overcharged" {
  run = check(february("1100"))
  expect run.exit_code == 1 and run.stdout.contains("Overcharged by at least R$ 400.00,")
  expect run.stdout.contains("Disagreements: none")
}

test "the exit code changes at one centavo above the highest bill" {
  (invoice, exit_code, verdict) = each(
    ("699.99", u8(0), "No overcharge: the invoice is R$ 0.01 below"),
    ("700.00", 0, "No overcharge can be claimed"),
    ("700.01", 1, "Overcharged by at least R$ 0.01,"),
  )
  run = check(february(invoice))
  expect run.exit_code == exit_code and run.stdout.contains(verdict)
}

// ## The carrier's samples

test "inflated samples are listed, unless they're within the tolerance" {
  var month = february("1050")
  for day in [1, 2, 3, 4, 5, 28] { month.links[0].billed[hour(day, 18)] = sample(95) }
  for of_day in [0, 6] { month.links[0].billed[hour(1, of_day)] = none }

  run = check(month)
  expect run.exit_code == 1 and run.stdout.contains("Disagreements: 6\n")
  expect run.stdout.contains("By the carrier's samples  105.000000  R$ 1050.00")
  expect run.stdout.contains("The carrier lacks 2 samples for C0.")
  expect run.stdout.ends_with(
    "C0       2027-02-28 18:00:00  download      95.000000      60.000000     60.000000\n"
  )

  tolerant = check(month, "--tolerance 60")
  expect tolerant.exit_code == 1 and tolerant.stdout.contains("Disagreements: none")
}

test "there's no tolerance unless it's asked for" {
  var month = february()
  month.links[0].billed[hour(1, 18)] = Sample { download: 60_000_001, upload: 0 }
  expect check(month).stdout.contains("Disagreements: 1\n")
}

// ## Missing time

// Each of the two lost polls costs two intervals, and the restart costs one.
fn five_intervals_missing() -> Month {
  var month = february("1100")
  month.links[0].lose_polls([hour(1, 18), hour(2, 18)])
  month.links[0].restarts.push(hour(3, 23))
  month
}

test "five missing intervals are discarded, so the overcharge holds" {
  run = check(five_intervals_missing())
  expect run.exit_code == 1 and run.stdout.contains("Overcharged by at least R$ 400.00,")
  expect run.stdout.contains("p0    2027-02-03 18:00:00  2027-02-04 00:00:00  the router restarted")
}

test "a sixth missing interval may have been the peak, so nothing is claimed" {
  var month = five_intervals_missing()
  month.links[0].restarts.push(hour(4, 23))
  run = check(month)
  expect run.exit_code == 0 and run.stdout.contains("No overcharge can be claimed")
  expect run.stdout.contains("Lowest defensible          70.000000   R$ 700.00")
  expect run.stdout.contains("Highest defensible        110.000000  R$ 1100.00")
}

// ## Times

test "times are printed in the contract's own zone" {
  var month = february()
  month.links[0].lose_polls([hour(1, 18)])
  in_nairobi = month.contract().replace(`"vila",`, `"vila", "time_zone": "Africa/Nairobi",`)
  serve(month, () => {
    write_file("terms.json", in_nairobi)
    run = run_command(month.command_line())
    expect run.stdout.contains("p0    2027-02-01 18:00:00  2027-02-02 06:00:00  no readings")
  })
}

test "polls that miss the boundaries need the readings just outside the month" {
  lateness = each(1s, 3h, 6h - 1s)
  var month = february()
  for edit link in month.links { link.late = Map.of(link.polls, poll => (poll, lateness)) }

  run = check(month)
  expect run.exit_code == 0 and run.stdout.contains("Stretches missing from our counters: none")
  expect run.stdout.contains("Disagreements: none")
}

// The rates are whole octets a microsecond, so that each counter is exact. 50 fill the link.
type OctetRate = Int where 0 <= it <= 50
type Lateness = Int where -2000 <= it <= 2000
type Pattern = List<(OctetRate, Lateness)> where 1 <= it.size <= 8

test "true readings never dispute a true bill or sample, whenever they're taken" (
  pattern: Pattern,
  discarded: Discarded,
) {
  rates = december_days().map(day => (day, pattern[day % pattern.size].0 * 8))
  var link = FakeLink { ..steady(except: rates), capacity_mbps: 400 }
  for day in 1..=32 { link.late[hour(day)] = 1us * pattern[day % pattern.size].1 }

  run = check(december([link], "{rates.map(rate => rate.1).sorted()[30 - discarded]}", discarded))
  expect run.exit_code == 0 and says(run, "within the defensible range")
  expect warnings(run) == "" and says(run, "Disagreements: none")
}
