// Links on which nothing was measured all month.
import server/scenarios { CommandResult }
import /src/main { check }
import ./fakes { FakeLink, december, hour, steady }
import ./output {
  has_bills, is_refused_as_unmeasured, is_refused_for_capacity, says, warns_of_unmeasured,
}

with scenarios

// A steady link whose only readings are at the midnights that begin these days.
fn polled_only(days: [Int], mbps: Int = 200) -> FakeLink {
  FakeLink { ..steady(mbps), polls: days.map(day => hour(day)) }
}

test "an invoice isn't passed if its link was never measured" {
  link = polled_only(each(List<Int>(), List.filled_by(16, i => 2 * i + 1)))
  for invoice in ["0.00", "450.00", "500.00"] {
    expect is_refused_as_unmeasured(check(december([link], invoice)), "p0")
  }

  run = check(december([link], "500.01"))
  expect run.exit_code == 1 and says(run, "Overcharged by at least R$ 0.01,")
  expect warns_of_unmeasured(run, "p0")
}

test "an invoice isn't passed if one of two links was never measured" {
  links = [steady(), polled_only([])]
  for invoice in ["200.00", "700.00"] {
    expect is_refused_as_unmeasured(check(december(links, invoice)), "p1")
  }

  for (invoice, exit_code, verdict) in [
    ("700.01", 1, "Overcharged by at least R$ 0.01,"),
    ("199.99", 0, "the invoice is R$ 0.01 below the lowest"),
  ] {
    run = check(december(links, invoice))
    expect run.exit_code == exit_code and says(run, verdict)
    expect warns_of_unmeasured(run, "p1") and not warns_of_unmeasured(run, "p0")
  }
}

test "one measured day is enough, if it's in the month" {
  run = check(december([polled_only([10, 11])], "450.00"))
  expect run.exit_code == 0 and has_bills(run, 0, 500) and not says(run, "Warning")
  expect is_refused_as_unmeasured(check(december([polled_only([0, 1])], "450.00")), "p0")
}

test "the first unmeasured link is named, with the reason for its first stretch" {
  var link = polled_only([1, 2, 20])
  link.restarts.push(hour(1, 23))
  run = check(december([steady(), link, polled_only([])], "600.00"))
  expect run == CommandResult {
    exit_code: 3,
    stderr: "billcheck: nothing was measured on p1 in this month (the router restarted), so the invoice can't be checked\n",
  }
}

test "an outrun capacity is refused before an unmeasured link" {
  silent = polled_only([])
  links = [silent, steady(except: [(9, 900)]), steady(except: [(5, 900), (9, 900)])]
  expect is_refused_for_capacity(check(december(links, "600.00", discarded: 1)), "p1")
  expect is_refused_as_unmeasured(check(december(links, "600.00", discarded: 2)), "p0")

  both = polled_only([10, 11], mbps: 900)
  expect is_refused_for_capacity(check(december([both], "450.00", discarded: 30)), "p0")
}
