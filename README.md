# billcheck

billcheck tells a small internet provider whether its carrier has overcharged for bandwidth. The carrier samples your
traffic in each interval of the month, discards the busiest few percent, and bills the busiest one left. That's often
called burstable or 95th percentile billing.

billcheck works out the same bill from your own routers' byte counters. Routers restart and polls get lost, so it gives
a range, from the lowest defensible bill to the highest. It only says that you were overcharged if the invoice is above
that whole range.

## Trying it

These two commands need only Stet and Python 3. The demo makes up a month, and plays both of the servers itself.

    stet build
    python3 demo/demo.py tmp/main

It prints this report:

    Account vila-fibra, 2026-12, with times in America/Sao_Paulo
    8928 intervals of 300 s, less the busiest 446

                               Peak Mbps        Bill
    Lowest defensible         737.439978  R$ 2199.76
    Highest defensible        745.114551  R$ 2230.46
    By the carrier's samples  740.698198  R$ 2212.79
    Invoiced                              R$ 2420.52

    Overcharged by at least R$ 190.06, even with every missing interval at full capacity.
    Warning: the carrier's samples for SPO-101 go above 1000 Mbps. If that isn't its capacity, these bills are wrong.

    Stretches missing from our counters: 2
    Port       From                 To                   Why
    edge1:ge0  2026-12-10 01:05:01  2026-12-10 01:10:02  the router restarted
    edge2:fe0  2026-12-20 23:55:01  2026-12-21 02:00:02  no readings

    Disagreements: 1
    Circuit  Interval             Direction         Carrier Mbps  Ours at least  Ours at most
    SPO-101  2026-12-10 01:05:00  download   491913175298.921376       0.000000   1000.000000

The report is written for you to send to the carrier, so where it says "our" and "ours", it means your counters.

The demo exits with 1, which means that you were overcharged, and not that anything failed. Its carrier added up each
link's own peak, though the two links are busiest at different hours.

That carrier also took a router's restart for a huge burst, which is the one disagreement. The sample is far above the
link's 1000 Mbps, so the report warns that "these bills are wrong" if the link is really faster than the contract says.
Here 1000 Mbps is right, so the bills stand.

## Checking a real month

This needs two real [servers](#the-servers): your monitor, which has the counters' readings, and the carrier's portal,
which has its samples and the invoice. Write your [contract](#the-contract) in a file, and put in your own addresses
and token:

    export MONITOR_URL=https://monitor.example CARRIER_URL=https://carrier.example CARRIER_TOKEN=your-token
    tmp/main contract.json 2026-12

Set `MONITOR_TOKEN` too if the monitor needs one. A token is sent as a bearer token, and only over https or to this
machine.

| Exit code | Meaning |
|-|-|
| 0 | No overcharge can be claimed. |
| 1 | You were overcharged. |
| 2 | The command line, a setting or the contract is wrong. There's no report. |
| 3 | A server failed or sent something unusable, a link was never measured, or the report couldn't be written. |
| 4 | No overcharge can be claimed, but `--estimate` finds the invoice worth querying. |

There are two options, and each takes a percentage from 0 to 100, with up to two decimals.
- `--tolerance 2` leaves a sample out of the disagreements if it's within 2% of what your counters allow. It's 0 by
  default, and never changes the bills or the verdict.
- `--estimate 2` adds a [likely bill](#the-likely-bill), and queries an invoice that's more than 2% above it.

## The contract

[demo/contract.json](demo/contract.json) is an example to start from.

| Field | Meaning |
|-|-|
| `account` | Your account with the carrier. |
| `time_zone` | The month runs between midnights here. The default is `America/Sao_Paulo`. |
| `interval_seconds` | The length of a sample. The default is 300. |
| `directions` | `download`, `upload`, `sum` (both, added in each interval), `busier_interval` (the busier one in each interval) or `busier_peak` (the higher of their two peaks). |
| `discard` | `{"percent_rounded_down": 5}`, `{"percent_rounded_up": 5}` or `{"samples": 446}`. |
| `price` | `per_mbps`, in reais. You may add `commit_mbps`, which is paid for even if unused, `burst_per_mbps` for what's above that, and `round_up_to_mbps`. |
| `links` | For each parallel link, the monitor's `port`, the carrier's `circuit`, the port's line speed as `capacity_mbps`, and `counter_bits` (32 or 64). You may add `moved`, as below. |

No port's name may be empty or only spaces, or appear twice, whether as `port` or as `from_port`.

**A contract can't describe a link that's added, removed or upgraded during the month.** Each link is taken to be there
all month, with one capacity and one counter width. Any time without readings counts as missing, and so as anything up
to full capacity.

### A link that moved

If you replace a router, or plug the fiber into another port, the monitor files the link's readings under a new name.
Make that its `port`, and add both the old name and the RFC 3339 time of the move to the link:

    "moved": {"from_port": "old0", "at": "2026-12-15T12:00:00-03:00"}

The link's readings are then those of `from_port` before `at`, and those of `port` from `at` on. It keeps its circuit,
and goes by `port` everywhere, except that a failed download names the port that was asked for. Two ports' counters
can't be compared, so the time from the old port's last reading to the new port's first is always missing.

**A move's `at` is taken on trust, and a wrong one can get an honest carrier accused,** since the link is then judged
by a port that didn't have it.

You can leave an old move in the contract. Readings are needed for the month and one and a half intervals on each side
of it, and each port is only asked for its own part of that time, if it has any.

## The servers

The servers have to answer these three calls, so any other kind needs an adapter. Each call covers at most a day, from
`from` up to but not including `to`.

    GET $MONITOR_URL/readings?port=…&from=…&to=…
    {"readings": [{"time": "2026-12-01T03:00:01Z", "uptime_seconds": 86400, "in_octets": 1234, "out_octets": 567}]}

    GET $CARRIER_URL/samples?circuit=…&from=…&to=…
    {"samples": [{"start": "2026-12-01T03:00:00Z", "download_bps": 512000000, "upload_bps": 64000000}]}

    GET $CARRIER_URL/invoices?account=…&month=2026-12
    {"traffic_charge": 2420.52}

- Times are RFC 3339. A reading's `time` and a move's `at` count to the microsecond, and finer digits are dropped.
- Download is toward you, and is what `in_octets` counts.
- A failed poll may be left out. It may also have nulls for its uptime and counters, but it still needs its `time`.
- `uptime_seconds` is the whole seconds since the counters last restarted. If a line card can reset them by itself,
  count from that, since a 32-bit counter that's reset in silence can look just like a wrap. Read it in the same poll
  as the counters, since it's also used to check each reading's `time`.
- A carrier's rate is a plain whole number, so `200000000.5`, `2e8` and `null` are refused.
- `traffic_charge` is the part of the invoice that `price` covers, with the same taxes in or out.
- A response is at most 16 MiB, and has to be whole, since a further page is never fetched. A call has failed if its
  final status isn't 200, or if its body has a top-level `next` or `error` that's anything but `null`, `false`, `0` or
  `""`. Other extra fields are ignored.
- A call is tried up to three times, for up to a minute each, but only some failures are tried again. A timeout, a 429,
  a 502, a 503 and a 504 are. A 500, a 404 and a 2xx response that's refused aren't.

If a download fails, the command says which one and why, and exits with 3 and no report.

## Getting a narrow range

- **Poll on the intervals' boundaries.** Traffic between two readings may have flowed on either side of a boundary, so
  each second that a reading is off can add a second of full capacity.
- **Use 64-bit counters** on a fast link, or poll before a 32-bit one can go all the way round, which takes 34 s at a
  gigabit. Otherwise the range runs from nearly idle to nearly full.
- **Lose few polls.** The time around a lost poll or a restart is missing, and counts as anything from idle to the
  link's capacity. The report lists each such stretch.

If nothing was measured on a link all month, an invoice that's within the range hasn't been checked, so the command
exits with 3 and prints no report. One that's outside the range still gets its verdict, with a warning.

## The likely bill

If the range is too wide to tell a wrong invoice from a right one, add `--estimate 2` for a best guess. The report then
has a `Likely` row. If the invoice is more than 2% above it, the report says `Worth querying`, and the command exits
with 4 in place of 0. A table of `Averages` sets the carrier's mean rate against yours, for each link and direction.

**An estimate is no ground for a claim.** It spreads the traffic between two readings evenly, which flattens a short
peak, so an honest invoice can be above the likely bill. Use it to decide when to ask the carrier. It never changes the
range, the verdict, its amount or the two lists.

An interval that your readings can't cover borrows the carrier's figure, as far as your counters allow. If a link
borrows more intervals than are discarded, the report warns of that. [NOTES.md](NOTES.md) has the exact rules.

## If a link outruns its capacity

The highest bill rests on each link's `capacity_mbps`. A link is *outrun* if its counters moved faster than that, and
the report then warns of it. Each interval in which that link has any missing time is left with no upper bound, and
uses up one of the month's discards. If there aren't enough of those, or the link is outrun for more than three
intervals on end, the command exits with 2.

There's no allowance for part of an octet. A microsecond at 500 Mbps is 62.5 octets, so a link that's completely full
for the whole gap between two readings can show up to 7 bits too many, and count as outrun. That gives a warning or a
refusal, never a false claim.

Your counters can't show every outrun. A lost or slow poll doesn't hide one that both the monitor's clock and the
uptime show, but they miss one that's:
- hidden by an extra wrap of a 32-bit counter
- averaged away by quieter time between the same two readings
- in a gap with a restart or a move, or on a 64-bit counter that was cleared around a lost or slow poll
- before the first reading that's downloaded, or after the last

An honest invoice can then be called an overcharge, so the report also warns if any of the carrier's samples is above a
link's capacity. **With either warning, check `capacity_mbps` before you make a claim.**

## What's proved, and what's only tested

These rules are **proved** for every run that doesn't panic. `stet prove --list-claims` has their exact wording.

- **The true bill is in the range.** That goes for any traffic within capacity that would have produced your readings,
  whatever wraps, restarts, outages and moves they have. An overcharge that's claimed holds for all such traffic, even
  with every missing interval at full capacity, or above it on a link that was found to be outrun.
- **Each bill follows the contract.** It adds the links interval by interval, discards exactly the contract's number
  of samples, and prices the busiest one left to the nearest centavo.
- **Nothing is measured across a restart, a move or an outage,** and the missing stretches are just the time that isn't
  measured. An interval that's measured from boundary to boundary, with no time for an extra wrap, is known to within a
  bit a second.
- **A link is found to be outrun exactly when two neighboring readings show it,** by the rules in NOTES.md.
- **An invoice is only called within the range** if every link was measured at some time in the month.
- **The disagreements are exactly the carrier's figures that your counters rule out,** by more than the tolerance.
- **The likely bill is always within the range,** and spreading neither makes nor loses traffic. An invoice is worth
  querying exactly when it's more than your percentage above that bill.
- **Each link is judged by its own readings and samples,** and one that moved by the right port's on each side of `at`.
  No report is printed after a download has failed.
- **The report has the verdict and each bill in its own place,** and the command only exits with 1 for an overcharge.

These are **only tested**, by examples, against two separate models, and by running the built program on whole months:

- The contract and the servers' JSON are read rightly, the right addresses and days are asked for, and the month begins
  and ends when it should.
- The right responses are refused or tried again, and no sample is made up where the carrier sent none.
- The range is as narrow as it can be where an interval is partly measured, or its readings miss its boundaries.
- The warnings, the averages, the reasons for missing stretches, the rest of the report's text, and each refusal's
  message and exit code are right. That includes refusing a link that's outrun for too long.
- A good run gives a report at all. The proofs don't rule out a panic, which exits with 101.

These are **taken on trust**, and a mistake in one can give a wrong verdict with no warning:

- The monitor's uptimes and counters are true, and so are its times, to the microsecond. Times that are cut to whole
  seconds or milliseconds can shift the bills a little, and get true samples listed.
- The contract has each move at its true time.
- No link carries more than its `capacity_mbps`, except in an interval with no upper bound. Even on a link that was
  outrun, the capacity still decides what the readings allow in the other intervals.

## Working on it

Neither of these commands needs a server, and a change has to pass both:

    stet prove --thorough
    stet test --thorough --scripts

[NOTES.md](NOTES.md) has the rules that must always hold. A run starts in src/main.stet, downloads each link in
src/gather.stet, bounds its traffic in src/measure.stet, reaches a verdict in src/audit.stet, and prints it in
src/report.stet. src/runs/ tests whole runs against one pair of fake servers, and test/month.py runs the built program.
