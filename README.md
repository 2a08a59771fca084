# billcheck

Checks a carrier's burstable ("95th percentile") bandwidth bill against your own routers' byte counters.
It downloads a month of readings from your monitor, and the samples and invoice from the carrier. It then
prints the lowest and highest defensible bill, whether you were overcharged, the stretches that your
counters miss, and each interval where the two sides disagree.

## Running it

Build it, and try it on a made-up month:

    stet build
    python3 demo/demo.py tmp/main

The report begins:

    Account vila-fibra, 2026-12, with times in America/Sao_Paulo
    8928 intervals of 300 s, less the busiest 446

                               Peak Mbps        Bill
    Lowest defensible         737.439978  R$ 2199.76
    Highest defensible        745.114551  R$ 2230.46
    By the carrier's samples  740.698198  R$ 2212.79
    Invoiced                              R$ 2420.52

    Overcharged by at least R$ 190.06, even with every missing interval at full capacity.
    Warning: the carrier's samples for SPO-101 go above 1000 Mbps. If that isn't its capacity, these bills are wrong.

For a real month, set `MONITOR_URL`, `CARRIER_URL` and `CARRIER_TOKEN`, and `MONITOR_TOKEN` if the monitor
needs one. A token is sent as a bearer token, and only over https or to this machine. Then run:

    tmp/main demo/contract.json 2026-12 --tolerance 2

`--tolerance` leaves out of the list any sample that's within that percentage of your bounds. It's 0 by
default, and never changes the bills or the verdict.

| Exit code | Meaning |
|-|-|
| 0 | No overcharge can be claimed |
| 1 | You were overcharged |
| 2 | The command line, a setting or the contract is wrong |
| 3 | A server failed or sent something unusable, an unmeasured link left the invoice unchecked, or the report couldn't be written |
| 4 | No overcharge can be claimed, but `--estimate` finds the invoice worth querying |

Traffic between two readings may have flowed on either side of an interval's boundary, so **poll on the
boundaries** for a narrow range. Each second that a reading is off can add a second of full capacity.
**Use 64-bit counters** on a fast link, or poll before a 32-bit one can go all the way round, which takes
34 s at a gigabit. Otherwise the range runs from nearly idle to nearly full.

Missing time counts as anything from idle to the link's capacity. But once a link's counters have outrun that
capacity, each interval that it misses any of has no upper bound, and uses up one of the month's discards. If
there aren't enough of those, the command exits with 2 and prints no report.

**Our counters can't show every excess over a link's capacity.** A lost or slow poll doesn't hide one that the readings
on each side show by both the monitor's clock and the uptime. But they still miss one that's:
- hidden by an extra wrap of a 32-bit counter
- averaged away by quieter time between the same two readings, as when polls are lost or off the boundaries
- in a gap with a restart or a move, or on a 64-bit counter that was cleared around a lost or slow poll
- before the first reading that's downloaded, or after the last

The bills then rest on a wrong capacity, and an honest invoice can be called an overcharge. So the report also warns
if any of the carrier's samples is above a link's capacity. Check `capacity_mbps` before you make a claim with either
warning.

If nothing was measured on a link all month, an invoice that's within the range hasn't been checked, so the
command exits with 3 and prints no report. One that's outside the range still gets its verdict, with a warning.

## The likely bill

Late or lost polls can leave the range too wide to tell a wrong invoice from a right one. For a best guess, add
`--estimate PERCENT`, from 0 to 100:

    tmp/main demo/contract.json 2026-12 --estimate 2

The report then has a `Likely` row. If the invoice is more than that percentage above it, the report says
`Worth querying`, and exits with 4 in place of 0. A table of `Averages` sets the carrier's mean rate against
yours, for each link and direction, to show whose meter differs and by how much.

**An estimate is no ground for a claim.** It takes the traffic between two readings as even, which it may not
have been: a short peak is flattened, so an honest invoice can be above the likely bill. Use it to decide when
to ask the carrier. It never changes the range, the verdict, its amount or the two lists.

Traffic is spread over gaps of up to four intervals, but not across a restart, a move or a doubtful reading, or where
a counter could have gone all the way round. An interval that isn't wholly covered borrows the carrier's figure,
kept within your bounds, and is left out of the averages. If a link borrows more intervals than are discarded,
the report warns that the likely bill relies on the carrier's samples. NOTES.md has the exact rules.

## The contract

See [demo/contract.json](demo/contract.json).

| Field | Meaning |
|-|-|
| `account` | Your account with the carrier |
| `time_zone` | The month runs between midnights here. The default is `America/Sao_Paulo` |
| `interval_seconds` | The length of a sample. The default is 300 |
| `directions` | `download`, `upload`, `sum` (both, added in each interval), `busier_interval` (the busier one in each interval) or `busier_peak` (the higher of their two peaks) |
| `discard` | `{"percent_rounded_down": 5}`, `{"percent_rounded_up": 5}` or `{"samples": 446}` |
| `price` | `per_mbps`, in reais. Optionally `commit_mbps`, which is paid for even if unused, `burst_per_mbps` for what's above that, and `round_up_to_mbps` |
| `links` | For each parallel link, the monitor's `port`, the carrier's `circuit`, the port's line speed as `capacity_mbps`, and `counter_bits` (32 or 64). Optionally `moved`, as below |

### A link that moved

If you replace a router, or plug the fiber into another port, the monitor files the link's readings under a new
name. Make that its `port`, and add the old name and the time of the move to the link:

    "moved": {"from_port": "old0", "at": "2026-12-15T12:00:00-03:00"}

The link's readings are then those of `from_port` before `at`, and those of `port` from `at` on. It keeps its
circuit, capacity and counter width, and goes by `port` everywhere, except that a failed download names the port
that was asked for. Both fields are needed, and `at` is an RFC 3339 time. In any contract, no port's name may be
empty or only spaces, or appear twice, whether as `port` or as `from_port`.

Two ports' counters can't be compared, even on one router, so the time from the old port's last reading to the new
port's first is always missing. You can leave a move in the contract. Readings are needed for the month and one and
a half intervals on each side of it, and if all of that is on one side of `at`, the other port isn't asked for.

## The servers

Times are RFC 3339. A reading's `time` and a move's `at` count to the microsecond, and finer digits don't count.
Each call covers at most a day, from `from` up to but not including `to`.

    GET $MONITOR_URL/readings?port=…&from=…&to=…
    {"readings": [{"time": "2026-12-01T03:00:01Z", "uptime_seconds": 86400, "in_octets": 1234, "out_octets": 567}]}

    GET $CARRIER_URL/samples?circuit=…&from=…&to=…
    {"samples": [{"start": "2026-12-01T03:00:00Z", "download_bps": 512000000, "upload_bps": 64000000}]}

    GET $CARRIER_URL/invoices?account=…&month=2026-12
    {"traffic_charge": 2420.52}

- Download is toward you, and is what `in_octets` counts. A failed poll may be left out or have nulls.
- `uptime_seconds` is the whole seconds since the counters last restarted. If a line card can reset them
  by itself, count from that, since a 32-bit counter that's reset in silence can look just like a wrap.
  Read it in the same poll as the counters, since it's also used to check each reading's `time`.
- `traffic_charge` is the part of the invoice that `price` covers, with the same taxes in or out.
- Each response has to be whole. A call has failed if its final status isn't 200, or if its body has a top-level
  `next` or `error` that's anything but `null`, `false`, `0` or `""`. The command then says which download failed
  and why, and exits with 3 and no report. It never fetches a further page, and it ignores other extra fields.

## What's proved, and what's only tested

These rules are proved for any input on which the code returns. What's only tested, and what's taken on trust,
come after them. `stet prove --list-claims` has the exact wording. A link is *outrun* if its counters moved faster
than its `capacity_mbps` allows.

**From the readings to the verdict** (src/audit.stet)
- Take any traffic within capacity that would have produced the readings, and put each missing interval
  anywhere from idle to full. Its bill is between the lowest and the highest, and an overcharge that's
  claimed holds for it. That covers readings in any order, with any wraps, restarts, outages and moves.
  Each link's rate in an interval is taken in whole bits a second, rounded either way.
- That still holds if a link that was found to be outrun carried any amount above our lower bound, in each
  interval that it misses any of.
- A bill adds the links interval by interval, discards exactly the contract's number of samples in the
  contract's directions, and prices the busiest one left, to the nearest centavo. The lowest and highest
  bills are those of the intervals' lower and upper bounds, and the carrier's row is that of its samples.
  An interval with no upper bound counts as the busiest, and there's no verdict if it can't be discarded.
- An invoice is only called within the range if every link was measured at some time in the month. A link that
  was measured is never refused as unmeasured.

**Each interval's bounds** (src/counters.stet, src/align.stet and src/measure.stet)
- Nothing is measured across a restart, however soon after a reading it came.
- Nothing is measured across a move, and no time is measured twice.
- Nothing is measured between readings that are more than one and a half intervals apart. Nor is it while the
  uptime stands still for a second, or gains or loses six seconds on the monitor's clock, as around a stale reading.
- Any other two neighboring readings are measured, if their uptimes are true and at least a second, and some
  traffic within capacity explains them. A link's reading is only left out if it's incomplete, or another for the
  same time differs.
- The missing stretches are just the time in the month that isn't measured. An interval has no upper bound
  exactly when it overlaps one, on a link that was found to be outrun.
- A link is found to be outrun exactly when two neighboring readings of one port, with no restart, show that in
  a gap that has some of the month. If they're too far apart or out of step, the counter has to have moved too far
  for both the monitor's time and the uptime's gain plus a second, and a 64-bit one that fell doesn't count. Such
  readings never show an excess if their uptimes are true and their counters ran on within capacity.
- An interval in which nothing was measured goes from idle to full capacity, if it has an upper bound.
- If an interval has a reading on each boundary and is measured throughout, by readings too close together
  for a counter to go all the way round, its bounds are at most one bit a second apart.

**Disagreements** (src/compare.stet)
- Each of the carrier's figures that's outside those bounds by more than the tolerance is listed once,
  and nothing else is. A figure is never listed if traffic within capacity could have produced both it and the readings.

**The likely bill** (src/even.stet, src/spread.stet, src/likely.stet and src/audit.stet)
- It's never below the lowest defensible bill or above the highest, whatever the carrier's samples say.
- A gap between readings is spread exactly when it's at most four intervals long, it's measured or would be but
  for its length, and a counter can't go all the way round in it. Its parts add up to what its counters moved,
  to the bit. Nothing is spread across a restart or a move.
- An interval that those gaps cover has the sum of their parts over its length, rounded down. Any other has the
  carrier's figure, or idle if there's none, kept within our bounds. The likely bill is the contract's bill for
  those rates.
- An invoice is worth querying exactly when it's more than the percentage above that, for the whole difference.
- The range, the verdict and the two lists follow the rules above with or without `--estimate`.

**The command** (src/main.stet, src/download.stet and src/report.stet)
- Every link in the contract is examined, with its own port's readings and its own circuit's samples.
  Readings are asked for from one and a half intervals before the month to as long after it. No complete
  reading or sample that a server sent for the link and the month is lost. Every reading that's examined fits
  in its link's `counter_bits`.
- A link that moved has just the old port's readings from before the move, and the new port's from then on, to
  the microsecond. A port that has none of the time that's needed gets no request.
- Once the report is printed, the exit code is 1 if the invoice is above the highest bill, and otherwise
  4 if it's worth querying and 0 if not. A failure after the command line is read exits with 2 or 3, and
  nothing else exits with 1.
- The report has that verdict and its amount, and each bill and peak is put in its own row, with digits
  that read back as its value. It has the likely bill just when `--estimate` is given, and the line
  `Worth querying` follows the verdict whenever the invoice is worth querying.
- No report is printed after a download has failed, or a verdict has been refused. A download only succeeds if
  every call ended with a 200, and its `next` and `error` were checked.

Only tested:
- Reading the contract and the servers' JSON, refusing a blank or repeated port, the address that each request
  goes to and which day it asks for, and where the month begins and ends.
- That in an interval that's partly measured, or whose readings miss its boundaries, the bounds are as
  narrow as the measurements allow. Their formula is proved, and a test tries all the traffic of a tiny link.
- That no sample is made up for an interval that the carrier sent none for.
- Which values of `next` and `error` fail a call.
- The reason that each missing stretch is given.
- The warnings, exiting with 2 when counters keep outrunning a link, and each refusal's exit code and message.
- The rest of the report: its heading, the tables' layout, and the printing of its two lists.
- The averages, the count of borrowed intervals, and that `--estimate` leaves the rest of the report's text alone.
- That a good run gives a report at all. The proofs don't rule out a panic, since an overflow or an index
  that isn't proved safe is checked at run time. A panic exits with 101.

One test plays a router forward with wraps, restarts and lost polls. Two compare whole runs with
models of the rules and of the estimate, on months with bursts, gaps, moves and false samples. Others draw lost, slow
and stale polls, hidden excesses, times with microseconds, and incomplete responses. Another runs the built
program on whole months, and compares its bills with those of the true traffic.

Taken on trust:
- The monitor's uptimes and counters are true, as are its times to the microsecond. Times that are cut to whole
  seconds or milliseconds, or that need finer digits, can shift the bills a little, and get true samples listed.
- The contract has each move at its true time.
- No link carries more than its `capacity_mbps`, except in an interval with no upper bound. Even on a link that was
  outrun, the capacity still decides how often a counter may have wrapped, and how much of a measured stretch fits
  on each side of an interval's boundary.

A mistake in those can give a wrong verdict with no warning, as when the monitor's clock is always off by the
same amount.
