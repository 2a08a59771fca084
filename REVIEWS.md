# Reviews

## 2027-01-08, at 6fa9776

One bug was found. Unless a case says otherwise, the month is 2026-12, `interval_seconds` is 86400, `directions`
is `download`, one sample is discarded, and the price is R$ 1 a Mbps. The link p0 is 500 Mbps with 64-bit counters,
and is polled on each boundary. Download is a steady 200, upload is idle, and the carrier's samples are true.
Rates are in Mbps. "At 300 s" means 300 s intervals, with 5% discarded, rounded down.

### Bug: one lost poll hides an outrun capacity, and an honest carrier is accused

**Input.** The link carries 900 on the 5th and the 6th, and the poll that begins the 6th is lost. The invoice is
the true R$ 900.00. The readings on each side of the gap are:

    {"time": "2026-12-05T03:00:00Z", "uptime_seconds": 1432000, "in_octets": 10800000000000, "out_octets": 0}
    {"time": "2026-12-07T03:00:00Z", "uptime_seconds": 1604800, "in_octets": 30240000000000, "out_octets": 0}

**Right answer.** Exit with 2, name p0 and print no report, as it does when that poll isn't lost. The two readings
are of one port, with no restart and uptimes in step, and the counter moved at 900 on a link of 500. NOTES.md says
that the report warns of a counter that moves faster than its capacity. Its rule 8 says that the highest bill, the
amount and the disagreements "never count a link's missing time at a capacity that its counters have outrun". So
two intervals have no upper bound, and only one is discarded. The owner's rule that "a counter's total doesn't
bound a lost poll" is about narrowing the bounds, which this answer doesn't do.

**What it did.** It exited with 1, with a highest bill of R$ 500.00 and "Overcharged by at least R$ 400.00, even
with every missing interval at full capacity". It disputed both of the carrier's true samples of 900. There was no
warning, and the stretch read `no readings`.

The same happens at 300 s, with 900 for two hours each evening and every other poll lost in those hours. It claims
R$ 400.00 and disputes 744 true samples. With no poll lost, it exits with 2.

### For the owner to decide

These aren't counted as bugs. Most follow from what README.md or NOTES.md says, but each could hurt a user.

An honest invoice exits with 1, and there's no warning:
1. **A 32-bit wrap hides an outrun capacity.** At 300 s, a link that's given as 100 Mbps and 32 bits carries 40,
   and 130 for two hours each evening. Both bills are R$ 40.00, and it claims R$ 90.00. Here the counters alone
   can't show it. Should many carrier's samples above the capacity get a warning?
2. **A restart hides one.** No sample is discarded, the link carries 900 on the 5th, and the router restarts at
   01:00 that day. It claims R$ 400.00, though the next reading has more octets than 500 Mbps allows in its uptime.
   Should that count as outrunning the link?
3. **A move's `at` has the wrong year.** The link carried 400 on old0 from the 5th to the 7th, and moved on the 15th
   to p0, which was polled and idle until then. With 2025 for 2026, it claims R$ 200.00. The report doesn't say
   which port was read when. Should it?
4. **The counters stand still all month while the uptime runs,** as on an unused port that's named by mistake.
   At 300 s, both bills are R$ 0.00, and it claims the whole invoice.
5. **The monitor's clock is always three hours slow.** With 400 on the 5th and the 20th, it claims R$ 25.00.

An invoice that's too high exits with 0:

6. **Five measured minutes count as a checked month.** At 300 s, with just two neighboring readings, R$ 450.00 is
   "within the defensible range". The missing stretch is listed, but there's no warning.
7. **A move at the very end of the month costs its last interval.** With `at` of `2027-01-01T00:00:00-03:00` and no
   discard, the highest bill is R$ 500.00 and R$ 220.00 passes, though old0 has a reading at that moment too.

A usable month gets a noisy report, or none:

8. **Times are cut to whole seconds.** At 300 s, with each poll under a second late, 8922 of the 8928 true download
   samples are disputed, and both bills are R$ 200.46 for a true R$ 200.00. If the link carries 499.5, it exits
   with 2 and blames the capacity.
9. **A 64-bit counter is cleared by hand.** At 300 s, a month with 500 lost polls and an invoice of R$ 600.00 exits
   with 1. If a counter is also cleared once, with no restart, it exits with 2 and blames the capacity.
10. **A move at the very start of the month still needs the old port.** With `at` of `2026-12-01T00:00:00-03:00`,
    a 404 for old0 exits with 3.
11. **A response can't be over 16 MiB,** which README.md doesn't say. A day of polls each second fits as plain JSON.
    Indented by four spaces, or with three more fields in each, it exits with 3.

### What else was tried

- The built program against a separate model, on 600 random months with up to six links, moves, wraps, restarts,
  bursts, late and lost polls, and all five `directions`. The lowest, highest and likely peaks, the number of
  disagreements and the exit code always agreed. The true peak was outside the range once, as in question 1.
- Contracts with misspelled or repeated keys, cut short, or with the largest prices. Names with `/`, `&`, accents and
  control characters. Twenty forms of `at`, from the year 0 to 9999, and at each edge of the time that's needed.
- Servers that fail once or always, stall, redirect, or send empty, cut, compressed or wrong bodies. A failing link
  beside a slow one, addresses with a path, odd invoices, and a full disk. No failed call led to a verdict.
  A 500 or a 408 isn't tried again, though a 429, a 502, a 503, a 504 and a timeout are.
- A month of 1 s intervals with every sample disputed took 17 s, with the fake servers' time, and 3.8 GB.

## 2027-01-08, a second look, at 1321903

Two more bugs were found. The code is as it was for the review above, and the cases have the same defaults.

### Bug: one slow poll hides an outrun capacity, and an honest carrier is accused

This does the same harm as the bug above, but no poll is lost. It isn't among the cases that README.md gives for an
outrun link that isn't found.

**Input.** The link carries 900 on the 5th and the 6th, and the router takes six seconds to answer the poll that
begins the 6th. The invoice is the true R$ 900.00. The readings are:

    {"time": "2026-12-05T03:00:00Z", "uptime_seconds": 1345600, "in_octets": 15120000000000, "out_octets": 0}
    {"time": "2026-12-06T03:00:00Z", "uptime_seconds": 1432006, "in_octets": 24840675000000, "out_octets": 0}
    {"time": "2026-12-07T03:00:00Z", "uptime_seconds": 1518400, "in_octets": 34560000000000, "out_octets": 0}

**Right answer.** Exit with 2, name p0 and print no report, as it does when the answer takes five seconds. On both
days the counter moved at about 900 on a link of 500, by the monitor's clock and by the router's uptime alike. So
NOTES.md's rule 8 leaves two intervals with no upper bound, and only one is discarded.

**What it did.** It exited with 1, with a highest bill of R$ 500.00 and "Overcharged by at least R$ 400.00". It
disputed both true samples of 900. There was no warning, and the stretch read `the uptime didn't keep step with the
monitor's clock`. At 300 s, with 900 for two hours each evening and every other poll that slow in those hours, it
also claims R$ 400.00.

### Bug: exact times with microseconds get true samples disputed, and a true invoice called an overcharge

The amounts are only centavos, but the exit code and the list of disagreements are wrong.

**Input.** The intervals are 300 s, and no sample is discarded. The link is 10,000 Mbps and carries 2000, except for
8000 from 20:00 to 20:05 on the 5th. The poll at 20:00 is 0.9 ms late, and its time says so. The invoice is the true
R$ 8000.00. Every reading is exact:

    {"time": "2026-12-05T22:55:00Z", "uptime_seconds": 1417300, "in_octets": 104550000000000, "out_octets": 0}
    {"time": "2026-12-05T23:00:00.000900Z", "uptime_seconds": 1417600, "in_octets": 104625000900000, "out_octets": 0}
    {"time": "2026-12-05T23:05:00Z", "uptime_seconds": 1417900, "in_octets": 104925000000000, "out_octets": 0}

**Right answer.** Exit with 0, with R$ 8000.00 in the range and no disagreement, as it does when that poll is on time
or a whole millisecond late. NOTES.md's rule 5 keeps the true bill within the range, and README.md says that a figure
is never listed if traffic within capacity could have produced both it and the readings. It only asks that the
monitor's times be true to the millisecond, which these are.

**What it did.** It exited with 1 and "Overcharged by at least R$ 0.02". Both bills were R$ 7999.98, and the true
samples for 19:55 and 20:00 were disputed.

In the default month at 300 s, with each poll late by a random number of microseconds, it disputed 8906 of the 8928
true download samples when the polls were under 1 ms late, 384 when under 5 ms, and 4 when under 50 ms.

### For the owner to decide

These aren't counted as bugs, and are numbered on from the review above.

An invoice that's too high exits with 0:

12. **An incomplete download passes for missing readings, if its status is 2xx.** At 300 s, the monitor sends just the
    first 100 readings of each day, with a `next` field, as a 200 or a 206. R$ 450.00 is then "within the defensible
    range", and the stretches read `no readings`. So it is if ten days get `{"readings": []}` with a 202, or with a
    200 and an `error` field. README.md's API has none of these. Should rule 7 cover them?
13. **An invoice can be far above the carrier's own samples.** With polls at noon, R$ 390.00 passes with no warning,
    though the carrier's row says R$ 200.00. Should that be worth querying, even without `--estimate`?
14. **Two links borrow the likely peak between them, with no warning.** Each carries 100, and their routers restart at
    noon, on the 5th and on the 15th. The carrier says 500 for each link on its day, and invoices R$ 600.00. With
    `--estimate 2`, the likely bill is R$ 600.00 for a true R$ 200.00, and both download averages read `+0.00%`.
    Should the warning count all the links' borrowed intervals together?
15. **A link that's added during the month counts at full capacity before it existed.** A second link carries 100 from
    the 20th on. R$ 700.00 passes for a true R$ 300.00, though `--estimate 2` queries it. The contract can't say when
    a link began or ended.

An honest invoice is called wrong, and there's no warning:

16. **Polls off the boundaries hide an outrun capacity.** The link is polled at noon, and carries 50, but 900 on the
    5th and the 15th. No gap averages over 500, so it claims R$ 400.00. As in question 1, only the carrier's samples
    show the excess.
17. **A 32-bit counter that's reset in silence becomes a spike,** as README.md warns. With 300 s intervals and no
    discard, a 100 Mbps link that carries 10 had both bills at R$ 53.86 after one reset.
18. **The router only refreshes its counters every few seconds,** while its uptime is current. At 300 s, with a refresh
    every 7 s, all 8928 true download samples are disputed, and both bills are R$ 200.67.

The report could mislead, or there's none:

19. **A move to a router that has run for less time reads `the router restarted`,** though both ran all month. That
    follows NOTES.md's rules, but its open question says that this gap reads `the link moved to another port`.
20. **Times have no offset when the clocks go back.** In `America/New_York`, on 2026-11-01, a missing stretch ran from
    `01:55:00` to `01:05:00`, and two intervals an hour apart had identical rows at `01:30:00`.
21. **A carrier's rate has to be a plain whole number,** which README.md doesn't say. `200000000.5`, `2e8` or one sample
    with nulls exits with 3. So does one failed poll whose `time` is null too, though a failed poll may "have nulls".
22. **A busy server can use up the retries.** If each call gets one 503 and then succeeds, the run exits with 3 after
    20 to 30 s, on a call that was tried just once. If the carrier allows 60 calls in 10 s, and its 429 has no
    `Retry-After`, a month with two links exits with 3 after 2 s. With that header it succeeds.

### What else was tried

- The month's two ends, for about 2,500 months in 418 time zones, against Python's. They agreed for all 16 Brazilian
  zones. Seven others differed by an hour, only from November 2026 on. The program's zone data is newer than Python's.
- Odd addresses, tokens, months and options. Each token went only with its own server's calls, and nothing was sent
  to a server with an untrusted certificate.
- A contract that's piped in, reached through a link, given twice in one file, replaced during the run, or begins with
  a byte order mark. Prices as strings or with exponents. Names with `+`, `%`, `#` or `..`.
- A leap second, readings from the years 1 and 9999, the largest counters, a repeated key in the invoice, chunked and
  cut bodies, dropped connections, signals and a closed standard output. None gave a panic or a false verdict.
- 200 links at 300 s took 13 s, with the fake servers' time. A monitor that answers every call with the whole month
  of 30 s polls, in reverse order, took 1.5 s. Both had the right bills.
