# Reviews

## 2027-01-08, at 6fa9776

One bug was found. Unless a case says otherwise, the month is 2026-12, `interval_seconds` is 86400, `directions`
is `download`, one sample is discarded, and the price is R$ 1 a Mbps. The link p0 is 500 Mbps with 64-bit counters,
and is polled on each boundary. Download is a steady 200, upload is idle, and the carrier's samples are true.
Rates are in Mbps. "At 300 s" means 300 s intervals, with 5% discarded, rounded down.

### Bug: one lost poll hides an outrun capacity, and an honest carrier is accused

**Input.** The link carries 900 on the 5th and the 6th, and the poll that begins the 6th is lost. The invoice is
the true R$ 900.00. The readings on each side of the gap are:

    {"time": "2026-12-05T03:00:00Z", "uptime_seconds": 1432000, "in_octets": 10800000000000, "out_octets": 0}
    {"time": "2026-12-07T03:00:00Z", "uptime_seconds": 1604800, "in_octets": 30240000000000, "out_octets": 0}

**Right answer.** Exit with 2, name p0 and print no report, as it does when that poll isn't lost. The two readings
are of one port, with no restart and uptimes in step, and the counter moved at 900 on a link of 500. NOTES.md says
that the report warns of a counter that moves faster than its capacity. Its rule 8 says that the highest bill, the
amount and the disagreements "never count a link's missing time at a capacity that its counters have outrun". So
two intervals have no upper bound, and only one is discarded. The owner's rule that "a counter's total doesn't
bound a lost poll" is about narrowing the bounds, which this answer doesn't do.

**What it did.** It exited with 1, with a highest bill of R$ 500.00 and "Overcharged by at least R$ 400.00, even
with every missing interval at full capacity". It disputed both of the carrier's true samples of 900. There was no
warning, and the stretch read `no readings`.

The same happens at 300 s, with 900 for two hours each evening and every other poll lost in those hours. It claims
R$ 400.00 and disputes 744 true samples. With no poll lost, it exits with 2.

### For the owner to decide

These aren't counted as bugs. Most follow from what README.md or NOTES.md says, but each could hurt a user.

An honest invoice exits with 1, and there's no warning:
1. **A 32-bit wrap hides an outrun capacity.** At 300 s, a link that's given as 100 Mbps and 32 bits carries 40,
   and 130 for two hours each evening. Both bills are R$ 40.00, and it claims R$ 90.00. Here the counters alone
   can't show it. Should many carrier's samples above the capacity get a warning?
2. **A restart hides one.** No sample is discarded, the link carries 900 on the 5th, and the router restarts at
   01:00 that day. It claims R$ 400.00, though the next reading has more octets than 500 Mbps allows in its uptime.
   Should that count as outrunning the link?
3. **A move's `at` has the wrong year.** The link carried 400 on old0 from the 5th to the 7th, and moved on the 15th
   to p0, which was polled and idle until then. With 2025 for 2026, it claims R$ 200.00. The report doesn't say
   which port was read when. Should it?
4. **The counters stand still all month while the uptime runs,** as on an unused port that's named by mistake.
   At 300 s, both bills are R$ 0.00, and it claims the whole invoice.
5. **The monitor's clock is always three hours slow.** With 400 on the 5th and the 20th, it claims R$ 25.00.

An invoice that's too high exits with 0:

6. **Five measured minutes count as a checked month.** At 300 s, with just two neighboring readings, R$ 450.00 is
   "within the defensible range". The missing stretch is listed, but there's no warning.
7. **A move at the very end of the month costs its last interval.** With `at` of `2027-01-01T00:00:00-03:00` and no
   discard, the highest bill is R$ 500.00 and R$ 220.00 passes, though old0 has a reading at that moment too.

A usable month gets a noisy report, or none:

8. **Times are cut to whole seconds.** At 300 s, with each poll under a second late, 8922 of the 8928 true download
   samples are disputed, and both bills are R$ 200.46 for a true R$ 200.00. If the link carries 499.5, it exits
   with 2 and blames the capacity.
9. **A 64-bit counter is cleared by hand.** At 300 s, a month with 500 lost polls and an invoice of R$ 600.00 exits
   with 1. If a counter is also cleared once, with no restart, it exits with 2 and blames the capacity.
10. **A move at the very start of the month still needs the old port.** With `at` of `2026-12-01T00:00:00-03:00`,
    a 404 for old0 exits with 3.
11. **A response can't be over 16 MiB,** which README.md doesn't say. A day of polls each second fits as plain JSON.
    Indented by four spaces, or with three more fields in each, it exits with 3.

### What else was tried

- The built program against a separate model, on 600 random months with up to six links, moves, wraps, restarts,
  bursts, late and lost polls, and all five `directions`. The lowest, highest and likely peaks, the number of
  disagreements and the exit code always agreed. The true peak was outside the range once, as in question 1.
- Contracts with misspelled or repeated keys, cut short, or with the largest prices. Names with `/`, `&`, accents and
  control characters. Twenty forms of `at`, from the year 0 to 9999, and at each edge of the time that's needed.
- Servers that fail once or always, stall, redirect, or send empty, cut, compressed or wrong bodies. A failing link
  beside a slow one, addresses with a path, odd invoices, and a full disk. No failed call led to a verdict.
  A 500 or a 408 isn't tried again, though a 429, a 502, a 503, a 504 and a timeout are.
- A month of 1 s intervals with every sample disputed took 17 s, with the fake servers' time, and 3.8 GB.
