# Notes

## Open questions
- **What do the two servers look like?** SPEC.md names no API, so the program has a small JSON one for
  each. A real monitor or carrier portal will need an adapter, or a change to src/monitor.stet or
  src/carrier.stet.
- **May traffic be taken as even between two readings?** We say no. That would smooth away real peaks, and
  could accuse an honest carrier. So readings that aren't on the intervals' boundaries widen the range of
  bills, and never shift it.
- **What if only part of an interval is missing?** The missing seconds of that link count at its full
  capacity, and the measured ones count as measured.
- **Should a figure between two wraps be disputed?** A gigabit link can wrap a 32-bit counter several
  times between readings, so the counters allow only a few separate rates. For rule 6 we take them to rule
  out what's below the lowest or above the highest, and don't list a figure that falls between two.
  So with 300 s polls, such a link's samples can all be 20 Mbps too high, and none is listed.
- **Should a 64-bit counter's total bound a lost poll?** We say no, since SPEC.md wants missing intervals at
  full capacity. A lost poll can cost two intervals, so losing 3% of them can use up a 5% discard, and put
  the highest bill at full capacity.
- **Is a link with no usable readings at all an error?** Today it's a missing month, which the report
  lists, and the exit code is usually 0. A mistyped port, a renamed field or polling too seldom all end that
  way. Exiting with 3 would alert a script, but give no verdict for a spare link that's never polled.
- **Should any excess over a link's capacity stop the check?** A 64-bit counter that's cleared by hand
  looks the same, so we only stop in the cases below. Otherwise the report has a warning, and if the
  capacity really is too low, its bills, its amount and its disagreements can be wrong.
- **How far may an uptime drift from the monitor's clock?** We allow 5 seconds between two readings, and
  take the monitor's times as exact. Beyond that, or if the uptime stands still, a reading is stale or
  mistimed, and the gap is missing. A monitor that stamps slow polls with the time that they were due will
  lose many intervals. More slack would keep those, but each second of it can shift a second's traffic.

## Rules that must always hold
1. Our parallel links are added interval by interval, before anything is discarded.
2. Exactly the contracted number of samples is discarded, and the busiest one left is billed.
3. A restart never becomes a traffic spike, and a counter that wraps loses no traffic.
4. We claim an overcharge only if it holds with every missing interval at full capacity.
5. The bill for what we really carried is never below the lowest bill or above the highest.
6. An interval is listed as a disagreement exactly when the carrier's figure is outside our bounds for it
   by more than the tolerance.
7. A download that fails gives no verdict. It never passes for missing readings.

## Other rules
- Two readings that are more than one and a half intervals apart have missing ones between them. That
  time counts as anything from idle to full, even though the counters give its total.
- If the monitor has two different readings for one time, neither is used. Exact repeats are ignored.
- An uptime that falls counts as a restart, so SNMP's rollover after 497 days costs one gap. So does
  one that just equals the time since the last reading, since a restart may have come straight after that.
- If either of a link's counters moves faster than its capacity, that gap is missing in both directions,
  and the report warns of it. If that lasts more than three intervals on end, the contract is taken to
  be wrong, and the command exits with 2.
- Once a link's counters have outrun its capacity, an overcharge also has to hold with no limit on that
  link's missing intervals. If it only holds at the contract's capacity, the command exits with 2.
- A reading that's too large for the link's `counter_bits` exits with 2.
- Disagreements are found for each link and each direction, even a direction that isn't billed.
- A sample that the carrier lacks isn't a disagreement. It's counted, and is idle in the carrier's row.
- A carrier's sample that doesn't start on an interval, or that contradicts another, exits with 3. One
  that's outside the month is ignored.
- The verdict is about the invoice, and the carrier's samples play no part in it. A month with no
  invoice yet exits with 3.
- A percentage to discard is of all the month's intervals, whether or not they have samples.
- Our rates are rounded outward to whole bits a second. A bill is rounded once, to the nearest centavo,
  and a half goes up.
- A call is tried up to three times, for up to a minute each.
