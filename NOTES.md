# Notes

## Open questions
- **What do the two servers look like?** SPEC.md names no API, so the program has a small JSON one for
  each. A real monitor or carrier portal will need an adapter, or a change to src/monitor.stet or
  src/carrier.stet.
- **May traffic be taken as even between two readings?** We say no. That would smooth away real peaks, and
  could accuse an honest carrier. So readings that aren't on the intervals' boundaries widen the range of
  bills, and never shift it.
- **What if only part of an interval is missing?** The missing seconds of that link count at its full
  capacity, and the measured ones count as measured.

## Rules that must always hold
1. Our parallel links are added interval by interval, before anything is discarded.
2. Exactly the contracted number of samples is discarded, and the busiest one left is billed.
3. A restart never becomes a traffic spike, and a counter that wraps loses no traffic.
4. We claim an overcharge only if it holds with every missing interval at full capacity.
5. The bill for what we really carried is never below the lowest bill or above the highest.
6. An interval is listed as a disagreement exactly when our counters rule out the carrier's figure.
7. A download that fails gives no verdict. It never passes for missing readings.
