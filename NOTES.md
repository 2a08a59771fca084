# Notes

## Rules that must always hold
1. Our parallel links are added interval by interval. Then exactly the contracted number of samples is discarded,
   and the busiest one left is billed.
2. A restart never becomes a traffic spike, and a counter that wraps loses no traffic.
3. We claim an overcharge only if it holds with every missing interval at full capacity.
4. If our readings are true to the microsecond and the traffic is within capacity, the bill for what we really carried
   is never below the lowest bill or above the highest, and no true sample is disputed. There's no allowance for part
   of an octet, so a link that's completely full for a whole gap can count as outrun. That gives a warning or a
   refusal, never a false claim.
5. An interval is listed as a disagreement exactly when the carrier's figure is outside our bounds for it
   by more than the tolerance.
6. A download that fails gives no verdict. It never passes for missing readings. Nor does a response that
   says it's incomplete, in one of the ways that README.md lists.
7. The highest bill, the amount claimed and the list of disagreements never count a link's missing time at
   a capacity that its counters have outrun.
8. A lost or slow poll never hides an outrun that both clocks show, by the rule below for readings that are too
   far apart or out of step. That rule never finds one in true counters that ran on within capacity.
9. An invoice is never called within the defensible range while a link is unmeasured.
10. The likely bill is never below the lowest defensible bill or above the highest. It never changes the range, the
    verdict, its amount or the two lists, and a run without `--estimate` does none of its work.
11. Spreading neither makes nor loses traffic, and nothing is measured or spread across a restart or a move. A link
    that moved is still one link, but its two ports' counters are never compared, and no traffic is counted twice.

## Other rules

### Readings
- If the monitor has two different readings for one time, neither is used. Exact repeats are ignored, and so is a
  port's reading from the wrong side of a move, even if the monitor sends it unasked.
- A reading that's too large for the link's `counter_bits` exits with 2.
- The bounds and the verdict never take traffic as even between two readings. So readings that aren't on
  the intervals' boundaries widen the range of bills, and never shift it.
- Where a counter may have wrapped several times between two readings, our bounds are the lowest and the
  highest rate that it allows. A figure between two wraps isn't disputed.

### Missing time
- If only part of an interval is missing, just those seconds of that link count at its full capacity.
- A gap of more than one and a half intervals is missing, since a counter's total doesn't bound a lost poll.
- An uptime may drift from the monitor's times by 5 seconds between two readings. Beyond that, or if the uptime stands
  still for a second, the readings are out of step, and the gap is missing.
- An uptime that falls counts as a restart, so SNMP's rollover after 497 days costs one gap. So does one that's no more
  than the time since the last reading, since a restart may have come straight after that.
- The gap at a move has a restart or no readings as its reason, if the rules above say so, and otherwise the move.
- A link is unmeasured if its missing stretches, whatever their reasons, cover the whole month. Anything that exits
  with 2 comes before its refusal, which names the contract's first such link and the reason for its first stretch.
  In a report, its warning comes before that link's others.

### An outrun link
- If either of a link's counters outruns it, that gap is missing in both directions. Only a gap that has some of the
  month counts.
- Two neighboring usable readings of one port, with no restart, that are too far apart or out of step, have
  outrun the link if either counter moved more than its capacity allows in the longer of two times: the
  monitor's, and the uptime's gain plus a second. A 64-bit counter that fell there may have been cleared, and
  doesn't count. A 32-bit one that fell has wrapped once.
- An interval with no upper bound has none in either direction, and counts as busier than any other. The carrier's
  figure for that link is only listed for being too low, and "Ours at most" then reads `no limit`.
- Such an interval uses up one discard, however many links it's unbounded for. If there are too many, the refusal names
  the contract's first link that was outrun, whatever the invoice. If several links are outrun for more than three
  intervals on end, the refusal names any one of them.
- The warning of samples above a link's capacity goes by the month's samples in either direction, whatever the
  tolerance. A link gets it once, where the warning of outrun counters would go, and never gets both. It changes no
  bill, verdict, list or exit code.

### The carrier and the bills
- The verdict is about the invoice, and the carrier's samples play no part in it. A month with no invoice yet exits
  with 3.
- Disagreements are found for each link and each direction, even a direction that isn't billed.
- A sample that the carrier lacks isn't a disagreement. It's counted, and is idle in the carrier's row.
- A carrier's sample that doesn't start on an interval, or that contradicts another, exits with 3. One
  that's outside the month is ignored.
- A response's `next` or `error` is 0 however that's written, as in `0.0`, but `[]`, `{}` and `"0"` fail the call.
  So does either field if it's given twice.
- A percentage to discard is of all the month's intervals, whether or not they have samples.
- Our rates are rounded outward to whole bits a second. A bill is rounded once, and half a centavo goes up.

### The likely bill
- `--tolerance` plays no part in it. It downloads nothing more, so a gap that reaches over one and a half intervals
  beyond the month isn't seen, and can't be spread.
- A gap between two neighboring usable readings is spread if it's at most four intervals long, it's measured
  or would be but for its length, and it's too short for a counter to go all the way round at capacity.
- What flowed from a spread gap's first reading up to each boundary is rounded down to a whole bit, and the last part
  gets the rest. If such gaps cover all of an interval, the link's likely rate there is the sum of their parts over its
  length, rounded down to whole bits a second.
- Any other interval is borrowed for that link. Each direction takes the carrier's figure, or idle if there's
  no sample, or the nearer of our bounds if that's outside them. The warning of too much borrowing comes after the
  link's other warnings and notes.
- The invoice is compared exactly with the percentage above the likely bill, and is worth querying for the whole
  difference. That changes no exit code but 0, and no refusal.
- `Averages` has each link's download and upload, billed or not, over the intervals that aren't borrowed and
  have a carrier's sample. Both means are rounded down to whole bits a second, and are `n/a` with no intervals.
- `Difference` is the carrier's mean less ours, as a percentage of ours, with a sign and two decimals. A half
  goes away from zero, and what rounds to nothing is `+0.00%`. It's `n/a` if our mean is zero or `n/a`.
