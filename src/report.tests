import json
import ./compare { Range }
import ./counters { Doubt }

const contract_json = `
  {"account": "vila", "directions": "sum", "discard": {"samples": 400}, "price": {"per_mbps": 2},
   "links": [{"port": "te0", "circuit": "C-1", "capacity_mbps": 100, "counter_bits": 64}]}
  `

test "a report has the bills, the verdict, and everything that's in doubt" {
  terms = json.decode<Contract>(contract_json)
  month = time.YearMonth { year: 2026, month: 11 }
  period = terms.period(month)
  found = LinkFindings {
    link: terms.links[0],
    missing: [MissingStretch { from: period.start + 2s, to: period.start + 5m, doubt: :outrun }],
    unsampled: 1,
    has_sample_above_capacity: false,
    disagreements: [
      Disagreement {
        interval: 287,
        direction: :upload,
        carrier: 70_000_000,
        ours: Range { low: 5, high: 1_500_000 },
      },
    ],
  }

  findings = Findings {
    invoiced: 14_000,
    judgment: Judgment {
      lowest: Bill { peak: 40_025_000, charge: 8005 },
      highest: Bill { peak: 50_000_000, charge: 10_000 },
      verdict: :overcharged(4000),
    },
    by_carrier: Bill { peak: 70_000_000, charge: 14_000 },
    links: [found],
  }

  expect text(terms, month, period, terms.zone(), findings) == """
    Account vila, 2026-11, with times in America/Sao_Paulo
    8640 intervals of 300 s, less the busiest 400

                              Peak Mbps       Bill
    Lowest defensible         40.025000   R$ 80.05
    Highest defensible        50.000000  R$ 100.00
    By the carrier's samples  70.000000  R$ 140.00
    Invoiced                             R$ 140.00

    Overcharged by at least R$ 40.00, even with every missing interval at full capacity.
    Warning: the counters of te0 moved faster than 100 Mbps. If that isn't its capacity, these bills are wrong.
    The carrier lacks 1 sample for C-1. Its row counts that time as idle.

    Stretches missing from our counters: 1
    Port  From                 To                   Why
    te0   2026-11-01 00:00:02  2026-11-01 00:05:00  a counter moved faster than the link can carry

    Disagreements: 1
    Circuit  Interval             Direction  Carrier Mbps  Ours at least  Ours at most
    C-1      2026-11-01 23:55:00  upload        70.000000       0.000005      1.500000

    """
}

test "every link's doubts are reported, however many there are" {
  terms = json.decode<Contract>(contract_json)
  month = time.YearMonth { year: 2026, month: 11 }
  period = terms.period(month)
  links = Doubt.all.map(doubt => LinkFindings {
    link: Link { ..terms.links[0], port: "port-{doubt.name}", circuit: "circuit-{doubt.name}" },
    missing: [MissingStretch { from: period.start, to: period.start + 5m, doubt }],
    unsampled: Int(doubt),
    has_sample_above_capacity: true,
    disagreements: List.filled_by(200, interval => Disagreement {
      interval,
      direction: :download,
      carrier: 9,
      ours: Range { low: 1, high: 2 },
    }),
  })

  bill = Bill { peak: 0, charge: 0 }
  judgment = Judgment { lowest: bill, highest: bill, verdict: :defensible }
  printed = text(terms, month, period, terms.zone(), Findings {
    invoiced: 0,
    judgment,
    by_carrier: bill,
    links,
  })

  expect printed.contains("our counters: 5\n") and printed.contains("Disagreements: 1000\n")
  for doubt in Doubt.all {
    expect printed.count("\nport-{doubt.name} ") == 1
      and printed.count("\ncircuit-{doubt.name} ") == 200
    expect printed.contains("Warning: the counters of port-{doubt.name} ") == (doubt is :outrun)
    expect printed.contains("circuit-{doubt.name} go above 100 Mbps.") == (doubt is not :outrun)
    expect printed.contains(" for circuit-{doubt.name}. ") == (Int(doubt) > 0)
  }
}

test "a link is only called unmeasured if its stretches cover the month, and that's said first" {
  link = Link { port: "te0", circuit: "C-1", capacity_mbps: 100, counter_bits: 64 }
  period = Period { start: Moment.epoch(), interval_seconds: 300, intervals: 4, discarded: 0 }
  (head, gap, tail) = (each(0ms, 1us), each(0ms, 1us), each(0ms, 1us))
  stretches: List<MissingStretch> = [
    MissingStretch { from: period.start + head, to: period.start + 7m, doubt: :restart },
    MissingStretch { from: period.start + 7m + gap, to: period.end() - tail, doubt: :out_of_step },
  ]
  found = LinkFindings {
    link,
    missing: stretches,
    unsampled: 1,
    has_sample_above_capacity: false,
    disagreements: [],
  }

  lacks = "The carrier lacks 1 sample for C-1. Its row counts that time as idle.\n"
  if head + gap + tail == 0ms {
    expect warnings(found, period) == "Warning: nothing was measured on te0 in this month.\n{lacks}"
  } else {
    expect warnings(found, period) == lacks
  }
}

test "an invoice that isn't too high is never called an overcharge" {
  expect verdict_line(:defensible).starts_with("No overcharge can be claimed")
  expect verdict_line(:undercharged(7))
    == "No overcharge: the invoice is R$ 0.07 below the lowest defensible bill.\n"
}

test "the carrier's most absurd figure still has a difference" {
  expect averages.difference(u64.max_value(), 1).map(it => signed_percent(it))
    == "+1844674407370955161400.00%"
}
