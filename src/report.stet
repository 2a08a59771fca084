// Writes what was found, for a person to read and to send to the carrier.
import printf
import time
import unicode
import zone
import ./averages { Averages }
import ./billing { Bill, Judgment, Verdict }
import ./compare { Disagreement }
import ./contract { Contract, Link, Period }
import ./measure { MissingStretch }
import ./peak { Direction, Rate }
import ./tariff { Centavos }

// `unsampled` counts the intervals that the carrier has no sample for.
pub data LinkFindings {
  link: Link,
  missing: List<MissingStretch>,
  unsampled: Size,
  has_sample_above_capacity: Bool,
  disagreements: List<Disagreement>,
}

// `by_carrier` is what the contract charges for the carrier's own samples.
pub data Findings {
  invoiced: Centavos,
  judgment: Judgment,
  by_carrier: Bill,
  links: List<LinkFindings>,
}

// `borrowed` counts the intervals in which the link's own readings couldn't be spread.
pub data LikelyLink { link: Link, borrowed: Size, averages: Averages }

// `amount_to_query` is how far the invoice is above the likely bill, if that's enough to be worth
// querying.
pub data LikelyFindings { bill: Bill, amount_to_query: Centavos?, links: List<LikelyLink> }

// Whether the text reads as this many units, with exactly so many digits after its point.
spec fn is_written(text: [u8], units: Int, places: Size) -> Bool {
  point = text.size - places - 1
  point > 0
    and text[point] == '.'
    and (every i in 0..text.size { i == point or '0' <= text[i] <= '9' })
    and value_of_digits(text[..point], 10) * 10.power(places)
        + value_of_digits(text[point + 1..], 10)
      == units
}

fn mbps(rate: Rate) -> Text {
  claim if rate >= 0 { is_written(result, rate, 6) }

  "{rate / 1_000_000}.{Int(rate % 1_000_000).zero_pad(6)}"
}

fn reais(amount: Centavos) -> Text {
  claim if amount >= 0 {
    result.starts_with("R$ ") and is_written(result.bytes[3..], amount, 2)
  }

  "R$ {amount / 100}.{Int(amount % 100).zero_pad(2)}"
}

fn signed_percent(hundredths: i128) -> Text {
  (sign, size) = if hundredths < 0 { ("-", -hundredths) } else { ("+", hundredths) }
  "{sign}{size / 100}.{Int(size % 100).zero_pad(2)}%"
}

fn local(clocks: zone.Zone, moment: Moment) -> Text { clocks.format("%F %T", moment) }

fn heading(terms: Contract, month: time.YearMonth, period: Period) -> Text {
  "Account {printf.replace_control_chars(terms.account)}, {month}, with times in {terms.time_zone}\n"
    + "{period.intervals} intervals of {period.interval_seconds} s, less the busiest {period.discarded}\n"
}

fn bill_row(title: Str, bill: Bill) -> List<Text> { [title, mbps(bill.peak), reais(bill.charge)] }

fn bills(findings: Findings, likely: LikelyFindings?) -> Text {
  // Each figure is in its own row and column.
  claim result
    == unicode.format_table(
      [
        ["", "Peak Mbps", "Bill"],
        [
          "Lowest defensible",
          mbps(findings.judgment.lowest.peak),
          reais(findings.judgment.lowest.charge),
        ],
        [
          "Highest defensible",
          mbps(findings.judgment.highest.peak),
          reais(findings.judgment.highest.charge),
        ],
      ]
        + (if likely is some(found) {
          [["Likely", mbps(found.bill.peak), reais(found.bill.charge)]]
        } else {
          []
        })
        + [
          [
            "By the carrier's samples",
            mbps(findings.by_carrier.peak),
            reais(findings.by_carrier.charge),
          ],
          ["Invoiced", "", reais(findings.invoiced)],
        ],
      [:left, :right, :right],
    )

  var rows: List<List<Text>> = [
    ["", "Peak Mbps", "Bill"],
    bill_row("Lowest defensible", findings.judgment.lowest),
    bill_row("Highest defensible", findings.judgment.highest),
  ]
  if likely is some(found) { rows.push(bill_row("Likely", found.bill)) }
  rows.push(bill_row("By the carrier's samples", findings.by_carrier))
  rows.push(["Invoiced", "", reais(findings.invoiced)])
  unicode.format_table(rows, [:left, :right, :right])
}

fn verdict_line(verdict: Verdict) -> Text {
  claim match verdict {
    :overcharged(amount) => result.starts_with("Overcharged by at least {reais(amount)},")
    :defensible => result.starts_with("No overcharge can be claimed")
    :undercharged(amount) =>
      result.starts_with("No overcharge: the invoice is {reais(amount)} below")
  }

  match verdict {
    :overcharged(amount) => "Overcharged by at least {reais(amount)}, even with every missing interval at full capacity.\n"
    :defensible => "No overcharge can be claimed: the invoice is within the defensible range.\n"
    :undercharged(amount) =>
      "No overcharge: the invoice is {reais(amount)} below the lowest defensible bill.\n"
  }
}

fn query_line(amount_to_query: Centavos?) -> Text {
  claim if amount_to_query is some(amount) {
    result.starts_with("Worth querying: the invoice is {reais(amount)} above the likely bill,")
  } else {
    result.is_empty()
  }

  amount = amount_to_query else return ""
  "Worth querying: the invoice is {reais(amount)} above the likely bill, which is only an estimate.\n"
}

fn warnings(found: LinkFindings, period: Period) -> Text {
  var lines = ""
  port = printf.replace_control_chars(found.link.port)
  circuit = printf.replace_control_chars(found.link.circuit)
  if measure.is_unmeasured(found.missing, period) {
    lines.add("Warning: nothing was measured on {port} in this month.\n")
  }

  // The highest bill rests on the capacity, so anything that contradicts it goes by the verdict.
  if measure.was_outrun(found.missing) {
    lines.add(
      "Warning: the counters of {port} moved faster than {found.link.capacity_mbps} Mbps. If that isn't its capacity, these bills are wrong.\n"
    )
  } else if found.has_sample_above_capacity {
    lines.add(
      "Warning: the carrier's samples for {circuit} go above {found.link.capacity_mbps} Mbps. If that isn't its capacity, these bills are wrong.\n"
    )
  }

  if found.unsampled > 0 {
    lines.add(
      "The carrier lacks {found.unsampled.with_noun("sample", "samples")} for {circuit}. Its row counts that time as idle.\n"
    )
  }

  lines
}

// A link that borrows more intervals than are discarded may well have borrowed the peak.
fn borrowing_warning(found: LikelyLink, period: Period) -> Text {
  if found.borrowed <= period.discarded { return "" }
  port = printf.replace_control_chars(found.link.port)
  "Warning: the likely bill relies on the carrier's samples for {port}.\n"
}

fn all_warnings(findings: Findings, likely: LikelyFindings?, period: Period) -> Text {
  var lines = ""
  for i, found in findings.links {
    lines.add(warnings(found, period))
    if likely is some(estimated) { lines.add(borrowing_warning(estimated.links[i], period)) }
  }

  lines
}

fn section(
  title: Str,
  columns: List<Text>,
  alignments: [unicode.Align],
  rows: List<List<Text>>,
) -> Text {
  if rows.is_empty() { return "{title}: none\n" }
  "{title}: {rows.size}\n" + unicode.format_table([columns] + rows, alignments)
}

fn average_row(found: LikelyLink, direction: Direction) -> List<Text> {
  start: List<Text> = [found.link.circuit, direction.name, "{found.averages.intervals}"]
  means = found.averages.means else return start + ["n/a", "n/a", "n/a"]
  (carrier, ours) = (compare.rate(means.carrier, direction), compare.rate(means.ours, direction))
  difference = averages.difference(carrier, ours).map(it => signed_percent(it)) else "n/a"
  start + [mbps(carrier), mbps(ours), difference]
}

// This ends with its own blank line, since it's only there if there's a likely bill.
fn averages_table(likely: LikelyFindings?) -> Text {
  estimated = likely else return ""
  var rows: List<List<Text>> = [
    ["Circuit", "Direction", "Intervals", "Carrier Mbps", "Our Mbps", "Difference"],
  ]
  for found in estimated.links {
    for direction in Direction.all { rows.push(average_row(found, direction)) }
  }

  "Averages\n" + unicode.format_table(rows, [:left, :left, :right, :right, :right, :right]) + "\n"
}

fn missing_stretches(links: [LinkFindings], clocks: zone.Zone) -> Text {
  claim before section(_, _, _, listed) { listed.size == links.sum(found => found.missing.size) }

  var rows = List<List<Text>>()
  for found in links {
    for stretch in found.missing {
      rows.push([
        found.link.port,
        local(clocks, stretch.from),
        local(clocks, stretch.to),
        stretch.doubt.text,
      ])
    }
  }

  section("Stretches missing from our counters", ["Port", "From", "To", "Why"], [], rows)
}

fn disagreements(links: [LinkFindings], period: Period, clocks: zone.Zone) -> Text {
  claim before section(_, _, _, listed) {
    listed.size == links.sum(found => found.disagreements.size)
  }

  var rows = List<List<Text>>()
  for found in links {
    for each_one in found.disagreements {
      rows.push([
        found.link.circuit,
        local(clocks, period.start_of(each_one.interval)),
        each_one.direction.name,
        mbps(each_one.carrier),
        mbps(each_one.ours.low),
        each_one.ours.high.map(limit => mbps(limit)) else "no limit",
      ])
    }
  }

  section(
    "Disagreements",
    ["Circuit", "Interval", "Direction", "Carrier Mbps", "Ours at least", "Ours at most"],
    [:left, :left, :left, :right, :right, :right],
    rows,
  )
}

pub fn text(
  terms: Contract,
  month: time.YearMonth,
  period: Period,
  clocks: zone.Zone,
  findings: Findings,
  likely: LikelyFindings? = none,
) -> Text {
  // The bills and the verdict come straight after the heading.
  claim result.starts_with(
    heading(terms, month, period)
      + "\n"
      + bills(findings, likely)
      + "\n"
      + verdict_line(findings.judgment.verdict)
      + query_line(likely?.amount_to_query)
  )

  [
    heading(terms, month, period),
    bills(findings, likely),
    verdict_line(findings.judgment.verdict)
      + query_line(likely?.amount_to_query)
      + all_warnings(findings, likely, period),
    averages_table(likely) + missing_stretches(findings.links, clocks),
    disagreements(findings.links, period, clocks),
  ].join("\n")
}
