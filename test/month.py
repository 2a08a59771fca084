#!/usr/bin/env python3
# Runs the built program on whole months over a real socket. Its bills are compared with ones that
# are worked out here from the true traffic, without reading any counter.
import itertools
import json
import math
import os
import pathlib
import re
import sys
import types
from fractions import Fraction

sys.dont_write_bytecode = True
sys.path.insert(0, str(pathlib.Path(__file__).resolve().parent.parent / "demo"))
import demo

TERMS = json.loads(demo.CONTRACT.read_text())


def billable(down, up, directions):
    def peak(figures):
        return sorted(figures, reverse=True)[len(down) * 5 // 100]

    return {
        "download": peak(down),
        "upload": peak(up),
        "sum": peak(map(sum, zip(down, up))),
        "busier_interval": peak(map(max, down, up)),
        "busier_peak": max(peak(down), peak(up)),
    }[directions]


def carriers_peak(links, directions):
    """Returns the bits a second that the carrier's own samples come to."""
    intervals = list(zip(*(link.samples for link in links)))
    down, up = ([sum(fields[name] for _, fields in row) for row in intervals] for name in ("download_bps", "upload_bps"))
    return billable(down, up, directions)


def true_bill(links, directions, interval):
    """Returns the centavos that the demo's contract charges."""
    starts = range(0, demo.MONTH, interval)
    down, up = (
        [sum(link.octets(d, start + interval) - link.octets(d, start) for link in links) for start in starts]
        for d in (0, 1)
    )
    mbps = Fraction(billable(down, up, directions) * 8, interval * 10**6)
    return math.floor(500 * 250 + max(mbps - 500, 0) * 400 + Fraction(1, 2))


def check(links, centavos, old_ports=(), **terms):
    """Returns the exit code, and the lowest and highest bill. The carrier's samples are all true."""
    pathlib.Path("contract.json").write_text(json.dumps({**TERMS, "links": [link.terms for link in links], **terms}))
    result = demo.run(os.environ["PROGRAM"], "contract.json", [*links, *old_ports], centavos / 100, int(os.environ["PORT"]))
    assert "Disagreements: none" in result.stdout, result
    whole, millionths = re.search(r"By the carrier's samples +(\d+)\.(\d{6}) ", result.stdout).groups()
    assert int(whole + millionths) == carriers_peak(links, {**TERMS, **terms}["directions"]), result
    low, high = (int(reais + cents) for reais, cents in re.findall(r"est defensible .* R\$ (\d+)\.(\d\d)\n", result.stdout))
    return result.returncode, low, high


def make_links(count, interval, **polling):
    links = []
    for i in range(count):
        terms = {**TERMS["links"][i % 2], "port": f"port {i}", "circuit": f"circuit/{i}"}
        links.append(demo.Link(terms, busiest_hour=21 - 5 * i, seed=i))
        links[-1].poll(**polling)
        links[-1].sample(interval)
    return links


# With every reading on a boundary, the bill is known to the centavo.
links = make_links(3, 300, every=300)
for directions in "download", "upload", "sum", "busier_interval", "busier_peak":
    owed = true_bill(links, directions, 300)
    assert check(links, owed, directions=directions) == (0, owed, owed), (directions, owed)
assert check(links, owed + 1) == (1, owed, owed)

# With late polls, restarts and an outage, an honest carrier is cleared, and the range is still narrow.
for count, interval in (2, 300), (8, 60):
    links = make_links(count, interval, every=60, lateness=1, restarts=[70_000, 900_031], outage=range(500_000, 510_000))
    owed = true_bill(links, "busier_peak", interval)
    code, low, high = check(links, owed, interval_seconds=interval)
    assert code == 0 and owed * 0.95 < low <= owed <= high < owed * 1.05, (code, low, owed, high)

# Bursts that outrun the capacity use up discards, and leave the highest bill exact. Here they fill
# every other interval for a day.
links = make_links(2, 300, every=300)
burst = links[0]
for minute in range(10, 1450):
    if minute % 10 < 5:
        burst.rates[0][minute] = 5000 * 125_000
burst.totals[0] = [0, *itertools.accumulate(rate * 60 for rate in burst.rates[0])]
burst.readings, burst.samples = [], []
burst.poll(every=300)
burst.sample(300)
owed = true_bill(links, "download", 300)
code, low, high = check(links, owed + 1, directions="download")
assert code == 1 and low < owed == high, (code, low, owed, high)

# With polls that are 20 s late and sometimes lost, a carrier that counts 10% too much is within the
# range. The likely bill is within 1% of the true one, so that invoice is queried, and a true one isn't.
links = make_links(2, 300, every=300)
for link in links:
    link.terms.update(capacity_mbps=10_000, counter_bits=64)
    link.readings = []
    link.poll(every=300, delay=20)
    link.readings = [reading for reading in link.readings if link.random.random() >= 0.02]
owed = true_bill(links, "busier_peak", 300)
pathlib.Path("contract.json").write_text(json.dumps({**TERMS, "links": [link.terms for link in links]}))
for invoiced, options, code in (owed * 1.1, [], 0), (owed * 1.1, ["--estimate", "2"], 4), (owed, ["--estimate", "2"], 0):
    result = demo.run(os.environ["PROGRAM"], "contract.json", links, round(invoiced) / 100, int(os.environ["PORT"]), options)
    assert result.returncode == code and "No overcharge can be claimed" in result.stdout, result
reais, cents = re.search(r"Likely .* R\$ (\d+)\.(\d\d)\n", result.stdout).groups()
assert owed * 0.99 < int(reais + cents) < owed * 1.01, (reais, cents, owed)
assert re.findall(r"load .* ([+-]\d+\.\d\d)%\n", result.stdout) == ["+0.00"] * 4, result

# One link's fiber goes to another port of the same router, and both ports are polled all month. Only the
# interval of the move is missing, so an invoice that's 10% too high is caught.
links = make_links(2, 300, every=300)
moved, at = links[0], 14 * 86_400 + 43_300
old = demo.Link({**moved.terms, "port": "old", "circuit": "other"}, busiest_hour=3, seed=9)
old.poll(every=300)
own, other = moved.readings, old.readings
old.readings = [reading for reading in own if reading[0] < at] + [reading for reading in other if reading[0] >= at]
moved.readings = [reading for reading in other if reading[0] < at] + [
    (second, {**fields, "in_octets": fields["in_octets"] + 10**9}) for second, fields in own if second >= at
]
moved.terms["moved"] = {"from_port": "old", "at": demo.stamp(at)}
owed = true_bill(links, "busier_peak", 300)
for invoiced, expected in (owed, 0), (round(owed * 1.1), 1):
    code, low, high = check(links, invoiced, old_ports=[old])
    assert code == expected and owed * 0.999 < low <= owed <= high < owed * 1.001, (code, low, owed, high)


def check_download(capacity, counter_bits, mbps, discarded, reais, options=(), late=None):
    """Returns the exit code and the report's words, at R$ 1 a Mbps. `mbps` has each interval's download.

    The poll that begins the interval `late` is taken 900 microseconds into it.
    """
    terms = {"port": "p0", "circuit": "C0", "capacity_mbps": capacity, "counter_bits": counter_bits}
    link = types.SimpleNamespace(terms=terms, readings=[])
    link.samples = [(i * 300, {"download_bps": rate * 10**6, "upload_bps": 0}) for i, rate in enumerate(mbps)]
    bits = 0
    for i, rate in enumerate([*mbps, 0]):
        micros = 900 if i == late else 0
        octets = (bits + rate * micros) // 8 % 2**counter_bits
        link.readings.append((i * 300 + micros / 10**6, {"uptime_seconds": 10**6 + i * 300, "in_octets": octets, "out_octets": 0}))
        bits += rate * 300 * 10**6
    contract = {"account": "vila", "directions": "download", "discard": {"samples": discarded}, "price": {"per_mbps": 1}}
    pathlib.Path("contract.json").write_text(json.dumps({**contract, "links": [terms]}))
    result = demo.run(os.environ["PROGRAM"], "contract.json", [link], reais, int(os.environ["PORT"]), options)
    return result.returncode, " ".join(result.stdout.split())


# A 32-bit counter's wrap hides each evening's excess, so only the carrier's samples can warn of it.
code, report = check_download(100, 32, [130 if 240 <= i % 288 < 264 else 40 for i in range(8928)], discarded=446, reais=130)
assert code == 1 and report.count("est defensible 40.000000 R$ 40.00 ") == 2 and "Disagreements: 744 " in report, report[:999]
assert report.count("Warning") == report.count("Warning: the carrier's samples for C0 go above 100 Mbps.") == 1, report[:999]

# A poll that's 0.9 ms late, and says so, leaves the true peak in the range.
peak = 4 * 288 + 240
mbps = [8000 if i == peak else 2000 for i in range(8928)]
code, report = check_download(10_000, 64, mbps, discarded=0, reais=8000, options=["--estimate", "2"], late=peak)
assert code == 0 and "Disagreements: none" in report, report
assert re.findall(r"(?:est defensible|Likely) (\S+)", report) == ["7999.976000", "8000.006000", "7999.982000"], report
