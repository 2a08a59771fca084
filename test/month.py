#!/usr/bin/env python3
# Runs the built program on whole months over a real socket. Its bills are compared with ones that
# are worked out here from the true traffic, without reading any counter.
import json
import math
import os
import pathlib
import re
import sys
from fractions import Fraction

sys.dont_write_bytecode = True
sys.path.insert(0, str(pathlib.Path(__file__).resolve().parent.parent / "demo"))
import demo
from demo import DAY, HOUR, INTERVAL, MINUTES, MONTH, OCTETS_A_MEGABIT, Link

TERMS = json.loads(demo.CONTRACT.read_text())


# ## What's really owed


def billable(down, up, directions):
    def peak(figures):
        return sorted(figures, reverse=True)[len(down) * 5 // 100]

    return {
        "download": peak(down),
        "upload": peak(up),
        "sum": peak(map(sum, zip(down, up))),
        "busier_interval": peak(map(max, down, up)),
        "busier_peak": max(peak(down), peak(up)),
    }[directions]


def carriers_peak(links, directions):
    """Returns the bits a second that the carrier's own samples come to."""
    intervals = list(zip(*(link.samples for link in links)))
    down, up = ([sum(fields[name] for _, fields in row) for row in intervals] for name in ("download_bps", "upload_bps"))
    return billable(down, up, directions)


def true_bill(links, directions=TERMS["directions"], interval=INTERVAL):
    """Returns the centavos that the demo's contract charges: 250 for each of 500 Mbps, and 400 for each one more."""
    starts = range(0, MONTH, interval)
    down, up = (
        [sum(link.octets(d, start + interval) - link.octets(d, start) for link in links) for start in starts]
        for d in (0, 1)
    )
    mbps = Fraction(billable(down, up, directions) * 8, interval * 10**6)
    return math.floor(500 * 250 + max(mbps - 500, 0) * 400 + Fraction(1, 2))


# ## Running the program


def run(links, centavos, options=(), old_ports=(), **terms):
    """Runs the program on these links and this invoice. The contract is the demo's, but for `terms`."""
    pathlib.Path("contract.json").write_text(json.dumps({**TERMS, "links": [link.terms for link in links], **terms}))
    served = [*links, *old_ports]
    return demo.run(os.environ["PROGRAM"], "contract.json", served, centavos / 100, int(os.environ["PORT"]), options)


def centavos_in(result, row):
    reais, cents = re.search(rf"\n{row} .* R\$ (\d+)\.(\d\d)\n", result.stdout).groups()
    return int(reais + cents)


def words_of(result):
    return " ".join(result.stdout.split())


def bills(links, centavos, old_ports=(), **terms):
    """Returns the exit code, and the lowest and highest bill. The carrier's samples have to be true."""
    result = run(links, centavos, old_ports=old_ports, **terms)
    assert "Disagreements: none" in result.stdout, result
    whole, millionths = re.search(r"By the carrier's samples +(\d+)\.(\d{6}) ", result.stdout).groups()
    assert int(whole + millionths) == carriers_peak(links, {**TERMS, **terms}["directions"]), result
    return result.returncode, centavos_in(result, "Lowest defensible"), centavos_in(result, "Highest defensible")


# ## Links


def observed(link, interval=INTERVAL, **polling):
    link.poll(**polling)
    link.sample(interval)
    return link


def daily_links(count, interval=INTERVAL, **polling):
    """Returns links like the demo's two, which are each busiest at another hour."""
    links = []
    for i in range(count):
        terms = {**TERMS["links"][i % 2], "port": f"port {i}", "circuit": f"circuit/{i}"}
        links.append(observed(Link.with_daily_peak(terms, busiest_hour=21 - 5 * i, seed=i), interval, **polling))
    return links


def downloading(capacity_mbps, counter_bits, mbps_at):
    """Returns a link that downloads `mbps_at(second)`, and uploads nothing."""
    terms = {"port": "p0", "circuit": "C0", "capacity_mbps": capacity_mbps, "counter_bits": counter_bits}
    return observed(Link(terms, [[mbps_at(second) * OCTETS_A_MEGABIT for second in MINUTES], [0] * len(MINUTES)]))


def one_real_a_mbps(discarded):
    return {"directions": "download", "discard": {"samples": discarded}, "price": {"per_mbps": 1}}


# ## The scenarios

SCENARIOS = []


def scenario(function):
    SCENARIOS.append(function)
    return function


@scenario
def readings_on_the_boundaries_give_the_bill_to_the_centavo():
    links = daily_links(3)
    for directions in "download", "upload", "sum", "busier_interval", "busier_peak":
        owed = true_bill(links, directions)
        assert bills(links, owed, directions=directions) == (0, owed, owed), (directions, owed)

    owed = true_bill(links)
    assert bills(links, owed + 1) == (1, owed, owed)


@scenario
def late_polls_restarts_and_an_outage_leave_a_narrow_range():
    for count, interval in (2, 300), (8, 60):
        links = daily_links(count, interval, every=60, lateness=1, restarts=[70_000, 900_031], outage=range(500_000, 510_000))
        owed = true_bill(links, interval=interval)
        code, low, high = bills(links, owed, interval_seconds=interval)
        assert code == 0 and owed * 0.95 < low <= owed <= high < owed * 1.05, (code, low, owed, high)


@scenario
def bursts_that_outrun_the_capacity_use_up_discards_and_leave_the_highest_bill_exact():
    def is_burst(second):
        return 0 <= second < DAY and second // INTERVAL % 2 == 0

    calm, other = daily_links(2)
    downloads = [5000 * OCTETS_A_MEGABIT if is_burst(second) else rate for second, rate in zip(MINUTES, calm.rates[0])]
    links = [observed(Link(calm.terms, [downloads, calm.rates[1]])), other]
    owed = true_bill(links, "download")
    code, low, high = bills(links, owed + 1, directions="download")
    assert code == 1 and low < owed == high, (code, low, owed, high)


@scenario
def the_likely_bill_catches_ten_percent_that_late_and_lost_polls_leave_in_the_range():
    links = daily_links(2)
    for link in links:
        link.terms.update(capacity_mbps=10_000, counter_bits=64)
        link.poll(delay=20)
        link.readings = [reading for reading in link.readings if link.dice.random() >= 0.02]

    owed = true_bill(links)
    estimate = ["--estimate", "2"]
    plain, queried, honest = run(links, round(owed * 1.1)), run(links, round(owed * 1.1), estimate), run(links, owed, estimate)
    for result, code in (plain, 0), (queried, 4), (honest, 0):
        assert result.returncode == code and "No overcharge can be claimed" in result.stdout, result
    assert owed * 0.99 < centavos_in(honest, "Likely") < owed * 1.01, (honest, owed)
    assert re.findall(r"load .* ([+-]\d+\.\d\d)%\n", honest.stdout) == ["+0.00"] * 4, honest


@scenario
def a_move_within_one_router_costs_just_its_own_interval():
    links = daily_links(2)
    moved, at = links[0], 14 * DAY + 12 * HOUR + 100

    # Both ports are polled all month, and have other traffic while they don't have the link.
    old = observed(Link.with_daily_peak({**moved.terms, "port": "old", "circuit": "other"}, busiest_hour=3, seed=9))
    own, other = moved.readings, old.readings
    old.readings = [reading for reading in own if reading[0] < at] + [reading for reading in other if reading[0] >= at]
    moved.readings = [reading for reading in other if reading[0] < at] + [
        (second, {**fields, "in_octets": fields["in_octets"] + 10**9}) for second, fields in own if second >= at
    ]
    moved.terms["moved"] = {"from_port": "old", "at": demo.stamp(at)}

    owed = true_bill(links)
    for invoiced, expected in (owed, 0), (round(owed * 1.1), 1):
        code, low, high = bills(links, invoiced, old_ports=[old])
        assert code == expected and owed * 0.999 < low <= owed <= high < owed * 1.001, (code, low, owed, high)


@scenario
def only_the_carriers_samples_warn_of_an_outrun_that_a_32_bit_wrap_hides():
    link = downloading(100, 32, lambda second: 130 if 20 * HOUR <= second % DAY < 22 * HOUR else 40)
    result = run([link], 130_00, **one_real_a_mbps(discarded=446))
    report = words_of(result)
    assert result.returncode == 1 and report.count("est defensible 40.000000 R$ 40.00 ") == 2, report[:999]
    assert "Disagreements: 744 " in report, report[:999]
    assert report.count("Warning") == report.count("Warning: the carrier's samples for C0 go above 100 Mbps.") == 1, report[:999]


@scenario
def a_poll_that_says_it_was_900_microseconds_late_leaves_the_true_peak_in_the_range():
    peak = 4 * DAY + 20 * HOUR
    link = downloading(10_000, 64, lambda second: 8000 if peak <= second < peak + INTERVAL else 2000)
    late = link.reading(peak + Fraction(900, 10**6))
    link.readings = [late if reading[0] == peak else reading for reading in link.readings]

    result = run([link], 8000_00, ["--estimate", "2"], **one_real_a_mbps(discarded=0))
    report = words_of(result)
    assert result.returncode == 0 and "Disagreements: none" in report, report
    assert re.findall(r"(?:est defensible|Likely) (\S+)", report) == ["7999.976000", "8000.006000", "7999.982000"], report


if __name__ == "__main__":
    for play in SCENARIOS:
        play()
