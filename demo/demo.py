"""Makes up December 2026, serves it as both the monitor and the carrier, and runs PROGRAM on it.

usage: python3 demo/demo.py PROGRAM

The made-up carrier overcharges, so PROGRAM exits with 1, and so does this script.
"""
import bisect
import datetime
import http.server
import itertools
import json
import math
import os
import pathlib
import random
import subprocess
import sys
import threading
import urllib.parse

CONTRACT = pathlib.Path(__file__).with_name("contract.json")
START = int(datetime.datetime.fromisoformat("2026-12-01T00:00:00-03:00").timestamp())
HOUR = 3600
DAY = 24 * HOUR
MONTH = 31 * DAY
INTERVAL = 300  # The contract has the default.
OCTETS_A_MEGABIT = 125_000

# The routers boot this long before the month, so that they can be polled just outside it.
MARGIN = 600

# The second at which each minute of traffic starts.
MINUTES = range(-MARGIN, MONTH + 2 * MARGIN, 60)


def stamp(second):
    return datetime.datetime.fromtimestamp(START + float(second), datetime.timezone.utc).isoformat()


class Link:
    """A link's true traffic, and what each side saw of it. Times are seconds from START."""

    def __init__(self, terms, rates, dice=None):
        """`rates` has download and then upload, as the octets a second in each of the MINUTES."""
        self.terms = terms
        self.rates = rates
        self.totals = [[0, *itertools.accumulate(rate * 60 for rate in direction)] for direction in rates]
        self.dice = dice or random.Random(0)
        self.readings, self.samples = [], []

    @classmethod
    def with_daily_peak(cls, terms, busiest_hour, seed):
        """Returns a link whose download reaches 80% of its capacity each day, and whose upload reaches 30%."""
        dice = random.Random(seed)

        def curve(share):
            most = terms["capacity_mbps"] * OCTETS_A_MEGABIT * share
            hours = (second / HOUR - busiest_hour for second in MINUTES)
            return [int(most * (0.6 + 0.4 * math.cos(hour * math.pi / 12)) * dice.uniform(0.8, 1)) for hour in hours]

        return cls(terms, [curve(0.8), curve(0.3)], dice)

    def octets(self, direction, second):
        minute, rest = divmod(second + MARGIN, 60)
        return self.totals[direction][minute] + int(self.rates[direction][minute] * rest)

    def reading(self, second, boot=-MARGIN):
        counts = [(self.octets(d, second) - self.octets(d, boot)) % 2 ** self.terms["counter_bits"] for d in (0, 1)]
        return second, {"uptime_seconds": int(second - boot), "in_octets": counts[0], "out_octets": counts[1]}

    def poll(self, every=INTERVAL, lateness=0, restarts=(), outage=range(0), delay=0):
        """Each poll is `delay` seconds late, and at random up to `lateness` more."""
        self.readings = []
        for due in range(-INTERVAL, MONTH + INTERVAL + 1, every):
            second = due + delay + self.dice.randint(0, lateness)
            if second not in outage:
                boot = max([-MARGIN, *(restart for restart in restarts if restart <= second)])
                self.readings.append(self.reading(second, boot))

    def sample(self, interval=INTERVAL):
        self.samples = []
        for second in range(0, MONTH, interval):
            bps = [(self.octets(d, second + interval) - self.octets(d, second)) * 8 // interval for d in (0, 1)]
            self.samples.append((second, {"download_bps": bps[0], "upload_bps": bps[1]}))


def run(program, contract, links, charge, port=0, options=()):
    """Runs the program against a server that has these links and this invoice."""

    class Handler(http.server.BaseHTTPRequestHandler):
        def do_GET(self):
            url = urllib.parse.urlsplit(self.path)
            query = dict(urllib.parse.parse_qsl(url.query))
            if url.path == "/invoices":
                return self.reply({"traffic_charge": charge})
            kind, name, time = {"/readings": ("readings", "port", "time"), "/samples": ("samples", "circuit", "start")}[url.path]
            rows = next(getattr(link, kind) for link in links if link.terms[name] == query[name])
            first, end = (bisect.bisect_left(rows, (self.second(query[bound]),)) for bound in ("from", "to"))
            self.reply({kind: [{time: stamp(second), **fields} for second, fields in rows[first:end]]})

        def second(self, text):
            return datetime.datetime.fromisoformat(text.replace("Z", "+00:00")).timestamp() - START

        def reply(self, value):
            body = json.dumps(value).encode()
            self.send_response(200)
            self.send_header("Content-Length", str(len(body)))
            self.end_headers()
            self.wfile.write(body)

        def log_message(self, *_):
            pass

    with http.server.ThreadingHTTPServer(("127.0.0.1", port), Handler) as server:
        threading.Thread(target=server.serve_forever, args=(0.02,), daemon=True).start()
        url = f"http://127.0.0.1:{server.server_port}"
        settings = {"MONITOR_URL": url, "CARRIER_URL": url, "CARRIER_TOKEN": "placeholder-token"}
        try:
            return subprocess.run([program, contract, "2026-12", *options], env={**os.environ, **settings}, capture_output=True, text=True)
        finally:
            server.shutdown()


def wrong_invoice(contract, links):
    """Returns the reais for each link's own peak added up, which is more than the peak of their sum."""
    discarded = MONTH // INTERVAL * contract["discard"]["percent_rounded_down"] // 100
    downloads = ([fields["download_bps"] for _, fields in link.samples] for link in links)
    mbps = sum(sorted(rates, reverse=True)[discarded] for rates in downloads) / 1e6
    price = contract["price"]
    return round(price["commit_mbps"] * price["per_mbps"] + (mbps - price["commit_mbps"]) * price["burst_per_mbps"], 2)


def main():
    contract = json.loads(CONTRACT.read_text())
    homes = Link.with_daily_peak(contract["links"][0], busiest_hour=21, seed=1)
    shops = Link.with_daily_peak(contract["links"][1], busiest_hour=11, seed=2)

    # One router restarts just after 01:06 on the 10th, and the other isn't polled for two hours on the 21st.
    restart = 9 * DAY + HOUR + 400
    homes.poll(lateness=2, restarts=[restart])
    shops.poll(lateness=2, outage=range(20 * DAY, 20 * DAY + 2 * HOUR))
    homes.sample()
    shops.sample()

    # The carrier took the restart for a wrap of the whole 64-bit counter.
    _, spike = homes.samples[restart // INTERVAL]
    spike["download_bps"] = 2**64 * 8 // INTERVAL

    result = run(sys.argv[1], CONTRACT, [homes, shops], wrong_invoice(contract, [homes, shops]))
    print(result.stdout + result.stderr, end="")
    return result.returncode


if __name__ == "__main__":
    sys.exit(main())
