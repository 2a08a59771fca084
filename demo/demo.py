"""Makes up December 2026, serves it as both the monitor and the carrier, and runs PROGRAM on it.

usage: python3 demo/demo.py PROGRAM
"""
import bisect
import datetime
import http.server
import itertools
import json
import math
import os
import pathlib
import random
import subprocess
import sys
import threading
import urllib.parse

CONTRACT = pathlib.Path(__file__).with_name("contract.json")
START = int(datetime.datetime.fromisoformat("2026-12-01T00:00:00-03:00").timestamp())
MONTH = 31 * 86400
MARGIN = 600


def stamp(second):
    return datetime.datetime.fromtimestamp(START + second, datetime.timezone.utc).isoformat()


class Link:
    """A link's true traffic, which changes every minute. Times are seconds from START."""

    def __init__(self, terms, busiest_hour, seed):
        self.terms = terms
        self.random = random.Random(seed)
        self.rates = [self.daily_curve(busiest_hour, share) for share in (0.8, 0.3)]
        self.totals = [[0, *itertools.accumulate(rate * 60 for rate in rates)] for rates in self.rates]
        self.readings, self.samples = [], []

    def daily_curve(self, busiest_hour, share):
        """Returns the bytes a second in each minute."""
        most = self.terms["capacity_mbps"] * 125_000 * share
        hours = (second / 3600 - busiest_hour for second in range(-MARGIN, MONTH + 2 * MARGIN, 60))
        return [int(most * (0.6 + 0.4 * math.cos(hour * math.pi / 12)) * self.random.uniform(0.8, 1)) for hour in hours]

    def octets(self, direction, second):
        minute, rest = divmod(second + MARGIN, 60)
        return self.totals[direction][minute] + self.rates[direction][minute] * rest

    def poll(self, every, lateness=0, restarts=(), outage=range(0), delay=0):
        for due in range(-300, MONTH + 301, every):
            second = due + delay + self.random.randint(0, lateness)
            if second in outage:
                continue
            boot = max([-MARGIN, *(restart for restart in restarts if restart <= second)])
            counts = [(self.octets(d, second) - self.octets(d, boot)) % 2 ** self.terms["counter_bits"] for d in (0, 1)]
            self.readings.append((second, {"uptime_seconds": second - boot, "in_octets": counts[0], "out_octets": counts[1]}))

    def sample(self, interval):
        for second in range(0, MONTH, interval):
            bps = [(self.octets(d, second + interval) - self.octets(d, second)) * 8 // interval for d in (0, 1)]
            self.samples.append((second, {"download_bps": bps[0], "upload_bps": bps[1]}))


def run(program, contract, links, charge, port=0, options=()):
    """Runs the program against a server that has these links and this invoice."""

    class Handler(http.server.BaseHTTPRequestHandler):
        def do_GET(self):
            url = urllib.parse.urlsplit(self.path)
            query = dict(urllib.parse.parse_qsl(url.query))
            if url.path == "/invoices":
                return self.reply({"traffic_charge": charge})
            kind, name, time = {"/readings": ("readings", "port", "time"), "/samples": ("samples", "circuit", "start")}[url.path]
            rows = next(getattr(link, kind) for link in links if link.terms[name] == query[name])
            first, end = (bisect.bisect_left(rows, (self.second(query[bound]),)) for bound in ("from", "to"))
            self.reply({kind: [{time: stamp(second), **fields} for second, fields in rows[first:end]]})

        def second(self, text):
            return datetime.datetime.fromisoformat(text.replace("Z", "+00:00")).timestamp() - START

        def reply(self, value):
            body = json.dumps(value).encode()
            self.send_response(200)
            self.send_header("Content-Length", str(len(body)))
            self.end_headers()
            self.wfile.write(body)

        def log_message(self, *_):
            pass

    with http.server.ThreadingHTTPServer(("127.0.0.1", port), Handler) as server:
        threading.Thread(target=server.serve_forever, args=(0.02,), daemon=True).start()
        url = f"http://127.0.0.1:{server.server_port}"
        settings = {"MONITOR_URL": url, "CARRIER_URL": url, "CARRIER_TOKEN": "placeholder-token"}
        try:
            return subprocess.run([program, contract, "2026-12", *options], env={**os.environ, **settings}, capture_output=True, text=True)
        finally:
            server.shutdown()


def main():
    homes, shops = json.loads(CONTRACT.read_text())["links"]
    links = [Link(homes, busiest_hour=21, seed=1), Link(shops, busiest_hour=11, seed=2)]
    links[0].poll(300, lateness=2, restarts=[9 * 86400 + 4000])
    links[1].poll(300, lateness=2, outage=range(20 * 86400, 20 * 86400 + 7200))
    for link in links:
        link.sample(300)

    # The carrier took the restart for a wrap, and its invoice adds up each link's own peak.
    links[0].samples[9 * 288 + 13][1]["download_bps"] = 2**64 * 8 // 300
    peak = sum(sorted(fields["download_bps"] for _, fields in link.samples)[-447] for link in links)
    result = run(sys.argv[1], CONTRACT, links, round(1250 + (peak / 1e6 - 500) * 4, 2))
    print(result.stdout + result.stderr, end="")
    return result.returncode


if __name__ == "__main__":
    sys.exit(main())
