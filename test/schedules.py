#!/usr/bin/env python3
"""Runs the built server on the schedules that are too much work for a scene."""
import http.server
import json
import os
import subprocess
import threading
import time
import urllib.error
import urllib.request

TOKEN = "0123456789abcdef-ann"
TWO_WELLS = [{"id": "W-17", "x": 100, "y": 0}, {"id": "W-23", "x": -300, "y": 400}]


class Registry(http.server.BaseHTTPRequestHandler):
    wells = []

    def do_GET(self):
        body = json.dumps({"total": len(Registry.wells), "wells": Registry.wells}).encode()
        self.send_response(200)
        self.send_header("content-length", str(len(body)))
        self.end_headers()
        self.wfile.write(body)

    def log_message(self, *_):
        pass


def start_server(registry_port):
    settings = {
        "APPLICANT_TOKENS": f"ann:{TOKEN}",
        "REGISTRY_URL": f"http://127.0.0.1:{registry_port}",
        "RADIUS_M": "1000",
        "DRAWDOWN_LIMIT_M": "2",
    }
    server = subprocess.Popen([os.environ["PROGRAM"]], env=os.environ | settings, stdout=subprocess.PIPE)
    assert server.stdout.readline(), "the server didn't start"
    return server


def at_x(x, kind="barrier"):
    return {"kind": kind, "through": {"x": x, "y": 0}, "bearing_deg": 0}


def at_y(y):
    return {"kind": "barrier", "through": {"x": 0, "y": y}, "bearing_deg": 90}


def submit(periods, cycles, well_count, boundaries=(), expected=201, first_wells=TWO_WELLS, **fields):
    """Each period is its days and its rate. After the first wells come those at (1, 10), (2, 10) and so on."""
    row = [{"id": str(i), "x": 1 + i % 250, "y": 10} for i in range(well_count - len(first_wells))]
    Registry.wells = first_wells + row
    proposal = {
        "well": {"x": 0, "y": 0},
        "schedule": [{"days": days, "rate_m3_per_day": rate} for days, rate in periods],
        "cycles": cycles,
        "transmissivity_m2_per_day": 250,
        "storage": 0.1,
        "boundaries": boundaries,
    } | fields
    headers = {"authorization": f"Bearer {TOKEN}", "content-type": "application/json"}
    request = urllib.request.Request(os.environ["URL"] + "/checks", json.dumps(proposal, indent=4).encode(), headers)
    began = time.monotonic()
    try:
        reply = urllib.request.urlopen(request, timeout=90)
    except urllib.error.HTTPError as refusal:
        reply = refusal
    text = reply.read()
    print(f"{len(periods)} periods, {well_count} wells: {reply.status}, {time.monotonic() - began:.2f} s")
    assert reply.status == expected, text[:300]
    check = json.loads(text)
    assert reply.status != 201 or len(check["neighbors"]) == well_count
    return check


def expect(check, index, **figures):
    neighbor = check["neighbors"][index]
    assert all(abs(neighbor[name] - value) <= 0.0001 for name, value in figures.items()), neighbor


def sealed_basin_never_recovers():
    check = submit([(100, 2500)], 1, 2, [at_x(300), at_x(-600), at_y(600), at_y(-600)])
    assert check["verdict"] == "over_limit"
    expect(check, 0, drawdown_m=4.4392, worst_day=100, days_over_limit=3732, first_day_over_limit=19)
    expect(check, 1, drawdown_m=2.3148, days_over_limit=3636, first_day_over_limit=115)
    expect(check, 0, drawdown_without_boundaries_m=3.2133)
    expect(check, 1, drawdown_without_boundaries_m=0.8712)


def thirty_years_by_the_month():
    months = [(30, 100 * month) for month in range(1, 13)]
    check = submit(months, 30, 200)
    expect(check, 0, drawdown_m=2.4509, worst_day=10800, first_day_over_limit=1431)
    expect(check, 1, drawdown_m=1.2869, worst_day=10807)

    check = submit(months, 30, 200, [at_x(300), at_y(600)])
    expect(check, 0, drawdown_m=5.2549, worst_day=10800)
    expect(check, 1, drawdown_m=3.9157, worst_day=10811)

    check = submit(months, 30, 50, [at_x(300), at_x(-600, "recharge")])
    expect(check, 0, drawdown_m=2.1212, days_over_limit=744, first_day_over_limit=343)
    expect(check, 0, drawdown_without_boundaries_m=2.4509)
    expect(check, 1, drawdown_m=0.5064, drawdown_without_boundaries_m=1.2869)


SEASONS = [(120, 100), (245, 0)], 30
BASIN = [at_x(1000), at_x(-1000), at_y(1000), at_y(-1000)]


def seasons_in_a_basin():
    check = submit(*SEASONS, 20, BASIN)
    assert check["verdict"] == "within_limit"
    expect(check, 0, drawdown_m=1.0054, worst_day=10705)
    expect(check, 1, drawdown_m=0.9119, worst_day=10715)
    expect(check, 2, drawdown_m=1.1514, worst_day=10705)


def narrow_basin_fits_few_neighbors():
    narrow = [at_x(50), at_x(-50), at_y(1500), at_y(-1500)]
    check = submit(*SEASONS, 9, narrow, first_wells=[])
    assert check["verdict"] == "over_limit"
    expect(check, 0, drawdown_m=12.8728, worst_day=10705)
    assert submit(*SEASONS, 10, narrow, expected=422, first_wells=[])["error"] == "schedule_too_large"


def fortnight_in_a_valley():
    check = submit([(14, 100)], 1, 20, [at_x(450), at_x(-450)], transmissivity_m2_per_day=1000, storage=0.0001)
    assert check["verdict"] == "within_limit"
    for index, drawdown_m in enumerate([0.7478, 0.7192, 0.7840]):
        expect(check, index, drawdown_m=drawdown_m, worst_day=14)


# The rate changes on each of 36,500 days. slow/busiest.py sends this with the 30 wells that fit.
BUSIEST = [(1, 100), (1, 0.5)] * 250, 73


def largest_schedules():
    """The numbers of wells come from the count of steps in NOTES.md."""
    longest = [(36_500, 100)], 1
    submit(*longest, 2816)
    assert submit(*longest, 2817, expected=422)["error"] == "schedule_too_large"
    submit(*BUSIEST, 2)
    assert submit(*BUSIEST, 31, expected=422)["error"] == "schedule_too_large"
    submit(*SEASONS, 120, BASIN)
    assert submit(*SEASONS, 121, BASIN, expected=422)["error"] == "schedule_too_large"

    # The most wells, and the most periods with their longest numbers.
    submit([(120, 1400)], 1, 10_000)
    submit([(60, 1234.5678901234567 + i) for i in range(600)], 1, 2)


def cut_schedules():
    """The most wells, and the most periods. slow/busiest.py cuts the schedules with the most work."""
    for periods, well_count in [([(120, 1400)], 10_000), ([(60, 1234.5678901234567 + i) for i in range(600)], 2)]:
        expect_cut(periods, 1, well_count)


def expect_cut(periods, cycles, well_count, boundaries=()):
    check = submit(periods, cycles, well_count, boundaries, cut_to_fit=True)
    assert check["verdict"] == "within_limit"
    assert check["cut_from_m3_per_day"] == max(rate for _, rate in periods)
    rate = max(period["rate_m3_per_day"] for period in check["proposal"]["schedule"])
    worst_m = max(neighbor["drawdown_m"] for neighbor in check["neighbors"])
    assert rate == int(rate) and worst_m <= 2 < worst_m * (rate + 1) / rate


def run(*checks):
    registry = http.server.ThreadingHTTPServer(("127.0.0.1", 0), Registry)
    threading.Thread(target=registry.serve_forever, daemon=True).start()
    server = start_server(registry.server_port)
    try:
        for check in checks:
            check()
    finally:
        server.kill()


if __name__ == "__main__":
    run(
        sealed_basin_never_recovers,
        thirty_years_by_the_month,
        seasons_in_a_basin,
        narrow_basin_fits_few_neighbors,
        fortnight_in_a_valley,
        largest_schedules,
        cut_schedules,
    )
