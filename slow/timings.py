#!/usr/bin/env python3
"""Times the checks that have to be quick. The gate can't, since its build isn't optimized and its
scripts run side by side.

Run it after `stet build`, as PROGRAM=tmp/main slow/timings.py.
"""
import json
import os
import sys
import tempfile
import time
import urllib.request

sys.path.insert(0, os.path.join(os.path.dirname(__file__), "..", "test"))
import schedules


def steady_with_the_most_neighbors():
    schedules.Registry.wells = [{"id": str(i), "x": i % 100 * 7, "y": i // 100 * 7} for i in range(10_000)]
    proposal = {
        "well": {"x": 0, "y": 0},
        "rate_m3_per_day": 1500,
        "duration_days": 14,
        "transmissivity_m2_per_day": 20,
        "storage": 0.1,
    }
    headers = {"authorization": f"Bearer {schedules.TOKEN}", "content-type": "application/json"}
    request = urllib.request.Request(os.environ["URL"] + "/checks", json.dumps(proposal).encode(), headers)
    assert len(json.load(urllib.request.urlopen(request, timeout=60))["neighbors"]) == 10_000


def time_each():
    for check, max_seconds in [
        (steady_with_the_most_neighbors, 1),
        (schedules.seasons_in_a_basin, 10),
        (schedules.fortnight_in_a_valley, 10),
    ]:
        began = time.monotonic()
        check()
        assert time.monotonic() - began < max_seconds, check.__name__


with tempfile.TemporaryDirectory() as data:
    port = os.environ.setdefault("PORT", "8080")
    os.environ.update(DATA=data, URL=f"http://127.0.0.1:{port}")
    schedules.run(time_each)
