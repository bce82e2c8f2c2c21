#!/usr/bin/env python3
"""Times the checks that have to be quick. The gate can't, since its build isn't optimized and its
scripts run side by side.

Run it after `stet build`, as PROGRAM=tmp/main slow/timings.py.
"""
import sys
import time
from pathlib import Path

sys.path.insert(0, str(Path(__file__).parent.parent / "test"))
from support.rig import serving
from support.samples import STEADY
from support.scheduling import fortnight_in_a_valley, seasons_in_a_basin


def steady_with_the_most_neighbors(server):
    server.registry.list([{"id": str(i), "x": i % 100 * 7, "y": i // 100 * 7} for i in range(10_000)])
    in_silt = {"rate_m3_per_day": 1500, "duration_days": 14, "transmissivity_m2_per_day": 20, "storage": 0.1}
    assert len(server.submit(STEADY | in_silt)["neighbors"]) == 10_000


with serving() as server:
    for check, max_seconds in [
        (steady_with_the_most_neighbors, 1),
        (seasons_in_a_basin, 10),
        (fortnight_in_a_valley, 10),
    ]:
        began = time.monotonic()
        check(server)
        assert time.monotonic() - began < max_seconds, check.__name__
