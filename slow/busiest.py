#!/usr/bin/env python3
"""Sends the most changes of rate that are accepted, which take the gate's development build a minute,
and cuts the schedules that are the most work.

Run it after `stet build`, as PROGRAM=tmp/main slow/busiest.py.
"""
import os
import sys
import tempfile

sys.path.insert(0, os.path.join(os.path.dirname(__file__), "..", "test"))
import schedules

with tempfile.TemporaryDirectory() as data:
    port = os.environ.setdefault("PORT", "8080")
    os.environ.update(DATA=data, URL=f"http://127.0.0.1:{port}")
    schedules.run(
        lambda: schedules.submit(*schedules.BUSIEST, 30),
        lambda: schedules.expect_cut([(1, 10_000), (1, 50)] * 250, 73, 30),
        lambda: schedules.expect_cut([(36_500, 10_000)], 1, 2816),
        lambda: schedules.expect_cut([(120, 10_000), (245, 0)], 30, 120, schedules.BASIN),
    )
