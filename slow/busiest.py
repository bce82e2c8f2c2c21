#!/usr/bin/env python3
"""Sends the most changes of rate that are accepted, which take the gate's development build a minute,
and cuts the schedules that are the most work.

Run it after `stet build`, as PROGRAM=tmp/main slow/busiest.py.
"""
import sys
from pathlib import Path

sys.path.insert(0, str(Path(__file__).parent.parent / "test"))
from support.rig import serving
from support.scheduling import BASIN, BUSIEST, expect_cut, submit

with serving() as server:
    submit(server, *BUSIEST, 30)
    expect_cut(server, [(1, 10_000), (1, 50)] * 250, 73, 30)
    expect_cut(server, [(36_500, 10_000)], 1, 2816)
    expect_cut(server, [(120, 10_000), (245, 0)], 30, 120, BASIN)
