#!/usr/bin/env python3
"""Runs the built server against a real socket, with the largest checks that its limits allow."""
import hashlib
import json
from concurrent.futures import ThreadPoolExecutor

from support.rig import OFFICER_TOKEN, serving
from support.samples import STEADY, at_x


def most_wells(note_size=0):
    return [
        {"id": str(i).zfill(100), "x": (i % 100 - 50) / 3, "y": i // 100 / 7, "note": "n" * note_size}
        for i in range(10_000)
    ]


def submit_in_strip(server, duration_days, expected=201, key=None, **fields):
    """The strip is 100 m wide, and has about 110 images for each square root of a day."""
    proposal = STEADY | {"duration_days": duration_days, "boundaries": [at_x(-50), at_x(50)]}
    return server.call("/checks", proposal | fields, expected, key=key)


with serving() as server:
    # The most wells, the longest ids, nearly the most bytes, and nearly the longest sum.
    server.registry.list(most_wells(note_size=660))
    largest = server.registry.body
    assert 8_000_000 < len(largest) <= 8 << 20
    created = submit_in_strip(server, 8200, key="largest")
    check = json.loads(created)
    assert len(check["neighbors"]) == 10_000 and check["verdict"] == "over_limit"
    assert all(neighbor["later_drawdown_without_boundaries_m"] > 0 for neighbor in check["neighbors"])
    assert check["registry_response"]["sha256"] == hashlib.sha256(largest).hexdigest()
    assert json.loads(submit_in_strip(server, 8400, expected=422))["error"] == "too_many_images"

    # The same check, cut to fit, is worked out twice.
    cut = json.loads(submit_in_strip(server, 8200, cut_to_fit=True))
    worst_m = max(neighbor["drawdown_m"] for neighbor in check["neighbors"])
    assert cut["proposal"]["rate_m3_per_day"] == int(1000 * 2 / worst_m) > 0
    assert len(cut["neighbors"]) == 10_000 and cut["verdict"] == "within_limit"
    assert json.loads(submit_in_strip(server, 8400, expected=422, cut_to_fit=True))["error"] == "too_many_images"

    # A full page of large checks, sent several at a time.
    server.registry.list(most_wells())
    with ThreadPoolExecutor(8) as pool:
        list(pool.map(lambda _: submit_in_strip(server, 0.001), range(100)))
    assert len(json.loads(server.call("/checks?limit=100"))["checks"]) == 100

    server.kill()
    server.start()
    assert server.call(f"/checks/{check['id']}") == created
    server.registry.body = b"garbage"
    assert submit_in_strip(server, 8200, key="largest") == created
    assert server.call(f"/checks/{check['id']}/registry-response", token=OFFICER_TOKEN) == largest
    server.call(f"/checks/{check['id']}/registry-response", expected=403)

    server.process.terminate()
    assert server.process.wait(30) == 0
