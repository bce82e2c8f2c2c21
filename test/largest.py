#!/usr/bin/env python3
"""Runs the built server against a real socket, with the largest checks that its limits allow."""
import hashlib
import http.server
import json
import os
import subprocess
import threading
import time
import urllib.error
import urllib.request
from concurrent.futures import ThreadPoolExecutor

APPLICANT_TOKEN = "0123456789abcdef-ann"
OFFICER_TOKEN = "0123456789abcdef-olga"
REGISTRY_TOKEN = "0123456789abcdef-registry"


def listing(count, id_size=1, note_size=0):
    wells = [
        {"id": str(i).zfill(id_size), "x": (i % 100 - 50) / 3, "y": i // 100 / 7, "note": "n" * note_size}
        for i in range(count)
    ]
    return json.dumps({"total": count, "wells": wells}).encode()


class Registry(http.server.BaseHTTPRequestHandler):
    body = b""

    def do_GET(self):
        self.send_response(200 if self.headers["authorization"] == f"Bearer {REGISTRY_TOKEN}" else 401)
        self.send_header("content-length", str(len(Registry.body)))
        self.end_headers()
        self.wfile.write(Registry.body)

    def log_message(self, *_):
        pass


def start_server(registry_port):
    settings = {
        "APPLICANT_TOKENS": f"ann:{APPLICANT_TOKEN}",
        "OFFICER_TOKENS": f"olga:{OFFICER_TOKEN}",
        "REGISTRY_URL": f"http://127.0.0.1:{registry_port}",
        "REGISTRY_TOKEN": REGISTRY_TOKEN,
        "RADIUS_M": "1000",
        "DRAWDOWN_LIMIT_M": "2",
    }
    server = subprocess.Popen([os.environ["PROGRAM"]], env=os.environ | settings, stdout=subprocess.PIPE)
    assert server.stdout.readline(), "the server didn't start"
    return server


def call(path, body=None, expected=200, token=APPLICANT_TOKEN, key=None):
    headers = {"authorization": f"Bearer {token}", "content-type": "application/json"}
    if key:
        headers["idempotency-key"] = key
    request = urllib.request.Request(os.environ["URL"] + path, body and json.dumps(body).encode(), headers)
    began = time.monotonic()
    try:
        reply = urllib.request.urlopen(request, timeout=90)
    except urllib.error.HTTPError as refusal:
        reply = refusal
    text = reply.read()
    print(f"{path}: {reply.status}, {len(text)} bytes, {time.monotonic() - began:.2f} s")
    assert reply.status == expected, text[:300]
    return text


def submit_in_strip(duration_days, expected=201, key=None, **fields):
    """The strip is 100 m wide, and has about 110 images for each square root of a day."""
    proposal = {
        "well": {"x": 0, "y": 0},
        "rate_m3_per_day": 1000,
        "duration_days": duration_days,
        "transmissivity_m2_per_day": 250,
        "storage": 0.001,
        "boundaries": [{"kind": "barrier", "through": {"x": x, "y": 0}, "bearing_deg": 0} for x in (-50, 50)],
    }
    return call("/checks", proposal | fields, expected, key=key)


registry = http.server.ThreadingHTTPServer(("127.0.0.1", 0), Registry)
threading.Thread(target=registry.serve_forever, daemon=True).start()
server = start_server(registry.server_port)
try:
    # The most wells, the longest ids, nearly the most bytes, and nearly the longest sum.
    largest = Registry.body = listing(10_000, id_size=100, note_size=660)
    assert 8_000_000 < len(largest) <= 8 << 20
    created = submit_in_strip(8200, key="largest")
    check = json.loads(created)
    assert len(check["neighbors"]) == 10_000 and check["verdict"] == "over_limit"
    assert all(neighbor["later_drawdown_without_boundaries_m"] > 0 for neighbor in check["neighbors"])
    assert check["registry_response"]["sha256"] == hashlib.sha256(largest).hexdigest()
    assert json.loads(submit_in_strip(8400, expected=422))["error"] == "too_many_images"

    # The same check, cut to fit, is worked out twice.
    cut = json.loads(submit_in_strip(8200, cut_to_fit=True))
    worst_m = max(neighbor["drawdown_m"] for neighbor in check["neighbors"])
    assert cut["proposal"]["rate_m3_per_day"] == int(1000 * 2 / worst_m) > 0
    assert len(cut["neighbors"]) == 10_000 and cut["verdict"] == "within_limit"
    assert json.loads(submit_in_strip(8400, expected=422, cut_to_fit=True))["error"] == "too_many_images"

    # A full page of large checks, sent several at a time.
    Registry.body = listing(10_000, id_size=100)
    with ThreadPoolExecutor(8) as pool:
        list(pool.map(submit_in_strip, [0.001] * 100))
    assert len(json.loads(call("/checks?limit=100"))["checks"]) == 100

    server.kill()
    server.wait()
    server = start_server(registry.server_port)
    assert call(f"/checks/{check['id']}") == created
    Registry.body = b"garbage"
    assert submit_in_strip(8200, key="largest") == created
    assert call(f"/checks/{check['id']}/registry-response", token=OFFICER_TOKEN) == largest
    call(f"/checks/{check['id']}/registry-response", expected=403)

    server.terminate()
    assert server.wait(30) == 0
finally:
    server.kill()
