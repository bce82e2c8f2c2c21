#!/usr/bin/env python3
"""A registry that drops its kept-alive connections, which a scene can't play, is asked no more often."""
import http.server
import json
import os
import subprocess
import threading
import urllib.error
import urllib.request

TOKEN = "0123456789abcdef-ann"
PROPOSAL = {
    "well": {"x": 0, "y": 0},
    "rate_m3_per_day": 1000,
    "duration_days": 100,
    "transmissivity_m2_per_day": 250,
    "storage": 0.001,
}


class Registry(http.server.BaseHTTPRequestHandler):
    protocol_version = "HTTP/1.1"
    is_dropping = False
    dropped = 0

    def do_GET(self):
        if Registry.is_dropping:
            Registry.dropped += 1
            self.close_connection = True
            return
        body = b'{"total":0,"wells":[]}'
        self.send_response(200)
        self.send_header("content-length", str(len(body)))
        self.end_headers()
        self.wfile.write(body)

    def log_message(self, *_):
        pass


def submit():
    headers = {"authorization": f"Bearer {TOKEN}", "content-type": "application/json"}
    request = urllib.request.Request(os.environ["URL"] + "/checks", json.dumps(PROPOSAL).encode(), headers)
    try:
        return urllib.request.urlopen(request, timeout=60).status
    except urllib.error.HTTPError as refusal:
        return refusal.status


registry = http.server.ThreadingHTTPServer(("127.0.0.1", 0), Registry)
threading.Thread(target=registry.serve_forever, daemon=True).start()
settings = {
    "APPLICANT_TOKENS": f"ann:{TOKEN}",
    "REGISTRY_URL": f"http://127.0.0.1:{registry.server_port}",
    "REGISTRY_MAX_REQUESTS": "1000",
    "RADIUS_M": "1000",
    "DRAWDOWN_LIMIT_M": "2",
}
server = subprocess.Popen([os.environ["PROGRAM"]], env=os.environ | settings, stdout=subprocess.PIPE)
try:
    assert server.stdout.readline(), "the server didn't start"
    for _ in range(20):  # Each core keeps its own connections.
        assert submit() == 201

    # A request that the HTTP client sent again by itself would have had no turn under the limit.
    Registry.is_dropping = True
    assert [submit() for _ in range(3)] == [502] * 3
    assert Registry.dropped == 3 * 3, Registry.dropped
finally:
    server.kill()
