"""Runs the built server, which is in $PROGRAM, beside a fake registry. Every script uses this."""
import contextlib
import http.server
import json
import os
import subprocess
import tempfile
import threading
import time
import urllib.error
import urllib.request

APPLICANT_TOKEN = "0123456789abcdef-ann"
OFFICER_TOKEN = "0123456789abcdef-olga"
REGISTRY_TOKEN = "0123456789abcdef-registry"
PORT = os.environ.get("PORT", "8080")


class Registry(http.server.ThreadingHTTPServer):
    """Answers every request with `body`, or hangs up on it while `is_dropping`."""

    def __init__(self):
        super().__init__(("127.0.0.1", 0), RegistryHandler)
        self.keeps_connections = False
        self.is_dropping = False
        self.dropped = 0
        self.list([])

    def list(self, wells):
        self.body = json.dumps({"total": len(wells), "wells": wells}).encode()


class RegistryHandler(http.server.BaseHTTPRequestHandler):
    @property
    def protocol_version(self):
        return "HTTP/1.1" if self.server.keeps_connections else "HTTP/1.0"

    def do_GET(self):
        if self.server.is_dropping:
            self.server.dropped += 1
            self.close_connection = True
            return
        self.send_response(200 if self.headers["authorization"] == f"Bearer {REGISTRY_TOKEN}" else 401)
        self.send_header("content-length", str(len(self.server.body)))
        self.end_headers()
        self.wfile.write(self.server.body)

    def log_message(self, *_):
        pass


class Server:
    def __init__(self, registry, settings):
        self.registry = registry
        self.settings = {
            "PORT": PORT,
            "APPLICANT_TOKENS": f"ann:{APPLICANT_TOKEN}",
            "OFFICER_TOKENS": f"olga:{OFFICER_TOKEN}",
            "REGISTRY_URL": f"http://127.0.0.1:{registry.server_port}",
            "REGISTRY_TOKEN": REGISTRY_TOKEN,
            "RADIUS_M": "1000",
            "DRAWDOWN_LIMIT_M": "2",
        } | settings
        self.start()

    def start(self):
        self.process = subprocess.Popen([os.environ["PROGRAM"]], env=os.environ | self.settings, stdout=subprocess.PIPE)
        assert self.process.stdout.readline(), "the server didn't start"

    def kill(self):
        self.process.kill()
        self.process.wait()

    def call(self, path, body=None, expected=200, token=APPLICANT_TOKEN, key=None):
        """Returns the reply's bytes. A body is indented, so that the largest has to fit that way too."""
        headers = {"authorization": f"Bearer {token}", "content-type": "application/json"}
        if key:
            headers["idempotency-key"] = key
        sent = body and json.dumps(body, indent=4).encode()
        request = urllib.request.Request(f"http://127.0.0.1:{PORT}{path}", sent, headers)
        began = time.monotonic()
        try:
            reply = urllib.request.urlopen(request, timeout=90)
        except urllib.error.HTTPError as refusal:
            reply = refusal
        text = reply.read()
        print(f"{path}: {reply.status}, {len(text)} bytes, {time.monotonic() - began:.2f} s")
        assert reply.status == expected, text[:300]
        return text

    def submit(self, proposal, expected=201):
        return json.loads(self.call("/checks", proposal, expected))


@contextlib.contextmanager
def serving(**settings):
    """Gives a server that has no data yet, and kills it at the end."""
    registry = Registry()
    threading.Thread(target=registry.serve_forever, daemon=True).start()
    with tempfile.TemporaryDirectory() as data:
        server = Server(registry, {"DATA": data} | settings)
        try:
            yield server
        finally:
            server.kill()
