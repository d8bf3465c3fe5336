#!/usr/bin/env python3
"""Fills a host's real quota of logs in the built server, by bytes and then by files.

The gate doesn't run this, since it takes minutes and about 2 GB of disk:

    stet build && slow/quota.py tmp/main
"""
import http.client
import json
import os
import socket
import subprocess
import sys
import tempfile
import time
from concurrent.futures import ThreadPoolExecutor

MAX_LOG_BYTES = 16 << 20
MAX_LOGS = 100_000
SENDERS = 8


class Client:
    def __init__(self, port, token=None):
        self.connection = http.client.HTTPConnection("127.0.0.1", port, timeout=60)
        self.auth = {"Authorization": f"Bearer {token}"} if token else {}

    def call(self, method, path, body=None, content_type="application/json"):
        self.connection.request(method, path, body, {**self.auth, "Content-Type": content_type})
        reply = self.connection.getresponse()
        return reply.status, json.loads(reply.read())

    def post(self, path, **fields):
        return self.call("POST", path, json.dumps(fields))[1]

    def upload(self, n, size=0):
        """Sends a log with one throttled second, which is second `2 * n` of January 2025."""
        start, end = (time.gmtime(1_735_689_600 + 2 * n + i) for i in (0, 1))
        log = time.strftime("time,celsius\n%FT%TZ,95\n", start) + time.strftime("%FT%TZ,20\n", end)
        return self.call("POST", "/logs", log.ljust(size, "\n"), "text/csv")[0]


def fill(port, token, count, size, senders, refusal):
    manager = Client(port, token)
    hot = {"name": "hot", "enter_celsius": 90, "exit_celsius": 80}
    model_id = manager.post("/models", name="rack", states=[hot])["id"]
    host = manager.post(
        "/hosts", name="rig", model_id=model_id, owner_email="owner@example.com",
        period="month", budget_seconds=10**6,
    )
    key = manager.post(f"/hosts/{host['id']}/key")["key"]

    def send_share(first):
        client = Client(port, key)
        return {client.upload(n, size) for n in range(first, count, senders)}

    with ThreadPoolExecutor(senders) as pool:
        assert set().union(*pool.map(send_share, range(senders))) == {201}

    assert Client(port, key).upload(count) == refusal
    _, period = Client(port, token).call("GET", f"/hosts/{host['id']}/periods/2025-01-01")
    assert period["throttled_seconds"] == count
    print(f"{count} logs were kept, and the next got {refusal}")


def main():
    with socket.socket() as probe:
        probe.bind(("127.0.0.1", 0))
        port = probe.getsockname()[1]

    with tempfile.TemporaryDirectory() as folder:
        settings = dict(PORT=str(port), SMTP="log", MAIL_FROM="a@example.com", JOIN_CODE="lab-join-code")
        server = subprocess.Popen(
            [os.path.abspath(sys.argv[1])], cwd=folder, env=settings,
            stdout=subprocess.PIPE, stderr=subprocess.DEVNULL,
        )
        try:
            assert server.stdout.readline(), "the server didn't start"
            login = dict(name="ann", password="a long password", code="lab-join-code")
            token = Client(port).post("/join", **login)["token"]
            fill(port, token, (1 << 30) // MAX_LOG_BYTES, MAX_LOG_BYTES, senders=1, refusal=403)
            fill(port, token, MAX_LOGS, 0, senders=SENDERS, refusal=507)
        finally:
            server.kill()
            server.wait()


main()
