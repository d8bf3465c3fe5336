#!/usr/bin/env python3
"""Fills a host's real quota of logs in the built server, by bytes and then by files, and sends
late logs that bear on a whole quota of earlier ones, and on the largest histories. It also sends
logs whose silences cut them into a whole history's worth of pieces.

The gate doesn't run this, since it takes minutes and about 2 GB of disk:

    stet build && slow/quota.py tmp/main
"""
import http.client
import json
import os
import socket
import statistics
import subprocess
import sys
import tempfile
import time
from concurrent.futures import ThreadPoolExecutor

MAX_LOG_BYTES = 16 << 20
MAX_LOGS = 100_000
MAX_HISTORY = 3_000_000
SENDERS = 8
MAX_WAIT_SECONDS = 2.5  # half of the CPU time at which an upload is refused


class Client:
    def __init__(self, port, token=None):
        self.connection = http.client.HTTPConnection("127.0.0.1", port, timeout=60)
        self.auth = {"Authorization": f"Bearer {token}"} if token else {}

    def call(self, method, path, body=None, content_type="application/json"):
        self.connection.request(method, path, body, {**self.auth, "Content-Type": content_type})
        reply = self.connection.getresponse()
        return reply.status, json.loads(reply.read() or "null")

    def post(self, path, **fields):
        return self.call("POST", path, json.dumps(fields))[1]

    def upload(self, readings, size=0):
        """Sends a log with these seconds since 2025 began and temperatures."""
        rows = (time.strftime(f"%FT%TZ,{c}\n", time.gmtime(1_735_689_600 + s)) for s, c in readings)
        log = "time,celsius\n" + "".join(rows)
        return self.call("POST", "/logs", log.ljust(size, "\n"), "text/csv")[0]


class Rig:
    """A new host, which is throttled from 90 degrees until it falls below 80."""

    def __init__(self, port, token, max_gap_seconds=None):
        self.port, self.token = port, token
        manager = Client(port, token)
        hot = {"name": "hot", "enter_celsius": 90, "exit_celsius": 80}
        model_id = manager.post("/models", name="rack", states=[hot])["id"]
        self.path = "/hosts/" + manager.post(
            "/hosts", name="rig", model_id=model_id, owner_email="owner@example.com",
            period="month", budget_seconds=10**6, max_gap_seconds=max_gap_seconds,
        )["id"]
        self.key = manager.post(f"{self.path}/key")["key"]

    def upload(self, readings):
        return Client(self.port, self.key).upload(readings)

    def upload_all(self, logs, size=0, senders=SENDERS):
        def send_share(first):
            client = Client(self.port, self.key)
            return {client.upload(log, size) for log in logs[first::senders]}

        with ThreadPoolExecutor(senders) as pool:
            assert set().union(*pool.map(send_share, range(senders))) == {201}

    def delete_logs(self, count):
        manager = Client(self.port, self.token)
        for log in manager.call("GET", f"{self.path}/logs?limit={count}")[1]["items"]:
            assert manager.call("DELETE", f"{self.path}/logs/{log['id']}")[0] == 204

    def history_size(self):
        return Client(self.port, self.token).call("GET", self.path)[1]["history_size"]

    def throttled_seconds(self):
        _, periods = Client(self.port, self.token).call("GET", f"{self.path}/periods")
        return sum(period["throttled_seconds"] for period in periods["items"])


def fill(rig, count, size, senders, refusal):
    logs = [[(2 * n, 95), (2 * n + 1, 20)] for n in range(count + 1)]
    rig.upload_all(logs[:count], size, senders)
    assert rig.upload(logs[count]) == refusal
    assert rig.throttled_seconds() == count
    print(f"{count} logs were kept, and the next got {refusal}")


def longest_wait(other, upload):
    """Returns the seconds that another host's uploads had to wait for this one, which has to work."""
    waits = [0]
    with ThreadPoolExecutor(1) as pool:
        status = pool.submit(upload)
        while not status.done():
            began = time.monotonic()
            assert other.upload([(0, 20), (1, 20)]) in (200, 201)
            waits.append(time.monotonic() - began)
            time.sleep(0.01)

    assert status.result() == 201, status.result()
    return max(waits)


def send_late_logs(rig, other):
    # The host sends a log a minute, and stays between its thresholds.
    count = MAX_LOGS
    rig.upload_all([[(60 * n, 85), (60 * n + 30, 85)] for n in range(1, count + 1)])
    end = 60 * count + 30
    rig.delete_logs(200)  # This makes room for more files, and leaves the history as it is.

    # These are all the ways for one log to bear on the whole history, with the total after each.
    for name, log, total in [
        ("overlaps every log", [(60, 95), (end, 95)], 0),
        ("changes the state in every log", [(0, 95), (1, 95)], end),
        ("fills every gap", [(s, 85) for s in range(60, end + 1, 30)], end),
        ("changes the state in every log and gap", [(2, 20), (3, 20)], 2),
    ]:
        wait = longest_wait(other, lambda: rig.upload(log))
        print(f"a log that {name} kept others waiting for {wait:.1f} s")
        assert wait < MAX_WAIT_SECONDS
        assert rig.throttled_seconds() == total

    # There's a piece for each log and each gap, and two for the logs that came before them all.
    assert rig.history_size() == 12 * (count + count - 1 + 2)


def send_ordinary_logs(rig, new):
    """Compares a host that has a long history with a new one, taking turns so that noise is shared."""
    seconds = {rig: [], new: []}
    for n in range(100):
        for host, taken in seconds.items():
            began = time.monotonic()
            assert host.upload([(10**7 + 300 * n + s, 60) for s in range(0, 300, 10)]) == 201
            taken.append(time.monotonic() - began)

    slow, quick = statistics.median(seconds[rig]), statistics.median(seconds[new])
    print(f"an ordinary log took {slow * 1000:.1f} ms, and {quick * 1000:.1f} ms for a new host")
    assert slow < 1.5 * quick


def send_to_most_pieces(rig, other):
    # Each log has a piece in every gap of those before it, until there's room for just one more.
    for n in range(1, 19):
        step = 1 << (22 - n)
        starts = range(step // 2, 1 << 21, step)[: (MAX_HISTORY - rig.history_size()) // 12 - 1]
        assert rig.upload([(start + s, 85) for start in starts for s in (0, 1)]) == 201

    wait = longest_wait(other, lambda: rig.upload([(0, 95), (1, 95)]))
    print(f"a log that changes the state in the most pieces kept others waiting for {wait:.1f} s")
    assert wait < MAX_WAIT_SECONDS
    assert rig.history_size() == MAX_HISTORY


def send_most_silences(port, token):
    other = Rig(port, token)
    for name, run, piece_size in [("lone samples", (0,), 11), ("pairs of samples", (0, 1), 12)]:
        rig, pieces = Rig(port, token, max_gap_seconds=1), MAX_HISTORY // piece_size
        log = [(10 * n + s, 95) for n in range(pieces) for s in run]
        wait = longest_wait(other, lambda: rig.upload(log))
        print(f"a log of {pieces} {name} kept others waiting for {wait:.1f} s")
        assert wait < MAX_WAIT_SECONDS
        assert rig.history_size() == pieces * piece_size
        assert rig.throttled_seconds() == pieces * run[-1]


def main():
    with socket.socket() as probe:
        probe.bind(("127.0.0.1", 0))
        port = probe.getsockname()[1]

    with tempfile.TemporaryDirectory() as folder:
        settings = dict(PORT=str(port), SMTP="log", MAIL_FROM="a@example.com", JOIN_CODE="lab-join-code")
        server = subprocess.Popen(
            [os.path.abspath(sys.argv[1])], cwd=folder, env=settings,
            stdout=subprocess.PIPE, stderr=subprocess.DEVNULL,
        )
        try:
            assert server.stdout.readline(), "the server didn't start"
            login = dict(name="ann", password="a long password", code="lab-join-code")
            token = Client(port).post("/join", **login)["token"]
            fill(Rig(port, token), (1 << 30) // MAX_LOG_BYTES, MAX_LOG_BYTES, senders=1, refusal=403)
            fill(Rig(port, token), MAX_LOGS, 0, senders=SENDERS, refusal=507)
            busy = Rig(port, token)
            send_late_logs(busy, Rig(port, token))
            send_ordinary_logs(busy, Rig(port, token))
            send_to_most_pieces(Rig(port, token), Rig(port, token))
            send_most_silences(port, token)
            sparse = Rig(port, token, max_gap_seconds=10)
            assert sparse.upload([(20 * n, 85) for n in range(MAX_LOGS)]) == 201
            send_ordinary_logs(sparse, Rig(port, token, max_gap_seconds=10))
        finally:
            server.kill()
            server.wait()


main()
