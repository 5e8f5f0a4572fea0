#!/usr/bin/env python3
"""Runs the largest tower through the built server: 16 layers and 100,000 claims, with the longest
names, and a session of 10,000 edits that takes all the coverage from 10,000 other claims."""
import os
import signal
import socket
import subprocess
import time
from concurrent.futures import ThreadPoolExecutor

LAYERS, CLAIMS, EDITS = 16, 100_000, 10_000
PORT = int(os.environ["PORT"])
TOKEN = "0123456789abcdef"


def start_server():
    server = subprocess.Popen(
        [os.environ["PROGRAM"], "--listen", f"127.0.0.1:{PORT}"],
        env={**os.environ, "TOKENS": f"ann:{TOKEN}", "STET_MEMORY": "1G"},
        stdout=subprocess.PIPE,
    )
    assert server.stdout.readline().startswith(b"listening on ")
    return server


class Client:
    def __init__(self):
        self.socket = socket.create_connection(("127.0.0.1", PORT), timeout=120)
        self.lines = self.socket.makefile()
        self.ok(f"AUTH {TOKEN}")

    def reply(self):
        rows = []
        while not (line := self.lines.readline()).startswith(("OK", "ERR")):
            assert line, "the server closed the connection"
            rows.append(line.split())
        return rows, line.strip()

    def ask(self, request):
        self.socket.sendall(f"{request}\n".encode())
        return self.reply()

    def ok(self, *requests):
        for at in range(0, len(requests), 200):
            batch = requests[at : at + 200]
            self.socket.sendall("".join(f"{request}\n" for request in batch).encode())
            for request in batch:
                status = self.reply()[1]
                assert status.startswith("OK"), (request, status)

    def timed(self, request):
        began = time.monotonic()
        reply = self.ask(request)
        print(f"{request.split()[0]} took {time.monotonic() - began:.2f} s")
        return reply

    def fetch_all(self):
        status = "OK more"
        while status == "OK more":
            rows, status = self.ask("FETCH 1000")
            yield from rows
        assert status == "OK end", status


def name(kind, number):
    return f"{kind}{number}".ljust(64, "x")


def fill(client):
    # The first 10,000 losses are nothing, and each of the rest takes 1.00 from every layer.
    terms = " ".join(f"{name('insurer', layer)} 0 1 {CLAIMS - EDITS}" for layer in range(LAYERS))
    client.ok(f"LOAD acme 2026-01-01 {terms}")
    for first in range(0, CLAIMS, EDITS):
        date, amount = ("2026-01-01", 0) if first == 0 else ("2026-06-01", LAYERS)
        adds = [
            f"ADD {name('claim', n)} {date} {amount} {name('incident', n)}"
            for n in range(first, first + EDITS)
        ]
        client.ok("BEGIN acme", *adds, "PREVIEW", "COMMIT")


def check(ann, bob):
    bob.ok("BEGIN acme", "ADD one-more 2026-12-31 1")
    assert bob.ask("PREVIEW")[1].startswith("ERR too-many ")
    bob.ok("UNDO one-more", f"REVISE {name('claim', CLAIMS - 1)} 1")
    assert bob.timed("PREVIEW")[1] == "OK 1"

    # These take 10,000 from each layer, so the last 10,000 claims lose all of their coverage.
    ann.ok("BEGIN acme", *[f"REVISE {name('claim', n)} {LAYERS}" for n in range(EDITS)])
    assert ann.timed("PREVIEW")[1] == f"OK {2 * EDITS}"
    assert sum(row[0] == "SHARE" for row in ann.fetch_all()) == EDITS * (2 * LAYERS + 1)
    assert ann.timed("COMMIT")[1] == "OK"
    assert bob.timed("COMMIT")[1].startswith("ERR stale ")


def crowd():
    """More cursors than fit in memory are refused, and nobody loses their connection."""
    clients = [Client() for _ in range(20)]
    with ThreadPoolExecutor(len(clients)) as pool:
        statuses = list(pool.map(lambda client: client.ask("CLAIMS acme")[1], clients))
    assert {" ".join(status.split()[:2]) for status in statuses} == {f"OK {CLAIMS}", "ERR busy"}
    for client in clients:
        assert client.ask("ROLLBACK")[1].startswith("ERR no-session ")


server = start_server()
try:
    ann = Client()
    fill(ann)
    check(ann, Client())
    server.kill()
    server.wait()

    server = start_server()
    ann = Client()
    policies, _ = ann.timed("POLICIES acme")
    assert [row[-1] for row in policies] == [f"{CLAIMS - EDITS}.00"] * LAYERS
    assert ann.timed("CLAIMS acme")[1] == f"OK {CLAIMS}"
    customer = [row[-1] for row in ann.fetch_all()]
    assert customer == ["customer=0.00"] * (CLAIMS - EDITS) + ["customer=16.00"] * EDITS
    crowd()

    server.send_signal(signal.SIGTERM)
    assert server.wait(30) == 0
finally:
    server.kill()
