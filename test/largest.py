#!/usr/bin/env python3
"""Runs the largest tower through the built server: 16 layers and 100,000 claims, with the longest
names, and a session of 10,000 edits that takes all the coverage from 10,000 other claims."""
import signal
from concurrent.futures import ThreadPoolExecutor

from client import Client, name, start_server

LAYERS, CLAIMS, EDITS = 16, 100_000, 10_000


def fill(client):
    # The first 10,000 losses are nothing, and each of the rest takes 1.00 from every layer.
    terms = " ".join(f"{name('insurer', layer)} 0 1 {CLAIMS - EDITS}" for layer in range(LAYERS))
    client.ok(f"LOAD acme 2026-01-01 {terms}")
    for first in range(0, CLAIMS, EDITS):
        date, amount = ("2026-01-01", 0) if first == 0 else ("2026-06-01", LAYERS)
        adds = [
            f"ADD {name('claim', n)} {date} {amount} {name('incident', n)}"
            for n in range(first, first + EDITS)
        ]
        client.ok("BEGIN acme", *adds, "PREVIEW", "COMMIT")


def check(ann, bob):
    bob.ok("BEGIN acme", "ADD one-more 2026-12-31 1")
    assert bob.ask("PREVIEW")[1].startswith("ERR too-many ")
    bob.ok("UNDO one-more", f"REVISE {name('claim', CLAIMS - 1)} 1")
    assert bob.timed("PREVIEW")[1] == "OK 1"

    # These take 10,000 from each layer, so the last 10,000 claims lose all of their coverage.
    ann.ok("BEGIN acme", *[f"REVISE {name('claim', n)} {LAYERS}" for n in range(EDITS)])
    assert ann.timed("PREVIEW")[1] == f"OK {2 * EDITS}"
    assert sum(row[0] == "SHARE" for row in ann.fetch_all()) == EDITS * (2 * LAYERS + 1)
    assert ann.timed("COMMIT")[1] == "OK"
    assert bob.timed("COMMIT")[1].startswith("ERR stale ")


def crowd():
    """More cursors than fit in memory are refused, and nobody loses their connection."""
    clients = [Client() for _ in range(20)]
    with ThreadPoolExecutor(len(clients)) as pool:
        statuses = list(pool.map(lambda client: client.ask("CLAIMS acme")[1], clients))
    assert {" ".join(status.split()[:2]) for status in statuses} == {f"OK {CLAIMS}", "ERR busy"}
    for client in clients:
        assert client.ask("ROLLBACK")[1].startswith("ERR no-session ")


server = start_server("1G")
try:
    ann = Client()
    fill(ann)
    check(ann, Client())
    server.kill()
    server.wait()

    server = start_server("1G")
    ann = Client()
    policies, _ = ann.timed("POLICIES acme")
    assert [row[-1] for row in policies] == [f"{CLAIMS - EDITS}.00"] * LAYERS
    assert ann.timed("CLAIMS acme")[1] == f"OK {CLAIMS}"
    customer = [row[-1] for row in ann.fetch_all()]
    assert customer == ["customer=0.00"] * (CLAIMS - EDITS) + ["customer=16.00"] * EDITS
    crowd()

    server.send_signal(signal.SIGTERM)
    assert server.wait(30) == 0
finally:
    server.kill()
