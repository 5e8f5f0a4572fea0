#!/usr/bin/env python3
"""Asks a server with little memory for more than it can hold. It may say busy, but it mustn't close
a connection, since that loses the session's edits."""
import shutil
from concurrent.futures import ThreadPoolExecutor

from client import Client, name, start_server

LAYERS, SMALL, LARGE = 16, 999, 10_000


def add(number, amount=1):
    return f"ADD {name('claim', number)} 2026-06-01 {amount} {name('incident', number)}"


def load(client, tower, claims):
    terms = " ".join(f"{name('insurer', layer)} 0 {claims} {claims}" for layer in range(LAYERS))
    client.ok(f"LOAD {tower} 2026-01-01 {terms}", f"BEGIN {tower}")
    client.ok(*[add(number) for number in range(claims)], "PREVIEW", "COMMIT")


def change_every_share(claims):
    return f"REVISE {name('claim', 0)} {claims}"


def accepted(client, *requests):
    """Sends the requests together, and returns how many weren't refused as busy."""
    client.send(*requests)
    statuses = [client.reply()[1] for _ in requests]
    assert all(status.startswith(("OK", "ERR busy ")) for status in statuses), statuses
    return sum(status.startswith("OK") for status in statuses)


def full_session():
    client = Client()
    client.ok("BEGIN small")
    for first in range(SMALL, SMALL + 10_000, 200):
        accepted(client, *[add(number) for number in range(first, first + 200)])
    return client


def full_sessions():
    for client in [full_session() for _ in range(40)]:
        client.ok("ROLLBACK")


def small_listings_at_once():
    def read(client):
        if accepted(client, "CLAIMS small"):
            assert sum(1 for _ in client.fetch_all()) == SMALL

    clients = [Client() for _ in range(200)]
    with ThreadPoolExecutor(len(clients)) as pool:
        list(pool.map(read, clients))


def preview_beside_sessions():
    ann, others = Client(), []
    ann.ok("BEGIN large", change_every_share(LARGE))
    while accepted(ann, "PREVIEW"):
        others.append(full_session())
    assert others


for check in [full_sessions, small_listings_at_once, preview_beside_sessions]:
    print(check.__name__, flush=True)
    server = start_server("100M")
    try:
        load(Client(), "small", SMALL)
        load(Client(), "large", LARGE)
        check()
    finally:
        server.kill()
        server.wait()
        shutil.rmtree("data")
