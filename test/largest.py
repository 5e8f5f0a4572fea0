#!/usr/bin/env python3
"""Runs the largest tower through the built server: 16 layers and 100,000 claims, with the longest
names, and a session of 10,000 edits that takes all the coverage from 10,000 other claims. Then
it gets 200,000 payments, and a revision leaves some of them overpaid. Last, amendments move every
share of every claim."""
import signal
from concurrent.futures import ThreadPoolExecutor

from client import Client, name, running_server

LAYERS, CLAIMS, EDITS = 16, 100_000, 10_000
PAYMENTS = 200_000


def fill(client):
    # The first 10,000 losses are nothing, and each of the rest takes 1.00 from every layer.
    terms = " ".join(f"{name('insurer', layer)} 0 1 {CLAIMS - EDITS}" for layer in range(LAYERS))
    client.ok(f"LOAD acme 2026-01-01 {terms}")
    for first in range(0, CLAIMS, EDITS):
        date, amount = ("2026-01-01", 0) if first == 0 else ("2026-06-01", LAYERS)
        adds = [
            f"ADD {name('claim', n)} {date} {amount} {name('incident', n)}"
            for n in range(first, first + EDITS)
        ]
        client.ok("BEGIN acme", *adds, "PREVIEW", "COMMIT")


def check(ann, bob):
    bob.ok("BEGIN acme", "ADD one-more 2026-12-31 1")
    assert bob.ask("PREVIEW")[1].startswith("ERR too-many ")
    bob.ok("UNDO one-more", f"REVISE {name('claim', CLAIMS - 1)} 1")
    assert bob.timed("PREVIEW")[1] == "OK 1"

    # These take 10,000 from each layer, so the last 10,000 claims lose all of their coverage.
    ann.ok("BEGIN acme", *[f"REVISE {name('claim', n)} {LAYERS}" for n in range(EDITS)])
    assert ann.timed("PREVIEW")[1] == f"OK {2 * EDITS}"
    assert sum(row[0] == "SHARE" for row in ann.fetch_all()) == EDITS * (2 * LAYERS + 1)
    assert ann.timed("COMMIT")[1] == "OK"
    assert bob.timed("COMMIT")[1].startswith("ERR stale ")


def crowd():
    """More cursors than fit in memory are refused, and nobody loses their connection."""
    clients = [Client() for _ in range(20)]
    with ThreadPoolExecutor(len(clients)) as pool:
        statuses = list(pool.map(lambda client: client.ask("CLAIMS acme")[1], clients))
    assert {" ".join(status.split()[:2]) for status in statuses} == {f"OK {CLAIMS}", "ERR busy"}
    for client in clients:
        assert client.ask("ROLLBACK")[1].startswith("ERR no-session ")


def pay(ann):
    """The two lowest insurers pay their shares of the 90,000 claims that have any, and the third
    pays the first 20,000."""
    covered = CLAIMS - EDITS
    for first in range(0, PAYMENTS, EDITS):
        pays = [
            f"PAY {name('payment', n)} {name('claim', n % covered)} {name('insurer', n // covered)}"
            " 2027-01-01 1"
            for n in range(first, first + EDITS)
        ]
        ann.ok("BEGIN acme", *pays)
        ask = ann.timed if first + EDITS == PAYMENTS else ann.ask
        assert ask("PREVIEW")[1] == f"OK {EDITS}"
        assert ask("COMMIT")[1] == "OK"

    ann.ok("BEGIN acme", f"REFUND more {name('claim', 0)} {name('insurer', 0)} 2027-01-01 1")
    assert ann.ask("PREVIEW")[1].startswith("ERR too-many ")

    # This gives the last 10,000 claims their coverage back, at the cost of ones that are paid.
    ann.ok("UNDO " + name("claim", 0), *[f"REVISE {name('claim', n)} 0" for n in range(EDITS)])
    assert ann.timed("PREVIEW")[1] == f"OK {2 * EDITS}"
    assert sum(row[0] == "BALANCE" for row in ann.fetch_all()) == 3 * EDITS
    assert ann.timed("COMMIT")[1] == "OK"


def check_payments(ann):
    assert ann.timed("PAYMENTS acme")[1] == f"OK {PAYMENTS}"
    assert [row[1] for row in ann.fetch_all()] == [name("payment", n) for n in range(PAYMENTS)]
    assert ann.timed(f"PAYMENTS acme {name('claim', 0)}")[1] == "OK 3"

    dues = 2 * 20_000 + 90_000 + (LAYERS - 3) * 90_000
    assert ann.timed("DUES acme")[1] == f"OK {dues}"
    assert [row[2:] for row in ann.fetch_all() if row[0] == "TOTAL"] == [
        *[["90000.00", "90000.00", "10000.00", "10000.00"]] * 2,
        ["90000.00", "20000.00", "80000.00", "10000.00"],
        *[["90000.00", "0.00", "90000.00", "0.00"]] * (LAYERS - 3),
    ]


def amend(ann):
    """Each layer now takes 0.50 of a loss, and the 10,000 empty claims are losses again."""
    insurers = [name("insurer", layer) for layer in range(LAYERS)]
    ann.ok("BEGIN acme", *[f"REVISE {name('claim', n)} {LAYERS}" for n in range(EDITS)])
    ann.ok(*[f"AMEND {insurer} 0.25 0.50 {CLAIMS}" for insurer in insurers])
    assert ann.timed("PREVIEW")[1] == f"OK {CLAIMS}"
    rows, _ = ann.ask(f"FETCH {LAYERS + 1}")
    assert [row[0] for row in rows] == ["TERMS"] * LAYERS + ["LOSS"]
    assert ann.timed("COMMIT")[1] == "OK"

    terms = ["0.25", "0.50", f"{CLAIMS}.00", f"{CLAIMS // 2}.00"]
    assert ann.ask("POLICIES acme")[0] == [["POLICY", insurer, *terms] for insurer in insurers]


with running_server("1G"):
    ann = Client()
    fill(ann)
    check(ann, Client())

with running_server("1G") as server:
    ann = Client()
    policies, _ = ann.timed("POLICIES acme")
    assert [row[-1] for row in policies] == [f"{CLAIMS - EDITS}.00"] * LAYERS
    assert ann.timed("CLAIMS acme")[1] == f"OK {CLAIMS}"
    customer = [row[-1] for row in ann.fetch_all()]
    assert customer == ["customer=0.00"] * (CLAIMS - EDITS) + ["customer=16.00"] * EDITS
    crowd()

    server.send_signal(signal.SIGTERM)
    assert server.wait(30) == 0

with running_server("1500M"):
    pay(Client())

with running_server("1500M"):
    check_payments(Client())
    amend(Client())
    crowd()
